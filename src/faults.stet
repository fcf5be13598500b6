// Decides, for each period of the week, where callers can be stranded.
import ./calls { can_be_at, leads_to }
import ./flow { Flow, StepId }
import ./history { History }
import ./loops
import ./search { Age, longest_call }
import ./week { Minute, Period }

part faults_terms

// The kinds of caller who are tried, simplest first, with the most that their calls have lasted as
// a period begins. A late one calls in the last minute of the period before, and is still on the
// line when the hours change. A long call may go through many changes.
pub table Caller | may_press: Bool | age: Age {
  silent         | false           | 0
  pressing       | true            | 0
  late_silent    | false           | 1
  late_pressing  | true            | 1
  long_silent    | false           | longest_call
  long_pressing  | true            | longest_call
}

pub table Fault | fails_file: Bool | is_loop: Bool {
  dead_end      | true             | false
  no_exit       | true             | true  // a loop from which no keys lead to an ending
  silent_loop   | true             | true  // one that only a key leaves, with a silent caller in it
  needs_key     | false            | true  // the same, but it takes a key to get in as well
}

// `caller` is the simplest one who meets the fault, or none for a loop that no caller gets into.
// For a loop, `step` is any one of its steps.
pub data Finding { fault: Fault, step: StepId, caller: Caller? }

// `helps_silent_caller`: one who presses nothing, and whom nobody answers, gets to an approved
// fallback.
pub data PeriodCheck { period: Period, helps_silent_caller: Bool, findings: List<Finding> }

pub fn check(flow: Flow) -> List<PeriodCheck> {
  claim is_full_check(flow, result) and is_ready_to_report(flow, result)
  claim week.are_in_order(result.map(each => each.period))

  periods = flow.periods()
  var checks = List<PeriodCheck>(), callers = Callers(flow, periods)
  for done, period in periods {
    invariant checks.size == done and every i in 0..done { checks[i].period == periods[i] }

    callers.advance(flow, period)
    checks.push(PeriodCheck {
      period,
      helps_silent_caller: helps_silent_caller(flow, period.first),
      findings: findings_at(flow, period.first, callers),
    })
  }

  checks
}

pub fn passes(checks: [PeriodCheck]) -> Bool {
  checks.all(
    each => each.helps_silent_caller and not each.findings.any(found => found.fault.fails_file)
  )
}

fn helps_silent_caller(flow: Flow, minute: Minute) -> Bool {
  claim result == flow.is_approved_fallback(flow.after_silence(minute, flow.steps.size))

  // A loop may pass a long list of hours many times, so each step is only worked out once.
  waits = List.filled_by(flow.steps.size, step => flow.after_waiting(step, minute))

  // A call that lasts for more steps than there are is going round a loop.
  var step = flow.start
  for count in 0..flow.steps.size {
    invariant step == flow.after_silence(minute, count)

    if waits[step] is some(next) { step = next }
  }

  flow.is_approved_fallback(step)
}

fn findings_at(flow: Flow, minute: Minute, callers: Callers) -> List<Finding> {
  proved require callers.are_exact(flow, minute)
  claim has_every_dead_end(flow, minute, result)
  claim has_every_trap(flow, minute, result)
  claim every found in result { found.is_real(flow, minute) }
  claim accounts_for_all(flow, minute, result)

  findings = find_dead_ends(flow, callers) + find_loops(flow, minute, callers)

  prove accounts_for_all(flow, minute, findings) by {
    all_are_accounted_for(flow, minute, callers, findings)
  }

  findings
}

fn find_dead_ends(flow: Flow, callers: Callers) -> List<Finding> {
  claim every step in 0..flow.steps.size {
    every caller: Caller {
      if callers.has(caller, step) { is_listed(flow, caller.may_press, step, result) }
    }
  }

  claim every found in result {
    found.fault is :dead_end
      and found.step < flow.steps.size
      and found.caller is some(caller)
      and flow.strands(found.step, caller.may_press)
      and callers.has(caller, found.step)
      and every other: Caller {
        if Int(other) < Int(caller) and flow.strands(found.step, other.may_press) {
          not callers.has(other, found.step)
        }
      }
  }

  var findings = List<Finding>()
  for step in 0..flow.steps.size {
    if callers.first_stranded_at(flow, step) is some(caller) {
      findings.push(Finding { fault: :dead_end, step, caller })
    }
  }

  findings
}

fn find_loops(flow: Flow, minute: Minute, callers: Callers) -> List<Finding> {
  proved require callers.are_exact(flow, minute)
  claim has_every_trap(flow, minute, result)
  claim every found in result { found.is_real(flow, minute) }
  claim every step in 0..flow.steps.size { ends_or_is_noted(flow, minute, callers, step, result) }

  var findings = List<Finding>()
  waiting_loops = loops.waiting_loops(flow, minute)

  // Looking for exits is the slowest part of the check, and most routings have no need of it.
  if waiting_loops.is_empty() { return findings }
  can_end = loops.can_end(flow, minute)
  for done, step in waiting_loops {
    invariant every earlier in waiting_loops[..done] {
      can_end[earlier]
        or any found in findings { found.fault is :no_exit and found.step == earlier }
    }

    invariant every earlier in waiting_loops[..done] { is_noted(callers, earlier, findings) }

    first = callers.first_at(step)
    if not can_end[step] {
      findings.push(Finding { fault: :no_exit, step, caller: first })
      continue
    }

    // Both can be so, if the silent caller gets there only after a change of hours.
    if callers.first_silent_at(step) is some(caller) {
      findings.push(Finding { fault: :silent_loop, step, caller })
    }

    if first is some(caller) and caller.may_press {
      findings.push(Finding { fault: :needs_key, step, caller })
    }
  }

  findings
}

// Where each kind of caller can get to, as one period after another begins.
pub type Callers { silent: History, pressing: History }

pub fn Callers.new(flow: Flow, periods: [Period]) -> Callers {
  proved require flow.is_divided_into(periods)
  claim result.are_ready_for(flow, 0)

  Callers { silent: History(flow, periods, false), pressing: History(flow, periods, true) }
}

pub fn Callers.advance(edit self, flow: Flow, period: Period) {
  proved require @are_ready_for(flow, period.first) and flow.is_steady(period)
  claim @are_exact(flow, period.first)
    and @have_examples(flow, period.first)
    and @are_ready_for(flow, period.last + 1)

  @silent.advance(flow, period)
  @pressing.advance(flow, period)
}

pub fn Callers.of(self, caller: Caller) -> read History {
  if caller.may_press { @pressing } else { @silent }
}

fn Callers.reach(self, caller: Caller, step: StepId) -> Bool {
  @of(caller).reaches(step, caller.age)
}

fn Callers.first_at(self, step: StepId) -> Caller? {
  Caller.all.first_where(caller => @reach(caller, step))
}

fn Callers.first_silent_at(self, step: StepId) -> Caller? {
  Caller.all.first_where(caller => not caller.may_press and @reach(caller, step))
}

// A caller who may press keys, and presses none, is also one of the silent kinds.
fn Callers.first_stranded_at(self, flow: Flow, step: StepId) -> Caller? {
  if flow.is_dead_end(step) { return @first_at(step) }
  if flow.is_goodbye(step) { @first_silent_at(step) } else { none }
}
