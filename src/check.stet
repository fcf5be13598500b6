// Decides, for each period of the week, where callers can be stranded.
import ./calls { leads_to }
import ./flow { Button, Flow, StepId }
import ./loops
import ./search { Route, Search, is_walk, misses_no_call, misses_no_step }
import ./week { Minute, Period }

part check_terms

// The kinds of caller who are tried, simplest first. A late one calls in the last minute of the
// period before, and is still on the line when the hours change.
pub table Caller | may_press: Bool | is_late: Bool {
  silent         | false           | false
  pressing       | true            | false
  late_silent    | false           | true
  late_pressing  | true            | true
}

pub table Fault | fails_file: Bool {
  dead_end      | true
  no_exit       | true   // a loop from which no keys lead to an ending
  silent_loop   | true   // a loop that takes a key to leave, and holds the silent caller
  needs_key     | false  // the same, but it takes a key to get in as well
}

// `caller` is the simplest one who meets the fault, or none for a loop that no caller gets into.
// For a loop, `step` is any one of its steps.
pub data Finding { fault: Fault, step: StepId, caller: Caller? }

// `helps_silent_caller`: one who presses nothing, and whom nobody answers, gets to an approved
// fallback.
pub data PeriodCheck { period: Period, helps_silent_caller: Bool, findings: List<Finding> }

pub fn check(flow: Flow) -> List<PeriodCheck> {
  claim is_full_check(flow, result)
  claim week.are_in_order(result.map(each => each.period))

  periods = flow.periods()
  var checks = List<PeriodCheck>()
  for done, period in periods {
    invariant checks.size == done and every i in 0..done { checks[i].period == periods[i] }

    checks.push(PeriodCheck {
      period,
      helps_silent_caller: helps_silent_caller(flow, period.first),
      findings: findings_at(flow, period.first),
    })
  }

  checks
}

pub fn passes(checks: [PeriodCheck]) -> Bool {
  checks.all(
    each => each.helps_silent_caller and not each.findings.any(found => found.fault.fails_file)
  )
}

fn helps_silent_caller(flow: Flow, minute: Minute) -> Bool {
  claim result == flow.is_approved_fallback(flow.after_silence(minute, flow.steps.size))

  // A loop may pass a long list of hours many times, so each step is only worked out once.
  waits = List.filled_by(flow.steps.size, step => flow.after_waiting(step, minute))

  // A call that lasts for more steps than there are is going round a loop.
  var step = flow.start
  for count in 0..flow.steps.size {
    invariant step == flow.after_silence(minute, count)

    if waits[step] is some(next) { step = next }
  }

  flow.is_approved_fallback(step)
}

// Where this caller can get to from `minute` on.
pub fn Caller.search(self, flow: Flow, minute: Minute) -> Search {
  claim result.is_complete(flow, minute, @may_press)
  claim if not @is_late { result.has(flow.start, 0) }
  claim if self is :late_pressing {
    every moves: List<Button?> {
      if flow.lingers_at(minute, moves) is some(step) { result.has(step, 0) }
    }
  }

  claim @finds_just(flow, minute, result)
  claim has_true_routes(flow, minute, @may_press, @is_late, result)

  if not @is_late {
    found = Search(flow, minute, [[flow.start]], @may_press)
    proof misses_no_step(found, flow, minute, @may_press, 0)
    return found
  }

  earlier = @search_before(flow, minute)
  var origins = List<StepId>()
  for step in 0..flow.steps.size {
    invariant every other in 0..step {
      if earlier.has(other, 0) and flow.takes_time(other) { origins.has(other) }
    }

    invariant every origin in origins { earlier.has(origin, 0) and flow.takes_time(origin) }

    if earlier.reaches(step, 0) and flow.takes_time(step) { origins.push(step) }
  }

  prove every moves: List<Button?> {
    if @may_press {
      earlier.has(flow.after_moves(flow.start, week.minute_before(minute), moves), 0)
    }
  } by {
    misses_no_call(earlier, flow, week.minute_before(minute), true, flow.start, 0, moves)
  }

  found = Search(flow, minute, [copy origins], @may_press)
  proof misses_no_step(earlier, flow, week.minute_before(minute), @may_press, 0)
  proof misses_no_step(found, flow, minute, @may_press, 0)
  proof routes_are_true(flow, minute, @may_press, true, origins, found)
  found
}

// Where a late caller can get to before the clock shows `minute`.
pub fn Caller.search_before(self, flow: Flow, minute: Minute) -> Search {
  claim result.is_complete(flow, week.minute_before(minute), @may_press)
    and result.has(flow.start, 0)
  claim result.is_sound(flow, week.minute_before(minute), @may_press, [[flow.start]])
  claim has_true_routes(flow, week.minute_before(minute), @may_press, false, result)

  found = Search(flow, week.minute_before(minute), [[flow.start]], @may_press)
  found
}

fn findings_at(flow: Flow, minute: Minute) -> List<Finding> {
  claim has_every_dead_end(flow, minute, result)
  claim has_every_trap(flow, minute, result)
  claim every found in result { found.is_real(flow, minute) }
  claim accounts_for_all(flow, minute, result)

  searches = Searches {
    silent: Caller.silent.search(flow, minute),
    pressing: Caller.pressing.search(flow, minute),
    late_silent: Caller.late_silent.search(flow, minute),
    late_pressing: Caller.late_pressing.search(flow, minute),
  }

  findings = find_dead_ends(flow, searches) + find_loops(flow, minute, searches)

  prove accounts_for_all(flow, minute, findings) by {
    all_are_accounted_for(flow, minute, searches, findings)
  }

  // A new call can't leave the steps that its search found.
  proof has_all_from(flow, minute, searches.pressing, flow.start, findings)

  // Nor can a call that lingers on from the minute before.
  prove every moves: List<Button?> {
    if flow.lingers_at(minute, moves) is some(step) {
      has_dead_ends_from(flow, minute, step, findings)
    }
  } by {
    if flow.lingers_at(minute, moves) is some(from) {
      has_all_from(flow, minute, searches.late_pressing, from, findings)
    }
  }

  findings
}

fn find_dead_ends(flow: Flow, searches: Searches) -> List<Finding> {
  claim every step in 0..flow.steps.size {
    every caller: Caller {
      if searches.of(caller).has(step, 0) { is_listed(flow, step, result) }
    }
  }

  claim every found in result {
    found.fault is :dead_end
      and found.step < flow.steps.size
      and flow.is_dead_end(found.step)
      and found.caller is some(caller)
      and searches.of(caller).has(found.step, 0)
      and every other: Caller {
        if Int(other) < Int(caller) { not searches.of(other).has(found.step, 0) }
      }
  }

  var findings = List<Finding>()
  for step in 0..flow.steps.size {
    if flow.is_dead_end(step) and searches.first_caller_at(step) is some(caller) {
      findings.push(Finding { fault: :dead_end, step, caller })
    }
  }

  findings
}

fn find_loops(flow: Flow, minute: Minute, searches: Searches) -> List<Finding> {
  proved require searches.are_exact(flow, minute)
  claim has_every_trap(flow, minute, result)
  claim every found in result { found.is_real(flow, minute) }
  claim every step in 0..flow.steps.size { ends_or_is_noted(flow, minute, searches, step, result) }

  var findings = List<Finding>()
  can_end = loops.can_end(flow, minute)
  waiting_loops = loops.waiting_loops(flow, minute)
  for done, step in waiting_loops {
    invariant every earlier in waiting_loops[..done] {
      can_end[earlier]
        or any found in findings { found.fault is :no_exit and found.step == earlier }
    }

    invariant every earlier in waiting_loops[..done] { is_noted(searches, earlier, findings) }

    first = searches.first_caller_at(step)
    if not can_end[step] {
      findings.push(Finding { fault: :no_exit, step, caller: first })
      continue
    }

    // Both can be so, if the silent caller is a late one.
    if searches.silent_caller_at(step) is some(caller) {
      findings.push(Finding { fault: :silent_loop, step, caller })
    }

    if first is some(caller) and caller.may_press {
      findings.push(Finding { fault: :needs_key, step, caller })
    }
  }

  findings
}

// Where each kind of caller can get to.
type Searches { silent: Search, pressing: Search, late_silent: Search, late_pressing: Search }

fn Searches.first_caller_at(self, step: StepId) -> Caller? {
  if @silent.reaches(step, 0) { return :silent }
  if @pressing.reaches(step, 0) { return :pressing }
  if @late_silent.reaches(step, 0) { return :late_silent }
  if @late_pressing.reaches(step, 0) { :late_pressing } else { none }
}

fn Searches.silent_caller_at(self, step: StepId) -> Caller? {
  if @silent.reaches(step, 0) { return :silent }
  if @late_silent.reaches(step, 0) { :late_silent } else { none }
}
