// Decides, for each period of the week, where callers can be stranded.
import ./flow { Flow, StepId }
import ./loops
import ./search { Search }
import ./week { Minute, Period }

// The kinds of caller who are tried, simplest first. A late one calls in the last minute of the
// period before, and is still on the line when the hours change.
pub table Caller | may_press: Bool | is_late: Bool {
  silent         | false           | false
  pressing       | true            | false
  late_silent    | false           | true
  late_pressing  | true            | true
}

pub table Fault | fails_file: Bool {
  dead_end      | true
  no_exit       | true  // a loop from which no keys lead to an ending
  silent_loop   | true  // a loop that a key gets out of, but that holds a caller who presses nothing
  needs_key     | false  // the same, but it takes a key to get in as well
}

// `caller` is the simplest one who meets the fault, or none for a loop that no caller gets into.
// For a loop, `step` is any one of its steps.
pub data Finding { fault: Fault, step: StepId, caller: Caller? }

// `helps_silent_caller`: one who presses nothing, and whom nobody answers, gets to an approved
// fallback.
pub data PeriodCheck { period: Period, helps_silent_caller: Bool, findings: List<Finding> }

pub fn check(flow: Flow) -> List<PeriodCheck> {
  claim is_full_check(flow, result)

  periods = flow.periods()
  var checks = List<PeriodCheck>()
  for done, period in periods {
    invariant checks.size == done and every i in 0..done { checks[i].period == periods[i] }
    invariant every each in checks { is_right(flow, each) }

    checks.push(PeriodCheck {
      period,
      helps_silent_caller: helps_silent_caller(flow, period.first),
      findings: findings_at(flow, period.first),
    })
  }

  checks
}

// What `check` guarantees. The rules module spells out what that means for callers.
pub spec fn is_full_check(flow: Flow, checks: [PeriodCheck]) -> Bool {
  (every minute: Minute {
    any each in checks { each.period.has(minute) }
  }) and every each in checks { is_right(flow, each) }
}

// Whether the check says all that's so of its period's first minute, which stands for the rest.
spec fn is_right(flow: Flow, each: PeriodCheck) -> Bool {
  first = each.period.first
  (every minute in first..=each.period.last { flow.routes_alike(minute, first) })
    and each.helps_silent_caller
      == flow.is_approved_fallback(flow.after_silence(first, flow.steps.size))
}

pub fn passes(checks: [PeriodCheck]) -> Bool {
  checks.all(
    each => each.helps_silent_caller and not each.findings.any(found => found.fault.fails_file)
  )
}

fn helps_silent_caller(flow: Flow, minute: Minute) -> Bool {
  claim result == flow.is_approved_fallback(flow.after_silence(minute, flow.steps.size))

  // A call that lasts for more steps than there are is going round a loop.
  var step = flow.start
  for count in 0..flow.steps.size {
    invariant step == flow.after_silence(minute, count)

    if flow.after_waiting(step, minute) is some(next) { step = next }
  }

  flow.is_approved_fallback(step)
}

// Where this caller can get to from `minute` on.
pub fn Caller.search(self, flow: Flow, minute: Minute) -> Search {
  if not @is_late { return Search(flow, minute, [flow.start], @may_press) }

  earlier = @search_before(flow, minute)
  var origins = List<StepId>()
  for step in 0..flow.steps.size {
    if earlier.reaches(step) and flow.takes_time(step) { origins.push(step) }
  }

  Search(flow, minute, origins, @may_press)
}

// Where a late caller can get to before the clock shows `minute`.
pub fn Caller.search_before(self, flow: Flow, minute: Minute) -> Search {
  Search(flow, week.minute_before(minute), [flow.start], @may_press)
}

fn findings_at(flow: Flow, minute: Minute) -> List<Finding> {
  searches = Caller.all.map(caller => caller.search(flow, minute))
  var findings = List<Finding>()
  for step in 0..flow.steps.size {
    if flow.is_dead_end(step) and first_to_reach(searches, step) is some(caller) {
      findings.push(Finding { fault: :dead_end, step, caller })
    }
  }

  can_end = loops.can_end(flow, minute)
  for step in loops.waiting_loops(flow, minute) {
    first = first_to_reach(searches, step)
    if not can_end[step] {
      findings.push(Finding { fault: :no_exit, step, caller: first })
      continue
    }

    // Both can be so, if the silent caller is a late one.
    if first_to_reach(searches, step, only_silent: true) is some(caller) {
      findings.push(Finding { fault: :silent_loop, step, caller })
    }

    if first is some(caller) and caller.may_press {
      findings.push(Finding { fault: :needs_key, step, caller })
    }
  }

  findings
}

// `searches` has one for each Caller.
fn first_to_reach(searches: [Search], step: StepId, only_silent: Bool = false) -> Caller? {
  Caller.all.first_where(caller => {
    searches[Int(caller)].reaches(step) and not (only_silent and caller.may_press)
  })
}
