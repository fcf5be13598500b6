// The rules in NOTES.md, proved of whatever `check` returns. None of this runs.
import ./calls { Event, after_events, can_be_at, leads_to }
import ./check { Caller, Fault, Finding, PeriodCheck, is_full_check, passes }
import ./flow { Flow, StepId }
import ./loops
import ./week { Minute }

// If a file passes, then at any minute, a caller who presses nothing and whom nobody answers gets
// to an approved fallback.
pub proof fn silent_caller_is_helped(flow: Flow, checks: [PeriodCheck], minute: Minute) {
  require is_full_check(flow, checks), passes(checks)
  claim flow.is_approved_fallback(flow.after_silence(minute, flow.steps.size))

  if checks.first_where(each => each.period.has(minute)) is some(each) {
    silence_goes_alike(flow, minute, each.period.first, flow.steps.size)
  }
}

// So does one who has pressed nothing in a call of up to 60 minutes, however the hours have
// changed.
pub proof fn waiting_caller_is_helped(
  flow: Flow,
  checks: [PeriodCheck],
  began: Minute,
  events: [Event],
) {
  require is_full_check(flow, checks), passes(checks)
  require every event in events { event is not :move(some(_)) }

  spec call = after_events(flow, began, events)
  claim if call.age <= 60 {
    any end in 0..flow.steps.size {
      leads_to(flow, call.minute, false, call.step, end) and flow.is_approved_fallback(end)
    }
  }

  calls.events_are_followed(flow, began, false, events, 60)
  if call.age <= 60 and checks.first_where(each => each.period.has(call.minute)) is some(each) {
    waits_are_accounted_for(flow, checks, each, call.minute, false, call.step)
  }
}

// A caller who stops pressing keys, wherever that is, gets to an approved fallback or to a step
// that has been found. So no silent loop is missed, and no warning.
pub proof fn waits_are_accounted_for(
  flow: Flow,
  checks: [PeriodCheck],
  each: PeriodCheck,
  minute: Minute,
  may_press: Bool,
  step: StepId,
) {
  require is_full_check(flow, checks), checks.has(each), each.period.has(minute)
  require step < flow.steps.size, can_be_at(flow, minute, may_press, 60, step)
  claim check.accounts_for(flow, minute, may_press, step, each.findings)

  spec first = each.period.first
  calls.lead_alike(flow, minute, first)
  calls.was_there_as_period_began(flow, each.period, minute, may_press, 60, step)
  prove check.accounts_for(flow, first, may_press, step, each.findings)
}

// Whenever a call is made, whatever is pressed and however the hours change, a dead end that it
// gets to within 60 minutes is found.
pub proof fn dead_ends_are_found(
  flow: Flow,
  checks: [PeriodCheck],
  began: Minute,
  events: [Event],
) {
  require is_full_check(flow, checks)

  spec call = after_events(flow, began, events)
  claim if call.age <= 60 and flow.is_dead_end(call.step) {
    is_found(checks, call.minute, :dead_end, call.step) and not passes(checks)
  }

  calls.events_are_followed(flow, began, true, events, 60)
  if call.age <= 60 and checks.first_where(each => each.period.has(call.minute)) is some(each) {
    calls.was_there_as_period_began(flow, each.period, call.minute, true, 60, call.step)
    prove check.is_listed(flow, call.step, each.findings)
  }
}

// Any steps that have no exit at some minute are found, whether or not a call can get to them.
pub proof fn loops_with_no_exit_are_found(
  flow: Flow,
  checks: [PeriodCheck],
  minute: Minute,
  trap: List<StepId>,
) {
  require is_full_check(flow, checks), flow.has_no_exit(minute, trap), trap.size > 0
  claim any step in trap { is_found(checks, minute, :no_exit, step) }
  claim not passes(checks)

  if checks.first_where(each => each.period.has(minute)) is some(each) {
    prove flow.has_no_exit(each.period.first, trap)
  }
}

// Nothing is found falsely. Each finding is so when its period begins, and if a new call meets it
// then, a new call meets it at every minute of the period.
pub proof fn findings_are_real(
  flow: Flow,
  checks: [PeriodCheck],
  each: PeriodCheck,
  found: Finding,
  minute: Minute,
) {
  require is_full_check(flow, checks), checks.has(each), each.findings.has(found)
  claim found.is_real(flow, each.period.first)
  claim if each.period.has(minute) and found.caller is some(:silent | :pressing) {
    found.is_real(flow, minute)
  }

  if each.period.has(minute) { calls.lead_alike(flow, minute, each.period.first) }
}

// A file fails only for something that's wrong with it. So one with no dead end that a call gets
// to, no loop without an exit and no loop that holds a silent caller passes.
pub proof fn only_faulty_files_fail(flow: Flow, checks: [PeriodCheck]) {
  require is_full_check(flow, checks), not passes(checks)
  claim any each in checks {
    any found in each.findings {
      found.fault.fails_file and strands_callers(flow, each.period.first, found.step)
    }
  }

  prove every each in checks {
    each.helps_silent_caller or any found in each.findings { found.fault.fails_file }
  } by {
    spec minute = each.period.first
    calls.leads_to_itself(flow, minute, false, flow.start)
    waits_are_accounted_for(flow, checks, each, minute, false, flow.start)
    prove every end in 0..flow.steps.size {
      if leads_to(flow, minute, false, flow.start, end) and flow.is_approved_fallback(end) {
        each.helps_silent_caller
      }
    } by {
      calls.silence_ends_soon(flow, minute, end)
    }
  }

  prove every each in checks {
    every found in each.findings {
      if found.fault.fails_file { strands_callers(flow, each.period.first, found.step) }
    }
  } by {
    if found.caller is some(caller) {
      calls.older_calls_get_there(
        flow,
        each.period.first,
        caller.may_press,
        caller.age,
        60,
        found.step,
      )
    }
  }
}

spec fn strands_callers(flow: Flow, minute: Minute, step: StepId) -> Bool {
  if step >= flow.steps.size { return false }
  if loops.is_in_loop(flow, minute, step) {
    return not loops.has_exit(flow, minute, step) or can_be_at(flow, minute, false, 60, step)
  }

  flow.is_dead_end(step)
    and (can_be_at(flow, minute, false, 60, step) or can_be_at(flow, minute, true, 60, step))
}

spec fn is_found(checks: [PeriodCheck], minute: Minute, fault: Fault, step: StepId) -> Bool {
  any each in checks {
    each.period.has(minute)
      and any found in each.findings { found.fault == fault and found.step == step }
  }
}

proof fn silence_goes_alike(flow: Flow, one: Minute, other: Minute, count: Int) {
  require flow.routes_alike(one, other)
  claim flow.after_silence(one, count) == flow.after_silence(other, count)
}
