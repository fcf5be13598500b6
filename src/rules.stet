// The rules in NOTES.md, proved of whatever `check` returns. None of this runs.
import ./calls { leads_to }
import ./check { Caller, Fault, Finding, PeriodCheck, is_full_check, passes }
import ./flow { Button, Flow, StepId }
import ./loops
import ./week { Minute }

// If a file passes, then at any minute, a caller who presses nothing and whom nobody answers gets
// to an approved fallback.
pub proof fn silent_caller_is_helped(flow: Flow, checks: [PeriodCheck], minute: Minute) {
  require is_full_check(flow, checks), passes(checks)
  claim flow.is_approved_fallback(flow.after_silence(minute, flow.steps.size))

  if checks.first_where(each => each.period.has(minute)) is some(each) {
    silence_goes_alike(flow, minute, each.period.first, flow.steps.size)
  }
}

// So does one who is in a message, a menu or a ring when the clock moves on to `minute`.
pub proof fn late_silent_caller_is_helped(
  flow: Flow,
  checks: [PeriodCheck],
  minute: Minute,
  step: StepId,
) {
  require is_full_check(flow, checks), passes(checks), step < flow.steps.size
  require can_be_at(flow, minute, false, step)
  claim any end in 0..flow.steps.size {
    leads_to(flow, minute, false, step, end) and flow.is_approved_fallback(end)
  }

  if checks.first_where(each => each.period.has(minute)) is some(each) {
    waits_are_accounted_for(flow, checks, each, minute, false, step)
  }
}

// A caller who stops pressing keys, wherever that is, gets to an approved fallback or to a step
// that has been found. So no silent loop is missed, and no warning.
pub proof fn waits_are_accounted_for(
  flow: Flow,
  checks: [PeriodCheck],
  each: PeriodCheck,
  minute: Minute,
  may_press: Bool,
  step: StepId,
) {
  require is_full_check(flow, checks), checks.has(each), each.period.has(minute)
  require step < flow.steps.size, can_be_at(flow, minute, may_press, step)
  claim check.accounts_for(flow, minute, may_press, step, each.findings)

  spec first = each.period.first
  spec ordinary = if may_press { Caller.pressing } else { Caller.silent }
  spec late = if may_press { Caller.late_pressing } else { Caller.late_silent }
  calls.lead_alike(flow, minute, first)
  if minute != first {
    calls.lead_alike(flow, minute - 1, first)
    prove every origin in 0..flow.steps.size {
      if leads_to(flow, first, may_press, flow.start, origin)
          and leads_to(flow, first, may_press, origin, step) {
        leads_to(flow, first, may_press, flow.start, step)
      }
    } by {
      calls.leads_on(flow, first, may_press, flow.start, origin, step)
    }
  }

  prove ordinary.gets_to(flow, first, step) or late.gets_to(flow, first, step)
  prove check.accounts_for(flow, first, may_press, step, each.findings)
}

// Whenever a call is made and whatever is pressed, a dead end that it gets to is found.
pub proof fn dead_ends_are_found(
  flow: Flow,
  checks: [PeriodCheck],
  minute: Minute,
  moves: List<Button?>,
) {
  require is_full_check(flow, checks)

  spec end = flow.after_moves(flow.start, minute, moves)
  claim if flow.is_dead_end(end) {
    is_found(checks, minute, :dead_end, end) and not passes(checks)
  }

  if checks.first_where(each => each.period.has(minute)) is some(each) {
    calls.moves_go_alike(flow, minute, each.period.first, flow.start, moves)
  }
}

// The same is so if the clock moves on to `minute` during a message, a menu or a ring.
pub proof fn dead_ends_of_late_calls_are_found(
  flow: Flow,
  checks: [PeriodCheck],
  minute: Minute,
  earlier: List<Button?>,
  later: List<Button?>,
  step: StepId,
) {
  require is_full_check(flow, checks), flow.lingers_at(minute, earlier) == step
  require earlier.size + later.size <= 1 << 48

  spec end = flow.after_moves(step, minute, later)
  claim if flow.is_dead_end(end) {
    is_found(checks, minute, :dead_end, end) and not passes(checks)
  }

  if checks.first_where(each => each.period.has(minute)) is some(each) {
    if minute == each.period.first {
      prove check.is_listed(flow, end, each.findings)
    } else {
      calls.moves_go_alike(flow, minute - 1, each.period.first, flow.start, earlier)
      calls.moves_go_alike(flow, minute, each.period.first, flow.start, earlier)
      calls.moves_add_up(flow, minute, flow.start, earlier, later)
      dead_ends_are_found(flow, checks, minute, earlier + later)
    }
  }
}

// Any steps that have no exit at some minute are found, whether or not a call can get to them.
pub proof fn loops_with_no_exit_are_found(
  flow: Flow,
  checks: [PeriodCheck],
  minute: Minute,
  trap: List<StepId>,
) {
  require is_full_check(flow, checks), flow.has_no_exit(minute, trap), trap.size > 0
  claim any step in trap { is_found(checks, minute, :no_exit, step) }
  claim not passes(checks)

  if checks.first_where(each => each.period.has(minute)) is some(each) {
    prove flow.has_no_exit(each.period.first, trap)
  }
}

// Nothing is found falsely. Each finding is so when its period begins, and if a new call meets it
// then, a new call meets it at every minute of the period.
pub proof fn findings_are_real(
  flow: Flow,
  checks: [PeriodCheck],
  each: PeriodCheck,
  found: Finding,
  minute: Minute,
) {
  require is_full_check(flow, checks), checks.has(each), each.findings.has(found)
  claim found.is_real(flow, each.period.first)
  claim if each.period.has(minute) and found.caller is some(:silent | :pressing) {
    found.is_real(flow, minute)
  }

  if each.period.has(minute) { calls.lead_alike(flow, minute, each.period.first) }
}

// A file fails only for something that's wrong with it. So one with no dead end that a call gets
// to, no loop without an exit and no loop that holds a silent caller passes.
pub proof fn only_faulty_files_fail(flow: Flow, checks: [PeriodCheck]) {
  require is_full_check(flow, checks), not passes(checks)
  claim any each in checks {
    any found in each.findings {
      found.fault.fails_file and strands_callers(flow, each.period.first, found.step)
    }
  }

  prove every each in checks {
    each.helps_silent_caller or any found in each.findings { found.fault.fails_file }
  } by {
    spec minute = each.period.first
    calls.leads_to_itself(flow, minute, false, flow.start)
    waits_are_accounted_for(flow, checks, each, minute, false, flow.start)
    prove every end in 0..flow.steps.size {
      if leads_to(flow, minute, false, flow.start, end) and flow.is_approved_fallback(end) {
        each.helps_silent_caller
      }
    } by {
      calls.silence_ends_soon(flow, minute, end)
    }
  }
}

spec fn strands_callers(flow: Flow, minute: Minute, step: StepId) -> Bool {
  if step >= flow.steps.size { return false }
  if loops.is_in_loop(flow, minute, step) {
    return not loops.has_exit(flow, minute, step) or can_be_at(flow, minute, false, step)
  }

  flow.is_dead_end(step)
    and (can_be_at(flow, minute, false, step) or can_be_at(flow, minute, true, step))
}

// Whether a call that began at this minute, or lingers on from the one before, can get to the step.
spec fn can_be_at(flow: Flow, minute: Minute, may_press: Bool, step: StepId) -> Bool {
  leads_to(flow, minute, may_press, flow.start, step) or any origin in 0..flow.steps.size {
    leads_to(flow, week.minute_before(minute), may_press, flow.start, origin)
      and flow.takes_time(origin)
      and leads_to(flow, minute, may_press, origin, step)
  }
}

spec fn is_found(checks: [PeriodCheck], minute: Minute, fault: Fault, step: StepId) -> Bool {
  any each in checks {
    each.period.has(minute)
      and any found in each.findings { found.fault == fault and found.step == step }
  }
}

proof fn silence_goes_alike(flow: Flow, one: Minute, other: Minute, count: Int) {
  require flow.routes_alike(one, other)
  claim flow.after_silence(one, count) == flow.after_silence(other, count)
}
