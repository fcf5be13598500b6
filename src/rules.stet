// The rules in NOTES.md, proved of any checkup. Each rests on `Checkup.is_right`, or on just the
// part of it that one check guarantees. None of this runs.
import ./calls { Event, Story, after_events, can_be_at, leads_to, went_unanswered }
import ./checkup { Checkup }
import ./faults { Caller, Fault, Finding, PeriodCheck, is_full_check, passes }
import ./flow { Button, Flow, StepId, has_every_length }
import ./goodbyes { CutOff }
import ./loops
import ./timer { ends_within, is_helped_within }
import ./twins
import ./waits { OriginCheck, WaitCheck }
import ./week { Minute, Period }

// If a file passes, then at any minute, a caller who presses nothing and whom nobody answers gets
// to an approved fallback.
pub proof fn silent_caller_is_helped(flow: Flow, checks: [PeriodCheck], minute: Minute) {
  require is_full_check(flow, checks), passes(checks)
  claim flow.is_approved_fallback(flow.after_silence(minute, flow.steps.size))

  if checks.first_where(each => each.period.has(minute)) is some(each) {
    silence_goes_alike(flow, minute, each.period.first, flow.steps.size)
  }
}

// So does one who has pressed nothing in a call of up to 60 minutes, however the hours have
// changed.
pub proof fn waiting_caller_is_helped(
  flow: Flow,
  checks: [PeriodCheck],
  began: Minute,
  events: [Event],
) {
  require is_full_check(flow, checks), passes(checks)
  require every event in events { event is not :move(some(_)) }

  spec call = after_events(flow, began, events)
  claim if call.age <= 60 {
    any end in 0..flow.steps.size {
      leads_to(flow, call.minute, false, call.step, end) and flow.is_approved_fallback(end)
    }
  }

  calls.events_are_followed(flow, began, false, events, 60)
  if call.age <= 60 and checks.first_where(each => each.period.has(call.minute)) is some(each) {
    waits_are_accounted_for(flow, checks, each, call.minute, false, call.step)
  }
}

// A caller who stops pressing keys, wherever that is, gets to an approved fallback, to a step that
// has been found, or after a key to a goodbye. So no silent loop is missed, and no warning.
pub proof fn waits_are_accounted_for(
  flow: Flow,
  checks: [PeriodCheck],
  each: PeriodCheck,
  minute: Minute,
  may_press: Bool,
  step: StepId,
) {
  require is_full_check(flow, checks), checks.has(each), each.period.has(minute)
  require step < flow.steps.size, can_be_at(flow, minute, may_press, 60, step)
  claim faults.accounts_for(flow, minute, may_press, step, each.findings)

  spec first = each.period.first
  calls.lead_alike(flow, minute, first)
  calls.was_there_as_period_began(flow, each.period, minute, may_press, 60, step)
  prove faults.accounts_for(flow, first, may_press, step, each.findings)
}

// Whenever a call is made, whatever is pressed and however the hours change, a dead end that it
// gets to within 60 minutes is found.
pub proof fn dead_ends_are_found(
  flow: Flow,
  checks: [PeriodCheck],
  began: Minute,
  events: [Event],
) {
  require is_full_check(flow, checks)

  spec call = after_events(flow, began, events)
  claim if call.age <= 60 and flow.is_dead_end(call.step) {
    is_found(checks, call.minute, :dead_end, call.step) and not passes(checks)
  }

  calls.events_are_followed(flow, began, true, events, 60)
  if call.age <= 60 and checks.first_where(each => each.period.has(call.minute)) is some(each) {
    calls.was_there_as_period_began(flow, each.period, call.minute, true, 60, call.step)
    prove faults.is_listed(flow, true, call.step, each.findings)
  }
}

// So is a goodbye that such a call gets to with no key.
pub proof fn unchosen_goodbyes_are_found(
  flow: Flow,
  checks: [PeriodCheck],
  began: Minute,
  events: [Event],
) {
  require is_full_check(flow, checks)
  require every event in events { event is not :move(some(_)) }

  spec call = after_events(flow, began, events)
  claim if call.age <= 60 and flow.steps[call.step].action is :goodbye {
    is_found(checks, call.minute, :dead_end, call.step) and not passes(checks)
  }

  calls.events_are_followed(flow, began, false, events, 60)
  if call.age <= 60 and checks.first_where(each => each.period.has(call.minute)) is some(each) {
    calls.was_there_as_period_began(flow, each.period, call.minute, false, 60, call.step)
    prove faults.is_listed(flow, false, call.step, each.findings)
  }
}

// A caller who chooses a goodbye by a key is never said to be stranded there. Whatever is found at
// one is about a caller who presses nothing, and who really gets there in that period.
pub proof fn chosen_goodbyes_strand_nobody(
  flow: Flow,
  checks: [PeriodCheck],
  each: PeriodCheck,
  found: Finding,
) {
  require is_full_check(flow, checks), checks.has(each), each.findings.has(found)
  claim found.step < flow.steps.size
  claim if flow.steps[found.step].action is :goodbye {
    found.caller is some(:silent | :late_silent | :long_silent)
      and can_be_at(flow, each.period.first, false, 60, found.step)
  }

  if found.caller is some(caller) {
    calls.older_calls_get_there(
      flow,
      each.period.first,
      caller.may_press,
      caller.age,
      60,
      found.step,
    )
  }
}

// A goodbye that a call gets to after an unanswered ring or a silence, with no key since, is found:
// as a dead end at some hours, or else for a warning. The warning has that call's period, unless
// it's about shorter calls.
pub proof fn cut_offs_are_found(flow: Flow, checkup: Checkup, story: Story) {
  require checkup.is_right(flow)

  spec call = after_events(flow, story.began, story.events)
  claim if call.age <= 60
      and flow.steps[call.step].action is :goodbye
      and went_unanswered(flow, story.began, story.events) {
    goodbyes.is_dead_end_in(checkup.by_period, call.step) or any found in checkup.cut_offs {
      found.goodbye == call.step
        and (found.caller.age < call.age or any period in found.periods { period.has(call.minute) })
    }
  }

  if call.age <= 60
      and went_unanswered(flow, story.began, story.events)
      and checkup.by_period.first_where(each => each.period.has(call.minute)) is some(each) {
    prove every age in call.age..=60 {
      calls.can_be_unanswered_at(flow, call.minute, age, call.step)
    }

    prove checkup.by_period.map(other => other.period).has(each.period)
    prove calls.can_be_unanswered_at(flow, call.minute, Caller.long_pressing.age, call.step)
  }
}

// No such warning is made up. Its goodbye isn't a dead end, and as each of its periods begins, some
// call is there with an unanswered ring or a silence since its last key. So is its example.
pub proof fn cut_offs_are_real(flow: Flow, checkup: Checkup, found: CutOff, period: Period) {
  require checkup.is_right(flow), checkup.cut_offs.has(found), found.periods.has(period)
  claim flow.steps[found.goodbye].action is :goodbye
    and not goodbyes.is_dead_end_in(checkup.by_period, found.goodbye)
  claim any story: Story {
    story.gets_to(flow, period.first, found.caller.age, found.goodbye)
      and went_unanswered(flow, story.began, story.events)
  }

  claim found.example.leads_to(flow, found.periods[0].first, true, found.goodbye)
    and twins.ends_unanswered(flow, found.example)
    and found.example.age() <= min(found.caller.age, 60)
}

// Any steps that have no exit at some minute are found, whether or not a call can get to them.
pub proof fn loops_with_no_exit_are_found(
  flow: Flow,
  checks: [PeriodCheck],
  minute: Minute,
  trap: List<StepId>,
) {
  require is_full_check(flow, checks), flow.has_no_exit(minute, trap), trap.size > 0
  claim any step in trap { is_found(checks, minute, :no_exit, step) }
  claim not passes(checks)

  if checks.first_where(each => each.period.has(minute)) is some(each) {
    prove flow.has_no_exit(each.period.first, trap)
  }
}

// Nothing is found falsely. Each finding is so when its period begins, and if a new call meets it
// then, a new call meets it at every minute of the period.
pub proof fn findings_are_real(
  flow: Flow,
  checks: [PeriodCheck],
  each: PeriodCheck,
  found: Finding,
  minute: Minute,
) {
  require is_full_check(flow, checks), checks.has(each), each.findings.has(found)
  claim found.is_real(flow, each.period.first)
  claim if each.period.has(minute) and found.caller is some(:silent | :pressing) {
    found.is_real(flow, minute)
  }

  if each.period.has(minute) { calls.lead_alike(flow, minute, each.period.first) }
}

// A file fails only for something that's wrong with it. So one with no dead end that a call gets
// to, no loop without an exit and no loop that holds a silent caller passes.
pub proof fn only_faulty_files_fail(flow: Flow, checks: [PeriodCheck]) {
  require is_full_check(flow, checks), not passes(checks)
  claim any each in checks {
    any found in each.findings {
      found.fault.fails_file and strands_callers(flow, each.period.first, found.step)
    }
  }

  prove every each in checks {
    each.helps_silent_caller or any found in each.findings { found.fault.fails_file }
  } by {
    spec minute = each.period.first
    calls.leads_to_itself(flow, minute, false, flow.start)
    waits_are_accounted_for(flow, checks, each, minute, false, flow.start)
    prove every end in 0..flow.steps.size {
      if leads_to(flow, minute, false, flow.start, end) and flow.is_approved_fallback(end) {
        each.helps_silent_caller
      }
    } by {
      calls.silence_ends_soon(flow, minute, end)
    }
  }

  prove every each in checks {
    every found in each.findings {
      if found.fault.fails_file { strands_callers(flow, each.period.first, found.step) }
    }
  } by {
    if found.caller is some(caller) {
      calls.older_calls_get_there(
        flow,
        each.period.first,
        caller.may_press,
        caller.age,
        60,
        found.step,
      )
    }
  }
}

// If a file with a limit passes, the wait that begins with a call ends within that limit, at
// whatever second the call is made.
pub proof fn first_wait_is_short(flow: Flow, checked: WaitCheck, minute: Minute, second: Int) {
  require checked.is_full(flow), waits.passes(checked), 0 <= second < 60
  claim flow.limit is some(limit) and ends_in_time(flow, flow.start, minute * 60 + second, limit)

  calls.leads_to_itself(flow, minute, true, flow.start)
  if checked.origins.first_where(each => each.origin.key is none) is some(each) {
    wait_is_short(flow, checked, each, minute, second)
  }
}

// So does the wait after any key that has a branch, at any second of a call of up to 60 minutes.
pub proof fn later_waits_are_short(
  flow: Flow,
  checked: WaitCheck,
  began: Minute,
  events: [Event],
  button: Button,
  second: Int,
) {
  require checked.is_full(flow), waits.passes(checked), 0 <= second < 60

  spec call = after_events(flow, began, events)
  claim if call.age <= 60 and flow.after_pressing(call.step, button) is some(next) {
    flow.limit is some(limit) and ends_in_time(flow, next, call.minute * 60 + second, limit)
  }

  calls.events_are_followed(flow, began, true, events, 60)
  if call.age <= 60
      and flow.after_pressing(call.step, button) is some(next)
      and checked.origins.first_where(
        each => each.origin.key?.from == call.step and each.origin.first == next
      ) is some(each) {
    wait_is_short(flow, checked, each, call.minute, second)
  }
}

// Whether the wait gets to a fallback, a goodbye or a dead end, and takes no longer than this.
spec fn ends_in_time(flow: Flow, step: StepId, second: Int, limit: Int) -> Bool {
  any seconds in 0..=limit { ends_within(flow, step, second, seconds) }
}

proof fn wait_is_short(
  flow: Flow,
  checked: WaitCheck,
  each: OriginCheck,
  minute: Minute,
  second: Int,
) {
  require checked.is_full(flow), waits.passes(checked), checked.origins.has(each), 0 <= second < 60
  require can_be_at(flow, minute, true, 60, each.origin.step())
  claim ends_in_time(flow, each.origin.first, minute * 60 + second, checked.limit)

  prove each.origin.is_open(flow, minute * 60 + second)
}

// If a file with every length passes, with a limit or without, a caller who presses nothing and
// whom nobody answers gets to an approved fallback within 60 minutes, at whatever second they call.
pub proof fn silent_caller_is_helped_in_an_hour(
  flow: Flow,
  checkup: Checkup,
  minute: Minute,
  second: Int,
) {
  require checkup.is_right(flow), checkup.passes(), has_every_length(flow.steps), 0 <= second < 60

  spec begins = minute * 60 + second
  claim any seconds in 0..=3600 { is_helped_within(flow, flow.start, begins, seconds) }

  prove timer.ends_only_well(flow) by { silent_calls_end_well(flow, checkup.by_period) }
  if checkup.timing is some(checked) { first_wait_is_short(flow, checked, minute, second) }
  spec wait = timer.wait_at(flow, flow.start, begins)
  timer.first_wait_ends_well(flow, begins, wait)
}

proof fn silent_calls_end_well(flow: Flow, checks: [PeriodCheck]) {
  require is_full_check(flow, checks), passes(checks)
  claim timer.ends_only_well(flow)

  prove every minute: Minute, step: StepId {
    if step < flow.steps.size and can_be_at(flow, minute, false, 60, step) {
      not flow.strands(step, false)
    }
  } by {
    if checks.first_where(each => each.period.has(minute)) is some(each) {
      calls.was_there_as_period_began(flow, each.period, minute, false, 60, step)
      prove faults.is_listed(flow, false, step, each.findings)
    }
  }
}

// With no limit, waits add something only to a file that would otherwise pass and has every length.
// It's then the one long wait from the start.
pub proof fn only_the_first_wait_needs_no_limit(
  flow: Flow,
  passes_otherwise: Bool,
  checked: WaitCheck,
) {
  require flow.limit is none, waits.is_right_timing(flow, passes_otherwise, checked)
  claim passes_otherwise and has_every_length(flow.steps) and not waits.passes(checked)
  claim checked.too_long().size == 1 and checked.too_long()[0].origin.key is none
}

// A long wait's example gets to its menu, in time to press its key at the second that's given, or
// else is a call at that second. The wait then lasts just as long as is said.
pub proof fn long_waits_are_real(
  flow: Flow,
  passes_otherwise: Bool,
  checked: WaitCheck,
  each: OriginCheck,
) {
  require waits.is_right_timing(flow, passes_otherwise, checked), checked.too_long().has(each)

  spec second = each.survey.second
  spec wait = each.survey.longest
  spec first = each.origin.first
  claim each.approach is some(call) and match each.origin.key {
    none => first == flow.start and call.minute == second / 60 and call.example.age() == 0
    some(key) => key.button is some(button)
      and call.example.leads_to(flow, call.minute, true, key.from)
      and 0 <= second / 60 - call.minute <= 60 - call.example.age()
      and flow.after_pressing(key.from, button) == first
  }

  claim checked.limit == (flow.limit else 3600) and wait > checked.limit
  claim not ends_in_time(flow, first, second, wait - 1)
  claim wait > 3600 or ends_in_time(flow, first, second, wait)
}

// Waits fail a file only if one of them is too long.
pub proof fn only_long_waits_fail(checked: WaitCheck) {
  claim waits.passes(checked) == checked.too_long().is_empty()
}

// A file has to pass the checks for faults and for waits, and nothing more. The rules about dead
// ends and loops hold for any flow, so lengths and limits hide none of those.
pub proof fn only_faults_and_waits_count(checkup: Checkup) {
  claim checkup.passes()
    == (passes(checkup.by_period)
      and if checkup.timing is some(checked) { waits.passes(checked) } else { true })
}

spec fn strands_callers(flow: Flow, minute: Minute, step: StepId) -> Bool {
  if step >= flow.steps.size { return false }
  if loops.is_in_loop(flow, minute, step) {
    return not loops.has_exit(flow, minute, step) or can_be_at(flow, minute, false, 60, step)
  }

  (flow.strands(step, false) and can_be_at(flow, minute, false, 60, step))
    or (flow.strands(step, true) and can_be_at(flow, minute, true, 60, step))
}

spec fn is_found(checks: [PeriodCheck], minute: Minute, fault: Fault, step: StepId) -> Bool {
  any each in checks {
    each.period.has(minute)
      and any found in each.findings { found.fault == fault and found.step == step }
  }
}

proof fn silence_goes_alike(flow: Flow, one: Minute, other: Minute, count: Int) {
  require flow.routes_alike(one, other)
  claim flow.after_silence(one, count) == flow.after_silence(other, count)
}
