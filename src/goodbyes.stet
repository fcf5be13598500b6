// Finds the goodbyes that can cut a caller off, after an unanswered ring or a silence.
import ./calls { can_be_unanswered_at }
import ./faults { Caller, Finding, PeriodCheck }
import ./flow { Flow, StepId }
import ./history { Example }
import ./twins { UnansweredCalls }
import ./week { Minute, Period }

part goodbyes_terms

pub data CutOff {
  goodbye: StepId,
  caller: Caller,         // the simplest who is cut off there at any hours
  periods: List<Period>,  // all those in which that caller is
  example: Example,       // such a call, as the first of those begins
  found_at: Minute,       // when a new or late caller first is, or else a long one
}

// Returns them in the order that they were found. Leaves out those that are dead ends in `checks`.
pub fn cut_offs(flow: Flow, checks: [PeriodCheck]) -> List<CutOff> {
  proved require flow.is_divided_into(checks.map(each => each.period))
  claim are_all_cut_offs(flow, checks, result)

  goodbyes = unlisted_goodbyes(flow, checks)
  if goodbyes.is_empty() { return [] }

  found = follow_calls(flow, checks.map(each => each.period), goodbyes)
  found.filter_map(each => each).sorted_by(each => each.found_at)
}

// Says for each goodbye whom it cuts off, if anyone.
fn follow_calls(flow: Flow, periods: [Period], goodbyes: [StepId]) -> List<CutOff?> {
  proved require flow.is_divided_into(periods)
    and every step in goodbyes { step < flow.steps.size and flow.is_goodbye(step) }
  claim result.size == goodbyes.size
    and every i in 0..goodbyes.size { is_exact(flow, periods, goodbyes[i], result[i]) }

  var unanswered = UnansweredCalls(flow, periods), found = List<CutOff?>.filled(goodbyes.size, none)
  for done, period in periods {
    spec start = if done == 0 { 0 } else { periods[done - 1].last + 1 }

    invariant unanswered.are_ready_for(flow, start)
    invariant found.size == goodbyes.size
      and every i in 0..goodbyes.size { is_exact(flow, periods[..done], goodbyes[i], found[i]) }

    unanswered.advance(flow, period)
    for count, goodbye in goodbyes {
      invariant found.size == goodbyes.size and every i in 0..goodbyes.size {
        is_exact(flow, periods[..if i < count { done + 1 } else { done }], goodbyes[i], found[i])
      }

      add_period(edit found[count], flow, periods[..done + 1], goodbye, unanswered)
    }
  }

  found
}

// Adds the last of these periods. A simpler caller takes the place of the one so far, and a less
// simple one adds nothing.
fn add_period(
  edit found: CutOff?,
  flow: Flow,
  periods: [Period],
  goodbye: StepId,
  unanswered: UnansweredCalls,
) {
  proved require periods.last() is some(latest) and unanswered.are_at(flow, latest)
  proved require goodbye < flow.steps.size and flow.is_goodbye(goodbye)
  proved require is_exact(flow, periods[..periods.size - 1], goodbye, found)
  claim is_exact(flow, periods, goodbye, found)

  period = periods[periods.size - 1]
  age = unanswered.age_at(flow, period, goodbye) else return
  caller = Caller.all.first_where(caller => caller.may_press and age <= caller.age)
    else panic("no call outlasts a long one")
  if edit found is some(so_far) and so_far.caller.age <= caller.age {
    if so_far.caller == caller { so_far.periods.push(period) }
    return
  }

  // Goodbyes on one line are listed in this order. A long call that's left out doesn't move one up.
  found_at = if found is some(so_far) and so_far.caller is not :long_pressing {
    so_far.found_at
  } else {
    period.first
  }

  example = unanswered.call_to(flow, period, goodbye)
  found = CutOff { goodbye, caller, periods: [period], example, found_at }
}

fn unlisted_goodbyes(flow: Flow, checks: [PeriodCheck]) -> List<StepId> {
  claim every step: StepId { result.has(step) == is_unlisted(flow, checks, step) }

  listed = dead_ends(checks)
  var goodbyes = List<StepId>()
  for step in 0..flow.steps.size {
    if flow.is_goodbye(step) and not listed.has(step) { goodbyes.push(step) }
  }

  goodbyes
}

fn dead_ends(checks: [PeriodCheck]) -> Set<StepId> {
  claim every step: StepId { result.has(step) == is_dead_end_in(checks, step) }

  var steps = Set<StepId>()
  for done, each in checks {
    for count, found in each.findings {
      invariant every step: StepId {
        steps.has(step)
          == (is_dead_end_in(checks[..done], step) or has_dead_end(each.findings[..count], step))
      }

      if found.fault is :dead_end { steps.add(found.step) }
    }
  }

  steps
}
