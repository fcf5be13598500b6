// Finds the goodbyes that can cut a caller off, after an unanswered ring or a silence.
//
// That depends on how the caller got there, so calls are followed through the doubled flow.
import ./calls { Event, after_events, can_be_at }
import ./faults { Caller, Fault, Finding, PeriodCheck }
import ./flow { Flow, StepId }
import ./history { History }
import ./twins { calls_go_alike, double, has_same_periods, is_double, twin }
import ./week { Minute, Period }

part goodbyes_terms

// The findings in `checks` are at steps of `doubled`.
pub data CutOffs { doubled: Flow, checks: List<PeriodCheck> }

// Leaves out the goodbyes that are dead ends in `checks`. Returns none if it finds nothing.
pub fn cut_offs(flow: Flow, checks: [PeriodCheck]) -> CutOffs? {
  proved require flow.is_divided_into(checks.map(each => each.period))
  claim are_all_cut_offs(flow, checks, result)
  claim if result is some(found) { found.are_real(flow, checks) }

  goodbyes = unlisted_goodbyes(flow, checks)
  if goodbyes.is_empty() { return none }

  doubled = double(flow)
  proof has_same_periods(flow, doubled, checks.map(each => each.period))
  found = follow_calls(flow, doubled, goodbyes, checks)
  prove every began: Minute, events: List<Event> {
    call = after_events(flow, began, events)
    if call.age <= 60
        and flow.is_goodbye(call.step)
        and goodbyes.has(call.step)
        and calls.went_unanswered(flow, began, events) {
      has_warning(found, call.minute, twin(flow, call.step, true))
    }
  } by {
    misses_no_call(flow, doubled, goodbyes, found, began, events)
  }

  if found.all(each => each.findings.is_empty()) { return none }
  CutOffs { doubled, checks: found }
}

fn follow_calls(
  flow: Flow,
  doubled: Flow,
  goodbyes: [StepId],
  checks: [PeriodCheck],
) -> List<PeriodCheck> {
  proved require doubled.is_divided_into(checks.map(each => each.period))
  proved require doubled.steps.size == 2 * flow.steps.size
    and every step in goodbyes { step < flow.steps.size and flow.is_goodbye(step) }
  claim result.map(each => each.period) == checks.map(each => each.period)
  claim every each in result {
    has_all(doubled, goodbyes, each.period.first, each.findings)
      and are_true(doubled, goodbyes, each.period.first, each.findings)
  }

  periods = checks.map(each => each.period)
  var history = History(doubled, periods, true), found = List<PeriodCheck>()
  for done, each in checks {
    spec start = if done == 0 { 0 } else { periods[done - 1].last + 1 }

    invariant history.may_press and history.is_ready_for(doubled, start)
    invariant found.size == done and every i in 0..done { found[i].period == periods[i] }

    history.advance(doubled, each.period)
    found.push(PeriodCheck { ..each, findings: findings_at(flow, goodbyes, history) })
  }

  found
}

fn unlisted_goodbyes(flow: Flow, checks: [PeriodCheck]) -> List<StepId> {
  claim every step: StepId { result.has(step) == is_unlisted(flow, checks, step) }

  listed = dead_ends(checks)
  var goodbyes = List<StepId>()
  for step in 0..flow.steps.size {
    if flow.is_goodbye(step) and not listed.has(step) { goodbyes.push(step) }
  }

  goodbyes
}

fn dead_ends(checks: [PeriodCheck]) -> Set<StepId> {
  claim every step: StepId { result.has(step) == is_dead_end_in(checks, step) }

  var steps = Set<StepId>()
  for done, each in checks {
    for count, found in each.findings {
      invariant every step: StepId {
        steps.has(step)
          == (is_dead_end_in(checks[..done], step)
            or has_finding(each.findings[..count], :dead_end, step))
      }

      if found.fault is :dead_end { steps.add(found.step) }
    }
  }

  steps
}

fn findings_at(flow: Flow, goodbyes: [StepId], history: History) -> List<Finding> {
  proved require every step in goodbyes { step < flow.steps.size and flow.is_goodbye(step) }
  claim every doubled: Flow, period: Period {
    if doubled.steps.size == 2 * flow.steps.size and history.is_at_pressing(doubled, period) {
      has_all(doubled, goodbyes, period.first, result)
        and are_true(doubled, goodbyes, period.first, result)
    }
  }

  var findings = List<Finding>()
  for goodbye in goodbyes {
    step = twin(flow, goodbye, true)
    caller = Caller.all.first_where(
      caller => caller.may_press and history.reaches(step, caller.age)
    ) else continue
    findings.push(Finding { fault: :cut_off, step, caller })
  }

  findings
}
