// The terms in which the claims about goodbyes are stated, and the lemmas that they need.
part of goodbyes

// What `cut_offs` guarantees. The rules module spells out what that means for callers.
pub spec fn are_all_cut_offs(flow: Flow, checks: [PeriodCheck], cut_offs: CutOffs?) -> Bool {
  every began: Minute, events: List<Event> {
    call = after_events(flow, began, events)
    if call.age <= 60
        and flow.is_goodbye(call.step)
        and calls.went_unanswered(flow, began, events) {
      is_dead_end_in(checks, call.step)
        or (cut_offs is some(found)
          and has_warning(found.checks, call.minute, twin(flow, call.step, true)))
    }
  }
}

pub spec fn is_dead_end_in(checks: [PeriodCheck], step: StepId) -> Bool {
  any each in checks { has_finding(each.findings, :dead_end, step) }
}

pub spec fn has_warning(checks: [PeriodCheck], minute: Minute, step: StepId) -> Bool {
  any each in checks {
    each.period.has(minute) and has_finding(each.findings, :cut_off, step)
  }
}

spec fn has_finding(findings: [Finding], fault: Fault, step: StepId) -> Bool {
  any found in findings { found.fault == fault and found.step == step }
}

// Whether each finding is at a goodbye that isn't a dead end, and its caller gets to the copy for
// those who went unanswered.
pub spec fn CutOffs.are_real(self, flow: Flow, checks: [PeriodCheck]) -> Bool {
  is_double(flow, @doubled)
    and faults.is_ready_to_report(@doubled, @checks)
    and every each in @checks {
      every found in each.findings {
        found.fault is :cut_off
          and found.caller is not none
          and found.step % 2 == 1
          and is_unlisted(flow, checks, found.step / 2)
      }
    }
}

spec fn is_unlisted(flow: Flow, checks: [PeriodCheck], step: Int) -> Bool {
  0 <= step < flow.steps.size and flow.is_goodbye(step) and not is_dead_end_in(checks, step)
}

// Whether the findings have each of the goodbyes that a caller who went unanswered can be at.
spec fn has_all(doubled: Flow, goodbyes: [StepId], minute: Minute, findings: [Finding]) -> Bool {
  every goodbye in goodbyes {
    2 * goodbye + 1 < doubled.steps.size
      and if can_be_at(doubled, minute, true, 60, 2 * goodbye + 1) {
        has_finding(findings, :cut_off, 2 * goodbye + 1)
      }
  }
}

spec fn are_true(doubled: Flow, goodbyes: [StepId], minute: Minute, findings: [Finding]) -> Bool {
  every found in findings {
    found.fault is :cut_off
      and found.caller is not none
      and found.has_true_caller(doubled, minute)
      and found.step % 2 == 1
      and goodbyes.has(found.step / 2)
  }
}

proof fn misses_no_call(
  flow: Flow,
  doubled: Flow,
  goodbyes: [StepId],
  found: [PeriodCheck],
  began: Minute,
  events: [Event],
) {
  require is_double(flow, doubled), doubled.is_divided_into(found.map(each => each.period))
  require every each in found { has_all(doubled, goodbyes, each.period.first, each.findings) }

  spec call = after_events(flow, began, events)
  claim if call.age <= 60
      and flow.is_goodbye(call.step)
      and goodbyes.has(call.step)
      and calls.went_unanswered(flow, began, events) {
    has_warning(found, call.minute, twin(flow, call.step, true))
  }

  spec id = after_events(doubled, began, events).step
  calls_go_alike(flow, doubled, began, events)
  calls.events_are_followed(doubled, began, true, events, 60)
  week.leave_out_no_minute(found.map(each => each.period), call.minute)
  if call.age <= 60 and found.first_where(each => each.period.has(call.minute)) is some(each) {
    calls.was_there_as_period_began(doubled, each.period, call.minute, true, 60, id)
  }
}
