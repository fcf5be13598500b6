// The terms in which the claims about goodbyes are stated, and the lemmas that they need.
part of goodbyes

// What `cut_offs` guarantees. The rules module spells out what that means for callers.
pub spec fn are_all_cut_offs(flow: Flow, checks: [PeriodCheck], cut_offs: CutOffs?) -> Bool {
  every began: Minute, events: List<Event> {
    call = after_events(flow, began, events)
    if call.age <= 60
        and flow.is_goodbye(call.step)
        and calls.went_unanswered(flow, began, events) {
      is_dead_end_in(checks, call.step)
        or (cut_offs is some(found)
          and has_warning(found.checks, call.minute, twin(flow, call.step, true)))
    }
  }
}

pub spec fn is_dead_end_in(checks: [PeriodCheck], step: StepId) -> Bool {
  any each in checks { has_finding(each.findings, :dead_end, step) }
}

pub spec fn has_warning(checks: [PeriodCheck], minute: Minute, step: StepId) -> Bool {
  any each in checks {
    each.period.has(minute) and has_finding(each.findings, :cut_off, step)
  }
}

spec fn has_finding(findings: [Finding], fault: Fault, step: StepId) -> Bool {
  any found in findings { found.fault == fault and found.step == step }
}

// Whether each finding is at a goodbye that isn't a dead end, and its caller gets to the copy for
// those who went unanswered.
pub spec fn CutOffs.are_real(self, flow: Flow, checks: [PeriodCheck]) -> Bool {
  is_double(flow, @doubled)
    and faults.is_ready_to_report(@doubled, @checks)
    and every each in @checks {
      every found in each.findings {
        found.fault is :cut_off
          and found.caller is not none
          and found.step % 2 == 1
          and is_unlisted(flow, checks, found.step / 2)
      }
    }
}

spec fn is_unlisted(flow: Flow, checks: [PeriodCheck], step: Int) -> Bool {
  0 <= step < flow.steps.size and flow.is_goodbye(step) and not is_dead_end_in(checks, step)
}

// Whether the findings have each of the goodbyes that a caller who went unanswered can be at.
spec fn has_all(doubled: Flow, goodbyes: [StepId], minute: Minute, findings: [Finding]) -> Bool {
  every goodbye in goodbyes {
    2 * goodbye + 1 < doubled.steps.size
      and if can_be_at(doubled, minute, true, 60, 2 * goodbye + 1) {
        has_finding(findings, :cut_off, 2 * goodbye + 1)
      }
  }
}

spec fn are_true(doubled: Flow, goodbyes: [StepId], minute: Minute, findings: [Finding]) -> Bool {
  every found in findings {
    found.fault is :cut_off
      and found.caller is not none
      and found.has_true_caller(doubled, minute)
      and found.step % 2 == 1
      and goodbyes.has(found.step / 2)
  }
}

pub spec fn is_double(flow: Flow, doubled: Flow) -> Bool {
  doubled.steps.size == 2 * flow.steps.size
    and doubled.start == twin(flow, flow.start, false)
    and every id in 0..doubled.steps.size {
      doubled.steps[id].place == flow.steps[id / 2].place and is_copy(flow, doubled, id)
    }
}

// Whether the copy takes time if its step does, and each move leads to the right copy of the next.
spec fn is_copy(flow: Flow, doubled: Flow, id: StepId) -> Bool {
  opaque

  step = id / 2
  if id >= doubled.steps.size or step >= flow.steps.size { return false }
  is_unanswered = id % 2 == 1 or flow.is_menu_or_ring(step)
  doubled.takes_time(id) == flow.takes_time(step)
    and (every minute: Minute {
      is_twin(
        flow,
        flow.after_waiting(step, minute),
        is_unanswered,
        doubled.after_waiting(id, minute),
      )
    })
    and every button: Button {
      is_twin(flow, flow.after_pressing(step, button), false, doubled.after_pressing(id, button))
    }
}

spec fn is_twin(flow: Flow, step: StepId?, is_unanswered: Bool, id: StepId?) -> Bool {
  next = step else return id is none
  next < flow.steps.size and id == twin(flow, next, is_unanswered)
}

// Whether the action is the step's, with each branch leading to the right copy.
spec fn is_twin_action(flow: Flow, step: StepId, is_unanswered: Bool, copied: Action) -> Bool {
  step < flow.steps.size and match flow.steps[step].action {
    :say(_, next) => copied is :say(_, id) and is_twin(flow, next, is_unanswered, id)
    :include(piece) => copied is :hours(branches, id)
      and branches.is_empty()
      and is_twin(flow, flow.pieces.get(piece), is_unanswered, id)
    :hours(branches, otherwise) => copied is :hours(copies, id)
      and is_twin(flow, otherwise, is_unanswered, id)
      and copies.size == branches.size
      and every i in 0..branches.size {
        copies[i].spans == branches[i].spans
          and is_twin(flow, branches[i].next, is_unanswered, copies[i].next)
      }
    :menu(_, choices, silence) => copied is :menu(_, copies, id)
      and is_twin(flow, silence, true, id)
      and copies.size == choices.size
      and every i in 0..choices.size {
        copies[i].buttons == choices[i].buttons
          and is_twin(flow, choices[i].next, false, copies[i].next)
      }
    :ring(_, unanswered) => copied is :ring(_, id) and is_twin(flow, unanswered, true, id)
    :fallback(_) | :hang_up | :goodbye | :gap(_) => copied == flow.steps[step].action
  }
}

proof fn twin_is_copy(flow: Flow, doubled: Flow, id: StepId) {
  require id < doubled.steps.size
  require is_twin_action(flow, id / 2, id % 2 == 1, doubled.steps[id].action)
  claim is_copy(flow, doubled, id)
}

// Every call goes through the doubled flow as it does through the routing, and is at the copy that
// says whether it went unanswered.
pub proof fn calls_go_alike(flow: Flow, doubled: Flow, began: Minute, events: [Event]) {
  require is_double(flow, doubled)

  spec call = after_events(flow, began, events)
  spec copied = after_events(doubled, began, events)
  claim copied.step == twin(flow, call.step, calls.went_unanswered(flow, began, events))
  claim copied.minute == call.minute and copied.age == call.age

  if events.size > 0 {
    calls_go_alike(flow, doubled, began, events[..events.size - 1])
    prove is_copy(flow, doubled, after_events(doubled, began, events[..events.size - 1]).step)
  }
}

proof fn has_same_periods(flow: Flow, doubled: Flow, periods: [Period]) {
  require is_double(flow, doubled), flow.is_divided_into(periods)
  claim doubled.is_divided_into(periods)

  prove every one: Minute, other: Minute {
    if flow.routes_alike(one, other) { doubled.routes_alike(one, other) }
  } by {
    routes_alike_too(flow, doubled, one, other)
  }
}

proof fn routes_alike_too(flow: Flow, doubled: Flow, one: Minute, other: Minute) {
  require is_double(flow, doubled), flow.routes_alike(one, other)
  claim doubled.routes_alike(one, other)
}

proof fn misses_no_call(
  flow: Flow,
  doubled: Flow,
  goodbyes: [StepId],
  found: [PeriodCheck],
  began: Minute,
  events: [Event],
) {
  require is_double(flow, doubled), doubled.is_divided_into(found.map(each => each.period))
  require every each in found { has_all(doubled, goodbyes, each.period.first, each.findings) }

  spec call = after_events(flow, began, events)
  claim if call.age <= 60
      and flow.is_goodbye(call.step)
      and goodbyes.has(call.step)
      and calls.went_unanswered(flow, began, events) {
    has_warning(found, call.minute, twin(flow, call.step, true))
  }

  spec id = after_events(doubled, began, events).step
  calls_go_alike(flow, doubled, began, events)
  calls.events_are_followed(doubled, began, true, events, 60)
  week.leave_out_no_minute(found.map(each => each.period), call.minute)
  if call.age <= 60 and found.first_where(each => each.period.has(call.minute)) is some(each) {
    calls.was_there_as_period_began(doubled, each.period, call.minute, true, 60, id)
  }
}
