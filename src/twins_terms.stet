// The terms in which the claims about the doubled flow are stated, and the lemmas that they need.
part of twins

pub spec fn is_double(flow: Flow, doubled: Flow) -> Bool {
  doubled.steps.size == 2 * flow.steps.size
    and doubled.start == twin(flow, flow.start, false)
    and every id in 0..doubled.steps.size {
      doubled.steps[id].place == flow.steps[original(id)].place and is_copy(flow, doubled, id)
    }
}

// Whether the copy takes time if its step does, and each move leads to the right copy of the next.
spec fn is_copy(flow: Flow, doubled: Flow, id: StepId) -> Bool {
  opaque

  step = original(id)
  if id >= doubled.steps.size or step >= flow.steps.size { return false }
  is_unanswered = is_unanswered_twin(id) or flow.is_menu_or_ring(step)
  doubled.takes_time(id) == flow.takes_time(step)
    and (every minute: Minute {
      is_twin(
        flow,
        flow.after_waiting(step, minute),
        is_unanswered,
        doubled.after_waiting(id, minute),
      )
    })
    and every button: Button {
      is_twin(flow, flow.after_pressing(step, button), false, doubled.after_pressing(id, button))
    }
}

spec fn is_twin(flow: Flow, step: StepId?, is_unanswered: Bool, id: StepId?) -> Bool {
  next = step else return id is none
  next < flow.steps.size and id == twin(flow, next, is_unanswered)
}

// Whether the action is the step's, with each branch leading to the right copy.
spec fn is_twin_action(flow: Flow, step: StepId, is_unanswered: Bool, copied: Action) -> Bool {
  step < flow.steps.size and match flow.steps[step].action {
    :say(_, next) => copied is :say(_, id) and is_twin(flow, next, is_unanswered, id)
    :include(piece) => copied is :hours(branches, id)
      and branches.is_empty()
      and is_twin(flow, flow.pieces.get(piece), is_unanswered, id)
    :hours(branches, otherwise) => copied is :hours(copies, id)
      and is_twin(flow, otherwise, is_unanswered, id)
      and copies.size == branches.size
      and every i in 0..branches.size {
        copies[i].spans == branches[i].spans
          and is_twin(flow, branches[i].next, is_unanswered, copies[i].next)
      }
    :menu(_, choices, silence) => copied is :menu(_, copies, id)
      and is_twin(flow, silence, true, id)
      and copies.size == choices.size
      and every i in 0..choices.size {
        copies[i].buttons == choices[i].buttons
          and is_twin(flow, choices[i].next, false, copies[i].next)
      }
    :ring(_, unanswered) => copied is :ring(_, id) and is_twin(flow, unanswered, true, id)
    :fallback(_) | :hang_up | :goodbye | :gap(_) => copied == flow.steps[step].action
  }
}

proof fn twin_is_copy(flow: Flow, doubled: Flow, id: StepId) {
  require id < doubled.steps.size
  require is_twin_action(flow, original(id), is_unanswered_twin(id), doubled.steps[id].action)
  claim is_copy(flow, doubled, id)
}

// Every call goes through the doubled flow as it does through the routing, and is at the copy that
// says whether it went unanswered.
pub proof fn calls_go_alike(flow: Flow, doubled: Flow, began: Minute, events: [Event]) {
  require is_double(flow, doubled)

  spec call = after_events(flow, began, events)
  spec copied = after_events(doubled, began, events)
  claim copied.step == twin(flow, call.step, calls.went_unanswered(flow, began, events))
  claim copied.minute == call.minute and copied.age == call.age

  if events.size > 0 {
    calls_go_alike(flow, doubled, began, events[..events.size - 1])
    prove is_copy(flow, doubled, after_events(doubled, began, events[..events.size - 1]).step)
  }
}

pub proof fn has_same_periods(flow: Flow, doubled: Flow, periods: [Period]) {
  require is_double(flow, doubled), flow.is_divided_into(periods)
  claim doubled.is_divided_into(periods)

  prove every one: Minute, other: Minute {
    if flow.routes_alike(one, other) { doubled.routes_alike(one, other) }
  } by {
    routes_alike_too(flow, doubled, one, other)
  }
}

proof fn routes_alike_too(flow: Flow, doubled: Flow, one: Minute, other: Minute) {
  require is_double(flow, doubled), flow.routes_alike(one, other)
  claim doubled.routes_alike(one, other)
}
