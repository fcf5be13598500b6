// The terms in which the claims about the doubled flow are stated, and the lemmas that they need.
part of twins

// Whether enough calls have been followed to move on to a period that begins at this minute.
pub spec fn UnansweredCalls.are_ready_for(self, flow: Flow, minute: Int) -> Bool {
  opaque

  is_double(flow, @doubled) and @history.may_press and @history.is_ready_for(@doubled, minute)
}

// Whether it has every call as this period begins.
pub spec fn UnansweredCalls.are_at(self, flow: Flow, period: Period) -> Bool {
  opaque

  is_double(flow, @doubled)
    and @doubled.is_steady(period)
    and @history.is_at_pressing(@doubled, period)
}

pub spec fn UnansweredCalls.youngest(self, flow: Flow, step: StepId) -> Age? {
  if step < flow.steps.size { @history.youngest(twin(flow, step, true)) } else { none }
}

// Whether a call of this age goes unanswered to the step as the period begins, and no younger one
// does at any minute of it.
pub spec fn is_youngest(flow: Flow, period: Period, step: StepId, youngest: Age?) -> Bool {
  (every minute: Minute, age: Age {
    if period.has(minute) and can_be_unanswered_at(flow, minute, age, step) {
      youngest is some(least) and least <= age
    }
  })
    and every age: Age {
      if youngest is some(least) and least <= age {
        can_be_unanswered_at(flow, period.first, age, step)
      }
    }
}

// Whether the example presses no key at the last menu or ring that it passes, and does pass one.
pub spec fn ends_unanswered(flow: Flow, example: Example) -> Bool {
  is_unanswered_after(
    flow,
    example.route.hops,
    is_unanswered_at(flow, example, example.earlier.size),
  )
}

// The same of its first `count` legs.
spec fn is_unanswered_at(flow: Flow, example: Example, count: Int) -> Bool {
  decreases count

  if not 0 < count <= example.earlier.size { return false }
  before = is_unanswered_at(flow, example, count - 1)
  is_unanswered_after(flow, example.earlier[count - 1].route.hops, before)
}

spec fn is_unanswered_after(flow: Flow, hops: [Hop], before: Bool) -> Bool {
  hop = hops.last() else return before
  if hop.from < flow.steps.size and flow.is_menu_or_ring(hop.from) { return hop.button is none }
  is_unanswered_after(flow, hops[..hops.size - 1], before)
}

spec fn is_double(flow: Flow, doubled: Flow) -> Bool {
  doubled.steps.size == 2 * flow.steps.size
    and doubled.start == twin(flow, flow.start, false)
    and every id in 0..doubled.steps.size {
      doubled.steps[id].place == flow.steps[original(id)].place and is_copy(flow, doubled, id)
    }
}

// Whether the copy takes time if its step does, and each move leads to the right copy of the next.
spec fn is_copy(flow: Flow, doubled: Flow, id: StepId) -> Bool {
  opaque

  step = original(id)
  if id >= doubled.steps.size or step >= flow.steps.size { return false }
  is_unanswered = is_unanswered_twin(id) or flow.is_menu_or_ring(step)
  doubled.takes_time(id) == flow.takes_time(step)
    and (every minute: Minute {
      is_twin(
        flow,
        flow.after_waiting(step, minute),
        is_unanswered,
        doubled.after_waiting(id, minute),
      )
    })
    and every button: Button {
      is_twin(flow, flow.after_pressing(step, button), false, doubled.after_pressing(id, button))
    }
}

spec fn is_twin(flow: Flow, step: StepId?, is_unanswered: Bool, id: StepId?) -> Bool {
  next = step else return id is none
  next < flow.steps.size and id == twin(flow, next, is_unanswered)
}

// Whether the action is the step's, with each branch leading to the right copy.
spec fn is_twin_action(flow: Flow, step: StepId, is_unanswered: Bool, copied: Action) -> Bool {
  step < flow.steps.size and match flow.steps[step].action {
    :say(_, next) => copied is :say(_, id) and is_twin(flow, next, is_unanswered, id)
    :include(piece) => copied is :hours(branches, id)
      and branches.is_empty()
      and is_twin(flow, flow.pieces.get(piece), is_unanswered, id)
    :hours(branches, otherwise) => copied is :hours(copies, id)
      and is_twin(flow, otherwise, is_unanswered, id)
      and copies.size == branches.size
      and every i in 0..branches.size {
        copies[i].spans == branches[i].spans
          and is_twin(flow, branches[i].next, is_unanswered, copies[i].next)
      }
    :menu(_, choices, silence) => copied is :menu(_, copies, id)
      and is_twin(flow, silence, true, id)
      and copies.size == choices.size
      and every i in 0..choices.size {
        copies[i].buttons == choices[i].buttons
          and is_twin(flow, choices[i].next, false, copies[i].next)
      }
    :ring(_, unanswered) => copied is :ring(_, id) and is_twin(flow, unanswered, true, id)
    :fallback(_) | :hang_up | :goodbye | :gap(_) => copied == flow.steps[step].action
  }
}

proof fn twin_is_copy(flow: Flow, doubled: Flow, id: StepId) {
  require id < doubled.steps.size
  require is_twin_action(flow, original(id), is_unanswered_twin(id), doubled.steps[id].action)
  claim is_copy(flow, doubled, id)
}

// Every call goes through the doubled flow as it does through the routing, and is at the copy that
// says whether it went unanswered.
proof fn calls_go_alike(flow: Flow, doubled: Flow, began: Minute, events: [Event]) {
  require is_double(flow, doubled)

  spec call = after_events(flow, began, events)
  spec copied = after_events(doubled, began, events)
  claim copied.step == twin(flow, call.step, calls.went_unanswered(flow, began, events))
  claim copied.minute == call.minute and copied.age == call.age

  if events.size > 0 {
    calls_go_alike(flow, doubled, began, events[..events.size - 1])
    prove is_copy(flow, doubled, after_events(doubled, began, events[..events.size - 1]).step)
  }
}

proof fn has_same_periods(flow: Flow, doubled: Flow, periods: [Period]) {
  require is_double(flow, doubled), flow.is_divided_into(periods)
  claim doubled.is_divided_into(periods)

  prove every period in periods { doubled.is_steady(period) } by {
    is_steady_too(flow, doubled, period)
  }
}

proof fn is_steady_too(flow: Flow, doubled: Flow, period: Period) {
  require is_double(flow, doubled), flow.is_steady(period)
  claim doubled.is_steady(period)
}

// A call can go unanswered to a goodbye just when one can be at its copy for such callers.
proof fn twin_is_reached_alike(
  flow: Flow,
  doubled: Flow,
  minute: Minute,
  age: Age,
  goodbye: StepId,
) {
  require is_double(flow, doubled), goodbye < flow.steps.size, flow.is_goodbye(goodbye)

  spec id = twin(flow, goodbye, true)
  claim can_be_unanswered_at(flow, minute, age, goodbye)
    == can_be_at(doubled, minute, true, age, id)

  prove every story: Story {
    story.gets_to(doubled, minute, age, id)
      == (story.gets_to(flow, minute, age, goodbye)
        and calls.went_unanswered(flow, story.began, story.events))
  } by {
    calls_go_alike(flow, doubled, story.began, story.events)
  }

  prove every story: Story {
    if story.gets_to(doubled, minute, age, id) { can_be_at(doubled, minute, true, age, id) }
  } by {
    calls.events_are_followed(doubled, story.began, true, story.events, age)
  }

  if can_be_at(doubled, minute, true, age, id) { calls.has_a_story(doubled, minute, age, id) }
}

proof fn youngest_is_right(
  flow: Flow,
  doubled: Flow,
  history: History,
  period: Period,
  goodbye: StepId,
) {
  require is_double(flow, doubled),
    doubled.is_steady(period),
    history.is_at_pressing(doubled, period)
  require goodbye < flow.steps.size, flow.is_goodbye(goodbye)

  spec id = twin(flow, goodbye, true)
  claim is_youngest(flow, period, goodbye, history.youngest(id))

  prove every age: Age {
    can_be_unanswered_at(flow, period.first, age, goodbye) == history.has(id, age)
  } by {
    twin_is_reached_alike(flow, doubled, period.first, age, goodbye)
  }

  prove every minute: Minute, age: Age {
    if period.has(minute) and can_be_unanswered_at(flow, minute, age, goodbye) {
      history.has(id, age)
    }
  } by {
    calls.was_there_as_period_began(doubled, period, minute, true, age, id)
  }
}

spec fn is_original_route(copied: Route, route: Route) -> Bool {
  route.origin == original(copied.origin) and are_original_hops(copied.hops, route.hops)
}

spec fn are_original_hops(copied: [Hop], hops: [Hop]) -> Bool {
  hops.size == copied.size and every i in 0..hops.size {
    hops[i].from == original(copied[i].from) and hops[i].button == copied[i].button
  }
}

spec fn is_original_example(copied: Example, example: Example) -> Bool {
  is_original_route(copied.route, example.route)
    and example.earlier.size == copied.earlier.size
    and every i in 0..example.earlier.size {
      example.earlier[i].ago == copied.earlier[i].ago
        and is_original_route(copied.earlier[i].route, example.earlier[i].route)
    }
}

// An example in the doubled flow is one in the routing too, and went unanswered if its copy says
// so.
proof fn examples_go_alike(
  flow: Flow,
  doubled: Flow,
  minute: Minute,
  copied: Example,
  example: Example,
  goodbye: StepId,
) {
  require is_double(flow, doubled), goodbye < flow.steps.size, flow.is_goodbye(goodbye)

  spec id = twin(flow, goodbye, true)

  require is_original_example(copied, example), copied.leads_to(doubled, minute, true, id)

  claim example.leads_to(flow, minute, true, goodbye) and ends_unanswered(flow, example)

  spec count = example.earlier.size
  legs_go_alike(flow, doubled, minute, copied, example, id, count)
  walks_alike(
    flow,
    doubled,
    minute,
    copied.route.origin,
    is_unanswered_at(flow, example, count),
    copied.route.hops,
    example.route.hops,
    id,
  )
}

proof fn legs_go_alike(
  flow: Flow,
  doubled: Flow,
  minute: Minute,
  copied: Example,
  example: Example,
  id: StepId,
  count: Int,
) {
  decreases count
  require is_double(flow, doubled), 0 <= count <= example.earlier.size
  require is_original_example(copied, example), copied.leads_to(doubled, minute, true, id)
  claim is_twin(
    flow,
    example.origin_of(count),
    is_unanswered_at(flow, example, count),
    copied.origin_of(count),
  )

  claim every i in 0..count { example.has_true_leg(flow, minute, true, i) }

  if count > 0 {
    spec leg = copied.earlier[count - 1]
    legs_go_alike(flow, doubled, minute, copied, example, id, count - 1)
    prove copied.has_true_leg(doubled, minute, true, count - 1)
    walks_alike(
      flow,
      doubled,
      week.minutes_before(minute, leg.ago),
      leg.route.origin,
      is_unanswered_at(flow, example, count - 1),
      leg.route.hops,
      example.earlier[count - 1].route.hops,
      copied.origin_of(count),
    )
  }
}

proof fn walks_alike(
  flow: Flow,
  doubled: Flow,
  minute: Minute,
  from: StepId,
  before: Bool,
  copied: [Hop],
  hops: [Hop],
  to: StepId,
) {
  require is_double(flow, doubled), is_twin(flow, original(from), before, from)
  require is_walk(doubled, minute, true, from, copied, to), are_original_hops(copied, hops)
  claim is_walk(flow, minute, true, original(from), hops, original(to))
  claim is_twin(flow, original(to), is_unanswered_after(flow, hops, before), to)

  if copied.last() is some(hop) {
    spec count = copied.size - 1
    walks_alike(flow, doubled, minute, from, before, copied[..count], hops[..count], hop.from)
    moves_alike(flow, doubled, minute, hop, is_unanswered_after(flow, hops[..count], before))
  }
}

proof fn moves_alike(flow: Flow, doubled: Flow, minute: Minute, hop: Hop, before: Bool) {
  spec step = original(hop.from)

  require is_double(flow, doubled), is_twin(flow, step, before, hop.from)

  claim is_twin(
    flow,
    flow.after_move(step, minute, hop.button),
    if flow.is_menu_or_ring(step) { hop.button is none } else { before },
    doubled.after_move(hop.from, minute, hop.button),
  )
}
