// The terms in which the search's claims are stated, and what follows from those claims.
part of search

spec fn is_reached(arrivals: [Arrival], step: Int) -> Bool {
  0 <= step < arrivals.size and arrivals[step] is not :unreached
}

spec fn extends(before: [Arrival], after: [Arrival]) -> Bool {
  before.size == after.size and every step in 0..before.size {
    if is_reached(before, step) { after[step] == before[step] }
  }
}

// Whether the queue has just the steps that have been reached.
spec fn is_queued(arrivals: [Arrival], queue: [StepId]) -> Bool {
  (every step in queue { is_reached(arrivals, step) }) and every step in 0..arrivals.size {
    if is_reached(arrivals, step) { queue.has(step) }
  }
}

spec fn is_followed(
  flow: Flow,
  minute: Minute,
  may_press: Bool,
  arrivals: [Arrival],
  step: StepId,
) -> Bool {
  is_reached(arrivals, flow.after_move(step, minute, none))
    and (not may_press
      or every button: Button { is_reached(arrivals, flow.after_move(step, minute, button)) })
}

pub spec fn Search.has(self, step: Int) -> Bool { is_reached(@arrivals, step) }

// Whether no move leads out of the steps that were found.
pub spec fn Search.is_complete(self, flow: Flow, minute: Minute, may_press: Bool) -> Bool {
  @arrivals.size == flow.steps.size and every step in 0..flow.steps.size {
    if @has(step) { is_followed(flow, minute, may_press, @arrivals, step) }
  }
}

pub proof fn misses_no_call(
  search: Search,
  flow: Flow,
  minute: Minute,
  may_press: Bool,
  from: StepId,
  moves: [Button?],
) {
  require search.is_complete(flow, minute, may_press), search.has(from)
  require calls.is_allowed(may_press, moves)
  claim search.has(flow.after_moves(from, minute, moves))

  if moves.size > 0 {
    misses_no_call(search, flow, minute, may_press, from, moves[..moves.size - 1])
  }
}

pub proof fn misses_no_step(search: Search, flow: Flow, minute: Minute, may_press: Bool) {
  require search.is_complete(flow, minute, may_press)
  claim every from: StepId, to: StepId {
    if search.has(from) and leads_to(flow, minute, may_press, from, to) { search.has(to) }
  }

  prove every from: StepId, call: calls.Call {
    if search.has(from) and calls.is_allowed(may_press, call.moves) {
      search.has(flow.after_moves(from, minute, call.moves))
    }
  } by {
    misses_no_call(search, flow, minute, may_press, from, call.moves)
  }
}

// Whether a call can really get to each step that was found, and does by the hop that was noted.
pub spec fn Search.is_sound(
  self,
  flow: Flow,
  minute: Minute,
  may_press: Bool,
  origins: [StepId],
) -> Bool {
  are_real(flow, minute, may_press, origins, @arrivals)
}

spec fn are_real(
  flow: Flow,
  minute: Minute,
  may_press: Bool,
  origins: [StepId],
  arrivals: [Arrival],
) -> Bool {
  every step in 0..arrivals.size {
    match arrivals[step] {
      :unreached => true
      :origin => origins.has(step)
      :by(hop) => is_reached(arrivals, hop.from) and hop.goes_to(flow, minute, may_press, step)
    }
      and if is_reached(arrivals, step) {
        any origin in origins { leads_to(flow, minute, may_press, origin, step) }
      }
  }
}

spec fn Hop.goes_to(self, flow: Flow, minute: Minute, may_press: Bool, to: Int) -> Bool {
  (may_press or @button is none) and flow.after_move(@from, minute, @button) == to
}

// Whether each new arrival is by a hop from this step.
spec fn adds_only_hops(
  flow: Flow,
  minute: Minute,
  may_press: Bool,
  from: StepId,
  before: [Arrival],
  after: [Arrival],
) -> Bool {
  before.size == after.size and every step in 0..after.size {
    after[step] == before[step]
      or (after[step] is :by(hop)
        and hop.from == from
        and hop.goes_to(flow, minute, may_press, step))
  }
}

proof fn hops_are_real(
  flow: Flow,
  minute: Minute,
  may_press: Bool,
  origins: [StepId],
  from: StepId,
  before: [Arrival],
  after: [Arrival],
) {
  require are_real(flow, minute, may_press, origins, before), is_reached(before, from)
  require extends(before, after), adds_only_hops(flow, minute, may_press, from, before, after)
  require after.size == flow.steps.size
  claim are_real(flow, minute, may_press, origins, after)

  prove every step in 0..after.size {
    if is_reached(after, step) {
      any origin in origins { leads_to(flow, minute, may_press, origin, step) }
    }
  } by {
    if after[step] != before[step] and after[step] is :by(hop) {
      calls.leads_further(flow, minute, may_press, from, hop.button)
    }
  }
}

// Where a call is after the first `count` of these hops, which end at `end`.
pub spec fn position(hops: [Hop], end: StepId, count: Int) -> StepId {
  if 0 <= count < hops.size { hops[count].from } else { end }
}

// Whether a call that's at `from`, and makes each hop in turn, gets to `to`.
pub spec fn is_walk(
  flow: Flow,
  minute: Minute,
  may_press: Bool,
  from: StepId,
  hops: [Hop],
  to: StepId,
) -> Bool {
  position(hops, to, 0) == from and every i in 0..hops.size {
    hops[i].goes_to(flow, minute, may_press, position(hops, to, i + 1))
  }
}

spec fn Search.has_hop(self, hop: Hop, to: StepId) -> Bool {
  to < @arrivals.size and @arrivals[to] == :by(hop)
}

// Whether the route is the one that the search noted, as far back as that goes.
pub spec fn Search.arrives_by(self, route: Route, step: StepId) -> Bool {
  @has(step)
    and position(route.hops, step, 0) == route.origin
    and route.origin < @arrivals.size
    and @arrivals[route.origin] is not :by(_)
    and every i in 0..route.hops.size { @has_hop(route.hops[i], position(route.hops, step, i + 1)) }
}
