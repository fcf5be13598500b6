// The terms in which the search's claims are stated, and what follows from those claims.
part of search

// Whether a call that's no older than `age` has got to the step.
spec fn is_reached(arrivals: [Arrival?], step: Int, age: Int) -> Bool {
  0 <= step < arrivals.size and arrivals[step] is some(arrival) and arrival.age <= age
}

spec fn extends(before: [Arrival?], after: [Arrival?]) -> Bool {
  before.size == after.size and every step in 0..before.size {
    if before[step] is not none { after[step] == before[step] }
  }
}

// Whether the queue has just the steps that have been reached, and no older call has been followed.
spec fn is_queued(arrivals: [Arrival?], queue: [StepId], age: Int) -> Bool {
  (every step in queue { is_reached(arrivals, step, age) }) and every step in 0..arrivals.size {
    if arrivals[step] is not none { queue.has(step) }
  }
}

// Whether the queue has only been added to, with steps of this age.
spec fn grows(before: [StepId], after: [StepId], arrivals: [Arrival?], age: Int) -> Bool {
  before.is_prefix_of(after) and is_pending(after, before.size, arrivals, age)
}

// Whether the steps in the queue from `from` on are all of this age.
spec fn is_pending(queue: [StepId], from: Int, arrivals: [Arrival?], age: Int) -> Bool {
  0 <= from <= queue.size and every i in from..queue.size {
    queue[i] < arrivals.size and arrivals[queue[i]] is some(arrival) and arrival.age == age
  }
}

// Whether the origins of the first `count` ages have been reached.
spec fn has_origins(arrivals: [Arrival?], origins: [List<StepId>], count: Int) -> Bool {
  every age in 0..min(count, origins.size) {
    every origin in origins[age] { is_reached(arrivals, origin, age) }
  }
}

// Whether the youngest call at the step has been followed.
spec fn is_done(
  flow: Flow,
  minute: Minute,
  may_press: Bool,
  arrivals: [Arrival?],
  step: StepId,
) -> Bool {
  step < arrivals.size
    and arrivals[step] is some(arrival)
    and is_followed(flow, minute, may_press, arrivals, step, arrival.age)
}

spec fn is_followed(
  flow: Flow,
  minute: Minute,
  may_press: Bool,
  arrivals: [Arrival?],
  step: StepId,
  age: Int,
) -> Bool {
  is_reached(arrivals, flow.after_move(step, minute, none), age)
    and (not may_press or every button: Button {
      is_reached(arrivals, flow.after_move(step, minute, button), age)
    })
}

pub spec fn Search.has(self, step: Int, age: Int) -> Bool { is_reached(@arrivals, step, age) }

pub spec fn Search.youngest(self, step: StepId) -> Age? {
  if step < @arrivals.size { @age_at(step) } else { none }
}

// Whether the youngest call at the step has this age, and was there already.
pub spec fn Search.begins_at(self, step: StepId, age: Int) -> Bool {
  step < @arrivals.size
    and @arrivals[step] is some(arrival)
    and arrival.hop is none
    and arrival.age == age
}

// Whether each hop that was noted is one that a call can make.
pub spec fn Search.has_true_hops(self, flow: Flow, minute: Minute, may_press: Bool) -> Bool {
  @arrivals.size == flow.steps.size and every step in 0..@arrivals.size {
    if @arrivals[step]?.hop is some(hop) { hop.goes_to(flow, minute, may_press, step) }
  }
}

// Whether no move leads out of the steps that were found for any age.
pub spec fn Search.is_complete(self, flow: Flow, minute: Minute, may_press: Bool) -> Bool {
  @arrivals.size == flow.steps.size and every step in 0..flow.steps.size {
    if @arrivals[step] is some(arrival) {
      is_followed(flow, minute, may_press, @arrivals, step, arrival.age)
    }
  }
}

pub proof fn misses_no_call(
  search: Search,
  flow: Flow,
  minute: Minute,
  may_press: Bool,
  from: StepId,
  age: Int,
  moves: [Button?],
) {
  require search.is_complete(flow, minute, may_press), search.has(from, age)
  require calls.is_allowed(may_press, moves)
  claim search.has(flow.after_moves(from, minute, moves), age)

  if moves.size > 0 {
    misses_no_call(search, flow, minute, may_press, from, age, moves[..moves.size - 1])
  }
}

pub proof fn misses_no_step(search: Search, flow: Flow, minute: Minute, may_press: Bool, age: Int) {
  require search.is_complete(flow, minute, may_press)
  claim every from: StepId, to: StepId {
    if search.has(from, age) and leads_to(flow, minute, may_press, from, to) { search.has(to, age) }
  }

  prove every from: StepId, call: calls.Call {
    if search.has(from, age) and calls.is_allowed(may_press, call.moves) {
      search.has(flow.after_moves(from, minute, call.moves), age)
    }
  } by {
    misses_no_call(search, flow, minute, may_press, from, age, call.moves)
  }
}

// Whether a call of the age that was noted can really get to each step that was found, and does by
// the hop that was noted.
pub spec fn Search.is_sound(
  self,
  flow: Flow,
  minute: Minute,
  may_press: Bool,
  origins: [List<StepId>],
) -> Bool {
  are_real(flow, minute, may_press, origins, @arrivals)
}

spec fn are_real(
  flow: Flow,
  minute: Minute,
  may_press: Bool,
  origins: [List<StepId>],
  arrivals: [Arrival?],
) -> Bool {
  every step in 0..arrivals.size {
    if arrivals[step] is some(arrival) {
      arrival.age < origins.size
        and match arrival.hop {
          none => origins[arrival.age].has(step)
          some(hop) => hop.from < arrivals.size
            and arrivals[hop.from]?.age == arrival.age
            and hop.goes_to(flow, minute, may_press, step)
        }
        and any origin in origins[arrival.age] { leads_to(flow, minute, may_press, origin, step) }
    }
  }
}

spec fn Hop.goes_to(self, flow: Flow, minute: Minute, may_press: Bool, to: Int) -> Bool {
  (may_press or @button is none) and flow.after_move(@from, minute, @button) == to
}

// Whether each new arrival is of this age, and by a hop from this step.
spec fn adds_only_hops(
  flow: Flow,
  minute: Minute,
  may_press: Bool,
  from: StepId,
  age: Int,
  before: [Arrival?],
  after: [Arrival?],
) -> Bool {
  before.size == after.size and every step in 0..after.size {
    after[step] == before[step]
      or (after[step] is some(arrival)
        and arrival.age == age
        and arrival.hop is some(hop)
        and hop.from == from
        and hop.goes_to(flow, minute, may_press, step))
  }
}

proof fn hops_are_real(
  flow: Flow,
  minute: Minute,
  may_press: Bool,
  origins: [List<StepId>],
  from: StepId,
  age: Age,
  before: [Arrival?],
  after: [Arrival?],
) {
  require are_real(flow, minute, may_press, origins, before)
  require from < before.size, before[from]?.age == age
  require extends(before, after), adds_only_hops(flow, minute, may_press, from, age, before, after)
  require after.size == flow.steps.size
  claim are_real(flow, minute, may_press, origins, after)

  prove every step in 0..after.size {
    if after[step] is some(arrival) {
      any origin in origins[arrival.age] { leads_to(flow, minute, may_press, origin, step) }
    }
  } by {
    if after[step] != before[step] and after[step]?.hop is some(hop) {
      calls.leads_further(flow, minute, may_press, from, hop.button)
    }
  }
}

// Where a call is after the first `count` of these hops, which end at `end`.
pub spec fn position(hops: [Hop], end: StepId, count: Int) -> StepId {
  if 0 <= count < hops.size { hops[count].from } else { end }
}

// Whether a call that's at `from`, and makes each hop in turn, gets to `to`.
pub spec fn is_walk(
  flow: Flow,
  minute: Minute,
  may_press: Bool,
  from: StepId,
  hops: [Hop],
  to: StepId,
) -> Bool {
  position(hops, to, 0) == from and every i in 0..hops.size {
    hops[i].goes_to(flow, minute, may_press, position(hops, to, i + 1))
  }
}

spec fn Search.has_hop(self, hop: Hop, to: StepId) -> Bool {
  to < @arrivals.size and @arrivals[to]?.hop == hop
}

// Whether the route is the one that the search noted, as far back as that goes.
pub spec fn Search.arrives_by(self, route: Route, step: StepId) -> Bool {
  @has(step, longest_call)
    and position(route.hops, step, 0) == route.origin
    and route.origin < @arrivals.size
    and @arrivals[route.origin]?.hop is none
    and every i in 0..route.hops.size { @has_hop(route.hops[i], position(route.hops, step, i + 1)) }
}
