// Finds the steps that a call can get to at one minute of the week, and a way to each.
import ./flow { Button, Flow, StepId }
import ./week { Minute }

// How a call leaves a step: by a key press, or with none by waiting.
pub data Hop { from: StepId, button: Button? }

// The hops that take a call from `origin` to some step.
pub data Route { origin: StepId, hops: List<Hop> }

type Arrival = unreached | origin | by(Hop)

pub type Search { arrivals: List<Arrival> }

// Searches breadth first, so that routes are as short as they can be.
pub fn Search.new(flow: Flow, minute: Minute, origins: [StepId], may_press: Bool) -> Search {
  require origins.all(origin => origin < flow.steps.size)
  claim result.is_complete(flow, minute, may_press)
  claim every origin in origins { result.has(origin) }

  var arrivals = List.filled(flow.steps.size, Arrival.unreached), queue = List<StepId>()
  for origin in origins { visit(edit arrivals, edit queue, origin, :origin) }

  var done = 0
  while done < queue.size {
    invariant every i in 0..done { is_followed(flow, minute, may_press, arrivals, queue[i]) }

    follow(flow, minute, may_press, queue[done], edit arrivals, edit queue)
    done += 1
  }

  Search { arrivals }
}

// Visits each step that one move leads to.
fn follow(
  flow: Flow,
  minute: Minute,
  may_press: Bool,
  from: StepId,
  edit arrivals: List<Arrival>,
  edit queue: List<StepId>,
) {
  proved require arrivals.size == flow.steps.size
    and is_queued(arrivals, queue)
    and is_reached(arrivals, from)
  claim is_queued(arrivals, queue)
    and extends(old arrivals, arrivals)
    and (old queue).is_prefix_of(queue)
  claim is_followed(flow, minute, may_press, arrivals, from)

  if flow.after_waiting(from, minute) is some(next) {
    visit(edit arrivals, edit queue, next, :by(Hop { from, button: none }))
  }

  if not may_press { return }
  for count, button in Button.all {
    invariant is_queued(arrivals, queue)
      and extends(old arrivals, arrivals)
      and (old queue).is_prefix_of(queue)
    invariant is_reached(arrivals, flow.after_move(from, minute, none))
    invariant every tried: Button {
      if Int(tried) < count { is_reached(arrivals, flow.after_move(from, minute, tried)) }
    }

    if flow.after_pressing(from, button) is some(next) {
      visit(edit arrivals, edit queue, next, :by(Hop { from, button }))
    }
  }
}

fn visit(edit arrivals: List<Arrival>, edit queue: List<StepId>, step: StepId, arrival: Arrival) {
  proved require step < arrivals.size and arrival is not :unreached and is_queued(arrivals, queue)
  claim is_queued(arrivals, queue)
    and extends(old arrivals, arrivals)
    and (old queue).is_prefix_of(queue)
  claim is_reached(arrivals, step)

  if arrivals[step] is :unreached {
    arrivals[step] = arrival
    queue.push(step)
  }
}

pub fn Search.reaches(self, step: StepId) -> Bool { @arrivals[step] is not :unreached }

pub fn Search.route_to(self, step: StepId) -> Route {
  require @reaches(step)

  var hops = List<Hop>(), origin = step
  while @arrivals[origin] is :by(hop) {
    hops.push(hop)
    origin = hop.from
  }

  Route { origin, hops: hops.reversed() }
}

spec fn is_reached(arrivals: [Arrival], step: Int) -> Bool {
  0 <= step < arrivals.size and arrivals[step] is not :unreached
}

spec fn extends(before: [Arrival], after: [Arrival]) -> Bool {
  before.size == after.size and every step in 0..before.size {
    if is_reached(before, step) { after[step] == before[step] }
  }
}

// Whether the queue has just the steps that have been reached.
spec fn is_queued(arrivals: [Arrival], queue: [StepId]) -> Bool {
  (every step in queue { is_reached(arrivals, step) }) and every step in 0..arrivals.size {
    if is_reached(arrivals, step) { queue.has(step) }
  }
}

spec fn is_followed(
  flow: Flow,
  minute: Minute,
  may_press: Bool,
  arrivals: [Arrival],
  step: StepId,
) -> Bool {
  is_reached(arrivals, flow.after_move(step, minute, none))
    and (not may_press
      or every button: Button { is_reached(arrivals, flow.after_move(step, minute, button)) })
}

pub spec fn Search.has(self, step: Int) -> Bool { is_reached(@arrivals, step) }

// Whether no move leads out of the steps that were found.
pub spec fn Search.is_complete(self, flow: Flow, minute: Minute, may_press: Bool) -> Bool {
  @arrivals.size == flow.steps.size and every step in 0..flow.steps.size {
    if @has(step) { is_followed(flow, minute, may_press, @arrivals, step) }
  }
}

pub proof fn misses_no_call(
  search: Search,
  flow: Flow,
  minute: Minute,
  from: StepId,
  moves: [Button?],
) {
  require search.is_complete(flow, minute, true), search.has(from)
  claim search.has(flow.after_moves(from, minute, moves))

  if moves.size > 0 {
    misses_no_call(search, flow, minute, from, moves[..moves.size - 1])
  }
}
