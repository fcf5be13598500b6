// Finds the steps that a call can get to at one minute of the week, and a way to each.
import ./calls { leads_to }
import ./flow { Button, Flow, StepId }
import ./week { Minute }

part search_terms

// How a call leaves a step: by a key press, or with none by waiting.
pub data Hop { from: StepId, button: Button? }

// The hops that take a call from `origin` to some step.
pub data Route { origin: StepId, hops: List<Hop> }

type Arrival = unreached | origin | by(Hop)

pub type Search { arrivals: List<Arrival> }

// Searches breadth first, so that routes are as short as they can be.
pub fn Search.new(flow: Flow, minute: Minute, origins: [StepId], may_press: Bool) -> Search {
  require origins.all(origin => origin < flow.steps.size)
  claim result.is_complete(flow, minute, may_press)
  claim every origin in origins { result.has(origin) }
  claim result.is_sound(flow, minute, may_press, origins)

  var arrivals = List.filled(flow.steps.size, Arrival.unreached), queue = List<StepId>()
  for origin in origins {
    invariant are_real(flow, minute, may_press, origins, arrivals)

    visit(edit arrivals, edit queue, origin, :origin)
  }

  var done = 0
  while done < queue.size {
    invariant every i in 0..done { is_followed(flow, minute, may_press, arrivals, queue[i]) }

    spec before = arrivals
    follow(flow, minute, may_press, queue[done], edit arrivals, edit queue)
    proof hops_are_real(flow, minute, may_press, origins, queue[done], before, arrivals)
    done += 1
  }

  Search { arrivals }
}

// Visits each step that one move leads to.
fn follow(
  flow: Flow,
  minute: Minute,
  may_press: Bool,
  from: StepId,
  edit arrivals: List<Arrival>,
  edit queue: List<StepId>,
) {
  proved require arrivals.size == flow.steps.size
    and is_queued(arrivals, queue)
    and is_reached(arrivals, from)
  claim is_queued(arrivals, queue)
    and extends(old arrivals, arrivals)
    and (old queue).is_prefix_of(queue)
  claim is_followed(flow, minute, may_press, arrivals, from)
  claim adds_only_hops(flow, minute, may_press, from, old arrivals, arrivals)

  if flow.after_waiting(from, minute) is some(next) {
    visit(edit arrivals, edit queue, next, :by(Hop { from, button: none }))
  }

  if not may_press { return }
  for count, button in Button.all {
    invariant is_queued(arrivals, queue)
      and extends(old arrivals, arrivals)
      and (old queue).is_prefix_of(queue)
    invariant is_reached(arrivals, flow.after_move(from, minute, none))
    invariant every tried: Button {
      if Int(tried) < count { is_reached(arrivals, flow.after_move(from, minute, tried)) }
    }

    if flow.after_pressing(from, button) is some(next) {
      visit(edit arrivals, edit queue, next, :by(Hop { from, button }))
    }
  }
}

fn visit(edit arrivals: List<Arrival>, edit queue: List<StepId>, step: StepId, arrival: Arrival) {
  proved require step < arrivals.size and arrival is not :unreached and is_queued(arrivals, queue)
  claim is_queued(arrivals, queue)
    and extends(old arrivals, arrivals)
    and (old queue).is_prefix_of(queue)
  claim is_reached(arrivals, step)
  claim every other in 0..arrivals.size {
    arrivals[other] == (old arrivals)[other] or (other == step and arrivals[other] == arrival)
  }

  if arrivals[step] is :unreached {
    arrivals[step] = arrival
    queue.push(step)
  }
}

pub fn Search.reaches(self, step: StepId) -> Bool { @arrivals[step] is not :unreached }

pub fn Search.route_to(self, step: StepId) -> Route {
  require @reaches(step)
  claim @arrives_by(result, step)

  var hops = List<Hop>(), origin = step
  while @arrivals[origin] is :by(hop) {
    invariant origin == if hops.is_empty() { step } else { hops[hops.size - 1].from }

    hops.push(hop)
    origin = hop.from
  }

  Route { origin, hops: hops.reversed() }
}
