// Finds the steps that a call can get to at one minute of the week, and a way to each.
import ./calls { leads_to }
import ./flow { Button, Flow, StepId }
import ./week { Minute }

part search_terms

// How many minutes a call can last. One that begins at 16:59 may be on the line at 17:59.
pub const longest_call = 60

// Minutes since a call began.
pub type Age = Int where 0 <= it <= longest_call

// How a call leaves a step: by a key press, or with none by waiting.
pub data Hop { from: StepId, button: Button? }

// The hops that take a call from `origin` to some step.
pub data Route { origin: StepId, hops: List<Hop> }

// The youngest call that gets to a step. It has no hop if it was there already.
type Arrival { age: Age, hop: Hop? }

pub type Search { arrivals: List<Arrival?> }
  // No time passes in a hop.
  claim every step in 0..@arrivals.size {
    if @arrivals[step] is some(arrival) and arrival.hop is some(hop) {
      hop.from < @arrivals.size and @arrivals[hop.from]?.age == arrival.age
    }
  }

// `origins` has, for each age, the steps at which a call of that age may be. The youngest calls are
// followed first, and each age breadth first, so that its routes are as short as they can be.
pub fn Search.new(flow: Flow, minute: Minute, origins: [List<StepId>], may_press: Bool) -> Search {
  proved require origins.size <= longest_call + 1
    and every steps in origins { steps.all(origin => origin < flow.steps.size) }
  claim result.is_complete(flow, minute, may_press)
  claim every age in 0..origins.size {
    every origin in origins[age] { result.has(origin, age) }
  }

  claim result.is_sound(flow, minute, may_press, origins)

  var arrivals = List<Arrival?>.filled(flow.steps.size, none), queue = List<StepId>(), done = 0
  for age, steps in origins {
    // Every younger call has been followed to its end before this age begins.
    invariant arrivals.size == flow.steps.size
      and done == queue.size
      and is_queued(arrivals, queue, age)

    for count, origin in steps {
      invariant every i in 0..done { is_done(flow, minute, may_press, arrivals, queue[i]) }
      invariant has_origins(arrivals, origins, age)
      invariant every i in 0..count { is_reached(arrivals, steps[i], age) }

      proof calls.leads_to_itself(flow, minute, may_press, origin)
      visit(edit arrivals, edit queue, origin, Arrival { age, hop: none })
    }

    while done < queue.size {
      invariant arrivals.size == flow.steps.size
        and is_queued(arrivals, queue, age)
        and is_pending(queue, done, arrivals, age)

      spec before = arrivals
      follow(flow, minute, may_press, queue[done], age, edit arrivals, edit queue)
      proof hops_are_real(flow, minute, may_press, origins, queue[done], age, before, arrivals)
      done += 1
    }
  }

  Search { arrivals }
}

// Visits each step that one move leads to.
fn follow(
  flow: Flow,
  minute: Minute,
  may_press: Bool,
  from: StepId,
  age: Age,
  edit arrivals: List<Arrival?>,
  edit queue: List<StepId>,
) {
  proved require arrivals.size == flow.steps.size
    and is_queued(arrivals, queue, age)
    and is_reached(arrivals, from, age)
  claim is_queued(arrivals, queue, age)
    and extends(old arrivals, arrivals)
    and grows(old queue, queue, arrivals, age)
  claim is_followed(flow, minute, may_press, arrivals, from, age)
  claim adds_only_hops(flow, minute, may_press, from, age, old arrivals, arrivals)

  if flow.after_waiting(from, minute) is some(next) {
    visit(edit arrivals, edit queue, next, Arrival { age, hop: Hop { from, button: none } })
  }

  if not may_press { return }
  for count, button in Button.all {
    invariant is_queued(arrivals, queue, age)
      and extends(old arrivals, arrivals)
      and grows(old queue, queue, arrivals, age)
    invariant is_reached(arrivals, flow.after_move(from, minute, none), age)
    invariant every tried: Button {
      if Int(tried) < count {
        is_reached(arrivals, flow.after_move(from, minute, tried), age)
      }
    }

    if flow.after_pressing(from, button) is some(next) {
      visit(edit arrivals, edit queue, next, Arrival { age, hop: Hop { from, button } })
    }
  }
}

fn visit(edit arrivals: List<Arrival?>, edit queue: List<StepId>, step: StepId, arrival: Arrival) {
  proved require step < arrivals.size and is_queued(arrivals, queue, arrival.age)
  claim is_queued(arrivals, queue, arrival.age)
    and extends(old arrivals, arrivals)
    and grows(old queue, queue, arrivals, arrival.age)
  claim is_reached(arrivals, step, arrival.age)
  claim every other in 0..arrivals.size {
    arrivals[other] == (old arrivals)[other] or (other == step and arrivals[other] == arrival)
  }

  if arrivals[step] is none {
    arrivals[step] = arrival
    queue.push(step)
  }
}

// The age of the youngest call that gets to the step, or none if no call does.
pub fn Search.age_at(self, step: StepId) -> Age? { @arrivals[step]?.age }

// Whether a call that's no older than this gets to the step.
pub fn Search.reaches(self, step: StepId, age: Age) -> Bool {
  @age_at(step) is some(youngest) and youngest <= age
}

// The way that the youngest call gets there.
pub fn Search.route_to(self, step: StepId) -> Route {
  require @age_at(step) is not none
  claim @arrives_by(result, step)
  claim @youngest(step) is some(age) and @begins_at(result.origin, age)

  var hops = List<Hop>(), origin = step
  while @arrivals[origin]?.hop is some(hop) {
    invariant origin == if hops.is_empty() { step } else { hops[hops.size - 1].from }

    hops.push(hop)
    origin = hop.from
  }

  Route { origin, hops: hops.reversed() }
}
