// Finds the steps that a call can get to at one minute of the week, and a way to each.
import ./flow { Button, Flow, StepId }
import ./week { Minute }

// How a call leaves a step: by a key press, or with none by waiting.
pub data Hop { from: StepId, button: Button? }

// The hops that take a call from `origin` to some step.
pub data Route { origin: StepId, hops: List<Hop> }

type Arrival = unreached | origin | by(Hop)

pub type Search { arrivals: List<Arrival> }

// Searches breadth first, so that routes are as short as they can be.
pub fn Search.new(flow: Flow, minute: Minute, origins: [StepId], may_press: Bool) -> Search {
  var arrivals = List.filled(flow.steps.size, Arrival.unreached), queue = copy origins
  for origin in origins { arrivals[origin] = :origin }

  var done = 0
  while done < queue.size {
    from = queue[done]
    visit(edit arrivals, edit queue, flow.after_waiting(from, minute), Hop { from, button: none })
    if may_press {
      for button in Button.all {
        visit(edit arrivals, edit queue, flow.after_pressing(from, button), Hop { from, button })
      }
    }

    done += 1
  }

  Search { arrivals }
}

fn visit(edit arrivals: List<Arrival>, edit queue: List<StepId>, target: StepId?, hop: Hop) {
  if target is some(step) and arrivals[step] is :unreached {
    arrivals[step] = :by(hop)
    queue.push(step)
  }
}

pub fn Search.reaches(self, step: StepId) -> Bool { @arrivals[step] is not :unreached }

pub fn Search.route_to(self, step: StepId) -> Route {
  require @reaches(step)

  var hops = List<Hop>(), origin = step
  while @arrivals[origin] is :by(hop) {
    hops.push(hop)
    origin = hop.from
  }

  Route { origin, hops: hops.reversed() }
}
