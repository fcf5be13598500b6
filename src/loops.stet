// Finds where a call can go round for ever, at one minute of the week.
//
// Waiting leads from each step to at most one other. So a caller who can't get out of some steps,
// and stops pressing keys, ends up in a loop of waiting alone, and it's enough to look for those.
import ./flow { Button, Flow, StepId }
import ./week { Minute }

// Returns one step of each loop that a caller goes round by waiting, whether or not a call can
// get into it.
pub fn waiting_loops(flow: Flow, minute: Minute) -> List<StepId> {
  claim every step in result { step < flow.steps.size }
  claim every trap: List<StepId> {
    if flow.has_no_exit(minute, trap) and trap.size > 0 { meets(trap, result) }
  }

  // Each walk is named by its first step, and stops where any walk has been before.
  var walked_by = List<StepId?>.filled(flow.steps.size, none), loops = List<StepId>()
  for walk in 0..flow.steps.size {
    invariant every walker in walked_by {
      if walker is some(earlier) { earlier < walk }
    }

    invariant every earlier in 0..walk { flow.is_ending(earlier) or walked_by[earlier] is not none }
    invariant every trap: List<StepId> {
      if flow.has_no_exit(minute, trap) {
        every member in trap { walked_by[member] is none or meets(trap, loops) }
      }
    }

    spec before = walked_by
    var step: StepId = walk
    while walked_by[step] is none {
      invariant step == walk or walked_by[walk] is not none
      invariant every other in 0..flow.steps.size {
        walked_by[other] == before[other] or walked_by[other] == walk
      }

      // A walk that has entered a trap is still in it.
      invariant every trap: List<StepId> {
        if flow.has_no_exit(minute, trap) {
          every member in trap { walked_by[member] != walk or trap.has(step) }
        }
      }

      next = flow.after_waiting(step, minute) else break
      walked_by[step] = walk
      step = next
    }

    if walked_by[step] == walk { loops.push(step) }
  }

  loops
}

// Lists a waiting loop's steps in order, from `first`, which has to be one of them.
pub fn steps_from(flow: Flow, minute: Minute, first: StepId) -> List<StepId> {
  var steps = List<StepId>(), step = first
  loop {
    steps.push(step)
    step = flow.after_waiting(step, minute) else panic("a loop has no ending")
    if step == first { return steps }
  }
}

// Says for each step whether some keys, or none, take a call from there to an ending.
pub fn can_end(flow: Flow, minute: Minute) -> List<Bool> {
  claim result.size == flow.steps.size
  claim every trap: List<StepId> {
    if flow.has_no_exit(minute, trap) {
      every member in trap { not result[member] }
    }
  }

  sources = sources_of_steps(flow, minute)
  var ends = List.filled(flow.steps.size, false)
  var pending = List<StepId>()
  for step in 0..flow.steps.size {
    invariant every ending in pending { ending < flow.steps.size and flow.is_ending(ending) }

    if flow.is_ending(step) { pending.push(step) }
  }

  while pending.pop() is some(step) {
    invariant every trap: List<StepId> {
      if flow.has_no_exit(minute, trap) {
        every member in trap { not ends[member] and not pending.has(member) }
      }
    }

    if ends[step] { continue }
    ends[step] = true
    pending.extend(sources[step])
  }

  ends
}

// Lists, for each step, the steps that lead straight to it.
fn sources_of_steps(flow: Flow, minute: Minute) -> List<List<StepId>> {
  claim are_sources(flow, minute, result)

  var sources = List.filled(flow.steps.size, List<StepId>())
  for step in 0..flow.steps.size {
    invariant are_sources(flow, minute, sources)

    if flow.after_waiting(step, minute) is some(next) { sources[next].push(step) }
    for button in Button.all {
      if flow.after_pressing(step, button) is some(next) { sources[next].push(step) }
    }
  }

  sources
}

spec fn are_sources(flow: Flow, minute: Minute, sources: [List<StepId>]) -> Bool {
  sources.size == flow.steps.size and every step in 0..sources.size {
    every source in sources[step] {
      flow.after_move(source, minute, none) == step
        or any button: Button { flow.after_move(source, minute, button) == step }
    }
  }
}

spec fn meets(trap: [StepId], steps: [StepId]) -> Bool {
  any step in steps { trap.has(step) }
}
