// Finds where a call can go round for ever, at one minute of the week.
//
// Waiting leads from each step to at most one other. So a caller who can't get out of some steps,
// and stops pressing keys, ends up in a loop of waiting alone, and it's enough to look for those.
import ./calls { leads_to }
import ./flow { Button, Flow, StepId }
import ./week { Minute }

part loops_terms

// Returns one step of each loop that a caller goes round by waiting, whether or not a call can
// get into it.
pub fn waiting_loops(flow: Flow, minute: Minute) -> List<StepId> {
  claim every step in result { step < flow.steps.size }
  claim every trap: List<StepId> {
    if flow.has_no_exit(minute, trap) and trap.size > 0 { meets(trap, result) }
  }

  claim every step in result { is_in_loop(flow, minute, step) }
  claim every step in 0..flow.steps.size { settles(flow, minute, step, result) }

  // Each walk is named by its first step, and stops where any walk has been before.
  var walked_by = List<StepId?>.filled(flow.steps.size, none), loops = List<StepId>()
  for walk in 0..flow.steps.size {
    invariant every walker in walked_by {
      if walker is some(earlier) { earlier < walk }
    }

    invariant every earlier in 0..walk { flow.is_ending(earlier) or walked_by[earlier] is not none }
    invariant every trap: List<StepId> {
      if flow.has_no_exit(minute, trap) {
        every member in trap { walked_by[member] is none or meets(trap, loops) }
      }
    }

    invariant every other in 0..flow.steps.size {
      walked_by[other] is none or settles(flow, minute, other, loops)
    }

    spec before = walked_by
    var step: StepId = walk
    while walked_by[step] is none {
      invariant step == walk or walked_by[walk] is not none
      invariant every other in 0..flow.steps.size {
        walked_by[other] == before[other] or walked_by[other] == walk
      }

      // A walk that has entered a trap is still in it.
      invariant every trap: List<StepId> {
        if flow.has_no_exit(minute, trap) {
          every member in trap { walked_by[member] != walk or trap.has(step) }
        }
      }

      invariant every other in 0..flow.steps.size {
        if walked_by[other] == walk { waits_on_to(flow, minute, other, step) }
      }

      next = flow.after_waiting(step, minute) else break
      proof calls.leads_to_itself(flow, minute, false, next)
      proof calls.leads_further(flow, minute, false, step, none)
      walked_by[step] = walk
      step = next
    }

    if walked_by[step] == walk { loops.push(step) }

    prove every other in 0..flow.steps.size {
      if walked_by[other] == walk { settles(flow, minute, other, loops) }
    } by {
      settles_too(flow, minute, other, step, loops)
    }
  }

  loops
}

// Lists a waiting loop's steps in order, from `first`, which has to be one of them.
pub fn steps_from(flow: Flow, minute: Minute, first: StepId) -> List<StepId> {
  claim result.size > 0 and result[0] == first
  claim every member in result { leads_to(flow, minute, false, first, member) }
  claim is_closed(flow, minute, result)

  var steps = List<StepId>(), step = first
  loop {
    invariant every member in steps {
      member < flow.steps.size
        and flow.after_waiting(member, minute) is some(next)
        and (next == step or steps.has(next))
    }

    proof calls.leads_further(flow, minute, false, step, none)
    steps.push(step)
    step = flow.after_waiting(step, minute) else panic("a loop has no ending")
    if step == first { return steps }
  }
}

// Says for each step whether some keys, or none, take a call from there to an ending.
pub fn can_end(flow: Flow, minute: Minute) -> List<Bool> {
  claim result.size == flow.steps.size
  claim every trap: List<StepId> {
    if flow.has_no_exit(minute, trap) {
      every member in trap { not result[member] }
    }
  }

  claim every step in 0..flow.steps.size { result[step] == has_exit(flow, minute, step) }

  sources = sources_of_steps(flow, minute)
  var ends = List.filled(flow.steps.size, false)
  var pending = List<StepId>()
  for step in 0..flow.steps.size {
    invariant every ending in pending { ending < flow.steps.size and flow.is_ending(ending) }
    invariant every earlier in 0..step {
      if flow.is_ending(earlier) { pending.has(earlier) }
    }

    if flow.is_ending(step) { pending.push(step) }
  }

  while pending.pop() is some(step) {
    invariant every other in pending { has_exit(flow, minute, other) }
    invariant every other in 0..flow.steps.size {
      if ends[other] { has_exit(flow, minute, other) }
    }

    invariant every other in 0..flow.steps.size {
      if flow.is_ending(other) { ends[other] or pending.has(other) }
    }

    invariant every other in 0..flow.steps.size {
      every source in sources[other] {
        if ends[other] { ends[source] or pending.has(source) }
      }
    }

    if ends[step] { continue }
    prove every source in sources[step] { has_exit(flow, minute, source) } by {
      sources_have_exits(flow, minute, source, step)
    }

    ends[step] = true
    pending.extend(sources[step])
  }

  prove every step in 0..flow.steps.size {
    if has_exit(flow, minute, step) { ends[step] }
  } by {
    exits_are_marked(flow, minute, sources, ends, step)
  }

  proof traps_have_no_exit(flow, minute)

  ends
}

// Lists, for each step, the steps that lead straight to it.
fn sources_of_steps(flow: Flow, minute: Minute) -> List<List<StepId>> {
  claim are_sources(flow, minute, result)
  claim every step in 0..flow.steps.size { is_listed_as_source(flow, minute, step, result) }

  var sources = List.filled(flow.steps.size, List<StepId>())
  for step in 0..flow.steps.size {
    invariant are_sources(flow, minute, sources)

    if flow.after_waiting(step, minute) is some(next) { sources[next].push(step) }
    for count, button in Button.all {
      invariant are_sources(flow, minute, sources)
      invariant has_move(flow, minute, step, none, sources)
      invariant every tried: Button {
        if Int(tried) < count { has_move(flow, minute, step, tried, sources) }
      }

      if flow.after_pressing(step, button) is some(next) { sources[next].push(step) }
    }
  }

  sources
}
