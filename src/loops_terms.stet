// The terms in which the claims about loops are stated, and the lemmas that they need.
part of loops

// Whether a caller who waits at this step comes back to it.
pub spec fn is_in_loop(flow: Flow, minute: Minute, step: StepId) -> Bool {
  waits_on_to(flow, minute, step, step)
}

// Whether waiting takes a call from one step to the other, in at least one move.
spec fn waits_on_to(flow: Flow, minute: Minute, from: StepId, to: StepId) -> Bool {
  from < flow.steps.size
    and flow.after_waiting(from, minute) is some(next)
    and leads_to(flow, minute, false, next, to)
}

// Whether waiting leads from each of these steps to one of them.
pub spec fn is_closed(flow: Flow, minute: Minute, steps: [StepId]) -> Bool {
  every step in steps {
    step < flow.steps.size and flow.after_waiting(step, minute) is some(next) and steps.has(next)
  }
}

// Whether some keys, or none, take a call from this step to an ending.
pub spec fn has_exit(flow: Flow, minute: Minute, step: StepId) -> Bool {
  any end in 0..flow.steps.size {
    flow.is_ending(end) and leads_to(flow, minute, true, step, end)
  }
}

// Whether waiting takes a call from this step to an ending, or to one of `loops`.
pub spec fn settles(flow: Flow, minute: Minute, step: StepId, loops: [StepId]) -> Bool {
  any end in 0..flow.steps.size {
    (flow.is_ending(end) or loops.has(end)) and leads_to(flow, minute, false, step, end)
  }
}

proof fn settles_too(flow: Flow, minute: Minute, from: StepId, via: StepId, loops: [StepId]) {
  require waits_on_to(flow, minute, from, via), settles(flow, minute, via, loops)
  claim settles(flow, minute, from, loops)

  calls.one_move(flow, minute, false, from, none)
  calls.leads_on(flow, minute, false, from, flow.after_move(from, minute, none), via)
  prove every end in 0..flow.steps.size {
    if leads_to(flow, minute, false, via, end) { leads_to(flow, minute, false, from, end) }
  } by {
    calls.leads_on(flow, minute, false, from, via, end)
  }
}

proof fn sources_have_exits(flow: Flow, minute: Minute, source: StepId, step: StepId) {
  require has_exit(flow, minute, step)
  require flow.after_move(source, minute, none) == step
    or any button: Button { flow.after_move(source, minute, button) == step }
  claim has_exit(flow, minute, source)

  calls.one_move(flow, minute, true, source, none)
  prove every button: Button {
    leads_to(flow, minute, true, source, flow.after_move(source, minute, button))
  }

  prove every end in 0..flow.steps.size {
    if leads_to(flow, minute, true, step, end) { leads_to(flow, minute, true, source, end) }
  } by {
    calls.leads_on(flow, minute, true, source, step, end)
  }
}

// If the endings are marked, and so are the sources of each marked step, no exit has been missed.
proof fn exits_are_marked(
  flow: Flow,
  minute: Minute,
  sources: [List<StepId>],
  ends: [Bool],
  step: StepId,
) {
  require are_sources(flow, minute, sources), ends.size == flow.steps.size, step < ends.size
  require every other in 0..ends.size { is_listed_as_source(flow, minute, other, sources) }
  require every other in 0..ends.size {
    if flow.is_ending(other) { ends[other] }
  }

  require every other in 0..ends.size {
    every source in sources[other] {
      if ends[other] { ends[source] }
    }
  }

  require has_exit(flow, minute, step)
  claim ends[step]

  prove every call: calls.Call {
    if ends[flow.after_moves(step, minute, call.moves)] { ends[step] }
  } by {
    marks_go_back(flow, minute, ends, step, call.moves)
  }
}

proof fn marks_go_back(flow: Flow, minute: Minute, ends: [Bool], step: StepId, moves: [Button?]) {
  require ends.size == flow.steps.size, step < ends.size
  require every other in 0..ends.size {
    every move: Button? {
      if ends[flow.after_move(other, minute, move)] { ends[other] }
    }
  }

  claim if ends[flow.after_moves(step, minute, moves)] { ends[step] }

  if moves.size > 0 {
    marks_go_back(flow, minute, ends, step, moves[..moves.size - 1])
  }
}

proof fn traps_have_no_exit(flow: Flow, minute: Minute) {
  claim every trap: List<StepId> {
    if flow.has_no_exit(minute, trap) {
      every member in trap { not has_exit(flow, minute, member) }
    }
  }

  prove every trap: List<StepId>, member: StepId, call: calls.Call {
    if flow.has_no_exit(minute, trap) and trap.has(member) {
      trap.has(flow.after_moves(member, minute, call.moves))
    }
  } by {
    stays_in_trap(flow, minute, trap, member, call.moves)
  }
}

proof fn stays_in_trap(flow: Flow, minute: Minute, trap: [StepId], step: StepId, moves: [Button?]) {
  require flow.has_no_exit(minute, trap), trap.has(step)
  claim trap.has(flow.after_moves(step, minute, moves))

  if moves.size > 0 {
    stays_in_trap(flow, minute, trap, step, moves[..moves.size - 1])
  }
}

// Whether the step is among the sources of each other step that it leads straight to.
spec fn is_listed_as_source(
  flow: Flow,
  minute: Minute,
  step: StepId,
  sources: [List<StepId>],
) -> Bool {
  has_move(flow, minute, step, none, sources)
    and every button: Button { has_move(flow, minute, step, button, sources) }
}

spec fn has_move(
  flow: Flow,
  minute: Minute,
  step: StepId,
  move: Button?,
  sources: [List<StepId>],
) -> Bool {
  next = flow.after_move(step, minute, move)
  next == step or (next < sources.size and sources[next].has(step))
}

spec fn are_sources(flow: Flow, minute: Minute, sources: [List<StepId>]) -> Bool {
  sources.size == flow.steps.size and every step in 0..sources.size {
    every source in sources[step] {
      flow.after_move(source, minute, none) == step
        or any button: Button { flow.after_move(source, minute, button) == step }
    }
  }
}

spec fn meets(trap: [StepId], steps: [StepId]) -> Bool {
  any step in steps { trap.has(step) }
}
