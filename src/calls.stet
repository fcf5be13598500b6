// What it means for a call to get from one step to another. None of this runs.
import ./flow { Button, Flow, StepId }
import ./week { Minute }

// Unlike a list in code, this can be of any length.
pub spec data Call { moves: List<Button?> }

// Whether some moves take a call from one step to the other. Unless the caller may press keys, all
// of them are waits.
pub spec fn leads_to(
  flow: Flow,
  minute: Minute,
  may_press: Bool,
  from: StepId,
  to: StepId,
) -> Bool {
  opaque

  any call: Call {
    is_allowed(may_press, call.moves) and flow.after_moves(from, minute, call.moves) == to
  }
}

pub spec fn is_allowed(may_press: Bool, moves: [Button?]) -> Bool {
  may_press or every move in moves { move is none }
}

pub proof fn leads_by(flow: Flow, minute: Minute, may_press: Bool, from: StepId, call: Call) {
  require is_allowed(may_press, call.moves)
  claim leads_to(flow, minute, may_press, from, flow.after_moves(from, minute, call.moves))
}

pub proof fn leads_to_itself(flow: Flow, minute: Minute, may_press: Bool, step: StepId) {
  claim leads_to(flow, minute, may_press, step, step)

  leads_by(flow, minute, may_press, step, Call { moves: [] })
}

pub proof fn one_move(flow: Flow, minute: Minute, may_press: Bool, step: StepId, move: Button?) {
  require may_press or move is none
  claim leads_to(flow, minute, may_press, step, flow.after_move(step, minute, move))

  leads_by(flow, minute, may_press, step, Call { moves: [move] })
}

pub proof fn moves_add_up(
  flow: Flow,
  minute: Minute,
  from: StepId,
  earlier: [Button?],
  later: [Button?],
) {
  claim flow.after_moves(from, minute, earlier + later)
    == flow.after_moves(flow.after_moves(from, minute, earlier), minute, later)
}

pub proof fn leads_on(
  flow: Flow,
  minute: Minute,
  may_press: Bool,
  from: StepId,
  via: StepId,
  to: StepId,
) {
  require leads_to(flow, minute, may_press, from, via), leads_to(flow, minute, may_press, via, to)
  claim leads_to(flow, minute, may_press, from, to)

  prove every first: Call, second: Call {
    if is_allowed(may_press, first.moves)
        and is_allowed(may_press, second.moves)
        and flow.after_moves(from, minute, first.moves) == via
        and flow.after_moves(via, minute, second.moves) == to {
      leads_to(flow, minute, may_press, from, to)
    }
  } by {
    moves_add_up(flow, minute, from, first.moves, second.moves)
    leads_by(flow, minute, may_press, from, Call { moves: first.moves + second.moves })
  }
}

// Whatever leads to a step also leads to where one more move takes the call.
pub proof fn leads_further(
  flow: Flow,
  minute: Minute,
  may_press: Bool,
  via: StepId,
  move: Button?,
) {
  require may_press or move is none
  claim every from: StepId {
    if leads_to(flow, minute, may_press, from, via) {
      leads_to(flow, minute, may_press, from, flow.after_move(via, minute, move))
    }
  } by {
    one_move(flow, minute, may_press, via, move)
    leads_on(flow, minute, may_press, from, via, flow.after_move(via, minute, move))
  }
}

pub proof fn moves_go_alike(
  flow: Flow,
  one: Minute,
  other: Minute,
  from: StepId,
  moves: [Button?],
) {
  require flow.routes_alike(one, other)
  claim flow.after_moves(from, one, moves) == flow.after_moves(from, other, moves)
}

pub proof fn lead_alike(flow: Flow, one: Minute, other: Minute) {
  require flow.routes_alike(one, other)
  claim every may_press: Bool, from: StepId, to: StepId {
    leads_to(flow, one, may_press, from, to) == leads_to(flow, other, may_press, from, to)
  }

  prove every from: StepId, call: Call {
    flow.after_moves(from, one, call.moves) == flow.after_moves(from, other, call.moves)
  } by {
    moves_go_alike(flow, one, other, from, call.moves)
  }
}

pub proof fn anyone_can_wait(
  flow: Flow,
  minute: Minute,
  may_press: Bool,
  from: StepId,
  to: StepId,
) {
  require leads_to(flow, minute, false, from, to)
  claim leads_to(flow, minute, may_press, from, to)
}
