// Makes a flow that has each step twice: once for callers with an unanswered ring or a silence
// since their last key, and once for the rest. So where a call is in that flow says how it got
// there.
import ./calls { Event, after_events }
import ./flow { Action, Button, Choice, Flow, HoursBranch, Step, StepId }
import ./week { Minute, Period }

part twins_terms

// The step's copy for this kind of caller. Both kinds leave a menu or a ring in the same ways, so
// they share one copy, and an example takes the shortest way to it.
pub fn twin(flow: Flow, step: StepId, is_unanswered: Bool) -> StepId {
  require step < flow.steps.size

  if is_unanswered and not flow.is_menu_or_ring(step) { 2 * step + 1 } else { 2 * step }
}

// The step that this is a copy of.
pub fn original(id: StepId) -> StepId { id / 2 }

fn is_unanswered_twin(id: StepId) -> Bool { id % 2 == 1 }

pub fn double(flow: Flow) -> Flow {
  claim is_double(flow, result)

  steps = List.filled_by(2 * flow.steps.size, id => Step {
    ..flow.steps[original(id)],
    action: twin_action(flow, original(id), is_unanswered_twin(id)),
  })

  doubled = Flow { ..flow, steps, start: twin(flow, flow.start, false), pieces: Map(), limit: none }
  prove every id in 0..doubled.steps.size { is_copy(flow, doubled, id) } by {
    twin_is_copy(flow, doubled, id)
  }

  doubled
}

fn twin_action(flow: Flow, step: StepId, is_unanswered: Bool) -> Action {
  claim is_twin_action(flow, step, is_unanswered, result)

  action = flow.steps[step].action
  match action {
    :say(text, next) => :say(text, twin(flow, next, is_unanswered))
    // A name can't stand for both copies of a piece. Hours with no branches go straight on too.
    :include(piece) => :hours([], twin(flow, flow.pieces[piece], is_unanswered))
    :hours(branches, otherwise) => :hours(
      branches.map(branch => HoursBranch {
        ..branch,
        next: twin(flow, branch.next, is_unanswered),
      }),
      twin(flow, otherwise, is_unanswered),
    )
    :menu(prompt, choices, silence) => :menu(
      prompt,
      choices.map(choice => Choice { ..choice, next: twin(flow, choice.next, false) }),
      twin(flow, silence, true),
    )
    :ring(group, unanswered) => :ring(group, twin(flow, unanswered, true))
    :fallback(_) | :hang_up | :goodbye | :gap(_) => action
  }
}
