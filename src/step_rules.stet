// README.md's table of steps, proved of the functions on which all the other claims rest. None of
// this runs.
import ./flow { Button, Flow, HoursBranch, StepId }
import ./week { Minute }

// Where each step sends a caller who presses nothing, and whom nobody answers.
pub proof fn waiting_follows_the_file(flow: Flow, step: StepId, minute: Minute) {
  require step < flow.steps.size

  spec next = flow.after_waiting(step, minute)
  claim match flow.steps[step].action {
    :say(_, rest) => next == rest
    :include(piece) => flow.pieces.has(piece) and next == flow.pieces[piece]
    :hours(branches, otherwise) => takes_first_open(branches, otherwise, minute, next)
    :menu(_, _, silence) => next == silence
    :ring(_, unanswered) => next == unanswered
    :fallback(_) | :hang_up | :goodbye | :gap(_) => next is none
  }
}

spec fn takes_first_open(
  branches: [HoursBranch],
  otherwise: StepId,
  minute: Minute,
  next: StepId?,
) -> Bool {
  (next == otherwise or any branch in branches { is_open(branch, minute) })
    and every i in 0..branches.size {
      if is_open(branches[i], minute) and every j in 0..i { not is_open(branches[j], minute) } {
        next == branches[i].next
      }
    }
}

spec fn is_open(branch: HoursBranch, minute: Minute) -> Bool {
  any span in branch.spans { week.is_open_by_the_clock(span, minute) }
}

// A key takes the first branch that lists it, however far down the menu that is. Anywhere else,
// it's ignored.
pub proof fn keys_follow_the_file(flow: Flow, step: StepId, button: Button) {
  require step < flow.steps.size

  spec next = flow.after_pressing(step, button)
  claim if flow.steps[step].action is :menu(_, choices, _) {
    (next is none or any choice in choices { choice.buttons.has(button) })
      and every i in 0..choices.size {
        if choices[i].buttons.has(button)
            and every j in 0..i { not choices[j].buttons.has(button) } {
          next == choices[i].next
        }
      }
  } else {
    next is none
  }
}

// A call may end only at a fallback that's approved, or after a key at a goodbye. The clock moves
// on only while the caller is listening to something.
pub proof fn steps_are_judged_by_their_kind(flow: Flow, step: StepId, has_pressed: Bool) {
  require step < flow.steps.size

  spec is_good = flow.is_approved_fallback(step)
  spec is_bad = flow.strands(step, has_pressed)
  spec is_slow = flow.takes_time(step)
  claim match flow.steps[step].action {
    :say(_, _) | :menu(_, _, _) | :ring(_, _) => not is_good and not is_bad and is_slow
    :include(_) | :hours(_, _) => not is_good and not is_bad and not is_slow
    :fallback(name) => is_good == flow.approved.has(name) and is_bad != is_good and not is_slow
    :hang_up | :gap(_) => not is_good and is_bad and not is_slow
    :goodbye => not is_good and is_bad != has_pressed and not is_slow
  }

  claim flow.is_dead_end(step) == flow.strands(step, true)
  claim flow.is_goodbye(step) == (flow.steps[step].action is :goodbye)
}
