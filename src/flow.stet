// A helpline's routing, and where each step sends a call.
import ./tokens { Place }
import ./week { Minute, Span }

pub table Button | label: Str {
  one            | "1"
  two            | "2"
  three          | "3"
  four           | "4"
  five           | "5"
  six            | "6"
  seven          | "7"
  eight          | "8"
  nine           | "9"
  zero           | "0"
  star           | "*"
  hash           | "#"
}

// A position in a Flow's steps.
pub type StepId = Size

pub data Step { place: Place, action: Action }

pub type Action =
  | say(text: Text, next: StepId)
  | include(piece: Text)
  | hours(branches: List<HoursBranch>, otherwise: StepId)
  | menu(prompt: Text, choices: List<Choice>, silence: StepId)
  | ring(group: Text, unanswered: StepId)
  | fallback(name: Text)
  | hang_up
  | gap(Gap)

// The step much as a file has it, without its branches.
pub fn Action.title(self) -> Text {
  match self {
    :say(text, _) => "say \"{text}\""
    :include(piece) => "include {piece}"
    :hours(_, _) => "hours"
    :menu(prompt, _, _) => "menu \"{prompt}\""
    :ring(group, _) => "ring \"{group}\""
    :fallback(name) => "fallback \"{name}\""
    :hang_up => "hangup"
    :gap(_) => "nothing"
  }
}

pub data HoursBranch { spans: List<Span>, next: StepId }
pub data Choice { buttons: List<Button>, next: StepId }

// Something that a file leaves unsaid. It's a step like any other, so a call can end there.
pub table Gap   | description: Str {
  end_of_block  | "the block ends without sending the call anywhere"
  no_otherwise  | "these hours don't cover this time, and have no otherwise branch"
  no_silence    | "this menu has no silence branch"
  no_unanswered | "this ring has no unanswered branch"
}

pub data Flow { steps: List<Step>, start: StepId, pieces: Map<Text, StepId>, approved: Set<Text> }
  where start < steps.size, steps.all(step => is_linked(step.action, steps.size, pieces))

// Whether all that the action leads to exists.
fn is_linked(action: Action, count: Size, pieces: Map<Text, StepId>) -> Bool {
  match action {
    :say(_, next) | :ring(_, next) => next < count
    :include(piece) => pieces.get(piece) is some(next) and next < count
    :hours(branches, otherwise) => otherwise < count and branches.all(branch => branch.next < count)
    :menu(_, choices, silence) => silence < count and choices.all(choice => choice.next < count)
    :fallback(_) | :hang_up | :gap(_) => true
  }
}

// Where the call goes if the caller presses nothing and nobody answers, or none if it ends here.
pub fn Flow.after_waiting(self, step: StepId, minute: Minute) -> StepId? {
  require step < @steps.size
  claim if result is some(next) { next < @steps.size }
  claim (result is none) == @is_ending(step)

  match @steps[step].action {
    :say(_, next) | :menu(_, _, next) | :ring(_, next) => next
    :include(piece) => @pieces.get(piece)
    :hours(branches, otherwise) => open_branch(branches, minute)?.next else otherwise
    :fallback(_) | :hang_up | :gap(_) => none
  }
}

// If hours overlap, the first branch wins.
pub fn open_branch(branches: [HoursBranch], minute: Minute) -> read HoursBranch? {
  branches.first_where(branch => branch.spans.any(span => span.covers(minute)))
}

// Where the call goes if the caller presses this button, or none if that changes nothing.
pub fn Flow.after_pressing(self, step: StepId, button: Button) -> StepId? {
  require step < @steps.size
  claim if result is some(next) { next < @steps.size }

  :menu(_, choices, _) = @steps[step].action else return none
  choices.first_where(choice => choice.buttons.has(button))?.next
}

// Whether the clock can move on while a call is at this step.
pub fn Flow.takes_time(self, step: StepId) -> Bool {
  require step < @steps.size

  @steps[step].action is :say(_, _) | :menu(_, _, _) | :ring(_, _)
}

pub fn Flow.is_ending(self, step: StepId) -> Bool {
  require step < @steps.size

  @steps[step].action is :fallback(_) | :hang_up | :gap(_)
}

pub fn Flow.is_approved_fallback(self, step: StepId) -> Bool {
  require step < @steps.size

  @steps[step].action is :fallback(name) and @approved.has(name)
}

pub fn Flow.is_dead_end(self, step: StepId) -> Bool {
  require step < @steps.size

  @is_ending(step) and not @is_approved_fallback(step)
}

// All the hours that any step asks about.
pub fn Flow.spans(self) -> List<Span> {
  var spans = List<Span>()
  for step in @steps {
    :hours(branches, _) = step.action else continue
    for branch in branches { spans.extend(branch.spans) }
  }

  spans
}
