// A helpline's routing, and where each step sends a call.
import ./lengths { Length }
import ./tokens { Place, Spot }
import ./week { Minute, Period, Span }

pub table Button | label: Str {
  one            | "1"
  two            | "2"
  three          | "3"
  four           | "4"
  five           | "5"
  six            | "6"
  seven          | "7"
  eight          | "8"
  nine           | "9"
  zero           | "0"
  star           | "*"
  hash           | "#"
}

// A position in a Flow's steps.
pub type StepId = Size

// Only a message, a menu or a ring can have a length.
pub data Step { place: Place, action: Action, length: Length? = none }

pub type Action =
  | say(text: Text, next: StepId)
  | include(piece: Text)
  | hours(branches: List<HoursBranch>, otherwise: StepId)
  | menu(prompt: Text, choices: List<Choice>, silence: StepId)
  | ring(group: Text, unanswered: StepId)
  | fallback(name: Text)
  | hang_up
  | goodbye
  | gap(Gap)

// The step much as a file has it, without its branches.
pub fn Step.title(self) -> Text {
  length = @length else return @action.title()
  "{@action.title()} {lengths.describe(length)}"
}

fn Action.title(self) -> Text {
  match self {
    :say(text, _) => "say \"{text}\""
    :include(piece) => "include {piece}"
    :hours(_, _) => "hours"
    :menu(prompt, _, _) => "menu \"{prompt}\""
    :ring(group, _) => "ring \"{group}\""
    :fallback(name) => "fallback \"{name}\""
    :hang_up => "hangup"
    :goodbye => "goodbye"
    :gap(_) => "nothing"
  }
}

// Says what's wrong with a step that's a dead end.
pub fn Action.why_stranded(self) -> Text {
  match self {
    :fallback(name) => "the fallback \"{name}\" isn't approved"
    :hang_up => "the line hangs up on the caller"
    :goodbye => "this goodbye ends the call for a caller who has pressed nothing"
    :gap(gap) => gap.description
    else => panic("a call goes on from this step")
  }
}

pub data HoursBranch { place: Place, spans: List<Span>, next: StepId }
pub data Choice { spot: Spot, buttons: List<Button>, next: StepId }

// Something that a file leaves unsaid. It's a step like any other, so a call can end there.
pub table Gap   | description: Str {
  end_of_block  | "the block ends without sending the call anywhere"
  no_otherwise  | "these hours don't cover this time, and have no otherwise branch"
  no_silence    | "this menu has no silence branch"
  no_unanswered | "this ring has no unanswered branch"
}

pub data Flow {
  steps: List<Step>,
  start: StepId,
  start_spot: Spot,
  pieces: Map<Text, StepId>,
  approved: Set<Text>,
  limit: Length?,  // on each wait
}
  where start < steps.size,
    steps.all(step => is_linked(step.action, steps.size, pieces)),
    limit is none or has_every_length(steps)

// Whether each message, menu and ring has a length, and no other step does.
pub fn has_every_length(steps: [Step]) -> Bool {
  steps.all(step => step.action.takes_time() == (step.length is not none))
}

// Whether all that the action leads to exists.
fn is_linked(action: Action, count: Size, pieces: Map<Text, StepId>) -> Bool {
  match action {
    :say(_, next) | :ring(_, next) => next < count
    :include(piece) => pieces.get(piece) is some(next) and next < count
    :hours(branches, otherwise) => otherwise < count and branches.all(branch => branch.next < count)
    :menu(_, choices, silence) => silence < count and choices.all(choice => choice.next < count)
    :fallback(_) | :hang_up | :goodbye | :gap(_) => true
  }
}

// Where the call goes if the caller presses nothing and nobody answers, or none if it ends here.
pub fn Flow.after_waiting(self, step: StepId, minute: Minute) -> StepId? {
  require step < @steps.size
  claim if result is some(next) { next < @steps.size }
  claim (result is none) == @is_ending(step)

  match @steps[step].action {
    :say(_, next) | :menu(_, _, next) | :ring(_, next) => next
    :include(piece) => @pieces.get(piece)
    :hours(branches, otherwise) => open_branch(branches, minute)?.next else otherwise
    :fallback(_) | :hang_up | :goodbye | :gap(_) => none
  }
}

// If hours overlap, the first branch wins.
fn open_branch(branches: [HoursBranch], minute: Minute) -> read HoursBranch? {
  branches.first_where(branch => branch.covers(minute))
}

pub fn HoursBranch.covers(self, minute: Minute) -> Bool { @spans.any(span => span.covers(minute)) }

// Where the call goes if the caller presses this button, or none if that changes nothing.
pub fn Flow.after_pressing(self, step: StepId, button: Button) -> StepId? {
  require step < @steps.size
  claim if result is some(next) { next < @steps.size }

  :menu(_, choices, _) = @steps[step].action else return none
  choices.first_where(choice => choice.buttons.has(button))?.next
}

// Whether the clock can move on while a call is at this step.
pub fn Flow.takes_time(self, step: StepId) -> Bool {
  require step < @steps.size

  @steps[step].action.takes_time()
}

fn Action.takes_time(self) -> Bool { self is :say(_, _) | :menu(_, _, _) | :ring(_, _) }

// How long the step lasts in a wait. With a limit, each step that takes time has a length.
pub fn Flow.seconds_at(self, step: StepId) -> Int {
  require step < @steps.size

  @steps[step].length else 0
}

pub fn Flow.is_ending(self, step: StepId) -> Bool {
  require step < @steps.size

  @steps[step].action is :fallback(_) | :hang_up | :goodbye | :gap(_)
}

pub fn Flow.is_approved_fallback(self, step: StepId) -> Bool {
  require step < @steps.size

  @steps[step].action is :fallback(name) and @approved.has(name)
}

pub fn Flow.is_menu_or_ring(self, step: StepId) -> Bool {
  require step < @steps.size

  @steps[step].action is :menu(_, _, _) | :ring(_, _)
}

pub fn Flow.is_goodbye(self, step: StepId) -> Bool {
  require step < @steps.size

  @steps[step].action is :goodbye
}

// Whether any caller who gets here is stranded, whatever they've pressed.
pub fn Flow.is_dead_end(self, step: StepId) -> Bool {
  require step < @steps.size

  @is_ending(step) and not @is_approved_fallback(step) and not @is_goodbye(step)
}

// Whether it's a dead end for this caller. One who has pressed no key hasn't chosen a goodbye.
pub fn Flow.strands(self, step: StepId, has_pressed: Bool) -> Bool {
  require step < @steps.size

  @is_dead_end(step) or (@is_goodbye(step) and not has_pressed)
}

// Divides the week wherever an hours condition changes.
pub fn Flow.periods(self) -> List<Period> {
  claim every minute: Minute {
    any period in result { period.has(minute) }
  }

  claim week.are_in_order(result) and @is_divided_into(result)

  spans = @spans()
  periods = week.divide(spans)
  prove every period in periods {
    every minute in period.first..=period.last { @routes_alike(minute, period.first) }
  } by {
    steady_hours_route_alike(self, spans, period, minute)
  }

  periods
}

pub fn Flow.spans(self) -> List<Span> {
  claim every step in @steps { has_spans_of(result, step.action) }

  var spans = List<Span>()
  for step in @steps {
    :hours(branches, _) = step.action else continue
    for branch in branches { spans.extend(branch.spans) }
  }

  spans
}

spec fn has_spans_of(spans: [Span], action: Action) -> Bool {
  :hours(branches, _) = action else return true
  every branch in branches {
    every span in branch.spans { spans.has(span) }
  }
}

// Whether every step sends a call the same way at both minutes.
pub spec fn Flow.routes_alike(self, one: Minute, other: Minute) -> Bool {
  every step in 0..@steps.size { @after_waiting(step, one) == @after_waiting(step, other) }
}

// Whether calls are routed the same way throughout the period.
pub spec fn Flow.is_steady(self, period: Period) -> Bool {
  every minute in period.first..=period.last { @routes_alike(minute, period.first) }
}

pub spec fn Flow.is_divided_into(self, periods: [Period]) -> Bool {
  opaque

  week.fill_the_week(periods) and every period in periods { @is_steady(period) }
}

proof fn steady_hours_route_alike(flow: Flow, spans: [Span], period: Period, minute: Minute) {
  require every step in flow.steps { has_spans_of(spans, step.action) }
  require week.is_steady(spans, period.first, period.last), period.has(minute)
  claim flow.routes_alike(minute, period.first)
}

// Where a call is after `count` steps, if the caller presses nothing and nobody answers.
pub spec fn Flow.after_silence(self, minute: Minute, count: Int) -> StepId {
  claim result < @steps.size

  if count <= 0 { return @start }
  step = @after_silence(minute, count - 1)
  @after_waiting(step, minute) else step
}

// Where one move takes a call. A move is a key press, or none for waiting.
pub spec fn Flow.after_move(self, step: StepId, minute: Minute, move: Button?) -> StepId {
  claim if step < @steps.size { result < @steps.size }

  if step >= @steps.size { return step }
  next = if move is some(button) {
    @after_pressing(step, button)
  } else {
    @after_waiting(step, minute)
  }

  next else step
}

pub spec fn Flow.after_moves(self, from: StepId, minute: Minute, moves: [Button?]) -> StepId {
  claim if from < @steps.size { result < @steps.size }

  if moves.size == 0 { return from }
  @after_move(@after_moves(from, minute, moves[..moves.size - 1]), minute, moves[moves.size - 1])
}

// Whether a call that's at one of these steps never ends, and never leaves them, whatever is
// pressed.
pub spec fn Flow.has_no_exit(self, minute: Minute, trap: [StepId]) -> Bool {
  every step in trap {
    step < @steps.size
      and not @is_ending(step)
      and trap.has(@after_move(step, minute, none))
      and every button: Button { trap.has(@after_move(step, minute, button)) }
  }
}
