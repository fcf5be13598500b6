// Reads routing files into one Flow. README.md describes the format.
import ./flow { Action, Button, Choice, Flow, Gap, HoursBranch, Step, StepId }
import ./hours
import ./lengths { Length }
import ./tokens { Mistake, Place, Spot, Tokens }

pub data Source { name: Text, bytes: List<u8> }

pub fn Source.new(name: Str, bytes: [u8]) -> Source { Source { name, bytes } }

// No file has a `start` block.
pub data NoStart {}

// Blocks are read by recursion, so this keeps a runaway file from overflowing the stack.
const max_nesting = 1000

// Where a piece or the start block was written, and its first step.
type Definition { spot: Spot, first: StepId }

type Limit { place: Place, length: Length }

// A message, a menu or a ring with no length, and how many steps had been added when it was read.
type Untimed { place: Place, steps_before: Size }

// What the files have said so far.
type Draft {
  steps: List<Step> = [],
  start: Definition? = none,
  pieces: Map<Text, Definition> = Map(),
  approved: Set<Text> = Set(),
  limit: Limit? = none,
  first_untimed: Untimed? = none,
}

// The files share their pieces, approvals and limit, in whatever order they come.
pub fn parse(sources: [Source]) -> Flow {
  var draft = Draft {}
  for source in sources {
    draft.read_file(source) catch Mistake(mistake) { fail draft.missing_length() else mistake }
  }

  draft.finish()
}

fn Draft.read_file(edit self, source: Source) {
  var input = Tokens(source.name, source.bytes)
  while not input.eat(:end) {
    @read_definition(edit input) catch TooDeep(_) {
      fail Mistake { place: input.place(), message: "blocks are nested over {max_nesting} deep" }
    }
  }
}

// The first step with no length is a mistake if there's a limit, which may come before or after it.
fn Draft.missing_length(self) -> Mistake? {
  limit = try @limit
  Mistake {
    place: (try @first_untimed).place,
    message: "this step needs a length, such as 30s, since {limit.place} sets a limit",
  }
}

fn Draft.finish(take self) -> Flow {
  start = @start else fail NoStart {}
  if @first_untimed is some(untimed) and @missing_length() is some(mistake) {
    @check_includes(@steps[..untimed.steps_before])
    fail mistake
  }

  @check_includes(@steps)
  var pieces = Map<Text, StepId>()
  for name, piece in @pieces { pieces[name] = piece.first }
  Flow {
    steps: @steps,
    start: start.first,
    start_spot: start.spot,
    pieces,
    approved: @approved,
    limit: @limit?.length,
  }
}

fn Draft.check_includes(self, steps: [Step]) {
  for step in steps {
    if step.action is :include(piece) and not @pieces.has(piece) {
      fail Mistake { place: step.place, message: "none of the files has a piece named `{piece}`" }
    }
  }
}

fn Draft.read_definition(edit self, edit input: Tokens) {
  spot = input.spot()
  place = spot.place
  if input.eat_keyword("start") {
    if @start is some(earlier) {
      fail Mistake { place, message: "there's already a `start` block, at {earlier.spot.place}" }
    }

    @start = Definition { spot, first: @read_block(edit input) }
  } else if input.eat_keyword("piece") {
    name = read_piece_name(edit input)
    if @pieces.get(name) is some(earlier) {
      fail Mistake {
        place,
        message: "there's already a piece named `{name}`, at {earlier.spot.place}",
      }
    }

    first = @read_block(edit input)
    @pieces[name] = Definition { spot, first }
  } else if input.eat_keyword("approve") {
    @approved.add(input.quoted("a fallback's name"))
  } else if input.eat_keyword("max-wait") {
    if @limit is some(earlier) {
      fail Mistake { place, message: "there's already a `max-wait`, at {earlier.place}" }
    }

    @limit = Limit { place, length: lengths.read(edit input) }
  } else {
    fail input.unexpected("`start`, `piece`, `approve` or `max-wait`")
  }
}

fn read_piece_name(edit input: Tokens) -> Text { input.word("a piece's name", word => copy word) }

// Reads the length of the step at `place`, if it has one.
fn Draft.read_length(edit self, edit input: Tokens, place: Place) -> Length? {
  length = lengths.read_if_given(edit input)
  if length is none and @first_untimed is none {
    @first_untimed = Untimed { place, steps_before: @steps.size }
  }

  length
}

fn Draft.add(edit self, take step: Step) -> StepId {
  @steps.push(step)
  @steps.size - 1
}

// A block is any number of `say` lines, and then one step that decides where the call goes.
// Returns the block's first step.
fn Draft.read_block(edit self, edit input: Tokens) -> StepId {
  max_depth max_nesting

  input.pass(:open)
  var messages = List<(Place, Text, Length?)>(), place = input.place()
  while input.eat_keyword("say") {
    text = input.quoted("a message")
    messages.push((place, text, @read_length(edit input, place)))
    place = input.place()
  }

  last = @read_step(edit input, place)
  if not input.eat(:close) {
    fail input.unexpected("`}`, since a call doesn't come back from the step on line {place.line}")
  }

  var first = @add(last)
  for (said_at, text, length) in reverse messages {
    first = @add(Step { place: said_at, action: :say(text, first), length })
  }

  first
}

fn Draft.read_step(edit self, edit input: Tokens, place: Place) -> Step {
  if input.eat_keyword("menu") { return @read_menu(edit input, place) }
  if input.eat_keyword("ring") { return @read_ring(edit input, place) }
  Step { place, action: @read_instant_action(edit input, place) }
}

fn Draft.read_instant_action(edit self, edit input: Tokens, place: Place) -> Action {
  if input.peek() is :close { return :gap(:end_of_block) }
  if input.eat_keyword("hours") { return @read_hours(edit input, place) }
  if input.eat_keyword("include") { return :include(read_piece_name(edit input)) }
  if input.eat_keyword("fallback") { return :fallback(input.quoted("a fallback's name")) }
  if input.eat_keyword("hangup") { return :hang_up }
  if input.eat_keyword("goodbye") { return :goodbye }
  fail input.unexpected(
    "`say`, `hours`, `menu`, `ring`, `include`, `fallback`, `hangup`, `goodbye` or `}`"
  )
}

fn Draft.read_hours(edit self, edit input: Tokens, place: Place) -> Action {
  input.pass(:open)
  var branches = List<HoursBranch>()
  while input.peek() is :word(word) and word != "otherwise" {
    opens_at = input.place()
    spans = hours.read(edit input)
    branches.push(HoursBranch { place: opens_at, spans, next: @read_block(edit input) })
  }

  :hours(branches, @read_last_branch(edit input, place, "otherwise", :no_otherwise))
}

fn Draft.read_menu(edit self, edit input: Tokens, place: Place) -> Step {
  prompt = input.quoted("the menu's prompt")
  length = @read_length(edit input, place)
  input.pass(:open)
  var choices = List<Choice>(), spot = input.spot()
  while input.eat_keyword("press") {
    buttons = read_buttons(edit input, choices.flat_map(choice => choice.buttons))
    choices.push(Choice { spot, buttons, next: @read_block(edit input) })
    spot = input.spot()
  }

  silence = @read_last_branch(edit input, place, "silence", :no_silence)
  Step { place, action: :menu(prompt, choices, silence), length }
}

// Reads a list of keys, or `other` for all those that aren't `taken`.
fn read_buttons(edit input: Tokens, taken: [Button]) -> List<Button> {
  place = input.place()
  if input.eat_keyword("other") {
    others = Button.all.filter(button => not taken.has(button))
    if others.is_empty() {
      fail Mistake { place, message: "this menu has no other keys left" }
    }

    return others
  }

  var buttons = List<Button>()
  loop {
    button =
      input.word("a key: 0 to 9, * or #", word => Button.all.first_where(b => b.label == word))
    if taken.has(button) or buttons.has(button) {
      fail Mistake { place, message: "this menu already has a branch for key {button.label}" }
    }

    buttons.push(button)
    if not input.eat(:comma) { return buttons }
  }
}

fn Draft.read_ring(edit self, edit input: Tokens, place: Place) -> Step {
  group = input.quoted("a group's name")
  length = @read_length(edit input, place)
  unanswered = if input.eat(:open) {
    @read_last_branch(edit input, place, "unanswered", :no_unanswered)
  } else {
    @add(Step { place, action: :gap(:no_unanswered) })
  }

  Step { place, action: :ring(group, unanswered), length }
}

// Reads the branch that ends the step at `place`, and the step's closing brace. If the branch is
// missing, the call goes to `gap`.
fn Draft.read_last_branch(
  edit self,
  edit input: Tokens,
  place: Place,
  keyword: Str,
  gap: Gap,
) -> StepId {
  if input.eat(:close) { return @add(Step { place, action: :gap(gap) }) }
  if not input.eat_keyword(keyword) { fail input.unexpected("`{keyword}` or `}`") }
  first = @read_block(edit input)
  if not input.eat(:close) {
    fail input.unexpected("`}`, since `{keyword}` is the last branch")
  }

  first
}
