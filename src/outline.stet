// Shows the flow as a caller meets it, once for each different way that the week routes calls.
import ./flow { Flow, Step, StepId }
import ./times
import ./week { Minute, Period }

pub fn lines(flow: Flow, periods: [Period]) -> List<Text> {
  var periods_by_outline = Map<List<Text>, List<Period>>()
  for period in periods {
    periods_by_outline.get_or_insert(outline_at(flow, period.first), []).push(period)
  }

  var lines = List<Text>()
  for outline, alike in periods_by_outline {
    lines.push(times.describe(alike))
    lines.extend(outline)
    lines.push("")
  }

  lines
}

// A step that's still to be shown, after the label of the branch that it begins, if any.
type Pending { step: StepId, depth: Size, label: Text? = none }

// Pieces can include one another to any depth, so this keeps a stack and doesn't recurse.
fn outline_at(flow: Flow, minute: Minute) -> List<Text> {
  var lines = List<Text>(), shown_pieces = Set<Text>()
  var stack: List<Pending> = [Pending { step: flow.start, depth: 1 }]
  while stack.pop() is some(pending) {
    Pending { step, depth, label } = take pending
    if label is some(branch) { lines.push(indented(depth - 1, "{branch}:")) }

    action = flow.steps[step].action
    if action is :include(piece) and not shown_pieces.add(piece) {
      lines.push(indented(depth, "{flow.steps[step].title()} (shown above)"))
      continue
    }

    if step_line(flow, step) is some(line) { lines.push(indented(depth, line)) }
    next = flow.after_waiting(step, minute) else continue
    match action {
      :menu(_, choices, _) => {
        stack.push(Pending { step: next, depth: depth + 2, label: "silence" })
        for choice in reverse choices {
          keys = choice.buttons.map(button => button.label).join(", ")
          stack.push(Pending { step: choice.next, depth: depth + 2, label: "press {keys}" })
        }
      }
      :ring(_, _) => {
        lines.push(indented(depth + 1, "answered: a person"))
        stack.push(Pending { step: next, depth: depth + 2, label: "unanswered" })
      }
      else => stack.push(Pending { step: next, depth })
    }
  }

  lines
}

// An `hours` step has no line, since the outline's heading says when it applies.
fn step_line(flow: Flow, step: StepId) -> Text? {
  Step { place, action, .. } = flow.steps[step]
  if action is :hours(_, _) { return none }
  if flow.is_dead_end(step) { return "DEAD END at {place}: {action.why_stranded()}" }
  title = flow.steps[step].title()
  if flow.is_approved_fallback(step) { "{title} (approved)" } else { title }
}

fn indented(depth: Size, line: Str) -> Text { "  ".repeat(depth) + line }
