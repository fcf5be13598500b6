import ./parse
import ./routings { Node, draw_routing }

// A step and its missing branch share a line, but only the branch is a dead end.
fn Flow.name_of(self, step: StepId) -> Text { "{@steps[step].place} {@is_dead_end(step)}" }

fn name_of(node: Node) -> Text { "{node.place} {node.kind is :stranded(_)}" }

test "each step that's read sends calls where its file says" (seed: u64, has_goodbyes: Bool) {
  routing = draw_routing(seed, has_goodbyes: has_goodbyes)
  calendar = routing.calendar()
  flow = parse.parse(routing.files)
  names = routing.nodes.map(node => name_of(node))
  expect flow.steps.size == names.size and flow.name_of(flow.start) == names[routing.start]

  minutes = List.filled_by(
    calendar.ways.size,
    way => calendar.way_at.find(way) else panic("every way has a minute"),
  )
  for step in 0..flow.steps.size {
    node = names.find(flow.name_of(step)) else panic("the files have no such step")
    for minute in minutes {
      expect flow.after_waiting(step, minute).map(next => flow.name_of(next))
        == calendar.at(minute)[node].map(next => copy names[next])
    }

    for button in Button.all {
      expect flow.after_pressing(step, button).map(next => flow.name_of(next))
        == routing.pressing(node, button.label).map(next => copy names[next])
    }
  }
}
