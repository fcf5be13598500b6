import ./parse
import ./reading { read_minutes }
import ./routings { Routing, Waits, draw_routing }
import ./samples { flow_of }

test "periods that route calls alike share an outline, which shows each piece once" {
  flow = flow_of(`
    approve "Voicemail"
    start {
      say "Hello"
      hours {
        mon-fri 09:00-17:00 { include main }
        otherwise { fallback "Voicemail" }
      }
    }
    piece main {
      menu "Main" {
        press 1, 2 { ring "Team" { unanswered { hangup } } }
        press * { include main }
      }
    }
    `)
  expect lines(flow, flow.periods()).join("\n") == `
    Mon-Thu 17:00-09:00; Fri 17:00 to Mon 09:00
      say "Hello"
      fallback "Voicemail" (approved)

    Mon-Fri 09:00-17:00
      say "Hello"
      include main
      menu "Main"
        press 1, 2:
          ring "Team"
            answered: a person
            unanswered:
              DEAD END at a.flow:11: the line hangs up on the caller
        press *:
          include main (shown above)
        silence:
          DEAD END at a.flow:10: this menu has no silence branch

    `
}

// A plain version of the outline, from node n on. `shown` has the pieces that it has gone into.
fn model_outline(
  routing: Routing,
  waits: Waits,
  n: Int,
  margin: Str,
  edit shown: Set<Int>,
) -> Text {
  node = routing.nodes[n]
  var text = "{margin}{node.title}\n", rest_margin = copy margin
  match node.kind {
    :approved => return "{margin}{node.title} (approved)\n"
    :goodbye => return "{margin}goodbye\n"
    :stranded(reason) => return "{margin}DEAD END at {node.place}: {reason}\n"
    :include(piece) => if not shown.add(piece) { return "{margin}{node.title} (shown above)\n" }
    :say(_) => {}
    :hours(_, _) => text = ""
    :ring(_) => {
      text.add("{margin}  answered: a person\n{margin}  unanswered:\n")
      rest_margin.add("    ")
    }
    :menu(presses, _) => {
      rest_margin.add("    ")
      for press in presses {
        text.add("{margin}  press {press.keys.join(", ")}:\n")
        text.add(model_outline(routing, waits, press.next, rest_margin, edit shown))
      }

      text.add("{margin}  silence:\n")
    }
  }

  next = waits[n] else panic("only an ending leads nowhere")
  text + model_outline(routing, waits, next, rest_margin, edit shown)
}

test "each minute is under one heading, whose outline is the model's" (
  seed: u64,
  has_goodbyes: Bool,
) {
  routing = draw_routing(seed, has_goodbyes: has_goodbyes)
  calendar = routing.calendar()
  outlines = calendar.ways.map(waits => {
    var shown = Set<Int>()
    model_outline(routing, waits, routing.start, "  ", edit shown)
  })

  flow = parse.parse(routing.files)
  var minutes = List<Int>(), seen = Set<Text>()
  for part in lines(flow, flow.periods()).join("\n").trim_end().split_text("\n\n") {
    (heading, some(outline)) = part.cut('\n') else panic("no outline")
    expect seen.add(outline)
    under_heading = read_minutes(heading)
    for way in Set.of(under_heading.map(minute => calendar.way_at[minute])) {
      expect "{outline}\n" == outlines[way]
    }

    minutes.extend(under_heading)
  }

  expect minutes.sorted() == List.filled_by(10_080, minute => minute)
}
