import ./samples { at, flow_of }

// The history of silent calls, as far as the period that begins at this minute.
fn history_at(flow: Flow, minute: Minute) -> History {
  periods = flow.periods()
  var history = History(flow, periods, false)
  for period in periods.filter(period => period.first <= minute) { history.advance(flow, period) }
  history
}

// Calls are taken up to 23:01 on Sunday, and each minute after that is a period of its own.
fn late_on_sunday() -> Flow {
  minutes = List.filled_by(59, n => "sun 23:{n.zero_pad(2)}-24:00").join(", ")
  flow_of(
    `
      start { hours { sun 09:00-23:01 { include wait } otherwise { fallback "v" } } }
      piece wait { ring "Team" { unanswered { include end } } }
      piece end { hours { MINUTES, sun 23:59-00:01 { fallback "v" } } }
      `.replace("MINUTES", minutes)
  )
}

test "a call is followed for 60 minutes, through a change in each, and into Monday" {
  flow = late_on_sunday()
  end = flow.pieces["end"]
  monday = history_at(flow, at(:mon, 0))
  expect monday.reaches(end, 60) and not monday.reaches(end, 59)
  expect not history_at(flow, at(:mon, 0, 1)).reaches(end, 60)
}

test "a call that waits at one step through many periods has one leg up to it" {
  flow = late_on_sunday()
  example = history_at(flow, at(:mon, 0)).call_to(flow, flow.pieces["end"])
  expect example.earlier.map(leg => (leg.ago, leg.route.origin)) == [(60, flow.start)]
  expect example.route.origin == flow.pieces["wait"]
}

test "a new call has no earlier legs" {
  flow = late_on_sunday()
  expect history_at(flow, at(:sun, 23)).call_to(flow, flow.pieces["end"]).age() == 0
}
