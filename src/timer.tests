import ./samples { at, flow_of }

// The waits from the start in these minutes, each with the first second at which it begins.
fn waits_in(text: Str, first: Minute, last: Minute) -> List<(Int, Int)> {
  flow = flow_of(text)
  minutes = Period { first, last }
  runs = Timer(flow, flow.periods(), minutes).runs_in(flow.start, minutes)
  runs.map(run => (run.first - first * 60, Int(run.wait)))
}

test "a wait adds up messages, menus and rings, as far as a fallback or a dead end" {
  end = each(`fallback "v"`, "hangup", "")
  steps = `start { say "a" 5s menu "b" 1m { silence { ring "c" 2s { unanswered { END } } } } }`
  expect waits_in(steps.replace("END", end), 0, 10_079) == [(0, 67)]
  expect waits_in("start \{ {end} }", 0, 10_079) == [(0, 0)]
}

test "hours go by the clock as the wait gets to them, even after the end of Sunday" {
  text = `start { say "a" 25s hours { mon 00:00-00:01 { ring "b" 2m } } }`
  expect waits_in(text, at(:sun, 23, 59), at(:sun, 23, 59)) == [(0, 25), (35, 145)]
  expect waits_in(text, 0, 1) == [(0, 145), (35, 25)]
}

test "a wait may last exactly 60 minutes, from the last second that's timed" {
  text = `start { say "a" 60m hours { mon 01:00-02:00 { say "b" 1s } } }`
  expect waits_in(text, at(:sun, 23, 59), at(:sun, 23, 59)) == [(0, 3600)]
  expect waits_in(text, 0, 0) == [(0, over_an_hour)]
}

test "a loop holds a caller until the hours let them out" {
  text =
    `start { include hold } piece hold { hours { mon 00:00-02:00 { say "a" 40m include hold } } }`
  expect waits_in(text, 0, at(:mon, 3)) == [(0, over_an_hour), (4800, 2400), (7200, 0)]
}

test "a loop that takes no time never ends, even if the hours are about to change" {
  text =
    `start { say "a" 10s include spin } piece spin { hours { mon 00:01-00:02 { include spin } } }`
  expect waits_in(text, 0, 2) == [(0, 10), (50, over_an_hour), (110, 10)]
}
