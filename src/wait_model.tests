// Compares the long waits in the report with a slow model, which sits through a wait from every
// second. The model shares no code with the checker.
import ./checkup { Checkup }
import ./model {
  expect_report, field, has_failure, make_call, period_starts, place_of, reachable_through,
  report_on, ways_since,
}
import ./parse
import ./reading { read_minutes }
import ./routings { Calendar, Routing, clock, day_names, draw_routing, draw_shift_change, spell }

// A `start` or a `press`. Only a press has a menu.
data Origin { place: Text, menu: Int?, keys: List<Text>, first: Int }

// The earliest of the longest waits from an origin, and the minutes in which one is too long.
data Worst { seconds: Int = 0, begins: Int = 0, minutes: List<Int> = [] }

const over_60m = 3601

fn describe(seconds: Int) -> Text {
  if seconds == over_60m { "over 60m" } else { spell(seconds) }
}

fn origins_of(routing: Routing) -> List<Origin> {
  var origins: List<Origin> = [
    Origin { place: routing.start_place, menu: none, keys: [], first: routing.start },
  ]
  if routing.limit is none { return origins }
  for n, node in routing.nodes {
    :menu(presses, _) = node.kind else continue
    for press in presses {
      origins.push(Origin { place: press.place, menu: n, keys: press.keys, first: press.next })
    }
  }

  origins
}

// Returns how long the wait lasts, and passes `hear` each node that takes time.
fn sit_through(
  routing: Routing,
  calendar: Calendar,
  first: Int,
  begins: Int,
  hear: fn(Int),
) -> Int {
  var n = first, waited = 0, moves_in_no_time = 0
  while calendar.at((begins + waited) / 60)[n] is some(next) {
    seconds = routing.nodes[n].seconds
    if seconds > 0 { hear(n) }
    waited += seconds
    moves_in_no_time = if seconds > 0 { 0 } else { moves_in_no_time + 1 }
    if waited > 3600 or moves_in_no_time > routing.nodes.size { return over_60m }
    n = next
  }

  waited
}

// For each minute, the nodes that a call of up to 60 minutes can be at.
fn reach_by_minute(routing: Routing, calendar: Calendar) -> List<Frozen<Set<Int>>> {
  var by_ways = Map<List<Int>, Frozen<Set<Int>>>()
  List.filled_by(10_080, minute => {
    ways = ways_since(calendar, minute, 60)
    copy by_ways.get_or_insert_by(
      ways,
      () => Frozen.of(reachable_through(routing, calendar, ways, true)),
    )
  })
}

// For each minute, the first one from which calls are routed the same way for the next hour.
fn first_alike(calendar: Calendar) -> List<Int> {
  var by_ways = Map<List<Int>, Int>()
  List.filled_by(10_080, minute => {
    by_ways.get_or_insert(List.filled_by(61, n => calendar.way_at[(minute + n) % 10_080]), minute)
  })
}

fn worst_waits(routing: Routing, calendar: Calendar, limit: Int) -> List<(Origin, Worst)> {
  reach = reach_by_minute(routing, calendar)
  alike = first_alike(calendar)
  origins_of(routing).map(origin => {
    var worst = Worst {}, known = List<(Int, Int)?>.filled(10_080, none)
    for minute in 0..10_080 {
      if origin.menu is some(menu) and not reach[minute].has(menu) { continue }
      (seconds, offset) =
        known[alike[minute]] else worst_in(routing, calendar, origin.first, minute)
      known[alike[minute]] = (seconds, offset)
      if seconds > limit { worst.minutes.push(minute) }
      if seconds > worst.seconds {
        worst.seconds = seconds
        worst.begins = minute * 60 + offset
      }
    }

    (copy origin, worst)
  })
}

// The longest wait that begins in this minute, and how far into the minute it first does.
fn worst_in(routing: Routing, calendar: Calendar, first: Int, minute: Int) -> (Int, Int) {
  all = List.filled_by(60, n => sit_through(routing, calendar, first, minute * 60 + n, _ => {}))
  longest = all.max() else panic("a minute has seconds")
  (longest, all.find(longest) else panic("it's one of them"))
}

fn wait_line(routing: Routing, calendar: Calendar, limit: Int, first: Int, worst: Worst) -> Text {
  minute = worst.begins / 60
  var line = "{day_names[minute / 1440]} {clock(minute % 1440)}:{(worst.begins % 60).zero_pad(2)}"
  var waited = 0
  _ = sit_through(routing, calendar, first, worst.begins, n => {
    if worst.seconds != over_60m or waited <= limit { line.add(" > {routing.nodes[n].title}") }
    waited += routing.nodes[n].seconds
  })

  line
}

// Expects the example to lead to the origin in this minute, and to begin as late as it can.
fn expect_example(routing: Routing, calendar: Calendar, origin: Origin, minute: Int, problem: Str) {
  example = field(problem, "Example: call on") else panic("no example")
  menu = origin.menu else {
    expect example == "{day_names[minute / 1440]} {clock(minute % 1440)} and press nothing"
    expect field(problem, "Path:") is none
    return
  }

  // The call is made as far as the menu, where all that's left is to press the key.
  key = routings.all_keys.first_where(key => origin.keys.has(key)) else panic("no keys")
  path =
    (field(problem, "Path:")?.strip_suffix("press {key}") else panic("no key")).trim_suffix(" > ")
  earlier = example.strip_suffix(" {key}") else panic("no key")
  as_far = if earlier.ends_with("press") {
    "{earlier} nothing"
  } else {
    copy earlier.trim_suffix(" then").trim_suffix(",")
  }

  arrives = make_call(routing, calendar, as_far, if path.is_empty() { none } else { path }, menu)
  lingers = (minute - arrives).floor_mod(10_080)
  age = arrives + lingers - reading.read_moment(example[..9])
  expect age <= 60

  // The path leaves out no change of hours before the key.
  starts = period_starts(routing)
  for n in 1..=lingers { expect not starts.has((arrives + n) % 10_080) }
  if age > 0 {
    expect not reachable_through(routing, calendar, ways_since(calendar, minute, age - 1), true)
      .has(menu)
  }
}

// Expects the report to be the models'. Returns it.
fn expect_waits(routing: Routing) -> Text {
  limit = routing.limit else 3600
  calendar = routing.calendar()
  all = worst_waits(routing, calendar, limit)
  too_long = all.filter(each => each.1.seconds > limit)
  output = report_on(routing)
  if routing.limit is none and (too_long.is_empty() or has_failure(routing, calendar)) {
    _ = expect_report(routing, output)
    return output
  }

  var parts = output.split_text("\n\n").list()
  verdict = parts.pop() else panic("no verdict")
  expect parts.map(problem => (place_of(problem), problem.contains("LONG WAIT"))).is_sorted()
  expect parts.count(problem => problem.contains("LONG WAIT")) == too_long.size
  for (origin, worst) in too_long {
    heading = "{origin.place}: LONG WAIT: a caller can wait {describe(worst.seconds)} from here, "
      + "and the limit is {spell(limit)}\n"
    problem = parts.first_where(problem => problem.starts_with(heading)) else panic("it's missing")
    expect field(problem, "When:").map(when => read_minutes(when)) == worst.minutes
    expect field(problem, "Wait:") == wait_line(routing, calendar, limit, origin.first, worst)
    expect_example(routing, calendar, origin, worst.begins / 60, problem)
  }

  longest = all.map(each => each.1.seconds).max() else panic("there's a start")
  last_line = "\nThe longest wait is {describe(longest)}, and the limit is {spell(limit)}."
  others = parts.filter(problem => not problem.contains("LONG WAIT"))
    + [verdict.strip_suffix(last_line) else panic("the last line is wrong")]

  // The other model knows nothing of lengths, so it finds whatever they might hide.
  should_pass = expect_report(routing, others.join("\n\n"), too_long.size)
  expect Checkup(parse.parse(routing.files)).passes() == should_pass
  output
}

test "long waits agree with the model, and their example calls work" (
  seed: u64,
  has_goodbyes: Bool,
) {
  _ = expect_waits(draw_routing(seed, is_timed: true, has_goodbyes: has_goodbyes))
}

test "long waits agree with the model when many hours change close together" (
  seed: u64,
  has_goodbyes: Bool,
) {
  _ = expect_waits(draw_shift_change(seed, is_timed: true, has_goodbyes: has_goodbyes))
}

// These seeds are tried however little time a run has.
test "the drawn routings have every kind of wait" {
  set_time_limit(120s)
  var output = "", long_waits = ""
  for seed in 0..100 {
    output.add(expect_waits(draw_routing(u64(seed), is_timed: true)) + "\n\n")
    output.add(expect_waits(draw_shift_change(u64(seed), is_timed: true)) + "\n\n")
  }

  for part in output.split_text("\n\n") {
    if part.contains("LONG WAIT") { long_waits.add(part) }
  }

  for word in ["PASS", "longest wait is 0s", "DEAD END", "NO EXIT"] { expect output.contains(word) }
  for word in ["over 60m", "wait 60m", "comes during", "nothing, then", "Sun 23:59:", ":59 > "] {
    expect long_waits.contains(word)
  }
}

// Whether a silent caller who calls at this second gets to an approved fallback within an hour.
fn is_helped_in_time(routing: Routing, calendar: Calendar, begins: Int) -> Bool {
  var n = routing.start, waited = 0
  if sit_through(routing, calendar, n, begins, _ => {}) == over_60m { return false }
  while calendar.at((begins + waited) / 60)[n] is some(next) {
    waited += routing.nodes[n].seconds
    n = next
  }

  routing.nodes[n].kind is :approved
}

test "with every length and no limit, a file passes only if silent callers are helped in an hour" {
  set_time_limit(120s)
  var passed = 0, too_long = 0
  for seed in 0..200 {
    for timed in [
      draw_routing(u64(seed), is_timed: true, has_goodbyes: seed % 2 == 0),
      draw_shift_change(u64(seed), is_timed: true, has_goodbyes: seed % 2 == 0),
    ] {
      routing = timed.without_limit()
      output = expect_waits(routing)
      if output.contains("LONG WAIT") { too_long += 1 }
      if not output.contains("PASS") { continue }
      passed += 1
      calendar = routing.calendar()
      for minute in Set.of(first_alike(calendar)) {
        for second in 0..60 {
          expect is_helped_in_time(routing, calendar, minute * 60 + second)
        }
      }
    }
  }

  expect passed > 50 and too_long > 10
}
