// Compares the report with a slow model that tries every minute, and makes each example call.
// The model shares no code with the checker.
import ./checkup { Checkup }
import ./parse
import ./reading { read_minutes, read_moment, read_time }
import ./report
import ./routings {
  Calendar, Routing, Waits, all_keys, draw_routing, draw_shift_change, open_minutes,
}

// A fault as one kind of caller meets it. `nodes` is a dead end, or a loop's nodes in rising order.
data Fault { headline: Text, nodes: List<Int>, caller: Caller }

// A late call began a minute ago, and a long one up to an hour ago.
type Caller = silent | pressing | late_silent | late_pressing | long_silent | long_pressing | nobody

const longest_call = 60

const unchosen = "DEAD END: this goodbye ends the call for a caller who has pressed nothing"
const no_exit = "LOOP WITH NO EXIT: whatever the caller presses, the call never gets to a fallback"
const silent_loop = "SILENT LOOP: a caller who presses nothing never gets to a fallback"
const needs_key = "WARNING: a caller who stops pressing keys here never gets to a fallback"
const cut_off = "WARNING: this goodbye can end the call after an unanswered ring or a silence"
const never_used = "WARNING: these hours are never used, since the branches above cover them"

fn reachable(routing: Routing, waits: Waits, from: [Int], may_press: Bool) -> Set<Int> {
  var found = Set<Int>(), pending = copy from
  while pending.pop() is some(node) {
    if not found.add(node) { continue }
    if waits[node] is some(next) { pending.push(next) }
    if may_press {
      pending.append(all_keys.filter_map(key => routing.pressing(node, key)))
    }
  }

  found
}

// The ways that calls are routed, in turn, from `age` minutes before this minute up to it.
pub fn ways_since(calendar: Calendar, minute: Int, age: Int) -> List<Int> {
  var ways = List.filled_by(age + 1, n => calendar.way_at[(minute - age + n).floor_mod(10_080)])
  ways.dedup()
  ways
}

// Where a call can get to under the last of these ways, if it may have begun under any of them.
pub fn reachable_through(
  routing: Routing,
  calendar: Calendar,
  ways: [Int],
  may_press: Bool,
) -> Set<Int> {
  var found = Set<Int>()
  for way in ways {
    lingering = found.keys().filter(n => routing.nodes[n].kind is :say(_) | :menu(_, _) | :ring(_))
    found = reachable(routing, calendar.ways[way], lingering + [routing.start], may_press)
  }

  found
}

// The goodbyes that such a call can get to, with an unanswered ring or a silence since its last
// key.
fn unasked_goodbyes(routing: Routing, calendar: Calendar, ways: [Int]) -> Set<Int> {
  goodbyes =
    List.filled_by(routing.nodes.size, n => n).filter(n => routing.nodes[n].kind is :goodbye)
  if goodbyes.is_empty() { return Set() }
  var found = Set<(Int, Bool)>()
  for way in ways {
    var pending =
      found.keys().filter(((n, _)) => routing.nodes[n].kind is :say(_) | :menu(_, _) | :ring(_))
    pending.push((routing.start, false))
    found = Set()
    while pending.pop() is some((n, is_unanswered)) {
      if not found.add((n, is_unanswered)) { continue }
      if calendar.ways[way][n] is some(next) {
        pending.push((next, is_unanswered or routing.nodes[n].kind is :menu(_, _) | :ring(_)))
      }

      pending.append(
        all_keys.filter_map(key => routing.pressing(n, key).map(next => (next, false)))
      )
    }
  }

  Set.of(goodbyes.filter(n => found.has((n, true))))
}

// The nodes that waiting takes a call through before it's back at `first`, or none if it never is.
fn loop_from(waits: Waits, first: Int) -> List<Int>? {
  var nodes: List<Int> = [first]
  loop {
    next = try waits[nodes[nodes.size - 1]]
    if next == first { return nodes }
    if nodes.has(next) { return none }
    nodes.push(next)
  }
}

// The faults at one minute, each with the simplest caller who meets it. `late` and `long` are the
// ways that those calls have been through.
fn faults_at(routing: Routing, calendar: Calendar, late: [Int], long: [Int]) -> Set<Fault> {
  now = calendar.ways[late[late.size - 1]]
  reach = [
    reachable(routing, now, [routing.start], false),
    reachable(routing, now, [routing.start], true),
    reachable_through(routing, calendar, late, false),
    reachable_through(routing, calendar, late, true),
    reachable_through(routing, calendar, long, false),
    reachable_through(routing, calendar, long, true),
  ]

  unasked = [
    (Caller.pressing, unasked_goodbyes(routing, calendar, late.last_items(1))),
    (Caller.late_pressing, unasked_goodbyes(routing, calendar, late)),
    (Caller.long_pressing, unasked_goodbyes(routing, calendar, long)),
  ]

  var faults = Set<Fault>()
  for n, node in routing.nodes {
    callers = Caller.all.filter(caller => caller is :nobody or reach[Int(caller)].has(n))
    simplest = callers[0]
    if node.kind is :stranded(reason) and simplest is not :nobody {
      faults.add(Fault { headline: "DEAD END: {reason}", nodes: [n], caller: simplest })
    }

    silent = callers.first_where(caller => caller is :silent | :late_silent | :long_silent)
    if node.kind is :goodbye and silent is some(caller) {
      faults.add(Fault { headline: unchosen, nodes: [n], caller })
    }

    if unasked.first_where(each => each.1.has(n)) is some((caller, _)) {
      faults.add(Fault { headline: cut_off, nodes: [n], caller })
    }

    nodes = (loop_from(now, n) else continue).sorted()
    if reachable(routing, now, [n], true).all(other => now[other] is not none) {
      faults.add(Fault { headline: no_exit, nodes, caller: simplest })
      continue
    }

    if silent is some(caller) { faults.add(Fault { headline: silent_loop, nodes, caller }) }

    if simplest is :pressing | :late_pressing | :long_pressing {
      faults.add(Fault { headline: needs_key, nodes, caller: simplest })
    }
  }

  faults
}

// The faults that the report has to list, each with all of its minutes.
fn faults_of(routing: Routing, calendar: Calendar) -> Map<Fault, List<Int>> {
  var minutes_by_ways = Map<(List<Int>, List<Int>), List<Int>>(), faults = Map<Fault, List<Int>>()
  starts = period_starts(routing)
  for minute in 0..10_080 {
    // What a long call meets is listed only at the start of each period.
    late = ways_since(calendar, minute, 1)
    long = if starts.has(minute) { ways_since(calendar, minute, longest_call) } else { late }
    minutes_by_ways.get_or_insert((late, long), []).push(minute)
  }

  for (late, long), minutes in minutes_by_ways {
    for fault in faults_at(routing, calendar, late, long) {
      faults.get_or_insert(fault, []).extend(minutes)
    }
  }

  all = faults.keys()
  faults.retain((fault, _) => not all.any(other => other.hides(fault)))
  for _, edit minutes in faults { minutes.sort() }
  faults
}

// A fault isn't listed again for callers who meet it less directly. A goodbye that's a dead end
// gets no warning.
fn Fault.hides(self, other: Fault) -> Bool {
  if @headline == unchosen and other.headline == cut_off { return @nodes == other.nodes }
  @headline == other.headline and @nodes == other.nodes and Int(@caller) / 2 < Int(other.caller) / 2
}

fn Fault.is_failure(self) -> Bool { not @headline.starts_with("WARNING") }

pub fn has_failure(routing: Routing, calendar: Calendar) -> Bool {
  faults_of(routing, calendar).any((fault, _) => fault.is_failure())
}

// The rest of the line that begins with this label.
pub fn field(problem: Str, label: Str) -> Str? {
  (try problem.lines().first_where(line => line.trim().starts_with(label))).trim()
    .trim_prefix(label)
    .trim()
}

// The file and the line in a problem's heading.
pub fn place_of(problem: Str) -> (Text, Int) {
  [file, line, ..] = problem.split(':').list() else panic("no heading")
  (copy file, line.to_int() else panic("no line"))
}

// Makes an example call, and expects it to get to `goal`. Returns the minute at which it does,
// which may be in the week after. Each menu gets the example's next key, and the path has to tell
// what happens.
pub fn make_call(routing: Routing, calendar: Calendar, example: Str, path: Str?, goal: Int) -> Int {
  var events = if path is some(text) { text.split_text(" > ").list() } else { [] }
  keys = example[9..].strip_prefix(" and press ") else panic("no keys")
  var answers = if keys == "nothing" { [] } else { keys.split_text(", ").list() }
  var minute = read_moment(example[..9]), n = routing.start, named = Set<(Int, Bool)>()

  // On the way to a goodbye's warning, a message may be heard before a ring and again after it.
  is_warned = routing.nodes[goal].kind is :goodbye and keys != "nothing"
  var is_unanswered = false
  for _ in 0..=(events.size + 1) * routing.nodes.size {
    node = routing.nodes[n]
    if events.first()?.strip_suffix(" comes during {node.title}") is some(time) {
      expect node.kind is :say(_) | :menu(_, _) | :ring(_)
      expect named.add((n, is_warned and is_unanswered and node.kind is :say(_)))
      wait = (read_time(time) - minute).floor_mod(1440)
      minute += wait
      expect wait > 0 and period_starts(routing).has(minute % 10_080)
      _ = events.remove(0)
    }

    if events.is_empty() and answers.is_empty() and n == goal {
      expect is_unanswered or not is_warned
      return minute
    }

    var next = calendar.at(minute)[n]
    if node.kind is :ring(_) {
      expect events.remove(0)
        == "no answer from {node.title.cut_last('"').0.trim_prefix("ring ")}\""
      is_unanswered = true
    } else if node.kind is :menu(_, _) {
      key = if answers.is_empty() { "nothing" } else { answers.remove(0).trim_prefix("then ") }
      expect events.remove(0) == if key == "nothing" { "silence" } else { "press {key}" }
      is_unanswered = key == "nothing"
      if key != "nothing" { next = routing.pressing(n, key) }
    }

    n = next else break
  }

  panic("the example call never got there")
}

// Reads a problem and its minutes from the report, and expects its example and its loop to be as
// it says.
fn read_problem(routing: Routing, calendar: Calendar, problem: Str) -> (Fault, List<Int>) {
  (place, some(headline)) = problem.lines()[0].cut_text(": ") else panic("no headline")
  is_ending = headline.starts_with("DEAD END") or headline == cut_off
  first = routing.nodes.find_where(
    node => node.place == place and (node.kind is :stranded(_) | :goodbye) == is_ending
  ) else panic("the files have no such step")

  when = field(problem, "When:") else panic("no hours")
  is_late = when.starts_with("calls still going on at ")
  minutes = read_minutes(when.trim_prefix("calls still going on at "))

  var caller = Caller.nobody
  if field(problem, "Example: call on") is some(example) {
    arrives = make_call(routing, calendar, example, field(problem, "Path:"), first)
    age = arrives - read_moment(example[..9])
    expect arrives % 10_080 == minutes[0] and age <= longest_call and is_late == (age > 0)
    is_silent = example.ends_with("press nothing")
    caller = caller_who(age, is_silent)

    // No call that begins later gets there.
    if is_late {
      later = ways_since(calendar, minutes[0], age - 1)
      reached = if headline == cut_off {
        unasked_goodbyes(routing, calendar, later)
      } else {
        reachable_through(routing, calendar, later, not is_silent)
      }

      expect not reached.has(first)
    }
  } else {
    expect field(problem, "Example:") == "none, since no call gets into this loop" and not is_late
  }

  if is_ending { return (Fault { headline, nodes: [first], caller }, minutes) }
  nodes = loop_from(calendar.at(minutes[0]), first) else panic("the step isn't in a loop")
  expect field(problem, "Loop:")
    == "{nodes.map(n => copy routing.nodes[n].title).join(" > ")} > and round again"
  (Fault { headline, nodes: nodes.sorted(), caller }, minutes)
}

table caller_who(age: Int, is_silent: Bool) -> Caller {
  0 | true  => :silent
  0 | false => :pressing
  1 | true  => :late_silent
  1 | false => :late_pressing
  _ | true  => :long_silent
  _ | false => :long_pressing
}

// The week is divided on Monday at midnight, and wherever any window opens or closes.
pub fn period_starts(routing: Routing) -> Set<Int> {
  var starts = Set<Int>.of([0])
  for window in routing.conditions().flat_map(windows => windows) {
    for day in window.days {
      starts.add((day * 1440 + window.opens) % 10_080)
      closing_day = if window.closes < window.opens { day + 1 } else { day }
      starts.add((closing_day * 1440 + window.closes) % 10_080)
    }
  }

  starts
}

// The minutes at which a caller who presses nothing doesn't get to an approved fallback.
fn stranded_minutes(routing: Routing, calendar: Calendar) -> List<Int> {
  is_helped = calendar.ways.map(waits => {
    reachable(routing, waits, [routing.start], false).any(n => routing.nodes[n].kind is :approved)
  })

  List.filled_by(10_080, minute => minute).filter(minute => not is_helped[calendar.way_at[minute]])
}

// The heading for each branch that opens no minute which the branches above it haven't.
fn unused_shifts(routing: Routing) -> List<Text> {
  var headings = List<Text>()
  for node in routing.nodes {
    :hours(shifts, _) = node.kind else continue
    var windows = List<routings.Window>(), above = open_minutes([])
    for shift in shifts {
      for window in shift.windows { windows.push_unique(window) }
      so_far = open_minutes(windows)
      if so_far == above { headings.push("{shift.place}: {never_used}") }
      above = so_far
    }
  }

  headings
}

fn expect_verdict(
  routing: Routing,
  calendar: Calendar,
  faults: [Fault],
  long_waits: Int,
  verdict: Str,
) {
  failures = faults.count(fault => fault.is_failure()) + long_waits
  warnings = faults.count(fault => not fault.is_failure()) + unused_shifts(routing).size
  outcome = if failures == 0 {
    "PASS: no dead ends or loops without an exit"
  } else {
    "FAIL: {failures.with_noun("problem", "problems")}"
  }

  also = if warnings == 0 { "" } else { ", with {warnings.with_noun("warning", "warnings")}" }
  periods = period_starts(routing).size.with_noun("period", "periods")
  expect verdict.lines()[0]
    == "{outcome}{also}. Every minute of the week was checked, in {periods}."

  stranded = field(verdict, "A caller who presses nothing can be stranded:")
  expect (stranded.map(when => read_minutes(when)) else []) == stranded_minutes(routing, calendar)
}

// Expects the report to be the model's. Returns whether the routing should pass. Any long waits
// have been taken out of it, but still count.
pub fn expect_report(routing: Routing, output: Str, long_waits: Int = 0) -> Bool {
  calendar = routing.calendar()
  expected = faults_of(routing, calendar)
  var parts = output.split_text("\n\n").list()
  verdict = parts.pop() else panic("no verdict")
  expect parts.filter(part => part.ends_with(never_used)).map(part => copy part).sorted()
    == unused_shifts(routing).sorted()
  reported = parts
    .filter(part => not part.ends_with(never_used))
    .map(problem => read_problem(routing, calendar, problem))
  expect reported.size == expected.size and Map.of_pairs(reported) == expected

  // The problems are in the order of the files' lines.
  expect parts.map(problem => place_of(problem)).is_sorted()

  expect_verdict(routing, calendar, expected.keys(), long_waits, verdict)
  long_waits == 0 and expected.all((fault, _) => not fault.is_failure())
}

pub fn report_on(routing: Routing) -> Text {
  flow = parse.parse(routing.files)
  report.lines(flow, Checkup(flow)).join("\n")
}

test "the report agrees with the model, and its example calls work" (
  seed: u64,
  has_goodbyes: Bool,
) {
  routing = draw_routing(seed, has_goodbyes: has_goodbyes)
  should_pass = expect_report(routing, report_on(routing))
  expect Checkup(parse.parse(routing.files)).passes() == should_pass
}

// These seeds are tried however little time a run has, and they include the rare cases.
test "the drawn routings have every kind of outcome" {
  set_time_limit(120s)
  var seen = Set<(Text, Caller)>(), most_changes = 0, output = ""
  for seed in 0..1000 {
    routing = draw_routing(u64(seed))
    text = report_on(routing)
    _ = expect_report(routing, text)
    output.add(text)
    for fault, minutes in faults_of(routing, routing.calendar()) {
      if fault.caller is :long_silent | :long_pressing { continue }
      seen.add((copy fault.headline.cut(':').0, fault.caller))
      if fault.caller is :late_silent | :late_pressing {
        most_changes = max(most_changes, minutes.size)
      }
    }
  }

  // Apart from long calls, dead ends have four kinds of caller, loops with no exit five, and the
  // other loops two each.
  expect seen.size == 13 and most_changes > 7
  for word in [
    "PASS",
    "DEAD END",
    "NO EXIT",
    "SILENT LOOP",
    needs_key,
    never_used,
    "comes during",
    "no call gets",
  ] {
    expect output.contains(word)
  }
}

test "the report agrees with the model when many hours change close together" (
  seed: u64,
  has_goodbyes: Bool,
) {
  routing = draw_shift_change(seed, has_goodbyes: has_goodbyes)
  should_pass = expect_report(routing, report_on(routing))
  expect Checkup(parse.parse(routing.files)).passes() == should_pass
}

test "the drawn changes of shift have every kind of outcome that takes a long call" {
  set_time_limit(120s)
  var seen = Set<(Text, Caller)>(), most_waits = 0
  for seed in 0..1000 {
    routing = draw_shift_change(u64(seed))
    text = report_on(routing)
    for line in text.lines() { most_waits = max(most_waits, line.count("comes during")) }
    for fault, _ in faults_of(routing, routing.calendar()) {
      if fault.caller is :long_silent | :long_pressing {
        seen.add((copy fault.headline.cut(':').0, fault.caller))
      }
    }

    _ = expect_report(routing, text)
  }

  // Dead ends and loops with no exit have two kinds of caller, and the other loops one each.
  expect seen.size == 6 and most_waits >= 3
}

test "the drawn goodbyes strand each kind of silent caller, and only warn of those who press a key" {
  set_time_limit(120s)
  var stranded = Set<Caller>(), warned = Set<Caller>(), chosen = 0
  for seed in 0..300 {
    for routing in [
      draw_routing(u64(seed), has_goodbyes: true),
      draw_shift_change(u64(seed), has_goodbyes: true),
    ] {
      calendar = routing.calendar()
      if expect_report(routing, report_on(routing)) {
        reached = reachable(routing, calendar.at(540), [routing.start], true)
        if reached.any(n => routing.nodes[n].kind is :goodbye) { chosen += 1 }
      }

      for fault, _ in faults_of(routing, calendar) {
        if fault.headline == unchosen { stranded.add(fault.caller) }
        if fault.headline == cut_off { warned.add(fault.caller) }
      }
    }
  }

  expect stranded == Set<Caller>.of([:silent, :late_silent, :long_silent]) and chosen > 0
  expect warned == Set<Caller>.of([:pressing, :late_pressing, :long_pressing])
}
