// Compares the report with a slow model that tries every minute, and makes each example call.
// The model shares no code with the checker.
import random
import ./check
import ./report
import ./samples { flow_of }

// Piece n is on line n + 1, and calls start at piece 0. Each number is a piece to include.
type Piece =
  | say(Int)
  | hours(Window, Int, Int?)
  | menu(Int, Int?, Int?)  // where keys 1 and 2 lead, and silence
  | ring(Int?)
  | approved
  | unapproved

data Window { first_day: Int, day_count: Int, opens: Int, closes: Int }

const day_names: List<Text> = ["Mon", "Tue", "Wed", "Thu", "Fri", "Sat", "Sun"]

fn draw_routing(seed: u64) -> List<Piece> {
  var rng = random.new(seed), pieces = List<Piece>()
  count = 2 + rng.below(6)
  for _ in 0..count { pieces.push(draw_piece(edit rng, count + 1)) }
  pieces + [Piece.approved]
}

fn draw_piece(edit rng: random.Rng, count: Int) -> Piece {
  first = rng.below(count)
  second: Int? = match rng.below(8) {
    0 => none
    1..=3 => count - 1
    else => rng.below(count)
  }

  match rng.below(12) {
    0 => :say(first)
    1..=5 => :hours(draw_window(edit rng), first, second)
    6..=8 => :menu(first, if rng.below(2) == 0 { rng.below(count) } else { none }, second)
    9 | 10 => :ring(second)
    else => :unapproved
  }
}

// There are few times, so that hours often meet, overlap or miss by a minute.
fn draw_window(edit rng: random.Rng) -> Window {
  times = [0, 1, 540, 1020, 1021, 1439, 1440]
  opens = rng.below(6)
  closes = (opens + 1 + rng.below(6)) % 7
  Window {
    first_day: rng.below(7),
    day_count: 1 + rng.below(7),
    opens: times[opens],
    closes: times[closes],
  }
}

fn clock(time: Int) -> Text { "{(time / 60).zero_pad(2)}:{(time % 60).zero_pad(2)}" }

fn branch(label: Str, target: Int?) -> Text {
  if target is some(piece) { "{label} \{ include p{piece} }" } else { "" }
}

fn file_for(pieces: [Piece]) -> Text {
  var text = ""
  for n, piece in pieces {
    body = match piece {
      :say(next) => "say \"p{n}\" include p{next}"
      :hours(window, open, closed) => {
        days =
          "{day_names[window.first_day]}-{day_names[(window.first_day + window.day_count - 1) % 7]}"
        condition = "{days} {clock(window.opens)}-{clock(window.closes)}"
        "hours \{ {branch(condition, open)} {branch("otherwise", closed)} }"
      }
      :menu(one, two, silence) => "menu \"p{n}\" \{ {branch("press 1", one)} {branch("press 2", two)} {branch("silence", silence)} }"
      :ring(next) => "ring \"p{n}\" \{ {branch("unanswered", next)} }"
      :approved => `fallback "good"`
      :unapproved => `fallback "bad"`
    }

    text.add("piece p{n} \{ {body} }\n")
  }

  text + `start { include p0 } approve "good"`
}

// Runs a clock from each opening time until it shows the closing time.
fn open_minutes(window: Window) -> List<Bool> {
  var is_open = List.filled(10_080, false)
  for day in window.first_day..window.first_day + window.day_count {
    var minute = day * 1440 + window.opens
    loop {
      is_open[minute % 10_080] = true
      minute += 1
      if minute % 1440 == window.closes % 1440 { break }
    }
  }

  is_open
}

// For each minute of the week, which pieces' hours are open.
fn calendar_for(pieces: [Piece]) -> List<List<Bool>> {
  open = pieces.map(piece => if piece is :hours(window, _, _) {
    open_minutes(window)
  } else {
    List.filled(10_080, false)
  })

  List.filled_by(10_080, minute => open.map(minutes => minutes[minute]))
}

// Where a call goes from piece n if the caller waits, or none if it ends there.
fn waiting(pieces: [Piece], open: [Bool], n: Int) -> Int? {
  match pieces[n] {
    :say(next) => next
    :hours(_, during, otherwise) => if open[n] { during } else { otherwise }
    :menu(_, _, next) | :ring(next) => next
    :approved | :unapproved => none
  }
}

fn reachable(pieces: [Piece], open: [Bool], from: [Int], may_press: Bool) -> List<Int> {
  var found = copy from
  for _ in pieces {
    for n in copy found {
      if waiting(pieces, open, n) is some(next) { _ = found.push_unique(next) }
      if may_press and pieces[n] is :menu(one, two, _) {
        _ = found.push_unique(one)
        if two is some(next) { _ = found.push_unique(next) }
      }
    }
  }

  found
}

// The pieces that a call can be at, if it began a minute ago or begins now.
fn visited(pieces: [Piece], before: [Bool], open: [Bool], may_press: Bool) -> List<Int> {
  lingering = reachable(pieces, before, [0], may_press)
    .filter(n => pieces[n] is :say(_) | :menu(_, _, _) | :ring(_))
  reachable(pieces, open, lingering + [0], may_press)
}

// Adds each fault, as the report's word for it and a piece. A loop has one for each of its pieces.
fn add_faults(pieces: [Piece], before: [Bool], open: [Bool], edit faults: Set<(Text, Int)>) {
  for n, piece in pieces {
    is_visited = visited(pieces, before, open, true).has(n)
    next = waiting(pieces, open, n) else {
      if is_visited and piece is not :approved { faults.add(("DEAD END", n)) }
      continue
    }

    if not reachable(pieces, open, [next], false).has(n) { continue }
    if reachable(pieces, open, [n], true).all(other => waiting(pieces, open, other) is not none) {
      faults.add(("LOOP WITH NO EXIT", n))
      continue
    }

    holds_silent = visited(pieces, before, open, false).has(n)
    new_call_needs_key =
      reachable(pieces, open, [0], true).has(n) and not reachable(pieces, open, [0], false).has(n)
    if holds_silent { faults.add(("SILENT LOOP", n)) }
    if new_call_needs_key or (is_visited and not holds_silent) { faults.add(("WARNING", n)) }
  }
}

fn number(text: Str) -> Int { text.to_int() else panic("not a number") }

// The rest of the line that begins with this label.
fn field(problem: Str, label: Str) -> Str? {
  (try problem.lines().first_where(line => line.trim().starts_with(label))).trim()
    .trim_prefix(label)
    .trim()
}

// Makes the problem's example call, and expects it to get to the piece that the problem names.
fn make_example_call(pieces: [Piece], calendar: [List<Bool>], problem: Str, goal: Int) {
  example = field(problem, "Example: call on") else return
  var events = if field(problem, "Path:") is some(path) {
    path.split_text(" > ").list()
  } else {
    []
  }

  presses = events.filter_map(event => event.strip_prefix("press "))
  expect example.ends_with(
    " and press {if presses.is_empty() { "nothing" } else { presses.join(", ") }}"
  )

  day = day_names.find_where(name => example.starts_with(name)) else panic("no such day")
  var minute = day * 1440 + number(example[4..6]) * 60 + number(example[7..9]), n = 0
  for _ in 0..100 {
    if events.first() is some(event)
        and event.contains(" comes during ")
        and event.ends_with("\"p{n}\"") {
      minute = (minute + 1) % 10_080
      expect events.remove(0).starts_with(clock(minute % 1440))
    }

    if events.is_empty() and n == goal and problem.contains("Loop:") { return }
    var next = waiting(pieces, calendar[minute], n)
    if pieces[n] is :ring(_) { expect events.remove(0) == "no answer from \"p{n}\"" }
    if pieces[n] is :menu(one, two, _) {
      event = events.remove(0)
      if event == "press 1" {
        next = one
      } else if event == "press 2" {
        next = two
      } else {
        expect event == "silence"
      }
    }

    n = next else {
      expect events.is_empty() and n == goal
      return
    }
  }

  panic("the example call never got there")
}

test "the report agrees with the model, and its example calls work" (seed: u64) {
  pieces = draw_routing(seed)
  calendar = calendar_for(pieces)
  var situations = Set<(List<Bool>, List<Bool>)>(), expected = Set<(Text, Int)>()
  for minute, open in calendar { situations.add((calendar[(minute + 10_079) % 10_080], open)) }
  for (before, open) in situations { add_faults(pieces, before, open, edit expected) }

  flow = flow_of(file_for(pieces))
  checks = check.check(flow)
  expect check.passes(checks) == expected.all(((kind, _)) => kind == "WARNING")

  var reported = Set<(Text, Int)>()
  output = report.lines(flow, checks).join("\n")
  for problem in output.split_text("\n\n").filter(part => part.starts_with("a.flow:")) {
    [_, line, kind, ..] = problem.split(':').list() else panic("no headline")
    reported.add((kind.trim(), number(line) - 1))
    for title in (field(problem, "Loop:") else "").split_text(" > ") {
      if title.strip_prefix("include p") is some(piece) {
        reported.add((kind.trim(), number(piece)))
      }
    }

    make_example_call(pieces, calendar, problem, number(line) - 1)
  }

  expect reported == expected
}

test "the drawn routings have every kind of outcome" {
  var output = ""
  for seed in 0..300 {
    flow = flow_of(file_for(draw_routing(u64(seed))))
    output.add(report.lines(flow, check.check(flow)).join("\n"))
  }

  for word in [
    "PASS", "DEAD END", "NO EXIT", "SILENT LOOP", "WARNING", "comes during", "no call gets",
  ] {
    expect output.contains(word)
  }
}
