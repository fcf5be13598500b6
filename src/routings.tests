// Draws routings with every shape of step, and writes them out as files. What each step does is
// recorded as it's written, so tests can judge the checker without any of its code.
import random
import ./parse { Source }

// `pieces` has the first node of p0, p1 and so on.
pub data Routing {
  nodes: List<Node>,
  start: Int,
  start_place: Text,
  pieces: List<Int>,
  limit: Int?,
  files: List<Source>,
}

// Each step has a line to itself, which it shares only with its missing branch.
pub data Node { place: Text, title: Text, kind: Kind, seconds: Int = 0 }

// Apart from an include's, each number is a position in the nodes.
pub type Kind =
  | say(Int)
  | include(piece: Int)
  | hours(List<Shift>, otherwise: Int)
  | menu(List<Press>, silence: Int)
  | ring(Int)
  | approved
  | goodbye
  | stranded(reason: Text)

pub data Shift { place: Text, windows: List<Window>, next: Int }
pub data Press { place: Text, keys: List<Text>, next: Int }

// A day of 7 or more is in the week after.
pub data Window { days: List<Int>, opens: Int, closes: Int }

pub const day_names: List<Text> = ["Mon", "Tue", "Wed", "Thu", "Fri", "Sat", "Sun"]
const every_day: List<Int> = [0, 1, 2, 3, 4, 5, 6]
pub const all_keys: List<Text> = ["1", "2", "3", "4", "5", "6", "7", "8", "9", "0", "*", "#"]

pub fn clock(time: Int) -> Text { "{(time / 60).zero_pad(2)}:{(time % 60).zero_pad(2)}" }

// The first three are approved. The others differ from those only a little.
const fallbacks: List<Text> = ["Voicemail", "Crisis line", "Desk", "voicemail", "Crisis", "Desk "]

type Drawing {
  rng: random.Rng,
  piece_count: Int,
  slip_rate: F64,     // how often a branch is left out, or a call is ended badly
  include_rate: F64,  // how often a block ends by including a piece, and so may loop
  goodbye_rate: F64,  // how often a block ends with a goodbye
  conditions: List<(Text, List<Window>)> = [],
  files: List<List<Text>>,
  file: Int = 0,
  nodes: List<Node> = [],
  // in seconds, for steps to choose from. If it's empty, there's no limit.
  lengths: List<Int> = [],
}

pub fn draw_routing(seed: u64, is_timed: Bool = false, has_goodbyes: Bool = false) -> Routing {
  var drawing = Drawing(seed, is_timed, has_goodbyes)

  // Steps share a few conditions, so that some faults take a change of hours to get to.
  for _ in 0..drawing.rng.between(1, 5) {
    condition = drawing.condition()
    drawing.conditions.push(condition)
  }

  pieces = drawing.pieces()
  place = drawing.next_place()
  start = drawing.block("start", drawing.rng.between(1, 4))
  drawing.finish(start, place, pieces)
}

// Draws a routing that takes calls only up to a closing time, and whose other hours change in about
// the hour after that. So many of its faults take a long call to get to.
pub fn draw_shift_change(seed: u64, is_timed: Bool = false, has_goodbyes: Bool = false) -> Routing {
  var drawing = Drawing(seed, is_timed, has_goodbyes)
  closing = [1020, 1381, 1410, 1438, 1440][drawing.rng.below(5)]
  for _ in 0..drawing.rng.between(2, 6) {
    condition = drawing.shift_after(closing)
    drawing.conditions.push(condition)
  }

  pieces = drawing.pieces()
  place = drawing.next_place()
  start = drawing.start_until(closing)
  drawing.finish(start, place, pieces)
}

fn Drawing.new(seed: u64, is_timed: Bool, has_goodbyes: Bool) -> Drawing {
  var rng = random.new(seed)
  piece_count = rng.between(1, 6)
  slip_rate = [0.0, 0.02, 0.1, 0.3][rng.below(4)]
  include_rate = [0.2, 0.4, 0.7][rng.below(3)]
  files = List.filled(rng.between(1, 3), List<Text>())
  lengths = List.filled_by(if is_timed { 4 } else { 0 }, _ => draw_length(edit rng))
  goodbye_rate = if has_goodbyes { [0.05, 0.2, 0.4][rng.below(3)] } else { 0.0 }
  Drawing { rng, piece_count, slip_rate, include_rate, goodbye_rate, files, lengths }
}

// Many lengths are about a minute or an hour, or add up to one.
fn draw_length(edit rng: random.Rng) -> Int {
  if rng.chance(0.3) { return rng.between(1, 400) }
  [1, 7, 30, 59, 60, 61, 90, 120, 1200, 1800, 3540, 3599, 3600][rng.below(13)]
}

// Gives text such as "1m30s".
pub fn spell(seconds: Int) -> Text {
  parts = [(seconds / 60, "m"), (seconds % 60, "s")].filter(part => part.0 > 0)
  if parts.is_empty() { "0s" } else { parts.map(part => "{part.0}{part.1}").join("") }
}

// Returns the title of a message, a menu or a ring, and its length.
fn Drawing.timed(edit self, title: Str) -> (Text, Int) {
  if @lengths.is_empty() { return (title, 0) }
  seconds = @lengths[@rng.below(@lengths.size)]
  ("{title} {spell(seconds)}", seconds)
}

// Leaves a file chosen for the start.
fn Drawing.pieces(edit self) -> List<Int> {
  var pieces = List<Int>()
  for piece in 0..@piece_count {
    @file = @rng.below(@files.size)
    pieces.push(@block("piece p{piece}", @rng.between(1, 2)))
  }

  @file = @rng.below(@files.size)
  pieces
}

fn Drawing.start_until(edit self, closing: Int) -> Int {
  (text, window) = if @rng.chance(0.5) {
    ("daily", Window { days: every_day, opens: 540, closes: closing })
  } else {
    ("sun", Window { days: [6], opens: 540, closes: closing })
  }

  _ = @write("start \{")
  place = @write("hours \{")
  opens_at = @write("{text} 09:00-{clock(closing)} \{")
  (title, seconds) = @timed("say \"Hello\"")
  greeting = @write(title)
  rest = @steps(4)
  open = Shift {
    place: opens_at,
    windows: [window],
    next: @add(greeting, title, :say(rest), seconds),
  }

  _ = @write("} otherwise \{")
  closed = @one_line("fallback \"Voicemail\"", :approved)
  _ = @write("} } }")
  @add(place, "hours", :hours([open], closed))
}

// The times are often just within reach of a call that begins before `closing`, or just beyond it.
fn Drawing.shift_after(edit self, closing: Int) -> (Text, List<Window>) {
  var delays = [0, 1, 2, 5, 30, 58, 59, 60, 61]
  @rng.shuffle(edit delays)
  opens = if @rng.chance(0.5) { 540 } else { (closing + delays[0]) % 1440 }
  closes = (closing + delays[1]) % 1440
  ("daily {clock(opens)}-{clock(closes)}", [Window { days: every_day, opens, closes }])
}

fn Drawing.finish(edit self, start: Int, start_place: Str, take pieces: List<Int>) -> Routing {
  for name in fallbacks[..3] {
    @file = @rng.below(@files.size)
    _ = @write("approve \"{name}\"")
  }

  // Some waits last exactly as long as the limit.
  var limit: Int? = none
  if not @lengths.is_empty() {
    seconds = min(@lengths[..@rng.between(1, 4)].sum(), 3600)
    _ = @write("max-wait {seconds}s")
    limit = seconds
  }

  var files = List<Source>()
  for n, lines in @files { files.push(Source("f{n}.flow", lines.join("\n"))) }

  Routing { nodes: @nodes, start, start_place, pieces, limit, files }
}

// The limit is the last line of its file, so no other line moves.
pub fn Routing.without_limit(self) -> Routing {
  files = @files.map(file => Source(file.name, file.bytes.cut_bytes("max-wait").0))
  Routing { ..self, limit: none, files }
}

// Returns the line's place.
fn Drawing.write(edit self, line: Str) -> Text {
  @files[@file].push(line)
  "f{@file}.flow:{@files[@file].size}"
}

fn Drawing.next_place(self) -> Text { "f{@file}.flow:{@files[@file].size + 1}" }

fn Drawing.add(edit self, place: Str, title: Str, take kind: Kind, seconds: Int = 0) -> Int {
  @nodes.push(Node { place, title, kind, seconds })
  @nodes.size - 1
}

fn Drawing.slips(edit self) -> Bool { @rng.chance(@slip_rate) }

// `depth` is how many levels of branches the block may have.
fn Drawing.block(edit self, label: Str, depth: Int) -> Int {
  _ = @write("{label} \{")
  first = @steps(depth)
  _ = @write("}")
  first
}

fn Drawing.steps(edit self, depth: Int) -> Int {
  name = "{@file}-{@files[@file].size}"
  if @rng.chance(0.2) {
    (title, seconds) = @timed("say \"{name}\"")
    place = @write(title)
    next = @steps(depth)
    return @add(place, title, :say(next), seconds)
  }

  if depth == 0 { return @last_step() }
  match @rng.below(10) {
    0..=3 => @hours(depth - 1)
    4..=6 => @menu("menu \"{name}\"", depth - 1)
    7 => @ring("ring \"{name}\"", depth - 1)
    else => @last_step()
  }
}

fn Drawing.last_step(edit self) -> Int {
  if @slips() { return @bad_ending() }
  if @goodbye_rate > 0.0 and @rng.chance(@goodbye_rate) { return @one_line("goodbye", :goodbye) }
  if @rng.chance(@include_rate) {
    piece = @rng.below(@piece_count)
    return @one_line("include p{piece}", :include(piece))
  }

  name = fallbacks[@rng.below(3)]
  @one_line("fallback \"{name}\"", :approved)
}

fn Drawing.bad_ending(edit self) -> Int {
  name = fallbacks[@rng.between(3, 5)]
  match @rng.below(3) {
    0 => @one_line("hangup", :stranded("the line hangs up on the caller"))
    1 => @one_line("fallback \"{name}\"", :stranded("the fallback \"{name}\" isn't approved"))
    else => {
      closing_brace = @next_place()
      @add(closing_brace, "", :stranded("the block ends without sending the call anywhere"))
    }
  }
}

fn Drawing.one_line(edit self, title: Str, take kind: Kind) -> Int {
  place = @write(title)
  @add(place, title, kind)
}

// Most steps have a few branches, and some have a great many.
fn Drawing.branch_count(edit self) -> Int {
  if @rng.chance(0.1) { @rng.between(0, 12) } else { @rng.between(1, 3) }
}

fn Drawing.hours(edit self, depth: Int) -> Int {
  place = @write("hours \{")
  var shifts = List<Shift>()
  for _ in 0..@branch_count() {
    (text, windows) = copy @conditions[@rng.below(@conditions.size)]
    opens_at = @next_place()
    shifts.push(Shift { place: opens_at, windows, next: @block(text, @rng.between(0, depth)) })
  }

  missing = "these hours don't cover this time, and have no otherwise branch"
  otherwise = @last_branch(place, "otherwise", missing, depth)
  @add(place, "hours", :hours(shifts, otherwise))
}

fn Drawing.menu(edit self, name: Str, depth: Int) -> Int {
  (title, seconds) = @timed(name)
  place = @write("{title} \{")
  var presses = List<Press>(), unused = copy all_keys
  @rng.shuffle(edit unused)
  for _ in 0..@branch_count() {
    if unused.is_empty() { break }
    is_other = @rng.chance(0.1)
    count = if is_other { unused.size } else { [1, 1, 1, 1, 2, 4][@rng.below(6)] }
    taken = unused.split_off(max(unused.size - count, 0))
    keys = if is_other { all_keys.filter(key => taken.has(key)) } else { taken }
    label = if is_other { "other" } else { keys.join(", ") }
    pressed_at = @next_place()
    next = @block("press {label}", @rng.between(0, depth))
    presses.push(Press { place: pressed_at, keys, next })
  }

  silence = @last_branch(place, "silence", "this menu has no silence branch", depth)
  @add(place, title, :menu(presses, silence), seconds)
}

fn Drawing.ring(edit self, name: Str, depth: Int) -> Int {
  (title, seconds) = @timed(name)
  missing = "this ring has no unanswered branch"
  has_braces = not @slips()
  place = @write(if has_braces { "{title} \{" } else { title })
  unanswered = if has_braces {
    @last_branch(place, "unanswered", missing, depth)
  } else {
    @add(place, "", :stranded(missing))
  }

  @add(place, title, :ring(unanswered), seconds)
}

// Closes the step at `place`.
fn Drawing.last_branch(edit self, place: Str, label: Str, missing: Str, depth: Int) -> Int {
  first = if @slips() { @add(place, "", :stranded(missing)) } else { @block(label, depth) }
  _ = @write("}")
  first
}

fn Drawing.condition(edit self) -> (Text, List<Window>) {
  var texts = List<Text>(), windows = List<Window>()
  for _ in 0..[1, 1, 2, 4][@rng.below(4)] {
    var days = List<Int>()
    for _ in 0..[1, 1, 2, 3][@rng.below(4)] {
      first = @rng.below(7)
      last = first + [0, 0, 1, 2, 3, 4, 5, 6][@rng.below(8)]
      for day in first..=last { days.push(day) }
      texts.push(day_range(first, last))
    }

    opens = @time() % 1440
    var closes = @time()
    while closes == opens { closes = @time() }
    texts[texts.size - 1].add(" {clock(opens)}-{clock(closes)}")
    windows.push(Window { days, opens, closes })
  }

  (texts.join(", "), windows)
}

fn day_range(first: Int, last: Int) -> Text {
  if first == last { return day_names[first].lower_ascii() }
  if last - first == 6 and first < 3 { "daily" } else { "{day_names[first]}-{day_names[last % 7]}" }
}

// Most times are one of a few, so that hours often meet, overlap or miss by a minute.
fn Drawing.time(edit self) -> Int {
  if @rng.chance(0.1) { return @rng.between(0, 1440) }
  [0, 1, 540, 1020, 1021, 1439, 1440][@rng.below(7)]
}

// Runs a clock from each opening time until it shows the closing time.
pub fn open_minutes(windows: [Window]) -> List<Bool> {
  var is_open = List.filled(10_080, false)
  for window in windows {
    for day in window.days {
      var minute = day * 1440 + window.opens
      loop {
        is_open[minute % 10_080] = true
        minute += 1
        if minute % 1440 == window.closes % 1440 { break }
      }
    }
  }

  is_open
}

// For each node, where a call goes if the caller waits, or none if it ends there.
pub type Waits = List<Int?>

// Many minutes route calls alike, so each way is kept once, and each minute has its position.
pub data Calendar { ways: List<Waits>, way_at: List<Int> }

pub fn Calendar.at(self, minute: Int) -> read Waits { @ways[@way_at[minute.floor_mod(10_080)]] }

pub fn Routing.conditions(self) -> List<List<Window>> {
  var conditions = List<List<Window>>()
  for node in @nodes {
    :hours(shifts, _) = node.kind else continue
    for shift in shifts { conditions.push_unique(shift.windows) }
  }

  conditions
}

pub fn Routing.calendar(self) -> Calendar {
  conditions = @conditions()
  minutes = conditions.map(windows => open_minutes(windows))
  var seen = List<List<Bool>>(), ways = List<Waits>(), way_at = List<Int>()
  for minute in 0..10_080 {
    open = minutes.map(is_open => is_open[minute])
    if not seen.has(open) {
      seen.push(open)
      ways.push(@nodes.map(node => match node.kind {
        :say(next) | :menu(_, next) | :ring(next) => next
        :include(piece) => @pieces[piece]
        :hours(shifts, otherwise) => shifts.first_where(
          shift => conditions.find(shift.windows) is some(n) and open[n]
        )?.next else otherwise
        :approved | :goodbye | :stranded(_) => none
      }))
    }

    way_at.push(seen.find(open) else panic("it was just added"))
  }

  Calendar { ways, way_at }
}

// Where this key leads from a node, or none if it's ignored there.
pub fn Routing.pressing(self, node: Int, key: Str) -> Int? {
  :menu(presses, _) = @nodes[node].kind else return none
  presses.first_where(press => press.keys.has(key))?.next
}
