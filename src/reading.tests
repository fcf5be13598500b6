// Reads printed days and times back into minutes of the week, as a person would.
import ./routings { day_names }

fn number(text: Str) -> Int { text.to_int() else panic("not a number") }

fn read_day(name: Str) -> Int {
  day_names.find_where(day => day == name) else panic("not a day")
}

// Reads text such as "09:00".
pub fn read_time(text: Str) -> Int {
  expect text.size == 5 and text[2] == ':' and number(text[3..]) < 60
  time = number(text[..2]) * 60 + number(text[3..])
  expect time <= 1440
  time
}

// Reads text such as "Mon 09:00".
pub fn read_moment(text: Str) -> Int { read_day(text[..3]) * 1440 + read_time(text[4..]) }

// Reads text such as "Mon-Wed, Fri".
fn read_days(text: Str) -> List<Int> {
  var days = List<Int>()
  for run in text.replace("daily", "Mon-Sun").split_text(", ") {
    (first, last) = run.cut('-')
    for day in read_day(first)..=read_day(last else first) { days.push(day) }
  }

  days
}

// Reads text such as "Mon-Fri 09:00-17:00; Sun all day; Sat 23:00 to Mon 09:00". A time alone is
// one minute. The minutes are in order, and one that the text gives twice is there twice.
pub fn read_minutes(text: Str) -> List<Int> {
  var minutes = List<Int>()
  spelled_out = text.replace("all week", "daily all day").replace("all day", "00:00-24:00")
  for part in spelled_out.split_text("; ") {
    if part.cut_text(" to ") is (from, some(to)) {
      run_clock(edit minutes, read_moment(from), read_moment(to), 10_080)
      continue
    }

    (days, some(times)) = part.cut_last(' ') else panic("no times")
    (from, to) = times.cut('-')
    opens = read_time(from)
    closes = to.map(time => read_time(time)) else opens + 1
    for day in read_days(days) { run_clock(edit minutes, day * 1440 + opens, closes, 1440) }
  }

  minutes.sorted()
}

// Adds each minute from `first` on, until a clock that goes round in `cycle` minutes shows `end`.
fn run_clock(edit minutes: List<Int>, first: Int, end: Int, cycle: Int) {
  var minute = first
  loop {
    minutes.push(minute % 10_080)
    minute += 1
    if minute % cycle == end % cycle { return }
  }
}
