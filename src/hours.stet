// Reads an hours condition, such as `mon-fri 09:00-17:00, sat, sun 22:00-02:00`.
import ./tokens { Mistake, Tokens }
import ./week { ClosingTime, Day, OpeningTime, Span }

pub fn read(edit input: Tokens) -> List<Span> {
  var spans = List<Span>()
  loop {
    days = read_days(edit input)
    place = input.place()
    (opens, closes) = input.word("times such as 09:00-17:00", parse_times)
    if opens == closes {
      fail Mistake {
        place,
        message: "these hours open and close at the same time. For a whole day, write 00:00-24:00",
      }
    }

    for day in days { spans.push(Span { day, opens, closes }) }
    if not input.eat(:comma) { return spans }
  }
}

fn read_days(edit input: Tokens) -> List<Day> {
  var days = List<Day>()
  loop {
    days.append(input.word("days such as mon, mon-fri or daily", parse_days))
    if not input.eat(:comma) { return days }
  }
}

// A range may pass the end of the week, as fri-mon does.
fn parse_days(word: Str) -> List<Day>? {
  name = word.lower_ascii()
  (from, to) = if name == "daily" { "mon-sun".cut('-') } else { name.cut('-') }
  first = Int(try Day.from_name(from))
  last = Int(try Day.from_name(to else from))
  List.filled_by((last - first).floor_mod(7) + 1, offset => Day.all[(first + offset) % 7])
}

fn parse_times(word: Str) -> (OpeningTime, ClosingTime)? {
  (from, to) = word.cut('-')
  (try OpeningTime.of(try parse_time(from)), try parse_time(try to))
}

// The hour needs both digits, so that 9:00-5:00 isn't taken to run until five the next morning.
fn parse_time(text: Str) -> ClosingTime? {
  (hour, some(minute)) = text.cut(':') else return none
  if hour.size != 2 or minute.size != 2 { return none }
  hours = try hour.to_u64()
  minutes = try minute.to_u64()
  if minutes > 59 { return none }
  ClosingTime.of(hours * 60 + minutes)
}
