// Puts parts of the week into words.
import ./week { Minute, Period, Second, minutes_per_day, minutes_per_week }

// Minutes in a row, which may run on from Sunday into Monday.
type Stretch { first: Minute, length: Int }

// The periods have to be in order, and not overlap. Gives text such as
// "Mon-Fri 09:00-17:00; Sat 22:00-02:00".
pub fn describe(periods: [Period]) -> Text {
  var days_by_hours = Map<Text, List<Int>>(), long_stretches = List<Text>()
  for stretch in join_neighbors(periods) {
    if stretch.length == minutes_per_week { return "all week" }
    first = stretch.first
    end = (first + stretch.length) % minutes_per_week
    if first % minutes_per_day == 0 and end % minutes_per_day == 0 {
      for offset in 0..stretch.length / minutes_per_day {
        days_by_hours.get_or_insert("all day", []).push((day_of(first) + offset) % 7)
      }
    } else if stretch.length < minutes_per_day {
      closes = if end % minutes_per_day == 0 { "24:00" } else { clock(end) }
      days_by_hours.get_or_insert("{clock(first)}-{closes}", []).push(day_of(first))
    } else {
      long_stretches.push("{moment(first)} to {moment(end)}")
    }
  }

  (with_days(days_by_hours) + long_stretches).join("; ")
}

// Gives text such as "Mon-Fri 17:00".
pub fn describe_starts(periods: [Period]) -> Text {
  var days_by_time = Map<Text, List<Int>>()
  for period in periods {
    days_by_time.get_or_insert(clock(period.first), []).push(day_of(period.first))
  }

  with_days(days_by_time).join("; ")
}

fn join_neighbors(periods: [Period]) -> List<Stretch> {
  var stretches = List<Stretch>()
  for period in periods {
    length = period.length()
    if edit stretches.last() is some(last) and last.first + last.length == period.first {
      last.length += length
    } else {
      stretches.push(Stretch { first: period.first, length })
    }
  }

  if stretches.size > 1
      and periods[0].first == 0
      and periods[periods.size - 1].last == minutes_per_week - 1 {
    monday = stretches.remove(0)
    stretches[stretches.size - 1].length += monday.length
  }

  stretches
}

fn with_days(days_by_time: Map<Text, List<Int>>) -> List<Text> {
  days_by_time.map((time, days) => "{describe_days(days.sorted())} {time}")
}

fn describe_days(days: [Int]) -> Text {
  if days.size == 7 { return "daily" }
  var runs = List<Text>()
  for first in days {
    if days.has(first - 1) { continue }
    var last = first
    while days.has(last + 1) { last += 1 }
    runs.push(if last == first { day_names[first] } else { "{day_names[first]}-{day_names[last]}" })
  }

  runs.join(", ")
}

// Gives text such as "Mon 09:00".
pub fn moment(minute: Minute) -> Text { "{day_names[day_of(minute)]} {clock(minute)}" }

// Gives text such as "Mon 09:00:30".
pub fn instant(second: Second) -> Text {
  "{moment(week.minute_at(second))}:{(second % 60).zero_pad(2)}"
}

const day_names: List<Text> = ["Mon", "Tue", "Wed", "Thu", "Fri", "Sat", "Sun"]

fn day_of(minute: Minute) -> Int { minute / minutes_per_day }

pub fn clock(minute: Minute) -> Text {
  "{(minute % minutes_per_day / 60).zero_pad(2)}:{(minute % 60).zero_pad(2)}"
}
