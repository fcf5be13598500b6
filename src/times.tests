import random
import ./hours
import ./reading { read_minutes, read_moment }
import ./samples { at }
import ./tokens { Tokens }
import ./week

// Describes the periods in which an hours condition is open.
fn when_open(condition: Str) -> Text {
  var input = Tokens("a.flow", condition)
  spans = hours.read(edit input)
  describe(week.divide(spans).filter(period => spans.any(span => span.covers(period.first))))
}

test "days with the same hours are listed together" {
  expect when_open("mon-wed, fri 09:00-17:00, sat 10:00-24:00")
    == "Mon-Wed, Fri 09:00-17:00; Sat 10:00-24:00"
  expect when_open("daily 22:00-06:00") == "daily 22:00-06:00"
}

test "periods that touch are joined, even from Sunday to Monday" {
  expect when_open("daily 00:00-24:00") == "all week"
  expect when_open("sat-mon 00:00-24:00") == "Mon, Sat-Sun all day"
  expect when_open("sun 23:59-00:01") == "Sun 23:59-00:01"
  expect when_open("fri 17:00-24:00, sat-sun 00:00-24:00, mon 00:00-09:00")
    == "Fri 17:00 to Mon 09:00"
  expect when_open("tue 09:00-08:00, wed 08:00-09:00") == "Tue 09:00 to Wed 09:00"
}

expect moment(at(:sun, 23, 59)) == "Sun 23:59"

// Some of the periods of a week that's cut at a few times of day, and at some odd minutes.
fn draw_periods(seed: u64) -> List<Period> {
  var rng = random.new(seed), periods = List<Period>(), first: Minute = 0
  cut_rate = [0.05, 0.3, 0.9][rng.below(3)]
  keep_rate = [0.2, 0.5, 0.9][rng.below(3)]
  for last in 0..minutes_per_week {
    is_usual = last % 1440 is 0 | 539 | 1019 | 1438 | 1439
    if last < minutes_per_week - 1 and not rng.chance(if is_usual { cut_rate } else { 0.0002 }) {
      continue
    }

    if rng.chance(keep_rate) { periods.push(Period { first, last }) }
    first = (last + 1) % minutes_per_week
  }

  periods
}

test "the words for some periods give each of their minutes once, and no others" (seed: u64) {
  periods = draw_periods(seed)
  if periods.is_empty() { return }
  expect read_minutes(describe(periods))
    == periods.flat_map(each => List.filled_by(each.last - each.first + 1, n => each.first + n))
  expect read_minutes(describe_starts(periods)) == periods.map(each => Int(each.first))
}

test "every minute's day and time read back as that minute" {
  for minute in 0..minutes_per_week { expect read_moment(moment(minute)) == minute }
}
