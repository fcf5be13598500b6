import ./hours
import ./samples { at }
import ./tokens { Tokens }
import ./week

// Describes the periods in which an hours condition is open.
fn when_open(condition: Str) -> Text {
  var input = Tokens("a.flow", condition)
  spans = hours.read(edit input)
  describe(week.divide(spans).filter(period => spans.any(span => span.covers(period.first))))
}

test "days with the same hours are listed together" {
  expect when_open("mon-wed, fri 09:00-17:00, sat 10:00-24:00")
    == "Mon-Wed, Fri 09:00-17:00; Sat 10:00-24:00"
  expect when_open("daily 22:00-06:00") == "daily 22:00-06:00"
}

test "periods that touch are joined, even from Sunday to Monday" {
  expect when_open("daily 00:00-24:00") == "all week"
  expect when_open("sat-mon 00:00-24:00") == "Mon, Sat-Sun all day"
  expect when_open("sun 23:59-00:01") == "Sun 23:59-00:01"
  expect when_open("fri 17:00-24:00, sat-sun 00:00-24:00, mon 00:00-09:00")
    == "Fri 17:00 to Mon 09:00"
  expect when_open("tue 09:00-08:00, wed 08:00-09:00") == "Tue 09:00 to Wed 09:00"
}

expect moment(at(:sun, 23, 59)) == "Sun 23:59"
