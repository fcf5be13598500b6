fn spans_of(text: Str) -> List<Span> {
  var input = Tokens("a.flow", text)
  spans = read(edit input)
  input.pass(:end)
  spans
}

test "each list of days has its own times" {
  expect spans_of("Mon, wed-thu 09:00-17:30, sun 22:00-02:00") == [
    Span { day: :mon, opens: 540, closes: 1050 },
    Span { day: :wed, opens: 540, closes: 1050 },
    Span { day: :thu, opens: 540, closes: 1050 },
    Span { day: :sun, opens: 1320, closes: 120 },
  ]
}

test "a range of days may pass Sunday" {
  expect spans_of("sat-mon 00:00-24:00").map(span => span.day.name) == ["sat", "sun", "mon"]
  expect spans_of("tue-tue 00:00-24:00").map(span => span.day.name) == ["tue"]
  expect spans_of("daily 00:00-24:00").map(span => span.day) == Day.all
}

test "unclear times are refused" {
  times = each(
    "9:00-5:00",
    "09:00",
    "09:00-",
    "09:60-11:00",
    "24:00-02:00",
    "09:00-24:01",
    "+9:00-17:00",
    "09:00-17:00-18:00",
    "09:00-09:00",
    "00:00-00:00",
  )
  expect spans_of("mon {times}") fails Mistake { .. }
}

test "unclear days are refused" {
  days = each("", "mo", "mon-", "-fri", "mon-wed-fri", "mon,", "daily-fri")
  expect spans_of("{days} 09:00-17:00") fails Mistake { .. }
}
