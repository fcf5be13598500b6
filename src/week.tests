import ./samples { at }

test "hours include their first minute, and not their closing time" {
  office = Span { day: :tue, opens: 9 * 60, closes: 17 * 60 }
  expect office.covers(at(:tue, 9)) and office.covers(at(:tue, 16, 59))
  expect not office.covers(at(:tue, 8, 59)) and not office.covers(at(:tue, 17))
  expect not office.covers(at(:wed, 12))
}

test "Sunday night runs into Monday morning" {
  night = Span { day: :sun, opens: 22 * 60, closes: 2 * 60 }
  expect night.covers(at(:sun, 23, 59)) and night.covers(at(:mon, 1, 59))
  expect not night.covers(at(:sun, 1)) and not night.covers(at(:mon, 2))
  expect divide([night]).map(period => period.first) == [0, at(:mon, 2), at(:sun, 22)]
}

test "midnight may be written as 24:00 or as 00:00" {
  evening = Span { day: :sun, opens: 18 * 60, closes: each(0, 1440) }
  expect evening.covers(at(:sun, 23, 59)) and not evening.covers(at(:mon, 0))
}

test "with no hours, the week is one period" {
  expect divide([]) == [Period { first: 0, last: at(:sun, 23, 59) }]
}

test "a gap of one minute is a period of its own" {
  periods = divide([
    Span { day: :wed, opens: 0, closes: 17 * 60 },
    Span { day: :wed, opens: 17 * 60 + 1, closes: 1440 },
  ])
  expect periods.has(Period { first: at(:wed, 17), last: at(:wed, 17) })
}
