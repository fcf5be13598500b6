// The week as the clock on the wall shows it, from Monday 00:00 to Sunday 23:59.

pub const minutes_per_day = 24 * 60
pub const minutes_per_week = 7 * minutes_per_day

pub type Day = mon | tue | wed | thu | fri | sat | sun

// Minutes since Monday 00:00.
pub type Minute = Int where 0 <= it < minutes_per_week

// Seconds since Monday 00:00:00. A wait can go on into the week after.
pub type Second = Int where 0 <= it < 2 * minutes_per_week * 60

pub fn minute_at(second: Second) -> Minute { second / 60 % minutes_per_week }

pub fn minutes_before(minute: Minute, count: Minute) -> Minute {
  claim (result + count) % 10_080 == minute

  if minute < count { minute + minutes_per_week - count } else { minute - count }
}

// Minutes since midnight. Hours may close at 24:00, but can't open then.
pub type OpeningTime = Int where 0 <= it < minutes_per_day
pub type ClosingTime = Int where 0 <= it <= minutes_per_day

// Hours that open on one day. If `closes` is the earlier time, they close on the next day.
pub data Span { day: Day, opens: OpeningTime, closes: ClosingTime } where opens != closes

// Whether someone with a calendar and a clock would say that the span is open.
pub spec fn is_open_by_the_clock(span: Span, minute: Minute) -> Bool {
  today = minute / 1440
  yesterday = if today == 0 { 6 } else { today - 1 }
  time = minute % 1440
  if span.opens < span.closes {
    return Int(span.day) == today and span.opens <= time < span.closes
  }

  (Int(span.day) == today and time >= span.opens)
    or (Int(span.day) == yesterday and time < span.closes)
}

fn Span.first_minute(self) -> Minute { Int(@day) * minutes_per_day + @opens }

fn Span.length(self) -> Int {
  if @opens < @closes { @closes - @opens } else { minutes_per_day - @opens + @closes }
}

fn Span.minute_after(self) -> Minute { (@first_minute() + @length()) % minutes_per_week }

pub fn Span.covers(self, minute: Minute) -> Bool {
  claim result == is_open_by_the_clock(self, minute)

  (minute - @first_minute()).floor_mod(minutes_per_week) < @length()
}

// The minutes from `first` to `last`, including both.
pub data Period { first: Minute, last: Minute } where first <= last

pub fn Period.has(self, minute: Minute) -> Bool { @first <= minute <= @last }

pub fn Period.length(self) -> Int { @last - @first + 1 }

// Whether the periods follow one another with no gap, from the week's first minute to its last.
pub spec fn fill_the_week(periods: [Period]) -> Bool {
  periods.size > 0
    and periods[0].first == 0
    and periods[periods.size - 1].last == minutes_per_week - 1
    and every i in 1..periods.size { periods[i - 1].last + 1 == periods[i].first }
}

pub proof fn leave_out_no_minute(periods: [Period], minute: Minute) {
  require fill_the_week(periods)
  claim any period in periods { period.has(minute) }
}

// Whether each period is over before the next begins.
pub spec fn are_in_order(periods: [Period]) -> Bool {
  every i in 1..periods.size { periods[i - 1].last < periods[i].first }
}

// Whether every span is open for all of these minutes, or for none of them.
pub spec fn is_steady(spans: [Span], first: Minute, last: Minute) -> Bool {
  every span in spans {
    every minute in first..=last {
      is_open_by_the_clock(span, minute) == is_open_by_the_clock(span, first)
    }
  }
}

proof fn changes_only_at_its_ends(span: Span, minute: Minute) {
  require minute > 0, minute != span.first_minute(), minute != span.minute_after()
  claim is_open_by_the_clock(span, minute) == is_open_by_the_clock(span, minute - 1)
}

// Divides the week wherever one of the spans opens or closes.
pub fn divide(spans: [Span]) -> List<Period> {
  // No minute is left out.
  claim every minute: Minute {
    any period in result { period.has(minute) }
  }

  // Nor is one in two periods.
  claim are_in_order(result) and fill_the_week(result)

  // No hours open or close within a period, so its first minute can stand for all of it.
  claim every period in result { is_steady(spans, period.first, period.last) }

  var is_change = List.filled(minutes_per_week, false)
  for span in spans {
    is_change[span.first_minute()] = true
    is_change[span.minute_after()] = true
  }

  var periods = List<Period>(), first: Minute = 0
  for minute in 1..minutes_per_week {
    invariant every period in periods { is_steady(spans, period.first, period.last) }

    prove every span in spans {
      is_change[minute]
        or is_open_by_the_clock(span, minute) == is_open_by_the_clock(span, minute - 1)
    } by {
      if not is_change[minute] { changes_only_at_its_ends(span, minute) }
    }

    if is_change[minute] {
      periods.push(Period { first, last: minute - 1 })
      first = minute
    }
  }

  periods.push(Period { first, last: minutes_per_week - 1 })
  periods
}
