// The terms in which the claims about waits are stated, and the lemmas that they need.
part of waits

const seconds_per_week = minutes_per_week * 60

// What `check` guarantees. The rules module spells out what that means for callers.
pub spec fn is_right_timing(flow: Flow, passes_otherwise: Bool, timing: WaitCheck?) -> Bool {
  if flow.limit is not none { return timing is some(checked) and checked.is_full(flow) }
  if not passes_otherwise or not has_every_length(flow.steps) { return timing is none }
  checked = timing
    else return every second in 0..seconds_per_week { wait_at(flow, flow.start, second) <= 3600 }
  checked.limit == 3600
    and checked.is_true(flow)
    and checked.origins.size == 1
    and checked.origins[0].origin.key is none
    and checked.origins[0].survey.longest > 3600
}

// Whether it holds every wait to the flow's own limit.
pub spec fn WaitCheck.is_full(self, flow: Flow) -> Bool {
  flow.limit == @limit
    and are_all_origins(flow, @origins.map(each => each.origin))
    and @is_true(flow)
}

// Whether it says all that's so of the waits from its own origins.
pub spec fn WaitCheck.is_true(self, flow: Flow) -> Bool {
  every each in @origins {
    each.origin.is_real(flow) and each.is_right(flow, @limit, seconds_per_week)
  }
}

// Whether these are the start and each branch that a key takes, and nothing else.
spec fn are_all_origins(flow: Flow, origins: [Origin]) -> Bool {
  (every origin in origins { origin.is_real(flow) })
    and (any origin in origins { origin.key is none })
    and every menu in 0..flow.steps.size { has_keys_of(flow, menu, origins) }
}

spec fn has_keys_of(flow: Flow, menu: StepId, origins: [Origin]) -> Bool {
  menu < flow.steps.size and every button: Button {
    if flow.after_pressing(menu, button) is some(next) { has_branch(origins, menu, next) }
  }
}

spec fn has_branch(origins: [Origin], menu: StepId, next: StepId) -> Bool {
  any origin in origins { origin.key?.from == menu and origin.first == next }
}

pub spec fn Origin.is_real(self, flow: Flow) -> Bool {
  key = @key else return @first == flow.start
  key.from < flow.steps.size
    and key.button is some(button)
    and flow.after_pressing(key.from, button) == @first
}

// Whether a call of up to 60 minutes can be here in this second's minute.
pub spec fn Origin.is_open(self, flow: Flow, second: Int) -> Bool {
  opaque

  0 <= second < seconds_per_week and can_be_at(flow, second / 60, true, 60, @step())
}

spec fn Origin.is_too_long(self, flow: Flow, limit: Length, second: Int) -> Bool {
  @is_open(flow, second) and wait_at(flow, @first, second) > limit
}

// Whether it says all that's so of the waits that begin before the second `end`.
pub spec fn OriginCheck.is_right(self, flow: Flow, limit: Length, end: Int) -> Bool {
  @survey.has_longest(flow, @origin, end)
    and @survey.has_minutes(flow, @origin, limit, end)
    and (@survey.longest <= limit
      or (@approach is some(call) and call.leads_to(flow, @origin, @survey.second / 60)))
}

// Whether no wait is longer than the survey's, which is real, and no earlier one is as long.
pub spec fn Survey.has_longest(self, flow: Flow, origin: Origin, end: Int) -> Bool {
  (every second in 0..end {
    if origin.is_open(flow, second) {
      wait = wait_at(flow, origin.first, second)
      wait <= @longest and (second >= @second or wait < @longest)
    }
  })
    and if @longest == 0 {
      @second == 0
    } else {
      @second < end
        and origin.is_open(flow, @second)
        and wait_at(flow, origin.first, @second) == @longest
    }
}

// Whether it lists just the minutes in which a wait that's too long can begin.
spec fn Survey.has_minutes(self, flow: Flow, origin: Origin, limit: Length, end: Int) -> Bool {
  opaque

  (every second in 0..end {
    if origin.is_too_long(flow, limit, second) { lists(@too_long, second / 60) }
  })
    and (every period in @too_long { period.last * 60 < end })
    and every minute: Int {
      if lists(@too_long, minute) { origin.has_long_wait(flow, limit, minute) }
    }
}

spec fn lists(periods: [Period], minute: Int) -> Bool {
  any period in periods { period.first <= minute <= period.last }
}

spec fn Origin.has_long_wait(self, flow: Flow, limit: Length, minute: Int) -> Bool {
  any second: Int { second / 60 == minute and @is_too_long(flow, limit, second) }
}

// Whether the call gets to the origin, and can still be there at this minute, within its hour.
pub spec fn Approach.leads_to(self, flow: Flow, origin: Origin, minute: Int) -> Bool {
  @example.leads_to(flow, @minute, true, origin.step())
    and @minute <= minute
    and @example.age() + minute - @minute <= 60
    and (origin.key is not none or (@minute == minute and @example.age() == 0))
}

// A call whose age is `age` as the period begins is the youngest at the origin.
proof fn is_open_until_too_old(
  flow: Flow,
  origin: Origin,
  period: Period,
  history: History,
  age: Age?,
) {
  require flow.is_steady(period),
    history.is_at_pressing(flow, period),
    origin.step() < flow.steps.size
  require history.youngest(origin.step()) == age
  claim origin.step() != flow.start or age == 0

  claim every second in period.first * 60..period.last * 60 + 60 {
    origin.is_open(flow, second)
      == (age is some(minutes) and (minutes == 0 or minutes + second / 60 - period.first <= 60))
  } by {
    calls.calls_age_in_period(flow, period, second / 60, true, 60)
  }
}

// Seconds at which no wait can begin add nothing.
proof fn skips_closed(
  survey: Survey,
  flow: Flow,
  origin: Origin,
  limit: Length,
  end: Int,
  later: Int,
) {
  require survey.has_longest(flow, origin, end), survey.has_minutes(flow, origin, limit, end)
  require end <= later, every second in end..later { not origin.is_open(flow, second) }
  claim survey.has_longest(flow, origin, later) and survey.has_minutes(flow, origin, limit, later)
}

// Whether the minutes were added to the list, and nothing else changed.
spec fn is_joined(before: [Period], after: [Period], first: Int, last: Int) -> Bool {
  (every period in after { period.last <= last }) and every minute: Int {
    lists(after, minute) == (lists(before, minute) or first <= minute <= last)
  }
}

spec fn Survey.is_after(self, before: Survey, run: Run, limit: Length) -> Bool {
  @longest == max(before.longest, run.wait)
    and @second == (if run.wait > before.longest { run.first } else { before.second })
    and if run.wait <= limit {
      @too_long == before.too_long
    } else {
      (any period in before.too_long { period.last * 60 >= run.first })
        or is_joined(before.too_long, @too_long, run.first / 60, run.last / 60)
    }
}

proof fn run_is_counted(
  before: Survey,
  after: Survey,
  flow: Flow,
  origin: Origin,
  limit: Length,
  run: Run,
) {
  require before.has_longest(flow, origin, run.first),
    before.has_minutes(flow, origin, limit, run.first)
  require run.first <= run.last,
    run.is_exact(flow, origin.first),
    after.is_after(before, run, limit)
  require every second in run.first..=run.last { origin.is_open(flow, second) }
  claim after.has_longest(flow, origin, run.last + 1)
  claim after.has_minutes(flow, origin, limit, run.last + 1)

  if run.wait > limit {
    prove every minute in run.first / 60..=run.last / 60 {
      origin.has_long_wait(flow, limit, minute)
    } by {
      prove origin.is_too_long(flow, limit, max(minute * 60, run.first))
    }
  }
}
