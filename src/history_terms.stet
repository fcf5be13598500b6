// The terms in which the history's claims are stated, and the lemmas that they need.
part of history

// Whether the latest stage has just the steps that calls can be at, for each age up to `oldest`.
spec fn History.is_exact(self, flow: Flow, oldest: Int) -> Bool {
  @stages.size > 0 and @latest().is_exact(flow, @may_press, oldest)
}

spec fn Stage.is_exact(self, flow: Flow, may_press: Bool, oldest: Int) -> Bool {
  every age in 0..=max(oldest, 0) {
    every step in 0..flow.steps.size {
      @search.has(step, age) == can_be_at(flow, @period.first, may_press, age, step)
    }
  }
}

spec fn History.is_at(self, flow: Flow, period: Period) -> Bool {
  @is_linked(flow) and @latest().period == period
}

spec fn History.leads_up_to(self, flow: Flow, minute: Int) -> Bool {
  @is_linked(flow) and (@latest().period.last + 1) % minutes_per_week == minute % minutes_per_week
}

// Whether enough calls have been followed to move on to a period that begins at this minute.
pub spec fn History.is_ready_for(self, flow: Flow, minute: Int) -> Bool {
  @leads_up_to(flow, minute) and @is_exact(flow, longest_call - @latest().period.length())
}

pub spec fn History.has(self, step: StepId, age: Int) -> Bool {
  @stages.size > 0 and @latest().search.has(step, age)
}

pub spec fn History.youngest(self, step: StepId) -> Age? {
  if @stages.size > 0 { @latest().search.youngest(step) } else { none }
}

// Whether it has every call, whatever is pressed, as this period begins.
pub spec fn History.is_at_pressing(self, flow: Flow, period: Period) -> Bool {
  @may_press and @is_at(flow, period) and @is_exact(flow, longest_call)
}

// Whether each call that's traced back really gets to its step at this minute.
pub spec fn History.has_examples(self, flow: Flow, minute: Minute) -> Bool {
  @is_linked(flow) and @latest().period.first == minute
}

// Whether each stage's calls are new, or were at the same step in the stage before.
spec fn History.is_linked(self, flow: Flow) -> Bool {
  @stages.size > 0
    and (every stage in @stages { stage.is_true(flow, @may_press) })
    and every i in 1..@stages.size { @stages[i].follows(flow, @stages[i - 1]) }
}

spec fn Stage.is_true(self, flow: Flow, may_press: Bool) -> Bool {
  flow.is_steady(@period)
    and @search.has_true_hops(flow, @period.first, may_press)
    and every step in 0..flow.steps.size {
      if @search.begins_at(step, 0) { step == flow.start }
    }
}

spec fn Stage.follows(self, flow: Flow, before: Stage) -> Bool {
  (before.period.last + 1) % minutes_per_week == @period.first
    and every step in 0..flow.steps.size {
      every age in 1..=longest_call {
        if @search.begins_at(step, age) { before.carries_over(flow, step, age) }
      }
    }
}

// Whether the youngest call that waits at this step has this age as the next period begins.
spec fn Stage.carries_over(self, flow: Flow, step: StepId, older: Int) -> Bool {
  step < flow.steps.size
    and flow.takes_time(step)
    and @search.youngest(step) is some(age)
    and older == age + @time_spent(age)
}

// Whether the origins are the start, for new calls, and what's carried over from the first `count`
// steps.
spec fn Stage.hands_on(self, flow: Flow, origins: [List<StepId>], count: Int) -> Bool {
  origins.size == longest_call + 1
    and origins[0] == [flow.start]
    and every age in 1..=longest_call {
      every step: StepId {
        origins[age].has(step) == (step < count and @carries_over(flow, step, age))
      }
    }
}

proof fn next_is_exact(
  flow: Flow,
  may_press: Bool,
  before: Stage,
  origins: [List<StepId>],
  after: Stage,
  age: Age,
  step: StepId,
) {
  spec minute = after.period.first

  require flow.is_steady(before.period), (before.period.last + 1) % minutes_per_week == minute
  require before.is_exact(flow, may_press, age - before.period.length())
  require before.hands_on(flow, origins, flow.steps.size), step < flow.steps.size
  require after.search.is_complete(flow, minute, may_press),
    after.search.is_sound(flow, minute, may_press, origins)
  require every older in 0..origins.size {
    every origin in origins[older] { after.search.has(origin, older) }
  }

  claim after.search.has(step, age) == can_be_at(flow, minute, may_press, age, step)

  misses_no_step(after.search, flow, minute, may_press, age)
  if age > 0 {
    calls.calls_age_in_period(flow, before.period, before.period.last, may_press, age - 1)

    spec then = max(age - before.period.length(), 0)

    // A call that's on the line in the minute before was there as that period began.
    prove every origin in 0..flow.steps.size {
      can_be_at(flow, before.period.last, may_press, age - 1, origin)
        == before.search.has(origin, then)
    }

    // Those that can wait are carried over, and no others.
    prove every origin in 0..flow.steps.size {
      if flow.takes_time(origin) and before.search.has(origin, then) {
        after.search.has(origin, age)
      }
    } by {
      if before.search.youngest(origin) is some(youngest) {
        prove origins[youngest + before.time_spent(youngest)].has(origin)
      }
    }

    prove every older in 1..=age {
      every origin in origins[older] {
        origin < flow.steps.size and flow.takes_time(origin) and before.search.has(origin, then)
      }
    }
  }
}

// Whether the call to `step` has been traced back to the stage at `index`, `ago` minutes earlier.
spec fn History.has_traced(self, index: Int, ago: Int, example: Example, step: StepId) -> Bool {
  if not 0 <= index < @stages.size { return false }
  stage = @stages[index]
  origin = example.origin_of(0)
  age = stage.search.youngest(origin) else return false
  total = @latest().search.youngest(step) else return false
  stage.search.begins_at(origin, age)
    and 0 <= example.age() <= ago
    and ago + age == total
    and if age == 0 {
      example.age() == ago
    } else {
      (stage.period.first + ago) % minutes_per_week == @latest().period.first
    }
}

// Whether a caller can make this call, from the start, and is then at the step at `minute`. The
// clock only moves forward, and only during a message, a menu or a ring.
pub spec fn Example.leads_to(
  self,
  flow: Flow,
  minute: Minute,
  may_press: Bool,
  step: StepId,
) -> Bool {
  @origin_of(0) == flow.start and @goes_on_to(flow, minute, may_press, step)
}

// The same, from wherever its first leg begins.
spec fn Example.goes_on_to(
  self,
  flow: Flow,
  minute: Minute,
  may_press: Bool,
  step: StepId,
) -> Bool {
  is_walk(flow, minute, may_press, @route.origin, @route.hops, step)
    and every i in 0..@earlier.size { @has_true_leg(flow, minute, may_press, i) }
}

// Whether this leg gets to a step that takes time, at which the next one begins later.
pub spec fn Example.has_true_leg(
  self,
  flow: Flow,
  minute: Minute,
  may_press: Bool,
  i: Int,
) -> Bool {
  if not 0 <= i < @earlier.size { return false }
  leg = @earlier[i]
  end = @origin_of(i + 1)
  then = week.minutes_before(minute, leg.ago)
  is_walk(flow, then, may_press, leg.route.origin, leg.route.hops, end)
    and end < flow.steps.size
    and flow.takes_time(end)
    and leg.ago > (@earlier.get(i + 1)?.ago else 0)
}

// A new call goes the same way at any minute that's routed alike.
pub proof fn goes_alike(example: Example, flow: Flow, one: Minute, other: Minute, step: StepId) {
  require example.leads_to(flow, one, true, step), example.age() == 0, flow.routes_alike(other, one)
  claim example.leads_to(flow, other, true, step)
}
