// Follows calls from each period into the next, for as long as a call can last.
import ./calls { can_be_at }
import ./flow { Flow, StepId }
import ./search { Age, Route, Search, is_walk, longest_call, misses_no_step }
import ./week { Minute, Period, minutes_per_week }

part history_terms

// Where calls can be as a period begins.
type Stage { period: Period, search: Search }

// The latest stage is last, after those that a call in it may have been through.
pub type History { pub readonly may_press: Bool, stages: List<Stage> }

// A call that gets to some step as a period begins. It has waited at the origin of `route` since
// the last of its `earlier` legs, if it has any.
pub data Example { earlier: List<Leg>, route: Route }

// The hops that a call makes, `ago` minutes before then, up to a step at which it waits.
pub data Leg { ago: Age, route: Route }

// Follows the calls at the end of Sunday, so that the week's first period can come next.
pub fn History.new(flow: Flow, periods: [Period], may_press: Bool) -> History {
  proved require flow.is_divided_into(periods)
  claim result.may_press == may_press and result.is_ready_for(flow, 0)

  from = periods.find_last_where(period => period.first <= minutes_per_week - longest_call)
    else panic("the first period begins the week")
  var history = History { may_press, stages: [Stage(flow, periods[from], may_press)] }
  for index in from + 1..periods.size {
    invariant history.may_press == may_press and history.is_at(flow, periods[index - 1])
    invariant history.is_exact(
      flow,
      min(periods[index - 1].first - periods[from].first, longest_call),
    )

    history.advance(flow, periods[index])
  }

  history
}

// Moves on to the period after the latest.
pub fn History.advance(edit self, flow: Flow, period: Period) {
  proved require @leads_up_to(flow, period.first) and flow.is_steady(period)
  claim @may_press == old @may_press and @is_at(flow, period)
  claim every age: Age {
    if (old self).is_exact(flow, age - (old self).latest().period.length()) { @is_exact(flow, age) }
  }

  stage = @latest().next(flow, period, @may_press)

  // The oldest stage is dropped once no call that began in it can still be on the line.
  while @stages[1..].sum(kept => kept.period.length()) >= longest_call { _ = @stages.remove(0) }
  @stages.push(stage)
}

fn History.latest(self) -> read Stage { @stages[@stages.size - 1] }

// A stage that has only new calls.
fn Stage.new(flow: Flow, period: Period, may_press: Bool) -> Stage {
  proved require flow.is_steady(period)
  claim result.period == period
    and result.is_true(flow, may_press)
    and result.is_exact(flow, may_press, 0)

  search = Search(flow, period.first, [[flow.start]], may_press)
  proof misses_no_step(search, flow, period.first, may_press, 0)
  Stage { period, search }
}

fn Stage.next(self, flow: Flow, period: Period, may_press: Bool) -> Stage {
  proved require @is_true(flow, may_press)
    and flow.is_steady(period)
    and (@period.last + 1) % minutes_per_week == period.first
  claim result.period == period and result.is_true(flow, may_press) and result.follows(flow, self)
  claim every oldest: Age {
    if @is_exact(flow, may_press, oldest - @period.length()) {
      result.is_exact(flow, may_press, oldest)
    }
  }

  origins = @origins_after(flow)
  next = Stage { period, search: Search(flow, period.first, origins, may_press) }
  prove every oldest: Age, age: Age, step: StepId {
    if @is_exact(flow, may_press, oldest - @period.length())
        and age <= oldest
        and step < flow.steps.size {
      next.search.has(step, age) == can_be_at(flow, period.first, may_press, age, step)
    }
  } by {
    next_is_exact(flow, may_press, self, origins, next, age, step)
  }

  next
}

// For each age, the steps at which a call may be as the next period begins.
fn Stage.origins_after(self, flow: Flow) -> List<List<StepId>> {
  claim @hands_on(flow, result, flow.steps.size)

  var origins = List.filled(longest_call + 1, List<StepId>())
  origins[0].push(flow.start)
  for step in 0..flow.steps.size {
    // The calls at the steps so far have been carried over.
    invariant @hands_on(flow, origins, step)

    age = @search.age_at(step) else continue
    older = age + @time_spent(age)
    if flow.takes_time(step) and older <= longest_call { origins[older].push(step) }
  }

  origins
}

// The least time that a call spends in the period, if it has this age and is to go on into the
// next. A new call can be made in the period's last minute.
fn Stage.time_spent(self, age: Age) -> Int {
  if age == 0 { 1 } else { @period.length() }
}

// Whether a call that's no older than this can be at the step as the latest period begins.
pub fn History.reaches(self, step: StepId, age: Age) -> Bool { @latest().search.reaches(step, age) }

// The age of the youngest call that can be at the step then, or none if no call can.
pub fn History.age_at(self, step: StepId) -> Age? { @latest().search.age_at(step) }

// Traces the youngest such call back to the start.
pub fn History.call_to(self, flow: Flow, step: StepId) -> Example {
  proved require @is_linked(flow)
  claim result.leads_to(flow, @latest().period.first, @may_press, step)
  claim @latest().search.youngest(step) == result.age()

  var example = Example { earlier: [], route: @latest().search.route_to(step) }
  var index = @stages.size - 1, ago = 0
  loop {
    invariant 0 <= index < @stages.size
      and example.goes_on_to(flow, @latest().period.first, @may_press, step)
    invariant @has_traced(index, ago, example, step)

    origin = example.origin_of(0)
    if @stages[index].search.age_at(origin) == 0 { return example }
    index -= 1
    stage = @stages[index]
    age = stage.search.age_at(origin) else panic("a call came from there")
    ago += stage.time_spent(age)
    route = stage.search.route_to(origin)

    // A call that stays at one step through a whole period has no leg in it.
    if age == 0 or not route.hops.is_empty() { example.earlier.insert(0, Leg { ago, route }) }
  }
}

// How many minutes the call has lasted when it gets there.
pub fn Example.age(self) -> Age { @earlier.first()?.ago else 0 }

// The step at which a leg begins. The route comes after the earlier legs.
pub fn Example.origin_of(self, leg: Int) -> StepId {
  @earlier.get(leg)?.route.origin else @route.origin
}
