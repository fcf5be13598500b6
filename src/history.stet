// Follows calls from each period into the next, for as long as a call can last.
import ./calls { can_be_at }
import ./flow { Flow, StepId }
import ./search { Age, Route, Search, is_walk, longest_call }
import ./week { Minute, Period, minutes_per_week }

part history_terms

// Where calls can be as a period begins.
type Stage { period: Period, search: Search }

// The latest stage is last, after those that a call in it may have been through.
pub type History { pub readonly may_press: Bool, stages: List<Stage> }

// A call that gets to some step as a period begins. It has waited at the origin of `route` since
// the last of its `earlier` legs, if it has any.
pub data Example { earlier: List<Leg>, route: Route }

// The hops that a call makes, `ago` minutes before then, up to a step at which it waits.
pub data Leg { ago: Age, route: Route }

// Follows the calls at the end of Sunday, so that the week's first period can come next.
pub fn History.new(flow: Flow, periods: [Period], may_press: Bool) -> History {
  proved require flow.is_divided_into(periods)
  claim result.may_press == may_press and result.is_ready_for(flow, 0)

  from = periods.find_last_where(period => period.first <= minutes_per_week - longest_call)
    else panic("the first period begins the week")
  search = Search(flow, periods[from].first, [[flow.start]], may_press)
  var history = History { may_press, stages: [Stage { period: periods[from], search }] }
  for period in periods[from + 1..] { history.advance(flow, period) }
  history
}

// Moves on to the period after the latest.
pub fn History.advance(edit self, flow: Flow, period: Period) {
  proved require @leads_up_to(flow, period.first) and flow.is_steady(period)
  claim @may_press == old @may_press and @is_at(flow, period)
  claim every age: Age {
    if (old self).is_exact(flow, age - (old self).latest().period.length()) { @is_exact(flow, age) }
  }

  search = Search(flow, period.first, @latest().origins_after(flow), @may_press)
  while @stages[1..].sum(stage => stage.period.length()) >= longest_call { _ = @stages.remove(0) }
  @stages.push(Stage { period, search })
}

fn History.latest(self) -> read Stage { @stages[@stages.size - 1] }

// For each age, the steps at which a call may be as the next period begins.
fn Stage.origins_after(self, flow: Flow) -> List<List<StepId>> {
  var origins = List.filled(longest_call + 1, List<StepId>())
  origins[0].push(flow.start)
  for step in 0..flow.steps.size {
    age = @search.age_at(step) else continue
    older = age + @time_spent(age)
    if flow.takes_time(step) and older <= longest_call { origins[older].push(step) }
  }

  origins
}

// The least time that a call spends in the period, if it has this age and is to go on into the
// next. A new call can be made in the period's last minute.
fn Stage.time_spent(self, age: Age) -> Int {
  if age == 0 { 1 } else { @period.length() }
}

// Whether a call that's no older than this can be at the step as the latest period begins.
pub fn History.reaches(self, step: StepId, age: Age) -> Bool { @latest().search.reaches(step, age) }

// Traces the youngest such call back to the start.
pub fn History.call_to(self, step: StepId) -> Example {
  route = @latest().search.route_to(step)
  var earlier = List<Leg>(), origin = route.origin, ago = 0, index = @stages.size - 1
  while @stages[index].search.age_at(origin) != 0 {
    index -= 1
    stage = @stages[index]
    age = stage.search.age_at(origin) else panic("a call came from there")
    ago += stage.time_spent(age)
    leg = Leg { ago, route: stage.search.route_to(origin) }
    origin = leg.route.origin

    // A call that stays at one step through a whole period has no leg in it.
    if age == 0 or not leg.route.hops.is_empty() { earlier.insert(0, leg) }
  }

  Example { earlier, route }
}

// How many minutes the call has lasted when it gets there.
pub fn Example.age(self) -> Age { @earlier.first()?.ago else 0 }
