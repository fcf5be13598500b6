// Holds every wait to the limit, from the start and from each key that has a branch.
import ./flow { Button, Flow, StepId }
import ./history { Example, History }
import ./lengths { Length }
import ./search { Hop, longest_call }
import ./timer { Run, Timer, Wait }
import ./tokens { Spot }
import ./week { Minute, Period, Second, minutes_per_week }

// A `start` or a `press`, with the key that's pressed, and the step at which its waits begin.
pub data Origin { spot: Spot, key: Hop?, first: StepId }

// The waits from one origin. `second` is the earliest at which the longest begins, and `too_long`
// has the minutes in which one that's over the limit can begin.
pub data Survey { longest: Wait = 0, second: Second = 0, too_long: List<Period> = [] }

// A call that gets to an origin's menu, or to the start, at `minute`.
pub data Approach { example: Example, minute: Minute }

// `approach` leads to the longest wait, if that's too long.
pub data OriginCheck { origin: Origin, survey: Survey = Survey {}, approach: Approach? = none }

pub data WaitCheck { limit: Length, origins: List<OriginCheck> }

// A timer also looks at the hour after its own minutes, so it pays to have it cover a few periods.
const minutes_per_timer = 120

// Returns none if there's no limit.
pub fn check(flow: Flow) -> WaitCheck? {
  limit = try flow.limit
  periods = flow.periods()
  var checks = origins(flow).map(origin => OriginCheck { origin })
  var history = History(flow, periods, true), timer = timer_for(flow, periods, periods[0])
  for period in periods {
    history.advance(flow, period)
    if timer.minutes.last < period.last { timer = timer_for(flow, periods, period) }
    for edit each in checks { each.add_period(flow, limit, period, history, timer) }
  }

  WaitCheck { limit, origins: checks }
}

pub fn WaitCheck.longest(self) -> Wait { @origins.map(each => each.survey.longest).max() else 0 }

pub fn WaitCheck.too_long(self) -> List<OriginCheck> {
  @origins.filter(each => each.survey.longest > @limit)
}

pub fn passes(waits: WaitCheck?) -> Bool {
  checked = waits else return true
  checked.longest() <= checked.limit
}

fn timer_for(flow: Flow, periods: [Period], period: Period) -> Timer {
  last = min(max(period.last, period.first + minutes_per_timer - 1), minutes_per_week - 1)
  Timer(flow, periods, Period { first: period.first, last })
}

fn origins(flow: Flow) -> List<Origin> {
  var origins: List<Origin> = [Origin { spot: flow.start_spot, key: none, first: flow.start }]
  for from, step in flow.steps {
    :menu(_, choices, _) = step.action else continue
    for choice in choices {
      button = Button.all.first_where(button => choice.buttons.has(button)) else continue
      origins.push(Origin { spot: choice.spot, key: Hop { from, button }, first: choice.next })
    }
  }

  origins
}

// The step that a call has to be at for a wait to begin here.
fn Origin.step(self) -> StepId { @key?.from else @first }

fn OriginCheck.add_period(
  edit self,
  flow: Flow,
  limit: Length,
  period: Period,
  history: History,
  timer: Timer,
) {
  // New calls can get there throughout the period. Any others stay until they're too old.
  age = history.age_at(@origin.step()) else return
  last = if age == 0 { period.last } else { min(period.last, period.first + longest_call - age) }

  before = @survey.longest
  for run in timer.runs_in(@origin.first, Period { first: period.first, last }) {
    @survey.add_run(run, limit)
  }

  if @survey.longest > max(before, limit) {
    minute = if age == 0 { week.minute_at(@survey.second) } else { period.first }
    @approach = Approach { example: history.call_to(flow, @origin.step()), minute }
  }
}

// The run has to come after all those so far.
fn Survey.add_run(edit self, run: Run, limit: Length) {
  if run.wait > @longest {
    @longest = run.wait
    @second = run.first
  }

  if run.wait <= limit { return }
  minutes = Period { first: run.first / 60, last: run.last / 60 }
  if edit @too_long.last() is some(latest) and minutes.first <= latest.last + 1 {
    latest = Period { first: latest.first, last: minutes.last }
  } else {
    @too_long.push(minutes)
  }
}
