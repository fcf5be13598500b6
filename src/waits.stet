// Holds every wait to the limit, from the start and from each key that has a branch. With no limit,
// it may still hold the wait from the start to an hour.
import ./calls { can_be_at }
import ./flow { Button, Flow, StepId, has_every_length }
import ./history { Example, History, goes_alike }
import ./lengths { Length }
import ./search { Age, Hop, longest_call }
import ./timer { Run, Timer, Wait, over_an_hour, wait_at }
import ./tokens { Spot }
import ./week { Minute, Period, Second, minutes_per_week }

part waits_terms

// A `start` or a `press`, with the key that's pressed, and the step at which its waits begin.
pub data Origin { spot: Spot, key: Hop?, first: StepId }

// The waits from one origin. `second` is the earliest at which the longest begins, and `too_long`
// has the minutes in which one that's over the limit can begin.
pub data Survey { longest: Wait = 0, second: Second = 0, too_long: List<Period> = [] }

// A call that gets to an origin's menu, or to the start, at `minute`.
pub data Approach { example: Example, minute: Minute }

// `approach` leads to the longest wait, if that's too long.
pub data OriginCheck { origin: Origin, survey: Survey = Survey {}, approach: Approach? = none }

pub data WaitCheck { limit: Length, origins: List<OriginCheck> }

// A timer also looks at the hour after its own minutes, so it pays to have it cover a few periods.
const minutes_per_timer = 120

// Returns none if the report has nothing to say about waits.
pub fn check(flow: Flow, passes_otherwise: Bool) -> WaitCheck? {
  claim is_right_timing(flow, passes_otherwise, result)

  if flow.limit is some(limit) { return time_waits(flow, limit, origins(flow)) }
  if not passes_otherwise or not has_every_length(flow.steps) { return none }

  // Dead ends are looked for only in a call's first hour, so a silent call has to be over by then.
  checked = time_waits(flow, lengths.longest, [start_of(flow)])

  // A call can be made at any second, so none of them was left out.
  prove every second in 0..seconds_per_week { checked.origins[0].origin.is_open(flow, second) }

  if checked.too_long().is_empty() { none } else { checked }
}

fn time_waits(flow: Flow, limit: Length, all: [Origin]) -> WaitCheck {
  proved require every origin in all { origin.is_real(flow) }
  claim result.limit == limit and result.origins.map(each => each.origin) == all
  claim result.is_true(flow)

  periods = flow.periods()
  var checks = all.map(origin => OriginCheck { origin })
  var history = History(flow, periods, true), timer = timer_for(flow, periods, periods[0])
  for done, period in periods {
    spec start = if done == 0 { 0 } else { periods[done - 1].last + 1 }

    invariant history.may_press and history.is_ready_for(flow, start) and timer.is_true(flow)
    invariant checks.size == all.size and every i in 0..all.size {
      checks[i].origin == all[i] and checks[i].is_right(flow, limit, start * 60)
    }

    history.advance(flow, period)
    if timer.minutes.last < period.last { timer = timer_for(flow, periods, period) }
    for count, edit each in checks {
      invariant checks.size == all.size and every i in 0..all.size {
        checks[i].origin == all[i]
          and checks[i].is_right(
            flow,
            limit,
            if i < count { period.last * 60 + 60 } else { period.first * 60 },
          )
      }

      each.add_period(flow, limit, period, history, timer)
    }
  }

  WaitCheck { limit, origins: checks }
}

pub fn WaitCheck.longest(self) -> Wait { @origins.map(each => each.survey.longest).max() else 0 }

pub fn WaitCheck.too_long(self) -> List<OriginCheck> {
  @origins.filter(each => each.survey.longest > @limit)
}

pub fn passes(waits: WaitCheck?) -> Bool {
  checked = waits else return true
  checked.longest() <= checked.limit
}

// The messages, menus and rings of the longest wait. If that's over an hour, they stop once it's
// past the limit, or in a loop that takes no time.
pub fn OriginCheck.steps_heard(self, flow: Flow, limit: Length) -> List<StepId> {
  var steps = List<StepId>(), step = @origin.first, waited = 0, passed_at_once = Set<StepId>()
  while @survey.longest < over_an_hour or waited <= limit {
    next = flow.after_waiting(step, week.minute_at(@survey.second + waited)) else break
    if flow.takes_time(step) {
      steps.push(step)
      waited += flow.seconds_at(step)
      passed_at_once.clear()
    } else if not passed_at_once.add(step) {
      break
    }

    step = next
  }

  steps
}

fn timer_for(flow: Flow, periods: [Period], period: Period) -> Timer {
  proved require flow.is_divided_into(periods)
  claim result.is_true(flow) and result.minutes.last >= period.last

  last = min(max(period.last, period.first + minutes_per_timer - 1), minutes_per_week - 1)
  Timer(flow, periods, Period { first: period.first, last })
}

fn start_of(flow: Flow) -> Origin {
  Origin { spot: flow.start_spot, key: none, first: flow.start }
}

fn origins(flow: Flow) -> List<Origin> {
  claim are_all_origins(flow, result)

  var origins: List<Origin> = [start_of(flow)]
  for from, step in flow.steps {
    invariant every menu in 0..from { has_keys_of(flow, menu, origins) }

    :menu(_, choices, _) = step.action else continue
    for done, choice in choices {
      invariant origins.size > 0
        and origins[0].key is none
        and every origin in origins { origin.is_real(flow) }
      invariant every i in 0..done {
        every button: Button {
          if flow.after_pressing(from, button) == choices[i].next {
            has_branch(origins, from, choices[i].next)
          }
        }
      }

      button = Button.all.first_where(button => flow.after_pressing(from, button) == choice.next)
        else continue
      origins.push(Origin { spot: choice.spot, key: Hop { from, button }, first: choice.next })
    }
  }

  origins
}

// The step that a call has to be at for a wait to begin here.
pub fn Origin.step(self) -> StepId { @key?.from else @first }

fn OriginCheck.add_period(
  edit self,
  flow: Flow,
  limit: Length,
  period: Period,
  history: History,
  timer: Timer,
) {
  proved require flow.is_steady(period) and history.is_at_pressing(flow, period)
  proved require timer.is_true(flow) and period.last <= timer.minutes.last
  proved require @origin.is_real(flow) and @is_right(flow, limit, period.first * 60)
  claim @origin == old @origin and @is_right(flow, limit, period.last * 60 + 60)

  proof is_open_until_too_old(flow, @origin, period, history, history.youngest(@origin.step()))

  // New calls can get there throughout the period. Any others stay until they're too old.
  age = history.age_at(@origin.step()) else return

  last = if age == 0 { period.last } else { min(period.last, period.first + longest_call - age) }

  before = @survey.longest
  runs = timer.runs_in(@origin.first, Period { first: period.first, last })
  for done, run in runs {
    spec end = if done == 0 { period.first * 60 } else { runs[done - 1].last + 1 }

    invariant @survey.has_longest(flow, @origin, end)
      and @survey.has_minutes(flow, @origin, limit, end)
    invariant @survey.longest >= before
      and if @survey.longest == before {
        @survey.second == (old @survey).second
      } else {
        @survey.second >= period.first * 60
      }

    spec so_far = @survey
    @survey.add_run(run, limit)
    proof run_is_counted(so_far, @survey, flow, @origin, limit, run)
  }

  proof skips_closed(@survey, flow, @origin, limit, last * 60 + 60, period.last * 60 + 60)
  if @survey.longest > max(before, limit) {
    minute = if age == 0 { week.minute_at(@survey.second) } else { period.first }
    example = history.call_to(flow, @origin.step())
    proof if age == 0 {
      goes_alike(example, flow, period.first, minute, @origin.step())
    }

    @approach = Approach { example, minute }
  }
}

// The run has to come after all those so far.
fn Survey.add_run(edit self, run: Run, limit: Length) {
  claim @is_after(old self, run, limit)

  if run.wait > @longest {
    @longest = run.wait
    @second = run.first
  }

  if run.wait <= limit { return }
  minutes = Period { first: run.first / 60, last: run.last / 60 }
  if edit @too_long.last() is some(latest) and minutes.first <= latest.last + 1 {
    latest = Period { first: latest.first, last: minutes.last }
  } else {
    @too_long.push(minutes)
  }
}
