// Works out how long a wait lasts from each step, for every second of a part of the week.
//
// A step's wait is its own length, plus the next step's wait from the second when it's over. So the
// timer goes backward in time. Seconds in a row that have the same wait are handled as one run.
import ./calls { can_be_at }
import ./flow { Flow, StepId, has_every_length }
import ./lengths
import ./loops
import ./week { Minute, Period, Second, minutes_per_week }

part timer_terms

// Stands for any wait that outlasts 60 minutes, or never ends.
pub const over_an_hour = lengths.longest + 1

// In seconds.
pub type Wait = Int where 0 <= it <= over_an_hour

// A wait that begins at any second from `first` to `last` lasts this long.
pub data Run { first: Second, last: Second, wait: Wait }

// Times the waits that begin in `minutes`. Each step's runs go from the latest to the earliest.
pub type Timer { pub readonly minutes: Period, runs: List<List<Run>> }

pub fn Timer.new(flow: Flow, periods: [Period], minutes: Period) -> Timer {
  proved require flow.is_divided_into(periods)
  claim result.minutes == minutes and result.is_true(flow)

  // A wait that's still going on at the horizon has lasted over an hour, if it began in `minutes`.
  // So it makes no difference what happens then.
  horizon = minutes.last + 61
  beyond = Run { first: horizon * 60, last: horizon * 60 + lengths.longest, wait: over_an_hour }
  var timer = Timer { minutes, runs: List.filled(flow.steps.size, [beyond]) }
  var end = horizon
  while end > minutes.first {
    invariant timer.minutes == minutes and timer.is_true(flow)

    minute = (end - 1) % minutes_per_week
    period = periods.first_where(period => period.has(minute)) else panic("they fill the week")
    start = max(end - 1 - (minute - period.first), minutes.first)
    timer.go_back(flow, Stretch { first: start * 60, last: end * 60 - 1, minute })
    end = start
  }

  timer
}

// Seconds in a row, in all of which calls are routed as they are at `minute`.
type Stretch { first: Second, last: Second, minute: Minute }

// Times each step through the stretch, which ends just before the runs so far.
fn Timer.go_back(edit self, flow: Flow, stretch: Stretch) {
  proved require @is_true(flow) and stretch.is_steady(flow)
  claim @is_true(flow) and @minutes == old @minutes

  nexts = List.filled_by(flow.steps.size, step => flow.after_waiting(step, stretch.minute))
  for step in loops.waiting_loops(flow, stretch.minute) {
    @time_loop(flow, stretch, nexts, loops.steps_from(flow, stretch.minute, step))
  }

  // Any other step is timed after the one that it leads to.
  var path = List<StepId>()
  for first in 0..flow.steps.size {
    var step: StepId = first
    while @earliest(step) > stretch.first {
      path.push(step)
      step = nexts[step] else break
    }

    while path.pop() is some(last) { @extend(flow, stretch, last, nexts[last]) }
  }
}

// Each round of a loop gets further back, by as long as the loop lasts.
fn Timer.time_loop(edit self, flow: Flow, stretch: Stretch, nexts: [StepId?], steps: [StepId]) {
  proved require @is_true(flow)
    and stretch.is_steady(flow)
    and are_nexts(nexts, flow, stretch.minute)
  proved require loops.is_closed(flow, stretch.minute, steps)
  claim @is_true(flow) and @minutes == old @minutes

  if steps.all(step => flow.seconds_at(step) == 0) {
    for step in steps {
      proof spinning_is_true(flow, @horizon(), stretch, steps, step)
      @add(step, Run { first: stretch.first, last: stretch.last, wait: over_an_hour })
    }

    return
  }

  while steps.any(step => @earliest(step) > stretch.first) {
    for step in reverse steps { @extend(flow, stretch, step, nexts[step]) }
  }
}

// Times the step as far back in the stretch as the next step's runs allow.
fn Timer.extend(edit self, flow: Flow, stretch: Stretch, step: StepId, after: StepId?) {
  proved require @is_true(flow) and stretch.is_steady(flow)
  proved require step < flow.steps.size and after == flow.after_waiting(step, stretch.minute)
  claim @is_true(flow) and @minutes == old @minutes

  next = after else return @add(step, Run { first: stretch.first, last: stretch.last, wait: 0 })

  length = flow.seconds_at(step)
  for index in @position(next, @earliest(step) - 1 + length)..@runs[next].size {
    later = @runs[next][index]
    first = max(later.first - length, stretch.first)
    last = min(later.last - length, min(@earliest(step) - 1, stretch.last))
    if first > last { return }
    run = Run { first, last, wait: min(length + later.wait, over_an_hour) }
    proof earlier_is_true(flow, @horizon(), stretch, step, next, later, run)
    @add(step, run)
  }
}

fn Timer.add(edit self, step: StepId, run: Run) {
  claim @minutes == old @minutes and every flow: Flow {
    if (old self).is_true(flow) and run.is_true(flow, @horizon(), step) { @is_true(flow) }
  }

  if edit @runs[step].last() is some(later)
      and later.wait == run.wait
      and later.first == run.last + 1 {
    later.first = run.first
  } else {
    @runs[step].push(run)
  }
}

// How far back the step has been timed.
fn Timer.earliest(self, step: StepId) -> Second { @runs[step][@runs[step].size - 1].first }

// How many of the step's runs are later than this second.
fn Timer.position(self, step: StepId, second: Int) -> Size {
  @runs[step].partition_point(run => run.first > second)
}

// The waits that begin at the step in these minutes, which have to be among the timer's. The
// earliest comes first.
pub fn Timer.runs_in(self, step: StepId, minutes: Period) -> List<Run> {
  proved require minutes.last <= @minutes.last
  claim fill(result, minutes)
  claim every flow: Flow {
    every run in result {
      if @is_true(flow) { run.is_exact(flow, step) }
    }
  } by {
    is_as_it_seems(flow, @horizon(), step, run)
  }

  var found = List<Run>(), second: Second = minutes.first * 60
  end = minutes.last * 60 + 59
  for run in reverse @runs[step][..@position(step, second) + 1] {
    invariant every flow: Flow {
      if @is_true(flow) {
        every each in found { each.is_true(flow, @horizon(), step) }
      }
    }

    if not run.first <= second <= run.last { break }
    found.push(Run { first: second, last: min(run.last, end), wait: run.wait })
    if run.last >= end { return found }
    second = run.last + 1
  }

  panic("each step is timed for every second")
}
