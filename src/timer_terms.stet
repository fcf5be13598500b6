// What it means for a wait to last so long, and the lemmas that the timer's claims need.
part of timer

// Whether a wait that's at this step, at this second, gets to the end of the call within so
// many seconds and moves. Nothing is pressed, nobody answers, and each step lasts its length.
spec fn ends_by(flow: Flow, step: StepId, second: Int, seconds: Int, moves: Int) -> Bool {
  decreases moves

  if step >= flow.steps.size or seconds < 0 { return false }
  next = flow.after_waiting(step, minute_of(second)) else return true
  length = flow.steps[step].length else 0
  moves > 0 and ends_by(flow, next, second + length, seconds - length, moves - 1)
}

spec fn minute_of(second: Int) -> Minute { second.floor_div(60).floor_mod(10_080) }

// Unlike an Int in code, this can be of any size.
spec data Moves { count: Int }

// Whether it does so in any number of moves.
pub spec fn ends_within(flow: Flow, step: StepId, second: Int, seconds: Int) -> Bool {
  opaque

  any moves: Moves { ends_by(flow, step, second, seconds, moves.count) }
}

// The same, if the call has to end at an approved fallback.
spec fn is_helped_by(flow: Flow, step: StepId, second: Int, seconds: Int, moves: Int) -> Bool {
  decreases moves

  if step >= flow.steps.size or seconds < 0 { return false }
  next = flow.after_waiting(step, minute_of(second)) else return flow.is_approved_fallback(step)
  length = flow.steps[step].length else 0
  moves > 0 and is_helped_by(flow, next, second + length, seconds - length, moves - 1)
}

pub spec fn is_helped_within(flow: Flow, step: StepId, second: Int, seconds: Int) -> Bool {
  any moves: Moves { is_helped_by(flow, step, second, seconds, moves.count) }
}

// How many seconds the wait lasts, or 3,601 if it doesn't end within an hour.
pub spec fn wait_at(flow: Flow, step: StepId, second: Int) -> Int {
  opaque

  claim 0 <= result <= 3601 and (result == 3601 or ends_within(flow, step, second, result))
  claim every seconds in 0..result { not ends_within(flow, step, second, seconds) }

  range_list(0, 3601).find_where(seconds => ends_within(flow, step, second, seconds)) else 3601
}

// Whether the wait lasts this long, as far as anyone can tell before the horizon.
spec fn seems_to_last(flow: Flow, horizon: Int, step: StepId, second: Int, wait: Int) -> Bool {
  every seconds in 0..=3600 {
    if second + seconds < horizon {
      ends_within(flow, step, second, seconds) == (wait <= seconds)
    }
  }
}

spec fn Run.is_true(self, flow: Flow, horizon: Int, step: StepId) -> Bool {
  every second in @first..=@last { seems_to_last(flow, horizon, step, second, @wait) }
}

spec fn Timer.horizon(self) -> Int { (@minutes.last + 61) * 60 }

pub spec fn Timer.is_true(self, flow: Flow) -> Bool {
  @runs.size == flow.steps.size and every step in 0..@runs.size {
    every run in @runs[step] { run.is_true(flow, @horizon(), step) }
  }
}

// Whether the runs follow one another with no gap, from the first of these minutes to the last.
pub spec fn fill(runs: [Run], minutes: Period) -> Bool {
  runs.size > 0
    and runs[0].first == minutes.first * 60
    and runs[runs.size - 1].last == minutes.last * 60 + 59
    and (every run in runs {
      minutes.first * 60 <= run.first <= run.last <= minutes.last * 60 + 59
    })
    and every i in 1..runs.size { runs[i - 1].last + 1 == runs[i].first }
}

pub spec fn Run.is_exact(self, flow: Flow, step: StepId) -> Bool {
  every second in @first..=@last { wait_at(flow, step, second) == @wait }
}

spec fn Stretch.is_steady(self, flow: Flow) -> Bool {
  every second in @first..=@last { flow.routes_alike(minute_of(second), @minute) }
}

spec fn are_nexts(nexts: [StepId?], flow: Flow, minute: Minute) -> Bool {
  nexts.size == flow.steps.size
    and every step in 0..nexts.size { nexts[step] == flow.after_waiting(step, minute) }
}

// A wait ends at once, or lasts for its first step and then goes on as a wait from the next.
proof fn takes_one_step(flow: Flow, step: StepId, second: Int, seconds: Int) {
  require step < flow.steps.size

  spec length = flow.seconds_at(step)
  claim ends_within(flow, step, second, seconds)
    == (seconds >= 0 and match flow.after_waiting(step, minute_of(second)) {
      none => true
      some(next) => ends_within(flow, next, second + length, seconds - length)
    })

  if flow.after_waiting(step, minute_of(second)) is some(next) {
    prove every moves: Moves {
      if ends_by(flow, step, second, seconds, moves.count) {
        ends_within(flow, next, second + length, seconds - length)
      }
    } by {
      ends_after(flow, next, second + length, seconds - length, Moves { count: moves.count - 1 })
    }

    prove every moves: Moves {
      if ends_by(flow, next, second + length, seconds - length, moves.count) {
        ends_within(flow, step, second, seconds)
      }
    } by {
      ends_after(flow, step, second, seconds, Moves { count: max(moves.count, 0) + 1 })
    }
  } else if seconds >= 0 {
    ends_after(flow, step, second, seconds, Moves { count: 0 })
  }
}

proof fn ends_after(flow: Flow, step: StepId, second: Int, seconds: Int, moves: Moves) {
  require ends_by(flow, step, second, seconds, moves.count)
  claim ends_within(flow, step, second, seconds)
}

// A wait that begins over an hour before the horizon is just as it seems.
proof fn is_as_it_seems(flow: Flow, horizon: Int, step: StepId, run: Run) {
  require run.last + 3600 < horizon, run.is_true(flow, horizon, step)
  claim run.is_exact(flow, step)
}

proof fn earlier_is_true(
  flow: Flow,
  horizon: Int,
  stretch: Stretch,
  step: StepId,
  next: StepId,
  later: Run,
  run: Run,
) {
  require step < flow.steps.size,
    stretch.is_steady(flow),
    flow.after_waiting(step, stretch.minute) == next

  spec length = flow.seconds_at(step)

  require later.is_true(flow, horizon, next), run.wait == min(length + later.wait, 3601)
  require stretch.first <= run.first, later.first <= run.first + length
  require run.last <= stretch.last, run.last + length <= later.last

  claim run.is_true(flow, horizon, step)

  prove every second in run.first..=run.last {
    every seconds in 0..=3600 {
      if second + seconds < horizon {
        ends_within(flow, step, second, seconds) == (run.wait <= seconds)
      }
    }
  } by {
    takes_one_step(flow, step, second, seconds)
  }
}

proof fn spinning_never_ends(
  flow: Flow,
  steps: [StepId],
  step: StepId,
  second: Int,
  seconds: Int,
  moves: Int,
) {
  decreases moves
  require loops.is_closed(flow, minute_of(second), steps), steps.has(step)
  require every member in steps { flow.seconds_at(member) == 0 }
  claim not ends_by(flow, step, second, seconds, moves)

  if moves > 0 and flow.after_waiting(step, minute_of(second)) is some(next) {
    spinning_never_ends(flow, steps, next, second, seconds, moves - 1)
  }
}

proof fn spinning_is_true(
  flow: Flow,
  horizon: Int,
  stretch: Stretch,
  steps: [StepId],
  step: StepId,
) {
  require stretch.is_steady(flow), loops.is_closed(flow, stretch.minute, steps), steps.has(step)
  require every member in steps { flow.seconds_at(member) == 0 }
  claim Run { first: stretch.first, last: stretch.last, wait: over_an_hour }.is_true(
    flow, horizon, step,
  )

  prove every second in stretch.first..=stretch.last {
    every seconds: Int, moves: Moves { not ends_by(flow, step, second, seconds, moves.count) }
  } by {
    spinning_never_ends(flow, steps, step, second, seconds, moves.count)
  }
}

// Whether a silent call of up to 60 minutes can end only at an approved fallback.
pub spec fn ends_only_well(flow: Flow) -> Bool {
  every minute: Minute, step: StepId {
    if step < flow.steps.size
        and flow.is_ending(step)
        and can_be_at(flow, minute, false, 60, step) {
      flow.is_approved_fallback(step)
    }
  }
}

// A wait of up to an hour from the start is such a call, even if it begins in a minute's last
// second.
pub proof fn first_wait_ends_well(flow: Flow, second: Int, seconds: Int) {
  require has_every_length(flow.steps), ends_only_well(flow)
  require second >= 0, seconds <= 3600, ends_within(flow, flow.start, second, seconds)
  claim is_helped_within(flow, flow.start, second, seconds)

  prove every moves: Moves {
    if ends_by(flow, flow.start, second, seconds, moves.count) {
      is_helped_by(flow, flow.start, second, seconds, moves.count)
    }
  } by {
    wait_ends_well(flow, flow.start, second, seconds, moves.count, 0)
  }
}

proof fn wait_ends_well(flow: Flow, step: StepId, second: Int, seconds: Int, moves: Int, age: Int) {
  decreases moves
  require has_every_length(flow.steps), ends_only_well(flow)
  require second >= 0, ends_by(flow, step, second, seconds, moves)
  require age >= 0, age * 60 + second % 60 + seconds < 61 * 60
  require can_be_at(flow, minute_of(second), false, age, step)
  claim is_helped_by(flow, step, second, seconds, moves)

  calls.older_calls_get_there(flow, minute_of(second), false, age, 60, step)
  if flow.after_waiting(step, minute_of(second)) is some(next) {
    spec length = flow.seconds_at(step)
    spec minutes = (second % 60 + length) / 60
    spec later = minute_of(second + length)
    if minutes > 0 {
      calls.stays(flow, minute_of(second), false, age, step, minutes)
    }

    calls.one_move(flow, later, false, step, none)
    calls.goes_on(flow, later, false, age + minutes, step, next)
    wait_ends_well(flow, next, second + length, seconds - length, moves - 1, age + minutes)
  }
}
