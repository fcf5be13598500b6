// What it means for a call to get from one step to another. None of this runs.
import ./flow { Button, Flow, StepId }
import ./week { Minute, Period }

// Unlike a list in code, this can be of any length.
pub spec data Call { moves: List<Button?> }

// Whether some moves take a call from one step to the other. Unless the caller may press keys, all
// of them are waits.
pub spec fn leads_to(
  flow: Flow,
  minute: Minute,
  may_press: Bool,
  from: StepId,
  to: StepId,
) -> Bool {
  opaque

  any call: Call {
    is_allowed(may_press, call.moves) and flow.after_moves(from, minute, call.moves) == to
  }
}

pub spec fn is_allowed(may_press: Bool, moves: [Button?]) -> Bool {
  may_press or every move in moves { move is none }
}

// Whether a call that began at most `age` minutes ago can be at the step when the clock shows
// `minute`. It's either new, or was in a message, a menu or a ring in the minute before.
pub spec fn can_be_at(flow: Flow, minute: Minute, may_press: Bool, age: Int, step: StepId) -> Bool {
  decreases age

  leads_to(flow, minute, may_press, flow.start, step)
    or (age > 0 and any origin in 0..flow.steps.size {
      flow.takes_time(origin)
        and can_be_at(flow, week.minutes_before(minute, 1), may_press, age - 1, origin)
        and leads_to(flow, minute, may_press, origin, step)
    })
}

proof fn leads_by(flow: Flow, minute: Minute, may_press: Bool, from: StepId, call: Call) {
  require is_allowed(may_press, call.moves)
  claim leads_to(flow, minute, may_press, from, flow.after_moves(from, minute, call.moves))
}

pub proof fn leads_to_itself(flow: Flow, minute: Minute, may_press: Bool, step: StepId) {
  claim leads_to(flow, minute, may_press, step, step)
}

pub proof fn one_move(flow: Flow, minute: Minute, may_press: Bool, step: StepId, move: Button?) {
  require may_press or move is none
  claim leads_to(flow, minute, may_press, step, flow.after_move(step, minute, move))

  leads_by(flow, minute, may_press, step, Call { moves: [move] })
}

pub proof fn moves_add_up(
  flow: Flow,
  minute: Minute,
  from: StepId,
  earlier: [Button?],
  later: [Button?],
) {
  claim flow.after_moves(from, minute, earlier + later)
    == flow.after_moves(flow.after_moves(from, minute, earlier), minute, later)
}

pub proof fn leads_on(
  flow: Flow,
  minute: Minute,
  may_press: Bool,
  from: StepId,
  via: StepId,
  to: StepId,
) {
  require leads_to(flow, minute, may_press, from, via), leads_to(flow, minute, may_press, via, to)
  claim leads_to(flow, minute, may_press, from, to)

  prove every first: Call, second: Call {
    if is_allowed(may_press, first.moves)
        and is_allowed(may_press, second.moves)
        and flow.after_moves(from, minute, first.moves) == via
        and flow.after_moves(via, minute, second.moves) == to {
      leads_to(flow, minute, may_press, from, to)
    }
  } by {
    moves_add_up(flow, minute, from, first.moves, second.moves)
  }
}

// Whatever leads to a step also leads to where one more move takes the call.
pub proof fn leads_further(
  flow: Flow,
  minute: Minute,
  may_press: Bool,
  via: StepId,
  move: Button?,
) {
  require may_press or move is none
  claim every from: StepId {
    if leads_to(flow, minute, may_press, from, via) {
      leads_to(flow, minute, may_press, from, flow.after_move(via, minute, move))
    }
  } by {
    one_move(flow, minute, may_press, via, move)
    leads_on(flow, minute, may_press, from, via, flow.after_move(via, minute, move))
  }
}

pub proof fn moves_go_alike(
  flow: Flow,
  one: Minute,
  other: Minute,
  from: StepId,
  moves: [Button?],
) {
  require flow.routes_alike(one, other)
  claim flow.after_moves(from, one, moves) == flow.after_moves(from, other, moves)
}

pub proof fn lead_alike(flow: Flow, one: Minute, other: Minute) {
  require flow.routes_alike(one, other)
  claim every may_press: Bool, from: StepId, to: StepId {
    leads_to(flow, one, may_press, from, to) == leads_to(flow, other, may_press, from, to)
  }

  prove every from: StepId, call: Call {
    flow.after_moves(from, one, call.moves) == flow.after_moves(from, other, call.moves)
  } by {
    moves_go_alike(flow, one, other, from, call.moves)
  }
}

// If waiting gets a new call to an ending at all, it does in no more moves than there are steps.
pub proof fn silence_ends_soon(flow: Flow, minute: Minute, end: StepId) {
  require end < flow.steps.size, flow.is_ending(end), leads_to(flow, minute, false, flow.start, end)
  claim flow.after_silence(minute, flow.steps.size) == end

  prove every call: Call {
    if is_allowed(false, call.moves) and flow.after_moves(flow.start, minute, call.moves) == end {
      flow.after_silence(minute, flow.steps.size) == end
    }
  } by {
    waits_are_silence(flow, minute, call.moves)
    ends_soon(flow, minute, call.moves.size)
  }
}

proof fn waits_are_silence(flow: Flow, minute: Minute, moves: [Button?]) {
  require is_allowed(false, moves)
  claim flow.after_moves(flow.start, minute, moves) == flow.after_silence(minute, moves.size)

  if moves.size > 0 { waits_are_silence(flow, minute, moves[..moves.size - 1]) }
}

proof fn ends_soon(flow: Flow, minute: Minute, count: Int) {
  decreases count
  require count >= 0, flow.is_ending(flow.after_silence(minute, count))
  claim flow.after_silence(minute, flow.steps.size) == flow.after_silence(minute, count)

  spec size = flow.steps.size
  if count <= size {
    stays_ended(flow, minute, count, size - count)
  } else {
    // A longer call is at some step twice, and would end the same way without the moves between.
    repeats_a_step(flow, minute)
    prove every second in 0..=size {
      every first in 0..second {
        if flow.after_silence(minute, first) == flow.after_silence(minute, second) {
          flow.after_silence(minute, size) == flow.after_silence(minute, count)
        }
      }
    } by {
      goes_on_alike(flow, minute, first, second, count - second)
      ends_soon(flow, minute, first + count - second)
    }
  }
}

proof fn repeats_a_step(flow: Flow, minute: Minute) {
  claim any second in 0..=flow.steps.size {
    any first in 0..second {
      flow.after_silence(minute, first) == flow.after_silence(minute, second)
    }
  }

  spec counts = range_list(0, flow.steps.size + 1)
  if counts.all_distinct(count => Int(flow.after_silence(minute, count))) {
    pigeonhole_in_range(counts, count => Int(flow.after_silence(minute, count)), 0, flow.steps.size)
  }
}

proof fn stays_ended(flow: Flow, minute: Minute, count: Int, more: Int) {
  require count >= 0, more >= 0, flow.is_ending(flow.after_silence(minute, count))
  claim flow.after_silence(minute, count + more) == flow.after_silence(minute, count)
}

proof fn goes_on_alike(flow: Flow, minute: Minute, one: Int, other: Int, more: Int) {
  require one >= 0, other >= 0, more >= 0
  require flow.after_silence(minute, one) == flow.after_silence(minute, other)
  claim flow.after_silence(minute, one + more) == flow.after_silence(minute, other + more)
}

// What can happen in a call: a move, or the clock going on by a minute.
pub type Event = move(Button?) | tick

// A call that has lasted for `age` minutes, and is at this step when the clock shows `minute`.
pub spec data Progress { step: StepId, minute: Minute, age: Int }

// Where these events take a call. Time passes only during a message, a menu or a ring.
pub spec fn after_events(flow: Flow, began: Minute, events: [Event]) -> Progress {
  claim result.step < flow.steps.size and result.age >= 0

  event = events.last() else return Progress { step: flow.start, minute: began, age: 0 }
  call = after_events(flow, began, events[..events.size - 1])
  match event {
    :move(move) => Progress { ..call, step: flow.after_move(call.step, call.minute, move) }
    :tick if flow.takes_time(call.step) => Progress {
      ..call,
      minute: (call.minute + 1) % 10_080,
      age: call.age + 1,
    }
    :tick => call
  }
}

// Whether the caller has met an unanswered ring or a menu's silence, and no key has taken a branch
// since.
pub spec fn went_unanswered(flow: Flow, began: Minute, events: [Event]) -> Bool {
  event = events.last() else return false
  earlier = events[..events.size - 1]
  step = after_events(flow, began, earlier).step
  match event {
    :move(none) if flow.steps[step].action is :ring(_, _) | :menu(_, _, _) => true
    :move(some(button)) if flow.after_pressing(step, button) is not none => false
    else => went_unanswered(flow, began, earlier)
  }
}

// All that happens in a call so far. Unlike a list in code, this can be of any length.
pub spec data Story { began: Minute, events: List<Event> }

// Whether a call that began at most `age` minutes ago can be at the step when the clock shows
// `minute`, with an unanswered ring or a silence since its last key.
pub spec fn can_be_unanswered_at(flow: Flow, minute: Minute, age: Int, step: StepId) -> Bool {
  opaque

  any story: Story {
    story.gets_to(flow, minute, age, step) and went_unanswered(flow, story.began, story.events)
  }
}

pub spec fn Story.gets_to(self, flow: Flow, minute: Minute, age: Int, step: StepId) -> Bool {
  call = after_events(flow, @began, @events)
  call.step == step and call.minute == minute and call.age <= age
}

// `can_be_at` leaves out no call.
pub proof fn events_are_followed(
  flow: Flow,
  began: Minute,
  may_press: Bool,
  events: [Event],
  age: Int,
) {
  require may_press or every event in events { event is not :move(some(_)) }

  spec call = after_events(flow, began, events)
  claim if call.age <= age { can_be_at(flow, call.minute, may_press, age, call.step) }

  if events.last() is some(event) {
    spec before = after_events(flow, began, events[..events.size - 1])
    events_are_followed(flow, began, may_press, events[..events.size - 1], age)
    events_are_followed(flow, began, may_press, events[..events.size - 1], age - 1)
    match event {
      :move(move) => {
        one_move(flow, before.minute, may_press, before.step, move)
        if before.age <= age {
          goes_on(flow, before.minute, may_press, age, before.step, call.step)
        }
      }
      :tick => leads_to_itself(flow, call.minute, may_press, call.step)
    }
  }
}

// Nor does it make one up.
pub proof fn has_a_story(flow: Flow, minute: Minute, age: Int, step: StepId) {
  decreases age
  require age >= 0, can_be_at(flow, minute, true, age, step)
  claim any story: Story { story.gets_to(flow, minute, age, step) }

  spec before = week.minutes_before(minute, 1)
  if leads_to(flow, minute, true, flow.start, step) {
    story_goes_on(flow, Story { began: minute, events: [] }, minute, age, flow.start, step)
  } else {
    prove every origin in 0..flow.steps.size {
      if flow.takes_time(origin)
          and can_be_at(flow, before, true, age - 1, origin)
          and leads_to(flow, minute, true, origin, step) {
        any story: Story { story.gets_to(flow, minute, age, step) }
      }
    } by {
      has_a_story(flow, before, age - 1, origin)
      prove every earlier: Story {
        if earlier.gets_to(flow, before, age - 1, origin) {
          any story: Story { story.gets_to(flow, minute, age, step) }
        }
      } by {
        story_goes_on(flow, earlier.then(:tick), minute, age, origin, step)
      }
    }
  }
}

spec fn Story.then(self, event: Event) -> Story { Story { ..self, events: @events + [event] } }

proof fn story_goes_on(
  flow: Flow,
  earlier: Story,
  minute: Minute,
  age: Int,
  via: StepId,
  to: StepId,
) {
  require earlier.gets_to(flow, minute, age, via), leads_to(flow, minute, true, via, to)
  claim any story: Story { story.gets_to(flow, minute, age, to) }

  prove every call: Call {
    earlier.after(call.moves).gets_to(flow, minute, age, flow.after_moves(via, minute, call.moves))
  } by {
    moves_are_events(flow, earlier, minute, age, via, call.moves)
  }
}

spec fn Story.after(self, moves: [Button?]) -> Story {
  if moves.size == 0 { return self }
  @after(moves[..moves.size - 1]).then(:move(moves[moves.size - 1]))
}

proof fn moves_are_events(
  flow: Flow,
  earlier: Story,
  minute: Minute,
  age: Int,
  via: StepId,
  moves: [Button?],
) {
  require earlier.gets_to(flow, minute, age, via)
  claim earlier.after(moves).gets_to(flow, minute, age, flow.after_moves(via, minute, moves))

  if moves.size > 0 {
    moves_are_events(flow, earlier, minute, age, via, moves[..moves.size - 1])
  }
}

pub proof fn goes_on(
  flow: Flow,
  minute: Minute,
  may_press: Bool,
  age: Int,
  via: StepId,
  to: StepId,
) {
  require can_be_at(flow, minute, may_press, age, via), leads_to(flow, minute, may_press, via, to)
  claim can_be_at(flow, minute, may_press, age, to)

  prove every origin: StepId {
    if leads_to(flow, minute, may_press, origin, via) {
      leads_to(flow, minute, may_press, origin, to)
    }
  } by {
    leads_on(flow, minute, may_press, origin, via, to)
  }
}

// A call can stay in a message, a menu or a ring for any number of minutes.
pub proof fn stays(
  flow: Flow,
  minute: Minute,
  may_press: Bool,
  age: Int,
  step: StepId,
  minutes: Int,
) {
  decreases minutes
  require step < flow.steps.size, flow.takes_time(step), age >= 0, minutes >= 0
  require can_be_at(flow, minute, may_press, age, step)
  claim can_be_at(flow, (minute + minutes) % 10_080, may_press, age + minutes, step)

  if minutes > 0 { stays(flow, minute, may_press, age, step, minutes - 1) }
}

// Where a call can be, so can one that's allowed to be older.
pub proof fn older_calls_get_there(
  flow: Flow,
  minute: Minute,
  may_press: Bool,
  age: Int,
  older: Int,
  step: StepId,
) {
  decreases age
  require can_be_at(flow, minute, may_press, age, step), age <= older
  claim can_be_at(flow, minute, may_press, older, step)

  spec before = week.minutes_before(minute, 1)
  if age > 0 {
    prove every origin in 0..flow.steps.size {
      if can_be_at(flow, before, may_press, age - 1, origin) {
        can_be_at(flow, before, may_press, older - 1, origin)
      }
    } by {
      older_calls_get_there(flow, before, may_press, age - 1, older - 1, origin)
    }
  }
}

// Within a period, a call only gets older.
pub proof fn calls_age_in_period(
  flow: Flow,
  period: Period,
  minute: Minute,
  may_press: Bool,
  age: Int,
) {
  decreases minute
  require flow.is_steady(period), period.has(minute), age >= 0

  spec then = max(age - (minute - period.first), 0)
  claim every step: StepId {
    can_be_at(flow, minute, may_press, age, step)
      == can_be_at(flow, period.first, may_press, then, step)
  }

  lead_alike(flow, minute, period.first)
  if minute > period.first and age > 0 {
    calls_age_in_period(flow, period, minute - 1, may_press, age - 1)
    prove every origin: StepId, step: StepId {
      if can_be_at(flow, period.first, may_press, then, origin)
          and leads_to(flow, period.first, may_press, origin, step) {
        can_be_at(flow, period.first, may_press, then, step)
      }
    } by {
      goes_on(flow, period.first, may_press, then, origin, step)
    }

    prove every origin in 0..flow.steps.size {
      if then > 0
          and flow.takes_time(origin)
          and can_be_at(flow, week.minutes_before(period.first, 1), may_press, then - 1, origin) {
        can_be_at(flow, period.first, may_press, then, origin)
      }
    } by {
      leads_to_itself(flow, period.first, may_press, origin)
    }
  }
}

pub proof fn was_there_as_period_began(
  flow: Flow,
  period: Period,
  minute: Minute,
  may_press: Bool,
  age: Int,
  step: StepId,
) {
  require flow.is_steady(period),
    period.has(minute),
    age >= 0,
    can_be_at(flow, minute, may_press, age, step)
  claim can_be_at(flow, period.first, may_press, age, step)

  calls_age_in_period(flow, period, minute, may_press, age)
  older_calls_get_there(
    flow,
    period.first,
    may_press,
    max(age - (minute - period.first), 0),
    age,
    step,
  )
}
