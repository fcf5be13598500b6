// The terms in which the history's claims are stated, and the lemmas that they need.
part of history

// Whether the latest stage has just the steps that calls can be at, for each age up to `oldest`.
spec fn History.is_exact(self, flow: Flow, oldest: Int) -> Bool {
  @stages.size > 0 and @latest().is_exact(flow, @may_press, oldest)
}

spec fn Stage.is_exact(self, flow: Flow, may_press: Bool, oldest: Int) -> Bool {
  every age in 0..=max(oldest, 0) {
    every step in 0..flow.steps.size {
      @search.has(step, age) == can_be_at(flow, @period.first, may_press, age, step)
    }
  }
}

spec fn History.is_at(self, flow: Flow, period: Period) -> Bool {
  @stages.size > 0 and @latest().period == period and flow.is_steady(period)
}

spec fn History.leads_up_to(self, flow: Flow, minute: Minute) -> Bool {
  @stages.size > 0
    and @is_at(flow, @latest().period)
    and @latest().period.last == week.minute_before(minute)
}

// Whether enough calls have been followed to move on to a period that begins at this minute.
pub spec fn History.is_ready_for(self, flow: Flow, minute: Minute) -> Bool {
  @leads_up_to(flow, minute) and @is_exact(flow, longest_call - @latest().period.length())
}
