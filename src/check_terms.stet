// The terms in which the check's claims are stated.
part of check

// What `check` guarantees. The rules module spells out what that means for callers.
pub spec fn is_full_check(flow: Flow, checks: [PeriodCheck]) -> Bool {
  (every minute: Minute {
    any each in checks { each.period.has(minute) }
  }) and every each in checks { is_right(flow, each) }
}

// Whether the check says all that's so of its period's first minute, which stands for the rest.
spec fn is_right(flow: Flow, each: PeriodCheck) -> Bool {
  first = each.period.first
  (every minute in first..=each.period.last { flow.routes_alike(minute, first) })
    and each.helps_silent_caller
      == flow.is_approved_fallback(flow.after_silence(first, flow.steps.size))
    and has_every_dead_end(flow, first, each.findings)
    and has_every_trap(flow, first, each.findings)
    and accounts_for_all(flow, first, each.findings)
    and every found in each.findings { found.is_real(flow, first) }
}

// Whether this kind of caller can be at the step when the clock shows `minute`.
pub spec fn Caller.gets_to(self, flow: Flow, minute: Minute, step: StepId) -> Bool {
  if not @is_late { return leads_to(flow, minute, @may_press, flow.start, step) }
  any origin in 0..flow.steps.size {
    leads_to(flow, week.minute_before(minute), @may_press, flow.start, origin)
      and flow.takes_time(origin)
      and leads_to(flow, minute, @may_press, origin, step)
  }
}

// Whether the step has the fault, as README.md describes it, and the caller is the simplest who
// meets it.
pub spec fn Finding.is_real(self, flow: Flow, minute: Minute) -> Bool {
  if @step >= flow.steps.size { return false }
  is_loop = loops.is_in_loop(flow, minute, @step)
  has_exit = loops.has_exit(flow, minute, @step)
  caller = @caller
    else return @fault is :no_exit
      and is_loop
      and not has_exit
      and every caller: Caller { not caller.gets_to(flow, minute, @step) }

  is_simplest = every other: Caller {
    if Int(other) < Int(caller) { not other.gets_to(flow, minute, @step) }
  }

  caller.gets_to(flow, minute, @step) and match @fault {
    :dead_end => flow.is_dead_end(@step) and is_simplest
    :no_exit => is_loop and not has_exit and is_simplest
    :silent_loop => is_loop
      and has_exit
      and not caller.may_press
      and not (caller.is_late and Caller.silent.gets_to(flow, minute, @step))
    :needs_key => is_loop and has_exit and caller.may_press and is_simplest
  }
}

// Whether the search has the steps that this caller gets to, and no others.
pub spec fn Caller.finds_just(self, flow: Flow, minute: Minute, search: Search) -> Bool {
  every step in 0..flow.steps.size { search.has(step, 0) == @gets_to(flow, minute, step) }
}

spec fn Searches.of(self, caller: Caller) -> Search {
  match caller {
    :silent => @silent
    :pressing => @pressing
    :late_silent => @late_silent
    :late_pressing => @late_pressing
  }
}

spec fn Searches.are_exact(self, flow: Flow, minute: Minute) -> Bool {
  Caller.silent.finds_just(flow, minute, @silent)
    and Caller.pressing.finds_just(flow, minute, @pressing)
    and Caller.late_silent.finds_just(flow, minute, @late_silent)
    and Caller.late_pressing.finds_just(flow, minute, @late_pressing)
}

spec fn has_every_trap(flow: Flow, minute: Minute, findings: [Finding]) -> Bool {
  every trap: List<StepId> {
    if flow.has_no_exit(minute, trap) and trap.size > 0 {
      any found in findings { found.fault is :no_exit and trap.has(found.step) }
    }
  }
}

// Whether the findings have each dead end that a call can get to, if it begins at this minute or
// lingers on from the one before.
spec fn has_every_dead_end(flow: Flow, minute: Minute, findings: [Finding]) -> Bool {
  has_dead_ends_from(flow, minute, flow.start, findings) and every moves: List<Button?> {
    if flow.lingers_at(minute, moves) is some(step) {
      has_dead_ends_from(flow, minute, step, findings)
    }
  }
}

spec fn has_dead_ends_from(flow: Flow, minute: Minute, from: StepId, findings: [Finding]) -> Bool {
  every moves: List<Button?> {
    is_listed(flow, flow.after_moves(from, minute, moves), findings)
  }
}

// Whether the step is among the findings, if it's a dead end.
pub spec fn is_listed(flow: Flow, step: StepId, findings: [Finding]) -> Bool {
  step >= flow.steps.size
    or not flow.is_dead_end(step)
    or any found in findings { found.fault is :dead_end and found.step == step }
}

proof fn has_all_from(
  flow: Flow,
  minute: Minute,
  search: Search,
  from: StepId,
  findings: [Finding],
) {
  require search.is_complete(flow, minute, true), search.has(from, 0)
  require every step in 0..flow.steps.size {
    if search.has(step, 0) { is_listed(flow, step, findings) }
  }

  claim has_dead_ends_from(flow, minute, from, findings)

  prove every moves: List<Button?> { search.has(flow.after_moves(from, minute, moves), 0) }
}

// Whether each caller who stops pressing keys, wherever that is, goes on to an approved fallback or
// to a finding. For one who has pressed nothing, it has to be a finding that fails the file.
pub spec fn accounts_for_all(flow: Flow, minute: Minute, findings: [Finding]) -> Bool {
  every caller: Caller, step: StepId {
    if step < flow.steps.size and caller.gets_to(flow, minute, step) {
      accounts_for(flow, minute, caller.may_press, step, findings)
    }
  }
}

pub spec fn accounts_for(
  flow: Flow,
  minute: Minute,
  may_press: Bool,
  step: StepId,
  findings: [Finding],
) -> Bool {
  any end in 0..flow.steps.size {
    leads_to(flow, minute, false, step, end)
      and (flow.is_approved_fallback(end) or has_finding(may_press, end, findings))
  }
}

spec fn has_finding(may_press: Bool, step: StepId, findings: [Finding]) -> Bool {
  any found in findings { found.step == step and (may_press or found.fault.fails_file) }
}

// Whether the step has a finding for each caller who gets there.
spec fn is_noted(searches: Searches, step: StepId, findings: [Finding]) -> Bool {
  every caller: Caller {
    if searches.of(caller).has(step, 0) { has_finding(caller.may_press, step, findings) }
  }
}

spec fn ends_or_is_noted(
  flow: Flow,
  minute: Minute,
  searches: Searches,
  step: StepId,
  findings: [Finding],
) -> Bool {
  any end in 0..flow.steps.size {
    leads_to(flow, minute, false, step, end)
      and (flow.is_ending(end) or is_noted(searches, end, findings))
  }
}

proof fn all_are_accounted_for(
  flow: Flow,
  minute: Minute,
  searches: Searches,
  findings: [Finding],
) {
  require searches.are_exact(flow, minute)
  require every step in 0..flow.steps.size {
    ends_or_is_noted(flow, minute, searches, step, findings)
  }

  require every caller: Caller, step: StepId {
    if step < flow.steps.size and searches.of(caller).has(step, 0) {
      is_listed(flow, step, findings)
    }
  }

  claim accounts_for_all(flow, minute, findings)

  prove every caller: Caller, step: StepId, end: StepId {
    if end < flow.steps.size
        and caller.gets_to(flow, minute, step)
        and leads_to(flow, minute, false, step, end) {
      searches.of(caller).has(end, 0)
    }
  } by {
    gets_further(caller, flow, minute, step, end)
  }
}

proof fn gets_further(caller: Caller, flow: Flow, minute: Minute, step: StepId, end: StepId) {
  require caller.gets_to(flow, minute, step), leads_to(flow, minute, false, step, end)
  claim caller.gets_to(flow, minute, end)

  prove every origin in 0..flow.steps.size {
    if leads_to(flow, minute, caller.may_press, origin, step) {
      leads_to(flow, minute, caller.may_press, origin, end)
    }
  } by {
    calls.leads_on(flow, minute, caller.may_press, origin, step, end)
  }
}

// Whether a call can follow each route that the search gives, from the start or, if it's late, from
// a step where it can linger.
pub spec fn has_true_routes(
  flow: Flow,
  minute: Minute,
  may_press: Bool,
  is_late: Bool,
  search: Search,
) -> Bool {
  every route: Route, step: StepId {
    if search.arrives_by(route, step) {
      may_begin_at(flow, is_late, route.origin)
        and is_walk(flow, minute, may_press, route.origin, route.hops, step)
    }
  }
}

spec fn may_begin_at(flow: Flow, is_late: Bool, step: StepId) -> Bool {
  if is_late { step < flow.steps.size and flow.takes_time(step) } else { step == flow.start }
}

proof fn routes_are_true(
  flow: Flow,
  minute: Minute,
  may_press: Bool,
  is_late: Bool,
  origins: [StepId],
  search: Search,
) {
  require search.is_sound(flow, minute, may_press, [origins])
  require every origin in origins { may_begin_at(flow, is_late, origin) }
  claim has_true_routes(flow, minute, may_press, is_late, search)
}
