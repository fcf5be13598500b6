// The terms in which the check's claims are stated.
part of faults

// What `check` guarantees. The rules module spells out what that means for callers.
pub spec fn is_full_check(flow: Flow, checks: [PeriodCheck]) -> Bool {
  (every minute: Minute {
    any each in checks { each.period.has(minute) }
  })
    and flow.is_divided_into(checks.map(each => each.period))
    and every each in checks { is_right(flow, each) }
}

// Whether the check says all that's so of its period's first minute, which stands for the rest.
spec fn is_right(flow: Flow, each: PeriodCheck) -> Bool {
  first = each.period.first
  flow.is_steady(each.period)
    and each.helps_silent_caller
      == flow.is_approved_fallback(flow.after_silence(first, flow.steps.size))
    and has_every_dead_end(flow, first, each.findings)
    and has_every_trap(flow, first, each.findings)
    and accounts_for_all(flow, first, each.findings)
    and every found in each.findings { found.is_real(flow, first) }
}

// Whether this kind of caller can be at the step when the clock shows `minute`.
pub spec fn Caller.gets_to(self, flow: Flow, minute: Minute, step: StepId) -> Bool {
  can_be_at(flow, minute, @may_press, @age, step)
}

// Whether the step has the fault, as README.md describes it, and the caller is the simplest who
// meets it.
pub spec fn Finding.is_real(self, flow: Flow, minute: Minute) -> Bool {
  if @step >= flow.steps.size { return false }
  is_loop = loops.is_in_loop(flow, minute, @step)
  has_exit = loops.has_exit(flow, minute, @step)
  caller = @caller
    else return @fault is :no_exit
      and is_loop
      and not has_exit
      and every caller: Caller { not caller.gets_to(flow, minute, @step) }

  is_simplest = every other: Caller {
    if Int(other) < Int(caller) { not other.gets_to(flow, minute, @step) }
  }

  caller.gets_to(flow, minute, @step) and match @fault {
    :dead_end => flow.strands(@step, caller.may_press) and every other: Caller {
      if Int(other) < Int(caller) and flow.strands(@step, other.may_press) {
        not other.gets_to(flow, minute, @step)
      }
    }
    :no_exit => is_loop and not has_exit and is_simplest
    :silent_loop => is_loop and has_exit and not caller.may_press and every other: Caller {
      if Int(other) < Int(caller) { other.may_press or not other.gets_to(flow, minute, @step) }
    }
    :needs_key => is_loop and has_exit and caller.may_press and is_simplest
  }
}

// The part of `is_full_check` that the report's examples rely on.
pub spec fn is_ready_to_report(flow: Flow, checks: [PeriodCheck]) -> Bool {
  flow.is_divided_into(checks.map(each => each.period)) and every each in checks {
    every found in each.findings { found.has_true_caller(flow, each.period.first) }
  }
}

// Whether the caller gets to the step, and needs a change of hours to do so unless the call is new.
pub spec fn Finding.has_true_caller(self, flow: Flow, minute: Minute) -> Bool {
  opaque

  caller = @caller else return true
  new = if caller.may_press { Caller.pressing } else { Caller.silent }
  @step < flow.steps.size
    and caller.gets_to(flow, minute, @step)
    and (caller == new or not new.gets_to(flow, minute, @step))
}

// Whether each kind of caller is said to reach the steps that they get to, and no others.
pub spec fn Callers.are_exact(self, flow: Flow, minute: Minute) -> Bool {
  every caller: Caller, step: StepId {
    if step < flow.steps.size { @has(caller, step) == caller.gets_to(flow, minute, step) }
  }
}

spec fn Callers.has(self, caller: Caller, step: StepId) -> Bool {
  @of(caller).has(step, caller.age)
}

pub spec fn Callers.are_ready_for(self, flow: Flow, minute: Int) -> Bool {
  not @silent.may_press
    and @pressing.may_press
    and @silent.is_ready_for(flow, minute)
    and @pressing.is_ready_for(flow, minute)
}

spec fn has_every_trap(flow: Flow, minute: Minute, findings: [Finding]) -> Bool {
  every trap: List<StepId> {
    if flow.has_no_exit(minute, trap) and trap.size > 0 {
      any found in findings { found.fault is :no_exit and trap.has(found.step) }
    }
  }
}

// Whether the findings have each dead end that any kind of caller can get to.
spec fn has_every_dead_end(flow: Flow, minute: Minute, findings: [Finding]) -> Bool {
  every caller: Caller, step: StepId {
    if caller.gets_to(flow, minute, step) { is_listed(flow, caller.may_press, step, findings) }
  }
}

// Whether the step is among the findings, if it's a dead end for this kind of caller.
pub spec fn is_listed(flow: Flow, may_press: Bool, step: StepId, findings: [Finding]) -> Bool {
  step >= flow.steps.size
    or not flow.strands(step, may_press)
    or any found in findings { found.fault is :dead_end and found.step == step }
}

// Whether each caller who stops pressing keys, wherever that is, goes on to an approved fallback,
// a goodbye or a finding. For one who has pressed nothing, it has to be the fallback or a finding
// that fails the file.
pub spec fn accounts_for_all(flow: Flow, minute: Minute, findings: [Finding]) -> Bool {
  every caller: Caller, step: StepId {
    if step < flow.steps.size and caller.gets_to(flow, minute, step) {
      accounts_for(flow, minute, caller.may_press, step, findings)
    }
  }
}

pub spec fn accounts_for(
  flow: Flow,
  minute: Minute,
  may_press: Bool,
  step: StepId,
  findings: [Finding],
) -> Bool {
  any end in 0..flow.steps.size {
    leads_to(flow, minute, false, step, end)
      and (flow.is_approved_fallback(end)
        or (may_press and flow.is_goodbye(end))
        or is_flagged(may_press, end, findings))
  }
}

spec fn is_flagged(may_press: Bool, step: StepId, findings: [Finding]) -> Bool {
  any found in findings { found.step == step and (may_press or found.fault.fails_file) }
}

// Whether the step has a finding for each caller who gets there.
spec fn is_noted(callers: Callers, step: StepId, findings: [Finding]) -> Bool {
  every caller: Caller {
    if callers.has(caller, step) { is_flagged(caller.may_press, step, findings) }
  }
}

spec fn ends_or_is_noted(
  flow: Flow,
  minute: Minute,
  callers: Callers,
  step: StepId,
  findings: [Finding],
) -> Bool {
  any end in 0..flow.steps.size {
    leads_to(flow, minute, false, step, end)
      and (flow.is_ending(end) or is_noted(callers, end, findings))
  }
}

proof fn all_are_accounted_for(flow: Flow, minute: Minute, callers: Callers, findings: [Finding]) {
  require callers.are_exact(flow, minute)
  require every step in 0..flow.steps.size {
    ends_or_is_noted(flow, minute, callers, step, findings)
  }

  require every caller: Caller, step: StepId {
    if step < flow.steps.size and callers.has(caller, step) {
      is_listed(flow, caller.may_press, step, findings)
    }
  }

  claim accounts_for_all(flow, minute, findings)

  prove every caller: Caller, step: StepId, end: StepId {
    if end < flow.steps.size
        and caller.gets_to(flow, minute, step)
        and leads_to(flow, minute, false, step, end) {
      callers.has(caller, end)
    }
  } by {
    gets_further(caller, flow, minute, step, end)
  }
}

proof fn gets_further(caller: Caller, flow: Flow, minute: Minute, step: StepId, end: StepId) {
  require caller.gets_to(flow, minute, step), leads_to(flow, minute, false, step, end)
  claim caller.gets_to(flow, minute, end)

  prove every origin in 0..flow.steps.size {
    if leads_to(flow, minute, caller.may_press, origin, step) {
      leads_to(flow, minute, caller.may_press, origin, end)
    }
  } by {
    calls.leads_on(flow, minute, caller.may_press, origin, step, end)
  }
}

// Whether the example calls that these give really get to their steps at this minute.
pub spec fn Callers.have_examples(self, flow: Flow, minute: Minute) -> Bool {
  not @silent.may_press
    and @pressing.may_press
    and @silent.has_examples(flow, minute)
    and @pressing.has_examples(flow, minute)
}
