// The terms in which the report's claims are stated.
part of report

// Whether the fault is the finding's, and each step is the finding's own or is in its loop.
spec fn is_about(identity: Identity, flow: Flow, minute: Minute, finding: Finding) -> Bool {
  identity.0 == finding.fault
    and every step in identity.1 { is_part_of(flow, minute, finding, step) }
}

spec fn is_part_of(flow: Flow, minute: Minute, finding: Finding, step: StepId) -> Bool {
  if finding.fault is :dead_end { return step == finding.step }
  leads_to(flow, minute, false, finding.step, step)
}

spec fn is_among(some_steps: [StepId], steps: [StepId]) -> Bool {
  some_steps.size > 0 and every step in some_steps { steps.has(step) }
}

// Whether a problem that any caller meets has an example, and that leads to the step that heads it.
spec fn Problem.has_true_example(self, flow: Flow) -> Bool {
  if @steps.is_empty() or @periods.is_empty() { return false }
  caller = @caller else return @example is none
  @example is some(example) and example.leads_to(flow, caller, @periods[0].first, @steps[0])
}

// Whether this caller can make the call, from the start, and is then at the step at `minute`.
spec fn Example.leads_to(self, flow: Flow, caller: Caller, minute: Minute, step: StepId) -> Bool {
  origin = @route.origin
  if not is_walk(flow, minute, caller.may_press, origin, @route.hops, step) { return false }
  earlier = @earlier else return not caller.is_late and origin == flow.start
  caller.is_late
    and is_walk(flow, week.minute_before(minute), caller.may_press, flow.start, earlier, origin)
    and origin < flow.steps.size
    and flow.takes_time(origin)
}

// Whether this is the call that `whole` makes to `end`, as far as it gets to `step`.
spec fn Example.is_cut_from(self, whole: Example, step: StepId, end: StepId) -> Bool {
  @earlier == whole.earlier
    and @route.origin == whole.route.origin
    and @route.hops.is_prefix_of(whole.route.hops)
    and step == search.position(whole.route.hops, end, @route.hops.size)
}

// Whether the searches that have been kept are good for this flow and minute.
spec fn Examples.are_for(self, flow: Flow, minute: Minute) -> Bool {
  @minute == minute
    and (every caller, kept in @searches {
      has_true_routes(flow, minute, caller.may_press, caller.is_late, kept)
    })
    and every caller, kept in @earlier_searches {
      has_true_routes(flow, week.minute_before(minute), caller.may_press, false, kept)
    }
}
