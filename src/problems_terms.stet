// The terms in which the claims about problems are stated, and the lemmas that they need.
part of problems

// Whether the fault is the finding's, and each step is the finding's own or is in its loop.
spec fn is_about(identity: Identity, flow: Flow, minute: Minute, finding: Finding) -> Bool {
  identity.0 == finding.fault
    and every step in identity.1 { is_part_of(flow, minute, finding, step) }
}

pub spec fn is_part_of(flow: Flow, minute: Minute, finding: Finding, step: StepId) -> Bool {
  if not finding.fault.is_loop { return step == finding.step }
  leads_to(flow, minute, false, finding.step, step)
}

spec fn is_among(some_steps: [StepId], steps: [StepId]) -> Bool {
  some_steps.size > 0 and every step in some_steps { steps.has(step) }
}

// Whether a problem that any caller meets has an example, and that leads to the step that heads it.
spec fn Problem.has_true_example(self, flow: Flow) -> Bool {
  if @steps.is_empty() or @periods.is_empty() { return false }
  caller = @caller else return @example is none
  @example is some(example)
    and example.leads_to(flow, @periods[0].first, caller.may_press, @steps[0])
    and example.age() <= min(caller.age, 60)
    and (example.age() == 0) == (caller.age == 0)
}

// Whether this is the call that `whole` makes to `end`, as far as it gets to `step`.
spec fn is_cut_from(cut: Example, whole: Example, step: StepId, end: StepId) -> Bool {
  cut.earlier == whole.earlier
    and cut.route.origin == whole.route.origin
    and cut.route.hops.is_prefix_of(whole.route.hops)
    and step == search.position(whole.route.hops, end, cut.route.hops.size)
}

// Whether some problem is about the finding. Unless a shorter call meets that problem, it also has
// to have the finding's caller and its period.
spec fn is_represented(problems: [Problem], flow: Flow, period: Period, finding: Finding) -> Bool {
  any problem in problems {
    problem.steps.size > 0
      and is_about((problem.fault, problem.steps), flow, period.first, finding)
      and (problem.lists(period, finding.caller) or hides(problem.caller, finding.caller))
  }
}

spec fn hides(one: Caller?, other: Caller?) -> Bool { rank(one) < rank(other) }

spec fn rank(caller: Caller?) -> Int {
  match caller {
    some(:silent | :pressing) => 0
    some(:late_silent | :late_pressing) => 1
    some(:long_silent | :long_pressing) => 2
    none => 3
  }
}

spec fn Problem.lists(self, period: Period, caller: Caller?) -> Bool {
  @caller == caller and @periods.has(period)
}

// Whether the example works, and the check found the problem in each of its periods.
spec fn Problem.is_true(self, flow: Flow, checks: [PeriodCheck]) -> Bool {
  @has_true_example(flow)
    and every period in @periods { was_found((@fault, @steps), @caller, flow, checks, period) }
}

spec fn was_found(
  identity: Identity,
  caller: Caller?,
  flow: Flow,
  checks: [PeriodCheck],
  period: Period,
) -> Bool {
  any each in checks {
    each.period == period and any finding in each.findings {
      finding.caller == caller and is_about(identity, flow, period.first, finding)
    }
  }
}

// Whether each problem is true, and is filed under its own fault and steps.
spec fn are_true_groups(
  problems: Map<Identity, List<Problem>>,
  flow: Flow,
  checks: [PeriodCheck],
) -> Bool {
  every identity, alike in problems { is_true_group(alike, identity, flow, checks) }
}

spec fn is_true_group(
  alike: [Problem],
  identity: Identity,
  flow: Flow,
  checks: [PeriodCheck],
) -> Bool {
  opaque

  every problem in alike {
    problem.fault == identity.0
      and is_among(problem.steps, identity.1)
      and problem.is_true(flow, checks)
  }
}

spec fn are_kept(
  problems: Map<Identity, List<Problem>>,
  flow: Flow,
  period: Period,
  findings: [Finding],
) -> Bool {
  every finding in findings { is_kept(problems, flow, period, finding) }
}

spec fn is_kept(
  problems: Map<Identity, List<Problem>>,
  flow: Flow,
  period: Period,
  finding: Finding,
) -> Bool {
  opaque

  any identity, alike in problems {
    is_about(identity, flow, period.first, finding) and group_lists(alike, period, finding.caller)
  }
}

spec fn group_lists(alike: [Problem], period: Period, caller: Caller?) -> Bool {
  any problem in alike { problem.lists(period, caller) }
}

spec fn keeps_all(
  before: Map<Identity, List<Problem>>,
  after: Map<Identity, List<Problem>>,
) -> Bool {
  every identity, alike in before { after.has(identity) and keeps_group(alike, after[identity]) }
}

proof fn stays_kept(
  before: Map<Identity, List<Problem>>,
  after: Map<Identity, List<Problem>>,
  flow: Flow,
) {
  require keeps_all(before, after)
  claim every period: Period, finding: Finding {
    if is_kept(before, flow, period, finding) { is_kept(after, flow, period, finding) }
  }
}

spec fn keeps_group(before: [Problem], after: [Problem]) -> Bool {
  every period: Period, caller: Caller? {
    if group_lists(before, period, caller) { group_lists(after, period, caller) }
  }
}

// Whether the period was added to one problem with the finding's caller, which may be a new one.
spec fn is_added(
  before: [Problem],
  after: [Problem],
  flow: Flow,
  period: Period,
  finding: Finding,
  steps: [StepId],
) -> Bool {
  after.size >= before.size
    and group_lists(after, period, finding.caller)
    and (every i in 0..before.size {
      after[i] == before[i]
        or (before[i].caller == finding.caller and after[i].is_extension_of(before[i], period))
    })
    and every added in after[before.size..] {
      added.fault == finding.fault
        and added.caller == finding.caller
        and added.periods == [period]
        and is_among(added.steps, steps)
        and added.has_true_example(flow)
    }
}

spec fn Problem.is_extension_of(self, before: Problem, period: Period) -> Bool {
  @periods == before.periods + [period] and identical(self, Problem { ..before, periods: @periods })
}

proof fn group_stays_true(
  before: [Problem],
  after: [Problem],
  identity: Identity,
  steps: [StepId],
  flow: Flow,
  checks: [PeriodCheck],
  each: PeriodCheck,
  finding: Finding,
) {
  require checks.has(each),
    each.findings.has(finding),
    is_about(identity, flow, each.period.first, finding)
  require is_among(steps, identity.1), is_true_group(before, identity, flow, checks)
  require is_added(before, after, flow, each.period, finding, steps)
  claim is_true_group(after, identity, flow, checks) and keeps_group(before, after)
}

// Whether each of the problems that are alike was chosen, unless another hides it.
spec fn has_most_direct(chosen: [Problem], alike: [Problem]) -> Bool {
  every problem in alike {
    chosen.has(problem) or any other in alike { hides(other.caller, problem.caller) }
  }
}

proof fn kept_is_represented(
  problems: Map<Identity, List<Problem>>,
  chosen: [Problem],
  flow: Flow,
  checks: [PeriodCheck],
  period: Period,
  finding: Finding,
) {
  require are_true_groups(problems, flow, checks), is_kept(problems, flow, period, finding)
  require every _, alike in problems { has_most_direct(chosen, alike) }
  claim is_represented(chosen, flow, period, finding)

  // Whichever problem is chosen from the finding's group, it has the same fault and steps.
  prove every identity, alike in problems {
    if is_about(identity, flow, period.first, finding)
        and group_lists(alike, period, finding.caller) {
      is_represented(chosen, flow, period, finding)
    }
  } by {
    prove every problem in alike {
      problem.steps.size > 0
        and is_about((problem.fault, problem.steps), flow, period.first, finding)
    }
  }
}
