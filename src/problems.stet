// Groups each period's findings into the problems that are worth listing, each with an example
// call.
import ./calls { leads_to }
import ./faults { Caller, Callers, Fault, Finding, PeriodCheck }
import ./flow { Flow, StepId }
import ./history { Example }
import ./loops
import ./search
import ./week { Minute, Period }

part problems_terms

// A fault as one kind of caller meets it, in all the periods that have it.
pub data Problem {
  fault: Fault,
  caller: Caller?,
  periods: List<Period>,
  position: Size,       // among the findings of its first period
  steps: List<StepId>,  // a dead end, or a loop from where the example enters it
  example: Example?,    // a call that meets it as the first of its periods begins
}

// The same fault at the same steps, in whatever order.
type Identity = (Fault, List<StepId>)

// Returns the problems in the order that they were found.
pub fn gather(flow: Flow, checks: [PeriodCheck]) -> List<Problem> {
  proved require faults.is_ready_to_report(flow, checks)
  claim every each in checks {
    every finding in each.findings { is_represented(result, flow, each.period, finding) }
  }

  claim every problem in result { problem.is_true(flow, checks) }

  var problems = Map<Identity, List<Problem>>()
  var callers = Callers(flow, checks.map(each => each.period))
  for done, each in checks {
    // No problem is made up, and no finding so far has been lost.
    invariant are_true_groups(problems, flow, checks)
    invariant every earlier in checks[..done] {
      are_kept(problems, flow, earlier.period, earlier.findings)
    }

    callers.advance(flow, each.period)
    for count, finding in each.findings {
      // The same is so partway through a period.
      invariant are_true_groups(problems, flow, checks)
      invariant every earlier in checks[..done] {
        are_kept(problems, flow, earlier.period, earlier.findings)
      }

      // This period's findings are kept as they come.
      invariant are_kept(problems, flow, each.period, each.findings[..count])

      spec before = problems
      steps = steps_of(flow, each.period.first, finding)
      identity = (finding.fault, steps.sorted())
      edit alike = problems.get_or_insert(identity, [])
      spec had = alike
      add_to(edit alike, callers, flow, each.period, finding, count, steps)
      proof group_stays_true(had, alike, identity, steps, flow, checks, each, finding)
      proof stays_kept(before, problems, flow)

      // It's in the group that was just changed.
      prove is_kept(problems, flow, each.period, finding)
    }
  }

  chosen = in_order(problems)
  prove every each in checks {
    every finding in each.findings { is_represented(chosen, flow, each.period, finding) }
  } by {
    kept_is_represented(problems, chosen, flow, checks, each.period, finding)
  }

  chosen
}

// Adds the period to the problem that has the finding's caller, or starts that problem.
fn add_to(
  edit alike: List<Problem>,
  callers: Callers,
  flow: Flow,
  period: Period,
  finding: Finding,
  position: Size,
  steps: [StepId],
) {
  proved require callers.have_examples(flow, period.first)
    and callers.are_exact(flow, period.first)
    and finding.has_true_caller(flow, period.first)
    and steps.size > 0
    and steps[0] == finding.step
  claim is_added(old alike, alike, flow, period, finding, steps)

  if edit alike.first_where(problem => problem.caller == finding.caller) is some(problem) {
    problem.periods.push(period)
    return
  }

  alike.push(new_problem(callers, flow, period, finding, position, steps))
}

fn in_order(problems: Map<Identity, List<Problem>>) -> List<Problem> {
  claim every problem in result {
    any _, alike in problems { alike.has(problem) }
  }

  claim every _, alike in problems { has_most_direct(result, alike) }

  groups = problems.values().sorted_by(alike => first_found(alike))
  chosen = groups.flat_map(alike => most_direct(alike))
  prove every alike in groups { has_most_direct(chosen, alike) }
  chosen
}

// Faults on one line are listed in the order that they were found. A long call doesn't move up one
// that's found without it, as a loop with no exit always is.
fn first_found(alike: [Problem]) -> (Minute, Size) {
  first = alike.first_where(
    problem => problem.fault is :no_exit
      or problem.caller is not some(:long_silent | :long_pressing)
  ) else alike[0]
  (first.periods[0].first, first.position)
}

// Once a call meets a fault, it adds nothing to say that a longer one does too, or that at other
// hours none does.
fn most_direct(alike: [Problem]) -> List<Problem> {
  claim every problem in result { alike.has(problem) }
  claim has_most_direct(result, alike)

  youngest = alike.filter_map(problem => problem.caller?.age).min()
  alike.filter(problem => problem.caller?.age == youngest)
}

fn steps_of(flow: Flow, minute: Minute, finding: Finding) -> List<StepId> {
  claim result.size > 0 and result[0] == finding.step
  claim is_about((finding.fault, result), flow, minute, finding)

  if not finding.fault.is_loop { return [finding.step] }
  loops.steps_from(flow, minute, finding.step)
}

fn new_problem(
  callers: Callers,
  flow: Flow,
  period: Period,
  finding: Finding,
  position: Size,
  steps: [StepId],
) -> Problem {
  proved require callers.have_examples(flow, period.first)
    and callers.are_exact(flow, period.first)
    and finding.has_true_caller(flow, period.first)
    and steps.size > 0
    and steps[0] == finding.step
  claim result.fault == finding.fault
    and result.caller == finding.caller
    and result.periods == [period]
  claim is_among(result.steps, steps) and result.has_true_example(flow)

  var problem = Problem {
    fault: finding.fault,
    caller: finding.caller,
    periods: [period],
    position,
    steps,
    example: none,
  }

  if finding.caller is some(caller) {
    problem.set_example(callers.of(caller).call_to(flow, finding.step))
  }

  problem
}

// Takes a call that leads to the first of `steps`, and keeps it as far as it meets any of those.
fn Problem.set_example(edit self, take example: Example) {
  proved require @steps.size > 0
  claim @fault == old @fault and @caller == old @caller and @periods == old @periods
  claim is_among(@steps, old @steps)
  claim @example is some(kept) and is_cut_from(kept, old example, @steps[0], (old @steps)[0])

  positions = Map.of_pairs(List.filled_by(@steps.size, index => (@steps[index], index)))
  if example.route.hops.find_where(hop => positions.has(hop.from)) is some(count) {
    entry = positions[example.route.hops[count].from]
    @steps = @steps[entry..] + @steps[..entry]
    example.route.hops.truncate(count)
  }

  @example = example
}
