// Lists what the check found, with an example call for each problem, and gives the verdict.
import ./check { Caller, Fault, Finding, PeriodCheck }
import ./flow { Action, Flow, StepId }
import ./loops
import ./search { Hop, Search }
import ./times
import ./week { Minute, Period }

// A fault as one kind of caller meets it, in all the periods that have it.
type Problem {
  fault: Fault,
  caller: Caller?,
  periods: List<Period>,
  steps: List<StepId>,  // a dead end, or a loop from where the example enters it
  example: List<Hop>,   // a call in the first period
}

pub fn lines(flow: Flow, checks: [PeriodCheck]) -> List<Text> {
  problems = gather(flow, checks)
  problems.flat_map(problem => problem.lines(flow) + [""]) + verdict(checks, problems)
}

// Returns the problems in the order of the files' lines.
fn gather(flow: Flow, checks: [PeriodCheck]) -> List<Problem> {
  var problems = Map<(Fault, List<StepId>, Caller?), Problem>()
  for each in checks {
    var searches = Map<Caller, Search>()
    for finding in each.findings {
      steps = steps_of(flow, each.period.first, finding)
      key = (finding.fault, steps.sorted(), finding.caller)
      if edit problems.get(key) is some(problem) {
        problem.periods.push(each.period)
        continue
      }

      var problem = Problem {
        fault: finding.fault,
        caller: finding.caller,
        periods: [each.period],
        steps,
        example: [],
      }

      if finding.caller is some(caller) {
        if not searches.has(caller) { searches[caller] = caller.search(flow, each.period.first) }
        problem.set_example(searches[caller].route_to(finding.step).hops)
      }

      problems[key] = problem
    }
  }

  // A loop that catches callers isn't listed again for the hours when none get into it.
  problems
    .filter_map(((fault, steps, caller), problem) => {
      is_repeat =
        caller is none and Caller.all.any(other => problems.has((fault, copy steps, other)))
      if is_repeat { none } else { copy problem }
    })
    .sorted_by(problem => {
      place = flow.steps[problem.steps[0]].place
      (copy place.file, place.line)
    })
}

fn steps_of(flow: Flow, minute: Minute, finding: Finding) -> List<StepId> {
  if finding.fault is :dead_end {
    [finding.step]
  } else {
    loops.steps_from(flow, minute, finding.step)
  }
}

// Takes hops that lead to the first of `steps`, and keeps them as far as they meet any of those.
fn Problem.set_example(edit self, hops: [Hop]) {
  positions = Map.of_pairs(List.filled_by(@steps.size, index => (@steps[index], index)))
  @example = []
  for hop in hops {
    if positions.get(hop.from) is some(entry) {
      @steps = @steps[entry..] + @steps[..entry]
      return
    }

    @example.push(hop)
  }
}

fn Problem.lines(self, flow: Flow) -> List<Text> {
  first = flow.steps[@steps[0]]
  example = if @caller is none {
    "none, since no call gets into this loop"
  } else {
    "call on {times.moment(@periods[0].first)} and press {keys(@example)}"
  }

  var lines: List<Text> = [
    "{first.place}: {headline(@fault, first.action)}",
    "  When:    {times.describe(@periods)}",
    "  Example: {example}",
  ]

  events = @example.filter_map(hop => event(flow, hop))
  if not events.is_empty() { lines.push("  Path:    {events.join(" > ")}") }
  if @fault is not :dead_end {
    titles = @steps.map(step => flow.steps[step].action.title())
    lines.push("  Loop:    {titles.join(" > ")} > and round again")
  }

  lines
}

fn headline(fault: Fault, action: Action) -> Text {
  match fault {
    :dead_end => "DEAD END: {why_stranded(action)}"
    :no_exit => "LOOP WITH NO EXIT: whatever the caller presses, the call never gets to a fallback"
    :silent_loop => "SILENT LOOP: a caller who presses nothing never gets to a fallback"
    :needs_key => "WARNING: a caller who stops pressing keys here never gets to a fallback"
  }
}

// Says what's wrong with a step that's a dead end.
pub fn why_stranded(action: Action) -> Text {
  match action {
    :fallback(name) => "the fallback \"{name}\" isn't approved"
    :hang_up => "the line hangs up on the caller"
    :gap(gap) => gap.description
    else => panic("a call goes on from this step")
  }
}

fn keys(hops: [Hop]) -> Text {
  labels = hops.filter_map(hop => hop.button?.label)
  if labels.is_empty() { "nothing" } else { labels.join(", ") }
}

// What the caller does or waits through, if this hop could have gone another way for them.
fn event(flow: Flow, hop: Hop) -> Text? {
  if hop.button is some(button) { return "press {button.label}" }
  match flow.steps[hop.from].action {
    :menu(_, _, _) => "silence"
    :ring(group, _) => "no answer from \"{group}\""
    else => none
  }
}

fn verdict(checks: [PeriodCheck], problems: [Problem]) -> List<Text> {
  checked = "Every minute of the week was checked, in {checks.size.with_noun("period", "periods")}."
  failures = problems.count(problem => problem.fault.fails_file)
  warnings = problems.size - failures
  also = if warnings == 0 { "" } else { ", with {warnings.with_noun("warning", "warnings")}" }
  if check.passes(checks) {
    return ["PASS: no dead ends or loops without an exit{also}. {checked}"]
  }

  var lines: List<Text> = ["FAIL: {failures.with_noun("problem", "problems")}{also}. {checked}"]
  stranded = checks.filter(each => not each.helps_silent_caller).map(each => each.period)
  if not stranded.is_empty() {
    lines.push("A caller who presses nothing can be stranded: {times.describe(stranded)}")
  }

  lines
}
