// Lists what the check found, with an example call for each problem, and gives the verdict.
import ./check { Caller, Fault, Finding, PeriodCheck }
import ./flow { Action, Flow, StepId }
import ./search { Hop, Search }
import ./times
import ./week { Period }

// A finding, all the periods that have it, and a call that meets it in the first of them.
type Problem { finding: Finding, periods: List<Period>, example: List<Hop> }

pub fn lines(flow: Flow, checks: [PeriodCheck]) -> List<Text> {
  problems = gather(flow, checks)
  problems.flat_map(problem => problem.lines(flow) + [""]) + verdict(checks, problems)
}

// Returns the problems in the order of the files' lines.
fn gather(flow: Flow, checks: [PeriodCheck]) -> List<Problem> {
  var problems = Map<(Fault, StepId, Caller), Problem>()
  for each in checks {
    var searches = Map<Caller, Search>()
    for finding in each.findings {
      key = (finding.fault, finding.step, finding.caller)
      if edit problems.get(key) is some(problem) {
        problem.periods.push(each.period)
        continue
      }

      caller = finding.caller
      if not searches.has(caller) { searches[caller] = caller.search(flow, each.period.first) }
      example = searches[caller].route_to(finding.step).hops
      problems[key] = Problem { finding, periods: [each.period], example }
    }
  }

  problems.values().sorted_by(problem => {
    place = flow.steps[problem.finding.step].place
    (copy place.file, place.line, Int(problem.finding.caller))
  })
}

fn Problem.lines(self, flow: Flow) -> List<Text> {
  step = flow.steps[@finding.step]
  var lines: List<Text> = [
    "{step.place}: DEAD END: {why_stranded(step.action)}",
    "  When:    {times.describe(@periods)}",
    "  Example: call on {times.moment(@periods[0].first)} and press {keys(@example)}",
  ]

  events = @example.filter_map(hop => event(flow, hop))
  if not events.is_empty() { lines.push("  Path:    {events.join(" > ")}") }
  lines
}

// Says what's wrong with a step that's a dead end.
pub fn why_stranded(action: Action) -> Text {
  match action {
    :fallback(name) => "the fallback \"{name}\" isn't approved"
    :hang_up => "the line hangs up on the caller"
    :gap(gap) => gap.description
    else => panic("a call goes on from this step")
  }
}

fn keys(hops: [Hop]) -> Text {
  labels = hops.filter_map(hop => hop.button?.label)
  if labels.is_empty() { "nothing" } else { labels.join(", ") }
}

// What the caller does or waits through, if this hop could have gone another way for them.
fn event(flow: Flow, hop: Hop) -> Text? {
  if hop.button is some(button) { return "press {button.label}" }
  match flow.steps[hop.from].action {
    :menu(_, _, _) => "silence"
    :ring(group, _) => "no answer from \"{group}\""
    else => none
  }
}

fn verdict(checks: [PeriodCheck], problems: [Problem]) -> List<Text> {
  checked = "Every minute of the week was checked, in {checks.size.with_noun("period", "periods")}."
  if check.passes(checks) { return ["PASS: no caller can be stranded. {checked}"] }

  var lines: List<Text> = ["FAIL: {problems.size.with_noun("problem", "problems")}. {checked}"]
  stranded = checks.filter(each => not each.helps_silent_caller).map(each => each.period)
  if not stranded.is_empty() {
    lines.push("A caller who presses nothing can be stranded: {times.describe(stranded)}")
  }

  lines
}
