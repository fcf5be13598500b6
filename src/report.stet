// Puts each entry of the listing into words, and then the verdict.
import ./checkup { Checkup }
import ./faults { Caller, Fault }
import ./flow { Action, Flow, Step, StepId }
import ./goodbyes { CutOff }
import ./history { Example, Leg }
import ./lengths { Length }
import ./listing { Entry }
import ./problems { Problem, gather, is_part_of }
import ./search { Hop }
import ./timer { Wait, over_an_hour }
import ./times
import ./tokens { Place }
import ./waits { OriginCheck, WaitCheck }
import ./week { Minute, Period }

pub fn lines(flow: Flow, checkup: Checkup) -> List<Text> {
  proved require faults.is_ready_to_report(flow, checkup.by_period)

  // Each finding has a heading in the report, at its own step or at another of its loop.
  claim every each in checkup.by_period {
    every finding in each.findings {
      any step: StepId {
        is_part_of(flow, each.period.first, finding, step)
          and result.has(fault_heading(flow, finding.fault, step))
      }
    }
  }

  // So does each goodbye that cuts a caller off.
  claim every cut_off in checkup.cut_offs { result.has(cut_off_heading(flow, cut_off.goodbye)) }

  // So do all unused hours.
  claim every place in checkup.unused_hours { result.has(unused_heading(place)) }

  // So does each long wait.
  claim if checkup.timing is some(checked) {
    every each in checked.too_long() {
      result.has(wait_heading(each.origin.spot.place, each.survey.longest, checked.limit))
    }
  }

  // Each entry is there in full, and so is the verdict.
  claim every entry in listing.entries(flow, checkup) {
    result.has(heading(flow, entry)) and every line in details(flow, entry) { result.has(line) }
  }

  claim every line in verdict(checkup, listing.entries(flow, checkup)) { result.has(line) }

  entries = listing.entries(flow, checkup)
  paragraphs(flow, entries) + verdict(checkup, entries)
}

fn paragraphs(flow: Flow, entries: [Entry]) -> List<Text> {
  claim every entry in entries {
    result.has(heading(flow, entry)) and every line in details(flow, entry) { result.has(line) }
  }

  entries.flat_map(entry => [heading(flow, entry)] + details(flow, entry) + [""])
}

fn heading(flow: Flow, entry: Entry) -> Text {
  match entry {
    :problem(problem) => fault_heading(flow, problem.fault, problem.steps[0])
    :cut_off(cut_off) => cut_off_heading(flow, cut_off.goodbye)
    :long_wait(each, limit) => wait_heading(each.origin.spot.place, each.survey.longest, limit)
    :unused_hours(place) => unused_heading(place)
  }
}

fn fault_heading(flow: Flow, fault: Fault, step: StepId) -> Text {
  Step { place, action, .. } = flow.steps[step]
  "{place}: {headline(fault, action)}"
}

fn headline(fault: Fault, action: Action) -> Text {
  match fault {
    :dead_end => "DEAD END: {action.why_stranded()}"
    :no_exit => "LOOP WITH NO EXIT: whatever the caller presses, the call never gets to a fallback"
    :silent_loop => "SILENT LOOP: a caller who presses nothing never gets to a fallback"
    :needs_key => "WARNING: a caller who stops pressing keys here never gets to a fallback"
  }
}

fn cut_off_heading(flow: Flow, goodbye: StepId) -> Text {
  place = flow.steps[goodbye].place
  "{place}: WARNING: this goodbye can end the call after an unanswered ring or a silence"
}

fn wait_heading(place: Place, wait: Wait, limit: Length) -> Text {
  what = "a caller can wait {describe_wait(wait)} from here"
  "{place}: LONG WAIT: {what}, and the limit is {lengths.describe(limit)}"
}

fn describe_wait(wait: Wait) -> Text {
  if wait == over_an_hour { "over 60m" } else { lengths.describe(wait) }
}

fn unused_heading(place: Place) -> Text {
  "{place}: WARNING: these hours are never used, since the branches above cover them"
}

// The lines below the heading.
fn details(flow: Flow, entry: Entry) -> List<Text> {
  match entry {
    :problem(problem) => problem_details(flow, problem)
    :cut_off(cut_off) => cut_off_details(flow, cut_off)
    :long_wait(each, limit) => wait_details(flow, each, limit)
    :unused_hours(_) => []
  }
}

fn problem_details(flow: Flow, problem: Problem) -> List<Text> {
  var lines: List<Text> = [when_line(problem.caller, problem.periods)]
  if problem.example is some(example) {
    lines.append(example_lines(example, flow, problem.periods[0].first, none))
  } else {
    lines.push("  Example: none, since no call gets into this loop")
  }

  if problem.fault.is_loop {
    titles = problem.steps.map(step => flow.steps[step].title())
    lines.push("  Loop:    {titles.join(" > ")} > and round again")
  }

  lines
}

fn cut_off_details(flow: Flow, cut_off: CutOff) -> List<Text> {
  [when_line(cut_off.caller, cut_off.periods)]
    + example_lines(cut_off.example, flow, cut_off.periods[0].first, none)
}

fn wait_details(flow: Flow, each: OriginCheck, limit: Length) -> List<Text> {
  approach = each.approach else panic("a wait that's too long has an example")
  titles = each.steps_heard(flow, limit).map(step => flow.steps[step].title())
  var lines: List<Text> = ["  When:    {times.describe(each.survey.too_long)}"]
  lines.append(example_lines(approach.example, flow, approach.minute, each.origin.key))
  lines.push("  Wait:    {([times.instant(each.survey.second)] + titles).join(" > ")}")
  lines
}

fn when_line(caller: Caller?, periods: [Period]) -> Text {
  if caller is some(late) and late.age > 0 {
    return "  When:    calls still going on at {times.describe_starts(periods)}"
  }

  "  When:    {times.describe(periods)}"
}

// The caller may go on to press a key where the example ends.
fn example_lines(example: Example, flow: Flow, minute: Minute, key: Hop?) -> List<Text> {
  var hops = List<Hop>(), path = List<Text>()
  for count, leg in example.earlier + [Leg { ago: 0, route: example.route }] {
    if count > 0 {
      time = times.clock(week.minutes_before(minute, leg.ago))
      path.push("{time} comes during {flow.steps[leg.route.origin].title()}")
    }

    hops.extend(leg.route.hops)
    path.append(events(flow, leg.route.hops))
  }

  if key is some(hop) {
    hops.push(hop)
    path.append(events(flow, [hop]))
  }

  called = week.minutes_before(minute, example.age())
  var lines: List<Text> = ["  Example: call on {times.moment(called)} and press {keys(flow, hops)}"]
  if not path.is_empty() { lines.push("  Path:    {path.join(" > ")}") }
  lines
}

// What to press at each menu, as far as the last key. A menu that's waited through has to be
// named too, or it would get the key that's meant for a later one.
fn keys(flow: Flow, hops: [Hop]) -> Text {
  last = hops.find_last_where(hop => hop.button is not none) else return "nothing"
  at_menus = hops[..last + 1].filter(hop => flow.steps[hop.from].action is :menu(_, _, _))
  separator = if at_menus.all(hop => hop.button is not none) { ", " } else { ", then " }
  at_menus.map(hop => hop.button?.label else "nothing").join(separator)
}

// What the caller does or waits through, at each step that could have gone another way for them.
fn events(flow: Flow, hops: [Hop]) -> List<Text> {
  hops.filter_map(hop => {
    if hop.button is some(button) { return "press {button.label}" }
    match flow.steps[hop.from].action {
      :menu(_, _, _) => "silence"
      :ring(group, _) => "no answer from \"{group}\""
      else => none
    }
  })
}

fn verdict(checkup: Checkup, entries: [Entry]) -> List<Text> {
  claim result[0].starts_with(if checkup.passes() { "PASS" } else { "FAIL" })

  periods = checkup.by_period.size.with_noun("period", "periods")
  checked = "Every minute of the week was checked, in {periods}."
  failures = entries.count(entry => entry.fails_file())
  warnings = entries.size - failures
  also = if warnings == 0 { "" } else { ", with {warnings.with_noun("warning", "warnings")}" }
  var lines: List<Text> = if checkup.passes() {
    ["PASS: no dead ends or loops without an exit{also}. {checked}"]
  } else {
    ["FAIL: {failures.with_noun("problem", "problems")}{also}. {checked}"]
  }

  stranded = listing.stranded_periods(checkup)
  if not stranded.is_empty() {
    lines.push("A caller who presses nothing can be stranded: {times.describe(stranded)}")
  }

  if checkup.timing is some(timed) { lines.push(longest_wait_line(timed)) }
  lines
}

fn longest_wait_line(timed: WaitCheck) -> Text {
  longest = describe_wait(timed.longest())
  "The longest wait is {longest}, and the limit is {lengths.describe(timed.limit)}."
}
