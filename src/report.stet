// Lists what the check found, with an example call for each problem, and gives the verdict.
import ./calls { leads_to }
import ./checkup { Checkup }
import ./faults { Caller, Callers, Fault, Finding, PeriodCheck }
import ./flow { Action, Flow, Step, StepId }
import ./goodbyes { CutOff }
import ./history { Example, Leg }
import ./lengths { Length }
import ./loops
import ./search { Hop }
import ./timer { Wait, over_an_hour }
import ./times
import ./tokens { Place }
import ./waits { OriginCheck, WaitCheck }
import ./week { Minute, Period }

part report_terms

// A fault as one kind of caller meets it, in all the periods that have it.
type Problem {
  fault: Fault,
  caller: Caller?,
  periods: List<Period>,
  position: Size,       // among the findings of its first period
  steps: List<StepId>,  // a dead end, or a loop from where the example enters it
  example: Example?,    // a call that meets it as the first of its periods begins
}

// The same fault at the same steps, in whatever order.
type Identity = (Fault, List<StepId>)

// What the report says of one problem, long wait or unused branch.
type Entry { place: Place, fails_file: Bool, lines: List<Text> }

pub fn lines(flow: Flow, checkup: Checkup) -> List<Text> {
  proved require checkup.is_right(flow) and faults.is_ready_to_report(flow, checkup.by_period)

  // Each finding has a heading in the report, at its own step or at another of its loop.
  claim every each in checkup.by_period {
    every finding in each.findings {
      any step: StepId {
        is_part_of(flow, each.period.first, finding, step)
          and result.has(heading(flow, finding.fault, step))
      }
    }
  }

  claim every problem in gather(flow, checkup.by_period) {
    every line in problem.lines(flow) { result.has(line) }
  }

  // So does each goodbye that cuts a caller off.
  claim every cut_off in checkup.cut_offs {
    result.has(cut_off_heading(flow, cut_off.goodbye))
      and every line in cut_off_lines(flow, cut_off) { result.has(line) }
  }

  // So do all unused hours.
  claim every place in checkup.unused_hours { result.has(unused_heading(place)) }

  // So does each long wait.
  claim if checkup.timing is some(checked) {
    every each in checked.too_long() {
      result.has(wait_heading(each.origin.spot.place, each.survey.longest, checked.limit))
    }
  }

  claim every line in verdict(checkup, entries(flow, checkup)) { result.has(line) }

  listed = entries(flow, checkup)
  by_place(listed) + verdict(checkup, listed)
}

// The sort by place is stable, so this is the order on each line.
fn entries(flow: Flow, checkup: Checkup) -> List<Entry> {
  proved require checkup.is_right(flow) and faults.is_ready_to_report(flow, checkup.by_period)

  entries_of(flow, gather(flow, checkup.by_period))
    + cut_off_entries(flow, checkup.cut_offs)
    + long_waits(flow, checkup.timing)
    + checkup.unused_hours.map(place => Entry {
      place,
      fails_file: false,
      lines: [unused_heading(place)],
    })
}

fn entries_of(flow: Flow, problems: [Problem]) -> List<Entry> {
  claim every problem in problems {
    any entry in result { entry.lines == problem.lines(flow) }
  }

  problems.map(problem => Entry {
    place: flow.steps[problem.steps[0]].place,
    fails_file: problem.fault.fails_file,
    lines: problem.lines(flow),
  })
}

fn cut_off_entries(flow: Flow, cut_offs: [CutOff]) -> List<Entry> {
  cut_offs.map(cut_off => Entry {
    place: flow.steps[cut_off.goodbye].place,
    fails_file: false,
    lines: cut_off_lines(flow, cut_off),
  })
}

fn by_place(entries: [Entry]) -> List<Text> {
  claim every entry in entries {
    every line in entry.lines { result.has(line) }
  }

  sorted = entries.sorted_by(entry => (copy entry.place.file, entry.place.line))
  sorted.flat_map(entry => entry.lines + [""])
}

// Returns the problems in the order that they were found.
fn gather(flow: Flow, checks: [PeriodCheck]) -> List<Problem> {
  proved require faults.is_ready_to_report(flow, checks)
  claim every each in checks {
    every finding in each.findings { is_represented(result, flow, each.period, finding) }
  }

  claim every problem in result { problem.is_true(flow, checks) }

  var problems = Map<Identity, List<Problem>>()
  var callers = Callers(flow, checks.map(each => each.period))
  for done, each in checks {
    // No problem is made up, and no finding so far has been lost.
    invariant are_true_groups(problems, flow, checks)
    invariant every earlier in checks[..done] {
      are_kept(problems, flow, earlier.period, earlier.findings)
    }

    callers.advance(flow, each.period)
    for count, finding in each.findings {
      // The same is so partway through a period.
      invariant are_true_groups(problems, flow, checks)
      invariant every earlier in checks[..done] {
        are_kept(problems, flow, earlier.period, earlier.findings)
      }

      // This period's findings are kept as they come.
      invariant are_kept(problems, flow, each.period, each.findings[..count])

      spec before = problems
      steps = steps_of(flow, each.period.first, finding)
      identity = (finding.fault, steps.sorted())
      edit alike = problems.get_or_insert(identity, [])
      spec had = alike
      add_to(edit alike, callers, flow, each.period, finding, count, steps)
      proof group_stays_true(had, alike, identity, steps, flow, checks, each, finding)
      proof stays_kept(before, problems, flow)

      // It's in the group that was just changed.
      prove is_kept(problems, flow, each.period, finding)
    }
  }

  chosen = in_order(problems)
  prove every each in checks {
    every finding in each.findings { is_represented(chosen, flow, each.period, finding) }
  } by {
    kept_is_represented(problems, chosen, flow, checks, each.period, finding)
  }

  chosen
}

// Adds the period to the problem that has the finding's caller, or starts that problem.
fn add_to(
  edit alike: List<Problem>,
  callers: Callers,
  flow: Flow,
  period: Period,
  finding: Finding,
  position: Size,
  steps: [StepId],
) {
  proved require callers.have_examples(flow, period.first)
    and callers.are_exact(flow, period.first)
    and finding.has_true_caller(flow, period.first)
    and steps.size > 0
    and steps[0] == finding.step
  claim is_added(old alike, alike, flow, period, finding, steps)

  if edit alike.first_where(problem => problem.caller == finding.caller) is some(problem) {
    problem.periods.push(period)
    return
  }

  alike.push(new_problem(callers, flow, period, finding, position, steps))
}

fn in_order(problems: Map<Identity, List<Problem>>) -> List<Problem> {
  claim every problem in result {
    any _, alike in problems { alike.has(problem) }
  }

  claim every _, alike in problems { has_most_direct(result, alike) }

  groups = problems.values().sorted_by(alike => first_found(alike))
  chosen = groups.flat_map(alike => most_direct(alike))
  prove every alike in groups { has_most_direct(chosen, alike) }
  chosen
}

// Faults on one line are listed in the order that they were found. A long call doesn't move up one
// that's found without it, as a loop with no exit always is.
fn first_found(alike: [Problem]) -> (Minute, Size) {
  first = alike.first_where(
    problem => problem.fault is :no_exit
      or problem.caller is not some(:long_silent | :long_pressing)
  ) else alike[0]
  (first.periods[0].first, first.position)
}

// Once a call meets a fault, it adds nothing to say that a longer one does too, or that at other
// hours none does.
fn most_direct(alike: [Problem]) -> List<Problem> {
  claim every problem in result { alike.has(problem) }
  claim has_most_direct(result, alike)

  youngest = alike.filter_map(problem => problem.caller?.age).min()
  alike.filter(problem => problem.caller?.age == youngest)
}

fn steps_of(flow: Flow, minute: Minute, finding: Finding) -> List<StepId> {
  claim result.size > 0 and result[0] == finding.step
  claim is_about((finding.fault, result), flow, minute, finding)

  if not finding.fault.is_loop { return [finding.step] }
  loops.steps_from(flow, minute, finding.step)
}

fn new_problem(
  callers: Callers,
  flow: Flow,
  period: Period,
  finding: Finding,
  position: Size,
  steps: [StepId],
) -> Problem {
  proved require callers.have_examples(flow, period.first)
    and callers.are_exact(flow, period.first)
    and finding.has_true_caller(flow, period.first)
    and steps.size > 0
    and steps[0] == finding.step
  claim result.fault == finding.fault
    and result.caller == finding.caller
    and result.periods == [period]
  claim is_among(result.steps, steps) and result.has_true_example(flow)

  var problem = Problem {
    fault: finding.fault,
    caller: finding.caller,
    periods: [period],
    position,
    steps,
    example: none,
  }

  if finding.caller is some(caller) {
    problem.set_example(callers.of(caller).call_to(flow, finding.step))
  }

  problem
}

// Takes a call that leads to the first of `steps`, and keeps it as far as it meets any of those.
fn Problem.set_example(edit self, take example: Example) {
  proved require @steps.size > 0
  claim @fault == old @fault and @caller == old @caller and @periods == old @periods
  claim is_among(@steps, old @steps)
  claim @example is some(kept) and is_cut_from(kept, old example, @steps[0], (old @steps)[0])

  positions = Map.of_pairs(List.filled_by(@steps.size, index => (@steps[index], index)))
  if example.route.hops.find_where(hop => positions.has(hop.from)) is some(count) {
    entry = positions[example.route.hops[count].from]
    @steps = @steps[entry..] + @steps[..entry]
    example.route.hops.truncate(count)
  }

  @example = example
}

fn Problem.lines(self, flow: Flow) -> List<Text> {
  claim result.has(heading(flow, @fault, @steps[0]))

  var lines: List<Text> = [heading(flow, @fault, @steps[0]), when_line(@caller, @periods)]
  if @example is some(example) {
    lines.append(example_lines(example, flow, @periods[0].first, none))
  } else {
    lines.push("  Example: none, since no call gets into this loop")
  }

  if @fault.is_loop {
    titles = @steps.map(step => flow.steps[step].title())
    lines.push("  Loop:    {titles.join(" > ")} > and round again")
  }

  lines
}

fn cut_off_lines(flow: Flow, cut_off: CutOff) -> List<Text> {
  claim result.has(cut_off_heading(flow, cut_off.goodbye))

  [cut_off_heading(flow, cut_off.goodbye), when_line(cut_off.caller, cut_off.periods)]
    + example_lines(cut_off.example, flow, cut_off.periods[0].first, none)
}

fn when_line(caller: Caller?, periods: [Period]) -> Text {
  if caller is some(late) and late.age > 0 {
    return "  When:    calls still going on at {times.describe_starts(periods)}"
  }

  "  When:    {times.describe(periods)}"
}

// The caller may go on to press a key where the example ends.
fn example_lines(example: Example, flow: Flow, minute: Minute, key: Hop?) -> List<Text> {
  var hops = List<Hop>(), path = List<Text>()
  for count, leg in example.earlier + [Leg { ago: 0, route: example.route }] {
    if count > 0 {
      time = times.clock(week.minutes_before(minute, leg.ago))
      path.push("{time} comes during {flow.steps[leg.route.origin].title()}")
    }

    hops.extend(leg.route.hops)
    path.append(events(flow, leg.route.hops))
  }

  if key is some(hop) {
    hops.push(hop)
    path.append(events(flow, [hop]))
  }

  called = week.minutes_before(minute, example.age())
  var lines: List<Text> = ["  Example: call on {times.moment(called)} and press {keys(flow, hops)}"]
  if not path.is_empty() { lines.push("  Path:    {path.join(" > ")}") }
  lines
}

fn heading(flow: Flow, fault: Fault, step: StepId) -> Text {
  Step { place, action, .. } = flow.steps[step]
  "{place}: {headline(fault, action)}"
}

fn headline(fault: Fault, action: Action) -> Text {
  match fault {
    :dead_end => "DEAD END: {why_stranded(action)}"
    :no_exit => "LOOP WITH NO EXIT: whatever the caller presses, the call never gets to a fallback"
    :silent_loop => "SILENT LOOP: a caller who presses nothing never gets to a fallback"
    :needs_key => "WARNING: a caller who stops pressing keys here never gets to a fallback"
  }
}

fn cut_off_heading(flow: Flow, goodbye: StepId) -> Text {
  place = flow.steps[goodbye].place
  "{place}: WARNING: this goodbye can end the call after an unanswered ring or a silence"
}

fn unused_heading(place: Place) -> Text {
  "{place}: WARNING: these hours are never used, since the branches above cover them"
}

// Says what's wrong with a step that's a dead end.
pub fn why_stranded(action: Action) -> Text {
  match action {
    :fallback(name) => "the fallback \"{name}\" isn't approved"
    :hang_up => "the line hangs up on the caller"
    :goodbye => "this goodbye ends the call for a caller who has pressed nothing"
    :gap(gap) => gap.description
    else => panic("a call goes on from this step")
  }
}

// What to press at each menu, as far as the last key. A menu that's waited through has to be
// named too, or it would get the key that's meant for a later one.
fn keys(flow: Flow, hops: [Hop]) -> Text {
  last = hops.find_last_where(hop => hop.button is not none) else return "nothing"
  at_menus = hops[..last + 1].filter(hop => flow.steps[hop.from].action is :menu(_, _, _))
  separator = if at_menus.all(hop => hop.button is not none) { ", " } else { ", then " }
  at_menus.map(hop => hop.button?.label else "nothing").join(separator)
}

// What the caller does or waits through, at each step that could have gone another way for them.
fn events(flow: Flow, hops: [Hop]) -> List<Text> {
  hops.filter_map(hop => {
    if hop.button is some(button) { return "press {button.label}" }
    match flow.steps[hop.from].action {
      :menu(_, _, _) => "silence"
      :ring(group, _) => "no answer from \"{group}\""
      else => none
    }
  })
}

// Those on one line are in written order.
fn long_waits(flow: Flow, timing: WaitCheck?) -> List<Entry> {
  claim if timing is some(checked) {
    every each in checked.too_long() {
      any entry in result {
        entry.lines.has(wait_heading(each.origin.spot.place, each.survey.longest, checked.limit))
      }
    }
  }

  checked = timing else return []
  checked.too_long().sorted_by(each => each.origin.spot.token).map(each => Entry {
    place: each.origin.spot.place,
    fails_file: true,
    lines: long_wait_lines(flow, each, checked.limit),
  })
}

fn long_wait_lines(flow: Flow, each: OriginCheck, limit: Length) -> List<Text> {
  claim result.has(wait_heading(each.origin.spot.place, each.survey.longest, limit))

  approach = each.approach else panic("a wait that's too long has an example")
  titles = timed_steps(flow, each, limit).map(step => flow.steps[step].title())
  var lines: List<Text> = [
    wait_heading(each.origin.spot.place, each.survey.longest, limit),
    "  When:    {times.describe(each.survey.too_long)}",
  ]

  lines.append(example_lines(approach.example, flow, approach.minute, each.origin.key))
  lines.push("  Wait:    {([times.instant(each.survey.second)] + titles).join(" > ")}")
  lines
}

fn wait_heading(place: Place, wait: Wait, limit: Length) -> Text {
  what = "a caller can wait {describe_wait(wait)} from here"
  "{place}: LONG WAIT: {what}, and the limit is {lengths.describe(limit)}"
}

fn describe_wait(wait: Wait) -> Text {
  if wait == over_an_hour { "over 60m" } else { lengths.describe(wait) }
}

// The messages, menus and rings of the longest wait. If that's over an hour, they stop once it's
// past the limit, or in a loop that takes no time.
fn timed_steps(flow: Flow, each: OriginCheck, limit: Length) -> List<StepId> {
  var steps = List<StepId>(), step = each.origin.first, waited = 0, passed_at_once = Set<StepId>()
  while each.survey.longest < over_an_hour or waited <= limit {
    next = flow.after_waiting(step, week.minute_at(each.survey.second + waited)) else break
    if flow.takes_time(step) {
      steps.push(step)
      waited += flow.seconds_at(step)
      passed_at_once.clear()
    } else if not passed_at_once.add(step) {
      break
    }

    step = next
  }

  steps
}

fn verdict(checkup: Checkup, listed: [Entry]) -> List<Text> {
  claim result[0].starts_with(if checkup.passes() { "PASS" } else { "FAIL" })

  periods = checkup.by_period.size.with_noun("period", "periods")
  checked = "Every minute of the week was checked, in {periods}."
  failures = listed.count(entry => entry.fails_file)
  warnings = listed.size - failures
  also = if warnings == 0 { "" } else { ", with {warnings.with_noun("warning", "warnings")}" }
  var lines: List<Text> = if checkup.passes() {
    ["PASS: no dead ends or loops without an exit{also}. {checked}"]
  } else {
    ["FAIL: {failures.with_noun("problem", "problems")}{also}. {checked}"]
  }

  stranded = checkup.by_period.filter(each => not each.helps_silent_caller).map(each => each.period)
  if not stranded.is_empty() {
    lines.push("A caller who presses nothing can be stranded: {times.describe(stranded)}")
  }

  if checkup.timing is some(timed) { lines.push(longest_wait_line(timed)) }
  lines
}

fn longest_wait_line(timed: WaitCheck) -> Text {
  longest = describe_wait(timed.longest())
  "The longest wait is {longest}, and the limit is {lengths.describe(timed.limit)}."
}
