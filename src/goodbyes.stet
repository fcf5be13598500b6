// Finds the goodbyes that can cut a caller off, after an unanswered ring or a silence.
//
// That depends on how the caller got there. So calls are followed through a flow that has each step
// twice: once for callers who have waited out a ring or a menu since their last key, and once for
// the rest. A goodbye's copy for those who have is then found just as a dead end is.
import ./check { Caller, Finding, PeriodCheck }
import ./flow { Action, Choice, Flow, HoursBranch, Step, StepId }
import ./history { History }

// The findings in `checks` are at steps of `doubled`.
pub data CutOffs { doubled: Flow, checks: List<PeriodCheck> }

// Leaves out the goodbyes that are dead ends in `checks`. Returns none if it finds nothing.
pub fn cut_offs(flow: Flow, checks: [PeriodCheck]) -> CutOffs? {
  goodbyes = unlisted_goodbyes(flow, checks)
  if goodbyes.is_empty() { return none }

  doubled = double(flow)
  var history = History(doubled, checks.map(each => each.period), true), found = List<PeriodCheck>()
  for each in checks {
    history.advance(doubled, each.period)
    found.push(PeriodCheck { ..each, findings: findings_at(flow, goodbyes, history) })
  }

  if found.all(each => each.findings.is_empty()) { return none }
  CutOffs { doubled, checks: found }
}

fn unlisted_goodbyes(flow: Flow, checks: [PeriodCheck]) -> List<StepId> {
  var is_listed = List.filled(flow.steps.size, false)
  for each in checks {
    for found in each.findings {
      if found.fault is :dead_end { is_listed[found.step] = true }
    }
  }

  var goodbyes = List<StepId>()
  for step in 0..flow.steps.size {
    if flow.is_goodbye(step) and not is_listed[step] { goodbyes.push(step) }
  }

  goodbyes
}

fn findings_at(flow: Flow, goodbyes: [StepId], history: History) -> List<Finding> {
  var findings = List<Finding>()
  for goodbye in goodbyes {
    step = twin(flow, goodbye, true)
    caller = Caller.all.first_where(
      caller => caller.may_press and history.reaches(step, caller.age)
    ) else continue
    findings.push(Finding { fault: :cut_off, step, caller })
  }

  findings
}

// The step's copy for this kind of caller. Both kinds leave a menu or a ring in the same ways, so
// they share one copy, and an example takes the shortest way to it.
pub fn twin(flow: Flow, step: StepId, has_waited: Bool) -> StepId {
  require step < flow.steps.size

  if has_waited and not flow.is_menu_or_ring(step) { 2 * step + 1 } else { 2 * step }
}

fn double(flow: Flow) -> Flow {
  steps = List.filled_by(2 * flow.steps.size, id => Step {
    ..flow.steps[id / 2],
    action: twin_action(flow, id / 2, id % 2 == 1),
  })

  Flow { ..flow, steps, start: twin(flow, flow.start, false), pieces: Map(), limit: none }
}

fn twin_action(flow: Flow, step: StepId, has_waited: Bool) -> Action {
  action = flow.steps[step].action
  match action {
    :say(text, next) => :say(text, twin(flow, next, has_waited))
    // A name can't stand for both copies of a piece. Hours with no branches go straight on too.
    :include(piece) => :hours([], twin(flow, flow.pieces[piece], has_waited))
    :hours(branches, otherwise) => :hours(
      branches.map(branch => HoursBranch { ..branch, next: twin(flow, branch.next, has_waited) }),
      twin(flow, otherwise, has_waited),
    )
    :menu(prompt, choices, silence) => :menu(
      prompt,
      choices.map(choice => Choice { ..choice, next: twin(flow, choice.next, false) }),
      twin(flow, silence, true),
    )
    :ring(group, unanswered) => :ring(group, twin(flow, unanswered, true))
    :fallback(_) | :hang_up | :goodbye | :gap(_) => action
  }
}
