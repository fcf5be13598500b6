// Finds where a call can be with an unanswered ring or a silence since its last key.
//
// That depends on how the caller got there. So calls are followed through a flow that has each step
// twice: once for such callers, and once for the rest. No other module sees that flow.
import ./calls { Event, Story, after_events, can_be_at, can_be_unanswered_at }
import ./flow { Action, Button, Choice, Flow, HoursBranch, Step, StepId }
import ./history { Example, History, Leg }
import ./search { Age, Hop, Route, is_walk }
import ./week { Minute, Period }

part twins_terms

// Where those calls can be, as one period after another begins.
pub type UnansweredCalls { doubled: Flow, history: History }

pub fn UnansweredCalls.new(flow: Flow, periods: [Period]) -> UnansweredCalls {
  proved require flow.is_divided_into(periods)
  claim result.are_ready_for(flow, 0)

  doubled = double(flow)
  proof has_same_periods(flow, doubled, periods)
  history = History(doubled, periods, true)
  UnansweredCalls { doubled, history }
}

pub fn UnansweredCalls.advance(edit self, flow: Flow, period: Period) {
  proved require @are_ready_for(flow, period.first) and flow.is_steady(period)
  claim @are_at(flow, period) and @are_ready_for(flow, period.last + 1)

  @history.advance(@doubled, period)
}

// The age of the youngest such call at the goodbye, or none if there's no such call.
pub fn UnansweredCalls.age_at(self, flow: Flow, period: Period, goodbye: StepId) -> Age? {
  proved require @are_at(flow, period) and goodbye < flow.steps.size and flow.is_goodbye(goodbye)
  claim is_youngest(flow, period, goodbye, result) and result == @youngest(flow, goodbye)

  proof youngest_is_right(flow, @doubled, @history, period, goodbye)
  @history.age_at(twin(flow, goodbye, true))
}

// Traces that call back to the start.
pub fn UnansweredCalls.call_to(self, flow: Flow, period: Period, goodbye: StepId) -> Example {
  proved require @are_at(flow, period) and goodbye < flow.steps.size and flow.is_goodbye(goodbye)
  claim result.leads_to(flow, period.first, true, goodbye) and ends_unanswered(flow, result)
  claim @youngest(flow, goodbye) == result.age()

  copied = @history.call_to(@doubled, twin(flow, goodbye, true))
  example = Example {
    earlier: copied.earlier.map(leg => Leg { ago: leg.ago, route: original_route(leg.route) }),
    route: original_route(copied.route),
  }

  proof examples_go_alike(flow, @doubled, period.first, copied, example, goodbye)
  example
}

fn original_route(route: Route) -> Route {
  claim is_original_route(route, result)

  Route {
    origin: original(route.origin),
    hops: route.hops.map(hop => Hop { ..hop, from: original(hop.from) }),
  }
}

// The step's copy for this kind of caller. Both kinds leave a menu or a ring in the same ways, so
// they share one copy, and an example takes the shortest way to it.
fn twin(flow: Flow, step: StepId, is_unanswered: Bool) -> StepId {
  require step < flow.steps.size

  if is_unanswered and not flow.is_menu_or_ring(step) { 2 * step + 1 } else { 2 * step }
}

// The step that this is a copy of.
fn original(id: StepId) -> StepId { id / 2 }

fn is_unanswered_twin(id: StepId) -> Bool { id % 2 == 1 }

fn double(flow: Flow) -> Flow {
  claim is_double(flow, result)

  steps = List.filled_by(2 * flow.steps.size, id => Step {
    ..flow.steps[original(id)],
    action: twin_action(flow, original(id), is_unanswered_twin(id)),
  })

  doubled = Flow { ..flow, steps, start: twin(flow, flow.start, false), pieces: Map(), limit: none }
  prove every id in 0..doubled.steps.size { is_copy(flow, doubled, id) } by {
    twin_is_copy(flow, doubled, id)
  }

  doubled
}

fn twin_action(flow: Flow, step: StepId, is_unanswered: Bool) -> Action {
  claim is_twin_action(flow, step, is_unanswered, result)

  action = flow.steps[step].action
  match action {
    :say(text, next) => :say(text, twin(flow, next, is_unanswered))
    // A name can't stand for both copies of a piece. Hours with no branches go straight on too.
    :include(piece) => :hours([], twin(flow, flow.pieces[piece], is_unanswered))
    :hours(branches, otherwise) => :hours(
      branches.map(branch => HoursBranch {
        ..branch,
        next: twin(flow, branch.next, is_unanswered),
      }),
      twin(flow, otherwise, is_unanswered),
    )
    :menu(prompt, choices, silence) => :menu(
      prompt,
      choices.map(choice => Choice { ..choice, next: twin(flow, choice.next, false) }),
      twin(flow, silence, true),
    )
    :ring(group, unanswered) => :ring(group, twin(flow, unanswered, true))
    :fallback(_) | :hang_up | :goodbye | :gap(_) => action
  }
}
