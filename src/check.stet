// Decides, for each period of the week, where callers can be stranded.
import ./flow { Flow, StepId }
import ./search { Search }
import ./week { Minute, Period }

// The kinds of caller who are tried, simplest first.
pub table Caller | may_press: Bool {
  silent         | false
  pressing       | true
}

pub table Fault | fails_file: Bool {
  dead_end      | true
}

// `caller` is the simplest one who meets the fault.
pub data Finding { fault: Fault, step: StepId, caller: Caller }

// `helps_silent_caller`: one who presses nothing, and whom nobody answers, gets to an approved
// fallback.
pub data PeriodCheck { period: Period, helps_silent_caller: Bool, findings: List<Finding> }

pub fn check(flow: Flow) -> List<PeriodCheck> {
  week.divide(flow.spans()).map(period => PeriodCheck {
    period,
    helps_silent_caller: helps_silent_caller(flow, period.first),
    findings: findings_at(flow, period.first),
  })
}

pub fn passes(checks: [PeriodCheck]) -> Bool {
  checks.all(
    each => each.helps_silent_caller and not each.findings.any(found => found.fault.fails_file)
  )
}

fn helps_silent_caller(flow: Flow, minute: Minute) -> Bool {
  // A call that lasts for more steps than there are is going round a loop.
  var step = flow.start
  for _ in 0..flow.steps.size { step = flow.after_waiting(step, minute) else break }
  flow.is_approved_fallback(step)
}

pub fn Caller.search(self, flow: Flow, minute: Minute) -> Search {
  Search(flow, minute, [flow.start], @may_press)
}

fn findings_at(flow: Flow, minute: Minute) -> List<Finding> {
  searches = Caller.all.map(caller => caller.search(flow, minute))
  var findings = List<Finding>()
  for step in 0..flow.steps.size {
    if flow.is_dead_end(step) and first_to_reach(searches, step) is some(caller) {
      findings.push(Finding { fault: :dead_end, step, caller })
    }
  }

  findings
}

// `searches` has one for each Caller.
fn first_to_reach(searches: [Search], step: StepId) -> Caller? {
  Caller.all.first_where(caller => searches[Int(caller)].reaches(step))
}
