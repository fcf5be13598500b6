// Decides what the report lists, and in what order.
import ./checkup { Checkup }
import ./faults
import ./flow { Flow }
import ./goodbyes { CutOff }
import ./lengths { Length }
import ./problems { Problem }
import ./tokens { Place }
import ./waits { OriginCheck, WaitCheck }
import ./week { Period }

pub type Entry =
  | problem(Problem)
  | cut_off(CutOff)
  | long_wait(OriginCheck, limit: Length)
  | unused_hours(Place)

// Returns the entries in the order of the files' names and lines.
pub fn entries(flow: Flow, checkup: Checkup) -> List<Entry> {
  proved require faults.is_ready_to_report(flow, checkup.by_period)
  claim every problem in problems.gather(flow, checkup.by_period) { result.has(:problem(problem)) }
  claim every cut_off in checkup.cut_offs { result.has(:cut_off(cut_off)) }
  claim has_long_waits(result, checkup.timing)
  claim every place in checkup.unused_hours { result.has(:unused_hours(place)) }

  // The sort is stable, so this is the order on each line.
  all = problems.gather(flow, checkup.by_period).map(problem => Entry.problem(problem))
    + checkup.cut_offs.map(cut_off => Entry.cut_off(cut_off))
    + long_waits(checkup.timing)
    + checkup.unused_hours.map(place => Entry.unused_hours(place))
  all.sorted_by(entry => entry.file_and_line(flow))
}

// Returns them in written order.
fn long_waits(timing: WaitCheck?) -> List<Entry> {
  claim has_long_waits(result, timing)

  checked = timing else return []
  in_order = checked.too_long().sorted_by(each => each.origin.spot.token)
  in_order.map(each => Entry.long_wait(each, checked.limit))
}

spec fn has_long_waits(listed: [Entry], timing: WaitCheck?) -> Bool {
  checked = timing else return true
  every each in checked.origins {
    if each.survey.longest > checked.limit { listed.has(:long_wait(each, checked.limit)) }
  }
}

fn Entry.file_and_line(self, flow: Flow) -> (Text, Int) {
  place = match self {
    :problem(problem) => flow.steps[problem.steps[0]].place
    :cut_off(cut_off) => flow.steps[cut_off.goodbye].place
    :long_wait(each, _) => each.origin.spot.place
    :unused_hours(branch) => branch
  }

  (copy place.file, place.line)
}

// Any other entry is a warning.
pub fn Entry.fails_file(self) -> Bool {
  match self {
    :problem(problem) => problem.fault.fails_file
    :long_wait(_, _) => true
    :cut_off(_) | :unused_hours(_) => false
  }
}

// The periods in which a new caller who presses nothing doesn't get to an approved fallback.
pub fn stranded_periods(checkup: Checkup) -> List<Period> {
  checkup.by_period.filter(each => not each.helps_silent_caller).map(each => each.period)
}
