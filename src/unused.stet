// Finds the hours that are never used, since the branches above them cover all their minutes.
import ./flow { Flow, HoursBranch }
import ./tokens { Place }
import ./week { Period }

// Where each such branch begins, whether or not a call gets to its step.
pub fn find(flow: Flow) -> List<Place> {
  periods = week.divide(flow.spans())
  var places = List<Place>()
  for step in flow.steps {
    :hours(branches, _) = step.action else continue
    is_taken = taken(branches, periods)
    for index, branch in branches {
      if not is_taken[index] { places.push(branch.place) }
    }
  }

  places
}

// Says for each branch whether it's ever the first that's open.
fn taken(branches: [HoursBranch], periods: [Period]) -> List<Bool> {
  var is_taken = List.filled(branches.size, false)
  for period in periods {
    if branches.find_where(branch => branch.covers(period.first)) is some(index) {
      is_taken[index] = true
    }
  }

  is_taken
}
