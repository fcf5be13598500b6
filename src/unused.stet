// Finds the hours that are never used, since the branches above them cover all their minutes.
import ./flow { Flow, HoursBranch }
import ./tokens { Place }
import ./week { Minute, Period }

// Where each such branch begins, whether or not a call gets to its step.
pub fn find(flow: Flow) -> List<Place> {
  claim every place: Place {
    result.has(place) == any step in flow.steps {
      step.action is :hours(branches, _) and has_unused(branches, place)
    }
  }

  periods = week.divide(flow.spans())
  var places = List<Place>()
  for step in flow.steps {
    :hours(branches, _) = step.action else continue
    places.append(places_in(branches, periods))
  }

  places
}

fn places_in(branches: [HoursBranch], periods: [Period]) -> List<Place> {
  proved require stand_for_the_week(periods, branches)
  claim every place: Place { result.has(place) == has_unused(branches, place) }

  is_taken = taken(branches, periods)
  var places = List<Place>()
  for index, branch in branches {
    invariant every place: Place {
      places.has(place) == any i in 0..index {
        branches[i].place == place and is_covered_from_above(branches, i)
      }
    }

    if not is_taken[index] { places.push(branch.place) }
  }

  places
}

// Says for each branch whether it's ever the first that's open.
fn taken(branches: [HoursBranch], periods: [Period]) -> List<Bool> {
  proved require stand_for_the_week(periods, branches)
  claim result.size == branches.size
    and every i in 0..branches.size { result[i] != is_covered_from_above(branches, i) }

  var is_taken = List.filled(branches.size, false)
  for done, period in periods {
    invariant is_taken.size == branches.size and every i in 0..branches.size {
      is_taken[i] == any earlier in periods[..done] { is_first_open(branches, i, earlier.first) }
    }

    if branches.find_where(branch => branch.covers(period.first)) is some(index) {
      is_taken[index] = true
    }
  }

  is_taken
}

spec fn has_unused(branches: [HoursBranch], place: Place) -> Bool {
  any i in 0..branches.size {
    branches[i].place == place and is_covered_from_above(branches, i)
  }
}

// Whether the branches above this one, taken together, are open whenever it is.
spec fn is_covered_from_above(branches: [HoursBranch], index: Int) -> Bool {
  every minute: Minute { not is_first_open(branches, index, minute) }
}

spec fn is_first_open(branches: [HoursBranch], index: Int, minute: Minute) -> Bool {
  0 <= index < branches.size
    and is_open(branches[index], minute)
    and every above in 0..index { not is_open(branches[above], minute) }
}

spec fn is_open(branch: HoursBranch, minute: Minute) -> Bool {
  any span in branch.spans { week.is_open_by_the_clock(span, minute) }
}

// Whether each minute is in a period, whose first minute has the same branches open.
spec fn stand_for_the_week(periods: [Period], branches: [HoursBranch]) -> Bool {
  (every minute: Minute {
    any period in periods { period.has(minute) }
  })
    and every period in periods {
      every branch in branches {
        every minute in period.first..=period.last {
          is_open(branch, minute) == is_open(branch, period.first)
        }
      }
    }
}
