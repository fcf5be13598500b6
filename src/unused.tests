import ./samples { flow_of }

// The lines of the unused branches, if each of these hours begins a line of one step.
fn unused_of(hours: [Str]) -> List<Int> {
  branches = hours.map(text => "{text} \{}").join("\n")
  find(flow_of("start \{} piece spare \{ hours \{ {branches} otherwise \{} } }"))
    .map(place => place.line)
}

test "the branches above may cover a branch between them, even across the end of Sunday" {
  expect unused_of(["sun 22:00-24:00", "mon 00:00-02:00", "sun 22:00-02:00"]) == [3]
  expect unused_of(["sun 22:00-02:00", "sun 22:00-24:00", "mon 00:00-02:00"]) == [2, 3]
}

test "one minute of its own is enough for a branch" {
  expect unused_of(["sun 22:00-23:59", "mon 00:00-02:00", "sun 22:00-02:00"]) == []
  expect unused_of(["daily 09:00-17:00", "wed 12:00-14:00, fri 16:00-17:01"]) == []
}

test "neither a branch below nor an outer step covers one, and `otherwise` is never listed" {
  expect unused_of(["wed 12:00-14:00", "daily 00:00-24:00"]) == []
  expect find(flow_of(`start { hours { mon 09:00-17:00 { hours { tue 09:00-17:00 {} } } } }`)) == []
}

test "a branch has the line on which its hours begin" {
  expect unused_of(["daily 09:00-17:00", "wed,\nthu\n12:00-14:00\n"]) == [2]
}
