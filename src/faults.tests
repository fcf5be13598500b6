import ./samples { at, flow_of }

// Each finding, with the first minute of its period.
fn found_in(text: Str) -> List<(Minute, Fault, Caller?)> {
  check(flow_of(text))
    .flat_map(each => each.findings.map(found => (each.period.first, found.fault, found.caller)))
}

fn file_passes(text: Str) -> Bool { passes(check(flow_of(text))) }

test "an unanswered ring has to end at an approved fallback" {
  ring = `start { ring "Team" { unanswered { fallback "Voicemail" } } }`
  expect file_passes(ring + ` approve "Voicemail"`)
  expect not file_passes(ring + each("", ` approve "voicemail"`))
  expect not file_passes(each(`start { ring "Team" }`, `start { hangup }`, `start {}`))
}

test "a dead end behind a key fails the file" {
  text = `approve "v" start { menu "m" { press 7 { hangup } silence { fallback "v" } } }`
  expect found_in(text) == [(0, :dead_end, :pressing)] and not file_passes(text)
}

test "one uncovered minute in the night is found" {
  text = `approve "v" start { hours { daily 02:00-01:59, tue-sun 01:00-03:00 { fallback "v" } } }`
  expect found_in(text) == [(at(:mon, 1, 59), :dead_end, :silent)] and not file_passes(text)
}

test "a dead end that no caller can reach isn't one" {
  expect file_passes(`approve "v" start { fallback "v" } piece unused { hangup }`)
  expect file_passes(`approve "v" start { hours { daily 00:00-24:00 { fallback "v" } } }`)
}

test "a silent caller may not be kept waiting for ever" {
  expect not file_passes(`start { include a } piece a { ring "Team" { unanswered { include a } } }`)
}

test "a loop with no exit is reported, even if no call gets into it" {
  pieces = `approve "v" piece a { menu "a" { press 1 { include b } silence { include b } } } piece b { include a }`
  expect found_in(pieces + ` start { include a }`) == [(0, :no_exit, :silent)]
  behind_key = pieces + ` start { menu "m" { press 1 { include b } silence { fallback "v" } } }`
  expect found_in(behind_key) == [(0, :no_exit, :pressing)] and not file_passes(behind_key)
  unused = pieces + ` start { fallback "v" }`
  expect found_in(unused) == [(0, :no_exit, none)] and not file_passes(unused)
}

test "a loop may have an exit at only some hours" {
  text = `approve "v" start { include a } piece a { hours { daily 00:01-24:00, tue-sun 00:00-00:01 { fallback "v" } otherwise { include a } } }`
  expect found_in(text) == [(0, :no_exit, :silent)]
}

test "a menu that repeats until a key is pressed fails only if a silent caller gets to it" {
  pieces = `approve "v" piece a { menu "a" { press 1 { fallback "v" } silence { include a } } }`
  first = pieces + ` start { include a }`
  expect found_in(first) == [(0, :silent_loop, :silent)] and not file_passes(first)
  second = pieces + ` start { menu "m" { press 1 { include a } silence { fallback "v" } } }`
  expect found_in(second) == [(0, :needs_key, :pressing)] and file_passes(second)
  expect found_in(pieces + ` start { fallback "v" }`) == []
}

test "going back to a menu by a key is no fault" {
  expect found_in(
    `approve "v" start { include a } piece a { menu "a" { press * { include a } silence { fallback "v" } } }`
  ) == []
}

test "the hours can change between two steps only if the call spends time there" {
  pieces = `approve "v" piece day { hours { sun 09:00-24:00 { fallback "v" } } }`
  start = `start { hours { sun 09:00-24:00 { STEPS } otherwise { fallback "v" } } }`
  expect found_in(pieces + start.replace("STEPS", `include day`)) == []
  expect found_in(pieces + start.replace("STEPS", `say "a" include day`))
    == [(0, :dead_end, :late_silent)]
}

test "a late silent caller doesn't hide the warning for the rest of the period" {
  text = `
    approve "v"
    start { hours { mon 00:00-09:00 { say "a" include b } otherwise { include m } } }
    piece b { hours { mon 09:00-10:00 { include a } otherwise { fallback "v" } } }
    piece m { menu "m" { press 1 { include b } silence { fallback "v" } } }
    piece a { menu "a" { press 1 { fallback "v" } silence { include a } } }
    `
  nine = at(:mon, 9)
  expect found_in(text).filter(found => found.0 == nine)
    == [(nine, :silent_loop, :late_silent), (nine, :needs_key, :pressing)]
}

test "a goodbye is a dead end for a caller who has pressed nothing" {
  text = each(
    `start { goodbye }`,
    `start { ring "Team" { unanswered { goodbye } } }`,
    `start { menu "m" { press 9 { goodbye } silence { goodbye } } }`,
  )
  expect found_in(text) == [(0, :dead_end, :silent)] and not file_passes(text)
}

test "a key chooses a goodbye, even if the caller is silent at a later menu" {
  text = `approve "v" start { menu "a" { press 3 { menu "b" { silence { goodbye } } } silence { fallback "v" } } }`
  expect found_in(text) == [] and file_passes(text)
}

test "a goodbye that no call gets to is no fault" {
  expect file_passes(`approve "v" start { fallback "v" } piece unused { goodbye }`)
}

test "a key to a goodbye doesn't excuse a loop that holds a silent caller" {
  text = `start { include a } piece a { menu "a" { press 9 { goodbye } silence { include a } } }`
  expect found_in(text) == [(0, :silent_loop, :silent)] and not file_passes(text)
}

test "a key to a goodbye doesn't hide a silent caller who gets there as the hours change" {
  text = `
    approve "v"
    start { hours { mon 09:00-17:00 { say "a" include b } otherwise { include m } } }
    piece b { hours { mon 09:00-CLOSES { fallback "v" } otherwise { include leave } } }
    piece m { menu "m" { press 9 { include leave } silence { fallback "v" } } }
    piece leave { goodbye }
    `
  expect found_in(text.replace("CLOSES", "17:00")) == [(at(:mon, 17), :dead_end, :late_silent)]
  expect found_in(text.replace("CLOSES", "17:59")) == [(at(:mon, 17, 59), :dead_end, :long_silent)]
  expect not file_passes(text.replace("CLOSES", each("17:00", "17:59")))
  expect file_passes(text.replace("CLOSES", "18:00"))
}
