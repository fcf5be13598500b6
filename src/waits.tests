import ./samples { at, flow_of }

fn check_of(text: Str) -> WaitCheck {
  check(flow_of(text), true) else panic("the file has a limit")
}

// The waits from the file's only `press`.
fn key_in(text: Str) -> OriginCheck { check_of(text).origins[1] }

expect check(flow_of(`start { ring "a" 60m }`), true) is none and passes(none)

test "with no limit, a routing is timed only if it passes otherwise and has every length" {
  text = `start { say "a" 1s ring "b" 60m }`
  expect not passes(check(flow_of(text), true))
  expect check(flow_of(text), false) is none
  expect check(flow_of(text + ` piece spare { say "c" }`), true) is none
}

test "exactly the limit is fine, and a second more isn't" {
  expect passes(check_of(`max-wait 1m start { say "a" 59s ring "b" 1s }`))
  expect not passes(check_of(`max-wait 1m start { say "a" 59s ring "b" 2s }`))
  expect passes(check_of(`max-wait 60m start { ring "b" 60m }`))
  expect not passes(check_of(`max-wait 60m start { say "a" 1s ring "b" 60m }`))
}

test "a key begins a wait afresh" {
  checked = check_of(`max-wait 1m start { menu "a" 50s { press 2, 1 { ring "b" 40s } } }`)
  expect checked.origins.map(each => (each.origin.key?.button, each.survey.longest))
    == [(none, 50), (:one, 40)]
  expect checked.longest() == 50
}

test "a key that no call gets to begins no wait" {
  text = `max-wait 1m start { hangup } piece p { menu "a" 5m { press 1 { ring "b" 5m } } }`
  expect check_of(text).longest() == 0
}

// A menu is open until 23:30 on Sunday, and its key leads to a long ring in the given hours.
fn late_menu(hours: Str) -> Text {
  `
    max-wait 1m
    start { hours { sun 09:00-23:30 { menu "a" 5s { press 1 { include p } } } } }
    piece p { hours { HOURS { ring "b" 2m } } }
    `.replace("HOURS", hours)
}

test "a key can be pressed for as long as a call can be at its menu, into the next week" {
  key = key_in(late_menu("mon 00:29-09:00"))
  expect key.survey == Survey {
    longest: 120,
    second: at(:mon, 0, 29) * 60,
    too_long: [Period { first: at(:mon, 0, 29), last: at(:mon, 0, 29) }],
  }

  expect key.approach?.example.age() == 60
  expect key_in(late_menu("mon 00:30-09:00")).survey.longest == 0
}

test "the longest wait is the earliest of its equals, and a new call is made in its minute" {
  key = key_in(
    late_menu("sun 10:00-11:00, sun 12:00-13:00").replace("include", `say "c" 1s include`)
  )
  expect key.survey.second == at(:sun, 10) * 60 - 1 and key.survey.too_long.size == 2
  expect key.approach is some(call) and call.minute == at(:sun, 9, 59) and call.example.age() == 0
}
