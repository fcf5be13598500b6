import ./samples { flow_of }

fn report_on(text: Str) -> Text {
  flow = flow_of(text)
  lines(flow, Checkup(flow)).join("\n")
}

test "each dead end has its hours, and a day, a time and keys that lead to it" {
  text = `
    approve "Voicemail"
    start {
      hours {
        mon-fri 09:00-17:00 {
          menu "Main" {
            press 2 { menu "More" { press # { ring "Team" } silence { fallback "Voicemial" } } }
            silence { fallback "Voicemail" }
          }
        }
        daily 17:00-09:00 { fallback "Voicemail" }
      }
    }
    `
  expect report_on(text) == `
    a.flow:3: DEAD END: these hours don't cover this time, and have no otherwise branch
      When:    Sat-Sun 09:00-17:00
      Example: call on Sat 09:00 and press nothing

    a.flow:6: DEAD END: this ring has no unanswered branch
      When:    Mon-Fri 09:00-17:00
      Example: call on Mon 09:00 and press 2, #
      Path:    press 2 > press # > no answer from "Team"

    a.flow:6: DEAD END: the fallback "Voicemial" isn't approved
      When:    Mon-Fri 09:00-17:00
      Example: call on Mon 09:00 and press 2
      Path:    press 2 > silence

    FAIL: 3 problems. Every minute of the week was checked, in 15 periods.
    A caller who presses nothing can be stranded: Sat-Sun 09:00-17:00
    `
}

test "a loop is shown once, from where the caller enters it" {
  text = `
    approve "Voicemail"
    piece hold { say "Please hold" include queue }
    piece queue { ring "Team" { unanswered { include hold } } }
    piece more { menu "More" { press 0 { fallback "Voicemail" } silence { include more } } }
    piece old { include old }
    start {
      hours {
        sat 22:00-02:00 {
          menu "Main" { press 1 { include queue } press 2 { include more } silence { fallback "Voicemail" } }
        }
        otherwise { fallback "Voicemail" }
      }
    }
    `
  expect report_on(text) == `
    a.flow:3: LOOP WITH NO EXIT: whatever the caller presses, the call never gets to a fallback
      When:    Sat 22:00-02:00
      Example: call on Sat 22:00 and press 1
      Path:    press 1
      Loop:    ring "Team" > include hold > say "Please hold" > include queue > and round again

    a.flow:4: WARNING: a caller who stops pressing keys here never gets to a fallback
      When:    Sat 22:00-02:00
      Example: call on Sat 22:00 and press 2
      Path:    press 2
      Loop:    menu "More" > include more > and round again

    a.flow:5: LOOP WITH NO EXIT: whatever the caller presses, the call never gets to a fallback
      When:    all week
      Example: none, since no call gets into this loop
      Loop:    include old > and round again

    FAIL: 2 problems, with 1 warning. Every minute of the week was checked, in 3 periods.
    `
}

test "a caller can be stranded by hours that close during the call" {
  text = `
    approve "Voicemail"
    piece team { hours { mon-fri 09:00-17:00 { fallback "Voicemail" } } }
    start {
      hours {
        mon-fri 09:00-17:00 {
          menu "Main" {
            press 1 { menu "More" { press 2 { ring "Desk" { unanswered { include team } } } silence { fallback "Voicemail" } } }
            silence { fallback "Voicemail" }
          }
        }
        otherwise { fallback "Voicemail" }
      }
    }
    `
  expect report_on(text) == `
    a.flow:2: DEAD END: these hours don't cover this time, and have no otherwise branch
      When:    calls still going on at Mon-Fri 17:00
      Example: call on Mon 16:59 and press 1, 2
      Path:    press 1 > press 2 > 17:00 comes during ring "Desk" > no answer from "Desk"

    FAIL: 1 problem. Every minute of the week was checked, in 11 periods.
    `
}

test "an example says which menus to wait through before a key" {
  text = `
    approve "v"
    start { menu "a" { press 1 { fallback "v" } silence { include b } } }
    piece b { menu "b" { press 1 { include c } silence { fallback "v" } } }
    piece c { menu "c" { press 2 { fallback "v" } silence { menu "d" { press 2 { menu "e" {} } silence { fallback "v" } } } } }
    `
  expect report_on(text) == `
    a.flow:4: DEAD END: this menu has no silence branch
      When:    all week
      Example: call on Mon 00:00 and press nothing, then 1, then nothing, then 2
      Path:    silence > press 1 > silence > press 2 > silence

    FAIL: 1 problem. Every minute of the week was checked, in 1 period.
    `
}

// The team closes at 17:00, and its backup at the given time.
fn team_with_backup(closes: Str) -> Text {
  text = `
    approve "Voicemail"
    start { hours { daily 09:00-17:00 { include team } otherwise { fallback "Voicemail" } } }
    piece team { ring "Team" { unanswered { include backup } } }
    piece backup { hours { daily 09:00-CLOSES { fallback "Voicemail" } } }
    `
  text.replace("CLOSES", closes)
}

test "a call that begins at 16:59 may be on the line at 17:59, but not at 18:00" {
  expect report_on(team_with_backup("17:59")) == `
    a.flow:4: DEAD END: these hours don't cover this time, and have no otherwise branch
      When:    calls still going on at daily 17:59
      Example: call on Mon 16:59 and press nothing
      Path:    17:59 comes during ring "Team" > no answer from "Team"

    FAIL: 1 problem. Every minute of the week was checked, in 22 periods.
    `
  expect report_on(team_with_backup("18:00")) == `
    PASS: no dead ends or loops without an exit. Every minute of the week was checked, in 22 periods.
    `
}

test "a path names each step during which the clock moves on" {
  text = `
    approve "Voicemail"
    start { hours { mon-fri 09:00-17:00 { include day } otherwise { fallback "Voicemail" } } }
    piece day { menu "For advice, press 1." { press 1 { include advice } silence { fallback "Voicemail" } } }
    piece advice { hours { mon-fri 09:00-17:10 { fallback "Voicemail" } otherwise { include late } } }
    piece late { hours { mon-fri 17:10-17:30 { ring "Late shift" { unanswered { include last } } } otherwise { fallback "Voicemail" } } }
    piece last { hours { mon-fri 09:00-17:30 { fallback "Voicemail" } otherwise { hangup } } }
    `
  expect report_on(text) == `
    a.flow:6: DEAD END: the line hangs up on the caller
      When:    calls still going on at Mon-Fri 17:30
      Example: call on Mon 16:59 and press 1
      Path:    17:10 comes during menu "For advice, press 1." > press 1 > 17:30 comes during ring "Late shift" > no answer from "Late shift"

    FAIL: 1 problem. Every minute of the week was checked, in 21 periods.
    `
}

test "a call is followed past the end of Sunday, and into a silent loop" {
  text = `
    approve "Voicemail"
    start { hours { sun 20:00-23:45 { include team } otherwise { fallback "Voicemail" } } }
    piece team { ring "Team" { unanswered { include backup } } }
    piece backup { hours { sun 20:00-00:15 { fallback "Voicemail" } otherwise { include hold } } }
    piece hold { menu "To leave a message, press 1." { press 1 { fallback "Voicemail" } silence { include hold } } }
    `
  expect report_on(text) == `
    a.flow:5: SILENT LOOP: a caller who presses nothing never gets to a fallback
      When:    calls still going on at Mon 00:15
      Example: call on Sun 23:44 and press nothing
      Path:    00:15 comes during ring "Team" > no answer from "Team"
      Loop:    menu "To leave a message, press 1." > include hold > and round again

    FAIL: 1 problem. Every minute of the week was checked, in 4 periods.
    `
}

test "no time passes between one hours step and the next" {
  text = `
    approve "Voicemail"
    start { say "Welcome." hours { daily 09:00-17:00 { include backup } otherwise { fallback "Voicemail" } } }
    piece backup { hours { daily 09:00-17:05 { ring "Backup" { unanswered { fallback "Voicemail" } } } } }
    `
  expect report_on(text) == `
    PASS: no dead ends or loops without an exit. Every minute of the week was checked, in 22 periods.
    `
}

test "a problem that one change leads to gets no more times from longer calls" {
  text = `
    approve "Voicemail"
    start { hours { daily 09:00-17:00 { include team } daily 17:00-17:30 { say "We have just closed." fallback "Voicemail" } otherwise { fallback "Voicemail" } } }
    piece team { ring "Team" { unanswered { include backup } } }
    piece backup { hours { daily 09:00-17:00 { fallback "Voicemail" } } }
    `
  expect report_on(text) == `
    a.flow:4: DEAD END: these hours don't cover this time, and have no otherwise branch
      When:    calls still going on at daily 17:00
      Example: call on Mon 16:59 and press nothing
      Path:    17:00 comes during ring "Team" > no answer from "Team"

    FAIL: 1 problem. Every minute of the week was checked, in 22 periods.
    `
}

test "a loop with no exit that only a long call gets into has that call as its example" {
  text = `
    approve "Voicemail"
    start { hours { daily 09:00-17:00 { include team } otherwise { fallback "Voicemail" } } }
    piece team { ring "Team" { unanswered { include backup } } }
    piece backup { hours { daily 09:00-17:05 { fallback "Voicemail" } otherwise { include hold } } }
    piece hold { say "Please hold." include hold }
    `
  expect report_on(text) == `
    a.flow:5: LOOP WITH NO EXIT: whatever the caller presses, the call never gets to a fallback
      When:    calls still going on at daily 17:05
      Example: call on Mon 16:59 and press nothing
      Path:    17:05 comes during ring "Team" > no answer from "Team"
      Loop:    say "Please hold." > include hold > and round again

    FAIL: 1 problem. Every minute of the week was checked, in 22 periods.
    `
}

test "a long call that isn't listed doesn't reorder the problems on one line" {
  text = `
    approve "v"
    start { hours { mon 09:00-17:00 { say "a" include b } tue 09:00-17:00 { include ends } otherwise { fallback "v" } } }
    piece b { hours { mon 09:00-17:05 { fallback "v" } otherwise { include ends } } }
    piece ends { hours { tue 09:00-10:00 { fallback "first" } otherwise { fallback "second" } } }
    `
  examples = report_on(text).lines().filter(line => line.contains("Example"))
  expect examples == [
    "  Example: call on Tue 09:00 and press nothing",
    "  Example: call on Tue 10:00 and press nothing",
  ]
}

test "long waits on one line follow its other problems, in written order" {
  inner = `menu "b" 1s { press 1 { ring "c" 3m } }`
  text = `max-wait 1m piece p { menu "a" 1s { press 3 { say "d" 2m INNER } press 2 { ring "e" 4m } } }`.replace(
    "INNER",
    inner,
  ) + ` start { say "f" 5m include p }`
  headings = report_on(text).lines().filter(line => line.starts_with("a.flow:1: "))
  expect headings[..4].all(heading => heading.contains("DEAD END"))
  expect headings[4..].map(heading => copy heading.words().list()[7])
    == ["2m1s", "3m", "4m", "5m1s"]
}

test "a wait in a loop that takes no time is over 60m, and is shown as far as that loop" {
  text = `
    max-wait 1m
    start { say "Hello" 5s include spin }
    piece spin { include spin }
    `
  expect report_on(text) == `
    a.flow:2: LONG WAIT: a caller can wait over 60m from here, and the limit is 1m
      When:    all week
      Example: call on Mon 00:00 and press nothing
      Wait:    Mon 00:00:00 > say "Hello" 5s

    a.flow:3: LOOP WITH NO EXIT: whatever the caller presses, the call never gets to a fallback
      When:    all week
      Example: call on Mon 00:00 and press nothing
      Loop:    include spin > and round again

    FAIL: 2 problems. Every minute of the week was checked, in 1 period.
    A caller who presses nothing can be stranded: all week
    The longest wait is over 60m, and the limit is 1m.
    `
}

test "a key may be pressed well after the last change of hours in its path" {
  text = `
    approve "v" max-wait 2m
    start { hours { tue 09:00-17:00 { include main } otherwise { fallback "v" } } }
    piece main { menu "Main" 5s { press 1 { ring "Team" 2m { unanswered { include late } } } silence { fallback "v" } } }
    piece late { hours { tue 17:30-23:00 { say "Sorry" 1s fallback "v" } otherwise { fallback "v" } } }
    `
  expect report_on(text).starts_with(`
    a.flow:3: LONG WAIT: a caller can wait 2m1s from here, and the limit is 2m
      When:    Tue 17:28-18:00
      Example: call on Tue 16:59 and press 1
      Path:    17:00 comes during menu "Main" 5s > press 1
      Wait:    Tue 17:28:00 > ring "Team" 2m > say "Sorry" 1s
    `)
}

expect report_on(`approve "v" max-wait 1s start { fallback "v" }`)
  .ends_with("\nThe longest wait is 0s, and the limit is 1s.")

test "unused hours are listed after anything else on their line, once for each branch" {
  text = `max-wait 1m start { hours { daily 00:00-24:00 { ring "a" 2m } mon 09:00-17:00 {} tue 09:00-17:00 {} } }`
  headings = report_on(text).lines().filter(line => line.starts_with("a.flow:1: "))
  expect headings.map(heading => copy heading.words().list()[1])
    == ["DEAD", "LONG", "WARNING:", "WARNING:"]
  expect report_on(text).contains("FAIL: 2 problems, with 2 warnings.")
}

test "with no limit, hours that hand a silent caller back and forth for ever fail the file" {
  text = `
    approve "v"
    start { include a }
    piece a { hours { EVEN { ring "A" 10m { unanswered { include b } } } otherwise { fallback "v" } } }
    piece b { hours { EVEN { fallback "v" } otherwise { ring "B" 10m { unanswered { include a } } } } }
    `
  even = List.filled_by(72, n => "daily {times.clock(n * 20)}-{times.clock(n * 20 + 10)}")
  routing = text.replace("EVEN", even.join(", "))
  expect report_on(routing).contains("a.flow:2: LONG WAIT: a caller can wait over 60m")
  expect report_on(routing) == report_on(routing + " max-wait 60m")
}

// The team closes at 23:30 on Sunday, and its callers get to a goodbye from the given time on.
fn team_then_goodbye(from: Str) -> Text {
  text = `
    approve "v"
    start { hours { sun 09:00-23:30 { menu "Main" { press 1 { include team } press 9 { include bye } silence { fallback "v" } } } otherwise { fallback "v" } } }
    piece team { hours { sun 09:00-23:30 { ring "Team" { unanswered { say "Sorry." include after } } } otherwise { fallback "v" } } }
    piece after { hours { sun 09:00-FROM { fallback "v" } otherwise { include bye } } }
    piece bye { goodbye }
    `
  text.replace("FROM", from)
}

test "an unanswered ring is remembered for a call's 60 minutes, into Monday" {
  expect report_on(team_then_goodbye("00:29")) == `
    a.flow:5: WARNING: this goodbye can end the call after an unanswered ring or a silence
      When:    calls still going on at Mon 00:29
      Example: call on Sun 23:29 and press 1
      Path:    press 1 > no answer from "Team" > 00:29 comes during say "Sorry."

    PASS: no dead ends or loops without an exit, with 1 warning. Every minute of the week was checked, in 4 periods.
    `
  expect not report_on(team_then_goodbye("00:30")).contains("WARNING")
}

test "a goodbye's example has the ring or the silence, though a key leads there sooner" {
  text = `
    approve "v"
    start { menu "a" { press 1 { include b } silence { fallback "v" } } }
    piece b { menu "b" { press 1 { include bye } silence { say "c" include bye } } }
    piece bye { goodbye }
    `
  expect report_on(text).contains("and press 1\n  Path:    press 1 > silence\n")
}

test "on one line, a goodbye's warning comes after the dead ends and before the long waits" {
  text = `max-wait 1m start { menu "a" 1s { press 1 { ring "b" 2m { unanswered { goodbye } } } } }`
  headings = report_on(text).lines().filter(line => line.starts_with("a.flow:1: "))
  expect headings.map(heading => copy heading.words().list()[1]) == ["DEAD", "WARNING:", "LONG"]
}

// New calls are cut off at one goodbye on Tuesday at 09:00, and at another an hour later. Monday's
// calls get to that other one too, if they last until the given time.
fn goodbye_examples(from: Str) -> List<Text> {
  text = `
    approve "v"
    start { hours { mon-tue 09:00-17:00 { menu "a" { press 1 { include b } silence { fallback "v" } } } otherwise { fallback "v" } } }
    piece b { hours { mon-tue 09:00-17:00 { ring "c" { unanswered { include d } } } otherwise { fallback "v" } } }
    piece d { hours { mon 09:00-FROM { fallback "v" } otherwise { include ends } } }
    piece ends { hours { tue 09:00-10:00 { goodbye } otherwise { goodbye } } }
    `
  report_on(text.replace("FROM", from))
    .lines()
    .filter_map(line => line.strip_prefix("  Example: call on ").map(example => copy example))
}

test "goodbyes on one line are in the order that they're found, but a long call moves none up" {
  expect goodbye_examples("17:00") == ["Tue 10:00 and press 1", "Tue 09:00 and press 1"]
  expect goodbye_examples("17:05") == ["Tue 09:00 and press 1", "Tue 10:00 and press 1"]
}

test "a path names a message twice if it has to be heard again after the ring" {
  text = `
    approve "v"
    start { hours { mon 09:00-17:00 { menu "a" { press 1 { include b } silence { fallback "v" } } } otherwise { fallback "v" } } }
    piece b { hours { mon 09:00-17:00 { include hold } otherwise { fallback "v" } } }
    piece hold { say "Hold" hours { mon 17:00-17:05 { ring "c" { unanswered { include again } } } mon 17:05-18:00 { goodbye } otherwise { fallback "v" } } }
    piece again { hours { mon 17:00-17:05 { include hold } otherwise { fallback "v" } } }
    `
  expect report_on(text).contains(
    `press 1 > 17:00 comes during say "Hold" > no answer from "c" > 17:05 comes during say "Hold"`
  )
}
