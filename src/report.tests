import ./samples { flow_of }

fn report_on(text: Str) -> Text {
  flow = flow_of(text)
  lines(flow, check.check(flow)).join("\n")
}

test "each dead end has its hours, and a day, a time and keys that lead to it" {
  text = `
    approve "Voicemail"
    start {
      hours {
        mon-fri 09:00-17:00 {
          menu "Main" {
            press 2 { menu "More" { press # { ring "Team" } silence { fallback "Voicemial" } } }
            silence { fallback "Voicemail" }
          }
        }
        daily 17:00-09:00 { fallback "Voicemail" }
      }
    }
    `
  expect report_on(text) == `
    a.flow:3: DEAD END: these hours don't cover this time, and have no otherwise branch
      When:    Sat-Sun 09:00-17:00
      Example: call on Sat 09:00 and press nothing

    a.flow:6: DEAD END: this ring has no unanswered branch
      When:    Mon-Fri 09:00-17:00
      Example: call on Mon 09:00 and press 2, #
      Path:    press 2 > press # > no answer from "Team"

    a.flow:6: DEAD END: the fallback "Voicemial" isn't approved
      When:    Mon-Fri 09:00-17:00
      Example: call on Mon 09:00 and press 2
      Path:    press 2 > silence

    FAIL: 3 problems. Every minute of the week was checked, in 15 periods.
    A caller who presses nothing can be stranded: Sat-Sun 09:00-17:00
    `
}

test "a loop is shown once, from where the caller enters it" {
  text = `
    approve "Voicemail"
    piece hold { say "Please hold" include queue }
    piece queue { ring "Team" { unanswered { include hold } } }
    piece more { menu "More" { press 0 { fallback "Voicemail" } silence { include more } } }
    piece old { include old }
    start {
      hours {
        sat 22:00-02:00 {
          menu "Main" { press 1 { include queue } press 2 { include more } silence { fallback "Voicemail" } }
        }
        otherwise { fallback "Voicemail" }
      }
    }
    `
  expect report_on(text) == `
    a.flow:3: LOOP WITH NO EXIT: whatever the caller presses, the call never gets to a fallback
      When:    Sat 22:00-02:00
      Example: call on Sat 22:00 and press 1
      Path:    press 1
      Loop:    ring "Team" > include hold > say "Please hold" > include queue > and round again

    a.flow:4: WARNING: a caller who stops pressing keys here never gets to a fallback
      When:    Sat 22:00-02:00
      Example: call on Sat 22:00 and press 2
      Path:    press 2
      Loop:    menu "More" > include more > and round again

    a.flow:5: LOOP WITH NO EXIT: whatever the caller presses, the call never gets to a fallback
      When:    all week
      Example: none, since no call gets into this loop
      Loop:    include old > and round again

    FAIL: 2 problems, with 1 warning. Every minute of the week was checked, in 3 periods.
    `
}

test "a caller can be stranded by hours that close during the call" {
  text = `
    approve "Voicemail"
    piece team { hours { mon-fri 09:00-17:00 { fallback "Voicemail" } } }
    start {
      hours {
        mon-fri 09:00-17:00 {
          menu "Main" {
            press 1 { menu "More" { press 2 { ring "Desk" { unanswered { include team } } } silence { fallback "Voicemail" } } }
            silence { fallback "Voicemail" }
          }
        }
        otherwise { fallback "Voicemail" }
      }
    }
    `
  expect report_on(text) == `
    a.flow:2: DEAD END: these hours don't cover this time, and have no otherwise branch
      When:    calls still going on at Mon-Fri 17:00
      Example: call on Mon 16:59 and press 1, 2
      Path:    press 1 > press 2 > 17:00 comes during ring "Desk" > no answer from "Desk"

    FAIL: 1 problem. Every minute of the week was checked, in 11 periods.
    `
}

test "an example says which menus to wait through before a key" {
  text = `
    approve "v"
    start { menu "a" { press 1 { fallback "v" } silence { include b } } }
    piece b { menu "b" { press 1 { include c } silence { fallback "v" } } }
    piece c { menu "c" { press 2 { fallback "v" } silence { menu "d" { press 2 { menu "e" {} } silence { fallback "v" } } } } }
    `
  expect report_on(text) == `
    a.flow:4: DEAD END: this menu has no silence branch
      When:    all week
      Example: call on Mon 00:00 and press nothing, then 1, then nothing, then 2
      Path:    silence > press 1 > silence > press 2 > silence

    FAIL: 1 problem. Every minute of the week was checked, in 1 period.
    `
}
