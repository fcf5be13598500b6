import ./samples { flow_of }

fn report_on(text: Str) -> Text {
  flow = flow_of(text)
  lines(flow, check.check(flow)).join("\n")
}

test "each dead end has its hours, and a day, a time and keys that lead to it" {
  text = `
    approve "Voicemail"
    start {
      hours {
        mon-fri 09:00-17:00 {
          menu "Main" {
            press 2 { menu "More" { press # { ring "Team" } silence { fallback "Voicemial" } } }
            silence { fallback "Voicemail" }
          }
        }
        daily 17:00-09:00 { fallback "Voicemail" }
      }
    }
    `
  expect report_on(text) == `
    a.flow:3: DEAD END: these hours don't cover this time, and have no otherwise branch
      When:    Sat-Sun 09:00-17:00
      Example: call on Sat 09:00 and press nothing

    a.flow:6: DEAD END: this ring has no unanswered branch
      When:    Mon-Fri 09:00-17:00
      Example: call on Mon 09:00 and press 2, #
      Path:    press 2 > press # > no answer from "Team"

    a.flow:6: DEAD END: the fallback "Voicemial" isn't approved
      When:    Mon-Fri 09:00-17:00
      Example: call on Mon 09:00 and press 2
      Path:    press 2 > silence

    FAIL: 3 problems. Every minute of the week was checked, in 15 periods.
    A caller who presses nothing can be stranded: Sat-Sun 09:00-17:00
    `
}
