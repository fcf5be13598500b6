// Runs the command on routings whose hours cross midnight, change during a call or are never used.
import server/scenarios { CommandResult }
import ./main { expect_run }

test "night hours run from Friday into Tuesday, in a file with comments and CR LF" with scenarios {
  line = `
    // The night line
    approve "Voicemail"
    start { hours {
      fri-mon 22:00-02:00 { include night } // four nights
      otherwise { fallback "Voicemail" }
    } }
    piece night { menu "Night line" {
      press 1, # { ring "Listeners" { unanswered { fallback "Voicemail" } } }
      press other { say "Sorry." include night }
      silence { fallback "Voicemail" }
    } }

    `
  stdout = `
    Mon, Fri-Sun 22:00-02:00
      include night
      menu "Night line"
        press 1, #:
          ring "Listeners"
            answered: a person
            unanswered:
              fallback "Voicemail" (approved)
        press 2, 3, 4, 5, 6, 7, 8, 9, 0, *:
          say "Sorry."
          include night (shown above)
        silence:
          fallback "Voicemail" (approved)

    Mon, Sat-Sun 02:00-22:00; Tue 02:00 to Fri 22:00
      fallback "Voicemail" (approved)

    PASS: no dead ends or loops without an exit. Every minute of the week was checked, in 9 periods.

    `
  expect_run([("line.flow", line.replace("\n", "\r\n"))], CommandResult { stdout })
}

test "a caller who waits through two changes of hours can fail the file" with scenarios {
  line = `
    approve "Voicemail"
    start { hours { daily 09:00-17:00 { include team } otherwise { fallback "Voicemail" } } }
    piece team { ring "Team" { unanswered { include backup } } }
    piece backup { hours { daily 09:00-17:05 { fallback "Voicemail" } } }
    `
  stdout = `
    daily 17:00-09:00
      fallback "Voicemail" (approved)

    daily 09:00-17:00
      include team
      ring "Team"
        answered: a person
        unanswered:
          include backup
          fallback "Voicemail" (approved)

    line.flow:4: DEAD END: these hours don't cover this time, and have no otherwise branch
      When:    calls still going on at daily 17:05
      Example: call on Mon 16:59 and press nothing
      Path:    17:05 comes during ring "Team" > no answer from "Team"

    FAIL: 1 problem. Every minute of the week was checked, in 22 periods.

    `
  expect_run([("line.flow", line)], CommandResult { exit_code: 1, stdout })
}

test "hours that the branches above cover get a warning, and an unused piece doesn't"
    with scenarios {
  line = `
    approve "Voicemail"
    start { hours {
      daily 09:00-17:00 { ring "Office" { unanswered { fallback "Voicemail" } } }
      wed 12:00-14:00 { ring "Cover" }
      wed 16:00-19:00 { say "Late opening." fallback "Voicemail" }
      wed 10:00-19:00 { hangup }
      otherwise { fallback "Voicemail" }
    } }
    piece spare { ring "Night" }
    `
  stdout = `
    Mon-Tue, Thu-Sun 17:00-09:00; Wed 19:00-09:00
      fallback "Voicemail" (approved)

    daily 09:00-17:00
      ring "Office"
        answered: a person
        unanswered:
          fallback "Voicemail" (approved)

    Wed 17:00-19:00
      say "Late opening."
      fallback "Voicemail" (approved)

    line.flow:4: WARNING: these hours are never used, since the branches above cover them

    line.flow:6: WARNING: these hours are never used, since the branches above cover them

    PASS: no dead ends or loops without an exit, with 2 warnings. Every minute of the week was checked, in 20 periods.

    `
  expect_run([("line.flow", line)], CommandResult { stdout })
}
