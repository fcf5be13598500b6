// Runs the command on routings that have dead ends and loops.
import server/scenarios { CommandResult }
import ./main { expect_run }

test "each kind of dead end is marked in the outline, and listed with its keys" with scenarios {
  line = `
    approve "Voicemail"
    start { menu "Main" {
      press 1 { ring "Team" }
      press 2 { fallback "voicemail" }
      press 3 { say "Please hold." }
      silence { menu "Still there?" {
        press 4 { menu "Advice" { } }
        silence { fallback "Voicemail" }
      } }
    } }
    `
  stdout = `
    all week
      menu "Main"
        press 1:
          ring "Team"
            answered: a person
            unanswered:
              DEAD END at line.flow:3: this ring has no unanswered branch
        press 2:
          DEAD END at line.flow:4: the fallback "voicemail" isn't approved
        press 3:
          say "Please hold."
          DEAD END at line.flow:5: the block ends without sending the call anywhere
        silence:
          menu "Still there?"
            press 4:
              menu "Advice"
                silence:
                  DEAD END at line.flow:7: this menu has no silence branch
            silence:
              fallback "Voicemail" (approved)

    line.flow:3: DEAD END: this ring has no unanswered branch
      When:    all week
      Example: call on Mon 00:00 and press 1
      Path:    press 1 > no answer from "Team"

    line.flow:4: DEAD END: the fallback "voicemail" isn't approved
      When:    all week
      Example: call on Mon 00:00 and press 2
      Path:    press 2

    line.flow:5: DEAD END: the block ends without sending the call anywhere
      When:    all week
      Example: call on Mon 00:00 and press 3
      Path:    press 3

    line.flow:7: DEAD END: this menu has no silence branch
      When:    all week
      Example: call on Mon 00:00 and press nothing, then 4
      Path:    silence > press 4 > silence

    FAIL: 4 problems. Every minute of the week was checked, in 1 period.

    `
  expect_run([("line.flow", line)], CommandResult { exit_code: 1, stdout })
}

test "a dead end is listed for each kind of caller, and a loop even if no call gets in"
    with scenarios {
  line = `
    approve "Voicemail"
    start { hours {
      sun 00:00-24:00 { include old }
      otherwise { menu "Main" { press 5 { include old } silence { fallback "Voicemail" } } }
    } }
    piece old { hangup }
    piece spare { include spare }
    `
  stdout = `
    Mon-Sat all day
      menu "Main"
        press 5:
          include old
          DEAD END at line.flow:6: the line hangs up on the caller
        silence:
          fallback "Voicemail" (approved)

    Sun all day
      include old
      DEAD END at line.flow:6: the line hangs up on the caller

    line.flow:6: DEAD END: the line hangs up on the caller
      When:    Mon-Sat all day
      Example: call on Mon 00:00 and press 5
      Path:    press 5

    line.flow:6: DEAD END: the line hangs up on the caller
      When:    Sun all day
      Example: call on Sun 00:00 and press nothing

    line.flow:7: LOOP WITH NO EXIT: whatever the caller presses, the call never gets to a fallback
      When:    all week
      Example: none, since no call gets into this loop
      Loop:    include spare > and round again

    FAIL: 3 problems. Every minute of the week was checked, in 2 periods.
    A caller who presses nothing can be stranded: Sun all day

    `
  expect_run([("line.flow", line)], CommandResult { exit_code: 1, stdout })
}
