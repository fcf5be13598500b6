// Runs the command on routings with a goodbye that's chosen, is a dead end or gets a warning.
import server/scenarios { CommandResult }
import ./main { expect_run }

test "a key may end the call at a goodbye, at once or after a message" with scenarios {
  line = `
    approve "Crisis line"
    start {
      menu "For our address, press 3. To leave, press 9." {
        press 3 { say "We're at 4 Mill Lane." goodbye }
        press 9 { goodbye }
        silence { ring "Listeners" { unanswered { fallback "Crisis line" } } }
      }
    }
    `
  stdout = `
    all week
      menu "For our address, press 3. To leave, press 9."
        press 3:
          say "We're at 4 Mill Lane."
          goodbye
        press 9:
          goodbye
        silence:
          ring "Listeners"
            answered: a person
            unanswered:
              fallback "Crisis line" (approved)

    PASS: no dead ends or loops without an exit. Every minute of the week was checked, in 1 period.

    `
  expect_run([("line.flow", line)], CommandResult { stdout })
}

test "a key that leads to a goodbye is a way out of a loop" with scenarios {
  line = `
    approve "Crisis line"
    start { menu "Main" { press 3 { include address } silence { fallback "Crisis line" } } }
    piece address {
      menu "We're at 4 Mill Lane. To finish, press 9." {
        press 9 { goodbye }
        silence { include address }
      }
    }
    `
  stdout = `
    all week
      menu "Main"
        press 3:
          include address
          menu "We're at 4 Mill Lane. To finish, press 9."
            press 9:
              goodbye
            silence:
              include address (shown above)
        silence:
          fallback "Crisis line" (approved)

    line.flow:4: WARNING: a caller who stops pressing keys here never gets to a fallback
      When:    all week
      Example: call on Mon 00:00 and press 3
      Path:    press 3
      Loop:    menu "We're at 4 Mill Lane. To finish, press 9." > include address > and round again

    PASS: no dead ends or loops without an exit, with 1 warning. Every minute of the week was checked, in 1 period.

    `
  expect_run([("line.flow", line)], CommandResult { stdout })
}

test "a hangup beside a goodbye is still a dead end" with scenarios {
  line = `
    approve "Crisis line"
    start {
      menu "Main" {
        press 8 { hangup }
        press 9 { goodbye }
        silence { fallback "Crisis line" }
      }
    }
    `
  stdout = `
    all week
      menu "Main"
        press 8:
          DEAD END at line.flow:4: the line hangs up on the caller
        press 9:
          goodbye
        silence:
          fallback "Crisis line" (approved)

    line.flow:4: DEAD END: the line hangs up on the caller
      When:    all week
      Example: call on Mon 00:00 and press 8
      Path:    press 8

    FAIL: 1 problem. Every minute of the week was checked, in 1 period.

    `
  expect_run([("line.flow", line)], CommandResult { exit_code: 1, stdout })
}

test "a shared goodbye is a dead end only in the hours when silence leads there" with scenarios {
  line = `
    approve "Crisis line"
    start {
      menu "Main" {
        press 9 { include leave }
        silence { hours { daily 09:00-17:00 { fallback "Crisis line" } otherwise { include leave } } }
      }
    }
    piece leave { goodbye }
    `
  stdout = `
    daily 17:00-09:00
      menu "Main"
        press 9:
          include leave
          goodbye
        silence:
          include leave (shown above)

    daily 09:00-17:00
      menu "Main"
        press 9:
          include leave
          goodbye
        silence:
          fallback "Crisis line" (approved)

    line.flow:8: DEAD END: this goodbye ends the call for a caller who has pressed nothing
      When:    daily 17:00-09:00
      Example: call on Mon 00:00 and press nothing
      Path:    silence

    FAIL: 1 problem. Every minute of the week was checked, in 15 periods.
    A caller who presses nothing can be stranded: daily 17:00-09:00

    `
  expect_run([("line.flow", line)], CommandResult { exit_code: 1, stdout })
}

test "a goodbye gets a warning after a ring or a silence, unless a key comes between"
    with scenarios {
  line = `
    approve "Voicemail"
    start { menu "To talk, press 1." {
      press 1 { ring "Listeners" { unanswered { goodbye } } }
      press 2 { menu "Try again." { silence { goodbye } } }
      press 3 { ring "Advice" { unanswered { menu "To leave, press 9." { press 9 { say "Take care." goodbye } silence { fallback "Voicemail" } } } } }
      silence { fallback "Voicemail" }
    } }
    `
  stdout = `
    all week
      menu "To talk, press 1."
        press 1:
          ring "Listeners"
            answered: a person
            unanswered:
              goodbye
        press 2:
          menu "Try again."
            silence:
              goodbye
        press 3:
          ring "Advice"
            answered: a person
            unanswered:
              menu "To leave, press 9."
                press 9:
                  say "Take care."
                  goodbye
                silence:
                  fallback "Voicemail" (approved)
        silence:
          fallback "Voicemail" (approved)

    line.flow:3: WARNING: this goodbye can end the call after an unanswered ring or a silence
      When:    all week
      Example: call on Mon 00:00 and press 1
      Path:    press 1 > no answer from "Listeners"

    line.flow:4: WARNING: this goodbye can end the call after an unanswered ring or a silence
      When:    all week
      Example: call on Mon 00:00 and press 2
      Path:    press 2 > silence

    PASS: no dead ends or loops without an exit, with 2 warnings. Every minute of the week was checked, in 1 period.

    `
  expect_run([("line.flow", line)], CommandResult { stdout })
}

test "a goodbye in a piece of that name gets a warning only for the hours with a ring"
    with scenarios {
  line = `
    approve "Crisis line"
    start {
      menu "Main" {
        press 2 {
          hours {
            mon-fri 09:00-17:00 { ring "Office" { unanswered { include goodbye } } }
            otherwise { say "The office is shut." include goodbye }
          }
        }
        press 9 { include goodbye }
        silence { fallback "Crisis line" }
      }
    }
    `
  pieces = `
    piece goodbye { say "Take care." goodbye }
    `
  stdout = `
    Mon-Thu 17:00-09:00; Fri 17:00 to Mon 09:00
      menu "Main"
        press 2:
          say "The office is shut."
          include goodbye
          say "Take care."
          goodbye
        press 9:
          include goodbye (shown above)
        silence:
          fallback "Crisis line" (approved)

    Mon-Fri 09:00-17:00
      menu "Main"
        press 2:
          ring "Office"
            answered: a person
            unanswered:
              include goodbye
              say "Take care."
              goodbye
        press 9:
          include goodbye (shown above)
        silence:
          fallback "Crisis line" (approved)

    shared.flow:1: WARNING: this goodbye can end the call after an unanswered ring or a silence
      When:    Mon-Fri 09:00-17:00
      Example: call on Mon 09:00 and press 2
      Path:    press 2 > no answer from "Office"

    PASS: no dead ends or loops without an exit, with 1 warning. Every minute of the week was checked, in 11 periods.

    `
  expect_run([("line.flow", line), ("shared.flow", pieces)], CommandResult { stdout })
}

test "a goodbye's warning can take a change of hours, though new calls choose it" with scenarios {
  line = `
    approve "Voicemail"
    start { hours { daily 09:00-17:00 { include main } otherwise { fallback "Voicemail" } } }
    piece main { menu "To talk, press 1." { press 1 { include team } press 9 { include bye } silence { fallback "Voicemail" } } }
    piece team { hours { daily 09:00-17:00 { ring "Team" { unanswered { include after } } } otherwise { fallback "Voicemail" } } }
    piece after { hours { daily 09:00-17:00 { fallback "Voicemail" } otherwise { include bye } } }
    piece bye { goodbye }
    `
  stdout = `
    daily 17:00-09:00
      fallback "Voicemail" (approved)

    daily 09:00-17:00
      include main
      menu "To talk, press 1."
        press 1:
          include team
          ring "Team"
            answered: a person
            unanswered:
              include after
              fallback "Voicemail" (approved)
        press 9:
          include bye
          goodbye
        silence:
          fallback "Voicemail" (approved)

    line.flow:6: WARNING: this goodbye can end the call after an unanswered ring or a silence
      When:    calls still going on at daily 17:00
      Example: call on Mon 16:59 and press 1
      Path:    press 1 > 17:00 comes during ring "Team" > no answer from "Team"

    PASS: no dead ends or loops without an exit, with 1 warning. Every minute of the week was checked, in 15 periods.

    `
  expect_run([("line.flow", line)], CommandResult { stdout })
}

test "a goodbye that's a dead end at any hours gets no warning" with scenarios {
  line = `
    approve "Voicemail"
    start { menu "To talk, press 1." {
      press 1 { ring "Listeners" { unanswered { include bye } } }
      silence { hours { sun 00:00-24:00 { include bye } otherwise { fallback "Voicemail" } } }
    } }
    piece bye { goodbye }
    `
  stdout = `
    Mon-Sat all day
      menu "To talk, press 1."
        press 1:
          ring "Listeners"
            answered: a person
            unanswered:
              include bye
              goodbye
        silence:
          fallback "Voicemail" (approved)

    Sun all day
      menu "To talk, press 1."
        press 1:
          ring "Listeners"
            answered: a person
            unanswered:
              include bye
              goodbye
        silence:
          include bye (shown above)

    line.flow:6: DEAD END: this goodbye ends the call for a caller who has pressed nothing
      When:    Sun all day
      Example: call on Sun 00:00 and press nothing
      Path:    silence

    FAIL: 1 problem. Every minute of the week was checked, in 2 periods.
    A caller who presses nothing can be stranded: Sun all day

    `
  expect_run([("line.flow", line)], CommandResult { exit_code: 1, stdout })
}
