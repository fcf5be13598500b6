// Runs the command on routings that have lengths, with a limit and without.
import server/scenarios { CommandResult }
import ./main { expect_run }

test "lengths are printed, and don't hide a dead end that takes a longer call" with scenarios {
  line = `
    approve "Voicemail"
    start { hours { daily 09:00-17:00 { include team } otherwise { say "Closed." fallback "Voicemail" } } }
    piece team { ring "Team" 30s { unanswered { include backup } } }
    piece backup { hours { daily 09:00-17:05 { fallback "Voicemail" } } }
    `
  stdout = `
    daily 17:00-09:00
      say "Closed."
      fallback "Voicemail" (approved)

    daily 09:00-17:00
      include team
      ring "Team" 30s
        answered: a person
        unanswered:
          include backup
          fallback "Voicemail" (approved)

    line.flow:4: DEAD END: these hours don't cover this time, and have no otherwise branch
      When:    calls still going on at daily 17:05
      Example: call on Mon 16:59 and press nothing
      Path:    17:05 comes during ring "Team" 30s > no answer from "Team"

    FAIL: 1 problem. Every minute of the week was checked, in 22 periods.

    `
  expect_run([("line.flow", line)], CommandResult { exit_code: 1, stdout })
}

test "a call that queues for the day team and then the evening team waits too long" with scenarios {
  line = `
    approve "Voicemail"
    max-wait 3m
    start { hours { daily 09:00-17:00 { include day } otherwise { include late } } }
    piece day { ring "Day" 2m { unanswered { include late } } }
    piece late { hours { daily 17:00-22:00 { include evening } otherwise { fallback "Voicemail" } } }
    piece evening { ring "Evening" 90s { unanswered { fallback "Voicemail" } } }
    `
  stdout = `
    daily 22:00-09:00
      include late
      fallback "Voicemail" (approved)

    daily 09:00-17:00
      include day
      ring "Day" 2m
        answered: a person
        unanswered:
          include late
          fallback "Voicemail" (approved)

    daily 17:00-22:00
      include late
      include evening
      ring "Evening" 1m30s
        answered: a person
        unanswered:
          fallback "Voicemail" (approved)

    line.flow:3: LONG WAIT: a caller can wait 3m30s from here, and the limit is 3m
      When:    daily 16:58-17:00
      Example: call on Mon 16:58 and press nothing
      Wait:    Mon 16:58:00 > ring "Day" 2m > ring "Evening" 1m30s

    FAIL: 1 problem. Every minute of the week was checked, in 22 periods.
    The longest wait is 3m30s, and the limit is 3m.

    `
  expect_run([("line.flow", line)], CommandResult { exit_code: 1, stdout })
}

test "a key begins a new wait, and exactly the limit is fine" with scenarios {
  line = `
    start {
      say "Welcome." 10s
      include main
    }
    piece main {
      menu "For advice, press 2." 20s {
        press 2 { ring "Advice" 120s { unanswered { fallback "Voicemail" } } }
        press * { include main }
        silence { ring "Listeners" 1m30s { unanswered { fallback "Voicemail" } } }
      }
    }
    `
  policy = `
    approve "Voicemail"
    max-wait 2m
    `
  stdout = `
    all week
      say "Welcome." 10s
      include main
      menu "For advice, press 2." 20s
        press 2:
          ring "Advice" 2m
            answered: a person
            unanswered:
              fallback "Voicemail" (approved)
        press *:
          include main (shown above)
        silence:
          ring "Listeners" 1m30s
            answered: a person
            unanswered:
              fallback "Voicemail" (approved)

    PASS: no dead ends or loops without an exit. Every minute of the week was checked, in 1 period.
    The longest wait is 2m, and the limit is 2m.

    `
  expect_run([("line.flow", line), ("policy.flow", policy)], CommandResult { stdout })
}

test "a long wait follows a dead end on its line, and gives its earliest second" with scenarios {
  line = `
    approve "Voicemail"
    max-wait 2m
    start { hours { mon-fri 09:00-17:00 { include main } otherwise { fallback "Voicemail" } } }
    piece main {
      menu "For advice, press 2." 20s {
        press 1 { hangup } press 2 {
          ring "Advice" 2m1s { unanswered { include backup } }
        }
        silence { fallback "Voicemail" }
      }
    }
    piece backup {
      hours {
        wed 12:00-14:00 { ring "Manager" 45s { unanswered { fallback "Voicemail" } } }
        otherwise { fallback "Voicemail" }
      }
    }
    `
  stdout = `
    Mon-Thu 17:00-09:00; Fri 17:00 to Mon 09:00
      fallback "Voicemail" (approved)

    Mon-Tue, Thu-Fri 09:00-17:00; Wed 09:00-12:00; Wed 14:00-17:00
      include main
      menu "For advice, press 2." 20s
        press 1:
          DEAD END at line.flow:6: the line hangs up on the caller
        press 2:
          ring "Advice" 2m1s
            answered: a person
            unanswered:
              include backup
              fallback "Voicemail" (approved)
        silence:
          fallback "Voicemail" (approved)

    Wed 12:00-14:00
      include main
      menu "For advice, press 2." 20s
        press 1:
          DEAD END at line.flow:6: the line hangs up on the caller
        press 2:
          ring "Advice" 2m1s
            answered: a person
            unanswered:
              include backup
              ring "Manager" 45s
                answered: a person
                unanswered:
                  fallback "Voicemail" (approved)
        silence:
          fallback "Voicemail" (approved)

    line.flow:6: DEAD END: the line hangs up on the caller
      When:    Mon-Fri 09:00-17:00
      Example: call on Mon 09:00 and press 1
      Path:    press 1

    line.flow:6: LONG WAIT: a caller can wait 2m46s from here, and the limit is 2m
      When:    Mon-Fri 09:00-18:00
      Example: call on Wed 11:57 and press 2
      Path:    press 2
      Wait:    Wed 11:57:59 > ring "Advice" 2m1s > ring "Manager" 45s

    FAIL: 2 problems. Every minute of the week was checked, in 13 periods.
    The longest wait is 2m46s, and the limit is 2m.

    `
  expect_run([("line.flow", line)], CommandResult { exit_code: 1, stdout })
}

test "a key can be pressed after its menu has closed" with scenarios {
  line = `
    approve "Voicemail"
    max-wait 1m
    start { hours { fri 09:00-17:00 { include main } otherwise { fallback "Voicemail" } } }
    piece main {
      menu "To talk, press 1." 15s {
        press 1 { include talk }
        silence { fallback "Voicemail" }
      }
    }
    piece talk {
      hours {
        fri 09:00-17:00 { ring "Team" 1m { unanswered { fallback "Voicemail" } } }
        otherwise { ring "On call" 5m { unanswered { fallback "Voicemail" } } }
      }
    }
    `
  stdout = `
    Fri 17:00 to Fri 09:00
      fallback "Voicemail" (approved)

    Fri 09:00-17:00
      include main
      menu "To talk, press 1." 15s
        press 1:
          include talk
          ring "Team" 1m
            answered: a person
            unanswered:
              fallback "Voicemail" (approved)
        silence:
          fallback "Voicemail" (approved)

    line.flow:6: LONG WAIT: a caller can wait 5m from here, and the limit is 1m
      When:    Fri 17:00-18:00
      Example: call on Fri 16:59 and press 1
      Path:    17:00 comes during menu "To talk, press 1." 15s > press 1
      Wait:    Fri 17:00:00 > ring "On call" 5m

    FAIL: 1 problem. Every minute of the week was checked, in 3 periods.
    The longest wait is 5m, and the limit is 1m.

    `
  expect_run([("line.flow", line)], CommandResult { exit_code: 1, stdout })
}

test "a wait that never ends is over 60m, and is shown until it passes the limit" with scenarios {
  line = `
    approve "Voicemail"
    max-wait 2m
    start {
      menu "To hold, press 1." 10s {
        press 1 { include hold }
        silence { fallback "Voicemail" }
      }
    }
    piece hold {
      ring "Team" 45s { unanswered {
        menu "For voicemail, press 9." 15s {
          press 9 { fallback "Voicemail" }
          silence { include hold }
        }
      } }
    }
    `
  stdout = `
    all week
      menu "To hold, press 1." 10s
        press 1:
          include hold
          ring "Team" 45s
            answered: a person
            unanswered:
              menu "For voicemail, press 9." 15s
                press 9:
                  fallback "Voicemail" (approved)
                silence:
                  include hold (shown above)
        silence:
          fallback "Voicemail" (approved)

    line.flow:5: LONG WAIT: a caller can wait over 60m from here, and the limit is 2m
      When:    all week
      Example: call on Mon 00:00 and press 1
      Path:    press 1
      Wait:    Mon 00:00:00 > ring "Team" 45s > menu "For voicemail, press 9." 15s > ring "Team" 45s > menu "For voicemail, press 9." 15s > ring "Team" 45s

    line.flow:10: WARNING: a caller who stops pressing keys here never gets to a fallback
      When:    all week
      Example: call on Mon 00:00 and press 1
      Path:    press 1
      Loop:    ring "Team" 45s > menu "For voicemail, press 9." 15s > include hold > and round again

    FAIL: 1 problem, with 1 warning. Every minute of the week was checked, in 1 period.
    The longest wait is over 60m, and the limit is 2m.

    `
  expect_run([("line.flow", line)], CommandResult { exit_code: 1, stdout })
}

test "a wait never ends in a loop of includes, and files are listed by name" with scenarios {
  pieces = `
    piece closed { include night }
    piece night { include closed }
    `
  line = `
    max-wait 1m
    start { say "Welcome." 5s include closed }
    `
  stdout = `
    all week
      say "Welcome." 5s
      include closed
      include night
      include closed (shown above)

    line.flow:2: LONG WAIT: a caller can wait over 60m from here, and the limit is 1m
      When:    all week
      Example: call on Mon 00:00 and press nothing
      Wait:    Mon 00:00:00 > say "Welcome." 5s

    shared.flow:1: LOOP WITH NO EXIT: whatever the caller presses, the call never gets to a fallback
      When:    all week
      Example: call on Mon 00:00 and press nothing
      Loop:    include night > include closed > and round again

    FAIL: 2 problems. Every minute of the week was checked, in 1 period.
    A caller who presses nothing can be stranded: all week
    The longest wait is over 60m, and the limit is 1m.

    `
  expect_run([("shared.flow", pieces), ("line.flow", line)], CommandResult { exit_code: 1, stdout })
}

test "a wait goes on past the end of Sunday" with scenarios {
  line = `
    approve "Voicemail"
    max-wait 1m
    start { say "Welcome." 5s include weekend }
    piece weekend { hours {
      sat-sun 00:00-24:00 { ring "Weekend" 20s { unanswered { include week } } }
      otherwise { include week }
    } }
    piece week { hours {
      mon-fri 00:00-24:00 { ring "Week" 50s { unanswered { fallback "Voicemail" } } }
      otherwise { fallback "Voicemail" }
    } }
    `
  stdout = `
    Mon-Fri all day
      say "Welcome." 5s
      include weekend
      include week
      ring "Week" 50s
        answered: a person
        unanswered:
          fallback "Voicemail" (approved)

    Sat-Sun all day
      say "Welcome." 5s
      include weekend
      ring "Weekend" 20s
        answered: a person
        unanswered:
          include week
          fallback "Voicemail" (approved)

    line.flow:3: LONG WAIT: a caller can wait 1m15s from here, and the limit is 1m
      When:    Sun 23:59-24:00
      Example: call on Sun 23:59 and press nothing
      Wait:    Sun 23:59:35 > say "Welcome." 5s > ring "Weekend" 20s > ring "Week" 50s

    FAIL: 1 problem. Every minute of the week was checked, in 7 periods.
    The longest wait is 1m15s, and the limit is 1m.

    `
  expect_run([("line.flow", line)], CommandResult { exit_code: 1, stdout })
}

test "a wait ends at a goodbye, which adds nothing to it" with scenarios {
  line = `
    approve "Crisis line"
    max-wait 1m
    start {
      menu "Main" 10s {
        press 3 { say "Our address" 1m goodbye }
        press 4 { say "Our services" 45s say "Take care." 20s goodbye }
        press 9 { goodbye }
        silence { fallback "Crisis line" }
      }
    }
    `
  stdout = `
    all week
      menu "Main" 10s
        press 3:
          say "Our address" 1m
          goodbye
        press 4:
          say "Our services" 45s
          say "Take care." 20s
          goodbye
        press 9:
          goodbye
        silence:
          fallback "Crisis line" (approved)

    line.flow:6: LONG WAIT: a caller can wait 1m5s from here, and the limit is 1m
      When:    all week
      Example: call on Mon 00:00 and press 4
      Path:    press 4
      Wait:    Mon 00:00:00 > say "Our services" 45s > say "Take care." 20s

    FAIL: 1 problem. Every minute of the week was checked, in 1 period.
    The longest wait is 1m5s, and the limit is 1m.

    `
  expect_run([("line.flow", line)], CommandResult { exit_code: 1, stdout })
}

test "with every length and no limit, a wait of over 60m from the start fails the file"
    with scenarios {
  line = `
    approve "Voicemail"
    start { hours { daily 09:00-17:00 { include team } otherwise { fallback "Voicemail" } } }
    piece team { ring "Team" 40m { unanswered { ring "Backup" 30m { unanswered { include last } } } } }
    piece last { hours { daily 09:00-18:00 { fallback "Voicemail" } otherwise { hangup } } }
    `
  stdout = `
    daily 17:00-09:00
      fallback "Voicemail" (approved)

    daily 09:00-17:00
      include team
      ring "Team" 40m
        answered: a person
        unanswered:
          ring "Backup" 30m
            answered: a person
            unanswered:
              include last
              fallback "Voicemail" (approved)

    line.flow:2: LONG WAIT: a caller can wait over 60m from here, and the limit is 60m
      When:    daily 09:00-17:00
      Example: call on Mon 09:00 and press nothing
      Wait:    Mon 09:00:00 > ring "Team" 40m > ring "Backup" 30m

    FAIL: 1 problem. Every minute of the week was checked, in 22 periods.
    The longest wait is over 60m, and the limit is 60m.

    `
  expect_run([("line.flow", line)], CommandResult { exit_code: 1, stdout })
}

test "with no limit, a wait of exactly 60m adds nothing, and nor does one from a key"
    with scenarios {
  line = `
    approve "Voicemail"
    start { ring "Team" 59m { unanswered { include hold } } }
    piece hold { menu "To keep holding, press 1." 1m {
      press 1 { ring "Backup" 60m { unanswered { include hold } } }
      silence { fallback "Voicemail" }
    } }
    `
  stdout = `
    all week
      ring "Team" 59m
        answered: a person
        unanswered:
          include hold
          menu "To keep holding, press 1." 1m
            press 1:
              ring "Backup" 60m
                answered: a person
                unanswered:
                  include hold (shown above)
            silence:
              fallback "Voicemail" (approved)

    PASS: no dead ends or loops without an exit. Every minute of the week was checked, in 1 period.

    `
  expect_run([("line.flow", line)], CommandResult { stdout })
}

test "with no limit, a warning doesn't excuse a wait of over 60m" with scenarios {
  line = `
    approve "Voicemail"
    start { menu "Main" 1s {
      press 9 { ring "Office" 30s { unanswered { goodbye } } }
      silence { ring "Team" 60m { unanswered { fallback "Voicemail" } } }
    } }
    `
  stdout = `
    all week
      menu "Main" 1s
        press 9:
          ring "Office" 30s
            answered: a person
            unanswered:
              goodbye
        silence:
          ring "Team" 60m
            answered: a person
            unanswered:
              fallback "Voicemail" (approved)

    line.flow:2: LONG WAIT: a caller can wait over 60m from here, and the limit is 60m
      When:    all week
      Example: call on Mon 00:00 and press nothing
      Wait:    Mon 00:00:00 > menu "Main" 1s > ring "Team" 60m

    line.flow:3: WARNING: this goodbye can end the call after an unanswered ring or a silence
      When:    all week
      Example: call on Mon 00:00 and press 9
      Path:    press 9 > no answer from "Office"

    FAIL: 1 problem, with 1 warning. Every minute of the week was checked, in 1 period.
    The longest wait is over 60m, and the limit is 60m.

    `
  expect_run([("line.flow", line)], CommandResult { exit_code: 1, stdout })
}

test "with no limit, a routing that has a dead end isn't timed" with scenarios {
  line = `
    approve "Voicemail"
    start { menu "Main" 1s {
      press 9 { ring "Office" 30s { unanswered { hangup } } }
      silence { ring "Team" 60m { unanswered { fallback "Voicemail" } } }
    } }
    `
  stdout = `
    all week
      menu "Main" 1s
        press 9:
          ring "Office" 30s
            answered: a person
            unanswered:
              DEAD END at line.flow:3: the line hangs up on the caller
        silence:
          ring "Team" 60m
            answered: a person
            unanswered:
              fallback "Voicemail" (approved)

    line.flow:3: DEAD END: the line hangs up on the caller
      When:    all week
      Example: call on Mon 00:00 and press 9
      Path:    press 9 > no answer from "Office"

    FAIL: 1 problem. Every minute of the week was checked, in 1 period.

    `
  expect_run([("line.flow", line)], CommandResult { exit_code: 1, stdout })
}
