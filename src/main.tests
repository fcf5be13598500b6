// These tests run the real main on a simulated machine.
import server/scenarios { CommandResult, run_command, write_file }
import ./model { expect_report }
import ./routings { draw_routing }

const helpline: [u8] = embed "../examples/helpline.flow"
const shared_pieces: [u8] = embed "../examples/shared.flow"

// The machine starts with no files.
pub fn with_tool(scene: fn()) { scenarios.run(main, autostart: false, scene) }

// Writes these files, and runs the command on them in this order.
pub fn run_on(files: [(Str, Str)]) -> CommandResult {
  for (name, text) in files { write_file(name, text) }
  run_command(files.map(file => "'{file.0}'").join(" "))
}

pub fn expect_run(files: [(Str, Str)], expected: CommandResult) {
  with_tool(() => { expect run_on(files) == expected })
}

pub fn refusal(message: Str) -> CommandResult {
  CommandResult { exit_code: 2, stderr: "callflow: {message}\n" }
}

test "the exit code gives the verdict" with scenarios {
  start = ("main.flow", `start { ring "Team" { unanswered { include night } } }`)
  night = ("shared.flow", `piece night { fallback "Voicemail" }`)
  approval = ("approved.flow", `approve "Voicemail"`)
  stdout = `
    all week
      ring "Team"
        answered: a person
        unanswered:
          include night
          fallback "Voicemail" (approved)

    PASS: no dead ends or loops without an exit. Every minute of the week was checked, in 1 period.

    `
  with_tool(() => {
    expect run_on([night, start, approval]) == CommandResult { stdout }
    failed = run_on([start, night])
    expect failed.exit_code == 1 and failed.stdout.contains("shared.flow:1: DEAD END")
  })
}

test "a file can't send escape codes to the terminal" with scenarios {
  with_tool(() => {
    output = run_on([("a.flow", "start \{ fallback \"\u{1b}[2J\" }")]).stdout
    expect output.contains("\u{fffd}[2J") and not output.contains("\u{1b}")
  })
}

test "the example fails for its two faults, and passes once they're mended" with scenarios {
  with_tool(() => {
    write_file("shared.flow", shared_pieces)
    write_file("helpline.flow", helpline)
    failed = run_command("helpline.flow shared.flow")
    expect failed.exit_code == 1 and failed.stdout.contains("FAIL: 2 problems.")
    expect failed.stdout.contains("Example: call on Fri 22:00 and press nothing")
    expect failed.stdout.contains("Example: call on Mon 09:00 and press 2, 1")

    mended = helpline
      .replace("hangup", "include listeners")
      .replace(`ring "Night shift"`, `ring "Night shift" { unanswered { include closed } }`)
    write_file("helpline.flow", mended)
    expect run_command("helpline.flow shared.flow").exit_code == 0
  })
}

test "the command prints the outline and the model's report, and exits by its verdict" (
  seed: u64,
  has_goodbyes: Bool,
  is_reversed: Bool,
) with scenarios {
  routing = draw_routing(seed, has_goodbyes: has_goodbyes)
  flow = parse.parse(routing.files)
  outlines = outline.lines(flow, flow.periods()).join("\n") + "\n"
  var names = routing.files.map(file => copy file.name)
  if is_reversed { names.reverse() }
  with_tool(() => {
    for file in routing.files { write_file(file.name, file.bytes) }
    ran = run_command(names.join(" "))
    rest = ran.stdout.strip_prefix(outlines) else panic("the outline is missing")
    expect ran.exit_code == if expect_report(routing, rest) { 0 } else { 1 }
    expect ran.stderr == ""
  })
}

test "a caller who waits through two changes of hours can fail the file" with scenarios {
  line = `
    approve "Voicemail"
    start { hours { daily 09:00-17:00 { include team } otherwise { fallback "Voicemail" } } }
    piece team { ring "Team" { unanswered { include backup } } }
    piece backup { hours { daily 09:00-17:05 { fallback "Voicemail" } } }
    `
  stdout = `
    daily 17:00-09:00
      fallback "Voicemail" (approved)

    daily 09:00-17:00
      include team
      ring "Team"
        answered: a person
        unanswered:
          include backup
          fallback "Voicemail" (approved)

    line.flow:4: DEAD END: these hours don't cover this time, and have no otherwise branch
      When:    calls still going on at daily 17:05
      Example: call on Mon 16:59 and press nothing
      Path:    17:05 comes during ring "Team" > no answer from "Team"

    FAIL: 1 problem. Every minute of the week was checked, in 22 periods.

    `
  expect_run([("line.flow", line)], CommandResult { exit_code: 1, stdout })
}

test "a key may end the call at a goodbye, at once or after a message" with scenarios {
  line = `
    approve "Crisis line"
    start {
      menu "For our address, press 3. To leave, press 9." {
        press 3 { say "We're at 4 Mill Lane." goodbye }
        press 9 { goodbye }
        silence { ring "Listeners" { unanswered { fallback "Crisis line" } } }
      }
    }
    `
  stdout = `
    all week
      menu "For our address, press 3. To leave, press 9."
        press 3:
          say "We're at 4 Mill Lane."
          goodbye
        press 9:
          goodbye
        silence:
          ring "Listeners"
            answered: a person
            unanswered:
              fallback "Crisis line" (approved)

    PASS: no dead ends or loops without an exit. Every minute of the week was checked, in 1 period.

    `
  expect_run([("line.flow", line)], CommandResult { stdout })
}

test "a goodbye in a piece of that name gets a warning only for the hours with a ring"
    with scenarios {
  line = `
    approve "Crisis line"
    start {
      menu "Main" {
        press 2 {
          hours {
            mon-fri 09:00-17:00 { ring "Office" { unanswered { include goodbye } } }
            otherwise { say "The office is shut." include goodbye }
          }
        }
        press 9 { include goodbye }
        silence { fallback "Crisis line" }
      }
    }
    `
  pieces = `
    piece goodbye { say "Take care." goodbye }
    `
  stdout = `
    Mon-Thu 17:00-09:00; Fri 17:00 to Mon 09:00
      menu "Main"
        press 2:
          say "The office is shut."
          include goodbye
          say "Take care."
          goodbye
        press 9:
          include goodbye (shown above)
        silence:
          fallback "Crisis line" (approved)

    Mon-Fri 09:00-17:00
      menu "Main"
        press 2:
          ring "Office"
            answered: a person
            unanswered:
              include goodbye
              say "Take care."
              goodbye
        press 9:
          include goodbye (shown above)
        silence:
          fallback "Crisis line" (approved)

    shared.flow:1: WARNING: this goodbye can end the call after an unanswered ring or a silence
      When:    Mon-Fri 09:00-17:00
      Example: call on Mon 09:00 and press 2
      Path:    press 2 > no answer from "Office"

    PASS: no dead ends or loops without an exit, with 1 warning. Every minute of the week was checked, in 11 periods.

    `
  expect_run([("line.flow", line), ("shared.flow", pieces)], CommandResult { stdout })
}

test "a hangup beside a goodbye is still a dead end" with scenarios {
  line = `
    approve "Crisis line"
    start {
      menu "Main" {
        press 8 { hangup }
        press 9 { goodbye }
        silence { fallback "Crisis line" }
      }
    }
    `
  stdout = `
    all week
      menu "Main"
        press 8:
          DEAD END at line.flow:4: the line hangs up on the caller
        press 9:
          goodbye
        silence:
          fallback "Crisis line" (approved)

    line.flow:4: DEAD END: the line hangs up on the caller
      When:    all week
      Example: call on Mon 00:00 and press 8
      Path:    press 8

    FAIL: 1 problem. Every minute of the week was checked, in 1 period.

    `
  expect_run([("line.flow", line)], CommandResult { exit_code: 1, stdout })
}

test "a key that leads to a goodbye is a way out of a loop" with scenarios {
  line = `
    approve "Crisis line"
    start { menu "Main" { press 3 { include address } silence { fallback "Crisis line" } } }
    piece address {
      menu "We're at 4 Mill Lane. To finish, press 9." {
        press 9 { goodbye }
        silence { include address }
      }
    }
    `
  stdout = `
    all week
      menu "Main"
        press 3:
          include address
          menu "We're at 4 Mill Lane. To finish, press 9."
            press 9:
              goodbye
            silence:
              include address (shown above)
        silence:
          fallback "Crisis line" (approved)

    line.flow:4: WARNING: a caller who stops pressing keys here never gets to a fallback
      When:    all week
      Example: call on Mon 00:00 and press 3
      Path:    press 3
      Loop:    menu "We're at 4 Mill Lane. To finish, press 9." > include address > and round again

    PASS: no dead ends or loops without an exit, with 1 warning. Every minute of the week was checked, in 1 period.

    `
  expect_run([("line.flow", line)], CommandResult { stdout })
}

test "a shared goodbye is a dead end only in the hours when silence leads there" with scenarios {
  line = `
    approve "Crisis line"
    start {
      menu "Main" {
        press 9 { include leave }
        silence { hours { daily 09:00-17:00 { fallback "Crisis line" } otherwise { include leave } } }
      }
    }
    piece leave { goodbye }
    `
  stdout = `
    daily 17:00-09:00
      menu "Main"
        press 9:
          include leave
          goodbye
        silence:
          include leave (shown above)

    daily 09:00-17:00
      menu "Main"
        press 9:
          include leave
          goodbye
        silence:
          fallback "Crisis line" (approved)

    line.flow:8: DEAD END: this goodbye ends the call for a caller who has pressed nothing
      When:    daily 17:00-09:00
      Example: call on Mon 00:00 and press nothing
      Path:    silence

    FAIL: 1 problem. Every minute of the week was checked, in 15 periods.
    A caller who presses nothing can be stranded: daily 17:00-09:00

    `
  expect_run([("line.flow", line)], CommandResult { exit_code: 1, stdout })
}

test "hours that the branches above cover get a warning, and an unused piece doesn't"
    with scenarios {
  line = `
    approve "Voicemail"
    start { hours {
      daily 09:00-17:00 { ring "Office" { unanswered { fallback "Voicemail" } } }
      wed 12:00-14:00 { ring "Cover" }
      wed 16:00-19:00 { say "Late opening." fallback "Voicemail" }
      wed 10:00-19:00 { hangup }
      otherwise { fallback "Voicemail" }
    } }
    piece spare { ring "Night" }
    `
  stdout = `
    Mon-Tue, Thu-Sun 17:00-09:00; Wed 19:00-09:00
      fallback "Voicemail" (approved)

    daily 09:00-17:00
      ring "Office"
        answered: a person
        unanswered:
          fallback "Voicemail" (approved)

    Wed 17:00-19:00
      say "Late opening."
      fallback "Voicemail" (approved)

    line.flow:4: WARNING: these hours are never used, since the branches above cover them

    line.flow:6: WARNING: these hours are never used, since the branches above cover them

    PASS: no dead ends or loops without an exit, with 2 warnings. Every minute of the week was checked, in 20 periods.

    `
  expect_run([("line.flow", line)], CommandResult { stdout })
}

test "a goodbye gets a warning after a ring or a silence, unless a key comes between"
    with scenarios {
  line = `
    approve "Voicemail"
    start { menu "To talk, press 1." {
      press 1 { ring "Listeners" { unanswered { goodbye } } }
      press 2 { menu "Try again." { silence { goodbye } } }
      press 3 { ring "Advice" { unanswered { menu "To leave, press 9." { press 9 { say "Take care." goodbye } silence { fallback "Voicemail" } } } } }
      silence { fallback "Voicemail" }
    } }
    `
  stdout = `
    all week
      menu "To talk, press 1."
        press 1:
          ring "Listeners"
            answered: a person
            unanswered:
              goodbye
        press 2:
          menu "Try again."
            silence:
              goodbye
        press 3:
          ring "Advice"
            answered: a person
            unanswered:
              menu "To leave, press 9."
                press 9:
                  say "Take care."
                  goodbye
                silence:
                  fallback "Voicemail" (approved)
        silence:
          fallback "Voicemail" (approved)

    line.flow:3: WARNING: this goodbye can end the call after an unanswered ring or a silence
      When:    all week
      Example: call on Mon 00:00 and press 1
      Path:    press 1 > no answer from "Listeners"

    line.flow:4: WARNING: this goodbye can end the call after an unanswered ring or a silence
      When:    all week
      Example: call on Mon 00:00 and press 2
      Path:    press 2 > silence

    PASS: no dead ends or loops without an exit, with 2 warnings. Every minute of the week was checked, in 1 period.

    `
  expect_run([("line.flow", line)], CommandResult { stdout })
}

test "a goodbye's warning can take a change of hours, though new calls choose it" with scenarios {
  line = `
    approve "Voicemail"
    start { hours { daily 09:00-17:00 { include main } otherwise { fallback "Voicemail" } } }
    piece main { menu "To talk, press 1." { press 1 { include team } press 9 { include bye } silence { fallback "Voicemail" } } }
    piece team { hours { daily 09:00-17:00 { ring "Team" { unanswered { include after } } } otherwise { fallback "Voicemail" } } }
    piece after { hours { daily 09:00-17:00 { fallback "Voicemail" } otherwise { include bye } } }
    piece bye { goodbye }
    `
  stdout = `
    daily 17:00-09:00
      fallback "Voicemail" (approved)

    daily 09:00-17:00
      include main
      menu "To talk, press 1."
        press 1:
          include team
          ring "Team"
            answered: a person
            unanswered:
              include after
              fallback "Voicemail" (approved)
        press 9:
          include bye
          goodbye
        silence:
          fallback "Voicemail" (approved)

    line.flow:6: WARNING: this goodbye can end the call after an unanswered ring or a silence
      When:    calls still going on at daily 17:00
      Example: call on Mon 16:59 and press 1
      Path:    press 1 > 17:00 comes during ring "Team" > no answer from "Team"

    PASS: no dead ends or loops without an exit, with 1 warning. Every minute of the week was checked, in 15 periods.

    `
  expect_run([("line.flow", line)], CommandResult { stdout })
}

test "a goodbye that's a dead end at any hours gets no warning" with scenarios {
  line = `
    approve "Voicemail"
    start { menu "To talk, press 1." {
      press 1 { ring "Listeners" { unanswered { include bye } } }
      silence { hours { sun 00:00-24:00 { include bye } otherwise { fallback "Voicemail" } } }
    } }
    piece bye { goodbye }
    `
  stdout = `
    Mon-Sat all day
      menu "To talk, press 1."
        press 1:
          ring "Listeners"
            answered: a person
            unanswered:
              include bye
              goodbye
        silence:
          fallback "Voicemail" (approved)

    Sun all day
      menu "To talk, press 1."
        press 1:
          ring "Listeners"
            answered: a person
            unanswered:
              include bye
              goodbye
        silence:
          include bye (shown above)

    line.flow:6: DEAD END: this goodbye ends the call for a caller who has pressed nothing
      When:    Sun all day
      Example: call on Sun 00:00 and press nothing
      Path:    silence

    FAIL: 1 problem. Every minute of the week was checked, in 2 periods.
    A caller who presses nothing can be stranded: Sun all day

    `
  expect_run([("line.flow", line)], CommandResult { exit_code: 1, stdout })
}
