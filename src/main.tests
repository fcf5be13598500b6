// These tests run the real main on a simulated machine.
import server/scenarios { CommandResult, run_command, write_file }
import ./model { expect_report }
import ./routings { draw_routing }

const helpline: [u8] = embed "../examples/helpline.flow"
const shared_pieces: [u8] = embed "../examples/shared.flow"

// The machine starts with no files.
pub fn with_tool(scene: fn()) { scenarios.run(main, autostart: false, scene) }

// Writes these files, and runs the command on them in this order.
pub fn run_on(files: [(Str, Str)]) -> CommandResult {
  for (name, text) in files { write_file(name, text) }
  run_command(files.map(file => "'{file.0}'").join(" "))
}

pub fn expect_run(files: [(Str, Str)], expected: CommandResult) {
  with_tool(() => { expect run_on(files) == expected })
}

pub fn refusal(message: Str) -> CommandResult {
  CommandResult { exit_code: 2, stderr: "callflow: {message}\n" }
}

test "the exit code gives the verdict" with scenarios {
  start = ("main.flow", `start { ring "Team" { unanswered { include night } } }`)
  night = ("shared.flow", `piece night { fallback "Voicemail" }`)
  approval = ("approved.flow", `approve "Voicemail"`)
  stdout = `
    all week
      ring "Team"
        answered: a person
        unanswered:
          include night
          fallback "Voicemail" (approved)

    PASS: no dead ends or loops without an exit. Every minute of the week was checked, in 1 period.

    `
  with_tool(() => {
    expect run_on([night, start, approval]) == CommandResult { stdout }
    failed = run_on([start, night])
    expect failed.exit_code == 1 and failed.stdout.contains("shared.flow:1: DEAD END")
  })
}

test "what the four checks find on one line is listed in a fixed order, and counted"
    with scenarios {
  line = `
    approve "Voicemail" max-wait 1m
    start { menu "Main" 5s { press 1 { include team } silence { fallback "Voicemail" } } }
    piece team { hours { daily 00:00-24:00 { menu "Team" 5s { press 1 { ring "Listeners" 2m { unanswered { goodbye } } } } } sun 00:00-24:00 { hangup } } }
    `
  stdout = `
    all week
      menu "Main" 5s
        press 1:
          include team
          menu "Team" 5s
            press 1:
              ring "Listeners" 2m
                answered: a person
                unanswered:
                  goodbye
            silence:
              DEAD END at line.flow:3: this menu has no silence branch
        silence:
          fallback "Voicemail" (approved)

    line.flow:3: DEAD END: this menu has no silence branch
      When:    all week
      Example: call on Mon 00:00 and press 1
      Path:    press 1 > silence

    line.flow:3: WARNING: this goodbye can end the call after an unanswered ring or a silence
      When:    all week
      Example: call on Mon 00:00 and press 1, 1
      Path:    press 1 > press 1 > no answer from "Listeners"

    line.flow:3: LONG WAIT: a caller can wait 2m from here, and the limit is 1m
      When:    all week
      Example: call on Mon 00:00 and press 1, 1
      Path:    press 1 > press 1
      Wait:    Mon 00:00:00 > ring "Listeners" 2m

    line.flow:3: WARNING: these hours are never used, since the branches above cover them

    FAIL: 2 problems, with 2 warnings. Every minute of the week was checked, in 7 periods.
    The longest wait is 2m, and the limit is 1m.

    `
  expect_run([("line.flow", line)], CommandResult { exit_code: 1, stdout })
}

test "a file can't send escape codes to the terminal" with scenarios {
  with_tool(() => {
    output = run_on([("a.flow", "start \{ fallback \"\u{1b}[2J\" }")]).stdout
    expect output.contains("\u{fffd}[2J") and not output.contains("\u{1b}")
  })
}

test "the example fails for its two faults, and passes once they're mended" with scenarios {
  with_tool(() => {
    write_file("shared.flow", shared_pieces)
    write_file("helpline.flow", helpline)
    failed = run_command("helpline.flow shared.flow")
    expect failed.exit_code == 1 and failed.stdout.contains("FAIL: 2 problems.")
    expect failed.stdout.contains("Example: call on Fri 22:00 and press nothing")
    expect failed.stdout.contains("Example: call on Mon 09:00 and press 2, 1")

    mended = helpline
      .replace("hangup", "include listeners")
      .replace(`ring "Night shift"`, `ring "Night shift" { unanswered { include closed } }`)
    write_file("helpline.flow", mended)
    expect run_command("helpline.flow shared.flow").exit_code == 0
  })
}

test "the command prints the outline and the model's report, and exits by its verdict" (
  seed: u64,
  has_goodbyes: Bool,
  is_reversed: Bool,
) with scenarios {
  routing = draw_routing(seed, has_goodbyes: has_goodbyes)
  flow = parse.parse(routing.files)
  outlines = outline.lines(flow, flow.periods()).join("\n") + "\n"
  var names = routing.files.map(file => copy file.name)
  if is_reversed { names.reverse() }
  with_tool(() => {
    for file in routing.files { write_file(file.name, file.bytes) }
    ran = run_command(names.join(" "))
    rest = ran.stdout.strip_prefix(outlines) else panic("the outline is missing")
    expect ran.exit_code == if expect_report(routing, rest) { 0 } else { 1 }
    expect ran.stderr == ""
  })
}
