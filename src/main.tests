// These tests run the real main on a simulated machine.
import server/scenarios { CommandResult, run_command, write_file }
import ./model { expect_report }
import ./routings { draw_routing }

const helpline: [u8] = embed "../examples/helpline.flow"
const shared_pieces: [u8] = embed "../examples/shared.flow"

fn with_tool(scene: fn()) {
  files = [
    ("main.flow", `start { ring "Team" { unanswered { include night } } }`),
    ("shared.flow", `piece night { fallback "Voicemail" }`),
    ("approved.flow", `approve "Voicemail"`),
  ]
  scenarios.run(
    main,
    autostart: false,
    files: files.map(((name, text)) => (name, text.bytes)),
    scene,
  )
}

fn refusal(message: Str) -> CommandResult {
  CommandResult { exit_code: 2, stderr: "callflow: {message}\n" }
}

const passing_output = `
  all week
    ring "Team"
      answered: a person
      unanswered:
        include night
        fallback "Voicemail" (approved)

  PASS: no dead ends or loops without an exit. Every minute of the week was checked, in 1 period.

  `

test "the exit code gives the verdict" with scenarios {
  with_tool(() => {
    passed = run_command("shared.flow main.flow approved.flow")
    expect passed == CommandResult { stdout: passing_output }
    failed = run_command("main.flow shared.flow")
    expect failed.exit_code == 1 and failed.stdout.contains("shared.flow:1: DEAD END")
  })
}

test "files that can't be read or understood never pass" with scenarios {
  with_tool(() => {
    write_file("binary.flow", [0xff])
    expect run_command("main.flow")
      == refusal("main.flow:1: none of the files has a piece named `night`")
    expect run_command("shared.flow") == refusal("none of the files has a `start` block")
    expect run_command("main.flow shared.flow approved.flow x")
      == refusal("x: no such file or folder")
    expect run_command("binary.flow").exit_code == 2
    expect run_command("").exit_code == 2
  })
}

test "a file can't send escape codes to the terminal" with scenarios {
  with_tool(() => {
    write_file("a.flow", "start \{ fallback \"\u{1b}[2J\" }")
    output = run_command("a.flow").stdout
    expect output.contains("\u{fffd}[2J") and not output.contains("\u{1b}")
  })
}

test "the example fails for its two faults, and passes once they're mended" with scenarios {
  with_tool(() => {
    write_file("shared.flow", shared_pieces)
    write_file("helpline.flow", helpline)
    failed = run_command("helpline.flow shared.flow")
    expect failed.exit_code == 1 and failed.stdout.contains("FAIL: 2 problems.")
    expect failed.stdout.contains("Example: call on Fri 22:00 and press nothing")
    expect failed.stdout.contains("Example: call on Mon 09:00 and press 2, 1")

    mended = helpline
      .replace("hangup", "include listeners")
      .replace(`ring "Night shift"`, `ring "Night shift" { unanswered { include closed } }`)
    write_file("helpline.flow", mended)
    expect run_command("helpline.flow shared.flow").exit_code == 0
  })
}

test "a mistake's message can't send escape codes either" with scenarios {
  with_tool(() => {
    write_file("a.flow", "\u{1b}[2J\u{202e}")
    expect run_command("a.flow") == refusal(
      "a.flow:1: expected `start`, `piece` or `approve`, but found `\\x1b[2J\\xe2\\x80\\xae`"
    )
  })
}

test "the command prints the outline and the model's report, and exits by its verdict" (
  seed: u64,
  is_reversed: Bool,
) with scenarios {
  routing = draw_routing(seed)
  flow = parse.parse(routing.files)
  outlines = outline.lines(flow, flow.periods()).join("\n") + "\n"
  var names = routing.files.map(file => copy file.name)
  if is_reversed { names.reverse() }
  with_tool(() => {
    for file in routing.files { write_file(file.name, file.bytes) }
    ran = run_command(names.join(" "))
    rest = ran.stdout.strip_prefix(outlines) else panic("the outline is missing")
    expect ran.exit_code == if expect_report(routing, rest) { 0 } else { 1 }
    expect ran.stderr == ""
  })
}

test "the mistake that's given is the first, and has its line" with scenarios {
  with_tool(() => {
    write_file("a.flow", "aprove \"v\"\nstart \{\nsay \"Hello\nfallback \"v\" }")
    expect run_command("a.flow")
      == refusal("a.flow:1: expected `start`, `piece` or `approve`, but found `aprove`")
  })
}

test "a byte that isn't UTF-8 is given with its line" with scenarios {
  with_tool(() => {
    // This is how Windows-1252 writes a curly apostrophe.
    write_file("a.flow", concat(["start \{\r\nsay \"We", [0x92], "re closed\" }"]))
    expect run_command("a.flow")
      == refusal("a.flow:2: this line isn't UTF-8. Save the file with that encoding")
  })
}

// Each of these is a mistake at the end of any line.
type Slip = stray_word | open_quote | unclear_break | not_utf8

fn Slip.bytes(self) -> List<u8> {
  match self {
    :stray_word => concat([" please"])
    :open_quote => concat([" \"please"])
    :unclear_break => concat([" // a\u{2028}b"])
    :not_utf8 => concat([" // ", [0x92]])
  }
}

test "whatever mistakes the files have, the first is given with its line" (
  seed: u64,
  slips: [(Slip, u16); 3],
  ending: u8,
) with scenarios {
  files = draw_routing(seed).files
  line_count = files.sum(file => file.bytes.split('\n').count())
  with_tool(() => {
    var places = List<Text>(), lines_so_far = 0
    for file in files {
      var bytes = List<u8>()
      for n, line in file.bytes.split('\n').list() {
        bytes.extend(line)
        if slips.first_where(slip => slip.1 % line_count == lines_so_far) is some((slip, _)) {
          bytes.append(slip.bytes())
          places.push("{file.name}:{n + 1}")
        }

        bytes.extend(["\n", "\r\n", "\r"][ending % 3])
        lines_so_far += 1
      }

      write_file(file.name, bytes)
    }

    ran = run_command(files.map(file => copy file.name).join(" "))
    expect ran.exit_code == 2 and ran.stdout == ""
    expect ran.stderr.starts_with("callflow: {places[0]}: ")
  })
}

test "a caller who waits through two changes of hours can fail the file" with scenarios {
  text = `
    approve "Voicemail"
    start { hours { daily 09:00-17:00 { include team } otherwise { fallback "Voicemail" } } }
    piece team { ring "Team" { unanswered { include backup } } }
    piece backup { hours { daily 09:00-17:05 { fallback "Voicemail" } } }
    `
  stdout = `
    daily 17:00-09:00
      fallback "Voicemail" (approved)

    daily 09:00-17:00
      include team
      ring "Team"
        answered: a person
        unanswered:
          include backup
          fallback "Voicemail" (approved)

    line.flow:4: DEAD END: these hours don't cover this time, and have no otherwise branch
      When:    calls still going on at daily 17:05
      Example: call on Mon 16:59 and press nothing
      Path:    17:05 comes during ring "Team" > no answer from "Team"

    FAIL: 1 problem. Every minute of the week was checked, in 22 periods.

    `
  with_tool(() => {
    write_file("line.flow", text)
    expect run_command("line.flow") == CommandResult { exit_code: 1, stdout }
  })
}

// Runs the command on these files, in this order.
fn expect_run(files: [(Str, Str)], expected: CommandResult) {
  with_tool(() => {
    for (name, text) in files { write_file(name, text) }
    expect run_command(files.map(file => copy file.0).join(" ")) == expected
  })
}

test "lengths are printed, and don't hide a dead end that takes a longer call" with scenarios {
  line = `
    approve "Voicemail"
    start { hours { daily 09:00-17:00 { include team } otherwise { say "Closed." fallback "Voicemail" } } }
    piece team { ring "Team" 30s { unanswered { include backup } } }
    piece backup { hours { daily 09:00-17:05 { fallback "Voicemail" } } }
    `
  stdout = `
    daily 17:00-09:00
      say "Closed."
      fallback "Voicemail" (approved)

    daily 09:00-17:00
      include team
      ring "Team" 30s
        answered: a person
        unanswered:
          include backup
          fallback "Voicemail" (approved)

    line.flow:4: DEAD END: these hours don't cover this time, and have no otherwise branch
      When:    calls still going on at daily 17:05
      Example: call on Mon 16:59 and press nothing
      Path:    17:05 comes during ring "Team" 30s > no answer from "Team"

    FAIL: 1 problem. Every minute of the week was checked, in 22 periods.

    `
  expect_run([("line.flow", line)], CommandResult { exit_code: 1, stdout })
}

test "a limit in another file needs a length on a step that no call gets to" with scenarios {
  line = `
    approve "Voicemail"
    start { ring "Team" 30s { unanswered { fallback "Voicemail" } } }
    piece spare {
      say "We're closed for the holiday."
      fallback "Voicemail"
    }
    `
  policy = `
    max-wait 1m
    `
  message = "line.flow:4: this step needs a length, such as 30s, since policy.flow:1 sets a limit"
  expect_run([("line.flow", line), ("policy.flow", policy)], CommandResult {
    exit_code: 2,
    stderr: "callflow: {message}\n",
  })
}
