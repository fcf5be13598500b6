// Runs the command on files that it has to refuse, and checks its messages.
import server/scenarios { CommandResult, run_command, write_file }
import ./damage { Damage }
import ./main { expect_run, refusal, run_on, with_tool }
import ./routings { draw_routing }

test "files that can't be read or understood never pass" with scenarios {
  with_tool(() => {
    write_file("main.flow", `start { ring "Team" { unanswered { include night } } }`)
    write_file("shared.flow", `piece night { fallback "Voicemail" }`)
    write_file("approved.flow", `approve "Voicemail"`)
    write_file("binary.flow", [0xff])
    expect run_command("main.flow")
      == refusal("main.flow:1: none of the files has a piece named `night`")
    expect run_command("shared.flow") == refusal("none of the files has a `start` block")
    expect run_command("main.flow shared.flow approved.flow x")
      == refusal("x: no such file or folder")
    expect run_command("binary.flow").exit_code == 2
    expect run_command("").exit_code == 2
  })
}

test "the mistake that's given is the first, and has its line" with scenarios {
  expect_run(
    [("a.flow", "aprove \"v\"\nstart \{\nsay \"Hello\nfallback \"v\" }")],
    refusal("a.flow:1: expected `start`, `piece`, `approve` or `max-wait`, but found `aprove`"),
  )
}

test "a byte that isn't UTF-8 is given with its line" with scenarios {
  with_tool(() => {
    // This is how Windows-1252 writes a curly apostrophe.
    write_file("a.flow", concat(["start \{\r\nsay \"We", [0x92], "re closed\" }"]))
    expect run_command("a.flow")
      == refusal("a.flow:2: this line isn't UTF-8. Save the file with that encoding")
  })
}

type LocalDamage = Damage where it.is_seen_on_its_line

test "whatever mistakes the files have, the first is given with its line" (
  seed: u64,
  damages: [(LocalDamage, u16); 3],
  ending: u8,
) with scenarios {
  files = draw_routing(seed).files
  line_count = files.sum(file => file.bytes.split('\n').count())
  with_tool(() => {
    var places = List<Text>(), lines_so_far = 0
    for file in files {
      var bytes = List<u8>()
      for n, line in file.bytes.split('\n').list() {
        bytes.extend(line)
        if damages.first_where(each => each.1 % line_count == lines_so_far) is some((damage, _)) {
          bytes.extend(damage.suffix)
          places.push("{file.name}:{n + 1}")
        }

        bytes.extend(["\n", "\r\n", "\r"][ending % 3])
        lines_so_far += 1
      }

      write_file(file.name, bytes)
    }

    ran = run_command(files.map(file => copy file.name).join(" "))
    expect ran.exit_code == 2 and ran.stdout == ""
    expect ran.stderr.starts_with("callflow: {places[0]}: ")
  })
}

test "the message for a word that isn't a step names `goodbye`" with scenarios {
  line = `
    approve "Crisis line"
    start { menu "Main" { press 9 { bye } silence { fallback "Crisis line" } } }
    `
  message = "line.flow:2: expected `say`, `hours`, `menu`, `ring`, `include`, `fallback`, `hangup`, `goodbye` or `}`, but found `bye`"
  expect_run([("line.flow", line)], refusal(message))
}

test "a piece that a second file defines again is given with both places" with scenarios {
  line = `
    approve "Voicemail"
    start { include night }
    piece night { fallback "Voicemail" }
    `
  pieces = `
    // Shared pieces
    piece night { fallback "Voicemail" }
    `
  message = "shared.flow:2: there's already a piece named `night`, at line.flow:3"
  expect_run([("line.flow", line), ("shared.flow", pieces)], refusal(message))
}

test "nothing may follow a goodbye" with scenarios {
  line = `
    approve "Crisis line"
    start {
      menu "Main" {
        press 9 { goodbye say "Take care." }
        silence { fallback "Crisis line" }
      }
    }
    `
  message = "line.flow:4: expected `}`, since a call doesn't come back from the step on line 4, but found `say`"
  expect_run([("line.flow", line)], refusal(message))
}

test "the message for a misspelled limit names `max-wait`" with scenarios {
  line = `
    approve "Crisis line"
    maxwait 3m
    start { fallback "Crisis line" }
    `
  expect_run(
    [("line.flow", line)],
    refusal("line.flow:2: expected `start`, `piece`, `approve` or `max-wait`, but found `maxwait`"),
  )
}

test "a length with a space in it gets the message about lengths" with scenarios {
  line = `
    approve "Voicemail"
    start { say "Welcome." 1m 30s fallback "Voicemail" }
    `
  message =
    "line.flow:2: expected a length from 1s to 60m, such as 45s, 2m or 1m30s, but found `30s`"
  expect_run([("line.flow", line)], refusal(message))
}

test "a limit in another file needs a length on a step that no call gets to" with scenarios {
  line = `
    approve "Voicemail"
    start { ring "Team" 30s { unanswered { fallback "Voicemail" } } }
    piece spare {
      say "We're closed for the holiday."
      fallback "Voicemail"
    }
    `
  policy = `
    max-wait 1m
    `
  message = "line.flow:4: this step needs a length, such as 30s, since policy.flow:1 sets a limit"
  expect_run([("line.flow", line), ("policy.flow", policy)], refusal(message))
}

test "a mistake's message can't send escape codes" with scenarios {
  message = "a.flow:1: expected `start`, `piece`, `approve` or `max-wait`, but found `\\x1b[2J\\xe2\\x80\\xae`"
  expect_run([("a.flow", "\u{1b}[2J\u{202e}")], refusal(message))
}

test "a byte order mark, a zero-width space or a tab can be seen in a message" with scenarios {
  marked = "\u{feff}approve \"Voicemail\"\n\u{feff}start \{ fallback \"Voicemail\" }\n"
  expect_run(
    [("line.flow", marked)],
    refusal(
      "line.flow:2: expected `start`, `piece`, `approve` or `max-wait`, but found `\\xef\\xbb\\xbfstart`"
    ),
  )

  expect_run(
    [("line.flow", "start \{ include night\u{200b} } piece night \{}")],
    refusal("line.flow:1: none of the files has a piece named `night\\xe2\\x80\\x8b`"),
  )

  expect_run(
    [("line.flow", "start \{ \"a\tb\" }")],
    refusal(
      "line.flow:1: expected `say`, `hours`, `menu`, `ring`, `include`, `fallback`, `hangup`, `goodbye` or `}`, but found \"a\\x09b\""
    ),
  )
}

// A file's name and text for each way that a message can quote them. Each has a ~ in that part.
const quoting_mistakes: List<(Text, Text)> = [
  ("a.flow", `~start {}`),
  ("a.flow", `start { "a~b~" }`),
  ("a.flow", `start { say "a" 5~s }`),
  ("a.flow", `start { include a~ }`),
  ("a.flow", `piece a~ {} piece a~ {}`),
  ("a~.flow", `start {} start {}`),
]

test "every message escapes each byte of a character that can't be seen" with scenarios {
  (name, text) = quoting_mistakes[each(0..quoting_mistakes.size)]
  hidden = each("\u{1}", "\t", "\u{1b}", "\u{7f}", "\u{9b}", "\u{200b}", "\u{202e}", "\u{feff}")
  escapes = hidden.bytes.map(byte => "\\x{Int(byte).hex(2)}").join("")

  // Outside quotes, a tab only separates two words.
  if hidden == "\t" and not text.contains("\"a~") and not name.contains("~") { return }
  with_tool(() => {
    plain = run_on([(name, "\n{text}")]).stderr
    expect plain.contains("~")
    expect run_on([(name.replace("~", hidden), "\n{text.replace("~", hidden)}")])
      == CommandResult { exit_code: 2, stderr: plain.replace("~", escapes) }
  })
}
