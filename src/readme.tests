// Runs the examples in README.md, and expects it to show what they print.
import server/scenarios { run_command, write_file }
import ./main { with_tool }

const readme: [u8] = embed "../README.md"
const examples = embed "../examples/"

fn example(name: Str) -> Text {
  (_, bytes) = examples.first_where(each => each.0 == name) else panic("no such example")
  copy (bytes.utf8() else panic("it's text"))
}

fn output_of(arguments: Str) -> Text {
  expect readme.contains("tmp/callflow {arguments}")
  for (name, bytes) in examples { write_file("examples/{name}", bytes) }
  run_command(arguments).stdout
}

// Whether README.md has these lines as an indented block.
fn is_shown(text: Str) -> Bool {
  indented = text.trim_end().lines().map(line => if line.is_empty() { "" } else { "    {line}" })
  readme.contains(":\n\n{indented.join("\n")}\n\n")
}

test "the first example's files and output are shown in full" with scenarios {
  expect is_shown(example("helpline.flow")) and is_shown(example("shared.flow"))
  with_tool(() => {
    expect is_shown(output_of("examples/helpline.flow examples/shared.flow"))
  })
}

test "the other examples' reports are shown from their first problem on" with scenarios {
  path = each("examples/closing.flow", "examples/evening.flow")
  with_tool(() => {
    (_, some(rest)) = output_of(path).cut_text("\n\n{path}") else panic("no problem")
    expect is_shown("{path}{rest}")
  })
}
