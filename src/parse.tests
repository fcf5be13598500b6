import ./damage { Damage }
import ./routings { draw_routing }
import ./samples { at, flow_of }
import ./week { Minute }

fn after(flow: Flow, step: StepId, minute: Minute = 0) -> StepId {
  flow.after_waiting(step, minute) else panic("the call ended")
}

fn action_after(flow: Flow, step: StepId, minute: Minute = 0) -> Action {
  flow.steps[after(flow, step, minute)].action
}

fn mistake_in(text: Str) -> Text {
  _ = flow_of(text) catch Mistake(mistake) { return "{mistake.place.line}: {mistake.message}" }
  "no mistake"
}

test "a call follows messages, menus, rings and pieces from any file" {
  flow = parse([
    Source(
      "main.flow",
      `start { say "a" say "b" menu "c" { press 1, # { include team } press other { hangup } } }`,
    ),
    Source("shared.flow", `piece team { ring "d" { unanswered { fallback "e" } } } approve "e"`),
  ])
  expect flow.steps[flow.start].action is :say("a", _)
  menu = after(flow, after(flow, flow.start))
  expect action_after(flow, menu) == :gap(:no_silence)
  expect flow.after_pressing(menu, :two) is some(other) and flow.steps[other].action == :hang_up

  include = flow.after_pressing(menu, each(:one, :hash)) else panic("the menu has this key")
  ring = after(flow, include)
  expect flow.steps[ring].place == Place { file: "shared.flow", line: 1 }
  expect flow.is_approved_fallback(after(flow, ring))
}

test "the first hours that are open decide" {
  flow = flow_of(
    `start { hours { mon 09:00-12:00 { fallback "a" } daily 10:00-17:00 { fallback "b" } } }`
  )
  expect action_after(flow, flow.start, at(:mon, 11)) == :fallback("a")
  expect action_after(flow, flow.start, at(:mon, 12)) == :fallback("b")
  expect action_after(flow, flow.start, at(:mon, 17)) == :gap(:no_otherwise)
}

test "what's left unsaid is a gap" {
  for (step, gap) in [
    (`say "a"`, Gap.end_of_block),
    (`menu "a" {}`, :no_silence),
    (`ring "a"`, :no_unanswered),
    (`ring "a" {}`, :no_unanswered),
  ] {
    flow = flow_of("start \{ {step} }")
    expect action_after(flow, flow.start) == :gap(gap)
  }
}

test "a mistake is given with its line" {
  expect mistake_in("start \{}\nstart \{}") == "2: there's already a `start` block, at a.flow:1"
  expect mistake_in("piece a \{}\npiece a \{}")
    == "2: there's already a piece named `a`, at a.flow:1"
  expect mistake_in("start \{}\npiece a \{ include b }")
    == "2: none of the files has a piece named `b`"
  expect mistake_in("start \{ ring \"a\"\nhangup }")
    == "2: expected `}`, since a call doesn't come back from the step on line 1, but found `hangup`"
  expect mistake_in(`start { menu "a" { press 1 {} press 2, 1 {} } }`)
    == "1: this menu already has a branch for key 1"
  expect mistake_in(`start { menu "a" { press other {} press other {} } }`)
    == "1: this menu has no other keys left"
  expect mistake_in(`start { menu "a" { press 10 {} } }`)
    == "1: expected a key: 0 to 9, * or #, but found `10`"
  expect mistake_in(`start { menu "a" { silence {} press 1 {} } }`)
    == "1: expected `}`, since `silence` is the last branch, but found `press`"
  expect mistake_in(`start { ring "a" { silence {} } }`)
    == "1: expected `unanswered` or `}`, but found `silence`"
  expect mistake_in(`start { fallback “a” }`)
    == "1: expected a fallback's name in straight double quotes, but found `“a”`"
  expect mistake_in(`approve " "`) == "1: expected a fallback's name, but found \" \""
  expect mistake_in(`start {} }`)
    == "1: expected `start`, `piece`, `approve` or `max-wait`, but found `}`"
  expect mistake_in(`start hangup`) == "1: expected `\{`, but found `hangup`"
  expect mistake_in(`start { include "a" }`) == "1: expected a piece's name, but found \"a\""
  expect mistake_in(`start { menu "a" { press 1, 1 {} } }`)
    == "1: this menu already has a branch for key 1"
  expect mistake_in(`start { menu "a" { press 1 {} press 2 {} press 3 {} press 3 {} } }`)
    == "1: this menu already has a branch for key 3"
  expect mistake_in(`start { include A } piece a {}`)
    == "1: none of the files has a piece named `A`"
  expect mistake_in(`start {`).ends_with("but found the end of the file")
  expect flow_of(each("", "piece a \{}")) fails NoStart {}
}

test "a menu remembers every key that it has a branch for" {
  keys = Button.all.first_items(11).map(button => copy button.label)
  menu = `start { menu "a" { ` + keys.map(key => "press {key} \{}").join(" ")
  key = keys[each(0..11)]
  expect mistake_in("{menu} press {key} \{} } }")
    == "1: this menu already has a branch for key {key}"

  flow = flow_of("{menu} press other \{} } }")
  expect flow.steps[flow.start].action is :menu(_, choices, _) and choices[11].buttons == [:hash]
}

test "a second file can't define the start or a piece again" {
  first = Source("a.flow", `start {} piece p {}`)
  expect parse([first, Source("b.flow", each(`start {}`, `piece p {}`))]) fails Mistake {
    place: Place { file: "b.flow", line: 1 },
    ..,
  }
}

fn nested(depth: Size) -> Text {
  "start \{" + `ring "a" { unanswered {`.repeat(depth - 1) + "}}".repeat(depth - 1) + "}"
}

test "blocks may nest 1000 deep" {
  expect mistake_in(nested(1000)) == "no mistake"
  expect mistake_in(nested(1001)) == "1: blocks are nested over 1000 deep"
}

test "a routing with one damaged line is refused" (seed: u64, damage: Damage, choice: u16) {
  var files = draw_routing(seed).files
  edit file = files[choice % files.size]
  var lines = file.bytes.split('\n').map(line => copy line)
  lines[choice / 3 % lines.size].extend(damage.suffix)
  file.bytes = lines.join("\n")
  expect parse(files) fails Mistake { .. }
}

test "a file that's cut off inside a block is refused" (seed: u64, choice: u16) {
  var files = draw_routing(seed).files
  edit file = files[choice % files.size]
  file.bytes.truncate(choice / 3 % (file.bytes.size + 1))
  if file.bytes.count(byte => byte == '{') > file.bytes.count(byte => byte == '}') {
    expect parse(files) fails Mistake { .. }
  }
}

test "a comment doesn't swallow a line that an editor shows below it" {
  text = "start \{ menu \"m\" \{\n// advice\u{2028}press 2 \{ hangup }\nsilence \{} } }"
  expect mistake_in(text)
    == "2: only some editors show this line's break (U+2028). Replace it with an ordinary one"
}

// All that Unicode says must end a line. Every editor agrees on the first three.
const line_breaks: List<Text> = [
  "\n",
  "\r\n",
  "\r",
  "\u{b}",
  "\u{c}",
  "\u{85}",
  "\u{2028}",
  "\u{2029}",
]

test "comments and line breaks never change what a file says" (seed: u64, note: Text, choice: u16) {
  var files = draw_routing(seed).files
  plain = parse(files).steps
  kind = each(0..line_breaks.size)
  var comment = "//{note}"
  for line_break in line_breaks { comment = comment.replace(line_break, "") }

  // Every line gets the comment, and one of them ends in the chosen way.
  edit file = files[choice % files.size]
  lines = file.bytes.split('\n').map(line => concat([line, comment]))
  chosen = choice / 3 % lines.size
  file.bytes =
    concat([lines[..chosen + 1].join("\n"), line_breaks[kind], lines[chosen + 1..].join("\n")])
  place = Place { file: file.name, line: chosen + 1 }

  flow = parse(files) catch Mistake(mistake) {
    expect kind >= 3 and mistake.place == place
    return
  }

  expect flow.steps == plain
}

test "quoted text never runs over a line break" {
  line_break = line_breaks[each(0..line_breaks.size)]
  expect mistake_in("start \{\nsay \"a{line_break}b\" }").starts_with("2: ")
}

test "a message, a menu or a ring may have a length" {
  flow = flow_of(`start { say "a" 5s say "b" menu "c" 2m { silence { ring "d" 90s } } }`)
  expect flow.steps.map(step => step.title()).reversed()
    == [`say "a" 5s`, `say "b"`, `menu "c" 2m`, `ring "d" 1m30s`, "nothing"]
}

test "a length that's out of range or misspelled is given with its line" {
  word = each("0s", "60m1s", "30", "1h")
  expect mistake_in("start \{\n{each("say", "menu", "ring")} \"a\" {word} }")
    == "2: expected a length from 1s to 60m, such as 45s, 2m or 1m30s, but found `{word}`"
}

test "no other step has a length, and none has two" {
  step =
    each(`fallback "a"`, "hangup", "goodbye", "include p", "hours", `say "a" 5s`, `ring "a" 1m`)
  expect mistake_in("start \{ {step} 5s } piece p \{}").ends_with("but found `5s`")
}

test "a word that begins with a digit, after any length, gets the message about lengths" (
  seed: u64,
  choice: u16,
) {
  files = draw_routing(seed, is_timed: true).files
  word = each("30s", "2m", "5", "9th")
  file = files[choice % files.size]
  var lines =
    (file.bytes.utf8() else panic("it was written as text")).lines().map(line => copy line)
  for n in 0..lines.size {
    if lines[n].words().first() is not some("say" | "menu" | "ring" | "max-wait") { continue }
    line = copy lines[n]
    lines[n] = "{line.trim_suffix(" \{")} {word}{if line.ends_with("\{") { " \{" } else { "" }}"
    expect mistake_in(lines.join("\n"))
      == "{n + 1}: expected a length from 1s to 60m, such as 45s, 2m or 1m30s, but found `{word}`"
    lines[n] = line
  }
}

test "a limit with a space in it isn't read, so no step needs a length yet" {
  expect mistake_in("start \{ say \"a\" }\nmax-wait 1m 30s").starts_with("2: expected a length")
}

test "any file may set the limit, but only once" {
  start = Source("a.flow", `start { ring "a" 5s }`)
  limit = Source("b.flow", "max-wait 90s")
  expect parse([start]).limit is none
  expect parse([start, limit]).limit == 90 and parse([limit, start]).limit == 90
  expect parse([limit, start, Source("c.flow", "\nmax-wait 90s")]) fails Mistake {
    place: Place { file: "c.flow", line: 2 },
    message: "there's already a `max-wait`, at b.flow:1",
  }
}

test "the limit is a length, and isn't set inside a block" {
  expect mistake_in("start \{}\nmax-wait {each("", "0s", "60m1s", "3", "\"3m\"")}")
    .starts_with("2: expected a length from 1s to 60m")
  expect mistake_in("start \{ max-wait 3m }").ends_with("but found `max-wait`")
}

test "with a limit, the first step that's written with no length is refused" {
  lines = [
    `start { say "a" ?`,
    `menu "b" ? { press 1 {`,
    `ring "c" ? } } }`,
    `piece p { say "d" ? }`,
  ]
  first = each(0..4)
  text = List.filled_by(4, n => lines[n].replace("?", if n < first { "5s" } else { "" })).join("\n")
  expect mistake_in(text) == "no mistake"
  expect mistake_in("{text}\nmax-wait 1m")
    == "{first + 1}: this step needs a length, such as 30s, since a.flow:5 sets a limit"
}

test "of a missing length and another mistake, the one that's written first is given" {
  untimed = `piece a { say "a" }`
  other = each("piece b \{ include c }", "piece b \{ please }", "max-wait 2m")
  expect mistake_in("max-wait 1m start \{}\n{untimed}\n{other}").starts_with("2: this step needs")
  expect mistake_in("max-wait 1m start \{}\n{other}\n{untimed}")
    == mistake_in("max-wait 1m start \{}\n{other}")
}

test "a goodbye takes no text, and needs no length under a limit" {
  expect mistake_in(`start { goodbye "Take care." }`).ends_with(`but found "Take care."`)
  expect mistake_in("max-wait 1s start \{ goodbye }") == "no mistake"
}
