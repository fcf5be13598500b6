test "tokens keep their lines, whatever the line endings" {
  text = "\u{feff}press *,#\{// a \"note\"\n\nsay\u{a0}\"a // b \{\"}x//".replace(
    "\n",
    each("\n", "\r\n", "\r"),
  )
  expected: List<(Token, Int)> = [
    (:word("press"), 1),
    (:word("*"), 1),
    (:comma, 1),
    (:word("#"), 1),
    (:open, 1),
    (:word("say"), 3),
    (:quoted("a // b \{"), 3),
    (:close, 3),
    (:word("x"), 3),
    (:end, 3),
  ]
  expect Tokens("a.flow", text).tokens == expected
}

test "quoted text ends on its own line" {
  expect Tokens("a.flow", "\nsay \"hello\nsay \"bye") fails Mistake {
    place: Place { file: "a.flow", line: 2 },
    message: "this line's text has no closing quote",
  }
}

test "any text is split or refused" (text: Text) {
  input = Tokens("a.flow", text) catch _ { return }
  expect input.tokens.count(((token, _)) => token is :end) == 1
}
