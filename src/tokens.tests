test "tokens keep their lines, whatever the line endings" {
  text = "\u{feff}press *,#\{// a \"note\"\n\nsay\u{a0}\"a // b \{\"}x//".replace(
    "\n",
    each("\n", "\r\n", "\r"),
  )
  expected: List<(Token, Int)> = [
    (:word("press"), 1),
    (:word("*"), 1),
    (:comma, 1),
    (:word("#"), 1),
    (:open, 1),
    (:word("say"), 3),
    (:quoted("a // b \{"), 3),
    (:close, 3),
    (:word("x"), 3),
    (:end, 3),
  ]
  expect Tokens("a.flow", text).tokens == expected
}

test "quoted text ends on its own line" {
  var input = Tokens("a.flow", "\nsay \"hello\nsay \"bye")
  input.pass(:word("say"))
  expect input.quoted("a message") fails Mistake {
    place: Place { file: "a.flow", line: 2 },
    message: "this line's text has no closing quote",
  }
}

test "any file is split into tokens with one end" (text: Text, bytes: List<u8>) {
  input = Tokens("a.flow", concat([text, bytes]))
  expect input.tokens.count(((token, _)) => token is :end) == 1
}
