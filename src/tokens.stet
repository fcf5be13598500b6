// Splits a routing file into words, quoted text and punctuation.
import scan

pub data Place { file: Text, line: Int }

pub Place is Shown {
  fn text(self) -> Text { "{@file}:{@line}" }
}

// Where a word is. `token` counts from the top of the file, so it orders the words on one line.
pub data Spot { place: Place, token: Size }

// Something in a file that has to be corrected before the routing can be checked.
pub data Mistake { place: Place, message: Text }

pub type Token = word(Text) | quoted(Text) | open | close | comma | unreadable(message: Text) | end

fn Token.description(self) -> Text {
  match self {
    :word(word) => "`{word}`"
    :quoted(text) => "\"{text}\""
    :open => "`\{`"
    :close => "`}`"
    :comma => "`,`"
    :unreadable(_) => "an unreadable line"
    :end => "the end of the file"
  }
}

// A file's tokens, and how far they've been read. The last one is always `end`.
pub type Tokens { file: Text, tokens: List<(Token, Int)>, position: Size = 0 }

// Why a line can't be split into tokens.
type Unreadable { message: Text }

// Stops at an unreadable line. That's left as a token, since there may be a mistake before it.
pub fn Tokens.new(file: Str, bytes: [u8]) -> Tokens {
  lines = (bytes.strip_prefix("\u{feff}") else bytes).replace("\r\n", "\n").replace("\r", "\n")
  var tokens = List<(Token, Int)>(), number = 0
  for line in lines.split('\n') {
    number += 1
    split_line(line, token => tokens.push((token, number))) catch Unreadable(reason) {
      tokens.push((:unreadable(reason.message), number))
      break
    }
  }

  tokens.push((:end, number))
  Tokens { file, tokens }
}

fn split_line(line: [u8], add: fn(Token)) {
  text = line.utf8()
    else fail Unreadable { message: "this line isn't UTF-8. Save the file with that encoding" }

  var input = scan.new(text)
  while input.peek() is some(next) {
    if input.eat("//") { return refuse_unclear_breaks(input.rest) }
    if next.is_space() { _ = input.next() } else { add(read_token(edit input)) }
  }
}

// A comment or quoted text has to stop at its line's end, and editors disagree on whether these end
// a line. Either guess could check a different routing from the one that its author sees.
fn refuse_unclear_breaks(text: Str) {
  for char in text.chars {
    if char is '\u{b}' | '\u{c}' | '\u{85}' | '\u{2028}' | '\u{2029}' {
      code = Int(char).hex(4).upper_ascii()
      fail Unreadable {
        message: "only some editors show this line's break (U+{code}). Replace it with an ordinary one",
      }
    }
  }
}

fn read_token(edit input: scan.Scanner) -> Token {
  if input.eat("\{") { return :open }
  if input.eat("}") { return :close }
  if input.eat(",") { return :comma }
  if input.eat("\"") {
    text = input.eat_until('"')
    if not input.eat("\"") {
      fail Unreadable { message: "this line's text has no closing quote" }
    }

    refuse_unclear_breaks(text)
    return :quoted(text)
  }

  start = input.offset()
  while input.peek() is some(next) and is_in_word(next) and not input.rest.starts_with("//") {
    _ = input.next()
  }

  :word(input.text_since(start))
}

fn is_in_word(char: Char) -> Bool { not char.is_space() and char is not '{' | '}' | ',' | '"' }

pub fn Tokens.peek(self) -> read Token { @tokens[@position].0 }

// Where the next token is.
pub fn Tokens.place(self) -> Place { Place { file: @file, line: @tokens[@position].1 } }

pub fn Tokens.spot(self) -> Spot { Spot { place: @place(), token: @position } }

// Passes the next token if it's this one.
pub fn Tokens.eat(edit self, token: Token) -> Bool {
  if @peek() != token { return false }
  if token is not :end { @position += 1 }
  true
}

pub fn Tokens.eat_keyword(edit self, keyword: Str) -> Bool { @eat(:word(keyword)) }

// The mistake of having the next token where something else belongs.
pub fn Tokens.unexpected(self, wanted: Str) -> Mistake {
  if @peek() is :unreadable(message) { return Mistake { place: @place(), message } }
  Mistake { place: @place(), message: "expected {wanted}, but found {@peek().description()}" }
}

pub fn Tokens.pass(edit self, token: Token) {
  if not @eat(token) { fail @unexpected(token.description()) }
}

// Reads a word, if `parse` can make something of it.
pub fn Tokens.word<T: Owned>(edit self, wanted: Str, parse: fn(Str) -> T?) -> T {
  :word(word) = @peek() else fail @unexpected(wanted)
  value = parse(word) else fail @unexpected(wanted)
  @position += 1
  value
}

// Reads quoted text that isn't blank.
pub fn Tokens.quoted(edit self, wanted: Str) -> Text {
  :quoted(text) = copy @peek() else fail @unexpected("{wanted} in straight double quotes")
  if text.is_blank() { fail @unexpected(wanted) }
  @position += 1
  text
}
