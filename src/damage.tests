// Ways to spoil a line of a routing.

// Each suffix leaves a file that can't be understood, whichever line it's added to. A brace may be
// noticed only on a later line.
pub table Damage | suffix: [u8]               | is_seen_on_its_line: Bool {
  stray_word     | " please"                  | true
  stray_text     | ` "please"`                | true
  stray_comma    | " ,"                       | true
  lone_quote     | ` "`                       | true
  open_quote     | ` "please`                 | true
  unclear_break  | " // a\u{2028}b"           | true
  not_utf8       | [' ', '/', '/', ' ', 0x92] | true
  extra_open     | " \{"                      | false
  extra_close    | " }"                       | false
}
