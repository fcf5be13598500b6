# Notes

## Open questions about the spec
- **How long can a call last?** The spec doesn't say, and a call is followed through only one change
  of hours. So rules 2 and 3 below don't hold for a call that lasts through two, and this file
  passes, though a caller who rings at 16:59 and waits six minutes is stranded:

      approve "Voicemail"
      start { hours { daily 09:00-17:00 { include team } otherwise { fallback "Voicemail" } } }
      piece team { ring "Team" { unanswered { include backup } } }
      piece backup { hours { daily 09:00-17:05 { fallback "Voicemail" } } }

  Given a longest call, such as an hour, every change within it could be followed. With no limit,
  files would fail for calls that ring all night.
- **What does a routing file look like?** The spec gives no format, so README.md defines one.
- **Does ringing a group count as reaching a person?** Only if someone answers, and nobody can
  promise that. So every ring needs a way on to an approved fallback. A desk that always answers
  can be approved as a fallback.
- **Does a dead end behind a key press fail the file?** The spec only says so of the caller who
  presses nothing. Here every dead end fails it, and so does every loop with no exit.
- **What if the hours change during a call?** The spec follows calls one period at a time. That
  would miss a caller who waits in a menu at 16:59 and meets a second `hours` step at 17:00. So each
  change is also tried during every message, menu and ring, and what it finds counts like any other
  fault.
- **Should a silent caller who is stranded by a change of hours always be named?** Such a file
  always fails. But the verdict's hours for a caller who presses nothing leave those calls out. And
  if a key leads to the same dead end at other hours, only that way is listed, until it's mended.
- **Should a very long outline be cut short?** Each ring or menu indents what follows it, so 1,000
  rings in a row print 8 MB, and 10,000 print 800 MB and need 2 GB of memory.

## Rules that must always hold
1. Every minute of the week is checked, including hours that cross midnight or the end of Sunday.
2. If a caller who presses nothing can miss both a person and an approved fallback, the file fails.
3. Every dead end that a caller can reach is reported, and fails the file.
4. A loop with no exit is always reported, even if no caller can get into it today.
5. The day, time and keys that are printed for a dead end really lead to it.
6. A file that can't be read or understood never passes.

## Other rules
- Times are those on the helpline's own clock. There are no dates, holidays or time zones.
- Any of the files may approve a fallback. Names of fallbacks and pieces have to match exactly,
  including their case.
- The files have exactly one `start` between them, no two pieces share a name, and every piece
  that's included exists, even if no call gets there.
- A file is UTF-8, and quoted text stays on one line and isn't blank. Reading stops at the first
  mistake, which is given with its line.
- A line ends with LF, CR LF or CR. Unicode's other line breaks, such as a vertical tab or U+2028,
  are refused in a comment or in quoted text, since editors disagree on them. Elsewhere they're
  spaces.
- Hours that open and close at the same time are refused, since they could mean all day or never.
- Blocks nest at most 1,000 deep, so that the stack can't overflow. Includes have no such limit.
- A dead end that no call can get to isn't reported.
- Periods that route calls alike share one outline, which shows each piece once.
- A fault gets one example, from the first period that has it, however many paths lead to it. It's
  listed twice if silent callers meet it at some hours, and only those who press keys at others.
- An example gives one key for each menu. A menu to wait through before the last key is given as
  "nothing", as in "press nothing, then 1". If the hours change, the path says when.
- Once an ordinary call meets a fault, it isn't listed again for calls that span a change of hours,
  or for hours when no call gets to it.
- Control characters and direction marks from a file are printed as U+FFFD in the report, and as
  escapes such as `\x1b` in a message about a mistake.
