# Notes

## Open questions about the spec
None.

## Rules that must always hold
1. Every minute of the week is checked, including hours that cross midnight or the end of Sunday.
2. If a file passes, a caller who presses nothing gets to a person or an approved fallback, however
   often the hours change in a call of up to 60 minutes.
3. Every dead end that such a call can get to, by any keys, is reported and fails the file. A
   `goodbye` is one only for a caller who has pressed nothing.
4. A loop with no exit is always reported, even if no caller can get into it today.
5. Each example call really leads to its problem, and lasts no more than 60 minutes.
6. A file that can't be read or understood never passes.
7. If a file with a limit passes, no wait is longer, whenever it begins and however the hours change
   during it.
8. Each LONG WAIT's example really waits as long as its heading says.
9. Lengths and limits never hide a dead end or a loop.
10. A caller who chooses `goodbye` by a key is never reported as stranded there.
11. If every message, menu and ring has a length and the file passes, a caller who presses nothing
    gets to a person or an approved fallback within 60 minutes.
12. Every `goodbye` that can follow an unanswered ring or a silence, with no key since, is reported.
13. A warning never fails a file.

## Other rules
- Times are those on the helpline's own clock. There are no dates, holidays or time zones.
- Any of the files may approve a fallback. Names of fallbacks and pieces have to match exactly,
  including their case.
- The files have exactly one `start` between them, no two pieces share a name, and every piece
  that's included exists, even if no call gets there.
- A file is UTF-8, and quoted text stays on one line and isn't blank. Reading stops at the first
  mistake, which is given with its line.
- A line ends with LF, CR LF or CR. Unicode's other line breaks, such as a vertical tab or U+2028,
  are refused in a comment or in quoted text, since editors disagree on them. Elsewhere they're
  spaces.
- Hours that open and close at the same time are refused, since they could mean all day or never.
- A length's units are in lower case, with minutes first. Either number may be 0 or over 59, as in
  `0m90s`, so long as the total is in range. A length is one word, so `1m 30s` is refused at `30s`,
  and sets no limit.
- A step with no length is a mistake once a limit has been read, even a later one, and is then given
  ahead of any mistake that's written after the step.
- Blocks nest at most 1,000 deep, so that the stack can't overflow. Includes have no such limit.
- A dead end that no call can get to isn't reported, and nor is a piece that's never included.
- Hours are unused only if their own step's branches cover them. Hours that an outer step rules out
  get no warning.
- A key that a menu ignores doesn't choose a `goodbye`, or make up for an earlier ring or silence.
- A `goodbye`'s warning follows the dead ends and loops on its line, and comes before any LONG WAIT.
  Its path may name a message twice, if that's heard both before a ring or a silence and after it.
- A `goodbye` that strands silent callers is listed only for their hours and with their example, even
  if a key leads there too. The outline still shows it as `goodbye`, since it shows a piece once for
  all callers.
- Periods that route calls alike share one outline, which shows each piece once. It's never cut
  short, however long it is.
- A fault gets one example, from the first period that has it, however many paths lead to it. It's
  listed twice if silent callers meet it at some hours, and only those who press keys at others.
- An example gives one key for each menu. A menu to wait through before the last key is given as
  "nothing", as in "press nothing, then 1". The path names each step during which the clock moves
  on, once, with the start of the period that it moves on to.
- A fault is listed for new calls if any meets it, or else for calls made in the minute before a
  period begins, or else for longer ones. It isn't listed again for the others, even if only those
  meet it with no keys, or for hours when no call gets to it.
- For a fault that takes a change of hours, "When" lists the start of each period in which such a
  call meets it. The example meets it as the first of those starts, and begins as late as it can.
- A `press` that no call can get to begins no wait. One with several keys gets one LONG WAIT, whose
  example uses the first of them in the order 1 to 9, 0, *, #.
- A LONG WAIT's path names only the starts of periods, like any other. "Wait" says when the key is
  pressed, which may be later in the last of those periods.
- A wait that gets into a loop of nothing but `include` and `hours` never ends, since the clock
  doesn't move there. If it isn't yet past the limit, "Wait" stops at the last step before the loop.
- Monday 00:00 is the start of the first period, even if no hours change then.
- Control characters and direction marks from a file are printed as U+FFFD in the report, and as
  escapes such as `\x1b` in a message about a mistake. Such a message also escapes a byte order mark
  and a zero-width space, but not the joiners that Persian text and emoji need.
