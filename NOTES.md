# Notes

## Open questions about the spec
None.

## Rules that must always hold
1. Every minute of the week is checked, including hours that cross midnight or the end of Sunday.
2. If a file passes, a caller who presses nothing gets to a person or an approved fallback, however
   often the hours change in a call of up to 60 minutes. If every message, menu and ring has a
   length, they get there within those 60 minutes.
3. Every dead end that a call of up to 60 minutes can get to, by any keys, is reported and fails the
   file, whatever the lengths and the limit are.
4. So is every loop with no exit, even if no call gets into it. No length or limit hides any loop.
5. A `goodbye` is a dead end for a caller who has pressed nothing, and never for one who chose it by
   a key. Every one that can follow an unanswered ring or a silence, with no key since, is reported.
6. If a file with a limit passes, no wait is longer, whenever it begins and however the hours change
   during it.
7. Each example call really leads to its problem, within 60 minutes. A LONG WAIT's example then
   waits as long as its heading says.
8. A warning never fails a file.
9. A file that can't be read or understood never passes.

## Other rules

### Reading the files
- The files have exactly one `start` between them, no two pieces share a name, and every piece
  that's included exists, even if no call gets there.
- Any of the files may approve a fallback. Names of fallbacks and pieces have to match exactly,
  including their case.
- A file is UTF-8, and quoted text stays on one line and isn't blank.
- A line ends with LF, CR LF or CR. Unicode's other line breaks, such as a vertical tab or U+2028,
  are refused in a comment or in quoted text, since editors disagree on them. Elsewhere they're
  spaces.
- Hours that open and close at the same time are refused, since they could mean all day or never.
- A length's units are in lower case, with minutes first. Either number may be 0 or over 59, as in
  `0m90s`, so long as the total is in range. A length is one word, so `1m 30s` is refused at `30s`,
  and sets no limit.
- Blocks nest at most 1,000 deep, so that the stack can't overflow. Includes have no such limit.
- Reading stops at the first mistake, which is given with its line. A step with no length is a
  mistake once a limit has been read, even a later one, and is then given ahead of any mistake
  that's written after the step.

### What's listed
- A fault is listed for new calls if any meets it, or else for calls made in the minute before a
  period begins, or else for longer ones. It isn't listed again for the others, even if only those
  meet it with no keys, or for hours when no call gets to it. It's listed twice if silent callers
  meet it at some hours, and only those who press keys at others.
- A `goodbye` that strands silent callers is listed only for their hours and with their example,
  even if a key leads there too. A key that a menu ignores doesn't choose a `goodbye`, or make up
  for an earlier ring or silence.
- A `press` that no call can get to begins no wait, and one with several keys gets one LONG WAIT.
- A wait that gets into a loop of nothing but `include` and `hours` never ends, since the clock
  doesn't move there. If it isn't yet past the limit, "Wait" stops at the last step before the loop.
- On one line, the dead ends and loops come first, then the warnings for a `goodbye`, then the long
  waits, and then the unused hours.

### Examples
- A fault gets one example, from the first period that has it, however many paths lead to it. If it
  takes a change of hours, "When" lists the start of each period in which such a call meets it. The
  example meets it as the first of those starts, and begins as late as it can.
- An example gives one key for each menu, and for a LONG WAIT's `press` the first in the order 1 to
  9, 0, *, #. A menu to wait through before the last key is given as "nothing", as in "press
  nothing, then 1".
- A path names each step during which the clock moves on, with the start of the period that it moves
  on to. A LONG WAIT's key may be pressed later in that period, at the time on its "Wait" line. Each
  step is named once, except a message that's heard both before and after the ring or the silence
  that leads to a `goodbye`'s warning.

### Printing
- Monday 00:00 is the start of the first period, even if no hours change then.
- The outline is printed in full, however long it is. It shows each piece once for all callers, so
  it doesn't mark a `goodbye` that strands only the silent ones. Periods that route calls alike
  share one outline.
- Control characters and direction marks from a file are printed as U+FFFD in the report, and as
  escapes such as `\x1b` in a message about a mistake. Such a message also escapes a byte order mark
  and a zero-width space, but not the joiners that Persian text and emoji need.
