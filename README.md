# callflow

callflow checks a helpline's phone routing, so that no caller is left stranded. You describe the
menus, opening hours, ringing groups and fallbacks in text files. It follows key presses, silence
and unanswered calls for every minute of the week, and prints the flow as an outline. For each
problem, it gives a day, a time and the keys that lead there. It can also hold every caller's wait
to a limit.

## Checking a routing

Here is a small routing in two files. The first, examples/helpline.flow, says where calls begin:

    // This routing has two faults for the checker to find.
    start {
      say "You've reached the helpline."
      hours {
        mon-fri 09:00-17:00 { include main-menu }
        fri, sat 22:00-02:00 { ring "Night shift" }
        otherwise { include closed }
      }
    }

    piece main-menu {
      menu "To talk, press 1 or stay on the line. For advice, press 2." {
        press 1 { include listeners }
        press 2 {
          menu "For housing, press 1. To go back, press star." {
            press 1 { ring "Housing team" { unanswered { hangup } } }
            press * { include main-menu }
            silence { include listeners }
          }
        }
        silence { include listeners }
      }
    }

The second, examples/shared.flow, has the pieces that it includes, and approves a fallback as a safe
place for a call to end:

    approve "National crisis line"

    piece listeners {
      ring "Listeners" {
        unanswered { fallback "National crisis line" }
      }
    }

    piece closed {
      say "We're closed now, so we're putting you through to the national line."
      fallback "National crisis line"
    }

Build the program once, in the project's folder. Then name all of the routing's files, in any order:

    stet build -o tmp/callflow
    tmp/callflow examples/helpline.flow examples/shared.flow

It prints an outline for each set of hours, then the problems, and then its verdict:

    Mon-Thu 17:00-09:00; Fri 17:00-22:00; Sat 02:00-22:00; Sun 02:00 to Mon 09:00
      say "You've reached the helpline."
      include closed
      say "We're closed now, so we're putting you through to the national line."
      fallback "National crisis line" (approved)

    Mon-Fri 09:00-17:00
      say "You've reached the helpline."
      include main-menu
      menu "To talk, press 1 or stay on the line. For advice, press 2."
        press 1:
          include listeners
          ring "Listeners"
            answered: a person
            unanswered:
              fallback "National crisis line" (approved)
        press 2:
          menu "For housing, press 1. To go back, press star."
            press 1:
              ring "Housing team"
                answered: a person
                unanswered:
                  DEAD END at examples/helpline.flow:16: the line hangs up on the caller
            press *:
              include main-menu (shown above)
            silence:
              include listeners (shown above)
        silence:
          include listeners (shown above)

    Fri-Sat 22:00-02:00
      say "You've reached the helpline."
      ring "Night shift"
        answered: a person
        unanswered:
          DEAD END at examples/helpline.flow:6: this ring has no unanswered branch

    examples/helpline.flow:6: DEAD END: this ring has no unanswered branch
      When:    Fri-Sat 22:00-02:00
      Example: call on Fri 22:00 and press nothing
      Path:    no answer from "Night shift"

    examples/helpline.flow:16: DEAD END: the line hangs up on the caller
      When:    Mon-Fri 09:00-17:00
      Example: call on Mon 09:00 and press 2, 1
      Path:    press 2 > press 1 > no answer from "Housing team"

    FAIL: 2 problems. Every minute of the week was checked, in 15 periods.
    A caller who presses nothing can be stranded: Fri-Sat 22:00-02:00

Each problem begins with the file and line to mend. "When" gives the hours in which it happens,
"Example" is a call that you could make to hear it, and "Path" says what happens in that call. The
periods are the parts of the week between one change of hours and the next.

To make this routing pass, replace `hangup` with `include listeners`, and write the night shift as
`ring "Night shift" { unanswered { include closed } }`.

The exit code is 0 if the routing passes, 1 if it fails, and 2 if it couldn't be checked, as when a
file is missing or has a mistake in it.

## Writing a routing

Every call begins in the `start` block. A `piece` is a block that any of the files can include by
name, and `approve` names a fallback at which a call may end. A comment begins with `//`.

A block in braces has any number of `say` messages, and then one of these steps. The call doesn't
come back from that step, so nothing may follow it.

| Step | What it does |
|-|-|
| `hours { … }` | Takes the first branch whose hours are open, or else `otherwise`. |
| `menu "prompt" { … }` | Takes a branch such as `press 1` or `press *, #`, or else `silence`. `press other` stands for the keys that aren't listed above it. A key with no branch is ignored. |
| `ring "group" { … }` | Reaches a person if someone answers, or else takes `unanswered`. |
| `include name` | Carries on with that piece. A piece may include itself, as a menu that repeats does. |
| `fallback "name"` | Ends the call at a voicemail, a recording or another line. |
| `hangup` | Ends the call, which is always a dead end. |
| `goodbye` | Ends the call as the caller has chosen, by a key at any earlier menu: `press 9 { goodbye }`. |

`otherwise`, `silence` and `unanswered` come last in their steps. Days are written as `mon`,
`fri-mon` or `daily`, and times with four digits, as in `09:00-17:00`, which is open at 16:59 and
closed at 17:00. Commas join several, as in `mon-fri 09:00-17:00, sat, sun 22:00-02:00`. Hours that
cross midnight belong to the day they open, so `fri 22:00-02:00` runs into Saturday. A whole day is
`00:00-24:00`.

To limit how long a caller waits, write a line such as `max-wait 3m` in any one file. Every `say`,
`menu` and `ring` then needs a length after its text, even if no call gets there, as in
`ring "Evening" 1m30s`. You may also give lengths with no limit. Both are from 1s to 60m.

## What it reports

Any ring may go unanswered, so every call needs a way to an approved fallback, or after a key to a
`goodbye`. A caller who has pressed nothing hasn't chosen a `goodbye`, so it's a dead end for them.

| Report | Meaning | Fails the file |
|-|-|-|
| DEAD END | A call can get to a `hangup`, a fallback that isn't approved, a missing `otherwise`, `silence` or `unanswered`, or a block that just stops. Or it can get to a `goodbye` with no key. | yes |
| LOOP WITH NO EXIT | No keys lead from a loop to the end of the call. It's reported even if no call gets into it. | yes |
| SILENT LOOP | A key leads out of a loop, but a caller who presses nothing is held there. | yes |
| LONG WAIT | A wait from a `start` or a `press` can last longer than the limit. With no limit, the wait from `start` may be held to 60m, as "Waits" says. | yes |
| WARNING | A key leads out of a loop, and only a caller who has pressed a key gets in. | no |
| WARNING | A call can get to a `goodbye` with an unanswered ring or a menu's silence since its last key. The hours and the example are those of such calls. A `goodbye` that's a DEAD END at any hours gets no warning. | no |
| WARNING | A branch's hours are never used, since the branches above it in its `hours` step cover all its minutes. It has no example, and is reported even if no call gets to that step. | no |

## What isn't checked

- Dates and holidays aren't checked. Every week is taken to be the same, on the helpline's own
  clock, and there are no time zones.
- The nights when the clocks change aren't checked. A call that's on the line as an hour is skipped
  or repeated may go a way that no call does in an ordinary week.
- Nothing after a call's 60th minute is checked, except that a wait is timed to its end. So a file
  can pass though a dead end or a loop lies beyond that, for a caller who has pressed a key, or for
  a silent caller if any step has no length or the phone system overruns.
- With no limit, the wait after a key isn't timed, and nor is any wait if a step has no length.
- A dead end that no call can get to isn't reported. Nor is a piece that's never included, or a
  branch whose hours only an outer step rules out.
- Only the files are checked. The program can't tell whether the phone system is set up as they say,
  or whether an approved fallback works.

## The finer rules

### Hours that change during a call

A call can last 60 minutes, so one that begins at 16:59 may be on the line at 17:59, but not at
18:00. Time passes during a message, a menu or a ring, and the call is followed through every change
of hours within that limit. What it meets counts like any other problem. The report from
`tmp/callflow examples/closing.flow` ends like this:

    examples/closing.flow:5: DEAD END: these hours don't cover this time, and have no otherwise branch
      When:    calls still going on at daily 17:05
      Example: call on Mon 16:59 and press nothing
      Path:    17:05 comes during ring "Team" > no answer from "Team"

    FAIL: 1 problem. Every minute of the week was checked, in 22 periods.

Such a problem adds no hours to the line "A caller who presses nothing can be stranded", which
speaks only of calls that meet no change of hours.

### Waits

A wait begins as a call begins, and afresh at each key that has a branch. Nobody answers, nothing is
pressed and each step lasts exactly its length, until a fallback, a `goodbye` or a dead end. An
`hours` step goes by the clock as the wait gets to it. A call can begin at any second, and a key can
be pressed at any second of a minute in which a call can be at its menu: until 17:59:59 if that
closes at 17:00.

A wait that's longer than the limit fails the file. One that outlasts 60 minutes, or never ends, is
`over 60m`. So with a limit, a loop that would only get a WARNING can fail the file. The report from
`tmp/callflow examples/evening.flow` ends like this:

    examples/evening.flow:4: LONG WAIT: a caller can wait 3m30s from here, and the limit is 3m
      When:    daily 16:58-17:00
      Example: call on Mon 16:58 and press nothing
      Wait:    Mon 16:58:00 > ring "Day" 2m > ring "Evening" 1m30s

    FAIL: 1 problem. Every minute of the week was checked, in 22 periods.
    The longest wait is 3m30s, and the limit is 3m.

"When" has every minute in which a wait that's too long can begin. The rest is about the longest,
and the earliest in the week of any that are as long. "Example" and "Path" lead to its beginning.
"Wait" gives its first second and its steps, which for `over 60m` stop once it's past the limit.

With no limit, a routing that would otherwise pass, and that gives every `say`, `menu` and `ring` a
length, has its wait from `start` held to 60m. If that wait can be longer, the file fails with the
LONG WAIT and the last line that `max-wait 60m` would give it. If it can't, nothing is added.

Lengths count only within waits, since phone systems overrun. Dead ends, loops and periods are found
just as they are without lengths, so a call may still spend up to an hour in a `ring` of 30s.

## What's proved, and what's only tested

The following is proved for any routing once it has been read, and for a call made at any minute,
however often the hours change in its first 60 minutes. Most of it is stated in src/rules.stet.

- **Calls go as described above.** Hours are open just when a weekly calendar and a clock say so,
  every minute is in one period, and each step sends a call where the table of steps says.
- **Silent callers are helped.** If a routing passes, a caller who presses nothing and whom nobody
  answers gets to an approved fallback once the hours stop changing. If every message, menu and ring
  has a length, and lasts just that long, they get there within 60 minutes.
- **Nothing is missed.** Every dead end that a call can get to, and every loop with no exit, is
  found and fails the routing. A caller who stops pressing keys is on the way to an approved
  fallback, a `goodbye` that they chose, or something that was found. Every `goodbye` that can
  follow an unanswered ring or a silence is found, and so are all hours that the branches above
  cover.
- **Nothing is made up.** Whatever is found is really there. In each period, a dead end, a loop or a
  `goodbye` is put down to a new call if one meets it, or else to one made in the minute before, or
  else to an older one, and to one with no keys first. A caller who chooses a `goodbye` is never
  said to be stranded there. Only a dead end, a loop with no exit, a silent loop or a long wait
  fails a routing.
- **Waits are timed exactly.** If a routing with a limit passes, every wait ends within it, at
  whatever second it begins. A long wait's length, its hours and its example are as "Waits" says.
- **The report has all that was found.** Each finding has a heading. A problem's "When" is made from
  just the periods in which it was found, less any where a shorter call is listed instead, or where
  no call gets into a loop that one does at other hours. Each example call leads to its problem
  within 60 minutes.
- **The exit code is the verdict.** Given a valid command line, it's 0 or 1 only if every file was
  read and accepted, and the report was written. It's then 0, and the report says PASS, just when
  the routing passes.

The proofs stop at the parser on one side, and at the wording on the other. So it's only tested
that:

- The parser makes the steps that a file describes, and refuses a file at its first mistake, with a
  message that shows hidden characters as escapes.
- The outline is right, and so are the words for each place, time, example, loop and wait, the order
  of the problems, the verdict's counts and the lines below the verdict.
- The report lists nothing besides what was found, doesn't list a fault again for longer calls, and
  begins each example as late as it can.
- The command finishes and doesn't crash, even on very large files.

Three things are checked on each run: that every step leads to a step which exists, that with a
limit every message, menu and ring has a length, and that no second was left untimed.

The tests draw routings of every shape, and compare the output with two separate models. One tries
all 10,080 minutes and dials each printed example, and the other sits through the wait from each
second of the week. Another test runs the examples on this page.

## Changing the program

Start at src/main.stet, which goes through these stages:

1. src/parse.stet reads the files into a flow.
2. src/checkup.stet runs the four checks, which are in src/faults.stet, src/goodbyes.stet,
   src/waits.stet and src/unused.stet, and decides whether the routing passes.
3. src/listing.stet decides what's listed, with the dead ends and loops that src/problems.stet has
   grouped.
4. src/outline.stet and src/report.stet put it all into words.

A file whose name ends in `_terms.stet` has only the terms and lemmas for its module's claims.
NOTES.md has the rules that must always hold, and the details that this page leaves out. Before you
commit, run `stet prove --thorough` and `stet test --thorough --scripts`.
