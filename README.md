# callflow

Checks a helpline's phone routing for every minute of the week. It follows key presses, silence and
unanswered calls, prints the flow as an outline, and gives a day, a time and keys for each place
where a caller could be stranded. It can also hold every caller's wait to a limit.

    stet build -o tmp/callflow
    tmp/callflow examples/helpline.flow examples/shared.flow

Name all the files that make up the routing, in any order. The example has two faults, so its
outline is followed by this:

    examples/helpline.flow:6: DEAD END: this ring has no unanswered branch
      When:    Fri-Sat 22:00-02:00
      Example: call on Fri 22:00 and press nothing
      Path:    no answer from "Night shift"

    examples/helpline.flow:16: DEAD END: the line hangs up on the caller
      When:    Mon-Fri 09:00-17:00
      Example: call on Mon 09:00 and press 2, 1
      Path:    press 2 > press 1 > no answer from "Housing team"

    FAIL: 2 problems. Every minute of the week was checked, in 15 periods.
    A caller who presses nothing can be stranded: Fri-Sat 22:00-02:00

The exit code is 0 if the routing passes, 1 if it fails, and 2 if it couldn't be checked.

## Routing files

    approve "National crisis line"   // a fallback at which a call may end

    start {                          // where every call begins
      say "You've reached the helpline."
      hours {
        mon-fri 09:00-17:00, sat, sun 22:00-02:00 { include main-menu }
        otherwise { fallback "National crisis line" }
      }
    }

    piece main-menu {                // any of the files can include this by name
      menu "To talk, press 1 or stay on the line." {
        press 1 { include listeners }
        press other { say "Sorry, that isn't a choice." include main-menu }
        silence { include listeners }
      }
    }

    piece listeners {
      ring "Listeners" {
        unanswered { fallback "National crisis line" }
      }
    }

A block in braces has any number of `say` messages, and then one of these steps. The call doesn't
come back from that step, so nothing may follow it.

| Step | What it does |
|-|-|
| `hours { … }` | Takes the first branch whose hours are open, or else `otherwise`. |
| `menu "prompt" { … }` | Takes a branch such as `press 1` or `press *, #`, or else `silence`. `press other` stands for the keys that aren't listed above it. A key with no branch is ignored. |
| `ring "group" { … }` | Reaches a person if someone answers, or else takes `unanswered`. |
| `include name` | Carries on with that piece. A piece may include itself, as a menu that repeats does. |
| `fallback "name"` | Ends the call at a voicemail, a recording or another line. |
| `hangup` | Ends the call, which is always a dead end. |
| `goodbye` | Ends the call as the caller has chosen, by a key at any earlier menu: `press 9 { goodbye }`. |

`otherwise`, `silence` and `unanswered` come last in their steps. Days are written as `mon`,
`fri-mon` or `daily`, and times with four digits, as in `09:00-17:00`, which is open at 16:59 and
closed at 17:00. Hours that cross midnight belong to the day they open, so `fri 22:00-02:00` runs
into Saturday. A whole day is `00:00-24:00`.

## What it reports

Any ring may go unanswered, so every call needs a way to an approved fallback, or after a key to a
`goodbye`. A caller who has pressed nothing hasn't chosen a `goodbye`, so it's a dead end for them.

| Report | Meaning | Fails the file |
|-|-|-|
| DEAD END | A call can get to a `hangup`, a fallback that isn't approved, a missing `otherwise`, `silence` or `unanswered`, or a block that just stops. Or it can get to a `goodbye` with no key. | yes |
| LOOP WITH NO EXIT | No keys lead from a loop to the end of the call. It's reported even if no call gets into it. | yes |
| SILENT LOOP | A key leads out of a loop, but a caller who presses nothing is held there. | yes |
| WARNING | A key leads out of a loop, and only a caller who has pressed a key gets in. | no |
| WARNING | A call can get to a `goodbye` with an unanswered ring or a menu's silence since its last key. A `goodbye` that's a DEAD END at any hours gets no warning. | no |
| WARNING | A branch's hours are never used, since the branches above it in its `hours` step cover all its minutes. It's a heading alone, and is reported even if no call gets to that step. | no |
| LONG WAIT | A wait from a `start` or a `press` can last longer than the limit. With no limit, the wait from `start` may be held to 60m, as "Waits" says. | yes |

A `goodbye`'s warning gives hours and an example as a dead end does, but only of the callers who can
be cut off in that way.

A call can last 60 minutes, so one that begins at 16:59 may be on the line at 17:59, but not at
18:00. Time passes during a message, a menu or a ring, and the call is followed through every change
of hours within that limit. What it meets counts like any other problem:

    line.flow:4: DEAD END: these hours don't cover this time, and have no otherwise branch
      When:    calls still going on at daily 17:05
      Example: call on Mon 16:59 and press nothing
      Path:    17:05 comes during ring "Team" > no answer from "Team"

The verdict's line "A caller who presses nothing can be stranded" speaks only of calls that meet no
change of hours. A problem such as this one fails the file, but adds no hours to that line.

## Waits

A `say`, `menu` or `ring` may have a length after its text, and any one file may set a limit. Both
are from 1s to 60m. With a limit, each of those steps needs a length, even if no call gets there.

    max-wait 3m

    piece evening {
      say "Please hold." 5s
      ring "Evening" 1m30s { unanswered { fallback "Voicemail" } }
    }

A wait begins as a call begins, and afresh at each key that has a branch. Nobody answers, nothing is
pressed and each step lasts exactly its length, until a fallback, a `goodbye` or a dead end. An
`hours` step goes by the clock as the wait gets to it. A call can begin at any second, and a key can
be pressed at any second of a minute in which a call can be at its menu: until 17:59:59 if that
closes at 17:00.

A wait that's longer than the limit fails the file. One that outlasts 60 minutes, or never ends, is
`over 60m`. So with a limit, a loop that would only get a WARNING can fail the file.

    line.flow:3: LONG WAIT: a caller can wait 3m30s from here, and the limit is 3m
      When:    daily 16:58-17:00
      Example: call on Mon 16:58 and press nothing
      Wait:    Mon 16:58:00 > ring "Day" 2m > ring "Evening" 1m30s

    FAIL: 1 problem. Every minute of the week was checked, in 22 periods.
    The longest wait is 3m30s, and the limit is 3m.

"When" has every minute in which a wait that's too long can begin. The rest is about the longest,
and the earliest in the week of any that are as long. "Example" and "Path" lead to its beginning.
"Wait" gives its first second and its steps, which for `over 60m` stop once it's past the limit.

With no limit, a routing that would otherwise pass, and that gives every `say`, `menu` and `ring` a
length, has its wait from `start` held to 60m. If that wait can be longer, the file fails with the
LONG WAIT and the last line that `max-wait 60m` would give it. If it can't, nothing is added.

Apart from that wait, and those under a limit, nothing after a call's 60th minute is checked. So a
file can pass though a dead end or a loop lies beyond it, for a caller who has pressed a key, or for
a silent caller if any step has no length or the phone system overruns.

Lengths count only within waits, since phone systems overrun. Dead ends, loops and periods are found
just as they are without lengths, so a call may still spend up to an hour in a `ring` of 30s.

## What's proved, and what's tested

These are proved for any routing, once it has been read. They cover a call made at any minute,
however often the hours change during it, but only for its first 60 minutes. A dead end, a silent
loop or a `goodbye` that takes longer to get to isn't found, though the wait for it may be too long.

**Hours and steps** (src/week.stet, src/step_rules.stet and src/unused.stet)
- Hours are open exactly when a calendar and a clock say so, across midnight and the end of Sunday.
  Every minute is in just one period, and calls are routed the same way throughout each period.
- Each step sends a call where the table of steps says, however many branches and hours it has.
- A branch's hours are found to be unused just when the branches above it cover all its minutes.

**Nothing is missed** (src/rules.stet)
- If the routing passes, a caller who presses nothing and whom nobody answers is always on the way
  to an approved fallback, and gets there once the hours stop changing. If every message, menu and
  ring has a length, and lasts just that long, they get there within 60 minutes, with a limit or
  without.
- Every dead end that a call can get to, by any keys, is found and fails the routing. That includes
  a `goodbye` that a call can get to with no key.
- Every `goodbye` that a call can get to after an unanswered ring or a silence, with no key since,
  is found, as a dead end or else for a warning.
- A loop that has no exit at some minute is found, and fails the routing.
- A caller who stops pressing keys, at any point, is on the way to an approved fallback, to a dead
  end or a loop that has been found, or after a key to a `goodbye`.

**Nothing is made up** (src/rules.stet)
- Each dead end, loop and warning that's found is really there, and the kind of caller who is said
  to meet it can get to it. If a loop is found with no call that gets into it, none does in that
  period.
- A caller who chooses `goodbye` by a key is never found to be stranded there. A dead end at a
  `goodbye` is put down to a caller who presses nothing, and who really gets there.
- A `goodbye` gets a warning only if it isn't a dead end, and a call really gets there with an
  unanswered ring or a silence since its last key.
- In each period, a dead end or a loop is put down to the simplest call that meets it: one made in
  that period, or else in the minute before it, or else earlier. For each of those, a call with no
  keys comes before one with keys.
- A routing fails only if it has a dead end that a call can get to, a loop with no exit, a loop that
  holds a caller who presses nothing, or a wait that's too long. So a warning never fails it.

**Waits** (src/rules.stet and src/waits.stet)
- If a routing with a limit passes, every wait ends within the limit, at whatever second the call
  is made or the key is pressed. A wait is timed to its end, even if that's past the call's 60
  minutes.
- Each long wait that's found has an example call that gets to its beginning, and the wait then
  lasts exactly as long as was found, or over 60m. No wait from there is longer, and none earlier in
  the week is as long.
- Its "When" is made from just those minutes in which a wait that's too long can begin.
- With no limit, a long wait is found only from the start, and only in a routing that has every
  length and would otherwise pass.
- All that's proved about dead ends and loops holds whatever the lengths and the limit are.

**The report and the exit code** (src/report.stet and src/main.stet)
- Everything that's found has a heading in the report that's printed. The verdict is printed too,
  and says PASS just when the routing passes.
- A problem's "When" is made from the periods in which it was found, and no others. One of those is
  left out only if a shorter call meets the same fault, or if it's a loop that calls get into only
  at other hours.
- Each problem that a caller meets has an example call, whose minute, keys and waits lead from the
  start to the step that heads the problem, in no more than 60 minutes.
- Given a valid command line, the exit code is 0 or 1 only if every file was read, the parser
  accepted them all and the report was written. It's then 0 just when the routing passes.

The proofs stop at the parser on one side, and at the wording on the other. So these are only tested:
- That the parser makes the steps that a file describes, and refuses a file at its first mistake,
  with a message that shows any control character, byte order mark or zero-width space as an escape.
- The words for each problem's place, hours, example and loop, the order of the problems, the
  verdict's counts, and the hours at which it says that a silent caller can be stranded.
- The words for each long wait, including the steps on its "Wait" line, and the line that gives the
  longest wait.
- That the report lists nothing besides what was found, and doesn't list a fault again for longer
  calls.
- That an example begins as late as it can, and that a `goodbye`'s warning is put down to the
  simplest call.
- The outline, including that it never marks a `goodbye` as a dead end.
- That the command finishes and doesn't crash. The scripts in test/ run it on very large files, with
  a limit on its time.

Three things are checked on each run: that every step leads to a step which exists, that with a limit
every message, menu and ring has a length, and that no second was left untimed.

The tests draw routings with nested blocks, several files, every key, steps with many branches and
hours, and hours that change close together. They compare the outline and the report with a separate
model that tries all 10,080 minutes. They read each printed day and time back into minutes, and dial
each printed example. A second model sits through the wait from each second of the week, with a
limit and without.
