# Reviews

## 2027-01-07, at fde9ee8: no bug found

### What was tried
- 20,000 drawn routings, against a model written for this review. They had every kind of step, and
  hours that change close together around the end of Sunday. The exit codes, problems, "When" hours
  and "Wait" lines all agreed, and each printed example led to its problem when it was dialed.
- The edges of lengths, times, days and keys. Text with `//`, emoji, Persian, control characters and
  odd spaces. The examples cut short at every byte, and damaged in 4,000 ways. None crashed.
- A file given twice, a folder, a link, a pipe, a name that isn't UTF-8, a closed output, and the
  report given as a routing. Each was read properly or refused with exit code 2.
- Blocks 1,000 and 1,001 deep. A week of half-hour shifts with 300 menus of nine keys and a limit
  took 4 to 8 s, or 28 s with a ring that repeats every second. With two-minute shifts it took 49 s
  and 8 GB of memory, and printed 2.4 GB.

### For the owner to decide
Each of these follows the rules as they're written, but could hurt a caller. Each routing also has
`approve "V"`.

1. **Any earlier key counts as choosing a `goodbye`.** This passes with no warning, though the caller
   asked for a person and is cut off:

       start { menu "To talk, press 1." {
         press 1 { ring "Listeners" { unanswered { goodbye } } }
         silence { fallback "V" }
       } }

   So does a wrong key and then silence, as in
   `press other { menu "Try again." { silence { goodbye } } }`. Should a `goodbye` that follows an
   unanswered ring or a silence get a warning?

2. **Nothing after a call's 60th minute is checked, even if the lengths say that it lasts longer.**
   This passes, though a silent caller at 16:55 is hung up on at 18:05:

       start { hours { daily 09:00-17:00 { include team } otherwise { fallback "V" } } }
       piece team { ring "Team" 40m { unanswered { ring "Backup" 30m { unanswered { include last } } } } }
       piece last { hours { daily 09:00-18:00 { fallback "V" } otherwise { hangup } } }

   Hours that keep changing can even hold a silent caller for ever. Two rings of 10m that hand a
   call to each other in alternate ten minutes, and otherwise go to the fallback, pass too. Any
   `max-wait` fails both files. Should a wait of over 60m fail a file that has lengths but no limit?

3. **A caller who has pressed a key can be held for ever, and the file passes with a WARNING.** Now
   that `goodbye` is a way out, that's so even if the only way out is to give up:

       start { menu "Main" { press 1 { include queue } silence { fallback "V" } } }
       piece queue { ring "Team" { unanswered {
         menu "To hang up, press 9." { press 9 { goodbye } silence { include queue } }
       } } }

   Any `max-wait` fails it. Should a loop from which no key leads to a fallback fail without one?

4. **The outline doesn't mark a `goodbye` that strands a silent caller,** as it does every other dead
   end. `start { goodbye }` has a plain `goodbye` there. The file does fail, and the problem is listed
   below the outline.

## 2027-01-07, at 769814a: no bug found

This review looked where the one above didn't. Its four questions are still open.

### What was tried
- 6,000 drawn routings. Each outline and its hours agreed with a model written for this review. The
  problems, new calls' "When" hours and the exit code held when the routing was split into shuffled
  files, moved by some days, or given an unused piece with other hours. Line endings, comments and
  a byte order mark changed nothing. A mistake put on a drawn line was always given with that line.
- The same routings on earlier builds. The 3,000 with no `goodbye` print just what they did at
  5bd10c3, and the 1,500 with no lengths either, what they did at 4c19ca9. Those 1,500 also keep
  every outline, and every problem with an example, that they had at b9899db.
- A file replaced or emptied while in use, 3,001 files at once, and a pipe in or out that stalls for
  two minutes. Every control character and direction mark, in text, in names and in file names.
- 300 volunteers with their own hours, rung in turn behind 300 menus: 5 to 6 s, 2.7 GB of memory and
  1.2 GB printed, from an 80 KB file. 2,000 volunteers took 16 s, and 3,000 menus that repeat on
  silence 6 s. A line of 500,000 messages, and each kind of block 1,000 deep, took under a second.

### For the owner to decide
Each follows the rules as they're written. Each routing also has `approve "V"`.

1. **The night that the clocks go back isn't checked.** NOTES.md says that there are no dates or
   time zones, and README.md doesn't mention it. This passes. But where 02:00 becomes 01:00, a silent
   caller at 01:59 who rings for two minutes gets to `after` at 01:01, and is hung up on:

       start { hours {
         daily 01:30-09:00 { ring "Night" { unanswered { include after } } }
         otherwise { fallback "V" }
       } }
       piece after { hours { daily 01:30-10:00 { fallback "V" } otherwise { hangup } } }

   Should README.md warn of hours that change close to a change of the clocks?

2. **A branch or a piece that no call gets to draws no warning.** This passes, and "Cover" appears
   nowhere in the report. Wednesday's lunchtime callers ring the empty office:

       start { hours {
         daily 09:00-17:00 { ring "Office" { unanswered { fallback "V" } } }
         wed 12:00-14:00 { ring "Cover" }
         otherwise { fallback "V" }
       } }

   A `piece night { ring "Night" }` that nobody remembered to include passes in the same way. Should
   a branch that's never taken, or a piece that's never included, get a warning?

3. **Any file can approve its own fallback.** A shared file with
   `approve "Old number" piece x { fallback "Old number" }` passes, though the main file approves
   only "V". The report says "(approved)", and not where. Should it name the place of the approval?

### Small things, which hurt no caller
- Joining two files that each begin with a byte order mark is refused with "expected `start`, …, but
  found `start`", since the mark in the message can't be seen. A zero-width space in an included
  name is as hard to spot.
- A message about a mistake prints a tab as it is, as for `start { "a<tab>b" }`, though NOTES.md says
  that control characters are escaped there. All the others are.
