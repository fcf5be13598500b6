# Reviews

## 2027-01-07, at fde9ee8: no bug found

### What was tried
- 20,000 drawn routings, against a model written for this review. They had every kind of step, and
  hours that change close together around the end of Sunday. The exit codes, problems, "When" hours
  and "Wait" lines all agreed, and each printed example led to its problem when it was dialed.
- The edges of lengths, times, days and keys. Text with `//`, emoji, Persian, control characters and
  odd spaces. The examples cut short at every byte, and damaged in 4,000 ways. None crashed.
- A file given twice, a folder, a link, a pipe, a name that isn't UTF-8, a closed output, and the
  report given as a routing. Each was read properly or refused with exit code 2.
- Blocks 1,000 and 1,001 deep. A week of half-hour shifts with 300 menus of nine keys and a limit
  took 4 to 8 s, or 28 s with a ring that repeats every second. With two-minute shifts it took 49 s
  and 8 GB of memory, and printed 2.4 GB.

### For the owner to decide
Each of these follows the rules as they're written, but could hurt a caller. Each routing also has
`approve "V"`.

1. **Any earlier key counts as choosing a `goodbye`.** This passes with no warning, though the caller
   asked for a person and is cut off:

       start { menu "To talk, press 1." {
         press 1 { ring "Listeners" { unanswered { goodbye } } }
         silence { fallback "V" }
       } }

   So does a wrong key and then silence, as in
   `press other { menu "Try again." { silence { goodbye } } }`. Should a `goodbye` that follows an
   unanswered ring or a silence get a warning?

2. **Nothing after a call's 60th minute is checked, even if the lengths say that it lasts longer.**
   This passes, though a silent caller at 16:55 is hung up on at 18:05:

       start { hours { daily 09:00-17:00 { include team } otherwise { fallback "V" } } }
       piece team { ring "Team" 40m { unanswered { ring "Backup" 30m { unanswered { include last } } } } }
       piece last { hours { daily 09:00-18:00 { fallback "V" } otherwise { hangup } } }

   Hours that keep changing can even hold a silent caller for ever. Two rings of 10m that hand a
   call to each other in alternate ten minutes, and otherwise go to the fallback, pass too. Any
   `max-wait` fails both files. Should a wait of over 60m fail a file that has lengths but no limit?

3. **A caller who has pressed a key can be held for ever, and the file passes with a WARNING.** Now
   that `goodbye` is a way out, that's so even if the only way out is to give up:

       start { menu "Main" { press 1 { include queue } silence { fallback "V" } } }
       piece queue { ring "Team" { unanswered {
         menu "To hang up, press 9." { press 9 { goodbye } silence { include queue } }
       } } }

   Any `max-wait` fails it. Should a loop from which no key leads to a fallback fail without one?

4. **The outline doesn't mark a `goodbye` that strands a silent caller,** as it does every other dead
   end. `start { goodbye }` has a plain `goodbye` there. The file does fail, and the problem is listed
   below the outline.
