# Reviews

## 2027-01-08, at 811c4cf
Tried on the built program:
- About 5,500 made-up races against their true times, with missed reads, extra and missed presses,
  misread bibs, exchanges, mat outages, timer jumps, drifts of up to 0.5%, and part-time timers.
  None panicked. Two recovered times were wrong with no warning about the clock, both after a 4 s
  jump in a race of 15 or fewer, which README.md allows.
- 60,000 runners with every bib noted, 40 reads a chip, every row twice, and tolerances from 100ms
  to 1m. The slowest run took 3 s.
- Decisions that meet each other and `--review-until`, and bad values of the options.
- Quotes, formulas, a byte-order mark, CR LF, a file cut short, inputs from pipes, links, an output
  as an input, and eight runs at once into one folder.

### Bug 1: `--review-until` takes a recovered time that decides a prize off the review list
The timer jumps a minute ahead after 3:10:00. Runner 6, whom the mat missed, finishes in 3:59:30
and wins F70, 30 s ahead of runner 7.

    printf '%s\n' bib,name,category 1,A, 2,B, 3,C, 4,D, 5,E, 6,F,F70 7,G,F70 > runners.csv
    printf '%s\n' bib,time 1,2:30:00 2,2:41:00 3,2:55:00 4,3:10:00 5,3:59:00 7,4:00:00 > chips.csv
    printf '%s\n' time,bib 2:30:00,1 2:41:00,2 2:55:00,3 3:10:00,4 4:00:00, 4:00:30,6 4:01:00, > presses.csv
    tmp/main runners.csv chips.csv presses.csv --out out --category-prizes 1 --review-until 3:30:00

**Right answer:** runner 6 is in review.csv. SPEC.md says "A recovered time that could affect a
prize always goes to review", and NOTES.md says that this rule (4) is kept under the cut-off. The
program knows that the time can't be trusted: without the option it lists runner 6 as `unsure_clock`,
though not as `prize`.

**What it did:** review.csv has only its header, and the summary says `Items to review: 0` and
`Items left out: 2`. Runner 7 wins F70, and runner 6 has 4:00:30.000 and a blank review cell.

It also happened in 2 of 6 made-up races of 20,000, with three prizes a category and a jump of a
minute at 5:00:00. The F70 winner was placed fourth in F70, with a blank review cell.

### Bug 2: no clock is found for a part-time timer, though two noted bibs fit it exactly
In a race of 20,000, the timer runs from 3:30:00 to 4:30:00, with no drift and no error. The crew
notes the 144 runners whom the mat missed in that hour, and two whose chips were read.

    awk 'function clock(t) { return sprintf("%d:%02d:%05.2f", t / 360000, t / 6000 % 60, t % 6000 / 100) }
    function draw() { seed = seed * 16807 % 2147483647; return seed / 2147483647 }
    BEGIN {
      seed = 1; notes = 2
      print "bib,name,category" > "runners.csv"; print "bib,time" > "chips.csv"
      for (n = 1; n <= 20000; n++) {
        t = int(740000 + 450000 * (draw() + draw() + draw() + draw()))
        print n ",R" n "," > "runners.csv"
        if (n % 50) print n "," clock(t) > "chips.csv"
        if (t >= 1260000 && t < 1620000) print clock(t - 1200000) "," (n % 50 == 0 || notes-- > 0 ? n : "")
      }
    }' | sort | sed '1i time,bib' > presses.csv
    tmp/main runners.csv chips.csv presses.csv --out out

**Right answer:** an offset of -3:20:00, and 144 recovered times, as it gives with `notes = 3`. Bibs
1 and 2 are ten minutes apart, and both give exactly that offset. NOTES.md says that a clock is
believed if most noted bibs fit it, which takes two. README.md only allows a part-time timer to go
without a clock if "no noted bib has a chip time".

**What it did:** `Backup clock: not found`, exit code 1, and nobody recovered. So it does warn.

With presses up to 0.6 s off and the noted bibs drawn at random, the same hour gave no clock in 8 of
8 races with two such bibs, in 4 of 8 with three, and in none with five.

### For the owner to decide
These follow the ticket, README.md or NOTES.md, but could hurt.

1. **The cut-off can hide the evidence against an early winner.** Chip 1 crosses first, at 2:30:00,
   with an unnoted press. Runner 1 is noted at 4:00:00, where chip 5 crosses. The one item is a
   `possible_exchange` at 4:00:00. With `--review-until 3:30:00` the list is empty and runner 1 wins
   with a blank review cell. That's what it looks like when a faster friend wears one's chip. Should
   an item stay if it doubts a winner, or any chip time before the cut-off?
2. **A settled item about something else can hide a late `no_press`.** Runner 5 wins F70 at 4:00:00
   with no press, and was noted at 3:10:00. Settle that `possible_exchange` as a misread bib, and cut
   off at 3:30:00. No open item names runner 5, and nobody has checked the winning time.
3. **A settled `prize` stays settled when another prize comes into play.** A woman's recovered time
   is fourth overall, and is settled as "First woman by a mile". A `dq` then makes her third overall.
   The item's text changes to "overall and in F", but it stays settled by the old note.
4. **A long crowd doesn't stay whole, as the ticket says it does.** Of 30 runners half a second apart
   from 3:29:59, a cut-off at 3:30:00 lists only the first 15.
5. **Two noted bibs can confirm a wrong clock.** With the timer running from 4:00:00 to 5:00:00 in a
   race of 20,000, 5 of 8 races had recovered times that were out by over the tolerance, 41 in the
   worst. All were `unsure_clock`, but the exit code was 0, and the cut-off leaves late ones out.
