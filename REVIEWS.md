# Reviews

## 2027-01-08, at 811c4cf
Tried on the built program:
- About 5,500 made-up races against their true times, with missed reads, extra and missed presses,
  misread bibs, exchanges, mat outages, timer jumps, drifts of up to 0.5%, and part-time timers.
  None panicked. Two recovered times were wrong with no warning about the clock, both after a 4 s
  jump in a race of 15 or fewer, which README.md allows.
- 60,000 runners with every bib noted, 40 reads a chip, every row twice, and tolerances from 100ms
  to 1m. The slowest run took 3 s.
- Decisions that meet each other and `--review-until`, and bad values of the options.
- Quotes, formulas, a byte-order mark, CR LF, a file cut short, inputs from pipes, links, an output
  as an input, and eight runs at once into one folder.

### Bug 1: `--review-until` takes a recovered time that decides a prize off the review list
The timer jumps a minute ahead after 3:10:00. Runner 6, whom the mat missed, finishes in 3:59:30
and wins F70, 30 s ahead of runner 7.

    printf '%s\n' bib,name,category 1,A, 2,B, 3,C, 4,D, 5,E, 6,F,F70 7,G,F70 > runners.csv
    printf '%s\n' bib,time 1,2:30:00 2,2:41:00 3,2:55:00 4,3:10:00 5,3:59:00 7,4:00:00 > chips.csv
    printf '%s\n' time,bib 2:30:00,1 2:41:00,2 2:55:00,3 3:10:00,4 4:00:00, 4:00:30,6 4:01:00, > presses.csv
    tmp/main runners.csv chips.csv presses.csv --out out --category-prizes 1 --review-until 3:30:00

**Right answer:** runner 6 is in review.csv. SPEC.md says "A recovered time that could affect a
prize always goes to review", and NOTES.md says that this rule (4) is kept under the cut-off. The
program knows that the time can't be trusted: without the option it lists runner 6 as `unsure_clock`,
though not as `prize`.

**What it did:** review.csv has only its header, and the summary says `Items to review: 0` and
`Items left out: 2`. Runner 7 wins F70, and runner 6 has 4:00:30.000 and a blank review cell.

It also happened in 2 of 6 made-up races of 20,000, with three prizes a category and a jump of a
minute at 5:00:00. The F70 winner was placed fourth in F70, with a blank review cell.

### Bug 2: no clock is found for a part-time timer, though two noted bibs fit it exactly
In a race of 20,000, the timer runs from 3:30:00 to 4:30:00, with no drift and no error. The crew
notes the 144 runners whom the mat missed in that hour, and two whose chips were read.

    awk 'function clock(t) { return sprintf("%d:%02d:%05.2f", t / 360000, t / 6000 % 60, t % 6000 / 100) }
    function draw() { seed = seed * 16807 % 2147483647; return seed / 2147483647 }
    BEGIN {
      seed = 1; notes = 2
      print "bib,name,category" > "runners.csv"; print "bib,time" > "chips.csv"
      for (n = 1; n <= 20000; n++) {
        t = int(740000 + 450000 * (draw() + draw() + draw() + draw()))
        print n ",R" n "," > "runners.csv"
        if (n % 50) print n "," clock(t) > "chips.csv"
        if (t >= 1260000 && t < 1620000) print clock(t - 1200000) "," (n % 50 == 0 || notes-- > 0 ? n : "")
      }
    }' | sort | sed '1i time,bib' > presses.csv
    tmp/main runners.csv chips.csv presses.csv --out out

**Right answer:** an offset of -3:20:00, and 144 recovered times, as it gives with `notes = 3`. Bibs
1 and 2 are ten minutes apart, and both give exactly that offset. NOTES.md says that a clock is
believed if most noted bibs fit it, which takes two. README.md only allows a part-time timer to go
without a clock if "no noted bib has a chip time".

**What it did:** `Backup clock: not found`, exit code 1, and nobody recovered. So it does warn.

With presses up to 0.6 s off and the noted bibs drawn at random, the same hour gave no clock in 8 of
8 races with two such bibs, in 4 of 8 with three, and in none with five.

### For the owner to decide
These follow the ticket, README.md or NOTES.md, but could hurt.

1. **The cut-off can hide the evidence against an early winner.** Chip 1 crosses first, at 2:30:00,
   with an unnoted press. Runner 1 is noted at 4:00:00, where chip 5 crosses. The one item is a
   `possible_exchange` at 4:00:00. With `--review-until 3:30:00` the list is empty and runner 1 wins
   with a blank review cell. That's what it looks like when a faster friend wears one's chip. Should
   an item stay if it doubts a winner, or any chip time before the cut-off?
2. **A settled item about something else can hide a late `no_press`.** Runner 5 wins F70 at 4:00:00
   with no press, and was noted at 3:10:00. Settle that `possible_exchange` as a misread bib, and cut
   off at 3:30:00. No open item names runner 5, and nobody has checked the winning time.
3. **A settled `prize` stays settled when another prize comes into play.** A woman's recovered time
   is fourth overall, and is settled as "First woman by a mile". A `dq` then makes her third overall.
   The item's text changes to "overall and in F", but it stays settled by the old note.
4. **A long crowd doesn't stay whole, as the ticket says it does.** Of 30 runners half a second apart
   from 3:29:59, a cut-off at 3:30:00 lists only the first 15.
5. **Two noted bibs can confirm a wrong clock.** With the timer running from 4:00:00 to 5:00:00 in a
   race of 20,000, 5 of 8 races had recovered times that were out by over the tolerance, 41 in the
   worst. All were `unsure_clock`, but the exit code was 0, and the cut-off leaves late ones out.

## 2027-01-08, at b40a1d2
The code is the same as in the review above, so its two bugs still stand. Tried on the built program:
- About 13,000 made-up races against their true times: a timer that jumps while the mat is down,
  timers and mats that only work for a few runners, pace groups, whole-second times, drifts of over
  0.5%, tolerances from 50ms to 1m, and the presses of another race. None panicked.
- 9,000 small muddled races, each run again with all its items copied into `settle` rows, a third of
  them with odd bibs. Every item was settled, and no result moved. Official times never moved the clock.
- 60,000 runners with a frozen timer, a mat that stamps thousands of reads alike, and many ties. Each
  took at most 3 s. With every bib noted, a jump and `--tolerance 1m`, it took 9 s and 2.3 GB.
- CR line ends, stray quotes, an option given twice, an output that's a folder or a pipe, and a full
  standard output.

### Bug 3: a timer jump while the mat is down is taken for drift, and the wrong times go unlisted
Of 200 runners, the mat reads the first 10 and the last 10. The crew notes every bib and presses
exactly on time. The timer has no drift, but is paused for 20 s after runner 20.

    awk 'function clock(t) { return sprintf("%d:%02d:%02d", t / 3600, t / 60 % 60, t % 60) }
    BEGIN {
      print "bib,name,category" > "runners.csv"; print "bib,time" > "chips.csv"; print "time,bib" > "presses.csv"
      for (n = 1; n <= 200; n++) {
        t = 9600 + 36 * n
        print n ",R" n "," > "runners.csv"
        if (n <= 10 || n > 190) print n "," clock(t) > "chips.csv"
        print clock(t - 7200 - (n > 20 ? 20 : 0)) "," n > "presses.csv"
      }
    }'
    tmp/main runners.csv chips.csv presses.csv --out out

**Right answer:** runner 21 finished in 2:52:36, and gets that time or is listed as `unsure_clock`.
README.md says that "when the timer jumps once, a recovered time that it puts out by more than the
tolerance is `unsure_clock`". None of its exceptions fits: ten chips cross on each side, the jump is
never undone, and it's 20 s in a race of 200.

**What it did:** `loses 10.52 s an hour`, `Items to review: 0` and exit code 0. Runner 21 has
2:52:17.586, which is 18 s fast. Of the 180 recovered times, 162 are out by more than the tolerance.

It also happened in 424 of 1,483 made-up races of 100 to 400 runners, with one outage and a jump of
10 to 30 s in it. The mat was down for over an hour in all 424, and the worst time was 29 s out. With
a jump of 3 s, an outage of 15 minutes was enough to leave times 2 s out and unlisted.

### For the owner to decide
These follow the tickets, README.md or NOTES.md, or common practice, but could hurt.

6. **No decision takes away a time that came from a misread bib.** The mat misses runner 5, and the
   crew writes 8, who never started. A `time` row for 5 leaves both in the results at that time, with
   8 holding the press and no item for either. `reject,8` is refused, since it removes no read. Only
   a `dq`, or editing the presses, takes 8 out of the places.
7. **One `reject` can undo hundreds of `settle` rows.** With every item settled, I rejected one chip
   that had no press, in the thick of the field. In a race of 60,000, 930 to 1,807 of the 4,055 rows
   then matched nothing, as the pieces of a long crowd had changed. It was 426 to 847 with 40,000
   runners, and under 10 with 20,000. They're listed as `unused_decision`, but have to be written again.
8. **Decisions can be lost without a word in two ways.** With `--decisions a.csv --decisions b.csv`,
   a.csv is ignored. And if two rows have a ditto mark for a note, as in `dq,2,,,"` and then
   `dq,1,,,"`, CSV makes the second row part of the first one's note. In both cases runner 1 still
   won, with exit code 0.
9. **A runner who stayed at home can win with no item.** Runner 8 wears the chip of runner 7, and is
   noted. If the button is pressed twice, 0.3 s apart, 8 is recovered, 7 wins F, and the list is empty.
   README.md only warns of this "in a dense finish". In a race of 20,000, 173 of 393 such chips were
   only listed in a crowd.
10. **One noted bib is enough to believe the presses of another race.** A clock was found, with exit
    code 0, for 28 of 846 such files. In 24 of those, just one noted bib had a chip time. One race of
    5,000 got 287 false times, though all were `unsure_clock`. NOTES.md reads as if it took two bibs.
