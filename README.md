# chiptimes

A marathon's finish mat misses some runners' timing chips. So the crew also presses a button on a
backup timer for each finisher, and notes some of their bibs. chiptimes lines those presses up with
the chip reads, allowing for the backup clock's offset and drift. It recovers the times of runners
whom the mat missed, and spots runners who wore each other's chips. It then writes the results, and a
list of what an official should review before they're final.

To try it, build it and run it on the example race, from this folder:

    stet build
    tmp/main example/runners.csv example/chips.csv example/presses.csv --gun 9:00:00 --out tmp/race

That writes results.csv and review.csv in tmp/race, as in [example/expected](example/expected), and prints:

    Backup clock: offset -1:59:59.911 at the gun, gains 0.41 s an hour
    Presses: 15, of which 14 support a finisher
    Finishers: 16, of whom 2 had their time recovered
    Runners with no time: 1
    Items to review: 5

An official goes through review.csv, records [a decision](#decisions) for each item, and runs the
command again. A race of 60,000 runners takes about a second, with or without 5,000 decisions.

An empty review list doesn't mean that every time is right, so read [the limits](#limits) before you
publish results. The last sections say [what's proved](#whats-proved) and
[what's only tested](#whats-only-tested).

## Input
The command reads three CSV files in UTF-8, each with a header. Times are H:MM:SS, with up to
three decimals.

| File | Columns | |
|-|-|-|
| runners | `bib,name,category` | The category may be blank, or several, as in `F;F40`. |
| chips | `bib,time` | Every read at the finish mat, in any order, by the bib that the chip was issued with. |
| presses | `time,bib` | In the order of pressing. The timer may start at any time. The bib is blank unless it was noted. |

| Option | Default | |
|-|-|-|
| `--decisions` | | A fourth file, with [what the officials decided](#decisions). Giving this option more than once is bad input. |
| `--gun` | 0:00:00 | What the mat's clock showed at the start. Results count from it. |
| `--earliest-finish` | 1:50:00 | How soon after the gun anybody can finish. An earlier read is ignored, and an earlier press gives no time. A shorter race needs a lower value, and 0:00:00 accepts every read from the gun on. |
| `--tolerance` | 1.5s | How far a press may be from its finisher, from 1ms to 1m. |
| `--overall-prizes` | 3 | How many places win overall. |
| `--category-prizes` | 3 | How many win in each category. Prizes don't roll down, so if yours do, count those places too. |
| `--review-until` | | How long after the gun [the review list is cut off](#a-shorter-review-list). |

If an option other than `--decisions` is repeated, its last value is used.

The exit code is 0 if both files were written, 1 if they were but no clock fitted the presses (even
if that item is settled), 2 for bad input, and 3 if they couldn't be written. If only the summary
couldn't be printed, it's 101, or 141 for a closed pipe.

## Output
results.csv has each runner's place, time and source, the number of the press that supports them,
and their reasons for review. The source is `chip` (their own), `exchanged_chip` (the one that they
wore), `backup` (estimated from a press at which their bib was noted), `official` (from a decision)
or `none`.

review.csv has these reasons, in this order:

| Reason | Meaning |
|-|-|
| `no_clock` | No offset and drift stood out, so the results only have chip times. |
| `prize` | A recovered time could affect a prize. |
| `no_press` | A runner's own chip time or official time is in a winning place, and no press supports it. It stands. |
| `exchanged_chips` | Two runners were each noted at the other's chip time, and their times were swapped. |
| `possible_exchange` | A runner was noted where another's chip crossed. No chip time was changed. |
| `bib_conflict` | A runner was noted away from their chip time or official time, which stands, or out of turn with an official time. |
| `unsure_clock` | Too little confirms the clock around a recovered time, as after the timer was paused or the mat failed for good. That includes any whose press is one of five or more in a row that pair with no chip that the mat read. |
| `unused_note` | A bib with no chip time was noted, but that press gave it no time. |
| `unknown_chip`, `unknown_bib` | The bib isn't in the list of runners. |
| `read_again` | A chip was read again over a minute after its time, which stands. |
| `read_before_gun` | A chip with no result was only read before the gun. |
| `read_too_early` | A chip with no result was read from the gun on, but only before the earliest finish. |
| `crowd_mismatch` | A crowded finish whose chips and presses don't all pair up. |
| `unclaimed_press` | A press outside a crowd has no chip. It's a slip, or a finisher with no time. |
| `crowd` | A crowded finish whose chips and presses all pair up. |
| `unused_decision` | A `settle` row matches no item. Correct it or remove it. |

### A shorter review list
`--review-until H:MM:SS` leaves the open items with a later time out of review.csv, so that the front
of the race can be checked first. It counts from the gun and may have up to three decimals, and a
malformed or negative value is bad input. These items stay, in the same order and with the same text:
- one whose own row has that time, an earlier one or none. So a crowd that begins by then stays whole,
  though one of over 20 crossings is listed in pieces, and each piece goes by its own time.
- a settled one, whatever its time. A `settle` row matches just what it would without the option.
- `prize`, `exchanged_chips` and `unsure_clock`, whatever their time
- one whose bibs include a runner in a winning place, whatever its time. A category can be won at any
  hour.

results.csv gives only the reasons of the open items that stay, and "Items to review" counts only
those. The summary gains a last line, `Items left out: N`. No place, time, source or press changes,
and nor does the exit code.

## Decisions
`--decisions FILE` is read like the other inputs, and has the columns `action,bib,time,value,note`.
Times count from the gun, every row needs a note, and a cell that an action doesn't use stays blank.
Whatever the order of the rows, the actions apply in this one:

| Action | bib | time | value | Effect |
|-|-|-|-|-|
| `reject` | any chip | optional | | The chip's reads up to and including the time, or else all, count as never made. |
| `swap` | a runner | | another runner | Everything follows as if each chip had been issued to the other, who wore it. Such a time's source is `exchanged_chip`, with no `exchanged_chips` item. |
| `keep` | a runner | | | A swap that the program finds for them isn't made, and is listed as a possible exchange. That also goes for the runners in a `swap`. |
| `time` | a runner | their time | | They get an `official` time, in place of any recovered one. It counts as their own chip's for presses, crowds and prizes, but has no part in exchanges or the clock. Equal times go chips first, then in row order. |
| `dq` | a runner | | | Their row stays, with `DQ` as its place. They hold no prize place and get no `prize` or `no_press` item, and those behind move up. |
| `settle` | an item's bibs | its time | its reason | Settles each item with that reason, exactly those bibs, and a time within 0.25 s. Copy the cells from review.csv. A blank matches only a blank. |

With the option, review.csv has a last column, `settled`, with the note of the first row that settles
each item. results.csv gives only the reasons of open items, and "Items to review" counts only those.
Settling changes no time, place or other item.

An item's detail names a chip by the bib that it was issued with, as `reject` does. After a `swap`,
the bibs column has the runner who wore it, and that's what a `settle` matches.

These are bad input, and are reported with their line:
- a row that runs over more than one line, as when a ditto mark (") opens a quoted cell. Its first
  line is the one that's reported.
- an unknown action or reason, or settling `unused_decision`
- a cell that's missing, malformed, or filled but unused
- a bib that isn't a runner's, except in `reject` and `settle`
- a `reject` that removes no read
- one action twice for a bib, except `settle`
- a runner who is named more than once among the `swap` and `keep` rows
- a `time` before the earliest finish, or for a runner who has a chip time after the rejects and swaps

### An example
The run at the top leaves five items:

| Item | What the officials find | Action |
|-|-|-|
| `prize` 22 | The video gives her time. | `time` |
| `exchanged_chips` 24, and the same for 16 | Both say that they wore each other's chips. | `swap` |
| `crowd_mismatch` 17 25 18 | The video shows the order that the chips gave. | `settle` |
| `unclaimed_press` at 4:12:29.997 | The video shows 28 finishing with no chip. | `time` |

They also learn that 19 cut the course. So [example/decisions.csv](example/decisions.csv) is:

    action,bib,time,value,note
    time,22,2:53:20.4,,Seen on video
    swap,24,,16,Both confirmed it
    time,28,4:12:29.8,,Seen on video with no chip
    dq,19,,,Cut the course
    settle,17 25 18,3:29:58.700,crowd_mismatch,Video shows the same order

Run it again with that file:

    tmp/main example/runners.csv example/chips.csv example/presses.csv --gun 9:00:00 \
      --decisions example/decisions.csv --out tmp/race

Four items no longer arise, and the crowd stays in the list as settled. The files are as in
[example/decided](example/decided), and it prints:

    Backup clock: offset -1:59:59.911 at the gun, gains 0.41 s an hour
    Presses: 15, of which 15 support a finisher
    Finishers: 17, of whom 1 had their time recovered
    Runners with no time: 0
    Items to review: 0
    Items settled: 1
    Disqualified: 1

## Limits
These can leave a result wrong with little or no warning.

**Finding the clock**
- Note bibs from the timer's first minutes to its last. Two or more with chip times are enough to find
  a clock if they all agree on one, however little of the race the timer covers. But so few can give a
  rough clock, and recovered times far from them may be out by several seconds.
- One or two noted bibs can confirm a wrong clock, even for another race's presses.
- If the timer covers only part of a large race, and only one noted bib has a chip time or they
  disagree, a clock may not be found.

**A timer that jumps or is paused**
- `unsure_clock` goes by how the presses around a recovered time fit, so it lists many right times too.
- A jump can be missed if only a chip or two cross before or after it, and one of them still pairs with
  a press. So can a jump that's soon undone, or one of a few seconds in a race of a few dozen, where it
  looks like drift.
- A run of four or fewer presses with no chip isn't listed for its length, however long it lasts. A
  pause in one can pass for drift, and put its times out by up to the length of the pause, with no
  item. A pause of 20 s in a run that lasts an hour, for example, looks like a drift of about 0.5%.

**Recovered times**
- Nothing shows how late a missed runner's own press was.
- `prize` goes by the estimate. If that's out by over twice the tolerance, as after the timer jumps, it
  can cost its runner a prize and have no `prize` item.
- A runner who never finished, but whose bib was noted by mistake, keeps that time until the presses
  are corrected. A `dq` only takes away the place.

**Exchanged chips**
- If the mat missed one of two exchanged chips in a dense finish, the exchange is often not found.
- A runner who wears an absent runner's chip can leave no item, even in a sparse finish, if the button
  is pressed twice. The absent runner then has a time, and may win with it.

**Settling and cutting off the list**
- A settled `prize` stays settled when a later `dq` brings another prize into play. So look at those
  items again after a `dq`.
- A `reject` can change a long crowd's pieces, and so leave many `settle` rows unused. Settle crowds
  last.
- `--review-until` goes by the winners as the results stand. A late item about anybody else can be left
  out, even if a decision on it would make them a winner.

## What's proved
The compiler proves the rules below for any race, whichever clock is found. Read them with these four
points in mind:
- They don't show that it's the right clock, or that a run can't crash.
- They start from the rows that were read, and stop before the files are written. So the place
  numbers, and the rest of the files' text, are only tested.
- They're about the race after the decisions. Rejected reads are gone, a chip in a `swap` row is its
  wearer's own, and the disqualified hold no winning place.
- "Goes to review" means that the whole list has an item, which may since have been settled.
  `--review-until` leaves out none of the items that are promised below.

Below, a valid read is one at or after the earliest finish. A winner is anybody in a winning place,
overall or in one of their categories.

**Times and presses**
- No press supports two finishers, and the results never put a later press ahead of an earlier one.
- A press is within the tolerance of the finisher whom it supports, once it's corrected for the
  clock's offset and drift. That goes for a backup time too.
- The finishers are in order of time. Each is in the list of runners, and nobody finishes twice or
  before the earliest finish.
- A runner whose chip has a valid read gets the time of the first one, unless the program swaps it.
  They never get an estimate or an official time.
- The program only swaps two runners who were both noted. Each note is within the tolerance of that
  runner's new time, and over twice the tolerance from their old one. Each runner gets the other's
  chip time, and goes to review.
- A backup time only goes to a runner who has no valid read, and whose bib was noted at that press.
  The press is never before the earliest finish.
- If a clock is found, every runner who was noted at or after the earliest finish has a result.

**Review**
- A winner's backup time goes to review as `prize`.
- So does any other backup time, unless every place that it could win is safely taken. That means
  taken by a runner who:
  - has their own chip's time or an official one,
  - is ahead by more than twice the tolerance, and
  - isn't listed for `no_press`, `possible_exchange`, `bib_conflict` or `read_again`.

  This goes by the estimate, which [may itself be out](#limits).
- A backup time goes to review as `unsure_clock` unless an earlier press and a later one each pair
  with a chip that the mat read, with at most four presses between the two. Noted and blank presses
  both count, and so do those of official times.
- If a clock is found, every winner has a press or goes to review. One with their own chip's time or
  an official one, and no press, is listed for `no_press`.
- When a runner's reasons are gathered for results.csv, none hides another. Picking the open items to
  gather them from is only tested.

**Decisions**
- Unless the file is refused, every row is recorded under its action, and none replaces another. It's
  only tested that the times, reasons and a `settle`'s bibs are read rightly from the cells, that
  nothing else is recorded, and that good rows aren't refused. So is the refusal of a second file, or
  of a row that runs on, which would lose decisions before they became rows.
- A read is only lost to a `reject` that covers it, and only changes hands to the wearer that a `swap`
  names. No read is made up, and each `reject` removes at least one.
- Each official time is in the results. The program never swaps anybody in a `keep` or `swap` row.
- Settling loses, moves and changes no item. An item stays open unless a row has its reason, its bibs
  and a time within 0.25 s. It then has the first such row's note.
- A `settle` row that matches no item is listed as `unused_decision`.

**`--review-until`**
- It keeps just the items that are [described above](#a-shorter-review-list), unchanged and in order,
  and counts all the others as left out. Without it, every item stays.
- It never leaves out a settled item, a `prize`, an `exchanged_chips` or an `unsure_clock`.
- It never leaves out an item that lists a winner. The winners are proved to be worked out rightly,
  and handing them to the cut-off is only tested.

## What's only tested
The tests check the following on made-up races, and no proof covers them. [The limits](#limits) say
where they're known to fall short.

- The input files and the options are read and passed on rightly, and the output and the summary are
  written rightly. Results are never left beside another run's review list, through kills and disk
  faults. One part of this is proved: presses that are out of order never reach the alignment.
- The clock is found, and missed runners are recovered to within about a second. This is tried on
  races of up to 60,000 runners.
- Two or more noted bibs that agree give a clock, even if the timer covers little of the race.
- When the timer jumps once, a recovered time that it puts out by more than the tolerance is
  `unsure_clock`, even if only missed runners were noted.
- A read before the earliest finish has no part in the clock or in the review list, except as
  `read_before_gun` or `read_too_early`.
- The alignment is the best one that keeps the order. It's compared with a search of all of them.
- Exchanges are found, and none is made if a third runner fits. All the other reasons for review are
  found, including crowds and the doubts about chips.
- A recovered time isn't listed for a prize that it can't affect. That's compared with a plain model.
- A winner is listed for `no_press` only once, and nobody else is.
- The disqualified are marked `DQ` and get no `prize` or `no_press` item, and those behind move up.
- A time from a `swap` row is shown as `exchanged_chip`, and a chip that a detail names is the one that
  the mat read, even after a `swap`.
- An official time doesn't help to find or confirm the clock, apart from what's proved above. It has no
  part in a possible exchange, and it comes after the chips with the same time.
- A `settle` that matches an item isn't also listed as unused. That's compared with a plain model.
- `--review-until` changes no place, time, source or press, nor the exit code, nor what a `settle`
  matches.

`stet prove` checks the proofs, and `stet test --scripts` runs the tests. Those in src/command run the
whole command on a simulated machine, with a file for each subject. The scripts in test run the built
program, mostly on the largest races.

## What's checked at run time
Each run checks that a fitted clock's offset and drift are within the wide bounds that the proofs
assume, and that the tolerance isn't negative. No input is known to fail either check.
