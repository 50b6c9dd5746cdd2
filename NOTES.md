# Notes

## Open questions about the spec
None.

## Rules that must always hold
1. One press of the button never supports two finishers.
2. The results never put a later press ahead of an earlier one.
3. A runner whose chip was read at or after the earliest finish always has a result, and it's never
   an estimate or an official time, unless a decision rejected that read or gave it to its wearer.
4. A recovered time that could affect a prize, once the disqualified are left out, always goes to
   review, and stays open until a row settles that very item.
5. Nobody gets a backup time unless their bib was noted at that press.
6. Nobody gets another chip's time without it going to review, unless a `swap` row gives it to them.
7. Chip times only change hands in a swap between two runners, who were each noted at the other's
   time or are named in a `swap` row.
8. A press is within the tolerance of the finisher whom it supports, on the clock that was found.
9. If there's a clock, every runner who was noted at or after the earliest finish has a result.
10. results.csv is never left beside the review.csv of another run.
11. Nobody's result is earlier than the earliest finish, whatever its source.
12. If there's a clock, nobody holds a winning place without either a press or an item for review.
13. No decision is silently dropped: each that's given is obeyed, refused, or listed as `unused_decision`.
14. An official time never helps to find or confirm the clock.
15. Settling an item changes no time, place or other item.
16. `--review-until` changes nobody's place, time, source or press.
17. Every item is either in review.csv or counted as left out, and never both.
18. The cut-off never hides an unsure recovered time, or an item that lists a winner.
19. Five presses in a row with no chip never give a time that escapes review.

## Other rules
- Bibs and categories are compared exactly, after trimming spaces, so 007 isn't 7.
- Columns are found by name in any case, and others are ignored. A row may leave off its last cells.
- A malformed row, a bib that's listed twice, or a press that's earlier than the one before it stops
  the run, and nothing is written. So the timer can't be reset during a race. A clock that passes
  midnight has to go on to 24:00:00, and hours go up to 999.
- The backup clock has one offset and one drift, and drifts of up to 0.5% are searched. It's believed
  if most noted bibs fit it, or if it explains twice as many isolated finishers as any other clock.
  That takes at least two noted bibs, or three isolated finishers. Failing that, two or more noted
  bibs with chip times give a clock if they all agree, which means that each is within the tolerance
  of it. A bib counts at the first press where it was noted.
- A press whose noted bib has no chip time is kept for that runner, and never pairs with a chip.
- A runner with no chip time who is noted twice gets the earlier press, and the later goes to review.
  A press from before the earliest finish doesn't count, even if it would be moved past that moment.
- A press with no bib never gives anybody a time, even if only one runner is missing.
- A recovered time is moved, by at most the tolerance, where it would otherwise pass the chip time of
  the press before or after it.
- A recovered time is `unsure_clock` if it was moved by over a third of the tolerance, or if its
  press is before the first that pairs with a chip, or after the last. It also is if, before it or
  after it, most of the 4 nearest presses have no chip, most of the 4 nearest noted chips are
  elsewhere, or a clock that's one tolerance away fits the presses nearly as well. The presses are
  judged as they'd pair with no official times, so one that only an official time explains still
  counts against the clock. An official time can also move a recovered one, or take a chip's press.
- Five presses in a row count as having no chip if that's so in the results, or would be with no
  official times. A chip with no press doesn't break the run, and one that isn't a runner's does, if
  it has a press.
- Times are swapped only if each runner was noted just once, at the other's chip time and more than
  twice the tolerance from their own, and no third runner fits. With less evidence the times stand.
  Either way it goes to review.
- A runner with no chip time is suspected of wearing another's only if a chip with no press crossed
  within the tolerance of their press.
- Two runners who are noted in the opposite order to their chips go to review, as a possible exchange
  or, if they're close enough, as a crowd. If either has an official time, it's a `bib_conflict` in
  place of the possible exchange.
- The first 3 overall and the first 3 in each category win, by gun time, unless the options change
  those counts. Prizes don't roll down, and there are no team prizes.
- Places aren't shared. Equal chip times keep the order of the chips file.
- A crowd is 3 or more crossings within the tolerance of each other, and a press alone counts as one.
  Crowds that overlap are joined, and then listed in pieces of at most 20 crossings.
- Both files replace those of an earlier run, but not if they're links. A run that fails or is killed
  as it saves them may leave no results.csv. An input file is never overwritten.
- A cell that a spreadsheet would run as a formula is written with a ' before it. A row that has
  such a sign further in, as every `read_too_early` does, may have all its cells in quotes.
- If an option other than `--decisions` is repeated, its last value is used.
- The decisions file's header can't run over more than one line either, and nor can a cell in a column
  that's ignored. A CR alone counts as a line break there.
- Actions and reasons are written in lower case. Only a `settle` may have a negative time.
- A `settle` has to give the bibs in the order of the item, with one space between them. Its bibs and
  its time may be copied with or without a ' that review.csv put before them.
- A `settle` that only matches items which an earlier row settled isn't unused.
- A `keep` for a runner with no swap to stop, or a `swap` of two chips that weren't read, is obeyed,
  and changes nothing.
- Settling `no_clock` leaves the exit code at 1.
- An item is late if its own time is after `--review-until`. A late item that stays is open like any
  other, and isn't counted as left out. An item lists a winner if one is in its bibs column.
