# Notes

## Open questions about the spec
None.

## Rules that must always hold
1. One press of the button never supports two finishers, and the results never put a later press
   ahead of an earlier one.
2. A press is within the tolerance of the finisher whom it supports, on the clock that was found.
3. Nobody's result is earlier than the earliest finish, whatever its source.
4. A runner whose chip was read at or after the earliest finish always has a result, and it's never
   an estimate or an official time, unless a decision rejected that read or gave it to its wearer.
5. Nobody gets a backup time unless their bib was noted at that press. If there's a clock, every
   runner who was noted at or after the earliest finish has a result.
6. Chip times only change hands in a swap between two runners. Either a `swap` row names them, or
   each was noted at the other's time and both go to review.
7. A recovered time that could affect a prize, once the disqualified are left out, always goes to
   review, and stays open until a row settles that very item.
8. Five presses in a row with no chip never give a time that escapes review.
9. If there's a clock, nobody holds a winning place without either a press or an item for review.
10. An official time never helps to find or confirm the clock.
11. No decision is silently dropped: each that's given is obeyed, refused, or listed as
    `unused_decision`.
12. Neither settling an item nor `--review-until` changes anybody's place, time, source or press, and
    settling one item changes no other.
13. Every item is either in review.csv or counted as left out, and never both. An unsure recovered
    time is never left out, and nor is an item that lists a winner.
14. results.csv is never left beside the review.csv of another run.

## Other rules
- Bibs and categories are compared exactly, after trimming spaces, so 007 isn't 7.
- Columns are found by name in any case, and others are ignored. A row may leave off its last cells.
- A malformed row, a bib that's listed twice, or a press that's earlier than the one before it stops
  the run, and nothing is written. So the timer can't be reset during a race. A clock that passes
  midnight has to go on to 24:00:00, and hours go up to 999.
- The backup clock has one offset and one drift, and drifts of up to 0.5% are searched. It's believed
  if most of the noted bibs with chip times fit it, and so do at least two of them or three isolated
  finishers. It's also believed if it explains at least three isolated finishers, and twice as many
  as any other clock. Failing that, the noted bibs have to agree on a clock, which means that each is
  within the tolerance of it. A bib counts at the first press where it was noted.
- A press whose noted bib has no chip time is kept for that runner, and never pairs with a chip.
- A runner with no chip time who is noted twice gets the earlier press, and the later goes to review.
  A press from before the earliest finish doesn't count, even if it would be moved past that moment.
- A press with no bib never gives anybody a time, even if only one runner is missing.
- A recovered time is moved, by at most the tolerance, where it would otherwise pass the chip time of
  the press before or after it.
- A recovered time is `unsure_clock` on any of these grounds:
  1. It was moved by over a third of the tolerance.
  2. Its press is in a run with no chip that's five or more presses long, or that comes before the
     first press that pairs with a chip, or after the last. A chip with no press doesn't break a run,
     and one that isn't a runner's does, if it has a press.
  3. Before it or after it, most of the 4 nearest presses have no chip. Those that are kept for
     runners with no chip time aren't counted.
  4. Before it or after it, most of the 4 nearest noted chips are elsewhere.
  5. Before it or after it, a clock that's one tolerance away fits the presses nearly as well.

  Grounds 2 to 5 go by how the presses would pair with no official times, so a press that only an
  official time explains still counts against the clock. Grounds 1 and 2 go by the results, so ground
  2 is judged both ways: an official time can move a recovered one, or take a chip's press.
- The program only swaps the times of runners who were each noted just once. With less evidence than
  a swap needs, the times stand and go to review.
- A runner with no chip time is suspected of wearing another's only if a chip with no press crossed
  within the tolerance of their press.
- Two runners who are noted in the opposite order to their chips go to review, as a possible exchange
  or, if they're close enough, as a crowd. If either has an official time, it's a `bib_conflict` in
  place of the possible exchange.
- Prizes go by gun time, and there are no team prizes.
- Places aren't shared. Equal chip times keep the order of the chips file.
- A crowd is 3 or more crossings within the tolerance of each other, and a press alone counts as one.
  Crowds that overlap are joined.
- Both files replace those of an earlier run, but not if they're links. A run that fails or is killed
  as it saves them may leave no results.csv. An input file is never overwritten.
- A cell that a spreadsheet would run as a formula is written with a ' before it. A row that has
  such a sign further in, as every `read_too_early` does, may have all its cells in quotes.
- The decisions file's header can't run over more than one line either, and nor can a cell in a column
  that's ignored. A CR alone counts as a line break there.
- Actions and reasons are written in lower case. Only a `settle` may have a negative time.
- A `settle` has to give the bibs in the order of the item, with one space between them. Its bibs and
  its time may be copied with or without a ' that review.csv put before them.
- A `settle` that only matches items which an earlier row settled isn't unused.
- A `keep` for a runner with no swap to stop, or a `swap` of two chips that weren't read, is obeyed,
  and changes nothing.
