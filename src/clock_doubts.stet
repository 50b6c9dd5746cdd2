// Finds the recovered times around which too little confirms the backup clock.
import ./alignment { Crossing, Estimate }
import ./chips { Chips }
import ./notes { Note }
import ./results { Results }
import ./review_item { Item, has_item }

// Whether the clock turned out to fit at one press.
type Check { press: Size, fits: Bool }

// How many checks on each side of a recovered time are looked at.
const nearby_checks = 4

// A run of this many presses with no chip leaves the clock unconfirmed.
const long_run = 5

spec fn pairs_with_mat(outcome: Results, press: Int) -> Bool {
  any pair in outcome.crossings {
    pair.press is some(at) and at == press and is_from_mat(outcome.chips, pair)
  }
}

spec fn is_from_mat(chips: Chips, crossing: Crossing) -> Bool {
  crossing.chip is some(at) and chips.list.get(at) is some(chip) and not chip.is_official
}

// An earlier press pairs with a chip that the mat read, and so does a later one, with fewer than
// five presses between them. The 5 is `long_run`, which is given here as well so that a slip in
// either one is caught.
pub spec fn is_between_close_pairs(outcome: Results, press: Size?) -> Bool {
  at = press else return false
  any before in 0..at {
    pairs_with_mat(outcome, before)
      and any after in at + 1..=before + 5 { pairs_with_mat(outcome, after) }
  }
}

// Lists the recovered times where the clock can't be trusted, as when the timer was paused.
pub fn list(outcome: Results, tolerance: Int) -> List<Item> {
  claim every finish in outcome.finishes {
    if finish.source == :backup and not is_between_close_pairs(outcome, finish.press) {
      has_item(result, :unsure_clock, finish.bib)
    }
  }

  recovered = outcome.finishes.filter(finish => finish.source == :backup)
  if recovered.is_empty() { return [] }

  evidence = Evidence(outcome, tolerance)
  var items = List<Item>()
  for done, finish in recovered {
    invariant every i in 0..done {
      is_between_close_pairs(outcome, recovered[i].press)
        or has_item(items, :unsure_clock, recovered[i].bib)
    }

    press = finish.press else panic("a recovered time has a press")
    moved = (finish.time - outcome.estimates[press].time).abs()
    if not is_unsure(evidence, press, moved, tolerance) { continue }
    detail =
      "Too little confirms the backup clock around press {press + 1}, so this time may be off."
    items.push(Item { reason: :unsure_clock, time: finish.time, bibs: [finish.bib], detail })
  }

  items
}

// The five grounds for doubt, in the order of NOTES.md. `moved` is how far a neighbor's chip time
// moved the recovered one from its press.
fn is_unsure(evidence: Evidence, press: Size, moved: Int, tolerance: Int) -> Bool {
  3 * moved > tolerance
    or not evidence.is_run_short_at(press)
    or not mostly_fit(evidence.press_checks, press)
    or not mostly_fit(evidence.bib_checks, press)
    or not evidence.contest.is_won_at(press)
}

// All that speaks for the clock or against it. Only the first field goes by the results, and the
// rest go by the mat alone. The lists are in the order of the presses.
type Evidence {
  paired_in_results: List<Size>,    // the presses that pair with a chip that the mat read
  paired_by_mat_alone: List<Size>,  // those that would, with no official times
  press_checks: List<Check>,        // whether each press that should have a chip has one
  bib_checks: List<Check>,          // whether each noted bib's chip crossed at its press
  contest: Contest,
}

fn Evidence.new(outcome: Results, tolerance: Int) -> Evidence {
  claim every press in result.paired_in_results { pairs_with_mat(outcome, press) }

  mat = MatAlone(outcome, tolerance)
  var press_checks = List<Check>(), bib_checks = List<Check>()
  for crossing in mat.crossings {
    press = crossing.press else continue
    note = mat.notes[press]
    if note == :missed { continue }
    press_checks.push(Check { press, fits: crossing.chip is not none })

    // In a busy race even a wrong clock pairs most presses, so the noted bibs are checked as well.
    if note is :agrees(_) | :conflicts(_) {
      bib_checks.push(Check { press, fits: note is :agrees(_) })
    }
  }

  Evidence {
    paired_in_results: presses_with_reads(outcome),
    paired_by_mat_alone: press_checks.filter(check => check.fits).map(check => check.press),
    press_checks,
    bib_checks,
    contest: Contest(mat.estimates, outcome.chips, tolerance),
  }
}

// An official time can lengthen a run, by taking a chip's only press. It can also shorten one, by
// leaving a chip to a later press, which mustn't confirm the clock. So a run has to be short both
// with the official times and without them.
fn Evidence.is_run_short_at(self, press: Size) -> Bool {
  is_in_short_run(@paired_in_results, press) and is_in_short_run(@paired_by_mat_alone, press)
}

// How the presses would line up if no official time had been given. Such a time may have been taken
// from the backup timer, so it mustn't vouch for the clock, even by explaining a press away.
type MatAlone { notes: List<Note>, estimates: List<Estimate>, crossings: List<Crossing> }

fn MatAlone.new(outcome: Results, tolerance: Int) -> MatAlone {
  Results { chips, notes, estimates, crossings, .. } = outcome
  times = chips.mat_times()
  if times.size == chips.list.size { return MatAlone { notes, estimates, crossings } }

  var positions = List<Size?>(), count = 0
  for chip in chips.list {
    positions.push(if chip.is_official { none } else { count })
    if not chip.is_official { count += 1 }
  }

  mat_notes = notes.map(note => match note {
    :agrees(chip) => positions[chip].map(at => Note.agrees(at)) else Note.missed
    :conflicts(chip) => positions[chip].map(at => Note.conflicts(at)) else Note.missed
    :blank | :unknown | :missed => note
  })

  presses =
    List.filled_by(notes.size, at => Estimate { ..estimates[at], hint: mat_notes[at].hint() })
  MatAlone {
    notes: mat_notes,
    estimates: presses,
    crossings: alignment.align(presses, times, tolerance),
  }
}

// The presses that pair with the mat's chips in the results, where official times may take some.
fn presses_with_reads(outcome: Results) -> List<Size> {
  claim every press in result { pairs_with_mat(outcome, press) }

  outcome.crossings.filter_map(crossing => {
    if outcome.chips.list[try crossing.chip].is_official { none } else { crossing.press }
  })
}

// True if at least half of the nearest checks fit, both before the press and after it.
fn mostly_fit(checks: [Check], press: Size) -> Bool {
  at = checks.partition_point(check => check.press < press)
  [checks[..at].last_items(nearby_checks), checks[at..].first_items(nearby_checks)].all(
    side => 2 * side.count(check => check.fits) >= side.size
  )
}

// Outside the presses that pair with chips, nothing would show that the timer had jumped. In a long
// run between them, a jump would pass for drift.
fn is_in_short_run(paired: [Size], press: Size) -> Bool {
  claim if result {
    any before in paired {
      any after in paired { before < press < after <= before + long_run }
    }
  }

  next = paired.partition_point(other => other < press)
  (some(before), some(after)) = (paired.get(next - 1), paired.get(next)) else return false
  before < press < after and after - before - 1 < long_run
}

// Compares the clock with two rivals, one tolerance ahead of it and one behind. In a busy race,
// every clock finds a chip for most presses. A wrong clock then fits about as well as its rivals,
// and only the right one fits clearly better. This needs no noted bibs.
//
// Each list is a running total of the misfit, as `running_misfit` gives it.
type Contest { own: List<Int>, rivals: List<List<Int>>, tolerance: Int }

// Each side of a press is followed until a rival's misfit is that of this many presses with no
// chip. The busier the race, the less each press shows, and the more of them that takes.
const contest_length = 50

fn Contest.new(presses: [Estimate], chips: Chips, tolerance: Int) -> Contest {
  // In a crowd, a bib that's noted a little out of turn leaves its neighbors without their chips,
  // which isn't the clock's fault. A rival is held to the noted bibs, since they speak against it.
  unpinned = presses.map(press => {
    if press.hint is :only(_) { Estimate { time: press.time } } else { press }
  })

  rivals = [-tolerance, tolerance].map(shift => {
    shifted = presses.map(press => Estimate { ..press, time: press.time + shift })
    running_misfit(shifted, chips, tolerance)
  })

  Contest { own: running_misfit(unpinned, chips, tolerance), rivals, tolerance }
}

// The total misfit before each press, and after the last. A press's misfit is the square of its
// distance from its chip, or of the tolerance if it should have a chip and has none.
fn running_misfit(presses: [Estimate], chips: Chips, tolerance: Int) -> List<Int> {
  var total = 0, totals: List<Int> = [0]
  for crossing in alignment.align(presses, chips.mat_times(), tolerance) {
    at = crossing.press else continue
    if crossing.chip is not none {
      total += (presses[at].time - crossing.time).pow(2)
    } else if presses[at].hint != :no_chip {
      total += tolerance.pow(2)
    }

    totals.push(total)
  }

  totals
}

// True if the clock has at most two thirds of each rival's misfit, both before the press and after.
fn Contest.is_won_at(self, press: Size) -> Bool {
  length = contest_length * @tolerance.pow(2)
  @rivals.all(rival => {
    first = rival.partition_point(total => total < rival[press] - length)
    last = rival.partition_point(total => total <= rival[press] + length) - 1
    [(first, press), (press, last)].all(
      ((from, to)) => 3 * (@own[to] - @own[from]) <= 2 * (rival[to] - rival[from])
    )
  })
}
