// Finds the crowded finishes, where a press can't be tied to a runner by its time alone.
import ./alignment { Crossing }
import ./race { Race }
import ./race_time { show }
import ./results { Results }
import ./review_item { Item }

// This many crossings within the tolerance of each other are a crowd.
const crowd_size = 3

// A big race is crowded for an hour on end, so a long crowd is listed in pieces that can be checked
// one at a time.
const longest_item = 20

pub fn list(race: Race, outcome: Results, tolerance: Int) -> List<Item> {
  var items = List<Item>()
  for crowd in find(outcome.crossings, tolerance) {
    size = crowd.end - crowd.first
    even_size = size.ceil_div(size.ceil_div(longest_item))
    for piece in outcome.crossings[crowd.first..crowd.end].chunks(even_size) {
      items.push(describe(race, outcome, piece))
    }
  }

  items
}

// The positions of the presses that are in a crowd.
pub fn presses_in(crossings: [Crossing], tolerance: Int) -> Set<Size> {
  Set.of(find(crossings, tolerance).flat_map(crowd => {
    crossings[crowd.first..crowd.end].filter_map(crossing => crossing.press)
  }))
}

type Crowd { first: Size, end: Size }

// Crowds that have a crossing in common are joined.
fn find(crossings: [Crossing], tolerance: Int) -> List<Crowd> {
  var crowds = List<Crowd>()
  for end in crowd_size..=crossings.size {
    first = end - crowd_size
    if crossings[end - 1].time - crossings[first].time > tolerance { continue }
    if edit crowds.last() is some(previous) and first < previous.end {
      previous.end = end
    } else {
      crowds.push(Crowd { first, end })
    }
  }

  crowds
}

fn describe(race: Race, outcome: Results, piece: [Crossing]) -> Item {
  var bibs = List<Text>()
  for crossing in piece {
    if crossing.chip is some(chip) {
      bibs.push(outcome.chips.list[outcome.exchanged.partner(chip)].bib)
    } else if crossing.press is some(press) and outcome.notes[press] == :missed {
      bibs.push(race.presses[press].bib else panic("a missed runner was noted"))
    }
  }

  reads = piece.count(crossing => crossing.chip is not none)
  presses = piece.count(crossing => crossing.press is not none)
  pairs = reads + presses - piece.size
  detail = "Until {show(piece[piece.size - 1].time)} there were {reads.with_noun("chip", "chips")} "
    + "and {presses.with_noun("press", "presses")}, making {pairs.with_noun("pair", "pairs")}."
  Item {
    reason: if pairs == piece.size { :crowd } else { :crowd_mismatch },
    time: piece[0].time,
    bibs,
    detail,
  }
}
