// Finds the chip times that the noted bibs cast doubt on.
import ./alignment { Crossing }
import ./chips { Chip }
import ./notes { Note }
import ./race { Race }
import ./race_time { show }
import ./results { Results }
import ./review_item { Item }

// Lists the runners who may have worn another's chip, and the other bibs that contradict a chip.
pub fn list(race: Race, outcome: Results, tolerance: Int) -> List<Item> {
  confirmed = Set.of(outcome.notes.filter_map(note => {
    if note is :agrees(chip) { chip } else { none }
  }))

  var items = List<Item>()
  for crossing in outcome.crossings {
    press = crossing.press else continue
    bib = race.presses[press].bib else continue
    (time, note) = (crossing.time, outcome.notes[press])
    mismatch = mismatch_of(outcome, note, time, tolerance) else continue

    // The crossing may be a tolerance away from its press, so its own time won't do here.
    beside = near(outcome.crossings, outcome.estimates[press].time, tolerance)
    suspects = suspects_of(outcome, note, beside, confirmed)
    fact = "Bib {bib} was noted at press {press + 1}, {mismatch}"
    if not suspects.is_empty() {
      items.push(possible_exchange(outcome, bib, time, fact, suspects))
    } else if note != :missed {
      items.push(Item { reason: :bib_conflict, time, bibs: [bib], detail: "{fact}." })
    }
  }

  items
}

// Says why the runner's own chip doesn't account for their crossing at `time`, unless it does.
fn mismatch_of(outcome: Results, note: Note, time: Int, tolerance: Int) -> Text? {
  match note {
    :blank | :unknown => none
    :missed => "and has no chip time"
    :conflicts(own) => {
      chip = outcome.chips.list[own]
      "but its {kind_of(chip)} time is {show(chip.time)}"
    }
    :agrees(own) => {
      // If bibs were noted in the opposite order to their chips, one press is held back from its
      // chip. Within the tolerance, that makes a crowd, which is listed already.
      chip = outcome.chips.list[own]
      if (time - chip.time).abs() <= tolerance { return none }
      "out of turn for its {kind_of(chip)} time of {show(chip.time)}"
    }
  }
}

// The chips that the runner may have worn, of those `beside` their press. A `confirmed` chip
// crossed where its own runner was noted.
fn suspects_of(
  outcome: Results,
  note: Note,
  beside: [Crossing],
  confirmed: Set<Size>,
) -> List<Size> {
  match note {
    :blank | :unknown => []

    // A chip with no press, beside a press with no chip, may well be one runner.
    :missed => worn_chips(outcome, beside.filter(other => other.press is none))
    :conflicts(own) | :agrees(own) if outcome.chips.list[own].is_official => []
    :conflicts(own) if confirmed.has(own) => []
    :conflicts(_) => worn_chips(outcome, beside).filter(other => not confirmed.has(other))
    :agrees(own) => worn_chips(outcome, beside).filter(other => other != own)
  }
}

fn near(crossings: [Crossing], time: Int, tolerance: Int) -> [Crossing] {
  first = crossings.partition_point(other => other.time < time - tolerance)
  crossings[first..crossings.partition_point(other => other.time <= time + tolerance)]
}

// Nobody can have worn an official time.
fn worn_chips(outcome: Results, crossings: [Crossing]) -> List<Size> {
  crossings.filter_map(other => other.chip).filter(chip => not outcome.chips.list[chip].is_official)
}

fn kind_of(chip: Chip) -> Str {
  if chip.is_official { "official" } else { "chip" }
}

fn possible_exchange(outcome: Results, bib: Str, time: Int, fact: Str, suspects: [Size]) -> Item {
  var bibs: List<Text> = [bib]
  bibs += suspects.map(chip => outcome.chips.list[chip].bib)
  names = suspects.map(chip => outcome.chips.list[chip].name).join(" or ")
  detail = "{fact}. The runner may have worn chip {names}, which crossed here."
  Item { reason: :possible_exchange, time, bibs, detail }
}
