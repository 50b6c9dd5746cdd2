// Finds the chip times that the noted bibs cast doubt on.
import ./alignment { Crossing }
import ./race { Race }
import ./race_time { show }
import ./results { Results }
import ./review_item { Item }

// Lists the runners who may have worn another's chip, and the other bibs that contradict a chip.
pub fn about_chips(race: Race, outcome: Results, tolerance: Int) -> List<Item> {
  confirmed = Set.of(outcome.notes.filter_map(note => {
    if note is :agrees(chip) { chip } else { none }
  }))

  var items = List<Item>()
  for crossing in outcome.crossings {
    press = crossing.press else continue
    bib = race.presses[press].bib else continue
    (time, note) = (crossing.time, outcome.notes[press])
    noted = "Bib {bib} was noted at press {press + 1}"

    // The crossing may be a tolerance away from its press, so its own time won't do here.
    beside = near(outcome.crossings, outcome.estimates[press].time, tolerance)
    if note is :conflicts(own) {
      conflict = "{noted}, but its chip time is {show(outcome.chips.list[own].time)}"
      suspects = beside.filter_map(other => other.chip).filter(chip => not confirmed.has(chip))
      items.push(
        if confirmed.has(own) or suspects.is_empty() {
          Item { reason: :bib_conflict, time, bibs: [bib], detail: "{conflict}." }
        } else {
          possible_exchange(outcome, bib, time, conflict, suspects)
        }
      )
    } else if note is :agrees(own) {
      // If bibs were noted in the opposite order to their chips, one press is held back from its
      // chip. Within the tolerance, that makes a crowd, which is listed already.
      own_time = outcome.chips.list[own].time
      if (time - own_time).abs() <= tolerance { continue }
      fact = "{noted}, out of turn for its chip time of {show(own_time)}"
      suspects = beside.filter_map(other => other.chip).filter(chip => chip != own)
      items.push(possible_exchange(outcome, bib, time, fact, suspects))
    } else if note == :missed {
      // A chip with no press, beside a press with no chip, may well be one runner.
      suspects = beside.filter_map(other => if other.press is none { other.chip } else { none })
      if suspects.is_empty() { continue }
      items.push(possible_exchange(outcome, bib, time, "{noted}, and has no chip time", suspects))
    }
  }

  items
}

fn near(crossings: [Crossing], time: Int, tolerance: Int) -> [Crossing] {
  first = crossings.partition_point(other => other.time < time - tolerance)
  crossings[first..crossings.partition_point(other => other.time <= time + tolerance)]
}

fn possible_exchange(outcome: Results, bib: Str, time: Int, fact: Str, suspects: [Size]) -> Item {
  others = suspects.map(chip => outcome.chips.list[chip].bib)
  var bibs: List<Text> = [bib]
  bibs.extend(others)
  detail = "{fact}. The runner may have worn chip {others.join(" or ")}, which crossed here."
  Item { reason: :possible_exchange, time, bibs, detail }
}
