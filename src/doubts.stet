// Finds the results that the noted bibs, or the presses around them, cast doubt on.
import ./alignment { Crossing }
import ./race { Race }
import ./race_time { show }
import ./results { Results }
import ./review_item { Item }

// Lists the runners who may have worn another's chip, and the other bibs that contradict a chip.
pub fn about_chips(race: Race, outcome: Results, tolerance: Int) -> List<Item> {
  confirmed = Set.of(outcome.notes.filter_map(note => {
    if note is :agrees(chip) { chip } else { none }
  }))

  var items = List<Item>()
  for crossing in outcome.crossings {
    press = crossing.press else continue
    bib = race.presses[press].bib else continue
    (time, note) = (crossing.time, outcome.notes[press])
    noted = "Bib {bib} was noted at press {press + 1}"
    beside = near(outcome.crossings, time, tolerance)
    if note is :conflicts(own) {
      conflict = "{noted}, but its chip time is {show(outcome.chips.list[own].time)}"
      suspects = beside.filter_map(other => other.chip).filter(chip => not confirmed.has(chip))
      items.push(
        if confirmed.has(own) or suspects.is_empty() {
          Item { reason: :bib_conflict, time, bibs: [bib], detail: "{conflict}." }
        } else {
          possible_exchange(outcome, bib, time, conflict, suspects)
        }
      )
    } else if note == :missed {
      // A chip with no press, beside a press with no chip, may well be one runner.
      suspects = beside.filter_map(other => if other.press is none { other.chip } else { none })
      if suspects.is_empty() { continue }
      items.push(possible_exchange(outcome, bib, time, "{noted}, and has no chip time", suspects))
    }
  }

  items
}

fn near(crossings: [Crossing], time: Int, tolerance: Int) -> [Crossing] {
  first = crossings.partition_point(other => other.time < time - tolerance)
  crossings[first..crossings.partition_point(other => other.time <= time + tolerance)]
}

fn possible_exchange(outcome: Results, bib: Str, time: Int, fact: Str, suspects: [Size]) -> Item {
  others = suspects.map(chip => outcome.chips.list[chip].bib).filter(other => other != bib)
  var bibs: List<Text> = [bib]
  bibs.extend(others)
  detail = "{fact}. The runner may have worn chip {others.join(" or ")}, which crossed here."
  Item { reason: :possible_exchange, time, bibs, detail }
}

// Whether the clock turned out to fit at one press.
type Check { press: Size, fits: Bool }

// How many checks on each side of a recovered time are looked at.
const nearby_checks = 4

// Lists the recovered times where the clock can't be trusted, as when the timer was restarted.
pub fn about_clock(outcome: Results) -> List<Item> {
  var pairings = List<Check>(), sightings = List<Check>(), paired_times = List<Int>()
  for crossing in outcome.crossings {
    press = crossing.press else continue
    note = outcome.notes[press]
    if note == :missed { continue }
    pairings.push(Check { press, fits: crossing.chip is not none })
    if crossing.chip is not none { paired_times.push(crossing.time) }

    // In a busy race even a wrong clock pairs most presses, so the noted bibs are checked as well.
    if note is :agrees(_) | :conflicts(_) {
      sightings.push(Check { press, fits: note is :agrees(_) })
    }
  }

  var items = List<Item>()
  for finish in outcome.finishes {
    if finish.source != :backup { continue }
    press = finish.press else panic("a recovered time has a press")
    is_sure = mostly_fit(pairings, press) and mostly_fit(sightings, press)
    if is_sure and is_in_reach(paired_times, finish.time) { continue }
    detail =
      "Too little confirms the backup clock around press {press + 1}, so this time may be off."
    items.push(Item { reason: :unsure_clock, time: finish.time, bibs: [finish.bib], detail })
  }

  items
}

// True if at least half of the nearest checks fit, both before the press and after it.
fn mostly_fit(checks: [Check], press: Size) -> Bool {
  at = checks.partition_point(check => check.press < press)
  [checks[..at].last_items(nearby_checks), checks[at..].first_items(nearby_checks)].all(
    side => 2 * side.count(check => check.fits) >= side.size
  )
}

// A drift that was measured over some span is trusted for as long again on each side.
fn is_in_reach(paired_times: [Int], time: Int) -> Bool {
  (some(first), some(last)) = (paired_times.first(), paired_times.last()) else return false
  span = last - first
  first - span <= time <= last + span
}
