// Finds the recovered times around which too little confirms the backup clock.
import ./results { Results }
import ./review_item { Item }

// Whether the clock turned out to fit at one press.
type Check { press: Size, fits: Bool }

// How many checks on each side of a recovered time are looked at.
const nearby_checks = 4

// Lists the recovered times where the clock can't be trusted, as when the timer was restarted.
pub fn list(outcome: Results) -> List<Item> {
  var pairings = List<Check>(), sightings = List<Check>(), paired_times = List<Int>()
  for crossing in outcome.crossings {
    press = crossing.press else continue
    note = outcome.notes[press]
    if note == :missed { continue }
    pairings.push(Check { press, fits: crossing.chip is not none })
    if crossing.chip is not none { paired_times.push(crossing.time) }

    // In a busy race even a wrong clock pairs most presses, so the noted bibs are checked as well.
    if note is :agrees(_) | :conflicts(_) {
      sightings.push(Check { press, fits: note is :agrees(_) })
    }
  }

  var items = List<Item>()
  for finish in outcome.finishes {
    if finish.source != :backup { continue }
    press = finish.press else panic("a recovered time has a press")
    is_sure = mostly_fit(pairings, press) and mostly_fit(sightings, press)
    if is_sure and is_in_reach(paired_times, finish.time) { continue }
    detail =
      "Too little confirms the backup clock around press {press + 1}, so this time may be off."
    items.push(Item { reason: :unsure_clock, time: finish.time, bibs: [finish.bib], detail })
  }

  items
}

// True if at least half of the nearest checks fit, both before the press and after it.
fn mostly_fit(checks: [Check], press: Size) -> Bool {
  at = checks.partition_point(check => check.press < press)
  [checks[..at].last_items(nearby_checks), checks[at..].first_items(nearby_checks)].all(
    side => 2 * side.count(check => check.fits) >= side.size
  )
}

// A drift that was measured over some span is trusted for as long again on each side.
fn is_in_reach(paired_times: [Int], time: Int) -> Bool {
  (some(first), some(last)) = (paired_times.first(), paired_times.last()) else return false
  span = last - first
  first - span <= time <= last + span
}
