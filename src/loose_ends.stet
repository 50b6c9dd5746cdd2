// Finds the reads and presses that the results leave unexplained.
import ./race { Race }
import ./race_time { show }
import ./results { Results }
import ./review_item { Item }

// A mat reads a chip over and over while its runner is nearby. A read that comes more than this
// many milliseconds after the first is another crossing.
const lingering = 60_000

pub fn of_reads(race: Race, outcome: Results) -> List<Item> {
  var items = List<Item>(), listed = Set<Text>()
  for chip in outcome.chips.list {
    if race.runners.has(chip.bib) { continue }
    detail = "Chip {chip.name} isn't in the list of runners, so it has no result."
    items.push(Item { reason: :unknown_chip, time: chip.time, bibs: [chip.bib], detail })
  }

  finished = Set.of(outcome.finishes.map(finish => finish.bib))
  started = Set.of(race.reads.filter(read => read.time >= race.gun).map(read => read.chip))
  for read in race.reads {
    if listed.has(read.chip) { continue }
    (name, bib, time) = (read.chip, race.swaps.wearer_of(read.chip), read.time - race.gun)
    if outcome.chips.positions.get(bib) is some(chip) {
      first = outcome.chips.list[chip].time
      if time - first <= lingering { continue }
      detail = "Chip {name} was read again at {show(time)}. Its first read was used."
      items.push(Item { reason: :read_again, time: first, bibs: [bib], detail })
    } else if finished.has(bib) {
      continue
    } else if started.has(name) {
      detail =
        "Chip {name} was only read before the --earliest-finish of {show(race.earliest_finish)}."
      items.push(Item { reason: :read_too_early, bibs: [bib], detail })
    } else {
      detail = "Chip {name} was only read before the gun, at {show(read.time)} on the mat's clock."
      items.push(Item { reason: :read_before_gun, bibs: [bib], detail })
    }

    listed.add(name)
  }

  items
}

// In a crowd nobody can tell which press is the extra one, so the `crowded` presses are left to the
// item for their crowd.
pub fn of_presses(race: Race, outcome: Results, crowded: Set<Size>) -> List<Item> {
  if outcome.clock is none { return without_clock(race, outcome) }

  var items = List<Item>()
  used = Set.of(outcome.finishes.filter_map(finish => finish.press))
  for crossing in outcome.crossings {
    press = crossing.press else continue
    (time, number, note) = (crossing.time, press + 1, outcome.notes[press])
    if race.presses[press].bib is some(bib) {
      if note == :unknown {
        detail = "Bib {bib} was noted at press {number}, but isn't in the list of runners."
        items.push(Item { reason: :unknown_bib, time, bibs: [bib], detail })
      } else if note == :missed and not used.has(press) {
        why = why_unused(race, outcome.estimates[press].time)
        detail = "Bib {bib} was noted at press {number}, {why}."
        items.push(Item { reason: :unused_note, time, bibs: [bib], detail })
      }
    }

    if crossing.chip is none and note != :missed and not crowded.has(press) {
      detail = "Press {number} has no chip. It's an extra press, or a finisher who has no time."
      items.push(Item { reason: :unclaimed_press, time, detail })
    }
  }

  items
}

fn why_unused(race: Race, pressed: Int) -> Text {
  if pressed < 0 { return "before the gun" }
  if pressed < race.earliest_finish { return "before the earliest finish" }
  "but an earlier press gave its time"
}

fn without_clock(race: Race, outcome: Results) -> List<Item> {
  var items: List<Item> = [
    Item {
      reason: :no_clock,
      detail: "No one offset and drift fits the presses to the chip times, so no press was used.",
    },
  ]
  for at, press in race.presses {
    bib = press.bib else continue
    if outcome.chips.positions.has(bib) { continue }
    detail = "Bib {bib} has no chip time. It was noted at press {at + 1}, "
      + "at {show(press.time)} on the backup clock."
    items.push(Item { reason: :unused_note, bibs: [bib], detail })
  }

  items
}
