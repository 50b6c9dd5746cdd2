// Gathers all that an official should look at before the results are final.
import ./chip_doubts
import ./clock_doubts { is_between_close_pairs }
import ./crowds
import ./loose_ends
import ./prizes { Prizes, Standings, are_standings_of, are_wins_of, could_affect_prize, wins_prize }
import ./race { Race }
import ./race_time { show }
import ./results { Finish, Results }
import ./review_item { Item, has_item }

// These reasons are named here as well as in the table, so that a slip in either one is caught.
spec fn is_doubted(items: [Item], bib: Text) -> Bool {
  any item in items {
    item.bibs.has(bib)
      and item.reason is :no_press | :exchanged_chips | :possible_exchange | :bib_conflict
        | :read_again
  }
}

spec fn lists_prizes(
  items: [Item],
  race: Race,
  finishes: [Finish],
  places: Prizes,
  doubted: Set<Text>,
  tolerance: Int,
) -> Bool {
  every at, finish in finishes {
    if finish.source == :backup
        and could_affect_prize(race, finishes[..at], finish, places, doubted, 2 * tolerance) {
      has_item(items, :prize, finish.bib)
    }
  }
}

spec fn lists_unseen_winners(
  items: [Item],
  race: Race,
  finishes: [Finish],
  places: Prizes,
) -> Bool {
  every at, finish in finishes {
    if finish.source is :chip | :swapped_chip | :official
        and finish.press is none
        and wins_prize(race, finishes[..at], finish, places) {
      has_item(items, :no_press, finish.bib)
    }
  }
}

pub fn list(race: Race, outcome: Results, standings: Standings, tolerance: Int) -> List<Item> {
  proved require are_standings_of(standings, race, outcome.finishes)
  spec places = standings.prizes
  spec eligible = outcome.finishes.filter(finish => not race.disqualified.has(finish.bib))

  // This holds whichever of the chip times that the list doubts are later thrown out.
  claim every thrown_out: Set<Text> {
    if every bib in thrown_out { is_doubted(result, bib) } {
      lists_prizes(result, race, eligible, places, thrown_out, tolerance)
    }
  }

  claim every at, finish in eligible {
    if finish.source == :backup and wins_prize(race, eligible[..at], finish, places) {
      has_item(result, :prize, finish.bib)
    }
  }

  claim every finish in outcome.finishes {
    if finish.source == :exchanged_chip { has_item(result, :exchanged_chips, finish.bib) }
  }

  // If there's a clock, nobody wins unseen and unquestioned.
  claim every at, finish in eligible {
    if outcome.clock is not none and wins_prize(race, eligible[..at], finish, places) {
      finish.press is not none or any item in result { item.bibs.has(finish.bib) }
    }
  }

  claim if outcome.clock is not none { lists_unseen_winners(result, race, eligible, places) }

  // A recovered time is only trusted if a chip confirms the clock close by, on each side of it.
  claim every finish in outcome.finishes {
    if finish.source == :backup and not is_between_close_pairs(outcome, finish.press) {
      has_item(result, :unsure_clock, finish.bib)
    }
  }

  crowded = crowds.presses_in(outcome.crossings, tolerance)
  var items = loose_ends.of_reads(race, outcome) + loose_ends.of_presses(race, outcome, crowded)
  items += chip_doubts.list(race, outcome, tolerance) + clock_doubts.list(outcome, tolerance)
  items += crowds.list(race, outcome, tolerance)
  items += exchange_items(outcome)
  if outcome.clock is not none { items += no_press_items(race, standings) }

  // Prizes come last, since a chip time that any other item doubts can't safely fill a place.
  doubted = Set.of(items.filter(item => item.reason.doubts_chip).flat_map(item => item.bibs))
  items += prize_items(race, standings.contenders, standings.prizes, doubted, tolerance)
  proof lists_prizes_with_fewer_doubts(
    items, race, standings.contenders, places, doubted, tolerance,
  )
  items.sorted_by(item => (Int(item.reason), item.time else 0))
}

// The prizes were listed as if every doubted chip time will be thrown out, so they're also listed
// if only some are.
proof fn lists_prizes_with_fewer_doubts(
  items: [Item],
  race: Race,
  finishes: [Finish],
  places: Prizes,
  doubted: Set<Text>,
  tolerance: Int,
) {
  require lists_prizes(items, race, finishes, places, doubted, tolerance)
  require every bib: Text {
    if is_doubted(items, bib) { doubted.has(bib) }
  }

  claim every thrown_out: Set<Text> {
    if every bib in thrown_out { is_doubted(items, bib) } {
      lists_prizes(items, race, finishes, places, thrown_out, tolerance)
    }
  } by {
    spec margin = 2 * tolerance
    prove every at, finish in finishes {
      if finish.source == :backup
          and could_affect_prize(race, finishes[..at], finish, places, thrown_out, margin) {
        has_item(items, :prize, finish.bib)
      }
    } by {
      prizes.more_doubt_frees_more_places(
        race,
        finishes[..at],
        finish,
        places,
        thrown_out,
        doubted,
        margin,
      )
    }
  }
}

fn prize_items(
  race: Race,
  finishes: [Finish],
  places: Prizes,
  doubted: Set<Text>,
  tolerance: Int,
) -> List<Item> {
  claim every item in result { item.reason == :prize }
  claim lists_prizes(result, race, finishes, places, doubted, tolerance)

  claim every at, finish in finishes {
    if finish.source == :backup and wins_prize(race, finishes[..at], finish, places) {
      has_item(result, :prize, finish.bib)
    }
  }

  if not finishes.any(finish => finish.source == :backup) { return [] }

  // One tolerance is for the press, and the other for the clock and the hold between neighbors.
  margin = 2 * tolerance
  stakes = prizes.at_stake(race, finishes, places, doubted, margin)
  var items = List<Item>()
  for at, finish in finishes {
    if finish.source != :backup or stakes[at].is_empty() { continue }
    names = stakes[at].map(group => group.describe()).join(" and ")
    detail = "This time was recovered from a press, and could affect a prize {names}."
    items.push(Item { reason: :prize, time: finish.time, bibs: [finish.bib], detail })
  }

  items
}

fn no_press_items(race: Race, standings: Standings) -> List<Item> {
  proved require are_wins_of(standings.wins, race, standings.contenders, standings.prizes)
  claim lists_unseen_winners(result, race, standings.contenders, standings.prizes)

  Standings { contenders, wins, .. } = standings
  var items = List<Item>()
  for at, finish in contenders {
    if not finish.source.is_own_time or finish.press is not none or wins[at].is_empty() { continue }

    names = wins[at].map(group => group.describe()).join(" and ")
    kind = if finish.source == :official { "official" } else { "chip" }
    detail = "No press supports this {kind} time, which wins a prize {names}."
    items.push(Item { reason: :no_press, time: finish.time, bibs: [finish.bib], detail })
  }

  items
}

fn exchange_items(outcome: Results) -> List<Item> {
  claim every finish in outcome.finishes {
    if finish.source == :exchanged_chip { has_item(result, :exchanged_chips, finish.bib) }
  }

  outcome.finishes
    .filter(finish => finish.source == :exchanged_chip)
    .map(finish => exchange_item(outcome, finish))
}

fn exchange_item(outcome: Results, finish: Finish) -> Item {
  claim result.reason == :exchanged_chips and result.bibs.has(finish.bib)

  issued = outcome.chips.positions.get(finish.bib) else panic("an exchanged chip was read")
  other = outcome.chips.list[outcome.exchanged.partner(issued)].bib
  detail = "Bibs {finish.bib} and {other} were each noted at the other's chip time, so "
    + "{finish.bib} was given this time in place of {show(outcome.chips.list[issued].time)}."
  Item { reason: :exchanged_chips, time: finish.time, bibs: [finish.bib], detail }
}
