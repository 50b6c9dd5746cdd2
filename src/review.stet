// Gathers all that an official should look at before the results are final.
import ./doubts
import ./loose_ends
import ./race { Race }
import ./race_time { show }
import ./results { Finish, Results }
import ./review_item { Item }

pub fn list(race: Race, outcome: Results, tolerance: Int) -> List<Item> {
  var items = loose_ends.of_reads(race, outcome) + loose_ends.of_presses(race, outcome)
  items += doubts.about_chips(race, outcome, tolerance) + doubts.about_clock(outcome)
  for finish in outcome.finishes {
    if finish.source == :exchanged_chip { items.push(exchange_item(outcome, finish)) }
  }

  items.sorted_by(item => (Int(item.reason), item.time else 0))
}

fn exchange_item(outcome: Results, finish: Finish) -> Item {
  issued = outcome.chips.positions.get(finish.bib) else panic("an exchanged chip was read")
  other = outcome.chips.list[outcome.exchanged.partner(issued)].bib
  detail = "Bibs {finish.bib} and {other} were each noted at the other's chip time, so "
    + "{finish.bib} was given this time in place of {show(outcome.chips.list[issued].time)}."
  Item { reason: :exchanged_chips, time: finish.time, bibs: [finish.bib], detail }
}
