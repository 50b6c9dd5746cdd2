// Cuts the review list off at a time.
import ./review_item { Item }

spec fn is_in_time(item: Item, until: Int) -> Bool {
  time = item.time else return true
  time <= until
}

spec fn stays(item: Item, until: Int, winners: Set<Text>) -> Bool {
  is_in_time(item, until)
    or item.settled is not none
    or item.reason is :prize | :exchanged_chips | :unsure_clock
    or any bib in item.bibs { winners.has(bib) }
}

// Returns the items that stay, and how many are left out if there's a cut-off.
pub fn apply(take items: List<Item>, cut_off: Int?, winners: Set<Text>) -> (List<Item>, Size?) {
  // The items that stay keep their order and their text, and all the others are counted.
  claim if cut_off is some(time) {
    result.0 == (old items).filter(item => stays(item, time, winners))
      and result.1 is some(left_out)
      and result.0.size + left_out == (old items).size
  } else {
    result.0 == old items and result.1 is none
  }

  // No prize or swap escapes review, and no decision is lost.
  claim every item in old items {
    if item.reason is :prize | :exchanged_chips or item.settled is not none { result.0.has(item) }
  }

  // No unsure time is hidden, and nothing that's said of a winner.
  claim every item in old items {
    if item.reason == :unsure_clock { result.0.has(item) }
  }

  claim every item in old items {
    every bib in winners {
      if item.bibs.has(bib) { result.0.has(item) }
    }
  }

  until = cut_off else return (items, none)
  kept = items.filter(item => {
    not is_late(item, until) or item.settled is not none or is_needed(item, winners)
  })

  (kept, items.size - kept.size)
}

fn is_late(item: Item, until: Int) -> Bool { item.time is some(time) and time > until }

// A category can be won at any hour, and an unsure time may be far enough out to have cost a prize.
fn is_needed(item: Item, winners: Set<Text>) -> Bool {
  item.reason is :prize | :exchanged_chips | :unsure_clock or item.bibs.any(bib => winners.has(bib))
}
