// Cuts the review list off at a time.
import ./review_item { Item, has_item }

spec fn is_in_time(item: Item, until: Int) -> Bool {
  time = item.time else return true
  time <= until
}

spec fn stays(item: Item, items: [Item], until: Int) -> Bool {
  is_in_time(item, until)
    or item.settled is not none
    or item.reason is :prize | :exchanged_chips
    or item.reason == :no_press and any bib in item.bibs {
      not any other in items { is_in_time(other, until) and other.bibs.has(bib) }
    }
}

// Returns the items that stay, and how many are left out if there's a cut-off.
pub fn apply(take items: List<Item>, cut_off: Int?, winners: Set<Text>) -> (List<Item>, Size?) {
  // The items that stay keep their order and their text, and all the others are counted.
  claim if cut_off is some(time) {
    result.0 == (old items).filter(item => stays(item, old items, time))
      and result.1 is some(left_out)
      and result.0.size + left_out == (old items).size
  } else {
    result.0 == old items and result.1 is none
  }

  // No prize or swap escapes review, no unseen winner drops off the list, and no decision is lost.
  claim every item in old items {
    if item.reason is :prize | :exchanged_chips or item.settled is not none { result.0.has(item) }
  }

  claim every bib: Text {
    if has_item(old items, :no_press, bib) {
      any item in result.0 { item.bibs.has(bib) }
    }
  }

  // No unsure time is hidden, and nothing that's said of a winner.
  claim every item in old items {
    if item.reason == :unsure_clock { result.0.has(item) }
  }

  claim every item in old items {
    every bib in winners {
      if item.bibs.has(bib) { result.0.has(item) }
    }
  }

  until = cut_off else return (items, none)

  // Late items that are settled don't count here, since settling one mustn't remove another.
  listed = Set.of(items.filter(item => not is_late(item, until)).flat_map(item => item.bibs))
  prove every bib: Text {
    listed.has(bib) == any other in items { is_in_time(other, until) and other.bibs.has(bib) }
  }

  prove every item in items {
    stays(item, items, until)
      == (not is_late(item, until) or item.settled is not none or is_needed(item, listed))
  }

  kept = items.filter(item => {
    not is_late(item, until) or item.settled is not none or is_needed(item, listed)
  })

  (kept, items.size - kept.size)
}

fn is_late(item: Item, until: Int) -> Bool { item.time is some(time) and time > until }

// A recovered prize time and a swap always go to review, and a winner with no press always has some
// item. A category can be won at any hour.
fn is_needed(item: Item, listed: Set<Text>) -> Bool {
  match item.reason {
    :prize | :exchanged_chips => true
    :no_press => item.bibs.any(bib => not listed.has(bib))
    else => false
  }
}
