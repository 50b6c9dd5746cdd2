// Cuts the review list off at a time.
import ./review_item { Item }

// Returns the items that stay, and how many are left out if there's a cut-off.
pub fn apply(take items: List<Item>, cut_off: Int?) -> (List<Item>, Size?) {
  until = cut_off else return (items, none)

  // Late items that are settled don't count here, since settling one mustn't remove another.
  listed = Set.of(items.filter(item => not is_late(item, until)).flat_map(item => item.bibs))
  kept = items.filter(item => {
    not is_late(item, until) or item.settled is not none or is_needed(item, listed)
  })

  (kept, items.size - kept.size)
}

fn is_late(item: Item, until: Int) -> Bool { item.time is some(time) and time > until }

// A recovered prize time and a swap always go to review, and a winner with no press always has some
// item. A category can be won at any hour.
fn is_needed(item: Item, listed: Set<Text>) -> Bool {
  match item.reason {
    :prize | :exchanged_chips => true
    :no_press => item.bibs.any(bib => not listed.has(bib))
    else => false
  }
}
