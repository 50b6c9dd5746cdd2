// Gathers all that an official should look at before the results are final.
import ./loose_ends
import ./race { Race }
import ./results { Results }
import ./review_item { Item }

pub fn list(race: Race, outcome: Results) -> List<Item> {
  items = loose_ends.of_reads(race, outcome) + loose_ends.of_presses(race, outcome)
  items.sorted_by(item => (Int(item.reason), item.time else 0))
}
