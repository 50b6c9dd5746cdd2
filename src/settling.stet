// Ticks off the review items that the officials have settled.
import ./decisions { Settlement }
import ./review_item { Item, Reason }

// Estimates shift between runs, so a row's time may be this many milliseconds from its item's.
const leeway = 250

// Gives each item the note of the first row that names it, and then lists the rows that name none.
pub fn settle(take items: List<Item>, rows: [Settlement]) -> List<Item> {
  index = index_of(rows)
  var used = Set<Size>()
  for edit item in items {
    found = rows_naming(item, rows, index)
    used.extend(found)
    item.settled = found.min().map(first => copy rows[first].note)
  }

  for at, row in rows {
    if not used.has(at) { items.push(unused_item(row.line)) }
  }

  items
}

fn unused_item(line: Int) -> Item {
  Item { reason: :unused_decision, detail: "The decision on line {line} matches no item." }
}

// Thousands of items may share a reason and have no bibs, so rows are filed by rough time as well.
type Key { reason: Reason, bibs: Text, slot: Int? }

fn slot_of(time: Int) -> Int { time.floor_div(2 * leeway) }

// Files each row's position under the key of every item that it may name.
fn index_of(rows: [Settlement]) -> Map<Key, List<Size>> {
  var index = Map<Key, List<Size>>()
  for at, row in rows {
    for shift in [-leeway, leeway] {
      key = Key {
        reason: row.reason,
        bibs: row.bibs,
        slot: row.time.map(it => slot_of(it + shift)),
      }

      index.get_or_insert(key, []).push(at)
    }
  }

  index
}

fn rows_naming(item: Item, rows: [Settlement], index: Map<Key, List<Size>>) -> List<Size> {
  key = Key { reason: item.reason, bibs: item.listed_bibs(), slot: item.time.map(slot_of) }
  filed = index.get(key) else return []
  time = item.time else return filed
  filed.filter(at => rows[at].time is some(given) and (given - time).abs() <= leeway)
}
