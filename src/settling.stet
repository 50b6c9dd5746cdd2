// Ticks off the review items that the officials have settled.
import ./decisions { Settlement }
import ./review_item { Item, Reason }

// Estimates shift between runs, so a row's time may be this many milliseconds from its item's.
const leeway = 250

// The limit is given here as well as in `leeway`, so that a slip in either one is caught.
spec fn names(row: Settlement, item: Item) -> Bool {
  row.reason == item.reason and row.bibs == item.listed_bibs() and match (row.time, item.time) {
    (some(given), some(listed)) => (given - listed).abs() <= 250
    (none, none) => true
    else => false
  }
}

// The item is open if no row names it, and otherwise has the note of the first that does.
spec fn is_settled_by(rows: [Settlement], item: Item) -> Bool {
  note = item.settled else return every row in rows { not names(row, item) }
  any first in 0..rows.size {
    names(rows[first], item)
      and rows[first].note == note
      and every i in 0..first { not names(rows[i], item) }
  }
}

// Gives each item the note of the first row that names it, and then lists the rows that name none.
pub fn settle(items: [Item], rows: [Settlement]) -> List<Item> {
  // No item is lost, moved or changed, and each stays open until a row names that very item.
  claim result.size >= items.size
  claim every at, item in items {
    result[at] == Item { ..item, settled: result[at].settled } and is_settled_by(rows, result[at])
  }

  // No row is silently dropped.
  claim every row in rows {
    (any item in items { names(row, item) }) or result.has(unused_item(row.line))
  }

  index = index_of(rows)
  var list = List<Item>(), used = Set<Size>()
  for done, item in items {
    invariant list.size == done
    invariant every at in 0..done {
      list[at] == Item { ..items[at], settled: list[at].settled } and is_settled_by(rows, list[at])
    }

    invariant every at in used {
      at < rows.size and any named in items { names(rows[at], named) }
    }

    found = rows_naming(item, rows, index)
    used.extend(found)
    list.push(Item { ..item, settled: found.min().map(first => copy rows[first].note) })
  }

  for at, row in rows {
    if not used.has(at) { list.push(unused_item(row.line)) }
  }

  list
}

fn unused_item(line: Int) -> Item {
  Item { reason: :unused_decision, detail: "The decision on line {line} matches no item." }
}

// Thousands of items may share a reason and have no bibs, so rows are filed by rough time as well.
type Key { reason: Reason, bibs: Text, slot: Int? }

fn slot_of(time: Int) -> Int { time.floor_div(2 * leeway) }

// Each row is under its own reason and bibs, in every slot that's within its reach.
spec fn is_index_of(index: Map<Key, List<Size>>, rows: [Settlement]) -> Bool {
  (every key, filed in index {
    every at in filed { at < rows.size and is_in_reach(rows[at], key) }
  })
    and every at, row in rows {
      every key: Key {
        if is_in_reach(row, key) { index.get(key) is some(filed) and filed.has(at) }
      }
    }
}

spec fn is_in_reach(row: Settlement, key: Key) -> Bool {
  key.reason == row.reason and key.bibs == row.bibs and match (row.time, key.slot) {
    (some(time), some(slot)) => 500 * slot - 250 <= time < 500 * slot + 750
    (none, none) => true
    else => false
  }
}

// Files each row's position under the key of every item that it may name.
fn index_of(rows: [Settlement]) -> Map<Key, List<Size>> {
  claim is_index_of(result, rows)

  var index = Map<Key, List<Size>>()
  for at, row in rows {
    invariant is_index_of(index, rows[..at])

    for shift in [-leeway, leeway] {
      key = Key {
        reason: row.reason,
        bibs: row.bibs,
        slot: row.time.map(it => slot_of(it + shift)),
      }

      index.get_or_insert(key, []).push(at)
    }
  }

  index
}

fn rows_naming(item: Item, rows: [Settlement], index: Map<Key, List<Size>>) -> List<Size> {
  proved require is_index_of(index, rows)
  claim every at in result { at < rows.size and names(rows[at], item) }
  claim every at, row in rows {
    if names(row, item) { result.has(at) }
  }

  key = Key { reason: item.reason, bibs: item.listed_bibs(), slot: item.time.map(slot_of) }
  filed = index.get(key) else return []
  time = item.time else return filed
  filed.filter(at => rows[at].time is some(given) and (given - time).abs() <= leeway)
}
