// Few reasons, bibs and times, so that rows often name an item or just miss it.
type Kind = prize | crowd
type Bib = a | b
type Tick = Int where -4 <= it <= 4
type Cells { kind: Kind, bibs: (Bib?, Bib?), tick: Tick?, is_late: Bool }

fn Cells.item(self) -> Item {
  Item {
    reason: if @kind == :prize { :prize } else { :crowd },
    time: @tick.map(tick => 125 * tick + if @is_late { 1 } else { 0 }),
    bibs: [@bibs.0, @bibs.1].filter_map(bib => bib.map(it => copy it.name)),
    detail: "",
  }
}

fn row_for(item: Item, line: Int) -> Settlement {
  Settlement {
    reason: item.reason,
    bibs: item.bibs.join(" "),
    time: item.time,
    note: "{line}",
    line,
  }
}

fn is_match(row: Settlement, item: Item) -> Bool {
  is_near = match (row.time, item.time) {
    (some(given), some(listed)) => listed - 250 <= given <= listed + 250
    (none, none) => true
    else => false
  }

  is_near and row.reason == item.reason and item.bibs == row.bibs.words().map(bib => copy bib)
}

test "settling agrees with trying every row on every item" (
  listed: List<Cells>,
  given: List<Cells>,
) {
  items = listed.map(cells => cells.item())
  rows = List.filled_by(given.size, at => row_for(given[at].item(), at + 2))
  expect settle(items, rows)
    == items.map(item => Item {
      ..item,
      settled: rows.first_where(row => is_match(row, item))?.note,
    })
      + rows
        .filter(row => not items.any(item => is_match(row, item)))
        .map(row => unused_item(row.line))
}

test "a row reaches 0.25 s either way, wherever the item is" {
  (shift, expected) = each((-251, false), (-250, true), (0, true), (250, true), (251, false))
  for time in -600..=600 {
    item = Item { reason: :unclaimed_press, time, detail: "" }
    row = row_for(Item { ..item, time: time + shift }, 2)
    expect (settle([item], [row])[0].settled is not none) == expected
  }
}

test "a row has to have the item's reason, its bibs in order, and a time just if it has one" {
  item = Item { reason: :possible_exchange, time: 0, bibs: ["5", "3"], detail: "" }
  other = each(
    Item { ..item, reason: :crowd },
    Item { ..item, time: none },
    Item { ..item, bibs: [] },
    Item { ..item, bibs: ["5"] },
    Item { ..item, bibs: ["3", "5"] },
  )
  expect settle([item], [row_for(other, 2)]) == [item, unused_item(2)]
  expect settle([other], [row_for(item, 2)]) == [other, unused_item(2)]
}

test "one row settles every item that it names, and a later row for them isn't unused" {
  items = [0, 100].map(time => Item { reason: :unclaimed_press, time, detail: "" })
  expect settle(items, [row_for(items[1], 2), row_for(items[0], 3)])
    == items.map(item => Item { ..item, settled: "2" })
}
