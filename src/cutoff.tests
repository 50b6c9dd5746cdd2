import ./review_item { Reason }

fn item_at(time: Int?, reason: Reason, bibs: [Text] = ["1"]) -> Item {
  Item { reason, time, bibs, detail: "" }
}

test "an item stays at exactly the cut-off, before the gun, with no time, or if it's settled" {
  reason = each(Reason.all)
  item = each(item_at(1000, reason), item_at(-5000, reason), item_at(none, reason), Item {
    ..item_at(1001, reason),
    settled: "Seen",
  })

  expect apply([item], 1000, Set()) == ([item], 0)
}

test "a late item is left out, unless it's for a prize, a swap or an unsure time" {
  item = item_at(1001, each(Reason.all))
  stays = [Reason.prize, :exchanged_chips, :unsure_clock].has(item.reason)
  expect apply([item], 1000, Set.of(["2"])) == if stays { ([item], 0) } else { ([], 1) }
}

test "a late item keeps its place in the list if any of its bibs is a winner's" {
  late = item_at(1001, each(Reason.all), ["1", "2", "3"])
  crowd = Item { ..item_at(1000, :crowd_mismatch, late.bibs), settled: each<Text?>(none, "Seen") }
  expect apply([late, crowd], 1000, Set.of([each("1", "2", "3")])) == ([late, crowd], 0)
}

test "a late prize or swap keeps its place in the list" {
  items = [item_at(1001, each(Reason.prize, :exchanged_chips)), item_at(1000, :crowd)]
  expect apply(items, 1000, Set()) == (items, 0)
}
