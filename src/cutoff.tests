import ./review_item { Reason }

fn item_at(time: Int?, reason: Reason, bibs: [Text] = ["1"]) -> Item {
  Item { reason, time, bibs, detail: "" }
}

test "an item stays at exactly that time, before the gun, with no time, or if it's settled" {
  reason = each(Reason.all)
  item = each(item_at(1000, reason), item_at(-5000, reason), item_at(none, reason), Item {
    ..item_at(1001, reason),
    settled: "Seen",
  })

  expect apply([item], 1000, Set()) == ([item], 0)
}

test "a later one is left out, unless it's for a prize, a swap or an unseen winner" {
  item = item_at(1001, each(Reason.all))
  stays = [Reason.prize, :exchanged_chips, :no_press].has(item.reason)
  expect apply([item], 1000, Set()) == if stays { ([item], 0) } else { ([], 1) }
}

test "a late no_press is only left out if an item that isn't late lists its runner" {
  unseen = item_at(1001, :no_press)
  settled = each<Text?>(none, "Seen")
  crowd = Item { ..item_at(1000, :crowd_mismatch, ["2", "1", "3"]), settled }
  expect apply([unseen, crowd], 1000, Set()) == ([crowd], 1)

  other_crowd = Item { ..crowd, bibs: ["2", "3", "4"] }
  expect apply([unseen, other_crowd], 1000, Set()) == ([unseen, other_crowd], 0)
  expect apply([unseen, crowd], 999, Set()).0.has(unseen)
}

test "a late prize or swap stays, whatever else lists its runner" {
  items = [item_at(1001, each(Reason.prize, :exchanged_chips)), item_at(1000, :crowd)]
  expect apply(items, 1000, Set()) == (items, 0)
}
