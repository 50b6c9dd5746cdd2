// One row of the review list.

// The most urgent reasons come first, and the list is in this order.
// `doubts_chip` says that the chip times of the item's bibs may turn out not to be theirs.
pub table Reason    | doubts_chip: Bool {
  no_clock          | false
  prize             | false
  no_press          | true
  exchanged_chips   | true
  possible_exchange | true
  bib_conflict      | true
  unsure_clock      | false
  unused_note       | false
  unknown_chip      | false
  unknown_bib       | false
  read_again        | true
  read_before_gun   | false
  read_too_early    | false
  crowd_mismatch    | false
  unclaimed_press   | false
  crowd             | false
  unused_decision   | false
}

pub data Item {
  reason: Reason,
  time: Int? = none,      // from the gun
  bibs: List<Text> = [],  // the runners whom it concerns
  detail: Text,
  settled: Text? = none,  // the note of the decision that settled it, unless it's still open
}

pub fn Item.listed_bibs(self) -> Text { @bibs.join(" ") }

pub spec fn has_item(items: [Item], reason: Reason, bib: Text) -> Bool {
  any item in items { item.reason == reason and item.bibs.has(bib) }
}
