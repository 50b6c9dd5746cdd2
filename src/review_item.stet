// One row of the review list.

// The most urgent reasons come first, and the list is in this order.
pub type Reason =
  | no_clock
  | exchanged_chips
  | possible_exchange
  | bib_conflict
  | unsure_clock
  | unused_note
  | unknown_chip
  | unknown_bib
  | read_again
  | read_before_gun
  | unclaimed_press

pub data Item {
  reason: Reason,
  time: Int? = none,      // from the gun
  bibs: List<Text> = [],  // those whose results may change
  detail: Text,
}
