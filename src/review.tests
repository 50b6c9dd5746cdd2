import ./race { Press }
import ./results
import ./sample { race_with, tolerance }

// Shows each item's reason and bibs.
fn reviewed(race: Race) -> Text {
  list(race, results.work_out(race, tolerance))
    .map(item => item.reason.name + item.bibs.map(bib => " {bib}").join(""))
    .join(", ")
}

test "a repeated read, a missed press and a clear recovery need no review" {
  expect reviewed(race_with("a@900 a@960 x@1000", "@900 b@1100")) == ""
}

test "a press that supports nobody is listed" {
  expect reviewed(race_with("", "@900")) == "unclaimed_press"
  expect reviewed(race_with("", "q@900")) == "unknown_bib q, unclaimed_press"
  expect reviewed(race_with("", each("a@900 a@950", "a@-5"))) == "unused_note a"
}

test "an unknown chip keeps its press" {
  expect reviewed(race_with("q@900", "@900")) == "unknown_chip q"
}

test "a read that may be the real finish is listed once" {
  expect reviewed(race_with("a@900 a@961 a@962", "")) == "read_again a"
  expect reviewed(Race { ..race_with("a@5 a@6 b@5 b@900", ""), gun: 10_000 }) == "read_before_gun a"
}

test "both runners of an exchange are listed" {
  expect reviewed(race_with("a@900 x@1500", "x@900 a@1500"))
    == "exchanged_chips x, exchanged_chips a"
}

test "without a clock, the missed runners who were noted are listed" {
  presses: List<Press> = [Press { time: 5000, bib: "a" }, Press { time: 6000, bib: "b" }]
  expect reviewed(Race { ..race_with("a@900", ""), presses }) == "no_clock, unused_note b"
}
