import ./race { Press, Runner }
import ./results
import ./sample { race_with, tolerance }

// Shows each item's reason and bibs.
fn reviewed(race: Race, overall: Size = 0, per_category: Size = 0) -> Text {
  list(race, results.work_out(race, tolerance), Prizes { overall, per_category }, tolerance)
    .map(item => item.reason.name + item.bibs.map(bib => " {bib}").join(""))
    .join(", ")
}

test "a repeated read, a missed press and a clear recovery need no review" {
  expect reviewed(race_with("a@900 a@960 x@1000", "@900 b@1100")) == ""
}

test "a press that supports nobody is listed" {
  expect reviewed(race_with("", "@900")) == "unclaimed_press"
  expect reviewed(race_with("", "q@900")) == "unknown_bib q, unclaimed_press"
  expect reviewed(race_with("", each("a@900 a@950", "a@-5"))) == "unused_note a"
}

test "an unknown chip keeps its press" {
  expect reviewed(race_with("q@900", "@900")) == "unknown_chip q"
}

test "a read that may be the real finish is listed once" {
  expect reviewed(race_with("a@900 a@961 a@962", "")) == "read_again a"
  expect reviewed(Race { ..race_with("a@5 a@6 b@5 b@900", ""), gun: 10_000 }) == "read_before_gun a"
}

test "both runners of an exchange are listed" {
  expect reviewed(race_with("a@900 x@1500", "x@900 a@1500"))
    == "exchanged_chips x, exchanged_chips a"
}

test "a bib that's noted at another's chip is a possible exchange" {
  expect reviewed(race_with("a@900 x@1500", "x@900 @1500")) == "possible_exchange x a"
}

test "so is a missed runner beside a chip that has no press" {
  expect reviewed(race_with("a@900", "b@900")) == "possible_exchange b a"
  expect reviewed(race_with("a@900", "@900 b@900.5")) == ""
}

test "a bib that contradicts its chip, with nobody to exchange with, is a conflict" {
  expect reviewed(race_with("a@900", "a@950")) == "bib_conflict a, unclaimed_press"
  expect reviewed(race_with("a@900 x@1500", "x@900 x@1500")) == "bib_conflict x"
}

test "a runner isn't suspected of wearing their own chip" {
  // The press for a is too far from a's chip, but is held back to within the tolerance of it.
  expect reviewed(race_with("a@900 b@901.4", "a@901.7 b@901.8"))
    == "bib_conflict a, crowd_mismatch a b"
}

test "a time that's recovered after the timer jumped is listed" {
  race = race_with("a@2500 x@2600", "@2520 b@2570 @2620")
  expect reviewed(race) == "unsure_clock b, unclaimed_press, unclaimed_press"
}

test "so is one where the presses pair up, but the noted bibs don't" {
  race = race_with("a@2600 x@2620", "b@2570 a@2620")
  expect reviewed(race) == "possible_exchange a x, unsure_clock b"
}

test "so is one where a clock that's a tolerance away fits the presses as well" {
  // The presses on one side of b are each near a chip, but all early or all late.
  (reads, presses, expected) = each(
    ("a@2600 x@2620", "b@2570 @2600.3 @2620.3", ""),
    ("a@2600 x@2620", "b@2570 @2601.4 @2621.4", "unsure_clock b"),
    ("a@2600 x@2620", "b@2570 @2598.6 @2618.6", "unsure_clock b"),
    ("a@20 x@40", "@21.4 @41.4 b@70", "unsure_clock b"),
  )
  expect reviewed(race_with(reads, presses)) == expected
}

test "so is one that a neighbor's chip moves by over a third of the tolerance" {
  expect reviewed(race_with("a@900.5", "@900 b@900")) == ""
  expect reviewed(race_with("a@900.6", "@900 b@900")) == "unsure_clock b"
  expect reviewed(race_with("a@899.4", "b@900 @900")) == "unsure_clock b"
}

test "so is one that's far beyond the last chip time" {
  expect reviewed(race_with("", "a@4500")) == ""
  expect reviewed(race_with("", "a@4700")) == "unsure_clock a"
}

test "a recovered time in a winning place is listed, and one below them isn't" {
  fifth = race_with("", "a@900")
  expect reviewed(fifth, overall: 5) == "prize a" and reviewed(fifth, overall: 4) == ""
  expect reviewed(fifth, per_category: 5) == "prize a" and reviewed(fifth, per_category: 4) == ""
}

test "a chip time in a winning place isn't listed" {
  expect reviewed(race_with("x@900", "x@900"), overall: 100, per_category: 100) == ""
}

test "each of a runner's categories counts, and only its own runners fill its places" {
  var race = race_with("x@800", "y@900")
  expect reviewed(race, per_category: 1) == ""
  race.runners["y"] = Runner { name: "y", categories: ["F", "F60"] }
  expect reviewed(race, per_category: 1) == "prize y"
}

test "a recovered time that's close behind the last winner is listed" {
  expect reviewed(race_with("x@900", "x@900 y@903"), per_category: 1) == "prize y"
  expect reviewed(race_with("x@900", "x@900 y@903.001"), per_category: 1) == ""
}

test "a place isn't safely taken by a recovered time, or by a chip that's in doubt" {
  expect reviewed(race_with("", "x@900 y@1000"), per_category: 1) == "prize x, prize y"
  expect reviewed(race_with("x@900 a@1500", "a@900 y@1000 @1500"), per_category: 1)
    == "prize y, possible_exchange a x"
}

test "every doubt about a chip keeps it from filling a winning place" {
  (reads, presses, expected) = each(
    ("x@900 x@1100", "x@900", "prize y, read_again x"),
    ("x@900", "x@1100", "prize y, bib_conflict x, unclaimed_press"),
    ("x@900 a@1100", "@900 x@1100", "prize y, possible_exchange x a"),
    ("a@900 x@1100", "x@900 a@1100", "prize y, exchanged_chips x, exchanged_chips a"),
  )
  expect reviewed(race_with(reads, "{presses} y@1000"), per_category: 1) == expected
}

test "a crowd casts no doubt on a chip" {
  (presses, expected) = each(("@900 @900.5 @901", "crowd x a b"), ("", "crowd_mismatch x a b"))
  expect reviewed(race_with("x@900 a@900.5 b@901", "{presses} y@1000"), per_category: 1) == expected
}

test "three finishers within the tolerance are a crowd" {
  expect reviewed(race_with("a@900 b@901 x@901.5", "@900 @901 @901.5")) == "crowd a b x"
  expect reviewed(race_with("a@900 b@901 x@901.6", "@900 @901 @901.6")) == ""
  expect reviewed(race_with("a@900 b@900", "@900 @900")) == ""
}

test "a crowd with a missed press, a recovered time or an extra press is a mismatch" {
  expect reviewed(race_with("a@900 b@900.5 x@901", "@900 @901")) == "crowd_mismatch a b x"
  expect reviewed(race_with("a@900 x@901", "@900 b@900.5 @901")) == "crowd_mismatch a b x"
  expect reviewed(race_with("a@900 x@901", "@900 @900.5 @901")) == "crowd_mismatch a x"
}

test "crowds that overlap are one" {
  expect reviewed(race_with("a@900 b@901 x@901.2 y@902.4 z@904", "")) == "crowd_mismatch a b x y"
}

test "a long crowd is listed in even pieces, with nobody left out" {
  race = race_with(List.filled_by(45, n => "q{n}@{900 + n / 3}").join(" "), "")
  pieces = crowds.list(race, results.work_out(race, tolerance), tolerance)
  expect pieces.map(item => item.bibs.size) == [15, 15, 15]
}

test "without a clock, the missed runners who were noted are listed" {
  presses: List<Press> = [Press { time: 5000, bib: "a" }, Press { time: 6000, bib: "b" }]
  expect reviewed(Race { ..race_with("a@900", ""), presses }) == "no_clock, unused_note b"
}
