import ./sample { race_with, tolerance, with_official }

// Shows the finishers other than the steady ones, to a tenth of a second, with their press numbers.
fn finishers(race: Race) -> Text {
  work_out(race, tolerance).finishes
    .filter(finish => not finish.bib[0].is_digit())
    .map(finish => {
      press = finish.press.map(at => " #{at + 1}") else ""
      "{finish.bib}@{(F64(finish.time) / 1000.0).to_fixed(1)} {finish.source.name}{press}"
    })
    .join(", ")
}

test "a noted bib recovers a time that the mat missed" {
  expect finishers(race_with("", "a@900")) == "a@900.0 backup #5"
}

test "a press with no bib recovers nobody, and nor does an unknown bib" {
  expect finishers(race_with("", "@900 q@950")) == ""
}

test "a chip time stands, wherever its bib was noted" {
  expect finishers(race_with("a@900", "a@900.7")) == "a@900.0 chip #5"
  expect finishers(race_with("a@900", "a@950")) == "a@900.0 chip"
}

test "a press that recovers one runner doesn't support the one beside them" {
  expect finishers(race_with("a@900.2", "b@900")) == "b@900.0 backup #5, a@900.2 chip"
}

test "a runner who is noted twice finishes once" {
  expect finishers(race_with("", "a@900 a@950")) == "a@900.0 backup #5"
}

test "nobody finishes before the gun" { expect finishers(race_with("", "a@-5")) == "" }

test "a read from before the gun doesn't stop a time from being recovered" {
  expect finishers(Race { ..race_with("a@5", "a@900"), gun: 10_000 }) == "a@890.0 backup #5"
}

test "a press gives a time from the earliest finish on" {
  (presses, expected) =
    each(("a@899.999", ""), ("a@900", "a@900.0 backup #5"), ("a@899 a@950", "a@950.0 backup #6"))
  expect finishers(Race { ..race_with("a@5", presses), earliest_finish: 900_000 }) == expected
}

test "two runners who were noted at each other's chip times get the times that they ran" {
  expect finishers(race_with("a@900 x@1500", "x@900.3 a@1499.8"))
    == "x@900.0 exchanged_chip #5, a@1500.0 exchanged_chip #6"
}

test "an exchange is found in a crowd" {
  expect finishers(race_with("b@899.6 a@900 y@900.4 x@1500", "@899.8 x@900.3 @900.6 a@1500"))
    == "b@899.6 chip #5, x@900.0 exchanged_chip #6, y@900.4 chip #7, a@1500.0 exchanged_chip #8"
}

test "chip times stand unless an exchange is certain" {
  race = each(
    race_with("a@900 x@1500", "x@900 @1500"),                    // Only one of them was noted.
    race_with("a@900 x@902", "x@900 a@902"),                     // They were close together.
    race_with("a@900 x@1500", "x@900 a@1500 a@1600"),            // One was also noted elsewhere.
    race_with("a@900 x@1500 y@1500.5", "x@900 y@900.5 a@1500"),  // Two others fit.
    race_with("q@900 x@1500", "x@900 q@1500"),                   // One isn't a runner.
  )
  expect work_out(race, tolerance).finishes.all(finish => finish.source == :chip)
}

test "without a clock, the chip times are still given" {
  race = Race { ..race_with("a@900", ""), presses: [race.Press { time: 5000, bib: "b" }] }
  expect finishers(race) == "a@900.0 chip"
}

test "a bib that's noted over and over doesn't outvote the others on the clock" {
  race = race_with(
    "y@900 a@902.8",
    "a@900 a@900 a@900 b@900 y@902.1 y@902.1 y@902.1 y@902.1 y@902.1 y@904.2 y@904.2 y@904.2 a@905.6",
  )
  expect finishers(race).contains("b@900.0 backup")
}

test "keeping a third runner who fits doesn't make an exchange certain" {
  race = Race { ..race_with("a@900 x@1500 y@1500.5", "x@900 y@900.5 a@1500"), kept: Set.of(["y"]) }
  expect work_out(race, tolerance).finishes.all(finish => finish.source == :chip)
}

test "an official time replaces a recovered one, and takes a press as a chip would" {
  (presses, expected) = each(
    ("a@900.7", "a@900.0 official #5"),
    ("@900.7", "a@900.0 official #5"),
    ("a@950", "a@900.0 official"),
    ("b@899.9", "b@899.9 backup #5, a@900.0 official"),
  )
  expect finishers(with_official(race_with("", presses), "a@900")) == expected
}

test "equal times go chips first, and then in the order of the rows" {
  expect finishers(with_official(race_with("y@900", ""), "x@900 a@900 z@899 b@900"))
    == "z@899.0 official, y@900.0 chip, x@900.0 official, a@900.0 official, b@900.0 official"
}

test "an official time is never swapped, and doesn't stop another swap" {
  expect finishers(with_official(race_with("x@1500", "x@900 a@1500"), "a@900"))
    == "a@900.0 official #5, x@1500.0 chip #6"
  expect finishers(with_official(race_with("a@900 x@1500", "x@900 y@900.5 a@1500"), "y@1500.5"))
    == "x@900.0 exchanged_chip #5, a@1500.0 exchanged_chip #7, y@1500.5 official"
}

test "official times don't find a clock, but stand without one" {
  race =
    with_official(Race { ..race_with("", "a@900 b@1000 x@1250"), reads: [] }, "a@900 b@1000 x@1250")
  expect work_out(race, tolerance).clock is none
  expect finishers(race) == "a@900.0 official, b@1000.0 official, x@1250.0 official"
}

test "official times don't move the clock" {
  race = race_with("", "a@900 @1000")
  expect work_out(with_official(race, "a@901 b@1001"), tolerance).clock
    == work_out(race, tolerance).clock
}
