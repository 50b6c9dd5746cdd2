import ./race { Press, Runner }
import ./results
import ./review_item { Reason }
import ./sample { race_with, tolerance, with_official }

// The review list of a race, as the command works it out.
pub fn list_of(race: Race, outcome: Results, places: Prizes) -> List<Item> {
  list(race, outcome, Standings(race, outcome.finishes, places), tolerance)
}

// Shows each item's reason and bibs.
fn reviewed(race: Race, overall: Size = 0, per_category: Size = 0) -> Text {
  list_of(race, results.work_out(race, tolerance), Prizes { overall, per_category })
    .map(item => item.reason.name + item.bibs.map(bib => " {bib}").join(""))
    .join(", ")
}

// Shows the time and the detail of each item that has this reason.
fn details(race: Race, reason: Reason) -> List<Text> {
  list_of(race, results.work_out(race, tolerance), Prizes { overall: 3, per_category: 3 })
    .filter(item => item.reason == reason)
    .map(item => "{item.time.map(show) else "-"} {item.detail}")
}

test "a repeated read, a missed press and a clear recovery need no review" {
  expect reviewed(race_with("a@900 a@960 x@1000", "@900 b@1100")) == ""
}

test "a press that supports nobody is listed" {
  expect reviewed(race_with("", "@900")) == "unclaimed_press"
  expect reviewed(race_with("", "q@900")) == "unknown_bib q, unclaimed_press"
  expect reviewed(race_with("", each("a@900 a@950", "a@-5"))) == "unused_note a"
}

test "an unknown chip keeps its press" {
  expect reviewed(race_with("q@900", "@900")) == "unknown_chip q"
}

test "a read that may be the real finish is listed once" {
  expect reviewed(race_with("a@900 a@961 a@962", "")) == "read_again a"
  expect reviewed(Race { ..race_with("a@5 a@6 b@5 b@900", ""), gun: 10_000 }) == "read_before_gun a"
}

test "a press before the earliest finish is unused, even if a chip holds it back until then" {
  race = Race { ..race_with("a@50", "@49.6 b@49.8"), earliest_finish: 50_000 }
  expect reviewed(race) == "unused_note b"
  expect details(race, :unused_note)
    == ["0:00:50.000 Bib b was noted at press 2, before the earliest finish."]
}

test "a chip that's only read too early has no time, and its item names the option" {
  expect details(Race { ..race_with("a@5 a@49", ""), earliest_finish: 50_000 }, :read_too_early)
    == ["- Chip a was only read before the --earliest-finish of 0:00:50.000."]
}

test "both runners of an exchange are listed" {
  expect reviewed(race_with("a@900 x@1500", "x@900 a@1500"))
    == "exchanged_chips x, exchanged_chips a"
}

test "a bib that's noted at another's chip is a possible exchange" {
  expect reviewed(race_with("a@900 x@1500", "x@900 @1500")) == "possible_exchange x a"
}

test "a missed runner beside a chip that has no press is a possible exchange" {
  expect reviewed(race_with("a@900", "b@900")) == "possible_exchange b a"
  expect reviewed(race_with("a@900", "@900 b@900.5")) == ""
}

test "a missed runner may have worn a chip that's up to the tolerance away, on either side" {
  expect reviewed(race_with(each("a@898.5", "a@901.5"), "b@900")) == "possible_exchange b a"
  expect reviewed(race_with(each("a@898.499", "a@901.501"), "b@900")) == ""
}

test "a chip that's near a noted press is suspected, whichever chip that press is lined up with" {
  // x's chip is within the tolerance of the press for b, but not of a's chip, which draws it away.
  (reads, presses, expected) = each(
    ("x@899 a@901 b@1500", "b@900.2 @1500", "prize y, no_press x, possible_exchange b x a"),
    ("x@898.6 a@900.4", "@899.9 b@900", "prize y, no_press x, possible_exchange b x"),
  )
  expect reviewed(race_with(reads, "{presses} y@1000"), per_category: 1) == expected
}

test "two runners who are noted in the opposite order to their chips are both listed" {
  // Each press is 0.2 s from the other runner's chip, and just within the tolerance of their own.
  race = race_with("x@900 a@901.6", "a@900.2 x@901.4")
  expect reviewed(race) == "possible_exchange x a, unclaimed_press"
  expect details(race, :possible_exchange) == [
    "0:15:01.600 Bib x was noted at press 6, out of turn for its chip time of 0:15:00.000. "
      + "The runner may have worn chip a, which crossed here.",
  ]

  // Chips that are within the tolerance of each other are left to their crowd.
  expect reviewed(race_with("x@900 a@901.5", "a@900.2 x@901.3")) == "crowd_mismatch x a"
}

test "a bib that contradicts its chip, with nobody to exchange with, is a conflict" {
  expect reviewed(race_with("a@900", "a@950")) == "bib_conflict a, unclaimed_press"
  expect reviewed(race_with("a@900 x@1500", "x@900 x@1500")) == "bib_conflict x"
}

test "a runner isn't suspected of wearing their own chip" {
  // The press for a is too far from a's chip, but is held back to within the tolerance of it.
  expect reviewed(race_with("a@900 b@901.4", "a@901.7 b@901.8"))
    == "bib_conflict a, crowd_mismatch a b"
}

test "a time that's recovered after the timer jumped is listed" {
  race = race_with("a@2500 x@2600", "@2520 b@2570 @2620")
  expect reviewed(race) == "unsure_clock b, unclaimed_press, unclaimed_press"
}

test "a recovered time is unsure where the presses pair up, but the noted bibs don't" {
  race = race_with("a@2600 x@2620", "b@2570 a@2620")
  expect reviewed(race) == "possible_exchange a x, unsure_clock b"
}

test "a recovered time is unsure where a clock that's a tolerance away fits as well" {
  // The presses on one side of b are each near a chip, but all early or all late.
  (reads, presses, expected) = each(
    ("a@2600 x@2620", "b@2570 @2600.3 @2620.3", ""),
    ("a@2600 x@2620", "b@2570 @2601.4 @2621.4", "unsure_clock b"),
    ("a@2600 x@2620", "b@2570 @2598.6 @2618.6", "unsure_clock b"),
    ("a@20 x@40", "@21.4 @41.4 b@70", "unsure_clock b"),
  )
  expect reviewed(race_with(reads, presses)) == expected
}

test "a recovered time is unsure if a neighbor's chip moves it by over a third of the tolerance" {
  expect reviewed(race_with("a@900.5", "@900 b@900")) == ""
  expect reviewed(race_with("a@900.6", "@900 b@900")) == "unsure_clock b"
  expect reviewed(race_with("a@899.4", "b@900 @900")) == "unsure_clock b"
}

test "a recovered time is unsure before the first press that has a chip, or after the last" {
  // The steady finishers run from 100 s to 2,350 s.
  expect reviewed(race_with("", each("a@100.001", "a@2349.999"))) == ""
  expect reviewed(race_with("", each("a@5", "a@99.999", "a@2350.001", "a@4500", "a@4700")))
    == "unsure_clock a"
}

test "the first and last presses that have chips go by order, even if times are equal" {
  expect reviewed(race_with("x@50 y@2400", "x@50 a@50 b@2400 y@2400")) == ""
  expect reviewed(race_with("x@50 y@2400", "a@50 x@50 y@2400 b@2400"))
    == "unsure_clock a, unsure_clock b"
}

test "a chip confirms the clock only if it has a press, but needn't be a runner's" {
  expect reviewed(race_with("x@2500", "a@2400")) == "unsure_clock a"
  expect reviewed(race_with("q@2500", "a@2400 @2500")) == "unknown_chip q"
}

test "a recovered time is unsure beside a few presses with no chip, however well the rest fit" {
  // Twenty more finishers on each side outweigh those presses.
  times = List.filled_by(40, n => 500 + 7 * n + if n < 20 { 0 } else { 1000 })
  reads = times.map(time => "q{time}@{time}").join(" ")
  presses = times.map(time => "@{time}").join(" ")
  (strays, expected) = each(
    ("@870 @880 @890", 1),
    ("@910 @920 @930", 1),
    ("@880 @890 @910", 0),
    ("@890 @910 @920", 0),
    ("@880 @890 @910 @920", 1),
  )
  expect details(race_with(reads, "{presses} {strays} b@900"), :unsure_clock).size == expected
}

test "five presses with no chip make a time unsure, whoever was noted or has an official time" {
  (run, expected) = each(("a@900 b@910 x@920", 0), ("a@900 b@910 x@920 y@930", 1))
  (press, official) = each(("", ""), ("z", ""), ("a", ""), ("q", ""), ("", "z"), ("z", "z"))
  time = each(905, 935)
  race = race_with("", "{run} {press}@{time}")
  decided = if official.is_empty() { race } else { with_official(race, "{official}@{time}") }
  expect reviewed(decided).count("unsure_clock b") == expected
}

test "a chip breaks a run of presses with no chip only if it has a press" {
  presses = "a@900 b@910 x@920 y@930 z@940"
  expect details(race_with("q@915", presses), :unsure_clock).size == 5
  expect details(race_with("q@915", "{presses} @915"), :unsure_clock).size == 0
}

test "a recovered time in a winning place is listed, and one below them isn't" {
  fifth = race_with("", "a@900")
  expect reviewed(fifth, overall: 5) == "prize a" and reviewed(fifth, overall: 4) == ""
  expect reviewed(fifth, per_category: 5) == "prize a" and reviewed(fifth, per_category: 4) == ""
}

test "a chip time in a winning place isn't listed if it has a press, noted or not" {
  expect reviewed(race_with("x@900", each("x@900", "@900")), overall: 100, per_category: 100) == ""
}

test "a chip time with no press is listed in a winning place, and not below them" {
  fifth = race_with("a@900", "")
  expect reviewed(fifth, overall: 5) == "no_press a" and reviewed(fifth, overall: 4) == ""
  expect reviewed(fifth, per_category: 5) == "no_press a" and reviewed(fifth, per_category: 4) == ""
}

test "a winner with no press doesn't pass their place on to the next chip time" {
  expect reviewed(race_with("x@900 y@1000", ""), per_category: 1) == "no_press x"
}

test "without a clock, no winner is listed for having no press" {
  expect reviewed(Race { ..race_with("", ""), presses: [] }, overall: 3) == "no_clock"
}

test "each of a runner's categories counts, and only its own runners fill its places" {
  var race = race_with("x@800", "@800 y@900")
  expect reviewed(race, per_category: 1) == ""
  race.runners["y"] = Runner { name: "y", categories: ["F", "F60"] }
  expect reviewed(race, per_category: 1) == "prize y"
}

test "a recovered time that's close behind the last winner is listed" {
  expect reviewed(race_with("x@900", "x@900 y@903"), per_category: 1) == "prize y"
  expect reviewed(race_with("x@900", "x@900 y@903.001"), per_category: 1) == ""
}

test "a place isn't safely taken by a recovered time, or by a chip that's in doubt" {
  expect reviewed(race_with("", "x@900 y@1000"), per_category: 1) == "prize x, prize y"
  expect reviewed(race_with("x@900 a@1500", "a@900 y@1000 @1500"), per_category: 1)
    == "prize y, possible_exchange a x"
}

test "every doubt about a chip keeps it from filling a winning place" {
  (reads, presses, expected) = each(
    ("x@900", "", "prize y, no_press x"),
    ("x@900 x@1100", "x@900", "prize y, read_again x"),
    ("x@900", "@900 x@1100", "prize y, bib_conflict x, unclaimed_press"),
    ("x@900", "x@1100", "prize y, no_press x, bib_conflict x, unclaimed_press"),
    ("x@900 a@1100", "@900 x@1100", "prize y, possible_exchange x a"),
    ("a@900 x@1100", "x@900 a@1100", "prize y, exchanged_chips x, exchanged_chips a"),
  )
  expect reviewed(race_with(reads, "{presses} y@1000"), per_category: 1) == expected
}

test "a crowd casts no doubt on a chip, and doesn't excuse a winner with no press" {
  (presses, expected) = each(
    ("@900 @900.5 @901", "crowd x a b"),
    ("@900", "crowd_mismatch x a b"),
    ("", "prize y, no_press x, crowd_mismatch x a b"),
  )
  expect reviewed(race_with("x@900 a@900.5 b@901", "{presses} y@1000"), per_category: 1) == expected
}

test "three finishers within the tolerance are a crowd" {
  expect reviewed(race_with("a@900 b@901 x@901.5", "@900 @901 @901.5")) == "crowd a b x"
  expect reviewed(race_with("a@900 b@901 x@901.6", "@900 @901 @901.6")) == ""
  expect reviewed(race_with("a@900 b@900", "@900 @900")) == ""
}

test "a crowd with a missed press, a recovered time or an extra press is a mismatch" {
  expect reviewed(race_with("a@900 b@900.5 x@901", "@900 @901")) == "crowd_mismatch a b x"
  expect reviewed(race_with("a@900 x@901", "@900 b@900.5 @901")) == "crowd_mismatch a b x"
  expect reviewed(race_with("a@900 x@901", "@900 @900.5 @901")) == "crowd_mismatch a x"
}

test "crowds that overlap are one" {
  expect reviewed(race_with("a@900 b@901 x@901.2 y@902.4 z@904", "")) == "crowd_mismatch a b x y"
}

test "crowds with nobody in common are two" {
  expect reviewed(race_with("a@900 b@900 q@900 x@950 y@950 z@950", ""))
    == "unknown_chip q, crowd_mismatch a b q, crowd_mismatch x y z"
}

test "a crowd names the runner who was in it, and not the chip that they wore" {
  expect reviewed(race_with("b@899.6 a@900 y@900.4 x@1500", "@899.6 x@900 @900.4 a@1500"))
    == "exchanged_chips x, exchanged_chips a, crowd b x y"
}

test "a long crowd is listed in even pieces, with nobody left out" {
  (size, expected) = each((45, "15 15 15"), (20, "20"), (21, "11 10"))
  race = race_with(List.filled_by(size, n => "q{n}@{900 + n / 3}").join(" "), "")
  pieces = crowds.list(race, results.work_out(race, tolerance), tolerance)
  expect pieces.map(item => "{item.bibs.size}").join(" ") == expected
}

test "without a clock, the missed runners who were noted are listed" {
  presses: List<Press> = [Press { time: 5000, bib: "a" }, Press { time: 6000, bib: "b" }]
  expect reviewed(Race { ..race_with("a@900", ""), presses }) == "no_clock, unused_note b"
}

test "an item says which press, time or prize to look at" {
  expect details(race_with("", "a@50"), :prize) == [
    "0:00:50.000 This time was recovered from a press, and could affect a prize overall and in M.",
  ]
  expect details(race_with("a@50", ""), :no_press)
    == ["0:00:50.000 No press supports this chip time, which wins a prize overall and in M."]
  expect details(race_with("a@900", "a@950"), :bib_conflict)
    == ["0:15:50.000 Bib a was noted at press 5, but its chip time is 0:15:00.000."]
  expect details(race_with("a@900 a@961", ""), :read_again)
    == ["0:15:00.000 Chip a was read again at 0:16:01.000. Its first read was used."]
  expect details(race_with("", "a@-5 a@900 a@950"), :unused_note) == [
    "-0:00:05.000 Bib a was noted at press 1, before the gun.",
    "0:15:50.000 Bib a was noted at press 7, but an earlier press gave its time.",
  ]
  no_clock = Race { ..race_with("", ""), presses: [Press { time: 6000, bib: "b" }] }
  expect details(no_clock, :unused_note)
    == ["- Bib b has no chip time. It was noted at press 1, at 0:00:06.000 on the backup clock."]
}

fn disqualify(race: Race, bib: Text) -> Race { Race { ..race, disqualified: Set.of([bib]) } }

test "a disqualified runner holds no prize place, overall or in a category" {
  (presses, reads, expected) = each(("y@1000", "", "prize y"), ("", "y@1000", "no_press y"))
  race = race_with("x@900 {reads}", "x@900 {presses}")
  (overall, per_category) = each((5, 0), (0, 1))
  expect reviewed(race, overall, per_category) == ""
  expect reviewed(disqualify(race, "x"), overall, per_category) == expected
}

test "a disqualified runner gets no item about a prize, but keeps the others" {
  expect reviewed(disqualify(race_with("", "a@50"), "a"), overall: 3) == "unsure_clock a"
  expect reviewed(disqualify(race_with("a@50 a@150", ""), "a"), overall: 3) == "read_again a"
}

test "a swap that either runner is kept from is listed as a possible exchange" {
  race = Race { ..race_with("a@900 x@1500", "x@900 a@1500"), kept: Set.of([each("a", "x")]) }
  expect reviewed(race) == "possible_exchange x a, possible_exchange a x"
}

test "an official time fills a winning place, unless it has no press" {
  (presses, expected) = each(("x@900", ""), ("@900", ""), ("", "prize y, no_press x"))
  race = with_official(race_with("", "{presses} y@1000"), "x@900")
  expect reviewed(race, per_category: 1) == expected
}

test "an official time counts as a chip in a crowd" {
  race = with_official(race_with("a@900 x@901", "@900 @900.5 @901"), "b@900.5")
  expect reviewed(race) == "crowd a b x"
}

test "a runner with an official time isn't listed for early reads, or for a note with no clock" {
  race = Race {
    ..race_with("a@5", ""),
    earliest_finish: 50_000,
    presses: [Press { time: 5000, bib: "a" }],
  }

  expect reviewed(race) == "no_clock, unused_note a, read_too_early a"
  expect reviewed(with_official(race, "a@900")) == "no_clock"
}

test "a bib that contradicts an official time is a conflict, and never a possible exchange" {
  (reads, presses, expected) = each(
    ("x@1500", "@900 a@1500", "bib_conflict a"),
    ("x@1500", "x@900 @1500", "bib_conflict x"),
    ("x@1500", "x@900 a@1500", "bib_conflict x, bib_conflict a"),
    ("x@901.6", "x@900.4 a@901.4", "bib_conflict a, unclaimed_press"),
    ("x@898.4", "a@899.2 x@899.8", "bib_conflict x, unclaimed_press"),
    ("", "b@900", ""),
  )
  expect reviewed(with_official(race_with(reads, presses), "a@900")) == expected
}

test "a possible exchange leaves out an official time that's beside the chip" {
  expect reviewed(with_official(race_with("b@900.5 x@1500", "x@900.5 @1500"), "a@900"))
    == "possible_exchange x b"
}

test "an item says when a time is official" {
  race = with_official(race_with("", "a@950"), "a@50")
  expect details(race, :no_press)
    == ["0:00:50.000 No press supports this official time, which wins a prize overall and in M."]
  expect details(race, :bib_conflict)
    == ["0:15:50.000 Bib a was noted at press 5, but its official time is 0:00:50.000."]
}

test "an official time doesn't confirm the clock" {
  (presses, times) = each(
    ("b@2400 a@2500", "a@2500"),                    // It's the only pair after b.
    ("@870 @880 @890 b@900", "x@870 y@880 z@890"),  // The presses have no chips.
  )
  expect reviewed(with_official(race_with("", presses), times)) == "unsure_clock b"
}

test "an official time that moves or takes a chip's press doesn't confirm the clock" {
  race = race_with("x@2400.2", "@2400 b@2400.1 @2400.6")
  expect details(race, :unsure_clock).size == 1
  expect details(with_official(race, "a@2400"), :unsure_clock).size == 1

  race_after = race_with("x@2500.3", "b@2400 @2500")
  expect reviewed(race_after) == ""
  expect reviewed(with_official(race_after, "a@2500")) == "unsure_clock b"
}

test "an official time never shortens a run with no chip, but may join two runs into one" {
  // With a's time, the chip is left to the second of six presses.
  race = race_with("q@900.1", "@900 @900.5 b@910 x@920 y@930 z@940")
  expect details(race, :unsure_clock).size == 4
  expect details(with_official(race, "a@900"), :unsure_clock).size == 4

  // Here a's time takes the chip's only press.
  split = race_with("q@915.3", "b@900 x@910 @915 y@920 z@930")
  expect details(split, :unsure_clock).size == 0
  expect details(with_official(split, "a@915"), :unsure_clock).size == 4
}

test "bibs that contradict official times cast no doubt on the clock" {
  race = with_official(race_with("", "x@870 y@880 z@890 b@900"), "x@1070 y@1080 z@1090")
  expect details(race, :unsure_clock) == []
}
