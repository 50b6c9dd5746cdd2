// Runners who wore each other's chips, and the swap and keep rows.
import server/scenarios
import ./helpers {
  decided, four_presses, four_reads, on_empty_disk, results, review, run_race, summary, three_reads,
}

with scenarios

test "a swap that's found isn't made for a runner who is kept" {
  on_empty_disk(() => {
    run = run_race(
      [""; 6],
      "{four_reads} 3,2:55:00 5,3:20:00",
      "0:30:00,1 0:41:00,2 0:55:00,5 1:10:00,4 1:20:00,3 1:40:00,6",
      decisions: [
        "settle,5 3,2:55:00,possible_exchange,The bib was misread",
        "keep,3,,,Video shows 3 first",
      ],
    )
    counts = summary(presses: 6, used: 6, finishers: 6, recovered: 0, untimed: 0, items: 1)
    expect run == decided(counts, settled: 1)
    expect results().filled("place").show("bib") == "1, 2, 3, 4, 5, 6"
    expect results().show("source") == "chip, chip, chip, chip, chip, chip"
    expect review().show("reason bibs") == "possible_exchange 5 3, possible_exchange 3 5"
    expect review().show("settled") == "The bib was misread, -"
  })
}

test "a swap holds with one chip unread, and isn't listed" {
  on_empty_disk(() => {
    run = run_race(
      [""; 6],
      "{four_reads} 5,2:55:00",
      "0:30:00,1 0:41:00,2 0:55:00, 1:10:00,4 1:20:00,5 1:40:00,6",
      "--overall-prizes 4",
      decisions: ["swap,3,,5,Both confirmed it"],
    )
    expect run
      == decided(summary(presses: 6, used: 6, finishers: 6, recovered: 1, untimed: 0, items: 0))
    expect results().filled("place").show("bib") == "1, 2, 3, 4, 5, 6"
    expect results().show("source") == "chip, chip, exchanged_chip, chip, backup, chip"
    expect results().having("bib", "3").show("place time source press review")
      == "3 2:55:00.000 exchanged_chip 3 -"
    expect results().having("bib", "5").show("place time") == "5 3:20:00.000"
    expect review().show("reason bibs") == ""
  })
}

test "a swap holds with no clock" {
  on_empty_disk(() => {
    expect run_race([""; 4], three_reads, "", decisions: ["swap,4,,1,Both confirmed it"]).exit_code
      == 1
    expect results().filled("place").show("bib") == "4, 2, 1"
    expect results().show("source") == "exchanged_chip, chip, exchanged_chip, none"
    expect review().show("reason bibs") == "no_clock -"
  })
}

test "a swap isn't undone by bibs that were noted at the chips as they were issued" {
  on_empty_disk(() => {
    _ = run_race(
      [""; 6],
      "{four_reads} 3,2:55:00 5,3:20:00",
      "{four_presses} 1:20:00,5 1:40:00,6",
      decisions: ["swap,3,,5,Why"],
    )
    expect results().filled("place").show("bib") == "1, 2, 5, 4, 3, 6"
    expect review().show("reason bibs") == "possible_exchange 3 5, possible_exchange 5 3"
  })
}

test "after a swap, a detail names a chip as it was issued" {
  on_empty_disk(() => {
    run = run_race(
      [""; 6],
      "{three_reads} 3,2:55:00 6,3:12:00 5,3:15:00 5,3:40:00",
      "{four_presses} 1:12:00, 1:40:00,",
      decisions: ["swap,5,,6,Both confirmed it"],
    )
    expect run
      == decided(summary(presses: 6, used: 5, finishers: 6, recovered: 0, untimed: 0, items: 2))
    expect review().show("reason bibs") == "read_again 6, unclaimed_press -"
    expect results().filled("review").show("bib review") == "6 read_again"
    expect review().show("reason time") == "read_again 3:15:00.000, unclaimed_press 3:40:00.000"
    expect review().having("reason", "read_again").show("detail")
      == "Chip 5 was read again at 3:40:00.000. Its first read was used."
    expect results().filled("place").show("bib") == "1, 2, 3, 4, 5, 6"
    expect results().show("time").ends_with("3:12:00.000, 3:15:00.000")
  })
}

test "a winner by a swap needs a press, as with their own chip" {
  on_empty_disk(() => {
    _ = run_race([""; 6], "{three_reads} 5,2:20:00", four_presses, decisions: [
      "swap,5,,6,Both confirmed it",
    ])
    expect results().having("bib", "6").show("source press review") == "exchanged_chip - no_press"
    expect review().having("reason", "no_press").show("detail")
      == "No press supports this chip time, which wins a prize overall."
  })
}

test "an exchange is found in a crowd, which then names the runner who was in it" {
  on_empty_disk(() => {
    expect run_race(
      [""; 8],
      "{three_reads} 3,2:55:00 5,3:20:00 6,3:20:00.5 7,3:20:01 8,3:40:00",
      "{four_presses} 1:20:00,5 1:20:00.5,8 1:20:01,7 1:40:00,6",
    ) == summary(presses: 8, used: 8, finishers: 8, recovered: 0, untimed: 0, items: 3)
    expect review().show("reason bibs") == "exchanged_chips 8, exchanged_chips 6, crowd 5 8 7"
    expect results().having("source", "exchanged_chip").show("bib time")
      == "8 3:20:00.500, 6 3:40:00.000"
  })
}

test "bibs that are noted at others' chips, twice or by mistake are listed, and swap nothing" {
  on_empty_disk(() => {
    expect run_race(
      [""; 9],
      "{three_reads} 3,2:55:00 5,3:20:00 6,3:30:00 8,3:40:00 9,3:50:00",
      "{four_presses} 1:20:00,6 1:30:00, 1:40:00,7 1:45:00,99 1:50:00,9 1:55:00,7",
    ) == summary(presses: 10, used: 8, finishers: 9, recovered: 1, untimed: 0, items: 5)
    expect review().show("reason bibs")
      == "possible_exchange 6 5, possible_exchange 7 8, unused_note 7, unknown_bib 99, "
        + "unclaimed_press -"
    expect review().having("reason", "unclaimed_press").show("time") == "3:45:00.000"
    expect results().having("bib", "7").show("time source") == "3:40:00.000 backup"
    expect results().having("bib", "8").show("time source press") == "3:40:00.000 chip -"
  })
}
