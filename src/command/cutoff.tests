// Cutting the review list off with --review-until.
import server/scenarios { CommandResult, run_command }
import ./helpers {
  cut_off, decided, eight_presses, example_command, five_reads, four_presses, four_reads,
  on_empty_disk, refusal, results, review, run_race, saved_files, summary, three_reads,
  with_example,
}

with scenarios

test "open items after --review-until are left out, and counted" {
  on_empty_disk(() => {
    expect run_race([""; 5], five_reads, eight_presses, "--review-until 3:00:00")
      == cut_off(summary(presses: 8, used: 5, finishers: 5, recovered: 0, untimed: 0, items: 1), 3)
    expect review().show("reason time") == "unclaimed_press 2:45:00.000"
    expect results().filled("review").show("bib review") == ""
  })
}

test "a cut-off after every item only adds a line to the summary" {
  on_empty_disk(() => {
    whole = run_race([""; 5], five_reads, eight_presses)
    files = saved_files()
    expect whole == summary(presses: 8, used: 5, finishers: 5, recovered: 0, untimed: 0, items: 4)
    expect run_race([""; 5], five_reads, eight_presses, "--review-until 6:00:00")
      == cut_off(whole, 0)
    expect saved_files() == files
    expect results().filled("review").show("bib review") == "5 bib_conflict"
    expect review().show("reason time")
      == "bib_conflict 3:30:00.000, unclaimed_press 2:45:00.000, "
        + "unclaimed_press 3:20:00.000, unclaimed_press 3:30:00.000"
  })
}

test "an item at the cut-off stays, and so does one with no time" {
  on_empty_disk(() => {
    expect run_race(
      [""; 6],
      "{five_reads} 4,3:30:00 99,3:10:00.001 6,0:00:20",
      "{four_presses} 1:40:00,5",
      "--review-until 3:10:00",
    ) == cut_off(summary(presses: 5, used: 5, finishers: 5, recovered: 0, untimed: 1, items: 2), 1)
    expect review().show("reason bibs") == "read_again 4, read_too_early 6"
    expect results().filled("review").show("bib review") == "4 read_again, 6 read_too_early"
  })
}

test "a crowd that begins by the cut-off stays whole" {
  on_empty_disk(() => {
    expect run_race(
      [""; 9],
      "{three_reads} 3,2:55:00 5,3:10:00.5 6,3:10:01 7,3:40:00 8,3:40:00.5 9,3:40:01",
      "{four_presses} 1:10:00.5,5 1:10:01,6 1:40:00,7 1:40:00.5,8 1:40:01,9",
      "--review-until 3:10:00.25",
    ) == cut_off(summary(presses: 9, used: 9, finishers: 9, recovered: 0, untimed: 0, items: 1), 1)
    expect review().show("reason bibs") == "crowd 4 5 6"
    expect results().filled("review").show("bib review") == "4 crowd, 5 crowd, 6 crowd"
  })
}

test "a recovered time that's unsure stays after the cut-off" {
  on_empty_disk(() => {
    expect run_race(
      [""; 7],
      "{four_reads} 5,3:20:00",
      "{four_presses} 1:20:00,5 1:40:00,6 1:50:00,7",
      "--review-until 3:00:00",
    ) == cut_off(summary(presses: 7, used: 7, finishers: 7, recovered: 2, untimed: 0, items: 2), 0)
    expect review().show("reason bibs") == "prize 3, unsure_clock 7"
    expect results().filled("review").show("bib review") == "3 prize, 7 unsure_clock"
    expect results().having("bib", "7").show("place time source press review")
      == "7 3:50:00.000 backup 7 unsure_clock"
  })
}

test "a settled item stays after the cut-off, and so does an unused decision" {
  on_empty_disk(() => {
    rows: List<Text> = [
      "settle,,3:20:00,unclaimed_press,A slip",
      "settle,,3:50:00,unclaimed_press,Another slip",
    ]
    counts = summary(presses: 8, used: 5, finishers: 5, recovered: 0, untimed: 0, items: 2)
    expect run_race([""; 5], five_reads, eight_presses, "--review-until 3:00:00", decisions: rows)
      == cut_off(decided(counts, settled: 1), 2)
    expect review().show("reason time")
      == "unclaimed_press 2:45:00.000, unclaimed_press 3:20:00.000, unused_decision -"
    expect review().show("settled") == "-, A slip, -"
    expect results().filled("review").show("bib review") == ""
    expect review().having("reason", "unused_decision").show("detail")
      == "The decision on line 3 matches no item."
  })
}

test "with no clock, a cut-off leaves no_clock listed and the exit code at 1" {
  on_empty_disk(() => {
    expect run_race([""; 5], "{five_reads} 99,3:30:00", "", "--review-until 0:00:00")
      == CommandResult {
        exit_code: 1,
        stdout: """
          Backup clock: not found, so no press was used
          Presses: 0, of which 0 support a finisher
          Finishers: 5, of whom 0 had their time recovered
          Runners with no time: 0
          Items to review: 1
          Items left out: 1

          """,
      }

    expect review().show("reason bibs") == "no_clock -"
    expect results().filled("review").show("bib review") == ""
  })
}

test "a malformed or negative cut-off is refused, and nothing is written" {
  on_empty_disk(() => {
    value = each(" 3:30", " 3:30:00.0001", " -1:00:00", "=-0:00:00.001", "=")
    expect run_race([""; 5], five_reads, eight_presses, "--review-until{value}")
      == refusal("--review-until must be H:MM:SS")
    expect saved_files() == (none, none)
  })
}

test "the cut-off counts from the gun, and leaves the example's prize and swap listed" {
  with_example(() => {
    (until, crowd, left_out) = each(("0:00:00", "", 2), ("3:30:00", ", crowd_mismatch 17 25 18", 1))
    run = run_command("{example_command} --review-until {until}")
    expect run.exit_code == 0
    expect run.stdout.ends_with("Items to review: {5 - left_out}\nItems left out: {left_out}\n")
    expect review().show("reason bibs") == "prize 22, exchanged_chips 24, exchanged_chips 16{crowd}"
    expect results().having("bib", "22").show("source press review") == "backup 5 prize"
    expect results().having("bib", "16").show("source press review")
      == "exchanged_chip 11 exchanged_chips"
  })
}

test "a category's winners still go to review after the cut-off" {
  on_empty_disk(() => {
    // The mat misses the first in F70, and the crew never sees the first in M70.
    expect run_race(
      ["M", "M", "M", "M", "F70", "M70"],
      "{four_reads} 3,2:55:00",
      "{four_presses} 1:20:00,5",
      "--review-until 3:00:00",
    ) == cut_off(summary(presses: 5, used: 5, finishers: 6, recovered: 1, untimed: 0, items: 3), 0)
    expect review().show("reason bibs") == "prize 5, no_press 6, unsure_clock 5"
    expect results().filled("review").show("bib review") == "5 prize unsure_clock, 6 no_press"
  })
}

test "an unsure time that may have cost its runner a prize stays after the cut-off" {
  on_empty_disk(() => {
    // The timer jumps a minute ahead, so the winner of F70 is recovered behind the runner-up.
    expect run_race(
      ["", "", "", "", "", "F70", "F70"],
      "{three_reads} 3,2:55:00 5,3:59:00 7,4:00:00",
      "{four_presses} 2:00:00, 2:00:30,6 2:01:00,",
      "--category-prizes 1 --review-until 3:30:00",
    ) == cut_off(summary(presses: 7, used: 6, finishers: 7, recovered: 1, untimed: 0, items: 1), 1)
    expect review().show("reason bibs") == "unsure_clock 6"
    expect results().filled("review").show("bib review") == "6 unsure_clock"
    expect results().having("bib", "6").show("place time") == "7 4:00:30.000"
  })
}

test "every item that lists a winner stays after the cut-off" {
  on_empty_disk(() => {
    // Runner 1 wins, but is noted last. Runner 7 wins F70 with no press, in a crowd that's settled.
    run = run_race(
      ["", "", "", "", "", "", "F70", ""],
      "{three_reads} 3,2:55:00 5,3:29:59.5 6,3:30:00 7,3:30:00.8 8,4:00:00",
      "0:30:00, 0:41:00,2 0:55:00,3 1:10:00,4 1:29:59.5,5 1:30:00,6 1:45:00, 2:00:00,1",
      "--review-until 3:30:00",
      decisions: ["settle,5 6 7,3:29:59.5,crowd_mismatch,Same order on video"],
    )
    counts = summary(presses: 8, used: 7, finishers: 8, recovered: 0, untimed: 0, items: 2)
    expect run == cut_off(decided(counts, settled: 1), 1)
    expect review().show("reason bibs") == "no_press 7, possible_exchange 1 8, crowd_mismatch 5 6 7"
    expect review().show("settled") == "-, -, Same order on video"
    expect results().filled("review").show("bib review")
      == "1 possible_exchange, 7 no_press, 8 possible_exchange"
    expect results().filled("place").show("bib") == "1, 2, 3, 4, 5, 6, 7, 8"
    expect results().having("source", "chip").show("bib") == "1, 2, 3, 4, 5, 6, 7, 8"
  })
}

test "a disqualified runner's late item is left out, and that of the runner who moves up stays" {
  on_empty_disk(() => {
    // The first and the fourth are noted again, long after they finished.
    presses = "{four_presses} 1:20:00,1 1:30:00,4 1:40:00,5"
    (row, expected) = each(("", "bib_conflict 1"), ("dq,1,,,Cut the course", "bib_conflict 4"))
    expect run_race([""; 5], five_reads, presses, "--review-until 3:00:00", decisions: [
      row,
    ]).exit_code == 0
    expect review().show("reason bibs") == expected
  })
}

test "the late items of a disqualified winner are counted, and leave their review cell blank" {
  on_empty_disk(() => {
    run = run_race(
      [""; 5],
      five_reads,
      "{four_presses} 1:20:00,1 1:30:00,4 1:40:00,5",
      "--review-until 3:00:00",
      decisions: ["dq,1,,,Cut the course"],
    )
    counts = summary(presses: 7, used: 5, finishers: 5, recovered: 0, untimed: 0, items: 1)
    expect run == cut_off(decided(counts, disqualified: 1), 3)
    expect review().show("reason bibs") == "bib_conflict 4"
    expect results().having("bib", "1").show("place review") == "DQ -"
    expect results().having("bib", "4").show("place") == "3"
  })
}
