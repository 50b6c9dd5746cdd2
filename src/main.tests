// These tests run the real main on a simulated machine.
import server/scenarios {
  CommandResult, check_concurrent, main_host, read_file, run_command, write_file,
}
import ./command/helpers {
  Finisher, chips_csv, cut_off, decided, decided_results, decided_review, decisions_csv,
  decisions_header, eight_presses, example_command, example_results, example_review, five_reads,
  four_presses, four_reads, on_empty_disk, presses_csv, record, refusal, results, review, run_race,
  runners_csv, saved_files, summary, three_reads, with_example,
}

test "the example race" with scenarios {
  with_example(() => {
    expect run_command(example_command) == CommandResult {
      stdout: """
        Backup clock: offset -1:59:59.911 at the gun, gains 0.41 s an hour
        Presses: 15, of which 14 support a finisher
        Finishers: 16, of whom 2 had their time recovered
        Runners with no time: 1
        Items to review: 5

        """,
    }

    expect read_file("out/results.csv") == example_results
    expect read_file("out/review.csv") == example_review
  })
}

test "the example's decisions leave no item open, in any order" with scenarios {
  with_example(() => {
    lines = decisions_csv.lines()
    write_file(
      "decisions.csv",
      each(decisions_csv, "{lines[0]}\n{lines[1..].reversed().join("\n")}"),
    )
    expect run_command("{example_command} --decisions decisions.csv") == CommandResult {
      stdout: """
        Backup clock: offset -1:59:59.911 at the gun, gains 0.41 s an hour
        Presses: 15, of which 15 support a finisher
        Finishers: 17, of whom 1 had their time recovered
        Runners with no time: 0
        Items to review: 0
        Items settled: 1
        Disqualified: 1

        """,
    }

    expect saved_files() == (decided_results, decided_review)
  })
}

test "the options say how many places win" with scenarios {
  with_example(() => {
    // Ana Costa is 5th and 2nd in F. Ivan Petrov is 8th and 5th in M.
    (options, expected) = each(
      ("--category-prizes 1", 0),
      ("--category-prizes 1 --overall-prizes 5", 1),
      ("--category-prizes 5", 2),
    )
    expect run_command("{example_command} {options}").exit_code == 0
    expect review().having("reason", "prize").size() == expected
  })
}

test "unless the options say otherwise, third place wins and fourth doesn't" with scenarios {
  with_example(() => {
    // The first four are all in M, and the mat misses the third or the fourth.
    (read, bib, expected) =
      each(("13,11:44:10.5\n", "13", "backup 3 prize"), ("21,11:49:33.1\n", "21", "backup 4 -"))
    write_file("runners.csv", runners_csv.replace("Mei Ito,F", "Ken Ito,M"))
    write_file("chips.csv", chips_csv.replace(read, ""))
    write_file("presses.csv", presses_csv.replace("0:44:11.61,", "0:44:11.61,13"))
    other_prizes = each("--overall-prizes", "--category-prizes")
    expect run_command("{example_command} {other_prizes} 0").exit_code == 0
    expect results().having("bib", bib).show("source press review") == expected
  })
}

test "the tolerance is 1.5 s unless it's given" with scenarios {
  with_example(() => {
    (last_of_three, expected) = each(("12:30:00.2", true), ("12:30:00.201", false))
    write_file("chips.csv", chips_csv.replace("12:29:59.9", last_of_three))
    expect run_command(example_command).exit_code == 0
    expect results().having("bib", "25").show("review").contains("crowd") == expected
  })
}

test "the tolerance says how far a press may be from its finisher" with scenarios {
  with_example(() => {
    // Sam Okafor's press comes 2 s late.
    write_file("presses.csv", presses_csv.replace("1:07:17", "0:58:44.30,\n1:07:17"))
    (option, expected) = each(("", "chip - -"), (" --tolerance 3s", "chip 6 -"))
    expect run_command(example_command + option).exit_code == 0
    expect results().having("bib", "14").show("source press review") == expected
  })
}

test "the tolerance sets the margin for a prize" with scenarios {
  with_example(() => {
    // Mei Ito wins F, 3.5 s ahead of Ana Costa's recovered time.
    write_file("chips.csv", chips_csv.replace("11:49:33.1", "11:53:17.0"))
    write_file("presses.csv", presses_csv.replace("0:49:34.40", "0:53:18.30"))
    (option, expected) = each(("", "backup 5 -"), (" --tolerance 2s", "backup 5 prize"))
    expect run_command("{example_command} --category-prizes 1{option}").exit_code == 0
    expect results().having("bib", "22").show("source press review") == expected
  })
}

test "the tolerance says what's a crowd" with scenarios {
  with_example(() => {
    // Eva Lind is the second of three who finish in 1.2 s.
    (tolerance, expected) = each(("1200ms", "chip - crowd_mismatch"), ("1199ms", "chip - -"))
    expect run_command("{example_command} --tolerance {tolerance}").exit_code == 0
    expect results().having("bib", "25").show("source press review") == expected
  })
}

test "a crowd doesn't hide a prize in the results" with scenarios {
  with_example(() => {
    write_file("chips.csv", chips_csv.replace("11:58:41.0", "11:53:20.1\n28,11:53:21.0"))
    write_file("presses.csv", presses_csv.replace("21.83,22", "21.4\n0:53:21.83,22\n0:53:22.3"))
    expect run_command(example_command).exit_code == 0
    expect results().having("bib", "22").show("source press review")
      == "backup 6 prize crowd_mismatch"
  })
}

test "with no usable presses, the chip times are written and the exit code is 1" with scenarios {
  with_example(() => {
    write_file("presses.csv", "time,bib\n")
    run = run_command(example_command)
    expect run.exit_code == 1 and run.stdout.starts_with("Backup clock: not found")
    expect results().having("source", "chip").size() == 14
  })
}

test "bad input is refused, and nothing is written" with scenarios {
  with_example(() => {
    expect run_command("runners.csv x presses.csv --out out")
      == refusal("x: no such file or folder")
    expect run_command("runners.csv chips.csv presses.csv --out out --gun 9")
      == refusal("--gun must be H:MM:SS")
    expect run_command("{example_command} --tolerance 0s").exit_code == 2
    expect run_command("{example_command} --tolerance 61s").exit_code == 2
    write_file("presses.csv", "time,bib\n0:00:02\n0:00:01\n")
    expect run_command(example_command)
      == refusal("presses.csv: line 3: this press is earlier than the one before it")
    expect read_file("out/results.csv") is none
  })
}

test "an input is never overwritten" with scenarios {
  with_example(() => {
    name = each("results.csv", "review.csv")
    write_file(name, chips_csv)
    expect run_command("runners.csv {name} presses.csv --out .")
      == refusal("{name} would be overwritten, so choose another --out")
    expect read_file(name) == chips_csv
  })
}

test "new results aren't saved unless their review list is" with scenarios {
  with_example(() => {
    write_file("out/review.csv/in_the_way", "")
    expect run_command(example_command).exit_code == 3
    expect read_file("out/results.csv") is none
  })
}

// The mat's missing read of Ana Costa turns up, so her recovered time no longer needs review.
const corrected_chips = chips_csv + "22,11:53:20.5\n"

test "a disk that fills up never leaves old results beside a new review list" with scenarios {
  with_example(() => {
    expect run_command(example_command).exit_code == 0
    write_file("chips.csv", corrected_chips)

    // There's room for the review list, but not for the results as well.
    main_host().edit_disk(disk => disk.free_bytes = example_review.size)
    expect run_command(example_command).exit_code == 3
    expect read_file("out/results.csv") == example_results
    expect read_file("out/review.csv") == example_review
  })
}

test "whatever fails, results are only ever beside their own review list" with scenarios {
  with_example(() => {
    expect run_command(example_command).exit_code == 0
    write_file("chips.csv", corrected_chips)
    simulate(() => { _ = run_command(example_command) })
    left = saved_files()

    expect run_command(example_command).exit_code == 0
    expect left.0 is none or left == (example_results, example_review) or left == saved_files()
  })
}

test "two runs at once leave both files from the same run" with scenarios {
  other = example_command.replace("9:00:00", "8:59:00")
  with_example(() => check_concurrent(example_command, other))
}

test "a folder that can't be written ends with 3" with scenarios {
  with_example(() => {
    write_file("out", "a file")
    expect run_command(example_command).exit_code == 3
  })
}

test "a name can't run as a formula in a spreadsheet" with scenarios {
  with_example(() => {
    write_file("runners.csv", "bib,name,category\n1,=1+1,\n")
    _ = run_command(example_command)
    expect results().show("name") == "'=1+1"
  })
}

test "a runner who is read at the start and drops out doesn't win" with scenarios {
  on_empty_disk(() => {
    expect run_race([""; 5], "5,0:00:05 {three_reads}", four_presses)
      == summary(presses: 4, used: 4, finishers: 4, recovered: 1, untimed: 1, items: 2)
    expect results().filled("place").show("bib") == "1, 2, 3, 4"
    expect review().show("reason bibs") == "prize 3, read_too_early 5"
  })
}

test "the start may cross the finish mat" with scenarios {
  on_empty_disk(() => {
    early = "6,8:50:00 5,8:55:00 1,9:00:01 2,9:00:01.2 3,9:00:01.5 4,9:00:02 5,9:00:02.2"
    expect run_race(
      [""; 6],
      "{early} 5,10:49:59.999 1,11:30:00 2,11:41:00 4,12:10:00",
      four_presses,
      "--gun 9:00:00",
    ) == summary(presses: 4, used: 4, finishers: 4, recovered: 1, untimed: 2, items: 3)
    expect results().filled("place").show("bib") == "1, 2, 3, 4"
    expect review().show("reason bibs") == "prize 3, read_before_gun 6, read_too_early 5"
    expect results().show("time") == "2:30:00.000, 2:41:00.000, 2:55:00.000, 3:10:00.000, -, -"
  })
}

test "the earliest finish is 1:50:00 unless it's given" with scenarios {
  on_empty_disk(() => {
    (time, expected) = each(("1:49:59.999", "1, 2, 3, 4"), ("1:50:00", "5, 1, 2, 3, 4"))
    expect run_race([""; 5], "5,{time} {three_reads}", four_presses).exit_code == 0
    expect results().filled("place").show("bib") == expected
  })
}

test "neither a read nor a press gives a time before the earliest finish" with scenarios {
  on_empty_disk(() => {
    (reads, presses) = ("5,2:29:59.999 {three_reads}", "0:29:00,6 {four_presses}")
    expect run_race([""; 6], reads, presses, "--earliest-finish 2:30:00")
      == summary(presses: 5, used: 4, finishers: 4, recovered: 1, untimed: 2, items: 3)
    expect results().filled("place").show("bib") == "1, 2, 3, 4"
    expect review().show("reason bibs") == "prize 3, unused_note 6, read_too_early 5"
  })
}

test "a malformed earliest finish is refused, and nothing is written" with scenarios {
  on_empty_disk(() => {
    expect run_race([""; 5], three_reads, four_presses, "--earliest-finish soon")
      == refusal("--earliest-finish must be H:MM:SS")
    expect saved_files() == (none, none)
  })
}

test "a winner whom the crew never saw is listed, and doesn't safely fill a place" with scenarios {
  on_empty_disk(() => {
    (time, option) = each(("2:20:00", ""), ("0:00:05", "--earliest-finish 0:00:00"))
    expect run_race([""; 5], "5,{time} {three_reads}", four_presses, option)
      == summary(presses: 4, used: 4, finishers: 5, recovered: 1, untimed: 0, items: 2)
    expect results().filled("place").show("bib") == "5, 1, 2, 3, 4"
    expect review().show("reason bibs") == "prize 3, no_press 5"
    expect results().having("bib", "5").show("source press review") == "chip - no_press"
  })
}

test "so is the winner of two categories, once, but not a runner who wins nothing" with scenarios {
  on_empty_disk(() => {
    expect run_race(
      ["M", "M", "M", "M", "F;F40", "F", "M"],
      "{three_reads} 3,2:55:00 5,2:58:00 7,3:05:00",
      "0:30:00,1 0:41:00,2 0:55:00,3 1:02:00,6 1:10:00,4",
      "--category-prizes 1",
    ) == summary(presses: 5, used: 5, finishers: 7, recovered: 1, untimed: 0, items: 2)
    expect results().filled("place").show("bib") == "1, 2, 3, 5, 6, 7, 4"
    expect review().show("reason bibs") == "prize 6, no_press 5"
  })
}

test "times from before the mat works, and after it fails for good, are listed" with scenarios {
  on_empty_disk(() => {
    presses = "0:25:00,7 {four_presses} 1:15:00,5 1:25:00,6"
    expect run_race([""; 7], "{three_reads} 3,2:55:00", presses)
      == summary(presses: 7, used: 7, finishers: 7, recovered: 3, untimed: 0, items: 4)
    expect results().filled("place").show("bib") == "7, 1, 2, 3, 4, 5, 6"
    expect review().show("reason bibs") == "prize 7, unsure_clock 7, unsure_clock 5, unsure_clock 6"
  })
}

test "the decisions are never overwritten" with scenarios {
  with_example(() => {
    name = each("results.csv", "review.csv")
    write_file(name, decisions_header)
    expect run_command("runners.csv chips.csv presses.csv --decisions {name} --out .")
      == refusal("{name} would be overwritten, so choose another --out")
    expect read_file(name) == decisions_header
  })
}

test "any other option may be repeated, and an operand may look like that one" with scenarios {
  with_example(() => {
    write_file("decisions.csv", decisions_csv)
    write_file("--decisions", presses_csv)
    options = "--gun 8:00:00 --gun 9:00:00 --out out --decisions decisions.csv"
    expect run_command("{options} -- runners.csv chips.csv --decisions").exit_code == 0
    expect saved_files() == (decided_results, decided_review)
  })
}

test "open items after --review-until are left out, and counted" with scenarios {
  on_empty_disk(() => {
    expect run_race([""; 5], five_reads, eight_presses, "--review-until 3:00:00")
      == cut_off(summary(presses: 8, used: 5, finishers: 5, recovered: 0, untimed: 0, items: 1), 3)
    expect review().show("reason time") == "unclaimed_press 2:45:00.000"
    expect results().filled("review").show("bib review") == ""
  })
}

test "a cut-off after every item only adds a line to the summary" with scenarios {
  on_empty_disk(() => {
    whole = run_race([""; 5], five_reads, eight_presses)
    files = saved_files()
    expect whole == summary(presses: 8, used: 5, finishers: 5, recovered: 0, untimed: 0, items: 4)
    expect run_race([""; 5], five_reads, eight_presses, "--review-until 6:00:00")
      == cut_off(whole, 0)
    expect saved_files() == files
      and results().filled("review").show("bib review") == "5 bib_conflict"
    expect review().show("reason time")
      == "bib_conflict 3:30:00.000, unclaimed_press 2:45:00.000, "
        + "unclaimed_press 3:20:00.000, unclaimed_press 3:30:00.000"
  })
}

test "an item at the cut-off stays, and so does one with no time" with scenarios {
  on_empty_disk(() => {
    expect run_race(
      [""; 6],
      "{five_reads} 4,3:30:00 99,3:10:00.001 6,0:00:20",
      "{four_presses} 1:40:00,5",
      "--review-until 3:10:00",
    ) == cut_off(summary(presses: 5, used: 5, finishers: 5, recovered: 0, untimed: 1, items: 2), 1)
    expect review().show("reason bibs") == "read_again 4, read_too_early 6"
    expect results().filled("review").show("bib review") == "4 read_again, 6 read_too_early"
  })
}

test "a crowd that begins by the cut-off stays whole" with scenarios {
  on_empty_disk(() => {
    expect run_race(
      [""; 9],
      "{three_reads} 3,2:55:00 5,3:10:00.5 6,3:10:01 7,3:40:00 8,3:40:00.5 9,3:40:01",
      "{four_presses} 1:10:00.5,5 1:10:01,6 1:40:00,7 1:40:00.5,8 1:40:01,9",
      "--review-until 3:10:00.25",
    ) == cut_off(summary(presses: 9, used: 9, finishers: 9, recovered: 0, untimed: 0, items: 1), 1)
    expect review().show("reason bibs") == "crowd 4 5 6"
    expect results().filled("review").show("bib review") == "4 crowd, 5 crowd, 6 crowd"
  })
}

test "a recovered time that's unsure stays after the cut-off" with scenarios {
  on_empty_disk(() => {
    expect run_race(
      [""; 7],
      "{four_reads} 5,3:20:00",
      "{four_presses} 1:20:00,5 1:40:00,6 1:50:00,7",
      "--review-until 3:00:00",
    ) == cut_off(summary(presses: 7, used: 7, finishers: 7, recovered: 2, untimed: 0, items: 2), 0)
    expect review().show("reason bibs") == "prize 3, unsure_clock 7"
    expect results().filled("review").show("bib review") == "3 prize, 7 unsure_clock"
    expect results().having("bib", "7").show("place time source press review")
      == "7 3:50:00.000 backup 7 unsure_clock"
  })
}

test "a settled item stays after the cut-off, and so does an unused decision" with scenarios {
  on_empty_disk(() => {
    rows: List<Text> = [
      "settle,,3:20:00,unclaimed_press,A slip",
      "settle,,3:50:00,unclaimed_press,Another slip",
    ]
    counts = summary(presses: 8, used: 5, finishers: 5, recovered: 0, untimed: 0, items: 2)
    expect run_race([""; 5], five_reads, eight_presses, "--review-until 3:00:00", decisions: rows)
      == cut_off(decided(counts, settled: 1), 2)
    expect review().show("reason time")
      == "unclaimed_press 2:45:00.000, unclaimed_press 3:20:00.000, unused_decision -"
    expect review().show("settled") == "-, A slip, -"
    expect results().filled("review").show("bib review") == ""
    expect review().having("reason", "unused_decision").show("detail")
      == "The decision on line 3 matches no item."
  })
}

test "with no clock, a cut-off leaves no_clock listed and the exit code at 1" with scenarios {
  on_empty_disk(() => {
    expect run_race([""; 5], "{five_reads} 99,3:30:00", "", "--review-until 0:00:00")
      == CommandResult {
        exit_code: 1,
        stdout: """
          Backup clock: not found, so no press was used
          Presses: 0, of which 0 support a finisher
          Finishers: 5, of whom 0 had their time recovered
          Runners with no time: 0
          Items to review: 1
          Items left out: 1

          """,
      }

    expect review().show("reason bibs") == "no_clock -"
    expect results().filled("review").show("bib review") == ""
  })
}

test "a malformed or negative cut-off is refused, and nothing is written" with scenarios {
  on_empty_disk(() => {
    value = each(" 3:30", " 3:30:00.0001", " -1:00:00", "=-0:00:00.001", "=")
    expect run_race([""; 5], five_reads, eight_presses, "--review-until{value}")
      == refusal("--review-until must be H:MM:SS")
    expect saved_files() == (none, none)
  })
}

test "the cut-off counts from the gun, and leaves the example's prize and swap listed"
    with scenarios {
  with_example(() => {
    (until, crowd, left_out) = each(("0:00:00", "", 2), ("3:30:00", ", crowd_mismatch 17 25 18", 1))
    run = run_command("{example_command} --review-until {until}")
    expect run.exit_code == 0
    expect run.stdout.ends_with("Items to review: {5 - left_out}\nItems left out: {left_out}\n")
    expect review().show("reason bibs") == "prize 22, exchanged_chips 24, exchanged_chips 16{crowd}"
    expect results().having("bib", "22").show("source press review") == "backup 5 prize"
    expect results().having("bib", "16").show("source press review")
      == "exchanged_chip 11 exchanged_chips"
  })
}

test "a category's winners still go to review after the cut-off" with scenarios {
  on_empty_disk(() => {
    // The mat misses the first in F70, and the crew never sees the first in M70.
    expect run_race(
      ["M", "M", "M", "M", "F70", "M70"],
      "{four_reads} 3,2:55:00",
      "{four_presses} 1:20:00,5",
      "--review-until 3:00:00",
    ) == cut_off(summary(presses: 5, used: 5, finishers: 6, recovered: 1, untimed: 0, items: 3), 0)
    expect review().show("reason bibs") == "prize 5, no_press 6, unsure_clock 5"
    expect results().filled("review").show("bib review") == "5 prize unsure_clock, 6 no_press"
  })
}

test "so does an unsure time that may have cost its runner a prize" with scenarios {
  on_empty_disk(() => {
    // The timer jumps a minute ahead, so the winner of F70 is recovered behind the runner-up.
    expect run_race(
      ["", "", "", "", "", "F70", "F70"],
      "{three_reads} 3,2:55:00 5,3:59:00 7,4:00:00",
      "{four_presses} 2:00:00, 2:00:30,6 2:01:00,",
      "--category-prizes 1 --review-until 3:30:00",
    ) == cut_off(summary(presses: 7, used: 6, finishers: 7, recovered: 1, untimed: 0, items: 1), 1)
    expect review().show("reason bibs") == "unsure_clock 6"
    expect results().filled("review").show("bib review") == "6 unsure_clock"
    expect results().having("bib", "6").show("place time") == "7 4:00:30.000"
  })
}

test "so does every item that lists a winner" with scenarios {
  on_empty_disk(() => {
    // Runner 1 wins, but is noted last. Runner 7 wins F70 with no press, in a crowd that's settled.
    run = run_race(
      ["", "", "", "", "", "", "F70", ""],
      "{three_reads} 3,2:55:00 5,3:29:59.5 6,3:30:00 7,3:30:00.8 8,4:00:00",
      "0:30:00, 0:41:00,2 0:55:00,3 1:10:00,4 1:29:59.5,5 1:30:00,6 1:45:00, 2:00:00,1",
      "--review-until 3:30:00",
      decisions: ["settle,5 6 7,3:29:59.5,crowd_mismatch,Same order on video"],
    )
    counts = summary(presses: 8, used: 7, finishers: 8, recovered: 0, untimed: 0, items: 2)
    expect run == cut_off(decided(counts, settled: 1), 1)
    expect review().show("reason bibs") == "no_press 7, possible_exchange 1 8, crowd_mismatch 5 6 7"
    expect review().show("settled") == "-, -, Same order on video"
    expect results().filled("review").show("bib review")
      == "1 possible_exchange, 7 no_press, 8 possible_exchange"
    expect results().filled("place").show("bib") == "1, 2, 3, 4, 5, 6, 7, 8"
    expect results().having("source", "chip").show("bib") == "1, 2, 3, 4, 5, 6, 7, 8"
  })
}

test "a disqualified runner's late item is left out, and that of the runner who moves up stays"
    with scenarios {
  on_empty_disk(() => {
    // The first and the fourth are noted again, long after they finished.
    presses = "{four_presses} 1:20:00,1 1:30:00,4 1:40:00,5"
    (row, expected) = each(("", "bib_conflict 1"), ("dq,1,,,Cut the course", "bib_conflict 4"))
    expect run_race([""; 5], five_reads, presses, "--review-until 3:00:00", decisions: [
      row,
    ]).exit_code == 0
    expect review().show("reason bibs") == expected
  })
}

test "a timer that's paused while the mat is down puts the times in between in doubt"
    with scenarios {
  on_empty_disk(() => {
    (reads, presses) = record(200, bib => {
      (time, paused) = (9600 + 36 * bib, if bib > 20 { 20 } else { 0 })
      Finisher { time, is_read: bib <= 10 or bib > 190, pressed: time - paused }
    })

    expect run_race([""; 200], reads, presses) == CommandResult {
      stdout: """
        Backup clock: offset -1:59:31.387 at the gun, loses 10.52 s an hour
        Presses: 200, of which 200 support a finisher
        Finishers: 200, of whom 180 had their time recovered
        Runners with no time: 0
        Items to review: 180

        """,
    }

    expect review().show("reason bibs")
      == List.filled_by(180, at => "unsure_clock {at + 11}").join(", ")
    expect results().having("bib", "21").show("place time source press review")
      == "21 2:52:17.586 backup 21 unsure_clock"
  })
}

test "five recovered times in a row are unsure, and four aren't" with scenarios {
  on_empty_disk(() => {
    (reads, presses) = record(22, bib => {
      time = 9000 + 60 * bib + bib * bib
      Finisher { time, is_read: bib is not 6..=9 | 14..=18, pressed: time }
    })

    expect run_race([""; 22], reads, presses)
      == summary(presses: 22, used: 22, finishers: 22, recovered: 9, untimed: 0, items: 5)
    expect review().show("reason bibs")
      == List.filled_by(5, at => "unsure_clock {at + 14}").join(", ")
    expect results().having("source", "backup").show("bib") == "6, 7, 8, 9, 14, 15, 16, 17, 18"
  })
}

// The seconds from 2:30:00 to the first of 600 finishers, and from each of them to the next.
const gaps = """
  19 33 17 23 18 30 29 30 35 27 21 18 30 15 27 28 34 15 29 23 22 33 18 25 15 15 15 35 32 15 27 21 28
  15 31 22 29 30 32 22 26 22 22 29 24 15 28 32 35 18 20 35 24 18 25 31 28 31 21 24 24 33 30 31 27 33
  16 30 22 27 28 20 26 32 26 17 29 31 18 20 31 27 26 30 15 30 16 24 34 33 33 27 35 20 20 31 22 15 21
  32 32 22 27 31 26 33 26 29 23 32 34 15 27 31 19 31 32 21 28 16 30 26 33 32 21 31 28 30 26 28 26 15
  32 32 34 34 25 29 34 15 22 35 20 32 33 20 17 32 23 16 17 17 15 29 15 23 22 23 18 34 20 26 24 17 20
  20 23 31 20 23 35 24 29 25 30 30 18 15 24 27 25 28 21 23 18 23 31 21 34 28 15 22 15 27 19 16 20 29
  31 28 7 9 4 8 9 8 7 6 4 7 8 3 6 8 7 9 5 8 8 6 3 8 5 4 4 3 5 3 9 3 5 5 8 4 6 7 5 4 3 7 9 3 7 9 4 7
  6 4 9 9 9 9 8 7 7 3 6 4 5 3 4 7 8 6 7 4 6 3 8 6 5 7 6 3 5 7 9 6 5 3 4 4 9 5 9 7 9 4 5 6 4 5 8 3 9
  6 7 5 9 8 7 6 9 7 4 3 8 3 3 4 4 4 7 4 5 9 5 7 7 9 5 5 5 5 3 5 4 9 7 9 8 6 4 7 7 9 3 5 3 6 3 6 9 9
  4 9 4 5 3 7 7 9 6 3 7 7 4 7 3 5 5 5 7 7 3 6 5 3 9 3 9 5 3 7 8 3 3 6 3 9 9 3 4 4 9 7 6 4 3 6 4 8 4
  4 8 9 3 6 6 9 7 24 32 23 30 25 18 21 35 25 16 15 15 24 34 25 29 27 25 27 17 17 25 34 29 18 23 21
  34 32 30 26 23 20 32 21 24 21 22 26 17 23 17 29 17 35 33 35 25 22 27 24 16 25 20 25 33 24 22 25 18
  32 34 33 34 17 22 22 15 22 27 17 23 32 17 17 15 35 15 24 26 30 30 19 18 31 25 17 31 20 20 19 19 25
  24 18 31 34 24 19 21 19 32 16 25 34 32 21 20 24 28 32 20 16 22 23 17 29 28 32 23 32 29 32 29 15 27
  25 20 23 30 15 35 28 33 15 16 26 33 19 33 19 19 23 23 27 33 27 20 34 17 22 30 15 20 31 25 31 35 29
  35 22 22 25 30 30 22 28 25 32 34 35 23 35 22 16 17 31 35 26 20 31 21 24 24 24 32 26 20 29 34 17 18
  34 31 33 27 20 19 23
  """

test "two noted bibs give the clock of a timer that only covers the busy middle" with scenarios {
  on_empty_disk(() => {
    seconds = gaps.words().map(gap => gap.to_int() else panic("it's a number"))
    (reads, presses) = record(600, bib => {
      (time, is_missed) = (9000 + seconds[..bib].sum(), bib is 240 | 280 | 320 | 360)
      Finisher {
        time,
        is_read: not is_missed,
        pressed: if 200 < bib <= 400 { time } else { none },
        is_noted: is_missed or bib is 250 | 350,
      }
    })

    expect run_race([""; 600], reads, presses)
      == summary(presses: 200, used: 200, finishers: 600, recovered: 4, untimed: 0, items: 3)
    expect review().show("reason bibs") == "no_press 1, no_press 2, no_press 3"
    expect results().having("source", "backup").show("bib time")
      == "240 3:58:05.000, 280 4:02:08.000, 320 4:06:09.000, 360 4:10:01.000"
  })
}
