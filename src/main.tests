// These tests run the real main on a simulated machine.
import server/scenarios {
  CommandResult, check_concurrent, main_host, read_file, run_command, write_file,
}
import ./command/helpers {
  chips_csv, decided_results, decided_review, decisions_csv, decisions_header, example_command,
  example_results, example_review, four_presses, on_empty_disk, presses_csv, refusal, results,
  review, run_race, runners_csv, saved_files, summary, three_reads, with_example,
}

test "the example race" with scenarios {
  with_example(() => {
    expect run_command(example_command) == CommandResult {
      stdout: """
        Backup clock: offset -1:59:59.911 at the gun, gains 0.41 s an hour
        Presses: 15, of which 14 support a finisher
        Finishers: 16, of whom 2 had their time recovered
        Runners with no time: 1
        Items to review: 5

        """,
    }

    expect read_file("out/results.csv") == example_results
    expect read_file("out/review.csv") == example_review
  })
}

test "the example's decisions leave no item open, in any order" with scenarios {
  with_example(() => {
    lines = decisions_csv.lines()
    write_file(
      "decisions.csv",
      each(decisions_csv, "{lines[0]}\n{lines[1..].reversed().join("\n")}"),
    )
    expect run_command("{example_command} --decisions decisions.csv") == CommandResult {
      stdout: """
        Backup clock: offset -1:59:59.911 at the gun, gains 0.41 s an hour
        Presses: 15, of which 15 support a finisher
        Finishers: 17, of whom 1 had their time recovered
        Runners with no time: 0
        Items to review: 0
        Items settled: 1
        Disqualified: 1

        """,
    }

    expect saved_files() == (decided_results, decided_review)
  })
}

test "the options say how many places win" with scenarios {
  with_example(() => {
    // Ana Costa is 5th and 2nd in F. Ivan Petrov is 8th and 5th in M.
    (options, expected) = each(
      ("--category-prizes 1", 0),
      ("--category-prizes 1 --overall-prizes 5", 1),
      ("--category-prizes 5", 2),
    )
    expect run_command("{example_command} {options}").exit_code == 0
    expect review().having("reason", "prize").size() == expected
  })
}

test "unless the options say otherwise, third place wins and fourth doesn't" with scenarios {
  with_example(() => {
    // The first four are all in M, and the mat misses the third or the fourth.
    (read, bib, expected) =
      each(("13,11:44:10.5\n", "13", "backup 3 prize"), ("21,11:49:33.1\n", "21", "backup 4 -"))
    write_file("runners.csv", runners_csv.replace("Mei Ito,F", "Ken Ito,M"))
    write_file("chips.csv", chips_csv.replace(read, ""))
    write_file("presses.csv", presses_csv.replace("0:44:11.61,", "0:44:11.61,13"))
    other_prizes = each("--overall-prizes", "--category-prizes")
    expect run_command("{example_command} {other_prizes} 0").exit_code == 0
    expect results().having("bib", bib).show("source press review") == expected
  })
}

test "the tolerance is 1.5 s unless it's given" with scenarios {
  with_example(() => {
    (last_of_three, expected) = each(("12:30:00.2", true), ("12:30:00.201", false))
    write_file("chips.csv", chips_csv.replace("12:29:59.9", last_of_three))
    expect run_command(example_command).exit_code == 0
    expect results().having("bib", "25").show("review").contains("crowd") == expected
  })
}

test "the tolerance says how far a press may be from its finisher" with scenarios {
  with_example(() => {
    // Sam Okafor's press comes 2 s late.
    write_file("presses.csv", presses_csv.replace("1:07:17", "0:58:44.30,\n1:07:17"))
    (option, expected) = each(("", "chip - -"), (" --tolerance 3s", "chip 6 -"))
    expect run_command(example_command + option).exit_code == 0
    expect results().having("bib", "14").show("source press review") == expected
  })
}

test "the tolerance sets the margin for a prize" with scenarios {
  with_example(() => {
    // Mei Ito wins F, 3.5 s ahead of Ana Costa's recovered time.
    write_file("chips.csv", chips_csv.replace("11:49:33.1", "11:53:17.0"))
    write_file("presses.csv", presses_csv.replace("0:49:34.40", "0:53:18.30"))
    (option, expected) = each(("", "backup 5 -"), (" --tolerance 2s", "backup 5 prize"))
    expect run_command("{example_command} --category-prizes 1{option}").exit_code == 0
    expect results().having("bib", "22").show("source press review") == expected
  })
}

test "the tolerance says what's a crowd" with scenarios {
  with_example(() => {
    // Eva Lind is the second of three who finish in 1.2 s.
    (tolerance, expected) = each(("1200ms", "chip - crowd_mismatch"), ("1199ms", "chip - -"))
    expect run_command("{example_command} --tolerance {tolerance}").exit_code == 0
    expect results().having("bib", "25").show("source press review") == expected
  })
}

test "a crowd doesn't hide a prize in the results" with scenarios {
  with_example(() => {
    write_file("chips.csv", chips_csv.replace("11:58:41.0", "11:53:20.1\n28,11:53:21.0"))
    write_file("presses.csv", presses_csv.replace("21.83,22", "21.4\n0:53:21.83,22\n0:53:22.3"))
    expect run_command(example_command).exit_code == 0
    expect results().having("bib", "22").show("source press review")
      == "backup 6 prize crowd_mismatch"
  })
}

test "bad input is refused, and nothing is written" with scenarios {
  with_example(() => {
    expect run_command("runners.csv x presses.csv --out out")
      == refusal("x: no such file or folder")
    expect run_command("runners.csv chips.csv presses.csv --out out --gun 9")
      == refusal("--gun must be H:MM:SS")
    expect run_command("{example_command} --tolerance 0s").exit_code == 2
    expect run_command("{example_command} --tolerance 61s").exit_code == 2
    write_file("presses.csv", "time,bib\n0:00:02\n0:00:01\n")
    expect run_command(example_command)
      == refusal("presses.csv: line 3: this press is earlier than the one before it")
    expect read_file("out/results.csv") is none
  })
}

test "an input is never overwritten" with scenarios {
  with_example(() => {
    name = each("results.csv", "review.csv")
    write_file(name, chips_csv)
    expect run_command("runners.csv {name} presses.csv --out .")
      == refusal("{name} would be overwritten, so choose another --out")
    expect read_file(name) == chips_csv
  })
}

test "new results aren't saved unless their review list is" with scenarios {
  with_example(() => {
    write_file("out/review.csv/in_the_way", "")
    expect run_command(example_command).exit_code == 3
    expect read_file("out/results.csv") is none
  })
}

// The mat's missing read of Ana Costa turns up, so her recovered time no longer needs review.
const corrected_chips = chips_csv + "22,11:53:20.5\n"

test "a disk that fills up never leaves old results beside a new review list" with scenarios {
  with_example(() => {
    expect run_command(example_command).exit_code == 0
    write_file("chips.csv", corrected_chips)

    // There's room for the review list, but not for the results as well.
    main_host().edit_disk(disk => disk.free_bytes = example_review.size)
    expect run_command(example_command).exit_code == 3
    expect read_file("out/results.csv") == example_results
    expect read_file("out/review.csv") == example_review
  })
}

test "whatever fails, results are only ever beside their own review list" with scenarios {
  with_example(() => {
    expect run_command(example_command).exit_code == 0
    write_file("chips.csv", corrected_chips)
    simulate(() => { _ = run_command(example_command) })
    left = saved_files()

    expect run_command(example_command).exit_code == 0
    expect left.0 is none or left == (example_results, example_review) or left == saved_files()
  })
}

test "two runs at once leave both files from the same run" with scenarios {
  other = example_command.replace("9:00:00", "8:59:00")
  with_example(() => check_concurrent(example_command, other))
}

test "a folder that can't be written ends with 3" with scenarios {
  with_example(() => {
    write_file("out", "a file")
    expect run_command(example_command).exit_code == 3
  })
}

test "a name can't run as a formula in a spreadsheet" with scenarios {
  with_example(() => {
    write_file("runners.csv", "bib,name,category\n1,=1+1,\n")
    _ = run_command(example_command)
    expect results().show("name") == "'=1+1"
  })
}

test "a runner who is read at the start and drops out doesn't win" with scenarios {
  on_empty_disk(() => {
    expect run_race([""; 5], "5,0:00:05 {three_reads}", four_presses)
      == summary(presses: 4, used: 4, finishers: 4, recovered: 1, untimed: 1, items: 2)
    expect results().filled("place").show("bib") == "1, 2, 3, 4"
    expect review().show("reason bibs") == "prize 3, read_too_early 5"
  })
}

test "the start may cross the finish mat" with scenarios {
  on_empty_disk(() => {
    early = "6,8:50:00 5,8:55:00 1,9:00:01 2,9:00:01.2 3,9:00:01.5 4,9:00:02 5,9:00:02.2"
    expect run_race(
      [""; 6],
      "{early} 5,10:49:59.999 1,11:30:00 2,11:41:00 4,12:10:00",
      four_presses,
      "--gun 9:00:00",
    ) == summary(presses: 4, used: 4, finishers: 4, recovered: 1, untimed: 2, items: 3)
    expect results().filled("place").show("bib") == "1, 2, 3, 4"
    expect review().show("reason bibs") == "prize 3, read_before_gun 6, read_too_early 5"
    expect results().show("time") == "2:30:00.000, 2:41:00.000, 2:55:00.000, 3:10:00.000, -, -"
  })
}

test "the earliest finish is 1:50:00 unless it's given" with scenarios {
  on_empty_disk(() => {
    (time, expected) = each(("1:49:59.999", "1, 2, 3, 4"), ("1:50:00", "5, 1, 2, 3, 4"))
    expect run_race([""; 5], "5,{time} {three_reads}", four_presses).exit_code == 0
    expect results().filled("place").show("bib") == expected
  })
}

test "neither a read nor a press gives a time before the earliest finish" with scenarios {
  on_empty_disk(() => {
    (reads, presses) = ("5,2:29:59.999 {three_reads}", "0:29:00,6 {four_presses}")
    expect run_race([""; 6], reads, presses, "--earliest-finish 2:30:00")
      == summary(presses: 5, used: 4, finishers: 4, recovered: 1, untimed: 2, items: 3)
    expect results().filled("place").show("bib") == "1, 2, 3, 4"
    expect review().show("reason bibs") == "prize 3, unused_note 6, read_too_early 5"
  })
}

test "a malformed earliest finish is refused, and nothing is written" with scenarios {
  on_empty_disk(() => {
    expect run_race([""; 5], three_reads, four_presses, "--earliest-finish soon")
      == refusal("--earliest-finish must be H:MM:SS")
    expect saved_files() == (none, none)
  })
}

test "a winner whom the crew never saw is listed, and doesn't safely fill a place" with scenarios {
  on_empty_disk(() => {
    (time, option) = each(("2:20:00", ""), ("0:00:05", "--earliest-finish 0:00:00"))
    expect run_race([""; 5], "5,{time} {three_reads}", four_presses, option)
      == summary(presses: 4, used: 4, finishers: 5, recovered: 1, untimed: 0, items: 2)
    expect results().filled("place").show("bib") == "5, 1, 2, 3, 4"
    expect review().show("reason bibs") == "prize 3, no_press 5"
    expect results().having("bib", "5").show("source press review") == "chip - no_press"
  })
}

test "so is the winner of two categories, once, but not a runner who wins nothing" with scenarios {
  on_empty_disk(() => {
    expect run_race(
      ["M", "M", "M", "M", "F;F40", "F", "M"],
      "{three_reads} 3,2:55:00 5,2:58:00 7,3:05:00",
      "0:30:00,1 0:41:00,2 0:55:00,3 1:02:00,6 1:10:00,4",
      "--category-prizes 1",
    ) == summary(presses: 5, used: 5, finishers: 7, recovered: 1, untimed: 0, items: 2)
    expect results().filled("place").show("bib") == "1, 2, 3, 5, 6, 7, 4"
    expect review().show("reason bibs") == "prize 6, no_press 5"
  })
}

test "the decisions are never overwritten" with scenarios {
  with_example(() => {
    name = each("results.csv", "review.csv")
    write_file(name, decisions_header)
    expect run_command("runners.csv chips.csv presses.csv --decisions {name} --out .")
      == refusal("{name} would be overwritten, so choose another --out")
    expect read_file(name) == decisions_header
  })
}

test "any other option may be repeated, and an operand may look like that one" with scenarios {
  with_example(() => {
    write_file("decisions.csv", decisions_csv)
    write_file("--decisions", presses_csv)
    options = "--gun 8:00:00 --gun 9:00:00 --out out --decisions decisions.csv"
    expect run_command("{options} -- runners.csv chips.csv --decisions").exit_code == 0
    expect saved_files() == (decided_results, decided_review)
  })
}
