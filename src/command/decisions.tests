// The file of decisions, and its dq, reject and time rows.
import server/scenarios { run_command, write_file }
import ./helpers {
  decided, decisions_header, example_command, example_results, example_review, four_presses,
  four_reads, on_empty_disk, refusal, results, review, run_race, saved_files, six_presses, summary,
  three_reads, with_example,
}

with scenarios

test "a file with no decisions only adds a column and the last lines of the summary" {
  with_example(() => {
    plain = run_command(example_command)
    write_file("decisions.csv", decisions_header)
    expect run_command("{example_command} --decisions decisions.csv") == decided(plain)
    expect saved_files()
      == (example_results, example_review.replace("\n", ",\n").replace("detail,", "detail,settled"))
  })
}

test "a bad decision is refused with its line, and nothing is written" {
  on_empty_disk(() => {
    (row, problem) = each(
      ("ban,1,,,Why", "\"ban\" isn't an action"),
      ("dq,1", "the note is blank"),
      ("dq,1,2:30:00,,Why", "dq takes no time"),
      ("dq,9,,,Why", "bib 9 isn't in the list of runners"),
      ("dq,6,,,Why", "bib 6 already has a dq row"),
      ("reject,1,2:29:59.999,,Why", "this removes no read of chip 1"),
    )
    expect run_race([""; 6], four_reads, six_presses, decisions: ["dq,6,,,Cut the course", row])
      == refusal("decisions.csv: line 3: {problem}")
    expect saved_files() == (none, none)
  })
}

const notes: [Str] = ["Why", `"Why, ""yes"""`, `"`, `"Why`, `Why"`, `"""`]

test "however two decisions are written and handed in, both are obeyed or the run is refused" {
  on_empty_disk(() => {
    (first, second) = ("dq,1,,,{each(notes)}", "dq,2,,,{each(notes)}")
    files: List<Text> = match each<Str?>("\n", "\r\n", "\r", none) {
      some(line_break) => [first + line_break + second]
      none => [first, second]
    }

    var options = ""
    for at, rows in files {
      write_file("{at}.csv", decisions_header + rows)
      options.add(" --decisions {at}.csv")
    }

    if run_race([""; 4], three_reads, four_presses, options.trim()).exit_code == 2 {
      expect saved_files() == (none, none)
    } else {
      expect results().show("place") == "DQ, DQ, 1, 2"
    }
  })
}

test "a row that runs over two lines is refused with its first, and nothing is written" {
  on_empty_disk(() => {
    rows: List<Text> = ["dq,3,,,Cut the course", "dq,2,,,\"", "dq,1,,,\""]
    expect run_race([""; 4], "{three_reads} 3,2:55:00", four_presses, decisions: rows)
      == refusal("decisions.csv: line 3: a quote isn't closed on this line, and a row can't run on")
    expect saved_files() == (none, none)
  })
}

test "a second file of decisions is refused, and nothing is written" {
  on_empty_disk(() => {
    write_file("a.csv", "{decisions_header}dq,1,,,Cut the course\n")
    write_file("b.csv", "{decisions_header}dq,2,,,Cut the course\n")
    second = each("--decisions b.csv", "--decisions=b.csv", "--decisions a.csv")
    expect run_race([""; 4], "{three_reads} 3,2:55:00", four_presses, "--decisions a.csv {second}")
      == refusal("--decisions can only be given once")
    expect saved_files() == (none, none)
  })
}

test "the disqualified keep their rows, and those behind move up to their prizes" {
  on_empty_disk(() => {
    run = run_race(
      [""; 7],
      "1,2:30:00 2,2:41:00 3,2:55:00 4,3:00:00 6,3:40:00",
      "0:30:00,1 0:41:00,2 0:55:00,3 1:10:00,5 1:40:00,6",
      decisions: ["dq,2,,,Cut the course", "dq,7,,,Took a lift"],
    )
    counts = summary(presses: 5, used: 5, finishers: 6, recovered: 1, untimed: 1, items: 2)
    expect run == decided(counts, disqualified: 2)
    expect results().show("place") == "1, DQ, 2, 3, 4, 5, DQ"
    expect results().show("bib") == "1, 2, 3, 4, 5, 6, 7"
    expect results().show("source") == "chip, chip, chip, chip, backup, chip, none"
    expect results().having("bib", "2").show("place time source press review")
      == "DQ 2:41:00.000 chip 2 -"
    expect review().show("reason bibs") == "prize 5, no_press 4"
  })
}

test "rejected reads count as never made" {
  on_empty_disk(() => {
    run = run_race(
      [""; 6],
      "5,11:20:00 5,11:20:00.3 6,11:25:00 1,11:30:00 99,11:35:00 2,11:41:00 4,12:10:00 5,12:20:00",
      "{four_presses} 1:20:00,",
      "--gun 9:00:00",
      decisions: [
        "reject,5,2:20:00.3,,Passed the mat with a lap to go",
        "reject,6,,,Dropped out",
        "reject,99,,,Test chip",
      ],
    )
    expect run
      == decided(summary(presses: 5, used: 5, finishers: 5, recovered: 1, untimed: 1, items: 1))
    expect results().show("bib") == "1, 2, 3, 4, 5, 6"
    expect results().show("source") == "chip, chip, backup, chip, chip, none"
    expect results().having("bib", "5").show("place time source press review")
      == "5 3:20:00.000 chip 5 -"
    expect review().show("reason bibs") == "prize 3"
  })
}

test "times from the video are official, and take their presses" {
  on_empty_disk(() => {
    run = run_race([""; 6], four_reads, six_presses, decisions: [
      "time,5,3:20:00.2,,Seen on video",
      "time,3,2:55:00.4,,Seen on video",
    ])
    expect run
      == decided(summary(presses: 6, used: 6, finishers: 6, recovered: 0, untimed: 0, items: 0))
    expect results().filled("place").show("bib") == "1, 2, 3, 4, 5, 6"
    expect results().show("source") == "chip, chip, official, chip, official, chip"
    expect results().having("bib", "3").show("place time source press review")
      == "3 2:55:00.400 official 3 -"
    expect results().having("bib", "5").show("place time source press review")
      == "5 3:20:00.200 official 5 -"
    expect review().show("reason bibs") == ""
  })
}

test "an official time doesn't replace a chip time" {
  on_empty_disk(() => {
    run = run_race([""; 6], four_reads, six_presses, decisions: [
      "time,3,2:55:00.4,,Seen on video",
      "time,4,3:09:59,,Seen on video",
    ])
    expect run
      == refusal("decisions.csv: line 3: bib 4 has a chip time, which has to be rejected first")
    expect saved_files() == (none, none)
  })
}

test "official times can lack a press or be contradicted, and don't confirm the clock" {
  on_empty_disk(() => {
    run = run_race(
      [""; 7],
      "{three_reads} 3,2:55:00",
      "0:25:00,7 {four_presses} 1:15:00,5 1:25:00,6",
      decisions: ["time,6,3:25:00,,Copied from the list", "time,7,2:26:00,,Seen on video"],
    )
    expect run
      == decided(summary(presses: 7, used: 6, finishers: 7, recovered: 1, untimed: 0, items: 4))
    expect results().filled("place").show("bib") == "7, 1, 2, 3, 4, 5, 6"
    expect results().show("source") == "official, chip, chip, chip, chip, backup, official"
    expect results().having("bib", "7").show("source press review")
      == "official - no_press bib_conflict"
    expect results().having("bib", "6").show("source press review") == "official 7 -"
    expect review().show("reason bibs")
      == "no_press 7, bib_conflict 7, unsure_clock 5, unclaimed_press -"
  })
}
