// Reading the files and the options.
import server/scenarios { read_file, run_command, write_file }
import ./helpers {
  decided_results, decided_review, decisions_csv, example_command, on_empty_disk, presses_csv,
  refusal, results, review, run_race, saved_files, summary, three_reads, with_example,
}

with scenarios

test "bad input is refused, and nothing is written" {
  with_example(() => {
    expect run_command("runners.csv x presses.csv --out out")
      == refusal("x: no such file or folder")
    expect run_command("runners.csv chips.csv presses.csv --out out --gun 9")
      == refusal("--gun must be H:MM:SS")
    expect run_command("{example_command} --tolerance 0s").exit_code == 2
    expect run_command("{example_command} --tolerance 61s").exit_code == 2
    write_file("presses.csv", "time,bib\n0:00:02\n0:00:01\n")
    expect run_command(example_command)
      == refusal("presses.csv: line 3: this press is earlier than the one before it")
    expect read_file("out/results.csv") is none
  })
}

test "any option but --decisions may be repeated, and an operand may look like --decisions" {
  with_example(() => {
    write_file("decisions.csv", decisions_csv)
    write_file("--decisions", presses_csv)
    options = "--gun 8:00:00 --gun 9:00:00 --out out --decisions decisions.csv"
    expect run_command("{options} -- runners.csv chips.csv --decisions").exit_code == 0
    expect saved_files() == (decided_results, decided_review)
  })
}

test "files are read as a spreadsheet saves them, and 007 isn't 7" {
  on_empty_disk(() => {
    write_file(
      "runners.csv",
      "\u{feff}Name, Bib ,Club,CATEGORY\r\n\"Ito, Mei\",1,Harriers,F; F40\r\n=1+1,2,,M\r\n"
        + ",,,\r\nBo,3\r\nAl,007,,M\r\n",
    )
    write_file("chips.csv", "Time,Bib\r\n3:10:00,7\r\n2:55:00,3\r\n2:41:00,2\r\n2:30:00,1\r\n")
    write_file("presses.csv", "TIME,BIB\r\n0:30:00, 1\r\n0:41:00\r\n0:55:00,3\r\n1:10:00\r\n")
    expect run_command("runners.csv chips.csv presses.csv --out out")
      == summary(presses: 4, used: 3, finishers: 3, recovered: 0, untimed: 1, items: 1)
    expect review().show("reason bibs") == "unknown_chip 7"
    expect results().show("bib name") == "1 Ito, Mei, 2 '=1+1, 3 Bo, 007 Al"
    expect results().having("bib", "007").show("time source") == "- none"
  })
}

test "a press that's out of order is refused with its line, and nothing is written" {
  on_empty_disk(() => {
    expect run_race([""; 4], "{three_reads} 3,2:55:00", "0:30:00,1 0:55:00,3 0:41:00,2 1:10:00,4")
      == refusal("presses.csv: line 4: this press is earlier than the one before it")
    expect saved_files() == (none, none)
  })
}
