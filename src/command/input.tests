// Reading the files and the options.
import server/scenarios { read_file, run_command, write_file }
import ./helpers {
  decided_results, decided_review, decisions_csv, example_command, presses_csv, refusal,
  saved_files, with_example,
}

with scenarios

test "bad input is refused, and nothing is written" {
  with_example(() => {
    expect run_command("runners.csv x presses.csv --out out")
      == refusal("x: no such file or folder")
    expect run_command("runners.csv chips.csv presses.csv --out out --gun 9")
      == refusal("--gun must be H:MM:SS")
    expect run_command("{example_command} --tolerance 0s").exit_code == 2
    expect run_command("{example_command} --tolerance 61s").exit_code == 2
    write_file("presses.csv", "time,bib\n0:00:02\n0:00:01\n")
    expect run_command(example_command)
      == refusal("presses.csv: line 3: this press is earlier than the one before it")
    expect read_file("out/results.csv") is none
  })
}

test "any other option may be repeated, and an operand may look like that one" {
  with_example(() => {
    write_file("decisions.csv", decisions_csv)
    write_file("--decisions", presses_csv)
    options = "--gun 8:00:00 --gun 9:00:00 --out out --decisions decisions.csv"
    expect run_command("{options} -- runners.csv chips.csv --decisions").exit_code == 0
    expect saved_files() == (decided_results, decided_review)
  })
}
