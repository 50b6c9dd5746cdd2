// Saving the two files, whatever goes wrong.
import server/scenarios { check_concurrent, main_host, read_file, run_command, write_file }
import ./helpers {
  chips_csv, decisions_header, example_command, example_results, example_review, refusal, results,
  saved_files, with_example,
}

with scenarios

test "an input is never overwritten" {
  with_example(() => {
    name = each("results.csv", "review.csv")
    write_file(name, chips_csv)
    expect run_command("runners.csv {name} presses.csv --out .")
      == refusal("{name} would be overwritten, so choose another --out")
    expect read_file(name) == chips_csv
  })
}

test "the decisions are never overwritten" {
  with_example(() => {
    name = each("results.csv", "review.csv")
    write_file(name, decisions_header)
    expect run_command("runners.csv chips.csv presses.csv --decisions {name} --out .")
      == refusal("{name} would be overwritten, so choose another --out")
    expect read_file(name) == decisions_header
  })
}

test "new results aren't saved unless their review list is" {
  with_example(() => {
    write_file("out/review.csv/in_the_way", "")
    expect run_command(example_command).exit_code == 3
    expect read_file("out/results.csv") is none
  })
}

// The mat's missing read of Ana Costa turns up, so her recovered time no longer needs review.
const corrected_chips = chips_csv + "22,11:53:20.5\n"

test "a disk that fills up never leaves old results beside a new review list" {
  with_example(() => {
    expect run_command(example_command).exit_code == 0
    write_file("chips.csv", corrected_chips)

    // There's room for the review list, but not for the results as well.
    main_host().edit_disk(disk => disk.free_bytes = example_review.size)
    expect run_command(example_command).exit_code == 3
    expect read_file("out/results.csv") == example_results
    expect read_file("out/review.csv") == example_review
  })
}

test "whatever fails, results are only ever beside their own review list" {
  with_example(() => {
    expect run_command(example_command).exit_code == 0
    write_file("chips.csv", corrected_chips)
    simulate(() => { _ = run_command(example_command) })
    left = saved_files()

    expect run_command(example_command).exit_code == 0
    expect left.0 is none or left == (example_results, example_review) or left == saved_files()
  })
}

test "two runs at once leave both files from the same run" {
  other = example_command.replace("9:00:00", "8:59:00")
  with_example(() => check_concurrent(example_command, other))
}

test "a folder that can't be written ends with 3" {
  with_example(() => {
    write_file("out", "a file")
    expect run_command(example_command).exit_code == 3
  })
}

test "a name can't run as a formula in a spreadsheet" {
  with_example(() => {
    write_file("runners.csv", "bib,name,category\n1,=1+1,\n")
    _ = run_command(example_command)
    expect results().show("name") == "'=1+1"
  })
}
