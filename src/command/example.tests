// The example race that README.md shows.
import server/scenarios { CommandResult, read_file, run_command, write_file }
import ./helpers {
  decided_results, decided_review, decisions_csv, example_command, example_results, example_review,
  review, saved_files, with_example,
}

with scenarios

test "the example race gives the summary and the files that README.md shows" {
  with_example(() => {
    expect run_command(example_command) == CommandResult {
      stdout: """
        Backup clock: offset -1:59:59.911 at the gun, gains 0.41 s an hour
        Presses: 15, of which 14 support a finisher
        Finishers: 16, of whom 2 had their time recovered
        Runners with no time: 1
        Items to review: 5

        """,
    }

    expect read_file("out/results.csv") == example_results
    expect read_file("out/review.csv") == example_review
  })
}

test "the example's decisions leave no item open, in any order" {
  with_example(() => {
    lines = decisions_csv.lines()
    write_file(
      "decisions.csv",
      each(decisions_csv, "{lines[0]}\n{lines[1..].reversed().join("\n")}"),
    )
    expect run_command("{example_command} --decisions decisions.csv") == CommandResult {
      stdout: """
        Backup clock: offset -1:59:59.911 at the gun, gains 0.41 s an hour
        Presses: 15, of which 15 support a finisher
        Finishers: 17, of whom 1 had their time recovered
        Runners with no time: 0
        Items to review: 0
        Items settled: 1
        Disqualified: 1

        """,
    }

    expect saved_files() == (decided_results, decided_review)
  })
}
