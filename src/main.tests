// These tests run the real main on a simulated machine.
import server/scenarios { CommandResult, check_concurrent, read_file, run_command, write_file }

const runners_csv: Str = embed "../example/runners.csv"
const chips_csv: Str = embed "../example/chips.csv"
const presses_csv: Str = embed "../example/presses.csv"
const example_results: Str = embed "../example/expected/results.csv"
const example_review: Str = embed "../example/expected/review.csv"
const example_command = "runners.csv chips.csv presses.csv --gun 9:00:00 --out out"

fn with_example(scene: fn()) {
  scenarios.run(main, autostart: false, files: [], () => {
    write_file("runners.csv", runners_csv)
    write_file("chips.csv", chips_csv)
    write_file("presses.csv", presses_csv)
    scene()
  })
}

fn refusal(message: Str) -> CommandResult {
  CommandResult { exit_code: 2, stderr: "chiptimes: {message}\n" }
}

test "the example race" with scenarios {
  with_example(() => {
    expect run_command(example_command) == CommandResult {
      stdout: """
        Backup clock: offset -1:59:59.911 at the gun, gains 0.41 s an hour
        Presses: 15, of which 14 support a finisher
        Finishers: 16, of whom 2 had their time recovered
        Runners with no time: 1
        Items to review: 5

        """,
    }

    expect read_file("out/results.csv") == example_results
    expect read_file("out/review.csv") == example_review
  })
}

test "the options say how many places win" with scenarios {
  with_example(() => {
    // Ana Costa is 5th and 2nd in F. Ivan Petrov is 8th and 5th in M.
    (options, expected) = each(
      ("--category-prizes 1", 0),
      ("--category-prizes 1 --overall-prizes 5", 1),
      ("--category-prizes 5", 2),
    )
    expect run_command("{example_command} {options}").exit_code == 0
    expect read_file("out/review.csv") is some(text) and text.count("\nprize,") == expected
  })
}

test "with no usable presses, the chip times are written and the exit code is 1" with scenarios {
  with_example(() => {
    write_file("presses.csv", "time,bib\n")
    run = run_command(example_command)
    expect run.exit_code == 1 and run.stdout.starts_with("Backup clock: not found")
    expect read_file("out/results.csv") is some(text) and text.count(",chip,") == 14
  })
}

test "bad input is refused, and nothing is written" with scenarios {
  with_example(() => {
    expect run_command("runners.csv x presses.csv --out out")
      == refusal("x: no such file or folder")
    expect run_command("runners.csv chips.csv presses.csv --out out --gun 9")
      == refusal("--gun must be H:MM:SS")
    expect run_command("{example_command} --tolerance 0s").exit_code == 2
    write_file("presses.csv", "time,bib\n0:00:02\n0:00:01\n")
    expect run_command(example_command)
      == refusal("presses.csv: line 3: this press is earlier than the one before it")
    expect read_file("out/results.csv") is none
  })
}

test "an input is never overwritten" with scenarios {
  with_example(() => {
    name = each("results.csv", "review.csv")
    write_file(name, chips_csv)
    expect run_command("runners.csv {name} presses.csv --out .")
      == refusal("{name} would be overwritten, so choose another --out")
    expect read_file(name) == chips_csv
  })
}

test "new results aren't saved unless their review list is" with scenarios {
  with_example(() => {
    write_file("out/review.csv/in_the_way", "")
    expect run_command(example_command).exit_code == 3
    expect read_file("out/results.csv") is none
  })
}

test "two runs at once leave both files from the same run" with scenarios {
  other = example_command.replace("9:00:00", "8:59:00")
  with_example(() => check_concurrent(example_command, other))
}

test "a folder that can't be written ends with 3" with scenarios {
  with_example(() => {
    write_file("out", "a file")
    expect run_command(example_command).exit_code == 3
  })
}

test "a name can't run as a formula in a spreadsheet" with scenarios {
  with_example(() => {
    write_file("runners.csv", "bib,name,category\n1,=1+1,\n")
    _ = run_command(example_command)
    expect read_file("out/results.csv") is some(text) and text.contains("'=1+1")
  })
}
