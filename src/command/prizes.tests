// Which places win, and which winners go to review.
import server/scenarios { run_command, write_file }
import ./helpers {
  chips_csv, example_command, four_presses, on_empty_disk, presses_csv, results, review, run_race,
  runners_csv, summary, three_reads, with_example,
}

with scenarios

test "the options say how many places win" {
  with_example(() => {
    // Ana Costa is 5th and 2nd in F. Ivan Petrov is 8th and 5th in M.
    (options, expected) = each(
      ("--category-prizes 1", 0),
      ("--category-prizes 1 --overall-prizes 5", 1),
      ("--category-prizes 5", 2),
    )
    expect run_command("{example_command} {options}").exit_code == 0
    expect review().having("reason", "prize").size() == expected
  })
}

test "unless the options say otherwise, third place wins and fourth doesn't" {
  with_example(() => {
    // The first four are all in M, and the mat misses the third or the fourth.
    (read, bib, expected) =
      each(("13,11:44:10.5\n", "13", "backup 3 prize"), ("21,11:49:33.1\n", "21", "backup 4 -"))
    write_file("runners.csv", runners_csv.replace("Mei Ito,F", "Ken Ito,M"))
    write_file("chips.csv", chips_csv.replace(read, ""))
    write_file("presses.csv", presses_csv.replace("0:44:11.61,", "0:44:11.61,13"))
    other_prizes = each("--overall-prizes", "--category-prizes")
    expect run_command("{example_command} {other_prizes} 0").exit_code == 0
    expect results().having("bib", bib).show("source press review") == expected
  })
}

test "a crowd doesn't hide a prize in the results" {
  with_example(() => {
    write_file("chips.csv", chips_csv.replace("11:58:41.0", "11:53:20.1\n28,11:53:21.0"))
    write_file("presses.csv", presses_csv.replace("21.83,22", "21.4\n0:53:21.83,22\n0:53:22.3"))
    expect run_command(example_command).exit_code == 0
    expect results().having("bib", "22").show("source press review")
      == "backup 6 prize crowd_mismatch"
  })
}

test "a winner whom the crew never saw is listed, and doesn't safely fill a place" {
  on_empty_disk(() => {
    (time, option) = each(("2:20:00", ""), ("0:00:05", "--earliest-finish 0:00:00"))
    expect run_race([""; 5], "5,{time} {three_reads}", four_presses, option)
      == summary(presses: 4, used: 4, finishers: 5, recovered: 1, untimed: 0, items: 2)
    expect results().filled("place").show("bib") == "5, 1, 2, 3, 4"
    expect review().show("reason bibs") == "prize 3, no_press 5"
    expect results().having("bib", "5").show("source press review") == "chip - no_press"
  })
}

test "an unseen winner of two categories is listed once, and a runner who wins nothing isn't" {
  on_empty_disk(() => {
    expect run_race(
      ["M", "M", "M", "M", "F;F40", "F", "M"],
      "{three_reads} 3,2:55:00 5,2:58:00 7,3:05:00",
      "0:30:00,1 0:41:00,2 0:55:00,3 1:02:00,6 1:10:00,4",
      "--category-prizes 1",
    ) == summary(presses: 5, used: 5, finishers: 7, recovered: 1, untimed: 0, items: 2)
    expect results().filled("place").show("bib") == "1, 2, 3, 5, 6, 7, 4"
    expect review().show("reason bibs") == "prize 6, no_press 5"
  })
}
