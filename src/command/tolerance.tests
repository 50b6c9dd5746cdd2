// What --tolerance decides.
import server/scenarios { run_command, write_file }
import ./helpers {
  Finisher, chips_csv, example_command, on_empty_disk, presses_csv, record, results, review,
  run_race, summary, with_example,
}

with scenarios

test "the tolerance is 1.5 s unless it's given" {
  with_example(() => {
    (last_of_three, expected) = each(("12:30:00.2", true), ("12:30:00.201", false))
    write_file("chips.csv", chips_csv.replace("12:29:59.9", last_of_three))
    expect run_command(example_command).exit_code == 0
    expect results().having("bib", "25").show("review").contains("crowd") == expected
  })
}

test "the tolerance says how far a press may be from its finisher" {
  with_example(() => {
    // Sam Okafor's press comes 2 s late.
    write_file("presses.csv", presses_csv.replace("1:07:17", "0:58:44.30,\n1:07:17"))
    (option, expected) = each(("", "chip - -"), (" --tolerance 3s", "chip 6 -"))
    expect run_command(example_command + option).exit_code == 0
    expect results().having("bib", "14").show("source press review") == expected
  })
}

test "the tolerance sets the margin for a prize" {
  with_example(() => {
    // Mei Ito wins F, 3.5 s ahead of Ana Costa's recovered time.
    write_file("chips.csv", chips_csv.replace("11:49:33.1", "11:53:17.0"))
    write_file("presses.csv", presses_csv.replace("0:49:34.40", "0:53:18.30"))
    (option, expected) = each(("", "backup 5 -"), (" --tolerance 2s", "backup 5 prize"))
    expect run_command("{example_command} --category-prizes 1{option}").exit_code == 0
    expect results().having("bib", "22").show("source press review") == expected
  })
}

test "the tolerance says what's a crowd" {
  with_example(() => {
    // Eva Lind is the second of three who finish in 1.2 s.
    (tolerance, expected) = each(("1200ms", "chip - crowd_mismatch"), ("1199ms", "chip - -"))
    expect run_command("{example_command} --tolerance {tolerance}").exit_code == 0
    expect results().having("bib", "25").show("source press review") == expected
  })
}

test "a wide tolerance makes one long crowd, which is listed in even pieces" {
  on_empty_disk(() => {
    // After the first four, 21 runners finish 2 s apart from 3:20:00.
    first_four: List<Int> = [9000, 9660, 10_500, 11_400]
    times = first_four + List.filled_by(21, at => 12_000 + 2 * at)
    (reads, presses) = record(25, bib => {
      Finisher { time: times[bib - 1], is_read: true, pressed: times[bib - 1] }
    })

    expect run_race([""; 25], reads, presses, "--tolerance 4s")
      == summary(presses: 25, used: 25, finishers: 25, recovered: 0, untimed: 0, items: 2)
    expect review().show("reason bibs")
      == "crowd 5 6 7 8 9 10 11 12 13 14 15, crowd 16 17 18 19 20 21 22 23 24 25"
    supported = results().having("source", "chip").filled("press")
    expect supported.map("bib time", cells => cells.join(",")).join(" ") == reads
  })
}
