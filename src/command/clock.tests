// Finding the backup clock, and doubting it.
import server/scenarios { CommandResult, run_command, write_file }
import ./helpers {
  Finisher, example_command, four_presses, on_empty_disk, record, results, review, run_race,
  summary, three_reads, with_example,
}

with scenarios

test "with no usable presses, the chip times are written and the exit code is 1" {
  with_example(() => {
    write_file("presses.csv", "time,bib\n")
    run = run_command(example_command)
    expect run.exit_code == 1 and run.stdout.starts_with("Backup clock: not found")
    expect results().having("source", "chip").size() == 14
  })
}

test "times from before the mat works, and after it fails for good, are listed" {
  on_empty_disk(() => {
    presses = "0:25:00,7 {four_presses} 1:15:00,5 1:25:00,6"
    expect run_race([""; 7], "{three_reads} 3,2:55:00", presses)
      == summary(presses: 7, used: 7, finishers: 7, recovered: 3, untimed: 0, items: 4)
    expect results().filled("place").show("bib") == "7, 1, 2, 3, 4, 5, 6"
    expect review().show("reason bibs") == "prize 7, unsure_clock 7, unsure_clock 5, unsure_clock 6"
  })
}

test "a timer that's paused while the mat is down puts the times in between in doubt" {
  on_empty_disk(() => {
    (reads, presses) = record(200, bib => {
      (time, paused) = (9600 + 36 * bib, if bib > 20 { 20 } else { 0 })
      Finisher { time, is_read: bib <= 10 or bib > 190, pressed: time - paused }
    })

    expect run_race([""; 200], reads, presses) == CommandResult {
      stdout: """
        Backup clock: offset -1:59:31.387 at the gun, loses 10.52 s an hour
        Presses: 200, of which 200 support a finisher
        Finishers: 200, of whom 180 had their time recovered
        Runners with no time: 0
        Items to review: 180

        """,
    }

    expect review().show("reason bibs")
      == List.filled_by(180, at => "unsure_clock {at + 11}").join(", ")
    expect results().having("bib", "21").show("place time source press review")
      == "21 2:52:17.586 backup 21 unsure_clock"
  })
}

test "five recovered times in a row are unsure, and four aren't" {
  on_empty_disk(() => {
    (reads, presses) = record(22, bib => {
      time = 9000 + 60 * bib + bib * bib
      Finisher { time, is_read: bib is not 6..=9 | 14..=18, pressed: time }
    })

    expect run_race([""; 22], reads, presses)
      == summary(presses: 22, used: 22, finishers: 22, recovered: 9, untimed: 0, items: 5)
    expect review().show("reason bibs")
      == List.filled_by(5, at => "unsure_clock {at + 14}").join(", ")
    expect results().having("source", "backup").show("bib") == "6, 7, 8, 9, 14, 15, 16, 17, 18"
  })
}

// The seconds from 2:30:00 to the first of 600 finishers, and from each of them to the next. They
// are 3 to 9 in the middle third, which the timer covers, and 15 to 35 on either side of it. So
// nearly all of the 400 most isolated chips, which vote for the clock, have no press.
//
// The numbers have no pattern, but aren't just any. They're from a race that once got no clock,
// because the vote gives no convincing one. So it takes `find_by_bibs`. With other numbers the two
// bibs might win the vote, and the test would pass without it.
const gaps = """
  19 33 17 23 18 30 29 30 35 27 21 18 30 15 27 28 34 15 29 23 22 33 18 25 15 15 15 35 32 15 27 21 28
  15 31 22 29 30 32 22 26 22 22 29 24 15 28 32 35 18 20 35 24 18 25 31 28 31 21 24 24 33 30 31 27 33
  16 30 22 27 28 20 26 32 26 17 29 31 18 20 31 27 26 30 15 30 16 24 34 33 33 27 35 20 20 31 22 15 21
  32 32 22 27 31 26 33 26 29 23 32 34 15 27 31 19 31 32 21 28 16 30 26 33 32 21 31 28 30 26 28 26 15
  32 32 34 34 25 29 34 15 22 35 20 32 33 20 17 32 23 16 17 17 15 29 15 23 22 23 18 34 20 26 24 17 20
  20 23 31 20 23 35 24 29 25 30 30 18 15 24 27 25 28 21 23 18 23 31 21 34 28 15 22 15 27 19 16 20 29
  31 28 7 9 4 8 9 8 7 6 4 7 8 3 6 8 7 9 5 8 8 6 3 8 5 4 4 3 5 3 9 3 5 5 8 4 6 7 5 4 3 7 9 3 7 9 4 7
  6 4 9 9 9 9 8 7 7 3 6 4 5 3 4 7 8 6 7 4 6 3 8 6 5 7 6 3 5 7 9 6 5 3 4 4 9 5 9 7 9 4 5 6 4 5 8 3 9
  6 7 5 9 8 7 6 9 7 4 3 8 3 3 4 4 4 7 4 5 9 5 7 7 9 5 5 5 5 3 5 4 9 7 9 8 6 4 7 7 9 3 5 3 6 3 6 9 9
  4 9 4 5 3 7 7 9 6 3 7 7 4 7 3 5 5 5 7 7 3 6 5 3 9 3 9 5 3 7 8 3 3 6 3 9 9 3 4 4 9 7 6 4 3 6 4 8 4
  4 8 9 3 6 6 9 7 24 32 23 30 25 18 21 35 25 16 15 15 24 34 25 29 27 25 27 17 17 25 34 29 18 23 21
  34 32 30 26 23 20 32 21 24 21 22 26 17 23 17 29 17 35 33 35 25 22 27 24 16 25 20 25 33 24 22 25 18
  32 34 33 34 17 22 22 15 22 27 17 23 32 17 17 15 35 15 24 26 30 30 19 18 31 25 17 31 20 20 19 19 25
  24 18 31 34 24 19 21 19 32 16 25 34 32 21 20 24 28 32 20 16 22 23 17 29 28 32 23 32 29 32 29 15 27
  25 20 23 30 15 35 28 33 15 16 26 33 19 33 19 19 23 23 27 33 27 20 34 17 22 30 15 20 31 25 31 35 29
  35 22 22 25 30 30 22 28 25 32 34 35 23 35 22 16 17 31 35 26 20 31 21 24 24 24 32 26 20 29 34 17 18
  34 31 33 27 20 19 23
  """

test "two noted bibs give the clock of a timer that only covers the busy middle" {
  on_empty_disk(() => {
    seconds = gaps.words().map(gap => gap.to_int() else panic("it's a number"))
    (reads, presses) = record(600, bib => {
      (time, is_missed) = (9000 + seconds[..bib].sum(), bib is 240 | 280 | 320 | 360)
      Finisher {
        time,
        is_read: not is_missed,
        pressed: if 200 < bib <= 400 { time } else { none },
        is_noted: is_missed or bib is 250 | 350,
      }
    })

    expect run_race([""; 600], reads, presses)
      == summary(presses: 200, used: 200, finishers: 600, recovered: 4, untimed: 0, items: 3)
    expect review().show("reason bibs") == "no_press 1, no_press 2, no_press 3"
    expect results().having("source", "backup").show("bib time")
      == "240 3:58:05.000, 280 4:02:08.000, 320 4:06:09.000, 360 4:10:01.000"
  })
}

test "a timer that gains time is corrected, though no noted bib has a chip time" {
  on_empty_disk(() => {
    expect run_race(
      [""; 8],
      "1,2:30:00 2,2:44:20 3,3:08:20 4,3:30:20 6,4:39:00 7,5:01:40 8,5:50:00",
      "0:30:04.5, 0:44:24.93, 1:08:25.65, 1:30:26.31, 1:53:27,5 2:39:08.37, 3:01:49.05, 3:50:10.5,",
    )
      == CommandResult {
        stdout: """
          Backup clock: offset -2:00:00.000 at the gun, gains 1.80 s an hour
          Presses: 8, of which 8 support a finisher
          Finishers: 8, of whom 1 had their time recovered
          Runners with no time: 0
          Items to review: 0

          """,
      }

    expect review().size() == 0
    expect results().having("bib", "5").show("time source") == "3:53:20.000 backup"
  })
}

test "one press with a chip gives no clock, so a missed runner who was noted gets no time" {
  on_empty_disk(() => {
    expect run_race([""; 4], three_reads, "0:30:00,1 0:55:00,3") == CommandResult {
      exit_code: 1,
      stdout: """
        Backup clock: not found, so no press was used
        Presses: 2, of which 0 support a finisher
        Finishers: 3, of whom 0 had their time recovered
        Runners with no time: 1
        Items to review: 2

        """,
    }

    expect review().show("reason bibs") == "no_clock -, unused_note 3"
    expect results().filled("press").size() == 0
    expect results().having("bib", "3").show("time source") == "- none"
  })
}
