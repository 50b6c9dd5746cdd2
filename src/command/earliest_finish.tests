// Reads and presses that are too early to be a finish.
import server/scenarios
import ./helpers {
  four_presses, on_empty_disk, refusal, results, review, run_race, saved_files, summary,
  three_reads,
}

with scenarios

test "a runner who is read at the start and drops out doesn't win" {
  on_empty_disk(() => {
    expect run_race([""; 5], "5,0:00:05 {three_reads}", four_presses)
      == summary(presses: 4, used: 4, finishers: 4, recovered: 1, untimed: 1, items: 2)
    expect results().filled("place").show("bib") == "1, 2, 3, 4"
    expect review().show("reason bibs") == "prize 3, read_too_early 5"
  })
}

test "the start may cross the finish mat" {
  on_empty_disk(() => {
    early = "6,8:50:00 5,8:55:00 1,9:00:01 2,9:00:01.2 3,9:00:01.5 4,9:00:02 5,9:00:02.2"
    expect run_race(
      [""; 6],
      "{early} 5,10:49:59.999 1,11:30:00 2,11:41:00 4,12:10:00",
      four_presses,
      "--gun 9:00:00",
    ) == summary(presses: 4, used: 4, finishers: 4, recovered: 1, untimed: 2, items: 3)
    expect results().filled("place").show("bib") == "1, 2, 3, 4"
    expect review().show("reason bibs") == "prize 3, read_before_gun 6, read_too_early 5"
    expect results().show("time") == "2:30:00.000, 2:41:00.000, 2:55:00.000, 3:10:00.000, -, -"
  })
}

test "the earliest finish is 1:50:00 unless it's given" {
  on_empty_disk(() => {
    (time, expected) = each(("1:49:59.999", "1, 2, 3, 4"), ("1:50:00", "5, 1, 2, 3, 4"))
    expect run_race([""; 5], "5,{time} {three_reads}", four_presses).exit_code == 0
    expect results().filled("place").show("bib") == expected
  })
}

test "neither a read nor a press gives a time before the earliest finish" {
  on_empty_disk(() => {
    (reads, presses) = ("5,2:29:59.999 {three_reads}", "0:29:00,6 {four_presses}")
    expect run_race([""; 6], reads, presses, "--earliest-finish 2:30:00")
      == summary(presses: 5, used: 4, finishers: 4, recovered: 1, untimed: 2, items: 3)
    expect results().filled("place").show("bib") == "1, 2, 3, 4"
    expect review().show("reason bibs") == "prize 3, unused_note 6, read_too_early 5"
  })
}

test "a malformed earliest finish is refused, and nothing is written" {
  on_empty_disk(() => {
    expect run_race([""; 5], three_reads, four_presses, "--earliest-finish soon")
      == refusal("--earliest-finish must be H:MM:SS")
    expect saved_files() == (none, none)
  })
}
