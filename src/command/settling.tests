// Settling the items of the review list.
import server/scenarios
import ./helpers {
  decided, four_reads, on_empty_disk, results, review, run_race, six_presses, summary, three_reads,
}

with scenarios

test "a row settles an item within 0.25 s of it, or is listed as unused" {
  on_empty_disk(() => {
    run = run_race([""; 6], four_reads, six_presses, decisions: [
      "settle,3,2:55:00.25,prize,Video agrees",
      "settle,,3:20:00.251,unclaimed_press,A slip",
    ])
    counts = summary(presses: 6, used: 5, finishers: 5, recovered: 1, untimed: 1, items: 2)
    expect run == decided(counts, settled: 1)
    expect results().filled("place").show("bib") == "1, 2, 3, 4, 6"
    expect results().having("bib", "3").show("source press review") == "backup 3 -"
    expect results().having("bib", "5").show("source press review") == "none - -"
    expect review().show("reason bibs") == "prize 3, unclaimed_press -, unused_decision -"
    expect review().show("settled") == "Video agrees, -, -"
    expect review().having("reason", "unused_decision").show("time detail")
      == "- The decision on line 3 matches no item."
  })
}

test "an item is settled by its cells as they're listed, with or without a '" {
  on_empty_disk(() => {
    (reads, presses) = ("1,2:30:00 2,2:41:00 =9,2:45:00 3,0:00:05", "0:00:00 3:30:00,1 3:41:00,2")
    _ = run_race([""; 3], reads, presses, decisions: [])
    rows = review().map("bibs time reason", cells => "settle,{cells.join(",")},Seen")
    expect rows == [
      "settle,'=9,2:45:00.000,unknown_chip,Seen",
      "settle,3,,read_too_early,Seen",
      "settle,,'-1:00:00.000,unclaimed_press,Seen",
    ]

    mark = each("'", "")
    expect run_race(
      [""; 3],
      reads,
      presses,
      decisions: rows.map(row => row.replace("'", mark)),
    ).exit_code == 0
    expect review().show("settled") == "Seen, Seen, Seen"
  })
}

test "settling no_clock leaves the exit code at 1" {
  on_empty_disk(() => {
    expect run_race([""; 4], three_reads, "", decisions: [
      "settle,,,no_clock,The timer broke",
    ]).exit_code == 1
    expect review().show("settled") == "The timer broke"
  })
}
