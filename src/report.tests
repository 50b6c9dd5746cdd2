import ./sample { race_with }

test "the summary says whether the clock gains or loses" {
  expect describe_clock(BackupClock { offset: 61_005.6, drift: 0.000_1 })
    == "offset 0:01:01.006 at the gun, gains 0.36 s an hour"
  expect describe_clock(BackupClock { offset: -500.0, drift: -0.000_1 })
    == "offset -0:00:00.500 at the gun, loses 0.36 s an hour"
}

// a has a time, b has none, and q isn't a runner.
type Bib = a | b | q

test "the review column has each of a runner's reasons once, in the order of the list" (
  listed: List<(Reason, List<Bib>)>,
) {
  items = listed.map(((reason, bibs)) => {
    Item { reason, bibs: bibs.map(bib => copy bib.name), detail: "" }
  })

  finish = Finish { bib: "a", time: 900_000, source: :backup, press: 4 }
  sheet = results_csv(race_with("", "a@900"), [finish], items)

  for (bib, cells) in [(Bib.a, "1,a,a,M,0:15:00.000,backup,5,"), (Bib.b, ",b,b,M,,none,,")] {
    reasons = listed.filter(((_, bibs)) => bibs.has(bib)).map(((reason, _)) => reason)
    expect sheet.lines().has(cells + Set.of(reasons).map(reason => reason.name).join(" "))
  }
}
