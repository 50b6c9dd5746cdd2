// Formats what the command writes.
import csv
import ./backup_clock { BackupClock }
import ./race { Race }
import ./race_time
import ./results { Finish, Results }
import ./review_item { Item, Reason }

// Lists the finishers, and then the runners who have no time.
pub fn results_csv(race: Race, finishes: [Finish], items: [Item]) -> Text {
  reasons = reasons_by_bib(items.filter(item => item.settled is none))
  var sheet = csv.Writer.for_people(',', line_ending: :lf)
  sheet.write_row(["place", "bib", "name", "category", "time", "source", "press", "review"])
  var place = 0
  for finish in finishes {
    runner = race.runners.get(finish.bib) else panic("only runners are given a finish")
    is_disqualified = race.disqualified.has(finish.bib)
    if not is_disqualified { place += 1 }
    sheet.write_row([
      if is_disqualified { "DQ" } else { "{place}" },
      finish.bib,
      runner.name,
      runner.categories.join(";"),
      race_time.show(finish.time),
      finish.source.shown,
      finish.press.map(press => "{press + 1}") else "",
      reason_names(reasons, finish.bib),
    ])
  }

  finished = Set.of(finishes.map(finish => finish.bib))
  for bib, runner in race.runners {
    if finished.has(bib) { continue }
    category = runner.categories.join(";")
    mark = if race.disqualified.has(bib) { "DQ" } else { "" }
    sheet.write_row([mark, bib, runner.name, category, "", "none", "", reason_names(reasons, bib)])
  }

  sheet.take_text()
}

spec fn has_reason(reasons: Map<Text, List<Reason>>, bib: Text, reason: Reason) -> Bool {
  reasons.get(bib) is some(found) and found.has(reason)
}

fn reasons_by_bib(items: [Item]) -> Map<Text, List<Reason>> {
  // No reason hides another.
  claim every item in items {
    every bib in item.bibs { has_reason(result, bib, item.reason) }
  }

  var reasons = Map<Text, List<Reason>>()
  for done, item in items {
    invariant every i in 0..done {
      every bib in items[i].bibs { has_reason(reasons, bib, items[i].reason) }
    }

    for at, bib in item.bibs {
      invariant every i in 0..done {
        every earlier in items[i].bibs { has_reason(reasons, earlier, items[i].reason) }
      }

      invariant every i in 0..at { has_reason(reasons, item.bibs[i], item.reason) }

      reasons.get_or_insert(bib, []).push_unique(item.reason)
    }
  }

  reasons
}

fn reason_names(reasons: Map<Text, List<Reason>>, bib: Str) -> Text {
  found = reasons.get(bib) else return ""
  found.map(reason => reason.name).join(" ")
}

pub fn review_csv(items: [Item], has_decisions: Bool) -> Text {
  var sheet = csv.Writer.for_people(',', line_ending: :lf)
  var header: List<Text> = ["reason", "time", "bibs", "detail"]
  if has_decisions { header.push("settled") }
  sheet.write_row(header)
  for item in items {
    time = item.time.map(race_time.show) else ""
    settled = item.settled else ""
    sheet.write_row(
      [item.reason.name, time, item.listed_bibs(), item.detail, settled][..header.size]
    )
  }

  sheet.take_text()
}

// The lines that are printed after a run.
pub fn summary(
  race: Race,
  outcome: Results,
  items: [Item],
  has_decisions: Bool,
  left_out: Size?,
) -> Text {
  finishes = outcome.finishes
  recovered = finishes.count(finish => finish.source == :backup)
  used = finishes.count(finish => finish.press is not none)
  open = items.count(item => item.settled is none)
  var lines = """
    Backup clock: {outcome.clock.map(describe_clock) else "not found, so no press was used"}
    Presses: {race.presses.size}, of which {used} support a finisher
    Finishers: {finishes.size}, of whom {recovered} had their time recovered
    Runners with no time: {race.runners.size - finishes.size}
    Items to review: {open}
    """
  if has_decisions {
    lines.add("\nItems settled: {items.size - open}\nDisqualified: {race.disqualified.size}")
  }

  if left_out is some(count) { lines.add("\nItems left out: {count}") }
  lines
}

fn describe_clock(clock: BackupClock) -> Text {
  offset = clock.offset.round().to_int() else panic("an offset is within the clocks' range")
  direction = if clock.drift < 0.0 { "loses" } else { "gains" }
  hourly = (clock.drift.abs() * 3600.0).to_fixed(2)
  "offset {race_time.show(offset)} at the gun, {direction} {hourly} s an hour"
}
