// Formats what the command writes.
import csv
import ./race { Race }
import ./race_time
import ./results { Finish }

// Lists the finishers, and then the runners who have no time.
pub fn results_csv(race: Race, finishes: [Finish]) -> Text {
  var sheet = csv.Writer.for_people(',', line_ending: :lf)
  sheet.write_row(["place", "bib", "name", "category", "time", "source"])
  for at, finish in finishes {
    runner = race.runners.get(finish.bib) else panic("only runners are given a finish")
    sheet.write_row([
      "{at + 1}",
      finish.bib,
      runner.name,
      runner.categories.join(";"),
      race_time.show(finish.time),
      finish.source.name,
    ])
  }

  finished = Set.of(finishes.map(finish => finish.bib))
  for bib, runner in race.runners {
    if finished.has(bib) { continue }
    sheet.write_row(["", bib, runner.name, runner.categories.join(";"), "", "none"])
  }

  sheet.take_text()
}
