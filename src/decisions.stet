// What the officials decided, and how it's read from their CSV file.
import csv
import ./race { BadInput, Race, Row, parse_rows }
import ./race_time
import ./review_item { Reason }

// Names a review item by its cells in review.csv.
pub data Settlement { reason: Reason, bibs: Text, time: Int?, note: Text, line: Int }

// Each action's rows, in the order of the file.
pub data Decisions { disqualified: Set<Text> = Set(), settlements: List<Settlement> = [] }

const columns: [Str] = ["action", "bib", "time", "value", "note"]
const action_column = 0
const bib_column = 1
const time_column = 2
const value_column = 3
const note_column = 4

pub fn parse(text: Str, race: Race) -> Decisions {
  var decisions = Decisions {}
  for row in parse_rows(text, columns) {
    match row.cells[action_column] {
      "dq" => {
        require_blank(row, [time_column, value_column])
        bib = runner_in(row, bib_column, race)
        if decisions.disqualified.has(bib) { fail repeated(row) }
        decisions.disqualified.add(bib)
      }
      "settle" => decisions.settlements.push(parse_settlement(row))
      else => fail row.error("\"{row.cells[action_column]}\" isn't an action")
    }

    if row.cells[note_column].is_empty() { fail row.error("the note is blank") }
  }

  decisions
}

fn require_blank(row: Row, unused: [Size]) {
  for column in unused {
    if not row.cells[column].is_empty() {
      fail row.error("{row.cells[action_column]} takes no {columns[column]}")
    }
  }
}

fn runner_in(row: Row, column: Size, race: Race) -> Text {
  bib = row.cells[column]
  if bib.is_empty() { fail row.error("the {columns[column]} is blank") }
  if not race.runners.has(bib) { fail row.error("bib {bib} isn't in the list of runners") }
  bib
}

fn repeated(row: Row) -> BadInput {
  row.error("bib {row.cells[bib_column]} already has a {row.cells[action_column]} row")
}

// The cells may be copied from review.csv, which puts a ' before a negative time or an odd bib.
fn parse_settlement(row: Row) -> Settlement {
  name = row.cells[value_column]
  reason = Reason.from_name(name) else fail row.error("\"{name}\" isn't a reason for review")
  if reason == :unused_decision {
    fail row.error("an unused decision can't be settled, so correct it or remove it")
  }

  time = race_time.parse_shown(csv.unescape_formula(row.cells[time_column]))
  if time is none and not row.cells[time_column].is_empty() { fail row.bad_time(time_column) }
  bibs = csv.unescape_formula(row.cells[bib_column])
  Settlement { reason, bibs, time, note: row.cells[note_column], line: row.line }
}

// Returns the race as the officials say that it was. Items are settled later, once they're listed.
pub fn Decisions.apply(self, take race: Race) -> Race {
  Race { ..race, disqualified: @disqualified }
}
