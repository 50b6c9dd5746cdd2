// What the officials decided, and how it's read from their CSV file.
import csv
import ./chips
import ./race { BadInput, Race, Read, Row, parse_rows }
import ./race_time { Reading }
import ./review_item { Reason }
import ./swaps { Swaps }

// A chip's reads count as never made, up to and including a time from the gun if there is one.
pub data Rejection { until: Reading?, line: Int }

pub data OfficialTime { time: Reading, line: Int }

// Names a review item by its cells in review.csv.
pub data Settlement { reason: Reason, bibs: Text, time: Int?, note: Text, line: Int }

// Each action's rows, in the order of the file.
pub data Decisions {
  rejections: Map<Text, Rejection> = Map(),  // by chip
  swaps: Swaps = Swaps(),
  kept: Set<Text> = Set(),
  times: Map<Text, OfficialTime> = Map(),
  disqualified: Set<Text> = Set(),
  settlements: List<Settlement> = [],
}

const columns: [Str] = ["action", "bib", "time", "value", "note"]
const action_column = 0
const bib_column = 1
const time_column = 2
const value_column = 3
const note_column = 4

pub fn parse(text: Str, race: Race) -> Decisions {
  require_closed_quotes(text)
  from_rows(parse_rows(text, columns), race)
}

// CSV lets a quoted cell run on to later lines, where it would swallow their decisions. Any other
// mistake in a line is left for `parse_rows` to report.
fn require_closed_quotes(text: Str) {
  for at, line in text.lines() {
    // An editor shows a CR alone as a line break too.
    for piece in line.split('\r') {
      _ = csv.rows(piece, ',') catch e {
        if e.kind != :unclosed_quote { continue }
        fail BadInput {
          line: at + 1,
          problem: "a quote isn't closed on this line, and a row can't run on",
        }
      }
    }
  }
}

// The decisions have an entry for this row, under its own action.
spec fn has_row(decisions: Decisions, row: Row) -> Bool {
  [action, bib, _, value, note, ..] = row.cells else return false
  match action {
    "reject" => decisions.rejections.get(bib)?.line == row.line
    "swap" =>
      decisions.swaps.wearers.get(bib) == value and decisions.swaps.wearers.get(value) == bib
    "keep" => decisions.kept.has(bib)
    "time" => decisions.times.get(bib)?.line == row.line
    "dq" => decisions.disqualified.has(bib)
    "settle" => any it in decisions.settlements { it.line == row.line and it.note == note }
    else => false
  }
}

fn from_rows(rows: [Row], race: Race) -> Decisions {
  // No row is skipped, or replaced by a later one.
  claim if succeeds {
    every row in rows { has_row(result, row) }
  }

  claim if succeeds {
    every bib, _ in result.times { race.runners.has(bib) }
  }

  var decisions = Decisions {}
  for done, row in rows {
    invariant every i in 0..done { has_row(decisions, rows[i]) }

    match row.cells[action_column] {
      "reject" => {
        require_blank(row, [value_column])
        chip = row.bib(bib_column)
        if decisions.rejections.has(chip) { fail repeated(row) }
        until: Reading? = if row.cells[time_column].is_empty() {
          none
        } else {
          row.time(time_column)
        }

        decisions.rejections[chip] = Rejection { until, line: row.line }
      }
      "swap" => {
        require_blank(row, [time_column])
        (bib, other) = (runner_in(row, bib_column, race), runner_in(row, value_column, race))
        if decisions.is_swapped_or_kept(bib) { fail named_twice(row, bib) }
        if decisions.is_swapped_or_kept(other) or other == bib { fail named_twice(row, other) }
        decisions.swaps.add(bib, other)
      }
      "keep" => {
        require_blank(row, [time_column, value_column])
        bib = runner_in(row, bib_column, race)
        if decisions.is_swapped_or_kept(bib) { fail named_twice(row, bib) }
        decisions.kept.add(bib)
      }
      "time" => {
        require_blank(row, [value_column])
        bib = runner_in(row, bib_column, race)
        if decisions.times.has(bib) { fail repeated(row) }
        decisions.times[bib] = OfficialTime { time: row.time(time_column), line: row.line }
      }
      "dq" => {
        require_blank(row, [time_column, value_column])
        bib = runner_in(row, bib_column, race)
        if decisions.disqualified.has(bib) { fail repeated(row) }
        decisions.disqualified.add(bib)
      }
      "settle" => decisions.settlements.push(parse_settlement(row))
      else => fail row.error("\"{row.cells[action_column]}\" isn't an action")
    }

    if row.cells[note_column].is_empty() { fail row.error("the note is blank") }
  }

  decisions
}

fn Decisions.is_swapped_or_kept(self, bib: Text) -> Bool { @swaps.has(bib) or @kept.has(bib) }

fn named_twice(row: Row, bib: Str) -> BadInput {
  row.error("bib {bib} is named twice among the swap and keep rows")
}

fn require_blank(row: Row, unused: [Size]) {
  for column in unused {
    if not row.cells[column].is_empty() {
      fail row.error("{row.cells[action_column]} takes no {columns[column]}")
    }
  }
}

fn runner_in(row: Row, column: Size, race: Race) -> Text {
  bib = row.cells[column]
  if bib.is_empty() { fail row.error("the {columns[column]} is blank") }
  if not race.runners.has(bib) { fail row.error("bib {bib} isn't in the list of runners") }
  bib
}

fn repeated(row: Row) -> BadInput {
  row.error("bib {row.cells[bib_column]} already has a {row.cells[action_column]} row")
}

// The cells may be copied from review.csv, which puts a ' before a negative time or an odd bib.
fn parse_settlement(row: Row) -> Settlement {
  name = row.cells[value_column]
  reason = Reason.from_name(name) else fail row.error("\"{name}\" isn't a reason for review")
  if reason == :unused_decision {
    fail row.error("an unused decision can't be settled, so correct it or remove it")
  }

  time = race_time.parse_shown(csv.unescape_formula(row.cells[time_column]))
  if time is none and not row.cells[time_column].is_empty() { fail row.bad_time(time_column) }
  bibs = csv.unescape_formula(row.cells[bib_column])
  Settlement { reason, bibs, time, note: row.cells[note_column], line: row.line }
}

spec fn are_rejections_used(decisions: Decisions, race: Race) -> Bool {
  every chip, _ in decisions.rejections {
    any read in race.reads { read.chip == chip and is_rejected(decisions, read, race.gun) }
  }
}

spec fn is_rejected(decisions: Decisions, read: Read, gun: Int) -> Bool {
  decisions.rejections.get(read.chip) is some(rejection)
    and if rejection.until is some(until) { read.time - gun <= until }
}

// Returns the race as the officials say that it was. Items are settled later, once they're listed.
pub fn Decisions.apply(self, race: Race) -> Race {
  // A read only goes if it's rejected, and none is changed or made up.
  claim if succeeds {
    every read in race.reads { is_rejected(self, read, race.gun) or result.reads.has(read) }
  }

  claim if succeeds {
    every read in result.reads {
      race.reads.has(read) and not is_rejected(self, read, race.gun)
    }
  }

  // Each decision is obeyed, or else they're all refused.
  claim if succeeds { are_rejections_used(self, race) }
  claim if succeeds {
    every bib, official in @times { result.official_times.get(bib) == official.time }
  }

  claim if succeeds {
    every bib, _ in result.official_times { @times.has(bib) }
  }

  claim if succeeds {
    identical(result.swaps, @swaps)
      and result.kept == @kept
      and result.disqualified == @disqualified
  }

  claim if succeeds { chips.are_official_times_valid(result) }

  // No decision touches the rest of the evidence.
  claim if succeeds {
    identical(result.runners, race.runners) and identical(result.presses, race.presses)
  }

  claim if succeeds {
    result.gun == race.gun and result.earliest_finish == race.earliest_finish
  }

  reads = @unrejected_reads(race)
  Race {
    ..race,
    reads,
    swaps: @swaps,
    kept: @kept,
    official_times: @checked_times(race, reads),
    disqualified: @disqualified,
  }
}

fn Decisions.unrejected_reads(self, race: Race) -> List<Read> {
  claim if succeeds { are_rejections_used(self, race) }
  claim if succeeds {
    every read in race.reads { is_rejected(self, read, race.gun) or result.has(read) }
  }

  claim if succeeds {
    every read in result {
      race.reads.has(read) and not is_rejected(self, read, race.gun)
    }
  }

  removed = Set.of(race.reads.filter(read => @rejects(read, race.gun)).map(read => read.chip))
  prove every chip in removed {
    any read in race.reads { read.chip == chip and is_rejected(self, read, race.gun) }
  }

  for chip, rejection in @rejections {
    invariant every done, _ in @rejections { _rest.has(done) or removed.has(done) }

    if not removed.has(chip) {
      fail BadInput { line: rejection.line, problem: "this removes no read of chip {chip}" }
    }
  }

  race.reads.filter(read => not @rejects(read, race.gun))
}

fn Decisions.rejects(self, read: Read, gun: Reading) -> Bool {
  rejection = @rejections.get(read.chip) else return false
  until = rejection.until else return true
  read.time <= gun + until
}

// `reads` are those that are left after the rejects.
fn Decisions.checked_times(self, race: Race, reads: [Read]) -> Map<Text, Reading> {
  opening = race.gun + race.earliest_finish
  timed = Set.of(reads.filter_map(read => {
    bib = @swaps.wearer_of(read.chip)
    if read.time >= opening and @times.has(bib) { bib } else { none }
  }))

  var times = Map<Text, Reading>()
  for bib, official in @times {
    invariant every done, given in @times { _rest.has(done) or times.get(done) == given.time }

    OfficialTime { time, line } = official
    if time < race.earliest_finish {
      fail BadInput { line, problem: "this time is before the earliest finish" }
    }

    if timed.has(bib) {
      fail BadInput { line, problem: "bib {bib} has a chip time, which has to be rejected first" }
    }

    times[bib] = time
  }

  times
}
