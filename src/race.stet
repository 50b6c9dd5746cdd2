// What the crew recorded, and how it's read from their three CSV files.
import csv
import ./race_time { Reading }
import ./swaps { Swaps }

pub data Runner { name: Text, categories: List<Text> }

// The mat saw this chip, which goes by the bib that it was issued with, whoever wore it.
pub data Read { chip: Text, time: Reading }

// The time is on the backup clock. The bib is there if the crew noted one.
pub data Press { time: Reading, bib: Text? }

pub data Race {
  runners: Map<Text, Runner>,  // by bib
  reads: List<Read>,
  presses: List<Press>,          // in the order of pressing, so their times never fall
  gun: Reading = 0,              // on the mat's clock
  earliest_finish: Reading = 0,  // from the gun

  // The rest is what the officials decided, by the runners' bibs.
  swaps: Swaps = Swaps(),
  kept: Set<Text> = Set(),                     // those in a keep row
  official_times: Map<Text, Reading> = Map(),  // from the gun, in the order of their rows
  disqualified: Set<Text> = Set(),
}

// True if the officials have said which chip this runner wore, so the program mustn't swap it.
pub fn Race.is_chip_decided(self, bib: Text) -> Bool { @kept.has(bib) or @swaps.has(bib) }

pub data BadInput { line: Int, problem: Text }

pub fn parse_runners(text: Str) -> Map<Text, Runner> {
  var runners = Map<Text, Runner>()
  for row in parse_rows(text, ["bib", "name", "category"]) {
    bib = row.bib(0)
    if runners.has(bib) { fail row.error("bib {bib} is listed twice") }
    categories = row.cells[2].split(';').map(name => copy name.trim())
    runners[bib] = Runner {
      name: row.cells[1],
      categories: categories.filter(name => not name.is_empty()),
    }
  }

  runners
}

pub fn parse_reads(text: Str) -> List<Read> {
  parse_rows(text, ["bib", "time"]).map(row => Read { chip: row.bib(0), time: row.time(1) })
}

pub spec fn are_in_order(presses: [Press]) -> Bool {
  every j in 0..presses.size {
    every i in 0..j { presses[i].time <= presses[j].time }
  }
}

// Presses that are out of order are refused, since sorting them would reorder them.
pub fn parse_presses(text: Str) -> List<Press> {
  claim if succeeds { are_in_order(result) }

  var presses = List<Press>()
  for row in parse_rows(text, ["time", "bib"]) {
    time = row.time(0)
    if presses.last() is some(previous) and time < previous.time {
      fail row.error("this press is earlier than the one before it")
    }

    presses.push(Press { time, bib: if row.cells[1].is_empty() { none } else { row.cells[1] } })
  }

  presses
}

// The cells are trimmed, and in the order in which their columns were asked for.
pub data Row { line: Int, cells: List<Text> }

pub fn Row.error(self, problem: Str) -> BadInput { BadInput { line: @line, problem } }

pub fn Row.bib(self, column: Size) -> Text {
  if @cells[column].is_empty() { fail @error("the bib is blank") }
  @cells[column]
}

pub fn Row.time(self, column: Size) -> Reading {
  race_time.parse(@cells[column]) else fail @bad_time(column)
}

pub fn Row.bad_time(self, column: Size) -> BadInput {
  @error("expected a time such as 2:41:07.35, but found \"{@cells[column]}\"")
}

pub fn parse_rows(text: Str, columns: [Str]) -> List<Row> {
  read_rows(text, columns) catch csv.ParseError(e) {
    fail BadInput { line: e.line, problem: "{e.kind.message()}" }
  }
}

fn read_rows(text: Str, columns: [Str]) -> List<Row> {
  var reader = csv.reader(text, ','), rows = List<Row>()
  if not reader.next() {
    fail BadInput { line: 1, problem: "the header row is missing" }
  }

  names = reader.row.map(name => name.trim().lower_ascii())
  positions = columns.map(column => {
    if names.count(name => name == column) != 1 {
      fail BadInput { line: reader.line, problem: "expected one column called \"{column}\"" }
    }

    names.find_where(name => name == column) else panic("it was counted")
  })

  while reader.next() {
    if reader.row.all(cell => cell.is_blank()) { continue }
    if reader.row.size > names.size {
      fail BadInput { line: reader.line, problem: "the row has more cells than the header" }
    }

    // A row may leave off its last cells, as a press with no bib often does.
    cells = positions.map(at => if at < reader.row.size { copy reader.row[at].trim() } else { "" })
    rows.push(Row { line: reader.line, cells })
  }

  rows
}
