// What the tests of the whole command share. They run the real main on a simulated machine.
import csv
import server/scenarios { CommandResult, read_file, run_command, write_file }
import ../main
import ../race_time

pub const runners_csv: Str = embed "../../example/runners.csv"
pub const chips_csv: Str = embed "../../example/chips.csv"
pub const presses_csv: Str = embed "../../example/presses.csv"
pub const example_results: Str = embed "../../example/expected/results.csv"
pub const example_review: Str = embed "../../example/expected/review.csv"
pub const decisions_csv: Str = embed "../../example/decisions.csv"
pub const decided_results: Str = embed "../../example/decided/results.csv"
pub const decided_review: Str = embed "../../example/decided/review.csv"
pub const example_command = "runners.csv chips.csv presses.csv --gun 9:00:00 --out out"
pub const decisions_header = "action,bib,time,value,note\n"

pub fn on_empty_disk(scene: fn()) { scenarios.run(main.main, autostart: false, files: [], scene) }

// The disk starts with the example race, which `example_command` runs.
pub fn with_example(scene: fn()) {
  on_empty_disk(() => {
    write_file("runners.csv", runners_csv)
    write_file("chips.csv", chips_csv)
    write_file("presses.csv", presses_csv)
    scene()
  })
}

// Runs a race whose runners have the bibs 1, 2 and so on, with one entry each in `categories`. So
// `[""; 5]` is five runners with no category. `reads` and `presses` are the rows of those files,
// with spaces between them. `--decisions` is passed if `decisions` is, even with no rows.
pub fn run_race(
  categories: [Str],
  reads: Str,
  presses: Str,
  options: Str = "",
  decisions: List<Text>? = none,
) -> CommandResult {
  var runners = "bib,name,category\n", command = "runners.csv chips.csv presses.csv --out out"
  for at, category in categories { runners.add("{at + 1},Runner {at + 1},{category}\n") }
  write_file("runners.csv", runners)
  write_file("chips.csv", "bib,time {reads} ".replace(" ", "\n"))
  write_file("presses.csv", "time,bib {presses} ".replace(" ", "\n"))
  if decisions is some(rows) {
    write_file("decisions.csv", "{decisions_header}{rows.join("\n")}\n")
    command.add(" --decisions decisions.csv")
  }

  run_command("{command} {options}".trim())
}

// One runner of a race that's too long to write out. Both times are in seconds from the gun.
pub data Finisher { time: Int, is_read: Bool, pressed: Int?, is_noted: Bool = true }

// Returns the reads and the presses of runners 1 to `size`, as `run_race` takes them. The timer was
// started two hours after the gun.
pub fn record(size: Size, finisher_of: fn(Int) -> Finisher) -> (Text, Text) {
  var reads = List<Text>(), presses = List<Text>()
  for bib in 1..=size {
    finisher = finisher_of(bib)
    if finisher.is_read { reads.push("{bib},{race_time.show(1000 * finisher.time)}") }
    pressed = finisher.pressed else continue
    note = if finisher.is_noted { "{bib}" } else { "" }
    presses.push("{race_time.show(1000 * (pressed - 7200))},{note}")
  }

  (reads.join(" "), presses.join(" "))
}

// Four runners finish, and the mat misses the third.
pub const three_reads = "1,2:30:00 2,2:41:00 4,3:10:00"
pub const four_presses = "0:30:00,1 0:41:00,2 0:55:00,3 1:10:00,4"

// Six runners finish. The mat misses the third and the fifth, and only the third is noted.
pub const four_reads = "{three_reads} 6,3:40:00"
pub const six_presses = "{four_presses} 1:20:00, 1:40:00,6"

// Five runners finish. Two presses are slips, and the fifth is noted at one 10 minutes early.
pub const five_reads = "1,2:30:00 2,2:41:00 3,2:55:00 4,3:10:00 5,3:40:00"

pub const eight_presses =
  "0:30:00,1 0:41:00,2 0:45:00, 0:55:00,3 1:10:00,4 1:20:00, 1:30:00,5 1:40:00,"

// A good run, with a steady timer that was started two hours after the gun.
pub fn summary(
  presses: Int,
  used: Int,
  finishers: Int,
  recovered: Int,
  untimed: Int,
  items: Int,
) -> CommandResult {
  CommandResult {
    stdout: """
      Backup clock: offset -2:00:00.000 at the gun, gains 0.00 s an hour
      Presses: {presses}, of which {used} support a finisher
      Finishers: {finishers}, of whom {recovered} had their time recovered
      Runners with no time: {untimed}
      Items to review: {items}

      """,
  }
}

// The same summary, with the lines that follow it if there are decisions.
pub fn decided(plain: CommandResult, settled: Int = 0, disqualified: Int = 0) -> CommandResult {
  CommandResult {
    ..plain,
    stdout: "{plain.stdout}Items settled: {settled}\nDisqualified: {disqualified}\n",
  }
}

// The same summary, with the line that ends it if the review list is cut off.
pub fn cut_off(whole: CommandResult, left_out: Int) -> CommandResult {
  CommandResult { ..whole, stdout: "{whole.stdout}Items left out: {left_out}\n" }
}

pub fn refusal(message: Str) -> CommandResult {
  CommandResult { exit_code: 2, stderr: "chiptimes: {message}\n" }
}

pub fn saved_files() -> (Text?, Text?) {
  (read_file("out/results.csv"), read_file("out/review.csv"))
}

// Some rows of a file that the command wrote. Columns go by the names in its header.
pub type Sheet { header: List<Text>, rows: List<List<Text>> }

pub fn results() -> Sheet { saved_sheet("out/results.csv") }
pub fn review() -> Sheet { saved_sheet("out/review.csv") }

fn saved_sheet(path: Str) -> Sheet {
  rows = csv.rows(read_file(path) else panic("the file wasn't written"), ',')
  expect rows.all(row => row.size == rows[0].size)
  Sheet { header: rows[0], rows: rows[1..] }
}

// The rows that have this value in the column.
pub fn Sheet.having(self, column: Str, value: Str) -> Sheet {
  Sheet { ..self, rows: @rows.filter(row => @cell(row, column) == value) }
}

// The rows that aren't blank in the column.
pub fn Sheet.filled(self, column: Str) -> Sheet {
  Sheet { ..self, rows: @rows.filter(row => @cell(row, column) != "") }
}

pub fn Sheet.size(self) -> Size { @rows.size }

// Shows these columns of each row, with - for a blank cell. For "reason bibs", that could be
// "prize 3, unclaimed_press -".
pub fn Sheet.show(self, columns: Str) -> Text {
  @map(columns, cells => cells.map(cell => if cell == "" { "-" } else { cell }).join(" "))
    .join(", ")
}

// Makes a text from these columns of each row.
pub fn Sheet.map(self, columns: Str, text_of: fn([Text]) -> Text) -> List<Text> {
  @rows.map(row => text_of(columns.words().map(column => @cell(row, column))))
}

fn Sheet.cell(self, row: [Text], column: Str) -> Text {
  row[@header.find_where(name => name == column) else panic("there's no such column")]
}
