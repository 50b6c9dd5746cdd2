// The command: reads the input files and saves two. Only this module uses files.
import cli
import file_changes
import io
import system
import ./cutoff
import ./decisions { Settlement }
import ./prizes { Prizes, Standings }
import ./race { BadInput, Race }
import ./race_time
import ./report
import ./results
import ./review
import ./settling

type Tolerance = Duration where 1ms <= it <= 1m, "must be from 1ms to 1m"

// Aligns a race's chip reads with its backup timer, and writes results.csv and review.csv.
data Options {
  runners: cli.File,                  // CSV with the columns bib, name and category
  chips: cli.File,                    // CSV with the columns bib and time
  presses: cli.File,                  // CSV with the columns time and bib, in the order of pressing
  out: cli.File,                      // the folder to write to
  decisions: cli.File?,               // CSV with the columns action, bib, time, value and note
  gun: Text = "0:00:00",              // what the mat's clock showed at the start
  earliest_finish: Text = "1:50:00",  // how soon after the gun anybody can finish
  tolerance: Tolerance = 1.5s,        // how far a press may be from its finisher
  overall_prizes: Size = 3,           // how many places win a prize overall
  category_prizes: Size = 3,          // how many win one in each category
  review_until: Text?,                // how long after the gun the review list is cut off
}

Options is cli.Cli {
  runners as "RUNNERS",
  chips as "CHIPS",
  presses as "PRESSES",
  out as "--out FOLDER",
  decisions as "--decisions FILE",
  gun as "--gun H:MM:SS",
  earliest_finish as "--earliest-finish H:MM:SS",
  review_until as "--review-until H:MM:SS"
}

type Failure = bad_input(Text) | write_failed(Text)

fn load<T: Owned>(file: cli.File, parse: fn(Str) -> T fails BadInput) -> T {
  text = io.read_text(file.path()) catch e { fail Failure.bad_input(e.unquoted()) }
  parse(text) catch e {
    fail Failure.bad_input("{file.text()}: line {e.line}: {e.problem}")
  }
}

fn load_race(options: Options) -> Race {
  Race {
    gun: race_time.parse(options.gun) else fail Failure.bad_input("--gun must be H:MM:SS"),
    earliest_finish: race_time.parse(options.earliest_finish)
      else fail Failure.bad_input("--earliest-finish must be H:MM:SS"),
    runners: load(options.runners, race.parse_runners),
    reads: load(options.chips, race.parse_reads),
    presses: load(options.presses, race.parse_presses),
  }
}

// Returns the race as it was decided, and the rows that are left for its review list.
fn apply_decisions(file: cli.File?, take recorded: Race) -> (Race, List<Settlement>) {
  given = file else return (recorded, [])
  load(given, text => {
    rows = decisions.parse(text, recorded)
    (rows.apply(recorded), rows.settlements)
  })
}

// cli keeps the last value of a repeated option, which would drop the other files' decisions. It
// can only refuse repeats of every option, and its help says of a list that it can be repeated.
fn refuse_repeated_decisions() {
  args = Env.args()
  before_dashes = args[..args.find_where(arg => arg == "--") else args.size]
  if before_dashes.count(arg => arg == "--decisions" or arg.starts_with("--decisions=")) > 1 {
    fail Failure.bad_input("--decisions can only be given once")
  }
}

fn parse_review_until(option: Text?) -> Int? {
  given = try option
  race_time.parse(given) else fail Failure.bad_input("--review-until must be H:MM:SS")
}

fn refuse_to_overwrite_inputs(options: Options, output: Path) {
  var inputs: List<cli.File> = [options.runners, options.chips, options.presses]
  if options.decisions is some(file) { inputs.push(file) }
  for input in inputs {
    if io.is_same_file(input.path(), output) {
      fail Failure.bad_input("{input.text()} would be overwritten, so choose another --out")
    }
  }
}

// Writes a draft, calls `prepare`, and only then gives the draft its name.
fn save_after(folder: io.Folder, name: Str, text: Str, prepare: fn() fails io.Error) {
  file_changes.save_many(batch => {
    batch.stage(folder, name, file_changes.SaveOptions { mode: 0o666 }, add => add(text))
    prepare()
  })
}

// Whatever fails, results are never left beside the review list of another run. Once both drafts
// are written, the old results go, then the review list is put in place, and then the new results.
fn save(options: Options, results_csv: Str, review_csv: Str) {
  path = options.out.path()
  folder = io.Folder.open_or_create(path)
  _lock = folder.lock()
  refuse_to_overwrite_inputs(options, "{path}/review.csv")
  refuse_to_overwrite_inputs(options, "{path}/results.csv")
  save_after(folder, "results.csv", results_csv, () => {
    save_after(folder, "review.csv", review_csv, () => folder.remove("results.csv"))
  })
}

// Returns the exit code.
fn run(options: Options) -> u8 {
  refuse_repeated_decisions()
  has_decisions = options.decisions is not none
  until = parse_review_until(options.review_until)
  (decided, settlements) = apply_decisions(options.decisions, load_race(options))
  tolerance = options.tolerance.ms()
  outcome = results.work_out(decided, tolerance)
  places = Prizes { overall: options.overall_prizes, per_category: options.category_prizes }
  standings = Standings(decided, outcome.finishes, places)
  whole_list = settling.settle(review.list(decided, outcome, standings, tolerance), settlements)
  (items, left_out) = cutoff.apply(whole_list, until, standings.winners)
  results_csv = report.results_csv(decided, outcome.finishes, items)
  save(options, results_csv, report.review_csv(items, has_decisions)) catch io.Error(e) {
    fail Failure.write_failed(e.unquoted())
  }

  Console.print(report.summary(decided, outcome, items, has_decisions, left_out))
  if outcome.clock is none { 1 } else { 0 }
}

fn report_error(exit_code: u8, message: Str) -> u8 {
  io.report(exit_code, "chiptimes: {system.unquoted_line(message)}")
}

fn main() -> u8 {
  options = cli.read<Options>("chiptimes") catch e { return cli.report(e) }
  run(options) catch failure {
    match failure {
      :bad_input(message) => report_error(2, message)
      :write_failed(message) => report_error(3, message)
    }
  }
}
