// Estimates the backup clock's offset and drift, before it's known which press is whose.
//
// Guesses at which press goes with which chip time vote for a rough clock. The true guesses all
// vote for the same one, and the rest scatter. Least squares then refines the winner.
//
// If that clock isn't convincing, as when the timer only covers part of the race, `find_by_bibs`
// looks for one that all the noted bibs agree on.

import ./race_time { Reading }

// The clock showed `offset` at the gun, and gains `drift` milliseconds in each millisecond.
// The bounds are well beyond any clock that `find` can fit to readings of under 1,000 hours.
pub data BackupClock { offset: F64, drift: F64 } where offset.abs() <= 1e11 and drift.abs() <= 0.1

// A time on the backup clock and one on the race clock, which may be the same moment.
pub data Guess { press: Int, chip: Int }

const drift_step = 0.000_05
const drift_steps = 100  // each way, which covers a clock that's 0.5% fast or slow
const noted_votes = 3    // for a guess that comes from a noted bib, where any other has one
const least_pattern = 3  // Some offset and drift will fit any two guesses.
const least_bibs = 2     // Some offset will fit any one.
const press_landmarks = 100
const chip_landmarks = 400
const refinements = 5
const halvings = 30  // which leave under a millisecond of drift in 1,000 hours

pub fn BackupClock.race_time(self, press: Int) -> Int {
  require -100_000_000_000 <= press <= 100_000_000_000
  claim never panics

  // At the time that's returned, the clock showed `press`, apart from rounding.
  claim (@offset + F64(result) * (1.0 + @drift) - F64(press)).abs() <= 0.6

  ((F64(press) - @offset) / (1.0 + @drift)).round().to_int() else panic("the drift is small")
}

pub proof fn keeps_order(clock: BackupClock, first: Reading, second: Reading) {
  require first <= second
  claim clock.race_time(first) <= clock.race_time(second)

  if first < second {
    x = (F64(first) - clock.offset) / (1.0 + clock.drift)
    y = (F64(second) - clock.offset) / (1.0 + clock.drift)
    prove F64(second) - F64(first) >= 0.99
    prove y - x >= 0.5
    prove y.round() - x.round() >= -0.6
    prove F64(clock.race_time(second)) - F64(clock.race_time(first)) >= -0.7
  }
}

fn BackupClock.fits(self, guess: Guess, tolerance: Int) -> Bool {
  (@race_time(guess.press) - guess.chip).abs() <= tolerance
}

fn BackupClock.fits_all(self, guesses: [Guess], tolerance: Int) -> Bool {
  guesses.all(guess => @fits(guess, tolerance))
}

// Both lists of times have to be in order, and `noted` has a guess for each noted bib that has a
// chip time. Returns none unless the noted bibs agree on a clock, or the pattern singles one out.
pub fn find(presses: [Int], chips: [Int], noted: [Guess], tolerance: Int) -> BackupClock? {
  lone_chips = landmarks(chips, chip_landmarks, tolerance)
  pattern = landmarks(presses, press_landmarks, tolerance)
    .flat_map(press => lone_chips.map(chip => Guess { press, chip }))

  clock = refine((try vote(pattern, noted, tolerance)).clock, presses, chips, noted, tolerance)
  if is_convincing(clock, pattern, noted, tolerance) { return clock }

  // If the timer covers only part of the race, its landmarks aren't the mat's, and a chance pattern
  // can outvote a few bibs.
  find_by_bibs(presses, chips, noted, tolerance)
}

// Returns a clock that every noted bib fits, if there's one and there are at least two of them.
fn find_by_bibs(presses: [Int], chips: [Int], noted: [Guess], tolerance: Int) -> BackupClock? {
  if noted.size < least_bibs { return none }

  // A few bibs can't tell drift from late presses. So we start from a clock with little drift, and
  // from the line that's closest to them, and the other presses choose between the two.
  var starts: List<BackupClock> = [try agreed_clock(noted, tolerance)]
  if fit(noted, tolerance) is some(line) and line.fits_all(noted, tolerance) { starts.push(line) }
  clocks = starts.map(start => {
    refined = refine(start, presses, chips, noted, tolerance)
    if refined.fits_all(noted, tolerance) { refined } else { start }
  })

  clocks.max_by(clock => sure_guesses(clock, presses, chips, noted, tolerance).size)
}

// Searches for a clock that all the guesses fit, from no drift on, by halving the range of drifts.
fn agreed_clock(guesses: [Guess], tolerance: Int) -> BackupClock? {
  var high = drift_step * F64(drift_steps), low = -high
  for _ in 0..halvings {
    drift = (low + high) / 2.0
    least = try guesses.min_by(guess => guess.offset(drift))
    most = try guesses.max_by(guess => guess.offset(drift))
    clock = BackupClock { offset: F64(least.offset(drift) + most.offset(drift)) / 2.0, drift }
    if clock.fits_all(guesses, tolerance) { return clock }

    // More drift lowers the offset of a later guess by more.
    if most.chip > least.chip { low = drift } else { high = drift }
  }

  none
}

fn refine(
  rough: BackupClock,
  presses: [Int],
  chips: [Int],
  noted: [Guess],
  tolerance: Int,
) -> BackupClock {
  var clock = rough
  for _ in 0..refinements {
    clock = fit(sure_guesses(clock, presses, chips, noted, tolerance), tolerance) else break
  }

  clock
}

// The times that are furthest from their neighbors. In a crowd, every offset fits somebody.
fn landmarks(times: [Int], count: Size, tolerance: Int) -> List<Int> {
  var lone = List<(Int, Int)>()
  for at, time in times {
    before = if at > 0 { time - times[at - 1] } else { Int.max_value() }
    after = if at + 1 < times.size { times[at + 1] - time } else { Int.max_value() }
    gap = min(before, after)
    if gap > tolerance { lone.push((gap, time)) }
  }

  lone.sorted_by(((gap, _)) => -gap).first_items(count).map(((_, time)) => time)
}

type Ballot { offset: Int, votes: Int }
type Winner { clock: BackupClock, votes: Int }

// Of the clocks with the most votes, returns the one with the least drift.
fn vote(pattern: [Guess], noted: [Guess], tolerance: Int) -> Winner? {
  var best: Winner? = none
  for turn in 0..=2 * drift_steps {
    drift = drift_step * F64(if turn % 2 == 0 { turn / 2 } else { -(turn + 1) / 2 })
    var ballots = pattern.map(guess => Ballot { offset: guess.offset(drift), votes: 1 })
    for guess in noted {
      ballots.push(Ballot { offset: guess.offset(drift), votes: noted_votes })
    }

    ballots.sort_by_int(ballot => ballot.offset)

    var first = 0, votes = 0
    for last, ballot in ballots {
      votes += ballot.votes
      while ballot.offset - ballots[first].offset > tolerance {
        votes -= ballots[first].votes
        first += 1
      }

      if votes > (best?.votes else 0) {
        offset = F64(ballots[(first + last) / 2].offset)
        best = Winner { clock: BackupClock { offset, drift }, votes }
      }
    }
  }

  best
}

fn Guess.offset(self, drift: F64) -> Int {
  @press - @chip - ((F64(@chip) * drift).to_int() else panic("the drift is small"))
}

// The noted bibs that fit the clock, and the other presses that can only be for one chip. Pairs
// from a crowd are left out, as they'd be chosen to fit the clock and so confirm any error in it.
fn sure_guesses(
  clock: BackupClock,
  presses: [Int],
  chips: [Int],
  noted: [Guess],
  tolerance: Int,
) -> List<Guess> {
  var sure = Set.of(noted.filter(guess => clock.fits(guess, tolerance)))
  estimates = presses.map(press => clock.race_time(press))
  for at, estimate in estimates {
    [chip] = near(chips, estimate, tolerance) else continue
    if near(estimates, chip, tolerance).size == 1 { sure.add(Guess { press: presses[at], chip }) }
  }

  sure.keys()
}

fn near(times: [Int], center: Int, tolerance: Int) -> [Int] {
  first = times.partition_point(time => time < center - tolerance)
  times[first..times.partition_point(time => time <= center + tolerance)]
}

// Fits a line by least squares. Returns none if there are no guesses, or the drift is absurd.
fn fit(guesses: [Guess], tolerance: Int) -> BackupClock? {
  if guesses.is_empty() { return none }
  mean_chip = F64(guesses.sum(guess => guess.chip)) / F64(guesses.size)
  mean_lead = F64(guesses.sum(guess => guess.press - guess.chip)) / F64(guesses.size)

  // Guesses that are only seconds apart say nothing about drift. Starting the spread above 0 keeps
  // their drift near 0, and makes no difference once they span some minutes.
  var spread = F64(40 * tolerance).powi(2), covariance = 0.0
  for guess in guesses {
    distance = F64(guess.chip) - mean_chip
    spread += distance * distance
    covariance += distance * (F64(guess.press - guess.chip) - mean_lead)
  }

  drift = covariance / spread
  if drift.abs() > 2.0 * drift_step * F64(drift_steps) { return none }
  BackupClock { offset: mean_lead - drift * mean_chip, drift }
}

// Some clock always wins the vote, even between the files of two different races. We believe it if
// most of the noted bibs fit it, or if it explains twice as much of the pattern as any other.
fn is_convincing(clock: BackupClock, pattern: [Guess], noted: [Guess], tolerance: Int) -> Bool {
  bibs = noted.count(guess => clock.fits(guess, tolerance))
  unexplained = pattern.filter(guess => not clock.fits(guess, tolerance))
  explained = pattern.size - unexplained.size
  if 2 * bibs > noted.size and (bibs >= least_bibs or explained >= least_pattern) { return true }

  explained >= least_pattern and explained >= 2 * (vote(unexplained, [], tolerance)?.votes else 0)
}
