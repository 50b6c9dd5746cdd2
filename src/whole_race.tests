// Tries the results and the review list together, on races that are made up at random.
import random
import ./decisions
import ./prizes { Prizes }
import ./race { Press, Race, Read, Runner }
import ./race_time { Reading }
import ./results { Results }
import ./review
import ./review_item { Reason }
import ./sample { race_with, tolerance, with_official }

const places = Prizes { overall: 3, per_category: 3 }
const no_prizes = Prizes { overall: 0, per_category: 0 }

// Runner n has the bib n, and really finished at times[n]. Their press came delays[n] after that.
type Simulation { race: Race, times: List<Int>, delays: List<F64>, chips_worn: List<Int> }

fn reading(time: F64) -> Reading {
  Reading.of(time.round().to_int() else panic("it fits")) else panic("it fits")
}

// Whose bibs the crew notes. With `missed_only`, no noted bib has a chip time to check the clock
// by.
type Noting = a_fifth | missed_only

// From the race time `at` on, the timer is this many milliseconds ahead.
type Jump { at: Int = 0, ahead: F64 = 0.0 }

const halfway = 14_400_000

// The mat and the button each miss 4% of the field, and 3% get a second press. A runner in fifty
// wears another's chip.
fn simulate_race(
  seed: Int,
  size: Int,
  noting: Noting = :a_fifth,
  jump: Jump = Jump {},
  spread: F64 = 0.15,  // of the finishing times, as a share of the middle one
) -> Simulation {
  var rng = random.new(seed), race = Race { runners: Map(), reads: [], presses: [] }
  times = List.filled_by(size, _ => Int(reading(F64(halfway) * (spread * rng.normal()).exp())))
  var chips_worn = List.filled_by(size, n => n)
  for n in 0..size / 100 { chips_worn.swap(2 * n, 2 * n + 1) }
  drift = 0.000_2 * rng.normal()
  var delays = List<F64>()
  for n, time in times {
    race.runners["{n}"] = Runner { name: "", categories: ["C{n % 10}"] }
    is_read = rng.chance(0.96)
    if is_read {
      race.reads.push(Read { chip: "{chips_worn[n]}", time: reading(F64(time)) })
    }

    offset = 500_000.0 + if time < jump.at { 0.0 } else { jump.ahead }
    delays.push(200.0 * rng.normal())
    pressed = offset + F64(time) * (1.0 + drift) + delays[n]
    is_noted = if noting == :a_fifth { rng.chance(0.2) } else { not is_read and chips_worn[n] == n }
    bib: Text? = if is_noted { "{n}" } else { none }
    if rng.chance(0.96) { race.presses.push(Press { time: reading(pressed), bib }) }
    if rng.chance(0.03) {
      race.presses.push(Press { time: reading(pressed + 300.0), bib: none })
    }
  }

  race.presses.sort_by(press => press.time)
  Simulation { race, times, delays, chips_worn }
}

fn number(bib: Str) -> Int { bib.to_int() else panic("a simulated bib is a number") }

test "a simulated race is timed as it was run" {
  Simulation { race, times, chips_worn, .. } = simulate_race(each(1..=4), each(60, 600, 4000))
  outcome = results.work_out(race, tolerance)
  items = review.list_of(race, outcome, places)
  read = Set.of(race.reads.map(it => it.chip))
  noted = Set.of(race.presses.filter_map(press => press.bib))
  finishes = Map.of(outcome.finishes, finish => (finish.bib, finish))
  doubted = Set.of(items.filter(item => item.reason.doubts_chip).flat_map(item => item.bibs))

  for n, time in times {
    (bib, worn) = ("{n}", "{chips_worn[n]}")
    expect finishes.has(bib) == (read.has(bib) or noted.has(bib))
    finish = finishes.get(bib) else continue
    if finish.source == :backup {
      expect (finish.time - time).abs() < 1000
    } else if worn == bib {
      expect finish.source == :chip and finish.time == time
    } else if noted.has(bib) {
      expect doubted.has(bib)
      if noted.has(worn) and read.has(worn) {
        expect finish.source == :exchanged_chip and finish.time == time
      }
    }
  }
}

// One recovered time.
type Recovery {
  error: Int,  // how much later it is than the real finish
  delay: F64,  // how much of that is because the press was late
  moved: Int,  // how far it was moved to keep the presses in order
  is_unsure: Bool,
}

// Returns none if no clock was found.
fn Simulation.recoveries(self) -> List<Recovery>? {
  outcome = results.work_out(@race, tolerance)
  if outcome.clock is none { return none }
  items = review.list_of(@race, outcome, places)
  unsure = Set.of(items.filter(item => item.reason == :unsure_clock).flat_map(item => item.bibs))
  outcome.finishes.filter(finish => finish.source == :backup).map(finish => Recovery {
    error: finish.time - @times[number(finish.bib)],
    delay: @delays[number(finish.bib)],
    moved: (finish.time - outcome.estimates[finish.press else panic("it has a press")].time).abs(),
    is_unsure: unsure.has(finish.bib),
  })
}

// Some of the times have to be out by more than the tolerance, and all of those have to be unsure.
// Nothing shows how late a missed runner's own press was, so a test may leave that part out.
fn expect_no_wrong_time_escapes(found: [Recovery], ignores_delay: Bool = false) {
  wrong = found.filter(it => {
    (F64(it.error) - if ignores_delay { it.delay } else { 0.0 }).abs() > F64(tolerance)
  })

  expect wrong.size > 0
  expect wrong.filter(it => not it.is_unsure) == []
}

test "when the timer jumps, no wrong time escapes review" {
  set_time_limit(120s)
  jump = Jump { at: each(12_000_000, 16_000_000), ahead: -40_000.0 }

  // The races are judged together, since one may have no recovered time after the jump.
  found = [1, 2, 3, 4].flat_map(seed => {
    simulate_race(seed, 3000, :a_fifth, jump).recoveries() else panic("no clock")
  })

  expect_no_wrong_time_escapes(found)
}

test "no wrong time escapes a jump where only the runners whom the mat missed were noted" {
  set_time_limit(120s)
  (size, races) = each((3000, 6), (20_000, 2))
  seeds = List.filled_by(races, n => n + 1)
  jump = each(
    Jump { at: halfway, ahead: 40_000.0 },
    Jump { at: 12_000_000, ahead: -40_000.0 },
    Jump { at: 16_000_000, ahead: 5000.0 },
  )

  // A race that's split evenly may fit no clock, and then no time is recovered.
  found = seeds.flat_map(seed => simulate_race(seed, size, :missed_only, jump).recoveries() else [])
  expect_no_wrong_time_escapes(found, ignores_delay: true)
}

test "no wrong time escapes a jump before the mat works, or after it fails for good" {
  (mat_from, mat_until, jump_at) = each(
    (13_000_000, 99_000_000, 12_900_000),
    (0, halfway, 14_500_000),
    (0, 16_000_000, 17_000_000),
  )
  jump = Jump { at: jump_at, ahead: each(-60_000.0, 5000.0) }
  var simulation = simulate_race(each(1, 2), 600, :a_fifth, jump)
  simulation.race.reads.retain(read => mat_from <= read.time < mat_until)

  // If every press has a bib, then none is left unexplained while the mat is out.
  if each(true, false) {
    simulation.race.presses.retain(press => press.bib is not none)
  }

  expect_no_wrong_time_escapes(simulation.recoveries() else panic("no clock"))
}

test "no wrong time escapes a jump while the mat is down, which passes for drift" {
  jump = Jump { at: each(13_000_000, 16_000_000), ahead: each(-20_000.0, 5000.0) }
  var simulation = simulate_race(each(1, 2), 300, :a_fifth, jump)
  simulation.race.reads.retain(read => not (11_500_000 <= read.time < 18_000_000))
  simulation.race.presses.retain(press => press.bib is not none)

  expect_no_wrong_time_escapes(simulation.recoveries() else panic("no clock"))
}

test "official times that are copied from a timer that jumped don't vouch for it" {
  jump = Jump { at: 16_000_000, ahead: each(-40_000.0, 5000.0) }
  var simulation = simulate_race(each(1, 2), 600, :a_fifth, jump)
  simulation.race.reads.retain(read => not (15_500_000 <= read.time < 17_000_000))
  race = simulation.race
  before = results.work_out(race, tolerance)

  // Every other recovered time is made official, just as it's listed.
  copied = before.finishes.filter(finish => finish.source == :backup).chunks(2).map(two => two[0])
  decided = Race { ..race, official_times: Map.of(copied, it => (it.bib, reading(F64(it.time)))) }
  after = results.work_out(decided, tolerance)
  expect after.clock == before.clock

  doubted = review.list_of(race, before, places)
    .filter(item => item.reason == :unsure_clock and not decided.official_times.has(item.bibs[0]))
  expect doubted.size > 0
  expect review.list_of(decided, after, places).filter(item => item.reason == :unsure_clock)
    == doubted
}

test "with a steady timer, only the few times that were moved far are doubted" {
  set_time_limit(120s)
  found = simulate_race(1, each(600, 3000, 20_000), :missed_only).recoveries() else []
  expect found.size > 0 and found.all(it => it.error.abs() < 1000)
  expect found.all(it => it.is_unsure == (it.moved > 500))
  expect 50 * found.count(it => it.is_unsure) <= found.size
}

test "bibs that are noted out of turn in a crowd cast little doubt on a steady timer" {
  // About 10 or 30 runners finish each second, so the noted ones are often pressed out of order.
  (spread, one_in) = each((0.007, 4), (0.003, 3))
  found = simulate_race(1, 3000, spread: spread).recoveries() else []
  expect found.size > 0 and one_in * found.count(it => it.is_unsure) <= found.size
}

// Few bibs and few times, so that they often collide. q isn't a runner.
type Bib = a | b | x | y | q
type Tick = Int where 0 <= it <= 12

fn event(bib: Bib?, tick: Tick) -> Text { "{bib?.name else ""}@{900.0 + 0.7 * F64(tick)}" }

fn muddle(reads: [(Bib, Tick)], presses: [(Bib?, Tick)]) -> Race {
  race_with(
    reads.map(((bib, tick)) => event(bib, tick)).join(" "),
    presses.map(((bib, tick)) => event(bib, tick)).join(" "),
  )
}

// Leaves out the times that the decisions file would be refused for.
fn with_times(race: Race, times: [(Bib, Tick)]) -> Race {
  allowed =
    times.filter(((bib, _)) => bib != :q and not race.reads.any(read => read.chip == bib.name))
  with_official(race, allowed.map(((bib, tick)) => event(bib, tick)).join(" "))
}

test "the rules hold in a muddle" (
  reads: List<(Bib, Tick)>,
  presses: List<(Bib?, Tick)>,
  times: List<(Bib, Tick)>,
) {
  race = with_times(muddle(reads, presses), each([], times))
  outcome = results.work_out(race, tolerance)
  items = review.list_of(race, outcome, Prizes { overall: 0, per_category: 1 })
  finishes = outcome.finishes
  used = finishes.filter_map(finish => finish.press)
  expect used.is_sorted() and Set.of(used).size == used.size
  expect finishes.map(finish => finish.time).is_sorted()

  for bib, runner in race.runners {
    own = finishes.filter(finish => finish.bib == bib)
    first_read = race.reads.filter(it => it.chip == bib).map(it => it.time).min()
    is_noted = race.presses.any(press => press.bib == bib)
    official = race.official_times.get(bib)
    expect own.size
      == if first_read is not none or is_noted or official is not none { 1 } else { 0 }
    finish = own.first() else continue
    expect (finish.source == :official) == (official is not none)
    reasons = items.filter(item => item.bibs.has(bib)).map(item => item.reason)
    match finish.source {
      :chip => expect first_read == finish.time
      :swapped_chip => panic("a muddle has no swap rows")
      :exchanged_chip => expect first_read is not none and reasons.has(:exchanged_chips)
      :official => expect official == finish.time and not reasons.has(:possible_exchange)
      :backup => {
        expect first_read is none and finish.press is some(at) and race.presses[at].bib == bib
        winner =
          finishes.first_where(it => race.runners.get(it.bib)?.categories == runner.categories)
        if winner?.bib == bib { expect reasons.has(:prize) }
      }
    }
  }
}

test "reads before the earliest finish change nothing, except to list a chip that has no result" (
  reads: List<(Bib, Tick)>,
  presses: List<(Bib?, Tick)>,
  ticks: (Tick, Tick),
) {
  (gun, opening) = (900_000 + 700 * min(ticks.0, ticks.1), 900_000 + 700 * max(ticks.0, ticks.1))
  race = Race { ..muddle(reads, presses), gun, earliest_finish: opening - gun }
  clean = Race { ..race, reads: race.reads.filter(read => read.time >= opening) }
  (outcome, expected) = (results.work_out(race, tolerance), results.work_out(clean, tolerance))
  expect outcome.clock == expected.clock and outcome.finishes == expected.finishes

  items = review.list_of(race, outcome, places)
  early_reasons = [Reason.read_before_gun, :read_too_early]
  expect items.filter(item => not early_reasons.has(item.reason))
    == review.list_of(clean, expected, places)

  for bib, own in race.reads.group_by(read => read.chip) {
    last = own.map(read => read.time).max() else panic("it was read")
    listed = items
      .filter(item => early_reasons.has(item.reason) and item.bibs.has(bib))
      .map(item => item.reason)
    if last >= opening or outcome.finishes.any(finish => finish.bib == bib) {
      expect listed == []
    } else {
      expect listed == [if last < gun { :read_before_gun } else { :read_too_early }]
    }
  }
}

// The bibs that follow the word "chip" in a detail, as in "Chip a was" and "chip a or b,".
fn chips_named(detail: Str) -> List<Text> {
  var named = List<Text>(), follows_chip = false
  for word in detail.lower_ascii().replace(",", "").words() {
    if follows_chip and Bib.from_name(word) is not none {
      named.push(word)
    } else if word != "or" {
      follows_chip = word == "chip"
    }
  }

  named
}

test "whoever wore it, a chip that a detail names was read as the detail says" {
  var rng = random.new(each(1..=4)), reasons = Set<Reason>()
  swaps = each("swap,a,,b,Why", "swap,a,,x,Why\nswap,y,,b,Why")
  (gun, opening) = (20_000, 50_000)
  for _ in 0..100 {
    var recorded = Race { ..close_finish(edit rng), gun, earliest_finish: opening - gun }
    for bib in Bib.all {
      time = rng.choice([10_000.0, 30_000.0, 1_000_000.0]) else panic("there's a choice")
      if rng.chance(0.5) {
        recorded.reads.push(Read { chip: bib.name, time: reading(time) })
      }
    }

    race = decisions.parse("action,bib,time,value,note\n{swaps}", recorded).apply(recorded)
    for item in review.list_of(race, results.work_out(race, tolerance), places) {
      for chip in chips_named(item.detail) {
        reasons.add(item.reason)
        reads = recorded.reads.filter(read => read.chip == chip).map(read => Int(read.time))
        (first, last) = (reads.filter(time => time >= opening).min(), reads.max())
        listed = item.time.map(time => time + gun)
        expect match item.reason {
          :read_before_gun => last is some(time) and time < gun
          :read_too_early => last is some(time) and gun <= time < opening
          :read_again => first == listed and last != first
          :unknown_chip => first == listed
          :possible_exchange =>
            (first, listed) is (some(read), some(noted)) and (read - noted).abs() <= 2 * tolerance
          else => false
        }
      }
    }
  }

  expect reasons.size == 5
}

// Up to four runners and a press for each, in any order within 4 s. The mat may have missed a chip,
// and `noting` is the chance that a bib was noted.
fn close_finish(edit rng: random.Rng, runners: Size = 4, noting: F64 = 0.5) -> Race {
  var reads = "", presses = ""
  for bib in ["a", "b", "x", "y"].first_items(runners) {
    if rng.chance(0.8) { reads.add("{bib}@{900.0 + 4.0 * rng.float()} ") }
    presses.add("{if rng.chance(noting) { bib } else { "" }}@{900.0 + 4.0 * rng.float()} ")
  }

  race_with(reads, presses)
}

// When each bib was noted, on the race clock. No bib in a close finish is noted twice.
fn noted_times(race: Race, outcome: Results) -> Map<Text, Int> {
  clock = outcome.clock else panic("the steady runners give a clock")
  Map.of_pairs(race.presses.filter_map(press => (try press.bib, clock.race_time(press.time))))
}

test "every chip that a noted runner may have worn in place of their own is doubted" {
  var rng = random.new(each(1..=4))
  for _ in 0..200 {
    race = close_finish(edit rng)
    outcome = results.work_out(race, tolerance)
    items = review.list_of(race, outcome, places)
    noted = noted_times(race, outcome)
    (recovered, read) = (
      outcome.finishes.filter(finish => finish.source == :backup),
      outcome.finishes.filter(finish => finish.source != :backup),
    )
    seen_at_chip = read
      .filter(finish => noted.get(finish.bib) is some(at) and (at - finish.time).abs() <= tolerance)
      .map(finish => finish.bib)

    for bib, time in noted {
      if seen_at_chip.has(bib) { continue }
      for other in read {
        if (other.time - time).abs() > tolerance { continue }

        // A runner with no chip time is only suspected of wearing a chip that has no press.
        is_accounted_for = if recovered.any(finish => finish.bib == bib) {
          other.press is not none
        } else {
          seen_at_chip.has(other.bib)
        }

        expect is_accounted_for
          or items.any(item => item.reason.doubts_chip and item.bibs.has(other.bib))
      }
    }
  }
}

test "the results never go against the order in which bibs were noted without saying so" {
  var rng = random.new(each(1..=4))
  runners = each(2..=4)
  for _ in 0..200 {
    race = close_finish(edit rng, runners, noting: 0.9)
    outcome = results.work_out(race, tolerance)
    listed = Set.of(review.list_of(race, outcome, no_prizes).flat_map(item => item.bibs))
    noted = race.presses.filter_map(press => press.bib)
    placed = outcome.finishes.map(finish => finish.bib)
    for at, ahead in noted {
      for behind in noted[at + 1..] {
        if placed.find(behind) is some(first) and placed[first..].has(ahead) {
          expect listed.has(ahead) or listed.has(behind)
        }
      }
    }
  }
}
