// Tries the results and the review list together, on races that are made up at random.
import random
import ./prizes { Prizes }
import ./race { Press, Race, Read, Runner }
import ./race_time { Reading }
import ./results
import ./review
import ./sample { race_with, tolerance }

const places = Prizes { overall: 3, per_category: 3 }

// Runner n has the bib n, and really finished at times[n].
type Simulation { race: Race, times: List<Int>, chips_worn: List<Int> }

fn reading(time: F64) -> Reading {
  Reading.of(time.round().to_int() else panic("it fits")) else panic("it fits")
}

// The mat and the button each miss 4% of the field, and 3% get a second press. A fifth of the bibs
// are noted, and a runner in fifty wears another's chip. From `jump_at` on, the timer is 40 s
// behind.
fn simulate_race(seed: Int, size: Int, jump_at: Int = Int.max_value()) -> Simulation {
  var rng = random.new(seed), race = Race { runners: Map(), reads: [], presses: [] }
  times = List.filled_by(size, _ => Int(reading(14_400_000.0 * (0.15 * rng.normal()).exp())))
  var chips_worn = List.filled_by(size, n => n)
  for n in 0..size / 100 { chips_worn.swap(2 * n, 2 * n + 1) }
  drift = 0.000_2 * rng.normal()
  for n, time in times {
    race.runners["{n}"] = Runner { name: "", categories: ["C{n % 10}"] }
    if rng.chance(0.96) {
      race.reads.push(Read { bib: "{chips_worn[n]}", time: reading(F64(time)) })
    }

    offset = if time < jump_at { 500_000.0 } else { 460_000.0 }
    pressed = offset + F64(time) * (1.0 + drift) + 200.0 * rng.normal()
    bib: Text? = if rng.chance(0.2) { "{n}" } else { none }
    if rng.chance(0.96) { race.presses.push(Press { time: reading(pressed), bib }) }
    if rng.chance(0.03) {
      race.presses.push(Press { time: reading(pressed + 300.0), bib: none })
    }
  }

  race.presses.sort_by(press => press.time)
  Simulation { race, times, chips_worn }
}

fn number(bib: Str) -> Int { bib.to_int() else panic("a simulated bib is a number") }

test "a simulated race is timed as it was run" {
  Simulation { race, times, chips_worn } = simulate_race(each(1..=4), each(60, 600, 4000))
  outcome = results.work_out(race, tolerance)
  items = review.list(race, outcome, places, tolerance)
  read = Set.of(race.reads.map(it => it.bib))
  noted = Set.of(race.presses.filter_map(press => press.bib))
  finishes = Map.of(outcome.finishes, finish => (finish.bib, finish))
  doubted = Set.of(items.filter(item => item.reason.doubts_chip).flat_map(item => item.bibs))

  for n, time in times {
    (bib, worn) = ("{n}", "{chips_worn[n]}")
    expect finishes.has(bib) == (read.has(bib) or noted.has(bib))
    finish = finishes.get(bib) else continue
    if finish.source == :backup {
      expect (finish.time - time).abs() < 1000
    } else if worn == bib {
      expect finish.source == :chip and finish.time == time
    } else if noted.has(bib) {
      expect doubted.has(bib)
      if noted.has(worn) and read.has(worn) {
        expect finish.source == :exchanged_chip and finish.time == time
      }
    }
  }
}

test "when the timer jumps, no wrong time escapes review" {
  Simulation { race, times, .. } = simulate_race(each(1..=4), 3000, each(12_000_000, 16_000_000))
  outcome = results.work_out(race, tolerance)
  items = review.list(race, outcome, places, tolerance)
  wrong = outcome.finishes.filter(finish => {
    finish.source == :backup and (finish.time - times[number(finish.bib)]).abs() > tolerance
  })

  expect outcome.clock is not none
  expect wrong.all(
    finish => items.any(item => item.reason == :unsure_clock and item.bibs == [finish.bib])
  )
}

// Few bibs and few times, so that they often collide. q isn't a runner.
type Bib = a | b | x | y | q
type Tick = Int where 0 <= it <= 12

fn event(bib: Bib?, tick: Tick) -> Text { "{bib?.name else ""}@{900.0 + 0.7 * F64(tick)}" }

test "the rules hold in a muddle" (reads: List<(Bib, Tick)>, presses: List<(Bib?, Tick)>) {
  race = race_with(
    reads.map(((bib, tick)) => event(bib, tick)).join(" "),
    presses.map(((bib, tick)) => event(bib, tick)).join(" "),
  )
  outcome = results.work_out(race, tolerance)
  items = review.list(race, outcome, Prizes { overall: 0, per_category: 1 }, tolerance)
  finishes = outcome.finishes
  used = finishes.filter_map(finish => finish.press)
  expect used.is_sorted() and Set.of(used).size == used.size
  expect finishes.map(finish => finish.time).is_sorted()

  for bib, runner in race.runners {
    own = finishes.filter(finish => finish.bib == bib)
    first_read = race.reads.filter(it => it.bib == bib).map(it => it.time).min()
    is_noted = race.presses.any(press => press.bib == bib)
    expect own.size == if first_read is not none or is_noted { 1 } else { 0 }
    finish = own.first() else continue
    reasons = items.filter(item => item.bibs.has(bib)).map(item => item.reason)
    match finish.source {
      :chip => expect first_read == finish.time
      :exchanged_chip => expect first_read is not none and reasons.has(:exchanged_chips)
      :backup => {
        expect first_read is none and finish.press is some(at) and race.presses[at].bib == bib
        winner =
          finishes.first_where(it => race.runners.get(it.bib)?.categories == runner.categories)
        if winner?.bib == bib { expect reasons.has(:prize) }
      }
    }
  }
}
