import random

const tolerance = 1500

// Returns the chip times of a field whose finishes peak at four hours.
fn field(edit rng: random.Rng, size: Int) -> List<Int> {
  List
    .filled_by(size, _ => (14_400_000.0 * (0.15 * rng.normal()).exp()).to_int() else panic("fits"))
    .sorted()
}

fn shown(clock: BackupClock, time: Int) -> Int {
  (clock.offset + F64(time) * (1.0 + clock.drift)).round().to_int() else panic("it fits")
}

test "finds the offset and the drift with no noted bibs, despite missed and extra presses" {
  size = each(30, 3000)
  truth = each(
    BackupClock { offset: -7_000_000.0, drift: 0.000_137 },
    BackupClock { offset: 32_400_000.0, drift: -0.004_21 },
  )
  var rng = random.new(size), presses = List<Int>()
  chips = field(edit rng, size)
  for chip in chips {
    if rng.chance(0.9) { presses.push(shown(truth, chip + rng.between(-300, 300))) }
    if rng.chance(0.1) { presses.push(shown(truth, chip + rng.between(0, 20_000))) }
  }

  clock = find(presses.sorted(), chips, [], tolerance) else panic("no clock was found")
  expect chips.all(chip => (clock.race_time(shown(truth, chip)) - chip).abs() <= 200)
}

// Any clock with a drift of up to 0.5%.
fn any_clock(edit rng: random.Rng) -> BackupClock {
  BackupClock { offset: 30_000_000.0 * rng.float(), drift: 0.01 * (rng.float() - 0.5) }
}

test "bibs that agree on a clock give one, whichever part of the race the timer covers" {
  set_time_limit(120s)
  var rng = random.new(each(1..=6))
  (truth, chips) = (any_clock(edit rng), field(edit rng, 4000))
  first = rng.below(3400)
  var timed = chips[first..first + rng.between(20, 600)].map(chip => {
    Guess { press: shown(truth, chip + rng.between(-500, 500)), chip }
  })

  rng.shuffle(edit timed)
  noted = timed[..rng.between(2, 3)]
  clock = find(timed.map(guess => guess.press).sorted(), chips, noted, tolerance)
    else panic("no clock was found")
  expect noted.all(guess => clock.fits(guess, tolerance))
}

test "bibs agree on a clock if each is within the tolerance of it, however far apart they are" {
  var rng = random.new(1)
  (allowed, span) = (each(20, tolerance, 60_000), each(5000, 600_000, 20_000_000))
  for _ in 0..40 {
    truth = any_clock(edit rng)
    noted = List.filled_by(rng.between(2, 6), _ => {
      chip = 7_000_000 + rng.below(span)

      // A little of the tolerance is left for rounding.
      Guess { press: shown(truth, chip + rng.between(3 - allowed, allowed - 3)), chip }
    })

    (presses, chips) = (noted.map(it => it.press).sorted(), noted.map(it => it.chip).sorted())
    expect find(presses, chips, noted, allowed) is not none
  }
}

test "bibs that don't all agree give no clock by themselves" {
  // In ten minutes, a drift of 0.5% and a tolerance at each end explain 6 s.
  pair = [Guess { press: 0, chip: 9_000_000 }, Guess { press: 600_000, chip: 9_600_000 }]
  late = Guess { ..pair[1], press: 600_000 + each(-6100, 6100) }
  misread = Guess { press: 300_000, chip: 9_303_100 }
  expect find_by_bibs([], [], pair, tolerance) == BackupClock { offset: -9_000_000.0, drift: 0.0 }
  expect find_by_bibs([], [], [pair[0], late], tolerance) is none
  expect find_by_bibs([], [], [pair[0], misread, pair[1]], tolerance) is none
  expect find_by_bibs([], [], pair[..1], tolerance) is none
}

test "the other presses tell whether two bibs differ by drift or by a late press" {
  var rng = random.new(each(1..=4))
  (drift, delay) = each((0.002, 0), (0.0, 1200))
  (truth, chips) = (BackupClock { offset: 500_000.0, drift }, field(edit rng, 2000))
  timed = chips[400..1600]
  var presses = timed.map(chip => shown(truth, chip))
  presses[700] += delay
  noted = [500, 700].map(at => Guess { press: presses[at], chip: timed[at] })
  clock = find_by_bibs(presses.sorted(), chips, noted, tolerance) else panic("no clock was found")
  expect timed.all(chip => (clock.race_time(shown(truth, chip)) - chip).abs() <= 200)
}

test "finishers at even intervals need a noted bib" {
  chips = List.filled_by(20, n => 9_000_000 + n * 10_000)
  presses = chips[1..].map(chip => chip + 555_000)
  expect find(presses, chips, [], tolerance) is none
  expect find(presses, chips, [Guess { press: presses[4], chip: chips[5] }], tolerance)
    == BackupClock { offset: 555_000.0, drift: 0.0 }
}

test "a wrongly noted bib doesn't move the clock" {
  chips = [9_000_000, 9_031_000, 9_140_000, 9_187_000, 9_420_000, 9_800_000]
  wrong = Guess { press: chips[1], chip: chips[4] }
  expect find(chips, chips, [wrong], tolerance) == BackupClock { offset: 0.0, drift: 0.0 }
}

test "finishers who are seconds apart don't set a drift" {
  noted = [Guess { press: 100, chip: 9_000_000 }, Guess { press: 3900, chip: 9_004_000 }]
  clock = find([100, 3900], [9_000_000, 9_004_000], noted, tolerance) else panic("no clock")
  expect clock.drift.abs() < 0.000_2
}

test "the presses of another race fit no clock" {
  size = each(8, 30, 1000)
  var rng = random.new(each(1, 2))
  (presses, chips) = (field(edit rng, size), field(edit rng, size))
  noted =
    List.filled_by(size / 8, n => Guess { press: presses[n * 8], chip: chips[rng.below(size)] })
  expect find(presses, chips, noted, tolerance) is none
}

test "too few times fit no clock" {
  expect find([], [], [], tolerance) is none
  expect find([5000], [], [], tolerance) is none
  expect find([5000], [7000], [Guess { press: 5000, chip: 7000 }], tolerance) is none
}

test "an absurd drift isn't fitted" {
  guesses = [
    Guess { press: 0, chip: 0 },
    Guess { press: each(1_020_000, 980_000), chip: 1_000_000 },
  ]
  expect fit(guesses, tolerance) is none
}

// Making a clock outside the bounds on its type would panic.
test "the most distant readings give a clock, at any tolerance" {
  early = [0, 400_000, 1_100_000]
  late = early.map(time => time + 3_598_899_999)
  (presses, chips) = each((copy early[..], late), (late, copy early[..]))
  noted = List.filled_by(3, n => Guess { press: presses[n], chip: chips[n] })
  clock = find(presses, chips, noted, each(1, 60_000)) else panic("no clock was found")
  expect presses.map(press => clock.race_time(press)) == chips
}
