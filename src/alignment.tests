fn plain(times: [Int]) -> List<Estimate> { times.map(time => Estimate { time }) }

// Shows each crossing as press/chip@time.
fn aligned(presses: [Estimate], chips: [Int]) -> Text {
  align(presses, chips, 10)
    .map(it => "{it.press.map(n => "{n}") else "-"}/{it.chip.map(n => "{n}") else "-"}@{it.time}")
    .join(" ")
}

test "extra and missed presses stand alone" {
  expect aligned(plain([101, 104, 200, 398]), [100, 300, 400])
    == "0/0@100 1/-@104 2/-@200 -/1@300 3/2@400"
}

test "there may be no presses, or no chips" {
  expect aligned([], [5]) == "-/0@5" and aligned(plain([5]), []) == "0/-@5"
  expect aligned([], []) == ""
}

test "the tolerance includes its ends" {
  expect aligned(plain([90, 210, 289, 411]), [100, 200, 300, 400])
    == "0/0@100 1/1@200 2/-@289 -/2@300 -/3@400 3/-@411"
}

test "a noted bib outweighs a nearer chip" {
  expect aligned([Estimate { time: 100, hint: :only(1) }], [100, 108]) == "-/0@100 0/1@108"
}

test "an estimate doesn't pass the chip time of an earlier or a later press" {
  missed = Estimate { time: 100, hint: :no_chip }
  expect aligned([Estimate { time: 98 }, missed], [103]) == "0/0@103 1/-@103"
  expect aligned([missed, Estimate { time: 102 }], [97]) == "0/-@97 1/0@97"
}

type Small = Int where 0 <= it <= 7
type SmallHint = any_chip | only(Small) | no_chip

// What a pair is worth at a tolerance of 4, or none if it isn't allowed.
fn model_gain(press: Estimate, chip: Int, time: Int) -> Int? {
  distance = (press.time - time).abs()
  if distance > 4 or press.hint == :no_chip { return none }
  if press.hint is :only(noted) and noted != chip { return none }
  17 - distance * distance + if press.hint == :any_chip { 0 } else { 8 * 17 }
}

// Tries every way to pair the presses with the chips from `from` on.
fn model_best(presses: [Estimate], chips: [Int], from: Int) -> Int {
  press = presses.first() else return 0
  var best = model_best(presses[1..], chips, from)
  for chip in from..chips.size {
    points = model_gain(press, chip, chips[chip]) else continue
    best = max(best, points + model_best(presses[1..], chips, chip + 1))
  }

  best
}

test "no alignment in order is better" (
  press_gaps: [(Small, SmallHint); 7],
  chip_gaps: [Small; 7],
) {
  var presses = List<Estimate>(), chips = List<Int>()
  for gap in chip_gaps { chips.push((chips.last() else 0) + gap) }
  for (gap, small_hint) in press_gaps {
    hint: Hint = match small_hint {
      :any_chip => :any_chip
      :only(chip) => :only(chip)
      :no_chip => :no_chip
    }

    presses.push(Estimate { time: (presses.last()?.time else 0) + gap, hint })
  }

  crossings = align(presses, chips, 4)
  expect crossings.filter_map(it => it.press) == [0, 1, 2, 3, 4, 5, 6]
  expect crossings.filter_map(it => it.chip) == [0, 1, 2, 3, 4, 5, 6]
  expect crossings.map(it => it.time).is_sorted()

  var total = 0
  for crossing in crossings {
    press = crossing.press else continue
    expect (crossing.time - presses[press].time).abs() <= 4
    chip = crossing.chip else continue
    total += model_gain(presses[press], chip, chips[chip]) else panic("this pair isn't allowed")
  }

  expect total == model_best(presses, chips, 0)
}
