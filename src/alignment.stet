// Merges the presses and the chip times into one sequence, keeping the order of each.

// What a noted bib says about the chip that a press belongs to.
pub type Hint = any_chip | only(Size) | no_chip

// A press, with its time moved to the race clock.
pub data Estimate { time: Int, hint: Hint = :any_chip }

// Somebody crossed the line, according to the mat, the button or both. A press alone may also be
// a slip of the finger.
pub data Crossing { time: Int, press: Size?, chip: Size? }

type Step = pair | press_alone | chip_alone

// The best step for one press, at each of the chips that are near enough to pair with it.
type Band { first_chip: Size, steps: List<Step> }

pub spec fn keeps_press_order(crossings: [Crossing]) -> Bool {
  every j in 0..crossings.size {
    every i in 0..j {
      if crossings[i].press is some(first) and crossings[j].press is some(second) { first < second }
    }
  }
}

// Each chip crosses once, in order, and at its own time.
pub spec fn keeps_chips(crossings: [Crossing], chips: [Int], count: Int) -> Bool {
  (every chip in 0..count {
    any crossing in crossings { crossing.chip == chip }
  })
    and (every crossing in crossings {
      if crossing.chip is some(chip) { chip < count and chips.get(chip) == crossing.time }
    })
    and every j in 0..crossings.size {
      every i in 0..j {
        if crossings[i].chip is some(first) and crossings[j].chip is some(second) { first < second }
      }
    }
}

pub spec fn times_rise(crossings: [Crossing]) -> Bool {
  every j in 0..crossings.size {
    every i in 0..j { crossings[i].time <= crossings[j].time }
  }
}

pub spec fn are_in_order(presses: [Estimate]) -> Bool {
  every j in 0..presses.size {
    every i in 0..j { presses[i].time <= presses[j].time }
  }
}

// A crossing is within the tolerance of its press, and has no chip that the press's hint rules out.
pub spec fn fits_press(crossing: Crossing, presses: [Estimate], tolerance: Int) -> Bool {
  at = crossing.press else return true
  press = presses.get(at) else return false
  (crossing.time - press.time).abs() <= tolerance
    and if crossing.chip is some(chip) { allows(press.hint, chip) }
}

// Only a chip time can make a crossing earlier than its press.
spec fn is_held_by_chips(crossing: Crossing, presses: [Estimate], chips: [Int]) -> Bool {
  at = crossing.press else return true
  press = presses.get(at) else return false
  crossing.time >= press.time or any time in chips { crossing.time >= time }
}

spec fn allows(hint: Hint, chip: Int) -> Bool {
  hint == :any_chip or (hint is :only(noted) and noted == chip)
}

// Both lists have to be in order of time. A press and a chip are paired only if they're within
// `tolerance` of each other.
pub fn align(presses: [Estimate], chips: [Int], tolerance: Int) -> List<Crossing> {
  proved require every j in 0..chips.size {
    every i in 0..j { chips[i] <= chips[j] }
  }

  require tolerance >= 0
  claim if are_in_order(presses) {
    every crossing in result { fits_press(crossing, presses, tolerance) }
  }

  claim every press in 0..presses.size {
    any crossing in result { crossing.press == press }
  }

  claim every crossing in result { is_held_by_chips(crossing, presses, chips) }
  claim keeps_press_order(result)
  claim keeps_chips(result, chips, chips.size)
  claim times_rise(result)

  bands = plan(presses, chips, tolerance)
  var crossings = List<Crossing>(), press = 0, chip = 0
  while press < presses.size or chip < chips.size {
    invariant 0 <= chip <= chips.size and keeps_chips(crossings, chips, chip)
    invariant if chip < chips.size {
      every done in crossings { done.time <= chips[chip] }
    }

    invariant every done in crossings {
      if done.press is some(earlier) { earlier < press }
    }

    invariant every done in crossings { is_held_by_chips(done, presses, chips) }

    invariant every earlier in 0..press {
      any done in crossings { done.press == earlier }
    }

    invariant if are_in_order(presses) and press < presses.size {
      every done in crossings { done.time <= presses[press].time + tolerance }
    }

    step: Step = if press == presses.size {
      :chip_alone
    } else if chip == chips.size {
      :press_alone
    } else {
      bands[press].step_at(chip)
    }

    match step {
      :pair => {
        crossings.push(Crossing { time: chips[chip], press, chip })
        press += 1
        chip += 1
      }
      :chip_alone => {
        crossings.push(Crossing { time: chips[chip], press: none, chip })
        chip += 1
      }
      :press_alone => {
        // The order of the presses is surer than their times, so an estimate is held between its
        // neighbors.
        var time = presses[press].time
        if chip < chips.size { time = min(time, chips[chip]) }
        if crossings.last() is some(previous) { time = max(time, previous.time) }
        crossings.push(Crossing { time, press, chip: none })
        press += 1
      }
    }
  }

  crossings
}

fn Band.step_at(self, chip: Size) -> Step {
  if chip < @first_chip { return :chip_alone }
  if chip - @first_chip < @steps.size { @steps[chip - @first_chip] } else { :press_alone }
}

// The band has just the chips that are within the tolerance, and pairs none that's ruled out.
spec fn is_band_of(band: Band, press: Estimate, chips: [Int], tolerance: Int) -> Bool {
  (every chip, time in chips {
    (chip < band.first_chip) == (time < press.time - tolerance)
      and (chip < band.first_chip + band.steps.size) == (time <= press.time + tolerance)
  }) and every at, step in band.steps { step != :pair or allows(press.hint, band.first_chip + at) }
}

// Finds the steps with the highest total gain, by dynamic programming from the last press back.
fn plan(presses: [Estimate], chips: [Int], tolerance: Int) -> List<Band> {
  proved require every j in 0..chips.size {
    every i in 0..j { chips[i] <= chips[j] }
  }

  claim result.size == presses.size
  claim every at, press in presses { is_band_of(result[at], press, chips, tolerance) }

  var bands = List<Band>()

  // best[c] is the most that the presses done so far can gain from the chips from c on. Below
  // `reached` it's the same as at `reached`, and isn't filled in.
  var best = List.filled(chips.size + 1, 0), reached = chips.size
  for at, press in reverse presses {
    invariant bands.size == presses.size - at
    invariant every back, band in bands {
      is_band_of(band, presses[presses.size - 1 - back], chips, tolerance)
    }

    first = chips.partition_point(time => time < press.time - tolerance)
    end = chips.partition_point(time => time <= press.time + tolerance)
    prove first == 0 or chips[first - 1] < press.time - tolerance
    prove first == chips.size or chips[first] >= press.time - tolerance
    prove end == 0 or chips[end - 1] <= press.time + tolerance
    prove end == chips.size or chips[end] > press.time + tolerance
    prove every chip, time in chips { (chip < first) == (time < press.time - tolerance) }
    prove every chip, time in chips { (chip < end) == (time <= press.time + tolerance) }
    for chip in first..reached { best[chip] = best[reached] }
    reached = first

    var steps = List.filled(end - first, Step.pair), after_pair = best[end]
    for chip in reverse first..end {
      invariant every i in chip - first..steps.size {
        steps[i] != :pair or allows(press.hint, first + i)
      }

      paired = gain(press, chip, chips[chip], tolerance).map(points => points + after_pair)
      (press_alone, chip_alone) = (best[chip], best[chip + 1])
      after_pair = press_alone
      best[chip] = max(paired else 0, max(press_alone, chip_alone))
      steps[chip - first] = if paired == best[chip] {
        :pair
      } else if press_alone == chip_alone {
        if press.time < chips[chip] { :press_alone } else { :chip_alone }
      } else {
        if press_alone > chip_alone { :press_alone } else { :chip_alone }
      }
    }

    bands.push(Band { first_chip: first, steps })
  }

  bands.reversed()
}

// A pair that a noted bib confirms counts for this many perfect ones, on top of its own gain.
const noted_bonus = 8

// What it's worth to pair a press with a chip that's within the tolerance, or none if a noted bib
// rules that out.
fn gain(press: Estimate, chip: Size, chip_time: Int, tolerance: Int) -> Int? {
  perfect = tolerance * tolerance + 1
  closeness = perfect - (press.time - chip_time).pow(2)
  match press.hint {
    :any_chip => closeness
    :only(noted) => if noted == chip { closeness + noted_bonus * perfect } else { none }
    :no_chip => none
  }
}
