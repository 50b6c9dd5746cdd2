// Works out who finished when, and where each time came from.
import ./alignment { Crossing, Estimate }
import ./backup_clock { BackupClock, Guess }
import ./chips {
  Chip, Chips, has_valid_read, is_official_time, is_valid_read, is_valid_time, wearer,
}
import ./exchanges { Exchanges }
import ./notes { Note, is_missed }
import ./race { Race, are_in_order }

// A `swapped_chip` is one that a swap row gives to its wearer, and an `exchanged_chip` is one that
// the program does. results.csv shows both alike, but only the first is trusted like the runner's
// own chip time, as an official time is.
pub table Source | shown: Str       | is_own_time: Bool {
  chip           | "chip"           | true
  swapped_chip   | "exchanged_chip" | true
  exchanged_chip | "exchanged_chip" | false
  backup         | "backup"         | false
  official       | "official"       | true
}

// The time counts from the gun. `press` is the position of the press that supports it.
pub data Finish { bib: Text, time: Int, source: Source, press: Size? }

// The finishers in order, and the evidence for them. Without a clock the presses can't be used, so
// there are no notes or estimates, and the crossings only have chips.
pub data Results {
  finishes: List<Finish>,
  chips: Chips,
  clock: BackupClock?,
  exchanged: Exchanges,
  notes: List<Note>,
  estimates: List<Estimate>,
  crossings: List<Crossing>,
}

// Going down the results, each press is a later one. So no press is there twice, or out of order.
spec fn presses_rise(finishes: [Finish]) -> Bool {
  every j in 0..finishes.size {
    every i in 0..j {
      if finishes[i].press is some(first) and finishes[j].press is some(second) { first < second }
    }
  }
}

spec fn was_noted(race: Race, finish: Finish) -> Bool {
  finish.press is some(at) and at < race.presses.size and race.presses[at].bib == finish.bib
}

spec fn is_ranked(finishes: [Finish]) -> Bool {
  every j in 0..finishes.size {
    every i in 0..j {
      finishes[i].time <= finishes[j].time and finishes[i].bib != finishes[j].bib
    }
  }
}

// The time really came from where the finish says that it did.
spec fn has_true_source(race: Race, finish: Finish) -> Bool {
  match finish.source {
    :chip | :swapped_chip => is_valid_time(race, finish.bib, finish.time)
    :exchanged_chip => any read in race.reads {
      wearer(race, read) != finish.bib and is_valid_time(race, wearer(race, read), finish.time)
    }
    :backup => was_noted(race, finish) and not has_valid_read(race, finish.bib)
    :official =>
      is_official_time(race, finish.bib, finish.time) and not has_valid_read(race, finish.bib)
  }
}

// On the clock that was found, the press that supports a finish is within the tolerance of it.
spec fn is_near_its_press(race: Race, clock: BackupClock?, finish: Finish, tolerance: Int) -> Bool {
  at = finish.press else return true
  clock is some(found)
    and race.presses.get(at) is some(press)
    and (finish.time - found.race_time(press.time)).abs() <= tolerance
}

// The first runner has the valid time of the second one's chip, and was noted there.
spec fn took_time_of(
  race: Race,
  clock: BackupClock?,
  first: Finish,
  second: Finish,
  tolerance: Int,
) -> Bool {
  first.source == :exchanged_chip
    and is_valid_time(race, second.bib, first.time)
    and clock is some(found)
    and exchanges.was_noted_wearing(
      race,
      found,
      first.bib,
      own: second.time,
      worn: first.time,
      tolerance: tolerance,
    )
}

// The time is that of the chip that the runner wore. No two runners wore the same one, as an
// exchange is always mutual.
spec fn is_from_worn_chip(valid: Chips, exchanged: Exchanges, finish: Finish) -> Bool {
  issued = valid.positions.get(finish.bib) else return finish.source == :backup
  worn = exchanged.partner(issued)
  chip = valid.list.get(worn) else return false
  chip.time == finish.time
    and if worn == issued {
      finish.source
        == if chip.is_official {
          Source.official
        } else if chip.name == chip.bib {
          Source.chip
        } else {
          Source.swapped_chip
        }
    } else {
      finish.source == :exchanged_chip
    }
}

// `tolerance` is how far a press may be from the moment that its runner crossed.
pub fn work_out(race: Race, tolerance: Int) -> Results {
  require tolerance >= 0
  proved require are_in_order(race.presses)
  proved require chips.are_official_times_valid(race)
  claim presses_rise(result.finishes)
  claim is_ranked(result.finishes)
  claim every finish in result.finishes { has_true_source(race, finish) }
  claim every finish in result.finishes { is_near_its_press(race, result.clock, finish, tolerance) }
  claim every finish in result.finishes { race.runners.has(finish.bib) }

  // Nobody is faster than is possible, wherever their time came from.
  claim every finish in result.finishes { finish.time >= race.earliest_finish }

  // An earlier press gives no time, even if its neighbor's chip would move it late enough.
  claim every finish in result.finishes {
    if finish.source == :backup and finish.press is some(at) and result.clock is some(found) {
      race.presses.get(at) is some(press) and found.race_time(press.time) >= race.earliest_finish
    }
  }

  // Whoever has a chip has the time of the one that they wore, and its source says which that was.
  claim every finish in result.finishes {
    is_from_worn_chip(result.chips, result.exchanged, finish)
  }

  // Times are only ever swapped, between two runners who were each noted at the other's.
  claim every finish in result.finishes {
    if finish.source == :exchanged_chip {
      any other in result.finishes {
        took_time_of(race, result.clock, finish, other, tolerance)
          and took_time_of(race, result.clock, other, finish, tolerance)
      }
    }
  }

  // Every runner whose chip was read from the earliest finish on has a time from the mat.
  claim every read in race.reads {
    if is_valid_read(race, read) and race.runners.has(wearer(race, read)) {
      any finish in result.finishes {
        finish.bib == wearer(race, read)
          and finish.source is :chip | :swapped_chip | :exchanged_chip
      }
    }
  }

  // Every official time is in the results, and the program swaps nobody in a keep or swap row.
  claim every bib, time in race.official_times {
    if race.runners.has(bib) {
      any finish in result.finishes {
        finish.bib == bib and finish.time == time and finish.source == :official
      }
    }
  }

  claim every finish in result.finishes {
    if race.kept.has(finish.bib) or race.swaps.wearers.has(finish.bib) {
      finish.source != :exchanged_chip
    }
  }

  // If there's a clock, every runner who was noted from the earliest finish on has a result.
  claim every press in race.presses {
    if result.clock is some(found)
        and found.race_time(press.time) >= race.earliest_finish
        and press.bib is some(bib)
        and race.runners.has(bib) {
      any finish in result.finishes { finish.bib == bib }
    }
  }

  valid = Chips(race)
  clock = find_clock(race, valid, tolerance)
  var exchanged = Exchanges(), compared = List<Note>(), estimates = List<Estimate>()
  if clock is some(found) {
    exchanged = exchanges.find(race, valid, found, tolerance)
    compared = notes.compare(race, valid, exchanged, found, tolerance)
    for at, press in race.presses {
      invariant estimates.size == at
      invariant every i, estimate in estimates {
        estimate.time == found.race_time(race.presses[i].time)
          and estimate.hint == compared[i].hint()
      }

      estimates.push(Estimate { time: found.race_time(press.time), hint: compared[at].hint() })
    }

    prove every j in 0..estimates.size {
      every i in 0..j { estimates[i].time <= estimates[j].time }
    } by {
      backup_clock.keeps_order(found, race.presses[i].time, race.presses[j].time)
    }

    prove every at, press in race.presses {
      if is_missed(race, valid, press.bib) { estimates[at].hint == :no_chip }
    }
  }

  crossings = alignment.align(estimates, valid.times(), tolerance)
  finishes = name_finishers(race, valid, exchanged, estimates, crossings)
  prove every at, estimate in estimates {
    if estimate.time >= race.earliest_finish and is_missed(race, valid, race.presses[at].bib) {
      any finish in finishes { race.presses[at].bib == finish.bib }
    }
  } by {
    prove any crossing in crossings { crossing.press == at and crossing.chip is none }
  }

  prove every finish in finishes {
    if finish.source == :exchanged_chip {
      any other in finishes {
        took_time_of(race, clock, finish, other, tolerance)
          and took_time_of(race, clock, other, finish, tolerance)
      }
    }
  } by {
    spec issued = valid.positions.get(finish.bib) else 0
    spec worn = exchanged.partner(issued)
    prove exchanged.partner(worn) == issued
    prove clock is some(found)
      and exchanges.wore(race, valid, found, issued, worn, tolerance)
      and exchanges.wore(race, valid, found, worn, issued, tolerance)
    prove is_listed(race, valid, worn, finishes)
    prove every other in finishes {
      if other.bib == valid.list[worn].bib {
        took_time_of(race, clock, finish, other, tolerance)
          and took_time_of(race, clock, other, finish, tolerance)
      }
    }
  }

  Results { finishes, chips: valid, clock, exchanged, notes: compared, estimates, crossings }
}

fn find_clock(race: Race, valid: Chips, tolerance: Int) -> BackupClock? {
  // Each bib gives one guess, so that a mistake counts once however often it's repeated.
  var noted = Map<Size, Guess>()
  for press in race.presses {
    bib = press.bib else continue
    chip = valid.positions.get(bib) else continue
    if not noted.has(chip) and not valid.list[chip].is_official {
      noted[chip] = Guess { press: press.time, chip: valid.list[chip].time }
    }
  }

  backup_clock.find(
    race.presses.map(press => press.time),
    valid.mat_times(),
    noted.values(),
    tolerance,
  )
}

// This is `has_true_source` in terms of the valid chips.
spec fn is_from(race: Race, valid: Chips, finish: Finish) -> Bool {
  match finish.source {
    :chip | :swapped_chip | :official => any chip in valid.list {
      chip.bib == finish.bib
        and chip.time == finish.time
        and chip.is_official == (finish.source == :official)
    }
    :exchanged_chip => any chip in valid.list {
      chip.bib != finish.bib and chip.time == finish.time and not chip.is_official
    }
    :backup => was_noted(race, finish) and not valid.positions.has(finish.bib)
  }
}

// If this chip was issued to a runner, they have a time from the mat.
spec fn is_listed(race: Race, valid: Chips, issued: Size, finishes: [Finish]) -> Bool {
  chip = valid.list.get(issued) else return false
  not race.runners.has(chip.bib)
    or any finish in finishes { finish.bib == chip.bib and finish.source != :backup }
}

spec fn is_at_a_crossing(crossings: [Crossing], finish: Finish) -> Bool {
  any crossing in crossings {
    crossing.time == finish.time and crossing.press == finish.press
  }
}

spec fn is_late_enough(race: Race, estimates: [Estimate], press: Size?) -> Bool {
  press is some(at)
    and estimates.get(at) is some(estimate)
    and estimate.time >= race.earliest_finish
}

// If this is a press alone at which a missed runner was noted, they have a time.
spec fn is_recovered(race: Race, valid: Chips, crossing: Crossing, finishes: [Finish]) -> Bool {
  at = crossing.press else return true
  press = race.presses.get(at) else return true
  if crossing.chip is none and is_missed(race, valid, press.bib) {
    any finish in finishes { press.bib == finish.bib }
  }
}

// Keeps the crossings that are known to be a runner's.
fn name_finishers(
  race: Race,
  valid: Chips,
  exchanged: Exchanges,
  estimates: [Estimate],
  crossings: [Crossing],
) -> List<Finish> {
  proved require alignment.keeps_press_order(crossings)
  proved require alignment.times_rise(crossings)
  proved require alignment.keeps_chips(crossings, valid.times(), valid.list.size)
  proved require every chip in 0..valid.list.size { exchanged.partner(chip) < valid.list.size }
  proved require every at, chip in valid.list {
    if chip.is_official { exchanged.partner(at) == at }
  }

  claim presses_rise(result)
  claim is_ranked(result)
  claim every finish in result { is_from(race, valid, finish) }
  claim every issued in 0..valid.list.size { is_listed(race, valid, issued, result) }
  claim every finish in result {
    is_at_a_crossing(crossings, finish) and race.runners.has(finish.bib)
  }

  claim every finish in result { is_from_worn_chip(valid, exchanged, finish) }
  claim every finish in result {
    if finish.source == :backup { is_late_enough(race, estimates, finish.press) }
  }

  claim every crossing in crossings {
    if is_late_enough(race, estimates, crossing.press) {
      is_recovered(race, valid, crossing, result)
    }
  }

  var finishes = List<Finish>(), recovered = Set<Text>()
  for done, crossing in crossings {
    invariant presses_rise(finishes)
    invariant is_ranked(finishes)
    invariant every finish in finishes { is_from(race, valid, finish) }
    invariant every finish in finishes {
      is_at_a_crossing(crossings, finish) and race.runners.has(finish.bib)
    }

    invariant every bib in recovered {
      any finish in finishes { finish.bib == bib }
    }

    invariant every finish in finishes { is_from_worn_chip(valid, exchanged, finish) }
    invariant every finish in finishes {
      if finish.source == :backup { is_late_enough(race, estimates, finish.press) }
    }

    invariant every k in 0..done {
      if is_late_enough(race, estimates, crossings[k].press) {
        is_recovered(race, valid, crossings[k], finishes)
      }
    }

    invariant every i in 0..done {
      if crossings[i].chip is some(chip) {
        is_listed(race, valid, exchanged.partner(chip), finishes)
      }
    }

    invariant every finish in finishes {
      every i in done..crossings.size { finish.time <= crossings[i].time }
    }

    invariant every finish in finishes {
      if valid.positions.get(finish.bib) is some(issued) {
        every i in done..crossings.size { crossings[i].chip != exchanged.partner(issued) }
      } else {
        recovered.has(finish.bib)
      }
    }

    invariant every finish in finishes {
      every i in done..crossings.size {
        if finish.press is some(first) and crossings[i].press is some(second) { first < second }
      }
    }

    Crossing { time, press, .. } = crossing
    if crossing.chip is some(chip) {
      issued = exchanged.partner(chip)
      bib = valid.list[issued].bib
      source: Source = if issued == chip { own_source(valid.list[chip]) } else { :exchanged_chip }
      if race.runners.has(bib) { finishes.push(Finish { bib, time, source, press }) }
    } else if press is some(at) and race.presses[at].bib is some(bib) {
      is_missing = race.runners.has(bib) and not valid.positions.has(bib) and not recovered.has(bib)
      if is_missing and estimates[at].time >= race.earliest_finish {
        recovered.add(bib)
        finishes.push(Finish { bib, time, source: :backup, press })
      }
    }
  }

  prove every issued in 0..valid.list.size { is_listed(race, valid, issued, finishes) } by {
    spec worn = exchanged.partner(issued)
    prove any crossing in crossings { crossing.chip == worn }
    prove exchanged.partner(worn) == issued
  }

  finishes
}

// The source of a time that the program leaves with the chip's own runner.
fn own_source(chip: Chip) -> Source {
  if chip.is_official { :official } else if chip.name == chip.bib { :chip } else { :swapped_chip }
}
