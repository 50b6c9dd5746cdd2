// Finds the pairs of runners who certainly wore each other's chips.
import ./backup_clock { BackupClock }
import ./chips { Chips }
import ./race { Press, Race }

// The numbers are positions in the list of chips.
pub type Exchanges { partners: Map<Size, Size> }
  claim every chip, other in @partners { @partners.get(other) == chip }

pub fn Exchanges.new() -> Exchanges { Exchanges { partners: Map() } }

// The chip that was worn in place of this one, which is itself if it wasn't exchanged.
pub fn Exchanges.partner(self, chip: Size) -> Size { @partners.get(chip) else chip }

fn Exchanges.add(edit self, first: Size, second: Size) {
  if @partners.has(first) or @partners.has(second) { return }
  @partners[first] = second
  @partners[second] = first
}

// The runner who was issued `chip` was noted at `time`.
type Sighting { chip: Size, time: Int }

// The bib was noted, and never at any other time on the race clock.
spec fn was_noted_only_at(presses: [Press], clock: BackupClock, bib: Text, time: Int) -> Bool {
  (any press in presses { press.bib == bib })
    and every press in presses { press.bib != bib or clock.race_time(press.time) == time }
}

spec fn is_stray(
  race: Race,
  chips: Chips,
  clock: BackupClock,
  seen: Sighting,
  tolerance: Int,
) -> Bool {
  own = chips.list.get(seen.chip) else return false
  race.runners.has(own.bib)
    and not own.is_official
    and was_noted_only_at(race.presses, clock, own.bib, seen.time)
    and (seen.time - own.time).abs() > 2 * tolerance
}

// The bib was noted, always within the tolerance of `worn`, and never within twice that of `own`.
pub spec fn was_noted_wearing(
  race: Race,
  clock: BackupClock,
  bib: Text,
  own: Int,
  worn: Int,
  tolerance: Int,
) -> Bool {
  (any press in race.presses { press.bib == bib }) and every press in race.presses {
    if press.bib == bib {
      (clock.race_time(press.time) - worn).abs() <= tolerance
        and (clock.race_time(press.time) - own).abs() > 2 * tolerance
    }
  }
}

// The runner who was issued one chip was seen to finish with the other.
pub spec fn wore(
  race: Race,
  chips: Chips,
  clock: BackupClock,
  issued: Size,
  other: Size,
  tolerance: Int,
) -> Bool {
  own = chips.list.get(issued) else return false
  worn = chips.list.get(other) else return false
  race.runners.has(own.bib)
    and not own.is_official
    and was_noted_wearing(race, clock, own.bib, own.time, worn.time, tolerance)
}

// Two runners exchanged chips if each was noted at the other's chip time, and nobody else fits.
// A runner in a keep row or a swap row is never swapped, but still counts as somebody who fits.
pub fn find(race: Race, chips: Chips, clock: BackupClock, tolerance: Int) -> Exchanges {
  claim every chip in 0..chips.list.size { result.partner(chip) < chips.list.size }
  claim every chip in 0..chips.list.size {
    result.partner(chip) == chip or wore(race, chips, clock, chip, result.partner(chip), tolerance)
  }

  claim every chip, issued in chips.list {
    if issued.is_official or race.kept.has(issued.bib) or race.swaps.wearers.has(issued.bib) {
      result.partner(chip) == chip
    }
  }

  strays = stray_sightings(race, chips, clock, tolerance)
  var found = Exchanges()
  for stray in strays {
    invariant every chip, other in found.partners {
      wore(race, chips, clock, chip, other, tolerance)
        and not race.is_chip_decided(chips.list[chip].bib)
    }

    [other] = mirrors(stray, strays, chips, tolerance) else continue
    prove wore(race, chips, clock, stray.chip, other.chip, tolerance)
    prove wore(race, chips, clock, other.chip, stray.chip, tolerance)
    if [stray, other].any(seen => race.is_chip_decided(chips.list[seen.chip].bib)) { continue }
    if mirrors(other, strays, chips, tolerance).size == 1 { found.add(stray.chip, other.chip) }
  }

  found
}

spec fn follows_chips(strays: [Sighting], chips: Chips) -> Bool {
  (every stray in strays { stray.chip < chips.list.size }) and every j in 0..strays.size {
    every i in 0..j { strays[i].chip < strays[j].chip }
  }
}

// The runners who were noted just once, and far from their chip time, in the order of their chips.
// Nearer than twice the tolerance, two bibs may only have been written down in the wrong order.
fn stray_sightings(race: Race, chips: Chips, clock: BackupClock, tolerance: Int) -> List<Sighting> {
  claim follows_chips(result, chips)
  claim every stray in result { is_stray(race, chips, clock, stray, tolerance) }

  var seen = Map<Text, List<Int>>()
  for done, press in race.presses {
    invariant every bib, _ in seen {
      race.runners.has(bib) and any noted in race.presses { noted.bib == bib }
    }

    invariant every i in 0..done {
      if race.presses[i].bib is some(bib) and race.runners.has(bib) {
        seen.get(bib) is some(times) and times.has(clock.race_time(race.presses[i].time))
      }
    }

    bib = press.bib else continue
    if race.runners.has(bib) {
      seen.get_or_insert(bib, []).push(clock.race_time(press.time))
    }
  }

  var strays = List<Sighting>()
  for chip, read in chips.list {
    invariant follows_chips(strays, chips)
    invariant every stray in strays {
      stray.chip < chip and is_stray(race, chips, clock, stray, tolerance)
    }

    if read.is_official { continue }
    some([time]) = seen.get(read.bib) else continue
    if (time - read.time).abs() > 2 * tolerance { strays.push(Sighting { chip, time }) }
  }

  strays
}

// The strays whose chip crossed when `stray` was seen, and who were seen when its chip crossed.
fn mirrors(stray: Sighting, strays: [Sighting], chips: Chips, tolerance: Int) -> List<Sighting> {
  proved require follows_chips(strays, chips)
  claim every other in result {
    strays.has(other)
      and (chips.list[other.chip].time - stray.time).abs() <= tolerance
      and (other.time - chips.list[stray.chip].time).abs() <= tolerance
  }

  first = strays.partition_point(other => chips.list[other.chip].time < stray.time - tolerance)
  end = strays.partition_point(other => chips.list[other.chip].time <= stray.time + tolerance)
  strays[first..end].filter(other => (other.time - chips.list[stray.chip].time).abs() <= tolerance)
}
