// Finds the pairs of runners who certainly wore each other's chips.
import ./backup_clock { BackupClock }
import ./chips { Chips }
import ./race { Race }

// The numbers are positions in the list of chips.
pub type Exchanges { partners: Map<Size, Size> }
  claim every chip, other in @partners { @partners.get(other) == chip }

pub fn Exchanges.new() -> Exchanges { Exchanges { partners: Map() } }

// The chip that was worn in place of this one, which is itself if it wasn't exchanged.
pub fn Exchanges.partner(self, chip: Size) -> Size { @partners.get(chip) else chip }

fn Exchanges.add(edit self, first: Size, second: Size) {
  if @partners.has(first) or @partners.has(second) { return }
  @partners[first] = second
  @partners[second] = first
}

// The runner who was issued `chip` was noted at `time`.
type Sighting { chip: Size, time: Int }

// Two runners exchanged chips if each was noted at the other's chip time, and nobody else fits.
pub fn find(race: Race, chips: Chips, clock: BackupClock, tolerance: Int) -> Exchanges {
  claim every chip in 0..chips.list.size { result.partner(chip) < chips.list.size }

  strays = stray_sightings(race, chips, clock, tolerance)
  var found = Exchanges()
  for stray in strays {
    invariant every _, other in found.partners { other < chips.list.size }

    [other] = mirrors(stray, strays, chips, tolerance) else continue
    if mirrors(other, strays, chips, tolerance).size == 1 { found.add(stray.chip, other.chip) }
  }

  found
}

// The runners who were noted just once, and far from their chip time, in the order of their chips.
// Nearer than twice the tolerance, two bibs may only have been written down in the wrong order.
fn stray_sightings(race: Race, chips: Chips, clock: BackupClock, tolerance: Int) -> List<Sighting> {
  claim every stray in result { stray.chip < chips.list.size }

  var seen = Map<Text, List<Int>>()
  for press in race.presses {
    bib = press.bib else continue
    if race.runners.has(bib) {
      seen.get_or_insert(bib, []).push(clock.race_time(press.time))
    }
  }

  var strays = List<Sighting>()
  for chip, read in chips.list {
    some([time]) = seen.get(read.bib) else continue
    if (time - read.time).abs() > 2 * tolerance { strays.push(Sighting { chip, time }) }
  }

  strays
}

// The strays whose chip crossed when `stray` was seen, and who were seen when its chip crossed.
fn mirrors(stray: Sighting, strays: [Sighting], chips: Chips, tolerance: Int) -> List<Sighting> {
  first = strays.partition_point(other => chips.list[other.chip].time < stray.time - tolerance)
  end = strays.partition_point(other => chips.list[other.chip].time <= stray.time + tolerance)
  strays[first..end].filter(other => (other.time - chips.list[stray.chip].time).abs() <= tolerance)
}
