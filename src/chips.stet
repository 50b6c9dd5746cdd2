// Picks each chip's valid time from all that the mat read.
import ./race { Race, Read }

// A chip's valid time, from the gun. An official time stands in for the chip of a runner who has
// none.
pub data Chip {
  name: Text,  // the bib that it was issued with
  bib: Text,   // whose own chip it is, which after a swap row is its wearer
  time: Int,
  is_official: Bool = false,
}

pub type Chips {
  pub readonly list: List<Chip>,            // in order of time
  pub readonly positions: Map<Text, Size>,  // where each bib is in the list
}
  claim every bib, at in @positions { at < @list.size and @list[at].bib == bib }
  claim every at, chip in @list { @positions.get(chip.bib) == at }
  claim every j in 0..@list.size {
    every i in 0..j { @list[i].time <= @list[j].time }
  }

pub spec fn is_valid_read(race: Race, read: Read) -> Bool {
  read.time >= race.gun + race.earliest_finish
}

// The bib of the runner whom this read counts for.
pub spec fn wearer(race: Race, read: Read) -> Text {
  race.swaps.wearers.get(read.chip) else read.chip
}

pub spec fn has_valid_read(race: Race, bib: Text) -> Bool {
  any read in race.reads { wearer(race, read) == bib and is_valid_read(race, read) }
}

pub spec fn is_valid_time(race: Race, bib: Text, time: Int) -> Bool {
  time >= race.earliest_finish
    and (any read in race.reads { wearer(race, read) == bib and read.time - race.gun == time })
    and every read in race.reads {
      if wearer(race, read) == bib and is_valid_read(race, read) { time <= read.time - race.gun }
    }
}

pub spec fn are_official_times_valid(race: Race) -> Bool {
  every bib, time in race.official_times {
    time >= race.earliest_finish and not has_valid_read(race, bib)
  }
}

pub spec fn is_official_time(race: Race, bib: Text, time: Int) -> Bool {
  race.official_times.get(bib) is some(given) and given == time
}

// A chip may be read dozens of times, so its texts are only borrowed until its time is picked.
type Candidate { name: Str, bib: Str, time: Int, is_official: Bool }

// A chip's valid time is its first read from the earliest finish on. Ties keep the reads' order,
// and then that of the official times.
pub fn Chips.new(race: Race) -> Chips {
  proved require are_official_times_valid(race)
  claim every read in race.reads {
    if is_valid_read(race, read) { result.positions.has(wearer(race, read)) }
  }

  claim every bib, _ in race.official_times { result.positions.has(bib) }
  claim every chip in result.list {
    if chip.is_official {
      is_official_time(race, chip.bib, chip.time)
    } else {
      is_valid_time(race, chip.bib, chip.time)
    }
  }

  var list = List<Chip>(), positions = Map<Text, Size>()
  var in_order = race.reads.map(read => Candidate {
    name: read.chip,
    bib: race.swaps.wearer_of(read.chip),
    time: read.time - race.gun,
    is_official: false,
  })

  for bib, time in race.official_times {
    in_order.push(Candidate { name: bib, bib, time, is_official: true })
  }

  in_order.sort_by(candidate => candidate.time)
  for done, next in in_order {
    invariant every chip in list {
      every i in done..in_order.size { chip.time <= in_order[i].time }
    }

    invariant every i in 0..done {
      if in_order[i].time >= race.earliest_finish { positions.has(in_order[i].bib) }
    }

    if next.time < race.earliest_finish or positions.has(next.bib) { continue }
    positions[next.bib] = list.size
    list.push(Chip {
      name: next.name,
      bib: next.bib,
      time: next.time,
      is_official: next.is_official,
    })
  }

  Chips { list, positions }
}

pub fn Chips.times(self) -> List<Int> { @list.map(chip => chip.time) }

// Only these say anything about the backup clock.
pub fn Chips.mat_times(self) -> List<Int> {
  claim every j in 0..result.size {
    every i in 0..j { result[i] <= result[j] }
  }

  @list.filter_map(chip => if chip.is_official { none } else { chip.time })
}

test "a chip's time is its first read from the earliest finish on, and counts from the gun" {
  seen = [("a", 900), ("b", 50), ("c", 300), ("a", 400), ("b", 300), ("d", 100), ("e", 99)]
  reads = seen.map(((chip, time)) => Read { chip, time })
  race = Race { runners: Map(), reads, presses: [], gun: 100 }
  chips = Chips(race)
  expect chips.list.map(chip => "{chip.bib} {chip.time}") == ["d 0", "c 200", "b 200", "a 300"]
  expect chips.positions.get("a") == 3 and not chips.positions.has("e")
  expect Chips(Race { ..race, earliest_finish: 300 }).list
    == [Chip { name: "a", bib: "a", time: 300 }]
  expect Chips(Race { ..race, earliest_finish: 301 }).list
    == [Chip { name: "a", bib: "a", time: 800 }]
}
