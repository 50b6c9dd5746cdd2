// Picks each chip's valid time from all that the mat read.
import ./race { Read }

// The time counts from the gun.
pub data Chip { bib: Text, time: Int }

pub type Chips {
  pub readonly list: List<Chip>,            // in order of time
  pub readonly positions: Map<Text, Size>,  // where each bib is in the list
}

// A chip's valid time is its earliest read at or after the gun. Ties keep the order of the reads.
pub fn Chips.new(reads: [Read], gun: Int) -> Chips {
  var list = List<Chip>(), positions = Map<Text, Size>()
  for read in reads.sorted_by(read => read.time) {
    if read.time < gun or positions.has(read.bib) { continue }
    positions[read.bib] = list.size
    list.push(Chip { bib: read.bib, time: read.time - gun })
  }

  Chips { list, positions }
}

pub fn Chips.times(self) -> List<Int> { @list.map(chip => chip.time) }

test "a chip's time is its earliest read from the gun on" {
  reads = [("a", 900), ("b", 50), ("c", 300), ("a", 400), ("b", 300), ("d", 100), ("e", 99)]
  chips = Chips(reads.map(((bib, time)) => Read { bib, time }), 100)
  expect chips.list.map(chip => "{chip.bib} {chip.time}") == ["d 0", "c 200", "b 200", "a 300"]
  expect chips.positions.get("a") == 3 and not chips.positions.has("e")
}
