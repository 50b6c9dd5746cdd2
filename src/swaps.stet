// Who wore which chip, according to the officials' `swap` rows.
//
// Throughout the program, a `bib` is a runner's. A `chip` that's a text is the chip's name, which
// is the bib that it was issued with. Only a swap makes the two differ.

pub type Swaps { pub readonly wearers: Map<Text, Text> }  // each wearer's bib, by chip
  claim every chip, bib in @wearers { @wearers.get(bib) == chip }

pub fn Swaps.new() -> Swaps { Swaps { wearers: Map() } }

// Each of these two runners wore the other's chip.
pub fn Swaps.add(edit self, first: Text, second: Text) {
  proved require not @has(first) and not @has(second)

  @wearers[first] = second
  @wearers[second] = first
}

// True if this runner wore another's chip. A swap is mutual, so their own chip is then listed.
pub fn Swaps.has(self, bib: Text) -> Bool { @wearers.has(bib) }

pub fn Swaps.wearer_of(self, chip: Str) -> Str { @wearers.get(chip) else chip }
