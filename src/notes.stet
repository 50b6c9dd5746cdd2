// Compares each noted bib with the chip times.
import ./alignment { Hint }
import ./backup_clock { BackupClock }
import ./chips { Chips }
import ./exchanges { Exchanges }
import ./race { Race }

// A number in a case is the position of the chip that the runner wore.
pub type Note =
  | blank
  | unknown          // Neither a runner nor a chip has this bib.
  | missed           // The runner has no chip time.
  | agrees(Size)     // The runner's chip crossed at this press.
  | conflicts(Size)  // The runner's chip crossed at some other time.

pub spec fn is_missed(race: Race, chips: Chips, noted: Text?) -> Bool {
  noted is some(bib) and race.runners.has(bib) and not chips.positions.has(bib)
}

// Returns a note for each press.
pub fn compare(
  race: Race,
  chips: Chips,
  exchanged: Exchanges,
  clock: BackupClock,
  tolerance: Int,
) -> List<Note> {
  claim result.size == race.presses.size
  claim every at, press in race.presses {
    (result[at] == :missed) == is_missed(race, chips, press.bib)
  }

  race.presses.map(press => {
    bib = press.bib else return Note.blank
    issued = chips.positions.get(bib)
      else return if race.runners.has(bib) { Note.missed } else { Note.unknown }
    chip = exchanged.partner(issued)
    distance = (clock.race_time(press.time) - chips.list[chip].time).abs()
    if distance <= tolerance { Note.agrees(chip) } else { Note.conflicts(chip) }
  })
}

pub fn Note.hint(self) -> Hint {
  match self {
    :blank | :unknown | :conflicts(_) => :any_chip
    :missed => :no_chip
    :agrees(chip) => :only(chip)
  }
}
