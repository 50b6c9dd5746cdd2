// Works out who finished when, and where each time came from.
import ./chips { Chips }
import ./race { Race }

pub type Source = chip

pub data Finish { bib: Text, time: Int, source: Source }

// Returns the finishers in order.
pub fn finishes(race: Race) -> List<Finish> {
  Chips(race.reads, race.gun).list
    .filter(chip => race.runners.has(chip.bib))
    .map(chip => Finish { bib: chip.bib, time: chip.time, source: :chip })
}
