// Decides which prizes a recovered time could affect.
import ./race { Race }
import ./results { Finish }

// How many places win a prize.
pub data Prizes { overall: Size, per_category: Size }

// Those who compete for the same prizes.
pub type Group = overall | category(Text)

// Returns the groups in which the finisher at `at` might be in a winning place. Only a runner with
// their own chip's time, which nobody doubts and which is more than `margin` earlier, is sure to
// stay ahead of them.
pub fn at_stake(
  race: Race,
  finishes: [Finish],
  at: Size,
  prizes: Prizes,
  doubted: Set<Text>,
  margin: Int,
) -> List<Group> {
  finish = finishes[at]
  runner = race.runners.get(finish.bib) else panic("only runners are given a finish")
  var groups: List<Group> = [:overall]
  for name in runner.categories { groups.push_unique(:category(name)) }

  groups.filter(group => {
    places = if group == :overall { prizes.overall } else { prizes.per_category }
    not are_places_taken(race, finishes[..at], group, places, doubted, finish.time - margin)
  })
}

fn are_places_taken(
  race: Race,
  ahead: [Finish],
  group: Group,
  places: Size,
  doubted: Set<Text>,
  cutoff: Int,
) -> Bool {
  var taken = 0
  for other in ahead {
    if taken >= places { return true }
    is_sure = other.source == :chip and other.time < cutoff and not doubted.has(other.bib)
    if is_sure and group.has(race, other.bib) { taken += 1 }
  }

  taken >= places
}

fn Group.has(self, race: Race, bib: Text) -> Bool {
  match self {
    :overall => true
    :category(name) => race.runners.get(bib) is some(runner) and runner.categories.has(name)
  }
}

pub fn Group.describe(self) -> Text {
  match self {
    :overall => "overall"
    :category(name) => "in {name}"
  }
}
