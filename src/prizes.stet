// Decides which prizes a recovered time could affect.
import ./race { Race }
import ./results { Finish }

// How many places win a prize.
pub data Prizes { overall: Size, per_category: Size }

// Those who compete for the same prizes.
pub type Group = overall | category(Text)

spec fn categories_of(race: Race, finish: Finish) -> [Text] {
  runner = race.runners.get(finish.bib) else return []
  runner.categories
}

// Too few of those ahead have their own chip time, undoubted and more than `margin` earlier, to
// fill the places.
pub spec fn could_affect_prize(
  race: Race,
  ahead: [Finish],
  finish: Finish,
  prizes: Prizes,
  doubted: Set<Text>,
  margin: Int,
) -> Bool {
  ahead.count(other => is_clear_of(other, doubted, finish.time - margin)) < prizes.overall
    or any name in categories_of(race, finish) {
      ahead.count(
        other => is_clear_of(other, doubted, finish.time - margin)
          and categories_of(race, other).has(name)
      ) < prizes.per_category
    }
}

spec fn is_clear_of(other: Finish, doubted: Set<Text>, cutoff: Int) -> Bool {
  other.source == :chip and other.time < cutoff and not doubted.has(other.bib)
}

pub proof fn more_doubt_frees_more_places(
  race: Race,
  ahead: [Finish],
  finish: Finish,
  prizes: Prizes,
  fewer: Set<Text>,
  more: Set<Text>,
  margin: Int,
) {
  require every bib in fewer { more.has(bib) }
  require could_affect_prize(race, ahead, finish, prizes, fewer, margin)
  claim could_affect_prize(race, ahead, finish, prizes, more, margin)
}

// As the results stand, this finisher would be handed a prize.
pub spec fn wins_prize(race: Race, ahead: [Finish], finish: Finish, prizes: Prizes) -> Bool {
  ahead.size < prizes.overall or any name in categories_of(race, finish) {
    ahead.count(other => categories_of(race, other).has(name)) < prizes.per_category
  }
}

// Returns the groups in which the finisher at `at` might be in a winning place. Only a runner with
// their own chip's time, which nobody doubts and which is more than `margin` earlier, is sure to
// stay ahead of them.
pub fn at_stake(
  race: Race,
  finishes: [Finish],
  at: Size,
  prizes: Prizes,
  doubted: Set<Text>,
  margin: Int,
) -> List<Group> {
  require at < finishes.size
  claim if could_affect_prize(race, finishes[..at], finishes[at], prizes, doubted, margin) {
    result.size > 0
  }

  claim if wins_prize(race, finishes[..at], finishes[at], prizes) { result.size > 0 }

  finish = finishes[at]
  runner = race.runners.get(finish.bib) else panic("only runners are given a finish")
  var groups: List<Group> = [:overall]
  for done, name in runner.categories {
    invariant groups.has(:overall)
    invariant every i in 0..done { groups.has(:category(runner.categories[i])) }

    groups.push_unique(:category(name))
  }

  groups.filter(group => {
    places = if group == :overall { prizes.overall } else { prizes.per_category }
    not are_places_taken(race, finishes[..at], group, places, doubted, finish.time - margin)
  })
}

spec fn count_clear(
  race: Race,
  ahead: [Finish],
  group: Group,
  doubted: Set<Text>,
  cutoff: Int,
) -> Int {
  match group {
    :overall => ahead.count(other => is_clear_of(other, doubted, cutoff))
    :category(name) => ahead.count(
      other => is_clear_of(other, doubted, cutoff) and categories_of(race, other).has(name)
    )
  }
}

fn are_places_taken(
  race: Race,
  ahead: [Finish],
  group: Group,
  places: Size,
  doubted: Set<Text>,
  cutoff: Int,
) -> Bool {
  claim if result { places <= count_clear(race, ahead, group, doubted, cutoff) }

  var taken = 0
  for done, other in ahead {
    invariant taken <= count_clear(race, ahead[..done], group, doubted, cutoff)

    if taken >= places { return true }
    is_sure = other.source == :chip and other.time < cutoff and not doubted.has(other.bib)
    if is_sure and group.has(race, other.bib) { taken += 1 }
  }

  taken >= places
}

fn Group.has(self, race: Race, bib: Text) -> Bool {
  match self {
    :overall => true
    :category(name) => race.runners.get(bib) is some(runner) and runner.categories.has(name)
  }
}

pub fn Group.describe(self) -> Text {
  match self {
    :overall => "overall"
    :category(name) => "in {name}"
  }
}
