// Decides who wins which prizes as the results stand, and which a recovered time could affect.
import ./race { Race }
import ./results { Finish }

// How many places win a prize.
pub data Prizes { overall: Size, per_category: Size }

// Those who compete for the same prizes.
pub type Group = overall | category(Text)

spec fn categories_of(race: Race, finish: Finish) -> [Text] {
  runner = race.runners.get(finish.bib) else return []
  runner.categories
}

// Too few of those ahead have their own chip time or an official one, undoubted and more than
// `margin` earlier, to fill the places.
pub spec fn could_affect_prize(
  race: Race,
  ahead: [Finish],
  finish: Finish,
  prizes: Prizes,
  doubted: Set<Text>,
  margin: Int,
) -> Bool {
  ahead.count(other => is_clear_of(other, doubted, finish.time - margin)) < prizes.overall
    or any name in categories_of(race, finish) {
      ahead.count(
        other => is_clear_of(other, doubted, finish.time - margin)
          and categories_of(race, other).has(name)
      ) < prizes.per_category
    }
}

spec fn is_clear_of(other: Finish, doubted: Set<Text>, cutoff: Int) -> Bool {
  other.source is :chip | :swapped_chip | :official
    and other.time < cutoff
    and not doubted.has(other.bib)
}

pub proof fn more_doubt_frees_more_places(
  race: Race,
  ahead: [Finish],
  finish: Finish,
  prizes: Prizes,
  fewer: Set<Text>,
  more: Set<Text>,
  margin: Int,
) {
  require every bib in fewer { more.has(bib) }
  require could_affect_prize(race, ahead, finish, prizes, fewer, margin)
  claim could_affect_prize(race, ahead, finish, prizes, more, margin)
}

// As the results stand, this finisher would be handed a prize.
pub spec fn wins_prize(race: Race, ahead: [Finish], finish: Finish, prizes: Prizes) -> Bool {
  ahead.size < prizes.overall or any name in categories_of(race, finish) {
    ahead.count(other => categories_of(race, other).has(name)) < prizes.per_category
  }
}

// Who can win, and who does as the results stand.
pub data Standings {
  prizes: Prizes,
  contenders: List<Finish>,  // the finishers who aren't disqualified, in order
  wins: List<List<Group>>,   // where each contender is in a winning place
  winners: Set<Text>,        // the bibs of those who win anything
}

pub spec fn are_standings_of(standings: Standings, race: Race, finishes: [Finish]) -> Bool {
  standings.contenders == finishes.filter(finish => not race.disqualified.has(finish.bib))
    and are_wins_of(standings.wins, race, standings.contenders, standings.prizes)
}

pub spec fn are_wins_of(
  wins: [List<Group>],
  race: Race,
  finishes: [Finish],
  prizes: Prizes,
) -> Bool {
  wins.size == finishes.size and every at, finish in finishes {
    (wins[at].size > 0) == wins_prize(race, finishes[..at], finish, prizes)
  }
}

pub fn Standings.new(race: Race, finishes: [Finish], prizes: Prizes) -> Standings {
  spec eligible = finishes.filter(finish => not race.disqualified.has(finish.bib))
  claim result.prizes == prizes and are_standings_of(result, race, finishes)
  claim every bib: Text {
    result.winners.has(bib) == any at, finish in eligible {
      finish.bib == bib and wins_prize(race, eligible[..at], finish, prizes)
    }
  }

  contenders = finishes.filter(finish => not race.disqualified.has(finish.bib))
  wins = won(race, contenders, prizes)
  var winners = Set<Text>()
  for at, groups in wins {
    if not groups.is_empty() { winners.add(contenders[at].bib) }
  }

  Standings { prizes, contenders, wins, winners }
}

// Returns, for each finisher, the groups in which they're in a winning place as the results stand.
fn won(race: Race, finishes: [Finish], prizes: Prizes) -> List<List<Group>> {
  claim are_wins_of(result, race, finishes, prizes)

  var wins = List<List<Group>>(), placed = Map<Group, Int>()
  for done, finish in finishes {
    invariant wins.size == done
    invariant every group: Group {
      (placed.get(group) else 0) == count_in(race, finishes[..done], group)
    }

    invariant every at in 0..done {
      (wins[at].size > 0) == wins_prize(race, finishes[..at], finishes[at], prizes)
    }

    groups = groups_of(race, finish)
    wins.push(groups.filter(group => (placed.get(group) else 0) < prizes.places_in(group)))
    for counted, group in groups {
      invariant every other: Group {
        (placed.get(other) else 0)
          == count_in(race, finishes[..done], other)
            + if groups[..counted].has(other) { 1 } else { 0 }
      }

      placed.increment(group)
    }
  }

  wins
}

spec fn count_in(race: Race, finishes: [Finish], group: Group) -> Int {
  match group {
    :overall => finishes.size
    :category(name) => finishes.count(other => categories_of(race, other).has(name))
  }
}

// The first runners in a group who are sure of their times, and the time of the last of them.
type Leaders { count: Int = 0, last_time: Int = 0 }

// Returns, for each finisher, the groups in which they might be in a winning place. Only a runner
// with their own chip's time or an official one, which nobody doubts and which is more than
// `margin` earlier, is sure to stay ahead of them.
pub fn at_stake(
  race: Race,
  finishes: [Finish],
  prizes: Prizes,
  doubted: Set<Text>,
  margin: Int,
) -> List<List<Group>> {
  claim result.size == finishes.size
  claim every at, finish in finishes {
    if could_affect_prize(race, finishes[..at], finish, prizes, doubted, margin) {
      result[at].size > 0
    }
  }

  claim every at, finish in finishes {
    if wins_prize(race, finishes[..at], finish, prizes) { result[at].size > 0 }
  }

  var stakes = List<List<Group>>(), leaders = Map<Group, Leaders>()
  for done, finish in finishes {
    invariant stakes.size == done
    invariant every group, known in leaders {
      are_among(known, race, finishes[..done], group, doubted)
    }

    invariant every at in 0..done {
      if could_affect_prize(race, finishes[..at], finishes[at], prizes, doubted, margin) {
        stakes[at].size > 0
      }
    }

    stakes.push(open_groups(race, finishes[..done], finish, leaders, prizes, doubted, margin))
    prove every group, known in leaders {
      are_among(known, race, finishes[..done + 1], group, doubted)
    }

    if not finish.source.is_own_time or doubted.has(finish.bib) { continue }

    groups = groups_of(race, finish)
    for counted, group in groups {
      invariant every other, known in leaders {
        are_among(known, race, finishes[..done + 1], other, doubted)
      }

      invariant every i in counted..groups.size {
        if leaders.get(groups[i]) is some(known) {
          are_among(known, race, finishes[..done], groups[i], doubted)
        }
      }

      known = leaders.get(group) else Leaders {}
      if known.count < prizes.places_in(group) {
        next = Leaders { count: known.count + 1, last_time: max(known.last_time, finish.time) }
        prove are_among(known, race, finishes[..done], group, doubted)
        prove are_among(next, race, finishes[..done + 1], group, doubted)
        leaders[group] = next
      }
    }
  }

  stakes
}

// The finisher's groups whose leaders don't fill all the winning places, clear ahead of them.
fn open_groups(
  race: Race,
  ahead: [Finish],
  finish: Finish,
  leaders: Map<Group, Leaders>,
  prizes: Prizes,
  doubted: Set<Text>,
  margin: Int,
) -> List<Group> {
  proved require every group, known in leaders { are_among(known, race, ahead, group, doubted) }
  claim if could_affect_prize(race, ahead, finish, prizes, doubted, margin) { result.size > 0 }

  cutoff = finish.time - margin
  groups = groups_of(race, finish)
  open =
    groups.filter(group => not are_places_taken(leaders, group, prizes.places_in(group), cutoff))
  prove every group in groups {
    open.has(group) or prizes.places_in(group) <= count_clear(race, ahead, group, doubted, cutoff)
  }

  open
}

fn are_places_taken(leaders: Map<Group, Leaders>, group: Group, places: Size, cutoff: Int) -> Bool {
  known = leaders.get(group) else return places == 0
  known.count >= places and known.last_time < cutoff
}

fn groups_of(race: Race, finish: Finish) -> List<Group> {
  claim result.has(:overall)
  claim every name in categories_of(race, finish) { result.has(:category(name)) }
  claim every group in result {
    if group is :category(name) { categories_of(race, finish).has(name) }
  }

  claim every j in 0..result.size {
    every i in 0..j { result[i] != result[j] }
  }

  runner = race.runners.get(finish.bib) else panic("only runners are given a finish")
  var groups: List<Group> = [:overall]
  for done, name in runner.categories {
    invariant every i in 0..done { groups.has(:category(runner.categories[i])) }

    groups.push_unique(:category(name))
  }

  groups
}

// There are at least that many such runners, and they're clear of anybody who comes after the last.
spec fn are_among(
  leaders: Leaders,
  race: Race,
  ahead: [Finish],
  group: Group,
  doubted: Set<Text>,
) -> Bool {
  every cutoff: Int {
    if cutoff > leaders.last_time {
      leaders.count <= count_clear(race, ahead, group, doubted, cutoff)
    }
  }
}

spec fn count_clear(
  race: Race,
  ahead: [Finish],
  group: Group,
  doubted: Set<Text>,
  cutoff: Int,
) -> Int {
  match group {
    :overall => ahead.count(other => is_clear_of(other, doubted, cutoff))
    :category(name) => ahead.count(
      other => is_clear_of(other, doubted, cutoff) and categories_of(race, other).has(name)
    )
  }
}

fn Prizes.places_in(self, group: Group) -> Size {
  if group == :overall { @overall } else { @per_category }
}

pub fn Group.describe(self) -> Text {
  match self {
    :overall => "overall"
    :category(name) => "in {name}"
  }
}
