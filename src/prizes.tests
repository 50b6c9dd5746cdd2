import ./race { Runner }
import ./results { Source }

type Small = Int where 0 <= it <= 3
type Category = f | m | veteran

// One finisher, `gap` behind the one before.
type Entry { gap: Small, source: Source, is_doubted: Bool, categories: List<Category> }

// Returns the race, its finishers and the bibs that are doubted.
fn field_of(entries: [Entry]) -> (Race, List<Finish>, Set<Text>) {
  var race = Race { runners: Map(), reads: [], presses: [] }
  var finishes = List<Finish>(), doubted = Set<Text>()
  for n, entry in entries {
    race.runners["{n}"] = Runner { name: "", categories: entry.categories.map(it => copy it.name) }
    time = (finishes.last()?.time else 0) + entry.gap
    finishes.push(Finish { bib: "{n}", time, source: entry.source, press: none })
    if entry.is_doubted { doubted.add("{n}") }
  }

  (race, finishes, doubted)
}

test "a group is won just when too few of its runners are ahead" (
  entries: List<Entry>,
  overall: Small,
  per_category: Small,
) {
  (race, finishes, _) = field_of(entries)
  wins = won(race, finishes, Prizes { overall, per_category })
  for at, entry in entries {
    var expected = List<Group>()
    if at < overall { expected.push(:overall) }
    for category in Set.of(entry.categories) {
      rivals = entries[..at].count(other => other.categories.has(category))
      if rivals < per_category { expected.push(:category(category.name)) }
    }

    expect wins[at] == expected
  }
}

test "a group is at stake just when too few of its runners are surely ahead" (
  entries: List<Entry>,
  overall: Small,
  per_category: Small,
  margin: Small,
) {
  (race, finishes, doubted) = field_of(entries)
  stakes = at_stake(race, finishes, Prizes { overall, per_category }, doubted, margin)
  for at, entry in entries {
    var ahead = List<Entry>(), expected = List<Group>()
    for n, other in entries {
      is_sure = other.source is :chip | :swapped_chip | :official and not other.is_doubted
      if is_sure and finishes[n].time + margin < finishes[at].time { ahead.push(other) }
    }

    if ahead.size < overall { expected.push(:overall) }
    for category in Set.of(entry.categories) {
      rivals = ahead.count(other => other.categories.has(category))
      if rivals < per_category { expected.push(:category(category.name)) }
    }

    expect stakes[at] == expected
  }
}
