// Small races for tests, written as "bib@seconds" for a read, and that or "@seconds" for a press.
import ./race { Press, Race, Read, Runner }
import ./race_time { Reading }

pub const tolerance = 1500

// The seconds at which runners 1 to 8 finish. They are all read, pressed and noted, so that the
// clock is certain whatever a test adds.
const steady = [100, 230, 310, 470, 2000, 2110, 2290, 2350]

// The backup clock showed this many milliseconds at the gun.
const offset = 60_000

// Runners 1 to 8 are in category M, and so are a and b. Runners x, y and z are in F.
pub fn race_with(reads: Str, presses: Str) -> Race {
  var runners = Map<Text, Runner>(), common = ""
  for at, seconds in steady { common.add("{at + 1}@{seconds} ") }
  for bib in "1 2 3 4 5 6 7 8 a b".words() {
    runners[bib] = Runner { name: bib, categories: ["M"] }
  }

  for bib in "x y z".words() { runners[bib] = Runner { name: bib, categories: ["F"] } }
  Race {
    runners,
    reads: parse(common + reads, 0).map(((chip, time)) => Read { chip, time }),
    presses: parse(common + presses, offset)
      .map(((bib, time)) => Press { time, bib: if bib.is_empty() { none } else { bib } })
      .sorted_by(press => press.time),
  }
}

// Gives the race these official times, which are written like reads.
pub fn with_official(race: Race, times: Str) -> Race {
  Race { ..race, official_times: Map.of_pairs(parse(times, 0)) }
}

fn parse(events: Str, lead: Int) -> List<(Text, Reading)> {
  events.words().map(event => {
    (bib, some(seconds)) = event.cut('@') else panic("expected bib@seconds")
    time = (seconds.to_float() else panic("expected seconds")) * 1000.0
    (
      copy bib,
      Reading.of((time.round().to_int() else panic("it fits")) + lead) else panic("it fits"),
    )
  })
}
