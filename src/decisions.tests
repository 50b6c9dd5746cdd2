import ./sample { race_with }

fn parse_lines(rows: [Str]) -> Decisions {
  parse("action,bib,time,value,note\n{rows.join("\n")}", race_with("", ""))
}

test "decisions are read like the other inputs" {
  expect parse(
    "Note,VALUE,time,bib,by,action\r\n\r\n\"Seen, twice\", crowd ,-0:00:01.5,5 3,Jo,settle",
    race_with("", ""),
  ).settlements
    == [Settlement { reason: :crowd, bibs: "5 3", time: -1500, note: "Seen, twice", line: 3 }]
  expect parse("action,bib,time,value\n", race_with("", "")) fails BadInput { line: 1, .. }
}

test "a malformed row is refused with its line" {
  row = each(
    ",a,,,Why",
    "approve,a,,,Why",
    "Settle,a,,prize,Why",
    "settle,a,,prize",
    "settle,a,,prize, ",
    "settle,a,,,Why",
    "settle,a,,prizes,Why",
    "settle,,,unused_decision,Why",
    "settle,a,soon,prize,Why",
    "settle,a,--0:00:01,prize,Why",
    "settle,a,-,prize,Why",
    "reject,,,,Why",
    "reject,a,soon,,Why",
    "reject,a,-0:00:01,,Why",
    "reject,a,,b,Why",
    "swap,a,,,Why",
    "swap,,,b,Why",
    "swap,a,,q,Why",
    "swap,q,,b,Why",
    "swap,a,,a,Why",
    "swap,a,0:15:00,b,Why",
    "keep,,,,Why",
    "keep,q,,,Why",
    "keep,a,0:15:00,,Why",
    "keep,a,,b,Why",
    "time,a,,,Why",
    "time,q,0:15:00,,Why",
    "time,a,soon,,Why",
    "time,a,-0:15:00,,Why",
    "time,a,0:15:00,b,Why",
    "dq,,,,Why",
    "dq,q,,,Why",
    "dq,a,,,",
    "dq,a,0:15:00,,Why",
    "dq,a,,b,Why",
  )
  expect parse_lines(["settle,,,no_clock,Why", row]) fails BadInput { line: 3, .. }
}

test "a row that runs on is refused with its first line, whatever follows and whichever cell it is" {
  start = each(`dq,a,,,"`, `dq,a,,,"Why`, `dq,a,,,Why,"`, `"dq`, `"`)
  rest = each(`"`, `dq,b,,,"`, `dq,b,,,"Why"`, `dq,b,,,Why`, `",,,"`)
  text = "action,bib,time,value,note,by\n\n{start}{each("\n", "\r\n", "\r")}{rest}\n"
  expect parse(text, race_with("", "")) fails BadInput { line: 3, .. }
}

test "a header that runs on is refused with its first line" {
  text = "{each("", "\u{feff}")}\"by\ndq,a,,,Why\",action,bib,time,value,note\n"
  expect parse(text, race_with("", "")) fails BadInput { line: 1, .. }
}

test "a cell on one line may hold quotes" {
  expect parse_lines([`settle,,,no_clock,"A ""slip"", they say"`]).settlements.map(it => it.note)
    == [`A "slip", they say`]
}

test "an action is refused the second time for a bib" {
  (first, second) = each(
    ("dq,a,,,Why", "dq,a,,,Why else"),
    ("reject,a,0:00:05,,Why", "reject,a,,,Why"),
    ("keep,a,,,Why", "keep,a,,,Why"),
    ("time,a,0:15:00,,Why", "time,a,0:15:00,,Why"),
  )
  expect parse_lines([first, second]) fails BadInput { line: 3, .. }
}

// The reads that are left of these, apart from the steady finishers', each under the runner whom it
// counts for. The gun is at 10 s.
fn reads_after(reads: Str, rows: [Str]) -> Text {
  race = parse_lines(rows).apply(Race { ..race_with(reads, ""), gun: 10_000 })
  race.reads
    .filter(read => not read.chip[0].is_digit())
    .map(read => "{race.swaps.wearer_of(read.chip)}@{read.time / 1000}")
    .join(" ")
}

test "a reject removes a chip's reads up to and including its time from the gun, or all of them" {
  (row, expected) = each(
    ("reject,a,0:00:00,,Why", "a@900 q@20 a@20"),
    ("reject,a,0:00:09.999,,Why", "a@900 q@20 a@20"),
    ("reject,a,0:00:10,,Why", "a@900 q@20"),
    ("reject,a,,,Why", "q@20"),
    ("reject,q,,,Why", "a@900 a@5 a@20"),
  )
  expect reads_after("a@900 a@5 q@20 a@20", [row]) == expected
}

test "a reject that removes no read is refused" {
  row = each("reject,a,0:14:49.999,,Why", "reject,b,,,Why", "reject,q,,,Why")
  expect reads_after("a@900", ["reject,1,,,Why", row]) fails BadInput { line: 3, .. }
}

test "a runner is named only once among the swap and keep rows" {
  first = each("keep,a,,,Why", "swap,a,,b,Why", "swap,b,,a,Why")
  second = each("keep,a,,,Why", "swap,a,,x,Why", "swap,x,,a,Why")
  expect parse_lines([first, second]) fails BadInput { line: 3, .. }
}

test "a swap gives every read of each chip to its wearer" {
  expect reads_after("a@5 x@800 a@900 b@950", ["swap,a,,b,Why"]) == "b@5 x@800 b@900 a@950"
  expect reads_after("a@900", ["swap,b,,a,Why", "swap,x,,y,Why"]) == "b@900"
}

test "a reject names a chip as it was issued, even if its row is after the swap" {
  expect reads_after("a@900 b@950", ["swap,a,,b,Why", "reject,a,,,Why"]) == "a@950"
  expect reads_after("a@900", ["swap,a,,b,Why", "reject,b,,,Why"]) fails BadInput { line: 3, .. }
}

// The gun is at 10 s, and the earliest finish is a minute after it.
fn official_times(reads: Str, rows: [Str]) -> Map<Text, Reading> {
  race = Race { ..race_with(reads, ""), gun: 10_000, earliest_finish: 60_000 }
  parse_lines(rows).apply(race).official_times
}

test "a time is refused before the earliest finish" {
  expect official_times("", ["time,a,0:01:00,,Why"]).get("a") == 60_000
  expect official_times("", ["time,a,0:00:59.999,,Why"]) fails BadInput { line: 2, .. }
}

test "a time is refused just for a runner who has a chip time after the rejects and swaps" {
  time = "time,a,0:20:00,,Why"
  expect official_times("a@69.999", [time]).has("a")
  expect official_times("a@900", [time, each("reject,a,,,Why", "swap,a,,b,Why")]).has("a")
  expect official_times("a@70", [time]) fails BadInput { line: 2, .. }
  expect official_times("b@900", [time, "swap,a,,b,Why"]) fails BadInput { line: 2, .. }
  expect official_times("a@900 a@999", [time, "reject,a,0:15:00,,Why"]) fails BadInput {
    line: 2,
    ..,
  }
}
