import ./sample { race_with }

fn parse_lines(rows: [Str]) -> Decisions {
  parse("action,bib,time,value,note\n{rows.join("\n")}", race_with("", ""))
}

test "decisions are read like the other inputs" {
  expect parse(
    "Note,VALUE,time,bib,by,action\r\n\r\n\"Seen, twice\", crowd ,-0:00:01.5,5 3,Jo,settle",
    race_with("", ""),
  ).settlements
    == [Settlement { reason: :crowd, bibs: "5 3", time: -1500, note: "Seen, twice", line: 3 }]
  expect parse("action,bib,time,value\n", race_with("", "")) fails BadInput { line: 1, .. }
}

test "a malformed row is refused with its line" {
  row = each(
    ",a,,,Why",
    "approve,a,,,Why",
    "Settle,a,,prize,Why",
    "settle,a,,prize",
    "settle,a,,prize, ",
    "settle,a,,,Why",
    "settle,a,,prizes,Why",
    "settle,,,unused_decision,Why",
    "settle,a,soon,prize,Why",
    "settle,a,--0:00:01,prize,Why",
    "settle,a,-,prize,Why",
    "dq,,,,Why",
    "dq,q,,,Why",
    "dq,a,,,",
    "dq,a,0:15:00,,Why",
    "dq,a,,b,Why",
  )
  expect parse_lines(["settle,,,no_clock,Why", row]) fails BadInput { line: 3, .. }
}

test "an action is refused the second time for a bib" {
  (first, second) = ("dq,a,,,Why", "dq,a,,,Why else")
  expect parse_lines([first, second]) fails BadInput { line: 3, .. }
}
