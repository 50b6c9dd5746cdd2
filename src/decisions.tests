import ./race { BadInput }

fn parse_lines(rows: [Str]) -> Decisions { parse("action,bib,time,value,note\n{rows.join("\n")}") }

test "decisions are read like the other inputs" {
  expect parse(
    "Note,VALUE,time,bib,by,action\r\n\r\n\"Seen, twice\", crowd ,-0:00:01.5,5 3,Jo,settle"
  ).settlements
    == [Settlement { reason: :crowd, bibs: "5 3", time: -1500, note: "Seen, twice", line: 3 }]
  expect parse("action,bib,time,value\n") fails BadInput { line: 1, .. }
}

test "a malformed row is refused with its line" {
  row = each(
    ",a,,,Why",
    "approve,a,,,Why",
    "Settle,a,,prize,Why",
    "settle,a,,prize",
    "settle,a,,prize, ",
    "settle,a,,,Why",
    "settle,a,,prizes,Why",
    "settle,,,unused_decision,Why",
    "settle,a,soon,prize,Why",
    "settle,a,--0:00:01,prize,Why",
    "settle,a,-,prize,Why",
  )
  expect parse_lines(["settle,,,no_clock,Why", row]) fails BadInput { line: 3, .. }
}
