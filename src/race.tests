test "columns are found by name, in a file as a spreadsheet saves it" {
  runners =
    parse_runners("\u{feff}Name, Bib ,Club,CATEGORY\r\n\"Ito, Mei\",7,,F; F40\r\n,,,\r\nBo,8,,")
  expect runners.keys() == ["7", "8"]
  expect runners.get("7") == Runner { name: "Ito, Mei", categories: ["F", "F40"] }
  expect runners.get("8") == Runner { name: "Bo", categories: [] }
}

test "a quoted cell may run over two lines" {
  expect parse_runners("bib,name,category\n7,\"Ito\nMei\",F").get("7")?.name == "Ito\nMei"
}

test "a press needs no bib, and two may share a time" {
  expect parse_presses("time,bib\n0:00:01\n0:00:01,\n0:00:02, 7\n") == [
    Press { time: 1000, bib: none },
    Press { time: 1000, bib: none },
    Press { time: 2000, bib: "7" },
  ]
}

test "presses that are out of order are refused" {
  expect parse_presses("time,bib\n0:00:02\n0:00:01\n") fails BadInput { line: 3, .. }
}

test "a mistake is reported with its line" {
  expect parse_runners("bib,name,category\n7,A,F\n7,B,M") fails BadInput { line: 3, .. }
  expect parse_runners("bib,name,division\n7,A,F") fails BadInput { line: 1, .. }
  expect parse_reads(each("", "bib,time,bib")) fails BadInput { line: 1, .. }
  expect parse_reads(
    "bib,time\n\n" + each(",1:00:00", "7,soon", "7", "7,1:00:00,5", "\"7")
  ) fails BadInput { line: 3, .. }
}

test "damaged input is read or refused, without a panic" (position: u8, byte: u8) {
  var bytes = copy "bib,time,name,category\n7,1:02:03.4,\"A\",F;F40\n8,1:02:04,B,\n".bytes
  bytes[Int(position) % bytes.size] = byte
  text = bytes.utf8_lossy()
  _ = parse_runners(text).size catch _ { 0 }
  _ = parse_reads(text).size catch _ { 0 }
  _ = parse_presses(text).size catch _ { 0 }
}
