test "a line has a count for each door" {
  doors: List<Count> = [Count { on: 5, off: 0 }, Count { on: 1, off: 7 }]
  call = Call { trip: "7 out", stop: "Quay, north", doors }
  expect parse_line(`101,7 out,"Quay, north",5 1,0 7,`)
    == Report { vehicle: "101", call, ends_empty: false }
  expect parse_line("101 ,7 out,\"Quay, north\", 5  1 ,0 7,Yes\r\n")
    == Report { vehicle: "101", call, ends_empty: true }
}

test "blank lines and headers are passed over" {
  expect parse_line(each("", " \r\n", "{header}\n", "\u{feff}{header}\r\n")) is none
}

test "a count is a whole number that fits in 16 bits" {
  expect parse_line("1,a,b,65535,0,no") is not none
  expect parse_line(
    "1,a,b,{each("65536", "-1", "1.5", "x", "", "99999999999999999999")},0,"
  ) fails :bad_count
}

test "a bad line says what's wrong with it" {
  expect parse_line([0xff]) fails :not_utf8
  expect parse_line(`1,a,"b,1,0,`) fails :not_csv
  expect parse_line(each("1,a,b,1,0", "1,a,b,1,0,,")) fails :wrong_cells
  expect parse_line(each(",a,b,1,0,", "1,,b,1,0,", "1,a, ,1,0,")) fails :blank_name
  expect parse_line("1,a,b,1 2,0,") fails :doors_differ
  expect parse_line("1,a,b,1,0,maybe") fails :bad_empty
}

test "a damaged line never causes a panic" (position: u8, byte: u8) {
  var line = copy `101,7 out,"Quay, north",5 1,0 7,yes`.bytes
  line[position % line.size] = byte
  _ = parse_line(line) catch _ { none }
}
