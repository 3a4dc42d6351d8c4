import ./helpers { london, utc }

test "incidents may have notes, and may still be open" {
  text = "start,end,note\n2026-07-01 09:00,2026-07-01 10:30,\"SAN, again\"\n2027-01-07 05:00,,\n"
  expect parse(text, london()) == [
    Incident { start: utc("2026-07-01T08:00"), end: utc("2026-07-01T09:30") },
    Incident { start: utc("2027-01-07T05:00"), end: none },
  ]
}

test "a period that might not exclude what was meant is refused" {
  row = each("2027-01-01 10:00,2027-01-01 09:00", "2027-01-01,2027-01-01", ",2027-01-01 09:00")
  expect parse("start,end\n{row}", london()) fails Mistake { line: 2, .. }
}

test "the first incident isn't mistaken for a header" {
  expect parse("2027-01-01 09:00,2027-01-01 10:00", london()) fails Mistake { line: 1, .. }
}
