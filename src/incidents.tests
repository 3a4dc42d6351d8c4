import ./helpers { file_of, line_refused, london, utc }

fn load(text: Str) -> List<Incident> { parse(file_of(text), london()) }

test "incidents may have notes, and may still be open" {
  text = "start,end,note\n2026-07-01 09:00,2026-07-01 10:30,\"SAN, again\"\n2027-01-07 05:00,,\n"
  expect load(text) == [
    Incident { start: utc("2026-07-01T08:00"), end: utc("2026-07-01T09:30") },
    Incident { start: utc("2027-01-07T05:00"), end: none },
  ]
}

test "a period that might not exclude what was meant is refused" {
  row = each("2027-01-01 10:00,2027-01-01 09:00", "2027-01-01,2027-01-01", ",2027-01-01 09:00")
  expect line_refused(() => load("start,end\n{row}")) == 2
}

test "the first incident isn't mistaken for a header" {
  expect line_refused(() => load("2027-01-01 09:00,2027-01-01 10:00")) == 1
}
