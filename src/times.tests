import ./helpers { london, utc }

test "a time with no offset is local" {
  expect parse("2026-07-01 09:00", london()) == utc("2026-07-01T08:00")
  expect parse("2026-07-01T09:00:00Z", london()) == utc("2026-07-01T09:00")
  expect parse("2026-10-25T01:30+01:00", london()) == utc("2026-10-25T00:30")
}

test "a time that names no single moment is refused" {
  expect parse(each("", "2026-07-01", "09:00", "2026-02-30T09:00"), london()) fails :malformed
  expect parse("2026-10-25T01:30", london()) fails :ambiguous
  expect parse("2026-03-29T01:30", london()) fails :skipped
}

test "the same time of week follows the local clocks" {
  expect weeks_before(utc("2027-01-07T09:00"), 2, london()) == utc("2026-12-24T09:00")
  expect weeks_before(utc("2026-10-26T09:00"), 1, london()) == utc("2026-10-19T08:00")
  expect weeks_before(utc("2026-11-01T01:30"), 1, london()) == utc("2026-10-25T00:30")
  expect weeks_before(utc("2026-04-05T00:30"), 1, london()) is none
}
