import ./helpers { date_of, london, utc }

test "a time with no offset is local" {
  expect parse("2026-07-01 09:00", london()) == utc("2026-07-01T08:00")
  expect parse("2026-07-01T09:00:00Z", london()) == utc("2026-07-01T09:00")
  expect parse("2026-10-25T01:30+01:00", london()) == utc("2026-10-25T00:30")
}

test "a time that names no single moment is refused" {
  expect parse(each("", "2026-07-01", "09:00", "2026-02-30T09:00"), london()) fails :malformed
  expect parse("2026-10-25T01:30", london()) fails :ambiguous
  expect parse("2026-03-29T01:30", london()) fails :skipped
}

test "the same time of week follows the local clocks" {
  expect weeks_before(utc("2027-01-07T09:00"), 2, london()) == utc("2026-12-24T09:00")
  expect weeks_before(utc("2026-10-26T09:00"), 1, london()) == utc("2026-10-19T08:00")
  expect weeks_before(utc("2026-11-01T01:30"), 1, london()) == utc("2026-10-25T00:30")
  expect weeks_before(utc("2026-04-05T00:30"), 1, london()) is none
}

// The two latest times that `at` learns from in London, if there's one holiday.
fn learned_from(at: Str, holiday: Str) -> List<Moment?> {
  [1, 2].map(back => weeks_before(utc(at), back, london(), Set.of([date_of(holiday)])))
}

test "a holiday's earlier weeks are the Sundays before it, whatever its weekday" {
  day = "2026-12-{each(21..=27)}"
  expect learned_from("{day}T09:00", day) == [utc("2026-12-20T09:00"), utc("2026-12-13T09:00")]
}

test "a holiday runs from midnight to midnight on the local clocks" {
  expect learned_from("2026-08-30T22:59", "2026-08-31")[0] == utc("2026-08-23T22:59")
  expect learned_from("2026-08-30T23:00", "2026-08-31")[0] == utc("2026-08-29T23:00")
  expect learned_from("2026-08-31T22:59", "2026-08-31")[0] == utc("2026-08-30T22:59")
  expect learned_from("2026-08-31T23:00", "2026-08-31")[0] == utc("2026-08-24T23:00")
}

test "a holiday's Sunday may have skipped its time, or shown it twice" {
  expect learned_from("2027-03-29T00:30", "2027-03-29") == [none, utc("2027-03-21T01:30")]
  expect learned_from("2026-10-26T01:30", "2026-10-26")[0] == utc("2026-10-25T00:30")
}
