import ./helpers { shift_of, six_am }

test "a shift lasts from a minute to a week" {
  length = each(1m, 8h, 168h)
  expect shift_of(length).end() == six_am() + length
  expect shift_of(each(0m, -1m)) fails :empty
  expect shift_of(168h + 1m) fails :too_long
}

test "a shift is made of whole minutes" {
  expect shift_of(90s) fails :not_on_minute
  expect Shift.between(six_am() + 1s, six_am() + 1h) fails :not_on_minute

  // The earliest Moment isn't on a minute, though it rounds down to itself.
  earliest = Moment.from_seconds(-576_460_752_304)
  expect Shift.between(earliest, (earliest + 1h).round_down(1m)) fails :not_on_minute
}
