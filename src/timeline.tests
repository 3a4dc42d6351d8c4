test "a timeline is indexed by the minute, even before the shift" {
  tens = over(Span { start: 0, end: 2 }.widened(3), minute => 10 * minute)
  expect [-3, 0, 4].map(minute => tens.at(minute)) == [-30, 0, 40]
  expect tens.during(Span { start: -1, end: 2 }) == [-10, 0, 10]
  expect tens.get(each(-4, 5)) is none
}
