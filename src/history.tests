import ./helpers { reading, shift_of, six_am }

fn kept(offsets: [Duration], listed: [Incident]) -> List<Duration> {
  history = History.of(offsets.map(after => reading(after, 1.0)), shift_of(8h), listed)
  history.readings.map(each_one => each_one.at - six_am())
}

test "the shift and all that follows it are left out" {
  expect kept([-1us, 0s, 4h, 8h, 1000h], []) == [-1us]
}

test "an incident is left out from its first moment to its last" {
  incident = Incident { start: six_am() - 3h, end: six_am() - 2h }
  expect kept([-3h - 1us, -3h, -2h, -2h + 1us], [incident]) == [-3h - 1us, -2h + 1us]
}

test "incidents may overlap, be out of order or have no end" {
  listed = [
    Incident { start: six_am() - 2h, end: none },
    Incident { start: six_am() - 9h, end: six_am() - 5h },
    Incident { start: six_am() - 8h, end: six_am() - 7h },
  ]

  expect kept([-10h, -8h, -6h, -4h, -2h, -1h], listed) == [-10h, -4h]
}
