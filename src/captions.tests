import ./baseline { Usual }
import ./helpers { cells_of, unwatched }

fn ending_of(sketch: Str, went_astray: Bool) -> Ending {
  ending(cells_of(sketch), unwatched(cells_of(sketch)), went_astray)
}

test "a row says how it stands at the end" {
  expect ending_of("990000", true) == :still_astray
  expect ending_of("900000", true) == :recovered
  expect ending_of("99999.", each(true, false)) == :no_reading
  expect ending_of("00000?", false) == :no_baseline
  expect ending_of("000044", false) == :just_moved
  expect ending_of("000040", false) == :calm
}

test "of two departures that are off the scale, the peak is the farther" {
  usual = Usual { level: 10.0, spread: 0.0 }
  values: List<F64?> = [11.0, none, 2.0, 10.0]
  cells = values.map(value => Cell.of(value, usual))
  row = Row {
    name: "a",
    values,
    usual: [usual, usual, usual, usual],
    cells,
    verdicts: unwatched(cells),
    episodes: [],
    status: :incomplete(1),
    onset: none,
  }

  expect peak(row) == Peak { amount: -scale.off_the_scale, value: 2.0, level: 10.0 }
}

test "numbers are short" {
  expect [0, 457, -1200].map(amount => spreads(amount)).join(" ") == "0.0 +4.6 −12.0"
  expect [99_900, -99_900].map(amount => spreads(amount)).join(" ") == "+off scale −off scale"
  expect [0.0, 0.04123, -87.54, 999.4, 999.6, 1.2e6, 1e100]
      .map(value => quantity(value, 3))
      .join(" ")
    == "0 0.0412 -87.5 999 1k 1.2M 1e+100"
}

fn shown(value: F64, level: F64) -> (Text, Text) {
  Peak { amount: 0, value, level }.read_and_usual()
}

test "values that are alike to seven figures get three" {
  expect shown(1.2345671, 1.2345674) == ("1.23", "1.23")
  expect shown(1.234567, 1.234568) == ("1.234567", "1.234568")
}

test "a value takes a unit only if it rounds up to that with the figures that it's given" {
  expect shown(999.6, 1000.2) == ("999.6", "1k")
  expect shown(-999_995.0, -999_994.0) == ("-1M", "-999.99k")
}
