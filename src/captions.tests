import ./baseline { Usual }
import ./episodes { Episode }
import ./helpers { cells_of, judgment_of, row_with, unwatched }
import ./watches { Watch }

fn ending_of(sketch: Str, went_astray: Bool) -> Ending {
  verdicts = unwatched(cells_of(sketch))
  found = episodes.find(verdicts, List.filled(verdicts.size, 1m))
  ending(cells_of(sketch), verdicts, if went_astray { found } else { [] })
}

test "a row says how it stands at the end" {
  expect ending_of("990000", true) == :still_astray
  expect ending_of("900000", true) == :recovered
  expect ending_of("99999.", each(true, false)) == :no_reading
  expect ending_of("00000?", false) == :no_baseline
  expect ending_of("000044", false) == :just_moved
  expect ending_of("000040", false) == :calm
}

test "of two departures that are off the scale, the peak is the farther" {
  usual = Usual { level: 10.0, spread: 0.0 }
  judged = judgment_of([11.0, none, 2.0, 10.0], [usual, usual, usual, usual])
  row = row_with("a", :incomplete(1), judged)
  expect peak(row) == Peak { amount: -scale.off_the_scale, value: 2.0, level: 10.0 }
}

fn peak_of(watch: Watch, values: [F64?], usual: [Usual?]) -> Peak? {
  episode = Episode { start: 0, end: values.size, weight: 600 }
  peak(Row { ..row_with("a", :astray(episode), judgment_of(values, usual, watch)), watch })
}

test "if a limit was broken, the peak is the earliest minute that's furthest past one" {
  watch = Watch { low: 10.0, high: 55.0 }
  (tight, wide) = (Usual { level: 50.0, spread: 1.0 }, Usual { level: 48.0, spread: 10.0 })
  expect peak_of(watch, [20.0, 8.0, 58.0, 58.0], [tight, tight, wide, tight])
    == Peak { value: 58.0, amount: 100, level: 48.0 }
  expect peak_of(watch, [58.0, 6.0], [tight, none]) == Peak { value: 6.0 }
}

test "two minutes tie if they're as far past the two limits, as those are written" {
  (first, second) = each((0.0, 0.4), (0.4, 0.0))
  expect peak_of(Watch { low: 0.1, high: 0.3 }, [first, second], [none, none])
    == Peak { value: first }
}

test "numbers are short" {
  expect [0, 457, -1200].map(amount => spreads(amount)).join(" ") == "0.0 +4.6 −12.0"
  expect [99_900, -99_900].map(amount => spreads(amount)).join(" ") == "+off scale −off scale"
  expect [0.0, 0.04123, -87.54, 999.4, 999.6, 1.2e6, 1e100]
      .map(value => quantity(value, 3))
      .join(" ")
    == "0 0.0412 -87.5 999 1k 1.2M 1e+100"
}

fn shown(value: F64, level: F64) -> (Text, Text) {
  Peak { amount: 0, value, level }.read_and_usual()
}

test "values that are alike to seven figures get three" {
  expect shown(1.2345671, 1.2345674) == ("1.23", "1.23")
  expect shown(1.234567, 1.234568) == ("1.234567", "1.234568")
}

test "a value takes a unit only if it rounds up to that with the figures that it's given" {
  expect shown(999.6, 1000.2) == ("999.6", "1k")
  expect shown(-999_995.0, -999_994.0) == ("-1M", "-999.99k")
}
