const about_50 = Usual { level: 50.0, spread: 2.0 }

fn verdicts(watch: Watch, values: [F64]) -> List<Verdict> {
  values.map(value => watch.verdict(value, about_50))
}

test "a departure on the other side is calm" {
  expect verdicts(Watch {}, [40.0, 56.0, 60.0]) == [:departed(500), :calm, :departed(500)]
  expect verdicts(Watch { side: :above }, [40.0, 60.0]) == [:calm, :departed(500)]
  expect verdicts(Watch { side: :below }, [40.0, 60.0]) == [:departed(500), :calm]
}

test "a minute counts only if it's beyond both the margin and 3 spreads" {
  expect verdicts(Watch { margin: 10.0 }, [39.0, 40.0, 60.0, 61.0])
    == [:departed(550), :calm, :calm, :departed(550)]
  expect verdicts(Watch { margin: 0.0 }, [56.0, 57.0]) == [:calm, :departed(350)]
}

test "no setting makes a gap calm" {
  watch = Watch { side: each(WatchedSide.all), margin: 1e9 }
  expect watch.verdict(none, about_50) == :unknown
  expect watch.verdict(50.0, none) == :unknown
}

test "a minute that's strictly past a limit weighs at least 6 spreads, whatever else is set" {
  watch = Watch { side: each(WatchedSide.all), margin: 1e9, low: 49.0, high: 51.0 }
  expect verdicts(watch, [30.0, 48.0, 49.0, 51.0, 60.0, 70.0])
    == [:past(:low, 1000), :past(:low, 600), :calm, :calm, :past(:high, 600), :past(:high, 1000)]
  expect watch.verdict(1e9, none) == :past(:high, 600)
  expect watch.verdict(50.0, none) == :unknown
}

type Digits = Int where -999_999_999_999 <= it <= 999_999_999_999
type Exponent = Int where -15 <= it <= 15

test "a margin reaches just as far as it's written, in any decimals" (
  level: Digits,
  change: Digits,
  exponent: Exponent,
) {
  watch = Watch { margin: F64.from_decimal(change.abs(), exponent) }
  usual = Usual { level: F64.from_decimal(level, exponent), spread: 0.0 }
  farther = change + if change < 0 { -1 } else { 1 }
  expect watch.verdict(F64.from_decimal(level + change, exponent), usual) == :calm
  expect watch.verdict(F64.from_decimal(level + farther, exponent), usual).counts()
}
