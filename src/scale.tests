test "a departure is in usual spreads, whatever the metric's units" {
  unit = each(1e-6, 1.0, 1e12)
  usual = Usual { level: 100.0 * unit, spread: 4.0 * unit }
  expect Cell.of(118.0 * unit, usual) == :measured(450)
  expect Cell.of(98.0 * unit, usual) == :measured(-50)
}

test "any change in a metric that never varied is off the scale" {
  steady = Usual { level: 3.0, spread: 0.0 }
  expect Cell.of(3.0, steady) == :measured(0)
  expect Cell.of(2.0, steady) == :measured(-off_the_scale)
  expect Cell.of(3.001, steady) == :measured(off_the_scale)
}

test "a departure fills each band before the next" {
  amount = each(750, -750)
  expect Band.all.map(band => band.fill(amount)) == [300, 300, 150, 0]
}
