// The one scale that every row is drawn on. Nothing here depends on a row's other values.
import ./baseline { Usual }

pub const one_spread = 100

// Larger departures count as this, as does any change in a metric whose spread is 0.
pub const off_the_scale = 999 * one_spread

// How far a value is above its usual level, in hundredths of its usual spread.
pub type Departure = Int where -off_the_scale <= it <= off_the_scale

// What a row shows for one minute.
pub type Cell = measured(Departure) | no_reading | no_baseline

pub fn Cell.of(value: F64?, usual: Usual?) -> Cell {
  claim (result is :no_reading) == (value is none)
  claim (result is :measured(_)) == (value is not none and usual is not none)
  claim if (result, value, usual) is (:measured(amount), some(read), some(expected)) {
    is_departure(amount, read, expected)
  }

  read = value else return :no_reading
  :measured(departure(read, usual else return :no_baseline))
}

// The amount is the value's distance from the level, to the nearest hundredth of a spread, as far
// as 999 spreads.
pub spec fn is_departure(amount: Int, value: F64, usual: Usual) -> Bool {
  hundredths = (value - usual.level) / usual.spread * 100.0
  if value == usual.level { return amount == 0 }
  if hundredths.abs() < 99_900.0 { return (F64(amount) - hundredths).abs() <= 0.5001 }
  amount == if hundredths > 0.0 { 99_900 } else { -99_900 }
}

fn departure(value: F64, usual: Usual) -> Departure {
  if value == usual.level { return 0 }
  spreads = (value - usual.level) / usual.spread
  (spreads * F64(one_spread)).round().to_int_clamped(-off_the_scale, off_the_scale)
}

pub const band_height = 3 * one_spread

// From the palest, which is drawn first, to the deepest.
pub type Band = pale | light | strong | deep

pub fn Band.floor(self) -> Int { Int(self) * band_height }

// How much of the row's height this band's shade fills, out of `band_height`.
pub fn Band.fill(self, amount: Departure) -> Int {
  claim 0 <= result <= band_height

  (amount.abs() - @floor()).clamp(0, band_height)
}

// Whoever sees a shade can tell how far the metric has gone, without knowing whose row it is.
pub proof fn shades_have_fixed_meanings(amount: Departure) {
  claim (Band.pale.fill(amount) > 0) == (amount != 0)
  claim (Band.light.fill(amount) > 0) == (amount.abs() > 300)
  claim (Band.strong.fill(amount) > 0) == (amount.abs() > 600)
  claim (Band.deep.fill(amount) > 0) == (amount.abs() > 900)
}

// Stacked up again, the bands are the curve, up to 12 spreads.
pub proof fn folding_loses_nothing(amount: Departure) {
  claim Band.all.sum(band => band.fill(amount)) == min(amount.abs(), 1200)
}

// Whatever a metric's units, its shade is on the right side of usual, and neither hides a departure
// nor makes one up. The ranges are as wide as the prover follows rounding.
pub proof fn shades_measure_values(value: F64, usual: Usual, amount: Departure, band: Band) {
  require value.abs() <= 1e20, usual.level.abs() <= 1e20, 1e-20 <= usual.spread <= 1e20
  require Cell.of(value, usual) == :measured(amount)

  claim if amount != 0 { (amount > 0) == (value > usual.level) }

  spec distance = (value - usual.level).abs()
  spec begins = 3.0 * F64(Int(band))
  claim if distance >= (begins + 0.01) * usual.spread { band.fill(amount) > 0 }
  claim if distance <= begins * usual.spread { band.fill(amount) == 0 }
}

// A metric whose spread is 0 can't change and still look calm.
pub proof fn any_change_is_off_scale(value: F64, level: F64) {
  require value != level

  claim Cell.of(value, Usual { level, spread: 0.0 }) is :measured(amount) and amount.abs() == 99_900
}
