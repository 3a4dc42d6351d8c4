// The one scale that every row is drawn on. Nothing here depends on a row's other values.
import ./baseline { Usual }

pub const one_spread = 100

// Larger departures count as this, as does any change in a metric that has never varied.
pub const off_the_scale = 999 * one_spread

// How far a value is above its usual level, in hundredths of its usual spread.
pub type Departure = Int where -off_the_scale <= it <= off_the_scale

// What a row shows for one minute.
pub type Cell = measured(Departure) | no_reading | no_baseline

pub fn Cell.of(value: F64?, usual: Usual?) -> Cell {
  claim (result is :no_reading) == (value is none)
  claim (result is :measured(_)) == (value is not none and usual is not none)

  read = value else return :no_reading
  :measured(departure(read, usual else return :no_baseline))
}

fn departure(value: F64, usual: Usual) -> Departure {
  if value == usual.level { return 0 }
  spreads = (value - usual.level) / usual.spread
  (spreads * F64(one_spread)).round().to_int_clamped(-off_the_scale, off_the_scale)
}

pub const band_height = 3 * one_spread

// From the palest, which is drawn first, to the deepest.
pub type Band = pale | light | strong | deep

pub fn Band.floor(self) -> Int { Int(self) * band_height }

// How much of the row's height this band's shade fills, out of `band_height`.
pub fn Band.fill(self, amount: Departure) -> Int {
  claim 0 <= result <= band_height

  (amount.abs() - @floor()).clamp(0, band_height)
}

// Whoever sees a shade can tell how far the metric has gone, without knowing whose row it is.
pub proof fn shades_have_fixed_meanings(amount: Departure) {
  claim (Band.pale.fill(amount) > 0) == (amount != 0)
  claim (Band.light.fill(amount) > 0) == (amount.abs() > 300)
  claim (Band.strong.fill(amount) > 0) == (amount.abs() > 600)
  claim (Band.deep.fill(amount) > 0) == (amount.abs() > 900)
}

// Stacked up again, the bands are the curve, up to 12 spreads.
pub proof fn folding_loses_nothing(amount: Departure) {
  claim Band.all.sum(band => band.fill(amount)) == min(amount.abs(), 1200)
}
