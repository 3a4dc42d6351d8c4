// What matters for one metric, and so which of its minutes count toward an episode. None of this
// changes what its chart shows.
import ./scale { Cell }

pub type Sides = above | below | both
pub type Margin = F64 where it >= 0.0
pub type Minutes = Int where 2 <= it <= 120

// A metric that the watch list doesn't mention has the defaults.
pub data Watch {
  side: Sides = :both,
  margin: Margin? = none,
  minutes: Minutes? = none,
  low: F64? = none,
  high: F64? = none,
}

// These are where the second and third shades begin.
const astray_beyond = scale.band_height
pub const spike_beyond = 2 * scale.band_height

// A minute that counts has a weight, in hundredths of a spread.
pub type Verdict = unknown | calm | departed(Size)

pub fn Verdict.of(cell: Cell) -> Verdict {
  claim match cell {
    :measured(amount) if amount.abs() > 300 => result is :departed(size) and size == amount.abs()
    :measured(_) => result is :calm
    :no_reading | :no_baseline => result is :unknown
  }

  :measured(amount) = cell else return :unknown
  if amount.abs() > astray_beyond { :departed(amount.abs()) } else { :calm }
}

pub fn Verdict.counts(self) -> Bool { self is :departed(_) }

pub fn Verdict.weight(self) -> Size {
  match self {
    :departed(size) => size
    :unknown | :calm => 0
  }
}
