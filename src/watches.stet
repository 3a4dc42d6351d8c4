// Whether a minute counts toward an episode. What the chart shows of it is its Cell.
import ./scale { Cell }

// These are where the second and third shades begin.
const astray_beyond = scale.band_height
pub const spike_beyond = 2 * scale.band_height

// A minute that counts has a weight, in hundredths of a spread.
pub type Verdict = unknown | calm | departed(Size)

pub fn Verdict.of(cell: Cell) -> Verdict {
  claim match cell {
    :measured(amount) if amount.abs() > 300 => result is :departed(size) and size == amount.abs()
    :measured(_) => result is :calm
    :no_reading | :no_baseline => result is :unknown
  }

  :measured(amount) = cell else return :unknown
  if amount.abs() > astray_beyond { :departed(amount.abs()) } else { :calm }
}

pub fn Verdict.counts(self) -> Bool { self is :departed(_) }

pub fn Verdict.weight(self) -> Size {
  match self {
    :departed(size) => size
    :unknown | :calm => 0
  }
}
