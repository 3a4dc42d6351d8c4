// What matters for one metric, and so which of its minutes count toward an episode. None of this
// changes what its chart shows.
import ./baseline { Usual }
import ./scale { Cell }

pub type WatchedSide = above | below | both
pub type Margin = F64 where it >= 0.0
pub type LastingMinutes = Int where 2 <= it <= 120

// A metric that the watch list doesn't mention has the defaults.
pub data Watch {
  side: WatchedSide = :both,
  margin: Margin? = none,
  minutes: LastingMinutes? = none,
  low: F64? = none,
  high: F64? = none,
}

// These are where the second and third shades begin.
const astray_beyond = scale.band_height
pub const spike_beyond = 2 * scale.band_height

pub type Limit = low | high

// A minute that counts has a weight, in hundredths of a spread.
pub type Verdict = unknown | calm | departed(Size) | past(Limit, Size)

pub fn Verdict.of(cell: Cell) -> Verdict {
  claim match cell {
    :measured(amount) if amount.abs() > 300 => result is :departed(size) and size == amount.abs()
    :measured(_) => result is :calm
    :no_reading | :no_baseline => result is :unknown
  }

  :measured(amount) = cell else return :unknown
  if amount.abs() > astray_beyond { :departed(amount.abs()) } else { :calm }
}

pub fn Verdict.counts(self) -> Bool { self is :departed(_) | :past(_, _) }

pub fn Verdict.weight(self) -> Size {
  match self {
    :departed(size) | :past(_, size) => size
    :unknown | :calm => 0
  }
}

pub fn Watch.verdict(self, value: F64?, usual: Usual?) -> Verdict {
  spec is_past = value is some(number) and is_past_limit(number, self)
  claim (result is :past(_, _)) == is_past
  claim if result is :past(_, weight) { weight >= 600 }

  // No setting makes a gap calm, and only a limit makes a minute count that otherwise wouldn't.
  claim if result is :calm { value is not none and usual is not none }
  claim is_past or result is :calm or result == Verdict.of(Cell.of(value, usual))

  // The other side is calm, and only a margin can hide a departure on the side that's watched.
  claim if not is_past and (value, usual) is (some(number), some(Usual { level, .. })) {
    if (@side is :above and number < level) or (@side is :below and number > level) {
      result is :calm
    } else {
      @margin is not none or result == Verdict.of(Cell.of(value, usual))
    }
  }

  read = value else return :unknown
  plain = Verdict.of(Cell.of(value, usual))
  if @breach(read) is some(breach) {
    return :past(breach.limit, max(plain.weight(), spike_beyond))
  }

  if usual is some(expected) and @overlooks(read, expected.level) { :calm } else { plain }
}

pub spec fn is_past_limit(value: F64, watch: Watch) -> Bool {
  (watch.low is some(low) and value < low) or (watch.high is some(high) and value > high)
}

pub data Breach { limit: Limit, by: Distance }

pub fn Watch.breach(self, value: F64) -> Breach? {
  if @high is some(high) and value > high {
    return Breach { limit: :high, by: distance(value, high) }
  }

  if @low is some(low) and value < low { return Breach { limit: :low, by: distance(value, low) } }
  none
}

fn Watch.overlooks(self, value: F64, level: F64) -> Bool {
  is_on_other_side = match @side {
    :above => value < level
    :below => value > level
    :both => false
  }

  is_on_other_side or (@margin is some(margin) and distance(value, level).least <= margin)
}

// Decimals are rounded as they're read, so 0.4 - 0.1 comes out as more than 0.3. The distance
// between two numbers as they were written is within these bounds.
pub data Distance { least: F64, most: F64 }

fn distance(a: F64, b: F64) -> Distance {
  rounding = 2.0 * F64.epsilon() * (a.abs() + b.abs())
  Distance { least: (a - b).abs() - rounding, most: (a - b).abs() + rounding }
}
