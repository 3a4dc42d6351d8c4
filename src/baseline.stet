// Learns a metric's usual level and spread for each minute of a shift, from the same time in
// earlier weeks. It uses medians, so that an incident that nobody listed does little harm. That
// takes four weeks or more, and a metric that varies in most minutes.
import sorted
import zone { Zone }
import ./history { History }
import ./series
import ./times

// The spread is 0 for a metric that has never varied at this time of week.
pub data Usual { level: F64, spread: F64 }

// One week alone can't show how much weeks differ.
const fewest_weeks = 2

pub type Weeks = Int where it >= fewest_weeks, "has to be at least 2"

// Turns a median error into the standard deviation of a bell curve.
const deviations_per_median = 1.4826

// A metric that seldom changes is at most this many spreads off when it makes its smallest step.
// That's astray if it lasts, and is too little to count as a spike.
const spreads_per_step = 4.0

// What the earlier weeks say of one minute. With too few of them it has no level, and no errors.
data Evidence { level: F64?, errors: List<F64> }

// What's usual in each minute of the shift, or none where too few weeks have a value.
pub fn learn(history: History, weeks: Weeks, local: Zone) -> List<Usual?> {
  claim result.size == history.shift.minutes

  shift = history.shift
  interval = series.usual_interval(history.readings) else return List.filled(shift.minutes, none)
  margin = margin_for(interval)
  earlier = List.filled_by(shift.minutes + 2 * margin, i => {
    earlier_values(history, interval, shift.time_of(i - margin), weeks, local)
  })

  evidence = earlier.map(values => Evidence.of(values))
  step = earlier.filter_map(values => smallest_step(values)).min_by(size => size)
  List.filled_by(shift.minutes, minute => {
    usual_amid(evidence[minute..=minute + 2 * margin], interval, step)
  })
}

// A few weeks are too few to give a steady spread, so it draws on this many minutes on each side.
// The level doesn't, or a short job that runs every night would look like a departure.
fn margin_for(interval: series.Interval) -> Size { max(30, 3 * (interval / 1m)) }

// The metric's value at the same time of week as `at`, in each earlier week that has one.
fn earlier_values(
  history: History,
  interval: series.Interval,
  at: Moment,
  weeks: Weeks,
  local: Zone,
) -> List<F64> {
  oldest = history.readings.first() else return []
  var values = List<F64>()
  for back in 1..=min(weeks, (at - oldest.at) / 168h + 1) {
    then = times.weeks_before(at, back, local) else continue
    if series.value_in(history.readings, interval, then) is some(value) { values.push(value) }
  }

  values
}

fn Evidence.of(values: [F64]) -> Evidence {
  if values.size < fewest_weeks { return Evidence { level: none, errors: [] } }
  Evidence { level: median(values), errors: forecast_errors(values) }
}

// How far each week is from the median of the others. The shift is judged by a level that it had
// no part in, and measuring the weeks against their own median would understate the spread.
fn forecast_errors(values: [F64]) -> List<F64> {
  require values.size >= fewest_weeks

  rising = values.sorted_by(value => value)
  (low, high) = ((rising.size - 2) / 2, (rising.size - 1) / 2)
  List.filled_by(rising.size, left_out => {
    below = rising[if low < left_out { low } else { low + 1 }]
    above = rising[if high < left_out { high } else { high + 1 }]
    (rising[left_out] - (below + above) / 2.0).abs()
  })
}

// The least by which two weeks differ, or none if they're all the same.
fn smallest_step(values: [F64]) -> F64? {
  var rising = values.sorted_by(value => value)
  rising.dedup()
  if rising.is_empty() { return none }
  List.filled_by(rising.size - 1, i => rising[i + 1] - rising[i]).min_by(size => size)
}

// Minutes whose levels are this many spreads apart may differ in their noise too.
const unlike_beyond = 3.0

// A number of readings, and how many times wider their spread has to be for that not to be chance.
const spells = [(1, 4.0), (3, 2.5), (9, 1.5)]

// What's usual in the middle one of these minutes.
fn usual_amid(nearby: [Evidence], interval: series.Interval, step: F64?) -> Usual? {
  level = try nearby[nearby.size / 2].level
  pooled = spread_of(nearby.flat_map(minute => minute.errors), step)
  is_uneven = nearby.any(minute => {
    minute.level is some(other) and (other - level).abs() > unlike_beyond * pooled
  })

  if not is_uneven { return Usual { level, spread: pooled } }

  // The quiet minutes around a busy spell outvote it, and would make its usual noise a departure.
  // So the minutes that are most like this one get a say of their own.
  ranked = most_alike_first(nearby, level)
  var spread = pooled
  for (readings, times_wider) in spells {
    alike = ranked.first_items(readings * max(interval / 1m, 1))
    own = median(alike.flat_map(at => nearby[at].errors)) * deviations_per_median
    if own > times_wider * pooled { spread = max(spread, own) }
  }

  Usual { level, spread }
}

// The positions of the minutes that have a level, by how near that is to `level`, and then by how
// near they are to the middle.
fn most_alike_first(nearby: [Evidence], level: F64) -> List<Int> {
  var ranks = List<(F64, Int, Int)>()
  for at, minute in nearby {
    other = minute.level else continue
    ranks.push(((other - level).abs(), (at - nearby.size / 2).abs(), at))
  }

  ranks.sort_by(rank => rank)
  ranks.map(((_, _, at)) => at)
}

fn spread_of(errors: [F64], step: F64?) -> F64 {
  typical = median(errors)
  if typical > 0.0 { return typical * deviations_per_median }

  // A count that's nearly always 0 has no median error, but its occasional 1 is usual.
  root_mean_square = (errors.sum(error => error * error) / F64(errors.size)).sqrt()
  if step is some(size) { max(root_mean_square, size / spreads_per_step) } else { root_mean_square }
}

fn median(values: [F64]) -> F64 {
  (sorted.quantiles(values, [0.5]) else panic("there are values, and each is a number"))[0]
}
