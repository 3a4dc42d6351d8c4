// A metric's value in each minute, whether it's measured every second or every hour.
import math
import printf
import ./metrics { Reading }

// The time from one reading to the next. If it had no limit, one old reading of a sparse metric
// could stand in for a whole shift.
pub type Interval = Duration where 0s <= it <= 1h

// Only this many of the latest readings set the interval, since polling rates get changed.
const recent_readings = 60

// The median time between readings, or none if there aren't two.
pub fn usual_interval(readings: [Reading]) -> Interval? {
  recent = readings.last_items(recent_readings)
  var gaps = List<Interval>()
  for i in 1..recent.size {
    gap = recent[i].at - recent[i - 1].at
    if gap > 0s { gaps.push(min(gap, 1h)) }
  }

  if gaps.is_empty() { return none }
  gaps.sort()
  gaps[(gaps.size - 1) / 2]
}

// A change of pace is seen in this many readings on each side, which one retry can't sway.
const nearby_readings = 5

// The time between readings around the minute that begins at `start`. A feed that speeds up is held
// to its new pace, but one that slows down is still held to the usual `interval`, and shows gaps.
pub fn pace_in(readings: [Reading], interval: Interval, start: Moment) -> Interval {
  claim result <= interval

  latest = readings.partition_point(reading => reading.at < start + 1m) - 1
  first = max(latest - nearby_readings, 0)
  end = min(latest + nearby_readings + 1, readings.size)
  nearby = usual_interval(readings[first..end]) else return interval

  // Jitter is no change of pace. It's one if a lost reading would pass for a late one.
  if nearby * 2 <= interval * 3 / 2 { nearby } else { interval }
}

// The value in the minute that begins at `start`: the mean of that minute's readings, or else the
// latest reading, if it still stands. The readings have to be in order of time.
pub fn value_in(readings: [Reading], interval: Interval, start: Moment) -> F64? {
  // No value is made up for a metric that has fallen silent.
  claim if result is not none {
    any reading in readings {
      reading.at < start + 1m and start - reading.at <= interval * 3 / 2
    }
  }

  // Nor is a reading lost.
  claim if metrics.is_in_order(readings) {
    every reading in readings {
      if start <= reading.at < start + 1m { result is not none }
    }
  }

  // Once a feed has stopped, its last reading stands only until the next was due.
  claim if every reading in readings { reading.at < start and reading.at + interval < start + 1m } {
    result is none
  }

  end = start + 1m
  first = readings.partition_point(reading => reading.at < start)
  next = readings.get(first)?.at
  if next is some(at) and at < end {
    rest = readings[first..]
    return mean(rest[..rest.find_where(reading => reading.at >= end) else rest.size])
  }

  latest = try readings.get(first - 1)
  pace = pace_in(readings, interval, start)
  is_next_due = end - latest.at > pace

  // Pollers jitter, and a reading that came a little late wasn't lost.
  came_soon_after = next is some(at) and at - latest.at <= pace * 3 / 2
  if is_next_due and not came_soon_after { none } else { latest.value }
}

// A mean is rounded to this many figures. Those after them depend on how the readings added up,
// and would pass for a departure or a spread in a metric that seldom varies.
const mean_figures = 12

fn mean(readings: [Reading]) -> F64 {
  first: F64 = readings[0].value
  if readings.all(reading => reading.value == first) { return first }

  values = readings.map(reading => F64(reading.value))
  total = math.exact_sum(values)
  cancels_out = total.abs() * 10.0.powi(mean_figures) < values.sum(value => value.abs())
  if cancels_out { return 0.0 }
  printf.format_double(total / F64(values.size), 'g', mean_figures).to_float()
    else panic("a number was printed")
}
