// A metric's value in each minute, whether it's measured every second or every hour.
import math
import printf
import ./metrics { Reading }

// The time from one poll to the next. If it had no limit, one old reading of a sparse metric could
// stand in for a whole shift.
pub type Interval = Duration where 0s <= it <= 1h

// Pollers jitter, so a reading that comes this long after the last is late, and wasn't lost.
pub fn longest_wait(interval: Interval) -> Duration { interval * 3 / 2 }

// Only this many of the latest batches set the interval, since polling rates get changed.
const recent_batches = 60

// The median time between batches of readings, or none if there aren't two.
pub fn usual_interval(readings: [Reading]) -> Interval? {
  var gaps = List<Interval>(), end = readings.size, later = start_of_last_batch(readings)
  gaps.reserve(min(readings.size, recent_batches))
  while later > 0 and gaps.size < recent_batches - 1 {
    earlier = start_of_last_batch(readings[..later])
    gaps.push(time_between(readings[earlier..later], readings[later..end]))
    (later, end) = (earlier, later)
  }

  if gaps.is_empty() { return none }
  gaps.sort()
  gaps[(gaps.size - 1) / 2]
}

// A feed that's read every minute is never silent for this long, unless it loses a reading.
const slow_silence = 90s

// A feed's pace is measured between batches, so that retries and second exports don't quicken it. A
// batch is all the readings in one minute of the clock, or after a silence, all those within 60
// seconds. So unlike a `Poll`, it can cross a minute's end.
fn start_of_last_batch(readings: [Reading]) -> Size {
  claim result <= readings.size

  [.., previous, last] = readings else return 0
  if last.at - previous.at >= 1m { return readings.size - 1 }

  first = readings.partition_point(reading => reading.at <= last.at - 1m)
  if first > 0 and readings[first].at - readings[first - 1].at >= slow_silence { return first }
  minute = last.at.round_down(1m)
  readings.partition_point(reading => reading.at < minute)
}

// How many of the readings are in the same minute as the first.
fn count_in_first_minute(readings: [Reading]) -> Size {
  claim result <= readings.size

  [first, second, ..] = readings else return readings.size
  end = first.at.round_down(1m) + 1m
  if second.at >= end { 1 } else { readings.partition_point(reading => reading.at < end) }
}

// The batches of a feed that's read all through each minute are seldom this far apart.
const slow_pace = 75s

// The time from one batch to the next.
fn time_between(earlier: [Reading], later: [Reading]) -> Interval {
  (first, last) = (earlier[0].at, earlier[earlier.size - 1].at)
  (by_first, by_last) = (later[0].at - first, later[later.size - 1].at - last)
  if earlier.size == 1 and later.size == 1 { return min(by_first, 1h) }

  // A fast feed is held to the time between its readings, so that an empty minute is a gap.
  if (by_first + by_last) / 2 < slow_pace { return later[0].at - last }

  // Extra readings may have come first or last, so if those disagree, the minutes decide.
  by_minute = later[0].at.round_down(1m) - first.round_down(1m)
  min(by_minute.clamp(min(by_first, by_last), max(by_first, by_last)), 1h)
}

// A change of pace is seen in this many batches on each side, which one retry can't sway.
const nearby_batches = 5

// The time between batches around the minute that begins at `start`. A feed that speeds up is held
// to its new pace, but one that slows down is still held to the usual `interval`, and shows gaps.
pub fn pace_in(readings: [Reading], interval: Interval, start: Moment) -> Interval {
  claim result <= interval

  var end = readings.partition_point(reading => reading.at < start + 1m)
  var first = start_of_last_batch(readings[..end])
  for _ in 0..nearby_batches {
    first = start_of_last_batch(readings[..first])
    end += count_in_first_minute(readings[end..])
  }

  nearby = usual_interval(readings[first..end]) else return interval

  // Jitter is no change of pace. It's one if a lost reading would pass for a late one.
  if nearby * 2 <= longest_wait(interval) { nearby } else { interval }
}

// The mean of the readings in the minute that begins `at`, which is `offset` minutes after the one
// that was asked about.
pub data Poll { at: Moment, offset: Int, value: F64 }

// The poll that stands in a minute, and the one after it. They're the same if the minute has
// readings of its own, or if a gap follows.
pub data Polls { latest: Poll, next: Poll }

pub fn Polls.only(poll: Poll) -> Polls { Polls { latest: poll, next: poll } }

// By the end of the minute that begins at `start`, the latest reading is `offset` minutes from it.
pub spec fn was_last_read(readings: [Reading], start: Moment, offset: Int) -> Bool {
  readings.get(readings.partition_point(reading => reading.at < start + 1m) - 1) is some(latest)
    and offset == (latest.at - start).micros().floor_div(60_000_000)
}

// The polls on either side of the minute that begins at `start`, or none if it's in a gap. The
// readings have to be in order of time.
pub fn polls_around(readings: [Reading], interval: Interval, start: Moment) -> Polls? {
  // No value is made up for a metric that has fallen silent.
  claim if result is not none {
    any reading in readings {
      reading.at < start + 1m and start - reading.at <= interval * 3 / 2
    }
  }

  // Nor is a reading lost.
  claim if metrics.is_in_order(readings) {
    every reading in readings {
      if start <= reading.at < start + 1m { result is not none }
    }
  }

  // Once a feed has stopped, its last reading stands only until the next was due.
  claim if every reading in readings { reading.at < start and reading.at + interval < start + 1m } {
    result is none
  }

  claim if result is some(found) { was_last_read(readings, start, found.latest.offset) }

  end = start + 1m
  count = readings.partition_point(reading => reading.at < end)
  latest = (try readings.get(count - 1)).at
  if latest >= start { return Polls.only(poll_with(readings, count - 1, start)) }

  pace = pace_in(readings, interval, start)
  if readings.get(count) is some(next) and next.at - latest <= longest_wait(pace) {
    return Polls {
      latest: poll_with(readings, count - 1, start),
      next: poll_with(readings, count, start),
    }
  }

  is_next_due = end - latest > pace
  if is_next_due { none } else { Polls.only(poll_with(readings, count - 1, start)) }
}

// If a poll still stands in a minute with no readings, it's the one that stood in the minute
// before.
pub proof fn same_poll_stands(readings: [Reading], interval: Interval, start: Moment) {
  require metrics.is_in_order(readings), (start + 2m) - start == 2m
  require every reading in readings { not (start + 1m <= reading.at < start + 2m) }

  claim if (polls_around(readings, interval, start), polls_around(readings, interval, start + 1m))
      is (some(earlier), some(later)) {
    later.latest.offset == earlier.latest.offset - 1
      and identical(later.latest.value, earlier.latest.value)
  }
}

// The poll that has the reading at `index`, seen from the minute that begins at `start`.
fn poll_with(readings: [Reading], index: Size, start: Moment) -> Poll {
  offset = (readings[index].at - start).round_down(1m) / 1m
  at = start + 1m * offset
  Poll { at, offset, value: mean_around(readings, index, at) }
}

// The mean of the minute that begins at `start`, which has the reading at `index`.
fn mean_around(readings: [Reading], index: Size, start: Moment) -> F64 {
  var first = index, end = index + 1
  while first > 0 and readings[first - 1].at >= start { first -= 1 }
  while end < readings.size and readings[end].at < start + 1m { end += 1 }
  mean(readings[first..end])
}

// A mean is rounded to this many figures. Those after them depend on how the readings added up,
// and would pass for a departure or a spread in a metric that seldom varies.
const mean_figures = 12

fn mean(readings: [Reading]) -> F64 {
  first: F64 = readings[0].value
  if readings.all(reading => reading.value == first) { return first }

  values = readings.map(reading => F64(reading.value))
  total = math.exact_sum(values)
  cancels_out = total.abs() * 10.0.powi(mean_figures) < values.sum(value => value.abs())
  if cancels_out { return 0.0 }
  printf.format_double(total / F64(values.size), 'g', mean_figures).to_float()
    else panic("a number was printed")
}
