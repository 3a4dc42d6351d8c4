import ./helpers { reading, six_am }

fn value_in(readings: [Reading], interval: Interval, start: Moment) -> F64? {
  polls_around(readings, interval, start)?.latest.value
}

// A digit for each minute's value, or a dot if it has none.
fn minutes(readings: [Reading], interval: Interval, count: Size) -> Text {
  List
    .filled_by(count, i => {
      if value_in(readings, interval, six_am() + 1m * i) is some(value) { "{value}" } else { "." }
    })
    .join("")
}

test "the readings in a minute are averaged" {
  expect minutes([reading(0s, 1.0), reading(59s, 3.0), reading(60s, 7.0)], 30s, 3) == "27."
  expect value_in([0s, 1s, 2s].map(after => reading(after, 0.1)), 1s, six_am()) == 0.1
}

// The value of a minute whose readings were written as these numbers of 10 to the `exponent`.
fn mean_of(amounts: [Int], exponent: Int) -> F64 {
  readings =
    List.filled_by(amounts.size, i => { reading(1s * i, F64.from_decimal(amounts[i], exponent)) })

  value_in(readings, 1s, six_am()) else panic("the minute has readings")
}

type Amounts = List<i8> where 1 <= it.size <= 6

test "a minute's value depends only on its readings' true mean" (drawn: Amounts) {
  exponent = each(-9, -1, 0, 9)
  amounts = drawn.map(amount => Int(amount))
  (total, count) = (amounts.sum(), amounts.size)
  value = mean_of(amounts, exponent)
  expect (value - F64.from_decimal(total, exponent) / F64(count)).abs() <= 1e-11 * value.abs()

  lumped = List.filled_by(count, i => if i == 0 { total } else { 0 })
  level = List.filled_by(count, i => (total + i).floor_div(count))
  for alike in [amounts.reversed(), amounts + amounts, lumped, level] {
    expect mean_of(alike, exponent) == value
  }
}

test "equal readings keep all their figures" (value: metrics.Value) {
  readings = List.filled_by(each(1, 3), i => reading(1s * i, value))
  expect value_in(readings, 1s, six_am()) == value
}

test "a reading stands until the next one is due" {
  expect minutes([reading(-1m, 1.0), reading(2m, 2.0), reading(8m, 3.0)], 3m, 13) == "11222...333.."
  expect minutes([reading(2m, 1.0)], 1m, 4) == "..1."
  expect minutes([], 1h, 2) == ".."
}

test "one lost reading leaves a gap, wherever in the minute it was due" {
  phase = 1s * each(0..60)
  expect minutes([reading(phase, 1.0), reading(phase + 2m, 2.0)], 1m, 3) == "1.2"
}

test "a reading that's a little late leaves no gap" {
  expect minutes([reading(59s, 1.0), reading(121s, 2.0)], 1m, 3) == "112"
  expect minutes([reading(0m, 1.0), reading(6m, 2.0)], 4m, 7) == "1111112"
  expect minutes([reading(0m, 1.0), reading(6m + 1s, 2.0)], 4m, 7) == "1111..2"
}

test "neither jitter nor a retry changes the pace" {
  jittered = List.filled_by(4, i => reading(299s * (i - 3), 1.0))
  expect minutes(jittered, 5m, 6) == "11111."

  retried = [-15m, -10m, -5m, -4m, 0m].map(after => reading(after, 1.0))
  expect minutes(retried, 5m, 6) == "11111."
}

test "the interval is the recent one, despite gaps, and at most an hour" {
  expect usual_interval([0m, 5m, 10m, 90m, 95m].map(after => reading(after, 1.0))) == 5m
  expect usual_interval([reading(0m, 1.0), reading(168h, 1.0)]) == 1h
  expect usual_interval([reading(0m, 1.0), reading(0m, 2.0)]) is none

  slow = List.filled_by(500, i => reading(15m * (i - 500), 1.0))
  expect usual_interval(slow + List.filled_by(40, i => reading(1m * i, 1.0))) == 1m
}

// The interval of readings that are these times apart.
fn interval_of(gaps: [Duration]) -> Interval? {
  var readings: List<Reading> = [reading(0m, 1.0)], after = 0m
  for gap in gaps {
    after += gap
    readings.push(reading(after, 1.0))
  }

  usual_interval(readings)
}

test "the interval is the median of the last 59 gaps, or the shorter of the middle two" {
  expect interval_of([5m, 1s, 5m]) == 5m
  expect interval_of([10m, 5m]) == 5m
  expect interval_of(List.filled(30, 5m) + List.filled(29, 1m)) == 5m
  expect interval_of(List.filled(90, 1m) + List.filled(30, 5m)) == 5m
}

test "a retry is no poll of its own, even if it's in the next minute" {
  (pace, retry) = (each(2m, 150s, 5m, 1h), each(5s, 30s))
  polls = List.filled_by(20, i => 58s + pace * i)
  expect usual_interval(polls.flat_map(at => [reading(at, 1.0), reading(at + retry, 1.0)])) == pace
}

test "a second export, with its times cut to the minute, puts no gaps in a 90-second feed" {
  phase = 1s * each(0..60)
  polls = List.filled_by(80, i => phase + 90s * i)
  readings = polls.flat_map(at => [reading(at.round_down(1m), 1.0), reading(at, 1.0)])
  interval = usual_interval(readings) else panic("there are many polls")
  expect minutes(readings, interval, 110) == "1".repeat(110)
}
