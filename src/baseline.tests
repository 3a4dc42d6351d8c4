import random
import time
import ./helpers {
  date_of, earlier_weeks, london, reading, setup_for, shift_of, usual_by_minute, utc,
}
import ./incidents { Incident }
import ./metrics { Reading }
import ./rows { Setup }
import ./shift { Shift }

// Learns an hour's shift from `value(weeks back, minute)`.
fn learned(weeks_of_data: Int, value: fn(Int, Int) -> F64?, weeks: Weeks = 8) -> List<Usual?> {
  usual_by_minute(earlier_weeks(weeks_of_data, -60, 120, value), setup_for(shift_of(1h), weeks))
}

test "the level is the weeks' median, and the spread is how far they miss each other" {
  // 10, 20 and 30 miss the others' medians by 15, 0 and 15.
  expect learned(3, (back, _) => F64(10 * back))[0] == Usual { level: 20.0, spread: 15.0 * 1.4826 }
}

test "one week isn't enough" {
  expect learned(each(0, 1), (_, _) => 1.0).all(usual => usual is none)
}

test "only the latest weeks count" {
  usual = learned(9, (back, _) => if back <= 3 { 0.1 } else { 50.0 }, weeks: 3)
  expect usual[0] == Usual { level: 0.1, spread: 0.0 }
}

test "a short job that runs every week is usual, at its own time only" {
  usual = learned(4, (_, minute) => if 20 <= minute < 23 { 90.0 } else { 5.0 })
  expect usual[19..24].filter_map(minute => minute?.level) == [5.0, 90.0, 90.0, 90.0, 5.0]
}

test "one wild week moves neither the level nor the spread far" {
  usual = learned(5, (back, _) => if back == 5 { 1e9 } else { F64(100 + back) })
  expect usual[0] == Usual { level: 103.0, spread: 1.5 * 1.4826 }
}

test "a count that's nearly always 0 has a spread if most weeks had an error" {
  with_errors = each(0..=4)
  usual =
    learned(4, (back, minute) => if back <= with_errors and minute == back { 1.0 } else { 0.0 })
  expect usual[each(0, 59)]
    == Usual { level: 0.0, spread: if with_errors > 2 { 0.25 } else { 0.0 } }
}

test "where such a count's errors are frequent, its spread is their root mean square" {
  usual =
    learned(4, (back, minute) => if minute / 10 == back - 1 and minute >= 0 { 1.0 } else { 0.0 })
  expect usual[20] == Usual { level: 0.0, spread: (40.0 / 244.0).sqrt() }
}

test "such a count's spread goes by the blip that most weeks reached in the shift's hours" {
  usual = learned(3, (back, minute) => {
    if minute == back { [1.0, 2.0, 9.0][back - 1] } else if minute == -back { 50.0 } else { 0.0 }
  })

  expect usual[59] == Usual { level: 0.0, spread: 0.5 }
}

test "a week that has no readings doesn't count as one without blips" {
  readings = earlier_weeks(8, 0, 60, (back, minute) => {
    if back is not 8 | 3 | 1 { none } else if minute == back { 1.0 } else { 0.0 }
  })

  expect usual_by_minute(readings, setup_for(shift_of(1h)))[59]?.spread == 0.25
}

test "the spread of bell-shaped noise is a little over its standard deviation" {
  var rng = random.new(1)
  spreads = learned(8, (_, _) => 50.0 + 2.0 * rng.normal()).filter_map(minute => minute?.spread)
  expect 1.9 < averages.median(spreads) < 2.6
}

test "an hourly metric's spread isn't set by two hours whose weeks happened to agree" {
  readings = earlier_weeks(2, -300, 300, pace: 60, value: (back, minute) => {
    if minute == -60 or minute == 0 { 0.001 * F64(back) } else { F64(back) }
  })

  expect usual_by_minute(readings, setup_for(shift_of(1h)))[0]?.spread == 1.4826
}

test "opening time stays at nine when the clocks change" {
  var readings = List<Reading>()
  for monday in ["2026-10-12", "2026-10-19"] {
    readings.push(Reading { at: utc("{monday}T08:00"), value: 900.0 })
    readings.push(Reading { at: utc("{monday}T09:00"), value: 5.0 })
  }

  shift = Shift.between(utc("2026-10-26T09:00"), utc("2026-10-26T09:01"))
  expect usual_by_minute(readings, setup_for(shift, local: london()))[0]?.level == 900.0
}

test "a week whose clocks skipped this time doesn't hide the weeks before it" {
  readings = ["15", "22"].map(day => Reading { at: utc("2026-03-{day}T01:30"), value: 7.0 })
  shift = Shift.between(utc("2026-04-05T00:30"), utc("2026-04-05T00:31"))
  expect usual_by_minute(readings, setup_for(shift, local: london()))[0]?.level == 7.0
}

fn middle(values: [F64]) -> F64 {
  rising = values.sorted_by(value => value)
  (rising[(rising.size - 1) / 2] + rising[rising.size / 2]) / 2.0
}

// The earlier weeks' values in one minute, by how many weeks back they are.
type ByWeek = Map<Int, F64>

// The rules in NOTES.md. `weeks` has the earlier weeks' values for each minute, from `reach`
// minutes before the shift to as long after it. `taken` gives the minute in which the value at a
// position and in a week was read.
fn plain_usual(
  weeks: [ByWeek],
  pace: Int,
  reach: Int,
  minute: Int,
  taken: fn(Int, Int) -> Int,
) -> Usual? {
  own = reach + minute
  if weeks[own].size < 2 { return none }

  level = level_of(weeks[own])
  least = plain_blip(weeks[reach..weeks.size - reach].filter(values => values.size >= 2)) / 4.0
  nearby = List.filled_by(2 * reach + 1, i => minute + i).filter(at => weeks[at].size >= 2)
  away = nearby.flat_map(at => {
    weeks[at].keys().filter(back => weeks[at].get(back) != level).map(back => taken(at, back))
  })

  if weeks[own].size >= 4 and (away.max() else 0) - (away.min() else 0) < 10_080 {
    return Usual { level, spread: least }
  }

  var pooled = middle(plain_misses(weeks, nearby)) * 1.4826
  if pooled == 0.0 {
    pooled = max(least, plain_steady_spread(nearby.map(at => weeks[at])))
  }

  var spread = pooled
  if nearby.any(at => (level_of(weeks[at]) - level).abs() > 3.0 * pooled) {
    alike = nearby.sorted_by(at => ((level_of(weeks[at]) - level).abs(), (at - own).abs()))
    for (count, limit) in [(pace, 4.0), (3 * pace, 2.5), (9 * pace, 1.5)] {
      wider = middle(plain_misses(weeks, alike.first_items(count))) * 1.4826
      if wider > limit * pooled and wider > spread { spread = wider }
    }
  }

  Usual { level, spread }
}

fn level_of(values: ByWeek) -> F64 { middle(values.values()) }

fn plain_misses(weeks: [ByWeek], minutes: [Int]) -> List<F64> {
  minutes.flat_map(minute => misses_among(weeks[minute].values()))
}

fn misses_among(values: [F64]) -> List<F64> {
  if values.size < 2 { return [] }
  distances = values.map(value => (value - middle(values)).abs())
  List.filled_by(values.size, i => {
    miss = (values[i] - middle(values[..i] + values[i + 1..])).abs()
    if values.size < 6 { return miss }
    rising = distances.sorted_by(distance => distance)
    allowed = min(min(miss, rising[rising.size - 1]), 1.15 * rising[rising.size - 2])
    min(miss, max(distances[i], allowed))
  })
}

fn most_reach(sizes: [F64]) -> F64 {
  sizes.filter(size => 2 * sizes.count(other => other >= size) > sizes.size).max() else 0.0
}

fn plain_blip(minutes: [ByWeek]) -> F64 {
  all = minutes.flat_map(values => values.values())
  rest = all.min_by(value => (-all.count(other => other == value), value)) else return 0.0
  var largest = Map<Int, F64>()
  for back in Set.of(minutes.flat_map(values => values.keys())) {
    var best = 0.0, height = 0.0, is_job = false
    for values in minutes {
      value = values.get(back) else continue
      if value == rest {
        if not is_job { best = max(best, height) }
        height = 0.0
        is_job = false
      } else {
        height = max(height, (value - rest).abs())
        is_job = is_job or 2 * values.count((_, other) => other != rest) > values.size
      }
    }

    largest[back] = if is_job { best } else { max(best, height) }
  }

  most_reach(largest.values())
}

fn plain_steady_spread(minutes: [ByWeek]) -> F64 {
  var distances = Map<Int, List<F64>>()
  for values in minutes {
    for back, value in values {
      distances.get_or_insert(back, []).push(value - level_of(values))
    }
  }

  typical = most_reach(distances.map((_, own) => quadratic_mean(own)))
  tame = distances.filter_map((back, own) => {
    if quadratic_mean(own) <= 2.0 * typical { some(back) } else { none }
  })

  quadratic_mean(
    minutes.flat_map(values => misses_among(tame.filter_map(back => values.get(back))))
  )
}

fn quadratic_mean(sizes: [F64]) -> F64 {
  if sizes.is_empty() { 0.0 } else { (sizes.sum(size => size * size) / F64(sizes.size)).sqrt() }
}

test "levels and spreads match a plain model, whichever weeks lack a reading" (seed: u64) {
  var rng = random.new(seed)
  (pace, reach) = each((1, 30), (15, 45))
  one_in = each(1, 8, 50)  // The last two are counts that are nearly always 0.
  load = each(1.0, 4.0)    // The second has a busy spell as the shift begins.

  var weeks = List.filled(15 + 2 * reach, Map<Int, F64>())
  count = 2 + rng.below(4)
  readings = earlier_weeks(count, -reach, 15 + reach, pace: pace, value: (back, minute) => {
    // Too few are lost to change the polling interval.
    poll = (reach + minute) / pace
    if (poll + 3 * back) % 7 == 0 and rng.below(4) > 0 { return none }
    idle = if rng.below(one_in) == 0 { F64(rng.below(20) - 5) } else { 0.0 }
    value = if 0 <= minute < 6 { (idle + 30.0) * load - 30.0 } else { idle }
    for stood in minute..minute + pace { weeks[reach + stood][back] = value }
    value
  })

  expect usual_by_minute(readings, setup_for(shift_of(15m))) == List.filled_by(
    15,
    minute => plain_usual(weeks, pace, reach, minute, (at, back) => at - at % pace - 10_080 * back),
  )
}

test "an outage in an earlier week isn't filled in because the feed has since slowed" {
  var readings = earlier_weeks(2, 0, 10, (_, _) => 1.0)
  pace = 1m * each(2, 5, 60)
  for back in reverse 1..=60 { readings.push(reading(-pace * back, 1.0)) }
  usual = usual_by_minute(readings, setup_for(shift_of(1h)))
  expect usual.count(minute => minute is not none) == 10
}

type WeekCount = Int where 2 <= it <= 8
type InHour = Int where 1 <= it <= 59

// A few weeks can't tell a smaller rise in one minute's noise from chance.
type Load = Int where 6 <= it <= 1000

// Each week, a metric's level and its noise are `load` times as large for a while.
data Spell { weeks: WeekCount, load: Load, start: InHour, minutes: InHour, is_negative: Bool }

fn Spell.spreads(self, is_busy: fn(Int) -> Bool) -> List<F64> {
  usual = learned(@weeks, (back, minute) => {
    idle = 100 + (back + minute).floor_mod(@weeks)
    F64(idle * (if is_busy(minute) { @load } else { 1 }) * (if @is_negative { -1 } else { 1 }))
  })

  usual.filter_map(minute => minute?.spread)
}

test "a busy spell has a spread of its own, however short, and keeps it to itself" (spell: Spell) {
  (quiet, busy) = (spell.spreads(_ => false)[0], spell.spreads(_ => true)[0])
  end = spell.start + spell.minutes
  for minute, spread in spell.spreads(at => spell.start <= at < end) {
    if spell.start <= minute < end {
      expect spread <= busy <= 1.5 * spread
    } else {
      expect quiet <= spread <= 2.0 * quiet
    }
  }
}

test "even one busy minute in each of two weeks has a spread of its own" {
  usual = learned(2, (back, minute) => F64(100 + back) * if minute == 1 { 5.0 } else { 1.0 })
  expect usual[..3].filter_map(minute => minute?.spread) == [1.4826, 5.0 * 1.4826, 1.4826]
}

type Drift = Int where 0 <= it <= 3

// One week of a metric that's otherwise always the same. It has a blip, or none if that's 0, and a
// job that drifts in time, and is larger by some `extra` in one of its minutes.
data QuietWeek { blip: i8, late: Drift, longer: Drift, extra: Drift }
type QuietWeeks = List<QuietWeek> where 2 <= it.size <= 8

test "a steady metric's spread is a quarter of most weeks' blip, whatever job it has" (
  weeks: QuietWeeks,
  rest: i8,
  job_minutes: InHour,
) {
  readings = earlier_weeks(weeks.size, 0, 180, (back, minute) => {
    i = weeks.size - back
    week = weeks[i]
    into_job = minute - 35 - week.late
    change = if minute == 2 * i {
      Int(week.blip)
    } else if 0 <= into_job < 3 + job_minutes + week.longer {
      5000 + if into_job == 4 + i { 300 * week.extra } else { 0 }
    } else {
      0
    }

    F64(rest + change)
  })

  blip = most_reach(weeks.map(week => F64(week.blip).abs()))
  usual = usual_by_minute(readings, setup_for(shift_of(3h)))
  expect usual[179]?.spread == blip / 4.0
}

type DayOfWeek = Int where 0 <= it < 7

test "around any midnight, with a holiday on either side, the baseline matches the plain model" (
  seed: u64,
  eve: DayOfWeek,
) {
  // Days are counted from a Sunday, and minutes from the midnight in the middle of the shift.
  sunday = utc("2026-11-01T00:00")
  today = 43 + eve
  days_off = [today - 7, each(today - 1, today + 1), each(today, today - 2)]
  one_in = each(1, 30)

  var rng = random.new(seed), readings = List<Reading>(), values = Map<(Int, Int), F64>()
  for day in 0..=today {
    for minute in -35..35 {
      if rng.below(10) == 0 { continue }
      value = if rng.below(one_in) == 0 { F64(rng.below(20)) } else { 0.0 }
      readings.push(Reading { at: sunday + 24h * day + 1m * minute, value })
      values[(day - Int(minute < 0), minute)] = value
    }
  }

  count: Weeks = 2 + rng.below(7)
  var weeks = List.filled(70, Map<Int, F64>()), taken = Map<(Int, Int), Int>()
  for minute in -35..35 {
    day = today - Int(minute < 0)
    weekday = if days_off.has(day) { 0 } else { day % 7 }
    alike = List.filled_by(day + 1, i => day - 1 - i).filter(other => other.floor_mod(7) == weekday)
    for back, earlier in alike.first_items(count) {
      taken[(minute + 35, back)] = 1440 * earlier + minute.floor_mod(1440)
      if values.get((earlier, minute)) is some(value) { weeks[minute + 35][back] = value }
    }
  }

  shift = Shift { start: sunday + 24h * today - 5m, minutes: 10 }
  holidays = Set.of(days_off.map(day => time.date(sunday + 24h * day)))
  expect usual_by_minute(readings, setup_for(shift, count, holidays: holidays)) == List.filled_by(
    10,
    minute => plain_usual(
      weeks,
      1,
      30,
      minute,
      (at, back) => taken.get((at, back)) else panic("that week has a value"),
    ),
  )
}

test "a holiday's Sunday is left out if it's in the shift or an incident, and isn't replaced" {
  readings = [6, 13, 20, 27].map(day => {
    Reading { at: utc("2026-12-{day.zero_pad(2)}T09:00"), value: F64(day) }
  })

  incident = Incident { start: utc("2026-12-27T09:00"), end: none }
  (start, listed) = each(("27", List<Incident>()), ("28", List.filled(1, incident)))
  shift = Shift.between(utc("2026-12-{start}T09:00"), utc("2026-12-28T09:01"))
  setup = setup_for(shift, 3, london(), listed, Set.of([date_of("2026-12-28")]))
  expect usual_by_minute(readings, setup)[shift.minutes - 1]?.level == 16.5
  expect usual_by_minute(readings, Setup { ..setup, weeks: 2 })[shift.minutes - 1] is none
}

// The range at 06:30, as a metric rises from about 50 to about 500 and gets ten times as noisy. Its
// four weeks are read every five minutes, at these minutes past, but for any at the minute `lost`.
fn range_at_rise(phases: [Int], lost: Int? = none) -> Range {
  readings = earlier_weeks(4, -30, 90, (back, minute) => {
    if minute.floor_mod(5) != phases[4 - back] or minute == lost { return none }
    F64([48, 49, 51, 52][4 - back] * if minute < 30 { 1 } else { 10 })
  })

  learn(History.of(readings, shift_of(1h), []), 8, Zone.new_utc()).at(30)
    else panic("it has four weeks")
}

test "between two polls any level is usual, and beyond them the nearer has its own spread" {
  range = range_at_rise(each([2, 2, 2, 2], [1, 2, 3, 4]))
  expect [0.0, 50.0, 51.0, 499.0, 600.0].map(value => range.nearest(value).level)
    == [50.0, 50.0, 51.0, 499.0, 500.0]

  // The weeks miss each other by 2 or 3 before the rise, and by 20 or 30 after it.
  expect [0.0, 600.0].map(value => range.nearest(value).spread) == [3.0 * 1.4826, 20.0 * 1.4826]
}

test "the range is one level if most weeks were read in the minute, and stops at half's" {
  most = range_at_rise([2, 0, 0, 0])
  expect most.before == most.after
  half = range_at_rise([0, 0, 2, 2])
  expect (half.before.level, half.after.level) == (266.0, 485.0)
}

test "a range doesn't reach across a gap" {
  expect range_at_rise([2, 2, 2, 2], lost: 32).after.level == 50.0
}

test "beside midnight, a holiday's range is a Sunday's, and the next day's is as it always is" {
  saturday = utc("2026-11-21T00:30")
  readings = List.filled_by(37 * 24, hours => {
    Reading {
      at: saturday + 1h * hours,
      value: [900.0, 50.0, 500.0, 600.0, 0.0, 0.0, 0.0][hours / 24 % 7],
    }
  })

  shift = Shift.between(utc("2026-12-28T00:00"), utc("2026-12-29T06:00"))
  found = learn(History.of(readings, shift, []), 8, london(), Set.of([date_of("2026-12-28")]))
  expect [-1, 0, 1439, 1440]
      .filter_map(minute => found.at(minute))
      .map(range => (range.before.level, range.after.level))
    == [(50.0, 500.0), (50.0, 50.0), (50.0, 50.0), (500.0, 600.0)]
}
