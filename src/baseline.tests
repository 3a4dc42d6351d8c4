import random
import time
import ./helpers { earlier_weeks, learned, london, setup_for, shift_of, usual_by_minute, utc }
import ./metrics { Reading }
import ./plain_baseline { plain_usual }
import ./shift { Shift }

test "the level is the weeks' median, and the spread is how far they miss each other" {
  // 10, 20 and 30 miss the others' medians by 15, 0 and 15.
  expect learned(3, (back, _) => F64(10 * back))[0] == Usual { level: 20.0, spread: 15.0 * 1.4826 }
}

test "one week isn't enough" {
  expect learned(each(0, 1), (_, _) => 1.0).all(usual => usual is none)
}

test "only the latest weeks count" {
  usual = learned(9, (back, _) => if back <= 3 { 0.1 } else { 50.0 }, weeks: 3)
  expect usual[0] == Usual { level: 0.1, spread: 0.0 }
}

test "a short job that runs every week is usual, at its own time only" {
  usual = learned(4, (_, minute) => if 20 <= minute < 23 { 90.0 } else { 5.0 })
  expect usual[19..24].filter_map(minute => minute?.level) == [5.0, 90.0, 90.0, 90.0, 5.0]
}

test "opening time stays at nine when the clocks change" {
  var readings = List<Reading>()
  for monday in ["2026-10-12", "2026-10-19"] {
    readings.push(Reading { at: utc("{monday}T08:00"), value: 900.0 })
    readings.push(Reading { at: utc("{monday}T09:00"), value: 5.0 })
  }

  shift = Shift.between(utc("2026-10-26T09:00"), utc("2026-10-26T09:01"))
  expect usual_by_minute(readings, setup_for(shift, local: london()))[0]?.level == 900.0
}

test "a week whose clocks skipped this time doesn't hide the weeks before it" {
  readings = ["15", "22"].map(day => Reading { at: utc("2026-03-{day}T01:30"), value: 7.0 })
  shift = Shift.between(utc("2026-04-05T00:30"), utc("2026-04-05T00:31"))
  expect usual_by_minute(readings, setup_for(shift, local: london()))[0]?.level == 7.0
}

test "levels and spreads match a plain model, whichever weeks lack a reading" (seed: u64) {
  var rng = random.new(seed)
  (pace, reach) = each((1, 30), (15, 45))
  one_in = each(1, 8, 50)  // The last two are counts that are nearly always 0.
  load = each(1.0, 4.0)    // The second has a busy spell as the shift begins.

  var weeks = List.filled(15 + 2 * reach, Map<Int, F64>())
  count = 2 + rng.below(4)
  readings = earlier_weeks(count, -reach, 15 + reach, pace: pace, value: (back, minute) => {
    // Too few are lost to change the polling interval.
    poll = (reach + minute) / pace
    if (poll + 3 * back) % 7 == 0 and rng.below(4) > 0 { return none }
    idle = if rng.below(one_in) == 0 { F64(rng.below(20) - 5) } else { 0.0 }
    value = if 0 <= minute < 6 { (idle + 30.0) * load - 30.0 } else { idle }
    for stood in minute..minute + pace { weeks[reach + stood][back] = value }
    value
  })

  expect usual_by_minute(readings, setup_for(shift_of(15m))) == List.filled_by(
    15,
    minute => plain_usual(weeks, pace, reach, minute, (at, back) => at - at % pace - 10_080 * back),
  )
}

type DayOfWeek = Int where 0 <= it < 7

test "around any midnight, with a holiday on either side, the baseline matches the plain model" (
  seed: u64,
  eve: DayOfWeek,
) {
  // Days are counted from a Sunday, and minutes from the midnight in the middle of the shift.
  sunday = utc("2026-11-01T00:00")
  today = 43 + eve
  days_off = [today - 7, each(today - 1, today + 1), each(today, today - 2)]
  one_in = each(1, 30)

  var rng = random.new(seed), readings = List<Reading>(), values = Map<(Int, Int), F64>()
  for day in 0..=today {
    for minute in -35..35 {
      if rng.below(10) == 0 { continue }
      value = if rng.below(one_in) == 0 { F64(rng.below(20)) } else { 0.0 }
      readings.push(Reading { at: sunday + 24h * day + 1m * minute, value })
      values[(day - Int(minute < 0), minute)] = value
    }
  }

  count: Weeks = 2 + rng.below(7)
  var weeks = List.filled(70, Map<Int, F64>()), taken = Map<(Int, Int), Int>()
  for minute in -35..35 {
    day = today - Int(minute < 0)
    weekday = if days_off.has(day) { 0 } else { day % 7 }
    alike = List.filled_by(day + 1, i => day - 1 - i).filter(other => other.floor_mod(7) == weekday)
    for back, earlier in alike.first_items(count) {
      taken[(minute + 35, back)] = 1440 * earlier + minute.floor_mod(1440)
      if values.get((earlier, minute)) is some(value) { weeks[minute + 35][back] = value }
    }
  }

  shift = Shift { start: sunday + 24h * today - 5m, minutes: 10 }
  holidays = Set.of(days_off.map(day => time.date(sunday + 24h * day)))
  expect usual_by_minute(readings, setup_for(shift, count, holidays: holidays)) == List.filled_by(
    10,
    minute => plain_usual(
      weeks,
      1,
      30,
      minute,
      (at, back) => taken.get((at, back)) else panic("that week has a value"),
    ),
  )
}
