// How widely a metric may vary: with noise, in a busy spell, or between two levels.
import random
import server/scenarios
import ./baseline { Usual }
import ./command { captions_of, feed, minutes, page_of }
import ./episodes { Episode }
import ./helpers {
  earlier_weeks, learned, reading, row_of, setup_for, shift_of, usual_by_minute, weekly,
}
import ./rows { Status }

test "one wild week moves neither the level nor the spread far" {
  usual = learned(5, (back, _) => if back == 5 { 1e9 } else { F64(100 + back) })
  expect usual[0] == Usual { level: 103.0, spread: 1.5 * 1.4826 }
}

test "the spread of bell-shaped noise is a little over its standard deviation" {
  var rng = random.new(1)
  spreads = learned(8, (_, _) => 50.0 + 2.0 * rng.normal()).filter_map(minute => minute?.spread)
  expect 1.9 < averages.median(spreads) < 2.6
}

test "an hourly metric's spread isn't set by two hours whose weeks happened to agree" {
  readings = earlier_weeks(2, -300, 300, pace: 60, value: (back, minute) => {
    if minute == -60 or minute == 0 { 0.001 * F64(back) } else { F64(back) }
  })

  expect usual_by_minute(readings, setup_for(shift_of(1h)))[0]?.spread == 1.4826
}

type WeekCount = Int where 2 <= it <= 8
type InHour = Int where 1 <= it <= 59

// A few weeks can't tell a smaller rise in one minute's noise from chance.
type Load = Int where 6 <= it <= 1000

// Each week, a metric's level and its noise are `load` times as large for a while.
data Spell { weeks: WeekCount, load: Load, start: InHour, minutes: InHour, is_negative: Bool }

fn Spell.spreads(self, is_busy: fn(Int) -> Bool) -> List<F64> {
  usual = learned(@weeks, (back, minute) => {
    idle = 100 + (back + minute).floor_mod(@weeks)
    F64(idle * (if is_busy(minute) { @load } else { 1 }) * (if @is_negative { -1 } else { 1 }))
  })

  usual.filter_map(minute => minute?.spread)
}

test "a busy spell has a spread of its own, however short, and keeps it to itself" (spell: Spell) {
  (quiet, busy) = (spell.spreads(_ => false)[0], spell.spreads(_ => true)[0])
  end = spell.start + spell.minutes
  for minute, spread in spell.spreads(at => spell.start <= at < end) {
    if spell.start <= minute < end {
      expect spread <= busy <= 1.5 * spread
    } else {
      expect quiet <= spread <= 2.0 * quiet
    }
  }
}

test "even one busy minute in each of two weeks has a spread of its own" {
  usual = learned(2, (back, minute) => F64(100 + back) * if minute == 1 { 5.0 } else { 1.0 })
  expect usual[..3].filter_map(minute => minute?.spread) == [1.4826, 5.0 * 1.4826, 1.4826]
}

// A noisy metric with a weekly job at ten times its idle load, or at `load_now` in the shift.
fn weekly_job(load_now: F64) -> Status {
  var rng = random.new(1)
  readings = weekly(8, -30, 90, (back, minute) => {
    load = if not (20 <= minute < 35) { 1.0 } else if back == 0 { load_now } else { 10.0 }
    load * (20.0 + rng.normal())
  })

  row_of(readings, setup_for(shift_of(1h))).status
}

test "a job that runs every week isn't astray for varying as much as it always has" {
  expect weekly_job(10.0) == :usual
}

test "a job that doesn't run, or is a third heavier, is astray" {
  expect weekly_job(each(1.0, 13.3)) is :astray(Episode { start: 20, end: 35, .. })
}

test "a busy spell whose weeks differ a lot keeps its wide spread" with scenarios {
  busy = feed("busy", 0, 70, (back, minute) => {
    if 30 <= minute < 40 {
      [90.0, 50.0, 60.0, 70.0, 80.0][back]
    } else {
      [50.0, 49.0, 50.0, 51.0, 52.0][back]
    }
  })

  expect page_of([busy], minutes(0, 70)).contents() == ["1 ran as usual", "busy"]
}

type SixOrMore = Int where 6 <= it <= 13
type Rise = Int where 125 <= it <= 160
type Noise = Int where 0 <= it <= 25

test "whichever half of six or more weeks ran higher, an outage is astray, and neither level is" (
  weeks: SixOrMore,
  rise: Rise,
  noise: Noise,
  seed: u64,
) {
  // In the second, one of the higher weeks had an incident that nobody listed.
  var rng = random.new(seed), levels = List.filled_by(weeks, i => 500 + rise * (i % 2))
  levels[1] = each(500 + rise, 9000)
  rng.shuffle(edit levels)

  past = earlier_weeks(weeks, -30, 90, (back, _) => {
    F64(levels[weeks - back] - noise + rng.below(2 * noise + 1))
  })

  during =
    List.filled_by(60, minute => reading(1m * minute, F64([500, 0, 500 + rise][minute / 20])))
  expect row_of(past + during, setup_for(shift_of(1h), weeks)).judged.verdicts
      .map(verdict => verdict.counts())
    == List.filled_by(60, minute => 20 <= minute < 40)
}

test "an outage is astray though half of the weeks ran higher, and neither level is"
    with scenarios {
  feeds = ["grew", "payday", "high", "low"].map(name => {
    feed(name, 90, 450, pace: 5, weeks: 8, value: (back, minute) => match (name, back, minute) {
      ("grew", 0, 180..=359) | ("payday", 0, 185..=359) => 0.0
      ("grew" | "high", _, _) => if back <= 4 { 650.0 } else { 500.0 }
      else => F64(495 + 150 * (back % 2) + (8 * minute + 5 * back) % 11)
    })
  })

  view = page_of(feeds, minutes(120, 420))
  expect view.contents()
    == ["2 went astray together", "| grew", "| payday", "2 ran as usual", "high", "low"]
  expect captions_of(view, "grew") == "09:00|−5.2|0|575|back to usual"
  expect view.caption("payday", "From") == "09:05"
}
