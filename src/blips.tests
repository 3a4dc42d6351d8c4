// A metric that's nearly always the same is judged by the blip that most weeks have.
import server/scenarios
import ./baseline { Usual }
import ./command { feed, minutes, page_of }
import ./helpers {
  earlier_weeks, learned, row_of, setup_for, shift_of, usual_by_minute, weekly, weekly_at,
}
import ./metrics { Value }
import ./plain_baseline { most_reach }
import ./rows { Status }

test "a count that's nearly always 0 has a spread if most weeks had an error" {
  with_errors = each(0..=4)
  usual =
    learned(4, (back, minute) => if back <= with_errors and minute == back { 1.0 } else { 0.0 })
  expect usual[each(0, 59)]
    == Usual { level: 0.0, spread: if with_errors > 2 { 0.25 } else { 0.0 } }
}

test "where such a count's errors are frequent, its spread is their root mean square" {
  usual =
    learned(4, (back, minute) => if minute / 10 == back - 1 and minute >= 0 { 1.0 } else { 0.0 })
  expect usual[20] == Usual { level: 0.0, spread: (40.0 / 244.0).sqrt() }
}

test "such a count's spread goes by the blip that most weeks reached in the shift's hours" {
  usual = learned(3, (back, minute) => {
    if minute == back { [1.0, 2.0, 9.0][back - 1] } else if minute == -back { 50.0 } else { 0.0 }
  })

  expect usual[59] == Usual { level: 0.0, spread: 0.5 }
}

test "a week that has no readings doesn't count as one without blips" {
  readings = earlier_weeks(8, 0, 60, (back, minute) => {
    if back is not 8 | 3 | 1 { none } else if minute == back { 1.0 } else { 0.0 }
  })

  expect usual_by_minute(readings, setup_for(shift_of(1h)))[59]?.spread == 0.25
}

type Drift = Int where 0 <= it <= 3

// One week of a metric that's otherwise always the same. It has a blip, or none if that's 0, and a
// job that drifts in time, and is larger by some `extra` in one of its minutes.
data QuietWeek { blip: i8, late: Drift, longer: Drift, extra: Drift }
type QuietWeeks = List<QuietWeek> where 2 <= it.size <= 8
type InHour = Int where 1 <= it <= 59

test "a steady metric's spread is a quarter of most weeks' blip, whatever job it has" (
  weeks: QuietWeeks,
  rest: i8,
  job_minutes: InHour,
) {
  readings = earlier_weeks(weeks.size, 0, 180, (back, minute) => {
    i = weeks.size - back
    week = weeks[i]
    into_job = minute - 35 - week.late
    change = if minute == 2 * i {
      Int(week.blip)
    } else if 0 <= into_job < 3 + job_minutes + week.longer {
      5000 + if into_job == 4 + i { 300 * week.extra } else { 0 }
    } else {
      0
    }

    F64(rest + change)
  })

  blip = most_reach(weeks.map(week => F64(week.blip).abs()))
  usual = usual_by_minute(readings, setup_for(shift_of(3h)))
  expect usual[179]?.spread == blip / 4.0
}

// An error count that's 1 for a minute in each of four earlier shifts, and `now(minute)` in this
// one.
fn rare_errors(now: fn(Int) -> Value) -> Status {
  readings = weekly(4, 0, 480, (back, minute) => {
    if back == 0 { now(minute) } else if minute == 50 * back { 1.0 } else { 0.0 }
  })

  row_of(readings, setup_for(shift_of(8h))).status
}

test "the odd error that every shift has is usual, but a run or a burst of them isn't" {
  at = each(100, 400)
  expect rare_errors(minute => if minute == at { 1.0 } else { 0.0 }) == :usual
  expect rare_errors(minute => if at <= minute < at + 5 { 1.0 } else { 0.0 }) is :astray(_)
  expect rare_errors(minute => if minute == at { 3.0 } else { 0.0 }) is :astray(_)
}

test "the odd error is usual, whichever of a minute's three readings has it" {
  readings = weekly_at(4, List.filled_by(720, i => 20s * i), (back, after) => {
    if after == 20s * [600, 30, 31, 200, 400][back] { 1.0 } else { 0.0 }
  })

  expect row_of(readings, setup_for(shift_of(4h))).status == :usual
}

// A rate that had two blips in each earlier week, and is 1.3 for this long from 06:50.
fn rate_with_blips(name: Str, minutes: Int) -> Text {
  feed(name, 0, 120, (back, minute) => {
    if back == 0 {
      return if 50 <= minute < 50 + minutes { 1.3 } else { 0.0 }
    }

    if minute == 10 + 5 * back { return 0.3 }
    if minute == 70 + 5 * back { [1.2, 1.3, 1.4, 1.5][back - 1] } else { 0.0 }
  })
}

test "a blip like every week's is usual, unless it lasts" with scenarios {
  view = page_of([rate_with_blips("blip", 1), rate_with_blips("lasting", 10)], minutes(0, 120))
  expect view.contents() == ["1 went astray alone", "lasting", "1 ran as usual", "blip"]
  expect view.caption("lasting", "From") == "06:50"
}
