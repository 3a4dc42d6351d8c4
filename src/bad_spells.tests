// One old bad spell doesn't hide a fault in a count that's otherwise 0.
import time
import server/scenarios
import ./command { captions_of, feed, minutes, page_of, spells_from }
import ./helpers {
  earlier_weeks, london, reading, row_of, setup_for, shift_of, usual_by_minute, utc, weekly,
}
import ./lookback { Weeks }
import ./metrics { Metric, Reading, Value }
import ./rows { Row }
import ./shift { Shift }
import ./times

test "one unlisted spike doesn't hide three hours of errors" with scenarios {
  errors = feed("errors", 0, 240, pace: 5, value: (back, minute) => match (back, minute) {
    (3, 10) => 5000.0
    (0, 60..=239) => 3000.0
    else => 0.0
  })

  view = page_of([errors], minutes(0, 240))
  expect view.contents() == ["1 went astray alone", "errors"]
  expect view.caption("errors", "From") == "07:00"
}

test "neither an unlisted incident nor a weekly job hides a fault" with scenarios {
  again = feed("again", 0, 120, (back, minute) => match (back, minute) {
    (3, 30..=89) => 5000.0
    (0, 60..=79) => 1500.0
    else => 0.0
  })

  job = feed("job", 0, 120, (back, minute) => match (back, minute) {
    (_, 0..=9) => F64([560, 509 + minute, 539, 589 + minute, 659][back])
    (0, 100..=114) => 60.0
    else => 0.0
  })

  view = page_of([again, job], minutes(0, 120))
  expect view.contents() == ["2 went astray separately", "again", "job"]
  expect ["again", "job"].map(name => view.caption(name, "From")) == ["07:00", "07:40"]
}

type EnoughWeeks = Int where 4 <= it <= 9
type InTwoHours = Int where 0 <= it < 120
type Count = Int where 1 <= it <= 1_000_000

// A count is `size` for more than `minutes`, from `start`.
data Trouble { start: InTwoHours, minutes: InTwoHours, size: Count }

fn Trouble.count_in(self, minute: Int) -> Value {
  if @start <= minute <= @start + @minutes { F64(@size) } else { 0.0 }
}

test "one bad spell in one of four or more weeks hides no fault in a count that's otherwise 0" (
  weeks: EnoughWeeks,
  which: u8,
  spell: Trouble,
  fault: Trouble,
) {
  // In the second, the export begins a whole number of weeks before the shift.
  oldest = each(-60, 0)
  past = earlier_weeks(weeks, -60, 180, (back, minute) => {
    if back == weeks and minute < oldest { return none }
    if back == 1 + Int(which) % weeks { spell.count_in(minute + 40) } else { 0.0 }
  })

  readings = past + List.filled_by(120, minute => reading(1m * minute, fault.count_in(minute)))
  expect row_of(readings, setup_for(shift_of(2h), weeks)).status is :astray(episode)
    and (episode.start, episode.end) == (fault.start, min(fault.start + fault.minutes + 1, 120))
}

test "one bad spell hides no fault at a time that an export of four weeks misses by two polls" {
  // The reading that stands at 06:00 is from 05:51, and the oldest week's first is from 06:09.
  readings = weekly(4, -60, 60, pace: 10, phases: [1, 9, 9, 9, 9], value: (back, minute) => {
    if back == 4 and minute < 0 { none } else { [1.0, 0.0, 5000.0, 0.0, 0.0][back] }
  })

  expect row_of(readings, setup_for(shift_of(10m))).judged.verdicts[0].counts()
}

type FourOrMore = Int where 4 <= it <= 8
type InHour = Int where 1 <= it <= 59

// A few weeks can't tell a smaller rise in one minute's noise from chance.
type Load = Int where 6 <= it <= 1000

test "with four or more weeks, an incident in one doesn't widen a spread that blips have set" (
  weeks: FourOrMore,
  start: InHour,
  minutes: InHour,
  size: Load,
) {
  // Each week has a blip every half hour, and the oldest lacks the reading at the incident's start.
  readings = earlier_weeks(weeks, -30, 90, (back, minute) => {
    if back == weeks and minute == start { return none }
    is_incident = back == 1 and start <= minute < start + minutes
    F64(if is_incident { size } else { Int(minute.floor_mod(30) == 3 * back) })
  })

  for minute, usual in usual_by_minute(readings, setup_for(shift_of(1h))) {
    has_three_weeks = weeks == 4 and minute == start
    if not has_three_weeks { expect usual?.spread == 0.25 }
  }
}

// A count that's read every hour from `first` to `last`. It's 0, but for each spell's value from
// its start up to its end.
fn hourly_errors(first: Str, last: Str, spells: [(Str, Str, Int)]) -> List<Text> {
  List.filled_by((utc(last) - utc(first)) / 1h + 1, hours => {
    at = utc(first) + 1h * hours
    spell = spells.first_where(((start, end, _)) => utc(start) <= at < utc(end))
    "{at},errors,{spell?.2 else 0}\n"
  })
}

test "one old bad spell hides no errors in a long shift with a holiday" with scenarios {
  // The spell is in two weeks. If the holiday counted its weeks from the Sunday in the shift, it
  // would be in three, and pass for most weeks' blip. With the lone error, it isn't the only spell.
  errors = hourly_errors("2026-11-23T00:00", "2026-12-28T07:00", [
    ("2026-12-13T05:00", "2026-12-14T07:00", 5000),
    ("2026-12-20T18:00", "2026-12-20T19:00", each(0, 1)),
    ("2026-12-23T09:00", "2026-12-23T12:00", 3000),
  ])

  view = page_of(errors, "--from 2026-12-21T06:00 --to 2026-12-28T06:00 --holiday 2026-12-28")
  expect view.contents() == ["1 went astray alone", "errors"]
  expect captions_of(view, "errors") == "Wed 09:00|+off scale|3k|0|back to usual"
}

test "one bad Sunday hides no errors on a holiday that has only three left" with scenarios {
  errors = hourly_errors("2026-11-28T00:00", "2026-12-28T18:00", [
    ("2026-12-13T04:00", "2026-12-13T17:00", 5000),
    ("2026-12-28T09:00", "2026-12-28T12:00", 3000),
  ])

  period = "--from 2026-12-27T06:00 --to 2026-12-28T18:00"
  view = page_of(errors, "{period} --weeks 4 --holiday 2026-12-28")
  expect view.contents() == ["1 went astray alone", "errors"]
  expect captions_of(view, "errors") == "Mon 09:00|+off scale|3k|0|back to usual"
}

// A count has exactly four weeks of history. It's 0, but for one bad spell and a five-minute fault.
// All these times are counted from the start of the holiday.
fn finds_fault(
  holiday: Moment,
  shift: (Duration, Duration),
  spell: (Duration, Duration),
  fault: Duration,
) -> Bool {
  readings = List.filled_by((4 * 168h + shift.1 - shift.0) / 1m, i => {
    after = shift.0 - 4 * 168h + 1m * i
    count = if spell.0 <= after < spell.1 { 5000 } else { Int(fault <= after < fault + 5m) }
    Reading { at: holiday + after, value: F64(count) }
  })

  setup = setup_for(
    Shift.between(holiday + shift.0, holiday + shift.1),
    weeks: 4,
    holidays: Set.of([time.date(holiday)]),
  )
  row_of(readings, setup).status is :astray(_)
}

test "one bad Sunday hides no fault, though a Sunday and the holiday after it both learn from it" {
  monday = utc("2026-12-28T00:00")
  bad_sunday = (-192h, -168h)
  expect finds_fault(monday, shift: (0h, 8h), spell: bad_sunday, fault: 0m)
  expect finds_fault(monday, shift: (-24h, 0h), spell: bad_sunday, fault: -5m)
}

type HourOfWeek = Int where 0 <= it < 168

test "one bad spell in one of four weeks hides no fault as any holiday begins or ends" (
  day: u8,
  which: u8,
  from: HourOfWeek,
  to: HourOfWeek,
) {
  holiday = utc("2026-12-21T00:00") + 24h * (day % 7)
  start = each(-10m, 0m, 24h - 10m, 24h)
  week = each(start, -24h * (day % 7)) - 168h * (1 + which % 4)
  spell = (week + 1h * min(from, to), week + 1h * (max(from, to) + 1))
  expect finds_fault(holiday, shift: (start, start + 1h), spell, fault: start)
}

test "one old bad spell hides no errors a week after the clocks went forward" with scenarios {
  weeks = List.filled_by(5, week => {
    spells: List<(Int, Int)> = match week {
      1 => [(180, 0), (60, 5000), (120, 0)]
      4 => [(140, 0), (20, 3000), (200, 0)]
      else => [(360, 0)]
    }

    spells_from(utc("2027-03-06T22:00") + 168h * week, "errors", spells, pace: 5)
  })

  view = page_of(weeks, "--from 2027-04-04T00:00 --to 2027-04-04T03:00 --zone Europe/London")
  expect view.contents() == ["1 went astray alone", "errors"]
  expect view.caption("errors", "From") == "01:20"
}

test "one spell of a week is no blip, even in a shift that's all in an hour that a week skipped" {
  start = utc("2027-03-07T01:30")
  readings = List.filled_by(27 * 288, poll => {
    at = utc("2027-03-07T00:00") + 5m * poll
    Reading { at, value: if start <= at < start + 168h { 5000.0 } else { 0.0 } }
  })

  shift = Shift.between(utc("2027-04-04T00:10"), utc("2027-04-04T00:50"))
  expect usual_by_minute(readings, setup_for(shift, local: london()))
    .all(usual => usual?.spread == 0.0)
}

type Pace = Int where 1 <= it <= 10
type Few = Int where 0 <= it <= 2
type DaysBefore = Int where 0 <= it <= 6

// A shift in London ends early on one of three days, and begins some days and hours before. Its
// count is read every 20 minutes, and has just four complete weeks.
data Calendar {
  day: Few,
  days_before: DaysBefore,
  hours_before: Few,
  phase: Pace,
  days_off: List<DaysBefore>,
}

// The spell is from the hour `first` to the hour `last` of `bad_week`, counting back.
fn Calendar.expect_errors_to_count(self, weeks: Weeks, bad_week: Int, first: Int, last: Int) {
  // These are the day after the clocks went forward, a week after, and a plain Monday.
  day = utc("{["2027-03-29", "2027-04-04", "2026-12-28"][@day]}T00:00")
  shift = Shift.between(day - 24h * @days_before - 1h * @hours_before, day + 6h)
  holidays = Set.of(@days_off.map(before => time.date(day - 24h * before)))
  setup = setup_for(shift, weeks, local: london(), holidays: holidays)

  week = shift.start - 168h * bad_week
  past = List.filled_by(4 * 168 * 3, poll => {
    at = shift.start - 4 * 168h + 1m * @phase + 20m * poll

    // The week in which the clocks go forward is an hour short, and the spell ends with it.
    is_bad = first <= (at - week).round_down(1h) / 1h <= last
      and not (times.weeks_before(at, 1, setup.local) is some(then) and then >= week + 1h * first)
    Reading { at, value: if is_bad { 5000.0 } else { 0.0 } }
  })

  storm =
    List.filled_by(shift.minutes / 20, poll => Reading { at: shift.time_of(20 * poll), value: 1.0 })
  for minute, verdict in Row.of(
    Metric { name: "errors", readings: past + storm },
    setup,
  ).judged.verdicts {
    taken = shift.time_of(minute - minute % 20)
    weeks_left = [1, 2, 3, 4].count(back => {
      times.weeks_before(taken, back, setup.local, holidays) is some(then)
        and past[0].at <= then < shift.start
    })

    if weeks_left >= 3 { expect verdict.counts() }
  }
}

test "a bad week hides no errors on Easter Monday, in the hour that the clocks skipped the day before" {
  easter = Calendar { day: 0, days_before: 0, hours_before: 0, phase: 1, days_off: [0] }
  easter.expect_errors_to_count(4, bad_week: 2, first: 0, last: 167)
}

test "a bad week in which the clocks went forward hides no errors on the holiday after it" {
  week = Calendar { day: 1, days_before: 6, hours_before: 1, phase: 1, days_off: [1] }
  week.expect_errors_to_count(4, bad_week: 1, first: 0, last: 167)
}

test "whatever the clocks and holidays, one bad spell in one of four weeks hides no errors" (
  calendar: Calendar,
  weeks: EnoughWeeks,
  which: u8,
  from: HourOfWeek,
  to: HourOfWeek,
) {
  // In the second, the spell fills its week.
  (first, last) = each((min(from, to), max(from, to)), (0, 167))
  calendar.expect_errors_to_count(weeks, 1 + which % 4, first, last)
}
