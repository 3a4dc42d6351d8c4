// A holiday is judged as a Sunday.
import server/scenarios { run_command }
import ./baseline { learn }
import ./command { about, captions_of, hour, lines_of, page_of, spells_from, with_tool }
import ./helpers { date_of, earlier_weeks, london, setup_for, six_am, usual_by_minute, utc }
import ./history { History }
import ./incidents { Incident }
import ./metrics { Reading }
import ./rows { Setup }
import ./shift { Shift }

// A metric that was about `level` for the hour from `latest`, and in the three weeks before.
fn weeks_up_to(latest: Str, name: Str, level: Int) -> Text {
  from = (utc(latest) + 168h - six_am()) / 1m
  lines_of(name, earlier_weeks(4, from, from + 60, (back, _) => about(level, back)))
}

// A metric that's about 500 on Mondays and 50 on Sundays, and has these spells on Monday 28
// December.
fn traffic(name: Str, spells: [(Int, Int)]) -> Text {
  weeks_up_to("2026-12-21T06:00", name, 500)
    + weeks_up_to("2026-12-27T06:00", name, 50)
    + spells_from(utc("2026-12-28T06:00"), name, spells)
}

fn quiet_monday() -> List<Text> {
  [traffic("atm", [(60, 50)]), traffic("cards", [(20, 50), (10, 90), (30, 50)])]
}

const monday: Str = "--from 2026-12-28T06:00 --to 2026-12-28T07:00"

test "a quiet holiday is usual, and its one fault stands alone" with scenarios {
  expect page_of(quiet_monday(), monday).contents()[0] == "2 went astray together"
  view = page_of(quiet_monday(), "{monday} --holiday 2026-12-28")
  expect view.contents() == ["1 went astray alone", "cards", "1 ran as usual", "atm"]
  expect captions_of(view, "cards") == "06:20|+10.8|90|50|back to usual"
  expect view.holidays() == ["Mon 28 Dec"]
}

test "a holiday that's past, still to come or a Sunday changes nothing" with scenarios {
  others = "--holiday 2027-01-01 --holiday 2026-12-27 --holiday 2026-12-21"
  expect page_of(quiet_monday(), "{monday} {others}") == page_of(quiet_monday(), monday)
}

test "a holiday that isn't a real date in that form is refused" with scenarios {
  with_tool(() => {
    for bad in [
      "2027-02-30", "2026-12-25T06:00", "20261225", "2026-1-5", "2026-W52-5", "+026-12-25",
      "2026-12-25,2026-12-28", "",
    ] {
      ran = run_command("draw in.csv {hour} --holiday 2026-12-28 --holiday={bad}")
      expect (ran.exit_code, ran.stdout) == (2, "")
      expect ran.stderr.lines()[0].contains("--holiday")
    }
  })
}

test "a holiday learns from as many Sundays as --weeks, by their own clocks" with scenarios {
  sundays = [("07T06", 900), ("14T06", 900), ("21T06", 51), ("28T05", 49)]
  feeds = sundays.map(((at, value)) => spells_from(utc("2027-03-{at}:00"), "cards", [(60, value)]))
  mondays = weeks_up_to("2027-03-22T06:00", "cards", 500)
  now = spells_from(utc("2027-03-29T05:00"), "cards", [(40, 50), (20, 80)])
  period = "--from 2027-03-29T06:00 --to 2027-03-29T07:00 --zone Europe/London"
  view = page_of(feeds + [mondays, now], "{period} --weeks 2 --holiday 2027-03-29")
  expect view.contents() == ["1 went astray alone", "cards"]
  expect captions_of(view, "cards") == "06:40|+10.1|80|50|still astray"
}

test "a holiday's Sunday is left out if it's in the shift or an incident, and isn't replaced" {
  readings = [6, 13, 20, 27].map(day => {
    Reading { at: utc("2026-12-{day.zero_pad(2)}T09:00"), value: F64(day) }
  })

  incident = Incident { start: utc("2026-12-27T09:00"), end: none }
  (start, listed) = each(("27", List<Incident>()), ("28", List.filled(1, incident)))
  shift = Shift.between(utc("2026-12-{start}T09:00"), utc("2026-12-28T09:01"))
  setup = setup_for(shift, 3, london(), listed, Set.of([date_of("2026-12-28")]))
  expect usual_by_minute(readings, setup)[shift.minutes - 1]?.level == 16.5
  expect usual_by_minute(readings, Setup { ..setup, weeks: 2 })[shift.minutes - 1] is none
}

test "a holiday begins at midnight in the zone, even in the middle of a shift" with scenarios {
  feeds = [("atm", 50), ("batch", 90)].map(((name, after_midnight)) => {
    weeks_up_to("2026-12-18T04:30", name, 90)
      + weeks_up_to("2026-12-20T05:00", name, 50)
      + spells_from(utc("2026-12-25T04:30"), name, [(30, 90), (30, after_midnight)])
  })

  period = "--from 2026-12-24T23:30 --to 2026-12-25T00:30 --zone America/New_York"
  view = page_of(feeds, "{period} --holiday 2026-12-25")
  expect view.contents() == ["1 went astray alone", "batch", "1 ran as usual", "atm"]
  expect captions_of(view, "batch") == "00:00|+10.8|90|50|still astray"
  expect view.holidays() == ["Fri 25 Dec"]
}

test "beside midnight, a holiday's range is a Sunday's, and the next day's is as it always is" {
  saturday = utc("2026-11-21T00:30")
  readings = List.filled_by(37 * 24, hours => {
    Reading {
      at: saturday + 1h * hours,
      value: [900.0, 50.0, 500.0, 600.0, 0.0, 0.0, 0.0][hours / 24 % 7],
    }
  })

  shift = Shift.between(utc("2026-12-28T00:00"), utc("2026-12-29T06:00"))
  found = learn(History.of(readings, shift, []), 8, london(), Set.of([date_of("2026-12-28")]))
  expect [-1, 0, 1439, 1440]
      .filter_map(minute => found.at(minute))
      .map(range => (range.before.level, range.after.level))
    == [(50.0, 500.0), (50.0, 50.0), (50.0, 50.0), (500.0, 600.0)]
}

test "a reading that stands across a holiday's midnight is judged by its own day" with scenarios {
  saturday = utc("2026-11-21T00:02")
  hourly = List.filled_by(920, hours => {
    day = hours / 24
    value = if day % 7 == 0 { 900 } else if day % 7 == 1 or day == 37 { 50 } else { 500 }
    "{saturday + 1h * hours},atm,{value}\n"
  })

  view = page_of(hourly, "--from 2026-12-27T22:00 --to 2026-12-29T06:00 --holiday 2026-12-28")
  expect view.contents() == ["1 ran as usual", "atm"]
}

test "trouble is followed back into a holiday by what's usual on Sundays" with scenarios {
  feeds = [
    weeks_up_to("2026-12-21T23:00", "db", 90),
    weeks_up_to("2026-12-22T00:00", "db", 50),
    weeks_up_to("2026-12-27T23:00", "db", 50),
    spells_from(utc("2026-12-28T23:00"), "db", [(40, 50), (40, 90), (40, 50)]),
  ]

  holidays = "--holiday 2026-12-28 --holiday 2026-12-25 --holiday 2026-12-28"
  view = page_of(feeds, "--from 2026-12-29T00:00 --to 2026-12-29T01:00 {holidays}")
  expect view.contents() == ["1 went astray alone", "db"]
  expect view.caption("db", "From") == "Mon 23:40"
  expect view.holidays() == ["Mon 28 Dec"]
}

test "on a holiday the watch list goes by Sundays, and Mondays give no baseline" with scenarios {
  feeds = [
    traffic("atm", [(20, 50), (10, 70), (30, 50)]),
    traffic("disk", [(30, 50), (30, 58)]),
    weeks_up_to("2026-12-21T06:00", "branch", 500),
    spells_from(utc("2026-12-28T06:00"), "branch", [(60, 500)]),
  ]

  watch = "metric,margin,high\natm,25,\ndisk,,55\ngone,,\n"
  view = page_of(feeds, "{monday} --holiday 2026-12-28", watch: [watch])
  expect view.contents() == [
    "1 went astray alone",
    "disk",
    "2 can’t be fully judged",
    "branch",
    "gone",
    "1 excused by the watch list",
    "atm",
  ]

  expect captions_of(view, "disk") == "06:30|+2.2|58|50|over limit"
  expect ["branch", "gone"].map(name => view.caption(name, "At the end"))
    == ["no baseline", "no reading"]
}
