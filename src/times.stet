// Times as the operations center writes them, and what "the same time of week" means there.
import time { Date }
import zone { LocalTime, Zone }

pub table TimeProblem | message: Str {
  malformed           | "isn't a time such as 2027-01-07T06:00"
  ambiguous           | "came twice as the clocks went back, so it needs an offset such as +01:00"
  skipped             | "was skipped as the clocks went forward"
}

// Reads an ISO 8601 time. One that has no offset is a time on the clocks of `local`.
pub fn parse(text: Str, local: Zone) -> Moment {
  // A bare date would be read as midnight, which would end an incident a day too soon.
  if not text.contains(":") { fail TimeProblem.malformed }
  parsed = zone.parse_iso8601(text) else fail TimeProblem.malformed
  match parsed.moment_in(local) {
    :unique(at) => at
    :ambiguous(_, _) => fail TimeProblem.ambiguous
    :skipped(_, _) => fail TimeProblem.skipped
  }
}

// Weekdays are numbered from 1 for Monday.
const sunday = 7

// The dates on the local clocks that are judged as Sundays.
pub type Holidays = Set<Date>

// The holiday that `at` is in, unless that's a Sunday anyway.
pub fn holiday_at(at: Moment, local: Zone, holidays: Holidays) -> Date? {
  if holidays.is_empty() { return none }
  date = local.to_local(at).date
  if holidays.has(date) and date.weekday() != sunday { date } else { none }
}

// Counting back from `date`, `earlier` is that many Sundays before a holiday, or that many of its
// own weekday before any other day.
spec fn stands_for(earlier: Date, date: Date, weeks: Int, holidays: Holidays) -> Bool {
  earlier.weekday() == (if holidays.has(date) { sunday } else { date.weekday() })
    and 7 * (weeks - 1) < time.days_between(earlier, date) <= 7 * weeks
}

// When the local clocks showed the same time of week, some weeks before `at`. A bank's day follows
// those clocks, so this isn't always a multiple of 24 hours. It's none if they skipped it.
pub fn weeks_before(at: Moment, weeks: Int, local: Zone, holidays: Holidays = Set()) -> Moment? {
  // The zone's own claims leave out the years at each end of the calendar.
  claim if result is some(then) {
    spec now = local.to_local(at)
    spec shown = local.to_local(then)
    if 1 < shown.date.year < 9998 {
      shown.time == now.time and stands_for(shown.date, now.date, weeks, holidays)
    }
  }

  wall = local.to_local(at)
  match local.to_moment(LocalTime { ..wall, date: try earlier_date(wall.date, weeks, holidays) }) {
    :unique(earlier) | :ambiguous(earlier, _) => earlier
    :skipped(_, _) => none
  }
}

// Whether the clocks had reached `start` by the time that `at` learns from in its latest week, as
// when a holiday's Sunday is in the shift.
pub fn is_latest_week_since(start: Moment, at: Moment, local: Zone, holidays: Holidays) -> Bool {
  (first, wall) = (local.to_local(start), local.to_local(at))
  earlier_date(wall.date, 1, holidays) is some(date)
    and (date, wall.time) >= (first.date, first.time)
}

// The day that stands for `date`, some weeks before it. A holiday's first week back is the Sunday
// before it, which is as many days back as its weekday's number.
fn earlier_date(date: Date, weeks: Int, holidays: Holidays) -> Date? {
  claim if result is some(earlier) { stands_for(earlier, date, weeks, holidays) }

  first_step = if holidays.has(date) { date.weekday() } else { 7 }
  date.plus_days(-first_step - 7 * (weeks - 1))
}
