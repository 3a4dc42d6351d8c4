// Finds a metric's polls at the same time of week in earlier weeks.
import zone { Zone }
import ./history { History }
import ./series { Interval, Polls }
import ./timeline { Span, Timeline }
import ./times { Holidays }

// One week alone can't show how much weeks differ.
pub const fewest_weeks = 2

pub type Weeks = Int where it >= fewest_weeks, "has to be at least 2"

// All that decides which polls a minute learns from. Minutes are counted from the start of the
// history's shift, and may be outside it.
pub data Lookback {
  history: read History,
  interval: Interval,
  weeks: Weeks,
  local: read Zone,
  holidays: read Holidays,
}

// A poll on either side of a minute is at most this many minutes from it.
pub fn Lookback.farthest_poll(self) -> Size { series.longest_wait(@interval) / 1m + 1 }

pub fn Lookback.shift_span(self) -> Span { Span { start: 0, end: @history.shift.minutes } }

// The shift, and as far as the polls on either side of it.
pub fn Lookback.polled_span(self) -> Span { @shift_span().widened(@farthest_poll()) }

// The minutes that a span's spreads draw on, since a few weeks of one minute are too few for a
// steady spread. Levels don't, or a short job that runs every night would look like a departure.
pub fn Lookback.surroundings(self, span: Span) -> Span {
  span.widened(max(30, 3 * (@interval / 1m)))
}

// All the minutes that the baseline draws on.
fn Lookback.reach(self) -> Span { @surroundings(@polled_span()) }

// How many of the weeks the readings may go back to.
pub fn Lookback.weeks_in_reach(self) -> Int {
  min(@weeks, (@history.shift.time_of(@reach().end) - @history.readings[0].at) / 168h + 1)
}

// The time that a minute learns from, some weeks back. It's none if the clocks skipped it.
pub fn Lookback.time_in_week(self, back: Int, minute: Int) -> Moment? {
  times.weeks_before(@history.shift.time_of(minute), back, @local, @holidays)
}

// Whether the time that a minute learns from one week back is in the shift, as a holiday's can be.
pub fn Lookback.is_latest_week_in_shift(self, minute: Int) -> Bool {
  shift = @history.shift
  times.is_latest_week_since(shift.start, shift.time_of(minute), @local, @holidays)
}

// For each minute in reach, the metric's polls at that time of week in each earlier week, latest
// first. A week that has none in any of those minutes is left out.
pub fn Lookback.polls(self) -> Timeline<List<Polls?>> {
  require @history.readings.size > 0

  claim every i, polls in result.items {
    identical(polls.filter_map(week => week), polls_back(@weeks_in_reach(), result.start + i, self))
  }

  Span { start, end } = @reach()
  minutes = end - start
  var by_week = List<List<Polls?>>()
  for back in 1..@weeks_in_reach() + 1 {
    invariant every week in by_week { week.size == minutes }
    invariant every i in 0..minutes {
      identical(
        by_week.map(week => week[i]).filter_map(week => week),
        polls_back(back - 1, start + i, self),
      )
    }

    polls = List.filled_by(minutes, i => @polls_in_week(back, start + i))
    if polls.any(found => found is not none) { by_week.push(polls) }
  }

  by_minute = List.filled_by(minutes, i => by_week.map(week => week[i]))
  prove every i, polls in by_minute { identical(polls, by_week.map(week => week[i])) }
  Timeline { start, items: by_minute }
}

// The polls around a minute's time of week, some weeks back.
fn Lookback.polls_in_week(self, back: Int, minute: Int) -> Polls? {
  // Even beside midnight, a holiday learns only from polls on the Sunday itself.
  spec now = @history.shift.time_of(minute)
  claim if result is some(found) and times.holiday_at(now, @local, @holidays) is not none {
    times.weeks_before(now, back, @local, @holidays) is some(sunday)
      and @local.to_local(found.latest.at).date == @local.to_local(sunday).date
      and @local.to_local(found.next.at).date == @local.to_local(sunday).date
  }

  then = try @time_in_week(back, minute)
  polls = try series.polls_around(@history.readings, @interval, then)
  if polls.latest.offset == 0 or not @is_holiday(minute) { return polls }

  day = @local.to_local(then).date
  match (@local.to_local(polls.latest.at).date == day, @local.to_local(polls.next.at).date == day) {
    (true, true) => polls
    (true, false) => Polls.only(polls.latest)
    (false, true) => Polls.only(polls.next)
    (false, false) => none
  }
}

fn Lookback.is_holiday(self, minute: Int) -> Bool {
  times.holiday_at(@history.shift.time_of(minute), @local, @holidays) is not none
}

// The polls that a minute finds in this many earlier weeks, latest first.
pub spec fn polls_back(count: Int, minute: Int, earlier: Lookback) -> List<Polls> {
  claim result.size <= max(count, 0)

  if count <= 0 { return [] }
  later = polls_back(count - 1, minute, earlier)
  polls = earlier.polls_in_week(count, minute) else return later
  later + [polls]
}

// A minute that's in no holiday finds the polls that it would if there were none.
pub proof fn holidays_keep_other_polls(count: Int, minute: Int, earlier: Lookback) {
  require not earlier.holidays.has(
    earlier.local.to_local(earlier.history.shift.time_of(minute)).date
  )

  claim identical(
    polls_back(count, minute, earlier),
    polls_back(count, minute, Lookback { ..earlier, holidays: Set() }),
  )

  if count > 0 { holidays_keep_other_polls(count - 1, minute, earlier) }
}
