// Learns a metric's usual level and spread for each minute of a shift, from the same time in
// earlier weeks. It goes by what most weeks did, so that an incident that nobody listed does little
// harm. That takes four weeks, or three where bad_spells.stet finds that a fourth was cut off.
// The levels are taken here, from the polls that lookback.stet finds. spreads.stet has the spreads.
import zone { Zone }
import ./averages { median }
import ./evidence { Survey }
import ./history { History }
import ./lookback { Lookback, Weeks, fewest_weeks }
import ./series { Polls }
import ./spreads
import ./timeline { Span, Timeline }
import ./times { Holidays }

// The spread is 0 for a metric that doesn't vary at this time in most weeks.
pub data Usual { level: F64, spread: F64 }

// What's usual at the earlier weeks' polls on either side of a minute. The two are the same if most
// of those weeks were read in it.
pub data Range { before: Usual, after: Usual }

// What a value is judged by. Nobody measured what came between the polls, so all of that is usual.
pub fn Range.nearest(self, value: F64) -> Usual {
  (before, after) = (@before.level, @after.level)
  nearer = if (value - after).abs() < (value - before).abs() { @after } else { @before }
  if before < value < after or after < value < before {
    Usual { ..nearer, level: value }
  } else {
    nearer
  }
}

// It begins before the shift, since a reading from then may still stand in it.
pub data Baseline { ranges: Timeline<Range?> = Timeline { start: 0, items: [] } }

// What's usual for a reading taken in this minute of the shift, or none if too few weeks can say.
pub fn Baseline.at(self, minute: Int) -> Range? { try @ranges.get(minute) }

pub fn learn(history: History, weeks: Weeks, local: Zone, holidays: Holidays = Set()) -> Baseline {
  claim result.ranges.start <= 0
  claim every minute in result.ranges.start..history.shift.minutes {
    identical(levels_of(result.at(minute)), levels_in(minute, history, weeks, local, holidays))
  }

  interval = series.usual_interval(history.readings) else return Baseline {}
  earlier = Lookback { history, interval, weeks, local, holidays }
  survey = Survey.of(earlier)
  spread_by_minute = spreads.learn(survey)
  standing = Span { start: -earlier.farthest_poll(), end: history.shift.minutes }
  ranges = timeline.over(standing, minute => {
    Range.of(minute, survey.polls.at(minute).filter_map(week => week), spread_by_minute)
  })

  Baseline { ranges }
}

// `weeks` has the polls around the minute in each earlier week that has any.
fn Range.of(minute: Int, weeks: [Polls], spread_by_minute: Timeline<F64?>) -> Range? {
  claim identical(levels_of(result), levels_among(weeks))

  if weeks.size < fewest_weeks { return none }
  spread = spread_by_minute.at(minute) else panic("that minute has enough weeks")

  // The later level has the spread of the minute by which most weeks were read again.
  wait = weeks.map(week => max(week.next.offset, 0)).sorted()[weeks.size / 2]
  Range {
    before: Usual { level: level_before(weeks), spread },
    after: Usual {
      level: level_after(weeks),
      spread: spread_by_minute.at(minute + wait) else spread,
    },
  }
}

fn level_before(weeks: [Polls]) -> F64 { median(weeks.map(week => week.latest.value)) }

fn level_after(weeks: [Polls]) -> F64 {
  read = weeks.filter(week => week.latest.offset == 0)
  if 2 * read.size > weeks.size { return level_before(weeks) }

  // If just half were read in this minute, the range reaches no further than what they read.
  next = median(weeks.map(week => week.next.value))
  if 2 * read.size < weeks.size {
    next
  } else {
    median([level_before(weeks), level_before(read), next])
  }
}

pub spec fn levels_of(found: Range?) -> (F64, F64)? {
  range = try found
  (range.before.level, range.after.level)
}

spec fn levels_among(weeks: [Polls]) -> (F64, F64)? {
  if weeks.size < fewest_weeks { none } else { (level_before(weeks), level_after(weeks)) }
}

// A minute's levels go by its own earlier weeks, whatever the minutes around it learn from.
pub spec fn levels_in(
  minute: Int,
  history: History,
  weeks: Weeks,
  local: Zone,
  holidays: Holidays,
) -> (F64, F64)? {
  interval = try series.usual_interval(history.readings)
  earlier = Lookback { history, interval, weeks, local, holidays }
  levels_among(lookback.polls_back(earlier.weeks_in_reach(), minute, earlier))
}

// A minute that's in no holiday has the levels that it would have if there were none.
pub proof fn holidays_keep_other_levels(
  minute: Int,
  history: History,
  weeks: Weeks,
  local: Zone,
  holidays: Holidays,
) {
  require not holidays.has(local.to_local(history.shift.time_of(minute)).date)

  claim identical(
    levels_in(minute, history, weeks, local, holidays),
    levels_in(minute, history, weeks, local, Set()),
  )

  if series.usual_interval(history.readings) is some(interval) {
    earlier = Lookback { history, interval, weeks, local, holidays }
    lookback.holidays_keep_other_polls(earlier.weeks_in_reach(), minute, earlier)
  }
}
