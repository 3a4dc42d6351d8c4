// Keeps one old bad spell from hiding a fault in a count that's otherwise always 0, which is rule 6
// in NOTES.md. Going by what most weeks did isn't always enough for that: one spell can reach into
// two weeks, and clocks and holidays can leave a minute with only three of its four.
import ./blips
import ./evidence { Survey }
import ./lookback { Lookback }
import ./series { Polls }
import ./timeline { Span }

// With this many weeks, the others always outvote one that had an incident.
const weeks_to_outvote = 4

// Whether the earlier weeks kept to this minute's level all through the span, but for one bad spell
// at most. Only that minute needs enough weeks to say which of them was the bad one.
pub fn is_otherwise_steady(survey: Survey, minute: Int, span: Span) -> Bool {
  level = survey.evidence.at(minute).level else return false
  has_enough_weeks(survey, minute) and is_one_spell_at_most(level, survey.polls.during(span))
}

fn has_enough_weeks(survey: Survey, minute: Int) -> Bool {
  weeks = survey.polls.at(minute).count(week => week is not none)
  weeks >= weeks_to_outvote
    or (weeks == weeks_to_outvote - 1 and is_week_cut_off(survey.lookback, minute))
}

// Whether even complete weeks leave this minute one short: the clocks skipped its time in one, or
// that's in the shift, or the poll for it came just before the readings begin.
fn is_week_cut_off(earlier: Lookback, minute: Int) -> Bool {
  // An export of whole weeks begins at the shift's time of week. Its first reading can be one poll
  // later than that, and a reading that stands in the shift can be from one poll sooner.
  two_polls = 2 * (1m * earlier.farthest_poll())
  for back in 1..=earlier.weeks_in_reach() {
    then = earlier.time_in_week(back, minute) else return true
    is_just_before = 0s < earlier.history.readings[0].at - then <= two_polls
    if then >= earlier.history.shift.start or is_just_before { return true }
  }

  false
}

// Whether all the polls that left the level were within one week. It goes by when they were taken,
// since one Sunday can be one week back for a Sunday, and two for a holiday on the Monday.
fn is_one_spell_at_most(level: F64, minutes: [List<Polls?>]) -> Bool {
  var spell: (Moment, Moment)? = none
  for by_week in minutes {
    for week in by_week {
      poll = week?.latest else continue
      if poll.value == level { continue }

      (first, last) = spell else (poll.at, poll.at)
      if poll.at - first >= 168h or last - poll.at >= 168h { return false }
      spell = (min(first, poll.at), max(last, poll.at))
    }
  }

  true
}

// The blip that most weeks had in the shift's minutes. One bad spell doesn't pass for that.
pub fn usual_blip(survey: Survey) -> F64 {
  // The first minute speaks for the whole shift. A steady count has the same level in every minute,
  // and complete weeks are counted back from this one.
  shift = survey.lookback.shift_span()
  if is_otherwise_steady(survey, shift.start, shift) { return 0.0 }

  blips.usual_size(timeline.over(shift, minute => by_week_before_shift(survey, minute)).items)
}

// A minute's values, with its weeks counted back from the start of the shift. A holiday whose
// latest Sunday is in the shift otherwise counts each older Sunday a week farther back than the
// shift's own Sunday does, and one bad Sunday would pass for two weeks.
fn by_week_before_shift(survey: Survey, minute: Int) -> List<F64?> {
  by_week = survey.evidence.at(minute).by_week
  if by_week is [none, ..] and survey.lookback.is_latest_week_in_shift(minute) {
    by_week[1..] + [none]  // Every minute has to have the same number of weeks.
  } else {
    by_week
  }
}
