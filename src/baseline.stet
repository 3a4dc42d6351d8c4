// Learns a metric's usual level and spread for each minute of a shift, from the same time in
// earlier weeks. It goes by what most weeks did, so that an incident that nobody listed does little
// harm. That takes four weeks or more.
import sorted
import zone { Zone }
import ./blips
import ./history { History }
import ./lookback { Lookback, Weeks, fewest_weeks }
import ./series { Polls }
import ./timeline { Span, Timeline }
import ./times { Holidays }

// The spread is 0 for a metric that doesn't vary at this time in most weeks.
pub data Usual { level: F64, spread: F64 }

// What's usual at the earlier weeks' polls on either side of a minute. The two are the same if most
// of those weeks were read in it.
pub data Range { before: Usual, after: Usual }

// What a value is judged by. Nobody measured what came between the polls, so all of that is usual.
pub fn Range.nearest(self, value: F64) -> Usual {
  (before, after) = (@before.level, @after.level)
  nearer = if (value - after).abs() < (value - before).abs() { @after } else { @before }
  if before < value < after or after < value < before {
    Usual { ..nearer, level: value }
  } else {
    nearer
  }
}

// It begins before the shift, since a reading from then may still stand in it.
pub data Baseline { ranges: Timeline<Range?> = Timeline { start: 0, items: [] } }

// What's usual for a reading taken in this minute of the shift, or none if too few weeks can say.
pub fn Baseline.at(self, minute: Int) -> Range? { try @ranges.get(minute) }

// Turns a median error into the standard deviation of a bell curve.
const deviations_per_median = 1.4826

// With this many weeks, the others always outvote one that had an incident.
const weeks_to_outvote = 4

// A metric that seldom changes is at most this many spreads off when it has its usual blip. That's
// astray if it lasts, and is too little to count as a spike.
const spreads_per_blip = 4.0

// What the earlier weeks say of one minute. With too few of them it has no level, values or errors.
data Evidence { level: F64?, by_week: List<F64?>, errors: List<F64>, can_outvote: Bool = false }

pub fn learn(history: History, weeks: Weeks, local: Zone, holidays: Holidays = Set()) -> Baseline {
  claim every minute in result.ranges.start..history.shift.minutes {
    identical(levels_of(result.at(minute)), levels_in(minute, history, weeks, local, holidays))
  }

  interval = series.usual_interval(history.readings) else return Baseline {}
  earlier = Lookback { history, interval, weeks, local, holidays }
  polls = earlier.polls()
  spreads = learn_spreads(earlier, polls)
  standing = Span { start: -earlier.farthest_poll(), end: history.shift.minutes }
  ranges = timeline.over(standing, minute => {
    Range.of(minute, polls.at(minute).filter_map(week => week), spreads)
  })

  Baseline { ranges }
}

// `weeks` has the polls around the minute in each earlier week that has any.
fn Range.of(minute: Int, weeks: [Polls], spreads: Timeline<F64?>) -> Range? {
  claim identical(levels_of(result), levels_among(weeks))

  if weeks.size < fewest_weeks { return none }
  spread = spreads.at(minute) else panic("that minute has enough weeks")

  // The later level has the spread of the minute by which most weeks were read again.
  wait = weeks.map(week => max(week.next.offset, 0)).sorted()[weeks.size / 2]
  Range {
    before: Usual { level: level_before(weeks), spread },
    after: Usual { level: level_after(weeks), spread: spreads.at(minute + wait) else spread },
  }
}

fn level_before(weeks: [Polls]) -> F64 { median(weeks.map(week => week.latest.value)) }

fn level_after(weeks: [Polls]) -> F64 {
  read = weeks.filter(week => week.latest.offset == 0)
  if 2 * read.size > weeks.size { return level_before(weeks) }

  // If just half were read in this minute, the range reaches no further than what they read.
  next = median(weeks.map(week => week.next.value))
  if 2 * read.size < weeks.size {
    next
  } else {
    median([level_before(weeks), level_before(read), next])
  }
}

pub spec fn levels_of(found: Range?) -> (F64, F64)? {
  range = try found
  (range.before.level, range.after.level)
}

spec fn levels_among(weeks: [Polls]) -> (F64, F64)? {
  if weeks.size < fewest_weeks { none } else { (level_before(weeks), level_after(weeks)) }
}

// A minute's levels go by its own earlier weeks, whatever the minutes around it learn from.
pub spec fn levels_in(
  minute: Int,
  history: History,
  weeks: Weeks,
  local: Zone,
  holidays: Holidays,
) -> (F64, F64)? {
  interval = try series.usual_interval(history.readings)
  earlier = Lookback { history, interval, weeks, local, holidays }
  levels_among(lookback.polls_back(earlier.weeks_in_reach(), minute, earlier))
}

// A minute that's in no holiday has the levels that it would have if there were none.
pub proof fn holidays_keep_other_levels(
  minute: Int,
  history: History,
  weeks: Weeks,
  local: Zone,
  holidays: Holidays,
) {
  require not holidays.has(local.to_local(history.shift.time_of(minute)).date)

  claim identical(
    levels_in(minute, history, weeks, local, holidays),
    levels_in(minute, history, weeks, local, Set()),
  )

  if series.usual_interval(history.readings) is some(interval) {
    earlier = Lookback { history, interval, weeks, local, holidays }
    lookback.holidays_keep_other_polls(earlier.weeks_in_reach(), minute, earlier)
  }
}

fn learn_spreads(earlier: Lookback, polls: Timeline<List<Polls?>>) -> Timeline<F64?> {
  var evidence = evidence_from(polls)
  for i, edit minute in evidence.items {
    minute.can_outvote = minute.errors.size >= weeks_to_outvote
      or (minute.errors.size == weeks_to_outvote - 1 and is_week_cut_off(polls.start + i, earlier))
  }

  shift = earlier.shift_span()
  blip = usual_blip(evidence.during(shift), polls.during(shift), earlier)
  timeline.over(earlier.polled_span(), minute => {
    nearby = earlier.surroundings(Span { start: minute, end: minute + 1 })
    spread_amid(evidence.during(nearby), polls.during(nearby), earlier.interval, blip)
  })
}

fn evidence_from(polls: Timeline<List<Polls?>>) -> Timeline<Evidence> {
  var evidence = List<Evidence>()
  for by_week in polls.items {
    // A slow feed's values stand for many minutes, and needn't be weighed again in each.
    values = by_week.map(week => week?.latest.value)
    minute = if evidence.last() is some(last) and last.by_week == values {
      copy last
    } else {
      Evidence.of(values)
    }

    evidence.push(minute)
  }

  Timeline { start: polls.start, items: evidence }
}

fn Evidence.of(by_week: [F64?]) -> Evidence {
  values = by_week.filter_map(value => value)
  if values.size < fewest_weeks { return Evidence { level: none, by_week: [], errors: [] } }
  level = median(values)
  Evidence { level, by_week, errors: errors_among(values, level) }
}

// With this many weeks, two halves that differ have two ordinary levels, and it isn't chance.
const weeks_for_two_levels = 6

// The farthest week may have had an incident, so it stands for at most this many times the next.
const farthest_over_next = 1.15

// Leaving out a week of one such half swings the median to the other, so every week seems to miss
// by twice its distance from the level. So no error is pushed past the farthest week's distance.
fn errors_among(values: [F64], level: F64) -> List<F64> {
  require values.size >= fewest_weeks

  rising = values.sorted_by(value => value)
  var errors = forecast_errors(rising)
  if rising.size < weeks_for_two_levels { return errors }

  distances = rising.map(value => (value - level).abs())
  farthest = distances.sorted_by(distance => -distance)
  limit = min(farthest[0], farthest_over_next * farthest[1])
  for i, edit error in errors { error = min(error, max(distances[i], limit)) }
  errors
}

// How far each week is from the median of the others. The shift is judged by a level that it had
// no part in, and measuring the weeks against their own median would understate the spread.
fn forecast_errors(rising: [F64]) -> List<F64> {
  require rising.size >= fewest_weeks

  (low, high) = ((rising.size - 2) / 2, (rising.size - 1) / 2)
  List.filled_by(rising.size, left_out => {
    below = rising[if low < left_out { low } else { low + 1 }]
    above = rising[if high < left_out { high } else { high + 1 }]
    (rising[left_out] - (below + above) / 2.0).abs()
  })
}

// The blip that most weeks had in the shift's minutes.
fn usual_blip(evidence: [Evidence], polls: [List<Polls?>], earlier: Lookback) -> F64 {
  // One long spell can reach into two weeks, and that's most of three.
  if evidence[0].can_outvote
      and evidence[0].level is some(level)
      and is_one_spell_at_most(level, polls) {
    return 0.0
  }

  // Weeks are counted back from the shift's start, or one bad Sunday could pass for two.
  shift = earlier.history.shift
  blips.usual_size(List.filled_by(shift.minutes, minute => {
    by_week = evidence[minute].by_week
    begins_in_shift = times.is_latest_week_since(
      shift.start,
      shift.time_of(minute),
      earlier.local,
      earlier.holidays,
    )
    if begins_in_shift and by_week is [none, ..] { by_week[1..] + [none] } else { copy by_week }
  }))
}

// Minutes whose levels are this many spreads apart may differ in their noise too.
const unlike_beyond = 3.0

// A number of readings, and how many times wider their spread has to be for that not to be chance.
const spells = [(1, 4.0), (3, 2.5), (9, 1.5)]

// The spread of the middle one of these minutes.
fn spread_amid(
  nearby: [Evidence],
  polls: [List<Polls?>],
  interval: series.Interval,
  blip: F64,
) -> F64? {
  middle = nearby[nearby.size / 2]
  level = try middle.level
  weeks = List.filled_by(middle.by_week.size, week => week)
  least = blip / spreads_per_blip

  // What only one spell did sets nothing, even if the minutes nearby have too few to outvote it.
  if middle.can_outvote and is_one_spell_at_most(level, polls) { return least }

  // A count that's nearly always 0 has no median error, but its occasional 1 is usual.
  typical = median(nearby.flat_map(minute => minute.errors)) * deviations_per_median
  pooled = if typical > 0.0 { typical } else { max(spread_without_incidents(nearby, weeks), least) }
  is_uneven = nearby.any(minute => {
    minute.level is some(other) and (other - level).abs() > unlike_beyond * pooled
  })

  if not is_uneven { return pooled }

  // The quiet minutes around a busy spell outvote it, and would make its usual noise a departure.
  // So the minutes that are most like this one get a say of their own.
  ranked = most_alike_first(nearby, level)
  var spread = pooled
  for (readings, times_wider) in spells {
    alike = ranked.first_items(readings * max(interval / 1m, 1))
    own = median(alike.flat_map(at => nearby[at].errors)) * deviations_per_median
    if own > times_wider * pooled { spread = max(spread, own) }
  }

  spread
}

// The positions of the minutes that have a level, by how near that is to `level`, and then by how
// near they are to the middle.
fn most_alike_first(nearby: [Evidence], level: F64) -> List<Int> {
  var ranks = List<(F64, Int, Int)>()
  for at, minute in nearby {
    other = minute.level else continue
    ranks.push(((other - level).abs(), (at - nearby.size / 2).abs(), at))
  }

  ranks.sort_by(rank => rank)
  ranks.map(((_, _, at)) => at)
}

// Whether all the polls that left the level were within one week. It goes by when they were taken,
// since one Sunday can be one week back for a Sunday, and two for a holiday on the Monday.
fn is_one_spell_at_most(level: F64, nearby: [List<Polls?>]) -> Bool {
  var spell: (Moment, Moment)? = none
  for by_week in nearby {
    for week in by_week {
      poll = week?.latest else continue
      if poll.value == level { continue }

      (first, last) = spell else (poll.at, poll.at)
      if poll.at - first >= 168h or last - poll.at >= 168h { return false }
      spell = (min(first, poll.at), max(last, poll.at))
    }
  }

  true
}

// Whether even complete weeks leave this minute one short: the clocks skipped its time in one, or
// that's in the shift, or the poll for it came just before the readings begin.
fn is_week_cut_off(minute: Int, earlier: Lookback) -> Bool {
  history = earlier.history
  for back in 1..=earlier.weeks_in_reach() {
    then = earlier.time_in_week(back, minute) else return true
    is_just_before = 0s < history.readings[0].at - then <= 2m * earlier.farthest_poll()
    if then >= history.shift.start or is_just_before { return true }
  }

  false
}

fn Evidence.value(self, week: Int) -> F64? { try @by_week.get(week) }

// A week had an incident if it strayed over this many times as far as most weeks did.
const wild_beyond = 2.0

// The root mean square of the errors in these minutes, as if the weeks with an incident were
// missing.
fn spread_without_incidents(nearby: [Evidence], weeks: [Int]) -> F64 {
  strayed = weeks.map(week => {
    root_mean_square(nearby.filter_map(minute => (try minute.value(week)) - (try minute.level)))
  })

  limit = wild_beyond * blips.reached_by_most(strayed.filter_map(distance => distance))
  if limit == 0.0 { return 0.0 }

  tame = weeks.filter(week => strayed[week] is some(distance) and distance <= limit)
  errors = if tame.size == weeks.size {
    nearby.flat_map(minute => minute.errors)
  } else {
    nearby.flat_map(minute => Evidence.of(tame.map(week => minute.value(week))).errors)
  }

  root_mean_square(errors) else 0.0
}

fn root_mean_square(values: [F64]) -> F64? {
  if values.is_empty() { return none }
  (values.sum(value => value * value) / F64(values.size)).sqrt()
}

fn median(values: [F64]) -> F64 {
  (sorted.quantiles(values, [0.5]) else panic("there are values, and each is a number"))[0]
}
