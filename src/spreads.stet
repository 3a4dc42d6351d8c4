// Works out how much a metric usually varies in each minute, from how much the earlier weeks
// differed in the minutes around it.
import ./averages { median, reached_by_most, root_mean_square }
import ./blips
import ./evidence { Evidence, evidence_from }
import ./lookback { Lookback }
import ./series { Polls }
import ./timeline { Span, Timeline }
import ./times

// Turns a median error into the standard deviation of a bell curve.
const deviations_per_median = 1.4826

// With this many weeks, the others always outvote one that had an incident.
const weeks_to_outvote = 4

// A metric that seldom changes is at most this many spreads off when it has its usual blip. That's
// astray if it lasts, and is too little to count as a spike.
const spreads_per_blip = 4.0

// Each minute's spread, or none if it has too few weeks.
pub fn learn(earlier: Lookback, polls: Timeline<List<Polls?>>) -> Timeline<F64?> {
  var evidence = evidence_from(polls)
  for i, edit minute in evidence.items {
    minute.can_outvote = minute.errors.size >= weeks_to_outvote
      or (minute.errors.size == weeks_to_outvote - 1 and is_week_cut_off(polls.start + i, earlier))
  }

  shift = earlier.shift_span()
  blip = usual_blip(evidence.during(shift), polls.during(shift), earlier)
  timeline.over(earlier.polled_span(), minute => {
    nearby = earlier.surroundings(Span { start: minute, end: minute + 1 })
    spread_amid(evidence.during(nearby), polls.during(nearby), earlier.interval, blip)
  })
}

// The blip that most weeks had in the shift's minutes.
fn usual_blip(evidence: [Evidence], polls: [List<Polls?>], earlier: Lookback) -> F64 {
  // One long spell can reach into two weeks, and that's most of three.
  if evidence[0].can_outvote
      and evidence[0].level is some(level)
      and is_one_spell_at_most(level, polls) {
    return 0.0
  }

  // Weeks are counted back from the shift's start, or one bad Sunday could pass for two.
  shift = earlier.history.shift
  blips.usual_size(List.filled_by(shift.minutes, minute => {
    by_week = evidence[minute].by_week
    begins_in_shift = times.is_latest_week_since(
      shift.start,
      shift.time_of(minute),
      earlier.local,
      earlier.holidays,
    )
    if begins_in_shift and by_week is [none, ..] { by_week[1..] + [none] } else { copy by_week }
  }))
}

// Minutes whose levels are this many spreads apart may differ in their noise too.
const unlike_beyond = 3.0

// A number of readings, and how many times wider their spread has to be for that not to be chance.
const spells = [(1, 4.0), (3, 2.5), (9, 1.5)]

// The spread of the middle one of these minutes.
fn spread_amid(
  nearby: [Evidence],
  polls: [List<Polls?>],
  interval: series.Interval,
  blip: F64,
) -> F64? {
  middle = nearby[nearby.size / 2]
  level = try middle.level
  weeks = List.filled_by(middle.by_week.size, week => week)
  least = blip / spreads_per_blip

  // What only one spell did sets nothing, even if the minutes nearby have too few to outvote it.
  if middle.can_outvote and is_one_spell_at_most(level, polls) { return least }

  // A count that's nearly always 0 has no median error, but its occasional 1 is usual.
  typical = median(nearby.flat_map(minute => minute.errors)) * deviations_per_median
  pooled = if typical > 0.0 { typical } else { max(spread_without_incidents(nearby, weeks), least) }
  is_uneven = nearby.any(minute => {
    minute.level is some(other) and (other - level).abs() > unlike_beyond * pooled
  })

  if not is_uneven { return pooled }

  // The quiet minutes around a busy spell outvote it, and would make its usual noise a departure.
  // So the minutes that are most like this one get a say of their own.
  ranked = most_alike_first(nearby, level)
  var spread = pooled
  for (readings, times_wider) in spells {
    alike = ranked.first_items(readings * max(interval / 1m, 1))
    own = median(alike.flat_map(at => nearby[at].errors)) * deviations_per_median
    if own > times_wider * pooled { spread = max(spread, own) }
  }

  spread
}

// The positions of the minutes that have a level, by how near that is to `level`, and then by how
// near they are to the middle.
fn most_alike_first(nearby: [Evidence], level: F64) -> List<Int> {
  var ranks = List<(F64, Int, Int)>()
  for at, minute in nearby {
    other = minute.level else continue
    ranks.push(((other - level).abs(), (at - nearby.size / 2).abs(), at))
  }

  ranks.sort_by(rank => rank)
  ranks.map(((_, _, at)) => at)
}

// Whether all the polls that left the level were within one week. It goes by when they were taken,
// since one Sunday can be one week back for a Sunday, and two for a holiday on the Monday.
fn is_one_spell_at_most(level: F64, nearby: [List<Polls?>]) -> Bool {
  var spell: (Moment, Moment)? = none
  for by_week in nearby {
    for week in by_week {
      poll = week?.latest else continue
      if poll.value == level { continue }

      (first, last) = spell else (poll.at, poll.at)
      if poll.at - first >= 168h or last - poll.at >= 168h { return false }
      spell = (min(first, poll.at), max(last, poll.at))
    }
  }

  true
}

// Whether even complete weeks leave this minute one short: the clocks skipped its time in one, or
// that's in the shift, or the poll for it came just before the readings begin.
fn is_week_cut_off(minute: Int, earlier: Lookback) -> Bool {
  history = earlier.history
  for back in 1..=earlier.weeks_in_reach() {
    then = earlier.time_in_week(back, minute) else return true
    is_just_before = 0s < history.readings[0].at - then <= 2m * earlier.farthest_poll()
    if then >= history.shift.start or is_just_before { return true }
  }

  false
}

// A week had an incident if it strayed over this many times as far as most weeks did.
const wild_beyond = 2.0

// The root mean square of the errors in these minutes, as if the weeks with an incident were
// missing.
fn spread_without_incidents(nearby: [Evidence], weeks: [Int]) -> F64 {
  strayed = weeks.map(week => {
    root_mean_square(nearby.filter_map(minute => (try minute.value(week)) - (try minute.level)))
  })

  limit = wild_beyond * reached_by_most(strayed.filter_map(distance => distance))
  if limit == 0.0 { return 0.0 }

  tame = weeks.filter(week => strayed[week] is some(distance) and distance <= limit)
  errors = if tame.size == weeks.size {
    nearby.flat_map(minute => minute.errors)
  } else {
    nearby.flat_map(minute => Evidence.of(tame.map(week => minute.value(week))).errors)
  }

  root_mean_square(errors) else 0.0
}
