// Works out how much a metric usually varies in each minute, from how much the earlier weeks
// differed in the minutes around it.
import ./averages { median, reached_by_most, root_mean_square }
import ./bad_spells
import ./evidence { Evidence, Survey }
import ./series { Interval }
import ./timeline { Span, Timeline }

// Turns a median error into the standard deviation of a bell curve.
const deviations_per_median = 1.4826

// A metric that seldom changes is at most this many spreads off when it has its usual blip. That's
// astray if it lasts, and is too little to count as a spike.
const spreads_per_blip = 4.0

// Each minute's spread, or none if it has too few weeks.
pub fn learn(survey: Survey) -> Timeline<F64?> {
  earlier = survey.lookback
  blip_spread = bad_spells.usual_blip(survey) / spreads_per_blip
  timeline.over(earlier.polled_span(), minute => {
    nearby = earlier.surroundings(Span { start: minute, end: minute + 1 })
    if bad_spells.is_otherwise_steady(survey, minute, nearby) { return some(blip_spread) }
    spread_amid(survey.evidence.during(nearby), earlier.interval, blip_spread)
  })
}

// Minutes whose levels are this many spreads apart may differ in their noise too.
const unlike_beyond = 3.0

// How many times wider the spread of so few polls has to be, for that not to be chance.
data Threshold { polls: Int, times_wider: F64 }

const own_spread_thresholds = [
  Threshold { polls: 1, times_wider: 4.0 },
  Threshold { polls: 3, times_wider: 2.5 },
  Threshold { polls: 9, times_wider: 1.5 },
]

// The spread of the middle one of these minutes.
fn spread_amid(nearby: [Evidence], interval: Interval, blip_spread: F64) -> F64? {
  middle = nearby[nearby.size / 2]
  level = try middle.level
  weeks = List.filled_by(middle.by_week.size, week => week)

  // A count that's nearly always 0 has no median error, but its occasional 1 is usual.
  typical = median(nearby.flat_map(minute => minute.errors)) * deviations_per_median
  pooled = if typical > 0.0 {
    typical
  } else {
    max(spread_without_incidents(nearby, weeks), blip_spread)
  }

  is_uneven = nearby.any(minute => {
    minute.level is some(other) and (other - level).abs() > unlike_beyond * pooled
  })

  if not is_uneven { return pooled }

  // The quiet minutes around a busy spell outvote it, and would make its usual noise a departure.
  // So the minutes that are most like this one get a say of their own.
  ranked = most_alike_first(nearby, level)
  var spread = pooled
  for Threshold { polls, times_wider } in own_spread_thresholds {
    alike = ranked.first_items(polls * max(interval / 1m, 1))
    own = median(alike.flat_map(at => nearby[at].errors)) * deviations_per_median
    if own > times_wider * pooled { spread = max(spread, own) }
  }

  spread
}

// The positions of the minutes that have a level, by how near that is to `level`, and then by how
// near they are to the middle.
fn most_alike_first(nearby: [Evidence], level: F64) -> List<Int> {
  var ranks = List<(F64, Int, Int)>()
  for at, minute in nearby {
    other = minute.level else continue
    ranks.push(((other - level).abs(), (at - nearby.size / 2).abs(), at))
  }

  ranks.sort_by(rank => rank)
  ranks.map(((_, _, at)) => at)
}

// A week had an incident if it strayed over this many times as far as most weeks did.
const wild_beyond = 2.0

// The root mean square of the errors in these minutes, as if the weeks with an incident were
// missing.
fn spread_without_incidents(nearby: [Evidence], weeks: [Int]) -> F64 {
  strayed = weeks.map(week => {
    root_mean_square(nearby.filter_map(minute => (try minute.value(week)) - (try minute.level)))
  })

  limit = wild_beyond * reached_by_most(strayed.filter_map(distance => distance))
  if limit == 0.0 { return 0.0 }

  tame = weeks.filter(week => strayed[week] is some(distance) and distance <= limit)
  errors = if tame.size == weeks.size {
    nearby.flat_map(minute => minute.errors)
  } else {
    nearby.flat_map(minute => Evidence.of(tame.map(week => minute.value(week))).errors)
  }

  root_mean_square(errors) else 0.0
}
