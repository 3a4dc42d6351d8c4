// What the earlier weeks say of a minute: its level, and how far they differ.
import ./averages { median }
import ./lookback { Lookback, fewest_weeks }
import ./series { Polls }
import ./timeline { Timeline }

// What the earlier weeks say of one minute. With too few of them it has no level, values or errors.
pub data Evidence { level: F64?, by_week: List<F64?>, errors: List<F64> }

// The polls that a lookback finds for each minute in its reach, and what they say.
pub data Survey { lookback: Lookback, polls: Timeline<List<Polls?>>, evidence: Timeline<Evidence> }

pub fn Survey.of(earlier: Lookback) -> Survey {
  polls = earlier.polls()
  evidence = evidence_from(polls)
  Survey { lookback: earlier, polls, evidence }
}

fn evidence_from(polls: Timeline<List<Polls?>>) -> Timeline<Evidence> {
  var evidence = List<Evidence>()
  for by_week in polls.items {
    // A slow feed's values stand for many minutes, and needn't be weighed again in each.
    values = by_week.map(week => week?.latest.value)
    minute = if evidence.last() is some(last) and last.by_week == values {
      copy last
    } else {
      Evidence.of(values)
    }

    evidence.push(minute)
  }

  Timeline { start: polls.start, items: evidence }
}

pub fn Evidence.of(by_week: [F64?]) -> Evidence {
  values = by_week.filter_map(value => value)
  if values.size < fewest_weeks { return Evidence { level: none, by_week: [], errors: [] } }

  level = median(values)
  Evidence { level, by_week, errors: errors_among(values, level) }
}

// With this many weeks, two halves that differ have two ordinary levels, and it isn't chance.
const weeks_for_two_levels = 6

// The farthest week may have had an incident, so it stands for at most this many times the next.
const farthest_over_next = 1.15

// Leaving out a week of one such half swings the median to the other, so every week seems to miss
// by twice its distance from the level. So no error is pushed past the farthest week's distance.
fn errors_among(values: [F64], level: F64) -> List<F64> {
  require values.size >= fewest_weeks

  rising = values.sorted_by(value => value)
  var errors = forecast_errors(rising)
  if rising.size < weeks_for_two_levels { return errors }

  distances = rising.map(value => (value - level).abs())
  farthest = distances.sorted_by(distance => -distance)
  limit = min(farthest[0], farthest_over_next * farthest[1])
  for i, edit error in errors { error = min(error, max(distances[i], limit)) }
  errors
}

// How far each week is from the median of the others. The shift is judged by a level that it had
// no part in, and measuring the weeks against their own median would understate the spread.
fn forecast_errors(rising: [F64]) -> List<F64> {
  require rising.size >= fewest_weeks

  (low, high) = ((rising.size - 2) / 2, (rising.size - 1) / 2)
  List.filled_by(rising.size, left_out => {
    below = rising[if low < left_out { low } else { low + 1 }]
    above = rising[if high < left_out { high } else { high + 1 }]
    (rising[left_out] - (below + above) / 2.0).abs()
  })
}

pub fn Evidence.value(self, week: Int) -> F64? { try @by_week.get(week) }
