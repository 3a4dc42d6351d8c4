// A slow, plain model of the levels and spreads. It shares no code with them.
import ./baseline { Usual }

// The earlier weeks' values in one minute, by how many weeks back they are.
pub type ByWeek = Map<Int, F64>

// The rules in NOTES.md. `weeks` has the earlier weeks' values for each minute, from `reach`
// minutes before the shift to as long after it. `taken` gives the minute in which the value at a
// position and in a week was read.
pub fn plain_usual(
  weeks: [ByWeek],
  pace: Int,
  reach: Int,
  minute: Int,
  taken: fn(Int, Int) -> Int,
) -> Usual? {
  own = reach + minute
  if weeks[own].size < 2 { return none }

  level = level_of(weeks[own])
  least = plain_blip(weeks[reach..weeks.size - reach].filter(values => values.size >= 2)) / 4.0
  nearby = List.filled_by(2 * reach + 1, i => minute + i).filter(at => weeks[at].size >= 2)
  away = nearby.flat_map(at => {
    weeks[at].keys().filter(back => weeks[at].get(back) != level).map(back => taken(at, back))
  })

  if weeks[own].size >= 4 and (away.max() else 0) - (away.min() else 0) < 10_080 {
    return Usual { level, spread: least }
  }

  var pooled = middle(plain_misses(weeks, nearby)) * 1.4826
  if pooled == 0.0 {
    pooled = max(least, plain_steady_spread(nearby.map(at => weeks[at])))
  }

  var spread = pooled
  if nearby.any(at => (level_of(weeks[at]) - level).abs() > 3.0 * pooled) {
    alike = nearby.sorted_by(at => ((level_of(weeks[at]) - level).abs(), (at - own).abs()))
    for (count, limit) in [(pace, 4.0), (3 * pace, 2.5), (9 * pace, 1.5)] {
      wider = middle(plain_misses(weeks, alike.first_items(count))) * 1.4826
      if wider > limit * pooled and wider > spread { spread = wider }
    }
  }

  Usual { level, spread }
}

fn middle(values: [F64]) -> F64 {
  rising = values.sorted_by(value => value)
  (rising[(rising.size - 1) / 2] + rising[rising.size / 2]) / 2.0
}

fn level_of(values: ByWeek) -> F64 { middle(values.values()) }

fn plain_misses(weeks: [ByWeek], minutes: [Int]) -> List<F64> {
  minutes.flat_map(minute => misses_among(weeks[minute].values()))
}

fn misses_among(values: [F64]) -> List<F64> {
  if values.size < 2 { return [] }
  distances = values.map(value => (value - middle(values)).abs())
  List.filled_by(values.size, i => {
    miss = (values[i] - middle(values[..i] + values[i + 1..])).abs()
    if values.size < 6 { return miss }
    rising = distances.sorted_by(distance => distance)
    allowed = min(min(miss, rising[rising.size - 1]), 1.15 * rising[rising.size - 2])
    min(miss, max(distances[i], allowed))
  })
}

pub fn most_reach(sizes: [F64]) -> F64 {
  sizes.filter(size => 2 * sizes.count(other => other >= size) > sizes.size).max() else 0.0
}

fn plain_blip(minutes: [ByWeek]) -> F64 {
  all = minutes.flat_map(values => values.values())
  rest = all.min_by(value => (-all.count(other => other == value), value)) else return 0.0
  var largest = Map<Int, F64>()
  for back in Set.of(minutes.flat_map(values => values.keys())) {
    var best = 0.0, height = 0.0, is_job = false
    for values in minutes {
      value = values.get(back) else continue
      if value == rest {
        if not is_job { best = max(best, height) }
        height = 0.0
        is_job = false
      } else {
        height = max(height, (value - rest).abs())
        is_job = is_job or 2 * values.count((_, other) => other != rest) > values.size
      }
    }

    largest[back] = if is_job { best } else { max(best, height) }
  }

  most_reach(largest.values())
}

fn plain_steady_spread(minutes: [ByWeek]) -> F64 {
  var distances = Map<Int, List<F64>>()
  for values in minutes {
    for back, value in values {
      distances.get_or_insert(back, []).push(value - level_of(values))
    }
  }

  typical = most_reach(distances.map((_, own) => quadratic_mean(own)))
  tame = distances.filter_map((back, own) => {
    if quadratic_mean(own) <= 2.0 * typical { some(back) } else { none }
  })

  quadratic_mean(
    minutes.flat_map(values => misses_among(tame.filter_map(back => values.get(back))))
  )
}

fn quadratic_mean(sizes: [F64]) -> F64 {
  if sizes.is_empty() { 0.0 } else { (sizes.sum(size => size * size) / F64(sizes.size)).sqrt() }
}
