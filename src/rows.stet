// Judges one metric's shift against its baseline.
import zone { Zone }
import ./baseline { Usual, Weeks }
import ./episodes { Episode }
import ./history { History }
import ./incidents { Incident }
import ./metrics { Metric }
import ./scale { Cell }
import ./series
import ./shift { Shift }

// What every row is judged by.
pub data Setup { shift: Shift, incidents: List<Incident>, weeks: Weeks, local: Zone }

pub type Status =
  | astray(Episode)   // its worst episode
  | incomplete(Size)  // its first minute that can't be judged
  | usual

// Its values, what's usual and its cells each have an item for every minute of the shift.
pub data Row {
  name: Text,
  values: List<F64?>,
  usual: List<Usual?>,
  cells: List<Cell>,
  episodes: List<Episode>,
  status: Status,
}

pub fn Row.of(metric: Metric, setup: Setup) -> Row {
  claim result.name == metric.name
  claim result.cells.size == setup.shift.minutes
  claim every minute, cell in result.cells {
    cell == Cell.of(result.values[minute], result.usual[minute])
  }

  claim every minute, cell in result.cells {
    match (result.values[minute], result.usual[minute]) {
      (none, _) => cell is :no_reading
      (some(_), none) => cell is :no_baseline
      (some(value), some(expected)) =>
        cell is :measured(amount) and scale.is_departure(amount, value, expected)
    }
  }

  // However its polling interval was judged, a metric that has long been silent has no value.
  claim every minute, value in result.values {
    value is none or any reading in metric.readings {
      reading.at < setup.shift.time_of(minute) + 1m
        and setup.shift.time_of(minute) - reading.at <= 90m
    }
  }

  // A minute with a reading is never shown as having none.
  claim if metrics.is_in_order(metric.readings) {
    every minute, value in result.values {
      every reading in metric.readings {
        if setup.shift.time_of(minute) <= reading.at < setup.shift.time_of(minute) + 1m {
          value is not none
        }
      }
    }
  }

  claim sums_up(result.status, result.cells, result.episodes)
  claim any paces: List<series.Interval> {
    paces.size == result.cells.size and result.episodes == episodes.find(result.cells, paces)
  }

  claim every episode in result.episodes { episodes.is_borne_out(episode, result.cells) }
  claim every minute in 0..result.cells.size {
    if episodes.is_beyond(result.cells, minute, 6) { result.status is :astray(_) }
  }

  shift = setup.shift
  past = History.of(metric.readings, shift, setup.incidents)
  usual = baseline.learn(past, setup.weeks, setup.local)

  // History sets the interval, so that a feed that slows down during the shift shows gaps. Without
  // any, there's no baseline either, and the interval only decides which kind of gap is shown.
  interval =
    series.usual_interval(past.readings) else series.usual_interval(metric.readings) else 0s
  values = List.filled_by(shift.minutes, minute => {
    series.value_in(metric.readings, interval, shift.time_of(minute))
  })

  cells = List.filled_by(shift.minutes, minute => Cell.of(values[minute], usual[minute]))
  paces = List.filled_by(shift.minutes, minute => {
    series.pace_in(metric.readings, interval, shift.time_of(minute))
  })

  found = episodes.find(cells, paces)
  status = Status.of(cells, found)
  Row { name: metric.name, values, usual, cells, episodes: found, status }
}

// Adding, removing or changing readings in the shift, after it or in an incident changes nothing
// about what's usual.
pub proof fn baseline_ignores_excluded_readings(a: Metric, b: Metric, setup: Setup) {
  require identical(
    a.readings.filter(reading => not history.is_excluded(reading.at, setup.shift, setup.incidents)),
    b.readings.filter(reading => not history.is_excluded(reading.at, setup.shift, setup.incidents)),
  )

  claim if Row.of(a, setup) returns first {
    if Row.of(b, setup) returns second { identical(first.usual, second.usual) }
  }
}

// It's the heaviest of the episodes, or the earliest of those that tie.
pub spec fn is_worst(chosen: Episode, found: [Episode]) -> Bool {
  found.has(chosen) and every other in found {
    other.weight < chosen.weight or (other.weight == chosen.weight and other.start >= chosen.start)
  }
}

pub spec fn sums_up(status: Status, cells: [Cell], found: [Episode]) -> Bool {
  match status {
    :astray(chosen) => is_worst(chosen, found)
    :incomplete(first_gap) =>
      found.size == 0 and cells.find_where(cell => cell is not :measured(_)) == first_gap
    :usual => found.size == 0 and every cell in cells { cell is :measured(_) }
  }
}

pub fn Status.of(cells: [Cell], found: [Episode]) -> Status {
  claim sums_up(result, cells, found)

  if found.max_by(episode => (episode.weight, -episode.start)) is some(worst) {
    return :astray(worst)
  }

  first_gap = cells.find_where(cell => cell is not :measured(_)) else return :usual
  :incomplete(first_gap)
}

// The minute at which the trouble began.
pub fn Status.onset(self) -> Size? {
  claim if self is :astray(episode) { result == episode.start }

  match self {
    :astray(episode) => episode.start
    :incomplete(first_gap) => first_gap
    :usual => none
  }
}
