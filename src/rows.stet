// Judges one metric's shift against its baseline.
import zone { Zone }
import ./baseline { Baseline, Usual }
import ./episodes { Episode }
import ./history { History }
import ./incidents { Incident }
import ./lookback { Weeks }
import ./metrics { Metric }
import ./scale { Cell }
import ./series
import ./shift { Shift }
import ./times { Holidays }
import ./watch_list { WatchList }
import ./watches { LastingMinutes, Verdict, Watch }

// What every row is judged by.
pub data Setup {
  shift: Shift,
  incidents: List<Incident>,
  weeks: Weeks,
  local: Zone,
  holidays: Holidays = Set(),
  watch_list: WatchList = WatchList {},
}

pub type Status =
  | astray(Episode)   // its worst episode
  | incomplete(Size)  // its first minute that can't be judged
  | excused           // it would be astray but for the watch list
  | usual

// When a row's trouble began, in minutes since the start of the shift, which is negative if it was
// sooner. If the minute before wasn't seen, the trouble may have begun sooner still.
pub data Onset { minute: Int, was_seen: Bool }

// How a metric compared with its past. Each list has an item for every minute that was judged.
pub data Judgment {
  learned: Baseline,
  values: List<F64?>,
  usual: List<Usual?>,
  cells: List<Cell>,
  verdicts: List<Verdict>,
  paces: List<series.Interval>,
}

pub data Row {
  name: Text,
  watch: Watch = Watch {},
  judged: Judgment,  // over the shift
  episodes: List<Episode>,
  status: Status,
  onset: Onset?,
}

pub fn Row.of(metric: Metric, setup: Setup) -> Row {
  spec judged = result.judged
  claim result.name == metric.name
  claim judged.cells.size == setup.shift.minutes
  claim every minute, cell in judged.cells {
    cell == Cell.of(judged.values[minute], judged.usual[minute])
  }

  claim every minute, cell in judged.cells {
    match (judged.values[minute], judged.usual[minute]) {
      (none, _) => cell is :no_reading
      (some(_), none) => cell is :no_baseline
      (some(value), some(expected)) =>
        cell is :measured(amount) and scale.is_departure(amount, value, expected)
    }
  }

  // However its polling interval was judged, a metric that has long been silent has no value.
  claim every minute, value in judged.values {
    value is none or any reading in metric.readings {
      reading.at < setup.shift.time_of(minute) + 1m
        and setup.shift.time_of(minute) - reading.at <= 90m
    }
  }

  // A minute with a reading is never shown as having none.
  claim if metrics.is_in_order(metric.readings) {
    every minute, value in judged.values {
      every reading in metric.readings {
        if setup.shift.time_of(minute) <= reading.at < setup.shift.time_of(minute) + 1m {
          value is not none
        }
      }
    }
  }

  claim goes_by(judged, metric, setup.shift)

  claim judged.verdicts.size == judged.cells.size and judged.paces.size == judged.cells.size
  claim identical(result.watch, setup.watch_list.watch_for(metric.name))
  claim every minute, verdict in judged.verdicts {
    verdict == result.watch.verdict(judged.values[minute], judged.usual[minute])
  }

  claim sums_up(result.status, judged.cells, result.episodes)
  claim result.episodes == episodes.find(judged.verdicts, judged.paces, result.watch.minutes)
  claim every episode in result.episodes { episodes.is_borne_out(episode, judged.verdicts) }
  claim if result.watch is Watch { side: :both, margin: none, minutes: none, .. } {
    every cell in judged.cells {
      if cell is :measured(amount) and amount.abs() > 600 { result.status is :astray(_) }
    }
  }

  // Whatever the other settings are, and even with no baseline, a broken limit isn't missed.
  claim every value in judged.values {
    if value is some(read) and watches.is_past_limit(read, result.watch) {
      result.status is :astray(_)
    }
  }

  claim if result.status is :astray(worst) {
    spec before = judge(metric, past_of(metric, setup).lead_in(), setup, result.watch).verdicts
    before.size == 720
      and result.onset is some(began)
      and leads_up_to(began, worst, before, judged.verdicts, result.watch.minutes)
  }

  past = past_of(metric, setup)
  watch = setup.watch_list.watch_for(metric.name)
  during = judge(metric, past, setup, watch)
  found = episodes.find(during.verdicts, during.paces, watch.minutes)
  unwatched = episodes.find(during.cells.map(cell => Verdict.of(cell)), during.paces)
  status = Status.of(during.cells, found, unwatched)
  onset: Onset? = match status {
    :astray(worst) =>
      follow_back(worst, judge(metric, past.lead_in(), setup, watch), during, watch.minutes)
    :incomplete(first_gap) => Onset { minute: first_gap, was_seen: first_gap > 0 }
    :excused | :usual => none
  }

  Row { name: metric.name, watch, judged: during, episodes: found, status, onset }
}

fn past_of(metric: Metric, setup: Setup) -> History {
  History.of(metric.readings, setup.shift, setup.incidents)
}

// Each value is judged by what was learned for the minute of the latest reading.
spec fn goes_by(judged: Judgment, metric: Metric, period: Shift) -> Bool {
  Judgment { learned, values, usual, .. } = judged
  usual.size == values.size and every minute, value in values {
    if value is some(read) {
      any offset: Int {
        series.was_last_read(metric.readings, period.time_of(minute), offset)
          and identical(
            usual[minute],
            learned.at(minute + offset).map(range => range.nearest(read)),
          )
      }
    }
  }
}

// Compares a metric with its past, over the period that the past leads up to.
fn judge(metric: Metric, past: History, setup: Setup, watch: Watch) -> Judgment {
  claim goes_by(result, metric, past.shift)

  period = past.shift
  learned = baseline.learn(past, setup.weeks, setup.local, setup.holidays)

  // History sets the interval, so that a feed that slows down during the shift shows gaps. Without
  // any, there's no baseline either, and the interval only decides which kind of gap is shown.
  interval =
    series.usual_interval(past.readings) else series.usual_interval(metric.readings) else 0s
  polls = List.filled_by(period.minutes, minute => {
    series.polls_around(metric.readings, interval, period.time_of(minute))?.latest
  })

  values = polls.map(poll => poll?.value)
  usual: List<Usual?> = List.filled_by(period.minutes, minute => {
    poll = try polls[minute]
    (try learned.at(minute + poll.offset)).nearest(poll.value)
  })

  cells = List.filled_by(period.minutes, minute => Cell.of(values[minute], usual[minute]))
  verdicts = List.filled_by(period.minutes, minute => watch.verdict(values[minute], usual[minute]))
  paces = List.filled_by(period.minutes, minute => {
    series.pace_in(metric.readings, interval, period.time_of(minute))
  })

  Judgment { learned, values, usual, cells, verdicts, paces }
}

// Over the hours before the shift and the shift together, an episode begins at the onset and takes
// in the start of the `worst`.
spec fn leads_up_to(
  onset: Onset,
  worst: Episode,
  before: [Verdict],
  during: [Verdict],
  lasting: LastingMinutes?,
) -> Bool {
  (verdicts, at) = (before + during, before.size + onset.minute)
  onset.was_seen == (verdicts.get(at - 1) is some(:calm)) and any paces: List<series.Interval> {
    paces.size == verdicts.size and any whole in episodes.find(verdicts, paces, lasting) {
      whole.start == at
        and at <= before.size + worst.start < whole.end
        and episodes.is_borne_out(whole, verdicts)
    }
  }
}

// Where one of the shift's episodes begins if the minutes before the shift count too.
fn follow_back(
  worst: Episode,
  before: Judgment,
  during: Judgment,
  lasting: LastingMinutes?,
) -> Onset {
  claim leads_up_to(result, worst, before.verdicts, during.verdicts, lasting)

  (verdicts, lead) = (before.verdicts + during.verdicts, before.verdicts.size)
  found = episodes.find(verdicts, before.paces + during.paces, lasting)
  whole = found.first_where(episode => episode.start <= lead + worst.start < episode.end)
    else panic("earlier minutes can only lengthen an episode")
  Onset { minute: whole.start - lead, was_seen: verdicts.get(whole.start - 1) is some(:calm) }
}

// Adding, removing or changing readings in the shift, after it or in an incident changes nothing
// about what's usual, in the shift or in the hours before it.
pub proof fn baseline_ignores_excluded_readings(a: Metric, b: Metric, setup: Setup, watch: Watch) {
  require identical(
    a.readings.filter(reading => not history.is_excluded(reading.at, setup.shift, setup.incidents)),
    b.readings.filter(reading => not history.is_excluded(reading.at, setup.shift, setup.incidents)),
  )

  claim if Row.of(a, setup) returns first {
    if Row.of(b, setup) returns second { identical(first.judged.learned, second.judged.learned) }
  }

  claim if judge(a, past_of(a, setup).lead_in(), setup, watch) returns first {
    if judge(b, past_of(b, setup).lead_in(), setup, watch) returns second {
      identical(first.learned, second.learned)
    }
  }
}

// In a minute with no reading, a row has a gap, or else just the cell of the minute before.
pub proof fn a_reading_has_one_departure(metric: Metric, setup: Setup, minute: Size) {
  require metrics.is_in_order(metric.readings), minute + 1 < setup.shift.minutes
  require setup.shift.end() - setup.shift.start == 1m * setup.shift.minutes
  require every reading in metric.readings {
    not (setup.shift.time_of(minute + 1) <= reading.at < setup.shift.time_of(minute + 2))
  }

  claim if Row.of(metric, setup) returns row {
    if row.judged.values[minute] is not none and row.judged.values[minute + 1] is not none {
      row.judged.cells[minute + 1] == row.judged.cells[minute]
    }
  }

  interval = series.usual_interval(past_of(metric, setup).readings)
    else series.usual_interval(metric.readings)
    else 0s
  series.same_poll_stands(metric.readings, interval, setup.shift.time_of(minute))
}

// So what's claimed of `levels_in` holds in the shift and in the hours before it.
pub proof fn levels_go_by_holidays(metric: Metric, setup: Setup, watch: Watch) {
  spec past = past_of(metric, setup)
  claim if Row.of(metric, setup) returns row { has_levels_of(row.judged.learned, past, setup) }
  claim if judge(metric, past.lead_in(), setup, watch) returns before {
    has_levels_of(before.learned, past.lead_in(), setup)
  }
}

spec fn has_levels_of(learned: Baseline, past: History, setup: Setup) -> Bool {
  learned.ranges.start <= 0 and every minute in learned.ranges.start..past.shift.minutes {
    identical(
      baseline.levels_of(learned.at(minute)),
      baseline.levels_in(minute, past, setup.weeks, setup.local, setup.holidays),
    )
  }
}

spec fn without_watch_list(setup: Setup) -> Setup { Setup { ..setup, watch_list: WatchList {} } }

// A chart's shades and gaps are drawn from its cells alone.
pub proof fn watch_list_changes_no_chart(metric: Metric, setup: Setup) {
  claim if Row.of(metric, setup) returns watched {
    if Row.of(metric, without_watch_list(setup)) returns plain {
      identical(watched.judged.usual, plain.judged.usual)
        and watched.judged.cells == plain.judged.cells
    }
  }
}

pub proof fn watch_list_hides_nothing(metric: Metric, setup: Setup) {
  claim if Row.of(metric, setup) returns watched {
    if Row.of(metric, without_watch_list(setup)) returns plain {
      if plain.status is :astray(_) {
        watched.status is not :usual
      } else {
        watched.status is not :excused
      }
    }
  }
}

// It's the heaviest of the episodes, or the earliest of those that tie.
pub spec fn is_worst(chosen: Episode, found: [Episode]) -> Bool {
  found.has(chosen) and every other in found {
    other.weight < chosen.weight or (other.weight == chosen.weight and other.start >= chosen.start)
  }
}

pub spec fn sums_up(status: Status, cells: [Cell], found: [Episode]) -> Bool {
  match status {
    :astray(chosen) => is_worst(chosen, found)
    :incomplete(first_gap) =>
      found.size == 0 and cells.find_where(cell => cell is not :measured(_)) == first_gap
    :excused | :usual => found.size == 0 and every cell in cells { cell is :measured(_) }
  }
}

// `unwatched` has the episodes that there would be with no watch list.
pub fn Status.of(cells: [Cell], found: [Episode], unwatched: [Episode]) -> Status {
  claim sums_up(result, cells, found)

  if found.max_by(episode => (episode.weight, -episode.start)) is some(worst) {
    return :astray(worst)
  }

  first_gap = cells.find_where(cell => cell is not :measured(_))
    else return if unwatched.is_empty() { :usual } else { :excused }
  :incomplete(first_gap)
}
