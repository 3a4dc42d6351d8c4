// Finds when a metric was astray. A hundred metrics cross any threshold now and then by chance, so
// a departure has to last, or be large.
import ./scale { Cell }
import ./series { Interval }

// These are where the second and third shades begin.
pub const astray_beyond = scale.band_height
pub const spike_beyond = 2 * scale.band_height

const fewest_minutes = 5

// A burst carries on through a dip this long, and an episode through a lull between bursts.
const dip_minutes = 2
const lull_minutes = 15

// It runs from the minute `start` up to `end`. Its weight is the sum of its departures' sizes.
pub data Episode { start: Size, end: Size, weight: Size } where start < end

// That minute's departure is known, and is more than this many spreads.
pub spec fn is_beyond(cells: [Cell], minute: Int, spreads: Int) -> Bool {
  0 <= minute < cells.size and cells[minute] is :measured(amount) and amount.abs() > 100 * spreads
}

// It begins in a minute in which the metric passed 3 spreads, and its last minute is beyond 3 too.
pub spec fn is_borne_out(episode: Episode, cells: [Cell]) -> Bool {
  is_beyond(cells, episode.start, 3)
    and not is_beyond(cells, episode.start - 1, 3)
    and is_beyond(cells, episode.end - 1, 3)
}

spec fn covers(found: [Episode], from: Int, to: Int) -> Bool {
  any episode in found { episode.start <= from and to <= episode.end }
}

// Every minute from `from` up to `to` is beyond 3 spreads.
spec fn is_run(cells: [Cell], from: Int, to: Int) -> Bool {
  from < to and every minute in from..to { is_beyond(cells, minute, 3) }
}

// The episodes in a row's cells, in order of time. `paces` has each minute's time between readings.
pub fn find(cells: [Cell], paces: [Interval]) -> List<Episode> {
  require paces.size == cells.size

  claim every episode in result { is_borne_out(episode, cells) }

  // No spike is missed, and nor is a departure that lasts.
  claim every minute in 0..cells.size {
    if is_beyond(cells, minute, 6) { covers(result, minute, minute + 1) }
  }

  claim every from in 0..cells.size {
    every to in from + 5..=cells.size {
      if is_run(cells, from, to) and 1m * (to - from) > paces[from] * 3 / 2 {
        covers(result, from, to)
      }
    }
  }

  var found = List<Episode>()
  all = bursts(cells, paces)
  for i, burst in all {
    invariant every done in all[..i] {
      every minute in done {
        if is_beyond(cells, minute, 6) { covers(found, minute, minute + 1) }
      }
    }

    invariant every done in all[..i] {
      every minute in done {
        if done.size >= 5 and 1m * done.size > paces[minute] * 3 / 2 {
          covers(found, done[0], done[done.size - 1] + 1)
        }
      }
    }

    sizes = burst.map(minute => size_of(cells[minute]))
    if not has_lasted(burst, paces) and sizes.all(size => size <= spike_beyond) { continue }

    var episode = Episode { start: burst[0], end: burst[burst.size - 1] + 1, weight: sizes.sum() }
    if found.last() is some(last) and calm_minutes(cells[last.end..episode.start]) <= lull_minutes {
      episode = Episode { ..episode, start: last.start, weight: last.weight + episode.weight }
      _ = found.pop()
    }

    found.push(episode)
  }

  found
}

spec fn is_burst(minutes: [Size], cells: [Cell]) -> Bool {
  minutes.size > 0 and not is_beyond(cells, minutes[0] - 1, 3) and every minute in minutes {
    is_beyond(cells, minute, 3) and minutes[0] <= minute <= minutes[minutes.size - 1]
  }
}

spec fn holds_run(burst: [Size], from: Int, to: Int) -> Bool {
  0 < to - from <= burst.size and burst.has(from) and to - 1 <= burst[burst.size - 1]
}

// The minutes that are astray, split wherever the calm ones between them are more than a dip.
fn bursts(cells: [Cell], paces: [Interval]) -> List<List<Size>> {
  require paces.size == cells.size

  claim every burst in result { is_burst(burst, cells) }
  claim every at in 0..cells.size {
    if is_beyond(cells, at, 3) {
      any burst in result { burst.has(at) }
    }
  }

  claim every from in 0..cells.size {
    every to in 0..=cells.size {
      if is_run(cells, from, to) {
        any burst in result { holds_run(burst, from, to) }
      }
    }
  }

  var found = List<List<Size>>(), latest = 0
  for minute, cell in cells {
    invariant every burst in found { is_burst(burst, cells) and burst[burst.size - 1] <= latest }

    // A run that has lasted until now is all in the latest burst.
    invariant every from in 0..minute {
      if is_run(cells, from, minute) {
        found.last() is some(burst) and holds_run(burst, from, minute)
      }
    }

    if not is_astray(cell) { continue }
    longest_dip = max(dip_minutes, paces[latest] / 1m)
    if found.is_empty() or calm_minutes(cells[latest..minute]) > longest_dip { found.push([]) }
    found[found.size - 1].push(minute)
    latest = minute
  }

  found
}

// One reading of a slow metric can fill many minutes, so lasting also means outlasting that.
fn has_lasted(burst: [Size], paces: [Interval]) -> Bool {
  burst.size >= fewest_minutes and burst.any(minute => 1m * burst.size > paces[minute] * 3 / 2)
}

// A minute with no data isn't calm, since it's no sign that the metric has recovered.
fn calm_minutes(cells: [Cell]) -> Int {
  cells.count(cell => cell is :measured(_) and not is_astray(cell))
}

pub fn is_astray(cell: Cell) -> Bool { cell is :measured(amount) and amount.abs() > astray_beyond }

fn size_of(cell: Cell) -> Int {
  :measured(amount) = cell else panic("a minute that's astray was measured")
  amount.abs()
}
