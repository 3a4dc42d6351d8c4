// Finds when a metric was astray. A hundred metrics cross any threshold now and then by chance, so
// a departure has to last, or be large.
import ./scale { Cell }
import ./series { Interval }

// These are where the second and third shades begin.
pub const astray_beyond = scale.band_height
pub const spike_beyond = 2 * scale.band_height

const fewest_minutes = 5

// A burst carries on through a dip this long, and an episode through a lull between bursts.
const dip_minutes = 2
const lull_minutes = 15

// It runs from the minute `start` up to `end`. Its weight is the sum of its departures' sizes.
pub data Episode { start: Size, end: Size, weight: Size } where start < end

// The episodes in a row's cells, in order of time.
pub fn find(cells: [Cell], interval: Interval) -> List<Episode> {
  var found = List<Episode>()
  for burst in bursts(cells, max(dip_minutes, interval / 1m)) {
    sizes = burst.map(minute => size_of(cells[minute]))
    if not is_convincing(sizes, interval) { continue }

    var episode = Episode { start: burst[0], end: burst[burst.size - 1] + 1, weight: sizes.sum() }
    if found.last() is some(last) and calm_minutes(cells[last.end..episode.start]) <= lull_minutes {
      episode = Episode { ..episode, start: last.start, weight: last.weight + episode.weight }
      _ = found.pop()
    }

    found.push(episode)
  }

  found
}

// The minutes that are astray, split wherever more than `longest_dip` calm ones come between.
fn bursts(cells: [Cell], longest_dip: Int) -> List<List<Size>> {
  var found = List<List<Size>>(), latest = 0
  for minute, cell in cells {
    if not is_astray(cell) { continue }
    if found.is_empty() or calm_minutes(cells[latest..minute]) > longest_dip { found.push([]) }
    found[found.size - 1].push(minute)
    latest = minute
  }

  found
}

// One reading of a slow metric can fill many minutes, so lasting also means outlasting that.
fn is_convincing(sizes: [Int], interval: Interval) -> Bool {
  lasted = sizes.size >= fewest_minutes and 1m * sizes.size > interval * 3 / 2
  lasted or sizes.any(size => size > spike_beyond)
}

// A minute with no data isn't calm, since it's no sign that the metric has recovered.
fn calm_minutes(cells: [Cell]) -> Int {
  cells.count(cell => cell is :measured(_) and not is_astray(cell))
}

pub fn is_astray(cell: Cell) -> Bool { cell is :measured(amount) and amount.abs() > astray_beyond }

fn size_of(cell: Cell) -> Int {
  :measured(amount) = cell else panic("a minute that's astray was measured")
  amount.abs()
}
