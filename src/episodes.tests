import ./helpers { cells_of, unwatched }
import ./scale { Cell }

fn at_one_pace(cells: [Cell], pace: Interval, lasting: LastingMinutes? = none) -> List<Episode> {
  find(unwatched(cells), List.filled(cells.size, pace), lasting)
}

fn spans(sketch: Str, interval: Interval = 1m, lasting: LastingMinutes? = none) -> Text {
  at_one_pace(cells_of(sketch), interval, lasting)
    .map(episode => "{episode.start}-{episode.end}")
    .join(" ")
}

test "a departure has to pass 3 spreads for five minutes, either way" {
  expect spans(each("", "3333333", "044440", "......", "??????")) == ""
  expect spans(each("0444440", "0vvvvv0")) == "1-6"
}

test "a spike beyond 6 spreads counts at once" {
  expect spans("060") == ""
  expect spans("070") == "1-2"
}

test "a slow metric needs more than one reading" {
  expect spans("0444440", 5m) == ""
  expect spans("044444444440", 5m) == "1-11"
}

test "the watch list's minutes replace the five, and then a spike has to last too" {
  expect spans("0440", lasting: 2) == "1-3"
  expect spans("090", lasting: 2) == ""
  expect spans("099990", lasting: 5) == ""
  expect spans("0999990", 5m, lasting: 2) == ""
  expect [119, 120].map(length => spans("9".repeat(length), lasting: 120)) == ["", "0-120"]
}

test "flapping counts" {
  expect spans("4004040v04") == "0-10"
  expect spans("444440000044444", 5m) == "0-15"
}

test "a dip is judged by the pace at that time" {
  verdicts = unwatched(cells_of("4000044444"))
  expect find(verdicts, List.filled_by(10, minute => if minute < 5 { 5m } else { 1m }))[0].start
    == 0
  expect find(verdicts, List.filled_by(10, minute => if minute < 9 { 1m } else { 5m }))[0].start
    == 5
}

test "a blip before an episode doesn't make it start sooner" { expect spans("400044444") == "4-9" }

test "an episode carries on through a short lull, or any gap in the data" {
  expect spans("9{"0".repeat(15)}9") == "0-17"
  expect spans("9{"0".repeat(16)}9") == "0-1 17-18"
  expect spans("9{".".repeat(60)}9") == "0-62"
  expect at_one_pace(cells_of("900008"), 1m) == [Episode { start: 0, end: 6, weight: 1700 }]
}

// The rules in NOTES.md, a minute at a time.
fn plain_episodes(cells: [Cell], minutes_per_reading: Int, lasting: Int?) -> List<Episode> {
  sizes = cells.map(cell => if cell is :measured(amount) { some(amount.abs()) } else { none })
  var runs = List<Episode>()
  for minute, size in sizes {
    if size is some(weight) and weight > 300 {
      runs.push(Episode { start: minute, end: minute + 1, weight })
    }
  }

  convincing = joined(runs, sizes, max(2, minutes_per_reading)).filter(run => {
    astray = sizes[run.start..run.end].filter_map(size => size).filter(size => size > 300)
    (lasting is none and astray.any(size => size > 600))
      or (astray.size >= (lasting else 5) and 2 * astray.size > 3 * minutes_per_reading)
  })

  joined(convincing, sizes, 15)
}

fn joined(parts: [Episode], sizes: [Int?], most_calm: Int) -> List<Episode> {
  [first, second, ..] = parts else return parts
  calm = sizes[first.end..second.start].count(size => size is some(known) and known <= 300)
  if calm > most_calm { return [first] + joined(parts[1..], sizes, most_calm) }
  both = Episode { start: first.start, end: second.end, weight: first.weight + second.weight }
  joined([both] + parts[2..], sizes, most_calm)
}

// Some minutes of one kind, on either side of each threshold.
table Kind    | cell: Cell {
  calm        | :measured(0)
  nearly      | :measured(-300)
  astray      | :measured(301)
  near_spike  | :measured(-600)
  spike       | :measured(601)
  no_reading  | :no_reading
  no_baseline | :no_baseline
}

type Length = Int where 1 <= it <= 17
type Stretches = List<(Kind, Length)> where it.size <= 12

test "the episodes and their weights match a plain model" (
  stretches: Stretches,
  pace: Length,
  least: Length,
) {
  cells = stretches.flat_map(((kind, length)) => List.filled(length, kind.cell))
  expect at_one_pace(cells, 1m * pace) == plain_episodes(cells, pace, none)
  expect at_one_pace(cells, 1m * pace, least + 1) == plain_episodes(cells, pace, least + 1)
}
