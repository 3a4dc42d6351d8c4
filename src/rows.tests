import ./helpers { cells_of, earlier_weeks, reading, row_of, setup_for, shift_of, showing, six_am }
import ./metrics { Reading, Value }

// Three weeks of a metric that's read every minute and is 10, or `last_week` a week ago.
fn judged(during: [Reading], last_week: Value = 10.0, listed: [Incident] = []) -> Row {
  readings = earlier_weeks(3, -60, 60, (back, _) => if back == 1 { last_week } else { 10.0 })
  setup = setup_for(shift_of(4m), listed: listed)
  row_of(readings + during, setup)
}

fn steady(value: Value) -> List<Reading> {
  List.filled_by(4, minute => reading(1m * minute, value))
}

test "a metric at its usual level is usual" { expect judged(steady(10.0)).status == :usual }

test "a repeat of last week's incident stands out once that is listed" {
  incident = Incident { start: six_am() - 170h, end: six_am() - 166h }
  expect judged(steady(90.0), 90.0).status == :usual
  expect judged(steady(90.0), 90.0, [incident]).status is :astray(Episode { start: 0, end: 4, .. })
}

test "a silent metric isn't usual" {
  expect judged([]).judged.cells == cells_of("....")
  expect judged([]).status == :incomplete(0)
}

test "a feed that slows down shows gaps" {
  row = judged(List.filled_by(100, i => reading(2m * i, 10.0)))
  expect row.judged.cells == cells_of("0.0.")
  expect row.status == :incomplete(1)
}

test "a metric whose history is all incidents isn't usual" {
  row = judged(steady(10.0), listed: [Incident { start: six_am() - 1000h, end: none }])
  expect row.judged.cells == cells_of("????")
  expect row.status == :incomplete(0)
}

test "the worst episode counts, or the earlier of two that tie" {
  found =
    [(0, 5), (20, 9), (40, 9)].map(((start, weight)) => Episode { start, end: start + 1, weight })
  expect Status.of([], found, found) is :astray(Episode { start: 20, .. })
}

// The From of a shift's worst episode, in minutes, given sketches of it and of the time before it.
fn followed_back(before: Str, during: Str) -> Text {
  shift = showing(cells_of(during))
  :astray(worst) = Status.of(shift.cells, episodes.find(shift.verdicts, shift.paces), [])
    else panic("it went astray")
  onset = follow_back(worst, showing(cells_of(before)), shift, none)
  "{if onset.was_seen { "" } else { "by " }}{onset.minute}"
}

test "an episode is followed back through a dip, a lull or a gap, and no farther" {
  expect followed_back("0400", "44444") == "-3"
  expect followed_back("04000", "44444") == "0"
  expect followed_back("09{"0".repeat(10)}", "000009") == "-11"
  expect followed_back("09{"0".repeat(10)}", "0000009") == "6"
  expect followed_back("09{".?".repeat(50)}", "..9") == "-101"
}

test "a burst that the handover cuts in two still leads into an episode" {
  expect followed_back("0444", "44000009") == "-3"
}

test "only the worst episode is followed back" {
  expect followed_back("099", "7{"0".repeat(16)}9") == "17"
}

test "an onset isn't known after a gap, or as far back as it's followed" {
  expect ["99", ".9", "?9", "09", "0.", "00"].map(before => followed_back(before, "9"))
    == ["by -2", "by -1", "by -1", "-1", "by 0", "0"]
  expect ["09", ".9"].map(during => followed_back("00", during)) == ["1", "by 1"]
}

type Pace = Int where 1 <= it <= 10
type Sketch = List<(u8, Pace)> where it.size <= 10

fn cells_in(sketch: Sketch) -> List<Cell> {
  sketch.flat_map(((kind, length)) => List.filled(length, cells_of("0049.?")[kind % 6]))
}

test "any episode begins before the shift, or just where it did" (
  before: Sketch,
  during: Sketch,
  pace: Pace,
  lasting: LastingMinutes?,
) {
  (lead_in, shift) = (showing(cells_in(before), 1m * pace), showing(cells_in(during), 1m * pace))
  for i, episode in episodes.find(shift.verdicts, shift.paces, lasting) {
    began = follow_back(episode, lead_in, shift, lasting).minute
    expect began == episode.start or (i == 0 and began < 0)
  }
}
