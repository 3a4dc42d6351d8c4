// What the tests of several modules share.
import time
import tzdata
import zone { Zone }
import ./baseline { Baseline, Usual }
import ./history { History }
import ./incidents { Incident }
import ./lookback { Weeks }
import ./metrics { Metric, Reading, Value }
import ./rows { Judgment, Onset, Row, Setup, Status }
import ./scale { Cell }
import ./series { Interval }
import ./sheet { Mistake, Source }
import ./shift { Shift }
import ./times { Holidays }
import ./watch_list
import ./watches { Verdict, Watch }

// Reads a time such as "2027-01-07T06:00".
pub fn utc(text: Str) -> Moment { time.parse("{text}:00Z") else panic("that's a time") }

pub fn date_of(text: Str) -> time.Date { time.Date.parse(text) else panic("that's a date") }

pub fn london() -> Zone { tzdata.load("Europe/London") else panic("that's a zone") }

// The start of the shift that most tests use, on a Thursday.
pub fn six_am() -> Moment { utc("2027-01-07T06:00") }

pub fn shift_of(length: Duration) -> Shift { Shift.between(six_am(), six_am() + length) }

// What a test leaves out is as it is when the command is given no options.
pub fn setup_for(
  period: Shift,
  weeks: Weeks = 8,
  local: Zone = Zone.new_utc(),
  listed: [Incident] = [],
  holidays: Holidays = Set(),
  watch: Str = "metric",
) -> Setup {
  list = watch_list.parse(file_of(watch))
  Setup { shift: period, incidents: listed, weeks, local, holidays, watch_list: list }
}

pub fn row_of(readings: [Reading], setup: Setup) -> Row {
  Row.of(Metric { name: "a", readings }, setup)
}

// What's usual in each minute of the shift, by the polls that stood in it.
pub fn usual_by_minute(readings: [Reading], setup: Setup) -> List<Usual?> {
  past = History.of(readings, setup.shift, setup.incidents)
  found = baseline.learn(past, setup.weeks, setup.local, setup.holidays)
  List.filled_by(setup.shift.minutes, minute => found.at(minute)?.before)
}

// Learns an hour's shift from `value(weeks back, minute)`.
pub fn learned(weeks_of_data: Int, value: fn(Int, Int) -> F64?, weeks: Weeks = 8) -> List<Usual?> {
  usual_by_minute(earlier_weeks(weeks_of_data, -60, 120, value), setup_for(shift_of(1h), weeks))
}

// A reading that was taken this long after the shift began.
pub fn reading(after: Duration, value: Value) -> Reading { Reading { at: six_am() + after, value } }

// A metric's readings at these times after six on Thursday, in the shift's own week and in `weeks`
// earlier ones, oldest first. `value` takes the weeks back and the time, and is none for no
// reading.
pub fn weekly_at(
  weeks: Int,
  offsets: [Duration],
  value: fn(Int, Duration) -> F64?,
) -> List<Reading> {
  var readings = List<Reading>()
  for back in reverse 0..=weeks {
    for after in offsets {
      if value(back, after) is some(read) { readings.push(reading(after - 168h * back, read)) }
    }
  }

  readings
}

// The same in minutes, for a metric that's read at each multiple of `pace` from `from` up to `to`.
// `phases` can make each week's polls that much later, by how many weeks back it is.
pub fn weekly(
  weeks: Int,
  from: Int,
  to: Int,
  value: fn(Int, Int) -> F64?,
  pace: Int = 1,
  phases: [Int] = [],
) -> List<Reading> {
  weekly_at(weeks, List.filled_by(to - from, i => 1m * (from + i)), (back, after) => {
    (minute, phase) = (after / 1m, if phases.is_empty() { 0 } else { phases[back] })
    if (minute - phase) % pace == 0 { value(back, minute) } else { none }
  })
}

// The same, without the shift's own week.
pub fn earlier_weeks(
  weeks: Int,
  from: Int,
  to: Int,
  value: fn(Int, Int) -> F64?,
  pace: Int = 1,
) -> List<Reading> {
  weekly(weeks, from, to, (back, minute) => if back > 0 { value(back, minute) } else { none }, pace)
}

pub fn file_of(text: Str) -> Source { Source { name: "in.csv", text } }

// The line of the mistake that `attempt` fails with, if it does.
pub fn line_refused<T>(attempt: fn() -> T fails Mistake) -> Int? {
  _ = attempt() catch mistake { return mistake.place.line }
  none
}

// A cell for each character. A digit is that many spreads above usual, v is 5 below, a dot has no
// reading, and a question mark has no baseline.
pub fn cells_of(sketch: Str) -> List<Cell> { sketch.bytes.map(mark => cell_of(mark)) }

fn cell_of(mark: u8) -> Cell {
  match mark {
    '.' => :no_reading
    '?' => :no_baseline
    'v' => :measured(-500)
    else => :measured(100 * Int(mark - '0'))
  }
}

// The verdicts on these cells if there's no watch list.
pub fn unwatched(cells: [Cell]) -> List<Verdict> { cells.map(cell => Verdict.of(cell)) }

// A judgment that has just these cells, with no values behind them.
pub fn showing(cells: [Cell], pace: Interval = 1m) -> Judgment {
  Judgment {
    learned: Baseline {},
    values: List.filled(cells.size, none),
    usual: List.filled(cells.size, none),
    cells,
    verdicts: unwatched(cells),
    paces: List.filled(cells.size, pace),
  }
}

pub fn judgment_of(values: [F64?], usual: [Usual?], watch: Watch = Watch {}) -> Judgment {
  cells = List.filled_by(values.size, i => Cell.of(values[i], usual[i]))
  verdicts = List.filled_by(values.size, i => watch.verdict(values[i], usual[i]))
  Judgment { ..showing(cells), values, usual, verdicts }
}

// A row whose trouble began when its status says.
pub fn row_with(name: Str, status: Status, judged: Judgment = showing([])) -> Row {
  var row = Row { name, judged, episodes: [], status, onset: none }
  minute = match status {
    :astray(worst) => {
      row.episodes.push(worst)
      worst.start
    }
    :incomplete(first_gap) => first_gap
    :excused | :usual => return row
  }

  row.onset = Onset { minute, was_seen: judged.verdicts.get(minute - 1) is some(:calm) }
  row
}

// The contents of each text element whose tag contains `marker`.
pub fn texts(svg: Str, marker: Str) -> List<Text> {
  svg.split('<').filter_map(piece => {
    (tag, contents) = piece.cut('>')
    if tag.starts_with("text ") and tag.contains(marker) {
      contents.map(text => copy text)
    } else {
      none
    }
  })
}

// How light a color such as "#dc4a38" is in a gray print, from 0 for black to 1 for white.
pub fn gray_of(color: Str) -> F64 {
  parts = [1, 3, 5].map(at => F64(color[at..at + 2].parse_digits(16) else panic("that's a color")))
  (0.299 * parts[0] + 0.587 * parts[1] + 0.114 * parts[2]) / 255.0
}
