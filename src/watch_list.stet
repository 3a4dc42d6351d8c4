// The files in which the operations center says what matters for each metric.
import glob
import ./metrics
import ./sheet { Mistake, Place, Sheet, Source }
import ./watches { Margin, LastingMinutes, WatchedSide, Watch }

// The columns after the first.
table Column | expected: Str {
  side       | "above, below, both or none"
  margin     | "a number that's 0 or more, or none"
  minutes    | "a whole number from 2 to 120, or none"
  low        | "a number or none"
  high       | "a number or none"
  note       | "anything"
}

// What one cell says.
type Setting =
  | side(WatchedSide)
  | margin(Margin?)
  | minutes(LastingMinutes?)
  | low(F64?)
  | high(F64?)
  | nothing

// One line of a file.
pub type Entry { pub readonly place: Place, pub readonly name: Text, settings: List<Setting> }

pub data WatchList { entries: List<Entry> = [] }

pub fn parse(source: Source) -> WatchList {
  var file = Sheet.open(source), entries = List<Entry>()
  columns = read_columns(file)
  while file.next() {
    name = metrics.name_of(file.cell(0))
    if name.is_empty() { fail file.mistake("the metric has no name") }

    var settings = List<Setting>()
    for i, column in columns {
      cell = file.cell(i + 1)
      setting = parse_setting(column, cell.lower_ascii())
        else fail file.mistake("{column.name} is \"{cell}\", but has to be {column.expected}")
      settings.push(setting)
    }

    entries.push(Entry { place: file.place(), name, settings })
  }

  WatchList { entries }
}

fn read_columns(file: Sheet) -> List<Column> {
  if not file.begins_with(["metric"]) {
    fail file.mistake("the first column has to be named metric")
  }

  var columns = List<Column>()
  for name in file.header[1..] {
    column = Column.from_name(name.lower_ascii())
      else fail file.mistake("the column \"{name}\" isn't side, margin, minutes, low, high or note")
    if columns.has(column) { fail file.mistake("the column {column.name} is repeated") }
    columns.push(column)
  }

  columns
}

fn parse_setting(column: Column, cell: Str) -> Setting? {
  match (column, cell) {
    (:note, _) | (_, "") => :nothing
    (:side, "none") => :side(:both)
    (:side, _) => :side(try WatchedSide.from_name(cell))
    (:margin, "none") => :margin(none)
    (:margin, _) => :margin(try Margin.of(try parse_number(cell)))
    (:minutes, "none") => :minutes(none)
    (:minutes, _) => :minutes(try LastingMinutes.of(try cell.to_int()))
    (:low, "none") => :low(none)
    (:low, _) => :low(try parse_number(cell))
    (:high, "none") => :high(none)
    (:high, _) => :high(try parse_number(cell))
  }
}

fn parse_number(cell: Str) -> F64? {
  number = try cell.to_float()
  if number.is_finite() { number } else { none }
}

pub fn WatchList.is_empty(self) -> Bool { @entries.is_empty() }

pub fn Entry.is_pattern(self) -> Bool { @name.has('*') }

pub fn Entry.matches(self, metric: Str) -> Bool {
  if not @is_pattern() { return @name == metric }

  // Only a star is special here.
  glob.matches_wildcard(@name.replace(`\`, `\\`).replace("?", `\?`), metric)
}

// Each setting comes from the last matching line that fills it in.
pub fn WatchList.watch_for(self, metric: Str) -> Watch {
  claim if @is_empty() { identical(result, Watch {}) }

  var watch = Watch {}
  for entry in @entries {
    if not entry.matches(metric) { continue }
    for setting in entry.settings {
      match setting {
        :side(side) => watch.side = side
        :margin(margin) => watch.margin = margin
        :minutes(minutes) => watch.minutes = minutes
        :low(low) => watch.low = low
        :high(high) => watch.high = high
        :nothing => {}
      }
    }
  }

  watch
}

// Fails if the metric is left with its low above its high, at the last line that set either.
pub fn WatchList.check_limits(self, metric: Str) {
  watch = @watch_for(metric)
  if (watch.low, watch.high) is (some(low), some(high)) and low > high {
    latest = @entries.last_where(entry => entry.matches(metric) and entry.sets_limit())
      else panic("some line set those limits")
    message = "{metric} is left with low {low} above high {high}"
    fail Mistake { place: latest.place, message }
  }
}

fn Entry.sets_limit(self) -> Bool { @settings.any(setting => setting is :low(_) | :high(_)) }
