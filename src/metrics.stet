// The measurements, gathered by name from one or more CSV files.
import unicode
import zone { Zone }
import ./sheet { Sheet, Source }

// The range keeps a sum of squares from overflowing.
pub type Value = F64 where -1e100 <= it <= 1e100

pub data Reading { at: Moment, value: Value }

// Its readings are in order of time.
pub data Metric { name: Text, readings: List<Reading> }

pub spec fn is_in_order(readings: [Reading]) -> Bool {
  every i in 0..readings.size {
    every j in 0..i { readings[j].at <= readings[i].at }
  }
}

pub type Collection { by_name: Map<Text, List<Reading>> }

// How exporters write that they have no value.
const blanks: [Str; 6] = ["", "-", "nan", "null", "na", "n/a"]

pub fn Collection.new() -> Collection { Collection { by_name: Map() } }

pub fn Collection.is_empty(self) -> Bool { @by_name.is_empty() }

// Makes a metric known, even if it has no readings.
pub fn Collection.add_name(edit self, name: Str) { _ = @by_name.get_or_insert(name, []) }

// Adds a file whose columns are either `time,metric,value`, or `time` and one for each metric.
pub fn Collection.add_file(edit self, source: Source, local: Zone) {
  var file = Sheet.open(source)
  if not file.begins_with(["time"]) {
    fail file.mistake_at_top("the first column has to be named time")
  }

  if not file.header.any(name => name.equals_no_case_ascii("metric")) {
    @add_columns(edit file, local)
  } else if file.header.size == 3 and file.begins_with(["time", "metric", "value"]) {
    while file.next() {
      @add(file, name_of(file.cell(1)), file.time(0, local), file.cell(2))
    }
  } else {
    fail file.mistake_at_top("with a metric column, the header has to be time,metric,value")
  }
}

fn Collection.add_columns(edit self, edit file: Sheet, local: Zone) {
  names = file.header.map(written => name_of(written))
  if Set.of(names).size != names.size or names.has("") {
    fail file.mistake_at_top("each column needs a name of its own")
  }

  // A column is a metric even if the file has no rows.
  for name in names[1..] { @add_name(name) }

  while file.next() {
    at = file.time(0, local)
    for column in 1..names.size { @add(file, names[column], at, file.cell(column)) }
  }
}

fn Collection.add(edit self, file: Sheet, name: Str, at: Moment, cell: Str) {
  // Even a blank cell makes its metric known, and no other is forgotten or made up.
  claim if succeeds {
    every known: Text {
      @by_name.has(known) == (known == name or (old @by_name).has(known))
    }
  }

  if name.is_empty() { fail file.mistake("the metric has no name") }
  edit readings = @by_name.get_or_insert(name, [])
  if blanks.any(blank => cell.equals_no_case_ascii(blank)) { return }
  value = parse_value(cell)
    else fail file.mistake("{name} is \"{cell}\", which isn't a number from -1e100 to 1e100")
  readings.push(Reading { at, value })
}

// Exporters differ in the space that they leave around a name, and in how they encode its accents.
pub fn name_of(written: Str) -> Text { unicode.nfc(unicode.trim(written)) }

fn parse_value(cell: Str) -> Value? { Value.of(try cell.to_float()) }

// The metrics in order of name. A reading that overlapping files both had is kept once.
pub fn Collection.into_metrics(take self) -> List<Metric> {
  claim every name: Text {
    result.count(metric => metric.name == name) == Int((old @by_name).has(name))
  }

  claim every metric in result { is_in_order(metric.readings) }

  var all = List<Metric>()
  for name, edit readings in @by_name {
    readings.sort_by(reading => (reading.at, F64(reading.value)))
    readings.dedup()
    all.push(Metric { name, readings: replace(edit readings, []) })
  }

  all.sort_by(metric => metric.name[..])
  all
}
