import ./helpers { file_of, line_refused, reading }

fn load(files: [Str]) -> List<Metric> {
  var collection = Collection.new()
  for text in files { collection.add_file(file_of(text), Zone.new_utc()) }
  collection.into_metrics()
}

test "both layouts give the same metrics" {
  text = each(
    "Time, b ,a\r\n2027-01-07T06:01, 2.5 ,\r\n2027-01-07T06:00,-1e3,7\r\n",
    "time,metric,value\n2027-01-07T06:01,b,2.5\n2027-01-07T06:00,a,7\n2027-01-07T06:00,b,-1000\n",
  )

  expect load([text]) == [
    Metric { name: "a", readings: [reading(0m, 7.0)] },
    Metric { name: "b", readings: [reading(0m, -1000.0), reading(1m, 2.5)] },
  ]
}

test "a metric with no readings is still a metric" {
  text =
    each("time,a\n", "time,a\n2027-01-07T06:00,NaN\n", "time,metric,value\n2027-01-07T06:00,a,")
  expect load([text]) == [Metric { name: "a", readings: [] }]
}

test "overlapping files are merged by name" {
  earlier = "time,a\n2027-01-07T05:59,1\n2027-01-07T06:00,2\n"
  later = "time,a\n2027-01-07T06:00,2\n2027-01-07T06:01,3\n"
  expect load([later, earlier])
    == [Metric { name: "a", readings: [reading(-1m, 1.0), reading(0m, 2.0), reading(1m, 3.0)] }]
}

test "a bad header is refused" {
  header = each("", "a,b", "time,a,a", "time,a, a", "time,,a", "time,host,metric,value")
  expect line_refused(() => load([header])) == 1
}

test "a bad row is refused with its line" {
  row = each("noon,1", "2027-01-07T06:01", "2027-01-07T06:01,inf", "2027-01-07T06:01,1e101")
  expect line_refused(() => load(["time,a\n2027-01-07T06:00,1\n{row}\n"])) == 3

  expect line_refused(() => load(["time,metric,value\n2027-01-07T06:00,,1"])) == 2
}

test "each way of writing a blank is no reading, and never a 0" {
  blank = each("", " ", "-", "NaN", "null", "NA", "N/A", "n/a")
  expect load(["time,a\n2027-01-07T06:00,{blank}\n"]) == [Metric { name: "a", readings: [] }]
}

// With so few of each, entries often share a name, a time or a value.
type Few = Int where 0 <= it <= 2
data Entry { name: Few, minute: Few, value: Few? }
data Export { is_wide: Bool, entries: List<Entry> }

const names: [Str; 3] = ["A", "a", "b"]

fn Export.csv(self) -> Text {
  columns = Set.of(@entries.map(entry => entry.name)).keys()
  header = if @is_wide { columns.map(name => ",{names[name]}").join("") } else { ",metric,value" }
  var csv = "time{header}\n"
  for entry in @entries {
    value = entry.value.map(known => "{known}") else ""
    wide = columns.map(name => if name == entry.name { value[..] } else { "" }).join(",")
    cells = if @is_wide { wide } else { " {names[entry.name]},{value}" }
    csv.add("2027-01-07T06:0{entry.minute},{cells}\n")
  }

  csv
}

test "any files give each name once, with each of its readings once" (files: List<Export>) {
  entries = files.flat_map(file => file.entries)
  var expected = List<Metric>()
  for name in 0..3 {
    if not entries.any(entry => entry.name == name) { continue }
    var readings = List<Reading>()
    for minute in 0..3 {
      for value in 0..3 {
        if entries.has(Entry { name, minute, value }) {
          readings.push(reading(1m * minute, F64(value)))
        }
      }
    }

    expected.push(Metric { name: names[name], readings })
  }

  texts = files.map(file => file.csv())
  expect load(texts.map(text => text[..])) == expected
}

test "one name is one metric, whatever space is around it and however its accents are encoded" {
  other = each("café\u{a0}", "\u{3000}café", "cafe\u{301}")
  later = each("time,{other}\n2027-01-07T06:01,2", "time,metric,value\n2027-01-07T06:01,{other},2")
  expect load(["time,café\n2027-01-07T06:00,1", later])
    == [Metric { name: "café", readings: [reading(0m, 1.0), reading(1m, 2.0)] }]
  expect line_refused(() => load(["time,café,{other}"])) == 1
}
