import ./helpers { reading }

fn load(files: [Str]) -> List<Metric> {
  var collection = Collection.new()
  for text in files { collection.add_file(text, Zone.new_utc()) }
  collection.into_metrics()
}

test "both layouts give the same metrics" {
  text = each(
    "Time, b ,a\r\n2027-01-07T06:01, 2.5 ,\r\n2027-01-07T06:00,-1e3,7\r\n",
    "time,metric,value\n2027-01-07T06:01,b,2.5\n2027-01-07T06:00,a,7\n2027-01-07T06:00,b,-1000\n",
  )

  expect load([text]) == [
    Metric { name: "a", readings: [reading(0m, 7.0)] },
    Metric { name: "b", readings: [reading(0m, -1000.0), reading(1m, 2.5)] },
  ]
}

test "a metric with no readings is still a metric" {
  text =
    each("time,a\n", "time,a\n2027-01-07T06:00,NaN\n", "time,metric,value\n2027-01-07T06:00,a,")
  expect load([text]) == [Metric { name: "a", readings: [] }]
}

test "overlapping files are merged by name" {
  earlier = "time,a\n2027-01-07T05:59,1\n2027-01-07T06:00,2\n"
  later = "time,a\n2027-01-07T06:00,2\n2027-01-07T06:01,3\n"
  expect load([later, earlier])
    == [Metric { name: "a", readings: [reading(-1m, 1.0), reading(0m, 2.0), reading(1m, 3.0)] }]
}

test "a bad header is refused" {
  header = each("", "a,b", "time,a,a", "time,a, a", "time,,a", "time,host,metric,value")
  expect load([header]) fails Mistake { line: 1, .. }
}

test "a bad row is refused with its line" {
  row = each("noon,1", "2027-01-07T06:01", "2027-01-07T06:01,inf", "2027-01-07T06:01,1e101")
  expect load(["time,a\n2027-01-07T06:00,1\n{row}\n"]) fails Mistake { line: 3, .. }
  expect load(["time,metric,value\n2027-01-07T06:00,,1"]) fails Mistake { line: 2, .. }
}
