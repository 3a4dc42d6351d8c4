import ./helpers { file_of, line_refused }

fn load(text: Str) -> WatchList { parse(file_of(text)) }

test "the columns may be in any order and either case, and a note is ignored" {
  list = load("Metric,HIGH,note, minutes ,side,low,margin\r\n a ,9e1,\"x, y\",120, Above ,-5,0\r\n")
  expect list.watch_for("a")
    == Watch { side: :above, margin: 0.0, minutes: 120, low: -5.0, high: 90.0 }
  expect list.watch_for(each("A", "ab")) == Watch {}
}

test "none unsets a setting, and an empty cell leaves it" {
  list = load("metric,side,margin,minutes,low,high\n*,below,1,2,3,4\na,,,,,\nb{",none".repeat(5)}")
  expect list.watch_for("a") == Watch { side: :below, margin: 1.0, minutes: 2, low: 3.0, high: 4.0 }
  expect list.watch_for("b") == Watch {}
}

table Name   | written: Str | is_match: Bool {
  everything | "*"          | true
  prefix     | "db.*"       | true
  exact      | "db.ms"      | true
  other      | "web.*"      | false
}

type Filling = empty | unset | number(u8)

fn Filling.written(self) -> Text {
  match self {
    :empty => ""
    :unset => "none"
    :number(number) => "{number}"
  }
}

fn last_filled(cells: [Filling]) -> F64? {
  if cells.last_where(cell => cell != :empty) is some(:number(number)) { F64(number) } else { none }
}

test "each setting is from the last matching line that fills it in, however exact its name" (
  lines: List<(Name, Filling, Filling)>,
) {
  body = lines.map(((name, margin, high)) => "{name.written},{margin.written()},{high.written()}\n")
  matching = lines.filter(line => line.0.is_match)
  expect load("metric,margin,high\n{body.join("")}").watch_for("db.ms") == Watch {
    margin: last_filled(matching.map(line => line.1)),
    high: last_filled(matching.map(line => line.2)),
  }
}

fn is_match(pattern: Str, name: Str) -> Bool { load("metric\n{pattern}").entries[0].matches(name) }

test "a star matches any run of characters, even none" {
  expect is_match(each("*", "**", "a*", "*c", "a*/*c", "*a.b/c*", "a.*b/c"), "a.b/c")
  expect not is_match(each("b*", "*b", "A*", "a.b*b/c", "a.b"), "a.b/c")
}

test "nothing else in a pattern is special" {
  odd = each("?", ".", "[a]", `\`, `\a`, `\?`, `{a}`)
  expect is_match("{odd}*", "{odd}x")
  expect not is_match("{odd}*", "ax")
}

test "a name matches however it's spaced, and however its accents are encoded" {
  expect is_match(each("\u{a0}cafe\u{301}", "*e\u{301}"), "caf\u{e9}")
}

test "any other or repeated column is refused" {
  header = each(
    "",
    "side,metric",
    "metric,hihg",
    "metric,",
    "metric,Metric",
    "metric,low,low",
    "metric,note, Note",
  )
  expect line_refused(() => load(header)) == 1
  expect line_refused(() => load("\nmetric,hihg")) == 2
}

test "an empty name is refused with its line" {
  expect line_refused(() => load("metric,low\na,1\n{each("", " ", "\u{a0}")},1")) == 3
}

test "a bad setting is refused with its line" {
  (column, cells) = each(
    ("side", "up 1"),
    ("margin", "-1 -1e-9 inf nan 5%"),
    ("minutes", "1 0 -5 121 2.5 5m 99999999999999999999"),
    ("low", "- nan -inf x"),
    ("high", "null inf 1e999"),
  )

  for cell in cells.words() {
    expect line_refused(() => load("metric,{column}\na,none\n\nb*,{cell}")) == 4
  }
}

test "only a metric that's left with its low above its high is refused" {
  list = load("metric,low,high\n*,10,5\nequal,,10\nfree,none,\nlater,20,\n*,,\n")
  list.check_limits(each("equal", "free"))
  expect line_refused(() => list.check_limits("other")) == 2
  expect line_refused(() => list.check_limits("later")) == 5
}
