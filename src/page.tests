import printf
import tzdata
import ./episodes { Episode }
import ./helpers {
  cells_of, date_of, reading, row_with, setup_for, shift_of, showing, texts, weekly,
}
import ./shift { Shift }
import ./times
import ./viewer { View }
import ./watches { WatchedSide }

fn drawn(all: [Metric], watch: Str = "metric") -> Text {
  setup = setup_for(shift_of(2m), watch: watch)
  draw(lay_out(all, setup), setup)
}

// A metric that was 0 in the two weeks before, and has these values in the shift's two minutes.
fn metric(name: Str, during: [u8?]) -> Metric {
  var readings = [-336h, -336h + 1m, -168h, -168h + 1m].map(after => reading(after, 0.0))
  for minute, value in during {
    if value is some(read) { readings.push(reading(1m * minute, F64(read))) }
  }

  Metric { name, readings }
}

test "a page has its summary, and then its sections in order" {
  svg = drawn([
    metric("a", [0, 0]),
    metric("b", [0, none]),
    metric("c", [0, 1]),
    metric("d", [1, 1]),
  ])
  expect texts(svg, "'summary'") == [
    "Thu 7 Jan 2027, 06:00 UTC to Thu 7 Jan, 06:02 UTC",
    "4 metrics: 2 went astray, 1 can’t be fully judged, 1 ran as usual",
  ]

  expect texts(svg, "'heading'")
    == ["2 went astray together", "1 can’t be fully judged", "1 ran as usual"]
  expect texts(svg, "'name'") == ["d", "c", "b", "a"]
}

test "the summary never counts a metric with a gap as usual" (shifts: List<[u8?; 2]>) {
  astray = shifts.count(during => during.any(value => value is some(1..=255)))
  usual = shifts.count(during => during.all(value => value == 0))
  gapped = shifts.size - astray - usual
  svg = drawn(List.filled_by(shifts.size, i => metric("m{i}", shifts[i])))
  expect texts(svg, "'summary'")[1].cut_text(": ").1
    == "{astray} went astray, {gapped} can’t be fully judged, {usual} ran as usual"
}

test "the summary of many metrics has room to count the excused" {
  all = List.filled_by(120, i => metric("{i % 4}.{i}", [
    u8(i % 2),
    if i % 4 == 0 { none } else { 0 },
  ]))
  svg = drawn(all, watch: "metric,margin\n1.*,1")
  expect texts(svg, "'summary'")[1]
    == "120 metrics: 30 went astray, 30 can’t be fully judged, 30 excused by the watch list, 30 ran as usual"
  expect View.of(svg).flaws() == []
}

test "every metric is drawn exactly once" (shifts: List<[u8?; 2]>) {
  all = List.filled_by(shifts.size, i => metric("m{i}", shifts[i]))
  expect texts(drawn(all), "'name'").sorted() == all.map(each_one => each_one.name).sorted()
}

test "every metric has a name and a chart that nothing covers" (shifts: List<[u8?; 2]>) {
  all = List.filled_by(shifts.size, i => metric("m{i}", shifts[i]))
  view = View.of(drawn(all))
  expect view.flaws() == []
  expect view.charts.size == all.size
  for listed in all { expect view.chart(listed.name).height() >= 10.0 }
}

test "a name is shown whole, however long or odd it is" {
  name = each("x".repeat(200), "決済".repeat(40), "</text><g a='&amp;'>", "a  b")
  view = View.of(drawn([metric("a", [0, 0]), metric(name, [1, none])]))
  expect view.flaws() == []
  expect view.contents() == ["1 went astray alone", name, "1 ran as usual", "a"]
}

test "a character that XML forbids doesn't spoil the page" {
  expect texts(drawn([metric("a{Char(u8(1))}", [0, 0])]), "'name'") == ["a‹U+0001›"]
}

test "a name that's spelled out has room beside its chart" {
  expect View.of(drawn([metric("a{"\t".repeat(70)}b", [0, 0])])).flaws() == []
}

test "two names that differ only in a control character are told apart" {
  shown = texts(drawn([metric("a\u{1}", [0, 0]), metric("a\u{2}", [0, 0])]), "'name'")
  expect shown[0] != shown[1]
}

// A renderer shows each of these as nothing, as a plain space, or as a box.
const unseen: Str = "\u{0}\u{1}\t\n\r\u{7f}\u{a0}\u{ad}\u{200b}\u{202e}\u{3164}\u{feff}\u{ffff}"

test "wherever a name has a character that can't be seen, the page shows which" (drawn_char: Char) {
  (before, after) = each(("", "ab"), ("a", "b"), ("ab", ""))
  odd = "{unseen}{drawn_char}".char_list().map(extra => "{before}{extra}{after}")

  // Nor can a name pass for another by being spelled as that one is shown.
  names = Set.of(odd + names_shown(odd) + ["ab"]).keys()
  shown = names_shown(names)
  expect Set.of(shown).size == names.size
  for hidden in unseen.chars { expect not shown.join("").contains("{hidden}") }
}

fn names_shown(names: [Text]) -> List<Text> {
  View.of(drawn(names.map(name => metric(name, [0, 0])))).contents()[1..]
}

test "the key runs from the deepest blue to the deepest red" {
  drawing = key(is_watched: false, notes_y: key_height).text()
  expect texts(drawing, "y='31'").join("|")
    == "0–3|3–6|6–9|over 9|0–3|3–6|6–9|over 9|no reading|no baseline"
  expect drawing.contains("<rect x='0' width='56' height='16' fill='#0d3a75'/>")
  expect drawing.contains("<rect x='392' width='56' height='16' fill='#8c0f25'/>")
}

test "the page defines the patterns that gaps are filled with" {
  id = each(chart.no_reading_fill, chart.no_baseline_fill).trim_prefix("url(#").trim_suffix(")")
  expect drawn([]).contains("<pattern id=\"{id}\"")
}

// The page for a row that lacks one minute, and is astray from then to the end of the shift.
fn view_of_fault(minutes: Int, gap: Size) -> View {
  cells = cells_of("{"0".repeat(gap)}.{"9".repeat(minutes - gap - 1)}")
  episode = Episode { start: gap + 1, end: minutes, weight: 900 }
  row = row_with("a", :astray(episode), showing(cells))
  setup = setup_for(shift_of(1m * minutes))
  View.of(draw([Section { heading: :alone, rows: [row] }], setup))
}

// The time this many minutes after six on Thursday, with the day if the shift is longer than one.
fn clock_after(minute: Int, minutes: Int) -> Text {
  hour = 6 + minute / 60
  day = ["Thu ", "Fri ", "Sat ", "Sun ", "Mon ", "Tue ", "Wed "][hour / 24 % 7]
  "{if minutes > 1440 { day } else { "" }}{(hour % 24).zero_pad(2)}:{(minute % 60).zero_pad(2)}"
}

test "in a shift of any length, each time is within a pixel of where the chart has it" {
  minutes = each(2, 12, 13, 61, 480, 721, 1440, 1441, 4320, 4321, 10_080)
  gap = (minutes - 2) * each(0, 1, 3) / 3
  view = view_of_fault(minutes, gap)
  expect view.flaws() == []

  minutes_per_pixel = F64(minutes) / view.chart("a").width()
  pointed = F64(minutes) * (view.pointer("a") else panic("it went astray"))
  expect (pointed - F64(gap + 1)).abs() < minutes_per_pixel
  expect view.caption("a", "From") == "by {clock_after(gap + 1, minutes)}"
  expect view.cells("a", minutes)[gap] == :no_reading

  axis = view.axis("a")
  expect axis.size >= 2
  for (share, time) in axis {
    expect any minute in 0..=minutes {
      (share * F64(minutes) - F64(minute)).abs() < minutes_per_pixel
        and clock_after(minute, minutes) == time
    }
  }
}

// The page for a metric that has always been at `level`, and is at `value` in the shift.
fn view_of_change(value: F64, level: F64) -> View {
  readings = [reading(-336h, level), reading(-168h, level), reading(0m, value)]
  View.of(drawn([Metric { name: "a", readings }, metric("b", [0, 1])]))
}

// What a caption such as 1.204M stands for.
fn number_in(caption: Str) -> F64 {
  spelled = caption.replace("k", "e3").replace("M", "e6").replace("G", "e9").replace("T", "e12")
  spelled.to_float() else panic("that's a number")
}

fn rounded(value: F64, figures: Int) -> F64 {
  number_in(printf.format_double(value, 'e', figures - 1))
}

type Digits = Int where 0 <= it <= 99_999_999
type Place = Int where 0 <= it <= 7
type Exponent = Int where -14 <= it <= 8

test "Read and Usual have the fewest figures that tell them apart, and room for those" (
  digits: Digits,
  change: i8,
  place: Place,
  exponent: Exponent,
) {
  // A last digit of 1 keeps these from lying halfway, where either rounding would be right.
  (sign, power) = each((1, exponent), (-1, exponent), (-1, -300), (-1, 88))
  value = F64.from_decimal(sign * (10 * (digits + change * 10.pow(place)) + 1), power)
  level = F64.from_decimal(sign * (10 * digits + 1), power)
  figures =
    [3, 4, 5, 6, 7].first_where(count => rounded(value, count) != rounded(level, count)) else 3

  view = view_of_change(value, level)
  expect view.flaws() == []
  expect number_in(view.caption("a", "Read")) == rounded(value, figures)
  expect number_in(view.caption("a", "Usual")) == rounded(level, figures)
}

type Amount = Int where -25 <= it <= 25
type Leeway = Int where 0 <= it <= 25
type Lasting = Int where 2 <= it <= 6
type Position = Int where 0 <= it < 8

// A metric whose level is 0 and whose spread is 2.9652, with its settings.
data Watched {
  values: [Amount; 8],
  unread: Position?,
  unlearned: Position?,
  side: WatchedSide,
  margin: Leeway?,
  minutes: Lasting?,
  low: Leeway?,  // how far below 0
  high: Leeway?,
}

fn written(setting: Int?) -> Text {
  if setting is some(number) { "{number}" } else { "" }
}

fn Watched.line(self) -> Text {
  low = @low.map(depth => -depth)
  "a,{@side},{written(@margin)},{written(@minutes)},{written(low)},{written(@high)}"
}

fn Watched.view(self, line: Str) -> View {
  readings = weekly(2, 0, @values.size, (back, minute) => {
    if (back == 0 and minute == @unread) or (back == 1 and minute == @unlearned) { return none }
    [F64(@values[minute]), 1.0, -1.0][back]
  })

  setup = setup_for(shift_of(8m), watch: "metric,side,margin,minutes,low,high\n{line}")
  View.of(draw(lay_out([Metric { name: "a", readings }], setup), setup))
}

// The rules in NOTES.md, with a letter for each minute: L is past a limit, S is beyond 6 spreads, D
// is beyond 3, a dot is calm and a question mark is a gap.
fn Watched.sketch(self) -> Text {
  letters = List.filled_by(8, minute => {
    value = @values[minute]
    if minute == @unread { return "?" }
    if value > (@high else 99) or -value > (@low else 99) { return "L" }
    if minute == @unlearned { return "?" }
    if @side == (if value < 0 { WatchedSide.above } else { WatchedSide.below }) { return "." }
    if value.abs() <= max(@margin else 0, 8) { "." } else if value.abs() < 18 { "D" } else { "S" }
  })

  letters.join("")
}

fn Watched.is_astray(self) -> Bool {
  known = @sketch().replace("?", "")
  known.has('L')
    or (known.has('S') and @minutes is none)
    or known.split_text("...").any(burst => burst.replace(".", "").size >= (@minutes else 5))
}

test "any settings put a metric where a plain model does, and leave its chart alone" (
  given: Watched,
) {
  // A drawn limit or gap is so common that it would hide the other settings.
  watched = each(given, Watched { ..given, low: none, high: none, unread: none, unlearned: none })
  (before, after) = (watched.view(""), watched.view(watched.line()))
  expect after.flaws() == []
  expect after.cells("a", 8) == before.cells("a", 8)

  sketch = watched.sketch()
  expect after.lined("a", 8)
    == List.filled_by(8, minute => minute).filter(minute => sketch[minute] == 'L')
  expect after.contents()[0]
    == if watched.is_astray() {
      "1 went astray alone"
    } else if sketch.has('?') {
      "1 can’t be fully judged"
    } else if before.contents()[0] == "1 went astray alone" {
      "1 excused by the watch list"
    } else {
      "1 ran as usual"
    }
}

// The holidays that are named for a shift in Tokyo. All of these days are in December 2026.
fn named(from: Str, to: Str, days: [Int], watch: Str = "metric") -> List<Text> {
  local = tzdata.load("Asia/Tokyo") else panic("that's a zone")
  setup = setup_for(
    Shift.between(times.parse("2026-12-{from}", local), times.parse("2026-12-{to}", local)),
    local: local,
    holidays: Set.of(days.map(day => date_of("2026-12-{day.zero_pad(2)}"))),
    watch: watch,
  )
  view = View.of(draw(lay_out([Metric { name: "a", readings: [] }], setup), setup))
  expect view.flaws() == []
  view.holidays()
}

test "the header names holidays in date order, each once, and no Sunday" {
  expect named("25T06:00", "29T06:00", [28, 27, 31, 25, 28, 1]) == ["Fri 25 Dec, Mon 28 Dec"]
  expect named("27T06:00", "27T14:00", [27]) == []
}

test "a holiday is named if it has even a minute of the shift or of the 12 hours before" {
  expect named("06T22:00", "07T00:00", [7]) == []
  expect named("06T22:00", "07T00:01", [7]) == ["Mon 7 Dec"]
  expect named("08T11:59", "08T14:00", [7]) == ["Mon 7 Dec"]
  expect named("08T12:00", "08T14:00", [7]) == []
}

test "the most holidays that a shift can meet have room beside the key" {
  every_day = List.filled_by(31, i => i + 1)
  expect named("22T06:00", "29T06:00", every_day, watch: each("metric", "metric\na")) == [
    "Mon 21 Dec, Tue 22 Dec, Wed 23 Dec, Thu 24 Dec, Fri 25 Dec, Sat 26 Dec, Mon 28 Dec, Tue 29 Dec",
  ]
}
