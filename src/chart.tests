// These tests read the drawing back, as a viewer would.
import ./helpers { cells_of, gray_of }

fn tags(drawing: Html, name: Str) -> List<Text> {
  drawing.text().split('<').filter(tag => tag.starts_with("{name} ")).map(tag => copy tag)
}

fn attribute(tag: Str, name: Str) -> Text {
  (tag.cut_text(" {name}='").1 else panic("it has that attribute")).cut('\'').0
}

fn number(text: Str) -> Int { text.to_int() else panic("that's a number") }

// Where a path's outline is during a minute.
fn level_at(path: Str, minute: Int) -> Int {
  for step in path.split('V').list()[1..] {
    if step.cut('H') is (y, some(until)) and minute < number(until) { return number(y) }
  }

  panic("a path spans every minute")
}

// Each color that's painted in a minute, in order, with its top and bottom.
fn painted(drawing: Html, minute: Int) -> List<(Text, Int, Int)> {
  var layers = List<(Text, Int, Int)>()
  for tag in tags(drawing, "path") {
    path = attribute(tag, "d")
    (edge, y) = (number(path.trim_prefix("M0 ").cut('V').0), level_at(path, minute))
    if y != edge {
      layers.push((attribute(tag, "fill"), min(y, edge), max(y, edge)))
    }
  }

  layers
}

fn expected_paint(cell: Cell) -> List<(Text, Int, Int)> {
  :measured(amount) = cell else return []
  reds = ["#fce2d2", "#f59a70", "#dc4a38", "#8c0f25"]
  blues = ["#d9e8f4", "#82b8dc", "#3682bd", "#0d3a75"]
  List.filled_by(min(amount.abs().ceil_div(300), 4), i => {
    height = min(amount.abs() - 300 * i, 300)
    if amount > 0 { (copy reds[i], 300 - height, 300) } else { (copy blues[i], 0, height) }
  })
}

test "a minute's shades depend on its own departure alone" (cells: List<Cell>) {
  drawing = draw(cells, 720, 14)
  for minute, cell in cells { expect painted(drawing, minute) == expected_paint(cell) }
}

test "every band is folded over the one before" {
  cell = Cell.measured(each(1, -1) * each(1, 300, 301, 600, 601, 750, 900, 901, 1200, 1201))
  expect painted(draw([cell], 720, 14), 0) == expected_paint(cell)
}

test "a minute is patterned exactly if it can't be judged" (cells: List<Cell>) {
  marks = tags(draw(cells, 2 * cells.size, 14), "rect")
  for minute, cell in cells {
    over = marks.filter(tag => {
      0 <= 2 * minute - number(attribute(tag, "x")) < number(attribute(tag, "width"))
    })

    expect over.map(tag => attribute(tag, "fill")).join(" ") == match cell {
      :no_reading => "url(#no-reading)"
      :no_baseline => "url(#no-baseline)"
      :measured(_) => ""
    }
  }
}

test "one missing minute shows even at the end of a week" {
  expect tags(draw(cells_of("{"0".repeat(10_079)}."), 720, 14), "rect")
    == ["rect x='718' width='2' height='14' fill='url(#no-reading)'/>"]
}

test "one minute past a limit shows in black, even at the end of a week" {
  verdicts = List.filled(10_079, Verdict.calm) + [Verdict.past(:high, 600)]
  expect limit_lines(verdicts, 720, 13).map(line => line.text())
    == ["<rect x='718' y='13' width='2' height='2' fill='#000'/>"]
}

test "a gap's pattern has dark marks on a tint, so it can't pass for a calm minute" {
  id = each(no_reading_fill, no_baseline_fill).trim_prefix("url(#").trim_suffix(")")
  defined = patterns().text().replace("\"", "'")
  pattern = (defined.cut_text("<pattern id='{id}'").1 else panic("it's defined")).cut_text("</").0
  [tint, mark] = pattern.split('<').list()[1..] else panic("it has two shapes")
  expect 0.7 < gray_of(attribute(tint, "fill")) < 0.85
  expect gray_of(attribute(mark, "fill")) < 0.35
}
