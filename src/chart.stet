// Draws one horizon chart. Its units are minutes across and hundredths of a spread down, and it's
// stretched to the size that the page gives it.
import markup
import ./scale { Band, Cell, band_height }
import ./watches { Verdict }

// A departure upward rises from the row's floor, and one downward hangs from its ceiling, so the
// two differ in a gray print too.
pub type Direction = above | below

pub table shade(direction: Direction, band: Band) -> Literal {
  :above | :pale   => "#fce2d2"
  :above | :light  => "#f59a70"
  :above | :strong => "#dc4a38"
  :above | :deep   => "#8c0f25"
  :below | :pale   => "#d9e8f4"
  :below | :light  => "#82b8dc"
  :below | :strong => "#3682bd"
  :below | :deep   => "#0d3a75"
}

pub const no_reading_fill: Literal = "url(#no-reading)"
pub const no_baseline_fill: Literal = "url(#no-baseline)"

// What those two fills refer to. A page includes this once.
pub fn patterns() -> Html {
  """
    <defs>
    <pattern id="no-reading" width="4" height="4" patternUnits="userSpaceOnUse" patternTransform="rotate(45)">
    <rect width="4" height="4" fill="#c4c7cc"/><rect width="1.4" height="4" fill="#3f444c"/>
    </pattern>
    <pattern id="no-baseline" width="4" height="4" patternUnits="userSpaceOnUse" patternTransform="rotate(45)">
    <rect width="4" height="4" fill="#f3dc6b"/><circle cx="2" cy="2" r="0.9" fill="#5e4d05"/>
    </pattern>
    </defs>
    """
}

pub fn draw(cells: [Cell], width: Int, height: Int) -> Html {
  var bands = List<Html>()
  for direction in Direction.all {
    for band in Band.all {
      fills = cells.map(cell => fill_of(cell, direction, band))
      if fills.all(fill => fill == 0) { continue }
      bands.push("<path fill='{shade(direction, band)}' d='{outline(fills, direction)}'/>")
    }
  }

  """
    <svg width='{width}' height='{height}' viewBox='0 0 {cells.size} {band_height}' preserveAspectRatio='none'>{bands}</svg>{gaps(cells, width, height)}
    """
}

fn fill_of(cell: Cell, direction: Direction, band: Band) -> Int {
  match cell {
    :measured(amount) if (amount > 0) == (direction == :above) => band.fill(amount)
    :measured(_) | :no_reading | :no_baseline => 0
  }
}

// A flat step for each minute. A slope would show values that nobody measured.
fn outline(fills: [Int], direction: Direction) -> Text {
  edge = if direction == :above { band_height } else { 0 }
  var path = "M0 {edge}", minute = 0
  for run in fills.chunks_by(fill => fill) {
    minute += run.size
    path.add("V{(edge - run[0]).abs()}H{minute}")
  }

  "{path}V{edge}Z"
}

// In a long shift a minute is far less than a pixel, and a mark still has to show.
const narrowest_mark = 2

// The left edge and the width, in pixels, of a mark from the minute `from` up to `to`.
fn extent(from: Int, to: Int, minutes: Int, width: Int) -> (Int, Int) {
  x = min(from * width / minutes, width - narrowest_mark)
  (x, max((to * width).ceil_div(minutes) - x, narrowest_mark))
}

fn gaps(cells: [Cell], width: Int, height: Int) -> List<Html> {
  var marks = List<Html>(), minute = 0
  for run in cells.chunks_by(cell => cell) {
    (x, span) = extent(minute, minute + run.size, cells.size, width)
    minute += run.size
    fill = match run[0] {
      :no_reading => no_reading_fill
      :no_baseline => no_baseline_fill
      :measured(_) => continue
    }

    marks.push("<rect x='{x}' width='{span}' height='{height}' fill='{fill}'/>")
  }

  marks
}

// These go under the chart, so that they hide no shade or gap.
pub fn limit_lines(verdicts: [Verdict], width: Int, height: Int) -> List<Html> {
  var lines = List<Html>(), minute = 0
  for run in verdicts.chunks_by(verdict => verdict is :past(_, _)) {
    (x, span) = extent(minute, minute + run.size, verdicts.size, width)
    minute += run.size
    if run[0] is :past(_, _) { lines.push(limit_line(x, height, span)) }
  }

  lines
}

pub fn limit_line(x: Int, y: Int, width: Int) -> Html {
  "<rect x='{x}' y='{y}' width='{width}' height='2' fill='#000'/>"
}
