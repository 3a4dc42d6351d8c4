// Draws a section: a line of headings and times, and its rows. Here x is 0 at the charts' left
// edge.
import markup
import unicode
import ./captions
import ./chart
import ./rows { Row, Setup }
import ./sections { Section }

const chart_width = 720
const chart_height = 13
const row_gap = 3
const row_pitch = chart_height + row_gap
const heading_height = 34

// The columns after the chart. Those that hold numbers are placed by their right edge.
const onset_x = chart_width + 78
const peak_x = onset_x + 64

data Tick { x: Int, label: Text }

pub type Board {
  setup: read Setup,
  ticks: List<Tick>,
  pub readonly names_width: Int,
  quantity_width: Int,  // of the columns Read and Usual
}

fn Board.value_x(self) -> Int { peak_x + @quantity_width }
fn Board.level_x(self) -> Int { @value_x() + @quantity_width }
fn Board.ending_x(self) -> Int { @level_x() + 18 }
pub fn Board.right_edge(self) -> Int { @ending_x() + 68 }

pub fn Board.new(found: [Section], setup: Setup) -> Board {
  // Names are never shortened, since two of them might then look alike.
  var names_width = 270, quantity_width = 58
  for section in found {
    for row in section.rows {
      names_width = max(names_width, 7 * unicode.display_width(captions.name(row.name)) + 20)
      if captions.peak(row) is some(peak) {
        (value, level) = peak.read_and_usual()
        quantity_width = max(quantity_width, 7 * max(value.size, level.size) + 2)
      }
    }
  }

  Board { setup, ticks: ticks_of(setup), names_width, quantity_width }
}

// About a dozen round times on the local clocks, or fewer.
fn ticks_of(setup: Setup) -> List<Tick> {
  minutes = setup.shift.minutes
  step = [1, 5, 15, 30, 60, 120, 360, 720].first_where(size => minutes <= 12 * size) else 1440
  var ticks = List<Tick>()
  for minute in 0..=minutes {
    wall = setup.local.to_local(setup.shift.time_of(minute)).time
    if (60 * wall.hour + wall.minute) % step == 0 {
      ticks.push(Tick { x: minute * chart_width / minutes, label: clock(setup, minute) })
    }
  }

  ticks
}

fn clock(setup: Setup, minute: Int) -> Text {
  shift = setup.shift
  local = setup.local
  at = shift.time_of(minute)
  is_earlier_day = local.to_local(at).date < local.to_local(shift.start).date
  local.format(if is_earlier_day or shift.minutes > 24 * 60 { "%a %H:%M" } else { "%H:%M" }, at)
}

pub fn height_of(section: Section) -> Int { heading_height + row_pitch * section.rows.size }

pub fn Board.draw(self, section: Section) -> Html {
  rows_height = row_pitch * section.rows.size - row_gap
  var drawing: Html = """
    <text class='heading' x='{-@names_width}' y='-7'>{title_of(section)}</text>
    <text class='quiet' x='{@ending_x()}' y='-7'>At the end</text>
    """
  titles = [(onset_x, "From"), (peak_x, "Peak"), (@value_x(), "Read"), (@level_x(), "Usual")]
  for (x, words) in titles {
    drawing.add("<text class='quiet' x='{x}' y='-7' text-anchor='end'>{words}</text>")
  }

  if section.heading is :together(_) {
    drawing.add("<rect x='{-@names_width}' width='3' height='{rows_height}' fill='#1d232b'/>")
  }

  for i, row in section.rows {
    drawing.add("\n<g transform='translate(0 {i * row_pitch})'>{@draw_row(row)}</g>")
  }

  for tick in @ticks {
    drawing.add("""

      <text class='quiet' x='{tick.x}' y='-7' text-anchor='middle'>{tick.label}</text>
      <path d='M{tick.x} -4V{rows_height}' stroke='#1d232b' stroke-opacity='0.14'/>
      """)
  }

  "<g transform='translate(0 {heading_height})'>{drawing}</g>"
}

fn title_of(section: Section) -> Text {
  count = section.rows.size
  match section.heading {
    :together(_) => "{count} went astray together"
    :alone if count == 1 => "1 went astray alone"
    :alone => "{count} went astray separately"
    :incomplete => "{count} can’t be fully judged"
    :excused => "{count} excused by the watch list"
    :usual => "{count} ran as usual"
  }
}

fn Board.draw_row(self, row: Row) -> Html {
  name = captions.name(row.name)
  var drawing: Html = "<text class='name' x='{10 - @names_width}' y='11'>{name}</text>"
  drawing.add("<path d='M{10 - @names_width} {row_pitch - 2}.5H{@right_edge()}' stroke='#dcdfe4'/>")
  drawing.add(chart.draw(row.judged.cells, chart_width, chart_height))
  drawing.add("{chart.limit_lines(row.judged.verdicts, chart_width, chart_height)}")

  if row.onset is some(onset) {
    if row.status is :astray(_) {
      x = max(onset.minute, 0) * chart_width / row.judged.cells.size
      drawing.add("<path d='M{x} 7l-6 -4v8z' fill='#1d232b' stroke='#fff' stroke-width='0.6'/>")
    }

    qualifier = if onset.was_seen { "" } else { "by " }
    drawing.add(figure(onset_x, "{qualifier}{clock(@setup, onset.minute)}"))
  }

  if captions.peak(row) is some(peak) {
    style = if row.status is :astray(_) { "plain" } else { "quiet" }
    if peak.amount is some(amount) { drawing.add(figure(peak_x, captions.spreads(amount), style)) }
    (value, level) = peak.read_and_usual()
    drawing.add(figure(@value_x(), value, style))
    if peak.level is not none { drawing.add(figure(@level_x(), level, "quiet")) }
  }

  ending = captions.ending(row.judged.cells, row.judged.verdicts, row.episodes)
  tone = if ending.needs_attention { "alert" } else { "quiet" }
  drawing.add("<text class='{tone}' x='{@ending_x()}' y='11'>{ending.words}</text>")
  drawing
}

fn figure(right: Int, text: Str, style: Str = "plain") -> Html {
  "<text class='{style}' x='{right}' y='11' text-anchor='end'>{text}</text>"
}
