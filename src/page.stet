// The whole page: its title, its key and its sections.
import markup
import time { Date }
import zone
import ./board { Board }
import ./chart { Direction }
import ./metrics { Metric }
import ./rows { Row, Setup }
import ./scale { Band }
import ./sections { Heading, Section }
import ./times

const style: Html = embed "style.html"

const padding = 28

// The header ends in lines of notes, which are under the summary on the left and the key on the
// right, and then a rule where the next line would be.
const first_note_y = 114
const line_height = 14
const second_note_y = first_note_y + line_height

// From the top of the key's swatches down to the first note, unless the key is raised.
const key_height = 58

// Holidays add a second note on the left, and a watch list adds one on the right.
fn header_height(setup: Setup) -> Int {
  has_one_note = setup.watch_list.is_empty() and holidays_met(setup).is_empty()
  (if has_one_note { first_note_y } else { second_note_y }) + line_height
}

// What a reader takes a heading to say about each row under it.
spec fn belongs_under(heading: Heading, row: Row) -> Bool {
  has_gap = any cell in row.judged.cells { cell is :no_reading | :no_baseline }
  match heading {
    :together(_) | :alone => row.status is :astray(shown) and rows.is_worst(shown, row.episodes)
    :incomplete => row.episodes.size == 0 and has_gap
    :excused => row.episodes.size == 0 and not has_gap and row.status is :excused
    :usual => row.episodes.size == 0 and not has_gap and row.status is :usual
  }
}

pub fn lay_out(all: [Metric], setup: Setup) -> List<Section> {
  claim every name: Text {
    sections.times_listed(result, name) == all.count(metric => metric.name == name)
  }

  // So all that's claimed of `Row.of` holds of the page's rows.
  claim every section in result {
    every row in section.rows {
      any metric in all { identical(row, Row.of(metric, setup)) }
    }
  }

  claim every section in result {
    every row in section.rows { belongs_under(section.heading, row) }
  }

  claim every section in result { sections.is_earliest_first(section.rows) }
  claim sections.keeps_partners_together(result)
  claim sections.keeps_strangers_apart(result, all.map(metric => Row.of(metric, setup)))

  sections.arrange(all.map(metric => Row.of(metric, setup)))
}

// The text of an SVG file.
pub fn draw(found: [Section], setup: Setup) -> Text {
  layout = Board.new(found, setup)
  var body = header(found, setup, -layout.names_width, layout.right_edge())
  var y = header_height(setup)
  for section in found {
    body.add("\n<g transform='translate(0 {y})'>{layout.draw(section)}</g>")
    y += board.height_of(section)
  }

  left = padding + layout.names_width
  (width, height) = (left + layout.right_edge() + padding, y + padding)
  image: Html = """
    <svg xmlns='http://www.w3.org/2000/svg' width='{width}' height='{height}' viewBox='0 0 {width} {height}'>
    {style}{chart.patterns()}
    <rect width='{width}' height='{height}' fill='#fff'/>
    <g transform='translate({left} 0)'>{body}</g>
    </svg>

    """
  image.xml()
}

fn header(found: [Section], setup: Setup, left: Int, right: Int) -> Html {
  start = setup.local.format("%a %-d %b %Y, %H:%M %Z", setup.shift.start)
  end = setup.local.format("%a %-d %b, %H:%M %Z", setup.shift.end())
  listed = setup.incidents.size.with_noun("listed incident", "listed incidents")
  is_watched = not setup.watch_list.is_empty()

  // A summary that counts the excused is long enough to reach under the key, which is
  // raised by a line to clear it.
  key_y = first_note_y - key_height - (if is_watched { line_height } else { 0 })
  """
    <text class='title' x='{left}' y='48'>Shift handover</text>
    <text class='summary' x='{left}' y='72'>{start} to {end}</text>
    <text class='summary' x='{left}' y='92'>{summary(found)}</text>
    <text class='quiet' x='{left}' y='{first_note_y}'>Usual is this time of week in up to {setup.weeks} earlier weeks, with {listed} left out.</text>{holiday_line(setup, left)}
    <g transform='translate({right - key_width} {key_y})'>{key(is_watched, notes_y: first_note_y - key_y)}</g>
    <path d='M{left} {header_height(setup)}H{right}' stroke='#1d232b'/>
    """
}

fn holiday_line(setup: Setup, left: Int) -> Html {
  names = holidays_met(setup).map(date => zone.format("%a %-d %b", date.start_of_day()))
  if names.is_empty() { return "" }
  "\n<text class='plain' x='{left}' y='{second_note_y}'>Judged as a Sunday: {names.join(", ")}</text>"
}

// The holidays in the shift and the hours before it, in order, apart from Sundays.
fn holidays_met(setup: Setup) -> List<Date> {
  var met = Set<Date>()
  for period in [setup.shift.lead_in(), setup.shift] {
    for minute in 0..period.minutes {
      date = times.holiday_at(period.time_of(minute), setup.local, setup.holidays) else continue
      met.add(date)
    }
  }

  met.keys().sorted()
}

fn summary(found: [Section]) -> Text {
  var astray = 0, incomplete = 0, excused = 0, usual = 0
  for section in found {
    match section.heading {
      :together(_) | :alone => astray += section.rows.size
      :incomplete => incomplete += section.rows.size
      :excused => excused += section.rows.size
      :usual => usual += section.rows.size
    }
  }

  total = (astray + incomplete + excused + usual).with_noun("metric", "metrics")
  if_any = if excused > 0 { " {excused} excused by the watch list," } else { "" }
  "{total}: {astray} went astray, {incomplete} can’t be fully judged,{if_any} {usual} ran as usual"
}

const key_width = 690
const swatch_width = 56

fn key(is_watched: Bool, notes_y: Int) -> Html {
  middle = Band.all.size * swatch_width
  var drawing: Html = """
    <text x='{middle - 8}' y='-8' text-anchor='end'>← usual spreads below the usual level</text>
    <text x='{middle + 8}' y='-8'>usual spreads above it →</text>
    <text class='quiet' y='{notes_y}'>A pointer and From mark where a metric’s worst episode began. Peak is its largest departure; Read and Usual are the values then.</text>
    """
  for direction in Direction.all {
    for i, band in Band.all {
      x = middle + swatch_width * (if direction == :above { i } else { -1 - i })
      drawing.add(swatch(x, chart.shade(direction, band), range_of(band)))
    }
  }

  (last, pitch) = (key_width - swatch_width, if is_watched { 80 } else { 2 * swatch_width })
  drawing.add(swatch(last - pitch, chart.no_reading_fill, "no reading"))
  drawing.add(swatch(last, chart.no_baseline_fill, "no baseline"))
  if is_watched {
    x = last - 2 * pitch
    drawing.add("""
      {chart.limit_line(x, 14, swatch_width)}{swatch_label(x, "past a limit")}
      <text class='quiet' y='{notes_y + line_height}'>A black line underlines minutes past a limit. An astray row’s Peak is the furthest past one, or its largest departure that counts.</text>
      """)
  }

  drawing
}

fn range_of(band: Band) -> Text {
  low = band.floor() / scale.one_spread
  high = (band.floor() + scale.band_height) / scale.one_spread
  if band == :deep { "over {low}" } else { "{low}–{high}" }
}

fn swatch(x: Int, fill: Literal, label: Str) -> Html {
  """
    <rect x='{x}' width='{swatch_width}' height='16' fill='{fill}'/>
    {swatch_label(x, label)}
    """
}

fn swatch_label(x: Int, label: Str) -> Html {
  "<text x='{x + swatch_width / 2}' y='31' text-anchor='middle'>{label}</text>"
}
