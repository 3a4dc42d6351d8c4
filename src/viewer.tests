// Reads a finished page as a person would: by where things are on it and by its own key, and not
// by how the SVG nests them. It shares no code with the drawing. It panics at any SVG that it
// doesn't know, since that might hide or move something.
import html { Tag }
import unicode
import ./helpers { gray_of }
import ./scale { Cell }

// All of these are in the page's pixels, after every transform.
pub data Point { x: F64, y: F64 }
pub data Frame { left: F64, top: F64, right: F64, bottom: F64 }
pub data Label { class: Text, words: Text, at: Point, frame: Frame }
pub data Area { fill: Text, corners: List<Point>, frame: Frame }

pub data View {
  page: Frame,
  charts: List<Frame> = [],
  labels: List<Label> = [],
  areas: List<Area> = [],  // in the order that they're painted
  lines: List<Frame> = [],
  font_sizes: Map<Text, F64> = Map(),  // by the style sheet's selector
}

// Where an element's own units are on the page.
data Space { origin: Point, across: F64 = 1.0, down: F64 = 1.0 }

const known_attributes: Str = """
  class d fill height preserveaspectratio stroke stroke-opacity stroke-width text-anchor transform
  viewbox width x xmlns y
  """

pub fn View.of(svg: Str) -> View {
  var view = View { page: frame_of([Point { x: 0.0, y: 0.0 }]) }
  var open = List<(Tag, Space)>(), words = ""
  for token in html.tokenizer(svg) {
    match token {
      :start(tag) => {
        outer = open.last()?.1 else Space { origin: Point { x: 0.0, y: 0.0 } }
        is_drawn = tag.name != "defs" and not open.any(((parent, _)) => parent.name == "defs")
        inner = if is_drawn { view.add(tag, outer, is_root: open.is_empty()) } else { outer }
        if not tag.is_self_closing { open.push((tag, inner)) }
        words.clear()
      }
      :text(text) => words.add(text)
      :end(name) => {
        (tag, space) = open.pop() else panic("an element is open")
        if tag.name != name { panic("elements close in order") }
        if name == "style" { view.add_style(words) }
        if name == "text" and not words.is_empty() {
          view.labels.push(view.label_of(tag, words, space))
        }
      }
      :comment(_) => {}
    }
  }

  if not open.is_empty() { panic("every element is closed") }
  view
}

// Returns the space that the element's children are in.
fn View.add(edit self, tag: Tag, space: Space, is_root: Bool) -> Space {
  for (name, _) in tag.attributes {
    if not known_attributes.words().has(name) or (name == "transform" and tag.name != "g") {
      panic("the viewer knows this attribute")
    }
  }

  match tag.name {
    "g" => {
      by = numbers(attribute(tag, "transform").trim_prefix("translate(").trim_suffix(")"))
      return Space { ..space, origin: space.place(by[0], by[1]) }
    }
    "svg" => {
      frame = frame_of(corners_of(tag, space))
      if is_root { @page = frame } else { @charts.push(frame) }
      return viewport(tag, frame)
    }
    "rect" => @paint(tag, corners_of(tag, space))
    "path" => {
      points = trace_path(attribute(tag, "d"), space)
      if tag.get("fill") is none { @lines.push(frame_of(points)) } else { @paint(tag, points) }
    }
    "text" | "style" => {}
    else => panic("the viewer knows this element")
  }

  space
}

fn View.paint(edit self, tag: Tag, corners: [Point]) {
  @areas.push(Area { fill: attribute(tag, "fill"), corners, frame: frame_of(corners) })
}

fn viewport(tag: Tag, frame: Frame) -> Space {
  [left, top, width, height] = numbers(attribute(tag, "viewbox")) else panic("it has four numbers")
  (across, down) = (frame.width() / width, frame.height() / height)
  if across != down and tag.get("preserveaspectratio") != "none" { panic("it fills its frame") }
  Space { origin: Point { x: frame.left - across * left, y: frame.top - down * top }, across, down }
}

fn corners_of(tag: Tag, space: Space) -> List<Point> {
  (x, y) = (measure(tag, "x"), measure(tag, "y"))
  (right, bottom) = (x + measure(tag, "width"), y + measure(tag, "height"))
  [space.place(x, y), space.place(right, y), space.place(right, bottom), space.place(x, bottom)]
}

fn trace_path(path: Str, space: Space) -> List<Point> {
  var points = List<Point>(), x = 0.0, y = 0.0
  letters = path.bytes.filter(byte => byte.is_letter())
  for i, step in path.split_in(ascii_set("MHVlvZz")).list()[1..] {
    given = numbers(step)
    match letters[i] {
      'M' if i == 0 => {
        x = given[0]
        y = given[1]
      }
      'l' => {
        x += given[0]
        y += given[1]
      }
      'H' => x = given[0]
      'V' => y = given[0]
      'v' => y += given[0]
      'Z' | 'z' => continue
      else => panic("the viewer knows this step")
    }

    points.push(space.place(x, y))
  }

  points
}

fn View.add_style(edit self, sheet: Str) {
  for rule in sheet.trim().lines() {
    (selector, some(body)) = rule.trim_suffix("; }").cut_text(" \{ ") else panic("that's a rule")
    if selector != "text" and not selector.starts_with(".") {
      panic("the viewer knows this selector")
    }

    for declaration in body.split_text("; ") {
      (property, some(value)) = declaration.cut_text(": ") else panic("it has a value")
      match property {
        "font" | "font-size" => @font_sizes[selector] = number(value.cut_text("px").0)
        "fill" => if gray_of(value) > 0.5 { panic("words are dark enough to read") }
        "font-family" | "font-weight" | "white-space" => {}
        else => panic("the viewer knows this property")
      }
    }
  }
}

// The frame is an estimate, from the page's font sizes and the usual widths of its fonts.
fn View.label_of(self, tag: Tag, words: Str, space: Space) -> Label {
  class = tag.get("class") else ""
  size = @font_sizes.get(".{class}") else @font_sizes.get("text") else panic("words have a size")
  width = size * F64(unicode.display_width(words)) * if class == "name" { 0.61 } else { 0.5 }
  at = space.place(measure(tag, "x"), measure(tag, "y"))
  before = match tag.get("text-anchor") else "" {
    "end" => width
    "middle" => width / 2.0
    else => 0.0
  }

  left = at.x - before
  frame = Frame { left, top: at.y - 0.8 * size, right: left + width, bottom: at.y + 0.2 * size }
  Label { class, words, at, frame }
}

fn attribute(tag: Tag, name: Str) -> Str { tag.get(name) else panic("it has that attribute") }
fn measure(tag: Tag, name: Str) -> F64 { number(tag.get(name) else "0") }
fn numbers(text: Str) -> List<F64> { text.words().map(word => number(word)) }
fn number(text: Str) -> F64 { text.to_float() else panic("that's a number") }

fn Space.place(self, x: F64, y: F64) -> Point {
  Point { x: @origin.x + @across * x, y: @origin.y + @down * y }
}

fn frame_of(points: [Point]) -> Frame {
  var frame = Frame { left: points[0].x, top: points[0].y, right: points[0].x, bottom: points[0].y }
  for Point { x, y } in points {
    (left, right) = (min(frame.left, x), max(frame.right, x))
    frame = Frame { left, top: min(frame.top, y), right, bottom: max(frame.bottom, y) }
  }

  frame
}

pub fn Frame.width(self) -> F64 { @right - @left }
pub fn Frame.height(self) -> F64 { @bottom - @top }

pub fn Frame.is_level_with(self, other: Frame) -> Bool {
  @top < (other.top + other.bottom) / 2.0 < @bottom
}

fn only<T: Copy>(found: [T]) -> T {
  [one] = found else panic("there's exactly one")
  one
}

pub fn View.label(self, class: Str, words: Str) -> Label {
  only(@labels.filter(label => label.class == class and label.words == words))
}

// The chart that's beside a metric's name.
pub fn View.chart(self, name: Str) -> Frame {
  beside = @label("name", name).frame
  only(@charts.filter(chart => chart.is_level_with(beside)))
}

// What a metric's chart shows in the middle of each minute, as the key explains it.
pub fn View.cells(self, name: Str, minutes: Size) -> List<Cell> {
  chart = @chart(name)
  layers = @areas.filter(area => area.frame.overlaps(chart) and not area.is_pointer())
  List.filled_by(minutes, minute => {
    x = chart.left + chart.width() * (F64(minute) + 0.5) / F64(minutes)
    for area in reverse layers {
      if area.cut_at(x) is some(cut) and cut.overlaps(chart) {
        return @meaning_of(area, cut, chart)
      }
    }

    panic("the page has a background")
  })
}

// The minutes that have the key's mark for a limit just under them in a metric's chart.
pub fn View.lined(self, name: Str, minutes: Size) -> List<Int> {
  (chart, meaning) = (@chart(name), @label("", "past a limit").frame)
  above = Frame { ..meaning, top: meaning.top - meaning.height(), bottom: meaning.top }
  fill = only(@areas[1..].filter(area => area.frame.overlaps(above))).fill
  lines = @areas.filter(area => area.fill == fill and area.frame.top == chart.bottom)
  List.filled_by(minutes, minute => minute).filter(minute => {
    x = chart.left + chart.width() * (F64(minute) + 0.5) / F64(minutes)
    lines.any(line => line.cut_at(x) is not none)
  })
}

pub fn Frame.overlaps(self, other: Frame) -> Bool {
  @left < other.right and other.left < @right and @top < other.bottom and other.top < @bottom
}

pub fn Area.is_pointer(self) -> Bool { @corners.size == 3 }

// The part of an upright line that's inside an area whose edges are all level or upright.
fn Area.cut_at(self, x: F64) -> Frame? {
  var crossings = List<Point>()
  for i, from in @corners {
    to = @corners[(i + 1) % @corners.size]
    if (from.x <= x) != (to.x <= x) { crossings.push(Point { x, y: from.y }) }
  }

  if crossings.is_empty() or crossings[0] == crossings[1] { return none }
  frame_of(crossings)
}

fn View.meaning_of(self, area: Area, cut: Frame, chart: Frame) -> Cell {
  if area.frame == @page { return :measured(0) }

  // The key is at the top of the page, with each swatch's meaning below it.
  swatch = @areas.first_where(other => other.fill == area.fill)?.frame else panic("it's there")
  below = Frame { ..swatch, top: swatch.bottom, bottom: swatch.bottom + swatch.height() }
  meaning = only(@labels.filter(label => label.frame.overlaps(below))).words
  share = (300.0 * cut.height() / chart.height()).round().to_int() else panic("it's a number")
  if meaning == "no reading" and share == 300 { return :no_reading }
  if meaning == "no baseline" and share == 300 { return :no_baseline }

  floor = meaning.trim_prefix("over ").cut_text("–").0.to_int() else panic("it's a shade")
  is_above = swatch.right > @label("", "usual spreads above it →").at.x
  :measured((100 * floor + share) * if is_above { 1 } else { -1 })
}

// Why some of the page can't be read, if it can't.
pub fn View.flaws(self) -> List<Text> {
  var parts = @labels.map(label => (copy label.words, label.frame)), flaws = List<Text>()
  for chart in @charts { parts.push(("a chart", chart)) }
  for i, (name, frame) in parts {
    if not @page.holds(frame) { flaws.push("{name} is off the page") }
    for (other_name, other) in parts[..i] {
      if frame.overlaps(other) { flaws.push("{name} is on {other_name}") }
    }
  }

  for area in @areas {
    if not @page.holds(area.frame) { flaws.push("{area.fill} is off the page") }
    for label in @labels {
      if area.frame != @page and area.frame.overlaps(label.frame) {
        flaws.push("{area.fill} is on {label.words}")
      }
    }
  }

  if @areas[1..].any(area => area.frame == @page) { flaws.push("the page is painted over") }
  flaws
}

// This lets through the rounding of a chart's stretched units.
fn Frame.holds(self, part: Frame) -> Bool {
  max(max(@left - part.left, part.right - @right), max(@top - part.top, part.bottom - @bottom))
    < 1e-9
}

// The headings and names from the top of the page down. A name has a bar if a group's is beside it.
pub fn View.contents(self) -> List<Text> {
  listed = @labels.filter(label => label.class == "heading" or label.class == "name")
  listed.sorted_by(label => label.at.y).map(label => {
    has_bar = @areas.any(area => {
      area.frame.right <= label.frame.left and area.frame.is_level_with(label.frame)
    })

    if has_bar { "| {label.words}" } else { label.words }
  })
}

// The dates in each line that names holidays.
pub fn View.holidays(self) -> List<Text> {
  @labels.filter_map(
    label => label.words.strip_prefix("Judged as a Sunday: ").map(rest => copy rest)
  )
}

// How far across a chart something is, from 0 to 1.
fn Frame.share_at(self, x: F64) -> F64 { (x - @left) / @width() }

// How far across a metric's chart its pointer's tip is.
pub fn View.pointer(self, name: Str) -> F64? {
  chart = @chart(name)
  pointers = @areas.filter(area => area.is_pointer() and chart.is_level_with(area.frame))
  if pointers.is_empty() { none } else { chart.share_at(only(pointers).frame.right) }
}

// The words that are level with the nearest heading above a chart.
fn View.line_above(self, chart: Frame) -> List<Label> {
  heading = @labels
      .filter(label => label.class == "heading" and label.at.y < chart.top)
      .max_by(label => label.at.y)
    else panic("it has a heading")
  @labels.filter(label => label.at.y == heading.at.y)
}

// For each upright line through a metric's chart, how far across it is, and the time above it.
pub fn View.axis(self, name: Str) -> List<(F64, Text)> {
  chart = @chart(name)
  above = @line_above(chart)
  @lines.filter(line => line.width() == 0.0 and line.is_level_with(chart)).map(line => {
    time = only(above.filter(label => (label.frame.left + label.frame.right) / 2.0 == line.left))
    (chart.share_at(line.left), time.words)
  })
}

// What a metric's row says in the column that has this title.
pub fn View.caption(self, name: Str, title: Str) -> Text {
  chart = @chart(name)
  column = only(@line_above(chart).filter(label => label.words == title)).at.x
  found = @labels.filter(label => label.at.x == column and label.frame.is_level_with(chart))
  found.map(label => label.words).join(" ")
}
