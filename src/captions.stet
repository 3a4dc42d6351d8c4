// The words and numbers beside a row's chart.
import printf
import unicode
import ./episodes { Episode }
import ./rows { Row }
import ./scale { Cell, Departure }
import ./watches { Verdict }

// A metric's name, with each character that can't be seen spelled out, so that two names which
// differ in one don't look alike. So is the bracket that begins such a spelling.
pub fn name(given: Str) -> Text {
  var shown = ""
  for char in given.chars {
    if unicode.is_printable(char) and not unicode.is_default_ignorable(char) and char != '‹' {
      shown.push_char(char)
    } else {
      shown.add("‹U+{Int(char).hex(4).upper_ascii()}›")
    }
  }

  shown
}

// How a metric stands as the next shift takes it over.
pub table Ending | words: Str      | needs_attention: Bool {
  over_limit     | "over limit"    | true
  under_limit    | "under limit"   | true
  still_astray   | "still astray"  | true
  just_moved     | "just moved"    | true
  no_reading     | "no reading"    | true
  no_baseline    | "no baseline"   | true
  recovered      | "back to usual" | false
  calm           | ""              | false
}

// A metric that's flapping may happen to be calm in the very last minute.
const closing_minutes = 5

pub fn ending(cells: [Cell], verdicts: [Verdict], found: [Episode]) -> Ending {
  require cells.size > 0, verdicts.size == cells.size

  claim if not result.needs_attention { verdicts.last() is some(:calm) }

  last = verdicts[verdicts.size - 1]
  carries_on = any minute in max(verdicts.size - closing_minutes, 0)..verdicts.size {
    verdicts[minute].counts() and found.any(episode => episode.reaches(minute, verdicts))
  }

  match last {
    :unknown => if cells[cells.size - 1] is :no_reading { :no_reading } else { :no_baseline }
    :past(:high, _) => :over_limit
    :past(:low, _) => :under_limit
    :departed(_) | :calm if carries_on => :still_astray
    :departed(_) => :just_moved
    :calm => if found.is_empty() { :calm } else { :recovered }
  }
}

// A minute with no baseline has only its value.
pub data Peak { value: F64, amount: Departure? = none, level: F64? = none }

// The minute that a row's figures are from, or none if no minute could be judged.
pub fn peak(row: Row) -> Peak? {
  minute = try (furthest_past_limit(row) else largest_departure(row))
  value = row.judged.values[minute] else panic("that minute was judged by its value")
  :measured(amount) = row.judged.cells[minute] else return Peak { value }
  Peak { value, amount, level: row.judged.usual[minute]?.level }
}

// The earliest of the minutes that are furthest past a limit.
fn furthest_past_limit(row: Row) -> Size? {
  breaches = row.judged.values.map(value => row.watch.breach(try value))
  furthest = try breaches.filter_map(breach => breach).max_by(breach => breach.by.least)
  breaches.find_where(found => found is some(breach) and breach.by.most >= furthest.by.least)
}

// In a row that went astray, it's one of the minutes that count.
fn largest_departure(row: Row) -> Size? {
  var departures = List<(Size, Int, F64)>()
  for minute, cell in row.judged.cells {
    if row.status is :astray(_) and not row.judged.verdicts[minute].counts() { continue }
    if (cell, row.judged.values[minute], row.judged.usual[minute])
        is (:measured(amount), some(value), some(usual)) {
      departures.push((minute, amount.abs(), (value - usual.level).abs()))
    }
  }

  departures.max_by(((_, in_spreads, in_units)) => (in_spreads, in_units))?.0
}

pub fn spreads(amount: Departure) -> Text {
  sign = if amount < 0 { "−" } else if amount > 0 { "+" } else { "" }
  if amount.abs() == scale.off_the_scale { return "{sign}off scale" }
  size = F64(amount.abs()) / F64(scale.one_spread)
  "{sign}{size.to_fixed(1)}"
}

const fewest_figures = 3
const most_figures = 7

// The value and the level, with the fewest figures that tell them apart, if any do.
pub fn Peak.read_and_usual(self) -> (Text, Text) {
  usual = @level else return (quantity(@value, fewest_figures), "")
  for figures in fewest_figures..=most_figures {
    (value, level) = (quantity(@value, figures), quantity(usual, figures))
    if value != level { return (value, level) }
  }

  (quantity(@value, fewest_figures), quantity(usual, fewest_figures))
}

// A value to this many figures. With three, it's as in 0.0412, 87.5 or 1.2M.
fn quantity(value: F64, figures: Int) -> Text {
  rounded = to_figures(value, figures).to_float() else panic("a number was printed")
  for (unit, suffix) in [(1e12, "T"), (1e9, "G"), (1e6, "M"), (1e3, "k")] {
    if unit <= rounded.abs() < 1000.0 * unit {
      // One that only rounds up to the unit is shown as 1 of it.
      amount = if value.abs() < unit { rounded } else { value }
      return "{to_figures(amount / unit, figures)}{suffix}"
    }
  }

  to_figures(value, figures)
}

fn to_figures(value: F64, figures: Int) -> Text { printf.format_double(value, 'g', figures) }
