// What the tests of several modules share.
import time
import tzdata
import zone { Zone }
import ./metrics { Reading, Value }
import ./scale { Cell }
import ./shift { Shift }
import ./watches { Verdict }

// Reads a time such as "2027-01-07T06:00".
pub fn utc(text: Str) -> Moment { time.parse("{text}:00Z") else panic("that's a time") }

pub fn date_of(text: Str) -> time.Date { time.Date.parse(text) else panic("that's a date") }

pub fn london() -> Zone { tzdata.load("Europe/London") else panic("that's a zone") }

// The start of the shift that most tests use, on a Thursday.
pub fn six_am() -> Moment { utc("2027-01-07T06:00") }

pub fn shift_of(length: Duration) -> Shift { Shift.between(six_am(), six_am() + length) }

// A reading that was taken this long after the shift began.
pub fn reading(after: Duration, value: Value) -> Reading { Reading { at: six_am() + after, value } }

// A cell for each character. A digit is that many spreads above usual, v is 5 below, a dot has no
// reading, and a question mark has no baseline.
pub fn cells_of(sketch: Str) -> List<Cell> { sketch.bytes.map(mark => cell_of(mark)) }

fn cell_of(mark: u8) -> Cell {
  match mark {
    '.' => :no_reading
    '?' => :no_baseline
    'v' => :measured(-500)
    else => :measured(100 * Int(mark - '0'))
  }
}

// The verdicts on these cells if there's no watch list.
pub fn unwatched(cells: [Cell]) -> List<Verdict> { cells.map(cell => Verdict.of(cell)) }

// The contents of each text element whose tag contains `marker`.
pub fn texts(svg: Str, marker: Str) -> List<Text> {
  svg.split('<').filter_map(piece => {
    (tag, contents) = piece.cut('>')
    if tag.starts_with("text ") and tag.contains(marker) {
      contents.map(text => copy text)
    } else {
      none
    }
  })
}

// How light a color such as "#dc4a38" is in a gray print, from 0 for black to 1 for white.
pub fn gray_of(color: Str) -> F64 {
  parts = [1, 3, 5].map(at => F64(color[at..at + 2].parse_digits(16) else panic("that's a color")))
  (0.299 * parts[0] + 0.587 * parts[1] + 0.114 * parts[2]) / 255.0
}
