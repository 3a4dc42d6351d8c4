// A CSV file with a header, read a row at a time. Every mistake in it is reported with its line.
import csv
import zone { Zone }
import ./times

pub data Mistake { line: Int, message: Text }

pub type Sheet { pub readonly header: List<Text>, rows: csv.Reader }

pub fn Sheet.open(text: Str) -> Sheet {
  rows = csv.named_reader(text, ',') catch e { fail malformed(e) }
  Sheet { header: rows.names.map(name => copy name.trim()), rows }
}

// Moves to the next row, or returns false if there's none.
pub fn Sheet.next(edit self) -> Bool {
  @rows.next() catch e { fail malformed(e) }
}

pub fn Sheet.cell(self, column: Size) -> Str { @rows.row[column].trim() }

pub fn Sheet.time(self, column: Size, local: Zone) -> Moment {
  times.parse(@cell(column), local) catch e { fail @mistake("\"{@cell(column)}\" {e.message}") }
}

// Whether the header's first columns have these names, in upper or lower case.
pub fn Sheet.begins_with(self, names: [Str]) -> Bool {
  @header.size >= names.size
    and every i in 0..names.size { @header[i].equals_no_case_ascii(names[i]) }
}

pub fn Sheet.line(self) -> Int { @rows.line }

// A mistake in the current row.
pub fn Sheet.mistake(self, message: Str) -> Mistake { Mistake { line: @line(), message } }

fn malformed(e: csv.ParseError) -> Mistake {
  Mistake { line: e.line, message: "{e.kind.message()}" }
}
