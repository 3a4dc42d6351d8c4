// A CSV file with a header, read a row at a time. Every mistake in it names its file and line.
import csv
import zone { Zone }
import ./times

// A file's name, as the user gave it, and what's in it.
pub data Source { name: Text, text: Text }

pub data Place { file_name: Text, line: Int }

pub Place is Shown {
  fn text(self) -> Text { "{@file_name}, line {@line}" }
}

pub data Mistake { place: Place, message: Text }

pub type Sheet { file_name: Str, pub readonly header: List<Text>, rows: csv.Reader }

pub fn Sheet.open(source: Source) -> Sheet {
  rows = csv.named_reader(source.text, ',') catch e { fail malformed(source.name, e) }
  Sheet { file_name: source.name, header: rows.names.map(name => copy name.trim()), rows }
}

// Moves to the next row, or returns false if there's none.
pub fn Sheet.next(edit self) -> Bool {
  @rows.next() catch e { fail malformed(@file_name, e) }
}

pub fn Sheet.cell(self, column: Size) -> Str { @rows.row[column].trim() }

pub fn Sheet.time(self, column: Size, local: Zone) -> Moment {
  times.parse(@cell(column), local) catch e { fail @mistake("\"{@cell(column)}\" {e.message}") }
}

// Whether the header's first columns have these names, in upper or lower case.
pub fn Sheet.begins_with(self, names: [Str]) -> Bool {
  @header.size >= names.size
    and every i in 0..names.size { @header[i].equals_no_case_ascii(names[i]) }
}

// Where the current row is.
pub fn Sheet.place(self) -> Place { Place { file_name: @file_name, line: @rows.line } }

// A mistake in the current row.
pub fn Sheet.mistake(self, message: Str) -> Mistake { Mistake { place: @place(), message } }

// It's on line 1, even if blank lines come before the header.
pub fn Sheet.mistake_at_top(self, message: Str) -> Mistake {
  Mistake { place: Place { ..@place(), line: 1 }, message }
}

fn malformed(file_name: Str, e: csv.ParseError) -> Mistake {
  Mistake { place: Place { file_name, line: e.line }, message: "{e.kind.message()}" }
}
