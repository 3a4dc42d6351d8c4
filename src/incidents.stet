// The listed periods in which things were known to be wrong.
import zone { Zone }
import ./sheet { Sheet, Source }

// It includes both its start and its end. One with no end is still going on.
pub data Incident { start: Moment, end: Moment? }

pub fn Incident.covers(self, at: Moment) -> Bool {
  @start <= at and (if @end is some(end) { at <= end } else { true })
}

// Reads a file whose first columns are `start,end`. Any others are for people.
pub fn parse(source: Source, local: Zone) -> List<Incident> {
  var file = Sheet.open(source), listed = List<Incident>()
  if not file.begins_with(["start", "end"]) {
    fail file.mistake_at_top("the first columns have to be named start and end")
  }

  while file.next() {
    start = file.time(0, local)
    end: Moment? = if file.cell(1).is_empty() { none } else { file.time(1, local) }
    if end is some(at) and at < start { fail file.mistake("the incident ends before it starts") }
    listed.push(Incident { start, end })
  }

  listed
}
