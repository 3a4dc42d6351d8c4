// Times as the operations center writes them, and what "the same time of week" means there.
import zone { Zone }

pub table TimeProblem | message: Str {
  malformed           | "isn't a time such as 2027-01-07T06:00"
  ambiguous           | "came twice as the clocks went back, so it needs an offset such as +01:00"
  skipped             | "was skipped as the clocks went forward"
}

// Reads an ISO 8601 time. One that has no offset is a time on the clocks of `local`.
pub fn parse(text: Str, local: Zone) -> Moment {
  // A bare date would be read as midnight, which would end an incident a day too soon.
  if not text.contains(":") { fail TimeProblem.malformed }
  parsed = zone.parse_iso8601(text) else fail TimeProblem.malformed
  match parsed.moment_in(local) {
    :unique(at) => at
    :ambiguous(_, _) => fail TimeProblem.ambiguous
    :skipped(_, _) => fail TimeProblem.skipped
  }
}

// When the local clocks showed the same weekday and time, some weeks before `at`. A bank's day
// follows those clocks, so this isn't always a multiple of 168 hours. It's none if they skipped it.
pub fn weeks_before(at: Moment, weeks: Int, local: Zone) -> Moment? {
  match local.to_moment(try local.to_local(at).plus(-168h * weeks)) {
    :unique(earlier) | :ambiguous(earlier, _) => earlier
    :skipped(_, _) => none
  }
}
