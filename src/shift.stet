// The period that a page shows, as a run of whole minutes.

// A longer shift would meet its own time of week.
const minutes_in_week = 7 * 24 * 60

// How many minutes a shift lasts.
pub type ShiftLength = Int where 0 <= it <= minutes_in_week

pub data Shift { start: Moment, minutes: ShiftLength } where minutes > 0

pub table ShiftProblem | message: Str {
  not_on_minute        | "a shift has to start and end on a whole minute"
  empty                | "a shift has to end after it starts"
  too_long             | "a shift can't be longer than a week"
}

pub fn Shift.between(start: Moment, end: Moment) -> Shift {
  claim if succeeds { result.start == start and result.end() == end }
  claim if succeeds {
    every minute in 0..=result.minutes { (result.time_of(minute) - start).seconds() == 60 * minute }
  }

  if not is_on_minute(start) or not is_on_minute(end) { fail ShiftProblem.not_on_minute }
  if end <= start { fail ShiftProblem.empty }
  Shift { start, minutes: ShiftLength.of((end - start) / 1m) else fail ShiftProblem.too_long }
}

fn is_on_minute(at: Moment) -> Bool { at.micros() % 1m.micros() == 0 }

// When a minute begins. It may be outside the shift.
pub fn Shift.time_of(self, minute: Int) -> Moment { @start + 1m * minute }

pub fn Shift.end(self) -> Moment { @time_of(@minutes) }

// The 12 hours before the shift, which is as far as its trouble is followed back.
pub fn Shift.lead_in(self) -> Shift { Shift { start: @start - 12h, minutes: 12 * 60 } }
