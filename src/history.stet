// The readings that a baseline may learn from.
import ./incidents { Incident }
import ./metrics { Reading }
import ./shift { Shift }

pub spec fn is_excluded(at: Moment, shift: Shift, listed: [Incident]) -> Bool {
  at >= shift.start or any incident in listed { incident.start <= at <= (incident.end else at) }
}

// Each comes from `History.of`, so code that is given only a History can't see an excluded reading.
pub type History { pub readonly shift: Shift, pub readonly readings: List<Reading> }

pub fn History.of(readings: [Reading], shift: Shift, listed: [Incident]) -> History {
  claim result.shift == shift
  claim every kept in result.readings { not is_excluded(kept.at, shift, listed) }

  // Nothing else is left out.
  claim identical(
    result.readings,
    readings.filter(reading => not is_excluded(reading.at, shift, listed)),
  )

  History {
    shift,
    readings: readings.filter(reading => {
      reading.at < shift.start and not listed.any(incident => incident.covers(reading.at))
    }),
  }
}

// What the hours before the shift may learn from.
pub fn History.lead_in(self) -> History { History.of(@readings, @shift.lead_in(), []) }
