// Whether an aircraft gets to a maintenance base often enough.
import ./calendar { Period, Span }
import ./fleet { Aircraft, Flight }
import ./stays { stay_before }

// The aircraft is at a base for long enough that night, just before the flight at `index` or after
// its last one.
spec fn is_maintained_before(
  aircraft: Aircraft,
  flights: [Flight],
  night_begins: Int,
  index: Int,
) -> Bool {
  require 0 <= index <= flights.size

  airport = if index == 0 { aircraft.starts_at } else { flights[index - 1].to }
  begun = if index == 0 {
    night_begins
  } else {
    max(flights[index - 1].arrives.minute, night_begins)
  }

  finished = begun + aircraft.model.maintenance_minutes
  aircraft.model.maintenance_bases.has(airport)
    and finished <= night_begins + 8 * 60
    and (index == flights.size or finished <= flights[index].departs.minute)
}

// 22:00 in India is 16:30 in UTC.
spec fn evening_of(period: Period, day: Int) -> Int {
  (period.first_day.day_number() + day) * 24 * 60 + 16 * 60 + 30
}

pub spec fn is_maintained(
  aircraft: Aircraft,
  flights: [Flight],
  period: Period,
  night: Int,
) -> Bool {
  0 <= night < period.days and any index in 0..=flights.size {
    is_maintained_before(aircraft, flights, evening_of(period, night), index)
  }
}

// On this night, either its maintenance from before the schedule still counts, or it has had some
// recently enough.
spec fn is_covered(aircraft: Aircraft, flights: [Flight], period: Period, night: Int) -> Bool {
  limit = aircraft.model.max_nights_away
  aircraft.nights_away + night + 1 <= limit
    or any recent in (night - limit)..=night { is_maintained(aircraft, flights, period, recent) }
}

pub spec fn is_never_overdue(aircraft: Aircraft, flights: [Flight], period: Period) -> Bool {
  every night in 0..period.days { is_covered(aircraft, flights, period, night) }
}

pub fn is_away(aircraft: Aircraft, flights: [Flight], period: Period, night: Int) -> Bool {
  require 0 <= night < period.days
  claim result == not is_maintained(aircraft, flights, period, night)

  hours = period.night(night)
  for index in 0..flights.size + 1 {
    stay = stay_before(aircraft, flights, index)

    // An aircraft that isn't ready to fly yet is still parked where it starts.
    parked = if index == 0 { Span { ..stay.span, from: hours.from } } else { stay.span }
    is_long_enough = parked.minutes_shared(hours) >= aircraft.model.maintenance_minutes
    if is_long_enough and aircraft.model.maintenance_bases.has(stay.airport) { return false }
  }

  true
}

// Returns the first night that would be one too many away from a base.
pub fn first_overdue_night(aircraft: Aircraft, flights: [Flight], period: Period) -> Int? {
  claim (result is none) == is_never_overdue(aircraft, flights, period)

  var in_a_row: Int = aircraft.nights_away
  for night in 0..period.days {
    invariant 0 <= in_a_row <= aircraft.nights_away + night
    invariant in_a_row == aircraft.nights_away + night
      or is_maintained(aircraft, flights, period, night - in_a_row - 1)
    invariant every away in (night - in_a_row)..night {
      not is_maintained(aircraft, flights, period, away)
    }

    in_a_row = if is_away(aircraft, flights, period, night) { in_a_row + 1 } else { 0 }
    if in_a_row > aircraft.model.max_nights_away { return night }
  }

  none
}
