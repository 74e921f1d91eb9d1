// Flights and aircraft, as planners describe them. None of this changes after an upload.
import json { Json }
import ./calendar { max_days, minutes_per_day, night_minutes, Time }

// Codes are compared exactly, so each has only one spelling.
fn is_code(text: Str) -> Bool {
  1 <= text.size <= 32 and text.bytes.all(byte => byte is 'A'..='Z' | '0'..='9' | '-' | '_')
}

pub type Code = Text where is_code(it), "must be 1 to 32 capital letters, digits, - or _"
pub type Airport = Code
pub type FlightId = Code
pub type Tail = Code  // An aircraft's registration, such as VT-ABC.

pub type Minutes = Int where 0 <= it <= minutes_per_day
pub type Seats = Int where 0 <= it <= 10_000

// A price in whole rupees, up to one crore.
pub type Rupees = Int where 0 <= it <= 10_000_000

pub type AllowedTypes = List<Code> where 1 <= it.size <= 8, "must have 1 to 8 types"

pub data Flight {
  id: FlightId,
  from: Airport,
  to: Airport,
  departs: Time,
  arrives: Time,
  demand: Seats,
  fare: Rupees,  // What's lost for each passenger who can't be seated.
  turnaround_minutes: Minutes = 0,  // After this flight, if it needs longer than its aircraft does.
  allowed_types: Frozen<AllowedTypes>? = none,  // Frozen, since flights are copied often.
  pinned: Bool = false,  // To the aircraft that it was uploaded on.
}
  where 0 < @arrives.minute - @departs.minute <= minutes_per_day,
    "must arrive after it departs, and within a day"

pub Flight is Json

pub type Airports = List<Airport> where it.size <= 100, "can't have more than 100 airports"
pub type MaintenanceMinutes = Int where 1 <= it <= night_minutes
pub type FlightMinutes = Int where 1 <= it <= minutes_per_day
pub type Nights = Int where 0 <= it <= max_days

// A night is "away" unless the aircraft spends `maintenance_minutes` of it, without a break, at
// one of its bases.
pub data AircraftType {
  name: Code,
  seats: Seats,
  cost_per_departure: Rupees,
  cost_per_minute: Rupees,
  cost_per_night_away: Rupees,
  turnaround_minutes: Minutes,
  maintenance_bases: Airports,
  maintenance_minutes: MaintenanceMinutes,
  max_nights_away: Nights,  // In a row.
  barred_airports: Airports? = none,
  max_flight_minutes: FlightMinutes? = none,
}

pub AircraftType is Json

pub data Aircraft {
  tail: Tail,
  model: AircraftType,
  starts_at: Airport,   // Where it can first depart,
  ready: Time,          // and when.
  nights_away: Nights,  // How many it has had in a row when the schedule begins.
  ends_at: Airport? = none,
  ends_by: Time? = none,
}

pub Aircraft is Json { model as "type" }

pub spec fn Aircraft.starts_overdue(self) -> Bool { @nights_away > @model.max_nights_away }
