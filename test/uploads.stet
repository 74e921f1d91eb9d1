// The schedules that scripts upload. A script sets the fields that matter to it, and leaves the
// rest to these defaults. A field that's none isn't sent.
import json { Json }
import time

pub data Flight {
  id: Text,
  from: Text,
  to: Text,
  departs: Moment,
  arrives: Moment,
  demand: Int = 100,
  fare: Int = 5_000,
  allowed_types: List<Text>? = none,
  pinned: Bool? = none,
}

pub data Aircraft {
  tail: Text,
  type_name: Text = "A",
  starts_at: Text,
  flights: List<Flight>,
  ends_at: Text? = none,
  ends_by: Moment? = none,
}

// By default, it needs no maintenance.
pub data AircraftType {
  name: Text = "A",
  seats: Int = 180,
  turnaround_minutes: Int = 30,
  cost_per_departure: Int = 1,
  cost_per_minute: Int = 1,
  cost_per_night_away: Int = 0,
  maintenance_bases: List<Text> = [],
  maintenance_minutes: Int = 300,
  max_nights_away: Int = 62,
  barred_airports: List<Text>? = none,
  max_flight_minutes: Int? = none,
}

data Schedule {
  name: Text = "Test",
  first_day: Text = "2027-03-01",
  days: Int = 62,
  keep_ends: Bool?,
  types: List<AircraftType>,
  aircraft: List<Aircraft>,
}

pub Aircraft is Json { type_name as "type" }
Schedule is Json

// The start of the first day.
pub const midnight = time.parse("2027-03-01T00:00:00+05:30") else panic("that's a time")

// It departs this long after the start of the first day.
pub fn flight(id: Str, from: Str, to: Str, departs: Duration, takes: Duration = 1h) -> Flight {
  Flight { id, from, to, departs: midnight + departs, arrives: midnight + departs + takes }
}

// Going back and forth between Delhi and Mumbai, this is the flight numbered `leg`, from 0.
pub fn shuttle_flight(id: Str, leg: Int, interval: Duration, takes: Duration = 1h) -> Flight {
  (from, to) = if leg % 2 == 0 { ("DEL", "BOM") } else { ("BOM", "DEL") }
  flight(id, from, to, interval * leg, takes)
}

// A schedule of 62 days.
pub fn schedule_json(
  take aircraft: List<Aircraft>,
  take types: List<AircraftType> = [AircraftType {}],
  keep_ends: Bool? = none,
) -> Text {
  json.encode(Schedule { keep_ends, types, aircraft })
}
