// Flights and aircraft, as planners describe them. None of this changes after an upload.
import json { Json }
import ./calendar { minutes_per_day, Time }

// Codes are compared exactly, so each has only one spelling.
fn is_code(text: Str) -> Bool {
  1 <= text.size <= 32 and text.bytes.all(byte => byte is 'A'..='Z' | '0'..='9' | '-' | '_')
}

pub type Code = Text where is_code(it), "must be 1 to 32 capital letters, digits, - or _"
pub type Airport = Code
pub type FlightId = Code
pub type Tail = Code  // An aircraft's registration, such as VT-ABC.

pub type Minutes = Int where 0 <= it <= minutes_per_day

pub data Flight {
  id: FlightId,
  from: Airport,
  to: Airport,
  departs: Time,
  arrives: Time,
  turnaround_minutes: Minutes = 0,  // After this flight, if it needs longer than its aircraft does.
}
  where 0 < @arrives.minute - @departs.minute <= minutes_per_day,
    "must arrive after it departs, and within a day"

pub Flight is Json

pub data AircraftType { name: Code, turnaround_minutes: Minutes }
pub AircraftType is Json

// `starts_at` and `ready` say where and when it can first depart.
pub data Aircraft { tail: Tail, model: AircraftType, starts_at: Airport, ready: Time }
pub Aircraft is Json { model as "type" }
