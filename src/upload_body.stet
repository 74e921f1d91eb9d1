// The shape of an upload, and how a large one is read. upload.stet has the rules of a schedule.
//
// The largest body can hold more flights than a request's memory can. So it's read twice: as an
// Outline, which only counts its flights, and then as an Upload, if there aren't too many. They're
// one type but for F, which is what's kept of each flight, so both get the same 400s.
import json { Json }
import ./calendar { Days, FirstDay, Period, Time }
import ./fleet { AircraftType, Airport, Code, Flight, Nights, Tail }
import ./refusals { refuse }
import ./state { ScheduleName }

const max_aircraft = 1_000
const max_flights = 50_000

pub data UploadedAircraft<F = Flight> {
  tail: Tail,
  type_name: Code,
  starts_at: Airport,
  ready: Time? = none,  // If it's later than the schedule's start.
  nights_away: Nights = 0,
  ends_at: Airport? = none,
  ends_by: Time? = none,
  flights: List<F>,
}

pub UploadedAircraft<F: Json> is Json { type_name as "type" }

pub type Types = List<AircraftType>
  where it.size <= max_aircraft, "can't have more than 1,000 types"

pub type Fleet<F> = List<UploadedAircraft<F>>
  where 1 <= it.size <= max_aircraft, "must have 1 to 1,000 aircraft"

pub data Upload<F = Flight> {
  name: ScheduleName,
  first_day: FirstDay,
  days: Days,
  types: Types,
  aircraft: Fleet<F>,
  keep_ends: Bool = false,
}

pub Upload<F: Json> is Json

pub fn Upload.period(self) -> Period { Period { first_day: @first_day, days: @days } }

pub fn Upload.check_size(self) {
  claim succeeds == (@aircraft.sum(given => given.flights.size) <= 50_000)

  if @aircraft.sum(given => given.flights.size) > max_flights {
    fail refuse(422, "too_many_flights", `A schedule can't have more than {_limit} flights.`, [
      ("_limit", max_flights.with_commas()),
    ])
  }
}

pub type Outline = Upload<Discarded>

// A flight that was read, found to be well formed, and thrown away.
pub data Discarded {}

pub Discarded is StandIn {
  fn stand_in(self) -> Flight { panic("a discarded flight is never written") }
  fn from_stand_in(take _flight: Flight) -> Discarded? { Discarded {} }
}
