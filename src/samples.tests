// Flights and aircraft for tests.
import time
import ./calendar { Period, Time }
import ./fleet { Aircraft, AircraftType, Flight }
import ./route { Route }

pub fn march(days: Int) -> Period {
  Period { first_day: time.Date { year: 2027, month: 3, day: 1 }, days }
}

// `clock` is the Indian time on the first of March, as in 1430. Add 2400 for each later day.
pub fn at(clock: Int) -> Time {
  midnight = Time.read("2027-03-01T00:00:00+05:30") else panic("that's a time")
  Time { minute: midnight.minute + clock / 100 * 60 + clock % 100 }
}

pub fn flight(id: Str, from: Str, to: Str, departs: Int, arrives: Int, demand: Int = 60) -> Flight {
  Flight { id, from, to, departs: at(departs), arrives: at(arrives), demand, fare: 5_000 }
}

pub fn a320() -> AircraftType {
  AircraftType {
    name: "A320",
    seats: 180,
    cost_per_departure: 50_000,
    cost_per_minute: 3_000,
    cost_per_night_away: 20_000,
    turnaround_minutes: 30,
    maintenance_bases: ["DEL"],
    maintenance_minutes: 300,
    max_nights_away: 1,
  }
}

pub fn aircraft(tail: Str, starts_at: Str, model: AircraftType = a320()) -> Aircraft {
  Aircraft { tail, model, starts_at, ready: at(0), nights_away: 0 }
}

// A route for the first of March, from where its first flight departs.
pub fn flying(tail: Str, flights: [Flight], model: AircraftType = a320()) -> Route {
  Route(aircraft(tail, flights[0].from, model), flights, march(1))
}

// Routes for VT-0, VT-1 and so on, from these airports. Those that start at the same one meet.
pub fn routes_from(airports: [Str]) -> List<Route> {
  List.filled_by(airports.size, index => flying("VT-{index}", [
    flight("F{index}", airports[index], "GOI", 600, 800),
  ]))
}
