// Whether an aircraft can get from each of its flights to the next.
import ./fleet { Aircraft, Airport, Flight, FlightId }

// The aircraft is at the right airport for the flight at `index`, and has had time to turn around.
pub spec fn can_depart(aircraft: Aircraft, flights: [Flight], index: Int) -> Bool {
  require 0 <= index < flights.size

  if index == 0 {
    return flights[0].from == aircraft.starts_at
      and flights[0].departs.minute >= aircraft.ready.minute
  }

  (inbound, outbound) = (flights[index - 1], flights[index])
  on_ground = outbound.departs.minute - inbound.arrives.minute
  outbound.from == inbound.to
    and on_ground >= aircraft.model.turnaround_minutes
    and on_ground >= inbound.turnaround_minutes
}

pub spec fn connects(aircraft: Aircraft, flights: [Flight]) -> Bool {
  every index in 0..flights.size { can_depart(aircraft, flights, index) }
}

pub type Miss =
  | wrong_airport(flight: FlightId, aircraft_is_at: Airport)
  | too_soon(flight: FlightId, minutes_short: Int)

// Returns the first flight that the aircraft would miss.
pub fn first_miss(aircraft: Aircraft, flights: [Flight]) -> Miss? {
  claim (result is none) == connects(aircraft, flights)

  for index, flight in flights {
    airport = if index == 0 { aircraft.starts_at } else { flights[index - 1].to }
    ready = if index == 0 {
      aircraft.ready.minute
    } else {
      ready_after(aircraft, flights[index - 1])
    }

    if flight.from != airport { return :wrong_airport(flight.id, airport) }
    if flight.departs.minute < ready { return :too_soon(flight.id, ready - flight.departs.minute) }
  }

  none
}

fn ready_after(aircraft: Aircraft, flight: Flight) -> Int {
  flight.arrives.minute + max(aircraft.model.turnaround_minutes, flight.turnaround_minutes)
}

// The harm that the rule is there to stop: an aircraft that's needed for two flights at once.
pub proof fn never_flies_two_at_once(
  aircraft: Aircraft,
  flights: [Flight],
  first: Int,
  later: Int,
) {
  require connects(aircraft, flights), 0 <= first < later < flights.size
  claim flights[first].arrives.minute <= flights[later].departs.minute

  if first < later - 1 { never_flies_two_at_once(aircraft, flights, first, later - 1) }
}
