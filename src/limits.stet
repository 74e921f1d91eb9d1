// The limits that a planner may put on what one aircraft flies, and on where and when it ends.
import ./fleet { Aircraft, AircraftType, Airport, Flight, FlightId }
import ./stays { stay_before }

spec fn may_fly(model: AircraftType, flight: Flight) -> Bool {
  (if model.barred_airports is some(barred) {
    every airport in barred { airport != flight.from and airport != flight.to }
  })
    and (if model.max_flight_minutes is some(minutes) {
      flight.arrives.minute <= flight.departs.minute + minutes
    })
    and if flight.allowed_types is some(names) {
      any name in names { name == model.name }
    }
}

pub spec fn last_airport(aircraft: Aircraft, flights: [Flight]) -> Airport {
  if flights.is_empty() { aircraft.starts_at } else { flights[flights.size - 1].to }
}

spec fn last_minute(aircraft: Aircraft, flights: [Flight]) -> Int {
  if flights.is_empty() { aircraft.ready.minute } else { flights[flights.size - 1].arrives.minute }
}

pub spec fn keeps_limits(aircraft: Aircraft, flights: [Flight]) -> Bool {
  (every flight in flights { may_fly(aircraft.model, flight) })
    and (if aircraft.ends_at is some(airport) { last_airport(aircraft, flights) == airport })
    and (if aircraft.ends_by is some(latest) { last_minute(aircraft, flights) <= latest.minute })
}

pub type Breach =
  | airport_barred(flight: FlightId, airport: Airport)
  | out_of_range(flight: FlightId)
  | type_not_allowed(flight: FlightId)
  | wrong_end(would_end_at: Text)
  | ends_late

// Returns the first limit that the aircraft would break.
pub fn first_breach(aircraft: Aircraft, flights: [Flight]) -> Breach? {
  claim (result is none) == keeps_limits(aircraft, flights)

  for flight in flights {
    if breach_by_flying(aircraft.model, flight) is some(breach) { return breach }
  }

  end = stay_before(aircraft, flights, flights.size)
  if aircraft.ends_at is some(airport) and end.airport != airport { return :wrong_end(end.airport) }
  if aircraft.ends_by is some(latest) and end.span.from > latest.minute { return :ends_late }
  none
}

fn breach_by_flying(model: AircraftType, flight: Flight) -> Breach? {
  claim (result is none) == may_fly(model, flight)

  if model.barred_airports is some(barred) {
    if barred.has(flight.from) { return :airport_barred(flight.id, flight.from) }
    if barred.has(flight.to) { return :airport_barred(flight.id, flight.to) }
  }

  minutes = flight.arrives.minute - flight.departs.minute
  if model.max_flight_minutes is some(longest) and minutes > longest {
    return :out_of_range(flight.id)
  }

  if flight.allowed_types is some(allowed) and not allowed.has(model.name) {
    return :type_not_allowed(flight.id)
  }

  none
}
