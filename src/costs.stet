// What it costs for an aircraft to fly some flights, in whole rupees.
import ./calendar { Period }
import ./fleet { Aircraft, AircraftType, Flight }
import ./maintenance { is_away, is_maintained }

pub data Cost { flying: Int = 0, lost_fares: Int = 0, nights_away: Int = 0 }

pub fn Cost.total(self) -> Int { @flying + @lost_fares + @nights_away }

// The whole price list, for the claims. It shares no arithmetic with `price`.
pub spec fn true_cost(aircraft: Aircraft, flights: [Flight], period: Period) -> Int {
  nights_away =
    range_list(0, period.days).count(night => not is_maintained(aircraft, flights, period, night))
  flights.sum(flight => true_flight_cost(aircraft.model, flight))
    + nights_away * aircraft.model.cost_per_night_away
}

spec fn true_flight_cost(model: AircraftType, flight: Flight) -> Int {
  seated = min(flight.demand, model.seats)
  model.cost_per_departure
    + model.cost_per_minute * (flight.arrives.minute - flight.departs.minute)
    + flight.fare * (flight.demand - seated)
}

pub fn price(aircraft: Aircraft, flights: [Flight], period: Period) -> Cost {
  claim result.flying + result.lost_fares + result.nights_away
    == true_cost(aircraft, flights, period)

  // No part is negative, so that spare seats, say, can't pay for anything else.
  claim result.flying >= 0 and result.lost_fares >= 0 and result.nights_away >= 0

  model = aircraft.model
  var flying = 0, lost_fares = 0
  for index, flight in flights {
    invariant flying + lost_fares == flights[..index].sum(done => true_flight_cost(model, done))

    minutes = flight.arrives.minute - flight.departs.minute
    flying += model.cost_per_departure + model.cost_per_minute * minutes
    if flight.demand > model.seats { lost_fares += (flight.demand - model.seats) * flight.fare }
  }

  var nights = 0
  for night in 0..period.days {
    if is_away(aircraft, flights, period, night) { nights += 1 }
  }

  Cost { flying, lost_fares, nights_away: nights * model.cost_per_night_away }
}
