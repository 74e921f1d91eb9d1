// An aircraft and its flights. The plan is made of Routes, and a Route can't be made unless it can
// be flown.
import server/store
import ./calendar { Period }
import ./connections { connects, first_miss, Miss }
import ./costs { Cost, price, true_cost }
import ./fleet { Aircraft, Flight, FlightId, Tail }
import ./limits { Breach, first_breach, keeps_limits }
import ./maintenance { first_overdue_night, is_never_overdue }

pub spec fn is_workable(aircraft: Aircraft, flights: [Flight], period: Period) -> Bool {
  connects(aircraft, flights)
    and is_never_overdue(aircraft, flights, period)
    and keeps_limits(aircraft, flights)
}

pub type Route {
  pub readonly aircraft: Aircraft,
  pub readonly flights: List<Flight>,
  pub readonly period: Period,
}
  // Together these are `is_workable`. They call the code that's proved equal to it, since a type's
  // claims are also run on each row that's loaded.
  claim first_miss(@aircraft, @flights) is none
  claim first_overdue_night(@aircraft, @flights, @period) is none
  claim first_breach(@aircraft, @flights) is none

pub Route is store.Row, Equal

pub type Fault = misses(Miss) | overdue(night: Int) | breaks(Breach)
pub data Unworkable { tail: Tail, fault: Fault }

pub fn Route.new(take aircraft: Aircraft, take flights: List<Flight>, period: Period) -> Route {
  claim succeeds == is_workable(aircraft, flights, period)
  claim if succeeds {
    result.aircraft == aircraft and result.flights == flights and result.period == period
  }

  if first_miss(aircraft, flights) is some(miss) {
    fail Unworkable { tail: aircraft.tail, fault: :misses(miss) }
  }

  if first_overdue_night(aircraft, flights, period) is some(night) {
    fail Unworkable { tail: aircraft.tail, fault: :overdue(night) }
  }

  if first_breach(aircraft, flights) is some(breach) {
    fail Unworkable { tail: aircraft.tail, fault: :breaks(breach) }
  }

  Route { aircraft, flights, period }
}

pub fn Route.cost(self) -> Cost { price(@aircraft, @flights, @period) }

pub spec fn Route.flies(self, id: Str) -> Bool {
  any flight in @flights { flight.id == id }
}

pub spec fn times_flown(routes: [Route], flight: Flight) -> Int {
  routes.sum(route => route.flights.count_of(flight))
}

pub spec fn times_listed(routes: [Route], id: Str) -> Int {
  routes.sum(route => route.flights.count(flight => flight.id == id))
}

pub spec fn has_distinct_ids(routes: [Route]) -> Bool {
  every id: FlightId { times_listed(routes, id) <= 1 }
}

pub spec fn has_no_overdue_start(routes: [Route]) -> Bool {
  opaque
  every route in routes { not route.aircraft.starts_overdue() }
}

pub spec fn cost_of(route: Route) -> Int { true_cost(route.aircraft, route.flights, route.period) }

pub fn total_cost(routes: [Route]) -> Int {
  claim result == routes.sum(route => cost_of(route))

  var total = 0
  for route in routes { total += route.cost().total() }

  total
}
