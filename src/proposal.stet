// Checks and prices a proposal, against the routes that it would replace.
import json { Json }
import ./costs { true_cost }
import ./ends { End, ends_as, times_ended }
import ./fleet { Flight, FlightId, Tail }
import ./refusals { refuse }
import ./route { cost_of, is_workable, Route, times_flown, total_cost }

// Each aircraft's flights, in the order that it would fly them. A solver sends only ids, so it
// can't alter a flight or name a price.
pub data Proposal { routes: Map<Tail, List<FlightId>> }
pub Proposal is Json

// These are the flights that the solver listed for the route's aircraft, or else its own.
pub spec fn Proposal.gives(self, route: Route, flights: [Flight]) -> Bool {
  match @routes.get(route.aircraft.tail) {
    some(ids) => flights.size == ids.size and every i in 0..ids.size { flights[i].id == ids[i] }
    none => flights == route.flights
  }
}

// The proposal is one way to write `proposed`, and it mentions no other aircraft.
pub spec fn Proposal.describes(self, current: [Route], proposed: [List<Flight>]) -> Bool {
  proposed.size == current.size
    and (every i in 0..current.size { @gives(current[i], proposed[i]) })
    and every tail, _ in @routes {
      any route in current { route.aircraft.tail == tail }
    }
}

pub spec fn has_flight(routes: [Route], flight: Flight) -> Bool {
  any route in routes { route.flights.has(flight) }
}

pub spec fn has_unambiguous_ids(routes: [Route]) -> Bool {
  every one: Flight, other: Flight {
    if has_flight(routes, one) and has_flight(routes, other) and one.id == other.id { one == other }
  }
}

// Returns the flights that each of the current routes would have. An aircraft that the proposal
// doesn't mention keeps its own.
pub fn Proposal.flights_for(self, current: [Route]) -> List<List<Flight>> {
  claim if succeeds { result.size == current.size }
  claim if succeeds { @describes(current, result) }

  // Whatever rearrangement the solver meant is the one that's found.
  claim every meant: List<List<Flight>> {
    if @describes(current, meant)
        and keeps_every_flight(current, meant)
        and has_unambiguous_ids(current) {
      succeeds and result == meant
    }
  }

  prove every meant: List<List<Flight>> {
    if keeps_every_flight(current, meant) { are_among(current, meant) }
  }

  for tail, _ in @routes {
    if not current.any(route => route.aircraft.tail == tail) {
      fail refuse(422, "unclaimed_aircraft", `{aircraft} isn't in this claim.`, [
        ("aircraft", tail),
      ])
    }
  }

  known = flights_by_id(current)
  var proposed = List<List<Flight>>()
  for index, route in current {
    invariant proposed.size == index and every i in 0..index { @gives(current[i], proposed[i]) }

    proposed.push(match @routes.get(route.aircraft.tail) {
      some(ids) => look_up(ids, known)
      none => route.flights
    })
  }

  proposed
}

spec fn are_among(current: [Route], proposed: [List<Flight>]) -> Bool {
  every flights in proposed {
    every flight in flights { has_flight(current, flight) }
  }
}

fn flights_by_id(routes: [Route]) -> Map<FlightId, Flight> {
  claim every id: FlightId {
    if result.get(id) is some(flight) { flight.id == id and has_flight(routes, flight) }
  }

  claim every flight: Flight {
    if has_flight(routes, flight) { result.has(flight.id) }
  }

  Map.of(routes.flat_map(route => route.flights), flight => (flight.id, flight))
}

fn look_up(ids: [FlightId], known: Map<FlightId, Flight>) -> List<Flight> {
  claim succeeds == every id in ids { known.has(id) }
  claim if succeeds {
    result.size == ids.size and every i in 0..ids.size { known.get(ids[i]) == result[i] }
  }

  ids.map(
    id => known.get(id)
      else fail refuse(422, "unclaimed_flight", `{flight} isn't in this claim.`, [("flight", id)])
  )
}

spec fn keeps_every_flight(current: [Route], proposed: [List<Flight>]) -> Bool {
  every flight: Flight {
    proposed.sum(flights => flights.count_of(flight)) == times_flown(current, flight)
  }
}

// A pinned flight has never moved, so the aircraft that has it now is the one it was uploaded on.
pub spec fn keeps_pins(route: Route, flights: [Flight]) -> Bool {
  every flight in route.flights {
    if flight.pinned { flights.has(flight) }
  }
}

spec fn keeps_ends(current: [Route], proposed: [List<Flight>]) -> Bool {
  require proposed.size == current.size

  every end: End {
    range_list(0, current.size).sum(i => Int(ends_as(current[i].aircraft, proposed[i], end)))
      == times_ended(current, end)
  }
}

pub spec fn is_improvement(current: [Route], proposed: [List<Flight>], keep_ends: Bool) -> Bool {
  require proposed.size == current.size

  keeps_every_flight(current, proposed)
    and (every i in 0..current.size {
      is_workable(current[i].aircraft, proposed[i], current[i].period)
    })
    and (every i in 0..current.size { keeps_pins(current[i], proposed[i]) })
    and (if keep_ends { keeps_ends(current, proposed) })
    and range_list(0, current.size)
        .sum(i => true_cost(current[i].aircraft, proposed[i], current[i].period))
      < current.sum(route => cost_of(route))
}

// `routes` are in the same order as the ones that they replace.
pub data Improvement { routes: List<Route>, saving: Int }

pub fn judge(current: [Route], proposed: [List<Flight>], keep_ends: Bool) -> Improvement {
  require proposed.size == current.size

  // Every real improvement is accepted, and nothing else is.
  claim succeeds == is_improvement(current, proposed, keep_ends)
  claim if succeeds {
    are_rerouted(current, proposed, result.routes) and result.routes.size == current.size
  }

  claim if succeeds {
    every flight: Flight {
      times_flown(result.routes, flight) == times_flown(current, flight)
    }
  }

  claim if succeeds and keep_ends {
    every end: End { times_ended(result.routes, end) == times_ended(current, end) }
  }

  claim if succeeds {
    result.saving > 0
      and result.saving
        == current.sum(route => cost_of(route)) - result.routes.sum(route => cost_of(route))
  }

  check_coverage(current, proposed)
  routes = reroute(current, proposed)
  for index, route in current { check_pins(route, proposed[index]) }

  if keep_ends { check_ends(current, proposed, routes) }

  prove range_list(0, current.size)
      .sum(i => true_cost(current[i].aircraft, proposed[i], current[i].period))
    == routes.sum(route => cost_of(route))

  (before, after) = (total_cost(current), total_cost(routes))
  if after >= before {
    fail refuse(
      422,
      "no_saving",
      `This would cost {proposed_cost} rupees, and these aircraft now cost {current_cost}.`,
      [("proposed_cost", "{after}"), ("current_cost", "{before}")],
    )
  }

  Improvement { routes, saving: before - after }
}

fn check_pins(route: Route, flights: [Flight]) {
  claim succeeds == keeps_pins(route, flights)

  kept = Set.of(flights.filter(flight => flight.pinned))
  if route.flights.first_where(flight => flight.pinned and not kept.has(flight)) is some(moved) {
    fail refuse(422, "flight_pinned", `{flight} has to stay on {aircraft}.`, [
      ("flight", moved.id),
      ("aircraft", route.aircraft.tail),
    ])
  }
}

// No merge has changed the whole plan's ends, so it keeps the upload's if these routes keep theirs.
fn check_ends(current: [Route], proposed: [List<Flight>], routes: [Route]) {
  require proposed.size == current.size and routes.size == current.size
  proved require are_rerouted(current, proposed, routes)
  claim succeeds == keeps_ends(current, proposed)
  claim if succeeds {
    every end: End { times_ended(routes, end) == times_ended(current, end) }
  }

  prove every end: End {
    range_list(0, current.size).sum(i => Int(ends_as(current[i].aircraft, proposed[i], end)))
      == times_ended(routes, end)
  }

  if ends.first_short(current, routes) is some(short) {
    fail refuse(422, "ends_unbalanced", `Too few aircraft of type {type} would end at {airport}.`, [
      ("type", short.type_name),
      ("airport", short.airport),
    ])
  }
}

fn check_coverage(current: [Route], proposed: [List<Flight>]) {
  claim succeeds == keeps_every_flight(current, proposed)

  var surplus = Map<Flight, Int>()
  for index, flights in proposed {
    invariant every flight: Flight {
      (surplus.get(flight) else 0) == proposed[..index].sum(done => done.count_of(flight))
    }

    count(edit surplus, flights, 1)
  }

  for index, route in current {
    invariant every flight: Flight {
      (surplus.get(flight) else 0)
        == proposed.sum(flights => flights.count_of(flight)) - times_flown(current[..index], flight)
    }

    count(edit surplus, route.flights, -1)
  }

  for flight, extra in surplus {
    if extra > 0 {
      fail refuse(422, "flight_repeated", `{flight} would be flown more than once.`, [
        ("flight", flight.id),
      ])
    }

    if extra < 0 {
      fail refuse(422, "flight_dropped", `{flight} would have no aircraft.`, [
        ("flight", flight.id),
      ])
    }
  }
}

fn count(edit counts: Map<Flight, Int>, flights: [Flight], step: Int) {
  claim every flight: Flight {
    (counts.get(flight) else 0)
      == ((old counts).get(flight) else 0) + step * flights.count_of(flight)
  }

  for index, counted in flights {
    invariant every flight: Flight {
      (counts.get(flight) else 0)
        == ((old counts).get(flight) else 0) + step * flights[..index].count_of(flight)
    }

    counts[counted] = (counts.get(counted) else 0) + step
  }
}

// `routes` give the first so many of the same aircraft their proposed flights.
pub spec fn are_rerouted(current: [Route], proposed: [List<Flight>], routes: [Route]) -> Bool {
  routes.size <= current.size and routes.size <= proposed.size and every i in 0..routes.size {
    routes[i].aircraft == current[i].aircraft
      and routes[i].period == current[i].period
      and routes[i].flights == proposed[i]
  }
}

fn reroute(current: [Route], proposed: [List<Flight>]) -> List<Route> {
  require proposed.size == current.size
  claim succeeds == every i in 0..current.size {
    is_workable(current[i].aircraft, proposed[i], current[i].period)
  }

  claim if succeeds {
    result.size == current.size and are_rerouted(current, proposed, result)
  }

  var routes = List<Route>()
  for index, route in current {
    rerouted = Route(route.aircraft, proposed[index], route.period) catch problem {
      fail refusals.unworkable(problem, route.period)
    }

    routes.push(rerouted)
  }

  routes
}
