// What it means for a flight to have exactly one aircraft in a stored schedule. Only proofs use
// this.
import server/store
import ./claiming { are_current }
import ./fleet { Flight }
import ./merging { is_claimed }
import ./proposal { has_flight, has_unambiguous_ids }
import ./route { has_distinct_ids, Route, times_flown, times_listed }
import ./state { Assignment, Portion, State }

// A State's `assignments`. A fact about these alone survives an edit to another table.
pub type Plans = store.Table<(Text, Text), Assignment>

spec fn times_assigned(plans: Plans, schedule: Str, tail: Str, flight: Flight) -> Int {
  match plans.row((schedule, tail)) {
    some(row) => row.route.flights.count_of(flight)
    none => 0
  }
}

pub spec fn is_flown(plans: Plans, schedule: Str, flight: Flight) -> Bool {
  any tail: Text { times_assigned(plans, schedule, tail, flight) > 0 }
}

// No aircraft has the flight twice, and no two have it.
pub spec fn is_unrepeated(plans: Plans, schedule: Str, flight: Flight) -> Bool {
  (every tail: Text { times_assigned(plans, schedule, tail, flight) <= 1 })
    and every one: Text, other: Text {
      one == other
        or times_assigned(plans, schedule, one, flight) == 0
        or times_assigned(plans, schedule, other, flight) == 0
    }
}

// Each flight id is on just one aircraft, and just once.
pub spec fn has_each_id_once(plans: Plans, schedule: Str) -> Bool {
  (every flight: Flight { is_unrepeated(plans, schedule, flight) })
    and every one: Flight, other: Flight {
      if is_flown(plans, schedule, one)
          and is_flown(plans, schedule, other)
          and one.id == other.id {
        one == other
      }
    }
}

pub spec fn repeats_no_flight(plans: Plans) -> Bool {
  opaque
  every schedule: Text { has_each_id_once(plans, schedule) }
}

// The flight wasn't added, dropped or repeated.
pub spec fn is_covered_alike(before: Plans, after: Plans, schedule: Str, flight: Flight) -> Bool {
  is_flown(after, schedule, flight) == is_flown(before, schedule, flight)
    and (is_unrepeated(after, schedule, flight) or not is_unrepeated(before, schedule, flight))
}

// A list of routes has a flight if its total is over 0, and repeats it if that's over 1.
proof fn times_flown_by_route(routes: [Route], flight: Flight) {
  claim times_flown(routes, flight) >= 0
  claim (times_flown(routes, flight) > 0)
    == any i in 0..routes.size { routes[i].flights.count_of(flight) > 0 }
  claim (times_flown(routes, flight) <= 1) == every i in 0..routes.size {
    routes[i].flights.count_of(flight) <= 1 and every j in 0..i {
      routes[i].flights.count_of(flight) == 0 or routes[j].flights.count_of(flight) == 0
    }
  }

  if routes.size > 0 { times_flown_by_route(routes[..routes.size - 1], flight) }
}

// Passing a flight around within a portion neither loses it from a schedule nor repeats it there.
pub proof fn kept_by_rerouting(
  before: State,
  after: State,
  portion: Portion,
  current: [Route],
  better: [Route],
  flight: Flight,
) {
  require current.size == portion.aircraft.size, better.size == current.size
  require are_current(before, portion, current), are_current(after, portion, better)
  require times_flown(better, flight) == times_flown(current, flight)
  require every key: (Text, Text) {
    is_claimed(portion, key) or after.assignments.row(key) == before.assignments.row(key)
  }

  claim is_covered_alike(before.assignments, after.assignments, portion.schedule, flight)

  times_flown_by_route(current, flight)
  times_flown_by_route(better, flight)
  prove every i in 0..current.size {
    times_assigned(before.assignments, portion.schedule, portion.aircraft[i].tail, flight)
        == current[i].flights.count_of(flight)
      and times_assigned(after.assignments, portion.schedule, portion.aircraft[i].tail, flight)
        == better[i].flights.count_of(flight)
  }

  prove if is_unrepeated(before.assignments, portion.schedule, flight) {
    times_flown(current, flight) <= 1
  }
}

proof fn flown_within_id(routes: [Route], one: Flight, other: Flight) {
  require one.id == other.id
  claim times_flown(routes, one) + (if one == other { 0 } else { times_flown(routes, other) })
    <= times_listed(routes, one.id)

  if routes.last() is some(last) { flown_within_id(routes[..routes.size - 1], one, other) }
}

// Each of the schedule's routes is one of these, stored under its own tail.
pub spec fn is_stored_from(plans: Plans, schedule: Str, routes: [Route]) -> Bool {
  every tail: Text {
    if plans.row((schedule, tail)) is some(row) {
      any route in routes { route.aircraft.tail == tail and row.route == route }
    }
  }
}

pub proof fn kept_by_storing(plans: Plans, schedule: Str, routes: [Route]) {
  require is_stored_from(plans, schedule, routes), has_distinct_ids(routes)
  claim has_each_id_once(plans, schedule)

  prove every flight: Flight { is_unrepeated(plans, schedule, flight) } by {
    flown_within_id(routes, flight, flight)
  }

  // Two different flights with one id would make that id's count 2.
  prove every one: Flight, other: Flight {
    if is_flown(plans, schedule, one) and is_flown(plans, schedule, other) and one.id == other.id {
      one == other
    }
  } by {
    flown_within_id(routes, one, other)
  }
}

// A change to one schedule repeats nothing in the others.
pub proof fn kept_elsewhere(before: Plans, after: Plans, schedule: Str) {
  require repeats_no_flight(before), has_each_id_once(after, schedule)
  require every key: (Text, Text) { key.0 == schedule or after.row(key) == before.row(key) }
  claim repeats_no_flight(after)
}

pub proof fn ids_are_unambiguous(state: State, portion: Portion, current: [Route]) {
  require repeats_no_flight(state.assignments), are_current(state, portion, current)
  claim has_unambiguous_ids(current)

  prove has_each_id_once(state.assignments, portion.schedule)
}
