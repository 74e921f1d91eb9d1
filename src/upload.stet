// Turns what a planner uploads into a plan, or refuses it.
import error
import json { Json }
import ./calendar { Days, FirstDay, Period, Time }
import ./fleet { Aircraft, AircraftType, Airport, Code, Flight, Nights, Tail }
import ./refusals { refuse }
import ./route { has_distinct_ids, has_no_overdue_start, is_workable, Route }
import ./state { ScheduleName }

pub const max_aircraft = 1_000
pub const max_flights = 50_000

pub data UploadedAircraft<F = Flight> {
  tail: Tail,
  type_name: Code,
  starts_at: Airport,
  ready: Time? = none,  // If it's later than the schedule's start.
  nights_away: Nights = 0,
  ends_at: Airport? = none,
  ends_by: Time? = none,
  flights: List<F>,
}

pub UploadedAircraft<F: Json> is Json { type_name as "type" }

pub type Types = List<AircraftType>
  where it.size <= max_aircraft, "can't have more than 1,000 types"

pub type Fleet<F = Flight> = List<UploadedAircraft<F>>
  where 1 <= it.size <= max_aircraft, "must have 1 to 1,000 aircraft"

pub data Upload {
  name: ScheduleName,
  first_day: FirstDay,
  days: Days,
  types: Types,
  aircraft: Fleet,
  keep_ends: Bool = false,
}

pub Upload is Json

// A flight that was read, found to be well formed, and thrown away.
pub data Discarded {}

pub Discarded is StandIn {
  fn stand_in(self) -> Flight { panic("a discarded flight is never written") }
  fn from_stand_in(take _flight: Flight) -> Discarded? { Discarded {} }
}

// An Upload that doesn't keep its flights. The largest body can hold more of them than a request's
// memory can, so it's read as this first. With the same fields, it's refused for the same faults.
pub data Outline {
  name: ScheduleName,
  first_day: FirstDay,
  days: Days,
  types: Types,
  aircraft: Fleet<Discarded>,
  keep_ends: Bool = false,
}

pub Outline is Json

pub fn Outline.check_size(self) {
  claim succeeds == (@aircraft.sum(given => given.flights.size) <= 50_000)

  check_flight_count(@aircraft.sum(given => given.flights.size))
}

fn check_flight_count(count: Int) {
  if count > max_flights {
    fail refuse(422, "too_many_flights", "A schedule can't have more than 50,000 flights.")
  }
}

pub fn Upload.period(self) -> Period { Period { first_day: @first_day, days: @days } }

// The aircraft that the planner described, if `model` is its type.
spec fn Upload.described(self, given: UploadedAircraft, model: AircraftType) -> Aircraft {
  UploadedAircraft {
    tail,
    type_name: _,
    starts_at,
    ready,
    nights_away,
    ends_at,
    ends_by,
    flights: _,
  } = given

  Aircraft {
    tail,
    model,
    starts_at,
    ready: ready else @period().start(),
    nights_away,
    ends_at,
    ends_by,
  }
}

spec fn Upload.is_route_of(self, given: UploadedAircraft, route: Route) -> Bool {
  model = route.aircraft.model
  @types.has(model)
    and model.name == given.type_name
    and route.aircraft == @described(given, model)
    and route.flights == given.flights
    and route.period == Period { first_day: @first_day, days: @days }
}

spec fn Upload.can_fly(self, given: UploadedAircraft) -> Bool {
  (every flight in given.flights { @period().has(flight.departs) }) and any model in @types {
    model.name == given.type_name
      and given.nights_away <= model.max_nights_away
      and is_workable(@described(given, model), given.flights, @period())
  }
}

spec fn Upload.allows_only_listed_types(self) -> Bool {
  every given in @aircraft {
    every flight in given.flights {
      if flight.allowed_types is some(names) {
        every name in names {
          any model in @types { model.name == name }
        }
      }
    }
  }
}

spec fn Upload.is_acceptable(self) -> Bool {
  @aircraft.sum(given => given.flights.size) <= 50_000
    and are_distinct(flight_ids(@aircraft))
    and are_distinct(@aircraft.map(given => given.tail))
    and are_distinct(@types.map(model => model.name))
    and @allows_only_listed_types()
    and every given in @aircraft { @can_fly(given) }
}

// Returns each aircraft's route, in the upload's order.
pub fn Upload.routes(self) -> List<Route> {
  // Every workable upload is accepted, and nothing else is.
  claim succeeds == @is_acceptable()
  claim if succeeds {
    result.size == @aircraft.size
      and every index in 0..result.size { @is_route_of(@aircraft[index], result[index]) }
  }

  // No aircraft has two routes, and no flight is flown twice.
  claim if succeeds { result.all_distinct(route => route.aircraft.tail) }
  claim if succeeds { has_distinct_ids(result) }

  // No aircraft is past its limit of nights away before the schedule begins.
  claim if succeeds { has_no_overdue_start(result) }

  ids = flight_ids(@aircraft)
  check_flight_count(ids.size)
  refuse_repeats(ids, "flight")
  refuse_repeats(@aircraft.map(given => given.tail), "aircraft")
  refuse_repeats(@types.map(model => model.name), "type")
  @check_allowed_types()

  var routes = List<Route>()
  for given in @aircraft { routes.push(@route_of(given)) }

  routes
}

fn unknown_type(name: Str) -> error.Error {
  refuse(422, "unknown_type", `There's no type {type}.`, [("type", name)])
}

fn Upload.check_allowed_types(self) {
  claim succeeds == @allows_only_listed_types()

  listed = Set.of(@types.map(model => model.name))
  for given in @aircraft {
    for flight in given.flights {
      names = flight.allowed_types else continue
      if names.first_where(name => not listed.has(name)) is some(name) { fail unknown_type(name) }
    }
  }
}

fn Upload.route_of(self, given: UploadedAircraft) -> Route {
  proved require are_distinct(@types.map(model => model.name))
  claim succeeds == @can_fly(given)
  claim if succeeds { @is_route_of(given, result) }

  period = @period()
  model = @types.first_where(model => model.name == given.type_name)
    else fail unknown_type(given.type_name)
  if given.flights.first_where(flight => not period.has(flight.departs)) is some(stray) {
    fail refuse(422, "outside_period", `{flight} doesn't depart on one of the schedule's days.`, [
      ("flight", stray.id),
    ])
  }

  if given.nights_away > model.max_nights_away {
    fail refuse(
      422,
      "already_overdue",
      `{aircraft} starts with nights_away at {nights}, and its type allows {limit}.`,
      [
        ("aircraft", given.tail),
        ("nights", "{given.nights_away}"),
        ("limit", "{model.max_nights_away}"),
      ],
    )
  }

  aircraft = Aircraft {
    tail: given.tail,
    model,
    starts_at: given.starts_at,
    ready: given.ready else period.start(),
    nights_away: given.nights_away,
    ends_at: given.ends_at,
    ends_by: given.ends_by,
  }

  Route(aircraft, given.flights, period) catch problem { fail refusals.unworkable(problem, period) }
}

fn flight_ids(fleet: [UploadedAircraft]) -> List<Code> {
  claim result.size == fleet.sum(given => given.flights.size)
  claim every id: Code {
    result.count_of(id) == fleet.sum(given => given.flights.count(flight => flight.id == id))
  }

  fleet.flat_map(given => given.flights.map(flight => flight.id))
}

spec fn are_distinct(codes: [Code]) -> Bool {
  every later in 0..codes.size {
    every earlier in 0..later { codes[earlier] != codes[later] }
  }
}

fn refuse_repeats(codes: [Code], kind: Str) {
  claim succeeds == are_distinct(codes)
  claim if succeeds {
    every code: Code { codes.count_of(code) <= 1 }
  }

  var seen = Set<Text>()
  for index, code in codes {
    invariant every earlier in 0..index { seen.has(codes[earlier]) }
    invariant every other: Code { codes[..index].count_of(other) == Int(seen.has(other)) }

    if seen.has(code) {
      fail refuse(422, "repeated", `The {kind} {code} is listed twice.`, [
        ("kind", kind),
        ("code", code),
      ])
    }

    seen.add(code)
  }
}
