// Turns what a planner uploads into a plan, or refuses it.
import error
import ./calendar { Period }
import ./fleet { Aircraft, AircraftType, Code }
import ./refusals { refuse }
import ./route { has_distinct_ids, has_no_overdue_start, is_workable, Route }
import ./upload_body { Upload, UploadedAircraft }

// The aircraft that the planner described, if `model` is its type.
spec fn described(upload: Upload, given: UploadedAircraft, model: AircraftType) -> Aircraft {
  UploadedAircraft {
    tail,
    type_name: _,
    starts_at,
    ready,
    nights_away,
    ends_at,
    ends_by,
    flights: _,
  } = given

  Aircraft {
    tail,
    model,
    starts_at,
    ready: ready else upload.period().start(),
    nights_away,
    ends_at,
    ends_by,
  }
}

spec fn is_route_of(upload: Upload, given: UploadedAircraft, route: Route) -> Bool {
  model = route.aircraft.model
  upload.types.has(model)
    and model.name == given.type_name
    and route.aircraft == described(upload, given, model)
    and route.flights == given.flights
    and route.period == Period { first_day: upload.first_day, days: upload.days }
}

spec fn can_fly(upload: Upload, given: UploadedAircraft) -> Bool {
  (every flight in given.flights { upload.period().has(flight.departs) })
    and any model in upload.types {
      model.name == given.type_name
        and given.nights_away <= model.max_nights_away
        and is_workable(described(upload, given, model), given.flights, upload.period())
    }
}

spec fn allows_only_listed_types(upload: Upload) -> Bool {
  every given in upload.aircraft {
    every flight in given.flights {
      if flight.allowed_types is some(names) {
        every name in names {
          any model in upload.types { model.name == name }
        }
      }
    }
  }
}

spec fn is_acceptable(upload: Upload) -> Bool {
  upload.aircraft.sum(given => given.flights.size) <= 50_000
    and are_distinct(flight_ids(upload.aircraft))
    and are_distinct(upload.aircraft.map(given => given.tail))
    and are_distinct(upload.types.map(model => model.name))
    and allows_only_listed_types(upload)
    and every given in upload.aircraft { can_fly(upload, given) }
}

// Returns each aircraft's route, in the upload's order.
pub fn routes_of(upload: Upload) -> List<Route> {
  // Every workable upload is accepted, and nothing else is.
  claim succeeds == is_acceptable(upload)
  claim if succeeds {
    result.size == upload.aircraft.size and every index in 0..result.size {
      is_route_of(upload, upload.aircraft[index], result[index])
    }
  }

  // No aircraft has two routes, and no flight is flown twice.
  claim if succeeds { result.all_distinct(route => route.aircraft.tail) }
  claim if succeeds { has_distinct_ids(result) }

  // No aircraft is past its limit of nights away before the schedule begins.
  claim if succeeds { has_no_overdue_start(result) }

  // A request's outline has passed this already, but only so that the body fits in memory. Checking
  // it here, which takes one addition for each aircraft, makes the limit hold for any caller.
  upload.check_size()
  refuse_repeats(flight_ids(upload.aircraft), "flight")
  refuse_repeats(upload.aircraft.map(given => given.tail), "aircraft")
  refuse_repeats(upload.types.map(model => model.name), "type")
  check_allowed_types(upload)

  var routes = List<Route>()
  for given in upload.aircraft { routes.push(route_of(upload, given)) }

  routes
}

fn unknown_type(name: Str) -> error.Error {
  refuse(422, "unknown_type", `There's no type {type}.`, [("type", name)])
}

fn check_allowed_types(upload: Upload) {
  claim succeeds == allows_only_listed_types(upload)

  listed = Set.of(upload.types.map(model => model.name))
  for given in upload.aircraft {
    for flight in given.flights {
      names = flight.allowed_types else continue
      if names.first_where(name => not listed.has(name)) is some(name) { fail unknown_type(name) }
    }
  }
}

fn route_of(upload: Upload, given: UploadedAircraft) -> Route {
  proved require are_distinct(upload.types.map(model => model.name))
  claim succeeds == can_fly(upload, given)
  claim if succeeds { is_route_of(upload, given, result) }

  period = upload.period()
  model = upload.types.first_where(model => model.name == given.type_name)
    else fail unknown_type(given.type_name)
  if given.flights.first_where(flight => not period.has(flight.departs)) is some(stray) {
    fail refuse(422, "outside_period", `{flight} doesn't depart on one of the schedule's days.`, [
      ("flight", stray.id),
    ])
  }

  if given.nights_away > model.max_nights_away {
    fail refuse(
      422,
      "already_overdue",
      `{aircraft} starts with nights_away at {nights}, and its type allows {limit}.`,
      [
        ("aircraft", given.tail),
        ("nights", "{given.nights_away}"),
        ("limit", "{model.max_nights_away}"),
      ],
    )
  }

  aircraft = Aircraft {
    tail: given.tail,
    model,
    starts_at: given.starts_at,
    ready: given.ready else period.start(),
    nights_away: given.nights_away,
    ends_at: given.ends_at,
    ends_by: given.ends_by,
  }

  Route(aircraft, given.flights, period) catch problem { fail refusals.unworkable(problem, period) }
}

fn flight_ids(fleet: [UploadedAircraft]) -> List<Code> {
  claim result.size == fleet.sum(given => given.flights.size)
  claim every id: Code {
    result.count_of(id) == fleet.sum(given => given.flights.count(flight => flight.id == id))
  }

  fleet.flat_map(given => given.flights.map(flight => flight.id))
}

spec fn are_distinct(codes: [Code]) -> Bool {
  every later in 0..codes.size {
    every earlier in 0..later { codes[earlier] != codes[later] }
  }
}

fn refuse_repeats(codes: [Code], kind: Str) {
  claim succeeds == are_distinct(codes)
  claim if succeeds {
    every code: Code { codes.count_of(code) <= 1 }
  }

  var seen = Set<Text>()
  for index, code in codes {
    invariant every earlier in 0..index { seen.has(codes[earlier]) }
    invariant every other: Code { codes[..index].count_of(other) == Int(seen.has(other)) }

    if seen.has(code) {
      fail refuse(422, "repeated", `The {kind} {code} is listed twice.`, [
        ("kind", kind),
        ("code", code),
      ])
    }

    seen.add(code)
  }
}
