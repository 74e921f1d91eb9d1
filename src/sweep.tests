import random { Rng }
import ./fleet { AircraftType, Flight }
import ./meeting { meet }
import ./samples { a320, aircraft, at, flight, march }

// Up to three flights in the day's first minutes, so that ties and near misses are common.
fn short_route(number: Int, edit rng: Rng) -> Route {
  airports = ["DEL", "BOM", "BLR"]
  var place = airports[rng.below(3)], minute = rng.below(12), flights = List<Flight>()
  var given = aircraft("VT-{number}", place, AircraftType { ..a320(), turnaround_minutes: 0 })
  given.ready = at(minute)
  for leg in 0..rng.below(4) {
    (to, departs) = (airports[rng.below(3)], minute + rng.below(3))
    minute = departs + 1 + rng.below(6)
    flights.push(flight("F{number}-{leg}", place, to, departs, minute))
    place = to
  }

  if rng.chance(0.5) { given.ends_by = at(minute + rng.below(3)) }
  Route(given, flights, march(1))
}

test "the routes that meet some other are just those that comparing each pair finds" (seed: Int) {
  var rng = random.new(seed)
  for count in 0..10 {
    routes = List.filled_by(count, number => short_route(number, edit rng))
    found = with_partners(routes.map(route => route))
    for one, route in routes {
      expect found.has(one) == routes.any(other => other != route and meet(route, other))
    }
  }
}
