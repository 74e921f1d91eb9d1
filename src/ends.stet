// How many aircraft of each type end at each airport, which `keep_ends` holds as it was uploaded.
import ./fleet { Aircraft, Flight }
import ./limits { last_airport }
import ./route { Route }
import ./stays { stay_before }

pub data End { type_name: Text, airport: Text }

pub spec fn ends_as(aircraft: Aircraft, flights: [Flight], end: End) -> Bool {
  aircraft.model.name == end.type_name and last_airport(aircraft, flights) == end.airport
}

pub spec fn times_ended(routes: [Route], end: End) -> Int {
  routes.sum(route => Int(ends_as(route.aircraft, route.flights, end)))
}

pub fn end_of(route: Route) -> End {
  claim every end: End {
    (end == result) == ends_as(route.aircraft, route.flights, end)
  }

  last_stay = stay_before(route.aircraft, route.flights, route.flights.size)
  End { type_name: route.aircraft.model.name, airport: last_stay.airport }
}

// Returns an end that fewer aircraft have than before. Both lists have as many aircraft, so if none
// is short, none is over.
pub fn first_short(before: [Route], after: [Route]) -> End? {
  require after.size == before.size
  claim (result is none) == every end: End { times_ended(after, end) == times_ended(before, end) }
  claim if result is some(end) { times_ended(after, end) < times_ended(before, end) }

  (wanted, given) = (ends_of(before), ends_of(after))
  for end in wanted {
    if given.count(each => each == end) < wanted.count(each => each == end) { return end }
  }

  proof none_is_over(wanted, given)
  none
}

fn ends_of(routes: [Route]) -> List<End> {
  claim result.size == routes.size
  claim every end: End { result.count_of(end) == times_ended(routes, end) }

  var ends = List<End>()
  for route in routes { ends.push(end_of(route)) }

  ends
}

proof fn none_is_over(wanted: [End], given: [End]) {
  require given.size == wanted.size
  require every end: End { given.count_of(end) >= wanted.count_of(end) }
  claim every end: End { given.count_of(end) == wanted.count_of(end) }

  last = wanted.last() else return
  at = given.find(last) else return
  none_is_over(wanted[..wanted.size - 1], given[..at] + given[at + 1..])
}
