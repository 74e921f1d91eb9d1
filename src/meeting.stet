// Whether two routes meet. Flights can only pass between aircraft that are linked by meetings.
import ./route { Route }
import ./stays { Stay, stay_before }

// An aircraft is still parked after its `ends_by`, but it meets nobody then. All of its flights
// have landed by that time, so only its last stay is cut short.
pub fn stay(route: Route, index: Int) -> Stay {
  require 0 <= index <= route.flights.size

  var parked = stay_before(route.aircraft, route.flights, index)
  if index == route.flights.size and route.aircraft.ends_by is some(latest) {
    parked.span.until = latest.minute
  }

  parked
}

// In these two stays, the aircraft are at one airport at the same time, and at least one of them
// has a flight still to come, which the other might take.
spec fn meet_in(a: Route, i: Int, b: Route, j: Int) -> Bool {
  0 <= i <= a.flights.size
    and 0 <= j <= b.flights.size
    and (i < a.flights.size or j < b.flights.size)
    and stay(a, i).airport == stay(b, j).airport
    and stay(a, i).span.from <= stay(b, j).span.until
    and stay(b, j).span.from <= stay(a, i).span.until
}

pub spec fn ever_meet(a: Route, b: Route) -> Bool {
  any i in 0..=a.flights.size {
    any j in 0..=b.flights.size { meet_in(a, i, b, j) }
  }
}

// Follows both aircraft through time, always moving on with the one whose stay ends first.
pub fn meet(a: Route, b: Route) -> Bool {
  claim result == ever_meet(a, b)

  var i = 0, j = 0, here = stay(a, 0), there = stay(b, 0)
  while i < a.flights.size or j < b.flights.size {
    invariant here == stay(a, i) and there == stay(b, j)

    // No stay that has been passed is part of any meeting.
    invariant every x in 0..=a.flights.size {
      every y in 0..=b.flights.size {
        if x < i or y < j { not meet_in(a, x, b, y) }
      }
    }

    if here.span.minutes_shared(there.span) >= 0 and here.airport == there.airport { return true }

    proof later_stays_begin_later(a, i)
    proof later_stays_begin_later(b, j)

    // If the stay that ends first is a last one, that aircraft is past its `ends_by`.
    if here.span.until <= there.span.until {
      if i == a.flights.size { break }
      i += 1
      here = stay(a, i)
    } else {
      if j == b.flights.size { break }
      j += 1
      there = stay(b, j)
    }
  }

  false
}

pub proof fn later_stays_begin_later(route: Route, index: Int) {
  require 0 <= index <= route.flights.size
  claim stay(route, index).span.from <= stay(route, index).span.until
  claim every later in (index + 1)..=route.flights.size {
    stay(route, index).span.until < stay(route, later).span.from
  }
}
