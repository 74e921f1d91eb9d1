// Which routes meet. Flights can only pass between aircraft that are linked by meetings.
import ./calendar { Span }
import ./connections { can_depart, never_flies_two_at_once }
import ./route { Route }
import ./stays { Stay, stay_before }

// An aircraft is still parked after its `ends_by`, but it meets nobody then. All of its flights
// have landed by that time, so only its last stay is cut short.
fn stay(route: Route, index: Int) -> Stay {
  require 0 <= index <= route.flights.size

  var parked = stay_before(route.aircraft, route.flights, index)
  if index == route.flights.size and route.aircraft.ends_by is some(latest) {
    parked.span.until = latest.minute
  }

  parked
}

// In these two stays, the aircraft are at one airport at the same time, and at least one of them
// has a flight still to come, which the other might take.
spec fn meet_in(a: Route, i: Int, b: Route, j: Int) -> Bool {
  0 <= i <= a.flights.size
    and 0 <= j <= b.flights.size
    and (i < a.flights.size or j < b.flights.size)
    and stay(a, i).airport == stay(b, j).airport
    and stay(a, i).span.from <= stay(b, j).span.until
    and stay(b, j).span.from <= stay(a, i).span.until
}

pub spec fn ever_meet(a: Route, b: Route) -> Bool {
  any i in 0..=a.flights.size {
    any j in 0..=b.flights.size { meet_in(a, i, b, j) }
  }
}

// Follows both aircraft through time, always moving on with the one whose stay ends first.
pub fn meet(a: Route, b: Route) -> Bool {
  claim result == ever_meet(a, b)

  var i = 0, j = 0, here = stay(a, 0), there = stay(b, 0)
  while i < a.flights.size or j < b.flights.size {
    invariant here == stay(a, i) and there == stay(b, j)

    // No stay that has been passed is part of any meeting.
    invariant every x in 0..=a.flights.size {
      every y in 0..=b.flights.size {
        if x < i or y < j { not meet_in(a, x, b, y) }
      }
    }

    if here.span.minutes_shared(there.span) >= 0 and here.airport == there.airport { return true }

    proof later_stays_begin_later(a, i)
    proof later_stays_begin_later(b, j)

    // If the stay that ends first is a last one, that aircraft is past its `ends_by`.
    if here.span.until <= there.span.until {
      if i == a.flights.size { break }
      i += 1
      here = stay(a, i)
    } else {
      if j == b.flights.size { break }
      j += 1
      there = stay(b, j)
    }
  }

  false
}

proof fn later_stays_begin_later(route: Route, index: Int) {
  require 0 <= index <= route.flights.size
  claim stay(route, index).span.from <= stay(route, index).span.until
  claim every later in (index + 1)..=route.flights.size {
    stay(route, index).span.until < stay(route, later).span.from
  }
}

// A stay at some airport, by the route at position `owner`.
data Visit { owner: Int, span: Span, is_last: Bool }

fn visit(routes: [read Route], owner: Int, index: Int) -> Visit {
  require 0 <= owner < routes.size and 0 <= index <= routes[owner].flights.size

  Visit {
    owner,
    span: stay(routes[owner], index).span,
    is_last: index == routes[owner].flights.size,
  }
}

// These two visits to one airport are a meeting.
spec fn coincide(one: Visit, other: Visit) -> Bool {
  not (one.is_last and other.is_last)
    and one.span.from <= other.span.until
    and other.span.from <= one.span.until
}

spec fn has_all_who_meet(found: Set<Int>, visits: [Visit]) -> Bool {
  every one in visits {
    every other in visits {
      if one.owner != other.owner and coincide(one, other) { found.has(one.owner) }
    }
  }
}

spec fn is_listed(
  visits: Map<Text, List<Visit>>,
  routes: [read Route],
  owner: Int,
  index: Int,
) -> Bool {
  require 0 <= owner < routes.size and 0 <= index <= routes[owner].flights.size

  visits.get(stay(routes[owner], index).airport) is some(listed)
    and listed.has(visit(routes, owner, index))
}

// The positions of the routes that meet some other. It sorts each airport's visits, and compares no
// pairs of routes.
pub fn those_that_meet(routes: [read Route]) -> Set<Int> {
  claim every one in 0..routes.size {
    every other in 0..routes.size {
      if one != other and ever_meet(routes[one], routes[other]) { result.has(one) }
    }
  }

  var found = Set<Int>()
  by_airport = visits_by_airport(routes)
  for _, visits in by_airport {
    invariant every airport, done in by_airport {
      _rest.has(airport) or has_all_who_meet(found, done)
    }

    add_visitors_who_meet(edit found, visits)
  }

  found
}

fn visits_by_airport(routes: [read Route]) -> Map<Text, List<Visit>> {
  claim every owner in 0..routes.size {
    every index in 0..=routes[owner].flights.size { is_listed(result, routes, owner, index) }
  }

  var visits = Map<Text, List<Visit>>()
  for owner, route in routes {
    invariant every done in 0..owner {
      every index in 0..=routes[done].flights.size { is_listed(visits, routes, done, index) }
    }

    for index in 0..(route.flights.size + 1) {
      invariant every done in 0..owner {
        every any_index in 0..=routes[done].flights.size {
          is_listed(visits, routes, done, any_index)
        }
      }

      invariant every earlier in 0..index { is_listed(visits, routes, owner, earlier) }

      visits.get_or_insert(stay(route, index).airport, []).push(visit(routes, owner, index))
    }
  }

  visits
}

fn add_visitors_who_meet(edit found: Set<Int>, visits: [Visit]) {
  claim every owner in old found { found.has(owner) }
  claim has_all_who_meet(found, visits)

  var in_order = copy visits
  in_order.sort_by_int(each => each.span.from)
  add_those_who_meet_earlier(edit found, in_order)
  add_those_who_meet_earlier(edit found, in_order.reversed())
}

// Adds the owner of each visit that coincides with one before it in the list. Each is only compared
// with the whole time that those cover, gaps and all. If the list is in order of arrival, or in
// reverse, no visit can fall in a gap, so nobody else is added.
fn add_those_who_meet_earlier(edit found: Set<Int>, visits: [Visit]) {
  claim every owner in old found { found.has(owner) }
  claim every later in 0..visits.size {
    every earlier in 0..later {
      if coincide(visits[earlier], visits[later]) { found.has(visits[later].owner) }
    }
  }

  var everyone: Span? = none, departing: Span? = none
  for at, each in visits {
    invariant every earlier in visits[..at] {
      covers(everyone, earlier.span) and (earlier.is_last or covers(departing, earlier.span))
    }

    others = if each.is_last { departing } else { everyone }
    if others is some(time) and time.from <= each.span.until and each.span.from <= time.until {
      found.add(each.owner)
    }

    everyone = covering(everyone, each.span)
    if not each.is_last { departing = covering(departing, each.span) }
  }
}

spec fn covers(time: Span?, span: Span) -> Bool {
  time is some(whole) and whole.from <= span.from and span.until <= whole.until
}

fn covering(earlier: Span?, span: Span) -> Span {
  other = earlier else span
  Span { from: min(other.from, span.from), until: max(other.until, span.until) }
}
