// Finds all the routes in a fleet that meet some other. It sorts each airport's visits by time, and
// compares no pairs of routes.
import ./calendar { Span }
import ./meeting { ever_meet, stay }
import ./route { Route }

part sweep_terms

// A stay at some airport, by the route at position `owner`.
data Visit { owner: Int, span: Span, is_last: Bool }

fn visit(routes: [read Route], owner: Int, index: Int) -> Visit {
  require 0 <= owner < routes.size and 0 <= index <= routes[owner].flights.size

  Visit {
    owner,
    span: stay(routes[owner], index).span,
    is_last: index == routes[owner].flights.size,
  }
}

spec fn has_partner(routes: [read Route], one: Int) -> Bool {
  0 <= one < routes.size
    and any other in 0..routes.size { one != other and ever_meet(routes[one], routes[other]) }
}

// The positions of the routes that meet some other.
pub fn with_partners(routes: [read Route]) -> Set<Int> {
  claim every one in 0..routes.size {
    every other in 0..routes.size {
      if one != other and ever_meet(routes[one], routes[other]) { result.has(one) }
    }
  }

  claim every one in result { has_partner(routes, one) }

  var found = Set<Int>()
  by_airport = visits_by_airport(routes)
  for _, visits in by_airport {
    invariant every airport, done in by_airport {
      _rest.has(airport) or has_all_who_meet(found, done)
    }

    invariant every one in found { has_partner(routes, one) }

    sweep_airport(edit found, visits)
  }

  found
}

fn visits_by_airport(routes: [read Route]) -> Map<Text, List<Visit>> {
  claim every owner in 0..routes.size {
    every index in 0..=routes[owner].flights.size { is_listed(result, routes, owner, index) }
  }

  claim are_real(result, routes, routes.size, 0)

  var visits = Map<Text, List<Visit>>()
  for owner, route in routes {
    invariant every done in 0..owner {
      every index in 0..=routes[done].flights.size { is_listed(visits, routes, done, index) }
    }

    invariant are_real(visits, routes, owner, 0)

    for index in 0..(route.flights.size + 1) {
      invariant every done in 0..owner {
        every any_index in 0..=routes[done].flights.size {
          is_listed(visits, routes, done, any_index)
        }
      }

      invariant every earlier in 0..index { is_listed(visits, routes, owner, earlier) }

      invariant are_real(visits, routes, owner, index)

      prove every earlier in 0..=route.flights.size {
        stay(route, earlier).span.from <= stay(route, earlier).span.until
          and (earlier >= index or stay(route, earlier).span.until < stay(route, index).span.from)
      } by {
        meeting.later_stays_begin_later(route, earlier)
      }

      visits.get_or_insert(stay(route, index).airport, []).push(visit(routes, owner, index))
    }
  }

  visits
}

// Adds the owner of each visit that coincides with another. Going in order of arrival finds the
// one of each pair that came second, and going in reverse finds the one that came first.
fn sweep_airport(edit found: Set<Int>, visits: [Visit]) {
  proved require are_possible(visits)
  claim every owner in old found { found.has(owner) }
  claim every owner in found { (old found).has(owner) or has_meeting(visits, owner) }
  claim has_all_who_meet(found, visits)

  var in_order = copy visits
  in_order.sort_by_int(each => each.span.from)
  sweep_one_way(edit found, in_order)
  sweep_one_way(edit found, in_order.reversed())
}

// Adds the owner of each visit that coincides with one that the sweep has passed. Each is only
// compared with the whole time that those cover, gaps and all. If the list is in order of arrival,
// or in reverse, no visit can fall in a gap, so nobody else is added.
fn sweep_one_way(edit found: Set<Int>, visits: [Visit]) {
  proved require are_possible(visits) and is_in_order(visits)
  claim every owner in old found { found.has(owner) }
  claim every owner in found { (old found).has(owner) or has_meeting(visits, owner) }
  claim every at in 0..visits.size {
    every passed in 0..at {
      if coincide(visits[passed], visits[at]) { found.has(visits[at].owner) }
    }
  }

  // The time that's covered by all the visits passed, and by those that end in a departure.
  var everyone: Span? = none, departing: Span? = none
  for at, each in visits {
    invariant every passed in visits[..at] {
      covers(everyone, passed.span) and (passed.is_last or covers(departing, passed.span))
    }

    invariant is_tight(everyone, visits[..at], true) and is_tight(departing, visits[..at], false)

    others = if each.is_last { departing } else { everyone }
    if others is some(time) and time.from <= each.span.until and each.span.from <= time.until {
      found.add(each.owner)
    }

    everyone = covering(everyone, each.span)
    if not each.is_last { departing = covering(departing, each.span) }
  }
}

fn covering(time: Span?, span: Span) -> Span {
  other = time else span
  Span { from: min(other.from, span.from), until: max(other.until, span.until) }
}
