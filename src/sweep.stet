// Finds all the routes in a fleet that meet some other. It sorts each airport's visits by time, and
// compares no pairs of routes.
import ./calendar { Span }
import ./meeting { ever_meet, stay }
import ./route { Route }

// A stay at some airport, by the route at position `owner`.
data Visit { owner: Int, span: Span, is_last: Bool }

fn visit(routes: [read Route], owner: Int, index: Int) -> Visit {
  require 0 <= owner < routes.size and 0 <= index <= routes[owner].flights.size

  Visit {
    owner,
    span: stay(routes[owner], index).span,
    is_last: index == routes[owner].flights.size,
  }
}

// These two visits to one airport are a meeting.
spec fn coincide(one: Visit, other: Visit) -> Bool {
  not (one.is_last and other.is_last)
    and one.span.from <= other.span.until
    and other.span.from <= one.span.until
}

spec fn has_all_who_meet(found: Set<Int>, visits: [Visit]) -> Bool {
  every one in visits {
    every other in visits {
      if one.owner != other.owner and coincide(one, other) { found.has(one.owner) }
    }
  }
}

spec fn has_meeting(visits: [Visit], owner: Int) -> Bool {
  any one in visits {
    one.owner == owner and any other in visits { other.owner != owner and coincide(one, other) }
  }
}

spec fn are_apart(one: Visit, other: Visit) -> Bool {
  one.owner != other.owner or one.span.until < other.span.from or other.span.until < one.span.from
}

// No visit ends before it begins, and no two by one aircraft overlap.
spec fn are_possible(visits: [Visit]) -> Bool {
  (every each in visits { each.span.from <= each.span.until }) and every later in 0..visits.size {
    every earlier in 0..later { are_apart(visits[earlier], visits[later]) }
  }
}

spec fn is_listed(
  visits: Map<Text, List<Visit>>,
  routes: [read Route],
  owner: Int,
  index: Int,
) -> Bool {
  require 0 <= owner < routes.size and 0 <= index <= routes[owner].flights.size

  visits.get(stay(routes[owner], index).airport) is some(listed)
    and listed.has(visit(routes, owner, index))
}

// This is a visit to that airport, by one of the first `count` routes or in one of the next route's
// first `stays` stays.
spec fn is_real(each: Visit, airport: Str, routes: [read Route], count: Int, stays: Int) -> Bool {
  0 <= each.owner < routes.size and any index in 0..=routes[each.owner].flights.size {
    (each.owner < count or (each.owner == count and index < stays))
      and each == visit(routes, each.owner, index)
      and stay(routes[each.owner], index).airport == airport
  }
}

spec fn are_real(
  by_airport: Map<Text, List<Visit>>,
  routes: [read Route],
  count: Int,
  stays: Int,
) -> Bool {
  every airport, visits in by_airport {
    are_possible(visits) and every each in visits { is_real(each, airport, routes, count, stays) }
  }
}

spec fn has_partner(routes: [read Route], one: Int) -> Bool {
  0 <= one < routes.size
    and any other in 0..routes.size { one != other and ever_meet(routes[one], routes[other]) }
}

// The positions of the routes that meet some other.
pub fn with_partners(routes: [read Route]) -> Set<Int> {
  claim every one in 0..routes.size {
    every other in 0..routes.size {
      if one != other and ever_meet(routes[one], routes[other]) { result.has(one) }
    }
  }

  claim every one in result { has_partner(routes, one) }

  var found = Set<Int>()
  by_airport = visits_by_airport(routes)
  for _, visits in by_airport {
    invariant every airport, done in by_airport {
      _rest.has(airport) or has_all_who_meet(found, done)
    }

    invariant every one in found { has_partner(routes, one) }

    sweep_airport(edit found, visits)
  }

  found
}

fn visits_by_airport(routes: [read Route]) -> Map<Text, List<Visit>> {
  claim every owner in 0..routes.size {
    every index in 0..=routes[owner].flights.size { is_listed(result, routes, owner, index) }
  }

  claim are_real(result, routes, routes.size, 0)

  var visits = Map<Text, List<Visit>>()
  for owner, route in routes {
    invariant every done in 0..owner {
      every index in 0..=routes[done].flights.size { is_listed(visits, routes, done, index) }
    }

    invariant are_real(visits, routes, owner, 0)

    for index in 0..(route.flights.size + 1) {
      invariant every done in 0..owner {
        every any_index in 0..=routes[done].flights.size {
          is_listed(visits, routes, done, any_index)
        }
      }

      invariant every earlier in 0..index { is_listed(visits, routes, owner, earlier) }

      invariant are_real(visits, routes, owner, index)

      prove every earlier in 0..=route.flights.size {
        stay(route, earlier).span.from <= stay(route, earlier).span.until
          and (earlier >= index or stay(route, earlier).span.until < stay(route, index).span.from)
      } by {
        meeting.later_stays_begin_later(route, earlier)
      }

      visits.get_or_insert(stay(route, index).airport, []).push(visit(routes, owner, index))
    }
  }

  visits
}

// Adds the owner of each visit that coincides with another. Going in order of arrival finds the
// one of each pair that came second, and going in reverse finds the one that came first.
fn sweep_airport(edit found: Set<Int>, visits: [Visit]) {
  proved require are_possible(visits)
  claim every owner in old found { found.has(owner) }
  claim every owner in found { (old found).has(owner) or has_meeting(visits, owner) }
  claim has_all_who_meet(found, visits)

  var in_order = copy visits
  in_order.sort_by_int(each => each.span.from)
  proof permutation_all_pairs(in_order, visits, (one, other) => are_apart(one, other))
  sweep_one_way(edit found, in_order)
  sweep_one_way(edit found, in_order.reversed())
}

// Adds the owner of each visit that coincides with one that the sweep has passed. Each is only
// compared with the whole time that those cover, gaps and all. If the list is in order of arrival,
// or in reverse, no visit can fall in a gap, so nobody else is added.
fn sweep_one_way(edit found: Set<Int>, visits: [Visit]) {
  proved require are_possible(visits) and is_in_order(visits)
  claim every owner in old found { found.has(owner) }
  claim every owner in found { (old found).has(owner) or has_meeting(visits, owner) }
  claim every at in 0..visits.size {
    every passed in 0..at {
      if coincide(visits[passed], visits[at]) { found.has(visits[at].owner) }
    }
  }

  var everyone: Span? = none, departing: Span? = none
  for at, each in visits {
    invariant every passed in visits[..at] {
      covers(everyone, passed.span) and (passed.is_last or covers(departing, passed.span))
    }

    invariant is_tight(everyone, visits[..at], true) and is_tight(departing, visits[..at], false)
    invariant every owner in found { (old found).has(owner) or has_meeting(visits, owner) }

    others = if each.is_last { departing } else { everyone }
    if others is some(time) and time.from <= each.span.until and each.span.from <= time.until {
      found.add(each.owner)
    }

    everyone = covering(everyone, each.span)
    if not each.is_last { departing = covering(departing, each.span) }
  }
}

// By arrival, or in reverse.
spec fn is_in_order(visits: [Visit]) -> Bool {
  (every j in 0..visits.size {
    every i in 0..j { visits[i].span.from <= visits[j].span.from }
  })
    or every j in 0..visits.size {
      every i in 0..j { visits[i].span.from >= visits[j].span.from }
    }
}

// The time begins with one of these visits, and ends with one.
spec fn is_tight(time: Span?, visits: [Visit], counts_last: Bool) -> Bool {
  if time is some(whole) {
    (any first in visits {
      (counts_last or not first.is_last) and first.span.from == whole.from
    })
      and any last in visits {
        (counts_last or not last.is_last) and last.span.until == whole.until
      }
  }
}

spec fn covers(time: Span?, span: Span) -> Bool {
  time is some(whole) and whole.from <= span.from and span.until <= whole.until
}

fn covering(time: Span?, span: Span) -> Span {
  other = time else span
  Span { from: min(other.from, span.from), until: max(other.until, span.until) }
}
