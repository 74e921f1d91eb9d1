// The terms that the steps of the sweep are proved in. None of this runs.
part of sweep

// These two visits to one airport are a meeting.
spec fn coincide(one: Visit, other: Visit) -> Bool {
  not (one.is_last and other.is_last)
    and one.span.from <= other.span.until
    and other.span.from <= one.span.until
}

spec fn has_all_who_meet(found: Set<Int>, visits: [Visit]) -> Bool {
  every one in visits {
    every other in visits {
      if one.owner != other.owner and coincide(one, other) { found.has(one.owner) }
    }
  }
}

// One of that aircraft's visits coincides with another aircraft's.
spec fn has_meeting(visits: [Visit], owner: Int) -> Bool {
  any one in visits {
    one.owner == owner and any other in visits { other.owner != owner and coincide(one, other) }
  }
}

spec fn are_apart(one: Visit, other: Visit) -> Bool {
  one.owner != other.owner or one.span.until < other.span.from or other.span.until < one.span.from
}

// No visit ends before it begins, and no two by one aircraft overlap.
spec fn are_possible(visits: [Visit]) -> Bool {
  (every each in visits { each.span.from <= each.span.until }) and every later in 0..visits.size {
    every earlier in 0..later { are_apart(visits[earlier], visits[later]) }
  }
}

spec fn is_listed(
  visits: Map<Text, List<Visit>>,
  routes: [read Route],
  owner: Int,
  index: Int,
) -> Bool {
  require 0 <= owner < routes.size and 0 <= index <= routes[owner].flights.size

  visits.get(stay(routes[owner], index).airport) is some(listed)
    and listed.has(visit(routes, owner, index))
}

// This is a visit to that airport, by one of the first `count` routes or in one of the next route's
// first `stays` stays.
spec fn is_real(each: Visit, airport: Str, routes: [read Route], count: Int, stays: Int) -> Bool {
  0 <= each.owner < routes.size and any index in 0..=routes[each.owner].flights.size {
    (each.owner < count or (each.owner == count and index < stays))
      and each == visit(routes, each.owner, index)
      and stay(routes[each.owner], index).airport == airport
  }
}

spec fn are_real(
  by_airport: Map<Text, List<Visit>>,
  routes: [read Route],
  count: Int,
  stays: Int,
) -> Bool {
  every airport, visits in by_airport {
    are_possible(visits) and every each in visits { is_real(each, airport, routes, count, stays) }
  }
}

// By arrival, or in reverse.
spec fn is_in_order(visits: [Visit]) -> Bool {
  is_rising = every later in 0..visits.size {
    every earlier in 0..later { visits[earlier].span.from <= visits[later].span.from }
  }

  is_falling = every later in 0..visits.size {
    every earlier in 0..later { visits[earlier].span.from >= visits[later].span.from }
  }

  is_rising or is_falling
}

// The time begins with one of these visits, and ends with one.
spec fn is_tight(time: Span?, visits: [Visit], counts_last: Bool) -> Bool {
  if time is some(whole) {
    (any first in visits {
      (counts_last or not first.is_last) and first.span.from == whole.from
    })
      and any last in visits {
        (counts_last or not last.is_last) and last.span.until == whole.until
      }
  }
}

spec fn covers(time: Span?, span: Span) -> Bool {
  time is some(whole) and whole.from <= span.from and span.until <= whole.until
}
