// The rules in NOTES.md, as statements about one change to the store. `State.rules` has them proved
// for every route, including any that's added later. They never run. guards.stet has those that do.
import ./claiming { is_free, is_unchanged }
import ./merging { is_claimed }
import ./state { State }

// The aircraft was there before and after, and its row changed.
spec fn is_rerouted(before: State, after: State, key: (Text, Text)) -> Bool {
  before.assignments.row(key) is some(earlier)
    and after.assignments.row(key) is some(later)
    and later != earlier
}

// An aircraft only gets new flights, and always gets a higher version with them. So one that still
// has the version that was claimed hasn't changed since.
pub spec fn versions_follow_routes(before: State, after: State) -> Bool {
  every key: (Text, Text) {
    if before.assignments.row(key) is some(earlier) and after.assignments.row(key) is some(later) {
      later.route.aircraft == earlier.route.aircraft
        and later.route.period == earlier.route.period
        and later.version == earlier.version + Int(later.route.flights != earlier.route.flights)
    }
  }
}

// A claim is never edited. A new one is the caller's, and has free aircraft at their current
// versions.
pub spec fn claims_start_fresh(before: State, after: State, caller: Str, now: Moment) -> Bool {
  every id: Text {
    if after.claims.row(id) is some(portion) and before.claims.row(id) != portion {
      before.claims.row(id) is none
        and portion.solver == caller
        and every index, claimed in portion.aircraft {
          is_unchanged(after, portion, index)
            and is_free(before, portion.schedule, claimed.tail, now)
        }
    }
  }
}

// An aircraft changes only by using up the caller's claim on it, none of whose aircraft had
// changed. No other claim holds it, or is ended to make way.
pub spec fn changes_need_a_claim(before: State, after: State, caller: Str, now: Moment) -> Bool {
  every key: (Text, Text) {
    if is_rerouted(before, after, key) {
      is_free(after, key.0, key.1, now) and any id: Text {
        before.claims.row(id) is some(portion)
          and portion.solver == caller
          and is_claimed(portion, key)
          and (every index in 0..portion.aircraft.size { is_unchanged(before, portion, index) })
          and after.claims.row(id) is none
          and after.claims.differs_only_at(before.claims, id)
      }
    }
  }
}
