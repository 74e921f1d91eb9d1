// The rules in NOTES.md, as statements about one change to the store. `State.rules` has them proved
// for every route, including any that's added later. They never run. guards.stet has those that do.
import ./claiming { has_no_rival, is_free, is_unchanged }
import ./coverage { Plans }
import ./ends { End, ends_as }
import ./fleet { Flight }
import ./merging { is_claimed }
import ./proposal { keeps_pins }
import ./route { cost_of }
import ./state { Portion, Schedule, State }

// The aircraft was there before and after, and its row changed.
spec fn is_rerouted(before: State, after: State, key: (Text, Text)) -> Bool {
  before.assignments.row(key) is some(earlier)
    and after.assignments.row(key) is some(later)
    and later != earlier
}

// No aircraft joins or leaves a schedule, so none can come back with an old version.
pub spec fn fleets_are_kept(before: State, after: State) -> Bool {
  every key: (Text, Text) {
    if before.schedules.row(key.0) is not none and after.schedules.row(key.0) is not none {
      (after.assignments.row(key) is none) == (before.assignments.row(key) is none)
    }
  }
}

// No aircraft is overdue when it's first stored. Route's claims cover each night from then on.
pub spec fn none_start_overdue(before: State, after: State) -> Bool {
  every key: (Text, Text) {
    if before.assignments.row(key) is none and after.assignments.row(key) is some(added) {
      not added.route.aircraft.starts_overdue()
    }
  }
}

// An aircraft only gets new flights, and always gets a higher version with them. So one that still
// has the version that was claimed hasn't changed since.
pub spec fn versions_follow_routes(before: State, after: State) -> Bool {
  every key: (Text, Text) {
    if before.assignments.row(key) is some(earlier) and after.assignments.row(key) is some(later) {
      later.route.aircraft == earlier.route.aircraft
        and later.route.period == earlier.route.period
        and later.version == earlier.version + Int(later.route.flights != earlier.route.flights)
    }
  }
}

// A new or edited claim is the caller's. It has its aircraft at their current versions, and no
// other claim holds one, or did just before.
pub spec fn claims_start_fresh(before: State, after: State, caller: Str, now: Moment) -> Bool {
  every id: Text {
    if after.claims.row(id) is some(portion) and before.claims.row(id) != portion {
      portion.solver == caller
        and (every index in 0..portion.aircraft.size { is_unchanged(after, portion, index) })
        and has_no_rival(before, id, portion, now)
        and has_no_rival(after, id, portion, now)
    }
  }
}

// Only a claim's `held_until` is ever edited, and nothing else changes along with it.
pub spec fn renewals_change_nothing_else(before: State, after: State) -> Bool {
  every id: Text {
    if before.claims.row(id) is some(earlier)
        and after.claims.row(id) is some(later)
        and later != earlier {
      later == Portion { ..earlier, held_until: later.held_until }
        and after.claims.differs_only_at(before.claims, id)
        and identical(after, State { ..before, claims: after.claims })
    }
  }
}

// An aircraft changes only by using up the caller's claim on it, none of whose aircraft had
// changed. No other claim holds it, or is ended to make way.
pub spec fn changes_need_a_claim(before: State, after: State, caller: Str, now: Moment) -> Bool {
  every key: (Text, Text) {
    if is_rerouted(before, after, key) {
      is_free(after, key.0, key.1, now) and any id: Text {
        before.claims.row(id) is some(portion)
          and portion.solver == caller
          and is_claimed(portion, key)
          and (every index in 0..portion.aircraft.size { is_unchanged(before, portion, index) })
          and after.claims.row(id) is none
          and after.claims.differs_only_at(before.claims, id)
      }
    }
  }
}

// No schedule gains or loses a flight, or has one altered.
pub spec fn flights_are_kept(before: State, after: State) -> Bool {
  every id: Text, flight: Flight {
    if before.schedules.row(id) is not none and after.schedules.row(id) is not none {
      coverage.is_flown(after.assignments, id, flight)
        == coverage.is_flown(before.assignments, id, flight)
    }
  }
}

// A pinned flight never leaves its aircraft.
pub spec fn pins_are_kept(before: State, after: State) -> Bool {
  every key: (Text, Text) {
    if before.assignments.row(key) is some(earlier) and after.assignments.row(key) is some(later) {
      keeps_pins(earlier.route, later.route.flights)
    }
  }
}

// As many stored aircraft have each end as before.
pub spec fn ends_are_alike(before: Plans, after: Plans) -> Bool {
  every end: End {
    after.sum_change(before, row => Int(ends_as(row.route.aircraft, row.route.flights, end))) == 0
  }
}

// If a schedule with `keep_ends` is rerouted, no other schedule is, and the ends stay as they were.
pub spec fn ends_are_kept(before: State, after: State) -> Bool {
  every key: (Text, Text) {
    if is_rerouted(before, after, key) and before.schedules.row(key.0)?.keep_ends == true {
      ends_are_alike(before.assignments, after.assignments) and every other: (Text, Text) {
        other.0 == key.0 or after.assignments.row(other) == before.assignments.row(other)
      }
    }
  }
}

// The price of this schedule's routes has risen by `rise`, and no other schedule's have changed.
spec fn is_repriced(before: State, after: State, schedule: Str, rise: Int) -> Bool {
  after.assignments.sum_change(before.assignments, row => cost_of(row.route)) == rise
    and every key: (Text, Text) {
      key.0 == schedule or after.assignments.row(key) == before.assignments.row(key)
    }
}

// A new schedule's costs are the price of its routes.
pub spec fn uploads_are_priced(before: State, after: State) -> Bool {
  every id: Text {
    if before.schedules.row(id) is none and after.schedules.row(id) is some(added) {
      added.uploaded_cost == added.cost and is_repriced(before, after, id, added.cost)
    }
  }
}

// After that only its `cost` changes, which falls by just as much as the price of its routes.
pub spec fn costs_only_fall(before: State, after: State) -> Bool {
  every id: Text {
    if before.schedules.row(id) is some(earlier)
        and after.schedules.row(id) is some(later)
        and later != earlier {
      later == Schedule { ..earlier, cost: later.cost }
        and later.cost < earlier.cost
        and is_repriced(before, after, id, later.cost - earlier.cost)
    }
  }
}

// A schedule's routes don't change unless it gets cheaper.
pub spec fn changes_save_money(before: State, after: State) -> Bool {
  every key: (Text, Text) {
    if before.schedules.row(key.0) is some(earlier) and after.schedules.row(key.0) is some(later) {
      later.cost < earlier.cost or after.assignments.row(key) == before.assignments.row(key)
    }
  }
}

// A schedule's history gains a row just when its cost changes, and that row's saving is the fall.
// No other row changes, so the savings add up to the whole fall since the upload.
pub spec fn history_follows_cost(before: State, after: State) -> Bool {
  every id: Text, number: Int {
    if after.schedules.row(id) is some(later) {
      (was, now) = (before.changes.row((id, number)), after.changes.row((id, number)))
      fall = (before.schedules.row(id)?.cost else later.cost) - later.cost
      if fall != 0 and number == before.changes.count_in(:under(id)) + 1 {
        was is none and now is some(change) and change.saving == fall and change.cost == later.cost
      } else {
        now == was
      }
    }
  }
}

// Removing a schedule leaves nothing of it behind, but for history that's waiting to be cleared.
pub spec fn has_no_orphans(state: State) -> Bool {
  (every key: (Text, Text) {
    (state.assignments.row(key) is none and state.records.row(key) is none)
      or state.schedules.row(key.0) is not none
  })
    and (every key: (Text, Int) {
      state.changes.row(key) is none
        or state.schedules.row(key.0) is not none
        or state.removals.row(key.0) is not none
    })
    and every id: Text {
      if state.claims.row(id) is some(portion) { state.schedules.row(portion.schedule) is not none }
    }
}

pub proof fn new_state_is_valid() {
  claim State {}.is_filed_by_tail()
    and has_no_orphans(State {})
    and coverage.repeats_no_flight(State {}.assignments)
}
