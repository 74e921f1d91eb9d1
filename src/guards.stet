// The rules that every change to the store has to pass. The routes refuse bad requests themselves,
// so these are for the day that one has a bug. They look only at the rows that changed.
import server/saved_state { Tx }
import ./ends { End, end_of }
import ./fleet { Flight }
import ./roles { Role }
import ./route { Route }
import ./state { max_changes_removed, Portion, Schedule, State }

pub fn check(before: State, after: State, edit tx: Tx) {
  // A new table won't compile until it's listed here. The records only steer which groups are
  // chosen, and the removals only tidy up, so they need no rule.
  State { schedules: _, assignments: _, records: _, claims: _, changes: _, removals: _ } = after

  shifts = shifts_between(before, after)
  check_schedules(before, after, edit tx)
  check_routes(before, after, shifts, edit tx)
  check_history(before, after, shifts, edit tx)
  check_claims(before, after, edit tx)
}

fn check_schedules(before: State, after: State, edit tx: Tx) {
  only_planners = after.schedules.all_changes(before.schedules, (_, was, now) => {
    (was is not none and now is not none) or tx.role >= Role.planner.rank
  })

  tx.guard_rule("only a planner adds or removes a schedule", only_planners)

  is_as_uploaded = after.schedules.all_changes(before.schedules, (_, was, now) => match (was, now) {
    (some(earlier), some(later)) => later == Schedule { ..earlier, cost: later.cost }
    else => true
  })

  tx.guard_rule("only a schedule's cost changes", is_as_uploaded)

  is_flown_once = after.schedules.all_changes(before.schedules, (id, was, _) => {
    was is not none or has_each_flight_once(after, id)
  })

  tx.guard_rule("a new schedule has each flight once", is_flown_once)

  is_priced = after.schedules.all_changes(before.schedules, (id, was, now) => match (was, now) {
    (none, some(added)) => added.cost == added.uploaded_cost and added.cost == plan_cost(after, id)
    else => true
  })

  tx.guard_rule("a new schedule costs what its routes do", is_priced)
}

fn has_each_flight_once(state: State, schedule: Str) -> Bool {
  var ids = Set<Text>(), flights = 0
  for row in state.assignments.all().under(schedule) {
    for flight in row.value().route.flights {
      ids.add(flight.id)
      flights += 1
    }
  }

  ids.size == flights
}

fn plan_cost(state: State, schedule: Str) -> Int {
  var cost = 0
  for row in state.assignments.all().under(schedule) { cost += row.value().route.cost().total() }

  cost
}

fn check_routes(before: State, after: State, shifts: Map<Text, Shift>, edit tx: Tx) {
  is_versioned = after.assignments.all_changes(
    before.assignments,
    ((id, _), was, now) => match (was, now) {
      (some(earlier), some(later)) => later.route.aircraft == earlier.route.aircraft
        and later.route.period == earlier.route.period
        and later.version == earlier.version + 1
      (none, _) => not before.schedules.has(id)
      (_, none) => not after.schedules.has(id)
    },
  )

  tx.guard_rule("an aircraft only gets new flights, and a new version with them", is_versioned)

  is_filed = after.assignments.all_changes(
    before.assignments,
    ((id, tail), was, now) => match (was, now) {
      (none, some(added)) =>
        added.route.aircraft.tail == tail and after.schedules.get(id)?.period == added.route.period
      else => true
    },
  )

  tx.guard_rule("a new route is stored under its tail, in a schedule for its days", is_filed)

  are_holds_kept = after.assignments.all_changes(before.assignments, ((id, tail), was, _) => {
    was is none or holders(after, id, tail, tx.now) == 0
  })

  tx.guard_rule("an aircraft doesn't change while it's held", are_holds_kept)

  for id, shift in shifts {
    are_flights_kept = shift.flights.all((_, gain) => gain == 0)
    tx.guard_rule("every flight keeps exactly one aircraft", are_flights_kept)
    is_cheaper = shift.routes_changed == 0 or shift.saving > 0
    tx.guard_rule("a plan changes only to get cheaper", is_cheaper)
    tx.guard_rule("a pinned flight keeps its aircraft", not shift.moves_a_pin)
    are_ends_kept =
      after.schedules.get(id)?.keep_ends != true or shift.ends.all((_, gain) => gain == 0)
    tx.guard_rule("a schedule with keep_ends keeps its ends", are_ends_kept)
  }
}

fn check_history(before: State, after: State, shifts: Map<Text, Shift>, edit tx: Tx) {
  is_brief = before.changes.size() - after.changes.size() <= max_changes_removed
  tx.guard_rule("one write removes only a few changes", is_brief)

  is_history_kept = after.changes.all_changes(before.changes, ((id, _), was, _) => {
    was is none or not after.schedules.has(id)
  })

  tx.guard_rule("an accepted change stays in the history", is_history_kept)

  is_in_sequence = after.changes.all_changes(before.changes, ((id, number), _, now) => match now {
    some(change) =>
      number == after.changes.count_under(id) and after.schedules.get(id)?.cost == change.cost
    none => true
  })

  tx.guard_rule("a change is recorded last, with the plan's new cost", is_in_sequence)

  is_accounted_for = shifts.all((_, shift) => {
    shift.saving == shift.fall_in_cost and shift.saving == shift.recorded_saving
  })

  tx.guard_rule("the recorded savings are the real ones", is_accounted_for)
}

fn check_claims(before: State, after: State, edit tx: Tx) {
  are_separate = after.claims.all_changes(before.claims, (_, _, now) => match now {
    some(portion) =>
      portion.tails().all(tail => holders(after, portion.schedule, tail, tx.now) <= 1)
    none => true
  })

  tx.guard_rule("no two claims hold one aircraft", are_separate)

  are_claims_kept = after.claims.all_old_rows(before.claims, portion => {
    portion.solver == tx.user_id or tx.role >= Role.planner.rank
  })

  tx.guard_rule("only its solver or a planner ends a claim", are_claims_kept)

  is_only_renewed = after.claims.all_changes(before.claims, (_, was, now) => match (was, now) {
    (some(earlier), some(later)) => earlier.solver == tx.user_id
      and later == Portion { ..earlier, held_until: later.held_until }
    else => true
  })

  tx.guard_rule("only its solver edits a claim, and only its hold", is_only_renewed)
}

fn holders(state: State, schedule: Str, tail: Str, now: Moment) -> Int {
  state.claims.all_with_key(it => it.schedule, schedule).values().count(portion => {
    now < portion.held_until and portion.aircraft.any(claimed => claimed.tail == tail)
  })
}

// What one change did to a schedule that was already there.
data Shift {
  routes_changed: Int = 0,
  flights: Map<Flight, Int> = Map(),  // How many more aircraft each has than before.
  ends: Map<End, Int> = Map(),        // The same.
  moves_a_pin: Bool = false,
  saving: Int = 0,           // By the routes' prices.
  fall_in_cost: Int = 0,     // By the schedule's row.
  recorded_saving: Int = 0,  // By the history.
}

// `all_changes` only serves to visit the rows here.
fn shifts_between(before: State, after: State) -> Map<Text, Shift> {
  var found = Map<Text, Shift>()
  _ = after.assignments.all_changes(before.assignments, ((id, _), was, now) => {
    if was is some(earlier) and now is some(later) {
      edit shift = found.get_or_insert(id, Shift {})
      shift.routes_changed += 1
      shift.saving += earlier.route.cost().total() - later.route.cost().total()
      for flight in earlier.route.flights { shift.flights.get_or_insert(flight, 0) -= 1 }
      for flight in later.route.flights { shift.flights.get_or_insert(flight, 0) += 1 }

      shift.ends.get_or_insert(end_of(earlier.route), 0) -= 1
      shift.ends.get_or_insert(end_of(later.route), 0) += 1
      if pinned_ids(later.route) != pinned_ids(earlier.route) { shift.moves_a_pin = true }
    }

    true
  })

  _ = after.schedules.all_changes(before.schedules, (id, was, now) => {
    if was is some(earlier) and now is some(later) {
      found.get_or_insert(id, Shift {}).fall_in_cost += earlier.cost - later.cost
    }

    true
  })

  _ = after.changes.all_changes(before.changes, ((id, _), was, now) => {
    if was is none and now is some(change) {
      found.get_or_insert(id, Shift {}).recorded_saving += change.saving
    }

    true
  })

  found
}

fn pinned_ids(route: Route) -> List<Text> {
  route.flights.filter_map(flight => if flight.pinned { flight.id } else { none })
}
