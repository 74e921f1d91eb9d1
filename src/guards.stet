// The rules that every change to the store has to pass. The routes refuse bad requests themselves,
// so these are for the day that one has a bug. They look only at the rows that changed.
import server/saved_state { Tx }
import ./fleet { Flight }
import ./roles { Role }
import ./state { State }

pub fn check(before: State, after: State, edit tx: Tx) {
  // A new table won't compile until it's listed here. The records only steer which groups are
  // chosen, so they need no rule.
  State { schedules, assignments, records: _, claims, changes } = after

  only_planners = schedules.all_changes(before.schedules, (_, was, now) => {
    (was is not none and now is not none) or tx.role >= Role.planner.rank
  })

  tx.guard_rule("only a planner adds or removes a schedule", only_planners)

  is_versioned = assignments.all_changes(
    before.assignments,
    ((id, _), was, now) => match (was, now) {
      (some(earlier), some(later)) => later.route.aircraft == earlier.route.aircraft
        and later.route.period == earlier.route.period
        and later.version == earlier.version + 1
      (none, _) => not before.schedules.has(id)
      (_, none) => not schedules.has(id)
    },
  )

  tx.guard_rule("an aircraft only gets new flights, and a new version with them", is_versioned)

  is_history_kept = changes.all_changes(before.changes, ((id, _), was, _) => {
    was is none or not schedules.has(id)
  })

  tx.guard_rule("an accepted change stays in the history", is_history_kept)

  are_separate = claims.all_changes(before.claims, (_, _, now) => match now {
    some(portion) =>
      portion.tails().all(tail => holders(after, portion.schedule, tail, tx.now) <= 1)
    none => true
  })

  tx.guard_rule("no two claims hold one aircraft", are_separate)

  are_holds_kept = assignments.all_changes(before.assignments, ((id, tail), was, _) => {
    was is none or holders(after, id, tail, tx.now) == 0
  })

  tx.guard_rule("an aircraft doesn't change while it's held", are_holds_kept)

  for _, shift in shifts(before, after) {
    tx.guard_rule(
      "every flight keeps exactly one aircraft",
      shift.flights.all((_, gain) => gain == 0),
    )
    tx.guard_rule(
      "a plan changes only to get cheaper",
      shift.routes_changed == 0 or shift.saving > 0,
    )
    is_accounted_for = shift.saving == shift.fall_in_cost and shift.saving == shift.recorded_saving
    tx.guard_rule("the recorded savings are the real ones", is_accounted_for)
  }
}

fn holders(state: State, schedule: Str, tail: Str, now: Moment) -> Int {
  state.claims.all_with_key(it => it.schedule, schedule).values().count(portion => {
    now < portion.held_until and portion.aircraft.any(claimed => claimed.tail == tail)
  })
}

// What one change did to a schedule that was already there.
data Shift {
  routes_changed: Int = 0,
  flights: Map<Flight, Int> = Map(),  // How many more aircraft each has than before.
  saving: Int = 0,                    // By the routes' prices.
  fall_in_cost: Int = 0,              // By the schedule's row.
  recorded_saving: Int = 0,           // By the history.
}

// `all_changes` only serves to visit the rows here.
fn shifts(before: State, after: State) -> Map<Text, Shift> {
  var found = Map<Text, Shift>()
  _ = after.assignments.all_changes(before.assignments, ((id, _), was, now) => {
    if was is some(earlier) and now is some(later) {
      edit shift = found.get_or_insert(id, Shift {})
      shift.routes_changed += 1
      shift.saving += earlier.route.cost().total() - later.route.cost().total()
      for flight in earlier.route.flights { shift.flights.get_or_insert(flight, 0) -= 1 }
      for flight in later.route.flights { shift.flights.get_or_insert(flight, 0) += 1 }
    }

    true
  })

  _ = after.schedules.all_changes(before.schedules, (id, was, now) => {
    if was is some(earlier) and now is some(later) {
      found.get_or_insert(id, Shift {}).fall_in_cost += earlier.cost - later.cost
    }

    true
  })

  _ = after.changes.all_changes(before.changes, ((id, _), was, now) => {
    if was is none and now is some(change) {
      found.get_or_insert(id, Shift {}).recorded_saving += change.saving
    }

    true
  })

  found
}
