// Merges an improvement into a schedule's plan, and records it.
import ./claiming { are_current, has_no_rival, is_unchanged, refuse_if_rival, unchanged_routes }
import ./coverage { is_covered_alike, repeats_no_flight }
import ./ends { End, ends_as, times_ended }
import ./fleet { Flight, Tail }
import ./invariants { ends_are_alike }
import ./proposal { has_unambiguous_ids, is_improvement, judge, keeps_pins, Proposal }
import ./refusals { refuse }
import ./route { cost_of, Route, times_flown }
import ./state { Assignment, Change, Move, Portion, Schedule, State }

pub data Merged { saving: Int, moves: List<Move> }

pub fn merge(
  edit state: State,
  claim_id: Str,
  portion: Portion,
  given: Proposal,
  now: Moment,
) -> Merged {
  // Over all that's stored, each flight is flown as often as before, and the cost falls by the
  // saving.
  claim if succeeds {
    every flight: Flight {
      state.assignments.sum_change(old state.assignments, row => row.route.flights.count_of(flight))
        == 0
    }
  }

  claim if succeeds {
    result.saving > 0
      and state.assignments.sum_change(old state.assignments, row => cost_of(row.route))
        == -result.saving
  }

  claim if succeeds {
    every flight: Flight {
      is_covered_alike(old state.assignments, state.assignments, portion.schedule, flight)
    }
  }

  claim if succeeds and repeats_no_flight(old state.assignments) {
    repeats_no_flight(state.assignments)
  }

  // None of the aircraft had changed since the claim, and no other claim was holding one.
  claim if succeeds {
    every index in 0..portion.aircraft.size { is_unchanged(old state, portion, index) }
  }

  claim if succeeds { has_no_rival(old state, claim_id, portion, now) }

  // No other aircraft changes.
  claim every key: (Text, Text) {
    is_claimed(portion, key) or state.assignments.row(key) == (old state.assignments).row(key)
  }

  // Each aircraft gets the flights that the solver sent for it.
  claim if succeeds {
    every index in 0..portion.aircraft.size {
      (old state.assignments).row(portion.key(index)) is some(earlier)
        and state.assignments.row(portion.key(index)) is some(later)
        and given.gives(earlier.route, later.route.flights)
        and later.route.aircraft == earlier.route.aircraft
        and later.route.period == earlier.route.period
        and is_versioned(earlier, later)
        and keeps_pins(earlier.route, later.route.flights)
    }
  }

  claim if succeeds and (old state.schedules).row(portion.schedule)?.keep_ends == true {
    ends_are_alike(old state.assignments, state.assignments)
  }

  // Each move really happened,
  claim if succeeds and (old state).is_filed_by_tail() {
    every move in result.moves {
      move.from != move.to
        and (old state).assigns(portion.schedule, move.from, move.flight)
        and state.assigns(portion.schedule, move.to, move.flight)
    }
  }

  // and no aircraft gains a flight without one.
  claim if succeeds and (old state).is_filed_by_tail() {
    every tail: Text, id: Text {
      if state.assigns(portion.schedule, tail, id) {
        (old state).assigns(portion.schedule, tail, id) or is_moved_to(result.moves, tail, id)
      }
    }
  }

  // A real improvement is never refused, if its aircraft are unchanged and no other claim holds
  // one.
  claim every routes: List<Route>, meant: List<List<Flight>> {
    if is_usable(old state, claim_id, portion, now)
        and routes.size == portion.aircraft.size
        and are_current(old state, portion, routes)
        and repeats_no_flight(old state.assignments)
        and given.describes(routes, meant)
        and is_improvement(
          routes,
          meant,
          (old state.schedules).row(portion.schedule)?.keep_ends == true,
        ) {
      succeeds
    }
  }

  claim identical(state, State { ..old state, assignments: state.assignments })
  claim if fails { identical(state, old state) }

  current = unchanged_routes(state, portion)

  prove if repeats_no_flight(state.assignments) { has_unambiguous_ids(current) } by {
    coverage.ids_are_unambiguous(state, portion, current)
  }

  refuse_if_rival(state, claim_id, portion, now)
  improvement = judge(current, given.flights_for(current), state.keeps_ends(portion.schedule))
  replace_routes(edit state, portion, current, improvement.routes)
  prove every tail: Text, id: Text {
    if (old state).is_filed_by_tail() and is_claimed(portion, (portion.schedule, tail)) {
      (old state).assigns(portion.schedule, tail, id) == assigns(current, tail, id)
        and state.assigns(portion.schedule, tail, id) == assigns(improvement.routes, tail, id)
    }
  }

  prove every flight: Flight {
    is_covered_alike(old state.assignments, state.assignments, portion.schedule, flight)
  } by {
    coverage.kept_by_rerouting(old state, state, portion, current, improvement.routes, flight)
  }

  prove if repeats_no_flight(old state.assignments) { repeats_no_flight(state.assignments) } by {
    prove coverage.has_each_id_once(old state.assignments, portion.schedule)
    coverage.kept_elsewhere(old state.assignments, state.assignments, portion.schedule)
  }

  Merged { saving: improvement.saving, moves: moves_between(current, improvement.routes) }
}

spec fn is_usable(state: State, claim_id: Str, portion: Portion, now: Moment) -> Bool {
  has_no_rival(state, claim_id, portion, now)
    and every index in 0..portion.aircraft.size { is_unchanged(state, portion, index) }
}

// The version has gone up by one if the route has changed, and otherwise it's the same.
spec fn is_versioned(earlier: Assignment, later: Assignment) -> Bool {
  later.version == earlier.version + Int(later.route != earlier.route)
}

pub spec fn is_claimed(portion: Portion, key: (Text, Text)) -> Bool {
  any index in 0..portion.aircraft.size { portion.key(index) == key }
}

// An aircraft that keeps its flights keeps its version, so other claims on it stay good.
fn replace_routes(edit state: State, portion: Portion, current: [Route], better: [Route]) {
  require current.size == portion.aircraft.size and better.size == current.size
  proved require are_current(state, portion, current)
  proved require every index in 0..current.size { is_unchanged(state, portion, index) }
  claim every index in 0..better.size {
    (old state.assignments).row(portion.key(index)) is some(earlier)
      and state.assignments.row(portion.key(index)) is some(later)
      and later.route == better[index]
      and is_versioned(earlier, later)
  }

  claim every flight: Flight {
    state.assignments.sum_change(old state.assignments, row => row.route.flights.count_of(flight))
      == times_flown(better, flight) - times_flown(current, flight)
  }

  claim every end: End {
    state.assignments.sum_change(
      old state.assignments,
      row => Int(ends_as(row.route.aircraft, row.route.flights, end)),
    ) == times_ended(better, end) - times_ended(current, end)
  }

  claim state.assignments.sum_change(old state.assignments, row => cost_of(row.route))
    == better.sum(route => cost_of(route)) - current.sum(route => cost_of(route))
  claim every key: (Text, Text) {
    is_claimed(portion, key) or state.assignments.row(key) == (old state.assignments).row(key)
  }

  for index, route in better {
    invariant every later in index..current.size {
      state.assignments.row(portion.key(later)) is some(row) and row.route == current[later]
    }

    invariant state.assignments.sum_change(old state.assignments, row => cost_of(row.route))
      == better[..index].sum(done => cost_of(done)) - current[..index].sum(done => cost_of(done))

    if route != current[index] {
      version = portion.aircraft[index].version + 1
      state.assignments.put(portion.key(index), Assignment { route, version })
    }
  }
}

spec fn assigns(routes: [Route], tail: Str, id: Str) -> Bool {
  any route in routes { route.aircraft.tail == tail and route.flies(id) }
}

spec fn is_moved_to(moves: [Move], tail: Str, id: Str) -> Bool {
  any move in moves { move.flight == id and move.to == tail }
}

fn tails_by_flight(routes: [Route]) -> Map<Text, Tail> {
  claim every id: Text {
    if result.get(id) is some(tail) { assigns(routes, tail, id) }
  }

  var flown_by = Map<Text, Tail>()
  for route in routes {
    for flight in route.flights { flown_by[flight.id] = route.aircraft.tail }
  }

  flown_by
}

fn moves_between(before: [Route], after: [Route]) -> List<Move> {
  claim every move in result {
    move.from != move.to
      and assigns(before, move.from, move.flight)
      and assigns(after, move.to, move.flight)
  }

  claim every route in after {
    every flight in route.flights {
      assigns(before, route.aircraft.tail, flight.id)
        or is_moved_to(result, route.aircraft.tail, flight.id)
    }
  }

  flown_by = tails_by_flight(before)
  var moves = List<Move>()
  for route in after {
    for flight in route.flights {
      from = flown_by.get(flight.id) else panic("an improvement has the same flights")
      to = route.aircraft.tail
      if from != to { moves.push(Move { flight: flight.id, from, to }) }
    }
  }

  moves
}

// Adds a merge to the schedule's history, and credits the aircraft that took part in it. Returns
// the change's number.
pub fn record(edit state: State, id: Str, merged: Merged, solver: Str, now: Moment) -> Int {
  require state.schedules.has(id)

  // The schedule's cost falls by the saving, and the history's next row says so.
  claim result == (old state.changes).count_in(:under(id)) + 1
  claim (old state.schedules).row(id) is some(earlier)
    and state.schedules.row(id) is some(later)
    and later.cost == earlier.cost - merged.saving
    and later == Schedule { ..earlier, cost: later.cost }
    and state.changes.row((id, result))
      == Change { at: now, solver, saving: merged.saving, cost: later.cost, moves: merged.moves }

  // No earlier row is replaced.
  claim (old state.changes).row((id, result)) is none
    and state.changes.differs_only_at(old state.changes, (id, result))
    and state.schedules.differs_only_at(old state.schedules, id)

  var schedule = state.schedules.get(id) else panic("the schedule is there")
  schedule.cost -= merged.saving
  number = state.changes.count_under(id) + 1
  change = Change {
    at: now,
    solver,
    saving: merged.saving,
    cost: schedule.cost,
    moves: merged.moves,
  }

  state.count_outcome(id, :won, change.tails())
  state.changes.insert((id, number), change)
  state.schedules.put(id, schedule)
  number
}
