// Handing aircraft out to solvers.
import error
import random { Rng }
import server/store
import ./grouping { Candidate, GroupSize }
import ./meeting { ever_meet }
import ./paging
import ./refusals { refuse }
import ./roles { Role }
import ./route { Route }
import ./state { Assignment, Claimed, Portion, State }

// This counts those whose hold has lapsed too, since they're kept for late proposals.
pub const max_open_claims = 50

// The claim with this id holds that aircraft at that time.
pub spec fn holds(state: State, id: Text, schedule: Str, tail: Str, now: Moment) -> Bool {
  state.claims.row(id) is some(portion)
    and portion.schedule == schedule
    and now < portion.held_until
    and any claimed in portion.aircraft { claimed.tail == tail }
}

pub spec fn is_free(state: State, schedule: Str, tail: Str, now: Moment) -> Bool {
  every id: Text { not holds(state, id, schedule, tail, now) }
}

// No claim but the one with this id holds any of the portion's aircraft.
pub spec fn has_no_rival(state: State, id: Str, portion: Portion, now: Moment) -> Bool {
  every claimed in portion.aircraft {
    every other: Text {
      other == id or not holds(state, other, portion.schedule, claimed.tail, now)
    }
  }
}

// The schedule's aircraft that some claim holds, leaving out the claim whose id is `ignored`.
fn held_tails(state: State, schedule: Str, now: Moment, ignored: Str? = none) -> Set<Text> {
  claim every tail: Text {
    result.has(tail) == any id: Text { ignored != id and holds(state, id, schedule, tail, now) }
  }

  var held = Set<Text>()
  for row in state.claims.all_with_key(it => it.schedule, schedule) {
    invariant every tail in held {
      any id: Text { ignored != id and holds(state, id, schedule, tail, now) }
    }

    invariant every id: Text, tail: Text {
      if ignored != id and holds(state, id, schedule, tail, now) {
        held.has(tail) or _rest.rows_left().has(id)
      }
    }

    if row.value().is_holding(now) and ignored != row.key() { add_tails(edit held, row.value()) }
  }

  held
}

fn add_tails(edit tails: Set<Text>, portion: Portion) {
  claim every tail: Text {
    tails.has(tail)
      == ((old tails).has(tail) or any claimed in portion.aircraft { claimed.tail == tail })
  }

  for claimed in portion.aircraft { tails.add(claimed.tail) }
}

fn free_assignments(state: State, schedule: Str, now: Moment) -> List<Assignment> {
  claim every row in result { is_free(state, schedule, row.route.aircraft.tail, now) }
  claim if state.is_filed_by_tail() {
    every row in result {
      state.assignments.row((schedule, row.route.aircraft.tail)) == row
    }
  }

  claim if state.is_filed_by_tail() { result.all_distinct(row => row.route.aircraft.tail) }
  claim every tail: Text {
    if state.assignments.row((schedule, tail)) is some(row)
        and is_free(state, schedule, row.route.aircraft.tail, now) {
      result.has(row)
    }
  }

  held = held_tails(state, schedule, now)
  rows = state.assignments.all()
    .under(schedule)
    .keys()
    .map(key => state.assignments.get(key) else panic("its key was just listed"))
  prove if state.is_filed_by_tail() { rows.all_distinct(row => row.route.aircraft.tail) }
  prove every tail: Text {
    if state.assignments.row((schedule, tail)) is some(row) { rows.has(row) }
  }

  rows.filter(assignment => not held.has(assignment.route.aircraft.tail))
}

// These are two of the schedule's aircraft, and their stored routes meet.
spec fn tails_meet(state: State, schedule: Str, one: Str, other: Str) -> Bool {
  one != other
    and state.assignments.row((schedule, one)) is some(first)
    and state.assignments.row((schedule, other)) is some(second)
    and ever_meet(first.route, second.route)
}

pub spec fn has_free_pair(state: State, schedule: Str, now: Moment) -> Bool {
  any one: Text, other: Text {
    tails_meet(state, schedule, one, other)
      and is_free(state, schedule, one, now)
      and is_free(state, schedule, other, now)
  }
}

// Each aircraft after the first meets one that comes before it.
pub spec fn are_linked(state: State, schedule: Str, group: [Claimed]) -> Bool {
  every later in 1..group.size {
    any earlier in 0..later {
      tails_meet(state, schedule, group[earlier].tail, group[later].tail)
    }
  }
}

pub fn choose_free(
  state: State,
  schedule: Str,
  size: GroupSize,
  now: Moment,
  edit rng: Rng,
) -> List<Claimed> {
  claim if succeeds {
    2 <= result.size <= size
      and every claimed in result { is_free(state, schedule, claimed.tail, now) }
  }

  claim if state.is_filed_by_tail() { succeeds == has_free_pair(state, schedule, now) }
  claim if state.is_filed_by_tail() and succeeds { are_linked(state, schedule, result) }
  claim if state.is_filed_by_tail() and succeeds {
    every claimed in result {
      state.assignments.row((schedule, claimed.tail))?.version == claimed.version
    }
  }

  free = free_assignments(state, schedule, now)
  candidates = free.map(assignment => Candidate {
    route: assignment.route,
    record: state.record_of(schedule, assignment.route.aircraft.tail),
  })

  group = grouping.choose(candidates, size, edit rng) else fail refuse(
    409,
    "nothing_to_claim",
    "No two aircraft that are free have routes that meet.",
  )
  group.map(member => Claimed {
    tail: free[member].route.aircraft.tail,
    version: free[member].version,
  })
}

pub fn open(edit state: State, id: Str, portion: Portion) {
  claim succeeds == ((old state.claims).rows_with(it => it.solver, portion.solver).size() < 50)
  claim if succeeds { state.claims.row(id) == portion }

  // No other claim changes, and no other schedule's track records.
  claim state.claims.differs_only_at(old state.claims, id)
  claim every key: (Text, Text) {
    key.0 == portion.schedule or state.records.row(key) == (old state.records).row(key)
  }

  if state.claims.count_by(it => it.solver, portion.solver) >= max_open_claims {
    fail refuse(409, "too_many_claims", `You have {_limit} open claims. Release one first.`, [
      ("_limit", "{max_open_claims}"),
    ])
  }

  state.claims.insert(id, portion)
  state.count_outcome(portion.schedule, :tried, portion.tails())
}

// One page of a schedule's claims, with their ids. Ids sort by age, so the oldest comes first.
pub fn schedule_claims(
  state: State,
  schedule: Str,
  wanted: paging.Wanted,
) -> store.Page<(Text, Portion)> {
  claim every item in result.items {
    state.claims.row(item.0) == item.1 and item.1.schedule == schedule
  }

  state.claims
    .all_with_key(it => it.schedule, schedule)
    .page(wanted.from, wanted.limit, (id, portion) => (id, portion))
}

// Someone else's claim gets 404, as if it didn't exist.
pub fn own_claim(state: State, solver: Str, id: Str) -> Portion {
  claim if succeeds { result.solver == solver and state.claims.row(id) == result }

  portion = error.found(state.claims.get(id))
  if portion.solver != solver { fail error.not_found() }
  portion
}

// Sets a new end to the claim's hold, unless another claim holds one of its aircraft by now.
pub fn renew(edit state: State, id: Str, held_until: Moment, now: Moment) {
  claim succeeds
    == ((old state.claims).row(id) is some(portion) and has_no_rival(old state, id, portion, now))

  // The claim has the new time, and nothing else has changed.
  claim if succeeds {
    (old state.claims).row(id) is some(earlier)
      and state.claims.row(id) == Portion { ..earlier, held_until }
  }

  claim state.claims.differs_only_at(old state.claims, id)
  claim identical(state, State { ..old state, claims: state.claims })

  portion = error.found(state.claims.get(id))
  refuse_if_rival(state, id, portion, now)
  state.claims.put(id, Portion { ..portion, held_until })
}

// A planner may release anyone's claim, and a solver only their own.
pub fn release(edit state: State, id: Str, caller: Str, role: Role) {
  claim succeeds
    == ((old state.claims).row(id) is some(portion)
      and (portion.solver == caller or role is :planner | :admin))
  claim if fails { identical(state, old state) }

  // The claim is gone, and nothing else has changed.
  claim if succeeds { state.claims.row(id) is none }
  claim state.claims.differs_only_at(old state.claims, id)
  claim identical(state, State { ..old state, claims: state.claims })

  portion = error.found(state.claims.get(id))
  if portion.solver != caller and role.rank < Role.planner.rank { fail error.not_found() }
  state.claims.remove(id)
}

pub fn release_all(edit state: State, solver: Str) {
  for id in state.claims.all_with_key(it => it.solver, solver).keys() { state.claims.remove(id) }
}

pub spec fn is_unchanged(state: State, portion: Portion, index: Int) -> Bool {
  require 0 <= index < portion.aircraft.size

  state.assignments.row(portion.key(index)) is some(assignment)
    and assignment.version == portion.aircraft[index].version
}

// `routes` are what the plan has now for the first so many of the portion's aircraft.
pub spec fn are_current(state: State, portion: Portion, routes: [Route]) -> Bool {
  routes.size <= portion.aircraft.size and every index in 0..routes.size {
    state.assignments.row(portion.key(index)) is some(assignment)
      and identical(assignment.route, routes[index])
  }
}

// Returns the claimed aircraft's routes, or refuses if any has changed since the claim.
pub fn unchanged_routes(state: State, portion: Portion) -> List<Route> {
  claim succeeds == every index in 0..portion.aircraft.size { is_unchanged(state, portion, index) }
  claim if succeeds {
    result.size == portion.aircraft.size and are_current(state, portion, result)
  }

  var routes = List<Route>()
  for index, claimed in portion.aircraft {
    assignment = state.assignments.get(portion.key(index))
      else panic("an aircraft is only removed along with its schedule's claims")
    if assignment.version != claimed.version {
      fail refuse(
        409,
        "aircraft_changed",
        `{aircraft} has changed since this claim. Release it, and claim again.`,
        [("aircraft", claimed.tail)],
      )
    }

    routes.push(assignment.route)
  }

  routes
}

pub fn refuse_if_rival(state: State, id: Str, portion: Portion, now: Moment) {
  claim succeeds == has_no_rival(state, id, portion, now)

  held = held_tails(state, portion.schedule, now, ignored: id)
  if portion.aircraft.first_where(claimed => held.has(claimed.tail)) is some(taken) {
    fail refuse(
      409,
      "aircraft_held",
      `This claim's time ran out, and another claim now holds {aircraft}.`,
      [("aircraft", taken.tail)],
    )
  }
}
