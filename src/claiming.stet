// Handing aircraft out to solvers.
import error
import random { Rng }
import ./grouping { Candidate, GroupSize }
import ./refusals { refuse }
import ./route { Route }
import ./state { Claimed, Portion, State }

// This counts those whose hold has lapsed too, since they're kept for late proposals.
pub const max_open_claims = 50

// The claim with this id holds that aircraft at that time.
pub spec fn holds(state: State, id: Text, schedule: Str, tail: Str, now: Moment) -> Bool {
  state.claims.row(id) is some(portion)
    and portion.schedule == schedule
    and now < portion.held_until
    and any claimed in portion.aircraft { claimed.tail == tail }
}

pub fn held_tails(state: State, schedule: Str, now: Moment) -> Set<Text> {
  claim every id: Text, tail: Text {
    if holds(state, id, schedule, tail, now) { result.has(tail) }
  }

  portions = state.claims.all_with_key(it => it.schedule, schedule).values()
  var held = Set<Text>()
  for index, portion in portions {
    invariant every earlier in portions[..index] {
      if now < earlier.held_until {
        every claimed in earlier.aircraft { held.has(claimed.tail) }
      }
    }

    if now < portion.held_until { add_tails(edit held, portion) }
  }

  held
}

fn add_tails(edit tails: Set<Text>, portion: Portion) {
  claim every tail: Text {
    if (old tails).has(tail) { tails.has(tail) }
  }

  claim every claimed in portion.aircraft { tails.has(claimed.tail) }

  for claimed in portion.aircraft { tails.add(claimed.tail) }
}

pub fn choose_free(
  state: State,
  schedule: Str,
  size: GroupSize,
  now: Moment,
  edit rng: Rng,
) -> List<Claimed> {
  claim if succeeds {
    every claimed in result {
      every id: Text { not holds(state, id, schedule, claimed.tail, now) }
    }
  }

  held = held_tails(state, schedule, now)
  free = state.assignments.all()
    .under(schedule)
    .values()
    .filter(assignment => not held.has(assignment.route.aircraft.tail))
  candidates = free.map(assignment => Candidate {
    route: assignment.route,
    record: state.record_of(schedule, assignment.route.aircraft.tail),
  })

  group = grouping.choose(candidates, size, edit rng) else fail refuse(
    409,
    "nothing_to_claim",
    "No two aircraft that are free have routes that meet.",
  )
  group.map(member => Claimed {
    tail: free[member].route.aircraft.tail,
    version: free[member].version,
  })
}

pub fn open(edit state: State, id: Str, portion: Portion) {
  if state.claims.count_by(it => it.solver, portion.solver) >= max_open_claims {
    fail refuse(409, "too_many_claims", "You have 50 open claims. Release one first.")
  }

  state.claims.insert(id, portion)
  state.count_outcome(portion.schedule, :tried, portion.tails())
}

// Someone else's claim gets 404, as if it didn't exist.
pub fn own_claim(state: State, solver: Str, id: Str) -> Portion {
  claim if succeeds { result.solver == solver and state.claims.row(id) == result }

  portion = error.found(state.claims.get(id))
  if portion.solver != solver { fail error.not_found() }
  portion
}

pub fn release_all(edit state: State, solver: Str) {
  for id in state.claims.all_with_key(it => it.solver, solver).keys() { state.claims.remove(id) }
}

pub spec fn is_unchanged(state: State, portion: Portion, index: Int) -> Bool {
  require 0 <= index < portion.aircraft.size

  state.assignments.row(portion.key(index)) is some(assignment)
    and assignment.version == portion.aircraft[index].version
}

// `routes` are what the plan has now for the first so many of the portion's aircraft.
pub spec fn are_current(state: State, portion: Portion, routes: [Route]) -> Bool {
  routes.size <= portion.aircraft.size and every index in 0..routes.size {
    state.assignments.row(portion.key(index)) is some(assignment)
      and identical(assignment.route, routes[index])
  }
}

// Returns the claimed aircraft's routes, or refuses if any has changed since the claim.
pub fn unchanged_routes(state: State, portion: Portion) -> List<Route> {
  claim succeeds == every index in 0..portion.aircraft.size { is_unchanged(state, portion, index) }
  claim if succeeds {
    result.size == portion.aircraft.size and are_current(state, portion, result)
  }

  var routes = List<Route>()
  for index, claimed in portion.aircraft {
    assignment = state.assignments.get(portion.key(index))
      else panic("an aircraft is only removed along with its schedule's claims")
    if assignment.version != claimed.version {
      fail refuse(
        409,
        "aircraft_changed",
        `{aircraft} has changed since this claim. Release it, and claim again.`,
        [("aircraft", claimed.tail)],
      )
    }

    routes.push(assignment.route)
  }

  routes
}
