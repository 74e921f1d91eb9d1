// The solvers' routes. Planners may use them too.
import error
import json { Json }
import random
import time
import server/http { Created, Reply, Request, Response }
import server/rules
import server/verbs { Verbs }
import ./claiming
import ./fleet { Tail }
import ./grouping { GroupSize }
import ./merging
import ./paging
import ./proposal { Proposal }
import ./roles { Role, Solver }
import ./state { database, Portion, State }
import ./views { RouteView }

pub fn add_routes(edit router: http.Router<Text>) {
  router.read("GET /schedules", list_schedules)
  router.write("POST /schedules/:id/claims", claim_aircraft)
  router.read("GET /claims", list_own_claims)
  router.read("GET /claims/:id", show_claim)
  router.write("PUT /claims/:id/hold", renew_hold)
  router.write("DELETE /claims/:id", release_claim)

  // There's room for all of the largest schedule's flights, with the longest ids.
  router.with(http.Options { max_body: 4 << 20 }, group => {
    group.write("POST /claims/:id/proposal", propose)
  })
}

data ScheduleEntry is Json { id: Text, name: Text, first_day: time.Date, days: Int }
data SchedulePage is Json { schedules: List<ScheduleEntry>, next: Text? }

// Solvers see which schedules there are, newest first, but only the parts that they claim.
fn list_schedules(_: Solver, request: Request, wanted: paging.Wanted) -> SchedulePage {
  database.read(request, state => {
    page = state.schedules.all().reversed().page(wanted.from, wanted.limit, (id, schedule) => {
      period = schedule.period
      ScheduleEntry { id, name: schedule.name, first_day: period.first_day, days: period.days }
    })

    SchedulePage { schedules: page.items, next: page.next }
  })
}

const default_hold_minutes = 30

type HoldMinutes = Int where 1 <= it <= 8 * 60
data NewClaim is Json { size: GroupSize = 4, hold_minutes: HoldMinutes = default_hold_minutes }

data ClaimView is Json {
  id: Text,
  schedule: Text,
  held_until: Moment,
  first_day: time.Date,
  days: Int,
  keep_ends: Bool,
  cost: Int,
  routes: List<RouteView>,
}

fn view_claim(state: State, id: Str, portion: Portion) -> ClaimView {
  // The solver is shown the stored routes, and only at the versions that the claim records.
  claim if succeeds {
    result.routes.size == portion.aircraft.size and every index, claimed in portion.aircraft {
      state.assignments.row((portion.schedule, claimed.tail)) is some(row)
        and row.version == claimed.version
        and result.routes[index].shows(row.route)
    }
  }

  // The routes have all of the other limits.
  claim if succeeds {
    state.schedules.row(portion.schedule)?.keep_ends == result.keep_ends
  }

  claim if succeeds { result.held_until == portion.held_until }

  current = claiming.unchanged_routes(state, portion)
  routes = current.map(route => views.of_route(route))
  ClaimView {
    id,
    schedule: portion.schedule,
    held_until: portion.held_until,
    first_day: current[0].period.first_day,
    days: current[0].period.days,
    keep_ends: state.keeps_ends(portion.schedule),
    cost: views.total_cost(routes),
    routes,
  }
}

// The group is chosen inside the change, so that solvers who ask together get separate ones.
fn claim_aircraft(solver: Solver, request: Request, id: Str, wanted: NewClaim) -> Response {
  database.write(request, solver.caller, (state, tx) => {
    if not state.schedules.has(id) { fail error.not_found() }
    var rng = random.new(Random.below(1 << 62))
    aircraft = claiming.choose_free(state, id, wanted.size, tx.now, edit rng)
    held_until = tx.now + 1m * wanted.hold_minutes
    portion = Portion { schedule: id, solver: tx.user_id, aircraft, held_until }
    claim_id = tx.new_id()
    claiming.open(edit state, claim_id, portion)
    Created(view_claim(state, claim_id, portion)).respond()
  })
}

data OwnClaim is Json { id: Text, schedule: Text, held_until: Moment, aircraft: List<Tail> }
data OwnClaims is Json { claims: List<OwnClaim> }

fn list_own_claims(solver: Solver, request: Request) -> OwnClaims {
  database.read(request, state => {
    own = state.claims.all_with_key(it => it.solver, solver.caller.id).to_list()
    OwnClaims {
      claims: own.map(((id, portion)) => OwnClaim {
        id,
        schedule: portion.schedule,
        held_until: portion.held_until,
        aircraft: portion.tails(),
      }),
    }
  })
}

fn show_claim(solver: Solver, request: Request, id: Str) -> ClaimView {
  database.read(
    request,
    state => view_claim(state, id, claiming.own_claim(state, solver.caller.id, id)),
  )
}

data NewHold is Json { hold_minutes: HoldMinutes = default_hold_minutes }

fn renew_hold(solver: Solver, request: Request, id: Str, wanted: http.Later<NewHold>) -> Response {
  // A stored reply could show a hold that has since gone, and a renewal is safe to repeat.
  database.write(request, rules.caller(solver.caller).ignore_idempotency_key(), (state, tx) => {
    // Whatever would refuse `show_claim` comes first, even ahead of a malformed body.
    shown = view_claim(state, id, claiming.own_claim(state, tx.user_id, id))
    held_until = tx.now + 1m * wanted.read().hold_minutes
    claiming.renew(edit state, id, held_until, tx.now)
    http.json_of(200, ClaimView { ..shown, held_until })
  })
}

fn release_claim(solver: Solver, request: Request, id: Str) -> Response {
  database.write(request, solver.caller, (state, tx) => {
    claiming.release(edit state, id, tx.user_id, Role.of_rank(tx.role))
    http.empty(204)
  })
}

data Accepted is Json { change: Int, saving: Int }

// A refusal saves nothing, so the solver can mend its proposal and send it again.
fn propose(solver: Solver, request: Request, id: Str, given: Proposal) -> Response {
  database.write(request, solver.caller, (state, tx) => {
    portion = claiming.own_claim(state, tx.user_id, id)
    name = tx.members.get(tx.user_id)?.name else panic("a caller is a member")
    merged = merging.merge(edit state, id, portion, given, tx.now)
    state.claims.remove(id)

    // allow(slow-guard): the loop in `record`'s `require` is one lookup of the schedule by its id.
    change = merging.record(edit state, portion.schedule, merged, name, tx.now)
    Created(Accepted { change, saving: merged.saving }).respond()
  })
}
