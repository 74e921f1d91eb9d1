// The planners' routes.
import error
import json { Json }
import time
import server/http { Created, Reply, Request, Response }
import server/jobs
import server/saved_state { Tx }
import server/verbs { Verbs }
import ./claiming
import ./fleet { Tail }
import ./paging
import ./roles { Planner }
import ./state { Change, database, Move, State }
import ./upload
import ./upload_body { Outline, Upload }
import ./views { RouteView }

pub fn add_routes(edit router: http.Router<Text>) {
  // The largest schedule takes 36 MB with every limit and the longest ids, and 63 MB if it's
  // indented. The library needs three times a body's size to say where it has an unknown field.
  router.with(http.Options { max_body: 96 << 20, memory: 384 << 20, cpu: 5s }, group => {
    group.write("POST /schedules", add_schedule)
    group.read("GET /schedules/:id", show_plan)
  })

  router.read("GET /schedules/:id/changes", list_changes)
  router.read("GET /schedules/:id/claims", list_schedule_claims)
  router.write("DELETE /schedules/:id", remove_schedule)
  router.background(
    () => jobs.when_due(database, state => state.removals.times(it => it.due), continue_removal)
  )
}

data Uploaded is Json { id: Text, cost: Int }

fn add_schedule(
  planner: Planner,
  request: Request,
  outline: Outline,
  whole: http.Later<Upload>,
) -> Response {
  outline.check_size()
  given = whole.read()
  routes = request.compute(() => upload.routes_of(given))
  database.write(request, planner, (state, tx) => {
    id = tx.new_id()
    cost = state.add_schedule(id, given.name, given.period(), routes, tx.now, given.keep_ends)
    Created(Uploaded { id, cost }).respond()
  })
}

data Plan is Json {
  id: Text,
  name: Text,
  first_day: time.Date,
  days: Int,
  keep_ends: Bool,
  uploaded_at: Moment,
  uploaded_cost: Int,
  cost: Int,
  routes: List<RouteView>,
}

fn show_plan(_: Planner, request: Request, id: Str) -> Plan {
  database.read(request, state => {
    schedule = error.found(state.schedules.get(id))
    routes =
      state.assignments.all().under(id).values().map(assignment => views.of_route(assignment.route))
    Plan {
      id,
      name: schedule.name,
      first_day: schedule.period.first_day,
      days: schedule.period.days,
      keep_ends: schedule.keep_ends,
      uploaded_at: schedule.uploaded_at,
      uploaded_cost: schedule.uploaded_cost,
      cost: views.total_cost(routes),
      routes,
    }
  })
}

data ChangeView is Json {
  number: Int,
  at: Moment,
  solver: Text,
  saving: Int,
  cost: Int,
  aircraft: List<Tail>,
  moves: List<Move>,
}

data ChangePage is Json { changes: List<ChangeView>, next: Text? }

fn list_changes(_: Planner, request: Request, id: Str, wanted: paging.Wanted) -> ChangePage {
  database.read(request, state => {
    if not state.schedules.has(id) { fail error.not_found() }
    page = state.changes.all().under(id).page(wanted.from, wanted.limit, ((_, number), change) => {
      Change { at, solver, saving, cost, moves } = change
      ChangeView { number, at, solver, saving, cost, aircraft: change.tails(), moves }
    })

    ChangePage { changes: page.items, next: page.next }
  })
}

data ScheduleClaim is Json {
  id: Text,
  solver: Text,
  held_until: Moment,
  holding: Bool,
  aircraft: List<Tail>,
}

data ScheduleClaimPage is Json { claims: List<ScheduleClaim>, next: Text? }

fn list_schedule_claims(
  _: Planner,
  request: Request,
  id: Str,
  wanted: paging.Wanted,
) -> ScheduleClaimPage {
  page = database.read(request, state => {
    if not state.schedules.has(id) { fail error.not_found() }
    claiming.schedule_claims(state, id, wanted)
  })

  // These are read after the claims. Otherwise a new claim's solver could be missing, or the lapsed
  // claim that it took over from could still seem to be holding.
  (members, now) = (database.members(), Clock.now())
  claims = page.items.map(((claim_id, portion)) => {
    solver = members.get(portion.solver) else panic("no member is ever removed")
    ScheduleClaim {
      id: claim_id,
      solver: solver.name,
      held_until: portion.held_until,
      holding: portion.is_holding(now),
      aircraft: portion.tails(),
    }
  })

  ScheduleClaimPage { claims, next: page.next }
}

fn remove_schedule(planner: Planner, request: Request, id: Str) -> Response {
  database.write(request, planner, (state, tx) => {
    if not state.schedules.has(id) { fail error.not_found() }
    state.remove_schedule(id, tx.now)
    http.empty(204)
  })
}

fn continue_removal(edit state: State, edit _tx: Tx, id: Str) {
  removal = state.removals.get(id) else panic("a row that's due is there")
  state.clear_history(id, removal.due + 1ms)
}
