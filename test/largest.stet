// Runs the largest schedule through the built server, with several solvers at once, and then kills
// it: first with no limits, and then with limits on every type, aircraft and flight.
import exec
import json { Json }
import tasks
import web
import ./built
import ./uploads { Aircraft, AircraftType, midnight, schedule_json }

const aircraft_count = 1_000
const flights_each = 50
const pinned_each = 2  // If the schedule has limits.
const solver_count = 4
const claims_each = 25

data Uploaded is Json { id: Text, cost: Int }
data ShownFlight is Json { id: Text, pinned: Bool }
data Model is Json { seats: Int }
data ShownAircraft { tail: Text, model: Model }
ShownAircraft is Json { model as "type" }
data Route is Json { aircraft: ShownAircraft, flights: List<ShownFlight> }
data Routes is Json { id: Text, cost: Int, routes: List<Route> }
data Proposal is Json { routes: Map<Text, List<Text>> }
data Change is Json { saving: Int }
data History is Json { changes: List<Change>, next: Text? }

data Claim is Json {
  id: Text,
  solver: Text,
  held_until: Moment,
  holding: Bool,
  aircraft: List<Text>,
}

data Claims is Json { claims: List<Claim> }

fn longest(code: Str) -> Text { code.pad_start(32, 'X') }

// Type 0 is the small one, and type 1 the large one. No aircraft has the others.
fn type_name(number: Int) -> Text { longest("T{number}") }

fn aircraft_type(number: Int, has_limits: Bool) -> AircraftType {
  var model = AircraftType {
    name: type_name(number),
    seats: if number == 0 { 180 } else { 230 },
    cost_per_departure: 50_000,
    cost_per_minute: 3_000,
    cost_per_night_away: 20_000,
    maintenance_bases: ["DEL"],
    max_nights_away: 1,
  }

  if has_limits {
    model.barred_airports = List.filled_by(100, index => longest("SHORT{index}"))
    model.max_flight_minutes = 120
  }

  model
}

// Each aircraft flies out of Delhi one day, and back the next. The small ones have full flights.
fn out_and_back(number: Int, flight_count: Int, has_limits: Bool) -> Aircraft {
  is_small = number % 2 == 0
  outstation = "OUT{number % 80}"
  allowed = List.filled_by(8, type_name)
  flights = List.filled_by(flight_count, day => {
    id = "F{number}-{day}-".pad_end(32, 'X')
    (from, to) = if day % 2 == 0 { ("DEL", outstation[..]) } else { (outstation[..], "DEL") }
    var leg = uploads.flight(id, from, to, departs: 24h * day + 7h + 1m * (number % 600), takes: 2h)
    leg.demand = if is_small { 200 } else { 100 }
    if has_limits {
      leg.allowed_types = allowed
      leg.pinned = day >= flights_each - pinned_each
    }

    leg
  })

  var aircraft = Aircraft {
    tail: "VT-{number}",
    type_name: type_name(number % 2),
    starts_at: "DEL",
    flights,
  }

  if has_limits {
    aircraft.ends_at = "DEL"
    aircraft.ends_by = midnight + 24h * flights_each + 7h
  }

  aircraft
}

// With limits, it also has as many types as it may, and is indented.
fn upload_of(fleet: [Aircraft], has_limits: Bool) -> Text {
  types =
    List.filled_by(if has_limits { 1_000 } else { 2 }, number => aircraft_type(number, has_limits))
  schedule = schedule_json(fleet, types, keep_ends: has_limits)
  if has_limits { json.pretty(schedule) } else { schedule }
}

// The other's flights, and then its own pinned ones, which come last.
fn swapped(own: Route, other: Route) -> List<Text> {
  (
    other.flights.filter(flight => not flight.pinned) + own.flights.filter(flight => flight.pinned)
  ).map(flight => flight.id)
}

// Swaps each small aircraft that still has its own flights with a large one that has too. Returns
// how many swaps were accepted.
fn solve(api: web.Client, schedule: Str) -> Int {
  var swaps = 0
  for _ in 0..claims_each {
    given = api.post_json<Routes>("/schedules/{schedule}/claims", `{"size":8}`)
    untouched = given.routes.filter(
      route => route.flights[0].id.starts_with("F{route.aircraft.tail.trim_prefix("VT-")}-")
    )
    small = untouched.filter(route => route.aircraft.model.seats == 180)
    large = untouched.filter(route => route.aircraft.model.seats == 230)
    pairs = min(small.size, large.size)
    if pairs == 0 {
      _ = api.request("/claims/{given.id}", web.Request { method: "DELETE" })
      continue
    }

    var routes = Map<Text, List<Text>>()
    for i in 0..pairs {
      routes[small[i].aircraft.tail] = swapped(small[i], large[i])
      routes[large[i].aircraft.tail] = swapped(large[i], small[i])
    }

    _ = api.post_json<Change>("/claims/{given.id}/proposal", json.encode(Proposal { routes }))
    swaps += pairs
  }

  swaps
}

// A page ends early once it's large, so this takes several.
fn recorded_savings(api: web.Client, schedule: Str) -> Int {
  var total = 0, from = ""
  loop {
    page = api.get_json<History>("/schedules/{schedule}/changes?limit=200&from={from}")
    total += page.changes.sum(change => change.saving)
    from = page.next else return total
  }
}

// One solver holds as many aircraft as they may and renews each hold, and the planner frees them
// all.
fn hoard_and_free(planner: web.Client, ravi: web.Client, schedule: Str) {
  for _ in 0..50 {
    given = ravi.post_json<Routes>("/schedules/{schedule}/claims", `{"size":8,"hold_minutes":480}`)
    _ = ravi.request("/claims/{given.id}/hold", web.Request { method: "PUT", body: :json(`{}`) })
  }

  claims = planner.get_json<Claims>("/schedules/{schedule}/claims").claims
  held =
    claims.filter(each => each.solver == "ravi" and each.holding).flat_map(each => each.aircraft)
  if claims.size != 50 or Set.of(held).size != 400 { panic("the list of claims is wrong") }
  if claims.any(each => each.held_until > Clock.now() + 30m) { panic("a hold wasn't renewed") }

  for each in claims {
    _ = planner.request("/claims/{each.id}", web.Request { method: "DELETE" })
  }

  left = planner.get_json<Claims>("/schedules/{schedule}/claims").claims
  if not left.is_empty() { panic("an ended claim is still listed") }
}

// Uploads the schedule, improves it, kills the server, and checks what was saved.
fn exercise(edit server: exec.Child, api: web.Client, ravi: web.Client, has_limits: Bool) {
  var fleet =
    List.filled_by(aircraft_count, number => out_and_back(number, flights_each, has_limits))
  uploaded = api.post_json<Uploaded>("/schedules", upload_of(fleet, has_limits))
  swaps = tasks.map_index(solver_count, _ => solve(api, uploaded.id)).sum()
  if swaps == 0 { panic("nothing was improved") }
  hoard_and_free(api, ravi, uploaded.id)

  _ = exec.stop(server, :kill, 0s)
  server = built.start(:whole_machine)

  // Each swap seats 20 more people on each of a route's flights that isn't pinned.
  moved_each = if has_limits { flights_each - pinned_each } else { flights_each }
  saved = swaps * moved_each * 20 * 5_000
  shown = api.request("/schedules/{uploaded.id}", web.Request { max_body: 64 << 20 })
  plan = json.decode<Routes>(shown.body)
  if plan.cost != uploaded.cost - saved { panic("the plan's cost is wrong") }
  if recorded_savings(api, uploaded.id) != saved { panic("the savings don't add up") }
  ids = plan.routes.flat_map(route => route.flights.map(flight => flight.id))
  if ids.size != aircraft_count * flights_each or Set.of(ids).size != ids.size {
    panic("a flight was lost or repeated")
  }

  fleet[0] = out_and_back(0, flights_each + 1, has_limits)
  too_large = upload_of(fleet, has_limits)
  :response(refusal) = api.send("/schedules", web.Request {
    method: "POST",
    body: :json(too_large),
  }) else panic("there was no reply")

  if not refusal.body.contains("too_many_flights") { panic("one flight too many got in") }

  _ = api.request("/schedules/{uploaded.id}", web.Request { method: "DELETE" })
}

fn main() {
  var server = built.start(:whole_machine)
  (asha, ravi) = (built.admin(), built.new_solver("ravi"))
  for has_limits in [false, true] { exercise(edit server, asha, ravi, has_limits) }

  built.stop(server, time_limit: 10s)
}
