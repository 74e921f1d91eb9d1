// Runs the largest schedule through the built server, with several solvers at once, and then kills
// it. The program's path is in PROGRAM, and its address in URL.
import exec
import json { Json }
import settings
import tasks
import time
import web

const aircraft_count = 1_000
const flights_each = 50
const solver_count = 4
const claims_each = 25

data Session is Json { token: Text }
data Uploaded is Json { id: Text, cost: Int }
data Flight is Json { id: Text }
data Model is Json { seats: Int }
data Aircraft { tail: Text, model: Model }
Aircraft is Json { model as "type" }
data Route is Json { aircraft: Aircraft, flights: List<Flight> }
data Routes is Json { id: Text, cost: Int, routes: List<Route> }
data Proposal is Json { routes: Map<Text, List<Text>> }
data Change is Json { saving: Int }
data History is Json { changes: List<Change>, next: Text? }
data Claim is Json { id: Text, solver: Text, holding: Bool, aircraft: List<Text> }
data Claims is Json { claims: List<Claim> }

fn start() -> exec.Child {
  program = settings.program("PROGRAM") else panic("PROGRAM isn't set")
  options = exec.Start {
    output: :pipe,
    settings: [
      exec.EnvVar { name: "ADMIN_NAME", value: "asha" },
      exec.EnvVar { name: "ADMIN_PASSWORD", value: "a long password" },
    ],
    overrides: exec.any_environment(),
  }

  :started(server) = exec.start(program, options) else panic("the server didn't start")
  if Exec.stream(server, :output)?.next() is none { panic("the server didn't start") }
  server
}

fn type_json(name: Str, seats: Int) -> Text {
  """
    \{"name":"{name}","seats":{seats},"turnaround_minutes":30,"cost_per_departure":50000,
    "cost_per_minute":3000,"cost_per_night_away":20000,"maintenance_bases":["DEL"],
    "maintenance_minutes":300,"max_nights_away":1}
    """
}

// Each aircraft flies out of Delhi one day, and back the next. The small ones have full flights.
fn aircraft_json(number: Int, flight_count: Int) -> Text {
  first_morning = time.parse("2027-03-01T07:00:00+05:30") else panic("that's a time")
  is_small = number % 2 == 0
  outstation = "OUT{number % 80}"
  flights = List.filled_by(flight_count, day => {
    departs = first_morning + 24h * day + 1m * (number % 600)
    json.object()
      .put("id", "F{number}-{day}-".pad_end(32, 'X'))
      .put("from", if day % 2 == 0 { "DEL" } else { outstation })
      .put("to", if day % 2 == 0 { outstation } else { "DEL" })
      .put("departs", departs)
      .put("arrives", departs + 2h)
      .put("demand", if is_small { 200 } else { 100 })
      .put("fare", 5_000)
      .finish()
  })

  model = if is_small { "SMALL" } else { "LARGE" }
  "\{\"tail\":\"VT-{number}\",\"type\":\"{model}\",\"starts_at\":\"DEL\",\"flights\":[{flights.join(",")}]}"
}

fn schedule_json(fleet: [Text]) -> Text {
  """
    \{"name":"Largest","first_day":"2027-03-01","days":62,
    "types":[{type_json("SMALL", 180)},{type_json("LARGE", 230)}],"aircraft":[{fleet.join(",")}]}
    """
}

// Swaps each small aircraft that still has its own flights with a large one that has too. Returns
// how many swaps were accepted.
fn solve(api: web.Client, schedule: Str) -> Int {
  var swaps = 0
  for _ in 0..claims_each {
    given = api.post_json<Routes>("/schedules/{schedule}/claims", `{"size":8}`)
    untouched = given.routes.filter(
      route => route.flights[0].id.starts_with("F{route.aircraft.tail.trim_prefix("VT-")}-")
    )
    small = untouched.filter(route => route.aircraft.model.seats == 180)
    large = untouched.filter(route => route.aircraft.model.seats == 230)
    pairs = min(small.size, large.size)
    if pairs == 0 {
      _ = api.request("/claims/{given.id}", web.Request { method: "DELETE" })
      continue
    }

    var routes = Map<Text, List<Text>>()
    for i in 0..pairs {
      routes[small[i].aircraft.tail] = large[i].flights.map(flight => flight.id)
      routes[large[i].aircraft.tail] = small[i].flights.map(flight => flight.id)
    }

    _ = api.post_json<Change>("/claims/{given.id}/proposal", json.encode(Proposal { routes }))
    swaps += pairs
  }

  swaps
}

// A page ends early once it's large, so this takes several.
fn recorded_savings(api: web.Client, schedule: Str) -> Int {
  var total = 0, from = ""
  loop {
    page = api.get_json<History>("/schedules/{schedule}/changes?limit=200&from={from}")
    total += page.changes.sum(change => change.saving)
    from = page.next else return total
  }
}

// One solver holds as many aircraft as they may, and the planner frees them all.
fn hoard_and_free(planner: web.Client, ravi: web.Client, schedule: Str) {
  for _ in 0..50 {
    _ = ravi.post_json<Routes>("/schedules/{schedule}/claims", `{"size":8,"hold_minutes":480}`)
  }

  claims = planner.get_json<Claims>("/schedules/{schedule}/claims").claims
  held =
    claims.filter(each => each.solver == "ravi" and each.holding).flat_map(each => each.aircraft)
  if claims.size != 50 or Set.of(held).size != 400 { panic("the list of claims is wrong") }

  for each in claims {
    _ = planner.request("/claims/{each.id}", web.Request { method: "DELETE" })
  }

  left = planner.get_json<Claims>("/schedules/{schedule}/claims").claims
  if not left.is_empty() { panic("an ended claim is still listed") }
}

fn main() {
  url = settings.url("URL") else panic("URL isn't set")
  var api = web.Client { site: web.site(url) }, server = start()
  session = api.post_json<Session>("/login", `{"name":"asha","password":"a long password"}`)
  api.auth = web.bearer_from_secret(copy session.token, url)

  var fleet = List.filled_by(aircraft_count, number => aircraft_json(number, flights_each))
  uploaded = api.post_json<Uploaded>("/schedules", schedule_json(fleet))
  swaps = tasks.map_index(solver_count, _ => solve(api, uploaded.id)).sum()
  if swaps == 0 { panic("nothing was improved") }

  joined = api.post_json<Session>("/join", `{"name":"ravi","password":"a long password"}`)
  _ = api.request("/members/ravi/role", web.Request {
    method: "PUT",
    body: :json(`{"role":"solver"}`),
  })

  ravi = web.Client { site: web.site(url), auth: web.bearer_from_secret(copy joined.token, url) }
  hoard_and_free(api, ravi, uploaded.id)

  _ = exec.stop(server, :kill, 0s)
  server = start()

  // Each swap seats 20 more people on each of a route's flights.
  saved = swaps * flights_each * 20 * 5_000
  plan = api.get_json<Routes>("/schedules/{uploaded.id}")
  if plan.cost != uploaded.cost - saved { panic("the plan's cost is wrong") }
  if recorded_savings(api, uploaded.id) != saved { panic("the savings don't add up") }
  ids = plan.routes.flat_map(route => route.flights.map(flight => flight.id))
  if ids.size != aircraft_count * flights_each or Set.of(ids).size != ids.size {
    panic("a flight was lost or repeated")
  }

  fleet[0] = aircraft_json(0, flights_each + 1)
  too_large = schedule_json(fleet)
  :response(refusal) = api.send("/schedules", web.Request {
    method: "POST",
    body: :json(too_large),
  }) else panic("there was no reply")

  if not refusal.body.contains("too_many_flights") { panic("one flight too many got in") }

  _ = api.request("/schedules/{uploaded.id}", web.Request { method: "DELETE" })
  if exec.stop(server, :term, 10s) is not :exited(0) { panic("the server didn't stop cleanly") }
}
