// Tests of the whole service, against the plain version of its rules in model.tests.
import json
import random { Rng }
import server/scenarios { Reply, TestClient, kill, move_clock, start }
import ./model {
  add_limits, model_breaches, model_is_linked, model_meet, model_total, random_schedule, rearrange,
}
import ./scenes {
  appoint, claim_in, path_of, paths_in, renew, tails_in, uploaded_path, with_server,
}
import ./upload_body { Upload, UploadedAircraft }

with scenarios

const names: List<Text> = ["ravi", "uday", "zoya"]

// What a solver remembers of a claim. `solver` is a position in `names`.
data Ticket {
  path: Text,
  solver: Int,
  aircraft: List<UploadedAircraft>,
  minutes_left: Int,
  is_stale: Bool = false,
}

// An accepted change. Its moves are sorted, and each reads "F1 VT-0 VT-1".
data Entry {
  number: Int,
  solver: Text,
  saving: Int,
  cost: Int,
  aircraft: List<Text>,
  moves: List<Text>,
}

data World {
  schedule: Text,
  uploaded: Upload,
  planner: TestClient,
  solvers: List<TestClient>,
  plan: List<UploadedAircraft>,
  tickets: List<Ticket> = [],
  history: List<Entry> = [],
  outcomes: Set<Text> = Set(),
}

fn Ticket.has(self, tail: Str) -> Bool { @aircraft.any(aircraft => aircraft.tail == tail) }

fn World.is_held(self, tail: Str) -> Bool {
  @tickets.any(ticket => ticket.minutes_left > 0 and ticket.has(tail))
}

fn ids_of(fleet: [UploadedAircraft]) -> List<Text> {
  fleet.flat_map(aircraft => aircraft.flights.map(flight => "{flight.id}"))
}

fn World.take_claim(edit self, solver: Int, size: Int, minutes: Int) {
  reply = claim_in(@solvers[solver], @schedule, size, minutes)
  free = @plan.filter(each => not @is_held(each.tail))
  if not free.any(a => free.any(b => model_meet(a, b))) {
    expect reply.text_at("error") == "nothing_to_claim"
    @outcomes.add("nothing_to_claim")
    return
  }

  tails = tails_in(reply)
  aircraft = free.filter(each => tails.has(each.tail))
  expect 2 <= tails.size <= size and aircraft.size == tails.size
  expect model_is_linked(aircraft)
  if tails.size < size {
    expect free.all(other => tails.has(other.tail) or not model_is_linked(aircraft + [other]))
  }

  expect reply.int_at("cost") == model_total(aircraft)
  expect_routes(reply, aircraft)
  @tickets.push(Ticket { path: path_of(reply), solver, aircraft, minutes_left: minutes })
}

// A claim or a plan shows just these aircraft, with these flights.
fn expect_routes(reply: Reply, fleet: [UploadedAircraft]) {
  shown = List.filled_by(reply.int_at("routes.size"), index => {
    (reply.text_at("routes.{index}.aircraft.tail"), reply.json_at("routes.{index}.flights"))
  })

  expect shown.sorted() == fleet.map(each => ("{each.tail}", json.encode(each.flights)))
}

// The errors that the model would allow, or none if it would accept the proposal.
fn World.expected_errors(self, ticket: Ticket, proposed: [UploadedAircraft]) -> List<Text> {
  if ticket.is_stale { return ["aircraft_changed"] }
  if ticket.minutes_left <= 0 and proposed.any(each => @is_held(each.tail)) {
    return ["aircraft_held"]
  }

  (wanted, given) = (ids_of(ticket.aircraft).size, ids_of(proposed).size)
  if given < wanted { return ["flight_dropped"] }
  if given > wanted { return ["flight_repeated"] }
  merged = @plan.map(own => proposed.first_where(each => each.tail == own.tail) else own)
  breaches = model_breaches(@uploaded, merged)
  cost = model_total(proposed)
    else return breaches + ["wrong_airport", "too_soon", "maintenance_overdue"]
  if not breaches.is_empty() { return breaches }
  if model_total(ticket.aircraft) is some(now) and cost < now { [] } else { ["no_saving"] }
}

// A blind rearrangement is hardly ever an improvement, so now and then the solver looks for one, or
// for a refusal that this run hasn't met.
fn World.draw_proposal(self, ticket: Ticket, edit rng: Rng) -> List<UploadedAircraft> {
  var tries_left = if rng.chance(0.1) { 40 } else { 1 }
  loop {
    var proposed = copy ticket.aircraft
    rearrange(edit proposed, edit rng)
    tries_left -= 1
    if tries_left == 0 or not @expected_errors(ticket, proposed).any(code => @outcomes.has(code)) {
      return proposed
    }
  }
}

fn World.propose(edit self, index: Int, edit rng: Rng) {
  ticket = copy @tickets[index]
  proposed = @draw_proposal(ticket, edit rng)
  routes = Map.of(proposed, each => ("{each.tail}", ids_of([each])))
  reply =
    @solvers[ticket.solver].post("{ticket.path}/proposal", "\{\"routes\":{json.encode(routes)}}")
  errors = @expected_errors(ticket, proposed)
  if not errors.is_empty() {
    expect errors.has(reply.text_at("error"))
    @outcomes.add(reply.text_at("error"))
    return
  }

  _ = @tickets.remove(index)
  entry = @merge(proposed, names[ticket.solver])
  expect reply.int_at("change") == entry.number and reply.int_at("saving") == entry.saving
  @history.push(entry)
  @outcomes.add("accepted")
}

fn cost_of(plan: [UploadedAircraft]) -> Int { model_total(plan) else panic("the plan is workable") }

fn World.merge(edit self, proposed: [UploadedAircraft], solver: Str) -> Entry {
  before = copy @plan
  var changed = List<Text>(), moves = List<Text>()
  for edit aircraft in @plan {
    if proposed.first_where(each => each.tail == aircraft.tail) is some(rerouted)
        and rerouted != aircraft {
      aircraft = copy rerouted
      changed.push(aircraft.tail)
    }
  }

  for edit other in @tickets {
    if changed.any(tail => other.has(tail)) { other.is_stale = true }
  }

  for giver in before {
    for taker in @plan.filter(each => each.tail != giver.tail) {
      for flight in giver.flights.filter(each => taker.flights.has(each)) {
        moves.push("{flight.id} {giver.tail} {taker.tail}")
      }
    }
  }

  Entry {
    number: @history.size + 1,
    solver,
    saving: cost_of(before) - cost_of(@plan),
    cost: cost_of(@plan),
    aircraft: changed,
    moves: moves.sorted(),
  }
}

fn read_entry(page: Reply, at: Str) -> Entry {
  moves = List.filled_by(page.int_at("{at}.moves.size"), index => {
    ["flight", "from", "to"].map(field => page.text_at("{at}.moves.{index}.{field}")).join(" ")
  })

  Entry {
    number: page.int_at("{at}.number"),
    solver: page.text_at("{at}.solver"),
    saving: page.int_at("{at}.saving"),
    cost: page.int_at("{at}.cost"),
    aircraft: json.decode<List<Text>>(page.json_at("{at}.aircraft")),
    moves: moves.sorted(),
  }
}

// The planner's list has every open claim, oldest first, and no other.
fn World.compare_claims(self) {
  page = @planner.get("{@schedule}/claims")
  expect page.int_at("claims.size") == @tickets.size
  for index, ticket in @tickets {
    at = "claims.{index}"
    expect "/claims/{page.text_at("{at}.id")}" == ticket.path
    expect page.text_at("{at}.solver") == names[ticket.solver]
    expect json.decode<Bool>(page.json_at("{at}.holding")) == (ticket.minutes_left > 0)
    expect json.decode<List<Text>>(page.json_at("{at}.aircraft")).sorted()
      == ticket.aircraft.map(each => "{each.tail}")
  }
}

fn World.compare(self) {
  @compare_claims()
  (plan, page) = (@planner.get(@schedule), @planner.get("{@schedule}/changes?limit=200"))
  expect plan.int_at("cost") == model_total(@plan)
  for index, aircraft in @plan {
    expect plan.json_at("routes.{index}.flights") == json.encode(aircraft.flights)
  }

  expect List.filled_by(page.int_at("changes.size"), i => read_entry(page, "changes.{i}"))
    == @history
  expect plan.int_at("uploaded_cost") - @history.sum(entry => entry.saving) == plan.int_at("cost")

  for index, solver in @solvers {
    expect paths_in(solver.get("/claims"))
      == @tickets.filter(ticket => ticket.solver == index).map(ticket => ticket.path)
  }
}

fn World.end_claim(edit self, index: Int, is_by_planner: Bool) {
  ticket = @tickets.remove(index)
  expect @solvers[(ticket.solver + 1) % names.size].delete(ticket.path).status() == 404
  owner = @solvers[ticket.solver]
  caller = if is_by_planner { @planner } else { owner }
  expect caller.delete(ticket.path).status() == 204
  expect owner.post("{ticket.path}/proposal", `{"routes":{}}`).status() == 404
  expect @send_renewal(ticket.solver, ticket.path, 30).status() == 404
  @outcomes.add(if is_by_planner { "ended" } else { "released" })
}

// Each solver sends the same key with all of its renewals, which mustn't matter.
fn World.send_renewal(self, solver: Int, path: Str, minutes: Int) -> Reply {
  renew(@solvers[solver].with_header("idempotency-key", "renewal"), path, minutes)
}

fn World.renew_hold(edit self, index: Int, minutes: Int) {
  var ticket = @tickets.remove(index)
  expect @send_renewal((ticket.solver + 1) % names.size, ticket.path, minutes).status() == 404
  reply = @send_renewal(ticket.solver, ticket.path, minutes)
  if ticket.is_stale {
    expect reply.text_at("error") == "aircraft_changed"
    @outcomes.add("renewal_changed")
  } else if ticket.aircraft.any(each => @is_held(each.tail)) {
    expect reply.text_at("error") == "aircraft_held"
    @outcomes.add("renewal_held")
  } else {
    expect reply.is_time_near("held_until", 1m * minutes)
    expect @solvers[ticket.solver].get(ticket.path).body == reply.body
    expect_routes(reply, ticket.aircraft)
    @outcomes.add(if ticket.minutes_left > 0 { "renewed" } else { "renewed_late" })
    ticket.minutes_left = minutes
  }

  @tickets.insert(index, ticket)
}

fn World.take_step(edit self, edit rng: Rng) {
  step = if @tickets.is_empty() { 0 } else { rng.below(22) }
  index = rng.below(max(@tickets.size, 1))
  match step {
    0..=2 if @tickets.size < 6 => {
      @take_claim(rng.below(names.size), 2 + rng.below(3), minutes: 30 + 60 * rng.below(2))
    }
    0..=3 => @end_claim(index, is_by_planner: rng.chance(0.5))
    4 => {
      move_clock(1h)
      for edit ticket in @tickets { ticket.minutes_left -= 60 }
    }
    5..=6 => @renew_hold(index, minutes: 30 + 30 * rng.below(3))
    else => @propose(index, edit rng)
  }
}

// Plays random steps against the service and the model. Returns what the requests came to.
fn play(seed: Int, steps: Int, has_limits: Bool = false) -> Set<Text> {
  var rng = random.new(seed), outcomes = Set<Text>()
  with_server(() => {
    var given = random_schedule(edit rng)
    if has_limits { add_limits(edit given, edit rng) }
    planner = appoint("priya", "planner")
    var world = World {
      schedule: uploaded_path(planner, json.encode(given)),
      uploaded: given,
      planner,
      solvers: names.map(name => appoint(name, "solver")),
      plan: given.aircraft,
    }

    for _ in 0..steps {
      world.take_step(edit rng)
      world.compare_claims()
    }

    kill()
    start([])
    world.compare()
    outcomes = world.outcomes
  })

  outcomes
}

test "the service agrees with the model" (seed: Int) {
  set_time_limit(5m)
  _ = play(seed, 60)
}

// A schedule has only a few improvements, and the server's own random draws decide who finds them.
test "long runs agree with the model, and meet every outcome" {
  set_time_limit(5m)
  var outcomes = Set<Text>()
  for seed in 1..=3 { outcomes.add_all(play(seed, 600)) }

  expect outcomes.keys().sorted() == [
    "accepted", "aircraft_changed", "aircraft_held", "ended", "flight_dropped", "flight_repeated",
    "maintenance_overdue", "no_saving", "nothing_to_claim", "released", "renewal_changed",
    "renewal_held", "renewed", "renewed_late", "too_soon", "wrong_airport",
  ]
}

test "the service agrees with the model about limits" (seed: Int) {
  set_time_limit(5m)
  _ = play(seed, 60, has_limits: true)
}

test "long runs with limits agree with the model, and break every limit" {
  set_time_limit(5m)
  wanted: List<Text> = [
    "accepted", "airport_barred", "ends_late", "ends_unbalanced", "flight_pinned", "no_saving",
    "out_of_range", "type_not_allowed", "wrong_end",
  ]

  // Some limits are seldom broken, and the server's own random draws decide in which runs.
  var outcomes = Set<Text>()
  for seed in 1..=60 {
    outcomes.add_all(play(seed, 200, has_limits: true))
    if seed >= 8 and wanted.all(outcome => outcomes.has(outcome)) { break }
  }

  for outcome in wanted { expect outcomes.has(outcome) }
}
