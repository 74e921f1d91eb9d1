// Tests of the whole service, against the plain version of its rules in model.tests.
import json
import random { Rng }
import server/scenarios { TestClient, kill, move_clock, start }
import ./model { model_total, random_schedule, rearrange }
import ./scenes { admin, appoint, tails_in, uploaded_path, with_server }
import ./upload { UploadedAircraft }

with scenarios

// What a solver remembers of a claim.
data Ticket {
  path: Text,
  aircraft: List<UploadedAircraft>,
  is_holding: Bool = true,
  is_stale: Bool = false,
}

data World {
  schedule: Text,
  plan: List<UploadedAircraft>,
  tickets: List<Ticket> = [],
  savings: List<Int> = [],
  outcomes: Set<Text> = Set(),
}

fn Ticket.has(self, tail: Str) -> Bool { @aircraft.any(aircraft => aircraft.tail == tail) }

fn World.is_held(self, tail: Str) -> Bool {
  @tickets.any(ticket => ticket.is_holding and ticket.has(tail))
}

fn ids_of(fleet: [UploadedAircraft]) -> List<Text> {
  fleet.flat_map(aircraft => aircraft.flights.map(flight => "{flight.id}"))
}

fn World.take_claim(edit self, solver: TestClient, size: Int) {
  reply = solver.post("{@schedule}/claims", json.object().put("size", size).finish())
  if reply.status() != 201 {
    expect reply.text_at("error") == "nothing_to_claim"
    return
  }

  tails = tails_in(reply)
  aircraft = @plan.filter(each => tails.has(each.tail))
  expect 2 <= tails.size <= size and aircraft.size == tails.size
  expect tails.all(tail => not @is_held(tail))
  expect reply.int_at("cost") == model_total(aircraft)
  @tickets.push(Ticket { path: "/claims/{reply.text_at("id")}", aircraft })
}

// The errors that the model would allow, or none if it would accept the proposal.
fn World.expected_errors(self, ticket: Ticket, proposed: [UploadedAircraft]) -> List<Text> {
  if ticket.is_stale { return ["aircraft_changed"] }
  if not ticket.is_holding and proposed.any(each => @is_held(each.tail)) {
    return ["aircraft_held"]
  }

  (wanted, given) = (ids_of(ticket.aircraft).size, ids_of(proposed).size)
  if given < wanted { return ["flight_dropped"] }
  if given > wanted { return ["flight_repeated"] }
  cost = model_total(proposed) else return ["wrong_airport", "too_soon", "maintenance_overdue"]
  if model_total(ticket.aircraft) is some(now) and cost < now { [] } else { ["no_saving"] }
}

fn World.propose(edit self, solver: TestClient, index: Int, edit rng: Rng) {
  ticket = copy @tickets[index]
  var proposed = copy ticket.aircraft
  rearrange(edit proposed, edit rng)
  routes = Map.of(proposed, each => ("{each.tail}", ids_of([each])))
  reply = solver.post("{ticket.path}/proposal", "\{\"routes\":{json.encode(routes)}}")
  errors = @expected_errors(ticket, proposed)
  if not errors.is_empty() {
    expect errors.has(reply.text_at("error"))
    @outcomes.add(reply.text_at("error"))
    return
  }

  before = model_total(@plan) else panic("the plan is workable")
  _ = @tickets.remove(index)
  for edit aircraft in @plan {
    if proposed.first_where(each => each.tail == aircraft.tail) is some(rerouted)
        and rerouted != aircraft {
      aircraft = copy rerouted
      for edit other in @tickets {
        if other.has(aircraft.tail) { other.is_stale = true }
      }
    }
  }

  expect before - reply.int_at("saving") == model_total(@plan)
  @savings.push(reply.int_at("saving"))
  @outcomes.add("accepted")
}

fn World.compare(self, planner: TestClient) {
  (plan, history) = (planner.get(@schedule), planner.get("{@schedule}/changes?limit=200"))
  expect plan.int_at("cost") == model_total(@plan)
  for index, aircraft in @plan {
    expect plan.json_at("routes.{index}.flights") == json.encode(aircraft.flights)
  }

  expect List.filled_by(history.int_at("changes.size"), i => history.int_at("changes.{i}.saving"))
    == @savings
  expect plan.int_at("uploaded_cost") - @savings.sum() == plan.int_at("cost")
}

// Plays random steps against the service and the model. Returns what the proposals came to.
fn play(seed: Int, steps: Int) -> Set<Text> {
  var rng = random.new(seed), outcomes = Set<Text>()
  with_server(() => {
    (planner, solver, given) = (admin(), appoint("ravi", "solver"), random_schedule(edit rng))
    var world = World { schedule: uploaded_path(planner, json.encode(given)), plan: given.aircraft }
    for _ in 0..steps {
      step = if world.tickets.is_empty() { 0 } else { rng.below(20) }
      index = rng.below(max(world.tickets.size, 1))
      match step {
        0..=2 if world.tickets.size < 6 => world.take_claim(solver, 2 + rng.below(3))
        0..=3 => expect solver.delete(world.tickets.remove(index).path).status() == 204
        4 => {
          move_clock(1h)
          for edit ticket in world.tickets { ticket.is_holding = false }
        }
        else => world.propose(solver, index, edit rng)
      }
    }

    kill()
    start([])
    world.compare(planner)
    outcomes = world.outcomes
  })

  outcomes
}

test "the service agrees with the model" (seed: Int) {
  set_time_limit(5m)
  _ = play(seed, 60)
}

test "a long run agrees with the model, and meets every outcome" {
  set_time_limit(2m)
  expect play(1, 600).keys().sorted() == [
    "accepted", "aircraft_changed", "aircraft_held", "flight_dropped", "flight_repeated",
    "maintenance_overdue", "no_saving", "too_soon", "wrong_airport",
  ]
}
