// Solvers keep claiming in the largest schedules, in which almost no routes meet. They have to get
// the right answer, and mustn't hold up a renewal in another schedule.
import random { Rng }
import tasks
import web
import ./built { Claims, Created }
import ./uploads { Aircraft, Flight, flight, schedule_json }

const monday: [u8] = embed "../examples/monday.json"

// It flies at random times between two airports of its own, but VT-0 and VT-1 both start at MAA.
fn apart(number: Int, edit rng: Rng) -> Aircraft {
  var slots = List.filled_by(62 * 12, slot => slot)
  rng.shuffle(edit slots)
  starts_at = if number < 2 { "MAA" } else { "A{number}" }
  var at = copy starts_at, flights = List<Flight>()
  for leg, slot in slots[..50].sorted() {
    to = if leg % 2 == 0 { "B{number}" } else { "A{number}" }
    flights.push(flight("F{number}-{leg}", at, to, 2h * slot + 1m * rng.below(30)))
    at = to
  }

  Aircraft { tail: "VT-{number}", starts_at, flights }
}

// It calls at DEL for 30 minutes, 80 minutes after the one before it.
fn in_turn(number: Int) -> Aircraft {
  var at = "A{number}", flights = List<Flight>()
  for leg in 0..50 {
    to = if leg == 25 { "DEL" } else if leg % 2 == 0 { "B{number}" } else { "A{number}" }
    flights.push(flight("F{number}-{leg}", at, to, 80m * number + 90m * leg))
    at = to
  }

  Aircraft { tail: "VT-{number}", starts_at: "A{number}", flights }
}

fn claim_the_pair(ravi: web.Client, schedule: Str) -> Text {
  given = ravi.post_json<Created>("/schedules/{schedule}/claims", `{"size":8}`)
  [listed] = ravi.get_json<Claims>("/claims").claims else panic("Ravi should have one claim")
  if listed.aircraft.sorted() != ["VT-0", "VT-1"] { panic("the free pair wasn't given") }
  given.id
}

fn ask_in_vain(solver: web.Client, schedule: Str, until: MonotonicTime) {
  while Clock.monotonic() < until {
    :response(refusal) = solver.send("/schedules/{schedule}/claims", web.Request {
      method: "POST",
      body: :json(`{}`),
    }) else panic("there was no reply")

    if not refusal.body.contains("nothing_to_claim") { panic("a claim got the wrong answer") }
  }
}

fn keep_renewing(meera: web.Client, held: Str, until: MonotonicTime) {
  while Clock.monotonic() < until {
    sent = Clock.monotonic()
    _ = meera.request("/claims/{held}/hold", web.Request { method: "PUT", body: :json(`{}`) })
    if Clock.monotonic() - sent >= 2s { panic("a renewal in another schedule waited two seconds") }
  }
}

fn main() {
  server = built.start(:one_gigabyte)
  (asha, ravi, meera) = (built.admin(), built.new_solver("ravi"), built.new_solver("meera"))
  solvers = List.filled_by(16, number => built.new_solver("solver{number}"))
  small = asha.post_json<Created>("/schedules", monday.utf8_lossy()).id
  held = meera.post_json<Created>("/schedules/{small}/claims", `{}`).id

  var rng = random.new(1)
  one_pair = asha.post_json<Created>(
    "/schedules",
    schedule_json(List.filled_by(1_000, number => apart(number, edit rng))),
  ).id
  no_pair = asha.post_json<Created>("/schedules", schedule_json(List.filled_by(1_000, in_turn))).id
  for _ in 0..70 {
    _ = ravi.request("/claims/{claim_the_pair(ravi, one_pair)}", web.Request { method: "DELETE" })
  }

  _ = claim_the_pair(ravi, one_pair)
  for schedule in [one_pair, no_pair] {
    until = Clock.monotonic() + 5s
    _ = tasks.all(
      () => tasks.map_index(solvers.size, index => ask_in_vain(solvers[index], schedule, until)),
      () => keep_renewing(meera, held, until),
    )
  }

  built.stop(server)
}
