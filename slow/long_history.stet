// Gives a schedule a history of ten million moves on the built server, and then removes it. It
// takes over a minute and about 1.5 GB. To run it after `stet build`:
//
//     PROGRAM=tmp/main PORT=8099 URL=http://127.0.0.1:8099 DATA=$(mktemp -d) \
//       stet run slow/long_history.stet
import json { Json }
import web
import /test/built { Created }
import /test/uploads { Aircraft, AircraftType, Flight, schedule_json, shuttle_flight }

const flights_each = 25_000
const change_count = 200

data Proposal is Json { routes: Map<Text, List<Text>> }
data Accepted is Json { change: Int }

// Both aircraft fly at the same times. The small one's first flights are too full for it.
fn shuttle(name: Str) -> Aircraft {
  flights = List.filled_by(flights_each, leg => Flight {
    ..shuttle_flight("{name}-{leg}", leg, interval: 3m, takes: 2m),
    demand: if name == "SMALL" and leg < change_count { 200 } else { 100 },
  })

  Aircraft { tail: name, type_name: name, starts_at: "DEL", flights }
}

fn two_shuttles() -> Text {
  schedule_json(
    [shuttle("SMALL"), shuttle("LARGE")],
    [
      AircraftType { name: "SMALL", seats: 180, turnaround_minutes: 0 },
      AircraftType { name: "LARGE", seats: 230, turnaround_minutes: 0 },
    ],
  )
}

// Each round gives the large aircraft one more full flight, and swaps all of those that aren't.
fn flights_after(round: Int, own: Str, other: Str) -> List<Text> {
  List.filled_by(flights_each, leg => {
    is_swapped = leg <= round or (leg >= change_count and round % 2 == 0)
    "{if is_swapped { other } else { own }}-{leg}"
  })
}

fn main() {
  server = built.start(:whole_machine)
  api = built.admin()
  schedule = api.post_json<Created>("/schedules", two_shuttles()).id
  for round in 0..change_count {
    given = api.post_json<Created>("/schedules/{schedule}/claims", `{}`)
    var routes = Map<Text, List<Text>>()
    routes["SMALL"] = flights_after(round, "SMALL", "LARGE")
    routes["LARGE"] = flights_after(round, "LARGE", "SMALL")
    _ = api.post_json<Accepted>("/claims/{given.id}/proposal", json.encode(Proposal { routes }))
  }

  _ = api.request("/schedules/{schedule}", web.Request { method: "DELETE" })
  built.stop(server)
}
