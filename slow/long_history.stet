// Gives a schedule a history of ten million moves on the built server, and then removes it. It
// takes over a minute and about 1.5 GB. To run it after `stet build`:
//
//     PROGRAM=tmp/main PORT=8099 URL=http://127.0.0.1:8099 DATA=$(mktemp -d) \
//       stet run slow/long_history.stet
import json { Json }
import time
import web
import /test/built { Created }

const flights_each = 25_000
const change_count = 200

data Proposal is Json { routes: Map<Text, List<Text>> }
data Accepted is Json { change: Int }

fn type_json(name: Str, seats: Int) -> Text {
  """
    \{"name":"{name}","seats":{seats},"turnaround_minutes":0,"cost_per_departure":1,
    "cost_per_minute":1,"cost_per_night_away":0,"maintenance_bases":[],
    "maintenance_minutes":300,"max_nights_away":62}
    """
}

// Both aircraft fly at the same times. The small one's first flights are too full for it.
fn aircraft_json(name: Str) -> Text {
  midnight = time.parse("2027-03-01T00:00:00+05:30") else panic("that's a time")
  flights = List.filled_by(flights_each, leg => {
    json.object()
      .put("id", "{name}-{leg}")
      .put("from", if leg % 2 == 0 { "DEL" } else { "BOM" })
      .put("to", if leg % 2 == 0 { "BOM" } else { "DEL" })
      .put("departs", midnight + 3m * leg)
      .put("arrives", midnight + 3m * leg + 2m)
      .put("demand", if name == "SMALL" and leg < change_count { 200 } else { 100 })
      .put("fare", 5_000)
      .finish()
  })

  "\{\"tail\":\"{name}\",\"type\":\"{name}\",\"starts_at\":\"DEL\",\"flights\":[{flights.join(",")}]}"
}

fn schedule_json() -> Text {
  """
    \{"name":"Shuttle","first_day":"2027-03-01","days":62,
    "types":[{type_json("SMALL", 180)},{type_json("LARGE", 230)}],
    "aircraft":[{aircraft_json("SMALL")},{aircraft_json("LARGE")}]}
    """
}

// Each round gives the large aircraft one more full flight, and swaps all of those that aren't.
fn flights_after(round: Int, own: Str, other: Str) -> List<Text> {
  List.filled_by(flights_each, leg => {
    is_swapped = leg <= round or (leg >= change_count and round % 2 == 0)
    "{if is_swapped { other } else { own }}-{leg}"
  })
}

fn main() {
  server = built.start(:whole_machine)
  api = built.admin()
  schedule = api.post_json<Created>("/schedules", schedule_json()).id
  for round in 0..change_count {
    given = api.post_json<Created>("/schedules/{schedule}/claims", `{}`)
    var routes = Map<Text, List<Text>>()
    routes["SMALL"] = flights_after(round, "SMALL", "LARGE")
    routes["LARGE"] = flights_after(round, "LARGE", "SMALL")
    _ = api.post_json<Accepted>("/claims/{given.id}/proposal", json.encode(Proposal { routes }))
  }

  _ = api.request("/schedules/{schedule}", web.Request { method: "DELETE" })
  built.stop(server)
}
