// An upload with too many flights has to be told so, right up to the largest body that's allowed.
// Run it with `stet test --thorough --scripts`, since a development build runs out of CPU time.
import json { Json }
import tasks
import web
import ./built { Created }
import ./uploads { Aircraft, schedule_json, shuttle_flight }

data Schedules is Json { schedules: List<Created> }

// 1,000 aircraft with this many flights each.
fn fleet_of(flights_each: Int) -> List<Aircraft> {
  List.filled_by(1_000, number => {
    flights = List.filled_by(flights_each, leg => {
      shuttle_flight("F{number}-{leg}".pad_end(10, 'X'), leg, interval: 2h)
    })

    Aircraft { tail: "VT-{number}", starts_at: "DEL", flights }
  })
}

fn upload_of(flights_each: Int) -> Text { schedule_json(fleet_of(flights_each)) }

// As many of this flight as fit in 96 MiB, shared among the aircraft.
fn filled_with(flight: Str, aircraft_count: Int) -> Text {
  empty =
    schedule_json(List.filled(aircraft_count, Aircraft { tail: "A", starts_at: "A", flights: [] }))
  room = (96 << 20) - empty.size
  flights = List.filled(room / aircraft_count / (flight.size + 1), flight).join(",")
  empty.replace(`"flights":[]`, "\"flights\":[{flights}]")
}

// Flights from the shortest to the longest, with the lists that take the most memory for their
// size.
fn kinds_of_flight() -> List<Text> {
  shortest = `{"id":"A","from":"A","to":"B","departs":"2027-03-01T06:00:00Z","arrives":"2027-03-01T07:00:00Z","demand":0,"fare":0}`
  var kinds: List<Text> = [shortest]
  for (count, size) in [(1, 1), (5, 1), (8, 1), (8, 32)] {
    allowed = json.encode(List.filled(count, "A".repeat(size)))
    kinds.push(shortest.replace("}", ",\"allowed_types\":{allowed}}"))
  }

  kinds
}

fn expect_refusal(planner: web.Client, upload: Str, status: Int, words: Str) {
  :response(reply) = planner.send("/schedules", web.Request { method: "POST", body: :json(upload) })
    else panic("there was no reply")
  if reply.status != status or not reply.body.contains(words) {
    Log.line("{upload.size} bytes got {reply.status}: {reply.lossy_text()}")
    panic("an upload got the wrong refusal")
  }
}

// A flight that's listed twice counts twice. Only a 400 comes ahead of `too_many_flights`.
fn repeat_the_last_flight(planner: web.Client) {
  var fleet = fleet_of(50)
  fleet[999].flights.push(fleet[999].flights[49])
  one_over = schedule_json(fleet)
  expect_refusal(
    planner,
    one_over,
    422,
    `{"error":"too_many_flights","message":"A schedule can't have more than 50,000 flights.","details":{}}`,
  )
  for (wrong, field) in [(`"days":62,"keep_ends":"yes"`, "keep_ends"), (`"days":63`, "days")] {
    expect_refusal(planner, one_over.replace(`"days":62`, wrong), 400, "\"field\":\"{field}\"")
  }

  _ = fleet[999].flights.remove(0)
  expect_refusal(planner, schedule_json(fleet), 422, `"error":"repeated"`)
}

fn main() {
  server = built.start(:one_gigabyte)
  asha = built.admin()
  for (flights_each, mebibytes) in [(600, 81), (700, 95)] {
    upload = upload_of(flights_each)
    if upload.size >> 20 != mebibytes { panic("the upload isn't the size that this test needs") }
    expect_refusal(asha, upload, 422, "too_many_flights")
  }

  // Two at once have to fit in the server's gigabyte too.
  for flight in kinds_of_flight() {
    bodies = [filled_with(flight, 1), filled_with(flight, 1_000)]
    _ = tasks.map_index(2, index => expect_refusal(asha, bodies[index], 422, "too_many_flights"))
  }

  // A malformed upload is refused as that, wherever the fault is and however many flights it has.
  for flights_each in [51, 700] {
    malformed = upload_of(flights_each).replace("F999-50X", "f999-50X")
    expect_refusal(asha, malformed, 400, "aircraft[999].flights[50].id")
  }

  unknown = upload_of(700).replace(`"id":"F999-699XX"`, `"gate":1,"id":"F999-699XX"`)
  expect_refusal(asha, unknown, 400, "unknown_name")
  repeat_the_last_flight(asha)

  if not asha.get_json<Schedules>("/schedules").schedules.is_empty() {
    panic("a refused upload was saved")
  }

  _ = asha.post_json<Created>("/schedules", upload_of(50))
  built.stop(server)
}
