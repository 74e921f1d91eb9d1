// An upload with too many flights has to be told so, right up to the largest body that's allowed.
import json { Json }
import web
import ./built { Created, aircraft_json, flight_json, schedule_json }

data Schedules is Json { schedules: List<Created> }

// 1,000 aircraft with this many flights each.
fn upload_of(flights_each: Int) -> Text {
  schedule_json(List.filled_by(1_000, number => {
    flights = List.filled_by(flights_each, leg => {
      (from, to) = if leg % 2 == 0 { ("DEL", "BOM") } else { ("BOM", "DEL") }
      flight_json("F{number}-{leg}".pad_end(10, 'X'), from, to, 120 * leg)
    })

    aircraft_json("VT-{number}", "DEL", flights)
  }))
}

fn expect_refusal(planner: web.Client, upload: Str, status: Int, words: Str) {
  :response(reply) = planner.send("/schedules", web.Request { method: "POST", body: :json(upload) })
    else panic("there was no reply")
  if reply.status != status or not reply.body.contains(words) {
    Log.line("{upload.size} bytes got {reply.status}: {reply.lossy_text()}")
    panic("an upload got the wrong refusal")
  }
}

fn main() {
  server = built.start()
  asha = built.admin()
  for (flights_each, mebibytes) in [(600, 81), (700, 95)] {
    upload = upload_of(flights_each)
    if upload.size >> 20 != mebibytes { panic("the upload isn't the size that this test needs") }
    expect_refusal(asha, upload, 422, "too_many_flights")
  }

  if not asha.get_json<Schedules>("/schedules").schedules.is_empty() {
    panic("a refused upload was saved")
  }

  _ = asha.post_json<Created>("/schedules", upload_of(50))
  built.stop(server)
}
