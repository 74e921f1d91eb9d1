// A solver that renews on a timer, with a new key each time, mustn't fill the memory that other
// solvers' retries need.
import web
import ./built { Claims, Created }
import ./uploads { Aircraft, schedule_json, shuttle_flight }

// A month of six flights a day.
fn shuttle(number: Int) -> Aircraft {
  flights = List.filled_by(186, leg => shuttle_flight("F{number}-{leg}", leg, interval: 4h))
  Aircraft { tail: "VT-{number}", starts_at: "DEL", flights }
}

fn send_keyed(solver: web.Client, method: Str, path: Url, body: Str, key: Str) -> List<u8> {
  solver.request(path, web.Request {
    method,
    body: :json(body),
    headers: [("idempotency-key", key)],
  }).body
}

fn main() {
  server = built.start(:one_gigabyte)
  (ravi, meera) = (built.new_solver("ravi"), built.new_solver("meera"))
  schedule =
    built.admin().post_json<Created>("/schedules", schedule_json(List.filled_by(16, shuttle)))
  claims: Url = "/schedules/{schedule.id}/claims"
  held = ravi.post_json<Created>(claims, `{"size":8}`)
  for turn in 0..3_000 {
    renewed = send_keyed(ravi, "PUT", "/claims/{held.id}/hold", `{}`, "turn-{turn}")
    if renewed.size < 240_000 { panic("the claim is smaller than this test needs") }
  }

  first = send_keyed(meera, "POST", claims, `{"size":8}`, "k")
  if send_keyed(meera, "POST", claims, `{"size":8}`, "k") != first {
    panic("the retry got another reply")
  }

  if meera.get_json<Claims>("/claims").claims.size != 1 { panic("the retry made another claim") }
  built.stop(server)
}
