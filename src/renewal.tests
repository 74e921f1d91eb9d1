// How a solver asks for more time.
import time
import server/scenarios {
  Reply, TestClient, anonymous, checkpoint, kill, move_clock, start, stored_rows,
}
import ./scenes {
  admin, appoint, claim_in, holders_in, hub, monday, monday_cost, path_of, paths_in, renew, sign_up,
  swap, tails_in, uploaded_path, with_server,
}

with scenarios

fn set_clock_to(moment: Moment) { move_clock(moment - Moment.from_ms(checkpoint().at)) }

// `clock` is a time in UTC on the first of March, as in "10:20".
fn set_clock(clock: Str) {
  set_clock_to(time.parse("2027-03-01T{clock}:00Z") else panic("that's a time"))
}

fn is_held_until(reply: Reply, clock: Str, day: Str = "2027-03-01") -> Bool {
  reply.status() == 200 and reply.text_at("held_until").starts_with("{day}T{clock}:00")
}

// `schedule` and `path` are the paths of Monday, and of Ravi's claim in it.
data Scene { asha: TestClient, ravi: TestClient, meera: TestClient, schedule: Text, path: Text }

// At 10:00, Ravi claims VT-AAA and VT-BBB.
fn claim_at_ten(minutes: Int = 30) -> Scene {
  (asha, ravi, meera) = (admin(), appoint("ravi", "solver"), appoint("meera", "solver"))
  schedule = uploaded_path(asha, monday())
  set_clock("10:00")
  Scene {
    asha,
    ravi,
    meera,
    schedule,
    path: path_of(claim_in(ravi, schedule, size: 2, minutes: minutes)),
  }
}

test "a renewed claim is the same claim, and holds its aircraft until the new time" {
  with_server(() => {
    Scene { asha, ravi, meera, schedule, path } = claim_at_ten()
    (first, plan) = (ravi.get(path), asha.get(schedule))
    set_clock("10:20")
    renewed = renew(ravi, path, 60)
    expect is_held_until(renewed, "11:20") and renewed.int_at("cost") == 2_635_000

    held_until = renewed.text_at("held_until")
    expect renewed.body == first.body.replace(first.text_at("held_until"), held_until)
    expect ravi.get(path).body == renewed.body
    for listed in [ravi.get("/claims"), asha.get("{schedule}/claims")] {
      expect listed.text_at("claims.0.held_until") == held_until
    }

    expect asha.get(schedule).body == plan.body and plan.int_at("cost") == monday_cost
    expect asha.get("{schedule}/changes").int_at("changes.size") == 0

    set_clock("11:19")
    refusal = claim_in(meera, schedule, size: 2)
    expect refusal.status() == 409 and refusal.text_at("error") == "nothing_to_claim"
    expect ravi.post("{path}/proposal", swap).body == `{"change":1,"saving":390000}`
    expect renew(ravi, path, 60).status() == 404
  })
}

test "a renewal can shorten a hold, which then ends just when it says" {
  with_server(() => {
    Scene { ravi, meera, schedule, path, .. } = claim_at_ten(minutes: 480)
    set_clock("10:05")
    expect is_held_until(ravi.put("{path}/hold", `{}`), "10:35")
    set_clock("10:10")
    renewed = renew(ravi, path, 1)
    expect is_held_until(renewed, "10:11")

    held_until = time.parse(renewed.text_at("held_until")) else panic("that's a time")
    set_clock_to(held_until - 1s)
    expect claim_in(meera, schedule, size: 2).text_at("error") == "nothing_to_claim"
    set_clock_to(held_until)
    expect tails_in(claim_in(meera, schedule, size: 2)) == ["VT-AAA", "VT-BBB"]
  })
}

test "a lapsed hold can be renewed" {
  with_server(() => {
    Scene { asha, ravi, meera, schedule, path } = claim_at_ten()
    set_clock("10:40")
    expect holders_in(asha.get("{schedule}/claims")) == [("ravi", false)]
    renewed = renew(ravi, path, 15)
    expect is_held_until(renewed, "10:55")

    listed = asha.get("{schedule}/claims")
    expect paths_in(listed) == [path] and holders_in(listed) == [("ravi", true)]
    expect listed.text_at("claims.0.held_until") == renewed.text_at("held_until")
    expect claim_in(meera, schedule, size: 2).text_at("error") == "nothing_to_claim"
  })
}

test "a lapsed hold isn't renewed while another claim has its aircraft, even the solver's own" {
  (is_own, is_released) = (each(false, true), each(false, true))
  with_server(() => {
    Scene { asha, ravi, meera, schedule, path } = claim_at_ten()
    set_clock("10:40")
    taker = if is_own { ravi } else { meera }
    newer = path_of(claim_in(taker, schedule, size: 2))
    listed = asha.get("{schedule}/claims")
    refusal = renew(ravi, path, 60)
    expect refusal.status() == 409 and refusal.text_at("error") == "aircraft_held"
    expect refusal.body == ravi.post("{path}/proposal", swap).body
    expect asha.get("{schedule}/claims").body == listed.body

    if is_released { expect taker.delete(newer).status() == 204 } else { set_clock("11:11") }
    expect renew(ravi, path, 60).status() == 200
    if not is_released {
      expect renew(taker, newer, 60).text_at("error") == "aircraft_held"
      expect taker.post("{newer}/proposal", swap).text_at("error") == "aircraft_held"
    }

    expect ravi.post("{path}/proposal", swap).status() == 201
  })
}

test "a renewal is refused even if only some of its aircraft are held" {
  with_server(() => {
    (schedule, ravi) = (uploaded_path(admin(), hub(8)), appoint("ravi", "solver"))
    path = path_of(claim_in(ravi, schedule, size: 8))
    move_clock(1h)
    taken = tails_in(claim_in(admin(), schedule, size: 2))
    refusal = renew(ravi, path, 60)
    expect refusal.text_at("error") == "aircraft_held"
    expect taken.has(refusal.text_at("details.aircraft"))
  })
}

test "each renewal is for 1 to 480 minutes, however long the claim has been held" {
  with_server(() => {
    Scene { ravi, path, .. } = claim_at_ten()
    set_clock("10:20")
    for body in [`{"hold_minutes":0}`, `{"hold_minutes":481}`, `{"hold_minutes":"60"}`] {
      expect ravi.put("{path}/hold", body).status() == 400
      expect is_held_until(ravi.get(path), "10:30")
    }

    expect is_held_until(renew(ravi, path, 480), "18:20")
    set_clock("18:00")
    expect is_held_until(renew(ravi, path, 480), "02:00", day: "2027-03-02")
  })
}

test "a malformed body is refused just as it is when claiming" {
  with_server(() => {
    Scene { ravi, schedule, path, .. } = claim_at_ten()
    for body in [`{"hold_minutes":-1}`, `{"hold_minutes":null}`, `{"minutes":5}`, `{`] {
      refusal = ravi.put("{path}/hold", body)
      expect refusal.status() == 400 and refusal.body == ravi.post("{schedule}/claims", body).body
    }
  })
}

// Whatever its body, a renewal is refused just as reading the claim is.
fn expect_refused_as_read(caller: TestClient, path: Str, status: Int) {
  usual = caller.get(path)
  for minutes in [60, 0] {
    refusal = renew(caller, path, minutes)
    expect refusal.status() == status and refusal.body == usual.body
  }
}

test "only its solver renews a claim, and a planner can still end it" {
  with_server(() => {
    Scene { asha, ravi, meera, path, .. } = claim_at_ten()
    for (caller, status) in [
      (meera, 404),
      (asha, 404),
      (sign_up("nita"), 403),
      (anonymous(), 401),
    ] {
      expect_refused_as_read(caller, path, status)
      expect_refused_as_read(caller, "/claims/unknown", status)
    }

    expect is_held_until(ravi.get(path), "10:30")
    expect renew(ravi, path, 60).status() == 200
    expect asha.delete(path).status() == 204
    expect_refused_as_read(ravi, path, 404)
  })
}

test "a claim whose aircraft have changed isn't renewed, whether or not they're held" {
  is_held = each(false, true)
  with_server(() => {
    Scene { asha, ravi, meera, schedule, path } = claim_at_ten()
    set_clock("10:40")
    expect meera.post("{path_of(claim_in(meera, schedule, size: 2))}/proposal", swap).status()
      == 201
    if is_held { expect claim_in(meera, schedule, size: 2).status() == 201 }

    listed = asha.get("{schedule}/claims")
    expect renew(ravi, path, 60).text_at("error") == "aircraft_changed"
    expect_refused_as_read(ravi, path, 409)
    expect asha.get("{schedule}/claims").body == listed.body
  })
}

test "a renewal survives a restart, and one that repeats its key is judged afresh" {
  with_server(() => {
    Scene { asha, ravi, schedule, path, .. } = claim_at_ten()
    keyed = ravi.with_header("idempotency-key", "k")
    set_clock("10:20")
    expect is_held_until(renew(keyed, path, 60), "11:20")
    kill()
    start([])
    expect is_held_until(ravi.get(path), "11:20")

    set_clock("10:25")
    again = renew(keyed, path, 60)
    expect is_held_until(again, "11:25")
    expect asha.get("{schedule}/claims").text_at("claims.0.held_until")
      == again.text_at("held_until")

    set_clock("10:30")
    expect is_held_until(renew(keyed, path, 5), "10:35")
    expect asha.delete(path).status() == 204
    expect renew(keyed, path, 60).status() == 404
  })
}

test "a renewal uses up no key, and leaves another write's key as it was" {
  with_server(() => {
    Scene { asha, ravi, path, .. } = claim_at_ten()
    (keyed, other) = (ravi.with_header("idempotency-key", "k"), uploaded_path(asha, monday()))
    expect renew(keyed, path, 60).status() == 200
    first = claim_in(keyed, other, size: 2)
    expect first.status() == 201

    expect is_held_until(renew(keyed, path_of(first), 5), "10:05")
    expect claim_in(keyed, other, size: 2).body == first.body
    expect ravi.get("/claims").int_at("claims.size") == 2
  })
}

test "a renewal isn't another of the solver's 50 claims" {
  with_server(() => {
    Scene { asha, ravi, path, .. } = claim_at_ten()
    others =
      List.filled_by(49, _ => path_of(claim_in(ravi, uploaded_path(asha, monday()), size: 2)))
    expect renew(ravi, path, 60).status() == 200
    expect paths_in(ravi.get("/claims")) == [path] + others
  })
}

test "a renewal isn't another try, and changes nothing else in the planners' list" {
  with_server(() => {
    (asha, ravi) = (admin(), appoint("ravi", "solver"))
    schedule = uploaded_path(asha, hub(6))
    claims = [10, 20, 30].map(minutes => claim_in(ravi, schedule, size: 2, minutes: minutes))
    middle = claims[1]
    (listed, records) = (asha.get("{schedule}/claims"), stored_rows("records"))
    renewed = renew(ravi, path_of(middle), 60)
    expect asha.get("{schedule}/claims").body
      == listed.body.replace(middle.text_at("held_until"), renewed.text_at("held_until"))
    expect records.size == 6 and stored_rows("records") == records
  })
}
