// What the service does when its process, disk or clock lets it down.
import tasks
import server/scenarios { Reply, TestClient, move_clock, stored_rows }
import ./scenes {
  admin, appoint, claim_in, holders_in, monday, monday_cost, path_of, renew, swap, swap_saving,
  uploaded_path, with_server,
}

with scenarios

fn propose_swap(solver: TestClient, path: Str) -> Reply {
  solver.with_header("idempotency-key", "swap").post("{path}/proposal", swap)
}

test "whatever fails, a merge is whole or absent, and a retry doesn't repeat it" {
  set_time_limit(5m)
  with_server(() => {
    (planner, ravi) = (admin(), appoint("ravi", "solver"))
    schedule = uploaded_path(planner, monday())
    path = path_of(claim_in(ravi, schedule))
    replies = simulate(() => tasks.map_index(2, _ => propose_swap(ravi, path)))

    merges = planner.get("{schedule}/changes").int_at("changes.size")
    expect merges <= 1
    if replies.any(reply => reply.end is :status(201)) { expect merges == 1 }
    expect planner.get(schedule).int_at("cost") == monday_cost - merges * swap_saving
    expect ravi.get("/claims").int_at("claims.size") == 1 - merges

    expect propose_swap(ravi, path).body == `{"change":1,"saving":390000}`
    expect planner.get("{schedule}/changes").int_at("changes.size") == 1
  })
}

test "whatever fails, an upload is whole or absent" {
  set_time_limit(5m)
  with_server(() => {
    planner = admin()
    reply = simulate(() => planner.post("/schedules", monday()))
    listed = planner.get("/schedules")
    if reply.end is :status(201) { expect listed.int_at("schedules.size") == 1 }
    expect stored_rows("assignments").size == 3 * listed.int_at("schedules.size")
  })
}

test "a proposal that races its schedule's removal leaves nothing behind" {
  with_server(() => {
    (planner, ravi) = (admin(), appoint("ravi", "solver"))
    schedule = uploaded_path(planner, monday())
    path = path_of(claim_in(ravi, schedule))
    (proposed, removed) = simulate(
      only: [],
      () => tasks.all(() => propose_swap(ravi, path), () => planner.delete(schedule)),
    )
    expect proposed.status() is 201 | 404 and removed.status() == 204
    expect stored_rows("changes").is_empty() and stored_rows("assignments").is_empty()
  })
}

test "if a planner ends a claim as its proposal arrives, just one of them succeeds" {
  with_server(() => {
    (priya, ravi) = (appoint("priya", "planner"), appoint("ravi", "solver"))
    schedule = uploaded_path(priya, monday())
    path = path_of(claim_in(ravi, schedule))
    (proposed, ended) =
      simulate(only: [], () => tasks.all(() => propose_swap(ravi, path), () => priya.delete(path)))
    expect (proposed.status(), ended.status()) is (201, 404) | (404, 204)

    merges = Int(proposed.status() == 201)
    expect priya.get("{schedule}/changes").int_at("changes.size") == merges
    expect priya.get(schedule).int_at("cost") == monday_cost - merges * swap_saving
    expect priya.get("{schedule}/claims").int_at("claims.size") == 0
  })
}

test "whatever fails, a claim is either ended for good, or still listed and usable" {
  set_time_limit(5m)
  with_server(() => {
    (planner, ravi) = (admin(), appoint("ravi", "solver"))
    schedule = uploaded_path(planner, monday())
    path = path_of(claim_in(ravi, schedule))
    reply = simulate(() => planner.delete(path))

    is_ended = planner.get("{schedule}/claims").int_at("claims.size") == 0
    if reply.end is :status(204) { expect is_ended }
    expect propose_swap(ravi, path).status() == if is_ended { 404 } else { 201 }
  })
}

test "whatever fails, a claim keeps its old hold or has the renewed one" {
  set_time_limit(5m)
  with_server(() => {
    (planner, ravi) = (admin(), appoint("ravi", "solver"))
    schedule = uploaded_path(planner, monday())
    path = path_of(claim_in(ravi, schedule))
    before = ravi.get(path)
    reply = simulate(() => renew(ravi, path, 480))

    shown = ravi.get(path)
    is_renewed = shown.text_at("held_until") != before.text_at("held_until")
    if reply.end is :status(200) { expect is_renewed and shown.body == reply.body }
    move_clock(1h)
    expect claim_in(planner, schedule, size: 2).status() == if is_renewed { 409 } else { 201 }
  })
}

test "if two lapsed holds are renewed as a new claim arrives, just one gets the aircraft" {
  with_server(() => {
    (asha, ravi, uday) = (admin(), appoint("ravi", "solver"), appoint("uday", "solver"))
    schedule = uploaded_path(asha, monday())
    first = path_of(claim_in(ravi, schedule))
    move_clock(1h)
    second = path_of(claim_in(uday, schedule))
    move_clock(1h)

    statuses = simulate(only: [], () => tasks.map_index(3, index => match index {
      0 => renew(ravi, first, 60).status()
      1 => renew(uday, second, 60).status()
      else => claim_in(asha, schedule, size: 2).status()
    }))

    holders = holders_in(asha.get("{schedule}/claims")).filter(((_, is_holding)) => is_holding)
    expect holders.size == 1
    expect statuses == match holders[0].0 {
      "ravi" => [200, 409, 409]
      "uday" => [409, 200, 409]
      else => [409, 409, 201]
    }
  })
}

test "if a lapsed hold is renewed as another's late proposal arrives, just one succeeds" {
  with_server(() => {
    (ravi, uday) = (appoint("ravi", "solver"), appoint("uday", "solver"))
    schedule = uploaded_path(admin(), monday())
    first = path_of(claim_in(ravi, schedule))
    move_clock(1h)
    second = path_of(claim_in(uday, schedule))
    move_clock(1h)

    (renewed, proposed) = simulate(
      only: [],
      () => tasks.all(() => renew(ravi, first, 60), () => propose_swap(uday, second)),
    )
    expect (renewed.status(), proposed.status()) is (200, 409) | (409, 201)
  })
}

test "a renewal doesn't bring back a claim that a planner ends at the same time" {
  with_server(() => {
    (priya, ravi) = (appoint("priya", "planner"), appoint("ravi", "solver"))
    schedule = uploaded_path(priya, monday())
    path = path_of(claim_in(ravi, schedule))
    (renewed, ended) =
      simulate(only: [], () => tasks.all(() => renew(ravi, path, 60), () => priya.delete(path)))
    expect renewed.status() is 200 | 404 and ended.status() == 204
    expect priya.get("{schedule}/claims").int_at("claims.size") == 0
  })
}

test "if the clock goes back and revives a hold, neither claim overrides the other" {
  with_server(() => {
    (ravi, uday) = (appoint("ravi", "solver"), appoint("uday", "solver"))
    schedule = uploaded_path(admin(), monday())
    first = path_of(claim_in(ravi, schedule))
    move_clock(1h)
    second = path_of(claim_in(uday, schedule))
    move_clock(-1h)

    expect propose_swap(ravi, first).text_at("error") == "aircraft_held"
    expect propose_swap(uday, second).text_at("error") == "aircraft_held"
    expect renew(ravi, first, 1).text_at("error") == "aircraft_held"
    expect renew(uday, second, 1).text_at("error") == "aircraft_held"
    expect ravi.delete(first).status() == 204
    expect propose_swap(uday, second).status() == 201
  })
}
