// What the service does when its process, disk or clock lets it down.
import tasks
import server/scenarios { Reply, TestClient, move_clock, stored_rows }
import ./scenes {
  admin, appoint, claimed_path, monday, monday_cost, swap, swap_saving, uploaded_path, with_server,
}

with scenarios

fn propose_swap(solver: TestClient, path: Str) -> Reply {
  solver.with_header("idempotency-key", "swap").post("{path}/proposal", swap)
}

test "whatever fails, a merge is whole or absent, and a retry doesn't repeat it" {
  set_time_limit(5m)
  with_server(() => {
    (planner, ravi) = (admin(), appoint("ravi", "solver"))
    schedule = uploaded_path(planner, monday())
    path = claimed_path(ravi, schedule)
    replies = simulate(() => tasks.map_index(2, _ => propose_swap(ravi, path)))

    merges = planner.get("{schedule}/changes").int_at("changes.size")
    expect merges <= 1
    if replies.any(reply => reply.end is :status(201)) { expect merges == 1 }
    expect planner.get(schedule).int_at("cost") == monday_cost - merges * swap_saving
    expect ravi.get("/claims").int_at("claims.size") == 1 - merges

    expect propose_swap(ravi, path).body == `{"change":1,"saving":390000}`
    expect planner.get("{schedule}/changes").int_at("changes.size") == 1
  })
}

test "whatever fails, an upload is whole or absent" {
  set_time_limit(5m)
  with_server(() => {
    planner = admin()
    reply = simulate(() => planner.post("/schedules", monday()))
    listed = planner.get("/schedules")
    if reply.end is :status(201) { expect listed.int_at("schedules.size") == 1 }
    expect stored_rows("assignments").size == 3 * listed.int_at("schedules.size")
  })
}

test "a proposal that races its schedule's removal leaves nothing behind" {
  with_server(() => {
    (planner, ravi) = (admin(), appoint("ravi", "solver"))
    schedule = uploaded_path(planner, monday())
    path = claimed_path(ravi, schedule)
    (proposed, removed) = simulate(
      only: [],
      () => tasks.all(() => propose_swap(ravi, path), () => planner.delete(schedule)),
    )
    expect proposed.status() is 201 | 404 and removed.status() == 204
    expect stored_rows("changes").is_empty() and stored_rows("assignments").is_empty()
  })
}

test "if a planner ends a claim as its proposal arrives, just one of them succeeds" {
  with_server(() => {
    (priya, ravi) = (appoint("priya", "planner"), appoint("ravi", "solver"))
    schedule = uploaded_path(priya, monday())
    path = claimed_path(ravi, schedule)
    (proposed, ended) =
      simulate(only: [], () => tasks.all(() => propose_swap(ravi, path), () => priya.delete(path)))
    expect (proposed.status(), ended.status()) is (201, 404) | (404, 204)

    merges = Int(proposed.status() == 201)
    expect priya.get("{schedule}/changes").int_at("changes.size") == merges
    expect priya.get(schedule).int_at("cost") == monday_cost - merges * swap_saving
    expect priya.get("{schedule}/claims").int_at("claims.size") == 0
  })
}

test "whatever fails, a claim is either ended for good, or still listed and usable" {
  set_time_limit(5m)
  with_server(() => {
    (planner, ravi) = (admin(), appoint("ravi", "solver"))
    schedule = uploaded_path(planner, monday())
    path = claimed_path(ravi, schedule)
    reply = simulate(() => planner.delete(path))

    is_ended = planner.get("{schedule}/claims").int_at("claims.size") == 0
    if reply.end is :status(204) { expect is_ended }
    expect propose_swap(ravi, path).status() == if is_ended { 404 } else { 201 }
  })
}

test "if the clock goes back and revives a hold, neither claim overrides the other" {
  with_server(() => {
    (ravi, uday) = (appoint("ravi", "solver"), appoint("uday", "solver"))
    schedule = uploaded_path(admin(), monday())
    first = claimed_path(ravi, schedule)
    move_clock(1h)
    second = claimed_path(uday, schedule)
    move_clock(-1h)

    expect propose_swap(ravi, first).text_at("error") == "aircraft_held"
    expect propose_swap(uday, second).text_at("error") == "aircraft_held"
    expect ravi.delete(first).status() == 204
    expect propose_swap(uday, second).status() == 201
  })
}
