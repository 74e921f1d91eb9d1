// These find every route by themselves, including any that's added later.
import server/access_test { Customer }
import server/request_search
import server/scenarios { Reply, TestClient, anonymous, as_user }
import server/two_worlds
import ./scenes {
  admin, appoint, change_password, claim_in, keeping_ends, limited, log_in, monday, path_of, renew,
  sign_up, swap, uploaded_path, with_server,
}

with scenarios

// Monday, with every kind of limit. The swap keeps them all.
fn with_limits() -> Text {
  var schedule = keeping_ends(monday())
  for (name, limit) in [
    ("A320", `"barred_airports": ["KUU"], "max_flight_minutes": 140`),
    ("XY101", `"allowed_types": ["A320", "A321"]`),
    ("XY203", `"pinned": true`),
    ("VT-CCC", `"ends_at": "CCU", "ends_by": "2027-03-01T10:00:00+05:30"`),
  ] {
    schedule = limited(schedule, name, limit)
  }

  schedule
}

// Each solver is a customer, with one claim that's open and one proposal that was accepted.
fn set_up_solver(name: Str) -> Customer {
  (planner, password) = (admin(), "{name} password")
  solver = as_user(name).with_login(change_password(appoint(name, "solver"), password, password))
  (spare, newcomer) = (log_in(name), sign_up("{name}new"))
  (first, second) = (uploaded_path(planner, monday()), uploaded_path(planner, with_limits()))
  held = claim_in(solver, first, size: 2, minutes: 60)
  expect held.status() == 201 and renew(solver, path_of(held), 60).status() == 200
  expect solver.post("{path_of(claim_in(solver, second))}/proposal", swap).status() == 201
  Customer {
    people: [solver],
    staff: [planner],
    staff_only: [
      "/members/*",
      "POST /schedules",
      "/schedules/:id",
      "/schedules/:id/changes",
      "GET /schedules/:id/claims",
    ],
    refused: [(newcomer, "/* except /join /login /logout /password /healthz")],
    leavers: [(spare, spare.new_request("POST", "/logout", ""))],
  }
}

test "solvers are kept from each other's claims, and from the planners' routes" {
  set_time_limit(5m)

  // Every solver may see the list of schedules, and claim aircraft in any of them.
  access_test.run(with_server, set_up_solver, [
    :shared_reply("GET /schedules"),
    :shared_input("POST /schedules/:id/claims", "id"),
  ])
}

test "no sequence of requests breaks a rule" (seed: request_search.Seed) {
  set_time_limit(5m)
  request_search.run(with_server, seed, set_up_solver)
}

test "those who haven't been admitted can't tell that a schedule exists" {
  set_time_limit(5m)
  two_worlds.run(with_server, worlds => {
    (planner, outsiders) = (admin(), [sign_up("nita"), anonymous()])
    claimed = worlds.secretly(
      owner: planner,
      outsiders: outsiders,
      () => improve_and_claim(planner, uploaded_path(planner, monday())),
    )
    for outsider in outsiders {
      _ = outsider.post("{path_of(claimed)}/proposal", swap)
      _ = change_password(outsider, "a wrong password", "a new password")
    }
  })
}

test "a solver can't tell which of the others saved money, or holds a claim" {
  set_time_limit(5m)
  two_worlds.run(with_server, worlds => {
    [ravi, uday, zoya] = [
      appoint("ravi", "solver"),
      appoint("uday", "solver"),
      appoint("zoya", "solver"),
    ]
    schedule = uploaded_path(admin(), monday())
    _ = worlds.secretly_either(
      owner: ravi,
      outsiders: [zoya],
      () => improve_and_claim(ravi, schedule),
      () => improve_and_claim(uday, schedule),
    )
    _ = change_password(zoya, "a wrong password", "a new password")
  })
}

fn improve_and_claim(solver: TestClient, schedule: Str) -> Reply {
  expect solver.post("{path_of(claim_in(solver, schedule))}/proposal", swap).status() == 201
  claim_in(solver, schedule)
}
