// These two find every route by themselves, including any that's added later.
import server/access_test { Customer }
import server/request_search
import server/scenarios
import ./scenes {
  admin, appoint, claimed_path, log_in, monday, sign_up, swap, uploaded_path, with_server,
}

with scenarios

// Each solver is a customer, with one claim that's open and one proposal that was accepted.
fn set_up_solver(name: Str) -> Customer {
  (planner, solver) = (admin(), appoint(name, "solver"))
  (spare, newcomer) = (log_in(name), sign_up("{name}new"))
  (first, second) = (uploaded_path(planner, monday()), uploaded_path(planner, monday()))
  expect solver.post("{first}/claims", `{"size":2,"hold_minutes":60}`).status() == 201
  expect solver.post("{claimed_path(solver, second)}/proposal", swap).status() == 201
  Customer {
    people: [solver],
    staff: [planner],
    staff_only: ["/members/*", "POST /schedules", "/schedules/:id", "/schedules/:id/changes"],
    refused: [(newcomer, "/* except /join /login /logout /healthz")],
    leavers: [(spare, spare.new_request("POST", "/logout", ""))],
  }
}

test "solvers are kept from each other's claims, and from the planners' routes" {
  set_time_limit(5m)

  // Every solver may see the list of schedules, and claim aircraft in any of them.
  access_test.run(with_server, set_up_solver, [
    :shared_reply("GET /schedules"),
    :shared_input("POST /schedules/:id/claims", "id"),
  ])
}

test "no sequence of requests breaks a rule" (seed: request_search.Seed) {
  set_time_limit(5m)
  request_search.run(with_server, seed, set_up_solver)
}
