import tasks
import server/scenarios { move_clock, wait }
import ./scenes {
  admin, appoint, claim_in, monday, monday_cost, path_of, swap, swap_saving, uploaded_path,
  with_server,
}

with scenarios

test "an improvement is merged into the plan, and ends its claim" {
  with_server(() => {
    (schedule, ravi) = (uploaded_path(admin(), monday()), appoint("ravi", "solver"))
    path = path_of(claim_in(ravi, schedule))
    expect appoint("uday", "solver").post("{path}/proposal", swap).status() == 404
    accepted = ravi.post("{path}/proposal", swap)
    expect accepted.status() == 201 and accepted.body == `{"change":1,"saving":390000}`

    plan = admin().get(schedule)
    expect plan.int_at("cost") == monday_cost - swap_saving
    expect plan.int_at("uploaded_cost") == monday_cost
    expect plan.text_at("routes.0.flights.0.id") == "XY201"
    expect ravi.post("{path}/proposal", swap).status() == 404
    expect claim_in(ravi, schedule).status() == 201
  })
}

test "a refused proposal changes nothing, and can be mended" {
  with_server(() => {
    (schedule, ravi) = (uploaded_path(admin(), monday()), appoint("ravi", "solver"))
    (before, path) = (admin().get(schedule).body, path_of(claim_in(ravi, schedule)))
    for (routes, code) in [
      (`"VT-AAA":["XY101"]`, "flight_dropped"),
      (`"VT-CCC":[]`, "unclaimed_aircraft"),
      (`"VT-AAA":["XY101","XY102","XY301"]`, "unclaimed_flight"),
      (`"VT-AAA":["XY101","XY202"],"VT-BBB":["XY201","XY102","XY203"]`, "wrong_airport"),
      (`"VT-AAA":["XY201","XY202","XY203"],"VT-BBB":["XY101","XY102"]`, "maintenance_overdue"),
      ("", "no_saving"),
    ] {
      refused = ravi.post("{path}/proposal", "\{\"routes\":\{{routes}}}")
      expect refused.status() == 422 and refused.text_at("error") == code
    }

    expect ravi.post("{path}/proposal", swap.replace("}}", `},"saving":9000000}`)).status() == 400
    expect admin().get(schedule).body == before
    expect claim_in(admin(), schedule).text_at("error") == "nothing_to_claim"
    expect ravi.post("{path}/proposal", swap).status() == 201
  })
}

test "a proposal's faults are found in order: its body, its claim, its aircraft, then its flights" {
  with_server(() => {
    ravi = appoint("ravi", "solver")
    expect ravi.post("/claims/unknown/proposal", `{"routes":5}`).status() == 400
    expect ravi.post("/claims/unknown/proposal", `{"routes":{}}`).status() == 404

    path = path_of(claim_in(ravi, uploaded_path(admin(), monday())))
    for (routes, code, details) in [
      (`"VT-AAA":["XY999"],"VT-CCC":[]`, "unclaimed_aircraft", `{"aircraft":"VT-CCC"}`),
      (`"VT-AAA":["XY999"]`, "unclaimed_flight", `{"flight":"XY999"}`),
      (`"VT-AAA":["XY102"]`, "flight_dropped", `{"flight":"XY101"}`),
      (
        `"VT-AAA":["XY102","XY101"]`,
        "wrong_airport",
        `{"aircraft":"VT-AAA","flight":"XY102","airport":"DEL"}`,
      ),
    ] {
      refused = ravi.post("{path}/proposal", "\{\"routes\":\{{routes}}}")
      expect refused.status() == 422 and refused.text_at("error") == code
      expect refused.json_at("details") == details
    }
  })
}

test "a proposal that costs more is refused, with both prices" {
  with_server(() => {
    (schedule, ravi) = (uploaded_path(admin(), monday()), appoint("ravi", "solver"))
    expect ravi.post("{path_of(claim_in(ravi, schedule))}/proposal", swap).status() == 201
    undo = `{"routes":{"VT-AAA":["XY101","XY102"],"VT-BBB":["XY201","XY202","XY203"]}}`
    expect ravi.post("{path_of(claim_in(ravi, schedule))}/proposal", undo).json_at("details")
      == `{"proposed_cost":"2635000","current_cost":"2245000"}`
  })
}

test "a proposal is refused if an aircraft has changed since its claim" {
  with_server(() => {
    (ravi, uday) = (appoint("ravi", "solver"), appoint("uday", "solver"))
    schedule = uploaded_path(admin(), monday())
    late = path_of(claim_in(ravi, schedule))
    wait(31m)
    expect uday.post("{path_of(claim_in(uday, schedule))}/proposal", swap).status() == 201

    refused = ravi.post("{late}/proposal", swap)
    expect refused.status() == 409 and refused.text_at("error") == "aircraft_changed"
    expect ravi.get(late).text_at("error") == "aircraft_changed"
    expect ravi.delete(late).status() == 204
  })
}

test "a late proposal counts, but not while someone else holds its aircraft" {
  with_server(() => {
    (ravi, uday) = (appoint("ravi", "solver"), appoint("uday", "solver"))
    schedule = uploaded_path(admin(), monday())
    late = path_of(claim_in(ravi, schedule))
    wait(31m)
    newer = path_of(claim_in(uday, schedule))
    expect ravi.post("{late}/proposal", swap).text_at("error") == "aircraft_held"
    expect uday.delete(newer).status() == 204
    expect ravi.post("{late}/proposal", swap).status() == 201
  })
}

test "of two late proposals that arrive together, only one is merged" {
  with_server(() => {
    solvers = ["ravi", "uday"].map(name => appoint(name, "solver"))
    schedule = uploaded_path(admin(), monday())
    var paths = List<Text>()
    for solver in solvers {
      paths.push(path_of(claim_in(solver, schedule)))
      move_clock(1h)
    }

    replies = simulate(
      only: [],
      () => tasks.map_index(2, i => solvers[i].post("{paths[i]}/proposal", swap)),
    )
    expect replies.map(reply => reply.status()).sorted() == [201, 409]
    expect admin().get(schedule).int_at("cost") == monday_cost - swap_saving
  })
}
