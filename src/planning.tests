import json
import server/scenarios { TestClient, anonymous, becomes_true, kill, start, stored_rows, wait }
import ./fleet { AircraftType }
import ./samples { a320, flight, march }
import ./scenes {
  admin, appoint, claim_in, keeping_ends, monday, monday_cost, path_of, swap, swap_saving,
  uploaded_path, with_server,
}
import ./state { max_changes_removed }
import ./upload_body { UploadedAircraft }

with scenarios

test "only a planner uploads a schedule, which the service prices" {
  with_server(() => {
    expect anonymous().post("/schedules", monday()).status() == 401
    expect appoint("ravi", "solver").post("/schedules", monday()).status() == 403
    uploaded = appoint("priya", "planner").post("/schedules", monday())
    expect uploaded.status() == 201 and uploaded.int_at("cost") == monday_cost
    expect stored_rows("schedules").size == 1 and stored_rows("assignments").size == 3
  })
}

test "a schedule that isn't workable is refused, with the reason" {
  with_server(() => {
    planner = admin()
    for (right, wrong, code, message) in [
      (`"XY301"`, `"XY101"`, "repeated", "The flight XY101 is listed twice."),
      (`"VT-CCC"`, `"VT-AAA"`, "repeated", "The aircraft VT-AAA is listed twice."),
      (`"name": "A321"`, `"name": "A320"`, "repeated", "The type A320 is listed twice."),
      (`"type": "A321"`, `"type": "B737"`, "unknown_type", "There's no type B737."),
      (
        `"first_day": "2027-03-01"`,
        `"first_day": "2027-02-28"`,
        "outside_period",
        "XY101 doesn't depart on one of the schedule's days.",
      ),
      (
        `"starts_at": "MAA"`,
        `"starts_at": "GOI"`,
        "wrong_airport",
        "VT-CCC would be at GOI, where XY301 doesn't depart from.",
      ),
      (
        `"turnaround_minutes": 45`,
        `"turnaround_minutes": 61`,
        "too_soon",
        "VT-BBB would be ready for XY202 1 min too late.",
      ),
      (
        `"days": 1`,
        `"days": 2`,
        "maintenance_overdue",
        "VT-BBB needs maintenance by the night that begins at 2027-03-02T22:00:00+05:30.",
      ),
    ] {
      reply = planner.post("/schedules", monday().replace(right, wrong))
      expect reply.status() == 422 and reply.text_at("error") == code
      expect reply.text_at("message") == message
    }

    expect stored_rows("schedules").is_empty()
  })
}

test "an aircraft may start at its limit of nights away, but not past it" {
  with_server(() => {
    planner = admin()
    expect planner.post("/schedules", monday()).status() == 201

    // VT-AAA would fly all day, and only then be maintained.
    reply = planner.post("/schedules", monday().replace(`"nights_away": 1`, `"nights_away": 2`))
    expect reply.status() == 422 and reply.text_at("error") == "already_overdue"
    expect reply.text_at("message") == "VT-AAA starts with nights_away at 2, and its type allows 1."
  })
}

test "an aircraft is stored as it was described, and doesn't fly before it's ready" {
  with_server(() => {
    planner = admin()
    delayed =
      monday().replace(`"starts_at": "MAA"`, `"starts_at": "MAA", "ready": "2027-03-01T01:30:00Z"`)
    plan = planner.get(uploaded_path(planner, delayed))
    for (index, model, starts_at, ready, nights_away) in [
      (0, "A320", "DEL", "2027-03-01T00:00:00+05:30", 1),
      (1, "A321", "DEL", "2027-03-01T00:00:00+05:30", 0),
      (2, "A320", "MAA", "2027-03-01T07:00:00+05:30", 0),
    ] {
      aircraft = "routes.{index}.aircraft"
      expect plan.text_at("{aircraft}.type.name") == model
      expect plan.text_at("{aircraft}.starts_at") == starts_at
      expect plan.text_at("{aircraft}.ready") == ready
      expect plan.int_at("{aircraft}.nights_away") == nights_away
    }

    expect planner.post("/schedules", delayed.replace("01:30:00Z", "01:31:00Z")).text_at("message")
      == "VT-CCC would be ready for XY301 1 min too late."
  })
}

test "a value that's out of range is refused, with its place" {
  with_server(() => {
    planner = admin()
    for (right, wrong, field) in [
      (`"fare": 5500`, `"fare": -1`, "aircraft[2].flights[0].fare"),
      (`"to": "CCU"`, `"to": "ccu"`, "aircraft[2].flights[0].to"),
      ("T09:20:00", "T07:00:00", "aircraft[2].flights[0]"),
      ("T09:20:00", "T09:20:30", "aircraft[2].flights[0].arrives"),
      (`"days": 1`, `"days": 63`, "days"),
    ] {
      reply = planner.post("/schedules", monday().replace(right, wrong))
      expect reply.status() == 400 and reply.text_at("field") == field
    }
  })
}

test "an upload has its days, some aircraft, no unknown field and a name of up to 200 letters" {
  with_server(() => {
    planner = admin()
    for (given, field) in [
      (monday().replace(`"days": 1,`, ""), "days"),
      (monday().cut_text(`"aircraft":`).0 + `"aircraft": []}`, "aircraft"),
      (monday().replace("A Monday in March", "क".repeat(201)), "name"),
    ] {
      reply = planner.post("/schedules", given)
      expect reply.status() == 400 and reply.text_at("field") == field
    }

    unknown = planner.post("/schedules", keeping_ends(monday()).replace("keep_ends", "keep_end"))
    expect unknown.status() == 400 and unknown.text_at("field") == "keep_end"
    expect unknown.text_at("error") == "unknown_name"

    longest = "क".repeat(200)
    expect planner.post("/schedules", monday().replace("A Monday in March", longest)).status()
      == 201
    listed = planner.get("/schedules")
    expect listed.int_at("schedules.size") == 1 and listed.text_at("schedules.0.name") == longest
  })
}

test "a flight may last a whole day, and land after the last one" {
  with_server(() => {
    planner = admin()
    longest = monday()
      .replace("2027-03-01T07:00", "2027-03-01T23:59")
      .replace("2027-03-01T09:20", "2027-03-02T23:59")
    uploaded = planner.post("/schedules", longest)
    expect uploaded.status() == 201 and uploaded.int_at("cost") == 7_025_000

    refusal = planner.post("/schedules", longest.replace("2027-03-02T23:59", "2027-03-03T00:00"))
    expect refusal.status() == 400 and refusal.text_at("field") == "aircraft[2].flights[0]"
  })
}

test "a planner sees the whole plan with its costs, even after a crash" {
  with_server(() => {
    planner = admin()
    path = uploaded_path(planner, monday())
    kill()
    start([])

    plan = planner.get(path)
    expect plan.int_at("cost") == monday_cost and plan.int_at("routes.size") == 3
    expect plan.text_at("routes.0.aircraft.tail") == "VT-AAA"
    expect plan.text_at("routes.0.flights.1.departs") == "2027-03-01T09:00:00+05:30"
    expect plan.json_at("routes.0.cost")
      == `{"total":1240000,"flying":820000,"lost_fares":420000,"nights_away":0}`
    expect planner.get("/schedules/unknown").status() == 404
    expect appoint("ravi", "solver").get(path).status() == 403
  })
}

test "planners see each accepted change, who made it and what it saved" {
  with_server(() => {
    (planner, ravi) = (admin(), appoint("ravi", "solver"))
    other = uploaded_path(planner, monday())

    // With VT-AAA free to stay away, and little demand for XY203, it can take that flight too.
    schedule = uploaded_path(
      planner,
      monday().replace(`"nights_away": 1`, `"nights_away": 0`).replace("225", "100"),
    )
    further = `{"routes":{"VT-AAA":["XY201","XY202","XY203"],"VT-BBB":["XY101","XY102"]}}`
    for routes in [swap, further] {
      expect ravi.post("{path_of(claim_in(ravi, schedule))}/proposal", routes).status() == 201
    }

    first = planner.get("{schedule}/changes?limit=1")
    expect first.int_at("changes.size") == 1 and first.int_at("changes.0.moves.size") == 4
    expect first.text_at("changes.0.solver") == "ravi"
    expect first.int_at("changes.0.saving") == swap_saving
    expect first.json_at("changes.0.aircraft") == `["VT-AAA","VT-BBB"]`

    // That saves 90,000 of flying and 5,000 on the night in Bengaluru.
    second = planner.get("{schedule}/changes?from={first.text_at("next")}")
    expect second.int_at("changes.0.number") == 2 and second.int_at("changes.0.saving") == 95_000
    expect second.json_at("changes.0.moves") == `[{"flight":"XY203","from":"VT-BBB","to":"VT-AAA"}]`
    expect second.int_at("changes.0.cost") == monday_cost - swap_saving - 95_000
    expect second.int_at("changes.0.cost") == planner.get(schedule).int_at("cost")

    expect planner.get("{other}/changes").int_at("changes.size") == 0
    expect planner.get("/schedules/unknown/changes").status() == 404
    expect ravi.get("{schedule}/changes").status() == 403
  })
}

test "removing a schedule removes all that goes with it, and nothing of another's" {
  with_server(() => {
    (planner, ravi) = (admin(), appoint("ravi", "solver"))
    schedules = List.filled_by(2, _ => uploaded_path(planner, monday()))
    claims = schedules.map(schedule => {
      expect ravi.post("{path_of(claim_in(ravi, schedule))}/proposal", swap).status() == 201
      path_of(claim_in(ravi, schedule))
    })

    expect ravi.delete(schedules[0]).status() == 403
    expect planner.delete(schedules[0]).status() == 204
    expect planner.delete(schedules[0]).status() == 404
    expect ravi.post("{claims[0]}/proposal", swap).status() == 404
    expect ravi.get(claims[1]).status() == 200
    expect ["schedules", "assignments", "records", "claims", "changes"].map(
      name => stored_rows(name).size
    ) == [1, 3, 2, 1, 1]
  })
}

// This aircraft's type has its name, and it goes between Delhi and Mumbai once an hour.
fn shuttle(name: Str, legs: Int, demand: Int) -> UploadedAircraft {
  flights = List.filled_by(legs, leg => {
    (from, to) = if leg % 2 == 0 { ("DEL", "BOM") } else { ("BOM", "DEL") }
    flight("{name}{leg}", from, to, leg * 100, leg * 100 + 30, demand)
  })

  UploadedAircraft { tail: name, type_name: name, starts_at: "DEL", flights }
}

// Uploads a schedule, improves it one flight at a time, and returns its path.
fn with_history(planner: TestClient, changes: Int) -> Text {
  small = AircraftType { ..a320(), name: "S", max_nights_away: 7 }
  schedule = uploaded_path(planner, json.encode(Upload {
    name: "Shuttle",
    first_day: march(7).first_day,
    days: 7,
    types: [small, AircraftType { ..small, name: "L", seats: 230 }],
    aircraft: [shuttle("S", changes, 200), shuttle("L", changes, 100)],
  }))

  for last in 0..changes {
    routes = Map.of(
      [("S", "L"), ("L", "S")],
      ((own, other)) => (
        "{own}",
        List.filled_by(changes, leg => "{if leg <= last { other } else { own }}{leg}"),
      ),
    )

    body = "\{\"routes\":{json.encode(routes)}}"
    expect planner.post("{path_of(claim_in(planner, schedule))}/proposal", body).status() == 201
  }

  schedule
}

test "a history of any length is removed, even if the server is killed meanwhile" {
  set_time_limit(2m)
  changes = each(0, max_changes_removed, max_changes_removed + 1, 3 * max_changes_removed)
  is_killed = each(false, true)
  with_server(() => {
    planner = admin()
    (removed, kept) = (with_history(planner, changes), with_history(planner, 2))
    expect planner.delete(removed).status() == 204
    if is_killed {
      kill()
      start([])
    }

    expect planner.get("{removed}/changes").status() == 404
    expect becomes_true(1m, () => stored_rows("removals").is_empty())
    expect stored_rows("changes").size == 2
    expect planner.get("{kept}/changes").int_at("changes.size") == 2
  })
}

test "whatever fails, a history is kept whole or cleared in the end" {
  set_time_limit(5m)
  changes = 2 * max_changes_removed + 1
  with_server(() => {
    planner = admin()
    schedule = with_history(planner, changes)
    reply = simulate(() => {
      removed = planner.delete(schedule)
      wait(1s)
      removed
    })

    is_kept = planner.get(schedule).status() == 200
    if reply.end is :status(204) { expect not is_kept }
    expect becomes_true(5m, () => stored_rows("removals").is_empty())
    expect stored_rows("changes").size == if is_kept { changes } else { 0 }
  })
}
