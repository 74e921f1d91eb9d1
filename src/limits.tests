// The limits that planners give with an upload, through the whole service.
import json
import server/scenarios { Reply, TestClient, kill, move_clock, start }
import ./samples { at }
import ./scenes {
  admin, claim_in, keeping_ends, limited, monday, monday_cost, path_of, swap, tails_in,
  uploaded_path, with_server,
}
import ./upload_body { Upload, UploadedAircraft }

with scenarios

// Monday, with VT-AAA free to stay away, less demand for XY203, and one more A320.
fn wider() -> Text {
  extra = """
    \{"tail": "VT-DDD", "type": "A320", "starts_at": "DEL", "flights": [
      \{"id": "XY401", "from": "DEL", "to": "GOI", "demand": 100, "fare": 5000,
       "departs": "2027-03-01T15:00:00+05:30", "arrives": "2027-03-01T17:30:00+05:30"}]},
    """
  monday()
    .replace(`"nights_away": 1`, `"nights_away": 0`)
    .replace(`"demand": 225`, `"demand": 150`)
    .replace(`"aircraft": [`, "\"aircraft\": [{extra}")
}

const trade = `{"routes":{"VT-AAA":["XY201","XY202","XY203"],"VT-BBB":["XY101","XY102"]}}`

const relay =
  `{"routes":{"VT-AAA":["XY201","XY202","XY401"],"VT-BBB":["XY101","XY102","XY203"],"VT-DDD":[]}}`

// A saving, or a 422's code and details, as in "out_of_range aircraft=VT-AAA flight=XY203".
fn outcome(reply: Reply) -> Text {
  if reply.status() == 201 { return "saves {reply.int_at("saving")}" }
  expect reply.status() == 422
  details = json.decode<Map<Text, Text>>(reply.json_at("details"))
  "{reply.text_at("error")} {details.map((name, value) => "{name}={value}").join(" ")}"
}

fn submit(planner: TestClient, schedule: Str) -> Reply { planner.post("/schedules", schedule) }

fn propose(solver: TestClient, claim_path: Str, routes: Str) -> Text {
  outcome(solver.post("{claim_path}/proposal", routes))
}

// The outcome of a proposal on a fresh upload.
fn try_on(planner: TestClient, schedule: Str, routes: Str) -> Text {
  propose(planner, path_of(claim_in(planner, uploaded_path(planner, schedule), size: 8)), routes)
}

// Where a plan or a claim has this aircraft's route.
fn route_in(reply: Reply, tail: Str) -> Text {
  List
      .filled_by(reply.int_at("routes.size"), index => "routes.{index}")
      .first_where(at => reply.text_at("{at}.aircraft.tail") == tail)
    else panic("it has no {tail}")
}

test "a type flies no flight from or to an airport that it's barred from" {
  with_server(() => {
    asha = admin()
    schedule = uploaded_path(asha, limited(monday(), "A320", `"barred_airports": ["PAT"]`))
    (plan, path) = (asha.get(schedule), path_of(claim_in(asha, schedule, size: 8)))
    expect plan.int_at("cost") == monday_cost
    for shown in [plan, asha.get(path)] {
      expect shown.json_at("{route_in(shown, "VT-AAA")}.aircraft.type.barred_airports") == `["PAT"]`
    }

    expect propose(asha, path, swap) == "airport_barred aircraft=VT-AAA flight=XY201 airport=PAT"
    expect asha.get(path).status() == 200 and asha.get(schedule).body == plan.body
    expect asha.get("{schedule}/changes").int_at("changes.size") == 0

    for barred in [`["KUU"]`, `["KUU", "KUU"]`, `[]`] {
      expect try_on(asha, limited(monday(), "A320", "\"barred_airports\": {barred}"), swap)
        == "saves 390000"
    }

    expect outcome(submit(asha, limited(monday(), "A320", `"barred_airports": ["MAA"]`)))
      == "airport_barred aircraft=VT-CCC flight=XY301 airport=MAA"
  })
}

test "a type flies no flight that's longer than its range" {
  with_server(() => {
    asha = admin()
    expect submit(asha, wider()).int_at("cost") == 3_645_000
    [too_short, short, enough] = [149, 159, 160].map(
      minutes => limited(wider(), "A320", "\"max_flight_minutes\": {minutes}")
    ) else panic("there are three")
    expect try_on(asha, short, trade) == "out_of_range aircraft=VT-AAA flight=XY203"
    expect try_on(asha, enough, trade) == "saves 485000"
    expect outcome(submit(asha, too_short)) == "out_of_range aircraft=VT-DDD flight=XY401"
  })
}

test "a flight is flown only by the types that it allows, and takes its list with it" {
  with_server(() => {
    asha = admin()
    expect try_on(asha, limited(monday(), "XY101", `"allowed_types": ["A320"]`), swap)
      == "type_not_allowed aircraft=VT-BBB flight=XY101"

    schedule = uploaded_path(asha, limited(monday(), "XY101", `"allowed_types": ["A320", "A321"]`))
    expect propose(asha, path_of(claim_in(asha, schedule, size: 8)), swap) == "saves 390000"
    plan = asha.get(schedule)
    moved = "{route_in(plan, "VT-BBB")}.flights.0"
    expect plan.text_at("{moved}.id") == "XY101"
    expect plan.json_at("{moved}.allowed_types") == `["A320","A321"]`

    for (allowed, refusal) in [
      (`["A321"]`, "type_not_allowed aircraft=VT-AAA flight=XY101"),
      (`["A320", "B737"]`, "unknown_type type=B737"),
      (`["B737"]`, "unknown_type type=B737"),
    ] {
      expect outcome(submit(asha, limited(monday(), "XY101", "\"allowed_types\": {allowed}")))
        == refusal
    }
  })
}

test "a flight that allows a type doesn't lift that type's limits" {
  with_server(() => {
    allowed = limited(monday(), "XY201", `"allowed_types": ["A320", "A321"]`)
    expect try_on(admin(), limited(allowed, "A320", `"barred_airports": ["PAT"]`), swap)
      == "airport_barred aircraft=VT-AAA flight=XY201 airport=PAT"
  })
}

test "a pinned flight stays on its aircraft, through other changes and a restart" {
  with_server(() => {
    asha = admin()
    schedule = uploaded_path(asha, limited(wider(), "XY203", `"pinned": true`))
    first = path_of(claim_in(asha, schedule, size: 8))
    expect propose(asha, first, trade) == "flight_pinned flight=XY203 aircraft=VT-BBB"
    expect asha.post("{first}/proposal", swap).body == `{"change":1,"saving":390000}`
    kill()
    start([])

    second = path_of(claim_in(asha, schedule, size: 8))
    for shown in [asha.get(schedule), asha.get(second)] {
      pinned = "{route_in(shown, "VT-BBB")}.flights.2"
      expect shown.text_at("{pinned}.id") == "XY203" and shown.json_at("{pinned}.pinned") == "true"
    }

    expect propose(asha, second, trade) == "flight_pinned flight=XY203 aircraft=VT-BBB"
  })
}

test "an aircraft ends at its `ends_at`, even with no flights" {
  with_server(() => {
    asha = admin()
    schedule = uploaded_path(asha, limited(wider(), "VT-DDD", `"ends_at": "GOI"`))
    path = path_of(claim_in(asha, schedule, size: 8))
    for shown in [asha.get(schedule), asha.get(path)] {
      expect shown.text_at("{route_in(shown, "VT-DDD")}.aircraft.ends_at") == "GOI"
    }

    expect propose(asha, path, relay) == "wrong_end aircraft=VT-DDD airport=DEL"
    expect propose(asha, path, swap) == "saves 390000"
    expect outcome(submit(asha, limited(wider(), "VT-DDD", `"ends_at": "DEL"`)))
      == "wrong_end aircraft=VT-DDD airport=GOI"
  })
}

fn ends_by(clock: Str) -> Text { "\"ends_by\": \"2027-03-01T{clock}:00+05:30\"" }

test "an aircraft lands for the last time by its `ends_by`" {
  with_server(() => {
    asha = admin()
    schedule = uploaded_path(asha, limited(wider(), "VT-AAA", ends_by("17:29")))
    path = path_of(claim_in(asha, schedule, size: 8))
    for shown in [asha.get(schedule), asha.get(path)] {
      expect shown.text_at("{route_in(shown, "VT-AAA")}.aircraft.ends_by")
        == "2027-03-01T17:29:00+05:30"
    }

    expect propose(asha, path, relay) == "ends_late aircraft=VT-AAA"
    expect try_on(asha, limited(wider(), "VT-AAA", ends_by("17:30")), relay) == "saves 390000"
    expect outcome(submit(asha, limited(wider(), "VT-AAA", ends_by("10:59"))))
      == "ends_late aircraft=VT-AAA"
  })
}

test "an aircraft that has ended is still maintained at a base, and still pays for a night away" {
  with_server(() => {
    ended = limited(limited(monday(), "VT-AAA", ends_by("11:00")), "VT-CCC", ends_by("09:20"))
    expect submit(admin(), ended).int_at("cost") == monday_cost
  })
}

// Monday's VT-AAA, which lands at BOM at 08:00, and a spare that waits there.
fn with_spare(ready: Int, latest: Int) -> Text {
  given = json.decode<Upload>(monday())
  spare = UploadedAircraft {
    tail: "VT-EEE",
    type_name: "A320",
    starts_at: "BOM",
    ready: at(ready),
    ends_by: at(latest),
    flights: [],
  }

  json.encode(Upload { ..given, aircraft: [given.aircraft[0], spare] })
}

test "an aircraft isn't grouped with one that only comes after its `ends_by`" {
  with_server(() => {
    asha = admin()
    refused = claim_in(asha, uploaded_path(asha, with_spare(0, 759)), size: 8)
    expect refused.status() == 409 and refused.text_at("error") == "nothing_to_claim"
    expect tails_in(
      asha.get(path_of(claim_in(asha, uploaded_path(asha, with_spare(0, 800)), size: 8)))
    ) == ["VT-AAA", "VT-EEE"]
    expect submit(asha, with_spare(800, 800)).status() == 201
    expect outcome(submit(asha, with_spare(801, 800))) == "ends_late aircraft=VT-EEE"
  })
}

test "with `keep_ends`, only aircraft of one type trade places" {
  with_server(() => {
    asha = admin()
    schedule = uploaded_path(asha, keeping_ends(wider()))
    path = path_of(claim_in(asha, schedule, size: 8))
    for shown in [asha.get(schedule), asha.get(path)] {
      expect shown.json_at("keep_ends") == "true"
    }

    expect propose(asha, path, trade) is "ends_unbalanced type=A320 airport=DEL"
      | "ends_unbalanced type=A321 airport=BLR"
    expect propose(asha, path, relay) == "saves 390000"
    expect try_on(asha, wider(), trade) == "saves 485000"
  })
}

test "a broken limit is reported ahead of `no_saving`, and after a 409" {
  with_server(() => {
    asha = admin()

    // The trade would leave 50 of XY203's passengers behind, which at this fare makes it a loss.
    dearer = wider().replace(`"demand": 150, "fare": 7000`, `"demand": 230, "fare": 20000`)
    expect try_on(asha, dearer, trade).starts_with("no_saving")
    for (given, code) in [
      (limited(dearer, "A320", `"barred_airports": ["BLR"]`), "airport_barred"),
      (limited(dearer, "A320", `"max_flight_minutes": 159`), "out_of_range"),
      (limited(dearer, "XY203", `"allowed_types": ["A321"]`), "type_not_allowed"),
      (limited(dearer, "XY203", `"pinned": true`), "flight_pinned"),
      (limited(dearer, "VT-AAA", `"ends_at": "DEL"`), "wrong_end"),
      (limited(dearer, "VT-AAA", ends_by("14:39")), "ends_late"),
      (keeping_ends(dearer), "ends_unbalanced"),
    ] {
      schedule = uploaded_path(asha, given)
      late = path_of(claim_in(asha, schedule, size: 8))
      expect propose(asha, late, trade).starts_with(code)

      move_clock(31m)
      newer = path_of(claim_in(asha, schedule, size: 8))
      expect asha.post("{late}/proposal", trade).text_at("error") == "aircraft_held"
      expect propose(asha, newer, swap) == "saves 390000"
      expect asha.post("{late}/proposal", trade).text_at("error") == "aircraft_changed"
    }
  })
}

fn repeated(code: Str, times: Int) -> Text { json.encode(List.filled(times, "{code}")) }

test "a limit has to be well formed" {
  with_server(() => {
    asha = admin()
    for (name, field, value, status) in [
      ("A320", "barred_airports", repeated("KUU", 100), 201),
      ("A320", "barred_airports", repeated("KUU", 101), 400),
      ("A320", "barred_airports", repeated("kuu", 1), 400),
      ("A320", "max_flight_minutes", "0", 400),
      ("A320", "max_flight_minutes", "1", 422),
      ("A320", "max_flight_minutes", "1440", 201),
      ("A320", "max_flight_minutes", "1441", 400),
      ("XY101", "allowed_types", "[]", 400),
      ("XY101", "allowed_types", repeated("A320", 8), 201),
      ("XY101", "allowed_types", repeated("A320", 9), 400),
      ("XY101", "pinned", "false", 201),
      ("XY101", "pinned", `"VT-AAA"`, 400),
      ("VT-AAA", "ends_at", `"del"`, 400),
      ("VT-AAA", "ends_by", `"2027-03-01T17:30:30+05:30"`, 400),
    ] {
      expect submit(asha, limited(monday(), name, "\"{field}\": {value}")).status() == status
    }
  })
}
