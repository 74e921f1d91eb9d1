// Helpers for the tests that run the real server on a simulated network, disk and clock.
import json { Json }
import server/scenarios { Reply, TestClient, anonymous, as_user }
import ./main
import ./samples
import ./upload_body { Upload, UploadedAircraft }

pub fn with_server(scene: fn()) {
  scenarios.run(main.main, settings: ["ADMIN_NAME=asha", "ADMIN_PASSWORD=asha password"], scene)
}

// `path` is /join or /login.
pub fn enter(path: Str, name: Str, password: Str) -> Reply {
  anonymous().post(path, json.object().put("name", name).put("password", password).finish())
}

// These two return someone who is signed in, and whose password is like "ravi password".
pub fn sign_up(name: Str) -> TestClient {
  as_user(name).with_login(enter("/join", name, "{name} password"))
}

pub fn log_in(name: Str) -> TestClient {
  as_user(name).with_login(enter("/login", name, "{name} password"))
}

pub fn admin() -> TestClient { log_in("asha") }

pub fn change_password(member: TestClient, old_password: Str, new_password: Str) -> Reply {
  member.put(
    "/password",
    json.object().put("old_password", old_password).put("new_password", new_password).finish(),
  )
}

pub fn give_role(giver: TestClient, name: Str, role: Str) -> Reply {
  giver.put("/members/{name}/role", json.object().put("role", role).finish())
}

// Returns someone new, whom the admin has given a role.
pub fn appoint(name: Str, role: Str) -> TestClient {
  client = sign_up(name)
  expect give_role(admin(), name, role).status() == 200
  client
}

const example: [u8] = embed "../examples/monday.json"

// The README's schedule. VT-AAA and VT-BBB meet at DEL, and VT-CCC meets neither.
pub fn monday() -> Text { example.utf8_lossy() }

// By hand: VT-AAA has 820,000 of flying and 420,000 of lost fares. VT-BBB has 1,370,000 of flying
// and 25,000 for a night away, and VT-CCC has 470,000 and 20,000.
pub const monday_cost = 3_125_000

// Gives a limit, such as `"pinned": true`, to the type, aircraft or flight with this name, in
// Monday or a schedule that was made from it.
pub fn limited(schedule: Str, name: Str, limit: Str) -> Text {
  key = if name.starts_with("VT-") {
    "tail"
  } else if name.starts_with("XY") {
    "id"
  } else {
    "name"
  }

  member = "\"{key}\": \"{name}\""
  expect schedule.count(member) == 1
  schedule.replace(member, "{member}, {limit}")
}

pub fn keeping_ends(schedule: Str) -> Text {
  schedule.replace(`"days": 1`, `"days": 1, "keep_ends": true`)
}

// Returns the new schedule's path.
pub fn uploaded_path(planner: TestClient, schedule: Str) -> Text {
  "/schedules/{planner.post("/schedules", schedule).text_at("id")}"
}

// The tails in a claim or a plan, in alphabetical order.
pub fn tails_in(reply: Reply) -> List<Text> {
  List
    .filled_by(reply.int_at("routes.size"), index => reply.text_at("routes.{index}.aircraft.tail"))
    .sorted()
}

// A day on which this many aircraft all leave Delhi, so each meets every other.
pub fn hub(count: Int) -> Text {
  aircraft = List.filled_by(count, index => UploadedAircraft {
    tail: "VT-{index}",
    type_name: "A320",
    starts_at: "DEL",
    flights: [samples.flight("F{index}", "DEL", "BOM", 600, 800)],
  })

  json.encode(Upload {
    name: "Hub",
    first_day: samples.march(1).first_day,
    days: 1,
    types: [samples.a320()],
    aircraft,
  })
}

data WantedClaim is Json { size: Int?, hold_minutes: Int? }

// Asks for a claim in the schedule at this path. What's left out isn't sent, so the service uses
// its default. For the new claim's own path, pass the reply to `path_of`.
pub fn claim_in(
  solver: TestClient,
  schedule: Str,
  size: Int? = none,
  minutes: Int? = none,
) -> Reply {
  solver.post("{schedule}/claims", json.encode(WantedClaim { size, hold_minutes: minutes }))
}

pub fn path_of(given: Reply) -> Text { "/claims/{given.text_at("id")}" }

pub fn renew(solver: TestClient, path: Str, minutes: Int) -> Reply {
  solver.put("{path}/hold", json.object().put("hold_minutes", minutes).finish())
}

pub fn paths_in(page: Reply) -> List<Text> {
  List.filled_by(page.int_at("claims.size"), index => "/claims/{page.text_at("claims.{index}.id")}")
}

// Each listed claim's solver, and whether it's holding.
pub fn holders_in(page: Reply) -> List<(Text, Bool)> {
  List.filled_by(page.int_at("claims.size"), index => {
    (
      page.text_at("claims.{index}.solver"),
      json.decode<Bool>(page.json_at("claims.{index}.holding")),
    )
  })
}

// This gives Monday's full Mumbai flights to the A321. VT-AAA then costs 640,000, and VT-BBB
// 1,605,000.
pub const swap = `{"routes":{"VT-AAA":["XY201","XY202"],"VT-BBB":["XY101","XY102","XY203"]}}`
pub const swap_saving = 390_000
