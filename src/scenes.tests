// Helpers for the tests that run the real server on a simulated network, disk and clock.
import json
import server/scenarios { Reply, TestClient, anonymous, as_user }
import ./main

pub fn with_server(scene: fn()) {
  scenarios.run(main.main, settings: ["ADMIN_NAME=asha", "ADMIN_PASSWORD=asha password"], scene)
}

fn enter(path: Str, name: Str) -> TestClient {
  as_user(name).with_login(anonymous().post(path, "name={name}&password={name}+password", :form))
}

pub fn sign_up(name: Str) -> TestClient { enter("/join", name) }
pub fn log_in(name: Str) -> TestClient { enter("/login", name) }
pub fn admin() -> TestClient { log_in("asha") }

pub fn give_role(giver: TestClient, name: Str, role: Str) -> Reply {
  giver.put("/members/{name}/role", json.object().put("role", role).finish())
}

// Returns someone new, whom the admin has given a role.
pub fn appoint(name: Str, role: Str) -> TestClient {
  client = sign_up(name)
  expect give_role(admin(), name, role).status() == 200
  client
}
