// How a member changes their password.
import json
import server/scenarios { Reply, TestClient, anonymous, as_user, kill, start }
import ./scenes {
  admin, appoint, claimed_path, log_in, monday, sign_up, uploaded_path, with_server,
}

with scenarios

const another = "another long password"

fn change_password(member: TestClient, old_password: Str, new_password: Str) -> Reply {
  member.put(
    "/password",
    json.object().put("old_password", old_password).put("new_password", new_password).finish(),
  )
}

fn enter(path: Str, name: Str, password: Str) -> Reply {
  anonymous().post(path, json.object().put("name", name).put("password", password).finish())
}

fn is_bad_password(reply: Reply, status: Int) -> Bool {
  reply.status() == status and reply.text_at("error") == "bad_password"
}

test "a new password ends the earlier one and its tokens, and keeps the role and the claims" {
  with_server(() => {
    earlier = [appoint("ravi", "solver"), log_in("ravi")]
    path = claimed_path(earlier[0], uploaded_path(admin(), monday()))
    shown = earlier[0].get(path).body

    expect change_password(anonymous(), "ravi password", another).status() == 401
    expect is_bad_password(change_password(earlier[0], "a wrong password", another), 403)
    expect is_bad_password(change_password(earlier[0], "ravi password", "short"), 400)
    for client in earlier { expect client.get(path).status() == 200 }

    changed = change_password(earlier[0], "ravi password", another)
    expect changed.status() == 200 and not changed.text_at("token").is_empty()
    for _ in 0..2 {
      for client in earlier { expect client.get(path).status() == 401 }

      expect enter("/login", "ravi", "ravi password").status() == 401
      expect as_user("ravi").with_login(changed).get(path).body == shown
      expect enter("/login", "ravi", another).status() == 200
      kill()
      start([])
    }
  })
}

test "a restart doesn't bring back the first ADMIN_PASSWORD" {
  with_server(() => {
    expect change_password(admin(), "asha password", another).status() == 200
    start(["ADMIN_NAME=asha", "ADMIN_PASSWORD=asha password"])
    expect enter("/login", "asha", "asha password").status() == 401
    expect as_user("asha").with_login(enter("/login", "asha", another)).get("/members").status()
      == 200
  })
}
