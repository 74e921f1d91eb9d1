// How a member changes their password.
import random
import tasks
import server/scenarios { Reply, TestClient, anonymous, as_user, kill, start, wait }
import ./roles { Role }
import ./scenes {
  admin, appoint, change_password, claim_in, enter, log_in, monday, path_of, renew, sign_up,
  uploaded_path, with_server,
}

with scenarios

const another = "another long password"

fn is_bad_password(reply: Reply, status: Int) -> Bool {
  reply.status() == status and reply.text_at("error") == "bad_password"
}

test "a new password ends the earlier one and its tokens, and keeps the role and the claims" {
  with_server(() => {
    earlier = [appoint("ravi", "solver"), log_in("ravi")]
    path = path_of(claim_in(earlier[0], uploaded_path(admin(), monday())))
    shown = earlier[0].get(path).body

    expect change_password(anonymous(), "ravi password", another).status() == 401
    expect is_bad_password(change_password(earlier[0], "a wrong password", another), 403)
    expect is_bad_password(change_password(earlier[0], "ravi password", "short"), 400)
    for client in earlier { expect client.get(path).status() == 200 }

    changed = change_password(earlier[0], "ravi password", another)
    expect changed.status() == 200 and not changed.text_at("token").is_empty()
    for _ in 0..2 {
      for client in earlier { expect client.get(path).status() == 401 }

      expect enter("/login", "ravi", "ravi password").status() == 401
      expect as_user("ravi").with_login(changed).get(path).body == shown
      expect enter("/login", "ravi", another).status() == 200
      kill()
      start([])
    }
  })
}

test "logging out ends one token, and a change of password can't be retried with the other" {
  with_server(() => {
    (leaving, staying) = (appoint("ravi", "solver"), log_in("ravi"))
    expect leaving.post("/logout", "").status() == 204
    expect leaving.get("/claims").status() == 401 and staying.get("/claims").status() == 200

    // The new password is checked before the old one is.
    expect is_bad_password(change_password(staying, "a wrong password", "short"), 400)
    keyed = staying.with_header("idempotency-key", "k")
    expect change_password(keyed, "ravi password", another).status() == 200
    expect change_password(keyed, "ravi password", another).status() == 401
    expect enter("/login", "ravi", another).status() == 200
  })
}

test "a restart doesn't bring back the first ADMIN_PASSWORD" {
  with_server(() => {
    expect change_password(admin(), "asha password", another).status() == 200
    start(["ADMIN_NAME=asha", "ADMIN_PASSWORD=asha password"])
    expect enter("/login", "asha", "asha password").status() == 401
    expect as_user("asha").with_login(enter("/login", "asha", another)).get("/members").status()
      == 200
  })
}

// Any member may make this call, and it's 401 once their token has ended.
fn is_signed_in(client: TestClient) -> Bool {
  status = client.get("/schedules").status()
  expect status is 200 | 401 | 403
  status != 401
}

test "only the latest password works, and only the tokens given since it was chosen" (seed: Int) {
  set_time_limit(5m)
  var rng = random.new(seed)
  passwords: List<Text> = ["ravi password", another, "a third password"]
  with_server(() => {
    (asha, role) = (admin(), Role.all[rng.below(4)])
    var current = passwords[0], live: List<TestClient> = [appoint("ravi", role.name)]
    var ended = List<TestClient>()
    for _ in 0..16 {
      (tried, wanted) = (passwords[rng.below(3)], passwords[rng.below(3)])
      match rng.below(8) {
        0 => {
          kill()
          start([])
        }
        1..=2 => {
          reply = enter("/login", "ravi", tried)
          expect reply.status() == if tried == current { 200 } else { 401 }
          if tried == current { live.push(as_user("ravi").with_login(reply)) }
        }
        else => {
          reply = change_password(live[rng.below(live.size)], tried, wanted)
          expect reply.status() == if tried == current { 200 } else { 403 }
          if tried == current {
            current = wanted
            ended.append(replace(edit live, [as_user("ravi").with_login(reply)]))
          }
        }
      }

      expect live.all(is_signed_in) and not ended.any(is_signed_in) and is_signed_in(asha)
      expect asha.get("/members").text_at("members.1.role") == role.name
      wait(1m)  // Wrong passwords that come faster are slowed down.
    }
  })
}

test "a new password is refused if joining would refuse it, and in the same way" {
  password = each(
    "",
    "1234567",
    "iloveyou",
    "x".repeat(4_097),
    "ravi.shankar",
    " Ravi.Shankar ",
    "ravi.ſhankar",
  )
  with_server(() => {
    usual = enter("/join", "ravi.shankar", password)
    ravi = sign_up("ravi.shankar")
    refusal = change_password(ravi, "ravi.shankar password", password)
    expect is_bad_password(usual, 400) and is_bad_password(refusal, 400)
    expect refusal.body == usual.body
    expect is_signed_in(ravi) and is_signed_in(log_in("ravi.shankar"))
  })
}

test "a login that races a change of password gets no token that lasts" {
  with_server(() => {
    ravi = sign_up("ravi")
    (changed, login) = simulate(
      only: [],
      () => tasks.all(
        () => change_password(ravi, "ravi password", another),
        () => enter("/login", "ravi", "ravi password"),
      ),
    )

    expect changed.status() == 200
    if login.status() == 200 { expect not is_signed_in(as_user("ravi").with_login(login)) }
  })
}

test "of two changes from the same password at the same moment, just one lasts" {
  wanted: List<Text> = [another, "a third password"]
  with_server(() => {
    clients = [sign_up("ravi"), log_in("ravi")]
    replies = simulate(
      only: [],
      () => tasks.map_index(
        2,
        index => change_password(clients[index], "ravi password", wanted[index]),
      ),
    )
    expect replies.count(reply => reply.status() == 200) == 1
    for index, reply in replies {
      is_chosen = reply.status() == 200
      expect enter("/login", "ravi", wanted[index]).status() == if is_chosen { 200 } else { 401 }
      expect not is_signed_in(clients[index])
      if is_chosen { expect is_signed_in(as_user("ravi").with_login(reply)) }
    }
  })
}

test "a write with an earlier token does nothing, though it began before the change" {
  sending = each(2s, 20s)
  with_server(() => {
    (asha, thief) = (admin(), admin().with_slow_body(sending))
    (late, changed) = tasks.all(
      () => thief.post("/schedules", monday()),
      () => {
        wait(1s)
        change_password(asha, "asha password", another)
      },
    )

    expect changed.status() == 200 and late.status() == 401
    expect as_user("asha").with_login(changed).get("/schedules").int_at("schedules.size") == 0
  })
}

test "a renewal with an earlier token does nothing, though it began before the change" {
  with_server(() => {
    ravi = appoint("ravi", "solver")
    path = path_of(claim_in(ravi, uploaded_path(admin(), monday())))
    shown = ravi.get(path).body
    (late, changed) = tasks.all(
      () => renew(ravi.with_slow_body(2s), path, 480),
      () => {
        wait(1s)
        change_password(ravi, "ravi password", another)
      },
    )

    expect late.status() == 401 and as_user("ravi").with_login(changed).get(path).body == shown
  })
}

test "whatever fails, the password and its tokens change together or not at all" {
  set_time_limit(5m)
  with_server(() => {
    ravi = sign_up("ravi")
    reply = simulate(() => change_password(ravi, "ravi password", another))

    is_changed = enter("/login", "ravi", another).status() == 200
    if reply.end is :status(200) { expect is_changed }
    expect is_signed_in(ravi) == not is_changed
    expect enter("/login", "ravi", "ravi password").status() == if is_changed { 401 } else { 200 }
  })
}
