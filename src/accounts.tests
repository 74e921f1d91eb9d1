import server/scenarios
import ./scenes { admin, appoint, give_role, monday, sign_up, uploaded_path, with_server }

with scenarios

test "a planner admits solvers, and nobody promotes themselves" {
  with_server(() => {
    (priya, ravi) = (appoint("priya", "planner"), sign_up("ravi"))
    expect give_role(ravi, "ravi", "solver").status() == 403
    expect give_role(priya, "ravi", "solver").status() == 200
    expect give_role(ravi, "ravi", "planner").status() == 403
    expect give_role(priya, "ravi", "admin").status() == 403
    expect give_role(priya, "nobody", "solver").status() == 404
    expect give_role(priya, "ravi", "pilot").status() == 400

    expect ravi.get("/members").status() == 403
    expect priya.get("/members").json_at("members.2") == `{"name":"ravi","role":"solver"}`
  })
}

test "only an admin takes a planner's role away" {
  with_server(() => {
    (priya, uday) = (appoint("priya", "planner"), appoint("uday", "planner"))
    expect give_role(priya, "uday", "newcomer").status() == 403
    expect give_role(admin(), "uday", "newcomer").status() == 200
    expect uday.get("/members").status() == 403
  })
}

test "members are listed a page at a time" {
  with_server(() => {
    priya = appoint("priya", "planner")
    first = priya.get("/members?limit=1")
    expect first.int_at("members.size") == 1 and first.text_at("members.0.name") == "asha"
    expect priya.get("/members?from={first.text_at("next")}").text_at("members.0.name") == "priya"
  })
}

test "someone who joined under an email address can be admitted and dismissed" {
  with_server(() => {
    ravi = sign_up("ravi@example.com")
    expect give_role(admin(), "ravi@example.com", "solver").status() == 200
    expect ravi.get("/schedules").status() == 200
    expect give_role(admin(), "ravi@example.com", "newcomer").status() == 200
    expect ravi.get("/schedules").status() == 403
  })
}

test "a retry gets its first reply, though its solver has been promoted since" {
  with_server(() => {
    ravi = appoint("ravi", "solver").with_header("idempotency-key", "first claim")
    claims = "{uploaded_path(admin(), monday())}/claims"
    first = ravi.post(claims, `{}`)
    expect give_role(admin(), "ravi", "planner").status() == 200
    retry = ravi.post(claims, `{}`)
    expect retry.status() == 201 and retry.body == first.body
  })
}

test "only losing a role withholds earlier replies, even once it's given back" {
  (before, after) = (each(Role.solver, Role.planner), each(Role.all))
  with_server(() => {
    ravi = appoint("ravi", before.name).with_header("idempotency-key", "first claim")
    claims = "{uploaded_path(admin(), monday())}/claims"
    first = ravi.post(claims, `{}`)
    expect give_role(admin(), "ravi", after.name).status() == 200
    if after.rank < before.rank {
      expect give_role(admin(), "ravi", before.name).status() == 200
      expect ravi.post(claims, `{}`).text_at("error") == "already_done"
    } else {
      expect ravi.post(claims, `{}`).body == first.body
    }
  })
}
