import tasks
import server/scenarios { wait }
import ./scenes {
  uploaded_path, admin, appoint, give_role, hub, monday, sign_up, tails_in, with_server,
}

with scenarios

test "solvers see which schedules there are, and newcomers don't" {
  with_server(() => {
    _ = uploaded_path(admin(), monday())
    newer = uploaded_path(admin(), monday().replace("A Monday", "Another Monday"))
    listed = appoint("ravi", "solver").get("/schedules")
    expect listed.int_at("schedules.size") == 2 and not listed.contains("cost")
    expect "/schedules/{listed.text_at("schedules.0.id")}" == newer
    expect sign_up("nita").get("/schedules").status() == 403
  })
}

test "a solver is given aircraft that meet, which are held until the time is up" {
  with_server(() => {
    claims = "{uploaded_path(admin(), monday())}/claims"
    (ravi, uday) = (appoint("ravi", "solver"), appoint("uday", "solver"))
    given = ravi.post(claims, `{"hold_minutes":5}`)
    expect given.status() == 201 and tails_in(given) == ["VT-AAA", "VT-BBB"]
    expect given.int_at("cost") == 2_635_000 and not given.contains("VT-CCC")

    wait(290s)
    expect uday.post(claims, `{}`).text_at("error") == "nothing_to_claim"
    wait(10s)
    expect tails_in(uday.post(claims, `{}`)) == ["VT-AAA", "VT-BBB"]
  })
}

test "a claim needs a solver, a schedule and a sensible size" {
  with_server(() => {
    claims = "{uploaded_path(admin(), monday())}/claims"
    ravi = appoint("ravi", "solver")
    expect sign_up("nita").post(claims, `{}`).status() == 403
    expect ravi.post("/schedules/unknown/claims", `{}`).status() == 404
    for body in [`{"size":1}`, `{"size":9}`, `{"hold_minutes":0}`, `{"hold_minutes":481}`] {
      expect ravi.post(claims, body).status() == 400
    }
  })
}

test "a claim on one schedule holds nothing in another" {
  with_server(() => {
    for _ in 0..2 {
      expect admin().post("{uploaded_path(admin(), monday())}/claims", `{}`).status() == 201
    }
  })
}

test "solvers who ask at the same time get separate aircraft" {
  with_server(() => {
    claims = "{uploaded_path(admin(), hub(6))}/claims"
    solvers = ["ravi", "uday"].map(name => appoint(name, "solver"))
    replies = simulate(
      only: [],
      () => tasks.map_index(4, index => solvers[index % 2].post(claims, `{"size":2}`)),
    )
    expect replies.map(reply => reply.status()).sorted() == [201, 201, 201, 409]
    given = replies.filter(reply => reply.status() == 201).flat_map(reply => tails_in(reply))
    expect given.sorted() == ["VT-0", "VT-1", "VT-2", "VT-3", "VT-4", "VT-5"]
  })
}

test "no other solver sees or releases a claim, and releasing it frees its aircraft" {
  with_server(() => {
    claims = "{uploaded_path(admin(), monday())}/claims"
    (ravi, uday) = (appoint("ravi", "solver"), appoint("uday", "solver"))
    given = ravi.post(claims, `{}`)
    path = "/claims/{given.text_at("id")}"
    expect ravi.get(path).body == given.body
    expect ravi.get("/claims").text_at("claims.0.id") == given.text_at("id")

    expect uday.get("/claims").int_at("claims.size") == 0
    expect uday.get(path).status() == 404 and uday.delete(path).status() == 404
    expect ravi.delete(path).status() == 204
    expect ravi.get(path).status() == 404
    expect uday.post(claims, `{}`).status() == 201
  })
}

test "a solver who is dismissed holds nothing" {
  with_server(() => {
    claims = "{uploaded_path(admin(), monday())}/claims"
    ravi = appoint("ravi", "solver")
    path = "/claims/{ravi.post(claims, `{}`).text_at("id")}"
    expect give_role(admin(), "ravi", "newcomer").status() == 200
    expect ravi.get(path).status() == 403
    expect admin().post(claims, `{}`).status() == 201
  })
}

test "a solver has at most 50 open claims" {
  with_server(() => {
    claims = "{uploaded_path(admin(), hub(102))}/claims"
    ravi = appoint("ravi", "solver")
    ids = List.filled_by(50, _ => ravi.post(claims, `{"size":2}`).text_at("id"))
    expect ravi.post(claims, `{"size":2}`).text_at("error") == "too_many_claims"
    expect ravi.delete("/claims/{ids[0]}").status() == 204
    expect ravi.post(claims, `{"size":2}`).status() == 201
  })
}
