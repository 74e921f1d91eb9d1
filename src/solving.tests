import tasks
import server/scenarios { wait }
import ./scenes {
  admin, appoint, claim_in, give_role, hub, monday, path_of, sign_up, tails_in, uploaded_path,
  with_server,
}

with scenarios

fn schedules_in(page: scenarios.Reply) -> List<Text> {
  List.filled_by(page.int_at("schedules.size"), index => {
    "/schedules/{page.text_at("schedules.{index}.id")}"
  })
}

test "solvers see which schedules there are, and newcomers don't" {
  with_server(() => {
    _ = uploaded_path(admin(), monday())
    newer = uploaded_path(admin(), monday().replace("A Monday", "Another Monday"))
    listed = appoint("ravi", "solver").get("/schedules")
    expect listed.int_at("schedules.size") == 2 and not listed.contains("cost")
    expect "/schedules/{listed.text_at("schedules.0.id")}" == newer
    expect sign_up("nita").get("/schedules").status() == 403
  })
}

test "schedules come in pages of 50, or of 1 to 200, newest first" {
  with_server(() => {
    (asha, ravi) = (admin(), appoint("ravi", "solver"))
    newest_first = List.filled_by(51, _ => uploaded_path(asha, monday())).reversed()
    first = ravi.get("/schedules")
    expect schedules_in(first) == newest_first[..50]
    second = ravi.get("/schedules?from={first.text_at("next")}")
    expect schedules_in(second) == newest_first[50..] and not second.body.contains("next")

    expect schedules_in(ravi.get("/schedules?limit=200")) == newest_first
    for limit in [0, 201] { expect ravi.get("/schedules?limit={limit}").status() == 400 }
  })
}

test "a solver is given aircraft that meet, which are held until the time is up" {
  with_server(() => {
    schedule = uploaded_path(admin(), monday())
    (ravi, uday) = (appoint("ravi", "solver"), appoint("uday", "solver"))
    given = claim_in(ravi, schedule, minutes: 5)
    expect given.status() == 201 and tails_in(given) == ["VT-AAA", "VT-BBB"]
    expect given.int_at("cost") == 2_635_000 and not given.contains("VT-CCC")

    wait(290s)
    expect claim_in(uday, schedule).text_at("error") == "nothing_to_claim"
    wait(10s)
    expect tails_in(claim_in(uday, schedule)) == ["VT-AAA", "VT-BBB"]
  })
}

test "a claim needs a solver, a schedule and a sensible size" {
  with_server(() => {
    schedule = uploaded_path(admin(), monday())
    ravi = appoint("ravi", "solver")
    expect claim_in(sign_up("nita"), schedule).status() == 403
    expect claim_in(ravi, "/schedules/unknown").status() == 404
    for body in [`{"size":1}`, `{"size":9}`, `{"hold_minutes":0}`, `{"hold_minutes":481}`] {
      expect ravi.post("{schedule}/claims", body).status() == 400
    }
  })
}

test "a claim on one schedule holds nothing in another" {
  with_server(() => {
    for _ in 0..2 {
      expect claim_in(admin(), uploaded_path(admin(), monday())).status() == 201
    }
  })
}

test "solvers who ask at the same time get separate aircraft" {
  with_server(() => {
    schedule = uploaded_path(admin(), hub(6))
    solvers = ["ravi", "uday"].map(name => appoint(name, "solver"))
    replies = simulate(
      only: [],
      () => tasks.map_index(4, index => claim_in(solvers[index % 2], schedule, size: 2)),
    )
    expect replies.map(reply => reply.status()).sorted() == [201, 201, 201, 409]
    given = replies.filter(reply => reply.status() == 201).flat_map(reply => tails_in(reply))
    expect given.sorted() == ["VT-0", "VT-1", "VT-2", "VT-3", "VT-4", "VT-5"]
  })
}

test "no other solver sees or releases a claim, and releasing it frees its aircraft" {
  with_server(() => {
    schedule = uploaded_path(admin(), monday())
    (ravi, uday) = (appoint("ravi", "solver"), appoint("uday", "solver"))
    given = claim_in(ravi, schedule)
    path = path_of(given)
    expect ravi.get(path).body == given.body
    expect ravi.get("/claims").text_at("claims.0.id") == given.text_at("id")

    expect uday.get("/claims").int_at("claims.size") == 0
    expect uday.get(path).status() == 404 and uday.delete(path).status() == 404
    expect ravi.delete(path).status() == 204
    expect ravi.get(path).status() == 404
    expect claim_in(uday, schedule).status() == 201
  })
}

test "a solver who is dismissed holds nothing" {
  with_server(() => {
    schedule = uploaded_path(admin(), monday())
    ravi = appoint("ravi", "solver")
    path = path_of(claim_in(ravi, schedule))
    expect give_role(admin(), "ravi", "newcomer").status() == 200
    expect ravi.get(path).status() == 403
    expect claim_in(admin(), schedule).status() == 201
  })
}

test "a solver has at most 50 open claims" {
  with_server(() => {
    schedule = uploaded_path(admin(), hub(102))
    ravi = appoint("ravi", "solver")
    paths = List.filled_by(50, _ => path_of(claim_in(ravi, schedule, size: 2)))
    expect claim_in(ravi, schedule, size: 2).text_at("error") == "too_many_claims"
    expect ravi.delete(paths[0]).status() == 204
    expect claim_in(ravi, schedule, size: 2).status() == 201
  })
}

test "the 50 are counted over all schedules, and only once a group is found" {
  with_server(() => {
    (asha, ravi) = (admin(), appoint("ravi", "solver"))
    schedules = List.filled_by(51, _ => uploaded_path(asha, monday()))
    for schedule in schedules[..50] { expect claim_in(ravi, schedule).status() == 201 }

    taken = claim_in(ravi, schedules[0])
    expect taken.status() == 409 and taken.text_at("error") == "nothing_to_claim"
    too_many = claim_in(ravi, schedules[50])
    expect too_many.status() == 409
    expect too_many.body
      == `{"error":"too_many_claims","message":"You have 50 open claims. Release one first.","details":{}}`

    expect asha.delete(schedules[0]).status() == 204
    expect claim_in(ravi, schedules[50]).status() == 201
  })
}
