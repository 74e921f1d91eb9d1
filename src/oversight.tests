// How planners see who holds aircraft, and free them.
import json
import server/scenarios { Reply, TestClient, anonymous, kill, start, wait }
import ./scenes {
  admin, appoint, claim_in, give_role, holders_in, hub, monday, monday_cost, path_of, paths_in,
  sign_up, swap, tails_in, uploaded_path, with_server,
}

with scenarios

// Priya is a planner, and Ravi and Meera are solvers.
fn appoint_team() -> (TestClient, TestClient, TestClient) {
  (appoint("priya", "planner"), appoint("ravi", "solver"), appoint("meera", "solver"))
}

const no_claims = `{"claims":[]}`

test "a planner or an admin sees who holds which aircraft" {
  with_server(() => {
    (priya, ravi, meera) = appoint_team()
    schedule = uploaded_path(priya, monday())
    expect priya.get("{schedule}/claims").body == no_claims

    given = claim_in(ravi, schedule, size: 2, minutes: 480)
    tails = json.decode<List<Text>>(ravi.get("/claims").json_at("claims.0.aircraft"))
    expect tails.sorted() == ["VT-AAA", "VT-BBB"]
    entry = json.object()
      .put("id", given.text_at("id"))
      .put("solver", "ravi")
      .put("held_until", given.text_at("held_until"))
      .put("holding", true)
      .put("aircraft", tails)
      .finish()
    for viewer in [priya, admin()] {
      expect viewer.get("{schedule}/claims").body == "\{\"claims\":[{entry}]}"
    }

    expect claim_in(meera, schedule, size: 2).text_at("error") == "nothing_to_claim"
  })
}

// The names of the fields in each entry of a list of claims.
fn fields_in(page: Reply) -> List<Text> {
  entries = json.decode<List<Map<Text, json.RawJson>>>(page.json_at("claims"))
  entries.map(entry => entry.keys().join(" "))
}

test "a planner who becomes a solver keeps their claim, and each list has its own fields" {
  with_server(() => {
    (asha, priya, ravi) = (admin(), appoint("priya", "planner"), appoint("ravi", "solver"))
    schedule = uploaded_path(asha, hub(6))
    four = claim_in(priya, schedule)
    expect tails_in(four).size == 4
    expect give_role(asha, "priya", "solver").status() == 200
    expect priya.get(path_of(four)).body == four.body
    expect (tails_in(four) + tails_in(claim_in(ravi, schedule))).sorted()
      == tails_in(asha.get(schedule))

    expect fields_in(priya.get("/claims")) == ["id schedule held_until aircraft"]
    entry = "id solver held_until holding aircraft"
    expect fields_in(asha.get("{schedule}/claims")) == [entry, entry]
  })
}

test "others are refused the list, whether or not the schedule exists" {
  with_server(() => {
    (priya, ravi, meera) = appoint_team()
    schedule = uploaded_path(priya, monday())
    _ = path_of(claim_in(ravi, schedule))
    for (outsider, status) in [
      (ravi, 403),
      (meera, 403),
      (sign_up("nita"), 403),
      (anonymous(), 401),
    ] {
      usual = outsider.get("{schedule}/changes")
      for refusal in [
        outsider.get("{schedule}/claims"),
        outsider.get("/schedules/unknown/claims"),
      ] {
        expect refusal.status() == status and refusal.body == usual.body
      }
    }

    expect priya.get("/schedules/unknown/claims").status() == 404
    expect priya.delete(schedule).status() == 204
    expect priya.get("{schedule}/claims").status() == 404
  })
}

test "a lapsed claim is listed as not holding, even after a restart" {
  with_server(() => {
    (priya, ravi, meera) = appoint_team()
    schedule = uploaded_path(priya, monday())
    lapsing = claim_in(meera, schedule, size: 2, minutes: 1)
    wait(59s)
    expect holders_in(priya.get("{schedule}/claims")) == [("meera", true)]
    wait(1s)
    expect holders_in(priya.get("{schedule}/claims")) == [("meera", false)]

    expect tails_in(claim_in(ravi, schedule, size: 2)) == tails_in(lapsing)
    listed = priya.get("{schedule}/claims")
    expect holders_in(listed) == [("meera", false), ("ravi", true)]
    kill()
    start([])
    expect priya.get("{schedule}/claims").body == listed.body
  })
}

test "a claim is listed until it's used or released, or its solver is dismissed" {
  with_server(() => {
    (priya, ravi, meera) = appoint_team()
    schedule = uploaded_path(priya, monday())
    overtaken = path_of(claim_in(meera, schedule, size: 2, minutes: 1))
    wait(1m)
    expect ravi.post("{path_of(claim_in(ravi, schedule))}/proposal", swap).status() == 201
    expect ravi.delete(path_of(claim_in(ravi, schedule))).status() == 204
    expect paths_in(priya.get("{schedule}/claims")) == [overtaken]

    expect give_role(priya, "meera", "newcomer").status() == 200
    expect priya.get("{schedule}/claims").body == no_claims
  })
}

test "a schedule's claims come in pages, oldest first, without another schedule's" {
  with_server(() => {
    (priya, ravi, meera) = appoint_team()
    (schedule, other) = (uploaded_path(priya, hub(6)), uploaded_path(priya, hub(6)))
    paths = [ravi, priya, meera].map(solver => {
      expect claim_in(solver, other, size: 2).status() == 201
      path_of(claim_in(solver, schedule, size: 2))
    })

    first = priya.get("{schedule}/claims?limit=2")
    expect paths_in(first) == paths[..2] and holders_in(first) == [("ravi", true), ("priya", true)]
    second = priya.get("{schedule}/claims?from={first.text_at("next")}")
    expect paths_in(second) == paths[2..] and not second.body.contains("next")

    // A cursor that isn't this list's hides nothing.
    for cursor in ["nonsense", priya.get("{other}/claims?limit=2").text_at("next")] {
      expect paths_in(priya.get("{schedule}/claims?from={cursor}")) == paths
    }
  })
}

test "a solver can't end another's claim, and a planner can't read or use it" {
  with_server(() => {
    (priya, ravi, meera) = appoint_team()
    schedule = uploaded_path(priya, monday())
    path = path_of(claim_in(ravi, schedule, size: 2, minutes: 480))
    refusal = meera.delete(path)
    expect refusal.status() == 404 and refusal.body == meera.delete("/claims/unknown").body

    expect priya.get(path).status() == 404
    expect priya.post("{path}/proposal", swap).status() == 404
    expect priya.get("/claims").body == no_claims
    expect paths_in(priya.get("{schedule}/claims")) == [path]
  })
}

test "once a planner or an admin ends a claim, it can't be used, and its aircraft are free" {
  role = each("planner", "admin")
  with_server(() => {
    (priya, ravi) = (appoint("priya", role), appoint("ravi", "solver"))
    schedule = uploaded_path(priya, monday())
    plan = priya.get(schedule)
    path = path_of(claim_in(ravi, schedule, size: 2, minutes: 480))
    expect priya.delete(path).status() == 204
    expect priya.delete(path).status() == 404

    expect ravi.post("{path}/proposal", swap).status() == 404
    expect ravi.get(path).status() == 404 and ravi.delete(path).status() == 404
    expect ravi.get("/claims").body == no_claims
    expect priya.get("{schedule}/claims").body == no_claims
    expect priya.get("{schedule}/changes").int_at("changes.size") == 0
    expect priya.get(schedule).body == plan.body and plan.int_at("cost") == monday_cost
    expect tails_in(claim_in(appoint("meera", "solver"), schedule, size: 2)) == ["VT-AAA", "VT-BBB"]
  })
}

test "a planner may end an admin's claim, but not once they're only a solver" {
  with_server(() => {
    (asha, priya) = (admin(), appoint("priya", "planner"))
    schedule = uploaded_path(priya, monday())
    expect priya.delete(path_of(claim_in(asha, schedule))).status() == 204
    expect give_role(asha, "priya", "solver").status() == 200
    expect priya.delete(path_of(claim_in(asha, schedule))).status() == 404
  })
}

test "ending a lapsed claim leaves a later hold on the same aircraft" {
  with_server(() => {
    (priya, ravi, meera) = appoint_team()
    schedule = uploaded_path(priya, monday())
    lapsed = path_of(claim_in(meera, schedule, size: 2, minutes: 1))
    wait(1m)
    holding = path_of(claim_in(ravi, schedule, size: 2))
    kill()
    start([])

    expect priya.delete(lapsed).status() == 204
    refusal = claim_in(meera, schedule, size: 2)
    expect refusal.status() == 409 and refusal.text_at("error") == "nothing_to_claim"
    expect ravi.post("{holding}/proposal", swap).body == `{"change":1,"saving":390000}`
    expect priya.get("{schedule}/claims").body == no_claims
  })
}

test "ending a claim between pages skips no other" {
  ended = each(0, 1)
  with_server(() => {
    (priya, ravi, meera) = appoint_team()
    (other, schedule) = (uploaded_path(priya, monday()), uploaded_path(priya, hub(6)))
    paths = [ravi, meera, ravi].map(solver => path_of(claim_in(solver, schedule, size: 2)))
    first = priya.get("{schedule}/claims?limit=2")
    expect paths_in(first) == paths[..2]

    expect priya.delete(paths[ended]).status() == 204
    second = priya.get("{schedule}/claims?limit=2&from={first.text_at("next")}")
    expect paths_in(second) == paths[2..] and not second.body.contains("next")
    expect priya.get("{other}/claims").body == no_claims
  })
}

test "an ended claim doesn't count toward its solver's 50, and the others stay" {
  with_server(() => {
    (priya, ravi) = (appoint("priya", "planner"), appoint("ravi", "solver"))
    schedule = uploaded_path(priya, hub(102))
    paths = List.filled_by(50, _ => path_of(claim_in(ravi, schedule, size: 2)))
    expect priya.delete(paths[0]).status() == 204
    expect paths_in(ravi.get("/claims")) == paths[1..]
    expect claim_in(ravi, schedule, size: 2).status() == 201
    expect claim_in(ravi, schedule, size: 2).text_at("error") == "too_many_claims"
  })
}
