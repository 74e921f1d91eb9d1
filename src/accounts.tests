import json
import random
import tasks
import server/scenarios { TestClient, anonymous, as_user, start, wait }
import ./scenes {
  admin, appoint, claim_in, give_role, monday, monday_cost, sign_up, tails_in, uploaded_path,
  with_server,
}

with scenarios

test "a planner admits solvers, and nobody promotes themselves" {
  with_server(() => {
    (priya, ravi) = (appoint("priya", "planner"), sign_up("ravi"))
    expect give_role(ravi, "ravi", "solver").status() == 403
    expect give_role(priya, "ravi", "solver").status() == 200
    expect give_role(ravi, "ravi", "planner").status() == 403
    expect give_role(priya, "ravi", "admin").status() == 403
    expect give_role(priya, "nobody", "solver").status() == 404
    expect give_role(priya, "ravi", "pilot").status() == 400

    expect ravi.get("/members").status() == 403
    expect priya.get("/members").json_at("members.2") == `{"name":"ravi","role":"solver"}`
  })
}

test "joining and logging in take a form, as well as JSON" {
  with_server(() => {
    for path in ["/join", "/login"] {
      reply = anonymous().post(path, "name=ravi&password=ravi+password", :form)
      expect as_user("ravi").with_login(reply).post("/logout", "").status() == 204
    }
  })
}

test "only an admin takes a planner's role away" {
  with_server(() => {
    (priya, uday) = (appoint("priya", "planner"), appoint("uday", "planner"))
    expect give_role(priya, "uday", "newcomer").status() == 403
    expect give_role(admin(), "uday", "newcomer").status() == 200
    expect uday.get("/members").status() == 403
  })
}

test "members are listed a page at a time" {
  with_server(() => {
    priya = appoint("priya", "planner")
    first = priya.get("/members?limit=1")
    expect first.int_at("members.size") == 1 and first.text_at("members.0.name") == "asha"
    expect priya.get("/members?from={first.text_at("next")}").text_at("members.0.name") == "priya"
  })
}

test "someone who joined under an email address can be admitted and dismissed" {
  with_server(() => {
    ravi = sign_up("ravi@example.com")
    expect give_role(admin(), "ravi@example.com", "solver").status() == 200
    expect ravi.get("/schedules").status() == 200
    expect give_role(admin(), "ravi@example.com", "newcomer").status() == 200
    expect ravi.get("/schedules").status() == 403
  })
}

test "a retry gets its first reply, though its solver has been promoted since" {
  with_server(() => {
    ravi = appoint("ravi", "solver").with_header("idempotency-key", "first claim")
    schedule = uploaded_path(admin(), monday())
    first = claim_in(ravi, schedule)
    expect give_role(admin(), "ravi", "planner").status() == 200
    retry = claim_in(ravi, schedule)
    expect retry.status() == 201 and retry.body == first.body
  })
}

test "only losing a role withholds earlier replies, even once it's given back" {
  (before, after) = (each(Role.solver, Role.planner), each(Role.all))
  with_server(() => {
    ravi = appoint("ravi", before.name).with_header("idempotency-key", "first claim")
    schedule = uploaded_path(admin(), monday())
    first = claim_in(ravi, schedule)
    expect give_role(admin(), "ravi", after.name).status() == 200
    if after.rank < before.rank {
      expect give_role(admin(), "ravi", before.name).status() == 200
      expect claim_in(ravi, schedule).text_at("error") == "already_done"
    } else {
      expect claim_in(ravi, schedule).body == first.body
    }
  })
}

test "an admin lowers another, who loses their claims and their access" {
  with_server(() => {
    (asha, dev) = (admin(), appoint("dev", "admin"))
    (priya, _) = (appoint("priya", "planner"), appoint("pia", "planner"))
    schedule = uploaded_path(asha, monday())
    expect tails_in(claim_in(dev, schedule, size: 2)) == ["VT-AAA", "VT-BBB"]
    for (giver, name) in [(priya, "dev"), (priya, "pia"), (dev, "dev")] {
      refusal = give_role(giver, name, "newcomer")
      expect refusal.status() == 403 and refusal.text_at("error") == "outranked"
    }

    expect give_role(asha, "dev", "newcomer").status() == 200
    expect dev.get(schedule).status() == 403 and dev.delete(schedule).status() == 403
    expect asha.get("{schedule}/claims").int_at("claims.size") == 0
    expect asha.get(schedule).int_at("cost") == monday_cost
  })
}

fn restart_with_admin(name: Str) {
  start(["ADMIN_NAME={name}", "ADMIN_PASSWORD={name} password"])
}

// Each member's role, by their name.
fn roles_shown_to(planner: TestClient) -> Map<Text, Role> {
  Map.of(
    json.decode<MemberPage>(planner.get("/members").body).members,
    member => (member.name, member.role),
  )
}

test "a new ADMIN_NAME takes back control, and no restart undoes that" {
  with_server(() => {
    restart_with_admin("tara")
    tara = scenes.log_in("tara")
    expect give_role(tara, "asha", "newcomer").status() == 200
    restart_with_admin("asha")
    expect roles_shown_to(tara) == Map.of_pairs([("asha", Role.newcomer), ("tara", Role.admin)])
    expect scenes.log_in("asha").get("/schedules").status() == 403
  })
}

test "if two admins lower each other at the same moment, just one succeeds, and stays an admin" {
  role = each(Role.newcomer, Role.solver, Role.planner)
  with_server(() => {
    restart_with_admin("tara")
    (tara, dev) = (scenes.log_in("tara"), appoint("dev", "admin"))
    expect give_role(tara, "asha", "newcomer").status() == 200
    (by_tara, by_dev) = simulate(
      only: [],
      () => tasks.all(
        () => give_role(tara, "dev", role.name),
        () => give_role(dev, "tara", role.name),
      ),
    )

    expect (by_tara.status(), by_dev.status()) is (200, 403) | (403, 200)
    (winner, loser) = if by_tara.status() == 200 { ("tara", "dev") } else { ("dev", "tara") }
    roles = roles_shown_to(scenes.log_in(winner))
    expect roles.get(winner) == :admin and roles.get(loser) == role
  })
}

type Person = asha | dev | pia | tara
type RoleStep = give(giver: Person, taker: Person, role: Role) | restart(admin: Person)

// Who may give which role to someone else, who now has the role `held`.
table may_give(giver: Role, held: Role, role: Role) -> Bool {
  :admin   | _                    | _      => true
  :planner | _                    | :admin => false
  :planner | :newcomer or :solver | _      => true
  _        | _                    | _      => false
}

// Takes the steps with Asha as the first admin, and Dev and Pia in these roles.
fn play_roles(dev: Role, pia: Role, steps: [RoleStep]) {
  with_server(() => {
    var roles = Map<Text, Role>(), clients = Map<Text, TestClient>()
    (roles["asha"], clients["asha"]) = (Role.admin, admin())
    for (name, role) in [("dev", dev), ("pia", pia)] {
      (roles[name], clients[name]) = (role, appoint(name, role.name))
    }

    for step in steps {
      match step {
        :give(giver, taker, role) => {
          own = roles.get(giver.name) else continue
          held = roles.get(taker.name) else continue
          is_allowed = giver != taker and may_give(own, held, role)
          client = clients.get(giver.name) else panic("each member has a client")
          expect give_role(client, taker.name, role.name).status()
            == if is_allowed { 200 } else { 403 }
          if is_allowed { roles[taker.name] = role }
        }
        :restart(named) => {
          restart_with_admin(named.name)
          if not roles.has(named.name) {
            (roles[named.name], clients[named.name]) = (Role.admin, scenes.log_in(named.name))
          }
        }
      }

      admins = roles.keys().filter(name => roles.get(name) == :admin)
      expect not admins.is_empty()
      expect roles_shown_to(clients.get(admins[0]) else panic("each member has a client")) == roles
    }
  })
}

test "each role may give just what it should, to each other role and to itself" {
  (giver, held, role) = (each(Role.all), each(Role.all), each(Role.all))
  play_roles(giver, held, [:give(:dev, :dev, role), :give(:dev, :pia, role)])
}

test "through random changes and restarts, roles follow the rule, and an admin remains" (
  seed: Int,
) {
  set_time_limit(5m)
  var rng = random.new(seed), steps = List<RoleStep>()
  for _ in 0..100 {
    (one, other) = (Person.all[rng.below(4)], Person.all[rng.below(4)])
    steps.push(
      if rng.chance(0.05) { :restart(one) } else { :give(one, other, Role.all[rng.below(4)]) }
    )
  }

  play_roles(:admin, :admin, steps)
}

test "a lowered admin's request does nothing, though it began before the lowering" {
  // If the body took long, the library asks for the request again, in place of refusing it.
  (sending, status) = each((2s, 403), (20s, 503))
  with_server(() => {
    (asha, dev) = (admin(), appoint("dev", "admin"))
    (late, lowered) = tasks.all(
      () => give_role(dev.with_slow_body(sending), "asha", "newcomer"),
      () => {
        wait(1s)
        give_role(asha, "dev", "planner")
      },
    )

    expect lowered.status() == 200 and late.status() == status
    expect roles_shown_to(asha) == Map.of_pairs([("asha", Role.admin), ("dev", Role.planner)])
  })
}
