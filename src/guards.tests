// These break each rule on purpose. The routes never do, so nothing else would notice if one were
// weakened.
import server/saved_state
import ./fleet { AircraftType }
import ./merging { Merged }
import ./samples { a320, aircraft, flight, flying, march }
import ./state { Assignment, Change, Claimed, Portion }

fn full() -> Flight { flight("FULL", "DEL", "BOM", 600, 800, demand: 200) }
fn empty() -> Flight { flight("EMPTY", "DEL", "BOM", 600, 800) }
fn small(flights: [Flight]) -> Route { flying("VT-S", flights) }

fn large(flights: [Flight]) -> Route {
  flying("VT-L", flights, AircraftType { ..a320(), seats: 230 })
}

const today = Moment.epoch()

// Returns the first rule that this edit breaks.
fn broken_rule(
  make_edit: fn(edit State),
  before: State = improvable(),
  caller: Str = "ravi",
  role: Role = :solver,
) -> Text? {
  var after = copy before, tx = saved_state.fake_tx(caller, today, role.rank)
  make_edit(edit after)
  saved_state.run_rules(before, after, edit tx)
  tx.broken_rule.map(broken => "{broken.text()}")
}

// A store that has only schedule "s".
fn with_plan(routes: [Route], keep_ends: Bool = false) -> State {
  var state = State {}
  _ = state.add_schedule("s", "Test", march(1), routes, today, keep_ends)
  state
}

fn past_change() -> Change {
  Change { at: today, solver: "ravi", saving: 1, cost: 1, moves: [] }
}

// Its two aircraft have the wrong flights, and its history has one row.
fn improvable() -> State {
  var state = with_plan([small([full()]), large([empty()])])
  state.changes.insert(("s", 1), past_change())
  state
}

fn save(edit state: State, routes: [Route], saving: Int, version: Int = 1) {
  for route in routes {
    state.assignments.put(("s", route.aircraft.tail), Assignment { route, version })
  }

  _ = merging.record(edit state, "s", Merged { saving, moves: [] }, "ravi", today)
}

fn swapped() -> List<Route> { [small([empty()]), large([full()])] }

fn hold(edit state: State, id: Str, held_until: Moment) {
  aircraft: List<Claimed> = [Claimed { tail: "VT-S", version: 0 }]
  state.claims.insert(id, Portion { schedule: "s", solver: "uday", aircraft, held_until })
}

test "a real improvement passes" {
  expect broken_rule(state => save(edit state, swapped(), 100_000)) is none
}

test "only a planner removes a schedule" {
  expect broken_rule(state => state.remove_schedule("s", today), role: :planner) is none
  expect broken_rule(state => state.remove_schedule("s", today))
    == "only a planner adds or removes a schedule"
}

test "a schedule stays as it was uploaded" {
  expect broken_rule(state => {
    _ = state.schedules.update("s", schedule => match each(0..4) {
      0 => schedule.uploaded_cost += 1
      1 => schedule.period = march(2)
      2 => schedule.keep_ends = true
      else => schedule.name = "Another"
    })
  }) == "only a schedule's cost changes"
}

// Returns the first rule that's broken by adding schedule "new", and then spoiling it.
fn broken_by_upload(routes: [Route], spoil: fn(edit State)) -> Text? {
  broken_rule(state => {
    _ = state.add_schedule("new", "New", march(1), routes, today)
    spoil(edit state)
  }, role: :planner)
}

test "a new schedule has each flight once, though another may have it too" {
  expect broken_by_upload(swapped(), _ => {}) is none
  rule = "a new schedule has each flight once"
  expect broken_by_upload([small([full()]), large([full()])], _ => {}) == rule
  expect broken_by_upload([small([full(), flight("FULL", "BOM", "DEL", 900, 1100)])], _ => {})
    == rule
}

test "a new schedule's costs are its routes' price" {
  rule = "a new schedule costs what its routes do"
  expect broken_by_upload(swapped(), state => state.assignments.remove(("new", "VT-S"))) == rule
  (extra, extra_uploaded) = each((1, 0), (0, 1), (1, 1))
  expect broken_by_upload(swapped(), state => {
    _ = state.schedules.update("new", schedule => {
      schedule.cost += extra
      schedule.uploaded_cost += extra_uploaded
    })
  }) == rule
}

test "a new route isn't stored under another tail, for other days or without a schedule" {
  (id, tail, days) = each(("new", "VT-Y", 1), ("new", "VT-X", 2), ("unknown", "VT-X", 1))
  route = Route(aircraft("VT-X", "DEL"), [], march(days))
  expect broken_by_upload(swapped(), state => state.assignments.put((id, tail), Assignment {
    route,
  })) == "a new route is stored under its tail, in a schedule for its days"
}

test "the history has no gaps, and ends at the plan's cost" {
  (number, extra) = each((3, 0), (2, 1))
  expect broken_rule(state => {
    save(edit state, swapped(), 100_000)
    change = state.changes.get(("s", 2)) else panic("it was just recorded")
    state.changes.remove(("s", 2))
    state.changes.insert(("s", number), Change { ..change, cost: change.cost + extra })
  }) == "a change is recorded last, with the plan's new cost"
}

test "an aircraft isn't dropped, replaced or changed unnoticed" {
  rule = "an aircraft only gets new flights, and a new version with them"
  expect broken_rule(state => state.assignments.remove(("s", "VT-S"))) == rule
  expect broken_rule(state => save(edit state, [flying("VT-NEW", [full()])], 0)) == rule
  expect broken_rule(state => save(edit state, [flying("VT-L", [empty()])], 0)) == rule
  expect broken_rule(state => save(edit state, swapped(), 100_000, version: 0)) == rule
}

test "a flight isn't lost or altered" {
  rule = "every flight keeps exactly one aircraft"
  expect broken_rule(state => save(edit state, [small([empty()])], 100_000)) == rule
  expect broken_rule(state => save(edit state, [small([Flight { ..full(), fare: 0 }])], 100_000))
    == rule
}

test "a pinned flight isn't moved, even for a saving" {
  pinned = Flight { ..full(), pinned: true }
  before = with_plan([small([pinned]), large([empty()])])
  expect broken_rule(
    state => save(edit state, [small([empty()]), large([pinned])], 100_000),
    before,
  ) == "a pinned flight keeps its aircraft"
}

test "two types trade places only without `keep_ends`" {
  (to_goa, keep_ends) = (Flight { ..empty(), to: "GOI" }, each(false, true))
  a321 = AircraftType { ..a320(), name: "A321", seats: 230 }
  before = with_plan([small([full()]), flying("VT-L", [to_goa], a321)], keep_ends)
  traded: List<Route> = [small([to_goa]), flying("VT-L", [full()], a321)]
  broken = broken_rule(state => save(edit state, traded, 100_000), before)
  if keep_ends {
    expect broken == "a schedule with keep_ends keeps its ends"
  } else {
    expect broken is none
  }
}

test "a change has a saving, which is recorded exactly and for good" {
  expect broken_rule(state => save(edit state, [small([full()])], 0))
    == "a plan changes only to get cheaper"
  rule = "the recorded savings are the real ones"
  expect broken_rule(state => save(edit state, swapped(), 100_001)) == rule
  expect broken_rule(state => {
    _ = state.schedules.update("s", schedule => { schedule.cost = 0 })
  }) == rule

  expect broken_rule(state => {
    save(edit state, swapped(), 100_000)
    state.changes.remove(("s", 2))
  }) == rule

  expect broken_rule(state => state.changes.remove(("s", 1)))
    == "an accepted change stays in the history"
}

test "a hold keeps others off until it lapses" {
  (held_until, is_held) = each((today + 1ms, true), (today, false))
  claimed_twice = broken_rule(state => {
    hold(edit state, "first", held_until)
    hold(edit state, "second", today + 1h)
  })

  changed = broken_rule(state => {
    hold(edit state, "first", held_until)
    save(edit state, swapped(), 100_000)
  })

  if is_held {
    expect claimed_twice == "no two claims hold one aircraft"
    expect changed == "an aircraft doesn't change while it's held"
  } else {
    expect claimed_twice is none and changed is none
  }
}

test "a long history isn't removed in one write" {
  count = each(max_changes_removed, max_changes_removed + 1)
  var before = State {}
  for number in 1..=count { before.changes.insert(("s", number), past_change()) }

  broken =
    broken_rule(state => { _ = state.changes.remove_range(:under("s")) }, before, "priya", :planner)
  if count == max_changes_removed {
    expect broken is none
  } else {
    expect broken == "one write removes only a few changes"
  }
}

test "one solver can't end another's claim" {
  (caller, role, is_allowed) =
    each(("uday", Role.solver, true), ("priya", Role.planner, true), ("ravi", Role.solver, false))
  var before = State {}
  hold(edit before, "first", today + 1h)
  broken = broken_rule(state => state.claims.remove("first"), before, caller, role)
  if is_allowed {
    expect broken is none
  } else {
    expect broken == "only its solver or a planner ends a claim"
  }
}

// Returns the first rule that's broken by editing Uday's lapsed claim. Another claim has held its
// aircraft since, and holds it until `taken_until`.
fn broken_by_editing_claim(caller: Str, taken_until: Moment, make_edit: fn(edit Portion)) -> Text? {
  var before = State {}
  hold(edit before, "first", today - 1h)
  hold(edit before, "second", taken_until)
  var portion = before.claims.get("first") else panic("it was just added")
  make_edit(edit portion)
  broken_rule(state => state.claims.put("first", portion), before, caller, :planner)
}

test "a planner can't renew another's claim, and its solver can't change more than its hold" {
  rule = "only its solver edits a claim, and only its hold"
  expect broken_by_editing_claim("uday", today, portion => portion.held_until = today + 1h) is none
  expect broken_by_editing_claim("priya", today, portion => portion.held_until = today + 1h) == rule
  expect broken_by_editing_claim("uday", today, portion => match each(0..3) {
    0 => portion.schedule = "another"
    1 => portion.solver = "ravi"
    else => portion.aircraft = [Claimed { tail: "VT-S", version: 1 }]
  }) == rule
}

test "a lapsed hold isn't renewed over another" {
  expect broken_by_editing_claim("uday", today + 1ms, portion => portion.held_until = today + 1h)
    == "no two claims hold one aircraft"
}
