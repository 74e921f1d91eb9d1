import tasks
import ./calendar { Time }
import ./fleet { Aircraft, AircraftType, Flight }
import ./samples { a320, aircraft, at, flight, flying, march, routes_from }

fn untried(routes: [Route]) -> List<Candidate> {
  routes.map(route => Candidate { route, record: TrackRecord {} })
}

// How many of 1,000 pairs have all of these members.
fn times_chosen(candidates: [Candidate], members: [Int]) -> Int {
  var rng = random.new(1), times = 0
  for _ in 0..1_000 {
    group = choose(candidates, 2, edit rng) else panic("these aircraft meet")
    if members.all(member => group.has(member)) { times += 1 }
  }

  times
}

// Records ten groups of these two, which all won or all failed.
fn add_history(edit candidates: List<Candidate>, pair: [Int], has_won: Bool) {
  tails = pair.map(index => candidates[index].route.aircraft.tail)
  for _ in 0..10 {
    for index in pair {
      candidates[index].record.count(:tried, "VT-{index}", tails)
      if has_won { candidates[index].record.count(:won, "VT-{index}", tails) }
    }
  }
}

test "a group has as many as were asked for, if that many meet" (seed: Int) {
  var rng = random.new(seed)
  candidates = untried(routes_from(["MAA", "DEL", "DEL", "BLR", "DEL"]))
  expect choose(candidates, 2, edit rng)?.size == 2
  expect choose(candidates, 8, edit rng)?.sorted() == [1, 2, 4]
  expect choose(untried(routes_from(["MAA", "DEL"])), 2, edit rng) is none
  expect choose([], 2, edit rng) is none
}

test "a group can be a chain whose ends don't meet" (seed: Int) {
  var rng = random.new(seed)
  candidates = untried([
    flying("VT-A", [flight("A1", "DEL", "GOI", 600, 800)]),
    flying("VT-B", [flight("B1", "DEL", "BOM", 600, 800)]),
    flying("VT-C", [flight("C1", "BOM", "BLR", 900, 1100)]),
  ])
  expect choose(candidates, 3, edit rng)?.size == 3
}

test "aircraft that have saved money are chosen more often, and the rest still get a turn" {
  var candidates = untried(routes_from(["DEL", "DEL", "BOM", "BOM"]))
  expect 450 <= times_chosen(candidates, [0]) <= 550

  // Their promises become 11/12 and 1/12.
  add_history(edit candidates, [0, 1], has_won: true)
  add_history(edit candidates, [2, 3], has_won: false)
  expect 880 <= times_chosen(candidates, [0]) <= 950
}

test "of aircraft with equal records, those that won together are put together" {
  var candidates = untried(routes_from(["DEL", "DEL", "DEL", "DEL"]))
  for pair in [[0, 1], [2, 3]] { add_history(edit candidates, pair, has_won: true) }
  for pair in [[0, 2], [1, 3]] { add_history(edit candidates, pair, has_won: false) }

  // The expected shares are 11/36, 6/36 and 1/36.
  expect 260 <= times_chosen(candidates, [0, 1]) <= 350
  expect 130 <= times_chosen(candidates, [0, 3]) <= 205
  expect 10 <= times_chosen(candidates, [0, 2]) <= 50
}

test "aircraft that meet nobody don't change the others' chances, however promising they are" {
  var candidates = untried(routes_from(["DEL", "DEL", "BOM", "BOM", "BLR", "MAA", "CCU", "PAT"]))
  expect 450 <= times_chosen(candidates, [0]) <= 550

  for pair in [[0, 1], [4, 5], [6, 7]] { add_history(edit candidates, pair, has_won: true) }
  add_history(edit candidates, [2, 3], has_won: false)
  expect 880 <= times_chosen(candidates, [0]) <= 950
}

// The ways in which an aircraft can come close to meeting others, and not do so.
type Loner = own_airports | calls_in_turn | ends_with_others | spare | past_its_end

// Each aircraft has 80 minutes to itself, in which it may be at DEL.
fn loner(number: Int, kind: Loner) -> Route {
  clock = Time { minute: at(0).minute + 80 * number }
  var given = aircraft("VT-{number}", "A{number}", AircraftType {
    ..a320(),
    turnaround_minutes: 0,
    max_nights_away: 62,
  })

  var stops = List.filled_by(9, leg => if leg % 2 == 0 { "A{number}" } else { "B{number}" })
  match kind {
    :own_airports => {}
    :calls_in_turn => stops[3] = "DEL"
    :ends_with_others => stops[8] = "BOM"
    :spare => (given.starts_at, stops) = ("BOM", ["BOM"])
    :past_its_end => (stops[8], given.ends_by) = ("DEL", Time { minute: clock.minute + 79 })
  }

  flights = List.filled_by(stops.size - 1, leg => Flight {
    ..flight("F{number}-{leg}", stops[leg], stops[leg + 1], 0, 1),
    departs: Time { minute: clock.minute + 10 * leg },
    arrives: Time { minute: clock.minute + 10 * leg + 5 },
  })

  Route(given, flights, march(62))
}

// In a test, CPU time is counted in calls and loop passes, so it doesn't depend on the machine.
test "the work of choosing goes by the number of flights, and not the pairs of aircraft" (
  seed: Int,
) {
  set_time_limit(5m)
  var rng = random.new(seed)
  kinds = [Loner.all[rng.below(5)], Loner.all[rng.below(5)]]
  var candidates = untried(List.filled_by(998, number => loner(number + 2, kinds[rng.below(2)])))
  has_pair = rng.chance(0.5)
  if has_pair { candidates.append(untried(routes_from(["MAA", "MAA"]))) }

  group = tasks.isolated(limits: tasks.Limits { cpu: :total(30ms) }, () => {
    var own_rng = random.new(seed)
    choose(candidates, 8, edit own_rng)
  })

  if has_pair { expect group?.sorted() == [998, 999] } else { expect group is none }
}
