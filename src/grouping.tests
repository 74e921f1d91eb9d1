import ./samples { flight, flying }

// Aircraft that start at the same airport meet.
fn starting_at(airports: [Str]) -> List<Candidate> {
  List.filled_by(airports.size, index => Candidate {
    route: flying("VT-{index}", [flight("F{index}", airports[index], "GOI", 600, 800)]),
    record: TrackRecord {},
  })
}

// How many of 1,000 pairs have all of these members.
fn times_chosen(candidates: [Candidate], members: [Int]) -> Int {
  var rng = random.new(1), times = 0
  for _ in 0..1_000 {
    group = choose(candidates, 2, edit rng) else panic("these aircraft meet")
    if members.all(member => group.has(member)) { times += 1 }
  }

  times
}

// Records ten groups of these two, which all won or all failed.
fn add_history(edit candidates: List<Candidate>, pair: [Int], has_won: Bool) {
  tails = pair.map(index => candidates[index].route.aircraft.tail)
  for _ in 0..10 {
    for index in pair {
      candidates[index].record.count(:tried, "VT-{index}", tails)
      if has_won { candidates[index].record.count(:won, "VT-{index}", tails) }
    }
  }
}

test "a group has as many as were asked for, if that many meet" (seed: Int) {
  var rng = random.new(seed)
  candidates = starting_at(["MAA", "DEL", "DEL", "BLR", "DEL"])
  expect choose(candidates, 2, edit rng)?.size == 2
  expect choose(candidates, 8, edit rng)?.sorted() == [1, 2, 4]
  expect choose(starting_at(["MAA", "DEL"]), 2, edit rng) is none
  expect choose([], 2, edit rng) is none
}

test "a group can be a chain whose ends don't meet" (seed: Int) {
  var rng = random.new(seed)
  candidates = [
    flying("VT-A", [flight("A1", "DEL", "GOI", 600, 800)]),
    flying("VT-B", [flight("B1", "DEL", "BOM", 600, 800)]),
    flying("VT-C", [flight("C1", "BOM", "BLR", 900, 1100)]),
  ].map(route => Candidate { route, record: TrackRecord {} })
  expect choose(candidates, 3, edit rng)?.size == 3
}

test "aircraft that have saved money are chosen more often, and the rest still get a turn" {
  var candidates = starting_at(["DEL", "DEL", "BOM", "BOM"])
  expect 450 <= times_chosen(candidates, [0]) <= 550

  // Their promises become 11/12 and 1/12.
  add_history(edit candidates, [0, 1], has_won: true)
  add_history(edit candidates, [2, 3], has_won: false)
  expect 880 <= times_chosen(candidates, [0]) <= 950
}

test "of aircraft with equal records, those that won together are put together" {
  var candidates = starting_at(["DEL", "DEL", "DEL", "DEL"])
  for pair in [[0, 1], [2, 3]] { add_history(edit candidates, pair, has_won: true) }
  for pair in [[0, 2], [1, 3]] { add_history(edit candidates, pair, has_won: false) }

  // The expected shares are 11/36, 6/36 and 1/36.
  expect 260 <= times_chosen(candidates, [0, 1]) <= 350
  expect 130 <= times_chosen(candidates, [0, 3]) <= 205
  expect 10 <= times_chosen(candidates, [0, 2]) <= 50
}
