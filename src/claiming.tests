// That what happens to claims really steers the next ones.
import ./merging { Merged }
import ./samples { march, routes_from }
import ./state { Move }
import ./track_record { Tally }

const today = Moment.epoch()

fn schedule_with(airports: [Str]) -> State {
  var state = State {}
  _ = state.add_schedule("s", "Test", march(1), routes_from(airports), today)
  state
}

// Hands out a group and releases it. If it has VT-0 and VT-1, they first trade a flight.
fn play_round(edit state: State, edit rng: Rng) -> Bool {
  aircraft = choose_free(state, "s", 8, today, edit rng)
  portion = Portion { schedule: "s", solver: "ravi", aircraft, held_until: today + 1h }
  open(edit state, "claim", portion)
  has_won = portion.tails().has("VT-0") and portion.tails().has("VT-1")
  if has_won {
    merged = Merged { saving: 1, moves: [Move { flight: "F0", from: "VT-0", to: "VT-1" }] }
    _ = merging.record(edit state, "s", merged, "ravi", today)
  }

  release_all(edit state, "ravi")
  has_won
}

test "every member of a group has a try, and only those that changed have a win" {
  var state = schedule_with(["DEL", "DEL", "DEL"]), rng = random.new(1)
  expect play_round(edit state, edit rng)
  expect state.record_of("s", "VT-0").overall == Tally { tries: 1, wins: 1 }
  expect state.record_of("s", "VT-0").beside("VT-1") == Tally { tries: 1, wins: 1 }
  expect state.record_of("s", "VT-0").beside("VT-2") == Tally { tries: 1, wins: 0 }
  expect state.record_of("s", "VT-2").overall == Tally { tries: 1, wins: 0 }
}

test "the service learns which of four pairs pays" {
  var state = schedule_with(["DEL", "DEL", "BOM", "BOM", "BLR", "BLR", "MAA", "MAA"])
  var rng = random.new(1), wins = 0
  for _ in 0..400 {
    if play_round(edit state, edit rng) { wins += 1 }
  }

  // Choosing blindly would win 100 times.
  expect 320 <= wins < 400
}

test "a claim is holding until `held_until`, and not at that moment" {
  portion = Portion { schedule: "s", solver: "ravi", aircraft: [], held_until: today + 1h }
  expect portion.is_holding(today + 1h - 1ms) and not portion.is_holding(today + 1h)
}
