// The sample aircraft needs five hours at DEL, at least every other night.
import ./samples { a320, aircraft, at, flight, march }

// Whether the first night is away, for an aircraft that's at DEL between these two times.
fn is_away_with_stay(lands: Int, leaves: Int) -> Bool {
  flights = [
    flight("F1", "BOM", "DEL", lands - 200, lands),
    flight("F2", "DEL", "BOM", leaves, leaves + 200),
  ]

  is_away(aircraft("VT-A", "BOM"), flights, march(2), 0)
}

test "only the part of a stay that's in the night counts" {
  expect not is_away_with_stay(1200, 2400 + 300)
  expect is_away_with_stay(1200, 2400 + 259)
  expect not is_away_with_stay(2400 + 100, 2400 + 1200)
  expect is_away_with_stay(2400 + 101, 2400 + 1200)
  expect is_away_with_stay(800, 2000)
}

test "two short stays don't add up to one" {
  hop = flight("F1", "DEL", "DEL", 2400 + 130, 2400 + 200)
  expect is_away(aircraft("VT-A", "DEL"), [hop], march(2), 0)
}

test "an idle aircraft is maintained only if it's parked at a base" {
  expect first_overdue_night(aircraft("VT-A", "DEL"), [], march(7)) is none
  expect first_overdue_night(aircraft("VT-A", "BOM"), [], march(1)) is none
  expect first_overdue_night(aircraft("VT-A", "BOM"), [], march(7)) == 1
}

test "nights away before the schedule count" {
  due = Aircraft { ..aircraft("VT-A", "BOM"), nights_away: 1 }
  expect first_overdue_night(due, [], march(1)) == 0
  expect first_overdue_night(due, [flight("F1", "BOM", "DEL", 600, 800)], march(1)) is none
}

test "a night at a base starts the count again" {
  flights = [
    flight("F1", "BOM", "DEL", 2400 + 600, 2400 + 800),
    flight("F2", "DEL", "BOM", 4800 + 700, 4800 + 900),
  ]
  expect first_overdue_night(aircraft("VT-A", "BOM"), flights, march(3)) is none
  expect first_overdue_night(aircraft("VT-A", "BOM"), flights, march(4)) == 3
}

test "an aircraft that's in the hangar for the first days isn't overdue" {
  in_hangar = Aircraft { ..aircraft("VT-A", "DEL"), ready: at(3 * 2400 + 600) }
  expect first_overdue_night(in_hangar, [], march(7)) is none
  expect first_overdue_night(Aircraft { ..in_hangar, starts_at: "BOM" }, [], march(7)) == 1
}
