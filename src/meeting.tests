import ./fleet { Aircraft, Flight }
import ./samples { aircraft, at, flight, flying, march }

// This one is at BOM from 08:00 to 09:00, and then goes to Goa for the night.
fn through_mumbai() -> Route {
  flying("VT-A", [flight("A1", "DEL", "BOM", 600, 800), flight("A2", "BOM", "GOI", 900, 1000)])
}

fn meets_it(flights: [Flight]) -> Bool {
  other = flying("VT-B", flights)
  expect meet(through_mumbai(), other) == meet(other, through_mumbai())
  meet(through_mumbai(), other)
}

test "routes meet if they're at one airport at one time" {
  expect meets_it([flight("B1", "BLR", "BOM", 700, 900)])
  expect not meets_it([flight("B1", "BLR", "BOM", 700, 901)])
  expect meets_it([flight("B1", "BOM", "BLR", 800, 1000)])
  expect not meets_it([flight("B1", "BOM", "BLR", 759, 1000)])
  expect not meets_it([flight("B1", "BLR", "MAA", 700, 830)])
}

test "routes that start together meet, and those that only end together don't" {
  expect meets_it([flight("B1", "DEL", "CCU", 1500, 1700)])
  expect not meets_it([flight("B1", "BLR", "GOI", 700, 800)])
}

test "a spare aircraft meets whatever departs from its airport" {
  expect meet(through_mumbai(), Route(aircraft("VT-B", "BOM"), [], march(1)))
}

test "an aircraft meets others up to the minute of its `ends_by`, and no later" {
  (ends_by, is_met) = each((700, false), (759, false), (800, true), (2300, true))
  flights: List<Flight> = if each(false, true) {
    [flight("B1", "BLR", "BOM", 500, 700)]
  } else {
    []
  }

  given = aircraft("VT-B", flights.first()?.from else "BOM")
  other = Route(Aircraft { ..given, ends_by: at(ends_by) }, flights, march(1))
  expect meet(through_mumbai(), other) == is_met and meet(other, through_mumbai()) == is_met
}
