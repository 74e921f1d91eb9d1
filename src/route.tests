import ./samples { aircraft, flight, march }

test "a route knows its cost" {
  route = Route(aircraft("VT-A", "DEL"), [flight("F1", "DEL", "BOM", 600, 800)], march(1))
  expect route.cost() == Cost { flying: 410_000, nights_away: 20_000 }
}

test "a route that can't be flown says why" {
  flights: List<Flight> = [flight("F1", "DEL", "BOM", 600, 800)]
  expect Route(aircraft("VT-A", "BLR"), flights, march(1)) fails Unworkable {
    tail: "VT-A",
    fault: :misses(:wrong_airport("F1", "BLR")),
  }

  expect Route(aircraft("VT-A", "DEL"), flights, march(2)) fails Unworkable {
    tail: "VT-A",
    fault: :overdue(1),
  }
}
