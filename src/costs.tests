import ./samples { aircraft, flight, march }

test "a flight costs its departure and its minutes" {
  cost = price(aircraft("VT-A", "BOM"), [flight("F1", "BOM", "DEL", 600, 810)], march(1))
  expect cost == Cost { flying: 50_000 + 130 * 3_000 }
}

test "each passenger who can't be seated costs a fare" {
  (demand, lost_fares) = each((179, 0), (180, 0), (181, 5_000), (200, 100_000))
  flights = [flight("F1", "BOM", "DEL", 600, 800, demand)]
  expect price(aircraft("VT-A", "BOM"), flights, march(1)).lost_fares == lost_fares
}

test "each night away from a base is paid for, even by an idle aircraft" {
  expect price(aircraft("VT-A", "DEL"), [], march(3)).total() == 0
  expect price(aircraft("VT-A", "BOM"), [], march(3)) == Cost { nights_away: 60_000 }
}
