import error
import ./fleet { AircraftType }
import ./samples { a320, flight, flying }

// The larger aircraft has the emptier flights, so swapping them seats 40 more people.
fn current() -> List<Route> {
  [
    flying("VT-A", [
      flight("A1", "DEL", "BOM", 600, 800, 220),
      flight("A2", "BOM", "DEL", 900, 1100),
    ]),
    flying(
      "VT-B",
      [flight("B1", "DEL", "BOM", 600, 800), flight("B2", "BOM", "DEL", 930, 1130)],
      AircraftType { ..a320(), seats: 230, turnaround_minutes: 60 },
    ),
  ]
}

fn outcome(routes: Str) -> Text {
  proposal = json.decode<Proposal>("\{\"routes\":{routes}}")
  improvement = judge(
    current(),
    proposal.flights_for(current()),
    keep_ends: false,
  ) catch error.Error(e) {
    return e.client_code()
  }

  "saves {improvement.saving}"
}

test "an improvement is priced" {
  expect outcome(`{"VT-A":["B1","B2"],"VT-B":["A1","A2"]}`) == "saves 200000"
  expect outcome(`{"VT-B":["A1","B2"],"VT-A":["B1","A2"]}`) == "saves 200000"
}

test "a proposal that costs the same is refused" {
  expect outcome(`{}`) == "no_saving"
  expect outcome(`{"VT-A":["A1","B2"],"VT-B":["B1","A2"]}`) == "no_saving"
}

test "a proposal has exactly the claim's flights, on the claim's aircraft" {
  expect outcome(`{"VT-A":["A1"]}`) == "flight_dropped"
  expect outcome(`{"VT-A":[],"VT-B":[]}`) == "flight_dropped"
  expect outcome(`{"VT-B":["B1","A2"]}`) == "flight_repeated"
  expect outcome(`{"VT-A":["A1","A1"]}`) == "flight_repeated"
  expect outcome(`{"VT-A":["A1","A2","C1"]}`) == "unclaimed_flight"
  expect outcome(`{"VT-A":[],"VT-C":["A1","A2"]}`) == "unclaimed_aircraft"
}

test "a proposal has to be flyable" {
  expect outcome(`{"VT-A":["A2","A1"]}`) == "wrong_airport"
  expect outcome(`{"VT-A":[],"VT-B":["A1","A2","B1","B2"]}`) == "too_soon"
}

test "an aircraft can't be listed twice" {
  expect json.try_decode<Proposal>(`{"routes":{"VT-A":[],"VT-A":["A1"]}}`) is none
}
