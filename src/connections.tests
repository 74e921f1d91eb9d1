import ./samples { aircraft, at, flight }

fn miss(flights: [Flight]) -> Miss? { first_miss(aircraft("VT-A", "DEL"), flights) }
fn outbound() -> Flight { flight("F1", "DEL", "BOM", 600, 800) }

test "an aircraft may stay on the ground" { expect miss([]) is none }

test "an aircraft departs from where it is" {
  expect miss([flight("F1", "BOM", "DEL", 600, 800)]) == :wrong_airport("F1", "DEL")
  expect miss([outbound(), flight("F2", "DEL", "BLR", 900, 1100)]) == :wrong_airport("F2", "BOM")
}

test "the turnaround is enough to the minute" {
  expect miss([outbound(), flight("F2", "BOM", "DEL", 830, 1030)]) is none
  expect miss([outbound(), flight("F2", "BOM", "DEL", 829, 1030)]) == :too_soon("F2", 1)
}

test "the longer of the flight's and the aircraft's turnarounds counts" {
  back = flight("F2", "BOM", "DEL", 820, 1030)
  expect miss([Flight { ..outbound(), turnaround_minutes: 50 }, back]) == :too_soon("F2", 30)
  expect miss([Flight { ..outbound(), turnaround_minutes: 10 }, back]) == :too_soon("F2", 10)
}

test "flights that are out of order are missed" {
  expect miss([outbound(), flight("F0", "BOM", "DEL", 100, 300)]) == :too_soon("F0", 450)
}

test "the first flight waits until the aircraft is ready, and needs no turnaround" {
  delayed = Aircraft { ..aircraft("VT-A", "DEL"), ready: at(600) }
  expect first_miss(delayed, [outbound()]) is none
  expect first_miss(delayed, [flight("F1", "DEL", "BOM", 559, 800)]) == :too_soon("F1", 1)
}
