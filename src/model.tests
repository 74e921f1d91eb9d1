// A slow, plain version of the rules, for main.tests. It follows each aircraft a minute at a time,
// and shares only the upload's types with the service.
import random { Rng }
import ./calendar { Time }
import ./fleet { AircraftType, Flight }
import ./samples { a320, at, march }
import ./upload_body { Upload, UploadedAircraft }

const days = 3

fn types() -> List<AircraftType> {
  [
    a320(),
    AircraftType {
      name: "A321",
      seats: 230,
      cost_per_departure: 60_000,
      cost_per_minute: 3_500,
      cost_per_night_away: 25_000,
      turnaround_minutes: 60,
      maintenance_bases: ["BOM", "BLR"],
      maintenance_minutes: 420,
      max_nights_away: 1,
    },
  ]
}

fn clock(time: Time) -> Int { time.minute - at(0).minute }

fn ready_at(aircraft: UploadedAircraft) -> Int { clock(aircraft.ready else at(0)) }

// Returns none if the aircraft can't fly its flights.
pub fn model_cost(aircraft: UploadedAircraft) -> Int? {
  model = types().first_where(each => each.name == aircraft.type_name) else panic("a known type")
  var cost = 0, airport = copy aircraft.starts_at, free_at = ready_at(aircraft)
  var is_at_base = List.filled((days + 2) * 1440, model.maintenance_bases.has(airport))
  for flight in aircraft.flights {
    if flight.from != airport or clock(flight.departs) < free_at { return none }
    airport = flight.to
    free_at = clock(flight.arrives) + max(model.turnaround_minutes, flight.turnaround_minutes)
    lands_at_base = model.maintenance_bases.has(airport)
    for minute in clock(flight.departs)..is_at_base.size {
      is_at_base[minute] = lands_at_base and minute >= clock(flight.arrives)
    }

    cost += model.cost_per_departure
    cost += model.cost_per_minute * (clock(flight.arrives) - clock(flight.departs))
    cost += flight.fare * max(flight.demand - model.seats, 0)
  }

  var nights_away: Int = aircraft.nights_away
  for day in 0..days {
    var unbroken = 0, longest = 0
    for minute in (day * 1440 + 22 * 60)..(day * 1440 + 30 * 60) {
      unbroken = if is_at_base[minute] { unbroken + 1 } else { 0 }
      longest = max(longest, unbroken)
    }

    nights_away = if longest >= model.maintenance_minutes { 0 } else { nights_away + 1 }
    if nights_away > model.max_nights_away { return none }
    if nights_away > 0 { cost += model.cost_per_night_away }
  }

  cost
}

pub fn model_total(fleet: [UploadedAircraft]) -> Int? {
  var total = 0
  for aircraft in fleet { total += try model_cost(aircraft) }

  total
}

// Where and when the aircraft ends.
fn ending(aircraft: UploadedAircraft) -> (Text, Int) {
  var place = "{aircraft.starts_at}", minute = ready_at(aircraft)
  for flight in aircraft.flights {
    place = "{flight.to}"
    minute = clock(flight.arrives)
  }

  (place, minute)
}

fn endings(fleet: [UploadedAircraft]) -> List<Text> {
  fleet.map(aircraft => "{aircraft.type_name} {ending(aircraft).0}").sorted()
}

// The code of each limit that the plan breaks. The service only looks at a claim's aircraft as they
// are now, but this compares the whole plan with the upload.
pub fn model_breaches(uploaded: Upload, plan: [UploadedAircraft]) -> List<Text> {
  var codes = List<Text>()
  for index, aircraft in plan {
    model =
      uploaded.types.first_where(each => each.name == aircraft.type_name) else panic("a known type")
    for flight in aircraft.flights {
      if model.barred_airports is some(barred)
          and (barred.has(flight.from) or barred.has(flight.to)) {
        codes.push("airport_barred")
      }

      if clock(flight.arrives) - clock(flight.departs) > (model.max_flight_minutes else 1440) {
        codes.push("out_of_range")
      }

      if flight.allowed_types is some(allowed) and not allowed.has(aircraft.type_name) {
        codes.push("type_not_allowed")
      }

      if flight.pinned and not uploaded.aircraft[index].flights.has(flight) {
        codes.push("flight_pinned")
      }
    }

    (place, minute) = ending(aircraft)
    if aircraft.ends_at is some(wanted) and place != wanted { codes.push("wrong_end") }
    if aircraft.ends_by is some(latest) and minute > clock(latest) { codes.push("ends_late") }
  }

  if uploaded.keep_ends and endings(plan) != endings(uploaded.aircraft) {
    codes.push("ends_unbalanced")
  }

  codes
}

// Where the aircraft stands, or none if it's in the air, isn't ready yet or is past its `ends_by`.
fn airport_at(aircraft: UploadedAircraft, minute: Int) -> Str? {
  if minute < ready_at(aircraft) { return none }
  if aircraft.ends_by is some(deadline) and minute > clock(deadline) { return none }
  latest = aircraft.flights.last_where(flight => clock(flight.departs) < minute)
    else return aircraft.starts_at
  if minute < clock(latest.arrives) { none } else { latest.to }
}

// Every time in a random schedule is on the half hour, so no other minutes need looking at.
pub fn model_meet(a: UploadedAircraft, b: UploadedAircraft) -> Bool {
  if a.tail == b.tail { return false }
  last_departure =
    (a.flights + b.flights).map(flight => clock(flight.departs)).max() else return false
  for minute in 0..=last_departure by 30 {
    if airport_at(a, minute) is some(airport) and airport_at(b, minute) == airport { return true }
  }

  false
}

// Whether meetings lead from the first of these aircraft to all the others.
pub fn model_is_linked(group: [UploadedAircraft]) -> Bool {
  var reached: List<UploadedAircraft> = [group[0]]
  for _ in group {
    for other in group {
      if reached.any(member => model_meet(member, other)) { reached.push_unique(other) }
    }
  }

  reached.size == group.size
}

// Few airports and times on the half hour make meetings and exact ties common.
fn random_aircraft(number: Int, edit rng: Rng) -> UploadedAircraft {
  airports = ["DEL", "BOM", "BLR"]
  var place = rng.below(3), minute = 30 * rng.below(16), flights = List<Flight>()
  starts_at = airports[place]
  while minute < days * 1440 {
    next = (place + 1 + rng.below(2)) % 3
    lands = minute + 60 + 30 * rng.below(4)
    flights.push(Flight {
      id: "F{number}-{flights.size}",
      from: airports[place],
      to: airports[next],
      departs: Time { minute: at(0).minute + minute },
      arrives: Time { minute: at(0).minute + lands },
      demand: 150 + 20 * rng.below(6),
      fare: 5_000,
      turnaround_minutes: if rng.chance(0.2) { 90 } else { 0 },
    })

    place = next
    minute = lands + 30 * (2 + rng.below(30))
  }

  type_name = types()[number % 2].name
  ready: Time? = if rng.chance(0.5) { at(100 * rng.below(8)) } else { none }
  UploadedAircraft {
    tail: "VT-{number}",
    type_name,
    starts_at,
    ready,
    nights_away: rng.below(2),
    flights,
  }
}

// Six aircraft, each with a workable route.
pub fn random_schedule(edit rng: Rng) -> Upload {
  var aircraft = List<UploadedAircraft>()
  while aircraft.size < 6 {
    drawn = random_aircraft(aircraft.size, edit rng)
    if model_cost(drawn) is not none { aircraft.push(drawn) }
  }

  Upload { name: "Random", first_day: march(days).first_day, days, types: types(), aircraft }
}

// Adds limits that the schedule keeps, often only just.
pub fn add_limits(edit given: Upload, edit rng: Rng) {
  given.keep_ends = rng.chance(0.5)
  for edit aircraft in given.aircraft {
    for index in 0..aircraft.flights.size {
      edit flight = aircraft.flights[index]
      flight.pinned = rng.chance(0.04)
      if rng.chance(0.1) {
        flight.allowed_types = Frozen.of([aircraft.type_name, types()[rng.below(2)].name])
      }

      // An A320's flights are made short, and an A321 makes a few stops where A320s never go.
      if aircraft.type_name == "A320" {
        flight.arrives = Time { minute: min(flight.arrives.minute, flight.departs.minute + 120) }
      } else if index > 0 and flight.from == "DEL" and rng.chance(0.2) {
        flight.from = "GOI"
        aircraft.flights[index - 1].to = "GOI"
      }
    }

    (place, minute) = ending(aircraft)
    if rng.chance(0.2) { aircraft.ends_at = place }
    if rng.chance(0.3) {
      aircraft.ends_by = Time { minute: at(0).minute + minute + 30 * rng.below(3) }
    }
  }

  if rng.chance(0.5) { given.types[0].barred_airports = ["GOI"] }
  if rng.chance(0.5) { given.types[0].max_flight_minutes = 120 }
}

// Has two of the aircraft trade the rest of their routes, usually from the same airport. Now and
// then it drops or repeats a flight too.
pub fn rearrange(edit group: List<UploadedAircraft>, edit rng: Rng) {
  rng.shuffle(edit group)
  i = rng.below(group[0].flights.size + 1)
  var given = group[0].flights.split_off(i)
  fits = group[1].flights.find_where(flight => {
    given.first() is some(next)
      and flight.from == next.from
      and flight.departs.minute > next.departs.minute - 400
  })

  j = fits else rng.below(group[1].flights.size + 1)
  var taken = group[1].flights.split_off(j)
  match rng.below(20) {
    0 => _ = given.pop()
    1 => if given.last() is some(last) { taken.push(last) }
    else => {}
  }

  group[0].flights.append(taken)
  group[1].flights.append(given)
}
