# Aircraft schedules improved piecemeal

An HTTP service that hands separate portions of an airline's schedule to outside solvers, checks
their proposals, and merges the improvements into one valid plan.

A planner uploads a workable assignment of flights to aircraft. A solver, whether a person or a
program, claims a few aircraft whose routes meet, and sends back their flights rearranged. The
service prices the proposal itself, and merges it if it's valid and cheaper. Aircraft that have led
to savings, alone or together, are handed out more often.

## Running it

    stet build
    ADMIN_NAME=asha ADMIN_PASSWORD='a long password' tmp/main

It listens on 127.0.0.1:8080 (`HOST`, `PORT`) and keeps its data in data/ (`DATA`). In another
shell, with curl and jq:

```sh
api=127.0.0.1:8080
token() { curl -s $api/$1 --json "{\"name\": \"$2\", \"password\": \"a long password\"}" | jq -r .token; }
asha="Authorization: Bearer $(token login asha)"
ravi="Authorization: Bearer $(token join ravi)"

# Asha admits Ravi as a solver, and uploads a schedule.
curl -s -X PUT $api/members/ravi/role -H "$asha" --json '{"role": "solver"}'
schedule=$(curl -s $api/schedules -H "$asha" --json @examples/monday.json | jq -r .id)

# Ravi is given VT-AAA and VT-BBB, and moves the full Mumbai flights to the larger one.
claim=$(curl -s $api/schedules/$schedule/claims -H "$ravi" --json '{"size": 2}' | jq -r .id)
curl -s $api/claims/$claim/proposal -H "$ravi" --json '{"routes": {
  "VT-AAA": ["XY201", "XY202"], "VT-BBB": ["XY101", "XY102", "XY203"]}}'
# {"change":1,"saving":390000}

curl -s $api/schedules/$schedule/changes -H "$asha" | jq
```

## Routes
The roles are newcomer, solver, planner and admin, and each includes the ones before it.

| Route | Who | What it does |
|-|-|-|
| `POST /join`, `/login` | anyone | Take `name` and `password`, and return a `token`. `POST /logout` ends it |
| `GET /members` | planner | Lists the members and their roles |
| `PUT /members/:name/role` | planner | Gives a `role`, up to the caller's own, to someone below them |
| `POST /schedules` | planner | Uploads a schedule |
| `GET /schedules/:id` | planner | The current plan, with each aircraft's flights and costs |
| `GET /schedules/:id/changes` | planner | Every accepted change, oldest first: its solver, moves and saving |
| `DELETE /schedules/:id` | planner | Removes a schedule, with its claims and history |
| `GET /schedules` | solver | Lists the schedules' names and dates |
| `POST /schedules/:id/claims` | solver | Claims up to `size` aircraft (2 to 8, default 4) for `hold_minutes` (1 to 480, default 30) |
| `GET /claims`, `/claims/:id` | solver | The caller's open claims, or one with all that's needed to solve it |
| `POST /claims/:id/proposal` | solver | Proposes `routes`: each aircraft's flight ids, in flying order |
| `DELETE /claims/:id` | solver | Gives the aircraft back |

Members, schedules and changes come in pages: pass a reply's `next` as `?from=` until there's none.
To retry a write safely, send an `idempotency-key` header. `GET /healthz` is a readiness check.

A refusal has an `error` code and a `message`. The ones below have `details` too.

| Status | Refusing | Codes |
|-|-|-|
| 422 | an upload | `repeated`, `unknown_type`, `outside_period`, `too_many_flights` |
| 422 | an upload or a proposal | `wrong_airport`, `too_soon`, `maintenance_overdue` |
| 422 | a proposal | `unclaimed_aircraft`, `unclaimed_flight`, `flight_dropped`, `flight_repeated`, `no_saving` |
| 409 | a proposal | `aircraft_changed`, `aircraft_held` |
| 409 | a claim | `nothing_to_claim`, `too_many_claims` |

## A schedule
[examples/monday.json](examples/monday.json) is a whole one. It may have up to 62 days, 1,000
aircraft and 50,000 flights. Money is in whole rupees. Times are in whole minutes, with an offset.

- **Turnaround.** After a flight, an aircraft stays on the ground for its type's
  `turnaround_minutes`, or the flight's own if that's given and is longer. Its first flight leaves
  from `starts_at`, no earlier than `ready`, which by default is the start of `first_day`.
- **Maintenance.** Each day is followed by a night, from 22:00 to 06:00 in India. A night is *away*
  unless the aircraft spends `maintenance_minutes` of it, without a break, at one of its type's
  `maintenance_bases`. It may have at most `max_nights_away` in a row, counting the `nights_away`
  that it starts with.
- **Cost.** A flight costs its type's `cost_per_departure`, `cost_per_minute` from departure to
  arrival, and its `fare` for each passenger by which `demand` exceeds `seats`. Each night away
  costs `cost_per_night_away`.

## What's proved
These hold for every input. They take the store's word that it returns the rows that were put in it.
- Every stored route can be flown: its aircraft is at the right airport with time to turn around,
  and is never overdue for maintenance. The dates and hours of the nights are only tested.
- An accepted upload lists no flight id twice, and gives each aircraft the flights listed for it.
- A route's price is what the list above says.
- The check of a rearrangement passes if, and only if, it has exactly the claim's flights, can be
  flown and is strictly cheaper. Looking up the proposal's flight ids is only tested.
- A merge changes only the claimed aircraft, leaves every flight flown as often as before, and
  lowers the plan's cost by exactly the saving that it returns.
- A merge happens only if each aircraft still has the version that was claimed, and no other claim
  holds it.
- A new claim gets no aircraft that another holds.
- A group that's chosen from the free aircraft is linked by routes that meet, and one is found
  whenever any two of them meet.

## What's checked on every write
The store refuses any change that drops, repeats or alters a flight, changes a route without a new
version, changes a held aircraft, gives one aircraft to two claims, changes a plan without making
it cheaper, records a saving that isn't the real one, or rewrites the history.

## What's only tested
- Who may use each route, and that solvers can't reach each other's claims.
- That past success steers the choice of groups.
- The replies, and the moves in the history. Random runs of the whole service are compared with a
  plain model of the rules.
- That crashes, disk faults, retries and races leave a merge whole or absent.
- The largest schedule, on the built program, with four solvers at once.
