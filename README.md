# Aircraft schedules improved piecemeal

An HTTP service that hands separate portions of an airline's schedule to outside solvers, checks
their proposals, and merges the improvements into one valid plan.

A planner uploads a workable assignment of flights to aircraft. A solver, whether a person or a
program, claims a few aircraft whose routes meet, and sends back their flights rearranged. The
service prices the proposal itself, and merges it if it's valid and cheaper. Aircraft that have led
to savings, alone or together, are handed out more often.

## Running it

    stet build
    ADMIN_NAME=asha ADMIN_PASSWORD='a long password' tmp/main

It listens on 127.0.0.1:8080 (`HOST`, `PORT`) and keeps its data in data/ (`DATA`). In another
shell, with curl and jq:

```sh
api=127.0.0.1:8080
token() { curl -s $api/$1 --json "{\"name\": \"$2\", \"password\": \"a long password\"}" | jq -r .token; }
asha="Authorization: Bearer $(token login asha)"
ravi="Authorization: Bearer $(token join ravi)"

# Asha admits Ravi as a solver, and uploads a schedule.
curl -s -X PUT $api/members/ravi/role -H "$asha" --json '{"role": "solver"}'
schedule=$(curl -s $api/schedules -H "$asha" --json @examples/monday.json | jq -r .id)

# Ravi is given VT-AAA and VT-BBB, and moves the full Mumbai flights to the larger one.
claim=$(curl -s $api/schedules/$schedule/claims -H "$ravi" --json '{"size": 2}' | jq -r .id)
curl -s $api/claims/$claim/proposal -H "$ravi" --json '{"routes": {
  "VT-AAA": ["XY201", "XY202"], "VT-BBB": ["XY101", "XY102", "XY203"]}}'
# {"change":1,"saving":390000}

curl -s $api/schedules/$schedule/changes -H "$asha" | jq
```

## Routes
The roles are newcomer, solver, planner and admin, and each includes the ones before it.

| Route | Who | What it does |
|-|-|-|
| `POST /join`, `/login` | anyone | Take `name` and `password`, and return a `token`. `POST /logout` ends it |
| `PUT /password` | any member | Takes `old_password` and `new_password`, and returns a new `token`. The caller's earlier tokens stop working |
| `GET /members` | planner | Lists the members and their roles |
| `PUT /members/:name/role` | planner | Gives a `role`, up to the caller's own, to someone below them. An admin may also give any role to another admin. Nobody changes their own |
| `POST /schedules` | planner | Uploads a schedule |
| `GET /schedules/:id` | planner | The current plan, with each aircraft's flights and costs |
| `GET /schedules/:id/changes` | planner | Every accepted change, oldest first: its solver, moves and saving |
| `GET /schedules/:id/claims` | planner | Every open claim, oldest first: its `id`, `solver`, `aircraft`, `held_until` and whether it's still `holding` |
| `DELETE /schedules/:id` | planner | Removes a schedule, with its claims and history |
| `GET /schedules` | solver | Lists the schedules' names and dates |
| `POST /schedules/:id/claims` | solver | Claims up to `size` aircraft (2 to 8, default 4) for `hold_minutes` (1 to 480, default 30) |
| `GET /claims`, `/claims/:id` | solver | The caller's open claims, or one with all that's needed to solve it |
| `PUT /claims/:id/hold` | solver | Sets their claim's hold to end `hold_minutes` from now (1 to 480, default 30), even if that's sooner, and returns the claim. A lapsed hold can be renewed, unless its aircraft have changed or another claim holds one |
| `POST /claims/:id/proposal` | solver | Proposes `routes`: each aircraft's flight ids, in flying order |
| `DELETE /claims/:id` | solver | Gives the aircraft back. A planner may end anyone's claim this way, lapsed or not |

Members, schedules, changes and a schedule's claims come in pages: pass a reply's `next` as `?from=`
until there's none. `GET /healthz` is a readiness check, which doesn't show whether writes can be
saved.

A wrong `old_password` gets 403 `bad_password`, and a `new_password` that joining would refuse gets
the same 400 `bad_password`. Neither changes anything.

A refusal has an `error` code and a `message`. The ones below have `details` too.

| Status | Refusing | Codes |
|-|-|-|
| 422 | an upload | `repeated`, `unknown_type`, `outside_period`, `too_many_flights`, `already_overdue` |
| 422 | an upload or a proposal | `wrong_airport`, `too_soon`, `maintenance_overdue`, and those under [Limits](#limits) |
| 422 | a proposal | `unclaimed_aircraft`, `unclaimed_flight`, `flight_dropped`, `flight_repeated`, `no_saving` |
| 409 | a proposal or a renewal | `aircraft_changed`, `aircraft_held` |
| 409 | a claim | `nothing_to_claim`, `too_many_claims` |

### Retries
To retry a write safely, send an `idempotency-key` header.
- **A retry shows how things stood at first.** A retried claim gets its first reply, even if that
  claim has since been renewed, used or ended.
- **It may get 409 `already_done` instead,** when the service is short of memory or the first reply
  was over 1 MiB. The write was done, and isn't done again.
- **To find your claim as it is now,** list your open ones with `GET /claims`, which gives each
  one's `id`, `schedule`, `aircraft` and `held_until`, and read it with `GET /claims/:id`.
- **A renewal ignores the header,** and uses up no key. Each one is judged afresh and counts from
  now, so a 200 shows the hold that it has just set.

## For planners
- **Names aren't verified.** Anyone may join under any free name, even an email address or one that
  looks like a member's. Before you give an account a role, hear from the person that it's theirs.
- **Any solver you admit can learn every schedule's demand and fares,** by claiming and releasing
  its aircraft.
- **Set `ready` to the end of any maintenance that runs into the first morning.** The night before
  `first_day` is taken as over, so a solver could otherwise give that aircraft a flight at 00:30.
- **Give limits with the upload.** Without them, a solver may send any type to any airport, and
  leave an aircraft anywhere at the end.
- **If solvers get `nothing_to_claim`,** see who holds the aircraft with
  `GET /schedules/:id/claims`, and free them with `DELETE /claims/:id`, since a hold that keeps
  being renewed never lapses. That solver may claim again. To stop them, make them a newcomer, which
  also ends all of their claims.

## For whoever runs it
### Taking back control
Any admin can shut out another, by making them a newcomer. If you have no admin that you can trust:
1. Stop the service, and start it with a new `ADMIN_NAME` and `ADMIN_PASSWORD`. Use a `PORT` that
   only you can reach, or the other admin could lower the new one first.
2. Log in under that name, and make the other admin a newcomer. Look in `GET /members` for any other
   account that they gave a role to, and lower that too.
3. Start the service as usual.

The name has to be one that no account has. An `ADMIN_NAME` that's taken changes nothing, so no
restart gives anyone back a role or a password.

### Copying the data
**Stop the service cleanly before you copy or replace its data folder.** Send it SIGTERM or press
Ctrl-C, wait until it has exited with status 0, and see that nothing starts it again meanwhile.
Otherwise you risk these:
- A copy taken while it runs, or after a crash, may lack writes. If that copy is also cut short, the
  service can't tell, and starts with only some of the schedules.
- If the folder is replaced while it runs, a write that got 201 can be lost, and later writes get
  503 until a restart.

**`GET /healthz` doesn't show whether writes can be saved.** It says 200 even then, so watch for
writes that get 503 or 507 too.

The commands below are for data/. If you set `DATA`, put that folder in its place.

### Backing up
1. Stop the service cleanly. If it crashed or was killed, start it and stop it again.
2. Run this. It replaces an earlier backup.tar.gz only once the new one is whole.
   ```sh
   (umask 077 && tar -czf backup.part -C data .) && sync && mv backup.part backup.tar.gz
   ```
3. Start the service, and copy backup.tar.gz to another machine. Keep it private, since it has every
   schedule, and the hashes of members' passwords.

### Restoring
1. Stop the service cleanly, if it's running.
2. Run this beside backup.tar.gz. If the backup is damaged or cut short, it fails and leaves data/
   alone. Otherwise it keeps what was there in a folder named replaced.*.
   ```sh
   gzip -t backup.tar.gz &&
     restored=$(mktemp -d restored.XXXXXX) && tar -xzf backup.tar.gz -C "$restored" &&
     { [ ! -e data ] || mv data "$(mktemp -d replaced.XXXXXX)"; } &&
     mv "$restored" data && sync
   ```
3. Start the service on a `PORT` that only you can reach, and check `GET /schedules`.
4. **Everything since the backup is undone, accounts too.** An admin who was lowered since is an
   admin again, and a password or a token that was ended since works again. Lower those roles again,
   and have those members change their passwords again, or make them newcomers until they have.
5. Start the service as usual.

## A schedule
[examples/monday.json](examples/monday.json) is a whole one. It may have up to 62 days, 1,000
aircraft and 50,000 flights, in up to 96 MiB. Money is in whole rupees. Times are in whole minutes,
with an offset.

- **Turnaround.** After a flight, an aircraft stays on the ground for its type's
  `turnaround_minutes`, or the flight's own if that's given and is longer. Its first flight leaves
  from `starts_at`, no earlier than `ready`, which by default is the start of `first_day`.
- **Maintenance.** Each day is followed by a night, from 22:00 to 06:00 in India. A night is *away*
  unless the aircraft spends `maintenance_minutes` of it, without a break, at one of its type's
  `maintenance_bases`. It may have at most `max_nights_away` in a row, counting the `nights_away`
  that it starts with. One that starts with more than that is refused.
- **Cost.** A flight costs its type's `cost_per_departure`, `cost_per_minute` from departure to
  arrival, and its `fare` for each passenger by which `demand` exceeds `seats`. Each night away
  costs `cost_per_night_away`.

### Limits
Each is optional. All that are given apply together, and none changes a price. An upload or a
proposal that breaks one gets 422.

| On | Field | Meaning | Refusal, with its details |
|-|-|-|-|
| a type | `barred_airports` | Up to 100 airports. It flies no flight from or to one | `airport_barred`: `aircraft`, `flight`, `airport` |
| a type | `max_flight_minutes` | 1 to 1,440. It flies no longer flight | `out_of_range`: `aircraft`, `flight` |
| a flight | `allowed_types` | 1 to 8 of the schedule's types. No other flies it | `type_not_allowed`: `aircraft`, `flight` |
| a flight | `pinned` | If true, it stays on the aircraft that it was uploaded on | `flight_pinned`: `flight`, and the `aircraft` that must keep it |
| an aircraft | `ends_at` | The airport where it must end | `wrong_end`: `aircraft`, and the `airport` where it would end |
| an aircraft | `ends_by` | The latest time at which it may end | `ends_late`: `aircraft` |
| the schedule | `keep_ends` | If true, as many aircraft of each type end at each airport as in the upload | `ends_unbalanced`: a `type` and an `airport` that would be left short |

An aircraft ends where and when its last flight lands, with no turnaround. With no flights, it ends
at `starts_at`, when it's `ready`. It then stays parked, and its nights still count for maintenance
and cost.

The plan and each claim show a limit on the type, flight or aircraft that has it, with `keep_ends`
at the top. One that wasn't given is left out, except that the two flags show as false. A solver
needs nothing beyond its claim: a pinned flight stays where the claim shows it, and with `keep_ends`
the claim's own aircraft have to end with as many of each type at each airport as they do now.

## What's proved
The proofs take the store's word that it returns the rows that were put in it. They don't show that
a request finishes: it could still panic, or run out of time or memory.

**Of every write,** by any route, including one that's added later (src/invariants.stet):
- Every stored route can be flown: its aircraft is at the right airport with time to turn around,
  and is never overdue for maintenance.
- Every stored route keeps its `barred_airports`, `max_flight_minutes`, `allowed_types`, `ends_at`
  and `ends_by`. No pinned flight leaves its aircraft. In a schedule with `keep_ends`, no change
  alters how many aircraft of a type end at an airport.
- Every flight has exactly one aircraft. A schedule starts with each flight id once, and never
  gains, loses, repeats or alters a flight. Its aircraft keep everything but their flights.
- A schedule's cost starts as the price of its routes. They change only if that price falls, and the
  cost falls by just as much. Nothing else about the schedule changes, not even `uploaded_cost`
  or `keep_ends`.
- Each fall adds one row to the history, with that saving and the new cost. No other row is added,
  edited or removed while the schedule exists.
- A new claim gets no aircraft that another holds, and records each one's current version. A version
  goes up by one when its aircraft's flights change, and never otherwise.
- A claim is renewed only by its solver, and only while its aircraft are unchanged and no other
  claim holds one. Its `held_until` changes, and nothing else: no plan, history or other claim.
- An aircraft's flights change only if the caller has a claim on it, none of that claim's aircraft
  has changed since, and no other claim holds it. The change ends that claim.
- Removing a schedule leaves none of its routes, claims or track records. Any history that's left
  is marked to be cleared. That it then goes is only tested.

Rows that an earlier release saved aren't checked again for a repeated flight id, an aircraft that
starts overdue, or what a removed schedule left behind.

**Of the steps that requests are built from.** Each step is proved by itself. That a request takes
the right steps in the right order, and replies with their results, is only tested.
- An upload that has been read is accepted if, and only if, it has at most 50,000 flights, repeats
  no flight id, tail or type, names only listed types, and each aircraft doesn't start overdue and
  can fly its flights within its limits, and they depart on the schedule's days. Where those days
  begin and end is only tested.
- Each aircraft is stored with its uploaded type, `starts_at`, `ready`, `nights_away`, flights and
  limits. That the upload's `keep_ends` is the one that's stored is only tested.
- A route's `total` cost is as [A schedule](#a-schedule) says, whatever its limits. Its split into
  `flying`, `lost_fares` and `nights_away` is only tested, and so is adding up the routes for the
  `cost` that a plan or a claim shows.
- An open claim holds its aircraft until its stored `held_until`, and no longer. That this is
  `hold_minutes` away, and is the time that a renewal's reply and the lists show, is only tested.
- A group has from 2 to `size` free aircraft, linked by stored routes that meet, and one is found
  whenever two free aircraft meet. When a stay at an airport begins and ends, as at `ends_by`, is
  only tested, and so is that a group is as large as it can be.
- Once a group is found, a claim is opened unless its solver has 50 already. It shows the stored
  routes with their limits and `total` costs, and only while they're unchanged. It also shows its
  stored `held_until` and the schedule's `keep_ends`.
- If a solver can still read its claim, renewing it stores the new `held_until`, unless another
  claim holds one of its aircraft. That a renewal gets the same refusals as `GET /claims/:id`, and
  that a refused one saves nothing, is only tested.
- A page of a schedule's claims has only stored claims of that schedule. That the pages miss none,
  go oldest first and give each solver's name is only tested.
- An open claim is released if, and only if, the caller is its solver, a planner or an admin. That
  removes it, and changes no plan, no history and no other claim. Finding the caller's role is only
  tested.
- A merge gives each claimed aircraft the flights that the solver listed for it, in that order, or
  leaves it its own if it isn't mentioned. It changes no other aircraft, and nothing if it refuses.
- A merge refuses no proposal that has exactly the claim's flights on the claim's aircraft, can be
  flown, keeps the limits that the claim shows and is strictly cheaper, if those aircraft are
  unchanged and no other claim holds one.
- Each move that's recorded really happened, and no aircraft gains a flight without one. That no
  move is listed twice, and that a change names the right solver, is only tested.

## What's checked on every write
As the server runs, the store refuses a change by anyone but a planner that adds or removes a
schedule, or ends someone else's claim. Those two aren't proved.

It also checks most of what's proved of every write (src/guards.stet). It refuses a change that
drops, repeats or alters a flight, moves a pinned one, breaks `keep_ends`, misprices a new schedule,
edits more of one than its cost, changes a route without a new version, changes a held aircraft,
gives one aircraft to two claims, edits someone else's claim or more of one than its hold, changes a
plan without making it cheaper, records a saving or a cost that isn't the real one, rewrites the
history, or removes more than 25 of its rows at once.

## What's only tested
- Who may use each route, and that only its solver can read a claim by `GET /claims/:id`.
- That only an admin can lower an admin, that one always remains, even if two lower each other at
  once, and that no restart undoes a lowering.
- That no token or password from before a change of password works after it, through races, crashes
  and restarts.
- That no reply tells a newcomer that a schedule exists, or a solver which of the others made a
  change or holds a claim.
- That past success steers the choice of groups.
- Reading a request, passing it to the steps above, and writing the reply. Random runs of the
  whole service, with three solvers and a planner, are compared with a plain model of the rules:
  its groups, holds, renewals, list of claims, limits, refusals, plan and history.
- Which code and details a broken limit gets, and its place among the other refusals.
- That crashes, disk faults, retries and races leave a merge or a renewal whole or absent.
- That a renewal that gets 200 has set the hold that it shows, whatever key it's sent with, and that
  3,000 of them leave room for other solvers' retries (test/renewals.stet).
- That an ended claim stays ended, even after a crash or a disk fault, and that if it's ended just
  as its proposal arrives, only one of the two succeeds.
- The largest schedule, on the built program, with four solvers at once, both with no limits and
  with limits on everything.
- That claims in the largest schedule are quick even if almost no routes meet, so that 16 solvers
  asking there keep another schedule's renewals waiting less than two seconds (test/few_meet.stet).
- That a well-formed upload with too many flights gets `too_many_flights`, right up to 96 MiB
  (test/too_large.stet).
- That the commands for backing up and restoring work, and refuse a backup that's cut short
  (test/backup.stet).
- That a schedule and a claim saved before there were limits still work (test/upgrade.stet).
- Removing a history of ten million moves (slow/long_history.stet, which is run by hand).
