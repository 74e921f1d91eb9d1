# Aircraft schedules improved piecemeal

This is an HTTP service for an airline's route planners, who have a workable assignment of flights
to aircraft and want a cheaper one. It hands separate portions of the schedule to outside solvers,
checks their proposals, and merges the improvements into one valid plan.

A planner uploads the schedule. A solver, whether a person or a program, claims a few aircraft whose
routes meet, and sends back their flights rearranged. The service prices the proposal itself, and
merges it if it's valid and cheaper. Aircraft that have led to savings, alone or together, are
handed out more often.

## Running it
Build the service, and start it with its first admin:

    stet build
    ADMIN_NAME=asha ADMIN_PASSWORD='a long password' tmp/main

It listens on 127.0.0.1:8080 and keeps its data in data/. Set `HOST`, `PORT` or `DATA` to change
those. To improve a first schedule, run this in another shell in the same folder. It needs curl and
jq, and a service that has no data yet.

```sh
api=127.0.0.1:8080
token() { curl -s $api/$1 --json "{\"name\": \"$2\", \"password\": \"a long password\"}" | jq -r .token; }
asha="Authorization: Bearer $(token login asha)"
ravi="Authorization: Bearer $(token join ravi)"

# Asha admits Ravi as a solver, and uploads a schedule.
curl -s -X PUT $api/members/ravi/role -H "$asha" --json '{"role": "solver"}' | jq -c .
schedule=$(curl -s $api/schedules -H "$asha" --json @examples/monday.json | jq -r .id)

# Ravi is given VT-AAA and VT-BBB, and moves the full Mumbai flights to the larger one.
claim=$(curl -s $api/schedules/$schedule/claims -H "$ravi" --json '{"size": 2}' | jq -r .id)
curl -s $api/claims/$claim/proposal -H "$ravi" --json '{"routes": {
  "VT-AAA": ["XY201", "XY202"], "VT-BBB": ["XY101", "XY102", "XY203"]}}' | jq -c .

# Asha sees who changed which aircraft, what it saved, and what the plan now costs.
curl -s $api/schedules/$schedule/changes -H "$asha" | jq -c '.changes[] | {solver, aircraft, saving, cost}'
```

It prints Ravi's new role, his accepted proposal, and that change as the planner sees it:

```json
{"name":"ravi","role":"solver"}
{"change":1,"saving":390000}
{"solver":"ravi","aircraft":["VT-AAA","VT-BBB"],"saving":390000,"cost":2735000}
```

## Routes
The roles are newcomer, solver, planner and admin, and each includes the ones before it.

| Route | Who | What it does |
|-|-|-|
| `POST /join`, `/login` | anyone | Take `name` and `password`, and return a `token`. `POST /logout` ends it |
| `PUT /password` | any member | Takes `old_password` and `new_password`, and returns a new `token`. The caller's earlier tokens stop working |
| `GET /members` | planner | Lists the members and their roles |
| `PUT /members/:name/role` | planner | Gives a `role`, up to the caller's own, to someone below them. An admin may also give any role to another admin. Nobody changes their own |
| `POST /schedules` | planner | Uploads a schedule |
| `GET /schedules/:id` | planner | The current plan, with each aircraft's flights and costs |
| `GET /schedules/:id/changes` | planner | Every accepted change, oldest first: its solver, moves and saving |
| `GET /schedules/:id/claims` | planner | Every open claim, oldest first: its `id`, `solver`, `aircraft`, `held_until` and whether it's still `holding` |
| `DELETE /schedules/:id` | planner | Removes a schedule, with its claims and history |
| `GET /schedules` | solver | Lists the schedules' names and dates |
| `POST /schedules/:id/claims` | solver | Claims up to `size` aircraft (2 to 8, default 4) for `hold_minutes` (1 to 480, default 30). A solver may have 50 claims open |
| `GET /claims`, `/claims/:id` | solver | The caller's open claims, or one with all that's needed to solve it |
| `PUT /claims/:id/hold` | solver | Sets their claim's hold to end `hold_minutes` from now (1 to 480, default 30), even if that's sooner, and returns the claim. A lapsed hold can be renewed, unless its aircraft have changed or another claim holds one |
| `POST /claims/:id/proposal` | solver | Proposes `routes`: each aircraft's flight ids, in flying order. An aircraft that's left out keeps its flights. If the proposal is accepted, the claim ends |
| `DELETE /claims/:id` | solver | Gives the aircraft back. A planner may end anyone's claim this way, lapsed or not |

Members, schedules, changes and a schedule's claims come in pages of up to `?limit=` entries (1 to
200, default 50). Pass a reply's `next` as `?from=` until there's none. `GET /healthz` is a
readiness check, which doesn't show whether writes can be saved.

A wrong `old_password` gets 403 `bad_password`, and a `new_password` that joining would refuse gets
the same 400 `bad_password`. Neither changes anything.

A refusal has an `error` code and a `message`. The ones below have `details` too.

| Status | Refusing | Codes |
|-|-|-|
| 422 | an upload | `repeated`, `unknown_type`, `outside_period`, `too_many_flights`, `already_overdue` |
| 422 | an upload or a proposal | `wrong_airport`, `too_soon`, `maintenance_overdue`, and those under [Limits](#limits) |
| 422 | a proposal | `unclaimed_aircraft`, `unclaimed_flight`, `flight_dropped`, `flight_repeated`, `no_saving` |
| 409 | a proposal or a renewal | `aircraft_changed`, `aircraft_held` |
| 409 | a claim | `nothing_to_claim`, `too_many_claims` |

### Retries
To retry a write safely, send an `idempotency-key` header.
- **A retry shows how things stood at first.** A retried claim gets its first reply, even if that
  claim has since been renewed, used or ended.
- **It may get 409 `already_done` instead,** when the service is short of memory or the first reply
  was over 1 MiB. The write was done, and isn't done again.
- **To find your claim as it is now,** list your open ones with `GET /claims`, which gives each
  one's `id`, `schedule`, `aircraft` and `held_until`, and read it with `GET /claims/:id`.
- **A renewal ignores the header,** and uses up no key. Each one is judged afresh and counts from
  now, so a 200 shows the hold that it has just set.

## For planners
- **Names aren't verified.** Anyone may join under any free name, even an email address or one that
  looks like a member's. Before you give an account a role, hear from the person that it's theirs.
- **Any solver you admit can learn every schedule's demand and fares,** by claiming and releasing
  its aircraft.
- **Set `ready` to the end of any maintenance that runs into the first morning.** The night before
  `first_day` is taken as over, so a solver could otherwise give that aircraft a flight at 00:30.
- **Give limits with the upload.** Without them, a solver may send any type to any airport, and
  leave an aircraft anywhere at the end.
- **If solvers get `nothing_to_claim`,** see who holds the aircraft with
  `GET /schedules/:id/claims`, and free them with `DELETE /claims/:id`, since a hold that keeps
  being renewed never lapses. That solver may claim again. To stop them, make them a newcomer, which
  also ends all of their claims.

## For whoever runs it
### Taking back control
Any admin can shut out another, by making them a newcomer. If you have no admin that you can trust:
1. Stop the service, and start it with a new `ADMIN_NAME` and `ADMIN_PASSWORD`. Use a `PORT` that
   only you can reach, or the other admin could lower the new one first.
2. Log in under that name, and make the other admin a newcomer. Look in `GET /members` for any other
   account that they gave a role to, and lower that too.
3. Start the service as usual.

The name has to be one that no account has. An `ADMIN_NAME` that's taken changes nothing, so no
restart gives anyone back a role or a password.

### Copying the data
**Stop the service cleanly before you copy or replace its data folder.** Send it SIGTERM or press
Ctrl-C, wait until it has exited with status 0, and see that nothing starts it again meanwhile.
Otherwise you risk these:
- A copy taken while it runs, or after a crash, may lack writes. If that copy is also cut short, the
  service can't tell, and starts with only some of the schedules.
- If the folder is replaced while it runs, a write that got 201 can be lost, and later writes get
  503 until a restart.

**`GET /healthz` doesn't show whether writes can be saved.** It says 200 even then, so watch for
writes that get 503 or 507 too.

The commands below are for data/. If you set `DATA`, put that folder in its place.

### Backing up
1. Stop the service cleanly. If it crashed or was killed, start it and stop it again.
2. Run this. It replaces an earlier backup.tar.gz only once the new one is whole.
   ```sh
   (umask 077 && tar -czf backup.part -C data .) && sync && mv backup.part backup.tar.gz
   ```
3. Start the service, and copy backup.tar.gz to another machine. Keep it private, since it has every
   schedule, and the hashes of members' passwords.

### Restoring
1. Stop the service cleanly, if it's running.
2. Run this beside backup.tar.gz. If the backup is damaged or cut short, it fails and leaves data/
   alone. Otherwise it keeps what was there in a folder named replaced.*.
   ```sh
   gzip -t backup.tar.gz &&
     restored=$(mktemp -d restored.XXXXXX) && tar -xzf backup.tar.gz -C "$restored" &&
     { [ ! -e data ] || mv data "$(mktemp -d replaced.XXXXXX)"; } &&
     mv "$restored" data && sync
   ```
3. Start the service on a `PORT` that only you can reach, and check `GET /schedules`.
4. **Everything since the backup is undone, accounts too.** An admin who was lowered since is an
   admin again, and a password or a token that was ended since works again. Lower those roles again,
   and have those members change their passwords again, or make them newcomers until they have.
5. Start the service as usual.

## A schedule
[examples/monday.json](examples/monday.json) is a whole one. It may have up to 62 days, 1,000
aircraft and 50,000 flights, in up to 96 MiB. Money is in whole rupees. Times are in whole minutes,
with an offset.

- **Turnaround.** After a flight, an aircraft stays on the ground for its type's
  `turnaround_minutes`, or the flight's own if that's given and is longer. Its first flight leaves
  from `starts_at`, no earlier than `ready`, which by default is the start of `first_day`.
- **Maintenance.** Each day is followed by a night, from 22:00 to 06:00 in India. A night is *away*
  unless the aircraft spends `maintenance_minutes` of it, without a break, at one of its type's
  `maintenance_bases`. It may have at most `max_nights_away` in a row, counting the `nights_away`
  that it starts with. One that starts with more than that is refused.
- **Cost.** A flight costs its type's `cost_per_departure`, `cost_per_minute` from departure to
  arrival, and its `fare` for each passenger by which `demand` exceeds `seats`. Each night away
  costs `cost_per_night_away`.

### Limits
Each is optional. All that are given apply together, and none changes a price. An upload or a
proposal that breaks one gets 422.

| On | Field | Meaning | Refusal, with its details |
|-|-|-|-|
| a type | `barred_airports` | Up to 100 airports. It flies no flight from or to one | `airport_barred`: `aircraft`, `flight`, `airport` |
| a type | `max_flight_minutes` | 1 to 1,440. It flies no longer flight | `out_of_range`: `aircraft`, `flight` |
| a flight | `allowed_types` | 1 to 8 of the schedule's types. No other flies it | `type_not_allowed`: `aircraft`, `flight` |
| a flight | `pinned` | If true, it stays on the aircraft that it was uploaded on | `flight_pinned`: `flight`, and the `aircraft` that must keep it |
| an aircraft | `ends_at` | The airport where it must end | `wrong_end`: `aircraft`, and the `airport` where it would end |
| an aircraft | `ends_by` | The latest time at which it may end | `ends_late`: `aircraft` |
| the schedule | `keep_ends` | If true, as many aircraft of each type end at each airport as in the upload | `ends_unbalanced`: a `type` and an `airport` that would be left short |

An aircraft ends where and when its last flight lands, with no turnaround. With no flights, it ends
at `starts_at`, when it's `ready`. It then stays parked, and its nights still count for maintenance
and cost.

The plan and each claim show a limit on the type, flight or aircraft that has it, with `keep_ends`
at the top. One that wasn't given is left out, except that the two flags show as false. A solver
needs nothing beyond its claim: a pinned flight stays where the claim shows it, and with `keep_ends`
the claim's own aircraft have to end with as many of each type at each airport as they do now.

## What's proved
These hold for every input. The proofs take the store's word that it returns the rows that were put
in it, and don't show that a request finishes: it could panic, or run out of time or memory.

**Every write keeps these,** by any route, including one that's added later (src/invariants.stet).
Rows from an earlier release aren't checked again for a repeated flight id, an aircraft that starts
overdue, or what a removed schedule left behind.
- Every stored route can be flown: its aircraft is at the right airport with time to turn around,
  and is never overdue for maintenance. Routes keep their [limits](#limits), and no change moves a
  pinned flight or breaks a stored `keep_ends`.
- Every flight has exactly one aircraft, and no schedule gains, loses, repeats or alters a flight.
- A schedule's cost starts as the price of its routes. They change only if that price falls, and the
  cost falls by just as much. Nothing else about the schedule or its aircraft changes.
- Each fall adds one row to the history, with that saving and the new cost. No other row is added,
  edited or removed while the schedule exists.
- A claim is made or renewed only by its solver, on aircraft that are unchanged and that no other
  claim holds. A renewal changes only its `held_until`.
- An aircraft's flights change only by using up the caller's claim on it, and only if none of that
  claim's aircraft has changed since and no other claim holds it.
- Removing a schedule leaves none of its routes, claims or track records, and any history that's
  left is marked to be cleared.

**Each of these steps is proved by itself.** Requests are built from them.
- An upload that has been read is accepted if, and only if, it has at most 50,000 flights, repeats
  no flight id, tail or type, names only listed types, and each aircraft doesn't start overdue and
  can fly its flights within its limits, and they depart on the schedule's days. Each aircraft is
  stored as it was given.
- A route's `total` cost is as [A schedule](#a-schedule) says, whatever its limits.
- A group has from 2 to `size` free aircraft, linked by routes that meet, and one is found whenever
  two free aircraft meet. A claim on it is opened unless its solver has 50 already.
- A claim holds its aircraft until its stored `held_until`, and no longer. It shows that time,
  `keep_ends`, and the stored routes with their limits and `total` costs, while they're unchanged.
- A claim that its solver can still read is renewed, unless another holds one of its aircraft.
- An open claim is released if, and only if, the caller is its solver, a planner or an admin, and
  that changes nothing else. A page of a schedule's claims has only its stored claims.
- A merge gives the claimed aircraft the flights that were proposed, in order. It changes no other
  aircraft, and nothing if it refuses. It refuses no proposal that has exactly the claim's flights
  on its aircraft, can be flown within the limits and is strictly cheaper, if those aircraft are
  unchanged and no other claim holds one.
- Each move that's recorded really happened, and no aircraft gains a flight without one.

## What's checked on every write
As the server runs, src/guards.stet checks most of the first list above again, and refuses a write
that breaks it. It also lets only a planner or an admin add or remove a schedule, or end someone
else's claim. That isn't proved.

## What's only tested
- **Whole requests.** Tests show that a request is read correctly, takes the steps above in the
  right order, and replies with their results. Random runs of the whole service are compared with a
  plain model of the rules.
- **Access.** Tests cover who may use each route or read a claim, and finding the caller's role. No
  reply tells a newcomer that a schedule exists, or a solver who made a change or holds a claim.
- **Accounts.** Only an admin can lower an admin, and one always remains. No token or password from
  before a change of password works after it. Both are tried with races and restarts.
- **Uploads and costs.** Tests cover where a schedule's days begin and end, that the upload's
  `keep_ends` is the one that's stored, a cost's split into `flying`, `lost_fares` and
  `nights_away`, and adding up the routes for the `cost` that a plan or a claim shows.
- **Groups.** Tests cover when a stay at an airport begins and ends, as at `ends_by`, that a group
  is as large as it can be, and that past success steers the choice.
- **Holds.** A hold ends `hold_minutes` away, at the time that a renewal's reply and the lists show,
  whatever key was sent. A renewal gets the same refusals as `GET /claims/:id`, and a refused one
  saves nothing.
- **Lists and refusals.** The pages of claims miss none, go oldest first and name each solver. A
  change names the right solver, and lists no move twice. A broken limit gets the right code,
  details and place among the other refusals.
- **Failures.** Crashes, disk faults, retries and races leave a merge or a renewal whole or absent.
  An ended claim stays ended, and a removed schedule's history is cleared in the end.
- **Size and speed.** The scripts in test/ run the built program on the largest schedule, on uploads
  of up to 96 MiB with too many flights, and on 3,000 renewals. With 16 solvers claiming where
  almost no routes meet, a renewal in another schedule waits less than two seconds.
- **Saved data.** Scripts also run the steps for backing up and restoring, and open data that was
  saved before there were limits.

## Changing it
[SPEC.md](SPEC.md) is the brief, and [NOTES.md](NOTES.md) has the rules that this page doesn't give.
The routes are in src/accounts.stet, src/planning.stet and src/solving.stet, and the stored data is
in src/state.stet. Tests share the helpers in src/scenes.tests and src/samples.tests, and scripts
share test/built.stet and test/uploads.stet. A change has to pass these two commands:

    stet prove --thorough
    stet test --thorough --scripts

Run slow/long_history.stet by hand, as its first lines say. It removes a history of ten million
moves.
