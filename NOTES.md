# Notes

## Rules that must always hold
`State.rules`, in src/state.stet, cites these by number.

1. Every flight has exactly one aircraft. None is dropped, flown twice or altered.
2. An aircraft is always at the right airport, with time to turn around.
3. No aircraft goes more nights without maintenance than its type allows.
4. The plan changes only when it gets strictly cheaper, by the service's own prices.
5. A proposal never overwrites a change that was made after its claim.
6. While a solver holds some aircraft, nobody else is given them or changes them.
7. Planners see every accepted change, and the savings add up to the fall in the plan's cost.
8. A planner's list shows every open claim in the schedule, with its true solver, and no other
   claim.
9. Ending a claim or renewing its hold changes no plan, no history and no other claim. An ended
   claim can never change the plan.
10. A solver can't end another's claim, or learn who holds an aircraft.
11. No plan ever breaks a limit that its upload gave, however many changes are merged.
12. Limits change no price, and never refuse an improvement that keeps them. A solver can tell from
    its claim alone whether a proposal keeps them.
13. A hold lasts until the `held_until` that its solver and the planners are shown, as in the 200
    that answers a renewal, and no longer, unless its claim is ended first.
14. Only an admin can lower an admin, and at least one admin always remains.
15. A token or password from before a password change never works after it, unless that password is
    chosen again. Even then, the earlier tokens stay ended. The one exception is a restore, which
    takes accounts back to the time of the backup, along with everything else.

## Other rules
These are the ones that neither SPEC.md nor README.md gives.

### Accounts
- The service serves one airline, so every planner sees every schedule.
- A password has 8 to 4,096 characters, and can't be a common one or the member's own name. A new
  one is checked before the old one is. After several wrong old passwords, tries wait or get 429.
- A change of password ends the token that it was sent with, so a retry gets 401. If its reply is
  lost, the member logs in with the new password.
- Once someone's role is lowered, a retry of an earlier write gets 409 `already_done`, and not its
  first reply.

### Schedules
- Ids of flights, aircraft, types and airports are 1 to 32 capital letters, digits, - or _. A
  schedule's name has 1 to 200 characters. No single price is over one crore.
- A flight departs on one of the schedule's days, in Indian time, and lasts at most a day. Its id is
  unique in the schedule, so a daily flight needs one for each day.
- Until an aircraft is `ready`, it's parked at `starts_at`, and is maintained if that's a base.
- A repeat in `barred_airports` or `allowed_types` changes nothing, but counts toward the list's
  100 or 8. A barred airport needn't appear in the schedule. An aircraft may stand at one.
- `too_many_flights` comes ahead of an upload's other 422s. A malformed upload gets 400, however
  many flights it has.
- A schedule can't be edited. To change its flights, prices or limits, upload another.
- A removed schedule is gone at once. If its history is long, that's cleared from the store in the
  background, even across a restart.
- A schedule's own times are shown in Indian time. The service's, such as `held_until`, are in UTC.

### Groups
- Two routes meet if their aircraft are on the ground at one airport in the same minute, and at
  least one has a flight still to come. Time before an aircraft is `ready` doesn't count, nor does
  time after the minute of its `ends_by`. No other limit affects groups.
- A group is smaller than was asked for only if no other free aircraft meets it.
- An aircraft's chance of starting a group goes by (wins + 1) / (tries + 2). Its chance of joining
  one goes by that, and by the same figure for it beside each member. Every claim is a try. A win
  goes to the aircraft whose flights changed, whatever the size of the saving.

### Claims
- A claim stays open after its hold lapses, until it's used or released, even if its aircraft have
  changed. A late proposal still counts, unless they have changed or another claim holds one.
- The solver's own later claim counts as another, so that too gets 409 `aircraft_held`.
- A renewal is first refused as `GET /claims/:id` would be, then for a malformed body, and then with
  `aircraft_held`.
- Only its solver may read a claim, renew it or propose on it. They aren't told if a planner ends
  it.
- If the clock goes back and revives a hold on aircraft that were claimed again, neither claim can
  be used or renewed until one is released or lapses.
- Writes wait for one another, whichever schedule they're in.

### Proposals
- An aircraft that a proposal doesn't mention still has to be unchanged since the claim. One that
  changed and changed back counts as changed.
- A refused proposal changes nothing, and leaves the claim open.
- If several limits or other rules of flying are broken, any one may be named. A broken limit comes
  ahead of `no_saving`, and after a proposal's 409s.
- A saving may leave more passengers behind, since their fares are counted. Crews aren't considered,
  and an aircraft may end far from a base and due for maintenance, unless a limit prevents it.
