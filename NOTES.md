# Notes

## Open questions
- Restoring a backup takes the accounts back with it, so passwords and tokens that were ended since
  work again, despite rule 17, and a lowered admin is an admin again. README.md has the operator
  redo those changes. Is that enough, or should a restore end every token?

## Rules that must always hold
1. Every flight has exactly one aircraft. None is dropped, flown twice or altered.
2. An aircraft is always at the right airport, with time to turn around.
3. No aircraft goes more nights without maintenance than its type allows.
4. The plan changes only when it gets strictly cheaper, by the service's own prices.
5. A proposal never overwrites a change that was made after its claim.
6. While a solver holds some aircraft, nobody else is given them or changes them.
7. Planners see every accepted change, and the savings add up to the fall in the plan's cost.
8. A planner's list shows every open claim in the schedule, with its true solver, and no other
   claim.
9. Ending a claim changes no plan, no history and no other claim, and an ended claim can never
   change the plan.
10. A solver can't end another's claim, or learn who holds an aircraft.
11. No plan ever breaks a limit that its upload gave, however many changes are merged.
12. Limits change no price, and never refuse an improvement that keeps them.
13. A solver can tell from its claim alone whether a proposal keeps the limits.
14. Renewing a hold changes no plan, no history and no other claim.
15. A hold lasts until the `held_until` that its solver and the planners are shown, and no longer,
    unless its claim is ended first.
16. Only an admin can lower an admin, and at least one admin always remains.
17. A token or password from before a password change never works after it, unless that password is
    chosen again. Even then, the earlier tokens stay ended.
18. A renewal that gets 200 has really set the hold that it shows.

## Other rules
- The service serves one airline. Every planner sees every schedule, and every solver may claim in
  any of them, and so learn its demand and fares. A solver isn't told who changed an aircraft.
- Anyone may join under any free name, even an email address or one that looks like a member's.
  Nothing verifies it.
- A password has 8 to 4,096 characters, and can't be a common one or the member's own name. A new
  one is checked before the old one is. After several wrong old passwords, tries wait or get 429.
- A change of password ends the token that it was sent with, so a retry gets 401. If its reply is
  lost, the member logs in with the new password.
- Maintenance is both a rule and a cost. A type of aircraft may go only so many nights in a row
  without a stay at one of its bases, and each night without one may also have a price. An upload
  with an aircraft that's already overdue is refused.
- A night is 22:00 to 06:00 in India, at every base. The night that ends on the first morning is
  taken as over, so only a later `ready` keeps a 00:30 flight from an aircraft in maintenance.
- A saving may leave more passengers behind, since their fares are counted.
- Where no limit is given, any type may fly any flight and an aircraft may end anywhere, even far
  from a base and due for maintenance. Crews are outside the service.
- A repeat in `barred_airports` or `allowed_types` changes nothing, but counts toward the list's
  100 or 8. A barred airport needn't appear in the schedule. An aircraft may stand at one.
- If several limits or other rules of flying are broken, any one may be named. A broken limit comes
  ahead of `no_saving`, and after a proposal's 409s.
- Two routes meet if their aircraft are on the ground at one airport in the same minute, and at
  least one has a flight still to come. Time before an aircraft is `ready` doesn't count, nor does
  time after the minute of its `ends_by`. No other limit affects groups. In a group, each aircraft
  meets at least one other, and all are linked.
- Writes wait for one another, whichever schedule they're in. 16 solvers who keep claiming in one
  schedule hold up the others' writes by less than two seconds, however few of its routes meet.
- The service chooses the group. It's smaller than was asked for if no other free aircraft meets it.
- An aircraft's chance of starting a group goes by (wins + 1) / (tries + 2). Its chance of joining
  one goes by that, and by the same figure for it beside each member. Every claim is a try. A win
  goes to the aircraft whose flights changed, whatever the size of the saving.
- An aircraft that a proposal doesn't mention keeps its flights, but still has to be unchanged since
  the claim. One that changed and changed back counts as changed.
- An accepted proposal ends its claim. A refused one changes nothing, and leaves the claim open.
- A claim stays open after its hold lapses, until it's used or released. A late proposal still
  counts, unless its aircraft have changed or another claim holds them.
- A lapsed hold can be renewed on the same terms, and the solver's own later claim counts as
  another, so that too gets 409 `aircraft_held`. Once that claim lapses or is released, the renewal
  can be tried again.
- A renewal is first refused as `GET /claims/:id` would be, then for a malformed body, and then with
  `aircraft_held`.
- A solver may have 50 claims open, each holding up to 8 aircraft for up to eight hours at a time,
  and may renew them without end. Making a solver a newcomer again releases theirs.
- A planner or an admin may end anyone's claim, lapsed or not, just as if its solver had released
  it. That solver isn't told, and may claim again. Only its solver may read it, renew it or propose
  on it.
- A lapsed claim whose aircraft have changed can't be used or renewed, but it's open, and listed,
  until it's released.
- Once someone's role is lowered, a retry of an earlier write gets 409 `already_done`, and not its
  first reply. A renewal is judged afresh, as always.
- If the clock goes back and revives a hold on aircraft that were claimed again, neither claim can
  be used or renewed until one is released or lapses.
- A well-formed upload of up to 96 MiB with over 50,000 flights gets 422 `too_many_flights`, ahead
  of any other 422. A malformed one gets 400, however many it has.
- A schedule can't be edited. To change its flights, prices or limits, upload another.
- A removed schedule is gone at once. If its history is long, that's cleared from the store in the
  background, even across a restart.
- A flight departs on one of the schedule's days, in Indian time, and lasts at most a day. Its id is
  unique in the schedule, so a daily flight needs one for each day.
- Until an aircraft is `ready`, it's parked at `starts_at`, and is maintained if that's a base.
- The data folder may only be copied or replaced after a clean stop. Nothing enforces that.
- Ids of flights, aircraft, types and airports are 1 to 32 capital letters, digits, - or _. No
  single price is over one crore.
- A schedule's own times are shown in Indian time. The service's, such as `held_until`, are in UTC.
