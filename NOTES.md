# Notes

## Open questions
- **Is maintenance a rule or a cost?** The spec mentions overnight bases, but not what they demand.
  Here it's both. A type of aircraft may go only so many nights in a row without a stay at one of
  its bases, and each night without one may also have a price.
- **May an aircraft that's already overdue be uploaded?** Here it's refused. The alternative is to
  accept it, and keep it on the ground until it's been maintained.
- **When is "overnight"?** Here it's 22:00 to 06:00, Indian time, for every base. The night that
  ends on the first morning is taken as over, so a solver may give a 00:30 flight to an aircraft
  that the planner counted as maintained that night. Only a later `ready` prevents that.
- **Does it matter where an aircraft ends the schedule, or which type flies a route?** The spec
  doesn't say so. Here an aircraft may end anywhere, and any type may fly any flight in the
  published time. Range, runways and crews aren't known to the service. So a saving can leave an
  aircraft far from a base and due for maintenance, at no cost to this schedule. The alternative is
  to let a planner say where each aircraft has to end.
- **May a saving leave more passengers behind?** Here it may, if the smaller aircraft saves more
  than their fares. The alternative is to make seating them a rule.
- **What happens to a claim whose solver goes quiet?** Here it holds its aircraft for a limited
  time. A late proposal still counts, unless they've changed or another claim holds them.
- **How far is a solver trusted?** Here one may hold 400 aircraft for eight hours, and then claim
  them again. Planners can't see who holds what, and can only free them by dismissing that solver.
  By claiming and releasing, a solver can also read a whole schedule's demand and fares, and lower
  its aircraft's chances. The alternatives are a smaller share each, a list of claims for planners,
  and admitting solvers to one schedule at a time.
- **How does a planner know whom they're admitting?** Here anyone may join under any free name,
  even an email address or one that looks like a member's, and nothing verifies it. A planner has
  to hear from the person that the account is theirs. The alternative is to invite people.

## Rules that must always hold
1. Every flight has exactly one aircraft. None is dropped, flown twice or altered.
2. An aircraft is always at the right airport, with time to turn around.
3. No aircraft goes more nights without maintenance than its type allows.
4. The plan changes only when it gets strictly cheaper, by the service's own prices.
5. A proposal never overwrites a change that was made after its claim.
6. While a solver holds some aircraft, nobody else is given them or changes them.
7. Planners see every accepted change, and the savings add up to the fall in the plan's cost.

## Other rules
- The service serves one airline. Every planner sees every schedule, and every solver may claim in
  any of them. A solver isn't told who else holds an aircraft, or who changed it.
- Two routes meet if their aircraft are on the ground at one airport in the same minute, and at
  least one has a flight still to come. Time before an aircraft is `ready` doesn't count. In a
  group, each aircraft meets at least one other, and all are linked.
- The service chooses the group. It's smaller than was asked for if no other free aircraft meets it.
- An aircraft's chance of starting a group goes by (wins + 1) / (tries + 2). Its chance of joining
  one goes by that, and by the same figure for it beside each member. Every claim is a try. A win
  goes to the aircraft whose flights changed, whatever the size of the saving.
- An aircraft that a proposal doesn't mention keeps its flights, but still has to be unchanged since
  the claim. One that changed and changed back counts as changed.
- An accepted proposal ends its claim. A refused one changes nothing, and leaves the claim open.
- A claim stays open after its hold lapses, until it's used or released. A solver may have 50 open.
  Making a solver a newcomer again releases theirs.
- Once someone's role is lowered, a retry of an earlier write gets 409 `already_done`, and not its
  first reply.
- If the clock goes back and revives a hold on aircraft that were claimed again, neither claim can
  be used until one is released or lapses.
- A schedule can't be edited. To change its flights or prices, upload another.
- A removed schedule is gone at once. If its history is long, that's cleared from the store in the
  background, even across a restart.
- A flight departs on one of the schedule's days, in Indian time, and lasts at most a day. Its id is
  unique in the schedule, so a daily flight needs one for each day.
- Until an aircraft is `ready`, it's parked at `starts_at`, and is maintained if that's a base.
- Ids of flights, aircraft, types and airports are 1 to 32 capital letters, digits, - or _. No
  single price is over one crore.
- A schedule's own times are shown in Indian time. The service's, such as `held_until`, are in UTC.
