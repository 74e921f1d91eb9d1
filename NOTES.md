# Notes

## Open questions
- **Is maintenance a rule or a cost?** The spec mentions overnight bases, but not what they demand.
  Here it's both. A type of aircraft may go only so many nights in a row without a stay at one of
  its bases, and each night without one may also have a price.
- **When is "overnight"?** Here it's 22:00 to 06:00, Indian time, for every base.
- **Does it matter where an aircraft ends the schedule, or which type flies a route?** The spec
  doesn't say so. Here an aircraft may end anywhere, and any type may fly any flight in the
  published time. Range, runways and crews aren't known to the service.
- **What happens to a claim whose solver goes quiet?** Here it holds its aircraft for a limited
  time. A late proposal still counts, unless they've changed or another claim holds them.

## Rules that must always hold
1. Every flight has exactly one aircraft. None is dropped, flown twice or altered.
2. An aircraft is always at the right airport, with time to turn around.
3. No aircraft goes more nights without maintenance than its type allows.
4. The plan changes only when it gets strictly cheaper, by the service's own prices.
5. A proposal never overwrites a change that was made after its claim.
6. While a solver holds some aircraft, nobody else is given them or changes them.
7. Planners see every accepted change, and the savings add up to the fall in the plan's cost.
