# Reviews

## 2027-01-08, at 659a864
**No bug found.**

### What was tried, on the built program
- Renewals with odd bodies, by every kind of caller, and after the claim had lapsed, been taken
  over, changed, been ended or lost its schedule. Retries, and ten kills in the middle of renewing.
- 40 races between a lapsed hold's renewal and a new claim, some with a late proposal or a planner
  ending the claim. No aircraft was ever held twice.
- 2,500 random uploads and some 17,000 proposals at the edges of the turnaround, maintenance and
  limit rules, against a model written from README.md. All agreed on what's accepted and its price.
- 50,000 flights with every limit, on 2, 8 and 1,000 aircraft, in up to 96 MiB; 1,000 aircraft of
  which none meet; and 50 changes of some 44,000 moves each. No request by itself took over 1.3 s.
- Odd names, times and cursors, and paging through claims and long histories.

Not tried: disk faults, or a clock that goes back.

### For the owner to decide
1. **A retry can show a hold that's gone.** Ravi renews for 60 minutes with an `idempotency-key`,
   and Asha ends his claim. His retry gets 200, with an hour still to run. It does too if he has
   since shortened the hold. The ticket asks for the first reply, but a solver program that uses one
   key for all its renewals gets 200 each time and renews nothing. Should README.md warn of that?
2. **Each renewal with a key keeps a copy of the whole claim in memory for a day.** For 8 aircraft
   with a month of 6 flights a day, that's 268 KB, and 4,000 renewals took 1.2 GB. With
   `STET_MEMORY=1G`, the server library stopped keeping large replies after 1,488 renewals, which is
   about one a minute for a day. Retries then got 409 `already_done`, well under the 1 MiB that
   NOTES.md gives, and so did another solver's retry of a new claim. No write was lost or done
   twice. Is that acceptable, if programs will renew on a timer?
3. **One solver can hold 400 aircraft for good,** by renewing 50 claims of 8. In a fleet of that
   size, everyone else gets `nothing_to_claim` until a planner steps in, as README.md warns.
4. **A name can pass for a member's.** `rаvi`, with a Cyrillic `а`, joined beside `ravi`, and
   planners' lists show only the name. README.md warns of it.
5. **The night before the first day isn't protected.** An aircraft at its base with no `ready` was
   given a flight at 00:30. README.md warns of it.
6. **A far too large upload gets a confusing refusal.** 550,000 flights in 85 MB get 500 `unsure`
   ("it may have been done"), at the library's limit on a request's memory. 200,000 get 422
   `too_many_flights`, so a real schedule is unlikely to meet this.
