# Reviews

## 2027-01-08, at 659a864
**No bug found.**

### What was tried, on the built program
- Renewals with odd bodies, by every kind of caller, and after the claim had lapsed, been taken
  over, changed, been ended or lost its schedule. Retries, and ten kills in the middle of renewing.
- 40 races between a lapsed hold's renewal and a new claim, some with a late proposal or a planner
  ending the claim. No aircraft was ever held twice.
- 2,500 random uploads and some 17,000 proposals at the edges of the turnaround, maintenance and
  limit rules, against a model written from README.md. All agreed on what's accepted and its price.
- 50,000 flights with every limit, on 2, 8 and 1,000 aircraft, in up to 96 MiB; 1,000 aircraft of
  which none meet; and 50 changes of some 44,000 moves each. No request by itself took over 1.3 s.
- Odd names, times and cursors, and paging through claims and long histories.

Not tried: disk faults, or a clock that goes back.

### For the owner to decide
1. **A retry can show a hold that's gone.** Ravi renews for 60 minutes with an `idempotency-key`,
   and Asha ends his claim. His retry gets 200, with an hour still to run. It does too if he has
   since shortened the hold. The ticket asks for the first reply, but a solver program that uses one
   key for all its renewals gets 200 each time and renews nothing. Should README.md warn of that?
2. **Each renewal with a key keeps a copy of the whole claim in memory for a day.** For 8 aircraft
   with a month of 6 flights a day, that's 268 KB, and 4,000 renewals took 1.2 GB. With
   `STET_MEMORY=1G`, the server library stopped keeping large replies after 1,488 renewals, which is
   about one a minute for a day. Retries then got 409 `already_done`, well under the 1 MiB that
   NOTES.md gives, and so did another solver's retry of a new claim. No write was lost or done
   twice. Is that acceptable, if programs will renew on a timer?
3. **One solver can hold 400 aircraft for good,** by renewing 50 claims of 8. In a fleet of that
   size, everyone else gets `nothing_to_claim` until a planner steps in, as README.md warns.
4. **A name can pass for a member's.** `rаvi`, with a Cyrillic `а`, joined beside `ravi`, and
   planners' lists show only the name. README.md warns of it.
5. **The night before the first day isn't protected.** An aircraft at its base with no `ready` was
   given a flight at 00:30. README.md warns of it.
6. **A far too large upload gets a confusing refusal.** 550,000 flights in 85 MB get 500 `unsure`
   ("it may have been done"), at the library's limit on a request's memory. 200,000 get 422
   `too_many_flights`, so a real schedule is unlikely to meet this.

## 2027-01-08, at 757a056
**No bug found.** This second review looked where the one above didn't.

### What was tried, on the built program
- Eight solvers improving one plan through 15 kills and restarts, with one of them made a newcomer
  and readmitted some 200 times. All 2,953 changes had the right solver and saving, and replaying
  their moves over the upload gave the final plan.
- Whether past success steers groups as NOTES.md says. Of 28 pairs, the one that kept winning was
  handed out 184 times in 300, where the formula gives 181.
- Data files cut short, corrupted, removed, replaced while in use and reached through a link, and a
  second server on the same data. A write that the disk has no room for, by a limit on file size.
- Filling 256 MB and 1 GB of memory with schedules, restarting, and then removing some to recover.
- 35,000 claims in one schedule of 1,000 aircraft, after which a claim took 0.12 s. Also 64 solvers
  at once, and eight of the largest uploads at once, in pairs that shared a key.
- Repeated and misspelt JSON fields, 4 MB proposals, names with URL punctuation, and giving roles.
- In a simulated scene, a clock set back by 2 seconds to 5 hours. After a step of 2 or 20 seconds,
  the planners' list showed a lapsed claim as `holding`, though its successor could still renew.

Not tried: power cuts, or restoring a backup.

### For the owner to decide
1. **An admin can never be removed, and no password can be changed.** Asha makes someone an admin.
   Lowering them again gets 403 `outranked`, and so does a try by a new admin from `ADMIN_NAME`.
   After a restart with another `ADMIN_PASSWORD`, Asha's old password works and the new one doesn't.
   So an admin who leaves, or whose password leaks, can read and remove every schedule for good.
   Do you want a way to shut them out?
2. **A claim can run out of time where almost no routes meet.** Take 1,000 aircraft with 50 flights
   each, at random times over 62 days, each flying between two airports of its own, except that one
   pair shares an airport. Claiming and releasing that pair soon takes 0.8 to 1 s a time. With
   32-character ids and full lists of bases and limits, 2 claims in 70 got 422 `over_cpu` while the
   pair was free. On a busy machine, 4 in 4 got it in place of `nothing_to_claim`. Other writes wait
   meanwhile: with 16 solvers asking again and again in a schedule like it, a renewal in another
   took 7.5 s, and with 64 it took 23 s. I didn't count this as a bug, since a real airline's
   aircraft share airports. With 400 at one hub and 64 solvers, nothing took a second.
3. **`GET /healthz` says 200 while nothing can be saved.** With data/ replaced by a copy while the
   server ran, writes got 503 until a restart, but the readiness check still passed a minute later.
   One or two uploads in the first 10 ms got 201, and were saved only in the old folder.
4. **After a crash, a journal that's cut short is taken as it is.** With half of it gone, the server
   started without those writes, and logged only that it had removed 935 bytes of an incomplete
   line. After a clean stop it refuses such damage. Should README.md say how to copy data/ safely?
