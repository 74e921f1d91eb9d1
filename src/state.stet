// The stored data. guards.stet has the rules that every change to it follows.
import server/saved_state { Tx }
import server/store
import ./calendar { Period }
import ./coverage { repeats_no_flight }
import ./fleet { Flight, FlightId, Tail }
import ./guards
import ./invariants
import ./route { cost_of, has_distinct_ids, has_no_overdue_start, Route, times_flown, total_cost }
import ./track_record { Outcome, TrackRecord }

pub type ScheduleName = Text where 1 <= it.char_count() <= 200

pub data Schedule {
  name: ScheduleName,
  period: Period,
  uploaded_at: Moment,
  uploaded_cost: Int,
  cost: Int,
  keep_ends: Bool = false,  // As many aircraft of each type end at each airport as in the upload.
}

// One aircraft's part of a plan. `version` goes up by one whenever its flights change.
pub data Assignment { route: Route, version: Int = 0 }

pub data Claimed { tail: Tail, version: Int }

// What users call a claim: the portion of a schedule that a solver has been given. It has this name
// because `claim` is Stet's keyword for what's proved, and can't name a variable. Once `held_until`
// has come, others may claim these aircraft too.
pub data Portion { schedule: Text, solver: Text, aircraft: List<Claimed>, held_until: Moment }
  where every later in 0..@aircraft.size {
    every earlier in 0..later { @aircraft[earlier].tail != @aircraft[later].tail }
  }

pub fn Portion.tails(self) -> List<Tail> { @aircraft.map(claimed => claimed.tail) }

pub fn Portion.is_holding(self, now: Moment) -> Bool { now < @held_until }

// The key of the assignment of the aircraft at `index`.
pub fn Portion.key(self, index: Int) -> (Text, Text) {
  require 0 <= index < @aircraft.size

  // The code and its claims both call this, so only this claim would notice a slip in it.
  claim result.0 == @schedule and result.1 == @aircraft[index].tail

  (@schedule, @aircraft[index].tail)
}

pub data PortionIndexes { schedule: store.Index<Text>, solver: store.Index<Text> }

pub PortionIndexes is store.Indexes<Text, Portion> {
  fn add_keys(edit self, _id: Text, portion: Portion) {
    @schedule.add(portion.schedule)
    @solver.add(portion.solver)
  }
}

pub data Move { flight: FlightId, from: Tail, to: Tail }

// An accepted proposal. `solver` is a name, and `cost` is the whole plan's cost afterward.
pub data Change { at: Moment, solver: Text, saving: Int, cost: Int, moves: List<Move> }

// A history has no limit, and one change may move 50,000 flights. Other writers wait while it's
// removed, so one write takes only this many changes.
pub const max_changes_removed = 25

// The aircraft whose flights it changed.
pub fn Change.tails(self) -> List<Tail> {
  claim every tail: Tail {
    result.has(tail) == any move in @moves { move.from == tail or move.to == tail }
  }

  var tails = List<Tail>()
  for move in @moves {
    tails.push_unique(move.from)
    tails.push_unique(move.to)
  }

  tails.sorted()
}

// A schedule that has been removed, and still has some history. The next part goes at `due`.
pub data Removal { due: Moment }

pub data RemovalIndexes { due: store.Due }

pub RemovalIndexes is store.Indexes<Text, Removal> {
  fn add_keys(edit self, _id: Text, removal: Removal) { @due.add(removal.due) }
}

pub type State {
  pub schedules: store.Table<Text, Schedule> = store.Table(),
  pub assignments: store.Table<(Text, Text), Assignment> = store.Table(),  // by schedule and tail
  pub records: store.Table<(Text, Text), TrackRecord> = store.Table(),     // by schedule and tail
  pub claims: store.Table<Text, Portion, store.InMemory, PortionIndexes> = store.Table(),
  pub changes: store.Table<(Text, Int), Change> = store.Table(),  // by schedule and number, from 1
  pub removals: store.Table<Text, Removal, store.InMemory, RemovalIndexes> = store.Table(),
}

pub State is store.Tables

pub const database = saved_state.Database<State>.new()

// Each route is stored under its own aircraft's tail.
pub spec fn State.is_filed_by_tail(self) -> Bool {
  every key: (Text, Text) {
    if @assignments.row(key) is some(row) { row.route.aircraft.tail == key.1 }
  }
}

// The stored plan gives that flight to that aircraft.
pub spec fn State.assigns(self, schedule: Str, tail: Str, flight: Str) -> Bool {
  @assignments.row((schedule, tail)) is some(row) and row.route.flies(flight)
}

pub fn State.keeps_ends(self, id: Str) -> Bool {
  claim @schedules.row(id) is some(schedule) and result == schedule.keep_ends

  @schedules.get(id)?.keep_ends else panic("a claim is removed along with its schedule")
}

// Returns the plan's cost.
pub fn State.add_schedule(
  edit self,
  id: Str,
  name: ScheduleName,
  period: Period,
  routes: [Route],
  now: Moment,
  keep_ends: Bool = false,
) -> Int {
  proved require has_distinct_ids(routes)
  proved require has_no_overdue_start(routes)
  claim invariants.none_start_overdue(old self, self)
  claim result == routes.sum(route => cost_of(route))
  claim (old @schedules).row(id) is none and @schedules.differs_only_at(old @schedules, id)
  claim @schedules.row(id)
    == Schedule { name, period, uploaded_at: now, uploaded_cost: result, cost: result, keep_ends }

  // Each route is stored under its own tail, and nothing else is stored or replaced.
  claim every route in routes {
    @assignments.row((id, route.aircraft.tail)) == Assignment { route, version: 0 }
  }

  claim every key: (Text, Text) {
    @assignments.row(key) == (old @assignments).row(key)
      or ((old @assignments).row(key) is none
        and any route in routes { key == (id, route.aircraft.tail) })
  }

  claim every flight: Flight {
    @assignments.sum_change(old @assignments, row => row.route.flights.count_of(flight))
      == times_flown(routes, flight)
  }

  claim @assignments.sum_change(old @assignments, row => cost_of(row.route)) == result

  spec is_sound = invariants.has_no_orphans(old self) and repeats_no_flight(old @assignments)
  claim if is_sound { repeats_no_flight(@assignments) }

  uploaded_cost = total_cost(routes)
  @schedules.insert(id, Schedule {
    name,
    period,
    uploaded_at: now,
    uploaded_cost,
    cost: uploaded_cost,
    keep_ends,
  })

  for index, route in routes {
    invariant @assignments.sum_change(old @assignments, row => cost_of(row.route))
      == routes[..index].sum(done => cost_of(done))

    @assignments.insert((id, route.aircraft.tail), Assignment { route })
  }

  prove if is_sound { repeats_no_flight(@assignments) } by {
    coverage.kept_by_storing(@assignments, id, routes)
    coverage.kept_elsewhere(old @assignments, @assignments, id)
  }

  uploaded_cost
}

pub fn State.remove_schedule(edit self, id: Str, now: Moment) {
  // A new table won't compile until it's listed here.
  State { schedules: _, assignments: _, records: _, claims: _, changes: _, removals: _ } = self

  @schedules.remove(id)
  _ = @assignments.remove_range(:under(id))
  _ = @records.remove_range(:under(id))
  for claim_id in @claims.all_with_key(it => it.schedule, id).keys() { @claims.remove(claim_id) }

  @clear_history(id, now)
}

// Removes the next part of a removed schedule's history, and leaves any more for `next_due`.
pub fn State.clear_history(edit self, id: Str, next_due: Moment) {
  if @schedules.has(id) { panic("a schedule that's still there keeps its history") }

  _ = @changes.remove_range(:under(id), limit: max_changes_removed)
  if @changes.count_under(id) == 0 {
    @removals.remove(id)
  } else {
    @removals.put(id, Removal { due: next_due })
  }
}

// An aircraft has no row until it's first handed out.
pub fn State.record_of(self, schedule: Str, tail: Str) -> TrackRecord {
  @records.get((schedule, tail)) else TrackRecord {}
}

pub fn State.count_outcome(edit self, schedule: Str, outcome: Outcome, group: [Tail]) {
  claim every key: (Text, Text) {
    key.0 == schedule or @records.row(key) == (old @records).row(key)
  }

  for tail in group {
    var record = @record_of(schedule, tail)
    record.count(outcome, tail, group)
    @records.put((schedule, tail), record)
  }
}

pub State is saved_state.Stored {
  keeps_members = true

  // This runs after every change, whichever route made it. If a rule is broken, nothing is saved.
  fn rules(before: State, after: State, edit tx: Tx) {
    if not tx.skips_proof {
      // A new store starts out with these three, so they always hold. Other claims rely on them.
      proved require if before.is_filed_by_tail() { after.is_filed_by_tail() }
      proved require if invariants.has_no_orphans(before) { invariants.has_no_orphans(after) }
      proved require if invariants.has_no_orphans(before)
          and repeats_no_flight(before.assignments) {
        repeats_no_flight(after.assignments)
      }

      // Rule 1 in NOTES.md.
      proved require invariants.flights_are_kept(before, after)

      // Route's own claims are rule 2, and the rest of rule 3.
      proved require invariants.none_start_overdue(before, after)

      // Rules 4 and 7.
      proved require invariants.uploads_are_priced(before, after)
      proved require invariants.costs_only_fall(before, after)
      proved require invariants.changes_save_money(before, after)
      proved require invariants.history_follows_cost(before, after)

      // Rules 5 and 6.
      proved require invariants.fleets_are_kept(before, after)
      proved require invariants.versions_follow_routes(before, after)
      proved require invariants.claims_start_fresh(before, after, tx.user_id, tx.now)
      proved require invariants.changes_need_a_claim(before, after, tx.user_id, tx.now)

      // Rule 11. Route's own claims cover the other limits.
      proved require invariants.pins_are_kept(before, after)
      proved require invariants.ends_are_kept(before, after)

      // Rule 9, for a renewal.
      proved require invariants.renewals_change_nothing_else(before, after)
    }

    guards.check(before, after, edit tx)
  }
}
