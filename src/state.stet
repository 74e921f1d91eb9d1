// The stored data, and the rules that every change to it follows.
import server/saved_state { Tx }
import server/store
import ./calendar { Period }
import ./roles { Role }
import ./route { Route }

pub type ScheduleName = Text where 1 <= it.char_count() <= 200

pub data Schedule { name: ScheduleName, period: Period, uploaded_at: Moment, uploaded_cost: Int }

// One aircraft's part of a plan.
pub data Assignment { route: Route }

pub type State {
  pub schedules: store.Table<Text, Schedule> = store.Table(),
  pub assignments: store.Table<(Text, Text), Assignment> = store.Table(),  // by schedule and tail
}

pub State is store.Tables

pub const database = saved_state.Database<State>.new()

// Returns the plan's cost.
pub fn State.add_schedule(
  edit self,
  id: Str,
  name: ScheduleName,
  period: Period,
  routes: [Route],
  now: Moment,
) -> Int {
  uploaded_cost = routes.sum(route => route.cost().total())
  @schedules.insert(id, Schedule { name, period, uploaded_at: now, uploaded_cost })
  for route in routes {
    @assignments.insert((id, route.aircraft.tail), Assignment { route })
  }

  uploaded_cost
}

pub State is saved_state.Stored {
  keeps_members = true

  // This runs after every change, whichever route made it. If a rule is broken, nothing is saved.
  fn rules(before: State, after: State, edit tx: Tx) {
    // A new table won't compile until it's listed here.
    State { schedules, assignments: _ } = after

    only_planners = schedules.all_changes(before.schedules, (_, was, now) => {
      (was is not none and now is not none) or tx.role >= Role.planner.rank
    })

    tx.guard_rule("only a planner adds or removes a schedule", only_planners)
  }
}
