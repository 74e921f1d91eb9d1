// The stored data, and the rules that every change to it follows.
import server/saved_state { Tx }
import server/store
import ./roles { Role }

pub type ScheduleName = Text where 1 <= it.char_count() <= 200

pub data Schedule { name: ScheduleName, uploaded_at: Moment }

pub type State { pub schedules: store.Table<Text, Schedule> = store.Table() }
pub State is store.Tables

pub const database = saved_state.Database<State>.new()

pub State is saved_state.Stored {
  keeps_members = true

  // This runs after every change, whichever route made it. If a rule is broken, nothing is saved.
  fn rules(before: State, after: State, edit tx: Tx) {
    // A new table won't compile until it's listed here.
    State { schedules } = after

    only_planners = schedules.all_changes(before.schedules, (_, was, now) => {
      (was is not none and now is not none) or tx.role >= Role.planner.rank
    })

    tx.guard_rule("only a planner adds or removes a schedule", only_planners)
  }
}
