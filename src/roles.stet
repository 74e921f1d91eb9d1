// Who may do what. Each role includes the ones before it.
import json { Json }
import server/http
import server/verbs

// The ranks are saved with the accounts, so they can't be renumbered.
pub table Role | rank: Int {
  newcomer     | 0
  solver       | 1
  planner      | 2
  admin        | 3
}

pub Role is Json

pub fn Role.of_rank(rank: Int) -> Role {
  Role.all.first_where(role => role.rank == rank) else panic("only a Role's rank is ever saved")
}

// A route's first parameter says who may call it. main.stet makes planners the staff.
pub type Planner = http.Staff<Text>
pub type Solver = verbs.HasRole<Text, 1>
