// Who may do what. Each role includes the ones before it.
import server/http

// The ranks are saved with the accounts, so they can't be renumbered.
pub table Role | rank: Int {
  newcomer     | 0
  solver       | 1
  planner      | 2
  admin        | 3
}

// A route's first parameter says who may call it. main.stet makes planners the staff.
pub type Planner = http.Staff<Text>
