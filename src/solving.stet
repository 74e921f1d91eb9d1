// The solvers' routes. Planners may use them too.
import json { Json }
import time
import server/http { Request }
import server/verbs { Verbs }
import ./paging
import ./roles { Solver }
import ./state { database }

pub fn add_routes(edit router: http.Router<Text>) { router.read("GET /schedules", list_schedules) }

data ScheduleEntry is Json { id: Text, name: Text, first_day: time.Date, days: Int }
data SchedulePage is Json { schedules: List<ScheduleEntry>, next: Text? }

// Solvers see which schedules there are, newest first, but only the parts that they claim.
fn list_schedules(_: Solver, request: Request, wanted: paging.Wanted) -> SchedulePage {
  database.read(request, state => {
    page = state.schedules.all().reversed().page(wanted.from, wanted.limit, (id, schedule) => {
      period = schedule.period
      ScheduleEntry { id, name: schedule.name, first_day: period.first_day, days: period.days }
    })

    SchedulePage { schedules: page.items, next: page.next }
  })
}
