// The planners' routes.
import json { Json }
import server/http { Created, Reply, Request, Response }
import server/verbs { Verbs }
import ./roles { Planner }
import ./state { database, Schedule, ScheduleName }

pub fn add_routes(edit router: http.Router<Text>) { router.write("POST /schedules", add_schedule) }

data Upload is Json { name: ScheduleName }
data Uploaded is Json { id: Text }

fn add_schedule(planner: Planner, request: Request, upload: Upload) -> Response {
  database.write(request, planner, (state, tx) => {
    id = tx.new_id()
    state.schedules.insert(id, Schedule { name: upload.name, uploaded_at: tx.now })
    Created(Uploaded { id }).respond()
  })
}
