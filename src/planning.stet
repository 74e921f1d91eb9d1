// The planners' routes.
import json { Json }
import server/http { Created, Reply, Request, Response }
import server/verbs { Verbs }
import ./roles { Planner }
import ./state { database }
import ./upload { Upload }

pub fn add_routes(edit router: http.Router<Text>) {
  // The largest schedule takes about 10 MB, and more if it's indented.
  router.with(http.Options { max_body: 32 << 20, cpu: 5s }, group => {
    group.write("POST /schedules", add_schedule)
  })
}

data Uploaded is Json { id: Text, cost: Int }

fn add_schedule(planner: Planner, request: Request, given: Upload) -> Response {
  routes = request.compute(() => given.routes())
  database.write(request, planner, (state, tx) => {
    id = tx.new_id()
    cost = state.add_schedule(id, given.name, given.period(), routes, tx.now)
    Created(Uploaded { id, cost }).respond()
  })
}
