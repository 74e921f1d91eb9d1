import server/scenarios { anonymous, stored_rows }
import ./scenes { admin, sign_up, with_server }

with scenarios

test "only a planner uploads a schedule" {
  with_server(() => {
    expect anonymous().post("/schedules", `{"name":"March"}`).status() == 401
    expect sign_up("ravi").post("/schedules", `{"name":"March"}`).status() == 403
    expect admin().post("/schedules", `{"name":"March"}`).status() == 201
    expect stored_rows("schedules").size == 1
  })
}
