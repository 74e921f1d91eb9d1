import server/scenarios
import ./scenes { admin, appoint, monday, sign_up, upload, with_server }

with scenarios

test "solvers see which schedules there are, and newcomers don't" {
  with_server(() => {
    _ = upload(admin(), monday())
    newer = upload(admin(), monday().replace("A Monday", "Another Monday"))
    listed = appoint("ravi", "solver").get("/schedules")
    expect listed.int_at("schedules.size") == 2 and not listed.contains("cost")
    expect "/schedules/{listed.text_at("schedules.0.id")}" == newer
    expect sign_up("nita").get("/schedules").status() == 403
  })
}
