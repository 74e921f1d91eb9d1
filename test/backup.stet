// Backs the data up and restores it, by running the very commands that README.md gives.
import exec
import io
import json { Json }
import web
import ./built { Created }

const readme: [u8] = embed "../README.md"
const monday: [u8] = embed "../examples/monday.json"

data Plan is Json { cost: Int }
data Change is Json { solver: Text, saving: Int }
data History is Json { changes: List<Change> }

// Runs the first block of commands under this heading, and returns whether they succeeded.
fn follow(heading: Str) -> Bool {
  text = readme.utf8_lossy()
  section = text.cut_text("### {heading}\n").1 else panic("README.md has no such steps")
  block = section.cut_text("```sh\n").1 else panic("the steps have no commands")
  exec.run(exec.any_shell("sh", block.cut_text("```").0)).output_if_ok() is not none
}

fn data_files() -> List<(Text, List<u8>)> {
  io.list_names("data").map(name => (name, io.read("data/{name}")))
}

// Wherever a backup is cut short, restoring it has to fail and leave the data as it was.
fn restore_from_cut_copies() {
  (whole, before) = (io.read("backup.tar.gz"), data_files())
  for missing in 1..whole.size by 97 {
    io.save("backup.tar.gz", whole[..whole.size - missing])
    if follow("Restoring") { panic("a part of a backup was restored") }
    if data_files() != before { panic("a restore that failed changed the data") }
  }

  io.save("backup.tar.gz", whole)
}

fn main() {
  var server = built.start(:one_gigabyte)
  (asha, ravi) = (built.admin(), built.new_solver("ravi"))
  schedule = asha.post_json<Created>("/schedules", monday.utf8_lossy()).id
  held = ravi.post_json<Created>("/schedules/{schedule}/claims", `{}`).id
  swap = `{"routes":{"VT-AAA":["XY201","XY202"],"VT-BBB":["XY101","XY102","XY203"]}}`
  _ = ravi.post("/claims/{held}/proposal", :json(swap))

  built.stop(server)
  if not follow("Backing up") { panic("the backup failed") }
  server = built.start(:one_gigabyte)
  _ = asha.request("/schedules/{schedule}", web.Request { method: "DELETE" })

  built.stop(server)
  restore_from_cut_copies()
  if not follow("Restoring") { panic("the restore failed") }
  server = built.start(:one_gigabyte)
  if asha.get_json<Plan>("/schedules/{schedule}").cost != 2_735_000 {
    panic("the plan's cost is wrong")
  }

  history = asha.get_json<History>("/schedules/{schedule}/changes")
  if history.changes != [Change { solver: "ravi", saving: 390_000 }] {
    panic("the history is wrong")
  }

  // Writes can be saved again.
  _ = asha.post_json<Created>("/schedules", monday.utf8_lossy())
  built.stop(server)
}
