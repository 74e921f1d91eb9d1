// Starts the built server on the data of the last build that had no limits. In before_limits/, Asha
// has uploaded examples/monday.json and claimed it. A scene can't do this, since it fakes the
// hashing of passwords.
import exec
import io
import json { Json, RawJson }
import settings
import web

const old_data: [(Str, [u8])] = embed "before_limits/"

data Session is Json { token: Text }
data Claim is Json { id: Text, schedule: Text, held_until: Moment }
data Claims is Json { claims: List<Claim> }
data Accepted is Json { saving: Int }

fn start() -> exec.Child {
  program = settings.program("PROGRAM") else panic("PROGRAM isn't set")
  options = exec.Start { output: :pipe, overrides: exec.any_environment() }
  :started(server) = exec.start(program, options) else panic("the server didn't start")
  if Exec.stream(server, :output)?.next() is none { panic("the server didn't start") }
  server
}

fn check_shown(reply: RawJson, cost: Int) {
  shown = reply.text()
  if json.parse(shown).at("cost").int() != cost { panic("a cost has changed") }

  // The two flags may show, but not as true.
  for limit in [
    "barred_airports", "max_flight_minutes", "allowed_types", "ends_at", "ends_by", "true",
  ] {
    if shown.contains(limit) { panic("a limit is shown that wasn't given") }
  }
}

fn main() {
  io.make_folders("data")
  for (name, contents) in old_data { io.save("data/{name}", contents) }

  url = settings.url("URL") else panic("URL isn't set")
  var api = web.Client { site: web.site(url) }, server = start()
  session = api.post_json<Session>("/login", `{"name":"asha","password":"asha password"}`)
  api.auth = web.bearer_from_secret(copy session.token, url)

  [open] = api.get_json<Claims>("/claims").claims else panic("the claim is gone")
  check_shown(api.get_json<RawJson>("/schedules/{open.schedule}"), 3_125_000)
  check_shown(api.get_json<RawJson>("/claims/{open.id}"), 2_635_000)

  renewal = web.Request { method: "PUT", body: :json(`{"hold_minutes":60}`) }
  renewed = json.decode<Claim>(api.request("/claims/{open.id}/hold", renewal).body)
  if not (59m < renewed.held_until - Clock.now() <= 60m) { panic("the hold wasn't renewed") }
  if api.get_json<Claims>("/claims").claims != [renewed] { panic("the new hold isn't listed") }

  swap = `{"routes":{"VT-AAA":["XY201","XY202"],"VT-BBB":["XY101","XY102","XY203"]}}`
  accepted = api.post_json<Accepted>("/claims/{open.id}/proposal", swap)
  if accepted.saving != 390_000 { panic("the saving is wrong") }
  if exec.stop(server, :term, 10s) is not :exited(0) { panic("the server didn't stop cleanly") }
}
