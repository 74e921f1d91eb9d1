// Starts the built server on the data of the last build that had no limits. In before_limits/, Asha
// has uploaded examples/monday.json and claimed it. A scene can't do this, since it fakes the
// hashing of passwords.
import io
import json { Json, RawJson }
import web
import ./built

const old_data: [(Str, [u8])] = embed "before_limits/"

data Claim is Json { id: Text, schedule: Text, held_until: Moment }
data Claims is Json { claims: List<Claim> }
data Accepted is Json { saving: Int }

fn check_shown(reply: RawJson, cost: Int) {
  shown = reply.text()
  if json.parse(shown).at("cost").int() != cost { panic("a cost has changed") }

  // The two flags may show, but not as true.
  for limit in [
    "barred_airports", "max_flight_minutes", "allowed_types", "ends_at", "ends_by", "true",
  ] {
    if shown.contains(limit) { panic("a limit is shown that wasn't given") }
  }
}

fn main() {
  io.make_folders("data")
  for (name, contents) in old_data { io.save("data/{name}", contents) }

  server = built.start(:whole_machine, adds_admin: false)
  api = built.admin(password: "asha password")
  [open] = api.get_json<Claims>("/claims").claims else panic("the claim is gone")
  check_shown(api.get_json<RawJson>("/schedules/{open.schedule}"), 3_125_000)
  check_shown(api.get_json<RawJson>("/claims/{open.id}"), 2_635_000)

  renewal = web.Request { method: "PUT", body: :json(`{"hold_minutes":60}`) }
  renewed = json.decode<Claim>(api.request("/claims/{open.id}/hold", renewal).body)
  if not (59m < renewed.held_until - Clock.now() <= 60m) { panic("the hold wasn't renewed") }
  if api.get_json<Claims>("/claims").claims != [renewed] { panic("the new hold isn't listed") }

  swap = `{"routes":{"VT-AAA":["XY201","XY202"],"VT-BBB":["XY101","XY102","XY203"]}}`
  accepted = api.post_json<Accepted>("/claims/{open.id}/proposal", swap)
  if accepted.saving != 390_000 { panic("the saving is wrong") }
  built.stop(server, time_limit: 10s)
}
