// Helpers for the scripts that run the built server. The program's path is in PROGRAM, and its
// address in URL.
import exec
import json { Json }
import settings
import web

pub data Created is Json { id: Text }
pub data Claim is Json { id: Text, aircraft: List<Text> }
pub data Claims is Json { claims: List<Claim> }
data Session is Json { token: Text }

pub type Memory = one_gigabyte | whole_machine

const usual_password: Literal = "a long password"

// Starts the server with Asha as its admin, unless the data is to supply its own.
pub fn start(memory: Memory, adds_admin: Bool = true) -> exec.Child {
  var variables = List<exec.EnvVar>()
  if memory is :one_gigabyte {
    variables.push(exec.EnvVar { name: "STET_MEMORY", value: "1G" })
  }

  if adds_admin {
    variables.push(exec.EnvVar { name: "ADMIN_NAME", value: "asha" })
    variables.push(exec.EnvVar { name: "ADMIN_PASSWORD", value: "{usual_password}" })
  }

  program = settings.program("PROGRAM") else panic("PROGRAM isn't set")
  options = exec.Start { output: :pipe, settings: variables, overrides: exec.any_environment() }
  :started(server) = exec.start(program, options) else panic("the server didn't start")
  if Exec.stream(server, :output)?.next() is none { panic("the server didn't start") }
  server
}

pub fn stop(server: exec.Child, time_limit: Duration = 30s) {
  if exec.stop(server, :term, time_limit) is not :exited(0) {
    panic("the server didn't stop cleanly")
  }
}

fn enter(path: Url, name: Str, password: Str) -> web.Client {
  url = settings.url("URL") else panic("URL isn't set")
  login = json.object().put("name", name).put("password", password).finish()
  session = web.Client { site: web.site(url) }.post_json<Session>(path, login)
  web.Client { site: web.site(url), auth: web.bearer_from_secret(copy session.token, url) }
}

pub fn admin(password: Str = usual_password) -> web.Client { enter("/login", "asha", password) }

pub fn new_solver(name: Str) -> web.Client {
  solver = enter("/join", name, usual_password)
  _ = admin().request("/members/{name}/role", web.Request {
    method: "PUT",
    body: :json(`{"role":"solver"}`),
  })

  solver
}
