// Steps that the scripts share.
import exec
import json { Json }
import settings
import web

pub const password = "a long password"

// Starts the server, and waits until it says that it's ready.
pub fn start() -> exec.Child {
  program = settings.program("PROGRAM") else panic("PROGRAM isn't set")
  options = exec.Start {
    output: :pipe,
    env: [
      exec.Variable { name: "ADMIN_NAME", value: "boss" },
      exec.Variable { name: "ADMIN_PASSWORD", value: password },
    ],
    overrides: exec.any_environment(),
  }

  :started(server) = exec.start(program, options) else panic("the server didn't start")
  if Exec.stream(server, :output)?.next() is none { panic("the server didn't start") }
  server
}

data Session is Json { token: Text }

pub fn log_in(name: Str) -> web.Client {
  url = settings.url("URL") else panic("URL isn't set")
  var api = web.Client { site: web.site(url) }
  login = json.object().put("name", name).put("password", password).finish()
  api.auth = web.bearer_from_secret(api.post_json<Session>("/login", login).token, url)
  api
}

// Adds a reporter at a branch of their own, and signs them in.
pub fn hire(boss: web.Client, name: Str) -> web.Client {
  account = json.object().put("name", name).put("password", password).put("role", "reporter")
  _ = boss.post_json<json.Tree>("/employees", account.put("branch", name).finish())
  log_in(name)
}

pub fn quickly<T: Owned, E>(request: fn() -> T fails E) -> T fails E {
  began = Clock.monotonic()
  reply = request()
  if Clock.monotonic() - began >= 5s { panic("a request took 5 s or more") }
  reply
}
