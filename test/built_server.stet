// Steps that the scripts share.
import exec
import json { Json }
import settings
import web

pub const password = "a long password"

// Starts the server, and waits until it says that it's ready.
pub fn start() -> exec.Child {
  program = settings.program("PROGRAM") else panic("PROGRAM isn't set")
  options = exec.Start {
    output: :pipe,
    env: [
      exec.Variable { name: "ADMIN_NAME", value: "boss" },
      exec.Variable { name: "ADMIN_PASSWORD", value: password },
    ],
    overrides: exec.any_environment(),
  }

  :started(server) = exec.start(program, options) else panic("the server didn't start")
  if Exec.stream(server, :output)?.next() is none { panic("the server didn't start") }
  server
}

pub fn kill(server: exec.Child) { _ = exec.stop(server, :kill, 0s) }

data Session is Json { token: Text }

pub fn log_in(name: Str) -> web.Client {
  url = settings.url("URL") else panic("URL isn't set")
  var api = web.Client { site: web.site(url) }
  login = json.object().put("name", name).put("password", password).finish()
  api.auth = web.bearer_from_secret(api.post_json<Session>("/login", login).token, url)
  api
}

// Adds a reporter at a branch of their own, and signs them in.
pub fn hire(boss: web.Client, name: Str) -> web.Client {
  account = json.object().put("name", name).put("password", password).put("role", "reporter")
  _ = boss.post_json<json.Tree>("/employees", account.put("branch", name).finish())
  log_in(name)
}

pub data Saved is Json { id: Text }

pub fn report_body(message: Str) -> Text { json.object().put("message", message).finish() }

// Returns the new report's id.
pub fn report(api: web.Client, message: Str) -> Text {
  api.post_json<Saved>("/reports", report_body(message)).id
}

// Returns the new verdict.
pub fn judge_as_scam(api: web.Client, report_id: Str) -> Saved {
  api.post_json<Saved>("/reports/{report_id}/verdicts", `{"finding":"scam","advice":"Delete it."}`)
}

pub fn mark_harmless(api: web.Client, address: Str) {
  _ = api.post_json<Saved>(
    "/harmless",
    json.object().put("kind", "web").put("value", address).finish(),
  )
}

// Returns the new rule's id.
pub fn make_rule(api: web.Client, site: Str, rule: Str) -> Text {
  body = json.object().put("site", site).put("rule", rule).finish()
  quickly(() => api.post_json<Saved>("/sites", body)).id
}

pub fn withdraw_rule(api: web.Client, id: Str) {
  _ = quickly(() => api.request("/sites/{id}", web.Request { method: "DELETE" }))
}

pub fn quickly<T: Owned, E>(request: fn() -> T fails E) -> T fails E {
  began = Clock.monotonic()
  reply = request()
  if Clock.monotonic() - began >= 5s { panic("a request took 5 s or more") }
  reply
}
