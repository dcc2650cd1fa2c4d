// Floods the built server with the costliest reports that it accepts.
import error
import exec
import json { Json }
import tasks
import web
import ./built_server { hire, log_in, start }

data Detail { value: Text }
data Report is Json { id: Text, details: List<Detail> }

fn report(api: web.Client, message: Str) -> Report {
  api.post_json<Report>("/reports", json.object().put("message", message).finish())
}

type Shape = long_message | many_details | long_details

fn Shape.message(self, unique: Str) -> Text {
  match self {
    :long_message => "a".repeat(99_000)
    :many_details => links(unique)
    :long_details => links(unique + "㌖".repeat(55))  // Tidying makes this six times as long.
  }
}

fn links(path: Str) -> Text { List.filled_by(499, i => "a.co/{i}/{path}").join(" ") }

// Files reports until one is refused for the quota.
fn flood(teller: web.Client, name: Str, shape: Shape) {
  var stored = 0
  loop {
    message = "evil.com {shape.message("{name}/{stored}")}"
    filed = report(teller, message) catch error.Error { code: "409", .. } { break }
    stored += message.size + filed.details.sum(detail => detail.value.size)
    if stored > 100_000_000 { panic("one employee stored over 100 MB") }
  }

  if stored < 25_000_000 { panic("an employee was refused too soon") }
}

fn main() {
  server = start()
  boss = log_in("boss")
  id = report(boss, "evil.com mycu.org").id
  _ = boss.post_json<json.Tree>("/reports/{id}/verdicts", `{"finding":"scam","advice":"Hang up"}`)

  // Together, their details are larger than the memory that one request may use.
  shapes: List<Shape> = [:long_message, :many_details, :long_details, :long_details, :long_details]
  tellers = List.filled_by(shapes.size, i => hire(boss, "t{i}"))
  _ = tasks.map_index(shapes.size, i => flood(tellers[i], "t{i}", shapes[i]))

  // Everyone else can still report, read about the campaign and split it.
  _ = report(boss, "evil.com")
  for reply in [
    boss.get_json<json.RawJson>("/warnings"),
    boss.get_json<json.RawJson>("/campaigns/{id}"),
  ] {
    if not reply.text().contains("evil[.]com") { panic("the campaign's shared detail isn't shown") }
  }

  _ = boss.post_json<json.Tree>("/harmless", `{"kind":"web","value":"mycu.org"}`)
  _ = exec.stop(server, :kill, 0s)
}
