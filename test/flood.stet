// Floods the built server with the costliest reports that it accepts.
import error
import exec
import json { Json }
import web
import ./built_server { log_in, start }

data Report is Json { id: Text }

fn report(api: web.Client, message: Str) -> Report {
  api.post_json<Report>("/reports", json.object().put("message", message).finish())
}

fn links(path: Str) -> Text { List.filled_by(499, i => "a.co/{i}/{path}").join(" ") }

fn main() {
  server = start()
  boss = log_in("boss")
  id = report(boss, "evil.com").id

  // Tidying spells this character out, in six times as many bytes.
  for number in 0..600 {
    _ = report(
      boss,
      "evil.com {links("{number}{"㌖".repeat(55)}")}",
    ) catch error.Error { status: 409, .. } {
      break
    }
  }

  _ = boss.get("/campaigns/{id}")
  _ = exec.stop(server, :kill, 0s)
}
