// Floods the built server with the costliest reports that it accepts.
import json
import tasks
import ./built_server { hire, judge_as_scam, kill, log_in, mark_harmless, report, start }
import ./loads { fill_quota, long_links, many_links }

type Shape = long_message | many_details | long_details

fn Shape.message(self, unique: Str) -> Text {
  match self {
    :long_message => "a".repeat(99_000)
    :many_details => many_links(unique)
    :long_details => long_links(unique)
  }
}

fn main() {
  server = start()
  boss = log_in("boss")
  id = report(boss, "evil.com mycu.org")
  _ = judge_as_scam(boss, id)

  // Together, their details are larger than the memory that one request may use.
  shapes: List<Shape> = [:long_message, :many_details, :long_details, :long_details, :long_details]
  tellers = List.filled_by(shapes.size, i => hire(boss, "t{i}"))
  _ = tasks.map_index(
    shapes.size,
    i => fill_quota(tellers[i], count => shapes[i].message("t{i}/{count.zero_pad(8)}")),
  )

  // Everyone else can still report, read about the campaign and split it.
  _ = report(boss, "evil.com")
  for reply in [
    boss.get_json<json.RawJson>("/warnings"),
    boss.get_json<json.RawJson>("/campaigns/{id}"),
  ] {
    if not reply.text().contains("evil[.]com") { panic("the campaign's shared detail isn't shown") }
  }

  mark_harmless(boss, "mycu.org")
  kill(server)
}
