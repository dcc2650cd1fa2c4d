// Times a lookup on the built server, with 10,000 reports that a rule links.
import exec
import json { Json }
import tasks
import web
import ./built_server { hire, log_in, start }

data Saved is Json { id: Text }
data Lookup is Json { reports: Int, verdict: Saved? }

const report_count = 10_000

fn report(api: web.Client, path: Int) -> Text {
  api.post_json<Saved>("/reports", json.object().put("message", "toll-pay.top/{path}").finish()).id
}

fn main() {
  server = start()
  boss = log_in("boss")
  (tellers, dan) = (["ann", "bob", "cat"].map(name => hire(boss, name)), hire(boss, "dan"))
  _ = boss.post_json<Saved>("/sites", `{"site":"toll-pay.top","rule":"link"}`)
  first = report(tellers[0], 0)
  _ = tasks.map_index(9, lane => {
    for path in 1 + lane..report_count by 9 { _ = report(tellers[path % 3], path) }
  })

  verdict =
    boss.post_json<Saved>("/reports/{first}/verdicts", `{"finding":"scam","advice":"Don't pay"}`)
  began = Clock.monotonic()
  found = dan.post_json<Lookup>("/lookup", `{"kind":"web","value":"toll-pay.top/unreported"}`)
  if Clock.monotonic() - began >= 1s { panic("the lookup took a second or more") }
  if found != Lookup { reports: report_count, verdict } {
    panic("the lookup should give every report, and the verdict")
  }

  _ = exec.stop(server, :kill, 0s)
}
