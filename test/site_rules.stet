// Runs rules for a whole site on the built server, with 10,000 reports that each have their own
// link.
import exec
import json { Json }
import tasks
import web
import ./built_server { hire, log_in, quickly, start }

data Saved is Json { id: Text }
data Suggestion { site: Text, campaigns: Int }
data Suggestions is Json { items: List<Suggestion> }
data Counted { reports: Int }
data Counts is Json { items: List<Counted> }

const report_count = 10_000

fn report(api: web.Client, path: Int) -> Text {
  api.post_json<Saved>("/reports", json.object().put("message", "toll-pay.top/{path}").finish()).id
}

fn make_rule(api: web.Client, rule: Str) -> Text {
  body = json.object().put("site", "toll-pay.top").put("rule", rule).finish()
  quickly(() => api.post_json<Saved>("/sites", body)).id
}

fn withdraw_rule(api: web.Client, id: Str) {
  _ = quickly(() => api.request("/sites/{id}", web.Request { method: "DELETE" }))
}

fn check_apart(api: web.Client) {
  suggested = quickly(() => api.get_json<Suggestions>("/sites/suggestions")).items
  if suggested != [Suggestion { site: "toll-pay[.]top", campaigns: report_count }] {
    panic("each report should be a campaign of its own")
  }
}

fn check_joined(api: web.Client) {
  for list in ["campaigns", "warnings"] {
    if quickly(() => api.get_json<Counts>("/{list}")).items != [Counted { reports: report_count }] {
      panic("there should be one campaign and one warning, with every report")
    }
  }
}

fn main() {
  var server = start()
  boss = log_in("boss")
  tellers = ["ann", "bob", "cat"].map(name => hire(boss, name))
  first = report(tellers[0], 0)
  _ = tasks.map_index(9, lane => {
    for path in 1 + lane..report_count by 9 { _ = report(tellers[lane % 3], path) }
  })

  _ = boss.post_json<Saved>("/reports/{first}/verdicts", `{"finding":"scam","advice":"Don't pay"}`)
  check_apart(boss)
  withdraw_rule(boss, make_rule(boss, "harmless"))
  rule = make_rule(boss, "link")
  check_joined(boss)

  _ = exec.stop(server, :kill, 0s)
  server = start()
  check_joined(boss)
  withdraw_rule(boss, rule)
  check_apart(boss)
  _ = exec.stop(server, :kill, 0s)
}
