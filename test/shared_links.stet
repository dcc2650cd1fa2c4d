// Withdraws a `harmless` rule on the built server, from reports that all share many links.
import exec
import json { Json }
import tasks
import web
import ./built_server { hire, log_in, quickly, start }

data Saved is Json { id: Text }
data Standing { verdict: Saved, reports: Int }
data Campaign is Json { standing: List<Standing> }
data Warnings is Json { items: List<Standing> }

// How many reports there are, and how many links they share.
const shapes = [(1_000, 100), (200, 499), (10_000, 20)]

fn check_withdrawal(boss: web.Client, tellers: [web.Client], reports: Int, links: Int) {
  site = "news{links}.com"
  message =
    json.object().put("message", List.filled_by(links, i => "{site}/p{i}").join(" ")).finish()
  first = tellers[0].post_json<Saved>("/reports", message).id
  _ = tasks.map_index(8, lane => {
    for _ in 1 + lane..reports by 8 {
      _ = tellers[lane % tellers.size].post_json<Saved>("/reports", message)
    }
  })

  verdict = boss.post_json<Saved>("/reports/{first}/verdicts", `{"finding":"scam","advice":"No"}`)
  whole = Standing { verdict, reports }
  rule = json.object().put("site", site).put("rule", "harmless").finish()
  id = quickly(() => boss.post_json<Saved>("/sites", rule)).id
  if boss.get_json<Warnings>("/warnings").items.any(it => it.verdict == verdict) {
    panic("the rule should take the warning down")
  }

  _ = quickly(() => boss.request("/sites/{id}", web.Request { method: "DELETE" }))
  check_whole(boss, first, whole)
  mark = json.object().put("kind", "web").put("value", "{site}/p0").finish()
  _ = quickly(() => boss.post_json<Saved>("/harmless", mark))
  check_whole(boss, first, whole)
}

fn check_whole(boss: web.Client, report: Str, whole: Standing) {
  if boss.get_json<Campaign>("/campaigns/{report}").standing != [whole]
      or not boss.get_json<Warnings>("/warnings").items.has(whole) {
    panic("every report should have the verdict, and be in its warning")
  }
}

fn main() {
  server = start()
  boss = log_in("boss")
  tellers = ["ann", "bob", "cat", "dan"].map(name => hire(boss, name))
  for (reports, links) in shapes { check_withdrawal(boss, tellers, reports, links) }
  _ = exec.stop(server, :kill, 0s)
}
