// Withdraws a `harmless` rule on the built server, from reports that all share many links.
import json { Json }
import web
import ./built_server {
  hire, judge_as_scam, kill, log_in, make_rule, mark_harmless, quickly, Saved, start, withdraw_rule,
}
import ./loads { file_in_turns }

data Standing { verdict: Saved, reports: Int }
data Campaign is Json { standing: List<Standing> }
data Warnings is Json { items: List<Standing> }

// How many reports there are, and how many links they share.
const shapes = [(1_000, 100), (200, 499), (10_000, 20)]

fn check_withdrawal(boss: web.Client, tellers: [web.Client], reports: Int, links: Int) {
  site = "news{links}.com"
  message = List.filled_by(links, i => "{site}/p{i}").join(" ")
  first = file_in_turns(tellers, reports, _ => copy message)
  verdict = judge_as_scam(boss, first)
  whole = Standing { verdict, reports }
  rule = make_rule(boss, site, "harmless")
  if boss.get_json<Warnings>("/warnings").items.any(it => it.verdict == verdict) {
    panic("the rule should take the warning down")
  }

  withdraw_rule(boss, rule)
  check_whole(boss, first, whole)
  quickly(() => mark_harmless(boss, "{site}/p0"))
  check_whole(boss, first, whole)
}

fn check_whole(boss: web.Client, report: Str, whole: Standing) {
  if boss.get_json<Campaign>("/campaigns/{report}").standing != [whole]
      or not boss.get_json<Warnings>("/warnings").items.has(whole) {
    panic("every report should have the verdict, and be in its warning")
  }
}

fn main() {
  server = start()
  boss = log_in("boss")
  tellers = ["ann", "bob", "cat", "dan"].map(name => hire(boss, name))
  for (reports, links) in shapes { check_withdrawal(boss, tellers, reports, links) }
  kill(server)
}
