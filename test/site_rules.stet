// Runs rules for a whole site on the built server, with 10,000 reports that each have their own
// link.
import json { Json }
import web
import ./built_server {
  hire, judge_as_scam, kill, log_in, make_rule, quickly, start, withdraw_rule,
}
import ./loads { file_site_reports, site_report_count }

data Suggestion { site: Text, campaigns: Int }
data Suggestions is Json { items: List<Suggestion> }
data Counted { reports: Int }
data Counts is Json { items: List<Counted> }

fn check_apart(api: web.Client) {
  suggested = quickly(() => api.get_json<Suggestions>("/sites/suggestions")).items
  if suggested != [Suggestion { site: "toll-pay[.]top", campaigns: site_report_count }] {
    panic("each report should be a campaign of its own")
  }
}

fn check_joined(api: web.Client) {
  for list in ["campaigns", "warnings"] {
    if quickly(() => api.get_json<Counts>("/{list}")).items
        != [Counted { reports: site_report_count }] {
      panic("there should be one campaign and one warning, with every report")
    }
  }
}

fn main() {
  var server = start()
  boss = log_in("boss")
  tellers = ["ann", "bob", "cat"].map(name => hire(boss, name))
  _ = judge_as_scam(boss, file_site_reports(tellers, "toll-pay.top"))
  check_apart(boss)
  withdraw_rule(boss, make_rule(boss, "toll-pay.top", "harmless"))
  rule = make_rule(boss, "toll-pay.top", "link")
  check_joined(boss)

  kill(server)
  server = start()
  check_joined(boss)
  withdraw_rule(boss, rule)
  check_apart(boss)
  kill(server)
}
