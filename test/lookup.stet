// Times a lookup on the built server, with 10,000 reports that a rule links.
import json { Json }
import ./built_server { hire, judge_as_scam, kill, log_in, make_rule, Saved, start }
import ./loads { file_site_reports, site_report_count }

data Lookup is Json { reports: Int, verdict: Saved? }

fn main() {
  server = start()
  boss = log_in("boss")
  (tellers, dan) = (["ann", "bob", "cat"].map(name => hire(boss, name)), hire(boss, "dan"))
  _ = make_rule(boss, "toll-pay.top", "link")
  verdict = judge_as_scam(boss, file_site_reports(tellers, "toll-pay.top"))

  began = Clock.monotonic()
  found = dan.post_json<Lookup>("/lookup", `{"kind":"web","value":"toll-pay.top/unreported"}`)
  if Clock.monotonic() - began >= 1s { panic("the lookup took a second or more") }
  if found != Lookup { reports: site_report_count, verdict } {
    panic("the lookup should give every report, and the verdict")
  }

  kill(server)
}
