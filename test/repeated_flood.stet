// Seven tellers fill their quotas with long details, each of which they report twice.
import json { Json }
import tasks
import ./built_server { hire, judge_as_scam, kill, log_in, report, start }
import ./loads { fill_quota, long_links }

data Shared { value: Text, reports: Int }
data Campaign is Json { shared_details: List<Shared> }
data Warnings is Json { items: List<Campaign> }

fn main() {
  server = start()
  boss = log_in("boss")
  id = report(boss, "evil.com mycu.org")
  _ = judge_as_scam(boss, id)
  tellers = List.filled_by(7, i => hire(boss, "t{i}"))
  filed = tasks.map_index(tellers.size, i => {
    fill_quota(tellers[i], count => long_links("t{i}/{count / 2}"))
  })

  evil = Shared { value: "evil[.]com", reports: filed.sum() + 1 }

  if tellers[0].get_json<Warnings>("/warnings").items != [Campaign { shared_details: [evil] }] {
    panic("there should be one warning, with just evil.com")
  }

  listed = boss.get_json<Campaign>("/campaigns/{id}").shared_details
  if listed.size != 100 or listed[0] != evil or listed[1..].any(it => it.reports != 2) {
    panic("the campaign should list evil.com, and then 99 details that were reported twice")
  }

  kill(server)
}
