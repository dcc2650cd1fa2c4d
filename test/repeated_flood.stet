// Seven tellers fill their quotas with long details, each of which they report twice.
import error
import exec
import json { Json }
import tasks
import web
import ./built_server { hire, log_in, start }

data Saved is Json { id: Text }
data Shared { value: Text, reports: Int }
data Campaign is Json { shared_details: List<Shared> }
data Warnings is Json { items: List<Campaign> }

fn report(api: web.Client, message: Str) -> Saved {
  api.post_json<Saved>("/reports", json.object().put("message", message).finish())
}

// Returns how many reports were accepted.
fn flood(teller: web.Client, name: Str) -> Int {
  var filed = 0
  loop {
    links = List.filled_by(499, i => "a.co/{i}/{name}/{filed / 2}{"㌖".repeat(55)}")
    _ = report(teller, "evil.com {links.join(" ")}") catch error.Error { code: "409", .. } {
      return filed
    }

    filed += 1
  }
}

fn main() {
  server = start()
  boss = log_in("boss")
  id = report(boss, "evil.com mycu.org").id
  _ = boss.post_json<Saved>("/reports/{id}/verdicts", `{"finding":"scam","advice":"Hang up"}`)
  tellers = List.filled_by(7, i => hire(boss, "t{i}"))
  filed = tasks.map_index(tellers.size, i => flood(tellers[i], "t{i}")).sum()
  evil = Shared { value: "evil[.]com", reports: filed + 1 }

  if tellers[0].get_json<Warnings>("/warnings").items != [Campaign { shared_details: [evil] }] {
    panic("there should be one warning, with just evil.com")
  }

  listed = boss.get_json<Campaign>("/campaigns/{id}").shared_details
  if listed.size != 100 or listed[0] != evil or listed[1..].any(it => it.reports != 2) {
    panic("the campaign should list evil.com, and then 99 details that were reported twice")
  }

  _ = exec.stop(server, :kill, 0s)
}
