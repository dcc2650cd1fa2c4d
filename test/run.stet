// Runs the built server, with real sockets and files, on the longest message and a large campaign.
import exec
import json { Json }
import tasks
import web
import ./built_server { log_in, start }

data Saved is Json { id: Text }
data Campaign { status: Text, reports: Int }
data Report is Json { id: Text, message: Text, campaign: Campaign }

const longest_message = 100_000
const campaign_size = 5_000
const scam_count = 10

fn report(api: web.Client, message: Str) -> Report {
  api.post_json<Report>("/reports", json.object().put("message", message).finish())
}

fn main() {
  var server = start()
  api = log_in("boss")
  longest = report(api, "a.".repeat(longest_message / 2))

  // Several scams all quote the credit union's own site, and an analyst examines one of them.
  examined = report(api, "mycu.org evil0.com")
  _ = tasks.map_index(scam_count, scam => {
    for _ in 0..campaign_size / scam_count { _ = report(api, "mycu.org evil{scam}.com") }
  })

  _ = api.post_json<Saved>(
    "/reports/{examined.id}/verdicts",
    `{"finding":"scam","advice":"Delete it."}`,
  )
  joined = api.get_json<Report>("/reports/{examined.id}").campaign
  if joined.reports != campaign_size + 1 { panic("the reports weren't joined") }
  _ = api.post_json<Saved>("/harmless", `{"kind":"web","value":"mycu.org"}`)

  _ = exec.stop(server, :kill, 0s)
  server = start()
  if api.get_json<Report>("/reports/{longest.id}") != longest {
    panic("the longest report is lost")
  }

  split = api.get_json<Report>("/reports/{examined.id}").campaign
  if split.status != "scam" or split.reports != campaign_size / scam_count + 1 {
    panic("the split or the verdict is lost")
  }

  if exec.stop(server, :term, 10s) is not :exited(0) { panic("the server didn't stop cleanly") }
}
