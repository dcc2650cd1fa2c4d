// Splits a large campaign on the built server, and checks that the split and the longest message
// outlast a kill.
import exec
import json { Json }
import tasks
import ./built_server { judge_as_scam, kill, log_in, mark_harmless, report, report_body, start }

data Campaign { status: Text, reports: Int }
data Report is Json { id: Text, message: Text, campaign: Campaign }

const longest_message = 100_000
const campaign_size = 5_000
const scam_count = 10

fn main() {
  var server = start()
  api = log_in("boss")
  longest = api.post_json<Report>("/reports", report_body("a.".repeat(longest_message / 2)))

  // Several scams all quote the credit union's own site, and an analyst examines one of them.
  examined = report(api, "mycu.org evil0.com")
  _ = tasks.map_index(scam_count, scam => {
    for _ in 0..campaign_size / scam_count { _ = report(api, "mycu.org evil{scam}.com") }
  })

  _ = judge_as_scam(api, examined)
  joined = api.get_json<Report>("/reports/{examined}").campaign
  if joined.reports != campaign_size + 1 { panic("the reports weren't joined") }
  mark_harmless(api, "mycu.org")

  kill(server)
  server = start()
  if api.get_json<Report>("/reports/{longest.id}") != longest {
    panic("the longest report is lost")
  }

  split = api.get_json<Report>("/reports/{examined}").campaign
  if split.status != "scam" or split.reports != campaign_size / scam_count + 1 {
    panic("the split or the verdict is lost")
  }

  if exec.stop(server, :term, 10s) is not :exited(0) { panic("the server didn't stop cleanly") }
}
