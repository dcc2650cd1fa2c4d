// The large sets of reports that the scripts share.
import error
import json { Json }
import tasks
import web
import ./built_server { report, report_body }

// The tellers take turns to file `count` messages, several at once. Returns the first report's id.
pub fn file_in_turns(tellers: [web.Client], count: Int, message: fn(Int) -> Text) -> Text {
  first = report(tellers[0], message(0))
  _ = tasks.map_index(9, lane => {
    for number in 1 + lane..count by 9 {
      _ = report(tellers[number % tellers.size], message(number))
    }
  })

  first
}

pub const site_report_count = 10_000

// Each of these reports has a link of its own on the site.
pub fn file_site_reports(tellers: [web.Client], site: Str) -> Text {
  file_in_turns(tellers, site_report_count, number => "{site}/{number}")
}

// With evil.com, which joins them, these are all the details that a report may have.
pub fn many_links(path: Str) -> Text { List.filled_by(499, i => "a.co/{i}/{path}").join(" ") }

// Tidying makes these six times as long.
pub fn long_links(path: Str) -> Text { many_links(path + "㌖".repeat(55)) }

data Detail { value: Text }
data Filed is Json { details: List<Detail> }

// Files messages about evil.com until one is refused for the quota, and returns how many weren't.
pub fn fill_quota(teller: web.Client, message: fn(Int) -> Text) -> Int {
  var count = 0, stored = 0
  loop {
    text = "evil.com {message(count)}"
    filed = teller.post_json<Filed>(
      "/reports",
      report_body(text),
    ) catch error.Error { code: "409", .. } {
      break
    }

    count += 1
    stored += text.size + filed.details.sum(detail => detail.value.size)
    if stored > 100_000_000 { panic("one employee stored over 100 MB") }
  }

  if stored < 25_000_000 { panic("an employee was refused too soon") }
  count
}
