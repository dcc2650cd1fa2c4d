// Searches that try every route of the running server. Its other tests are in scenes/, by subject.
import server/access_test { Customer }
import server/request_search
import server/scenarios
import ./scenes/steps { first_admin, hire, log_in, look_up, mark_harmless, report, try_rule }

pub fn with_server(scene: fn()) { scenarios.run(main, settings: first_admin, scene) }
pub fn with_stopped_server(scene: fn()) { scenarios.run(main, autostart: false, scene) }

// The searches below treat each reporter as a customer, whose data other reporters mustn't reach.
fn set_up_reporter(name: Str) -> Customer {
  (reporter, spare) = (hire(name), log_in(name))
  _ = report(reporter, "Dear {name}, pay at evil.com/{name}")
  expect look_up(reporter, "web", "evil.com/{name}").int_at("reports") == 1
  boss = log_in("boss")
  expect mark_harmless(boss, "sender", "MyCU").status() is 200 | 201
  expect try_rule(boss, "toll-pay.top", "link").status() is 200 | 201
  Customer {
    people: [reporter],
    staff: [boss],
    staff_only: [
      "/employees/*", "/campaigns/*", "/harmless/*", "/sites/*", "/reports/:id/verdicts",
    ],
    leavers: [(spare, spare.new_request("POST", "/logout", ""))],
  }
}

test "each route keeps reporters apart, and out of the staff's routes" with scenarios {
  set_time_limit(5m)

  // A report shows its campaign, which counts other people's reports on purpose.
  access_test.run(with_server, set_up_reporter, [:shared_reply("GET /reports")])
}

test "no sequence of requests breaks a rule" (seed: request_search.Seed) with scenarios {
  request_search.run(with_server, seed, set_up_reporter)
}
