// These tests run the real server on a simulated network, disk and clock.
import server/access_test { Customer }
import server/request_search
import server/scenarios
import ./scenes { add_employee, first_admin, hire, log_in }

fn with_server(scene: fn()) { scenarios.run(main, settings: first_admin, scene) }

test "an admin adds employees, and nobody else does" with scenarios {
  with_server(() => {
    boss = log_in("boss")
    added = add_employee(boss, "ida", "elm", "analyst")
    expect added.text_at("role") == "analyst" and added.text_at("branch") == "elm"
    expect add_employee(boss, "ida", "oak", "reporter").status() == 409
    expect add_employee(boss, "bo", "Elm St", "reporter").status() == 400
    expect add_employee(log_in("ida"), "bo", "elm", "reporter").status() == 403
  })
}

// The searches below treat each reporter as a customer, whose data other reporters mustn't reach.
fn set_up_reporter(name: Str) -> Customer {
  (reporter, spare) = (hire(name), log_in(name))
  Customer {
    people: [reporter],
    staff: [log_in("boss")],
    staff_only: ["/employees/*"],
    leavers: [(spare, spare.new_request("POST", "/logout", ""))],
  }
}

test "each route keeps reporters apart, and out of the staff's routes" with scenarios {
  set_time_limit(5m)
  access_test.run(with_server, set_up_reporter)
}

test "no sequence of requests breaks a rule" (seed: request_search.Seed) with scenarios {
  request_search.run(with_server, seed, set_up_reporter)
}
