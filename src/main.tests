// These tests run the real server on a simulated network, disk and clock.
import server/access_test { Customer }
import server/request_search
import server/scenarios
import ./scenes { add_employee, first_admin, hire, log_in, try_log_in }

fn with_server(scene: fn()) { scenarios.run(main, settings: first_admin, scene) }

test "an admin adds employees, and nobody else does" with scenarios {
  with_server(() => {
    boss = log_in("boss")
    added = add_employee(boss, "ida", "elm", "analyst")
    expect added.text_at("role") == "analyst" and added.text_at("branch") == "elm"
    expect add_employee(boss, "ida", "oak", "reporter").status() == 409
    expect add_employee(boss, "bo", "Elm St", "reporter").status() == 400
    expect add_employee(log_in("ida"), "bo", "elm", "reporter").status() == 403
  })
}

test "an admin moves, promotes and shuts out others, but can't shut out themselves" with scenarios {
  with_server(() => {
    (boss, ann) = (log_in("boss"), hire("ann"))
    path = "/employees/{ann.get("/me").text_at("id")}"
    expect boss.patch(path, `{"branch":"oak","role":"admin"}`).status() == 200
    expect ann.get("/employees").text_at("items.1.branch") == "oak"

    expect ann.patch(path, `{"disabled":true}`).status() == 403
    expect ann.patch(path, `{"role":"reporter"}`).status() == 403
    expect boss.patch(path, `{"disabled":true}`).status() == 200
    expect ann.get("/me").status() == 401
    expect boss.patch(path, `{"disabled":false}`).status() == 200
    expect log_in("ann").get("/me").status() == 200
    expect boss.patch("/employees/nobody", `{"branch":"oak"}`).status() == 404
  })
}

test "a password is changed by its owner, or reset by an admin" with scenarios {
  with_server(() => {
    ann = hire("ann")
    path = "/employees/{ann.get("/me").text_at("id")}/password"
    change = `{"old_password":"ann password","password":"her own secret"}`
    expect ann.put("/me/password", change).status() == 200
    expect try_log_in("ann", "ann password").status() == 401
    expect try_log_in("ann", "her own secret").status() == 200

    expect log_in("boss").put(path, `{"password":"a fresh start"}`).status() == 204
    expect try_log_in("ann", "a fresh start").status() == 200
  })
}

// The searches below treat each reporter as a customer, whose data other reporters mustn't reach.
fn set_up_reporter(name: Str) -> Customer {
  (reporter, spare) = (hire(name), log_in(name))
  Customer {
    people: [reporter],
    staff: [log_in("boss")],
    staff_only: ["/employees/*"],
    leavers: [(spare, spare.new_request("POST", "/logout", ""))],
  }
}

test "each route keeps reporters apart, and out of the staff's routes" with scenarios {
  set_time_limit(5m)
  access_test.run(with_server, set_up_reporter)
}

test "no sequence of requests breaks a rule" (seed: request_search.Seed) with scenarios {
  request_search.run(with_server, seed, set_up_reporter)
}
