// Employees' accounts, and how an admin manages them.
import server/scenarios
import /src/main { with_server }
import ./steps { add_employee, hire, log_in, try_log_in }

test "an admin adds employees, and nobody else does" with scenarios {
  with_server(() => {
    boss = log_in("boss")
    added = add_employee(boss, "ida", "elm", "analyst")
    expect added.text_at("role") == "analyst" and added.text_at("branch") == "elm"
    expect add_employee(boss, "ida", "oak", "reporter").status() == 409
    expect add_employee(boss, "bo", "Elm St", "reporter").status() == 400
    expect add_employee(log_in("ida"), "bo", "elm", "reporter").status() == 403
  })
}

test "an admin moves, promotes and shuts out others, but can't shut out themselves" with scenarios {
  with_server(() => {
    (boss, ann) = (log_in("boss"), hire("ann"))
    path = "/employees/{ann.get("/me").text_at("id")}"
    expect boss.patch(path, `{"branch":"oak","role":"admin"}`).status() == 200
    expect ann.get("/employees").text_at("items.1.branch") == "oak"

    expect ann.patch(path, `{"disabled":true}`).status() == 403
    expect ann.patch(path, `{"role":"reporter"}`).status() == 403
    expect boss.patch(path, `{"disabled":true}`).status() == 200
    expect ann.get("/me").status() == 401
    expect boss.patch(path, `{"disabled":false}`).status() == 200
    expect log_in("ann").get("/me").status() == 200
    expect boss.patch("/employees/nobody", `{"branch":"oak"}`).status() == 404
  })
}

test "a password is changed by its owner, or reset by an admin" with scenarios {
  with_server(() => {
    ann = hire("ann")
    path = "/employees/{ann.get("/me").text_at("id")}/password"
    change = `{"old_password":"ann password","password":"her own secret"}`
    expect ann.put("/me/password", change).status() == 200
    expect try_log_in("ann", "ann password").status() == 401
    expect try_log_in("ann", "her own secret").status() == 200

    expect log_in("boss").put(path, `{"password":"a fresh start"}`).status() == 204
    expect try_log_in("ann", "a fresh start").status() == 200
  })
}

test "the first admin can leave head-office, but can't reset their own password" with scenarios {
  with_server(() => {
    boss = log_in("boss")
    own = boss.get("/me")
    expect own.text_at("branch") == "head-office"

    path = "/employees/{own.text_at("id")}"
    expect boss.put("{path}/password", `{"password":"a fresh start"}`).status() == 403
    expect try_log_in("boss", "boss password").status() == 200
    expect boss.patch(path, `{"branch":"oak"}`).status() == 200
  })
}
