// Steps that the tests of the running server share.
import json
import server/scenarios { Reply, TestClient, anonymous, as_user }

pub const first_admin: List<Text> = ["ADMIN_NAME=boss", "ADMIN_PASSWORD=boss password"]

pub fn try_log_in(name: Str, password: Str) -> Reply {
  anonymous().post("/login", json.object().put("name", name).put("password", password).finish())
}

pub fn log_in(name: Str) -> TestClient {
  as_user(name).with_login(try_log_in(name, "{name} password"))
}

pub fn add_employee(admin: TestClient, name: Str, branch: Str, role: Str) -> Reply {
  login = json.object().put("name", name).put("password", "{name} password")
  admin.post("/employees", login.put("branch", branch).put("role", role).finish())
}

// Adds an employee, and signs them in.
pub fn hire(name: Str, branch: Str = "elm", role: Str = "reporter") -> TestClient {
  expect add_employee(log_in("boss"), name, branch, role).status() == 201
  log_in(name)
}

pub fn try_report(reporter: TestClient, message: Str) -> Reply {
  reporter.post("/reports", json.object().put("message", message).finish())
}

// Returns the new report's id.
pub fn report(reporter: TestClient, message: Str) -> Text {
  try_report(reporter, message).text_at("id")
}
