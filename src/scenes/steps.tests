// Steps that the scenes share. A scene runs the real server on a simulated network, disk and clock.
import json
import server/scenarios { Reply, TestClient, anonymous, as_user }

pub const first_admin: List<Text> = ["ADMIN_NAME=boss", "ADMIN_PASSWORD=boss password"]

pub fn try_log_in(name: Str, password: Str) -> Reply {
  anonymous().post("/login", json.object().put("name", name).put("password", password).finish())
}

pub fn log_in(name: Str) -> TestClient {
  as_user(name).with_login(try_log_in(name, "{name} password"))
}

pub fn add_employee(admin: TestClient, name: Str, branch: Str, role: Str) -> Reply {
  login = json.object().put("name", name).put("password", "{name} password")
  admin.post("/employees", login.put("branch", branch).put("role", role).finish())
}

// Adds an employee, and signs them in.
pub fn hire(name: Str, branch: Str = "elm", role: Str = "reporter") -> TestClient {
  expect add_employee(log_in("boss"), name, branch, role).status() == 201
  log_in(name)
}

pub fn try_report(reporter: TestClient, message: Str) -> Reply {
  reporter.post("/reports", json.object().put("message", message).finish())
}

// Returns the new report's id.
pub fn report(reporter: TestClient, message: Str) -> Text {
  try_report(reporter, message).text_at("id")
}

pub fn paste_twice(reporter: TestClient, message: Str) -> scenarios.Reply {
  _ = report(reporter, message)
  try_report(reporter, message)
}

// The values of the details in a report's reply, without their defanging.
pub fn details_in(reply: Reply) -> List<Text> {
  List.filled_by(reply.int_at("details.size"), i => {
    reply.text_at("details.{i}.value").replace("[.]", ".").replace("[:]", ":")
  })
}

pub fn try_judge(
  analyst: TestClient,
  report_id: Str,
  finding: Str,
  overrules: [Text] = [],
) -> Reply {
  verdict = json.object().put("finding", finding).put("advice", "About evil.com: {finding}")
  analyst.post("/reports/{report_id}/verdicts", verdict.put("overrules", overrules).finish())
}

// Returns the new verdict's id.
pub fn judge(analyst: TestClient, report_id: Str, finding: Str, overrules: [Text] = []) -> Text {
  try_judge(analyst, report_id, finding, overrules).text_at("id")
}

// The finding that each report's reporter gets, or "none".
pub fn findings(reporter: TestClient, report_ids: [Text]) -> List<Text> {
  report_ids.map(id => {
    reply = reporter.get("/reports/{id}")
    if reply.json_at("verdict") == "null" { "none" } else { reply.text_at("verdict.finding") }
  })
}

// The id of the verdict that each report's reporter gets, or "none".
pub fn verdict_ids(viewer: TestClient, report_ids: [Text]) -> List<Text> {
  report_ids.map(id => verdict_id(viewer.get("/reports/{id}")))
}

fn verdict_id(reply: Reply) -> Text {
  if reply.json_at("verdict") == "null" { "none" } else { reply.text_at("verdict.id") }
}

// The id and size of each campaign that's listed under this status.
pub fn listed(analyst: TestClient, status: Str) -> List<(Text, Int)> {
  reply = analyst.get("/campaigns?status={status}")
  List.filled_by(reply.int_at("items.size"), i => {
    (reply.text_at("items.{i}.id"), reply.int_at("items.{i}.reports"))
  })
}

// Each of a campaign's standing verdicts, and how many reports have it.
pub fn standing(analyst: TestClient, report_id: Str) -> List<(Text, Int)> {
  reply = analyst.get("/campaigns/{report_id}")
  List.filled_by(reply.int_at("standing.size"), i => {
    (reply.text_at("standing.{i}.verdict.id"), reply.int_at("standing.{i}.reports"))
  })
}

pub fn mark_harmless(analyst: TestClient, kind: Str, value: Str) -> Reply {
  analyst.post("/harmless", json.object().put("kind", kind).put("value", value).finish())
}

pub fn look_up(asker: TestClient, kind: Str, value: Str) -> Reply {
  asker.post("/lookup", json.object().put("kind", kind).put("value", value).finish())
}

// How many reports a lookup counts, and the id of its verdict, or "none".
pub fn looked_up(asker: TestClient, kind: Str, value: Str) -> (Int, Text) {
  reply = look_up(asker, kind, value)
  (reply.int_at("reports"), verdict_id(reply))
}

pub fn try_rule(analyst: TestClient, site: Str, rule: Str) -> Reply {
  analyst.post("/sites", json.object().put("site", site).put("rule", rule).finish())
}

// Returns the new rule's id.
pub fn make_rule(analyst: TestClient, site: Str, rule: Str) -> Text {
  made = try_rule(analyst, site, rule)
  expect made.status() == 201
  made.text_at("id")
}

pub fn withdraw_rule(analyst: TestClient, id: Str) {
  expect analyst.delete("/sites/{id}").status() == 204
}

// Ann, Bob, Cat and Dan, who work at four branches, and Ida, an analyst at Ann's. A scene that
// needs just one employee, or a second analyst, calls `hire`.
pub fn hire_team() -> (TestClient, TestClient, TestClient, TestClient, TestClient) {
  (
    hire("ann", "elm"),
    hire("bob", "oak"),
    hire("cat", "pine"),
    hire("dan", "yew"),
    hire("ida", role: "analyst"),
  )
}

pub fn count_of(viewer: TestClient, path: Str) -> Int { viewer.get(path).int_at("items.size") }

// Each suggested site, with its numbers of campaigns and reports.
pub fn suggested(analyst: TestClient) -> List<(Text, Int, Int)> {
  reply = analyst.get("/sites/suggestions")
  List.filled_by(reply.int_at("items.size"), i => {
    (
      reply.text_at("items.{i}.site"),
      reply.int_at("items.{i}.campaigns"),
      reply.int_at("items.{i}.reports"),
    )
  })
}
