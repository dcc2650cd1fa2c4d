// No reply has a link that can be clicked.
import tasks
import server/scenarios { TestClient, anonymous }
import /src/main { with_server }
import ./steps { hire, hire_team, judge, log_in, mark_harmless, report, try_judge, try_log_in }

test "no reply has a reported address in a form that can be clicked" with scenarios {
  with_server(() => {
    (ann, bob, cat, _, ida) = hire_team()
    pasted = `{"message":"https://evil.com/a https://evil.com/b","sender":"evil.com"}`
    var replies = [ann, bob, cat].map(teller => teller.post("/reports", pasted))
    id = report(ida, "https://evil.com/a")
    replies.extend([try_judge(ida, id, "scam"), mark_harmless(ida, "web", "https://evil.com/b")])
    for path in [
      "/reports",
      "/reports/{id}",
      "/campaigns/{id}",
      "/campaigns/{id}/reports",
      "/warnings",
      "/harmless",
    ] {
      replies.push(ida.get(path))
    }

    for reply in replies {
      expect reply.contains("evil[.]com")
      expect not reply.contains("evil.com") and not reply.contains("://")
    }
  })
}

test "a refusal defangs the part of the request that it quotes" with scenarios {
  with_server(() => {
    refused = hire("ann").post("/reports", `{"message":"Hi","https://evil.com/a":1}`)
    expect refused.status() == 400 and refused.text_at("error") == "unknown_name"
    expect refused.text_at("field") == "https[:]//evil[.]com/a"
    expect refused.text_at("message").starts_with("https[:]//evil[.]com/a")
  })
}

test "a defanged refusal still says when to try again" with scenarios {
  with_server(() => {
    guesses = tasks.map_index(40, _ => try_log_in("boss", "a wrong guess"))
    limited = guesses.filter(reply => reply.status() == 429)
    expect not limited.is_empty()
    expect limited.all(reply => reply.header("retry-after").to_int() is not none)
  })
}

// Some of these are accepted by one route, and the rest are wrong in different ways.
const bodies_with_links: List<Text> = [
  `{"message":"https://evil.com/a","sender":"https://evil.com/b"}`,
  `{"finding":"scam","advice":"https://evil.com/a"}`,
  `{"finding":"legitimate","advice":"https://evil.com/a","overrules":["https://evil.com/a"]}`,
  `{"kind":"web","value":"https://evil.com/b"}`,
  `{"site":"https://evil.com","rule":"link"}`,
  `{"site":"https://evil.com","rule":"harmless"}`,
  `{"site":"https://evil.com/a","rule":"link"}`,
  `{"site":"evil.com","rule":"https://evil.com"}`,
  `{"kind":"phone","value":"https://evil.com/a"}`,
  `{"kind":"https://evil.com/a","value":"https://evil.com/a"}`,
  `{"name":"https://evil.com/a","password":"https://evil.com/a"}`,
  `{"message":"Hi","finding":"scam","https://evil.com/a":1}`,
  `{"https://evil.com/a":1}`,
  `https://evil.com/a`,
  "\{\"message\":\"{List.filled_by(501, i => "https://evil.com/{i}").join(" ")}\"}",
]

// This asks the server for its routes, so it covers any that are added.
test "no route shows a link that it's sent or has stored, even in a refusal" with scenarios {
  set_time_limit(120s)
  with_server(() => {
    (ann, bob, cat, _, _) = hire_team()
    tellers = [ann, bob, cat]
    ids = tellers.map(teller => teller.post("/reports", bodies_with_links[0]).text_at("id"))
    boss = log_in("boss")
    _ = judge(boss, ids[0], "scam")
    _ = mark_harmless(boss, "web", "https://evil.com/b")

    var statuses = Set<Int>()
    for (method, pattern) in scenarios.served_routes().sorted_by(route => route.1 == "/logout") {
      paths = scenarios.fill_in_path(pattern, [ids[0], "evil.com"])
      for caller in [anonymous(), tellers[0], boss] {
        for reply in paths.flat_map(path => send_links(caller, method, path)) {
          expect not reply.contains("evil.com") and not reply.contains("://")
          statuses.add(reply.status())
        }
      }
    }

    expect statuses.has_all(Set.of([200, 201, 400, 401, 403, 404, 409, 422]))
  })
}

fn send_links(caller: TestClient, method: Str, path: Str) -> List<scenarios.Reply> {
  if method != "GET" {
    return bodies_with_links.map(body => caller.call(method, path, body))
  }

  ["", "?from=evil.com", "?limit=evil.com", "?status=evil.com", "?evil.com=1"].map(
    query => caller.get("{path}{query}")
  )
}
