// Filing and reading reports, and how their details join them.
import json
import server/scenarios
import /src/main { with_server }
import ./steps {
  count_of, details_in, findings, hire, hire_team, judge, look_up, looked_up, make_rule, report,
  try_report,
}

test "a report is shown defanged, with its details, to its reporter and to analysts"
    with scenarios {
  with_server(() => {
    (ann, _, _, _, ida) = hire_team()
    colleague = hire("eve", "elm")
    filed = ann.post("/reports", `{"message":"Pay at https://Evil.com/a","sender":"a@evil.com"}`)
    expect filed.status() == 201 and filed.text_at("branch") == "elm"
    expect filed.text_at("message") == "Pay at https[:]//Evil[.]com/a"
    expect filed.text_at("sender") == "a@evil[.]com"
    expect filed.int_at("details.size") == 2
    expect filed.json_at("details.0")
      == `{"kind":"sender","value":"a@evil[.]com","is_harmless":false}`
    expect filed.json_at("details.1") == `{"kind":"web","value":"evil[.]com/a","is_harmless":false}`

    path = "/reports/{filed.text_at("id")}"
    expect ann.get(path).body == filed.body and ida.get(path).body == filed.body
    expect colleague.get(path).status() == 404 and count_of(colleague, "/reports") == 0
  })
}

test "my reports come in pages, newest first" with scenarios {
  with_server(() => {
    ann = hire("ann")
    for message in ["one", "two", "three"] { _ = report(ann, message) }
    first = ann.get("/reports?limit=2")
    second = ann.get("/reports?limit=2&from={first.text_at("next")}")
    expect first.text_at("items.0.message") == "three"
    expect second.text_at("items.0.message") == "one" and second.json_at("next") == "null"
  })
}

test "a message that's blank or over a limit is refused" with scenarios {
  with_server(() => {
    ann = hire("ann")
    expect try_report(ann, " \n").status() == 400
    expect try_report(ann, "a".repeat(100_001)).status() == 400
    links = List.filled_by(501, i => "evil.com/{i}")
    expect try_report(ann, links.join(" ")).status() == 422
    expect try_report(ann, links[1..].join(" ")).status() == 201
  })
}

test "a sender has at most 1,000 bytes" with scenarios {
  with_server(() => {
    ann = hire("ann")
    for (size, status) in [(1_000, 201), (1_001, 400)] {
      pasted = json.object().put("message", "Hello").put("sender", "a".repeat(size))
      expect ann.post("/reports", pasted.finish()).status() == status
    }
  })
}

test "a page's limit is from 1 to 200" with scenarios {
  with_server(() => {
    ann = hire("ann")
    for (limit, status) in [(0, 400), (1, 200), (200, 200), (201, 400)] {
      expect ann.get("/reports?limit={limit}").status() == status
    }
  })
}

test "reports that share a detail, however it's spelled, join through a chain" with scenarios {
  with_server(() => {
    (ann, bob, _, _, ida) = hire_team()
    call = report(ann, "Call (800) 555-0100")
    link = report(bob, "Open https://www.evil.com/pay?victim=1")
    _ = report(bob, "Call 888-555-0199")
    expect count_of(ida, "/campaigns") == 3

    both = try_report(ann, "Call +18005550100 or open EVIL.com/pay")
    expect both.text_at("campaign.id") == call and both.int_at("campaign.reports") == 3
    expect bob.get("/reports/{link}").json_at("campaign.branches") == `["elm","oak"]`
    expect ida.get("/campaigns?status=unreviewed").text_at("items.0.id") == call
    expect count_of(ida, "/campaigns") == 2

    shown = ida.get("/campaigns/{link}")
    expect shown.text_at("campaign.id") == call and shown.int_at("shared_details.size") == 2
    first = ida.get("/campaigns/{call}/reports?limit=2")
    second = ida.get("/campaigns/{call}/reports?limit=2&from={first.text_at("next")}")
    expect first.text_at("items.1.id") == link
    expect second.text_at("items.0.id") == both.text_at("id") and second.json_at("next") == "null"
  })
}

const links_with_decoys: List<Text> = [
  "https://mycu.org\u{2215}login@evil.com/a",
  "https://mycu.org\u{ff0f}login@evil.com/a",
  "https://mycu.org\u{ff1f}x@evil.com/a",
  "https://mycu.org|x@evil.com/a",
  "https://www.google.com/url?q=https://evil.com/a#&url=https://mycu.org",
]

test "a scam's link gets its verdict, even with a harmless site as a decoy" with scenarios {
  with_server(() => {
    (ann, bob, cat, dan, ida) = hire_team()
    _ = make_rule(ida, "mycu.org", "harmless")
    _ = report(ann, "evil.com/a")
    scam = judge(ida, report(bob, "evil.com/a"), "scam")
    for at, link in links_with_decoys {
      filed = try_report(cat, link)
      expect details_in(filed) == ["evil.com/a"] and filed.text_at("verdict.id") == scam
      expect filed.json_at("details.0.is_harmless") == "false"
      expect looked_up(dan, "web", link) == (3 + at, scam) and count_of(dan, "/warnings") == 1
    }
  })
}

test "links that Proofpoint or Facebook rewrote count as their targets" with scenarios {
  with_server(() => {
    (ann, bob, cat, dan, ida) = hire_team()
    proofpoint = "https://urldefense.proofpoint.com/v2/url"
    links: List<Text> = [
      "{proofpoint}?u=https-3A__my-2Devil.com_a&d=DwMFaQ",
      "https://urldefense.com/v3/__https://my-evil.com/a__;!!abc$",
      "https://l.facebook.com/l.php?u=https%3A%2F%2Fmy-evil.com%2Fa&h=AT0",
    ]

    filed = [try_report(ann, links[0]), try_report(bob, links[1]), try_report(cat, links[2])]
    for reply in filed { expect details_in(reply) == ["my-evil.com/a"] }
    scam = judge(ida, filed[0].text_at("id"), "scam")
    expect count_of(dan, "/warnings") == 1
    for link in links { expect looked_up(dan, "web", link) == (3, scam) }

    innocent = "{proofpoint}?u=https-3A__irs.gov&d=DwMFaQ"
    expect look_up(dan, "web", innocent).text_at("detail.value") == "irs[.]gov"
    expect looked_up(dan, "web", innocent) == (0, "none")
    expect details_in(try_report(dan, "{proofpoint}?d=DwMFaQ")).is_empty()
  })
}

test "different videos, forms and shared files are different addresses" with scenarios {
  with_server(() => {
    (ann, bob, cat, dan, ida) = hire_team()
    first = try_report(ann, "https://www.youtube.com/watch?v=AbC&t=5")
    second = try_report(bob, "youtube.com/watch?feature=share&v=AbC#x")
    for reply in [first, second] { expect details_in(reply) == ["youtube.com/watch?v=AbC"] }
    scam = judge(ida, first.text_at("id"), "scam")
    other = try_report(cat, "youtube.com/watch?v=abc")
    expect other.int_at("campaign.reports") == 1 and other.json_at("verdict") == "null"

    shown = first.text_at("details.0.value")
    expect looked_up(dan, "web", shown) == (2, scam)
    _ = make_rule(ida, "youtube.com", "harmless")
    expect look_up(dan, "web", shown).json_at("detail.is_harmless") == "true"

    for page in ["forms.office.com/Pages/ResponsePage.aspx", "drive.google.com/open"] {
      _ = report(ann, "{page}?id=A1")
      expect try_report(bob, "{page}?id=B2").int_at("campaign.reports") == 1
    }

    expect details_in(try_report(ann, "evil.com/watch?v=1&id=2")) == ["evil.com/watch"]
  })
}

test "a link with a comma is two details in a report, so it can't be looked up" with scenarios {
  with_server(() => {
    ann = hire("ann")
    link = "https://evil.com/a?x=1,two.com"
    expect details_in(try_report(ann, link)) == ["evil.com/a", "two.com"]
    expect look_up(ann, "web", link).status() == 400
  })
}

test "a phone's label for a caller joins nothing" with scenarios {
  with_server(() => {
    (ann, bob, cat, dan, ida) = hire_team()
    filed = [
      ann.post("/reports", `{"message":"Hello","sender":"Scam Likely"}`),
      bob.post("/reports", `{"message":"Hello","sender":"SCAM LIKELY"}`),
      cat.post("/reports", `{"message":"Hello","sender":"Scam Likely (800) 555-0100"}`),
    ]

    expect filed.map(details_in) == [[], [], ["+18005550100"]]
    ids = filed.map(reply => reply.text_at("id"))
    _ = judge(ida, ids[0], "scam")
    expect findings(ida, ids) == ["scam", "none", "none"]
    expect count_of(ida, "/campaigns") == 3 and count_of(dan, "/warnings") == 0
    expect look_up(dan, "sender", "Spam Risk").status() == 400
  })
}
