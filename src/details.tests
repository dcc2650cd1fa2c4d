// Tests of sites, and of several kinds of detail together. Those of one kind are in extract/.
import ./defang { defang }

pub fn found_in(message: Str, sender: Str? = none) -> List<Text> {
  extract(message, sender).map(detail => "{detail.kind} {detail.value}")
}

pub fn tidied(kind: Kind, typed: Str) -> Text? { tidy(kind, typed)?.value }
pub fn tidied_site(typed: Str) -> Text? { tidy_site(typed)?.name }

test "a forwarded email gives its senders, links and numbers, each once" {
  email = """
    > From: "MyCU  Fraud-Dept." <Alerts@Evil.com>
    > Reply-To: <mailto:desk@evil.net>
    > To: ann@mycu.org
    Visit https://evil.com/case/2125550123?n=3125550123 or call (800) 555-0100.
    That's 1-800-555-0100, and evil[.]com/case/2125550123.
    """
  expect found_in(email) == [
    "sender alerts@evil.com",
    "sender mycu fraud dept",
    "sender desk@evil.net",
    "web evil.com/case/2125550123",
    "phone +18005550100",
  ]
}

test "disguises are seen through" {
  expect found_in("ｅｖｉｌ。com") == ["web evil.com"]
  expect found_in("ev\u{200b}il.c\u{ad}om") == ["web evil.com"]
  expect found_in("evil.com/%2e'") == ["web evil.com"]
  expect found_in("８００\u{2011}555\u{a0}0100") == ["phone +18005550100"]
}

test "a link and a number that run together are both found" {
  text = each(
    "800-555-0100!evil.com",
    "800-555-0100/https://evil.com",
    "https://evil.com!800-555-0100",
    "tel=800-555-0100&url=evil.com",
  )
  expect found_in(text) == ["web evil.com", "phone +18005550100"]
}

test "marking what a reporter pasted names the detail that they got" {
  (kind, core) = each(
    (Kind.sender, "MyCU"),
    (:sender, "Help @ MyCU"),
    (:sender, "MyCU 800-555-0100"),
    (:sender, "800-555-0100"),
    (:sender, "Desk@MyCU.org"),
    (:web, "https://MyCU.org/a"),
    (:phone, "800-555-0100"),
  )
  pasted = each("*", "<*>", "(*)", `"*"`, " *.", "*,").replace("*", core)
  expect tidy(kind, pasted) == only(extract("Hi", pasted).filter(detail => detail.kind == kind))
}

test "what an analyst types has to be exactly one detail" {
  expect tidy(:phone, " 800.555.0100 ")?.value == "+18005550100"
  expect tidy(:web, "https://www.MyCU.org/")?.value == "mycu.org"
  expect tidy(:phone, each("", "555", "800-555-0100 800-555-0199")) is none
  expect tidy(:web, each("", "a.com b.com")) is none
  expect tidy(:sender, each("", "MyCU <a@mycu.org>")) is none
}

const ascii_pieces = "https://|www.|evil|.com|From: |800|555|0100|44|+| |\n|.|/|:|@|-|_|[|]|(|)|?|'"
const odd_pieces = "%2e|%|%36|%31|!|,|;|#|\\|É|İ|ß|\u{301}|\u{338}|=|\u{200b}|。"
const pieces = "{ascii_pieces}|{odd_pieces}".split('|').map(piece => Text(piece))

// Otherwise there would be a detail that no analyst could mark harmless.
test "a detail that's copied from a reply names the same detail" (picks: List<u8>) {
  text = picks.map(pick => pieces[Int(pick) % pieces.size]).join("")
  message = "{text}\nhttp://{text}\nevil.com/{text}\nyoutube.com/watch?v={text}"
  for detail in extract(message, "{text}, a@{text}") {
    expect tidy(detail.kind, Text(defang(detail.value))) == detail
  }
}

test "any text can be searched, and its details fit in a key" (message: Text, sender: Text) {
  expect extract(message.repeat(40), sender.repeat(40))
    .all(detail => 1 <= detail.value.size <= 2_000)
}

test "a site is a host in any spelling" {
  typed =
    each("toll-pay.top", "hxxps://WWW.Toll-Pay[.]top/", " toll-pay.top:443?a ", "toll-pay.top.")
  expect tidy_site(typed)?.name == "toll-pay.top"
  expect tidy_site(each("", "top", "evil.com/a", "evil.com:8443", "a@evil.com", "a.co b.co"))
    is none
}

fn covers(site: Str, message: Str) -> Bool {
  extract(message).any(detail => Site { name: site }.covers(detail))
}

test "a site covers its host and its subdomains, with any path or port" {
  host = each("evil.com", "a.evil.com", "A.B.Evil.com", "é.evil.com")
  expect covers("evil.com", "https://{host}{each("", "/a", ":8443", ":8443/a.com:1")}")
}

test "a site covers no other host, and no sender or email address" {
  other = each("myevil.com", "evil.com.a.com", "a.com/evil.com", "a.com/.evil.com", "evil.co")
  expect not covers("evil.com", "{other} bob@evil.com\nFrom: ann@a.evil.com")
  expect not covers("a.evil.com", "evil.com")
}

test "an IP address is covered only by itself" {
  expect covers("192.0.2.7", "http://192.0.2.7:8080/a")
  expect not covers(each("2.7", "0.2.7", "92.0.2.7"), "http://192.0.2.7/a")
}
