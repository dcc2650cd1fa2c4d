// Tests of sites, and of several kinds of detail together. Those of one kind are in extract/.
import ./defang { defang }

pub fn found_in(message: Str, sender: Str? = none) -> List<Text> {
  extract(message, sender).map(detail => "{detail.kind} {detail.value}")
}

pub fn tidied(kind: Kind, typed: Str) -> Text? { tidy(kind, typed)?.value }

test "a forwarded email gives its senders, links and numbers, each once" {
  email = """
    > From: "MyCU  Fraud-Dept." <Alerts@Evil.com>
    > Reply-To: <mailto:desk@evil.net>
    > To: ann@mycu.org
    Visit https://evil.com/case/2125550123?n=3125550123 or call (800) 555-0100.
    That's 1-800-555-0100, and evil[.]com/case/2125550123.
    """
  expect found_in(email) == [
    "sender alerts@evil.com",
    "sender mycu fraud dept",
    "sender desk@evil.net",
    "web evil.com/case/2125550123",
    "phone +18005550100",
  ]
}

test "disguises are seen through" {
  expect found_in("ｅｖｉｌ。com") == ["web evil.com"]
  expect found_in("ev\u{200b}il.c\u{ad}om") == ["web evil.com"]
  expect found_in("evil.com/%2e'") == ["web evil.com"]
  expect found_in("８００\u{2011}555\u{a0}0100") == ["phone +18005550100"]
}

test "a link in another's query doesn't replace it" {
  expect found_in("evil.com?next=https://mycu.org") == ["web evil.com"]
}

expect found_in("url=evil.com/a") == ["web evil.com/a"]

test "a link is read as a browser would, whatever is around it" {
  before = each(
    "",
    "Link:",
    "Locked!",
    "Not you?",
    "Y/N?",
    "here...",
    "url=",
    "=",
    "id=7&url=",
    "Locked!url=",
  )
  scheme = each("", "https://", "HTTP:/", `https:\\`, "http:///", "24/7:https://", "#1:https://")
  path = each("", "/a", "/a=mycu.org")
  after = each("", ".", "?next=https://mycu.org", "#https://mycu.org", "?mycu.org", "#a=mycu.org")
  expect found_in("{before}{scheme}evil.com{path}{after}") == ["web evil.com{path}"]
}

expect found_in("to=ann@mycu.org bounce=mycu.org@evil.com file=invoice.pdf x=1.50").is_empty()
expect found_in("evil.com!next=mycu.org") == ["web evil.com"]

test "a user name with a comma, a semicolon or brackets isn't taken for the site" {
  user_name = each("mycu.org;x", "mycu.org,x", "mycu.org(x)")
  expect found_in("https://{user_name}@evil.com/a") == ["web evil.com/a"]
}

test "every spelling of a web scheme takes the same user names" {
  name = each("http", "https", "hxxp", "hXXps", "HXXPS", "htxps", "h**ps")
  separator = each("://", `:\\`, ":/", `:/\/`, "[:]//", "[://]")
  expect found_in("{name}{separator}mycu.org;x@evil.com") == ["web evil.com"]
}

expect found_in("See https://one.com,https://two.com; thanks") == ["web one.com", "web two.com"]
expect found_in("See https://one.com/a,bob@two.com") == ["web one.com/a"]
expect found_in("evil.com?next=mycu.org") == ["web evil.com"]

test "a comma ends a path, even one that has another link in it" {
  expect found_in("one.com/https://a,bob@two.com") == ["web one.com/https://a"]
  expect found_in("http://https://,@https://") == ["web https"]
}

test "a link and a number that run together are both found" {
  text = each(
    "800-555-0100!evil.com",
    "800-555-0100/https://evil.com",
    "https://evil.com!800-555-0100",
    "tel=800-555-0100&url=evil.com",
  )
  expect found_in(text) == ["web evil.com", "phone +18005550100"]
}

test "a host's first letter may be an escape" {
  expect found_in("http://%65vil.com/login") == ["web evil.com/login"]
}

test "escaping a link's ordinary characters doesn't change it" (escaped: Set<u8>) {
  var spelled = ""
  for at, byte in "www.my-evil.com/~a_B/x/../9.php".bytes {
    is_escaped = byte != '/' and escaped.any(pick => Int(pick) % 32 == at)
    spelled.add(if is_escaped { "%{Int(byte).hex(2)}" } else { "{Char(byte)}" })
  }

  expect found_in("http://{spelled}") == ["web my-evil.com/~a_B/9.php"]
}

expect found_in("evil.com/%65\u{301}") == ["web evil.com/é"]
expect found_in("evil.com/a%2Fb%3Fc%20d%") == ["web evil.com/a%2Fb%3Fc%20d%"]

test "a rewritten link counts as its target, even if that has an accent" {
  link =
    "https://nam02.safelinks.protection.outlook.com/?url=https%3A%2F%2Fevil.com%3Fn%3DJos%C3%A9"
  expect found_in(link) == ["web evil.com"]
}

// Each has a * where the real link goes.
const rewritings: List<Text> = [
  "https://nam02.safelinks.protection.outlook.com/?url=*&data=05%7C02&reserved=0",
  "https://eur01.safelinks.protection.outlook.com?url=*",
  "https://nam02.safelinks.protection.outlook.com/ap/w-59584e83/?url=*&amp;data=05",
  "https://www.google.com/url?q=*&source=gmail",
  "https://www.google.com/url?sa=t&q=&url=*",
  "https://google.com/a/../url/?q=*",
  "https://l.facebook.com/l.php?url=mycu.org&u=*&h=AT0",
  "https://urldefense.proofpoint.com/v2/url?u=*&d=DwMFaQ&u=mycu.org",
  "www.URLDefense.com:443/v2/url?-75=mycu.org&u=*",
  "https://urldefense.com/v3/__*__;!!abc-8005550100$",
  "URLDefense.Proofpoint.com:443/v3/__*__;",
]

fn rewrite(rewriting: Str, link: Str) -> Text {
  if rewriting.contains("/v3/") { return rewriting.replace("*", link) }
  if not rewriting.contains("/v2/") { return rewriting.replace("*", link.percent_encode()) }
  escaped = link.percent_encode().replace("-", "%2D").replace("_", "%5F")
  rewriting.replace("*", escaped.replace("%2F", "_").replace("%", "-"))
}

test "however an email is forwarded, its links give the same details" (hops: List<u8>) {
  link =
    each("https://evil.com/a?n=José", "http://пример.рф/é", "https://ｅｖ\u{ad}il。com", "tel:", "")
  var rewritten = Text(link)
  for hop in hops.first_items(10) {
    rewritten = rewrite(rewritings[Int(hop) % rewritings.size], rewritten)
  }

  expect found_in(rewritten) == found_in(link)
}

test "a rewritten link counts as its target, in a sentence or typed alone" {
  target = each(
    "https://my-evil.com/a_b-c%2F",
    "https://evil.com/../../..",
    "https://evil.com/a?b=1;c=(2)#d",
    "https://evil.com/a,mycu.org",
    "https://i❤.ws/a",
  )
  expected = extract(target).first_items(1)
  for inner in rewritings {
    once = rewrite(inner, target)
    for link in [once] + rewritings.map(outer => rewrite(outer, once)) {
      expect extract("Locked!{link},two.com") == expected + extract("two.com")
      expect tidy(:web, link.replace("&amp;", "&")) == expected.first()
    }
  }
}

test "a rewritten link whose target can't be read is never the rewriter's own address" {
  rewriting = each(rewritings)
  var too_deep = "evil.com"
  for _ in 0..11 { too_deep = rewrite(rewriting, too_deep) }
  cut_short = Text(rewriting.cut('*').0)
  for link in [rewrite(rewriting, ""), rewrite(rewriting, "://"), cut_short, too_deep] {
    expect found_in(link).is_empty() and tidy(:web, link) is none and tidy_site(link) is none
  }
}

test "a v3 link's target stops at its first end, so a later @ doesn't make it a user name" {
  expect found_in("urldefense.com/v3/__https://evil.com__;@mycu.org/a__;!!a$") == ["web evil.com"]
}

test "a plus is a space in Facebook's field, but not in Proofpoint's or in one that's kept" {
  expect found_in("l.facebook.com/l.php?u=https%3A%2F%2Fevil.com%2Fa+b") == ["web evil.com/a"]
  expect found_in("urldefense.com/v2/url?u=https-3A__evil.com_a+b") == ["web evil.com/a+b"]
  expect found_in("youtube.com/watch?v=a+b%2Fc") == ["web youtube.com/watch?v=a+b%2Fc"]
}

test "only a rewriter's own host and path lead elsewhere" {
  address = each("evil.com/v2/url", "myurldefense.com/v2/url", "urldefense.com/a", "evil.com/l.php")
  expect found_in("{address}?u=mycu.org") == ["web {address}"]
  expect found_in("evil.com/v3/__a,b.com/c__;") == ["web evil.com/v3/__a", "web b.com/c__"]
}

test "a rewriter's host can still have a rule" {
  host = each("urldefense.com", "l.facebook.com", "nam02.safelinks.protection.outlook.com")
  expect tidy_site(host)?.name == host
}

expect found_in("https://www.google.com/url?x=1#&q=https://mycu.org").is_empty()

const kept_fields: List<(Text, Text)> = [
  ("youtube.com/watch", "v"),
  ("drive.google.com/open", "id"),
  ("forms.office.com/Pages/ResponsePage.aspx", "id"),
]

test "three addresses keep the field that names their page, and nothing else" (number: u32) {
  (page, name) = each(kept_fields)
  field = "{name}=aB-{number}_"
  queries: List<Text> = [
    field,
    "{field}.",
    "{field}?!",
    "{field}#&{name}=2",
    "x{name}=1&{name.upper_ascii()}=2&{field}&{name}=3",
    field.replace("a", "%61").replace("v", "%76"),
  ]

  for spelled in [page, "HTTPS://a@WWW.{page}/", page.replace(".com", ".COM:443")] {
    for query in queries {
      expect found_in("{spelled}?{query}") == ["web {page}?{field}"]
    }

    for without in ["", "?a=1", "#?{field}", "?a#&{field}", "?{name}=&{field}"] {
      expect found_in("{spelled}{without}") == ["web {page}"]
    }
  }

  for other in ["my{page}", "{page}/a", page.replace(".com", ".com.evil.com")] {
    expect found_in("{other}?{field}") == ["web {other}"]
  }
}

expect extract("youtube.com/watch?v={"é".repeat(9_000)}")[0].value.size == 1_010

const fragment_pieces: List<Text> = [
  "?", "&", "#", "/", "@", "!", "..", "url=", "q=", "v=", "mycu.org", "https://mycu.org",
  "&url=mycu.org",
]

test "no fragment changes where a link goes" (picks: List<u8>) {
  fragment = picks.map(pick => fragment_pieces[Int(pick) % fragment_pieces.size]).join("")
  plain: List<Text> = [
    "evil.com", "https://evil.com", "evil.com/a?b", "google.com/url", "youtube.com/watch",
  ]
  rewritten = rewritings.flat_map(it => [it.replace("*", "evil.com"), it.replace("*", "")])
  for written in plain + rewritten {
    link = written.replace("&amp;", "&")  // Its semicolon would end the link before the fragment.
    expect found_in("{link}#{fragment}") == found_in(link)
    expect tidy(:web, "{link}#{fragment}") == tidy(:web, link)
  }
}

const user_name_pieces: List<Text> = [",", ";", "(", ")", "x", ":", "@", "!", "a.com", "8005550100"]

test "no user name changes where a link goes, however the link arrives" (picks: List<u8>) {
  decoy = picks.map(pick => user_name_pieces[Int(pick) % user_name_pieces.size]).join("")
  scheme = each("https://", "HTTP://", "http:///", "hxxps://", `https:\\`)
  link = "{scheme}mycu.org{decoy}@evil.com/a"
  for sentence in ["*", "(*)", "Hi,*;bob@two.com", "Locked!*", `<a href="*">`] {
    expect found_in(sentence.replace("*", link)) == ["web evil.com/a"]
  }

  for rewriting in rewritings {
    expect found_in(rewrite(rewriting, link)) == ["web evil.com/a"]
  }

  expect found_in("https://one.com,{link},two.com") == found_in("one.com evil.com/a two.com")
  expect tidy(:web, link)?.value == "evil.com/a"
}

fn may_be_in_user_name(char: Char) -> Bool {
  not char.is_space() and not `/\?#<>"`.char_list().has(char)
}

test "a user name runs to the last @, whatever characters it has" {
  for code in 0..0x10000 {
    char = Char.of(u32(code)) else continue
    found = found_in("https://mycu.org{char}x@evil.com/a")
    expect (found == ["web evil.com/a"]) == may_be_in_user_name(char)
  }
}

// Each ends an address, or reads as something that does.
const odd_chars =
  "\u{ff0f}\u{ff3c}？＃＜＞\u{ff02}＠℀¨≮⁇\u{2215}❤…。|[]\{},;:.@\u{338}\u{200b}".char_list()

test "no user name changes where a link goes, however its scheme is disguised" (
  picks: List<u8>,
  other: Text,
) {
  chars = picks.map(pick => odd_chars[Int(pick) % odd_chars.size]) + other.char_list()
  decoy = chars.filter(may_be_in_user_name).map(char => "{char}").join("")
  for scheme in [
    "https://",
    "ｈｔｔｐｓ：\u{ff0f}\u{ff0f}",
    "ht\u{ad}tp:\u{ff0f}/",
    "hxxps[://]",
    `h**p[:]\`,
  ] {
    link = "{scheme}mycu.org{decoy}@evil.com/a"
    expect found_in("ann@mycu.org,{link} {link}\u{ff0f}b") == ["web evil.com/a", "web evil.com/a/b"]
    expect tidy(:web, link)?.value == "evil.com/a"
  }

  for rewriting in rewritings {
    carried = if rewriting.contains("/v3/") { decoy.replace("__;", "__%3B") } else { decoy }
    expect found_in(rewrite(rewriting, "https://mycu.org{carried}@evil.com/a"))
      == ["web evil.com/a"]
  }
}

test "a user name is as whole in a target that isn't escaped" {
  for code in 0..128 {
    char = Char(u8(code))
    if not may_be_in_user_name(char) or char == '&' { continue }  // That would end the field.
    expect found_in("google.com/url?q=https://mycu.org{char}x@evil.com/a+b") == ["web evil.com/a"]
  }
}

test "an @ that isn't in a link's user name doesn't change it" {
  expect found_in("https://medium.com/@bob") == ["web medium.com/@bob"]
  expect found_in("ｈｔｔｐｓ：\u{ff0f}\u{ff0f}medium.com\u{ff0f}＠bob") == ["web medium.com/@bob"]
  expect found_in("medium.com\u{ff0f}@bob") == ["web medium.com/@bob"]
  expect found_in(`<a href="https://evil.com">help@mycu.org</a>`) == ["web evil.com"]
  expect found_in("google.com/url?q=https://evil.com&data=05|ann@mycu.org") == ["web evil.com"]
}

test "outside a user name, a comma, a semicolon or a bracket ends a link as a space does" {
  text = each(
    "one.com*bob@two.com",
    "ftp://one.com*bob@two.com",
    "https://one.com*two.com",
    "https://one.com* bob@two.com",
    "https://one.com*two.com/@bob",
    "https://one.com?a*two.com*bob@three.com",
    "https://one.com#a*two.com*bob@three.com",
    "https://bob@one.com*two.com",
    "https://one.com*https://bob@two.com",
  )
  expect found_in(text.replace("*", each(",", ";", "(", ")"))) == found_in(text.replace("*", " "))
}

test "a user name isn't the site, even if no host follows it" {
  expect found_in("https://one.com{each(",", ";", "(", ")")}@{each("", "[::1]/a")}").is_empty()
}

test "a word that runs into a host isn't taken for the site" {
  text = each("Pay at https://evil.com...now", "https://evil.com…now", "https://evil.com:Call now")
  expect found_in(text) == ["web evil.com"]
}

expect found_in("https://i❤.ws/a").is_empty()
expect found_in("https://evil.com👈") == ["web evil.com"]
expect found_in("https://evil.com:8443/a") == ["web evil.com:8443/a"]

test "two dots, an ellipsis or a colon with no port ends a link as a space does" {
  before = each("", "Locked!", "24/7:")
  start = each("https://", "hxxp:/", "h**ps://", "https://mycu.org!a..b:c@")
  link = "{start}{each("evil.com", "evil.com:8443", "192.0.2.7")}"
  ending = each("..", "....", "…", "。。", ":")
  for prose in ["", "now", "24h/day", "99999", "800-555-0100", "b.com/a", "http://b.com..c.com"] {
    expect found_in("{before}{link}{ending}{prose}") == found_in("{link} {prose}")
  }

  expect tidy(:web, "{link}{ending}now") == tidy(:web, link)
}

test "a host that can't be read whole gives nothing, whatever is around it" {
  shape =
    each("i*.ws", "*.ws", "*mycu.org", "a*.mycu.org", "mycu.org*a.evil.com", "i*ws", "a.co*m/")
  host = shape.replace("*", each("❤", "😀❤", "\u{2215}", "—"))
  for start in ["https://", "hxxp://", "https://mycu.org!@"] {
    for end in ["", ":8443", "/8005550100", "?url=mycu.org", "#!https://mycu.org", "...now"] {
      link = "{start}{host}{end}"
      expect found_in("{link} 24/7:{link}").is_empty() and tidy(:web, link) is none
    }
  }
}

test "a symbol between two names only parts them if there's no scheme" {
  expect found_in("https://one.com→two.com").is_empty()
  expect found_in("one.com→two.com") == ["web one.com", "web two.com"]
}

test "a symbol that only follows a host isn't part of it" {
  (symbol, prose) =
    (each("👈", "—", "”", "•"), each("", ".", "now", "800.555.0100", "http://b.com"))
  expect found_in("https://evil.com{symbol}{prose}") == found_in("https://evil.com {prose}")
}

expect found_in("https://evil.com:/a https://evil.com../b") == ["web evil.com/a", "web evil.com/b"]

test "marking what a reporter pasted names the detail that they got" {
  (kind, core) = each(
    (Kind.sender, "MyCU"),
    (:sender, "Help @ MyCU"),
    (:sender, "MyCU 800-555-0100"),
    (:sender, "800-555-0100"),
    (:sender, "Desk@MyCU.org"),
    (:web, "https://MyCU.org/a"),
    (:phone, "800-555-0100"),
  )
  pasted = each("*", "<*>", "(*)", `"*"`, " *.", "*,").replace("*", core)
  expect tidy(kind, pasted) == only(extract("Hi", pasted).filter(detail => detail.kind == kind))
}

test "what an analyst types has to be exactly one detail" {
  expect tidy(:phone, " 800.555.0100 ")?.value == "+18005550100"
  expect tidy(:web, "https://www.MyCU.org/")?.value == "mycu.org"
  expect tidy(:phone, each("", "555", "800-555-0100 800-555-0199")) is none
  expect tidy(:web, each("", "a.com b.com")) is none
  expect tidy(:sender, each("", "MyCU <a@mycu.org>")) is none
}

const ascii_pieces = "https://|www.|evil|.com|From: |800|555|0100|44|+| |\n|.|/|:|@|-|_|[|]|(|)|?|'"
const odd_pieces = "%2e|%|%36|%31|!|,|;|#|\\|É|İ|ß|\u{301}|\u{338}|=|\u{200b}|。"
const pieces = "{ascii_pieces}|{odd_pieces}".split('|').map(piece => Text(piece))

// Otherwise there would be a detail that no analyst could mark harmless.
test "a detail that's copied from a reply names the same detail" (picks: List<u8>) {
  text = picks.map(pick => pieces[Int(pick) % pieces.size]).join("")
  message = "{text}\nhttp://{text}\nevil.com/{text}\nyoutube.com/watch?v={text}"
  for detail in extract(message, "{text}, a@{text}") {
    expect tidy(detail.kind, Text(defang(detail.value))) == detail
  }
}

test "any text can be searched, and its details fit in a key" (message: Text, sender: Text) {
  expect extract(message.repeat(40), sender.repeat(40))
    .all(detail => 1 <= detail.value.size <= 2_000)
}

test "a site is a host in any spelling" {
  typed =
    each("toll-pay.top", "hxxps://WWW.Toll-Pay[.]top/", " toll-pay.top:443?a ", "toll-pay.top.")
  expect tidy_site(typed)?.name == "toll-pay.top"
  expect tidy_site(each("", "top", "evil.com/a", "evil.com:8443", "a@evil.com", "a.co b.co"))
    is none
}

fn covers(site: Str, message: Str) -> Bool {
  extract(message).any(detail => Site { name: site }.covers(detail))
}

test "a site covers its host and its subdomains, with any path or port" {
  host = each("evil.com", "a.evil.com", "A.B.Evil.com", "é.evil.com")
  expect covers("evil.com", "https://{host}{each("", "/a", ":8443", ":8443/a.com:1")}")
}

test "a site covers no other host, and no sender or email address" {
  other = each("myevil.com", "evil.com.a.com", "a.com/evil.com", "a.com/.evil.com", "evil.co")
  expect not covers("evil.com", "{other} bob@evil.com\nFrom: ann@a.evil.com")
  expect not covers("a.evil.com", "evil.com")
}

test "an IP address is covered only by itself" {
  expect covers("192.0.2.7", "http://192.0.2.7:8080/a")
  expect not covers(each("2.7", "0.2.7", "92.0.2.7"), "http://192.0.2.7/a")
}
