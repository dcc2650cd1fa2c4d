// A rewritten link counts as its target or as nothing.
import /src/details { extract, found_in, tidied, tidied_site, tidy }

// Each has a * where the real link goes.
pub const rewritings: List<Text> = [
  "https://nam02.safelinks.protection.outlook.com/?url=*&data=05%7C02&reserved=0",
  "https://eur01.safelinks.protection.outlook.com?url=*",
  "https://nam02.safelinks.protection.outlook.com/ap/w-59584e83/?url=*&amp;data=05",
  "https://www.google.com/url?q=*&source=gmail",
  "https://www.google.com/url?sa=t&q=&url=*",
  "https://google.com/a/../url/?q=*",
  "https://l.facebook.com/l.php?url=mycu.org&u=*&h=AT0",
  "https://urldefense.proofpoint.com/v2/url?u=*&d=DwMFaQ&u=mycu.org",
  "www.URLDefense.com:443/v2/url?-75=mycu.org&u=*",
  "https://urldefense.com/v3/__*__;!!abc-8005550100$",
  "URLDefense.Proofpoint.com:443/v3/__*__;",
]

pub fn rewrite(rewriting: Str, link: Str) -> Text {
  if rewriting.contains("/v3/") { return rewriting.replace("*", link) }
  if not rewriting.contains("/v2/") { return rewriting.replace("*", link.percent_encode()) }
  escaped = link.percent_encode().replace("-", "%2D").replace("_", "%5F")
  rewriting.replace("*", escaped.replace("%2F", "_").replace("%", "-"))
}

test "a rewritten link counts as its target, even if that has an accent" {
  link =
    "https://nam02.safelinks.protection.outlook.com/?url=https%3A%2F%2Fevil.com%3Fn%3DJos%C3%A9"
  expect found_in(link) == ["web evil.com"]
}

test "however an email is forwarded, its links give the same details" (hops: List<u8>) {
  link =
    each("https://evil.com/a?n=José", "http://пример.рф/é", "https://ｅｖ\u{ad}il。com", "tel:", "")
  var rewritten = Text(link)
  for hop in hops.first_items(10) {
    rewritten = rewrite(rewritings[Int(hop) % rewritings.size], rewritten)
  }

  expect found_in(rewritten) == found_in(link)
}

test "a rewritten link counts as its target, in a sentence or typed alone" {
  target = each(
    "https://my-evil.com/a_b-c%2F",
    "https://evil.com/../../..",
    "https://evil.com/a?b=1;c=(2)#d",
    "https://evil.com/a,mycu.org",
    "https://i❤.ws/a",
  )
  expected = extract(target).first_items(1)
  for inner in rewritings {
    once = rewrite(inner, target)
    for link in [once] + rewritings.map(outer => rewrite(outer, once)) {
      expect extract("Locked!{link},two.com") == expected + extract("two.com")
      expect tidy(:web, link.replace("&amp;", "&")) == expected.first()
    }
  }
}

test "a rewritten link whose target can't be read is never the rewriter's own address" {
  rewriting = each(rewritings)
  var too_deep = "evil.com"
  for _ in 0..11 { too_deep = rewrite(rewriting, too_deep) }
  cut_short = Text(rewriting.cut('*').0)
  for link in [rewrite(rewriting, ""), rewrite(rewriting, "://"), cut_short, too_deep] {
    expect found_in(link).is_empty() and tidied(:web, link) is none and tidied_site(link) is none
  }
}

test "a v3 link's target stops at its first end, so a later @ doesn't make it a user name" {
  expect found_in("urldefense.com/v3/__https://evil.com__;@mycu.org/a__;!!a$") == ["web evil.com"]
}

test "a plus is a space in Facebook's field, but not in Proofpoint's or in one that's kept" {
  expect found_in("l.facebook.com/l.php?u=https%3A%2F%2Fevil.com%2Fa+b") == ["web evil.com/a"]
  expect found_in("urldefense.com/v2/url?u=https-3A__evil.com_a+b") == ["web evil.com/a+b"]
  expect found_in("youtube.com/watch?v=a+b%2Fc") == ["web youtube.com/watch?v=a+b%2Fc"]
}

test "only a rewriter's own host and path lead elsewhere" {
  address = each("evil.com/v2/url", "myurldefense.com/v2/url", "urldefense.com/a", "evil.com/l.php")
  expect found_in("{address}?u=mycu.org") == ["web {address}"]
  expect found_in("evil.com/v3/__a,b.com/c__;") == ["web evil.com/v3/__a", "web b.com/c__"]
}

test "a rewriter's host can still have a rule" {
  host = each("urldefense.com", "l.facebook.com", "nam02.safelinks.protection.outlook.com")
  expect tidied_site(host) == host
}

expect found_in("https://www.google.com/url?x=1#&q=https://mycu.org").is_empty()
