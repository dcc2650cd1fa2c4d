// rewritten_links.tests and user_names.tests have the other tests of links.
import /src/details { found_in, tidied }
import ./rewritten_links { rewritings }

fn addresses_in(text: Str) -> List<Text> { message_words(text).filter_map(recognize) }

test "every spelling of an address gives the same result" {
  spelling = each(
    "evil.com/login",
    "https://evil.com/login",
    "HTTP://WWW.Evil.COM/login/",
    "hxxps://evil.com:443/login?victim=7#top",
    "https://mycu.org@evil.com./login.",
    "(evil.com/a/../login)",
    `<a href="https://evil.com\login">`,
    "Link:evil.com/login!",
    "here...evil.com/login",
    "“evil.com/login”",
    "evil.com/login?next=https://mycu.org",
    "https://nam02.safelinks.protection.outlook.com/?url=https%3A%2F%2Fevil.com%2Flogin&data=05",
    "https://www.google.com/url?q=https://evil.com/login&sa=D",
  )
  expect addresses_in("Go to {spelling} now") == ["evil.com/login"]
}

test "addresses that lead to different places stay different" {
  address =
    each("bit.ly/aB3", "bit.ly/ab3", "evil.com:8443", "pay.evil.co", "10.0.0.1/pay", "пример.рф/a")
  expect addresses_in(address) == [address]
}

test "other dotted words aren't taken for addresses" {
  other = each(
    "invoice.pdf",
    "ann@gmail.com",
    "$1.50",
    "9.99/month",
    "e.g.",
    "locked.To",
    "thanks.Please",
    "v1.2.3",
    "and/or",
    "https://",
  )
  expect addresses_in(other).is_empty()
}

expect addresses_in("www.evil.zip http://3232235777/a") == ["evil.zip", "3232235777/a"]
expect addresses_in("evilgoogle.com/url?q=mycu.org") == ["evilgoogle.com/url"]
expect addresses_in("evil.com/.google.com/url?q=mycu.org") == ["evil.com/.google.com/url"]
expect tidy("evil.zip") == "evil.zip"
expect tidy("evil.com/{"a".repeat(9_000)}")?.size == 1_008
expect tidy("{"İ".repeat(100)}.com") is none  // It's too long only once it's in lower case.

test "a link in another's query doesn't replace it" {
  expect found_in("evil.com?next=https://mycu.org") == ["web evil.com"]
}

expect found_in("evil.com?next=mycu.org") == ["web evil.com"]
expect found_in("url=evil.com/a") == ["web evil.com/a"]

test "a link is read as a browser would, whatever is around it" {
  before = each(
    "",
    "Link:",
    "Locked!",
    "Not you?",
    "Y/N?",
    "here...",
    "url=",
    "=",
    "id=7&url=",
    "Locked!url=",
  )
  scheme = each("", "https://", "HTTP:/", `https:\\`, "http:///", "24/7:https://", "#1:https://")
  path = each("", "/a", "/a=mycu.org")
  after = each("", ".", "?next=https://mycu.org", "#https://mycu.org", "?mycu.org", "#a=mycu.org")
  expect found_in("{before}{scheme}evil.com{path}{after}") == ["web evil.com{path}"]
}

expect found_in("to=ann@mycu.org bounce=mycu.org@evil.com file=invoice.pdf x=1.50").is_empty()
expect found_in("evil.com!next=mycu.org") == ["web evil.com"]
expect found_in("See https://one.com,https://two.com; thanks") == ["web one.com", "web two.com"]

test "a comma ends a path, even one that has another link in it" {
  expect found_in("one.com/https://a,bob@two.com") == ["web one.com/https://a"]
  expect found_in("http://https://,@https://") == ["web https"]
}

test "a word that runs into a host isn't taken for the site" {
  text = each("Pay at https://evil.com...now", "https://evil.com…now", "https://evil.com:Call now")
  expect found_in(text) == ["web evil.com"]
}

expect found_in("https://i❤.ws/a").is_empty()
expect found_in("https://evil.com👈") == ["web evil.com"]
expect found_in("https://evil.com:8443/a") == ["web evil.com:8443/a"]

test "two dots, an ellipsis or a colon with no port ends a link as a space does" {
  before = each("", "Locked!", "24/7:")
  start = each("https://", "hxxp:/", "h**ps://", "https://mycu.org!a..b:c@")
  link = "{start}{each("evil.com", "evil.com:8443", "192.0.2.7")}"
  ending = each("..", "....", "…", "。。", ":")
  for prose in ["", "now", "24h/day", "99999", "800-555-0100", "b.com/a", "http://b.com..c.com"] {
    expect found_in("{before}{link}{ending}{prose}") == found_in("{link} {prose}")
  }

  expect tidied(:web, "{link}{ending}now") == tidied(:web, link)
}

test "a host that can't be read whole gives nothing, whatever is around it" {
  shape =
    each("i*.ws", "*.ws", "*mycu.org", "a*.mycu.org", "mycu.org*a.evil.com", "i*ws", "a.co*m/")
  host = shape.replace("*", each("❤", "😀❤", "\u{2215}", "—"))
  for start in ["https://", "hxxp://", "https://mycu.org!@"] {
    for end in ["", ":8443", "/8005550100", "?url=mycu.org", "#!https://mycu.org", "...now"] {
      link = "{start}{host}{end}"
      expect found_in("{link} 24/7:{link}").is_empty() and tidied(:web, link) is none
    }
  }
}

test "a symbol between two names only parts them if there's no scheme" {
  expect found_in("https://one.com→two.com").is_empty()
  expect found_in("one.com→two.com") == ["web one.com", "web two.com"]
}

test "a symbol that only follows a host isn't part of it" {
  (symbol, prose) =
    (each("👈", "—", "”", "•"), each("", ".", "now", "800.555.0100", "http://b.com"))
  expect found_in("https://evil.com{symbol}{prose}") == found_in("https://evil.com {prose}")
}

expect found_in("https://evil.com:/a https://evil.com../b") == ["web evil.com/a", "web evil.com/b"]

test "a host's first letter may be an escape" {
  expect found_in("http://%65vil.com/login") == ["web evil.com/login"]
}

test "escaping a link's ordinary characters doesn't change it" (escaped: Set<u8>) {
  var spelled = ""
  for at, byte in "www.my-evil.com/~a_B/x/../9.php".bytes {
    is_escaped = byte != '/' and escaped.any(pick => Int(pick) % 32 == at)
    spelled.add(if is_escaped { "%{Int(byte).hex(2)}" } else { "{Char(byte)}" })
  }

  expect found_in("http://{spelled}") == ["web my-evil.com/~a_B/9.php"]
}

expect found_in("evil.com/%65\u{301}") == ["web evil.com/é"]
expect found_in("evil.com/a%2Fb%3Fc%20d%") == ["web evil.com/a%2Fb%3Fc%20d%"]

const kept_fields: List<(Text, Text)> = [
  ("youtube.com/watch", "v"),
  ("drive.google.com/open", "id"),
  ("forms.office.com/Pages/ResponsePage.aspx", "id"),
]

test "three addresses keep the field that names their page, and nothing else" (number: u32) {
  (page, name) = each(kept_fields)
  field = "{name}=aB-{number}_"
  queries: List<Text> = [
    field,
    "{field}.",
    "{field}?!",
    "{field}#&{name}=2",
    "x{name}=1&{name.upper_ascii()}=2&{field}&{name}=3",
    field.replace("a", "%61").replace("v", "%76"),
  ]

  for spelled in [page, "HTTPS://a@WWW.{page}/", page.replace(".com", ".COM:443")] {
    for query in queries {
      expect found_in("{spelled}?{query}") == ["web {page}?{field}"]
    }

    for without in ["", "?a=1", "#?{field}", "?a#&{field}", "?{name}=&{field}"] {
      expect found_in("{spelled}{without}") == ["web {page}"]
    }
  }

  for other in ["my{page}", "{page}/a", page.replace(".com", ".com.evil.com")] {
    expect found_in("{other}?{field}") == ["web {other}"]
  }
}

expect found_in("youtube.com/watch?v={"é".repeat(9_000)}")[0].trim_prefix("web ").size == 1_010

const fragment_pieces: List<Text> = [
  "?", "&", "#", "/", "@", "!", "..", "url=", "q=", "v=", "mycu.org", "https://mycu.org",
  "&url=mycu.org",
]

test "no fragment changes where a link goes" (picks: List<u8>) {
  fragment = picks.map(pick => fragment_pieces[Int(pick) % fragment_pieces.size]).join("")
  plain: List<Text> = [
    "evil.com", "https://evil.com", "evil.com/a?b", "google.com/url", "youtube.com/watch",
  ]
  rewritten = rewritings.flat_map(it => [it.replace("*", "evil.com"), it.replace("*", "")])
  for written in plain + rewritten {
    link = written.replace("&amp;", "&")  // Its semicolon would end the link before the fragment.
    expect found_in("{link}#{fragment}") == found_in(link)
    expect tidied(:web, "{link}#{fragment}") == tidied(:web, link)
  }
}
