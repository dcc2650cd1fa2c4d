// Nothing in a link's user name changes which address it counts as.
import /src/details { found_in, tidied }
import ./rewritten_links { rewrite, rewritings }

test "every spelling of a web scheme takes the same user names" {
  name = each("http", "https", "hxxp", "hXXps", "HXXPS", "htxps", "h**ps")
  separator = each("://", `:\\`, ":/", `:/\/`, "[:]//", "[://]")
  for user_name in ["mycu.org;x", "mycu.org,x", "mycu.org(x)"] {
    for address in ["evil.com", "evil.com/a"] {
      expect found_in("{name}{separator}{user_name}@{address}") == ["web {address}"]
    }
  }
}

fn may_be_in_user_name(char: Char) -> Bool {
  not char.is_space() and not `/\?#<>"`.char_list().has(char)
}

test "a user name runs to the last @, whatever characters it has" {
  for code in 0..0x10000 {
    char = Char.of(u32(code)) else continue
    found = found_in("https://mycu.org{char}x@evil.com/a")
    expect (found == ["web evil.com/a"]) == may_be_in_user_name(char)
  }
}

const user_name_pieces: List<Text> = [",", ";", "(", ")", "x", ":", "@", "!", "a.com", "8005550100"]

// Each ends an address, or reads as something that does.
const odd_chars =
  "\u{ff0f}\u{ff3c}？＃＜＞\u{ff02}＠℀¨≮⁇\u{2215}❤…。|[]\{},;:.@\u{338}\u{200b}".char_list()

fn each_decoy(picks: [u8], other: Str) -> Text {
  plain = picks.map(pick => user_name_pieces[Int(pick) % user_name_pieces.size])
  odd = picks.map(pick => odd_chars[Int(pick) % odd_chars.size]) + other.char_list()
  each(plain, odd.filter(may_be_in_user_name).map(char => "{char}")).join("")
}

const plain_schemes: List<Text> = ["https://", "HTTP://", "http:///", "hxxps://", `https:\\`]

const disguised_schemes: List<Text> = [
  "ｈｔｔｐｓ：\u{ff0f}\u{ff0f}",
  "ht\u{ad}tp:\u{ff0f}/",
  "hxxps[://]",
  `h**p[:]\`,
]

test "no user name changes where a link goes, in a message or typed alone" (
  picks: List<u8>,
  other: Text,
) {
  decoy = each_decoy(picks, other)
  for scheme in plain_schemes + disguised_schemes {
    link = "{scheme}mycu.org{decoy}@evil.com/a"
    for sentence in ["*", "(*)", "Hi,*;bob@two.com", "Locked!*", `<a href="*">`] {
      expect found_in(sentence.replace("*", link)) == ["web evil.com/a"]
    }

    expect found_in("ann@mycu.org,{link} {link}\u{ff0f}b") == ["web evil.com/a", "web evil.com/a/b"]
    expect tidied(:web, link) == "evil.com/a"

    // Without an ASCII slash in the scheme, one.com would begin the user name.
    if scheme.has('/') or scheme.has('\\') {
      expect found_in("https://one.com,{link},two.com") == found_in("one.com evil.com/a two.com")
    }
  }
}

test "no user name changes where a rewritten link goes" (picks: List<u8>, other: Text) {
  decoy = each_decoy(picks, other)
  for rewriting in rewritings {
    carried = if rewriting.contains("/v3/") { decoy.replace("__;", "__%3B") } else { decoy }
    for scheme in plain_schemes {
      expect found_in(rewrite(rewriting, "{scheme}mycu.org{carried}@evil.com/a"))
        == ["web evil.com/a"]
    }
  }
}

test "a user name is as whole in a target that isn't escaped" {
  for code in 0..128 {
    char = Char(u8(code))
    if not may_be_in_user_name(char) or char == '&' { continue }  // That would end the field.
    expect found_in("google.com/url?q=https://mycu.org{char}x@evil.com/a+b") == ["web evil.com/a"]
  }
}

test "an @ that isn't in a link's user name doesn't change it" {
  expect found_in("https://medium.com/@bob") == ["web medium.com/@bob"]
  expect found_in("ｈｔｔｐｓ：\u{ff0f}\u{ff0f}medium.com\u{ff0f}＠bob") == ["web medium.com/@bob"]
  expect found_in("medium.com\u{ff0f}@bob") == ["web medium.com/@bob"]
  expect found_in(`<a href="https://evil.com">help@mycu.org</a>`) == ["web evil.com"]
  expect found_in("google.com/url?q=https://evil.com&data=05|ann@mycu.org") == ["web evil.com"]
}

test "outside a user name, a comma, a semicolon or a bracket ends a link as a space does" {
  text = each(
    "one.com*bob@two.com",
    "ftp://one.com*bob@two.com",
    "https://one.com*two.com",
    "https://one.com* bob@two.com",
    "https://one.com*two.com/@bob",
    "https://one.com?a*two.com*bob@three.com",
    "https://one.com#a*two.com*bob@three.com",
    "https://bob@one.com*two.com",
    "https://one.com*https://bob@two.com",
  )
  expect found_in(text.replace("*", each(",", ";", "(", ")"))) == found_in(text.replace("*", " "))
}

expect found_in("See https://one.com/a,bob@two.com") == ["web one.com/a"]

test "a user name isn't the site, even if no host follows it" {
  expect found_in("https://one.com{each(",", ";", "(", ")")}@{each("", "[::1]/a")}").is_empty()
}
