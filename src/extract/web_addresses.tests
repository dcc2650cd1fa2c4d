fn found_in(text: Str) -> List<Text> { message_words(text).filter_map(recognize) }

test "every spelling of an address gives the same result" {
  spelling = each(
    "evil.com/login",
    "https://evil.com/login",
    "HTTP://WWW.Evil.COM/login/",
    "hxxps://evil.com:443/login?victim=7#top",
    "https://mycu.org@evil.com./login.",
    "(evil.com/a/../login)",
    `<a href="https://evil.com\login">`,
    "Link:evil.com/login!",
    "here...evil.com/login",
    "“evil.com/login”",
    "evil.com/login?next=https://mycu.org",
    "https://nam02.safelinks.protection.outlook.com/?url=https%3A%2F%2Fevil.com%2Flogin&data=05",
    "https://www.google.com/url?q=https://evil.com/login&sa=D",
  )
  expect found_in("Go to {spelling} now") == ["evil.com/login"]
}

test "addresses that lead to different places stay different" {
  address =
    each("bit.ly/aB3", "bit.ly/ab3", "evil.com:8443", "pay.evil.co", "10.0.0.1/pay", "пример.рф/a")
  expect found_in(address) == [address]
}

test "other dotted words aren't taken for addresses" {
  other = each(
    "invoice.pdf",
    "ann@gmail.com",
    "$1.50",
    "9.99/month",
    "e.g.",
    "locked.To",
    "thanks.Please",
    "v1.2.3",
    "and/or",
    "https://",
  )
  expect found_in(other).is_empty()
}

expect found_in("www.evil.zip http://3232235777/a") == ["evil.zip", "3232235777/a"]
expect found_in("evilgoogle.com/url?q=mycu.org") == ["evilgoogle.com/url"]
expect found_in("evil.com/.google.com/url?q=mycu.org") == ["evil.com/.google.com/url"]
expect tidy("evil.zip") == "evil.zip"
expect tidy("evil.com/{"a".repeat(9_000)}")?.size == 1_008
expect tidy("{"İ".repeat(100)}.com") is none  // It's too long only once it's in lower case.
