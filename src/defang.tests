expect defang("Go to https://evil.com/a.php now.") == "Go to https[:]//evil[.]com/a[.]php now."
expect defang("www.evil.zip or 10.0.0.1") == "www[.]evil[.]zip or 10[.]0[.]0[.]1"
expect defang(`HTTP:\\3232235777 javascript:go()`) == `HTTP[:]\\3232235777 javascript[:]go()`
expect defang("evil。com пример.рф") == "evil[。]com пример[.]рф"
expect defang("evil.\u{200b}com") == "evil[.]\u{200b}com"
expect defang("Note: call by 10:30... Thanks.") == "Note: call by 10:30... Thanks."
expect refang("hxxp[://]a(.)b[dot]c") == "hxxp://a.b.c"

test "an address with no dots or slashes is defanged too" {
  expect defang("http:3232235777") == "http[:]3232235777"
}

test "defanging twice changes nothing more" (text: Text) {
  expect defang(Text(defang(text))) == defang(text)
}

test "defanging loses nothing" (text: Text) {
  expect Text(defang(text)).replace("[", "").replace("]", "")
    == text.replace("[", "").replace("]", "")
}
