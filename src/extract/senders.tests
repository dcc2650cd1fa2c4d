import /src/details { found_in, tidied }

test "an email that has lost its line breaks doesn't give its recipient as a sender" {
  expect found_in("From: Help <help@evil.com> To: ann@mycu.org Subject: hi")
    == ["sender help@evil.com", "sender help"]

  headers = "From: Help <help@evil.com> Sent: Monday To: Ann Lee <ann@mycu.org>"
  expect found_in("{headers} Reply-To: pay@evil.com Subject: Locked")
    == ["sender help@evil.com", "sender help", "sender pay@evil.com"]
}

const header_names: List<Text> = [
  "From", "Sender", "Reply-To", "To", "Cc", "Date", "Sent", "Subject",
]

test "headers that follow a sender give the same details on one line as on several" (
  picks: List<(u8, u8)>,
) {
  var lines: List<Text> = ["{each("From:", "> Sender:", "*reply-to:*")} Help <help@evil.com>"]
  for at, (pick, style) in picks {
    name = header_names[Int(pick) % header_names.size]
    spelled = [name, name.lower_ascii(), name.upper_ascii()][Int(style) % 3]
    value: List<Text> = [" Zoé {at} <n{at}@mycu.org>", "n{at}@mycu.org", " Re: sent to 10:30", ""]
    lines.push("{spelled}:{value[Int(style) % 4]}")
  }

  expect found_in(lines.join(each(" ", "\t", "\u{a0}"))) == found_in(lines.join("\n"))
}

test "a header only starts a line after a space, and on a line that gives senders" {
  expect found_in(each("A gift from: Ann", "To: ann@mycu.org From: help@evil.com")).is_empty()
  expect found_in("From: Auto: Update: Help") == ["sender auto update help"]
  expect found_in("From: Sent to Help") == ["sender sent to help"]
}

test "a mail program's own words aren't senders" {
  expect found_in("From: mail@evil.com <mail@evil.com> on behalf of info@evil.com <info@evil.com>")
    == ["sender mail@evil.com", "sender info@evil.com"]
  expect found_in("Hello", "Mailer <m@evil.com> On Behalf Of Fraud Dept")
    == ["sender m@evil.com", "sender mailer", "sender fraud dept"]
  expect found_in("From: [EXTERNAL] a@evil.com") == ["sender a@evil.com"]
  expect found_in("From: [External] Fraud Dept <a@evil.com>")
    == ["sender a@evil.com", "sender fraud dept"]
}

expect found_in("*From:* Evil <a@evil.com> *To:* staff@mycu.org")
  == ["sender a@evil.com", "sender evil"]

expect found_in("From: External Audit") == ["sender external audit"]
expect found_in("From: Private Banking") == ["sender private banking"]

const claimed_senders: List<Text> = [
  "", "Fraud Dept", "Zoé <a@evil.com>", "on.behalf.of@evil.com", "Unknown", "IRS 800-555-0100",
  "External", "Ron Behalf Office",
]

test "a sender on behalf of another gives what each would alone" {
  (one, other) = (each(claimed_senders), each(claimed_senders))
  apart = found_in("From: {one}\nFrom: {other}").sorted()
  for between in [" on behalf of ", " ON  Behalf\tOf ", " (on behalf of "] {
    both = "{one}{between}{other}"
    expect found_in("From: {both}").sorted() == apart and found_in("Hi", both).sorted() == apart
  }
}

expect found_in("From: Ron Behalf Office") == ["sender ron behalf office"]
expect tidied(:sender, "on behalf of") is none and tidied(:sender, "ann on behalf of bob") is none

test "an [EXTERNAL] tag changes no sender, wherever it's read" {
  sender = each(claimed_senders)
  tagged = each("[EXTERNAL] *", "[External]*", "*[external]", "[EXTERNAL][eXternal] *")
    .replace("*", sender)
  expect found_in("Reply-To: {tagged}") == found_in("Reply-To: {sender}")
  expect found_in("Hi", tagged) == found_in("Hi", sender)
  expect tidied(:sender, tagged) == tidied(:sender, sender)
}

test "a header's label counts the same between stars" {
  (name, label) = (each(header_names), each("*_:*", "**_:**", "*_*:", "*_: *"))
  (first, second) = (label.replace("_", "From"), label.replace("_", name))
  expect found_in("{first} Evil <a@evil.com>{each(" ", "\n")}{second} Ann <ann@mycu.org>")
    == found_in("From: Evil <a@evil.com>\n{name}: Ann <ann@mycu.org>")
}

test "a placeholder names nobody, unless it's only part of a name" {
  name = each(
    "Scam Likely",
    "Potential Spam",
    "Spam Risk",
    "Wireless Caller",
    "Private",
    "Restricted",
    "Blocked",
    "Unavailable",
  )
  spelled = each(Text(name), name.lower_ascii(), "<{name.upper_ascii()}>")
  expect found_in("From: {spelled}", spelled).is_empty() and tidied(:sender, spelled) is none
  expect found_in("From: {spelled} Desk") == ["sender {name.lower_ascii()} desk"]
}

test "a sender may be a name, a short code or a phone number" {
  expect found_in("Hi", " CAFÉ  Pay ") == ["sender café pay"]
  expect found_in("Hi", "22395") == ["sender 22395"]
  expect found_in("Hi", "+1 (800) 555-0100") == ["phone +18005550100"]
  expect found_in("Hi", "IRS <800-555-0100>") == ["sender irs", "phone +18005550100"]
  expect found_in("Hi", each("", "???", "Unknown", "N/A", "No Caller ID")).is_empty()
}

test "a sender's name keeps its digits beside a phone number, and can be marked that way" {
  expect found_in("Hi", "1st Bank 800-555-0100") == ["sender 1st bank", "phone +18005550100"]
  expect tidied(:sender, "1st Bank 800-555-0100") == "1st bank"
}

test "a name is the same whatever number is beside it" {
  name = each("1st Bank", "Microsoft 365", "Help @ MyCU", "22395", "Unknown", "")
  number = each("<800-555-0100>", "+1 (800) 555-0100", "+44 (0)20 7946 0958")
  sender = each("{name} {number}", "{number}, {name}")
  expect found_in("Hi", sender) == found_in("Hi", name) + found_in(number)
}
