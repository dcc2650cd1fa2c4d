import /src/details { found_in }

test "every spelling of a North American number gives the same result" {
  spelling = each(
    "8005550100",
    "18005550100",
    "+18005550100",
    "(800) 555-0100",
    "1-800-555-0100",
    "+1 (800) 555 0100",
    "800.555.0100",
    "800 - 555 - 0100",
    "tel:800-5550100",
  )
  expect find_all("Press 2 or call {spelling} 24 hours a day.") == ["+18005550100"]
}

test "every spelling of an international number gives the same result" {
  spelling = each(
    "+442079460958",
    "+ 442079460958",
    "+44 20 7946 0958",
    "+44 (0)20 7946-0958",
    "011 44 20 7946 0958",
  )
  expect find_all("Call {spelling} 24 hours a day.") == ["+442079460958"]
}

test "a number is the same whatever follows its plus sign and its area code" {
  (country, area, local) = each(
    ("1", "800", "555-0100"),
    ("44", "207", "946 0958"),
    ("44", "20", "7946 0958"),
    ("7", "495", "123-45-67"),
    ("234", "803", "1234567"),
  )
  (plus, gap) = (each("+", "+ ", "+  "), each(" ", "-", "/", " / ", ")/"))
  digits = "{country}{area}{local}".replace(" ", "").replace("-", "")
  expect find_all("Call {plus}{country} {area}{gap}{local}{each("", " 24/7", "/59")}")
    == ["+{digits}"]
}

test "a slash or a plus sign between two numbers belongs to neither" {
  (first, between) = (each("+18005550100", "+442079460958"), each("/", " / ", " + ", "\n+ "))
  expect find_all("{first}{between}888-555-0199") == [Text(first), "+18885550199"]
}

test "a short international number doesn't take in the number after it" {
  expect find_all("Call +33 1 23 45 67 89 24 hours a day.") == ["+33123456789"]
}

test "other numbers aren't taken for phone numbers" {
  other = each(
    "4111 1111 1111 1111",
    "2027-01-07 10:30",
    "$2,500,000,000",
    "123-45-6789",
    "97201-1234",
    "INV8005550100",
    "0123456789",
    "+5 points",
    "+ 5 points",
    "25.12.2027",
    "UTC+2 01/08/2027",
    "250/500/1000",
    "555-0100",
  )
  expect find_all("{each("", "+ ")}{other}").is_empty()
}

expect find_all("800555010012").is_empty()
expect find_all("800-555-0100 888-555-0199") == ["+18005550100", "+18885550199"]

test "a number that wraps, or has tabs or bullets, is found" {
  spelling = each("(888)\n555-0100", "888-\r\n555-0100", "888\t555\t0100", "888•555•0100")
  expect find_all("Call {spelling}") == ["+18885550100"]
}

expect find_all("888\n555\n0100").is_empty() and find_all("Call (888)\n\n555-0100").is_empty()
expect find_all("Prize +250000.00").is_empty() and find_all("+2500.00 2027").is_empty()
expect find_all("+44.20.7946.0958, +44.2079460958") == ["+442079460958", "+442079460958"]

const some_gaps: List<Text> = [
  "", " ", "-", ") ", "\t", "•", " • ", "\n", "\r\n", ") - \r\n", " \n     ", "•\n", "\n\n",
  "\n \r\n",
]

test "a North American number may have any separators, and one line break in all" {
  spelling = "888{each(some_gaps)}555{each(some_gaps)}0100"
  expected: List<Text> = if spelling.count("\n") <= 1 { ["+18885550100"] } else { [] }
  for before in ["", "Call (", "+1 ", "1•", "Press 1\n"] {
    expect find_all("{before}{spelling}\n24 hours") == expected
  }
}

test "a line break, a tab or a bullet makes no number out of part of another" {
  gap = each("\n", "\r\n", "\t", "•")
  before = each("250", "250 300", "482913")
  number = each("1800-555-0100", "800-555-0100", "011 4420 7946 0958")
  expect find_all("{before}{gap}{number}") == find_all(number)
  expect find_all("+44 207{gap}946 0958, + 44{gap}207\t946\t0958").is_empty()
}

test "an amount with a plus is never a number, nor part of one" (dollars: u64, cents: u8) {
  amount = "{each("+", "+ ")}{dollars}.{(Int(cents) % 100).zero_pad(2)}"
  for after in ["", ".", ". 5", " 2027", " 2027-01-08", "-1234567", " 800-555-0100"] {
    expect find_all("{amount}{after}") == find_all(after)
  }
}

test "a tidied number reads back as itself" (runs: List<(u8, u16)>) {
  gaps = [" ", "-", " +", ") ", " 011 ", " 1"]
  text = runs.map(((gap, number)) => "{gaps[Int(gap) % gaps.size]}{number}").join("")
  for number in find_all(text) { expect find_all(number) == [number] }
}

test "a number after an @ isn't taken for an email address" {
  expect found_in("Call us @800-555-0100") == ["phone +18005550100"]
}

expect found_in("Call 800/555-0100") == ["phone +18005550100"]
expect found_in("Call + 44 207 946 0958") == ["phone +442079460958"]

test "a phone number is the same in any sentence" {
  (spelling, number) = each(
    ("800-555-0100", "+18005550100"),
    ("1 (800) - 555 - 0100", "+18005550100"),
    ("800—555—0100", "+18005550100"),
    ("+65 6123 4567", "+6561234567"),
    ("+7 495 123-45-67", "+74951234567"),
    ("+61 2 9876 5432", "+61298765432"),
    ("+37251234567", "+37251234567"),
    ("011442079460958", "+442079460958"),
    ("+86 138 0013 8000", "+8613800138000"),
    ("+234 803 123 4567", "+2348031234567"),
  )
  before = each("", "Call ", "Call us @", "us@", "tel:", "Press 2 or ")
  after = each("", ".", " 24/7", ". 2 days left", " (9 to 5)", " - 365 days", "—24 hours")
  expect found_in("{before}{spelling}{after}") == ["phone {number}"]
}

test "a number doesn't wrap around an address, or from the message into its sender" {
  expect found_in("888 evil.com 555-0100, 888 a@evil.com 555-0100") == ["web evil.com"]
  expect found_in("Code 888", "555-0100") == ["sender 555 0100"]
}

// Some banks' routing numbers begin with 011.
expect found_in("011401533 1234567 8005550100@vtext.com a@8005550100.com").is_empty()
