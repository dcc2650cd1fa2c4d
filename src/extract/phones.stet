// Finding phone numbers in text, and writing each in one form, as in +18005550100.
import ./separators { separator_in }

const min_international_digits = 8
const max_international_digits = 15

// Countries whose numbers have at most this many digits, counting the code.
const ten_digit_codes = "45 47 53 65"
const eleven_digit_codes = "7 27 31 32 33 34 36 40 41 46 48 51 56 61 66 94 852"

// Past this many digits, a space is taken to end an international number, as in "… 0958 24 hours".
fn usual_length(digits: Str) -> Int {
  if ten_digit_codes.words().any(code => digits.starts_with(code)) { return 10 }
  if eleven_digit_codes.words().any(code => digits.starts_with(code)) { return 11 }
  12
}

// With this many digits and no separator, an international number is taken to be whole.
const unbroken_digits = 10

// A run of digits, and the text between it and the run before.
type Run { gap: Str, digits: Str }

pub fn find_all(text: Str) -> List<Text> { separate(text).numbers }

pub data Separated { numbers: List<Text>, other_text: Text }

pub fn separate(text: Str) -> Separated {
  dialed = text.replace("(0)", "")  // The 0 in +44 (0)20 isn't dialed from abroad.
  (runs, tail) = digit_runs(dialed)
  var numbers = List<Text>(), other_text = "", at = 0
  while at < runs.size {
    other_text.add(runs[at].gap)
    if number_at(runs, at) is some(number) {
      at += number.runs_used
      numbers.push(number.tidied)
    } else {
      other_text.add(runs[at].digits)
      at += 1
    }
  }

  Separated { numbers, other_text: other_text + tail }
}

const digit = ascii_set("0123456789")

// Also returns the text after the last run.
fn digit_runs(text: Str) -> (List<Run>, Str) {
  var runs = List<Run>(), rest = text
  while rest.find_in(digit) is some(start) {
    end = rest.skip(start, digit)
    runs.push(Run { gap: rest[..start], digits: rest[start..end] })
    rest = rest[end..]
  }

  (runs, rest)
}

fn Run.follows_plus(self) -> Bool { @gap.trim_end_chars(" ").ends_with("+") }

// It's loose if any of its separators is.
type Number { tidied: Text, runs_used: Int, is_loose: Bool }

fn number_at(runs: [Run], at: Int) -> Number? {
  if begins_amount(runs[at..]) { return none }
  number = try read_number(runs[at..])
  if not number.is_loose { return number }

  // Loose separators also part one number from the next, so this one mustn't overlap another.
  for inner in at + 1..at + number.runs_used {
    if read_number(runs[inner..]) is some(other) and not other.is_loose { return none }
  }

  if follows_foreign_code(runs, at) { none } else { number }
}

// as in +2500.00, but not +44.20.7946.0958
fn begins_amount(runs: [Run]) -> Bool {
  runs is [whole, cents, ..]
    and whole.follows_plus()
    and cents.gap == "."
    and cents.digits.size == 2
    and runs.get(2)?.gap != "."
}

fn follows_foreign_code(runs: [Run], at: Int) -> Bool {
  runs.get(at - 1) is some(code)
    and code.follows_plus()
    and code.digits.size <= 3
    and code.digits[0] >= '2'
    and separator_in(runs[at].gap, follows_area_code: false) is not none
}

fn read_number(runs: [Run]) -> Number? {
  first = try runs.first()

  // as in INV8005550100
  if first.gap.bytes.last() is some(byte) and byte.is_letter() { return none }

  // 011 is how a North American dials "+", but it also begins zip codes and routing numbers.
  is_international = first.gap.ends_with("+")
    or (first.digits.strip_prefix("011") is some(rest)
      and (rest == "" or rest.size >= unbroken_digits))
  if is_international and not first.digits.starts_with("1") { return read_international(runs) }
  if not first.follows_plus() { return read_north_american(runs) }

  match read_north_american(runs) {
    some(number) if not number.is_loose => number
    loose_or_none => read_after_spaced_plus(runs) else loose_or_none
  }
}

// With a space after it, a plus may just mean "and", as before a date or an amount. So the number
// has to be a long one, and either unbroken or first broken after its country code.
fn read_after_spaced_plus(runs: [Run]) -> Number? {
  number = try read_international(runs)
  is_long = number.tidied.trim_prefix("+").size >= unbroken_digits
  if is_long and (number.runs_used == 1 or runs[0].digits.size <= 3) { number } else { none }
}

// Ten digits, which may follow a 1. They may be split only after the area code and the exchange,
// which leaves out dates, card numbers and the like.
fn read_north_american(runs: [Run]) -> Number? {
  var digits = "", line_breaks = 0, is_loose = false
  for at, run in runs {
    if at > 0 and (try separator_in(run.gap, follows_area_code: digits.size == 3)) == :loose {
      is_loose = true
      line_breaks += run.gap.count("\n")
      if line_breaks > 1 { return none }
    }

    digits.add(if at == 0 { run.digits.trim_prefix("1") } else { run.digits })
    if digits.size == 10 and digits[0] >= '2' {
      return Number { tidied: "+1{digits}", runs_used: at + 1, is_loose }
    }

    if digits.size is not 0 | 3 | 6 { return none }
  }

  none
}

fn read_international(runs: [Run]) -> Number? {
  var digits = "", runs_used = 0
  for at, run in runs {
    follows_area_code = 3 <= digits.size <= 6 and not runs[1..at].any(it => it.gap.has('/'))
    if at > 0 and separator_in(run.gap, follows_area_code) != :usual { break }
    if digits.size >= usual_length(digits) and (run.gap.has(' ') or run.gap.contains("—")) { break }
    added = if at == 0 { run.digits.trim_prefix("011") } else { run.digits }
    if digits.size + added.size > max_international_digits { break }
    digits.add(added)
    runs_used += 1
    if added.size >= unbroken_digits { break }
  }

  if digits.size < min_international_digits or digits[0] < '2' { return none }
  Number { tidied: "+{digits}", runs_used, is_loose: false }
}
