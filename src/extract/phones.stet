// Finding phone numbers in text, and writing each in one form, as in +18005550100.

const min_international_digits = 8
const max_international_digits = 15

// Past this many digits, a space is taken to end an international number, as in "… 0958 24 hours".
const usual_international_digits = 12

// A run of digits, and the text between it and the run before.
type Run { gap: Str, digits: Str }

pub fn find_all(text: Str) -> List<Text> {
  dialed = text.replace("(0)", "")  // The 0 in +44 (0)20 isn't dialed from abroad.
  runs = digit_runs(dialed)
  var numbers = List<Text>(), at = 0
  while at < runs.size {
    if read_number(runs[at..]) is some((number, runs_used)) {
      numbers.push(number)
      at += runs_used
    } else {
      at += 1
    }
  }

  numbers
}

const digit = ascii_set("0123456789")

fn digit_runs(text: Str) -> List<Run> {
  var runs = List<Run>(), rest = text
  while rest.find_in(digit) is some(start) {
    end = rest.skip(start, digit)
    runs.push(Run { gap: rest[..start], digits: rest[start..end] })
    rest = rest[end..]
  }

  runs
}

// Whether only a separator, such as "-" or ") ", parts this run from the one before.
fn Run.continues_number(self) -> Bool {
  @gap.size <= 3 and @gap.bytes.all(byte => byte is ' ' | '-' | '.' | '(' | ')')
}

// Reads the number that begins at the first run, and says how many runs it takes up.
fn read_number(runs: [Run]) -> (Text, Int)? {
  first = try runs.first()

  // as in INV8005550100
  if first.gap.bytes.last() is some(byte) and byte.is_letter() { return none }

  // 011 is how a North American dials "+".
  is_international = first.gap.ends_with("+") or first.digits == "011"
  if is_international and not first.digits.starts_with("1") {
    read_international(runs)
  } else {
    read_north_american(runs)
  }
}

// Ten digits, which may follow a 1. They may be split only after the area code and the exchange,
// which leaves out dates, card numbers and the like.
fn read_north_american(runs: [Run]) -> (Text, Int)? {
  var digits = ""
  for at, run in runs {
    if at > 0 and not run.continues_number() { return none }
    digits.add(if at == 0 { run.digits.trim_prefix("1") } else { run.digits })
    if digits.size == 10 and digits[0] >= '2' { return ("+1{digits}", at + 1) }
    if digits.size is not 0 | 3 | 6 { return none }
  }

  none
}

fn read_international(runs: [Run]) -> (Text, Int)? {
  var digits = "", runs_used = 0
  for at, run in runs {
    if at > 0 and not run.continues_number() { break }
    if digits.size >= usual_international_digits and run.gap.has(' ') { break }
    if digits.size + run.digits.size > max_international_digits { break }
    if at > 0 or run.digits != "011" { digits.add(run.digits) }
    runs_used += 1
  }

  if digits.size < min_international_digits or digits[0] < '2' { return none }
  ("+{digits}", runs_used)
}
