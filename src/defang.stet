// Making text unclickable, as in https[:]//evil[.]com, and reading such text back.
//
// Defanging doesn't look for web addresses, since it would then miss whichever ones the search did.
// It brackets every dot and colon that could be holding one together.

// Replies use this type for all text that came from a report or from an analyst.
pub type Defanged = distinct Text where is_inert(it.char_list())

// Browsers take each of these for the dot in a host's name.
fn is_dot(char: Char) -> Bool {
  char is '.' | '\u{2024}' | '\u{3002}' | '\u{fe12}' | '\u{fe52}' | '\u{ff0e}' | '\u{ff61}'
}

// Whether `char` could join two parts of an address. The colon in 10:30 doesn't.
fn is_joint(previous: Char?, char: Char, next: Char) -> Bool {
  if is_dot(next) or next is ' ' | '\t' | '\r' | '\n' | '[' | ']' | ')' | '"' | ',' { return false }
  is_dot(char) or (char == ':' and not (previous is some('0'..='9') and next is '0'..='9'))
}

fn is_inert(chars: [Char]) -> Bool {
  every at in 1..chars.size { not is_joint(chars.get(at - 2), chars[at - 1], chars[at]) }
}

pub fn defang(text: Str) -> Defanged {
  claim never panics

  chars = text.char_list()
  var shown = ""
  for at, char in chars {
    // What's been written has no joint, and the next character won't make one.
    invariant is_inert(shown.char_list())
    invariant if shown.char_list().last() is some(last) and at < chars.size {
      not is_joint(shown.char_list().get(shown.char_list().size - 2), last, chars[at])
    }

    invariant if chars.get(at - 1) is some('0'..='9') { shown.char_list().last() == chars[at - 1] }

    is_bracketed = at + 1 < chars.size and is_joint(chars.get(at - 1), char, chars[at + 1])
    if is_bracketed { shown.push_char('[') }
    shown.push_char(char)
    if is_bracketed { shown.push_char(']') }
  }

  Defanged(shown)
}

// The harm, in terms that share nothing with the code: a link needs a scheme or a dotted name.
pub proof fn has_no_link(text: Defanged) {
  spec chars = Text(text).char_list()
  claim every at in 1..chars.size {
    not (chars[at - 1] == ':' and chars[at] is '/' | '\\')
      and not (chars[at - 1] == '.' and chars[at] is 'a'..='z' | 'A'..='Z' | '0'..='9')
  }

  // Browsers don't need the slashes after a scheme.
  claim every at in 2..chars.size {
    not (chars[at - 2] is 'a'..='z' | 'A'..='Z'
      and chars[at - 1] == ':'
      and chars[at] is 'a'..='z' | 'A'..='Z' | '0'..='9' | '%')
  }
}

// Undoes `defang`, and the other common ways to disarm a dot, so that pasted copies still match.
pub fn refang(text: Str) -> Text {
  var plain = text.replace("[:]", ":").replace("[://]", "://")
  for dot in ["[.]", "(.)", "[dot]", "(dot)"] { plain = plain.replace(dot, ".") }
  plain
}
