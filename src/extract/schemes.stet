// Finding a link's scheme, and the user name that may follow it as a decoy.
import unicode

pub const slashes = ascii_set(`/\`)

// Cuts a word at its first "://". After http or https, browsers accept any run of slashes.
pub fn cut_scheme(word: Str) -> (Str, Str)? {
  for at, byte in word.bytes {
    if byte != ':' { continue }
    if web_scheme_end(word, at) is some(end) { return (word[..at], word[end..]) }
    if word[at..].strip_prefix("://") is some(rest) { return (word[..at], rest) }
  }

  none
}

// If the colon of http:// or https:// is at this position, returns where its slashes end.
pub fn web_scheme_end(text: Str, colon: Int) -> Int? {
  if text[colon] != ':' { return none }
  end = text.skip(colon + 1, slashes)
  if end > colon + 1 and ends_in_web_scheme(text[..colon]) { end } else { none }
}

// People disarm a link by writing its scheme as hxxp or h**p.
pub fn ends_in_web_scheme(text: Str) -> Bool {
  scheme = text.last_bytes(5).lower_ascii()
  scheme.trim_suffix("s").bytes is [.., 'h', 't' | 'x' | '*', 't' | 'x' | '*', 'p']
}

fn fits_user_name(char: Char) -> Bool {
  not char.is_space() and char is not '/' | '\\' | '?' | '#' | '<' | '>' | '"'
}

// This counts the last @, which ends the user name.
pub fn user_name_size(after_scheme: Str) -> Int {
  (unicode.split_prefix_where(after_scheme, fits_user_name).0.find_last('@') else -1) + 1
}

// Undoing disguises turns a full-width slash, say, into a real one. In a user name, that would make
// the decoy before it the host. So this masks whatever `undisguise` makes there that would end one.
pub fn keeping_user_names(text: Str, undisguise: fn(Str) -> Text) -> Text {
  var kept = "", rest = text
  while rest.find('@') is some(sign) {
    start = unicode.split_suffix_where(rest[..sign], fits_user_name).0.size
    end = start + user_name_size(rest[start..])
    plain = undisguise(rest[..end])
    name_start = user_name_start(plain, plain.size - undisguise(rest[start..end]).size)
    kept.add(plain[..name_start])
    for char in plain[name_start..].chars {
      kept.push_char(if fits_user_name(char) { char } else { '\u{fffd}' })
    }

    rest = rest[end..]
  }

  kept + undisguise(rest)
}

// The first place from `earliest` on where a web scheme ends, or else the text's end. It may be
// later than `earliest`, since the scheme's own slashes may have been disguised.
fn user_name_start(plain: Str, earliest: Int) -> Int {
  for at in 0..plain.size {
    if web_scheme_end(plain, at) is some(end) and end >= earliest { return end }
  }

  plain.size
}
