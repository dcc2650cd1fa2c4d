// Undoing tricks that change a text's bytes but not how it reads, such as invisible characters.
import unicode

pub fn plain_text(text: Str) -> Text {
  var plain = ""
  for char in unicode.nfkd(text).chars {
    if unicode.is_default_ignorable(char) { continue }
    match char {
      '\u{2010}'..='\u{2013}' | '\u{2212}' => plain.push('-')
      '\u{3002}' => plain.push('.')
      else => plain.push_char(char)
    }
  }

  unicode.nfc(plain)
}
