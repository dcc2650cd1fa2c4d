// Finding who a message claims to be from, and writing each name and email address in one form.
import unicode
import ./phones
import ./words { is_word_char, plain_words, trim_symbols }

const max_email_bytes = 254
const max_name_bytes = 500  // A detail is a key in the store, so only this much of a name counts.

const sender_headers: List<Text> = ["from", "sender", "reply-to"]
const headers: List<Text> = sender_headers + ["to", "cc", "date", "sent", "subject"]

// What a phone or a reporter writes when there's no name. Unrelated messages share these.
const placeholders: List<Text> = [
  "anonymous", "blocked", "n a", "no caller id", "none", "potential spam", "private",
  "private number", "restricted", "scam likely", "spam risk", "unavailable", "unknown",
  "unknown caller", "unknown number", "unknown sender", "wireless caller",
]

// Returns what follows each "From:" line, even a quoted one in a forwarded email.
pub fn header_values(message: Str) -> List<Text> {
  message.lines()
    .filter(line => header_value(line) is not none)
    .flat_map(split_at_headers)
    .filter_map(header_value)
}

fn header_value(line: Str) -> Text? {
  (header, value) = line.cut(':')
  if sender_headers.has(trim_symbols(header).lower_ascii()) { Text(try value) } else { none }
}

// A pasted email may have lost its line breaks.
fn split_at_headers(line: Str) -> List<Str> {
  var lines = List<Str>(), line_start = 0, word_start: Int? = none
  for at, byte in line.bytes {
    if byte.is_space() { word_start = at + 1 }
    if byte == ':'
        and word_start.take() is some(start)
        and headers.has(line[start..at].trim_chars("*").lower_ascii()) {
      lines.push(line[line_start..start])
      line_start = start
    }
  }

  lines.push(line[line_start..])
  lines
}

// A scam may vary its name or its address, so `Fraud Dept <a@evil.com>` gives both, separately.
pub fn find_all(sender: Str) -> List<Text> {
  untagged = sender.lower_ascii().replace("[external]", " ")
  names = plain_words(untagged).filter(word => tidy_email(word) is none).join(" ")
  plain_words(untagged).filter_map(tidy_email) + tidy_names(phones.separate(names).other_text)
}

// Whether this is a name or an email address in the form that `find_all` gives.
pub fn is_tidy(sender: Str) -> Bool {
  tidy_email(sender) == sender or tidy_names(sender) == [Text(sender)]
}

fn tidy_email(word: Str) -> Text? {
  lowered = unicode.name_key(word)
  email = trim_symbols(lowered.cut_last(':').1 else lowered)  // without "mailto:"
  if email.has('@') and email.size <= max_email_bytes and plain_words(email).size == 1 {
    email
  } else {
    none
  }
}

fn tidy_names(text: Str) -> List<Text> {
  lowered = unicode.name_key(text)
  var names = List<Text>(), parts = List<Str>()
  for part in unicode.split_where(lowered, char => not is_word_char(char)) {
    if part != "" { parts.push(part) }
    if parts is [.., "on", "behalf", "of"] {
      names.push(parts[..parts.size - 3].join(" "))
      parts.clear()
    }
  }

  names.push(parts.join(" "))
  names
    .map(name => Text(name.first_bytes(max_name_bytes).trim()))
    .filter(name => name != "" and not placeholders.has(name))
}
