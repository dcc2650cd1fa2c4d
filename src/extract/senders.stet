// Finding who a message claims to be from, and writing each name and email address in one form.
import unicode
import ./phones
import ./web_addresses { is_word_char, trim_symbols, words }

const max_email_bytes = 254
const max_name_bytes = 500  // A detail is a key in the store, so only this much of a name counts.

const sender_headers: List<Text> = ["from", "sender", "reply-to"]

// What a phone or a reporter writes when there's no name. Unrelated messages share these.
const placeholders: List<Text> = [
  "anonymous", "n a", "no caller id", "none", "private number", "unknown", "unknown caller",
  "unknown number", "unknown sender",
]

// Returns what follows each "From:" line, even a quoted one in a forwarded email.
pub fn header_values(message: Str) -> List<Text> {
  message.lines().filter_map(line => {
    (header, value) = line.cut(':')
    if sender_headers.has(trim_symbols(header).lower_ascii()) { Text(try value) } else { none }
  })
}

// A scam may vary its name or its address, so `Fraud Dept <a@evil.com>` gives both, separately.
pub fn find_all(sender: Str) -> List<Text> {
  var found = words(sender).filter_map(tidy_email)
  name = words(sender).filter(word => tidy_email(word) is none).join(" ")
  if tidy_name(phones.separate(name).other_text) is some(tidied) { found.push(tidied) }
  found
}

// Whether this is a name or an email address in the form that `find_all` gives.
pub fn is_tidy(sender: Str) -> Bool { (tidy_email(sender) else tidy_name(sender)) == sender }

fn tidy_email(word: Str) -> Text? {
  lowered = unicode.name_key(word)
  email = trim_symbols(lowered.cut_last(':').1 else lowered)  // without "mailto:"
  if email.has('@') and email.size <= max_email_bytes and words(email).size == 1 {
    email
  } else {
    none
  }
}

fn tidy_name(name: Str) -> Text? {
  lowered = unicode.name_key(name)
  parts = unicode.split_where(lowered, char => not is_word_char(char))
  tidied = Text(parts.filter(part => part != "").join(" ").first_bytes(max_name_bytes).trim())
  if tidied == "" or placeholders.has(tidied) { none } else { tidied }
}
