// Where a link's host ends. Its authority is all that comes before its path, query or fragment.
import unicode
import ./schemes { slashes }
import ./words { ends_word, is_unicode_symbol, is_word_char, trim_symbols }

const ends_authority = ascii_set(`/\?#`)

pub fn authority_in(text: Str) -> Str { text[..(text.find_in(ends_authority) else text.size)] }

// An authority that follows a scheme and any user name. Its host and port stop at `end`, and the
// rest of `text` has only run into them.
pub data Authority { text: Str, host: Str, port: u16?, end: Int }

// A host ends at two dots, or at a colon, which a port may follow.
pub fn Authority.new(text: Str) -> Authority {
  (host, after) = text.cut_text("..").0.cut(':')
  (written, _) =
    unicode.split_prefix_where(after else "", char => is_word_char(char) or char is '.' | '-')
  port = port_in(written)
  end = if port is none { host.size } else { host.size + 1 + written.size }
  Authority { text, host, port, end }
}

// While a text is being split, a ! ends the host too, since another sentence may follow it.
fn Authority.in_sentence(from_host: Str) -> Authority {
  text = authority_in(from_host)
  Authority { ..Authority(text.cut('!').0), text }
}

pub fn port_in(text: Str) -> u16? { u16.of(try text.trim_end_chars(ascii_set(".-")).to_u64()) }

// If so, as in "https://evil.com:Call", the link ends with its host or port.
pub fn Authority.runs_into_prose(self) -> Bool { trim_symbols(@text[@end..]) != "" }

pub fn prose_after_host(from_host: Str) -> Str? {
  authority = Authority.in_sentence(from_host)
  if authority.runs_into_prose() { from_host[authority.end..] } else { none }
}

// How much of a host has to stay in one word. A symbol that isn't ASCII usually ends a word, as in
// evil.com👈now, but it may be inside the host, as in i❤.ws.
pub fn unbroken_host_size(from_host: Str) -> Int {
  (host, _) = unicode.split_prefix_where(
    Authority.in_sentence(from_host).host,
    char => is_unicode_symbol(char) or not ends_word(char),
  )

  (before, rest) = unicode.split_prefix_where(host, char => not is_unicode_symbol(char))
  has_path = from_host.skip(host.size, slashes) > host.size
  has_later_label = rest.cut('.').1 is some(labels) and labels.char_list().any(unicode.is_letter)
  splits_first_label = trim_symbols(rest) != "" and not trim_symbols(before).has('.')
  if has_path or has_later_label or splits_first_label { host.size } else { before.size }
}
