// Recognizing web addresses, and writing each in one form: its host and path, as in evil.com/login.
part web_addresses/rewritten_links
part web_addresses/splitting

import unicode
import url
import ./authorities { Authority, authority_in, port_in, prose_after_host, unbroken_host_size }
import ./disguises { plain_text }
import ./domains { is_ip_address }
import ./schemes {
  cut_scheme, ends_in_web_scheme, keeping_user_names, slashes, user_name_size, web_scheme_end,
}
import ./words { ends_word, is_unicode_symbol, is_word_char, plain_words, trim_symbols }

const max_host_bytes = 253
const max_path_bytes = 1_000  // A detail is a key in the store, so only this much of a path counts.

// Returns the address in a word of a message, unless it's more likely a file's name or a typo.
pub fn recognize(word: Str) -> Text? {
  target = unwrapped(word)
  address = try parse(target)
  if address.is_convincing() and address.rewriter() is none { address.tidied() } else { none }
}

// This is also true of a link whose host can't be read, or a rewritten one whose target can't.
pub fn is_link(word: Str) -> Bool {
  (cut_own_scheme(word) is some((scheme, rest)) and ends_in_web_scheme(scheme) and rest != "")
    or (parse(word) is some(address) and address.is_convincing())
}

// Tidies a word that's known to be meant as an address.
pub fn tidy(word: Str) -> Text? {
  target = unwrapped(word)
  address = try parse(target)
  if address.rewriter() is none { address.tidied() } else { none }
}

// Tidies a word that's meant as a host, with no path or port. That may be a rewriter's own.
pub fn tidy_host(word: Str) -> Text? {
  target = unwrapped(word)
  address = try parse(target)
  if address.rewriter() is not none and address.query() != "" { return none }
  if address.tidied() == address.tidied_host() { address.tidied_host() } else { none }
}

// `rest` is the path, the query and the fragment, as they were written.
type Address { has_scheme: Bool, host: Text, port: u16?, rest: Str }

fn parse(word: Str) -> Address? {
  address = try if after_user_name(word) is some(from_host) {
    parse_after_scheme(from_host)
  } else {
    parse_bare(word)
  }

  if is_host(address.host) { address } else { none }
}

fn parse_after_scheme(from_host: Str) -> Address? {
  written = authority_in(from_host)
  decoded = without_needless_escapes(written)
  authority = Authority(decoded)
  if authority.host.char_list().any(is_unicode_symbol) { return none }
  rest = if authority.runs_into_prose() { "" } else { from_host[written.size..] }
  Address { has_scheme: true, host: trim_symbols(authority.host), port: authority.port, rest }
}

// Prose may come before the host, as in "Link:evil.com" or "here...evil.com".
fn parse_bare(word: Str) -> Address? {
  written = authority_in(word)
  if written.has('@') { return none }  // It's an email address.
  decoded = without_needless_escapes(written)
  authority = trim_symbols(decoded)
  (before, after) = authority.cut_last(':')
  port = port_in(after else "")
  host = after_last(after_last(if port is none { authority } else { before }, ":"), "..")
  Address { has_scheme: false, host: trim_symbols(host), port, rest: word[written.size..] }
}

fn Address.path(self) -> Str { @rest.cut('#').0.cut('?').0 }
fn Address.query(self) -> Str { @rest.cut('#').0.cut('?').1 else "" }

// The first field of the query that has this name, with its escapes left in.
fn Address.field(self, name: Str) -> Str? {
  for field in @query().split('&') {
    (key, value) = field.cut('=')
    if without_needless_escapes(key) == name { return value }
  }

  none
}

// A scheme in a word's path or query is another link's.
fn cut_own_scheme(word: Str) -> (Str, Str)? {
  (scheme, rest) = try cut_scheme(word)
  if authority_in(scheme).size == scheme.size { (scheme, rest) } else { none }
}

fn after_user_name(word: Str) -> Str? {
  (_, rest) = try cut_own_scheme(word)
  rest[user_name_size(rest)..]
}

// %65 means the same as e, though %2F isn't a slash. It checks what it has written so far, so that
// a second pass would find nothing more.
fn without_needless_escapes(text: Str) -> Text {
  var plain = ""
  for char in text.chars {
    plain.push_char(char)
    while needless_escape(plain.last_bytes(3)) is some(meant) {
      plain.truncate(plain.size - 3)
      plain.push_char(meant)
    }
  }

  unicode.nfc(plain)
}

fn needless_escape(escape: Str) -> Char? {
  byte = try u8.of(try escape.strip_prefix("%")?.parse_digits(16))
  if byte.is_letter() or byte.is_digit() or byte is '-' | '.' | '_' | '~' {
    Char(byte)
  } else {
    none
  }
}

fn after_last(text: Str, separator: Str) -> Str {
  var rest = text
  while rest.cut_text(separator).1 is some(after) { rest = after }
  rest
}

fn is_host(host: Str) -> Bool {
  1 <= unicode.name_key(host).size <= max_host_bytes
    and host.char_list().all(char => is_word_char(char) or char is '.' | '-' | '_')
}

// With these, or a country's two letters, a bare name such as evil.com counts as an address.
const common_endings = Set.of(
  """
    app bank biz buzz cfd click cloud club com coop cyou dev digital edu email finance fun gov help
    icu info life link live loan mobi money net online org page pro sbs services shop site space
    store support tech today top vip website win work world xin xyz
    """.words()
    .map(word => Text(word))
)

fn Address.is_convincing(self) -> Bool {
  if @has_scheme or is_ip_address(@host) { return true }
  ending = @host.cut_last('.').1 else return false
  if ending.size < 2 or not ending.char_list().all(unicode.is_letter) { return false }
  starts_sentence = ending[0] is 'A'..='Z' and ending[1] is 'a'..='z'  // as in "locked.To unlock"
  @rest.skip(0, slashes) > 0
    or @host.cut('.').0.equals_no_case_ascii("www")
    or common_endings.has(ending.lower_ascii())
    or (ending.size == 2 and not starts_sentence)
}

const trailing_punctuation = ascii_set("/.!?:'*")

// At these addresses, one field of the query says which page it is.
table kept_field(address: Str) -> Str? {
  "youtube.com/watch"                        => "v"
  "drive.google.com/open"                    => "id"
  "forms.office.com/Pages/ResponsePage.aspx" => "id"
  else                                       => none
}

fn Address.tidied(self) -> Text {
  port = if @port is some(number) and number is not 80 | 443 { ":{number}" } else { "" }
  (host, path) = (@tidied_host(), @tidied_path())
  address = "{host}{port}{path}"
  name = kept_field(address) else return address
  value = tidied_end(decoded_first_word(@field(name) else ""))
  if value == "" { address } else { host + tidied_end("{path}?{name}={value}") }
}

fn Address.tidied_host(self) -> Text {
  var host = unicode.name_key(@host)
  while host.strip_prefix("www.") is some(rest) and rest.has('.') {
    host = Text(trim_symbols(rest))
  }

  host
}

// A path keeps its case, since a link shortener's does matter.
fn Address.tidied_path(self) -> Text {
  tidied_end(url.remove_dot_segments(decoded_first_word(@path()).replace(`\`, "/")))
}

// A comma or the like ends a path or a field, even inside the user name of a link that it quotes.
fn decoded_first_word(text: Str) -> Text { plain_words(without_needless_escapes(text))[0] }

fn tidied_end(path: Str) -> Text {
  path.first_bytes(max_path_bytes).trim_end_chars(trailing_punctuation)
}
