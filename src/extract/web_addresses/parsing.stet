// Taking a word apart as an address, and judging whether it's meant as one.
part of web_addresses

// `rest` is the path, the query and the fragment, as they were written.
type Address { has_scheme: Bool, host: Text, port: u16?, rest: Str }

fn parse(word: Str) -> Address? {
  address = try if after_user_name(word) is some(from_host) {
    parse_after_scheme(from_host)
  } else {
    parse_bare(word)
  }

  if is_host(address.host) { address } else { none }
}

fn parse_after_scheme(from_host: Str) -> Address? {
  written = authority_in(from_host)
  decoded = without_needless_escapes(written)
  authority = Authority(decoded)
  if authority.host.char_list().any(is_unicode_symbol) { return none }
  rest = if authority.runs_into_prose() { "" } else { from_host[written.size..] }
  Address { has_scheme: true, host: trim_symbols(authority.host), port: authority.port, rest }
}

// Prose may come before the host, as in "Link:evil.com" or "here...evil.com".
fn parse_bare(word: Str) -> Address? {
  written = authority_in(word)
  if written.has('@') { return none }  // It's an email address.
  decoded = without_needless_escapes(written)
  authority = trim_symbols(decoded)
  (before, after) = authority.cut_last(':')
  port = port_in(after else "")
  host = after_last(after_last(if port is none { authority } else { before }, ":"), "..")
  Address { has_scheme: false, host: trim_symbols(host), port, rest: word[written.size..] }
}

fn Address.path(self) -> Str { @rest.cut('#').0.cut('?').0 }
fn Address.query(self) -> Str { @rest.cut('#').0.cut('?').1 else "" }

// The first field of the query that has this name, with its escapes and plus signs left in. It's
// for a field that's kept, or that has escapes of its own kind, as Proofpoint's does.
fn Address.raw_field(self, name: Str) -> Str? {
  for field in @query().split('&') {
    (key, value) = field.cut('=')
    if without_needless_escapes(key) == name { return value }
  }

  none
}

// A field as a web server would read it, with its escapes decoded and a plus taken for a space. The
// names are tried in order.
fn Address.decoded_field(self, names: [Str]) -> Text? {
  query = @query().split('&').map(escape_user_name).join("&")
  for name in names {
    if url.find_param(query, name) is some(value) { return value }
  }

  none
}

// If a field holds a link, a plus in its user name has to stay, or the link would end at a decoy.
fn escape_user_name(field: Str) -> Text {
  (_, rest) = cut_own_scheme(field) else return field
  size = user_name_size(rest)
  "{field[..field.size - rest.size]}{rest[..size].replace("+", "%2B")}{rest[size..]}"
}

// A scheme in a word's path or query is another link's.
fn cut_own_scheme(word: Str) -> (Str, Str)? {
  (scheme, rest) = try cut_scheme(word)
  if authority_in(scheme).size == scheme.size { (scheme, rest) } else { none }
}

fn after_user_name(word: Str) -> Str? {
  (_, rest) = try cut_own_scheme(word)
  rest[user_name_size(rest)..]
}

// %65 means the same as e, though %2F isn't a slash. It checks what it has written so far, so that
// a second pass would find nothing more.
fn without_needless_escapes(text: Str) -> Text {
  var plain = ""
  for char in text.chars {
    plain.push_char(char)
    while needless_escape(plain.last_bytes(3)) is some(meant) {
      plain.truncate(plain.size - 3)
      plain.push_char(meant)
    }
  }

  unicode.nfc(plain)
}

fn needless_escape(escape: Str) -> Char? {
  byte = try u8.of(try escape.strip_prefix("%")?.parse_digits(16))
  if byte.is_letter() or byte.is_digit() or byte is '-' | '.' | '_' | '~' {
    Char(byte)
  } else {
    none
  }
}

fn after_last(text: Str, separator: Str) -> Str {
  var rest = text
  while rest.cut_text(separator).1 is some(after) { rest = after }
  rest
}

const max_host_bytes = 253

fn is_host(host: Str) -> Bool {
  1 <= unicode.name_key(host).size <= max_host_bytes
    and host.char_list().all(char => is_word_char(char) or char is '.' | '-' | '_')
}

// With these, or a country's two letters, a bare name such as evil.com counts as an address.
const common_endings = Set.of(
  """
    app bank biz buzz cfd click cloud club com coop cyou dev digital edu email finance fun gov help
    icu info life link live loan mobi money net online org page pro sbs services shop site space
    store support tech today top vip website win work world xin xyz
    """.words()
    .map(word => Text(word))
)

fn Address.is_convincing(self) -> Bool {
  if @has_scheme or is_ip_address(@host) { return true }
  ending = @host.cut_last('.').1 else return false
  if ending.size < 2 or not ending.char_list().all(unicode.is_letter) { return false }
  starts_sentence = ending[0] is 'A'..='Z' and ending[1] is 'a'..='z'  // as in "locked.To unlock"
  @rest.skip(0, slashes) > 0
    or @host.cut('.').0.equals_no_case_ascii("www")
    or common_endings.has(ending.lower_ascii())
    or (ending.size == 2 and not starts_sentence)
}
