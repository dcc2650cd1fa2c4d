// Some services rewrite each link to go through their own site, with the real one inside it. Left
// that way, all their links would look the same.
part of web_addresses

type Rewriter = outlook | gmail | facebook | proofpoint_v2 | proofpoint_v3

fn Address.rewriter(self) -> Rewriter? {
  host = ".{@tidied_host()}"
  if host.ends_with(".safelinks.protection.outlook.com") { return :outlook }
  if host.ends_with(".google.com") and @tidied_path() == "/url" { return :gmail }
  if host == ".l.facebook.com" and @tidied_path() == "/l.php" { return :facebook }
  if host is not ".urldefense.proofpoint.com" | ".urldefense.com" { return none }

  // Tidying loses the start of the path if the target has enough dot segments.
  if @rest.starts_with(v3_start) or @tidied_path().starts_with(v3_start) { return :proofpoint_v3 }
  if @tidied_path() == "/v2/url" { :proofpoint_v2 } else { none }
}

// A link may be rewritten each time that it's forwarded, and each layer has to be read in full.
const max_rewritings = 10

// If a target can't be read, the result is still a rewritten link.
fn unwrapped(word: Str) -> Text {
  var link = Text(word)
  for _ in 0..max_rewritings { link = target_of(link) else break }
  link
}

fn target_of(word: Str) -> Text? {
  address = try parse(word)
  target = try match try address.rewriter() {
    :outlook | :gmail => address.decoded_field(["url", "q"])
    :facebook => address.decoded_field(["u"])
    :proofpoint_v2 => address.raw_field("u")?.replace("-", "%").replace("_", "/").percent_decode()
    :proofpoint_v3 => v3_target(address.rest)
  }

  plain = keeping_user_names(target, plain_text)
  Text(try whole_link_words(plain).first_where(it => it != ""))
}

// Proofpoint's v3 puts its target between these, without escaping it. So a ? or a # there begins
// the target's own query or fragment.
const v3_start = "/v3/__"
const v3_end = "__;"

fn v3_target(from_path: Str) -> Text? {
  (target, after) = (try from_path.strip_prefix(v3_start)).cut_text(v3_end)
  if after is none { return none }

  // If the target is such a link too, the first end was its own.
  if parse(target)?.rewriter() == :proofpoint_v3 { target + v3_end } else { target }
}

fn starts_v3_path(text: Str, at: Int) -> Bool {
  if not text.bytes[at..].starts_with(v3_start) { return false }
  (_, host) = unicode.split_suffix_where(
    text[..at],
    char => is_word_char(char) or char is '.' | ':' | '-' | '%',
  )
  parse(host + v3_start)?.rewriter() == :proofpoint_v3
}

fn has_v3_link(word: Str) -> Bool {
  for at in 0..word.size {
    if starts_v3_path(word, at) { return true }
  }

  false
}

// Whether the last character of a `v3_end` is at this position.
fn closes_v3_target(text: Str, at: Int) -> Bool {
  at < text.size and text.bytes[..at + 1].ends_with(v3_end)
}

// If the path of a v3 link starts at this position, returns where its target ends.
fn v3_target_end(text: Str, at: Int) -> Int? {
  if not starts_v3_path(text, at) { return none }
  for (size, char) in unicode.char_indices(text[at..]) {
    if char.is_space() or char is '<' | '>' | '"' or text[..at + size].ends_with(v3_end) {
      return at + size
    }
  }

  text.size
}
