// Recognizing web addresses, and writing each in one form: its host and path, as in evil.com/login.
//
// Text is split into words, and a rewritten link is replaced by its target. Then each word is
// parsed and tidied. Each of those steps has a part.
part web_addresses/parsing
part web_addresses/rewritten_links
part web_addresses/splitting
part web_addresses/tidying

import unicode
import url
import ./authorities { Authority, authority_in, port_in, prose_after_host, unbroken_host_size }
import ./disguises { plain_text }
import ./domains { is_ip_address }
import ./schemes {
  cut_scheme, ends_in_web_scheme, keeping_user_names, slashes, user_name_size, web_scheme_end,
}
import ./words { ends_word, is_unicode_symbol, is_word_char, plain_words, trim_symbols }

// This is also true of a link whose host can't be read, or a rewritten one whose target can't.
pub fn is_link(word: Str) -> Bool {
  (cut_own_scheme(word) is some((scheme, rest)) and ends_in_web_scheme(scheme) and rest != "")
    or (parse(word) is some(address) and address.is_convincing())
}

// Returns the address in a word of a message, unless it's more likely a file's name or a typo.
pub fn recognize(word: Str) -> Text? {
  read_destination(word, address => if address.is_convincing() {
    address.as_detail()
  } else {
    none
  })
}

// Tidies a word that's known to be meant as an address.
pub fn tidy(word: Str) -> Text? { read_destination(word, address => address.as_detail()) }

// Tidies a word that's meant as a host, with no path or port.
pub fn tidy_host(word: Str) -> Text? { read_destination(word, address => address.as_site()) }

// Passes on the address that a word leads to, through any rewritings.
fn read_destination(word: Str, accept: fn(Address) -> Text?) -> Text? {
  destination = unwrapped(word)
  accept(try parse(destination))
}

// A rewritten link never counts as the rewriter's own address.
fn Address.as_detail(self) -> Text? {
  if @rewriter() is none { @tidied() } else { none }
}

// A rewriter's bare host can still have a rule.
fn Address.as_site(self) -> Text? {
  if @rewriter() is not none and @query() != "" { return none }
  host = @tidied_host()
  if @tidied() == host { host } else { none }
}
