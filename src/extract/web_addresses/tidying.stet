// Writing an address in one form, however it was spelled.
part of web_addresses

const max_path_bytes = 1_000  // A detail is a key in the store, so only this much of a path counts.

const trailing_punctuation = ascii_set("/.!?:'*")

// At these addresses, one field of the query says which page it is.
table kept_field(address: Str) -> Str? {
  "youtube.com/watch"                        => "v"
  "drive.google.com/open"                    => "id"
  "forms.office.com/Pages/ResponsePage.aspx" => "id"
  else                                       => none
}

fn Address.tidied(self) -> Text {
  port = if @port is some(number) and number is not 80 | 443 { ":{number}" } else { "" }
  (host, path) = (@tidied_host(), @tidied_path())
  address = "{host}{port}{path}"
  name = kept_field(address) else return address
  value = tidied_end(decoded_first_word(@raw_field(name) else ""))
  if value == "" { address } else { host + tidied_end("{path}?{name}={value}") }
}

fn Address.tidied_host(self) -> Text {
  var host = unicode.name_key(@host)
  while host.strip_prefix("www.") is some(rest) and rest.has('.') {
    host = Text(trim_symbols(rest))
  }

  host
}

// A path keeps its case, since a link shortener's does matter.
fn Address.tidied_path(self) -> Text {
  tidied_end(url.remove_dot_segments(decoded_first_word(@path()).replace(`\`, "/")))
}

// A comma or the like ends a path or a field, even inside the user name of a link that it quotes.
fn decoded_first_word(text: Str) -> Text { plain_words(without_needless_escapes(text))[0] }

fn tidied_end(path: Str) -> Text {
  path.first_bytes(max_path_bytes).trim_end_chars(trailing_punctuation)
}
