// Splitting text so that each link is a word of its own.
part of web_addresses

// Use this for a message. It parts a link from prose that runs into it, as in "Locked!evil.com" or
// "https://evil.com...now".
pub fn message_words(text: Str) -> List<Str> { whole_link_words(text).flat_map(split_around_links) }

// Use this for text that's meant as a link, such as a lookup or a rewritten link's target. It
// splits where a word ends, unless that's inside a link, as in "https://mycu.org;x@evil.com".
pub fn whole_link_words(text: Str) -> List<Str> {
  var parts = List<Str>(), start = 0
  loop {
    end = word_end(text, start)
    parts.push(text[start..end])
    (_, separator_size) = text.bytes.decode_char(end) else return parts
    start = end + separator_size
  }
}

fn word_end(text: Str, start: Int) -> Int {
  var end = next_break(text, start)

  // A v3 link has one more end for each time that it was rewritten again.
  if closes_v3_target(text, end) and has_v3_link(text[start..end]) {
    while closes_v3_target(text, end) { end = next_break(text, end + 1) }
  }

  end
}

// Finds a character that ends a word, skipping user names, hosts and the targets of v3 links.
fn next_break(text: Str, start: Int) -> Int {
  var at = start
  while text.bytes.decode_char(at) is some((char, size)) and not ends_word(char) {
    at = match char {
      ':' if unbroken_host_end(text, at) is some(end) => end
      '/' if v3_target_end(text, at) is some(end) => end
      else => at + size
    }
  }

  at
}

// If the colon of http:// or https:// is at this position, skips the user name and host after it.
fn unbroken_host_end(text: Str, colon: Int) -> Int? {
  scheme_end = try web_scheme_end(text, colon)
  host_start = scheme_end + user_name_size(text[scheme_end..])
  host_start + unbroken_host_size(text[host_start..])
}

fn split_around_links(word: Str) -> List<Str> {
  var parts = split_at_link(word)
  while cut_after_host(parts[parts.size - 1]) is some((link, prose)) {
    parts[parts.size - 1] = link
    parts.append(split_at_link(prose))
  }

  parts
}

// Cuts a link that has a scheme from any prose that runs into its host or port.
fn cut_after_host(word: Str) -> (Str, Str)? {
  prose = try prose_after_host(try after_user_name(word))
  (word[..word.size - prose.size], prose)
}

const ends_sentence = ascii_set("!?")

// The first link takes the rest of the word if it can, since its query may look like another.
fn split_at_link(word: Str) -> List<Str> {
  if is_link(word) { return [word] }
  var at = 0
  while at < word.size {
    sentence = word[at..].cut_in(ends_sentence).0
    end = at + sentence.size
    if link_start(sentence) is some(offset) {
      start = at + offset
      if is_link(word[start..]) { return [word[..start], word[start..]] }
      return [word[..start], word[start..end], word[end..]]
    }

    at = end + 1
  }

  [word]
}

fn link_start(sentence: Str) -> Int? {
  if is_link(sentence) { return 0 }
  if authority_in(sentence).find_last('=') is some(at) and is_link(sentence[at + 1..]) {
    return at + 1  // as in "url=evil.com"
  }

  (through_scheme, _) = try cut_scheme(sentence)
  (prose, _) = unicode.split_suffix_where(through_scheme, it => unicode.is_letter(it) or it == '*')
  if is_link(sentence[prose.size..]) { prose.size } else { none }
}
