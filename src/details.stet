// The details that link reports: phone numbers, web addresses and senders.
import json { Json }
import unicode
import server/store
import ./defang { defang, Defanged, refang }
import ./extract/disguises { plain_text }
import ./extract/domains
import ./extract/phones
import ./extract/schemes { keeping_user_names }
import ./extract/senders
import ./extract/web_addresses

pub type Kind = phone | web | sender
pub Kind is Json

// `value` has been tidied, so two spellings of one detail are equal. Other modules can only read it
// defanged, apart from those that package.stet lets use its key.
pub type Detail { pub readonly kind: Kind, value: Text }
pub Detail is store.Row

pub fn Detail.shown_value(self) -> Defanged { defang(@value) }

// However short it is, a detail takes about this much room in its report and in the index.
const overhead_bytes = 100

pub fn Detail.stored_bytes(self) -> Int { @value.size + overhead_bytes }

pub type DetailKey = (Text, Text)

pub fn Detail.key(self) -> DetailKey { (@kind.name, @value) }

// A tidied host. It comes from a report or an analyst, so it's kept as private as a detail's value.
pub type Site { name: Text }
pub Site is store.Row

pub fn Site.shown_name(self) -> Defanged { defang(@name) }
pub fn Site.key(self) -> Text { @name }

fn Detail.host(self) -> Str? {
  claim never panics
  claim terminates

  if @kind == :web { domains.host_of(@value) } else { none }
}

// Whether this is a web address on the site's host, or on one of its subdomains.
pub spec fn Detail.is_on(self, site: Site) -> Bool {
  opaque

  @host() is some(host)
    and (host == site.name or (not domains.is_ip_address(host) and is_under(host, site.name)))
}

spec fn is_under(host: [u8], name: [u8]) -> Bool {
  at = host.size - name.size
  0 < at < host.size and host[at - 1] == '.' and host[at..] == name
}

// A host this short is on at most 16 sites, and usually two or three, so it's cheap to try them
// all. For a longer one, `Board.sites_over` first searches two indexes for the longest site that
// matters. The limit only affects speed, and any other would give the same answers.
const max_short_host_bytes = 32

pub fn Detail.has_long_host(self) -> Bool {
  @host() is some(host) and host.size > max_short_host_bytes
}

// The sites that cover this detail, leaving out those whose names have over `max_bytes`.
pub fn Detail.sites(self, max_bytes: Int) -> List<Site> {
  claim every site: Site {
    result.has(site) == (@is_on(site) and site.name.size <= max_bytes)
  }

  var sites = List<Site>()
  host = @host() else return sites
  if host.size <= max_bytes { sites.push(Site { name: host }) }
  if domains.is_ip_address(host) { return sites }
  for at in max(host.size - max_bytes, 1)..host.size {
    invariant every site: Site {
      sites.has(site)
        == (site.name.size <= max_bytes
          and (host == site.name
            or (is_under(host, site.name) and host.size - site.name.size < at)))
    }

    if host[at - 1] == '.' { sites.push(Site { name: host[at..] }) }
  }

  sites
}

pub fn Detail.domain(self) -> Site? { Site { name: try domains.domain_of(try @host()) } }

pub fn Site.covers(self, detail: Detail) -> Bool {
  claim result == detail.is_on(self)

  detail.sites(@name.size).has(self)
}

// A phone number may wrap over one line break, but not two.
const blank_line = "\n\n"

// Returns each detail of a message once. `sender` is who the reporter says it came from.
pub fn extract(message: Str, sender: Str? = none) -> List<Detail> {
  text = undisguised(message)
  var found = List<Detail>(), claimed_senders = senders.header_values(text), contents = copy text
  if sender is some(given) {
    claimed_senders.push(undisguised(given))
    contents.add("{blank_line}{undisguised(given)}")
  }

  for value in claimed_senders.flat_map(claimed => senders.find_all(claimed)) {
    found.push(Detail { kind: :sender, value })
  }

  for value in web_addresses.message_words(contents).filter_map(web_addresses.recognize) {
    found.push(Detail { kind: :web, value })
  }

  for value in phones.find_all(without_addresses(contents)) {
    found.push(Detail { kind: :phone, value })
  }

  Set.of(found).keys()
}

// Tidies a detail that an analyst typed, or copied from a reply.
pub fn tidy(kind: Kind, typed: Str) -> Detail? {
  text = Text(unicode.trim(undisguised(typed)))
  value = match kind {
    :phone => only(phones.find_all(text))
    :web => web_addresses.tidy(try only_word(text))
    :sender => if senders.is_tidy(text) { text } else { only(senders.find_all(text)) }
  }

  Detail { kind, value: try value }
}

// Tidies a site that an analyst typed. It's none if there's a path or a port, or no dot.
pub fn tidy_site(typed: Str) -> Site? {
  text = undisguised(typed)
  name = try web_addresses.tidy_host(try only_word(text))
  if name.has('.') { Site { name } } else { none }
}

// The detail that a reply shows this way. It isn't tidied, so it's only for finding a saved one.
pub fn as_shown(kind: Kind, shown: Str) -> Detail { Detail { kind, value: refang(shown) } }

fn only<T: Copy>(items: [T]) -> T? {
  if items is [item] { item } else { none }
}

fn only_word(text: Str) -> Str? {
  only(web_addresses.whole_link_words(text).filter(word => word != ""))
}

fn undisguised(text: Str) -> Text { keeping_user_names(text, it => refang(plain_text(it))) }

// Blanks out web and email addresses, so that an id inside one isn't taken for a phone number.
fn without_addresses(text: Str) -> Text {
  var kept = "", rest = text
  for word in web_addresses.message_words(text) {
    if word == "" { continue }
    (gap, after) = rest.cut_text(word)
    kept.add(gap)
    kept.add(if is_email(word) or web_addresses.is_link(word) { blank_line } else { word })
    rest = after else panic("a text has its own words, in order")
  }

  kept
}

// "Call us @800-555-0100" has no email address, since no name follows its @.
fn is_email(word: Str) -> Bool {
  word.cut_last('@').1 is some(domain) and domain.char_list().any(unicode.is_letter)
}
