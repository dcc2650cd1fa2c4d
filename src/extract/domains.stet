// The host and the domain of a web address that has already been tidied.
import unicode

pub fn host_of(tidied: Str) -> Str { tidied.cut('/').0.cut(':').0 }

pub fn is_ip_address(host: Str) -> Bool {
  claim never panics
  claim terminates

  host.split('.').all(label => label.to_u64() is some(0..=255)) and host.count(".") == 3
}

// A guess at the part of a host that its owner registered, as in evil.com or evil.co.uk.
pub fn domain_of(host: Str) -> Str? {
  if is_ip_address(host) { return host }
  (before_last, last) = host.cut_last('.')
  ending = try last
  (before_second, second) = before_last.cut_last('.')
  name = second else return host
  is_country = ending.char_count() == 2 and ending.char_list().all(unicode.is_letter)
  has_three = is_country and name is "ac" | "co" | "com" | "gov" | "net" | "org"
  if not has_three { return host[before_second.size + 1..] }
  host[(before_second.find_last('.') else -1) + 1..]
}
