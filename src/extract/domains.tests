test "a host's domain is its last two labels, or three under a country's own endings" {
  under = "evil.{each("ac", "co", "com", "gov", "net", "org")}.uk"
  expect domain_of("{each("", "a.", "a.b.")}{under}") == under
  for domain in ["evil.com", "bit.ly", "edu.au", "co.com", "co.12", "com.a"] {
    expect domain_of(domain) == domain and domain_of("a.b.{domain}") == domain
  }
}

expect domain_of("co.uk") == "co.uk"
expect domain_of("192.0.2.7") == "192.0.2.7"
expect domain_of("3232235777") is none
