// Finding the sites that might need a rule.
part of board

pub data Suggestion { site: Site, campaigns: Int, reports: Int }

const max_suggestions = 100

// The domains whose addresses are in the most campaigns, apart from harmless and separate ones.
//
// All the domains wouldn't fit in a request's memory after a flood. So it goes through the reports
// again for each range of names whose tallies take `max_bytes`.
pub fn Board.suggestions(self, max_bytes: Int = 64_000_000) -> List<Suggestion> {
  var best = List<Suggestion>(), from = ""
  loop {
    range = @tally_domains(from, max_bytes)
    for site, DomainTally { campaigns, reports, .. } in range.tallies {
      if campaigns >= 2 { best.push(Suggestion { site, campaigns, reports }) }
    }

    best.sort_by(it => (-it.campaigns, it.site.key()))
    best.truncate(max_suggestions)
    from = range.end else return best
  }
}

// The last campaign and report to be counted are known by their positions.
data DomainTally { campaigns: Int = 0, reports: Int = 0, last: (Int, Int) = (-1, -1) }

fn DomainTally.add(edit self, campaign: Int, report: Int) {
  if campaign != @last.0 { @campaigns += 1 }
  if (campaign, report) != @last { @reports += 1 }
  @last = (campaign, report)
}

// The tallies of the domains from `start` on, up to but not including `end`.
data DomainRange {
  start: Text,
  end: Text? = none,
  tallies: Map<Site, DomainTally> = Map(),
  bytes: Int = 0,
}

fn DomainRange.has(self, domain: Site) -> Bool {
  name = domain.key()
  @start <= name and not (@end is some(end) and end <= name)
}

fn DomainRange.add(edit self, domain: Site, campaign: Int, report: Int) {
  if not @tallies.has(domain) { @bytes += domain.key().size + bytes_per_tally }
  @tallies.get_or_insert(domain, DomainTally {}).add(campaign, report)
}

// Leaves the later half of its domains for another range.
fn DomainRange.halve(edit self) {
  var names = @tallies.map((domain, _) => domain.key())
  names.sort()
  middle = names.size / 2
  @tallies.retain((domain, _) => domain.key() < names[middle])
  @bytes = names[..middle].sum(name => name.size + bytes_per_tally)
  @end = names[middle]
}

fn Board.tally_domains(self, start: Str, max_bytes: Int) -> DomainRange {
  var range = DomainRange { start }, campaign = 0
  for row in @campaigns.all() {
    for report, id in @reports_in(row.value().groups) {
      for detail in @report(id).details {
        domain = detail.domain() else continue
        if not range.has(domain) { continue }
        if @is_harmless(detail) or @has_rule_over(detail, :separate) { continue }
        range.add(domain, campaign, report)
        if range.bytes > max_bytes and range.tallies.size > 1 { range.halve() }
      }
    }

    campaign += 1
  }

  range
}
