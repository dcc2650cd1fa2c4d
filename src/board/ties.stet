// What links reports, and since when.
part of board

// Two reports are linked if they have the same tie: a detail that isn't harmless, or a site with a
// `link` rule that covers such a detail.
pub type Tie = detail(Detail) | site(Site)

pub fn Tie.kind(self) -> Text {
  match self {
    :detail(detail) => detail.kind.name
    :site(_) => "site"
  }
}

pub fn Tie.shown_value(self) -> Defanged {
  match self {
    :detail(detail) => detail.shown_value()
    :site(site) => site.shown_name()
  }
}

fn Tie.key(self) -> DetailKey {
  match self {
    :detail(detail) => detail.key()
    :site(site) => (@kind(), site.key())
  }
}

// The ties that a detail gives its reports, each with the id of the event from which it does.
fn Board.ties_through(self, detail: Detail) -> List<(Tie, Text)> {
  claim lists_ties(@records(), detail, result)

  sites = @sites_over(detail)
  rules = sites.filter_map(site => @rule_on(site))
  prove lists_rules_over(@records(), detail, rules)
  if @mark_on(detail) is not none or rules.any(((_, rule)) => rule.effect == :harmless) {
    prove @records().is_harmless(detail)
    return []
  }

  prove not @records().is_harmless(detail)
  since = @last_withdrawal(detail, sites)
  spec start = since
  var ties = site_ties(rules, since)
  ties.push((:detail(detail), since))
  proof ties_are_listed(@records(), detail, rules, start, ties)
  ties
}

// The id of the last withdrawal of a mark on the detail or a rule on these sites, or else "".
fn Board.last_withdrawal(self, detail: Detail, sites: [Site]) -> Text {
  proved require @lists_sites_over(detail, sites)
  claim if not @records().is_harmless(detail) { links_since(@records(), detail, result) }

  freed = sites.filter_map(site => @site_withdrawals.get(site.key())).max() else ""
  prove every site in sites {
    if @site_withdrawals.row(site.key()) is some(id) { id <= freed }
  }

  prove freed == "" or any site in sites { @site_withdrawals.row(site.key()) == freed }
  later(freed, @withdrawals.get(detail.key()) else "")
}

fn site_ties(rules: [(Text, SiteRule)], since: Str) -> List<(Tie, Text)> {
  claim every (made, rule) in rules {
    if rule.effect == :link { result.has((:site(rule.site), later(made, since))) }
  }

  claim every (tie, id) in result {
    any (made, rule) in rules {
      rule.effect == :link and tie == :site(rule.site) and id == later(made, since)
    }
  }

  rules.filter_map(((made, rule)) => {
    if rule.effect == :link { (Tie.site(rule.site), later(made, since)) } else { none }
  })
}

fn later(one: Str, other: Str) -> Text {
  if one < other { other } else { one }
}

// The ties that these details give as of the event with this id.
fn Board.ties_at(self, details: [Detail], id: Str) -> List<Tie> {
  claim every tie: Tie {
    result.has(tie) == any detail in details { @records().ties(detail, tie, id) }
  }

  details.flat_map(detail => @ties_by(detail, id))
}

// In these searches, `until` is the id of the last event that counts, or none if they all do.
fn Board.ties_by(self, detail: Detail, until: Str?) -> List<Tie> {
  claim every tie: Tie { result.has(tie) == @records().ties(detail, tie, until) }

  ties =
    @ties_through(detail).filter(((_, since)) => has_happened(since, until)).map(((tie, _)) => tie)
  prove every tie: Tie {
    if @records().ties(detail, tie, until) { ties.has(tie) }
  } by {
    tie_begins(@records(), detail, tie, until)
  }

  ties
}

fn has_happened(id: Str, until: Str?) -> Bool {
  last = until else return true
  id <= last
}

// For a detail, it's up to the caller to know that it links by then.
fn Board.reports_with(self, tie: Tie, until: Str?) -> List<Text> {
  spec is_linking = if tie is :detail(detail) { @records().links_at(detail, until) }
  claim if @has_sound_site_links() and is_linking {
    every report: Text { result.has(report) == @records().has_tie(report, tie, until) }
  }

  claim if @has_sound_site_links() and until is none {
    every report: Text { result.has(report) == @counts_for(report, tie) }
  }

  match tie {
    :detail(detail) => @reports_with_detail(detail, until)
    :site(site) => @reports_linked_by(site, until)
  }
}

fn Board.reports_with_detail(self, detail: Detail, until: Str?) -> List<Text> {
  claim every report: Text {
    result.has(report) == (is_by(report, until) and @records().has_detail(report, detail))
  }

  holders = @reports.all_with_key(it => it.detail, detail.key())
  if until is some(last) { holders.through(last).keys() } else { holders.keys() }
}

fn Board.reports_linked_by(self, site: Site, until: Str?) -> List<Text> {
  claim if @has_sound_site_links() {
    every report: Text {
      result.has(report) == @records().has_tie(report, :site(site), until)
    }
  }

  var links = @site_links.all().under(site.key()).keys()
  links.retain(link => has_happened(link.1, until))
  proof if @has_sound_site_links() { links_give_their_reports(self, site, until, links) }
  links.map(link => link.2)
}

// Those reports are all in one campaign, so the first to have had the tie stands for the rest.
fn Board.first_report_with(self, tie: Tie) -> Text? {
  claim if @has_sound_site_links() {
    every report: Text {
      every id: Text {
        if @records().has_tie(report, tie, id) {
          result is some(first) and is_first_with(@records(), first, tie, id)
        }
      }
    }
  }

  match tie {
    :detail(detail) => @reports.all_with_key(it => it.detail, detail.key()).limit(1).keys().first()
    :site(site) => {
      first = @site_links.all().under(site.key()).limit(1).keys().first()
      prove if first is some(link) { @site_links.row(link) is not none }
      prove if first is some(link) { link.0 == site.key() }
      prove every link: SiteLink {
        if @site_links.row(link) is not none and link.0 == site.key() {
          first is some(found) and found <= link
        }
      }

      proof if @has_sound_site_links() and first is some(link) {
        first_link_is_first(self, site, link)
      }

      first?.2
    }
  }
}

// The reports that a chain of ties leads to, as of the event with this id.
fn Board.reports_connected_to(self, start: Str, id: Str) -> List<Text> {
  spec records = @records()
  spec is_ready = @has_sound_site_links() and records.is_filed_by(start, id)
  claim if is_ready {
    every report: Text {
      result.has(report) == records.are_connected(start, report, id)
    }
  }

  // It visits each report once, however many ties lead there.
  claim Board.neighbors_of.calls.size == result.size

  var found = Set.of([Text(start)]), pending: List<Text> = [Text(start)]
  proof if is_ready {
    chain_connects(records, Chain { links: [] }, start, start, id)
  }

  while pending.pop() is some(report) {
    invariant if is_ready { is_searching(records, start, id, found, pending) }
    invariant Board.neighbors_of.calls.size + pending.size == found.size

    fresh = add_new(edit found, @neighbors_of(report, id))
    pending.extend(fresh)
    proof if is_ready {
      prove every other in fresh { records.are_connected(start, other, id) } by {
        link_extends_chain(records, start, Link { from: report, to: other }, id)
      }
    }
  }

  reports = found.keys()
  proof if is_ready {
    prove every report in reports {
      every other: Text {
        if is_neighbor(records, report, other, id) { reports.has(other) }
      }
    }

    neighbors_close_the_scope(self, reports, id)
    connected_stay_in_scope(records, :only(reports), start, id)
  }

  reports
}

// Returns those that it didn't have, each once.
fn add_new(edit found: Set<Text>, reports: [Text]) -> List<Text> {
  claim found.size == (old found).size + result.size
  claim every report: Text {
    found.has(report) == ((old found).has(report) or reports.has(report))
      and result.has(report) == (reports.has(report) and not (old found).has(report))
  }

  var fresh = List<Text>()
  for report in reports {
    if found.add(report) { fresh.push(report) }
  }

  fresh
}

// The first report with a tie is a neighbor of all the others. So a search lists each tie's reports
// once, without keeping the ties that it has seen, which wouldn't all fit in memory.
fn Board.neighbors_of(self, report: Str, id: Str) -> List<Text> {
  claim if @has_sound_site_links() and report <= id {
    every other: Text {
      result.has(other) == is_neighbor(@records(), report, other, id)
    }
  }

  ties = Set.of(@ties_at(@report(report).details, id)).keys()
  prove if report <= id {
    every tie: Tie { ties.has(tie) == @records().has_tie(report, tie, id) }
  }

  var neighbors = Set<Text>()
  for at, tie in ties {
    invariant if @has_sound_site_links() and report <= id {
      every other: Text {
        if neighbors.has(other) { is_neighbor(@records(), report, other, id) }
      }
    }

    invariant if @has_sound_site_links() and report <= id {
      every done in ties[..at] {
        every other: Text {
          if is_neighbor_by(@records(), done, report, other, id) { neighbors.has(other) }
        }
      }
    }

    neighbors.extend(@neighbors_by(tie, report, id))
  }

  neighbors.keys()
}

fn Board.neighbors_by(self, tie: Tie, report: Str, id: Str) -> List<Text> {
  spec records = @records()
  claim if @has_sound_site_links() and records.has_tie(report, tie, id) {
    every other: Text {
      result.has(other) == is_neighbor_by(records, tie, report, other, id)
    }
  }

  first = @first_report_with(tie) else panic("this report has the tie")

  if first == report { @reports_with(tie, id) } else { [first] }
}

// A site's key, the id of an event, and a report that has had the site as a tie since then.
type SiteLink = (Text, Text, Text)

data SiteLinkIndexes { report: Index<Text> }

SiteLinkIndexes is store.Indexes<SiteLink, Site> {
  fn add_keys(edit self, link: SiteLink, _site: Site) { @report.add(link.2) }
}

type SiteLinks = Table<SiteLink, Site, InMemory, SiteLinkIndexes>

fn Board.sites_linking(self, report: Str) -> List<Site> {
  claim every site in result { @counts_for(report, :site(site)) }

  @site_links.all_with_key(it => it.report, report).values()
}

// Call this for the reports whose ties may have changed since the board was `was`.
fn Board.update_site_links(edit self, reports: [Text], was: ProofOnly<Board>) {
  claim identical(self, Board { ..old self, site_links: @site_links })
  claim if was.has_sound_site_links()
      and identical(old @site_links, was.site_links)
      and keeps_ties_except(was.records(), @records(), reports) {
    @has_sound_site_links()
  }

  for at, report in reports {
    invariant every other: Text {
      if reports[..at].has(other) or lists_sites_of(old @site_links, @records(), other) {
        lists_sites_of(@site_links, @records(), other)
      }
    }

    ties = @site_ties_of(report)
    replace_site_links(edit @site_links, report, ties)
  }
}

fn replace_site_links(edit links: SiteLinks, report: Str, ties: [(Site, Text)]) {
  claim every link: SiteLink {
    if link.2 != report { links.row(link) == (old links).row(link) }
  }

  claim every (site, since) in ties { links.row((site.key(), since, report)) == site }
  claim every link: SiteLink {
    if link.2 == report and links.row(link) is some(site) {
      site.key() == link.0 and ties.has((site, link.1))
    }
  }

  for link in links.all_with_key(it => it.report, report).keys() { links.remove(link) }
  for (site, since) in ties { links.put((site.key(), since, report), site) }
}

fn Board.site_ties_of(self, report: Str) -> List<(Site, Text)> {
  claim every site: Site {
    every id: Text {
      @records().has_tie(report, :site(site), id)
        == any (it, since) in result { it == site and since <= id }
    }
  }

  if @site_rules.size() == 0 { return [] }
  ties = @report(report).details.flat_map(detail => @ties_through(detail))
  prove every tie: Tie {
    every id: Text {
      @records().gives_tie(report, tie, id) == any (it, since) in ties { it == tie and since <= id }
    }
  }

  sites = ties.filter_map(((tie, since)) => {
    if tie is :site(site) { (site, later(since, report)) } else { none }
  })

  prove every (tie, since) in ties {
    if tie is :site(site) { sites.has((site, later(since, report))) }
  }

  prove every (site, id) in sites {
    any (tie, since) in ties { tie == :site(site) and id == later(since, report) }
  }

  sites
}
