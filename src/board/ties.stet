// What links reports, and since when.
part of board

// Two reports are linked if they have the same tie: a detail that isn't harmless, or a site with a
// `link` rule that covers such a detail.
pub type Tie = detail(Detail) | site(Site)

pub fn Tie.kind(self) -> Text {
  match self {
    :detail(detail) => detail.kind.name
    :site(_) => "site"
  }
}

pub fn Tie.shown_value(self) -> Defanged {
  match self {
    :detail(detail) => detail.shown_value()
    :site(site) => site.shown_name()
  }
}

fn Tie.key(self) -> DetailKey {
  match self {
    :detail(detail) => detail.key()
    :site(site) => (@kind(), site.key())
  }
}

// The ties that a detail gives its reports, each with the id of the event from which it does.
fn Board.ties_through(self, detail: Detail) -> List<(Tie, Text)> {
  sites = @sites_over(detail)
  rules = sites.filter_map(site => @rule_on(site))
  if @mark_on(detail) is not none or rules.any(((_, rule)) => rule.effect == :harmless) {
    return []
  }

  freed = sites.filter_map(site => @site_withdrawals.get(site.key())).max() else ""
  since = Text(max(freed, @withdrawals.get(detail.key()) else ""))
  var ties = rules
    .filter(((_, rule)) => rule.effect == :link)
    .map(((id, rule)) => (Tie.site(rule.site), Text(max(id, since))))
  ties.push((:detail(detail), since))
  ties
}

// The ties that these details give as of the event with this id.
fn Board.ties_at(self, details: [Detail], id: Str) -> List<Tie> {
  details
    .flat_map(detail => @ties_through(detail))
    .filter_map(((tie, since)) => if since <= id { tie } else { none })
}

// The reports with a tie that links as of this event.
fn Board.reports_with(self, tie: Tie, id: Str) -> List<Text> {
  match tie {
    :detail(detail) => @reports.all_with_key(it => it.detail, detail.key()).through(id).keys()
    :site(site) =>
      @site_links.all().under(site.key()).through((site.key(), id)).keys().map(link => link.2)
  }
}

// Those reports are all in one campaign, so the first to have had the tie stands for the rest.
fn Board.first_report_with(self, tie: Tie) -> Text? {
  match tie {
    :detail(detail) => @reports.all_with_key(it => it.detail, detail.key()).limit(1).keys().first()
    :site(site) => @site_links.all().under(site.key()).limit(1).keys().first()?.2
  }
}

// The reports that a chain of ties leads to, as of the event with this id.
fn Board.reports_connected_to(self, start: Str, id: Str) -> List<Text> {
  var found = Set.of([Text(start)]), pending: List<Text> = [Text(start)]
  while pending.pop() is some(report) {
    for other in @neighbors_of(report, id) {
      if not found.has(other) {
        found.add(other)
        pending.push(other)
      }
    }
  }

  found.keys()
}

// The first report with a tie is a neighbor of all the others. So a search lists each tie's reports
// once, without keeping the ties that it has seen, which wouldn't all fit in memory.
fn Board.neighbors_of(self, report: Str, id: Str) -> List<Text> {
  Set.of(@ties_at(@report(report).details, id)).keys().flat_map(tie => {
    first = @first_report_with(tie) else panic("this report has the tie")
    if first == report { @reports_with(tie, id) } else { [first] }
  })
}

// A site's key, the id of an event, and a report that has had the site as a tie since then.
type SiteLink = (Text, Text, Text)

data SiteLinkIndexes { report: Index<Text> }

SiteLinkIndexes is store.Indexes<SiteLink, Site> {
  fn add_keys(edit self, link: SiteLink, _site: Site) { @report.add(link.2) }
}

// Whether the table of site links says just what follows from the records.
pub spec fn Board.has_sound_site_links(self) -> Bool {
  (every link: SiteLink {
    if @site_links.row(link) is some(site) {
      site.key() == link.0 and @records().has_tie(link.2, :site(site), link.1)
    }
  })
    and every report: Text {
      every site: Site {
        every until: Text? {
          if @records().has_tie(report, :site(site), until) {
            any since: Text {
              is_by(since, until) and @site_links.row((site.key(), since, report)) == site
            }
          }
        }
      }
    }
}

fn Board.sites_linking(self, report: Str) -> List<Site> {
  @site_links.all_with_key(it => it.report, report).values()
}

// Call this for the reports whose ties may have changed.
fn Board.update_site_links(edit self, reports: [Text]) {
  for report in reports {
    for link in @site_links.all_with_key(it => it.report, report).keys() {
      @site_links.remove(link)
    }

    for (site, since) in @site_ties_of(report) {
      @site_links.put((site.key(), since, report), site)
    }
  }
}

fn Board.site_ties_of(self, report: Str) -> List<(Site, Text)> {
  if @site_rules.size() == 0 { return [] }
  @report(report).details.flat_map(detail => @ties_through(detail)).filter_map(((tie, since)) => {
    if tie is :site(site) { (site, max(since, Text(report))) } else { none }
  })
}
