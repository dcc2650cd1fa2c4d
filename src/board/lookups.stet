// What an employee can learn about a detail without reporting it.
part of board

pub data Asker { id: Text, audience: Audience }

// The reports that have the detail, or that a rule over it links. Each is listed once.
pub fn Board.matching_reports(self, detail: Detail, asker: Asker) -> List<Text> {
  var matching = Set<Text>()
  for (tie, _) in @ties_through(detail) { matching.extend(@known_reports_with(tie, asker)) }
  matching.keys()
}

// Like `detail_named`, but its choice doesn't give away a saved detail that's private.
pub fn Board.detail_asked_about(self, kind: Kind, typed: Str, asker: Asker) -> Detail? {
  named = try @detail_named(kind, typed)
  if @known_reports_with(:detail(named), asker).is_empty() { tidy(kind, typed) } else { named }
}

// What just one employee has pasted may be a member's own, so other reporters find none of it.
fn Board.known_reports_with(self, tie: Tie, asker: Asker) -> List<Text> {
  reports = @all_reports_with(tie)
  first = @reporter_of(reports.first() else return [])
  is_known = asker.audience == :analysts
    or first == asker.id
    or reports.any(report => @reporter_of(report) != first)
  if is_known { reports } else { [] }
}

fn Board.all_reports_with(self, tie: Tie) -> List<Text> {
  match tie {
    :detail(detail) => @reports.all_with_key(it => it.detail, detail.key()).keys()
    :site(site) => @site_links.all().under(site.key()).keys().map(link => link.2)
  }
}

// The newest scam verdict that one of these reports has, and that the asker may be given.
pub fn Board.scam_verdict_among(self, reports: [Text], asker: Asker) -> Text? {
  matching = @group_ids(reports)
  groups = @campaigns_of(reports).flat_map(campaign => @groups_open_to(asker, campaign))
  scams = groups.filter(group => matching.has(group.id) and group.ruling?.finding == :scam)
  scams.filter_map(group => group.ruling?.verdict).max()
}

// In a dispute, a verdict reaches nobody new, so the asker only hears those of their own reports.
fn Board.groups_open_to(self, asker: Asker, campaign: Campaign) -> List<Group> {
  if campaign.status() != :disputed { return campaign.groups }
  own = @group_ids(@reports.all_with_key(it => it.reporter, asker.id).keys())
  campaign.groups.filter(group => own.has(group.id))
}

fn Board.group_ids(self, reports: [Text]) -> Set<Text> {
  Set.of(reports.map(report => @group_id(report)))
}

// A campaign can have thousands of groups, so each is read only once.
fn Board.campaigns_of(self, reports: [Text]) -> List<Campaign> {
  var campaigns = List<Campaign>(), seen = Set<Text>()
  for report in reports {
    if seen.has(@group_id(report)) { continue }
    campaign = @campaign_of(report)
    seen.extend(campaign.groups.map(group => group.id))
    campaigns.push(campaign)
  }

  campaigns
}
