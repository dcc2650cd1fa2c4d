// Analysts' rules for whole sites.
part of board

pub type Effect = link
pub Effect is Json

pub data SiteRule { site: Site, effect: Effect, analyst: Text, at: Moment }

pub data SiteRuleIndexes { site: Index<Text>, site_bytes: Index<Int> }

pub SiteRuleIndexes is store.Indexes<Text, SiteRule> {
  fn add_keys(edit self, _id: Text, rule: SiteRule) {
    @site.add_unique(rule.site.key())
    @site_bytes.add(rule.site.key().size)
  }
}

pub fn Board.rule_on(self, site: Site) -> (Text, SiteRule)? {
  @site_rules.find(it => it.site, site.key())
}

// The sites that cover a detail. A host can be on over 100, so this leaves out those that are too
// long to have a rule.
fn Board.sites_over(self, detail: Detail) -> List<Site> {
  longest = @site_rules.all_by(it => it.site_bytes).reversed().limit(1).values()
  detail.sites(longest.first()?.site.key().size else return [])
}

// Every report with an address that the site covers. Rules are few, so this doesn't have an index,
// which every report would pay for.
fn Board.reports_on(self, site: Site) -> List<Text> {
  @reports.all().keys().filter(id => @report(id).details.any(detail => site.covers(detail)))
}

pub fn Board.add_rule(edit self, id: Str, rule: SiteRule) {
  require @is_newest(id), @rule_on(rule.site) is none

  @site_rules.insert(id, rule)
  @update_site_links(@reports_on(rule.site))
  @apply_new(Event { id, action: :linked(rule.site) }, proof_only(old self))
}

pub fn Board.withdraw_rule(edit self, id: Str, rule: Str) {
  require @is_newest(id)

  SiteRule { site, .. } = @site_rules.get(rule) else panic("only a rule that exists is withdrawn")
  @site_rules.remove(rule)
  affected = @reports_on(site)
  @update_site_links(affected)
  @rebuild_campaigns_of(affected)
}
