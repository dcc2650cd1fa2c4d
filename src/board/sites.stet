// Analysts' rules for whole sites.
part of board

pub type Effect = link | harmless | separate
pub Effect is Json

pub data SiteRule { site: Site, effect: Effect, analyst: Text, at: Moment }

pub data SiteRuleIndexes { site: Index<Text>, site_bytes: Index<Int> }

pub SiteRuleIndexes is store.Indexes<Text, SiteRule> {
  fn add_keys(edit self, _id: Text, rule: SiteRule) {
    @site.add_unique(rule.site.key())
    @site_bytes.add(rule.site.key().size)
  }
}

pub data SiteWithdrawalIndexes { id: Index<Text>, site_bytes: Index<Int> }

pub SiteWithdrawalIndexes is store.Indexes<Text, Text> {
  fn add_keys(edit self, site: Text, id: Text) {
    @id.add(id)
    @site_bytes.add(site.size)
  }
}

pub fn Board.rule_on(self, site: Site) -> (Text, SiteRule)? {
  @site_rules.find(it => it.site, site.key())
}

// The sites that cover a detail. A long host can be on over 100, so this leaves out those that are
// too long to have a rule or a withdrawal.
fn Board.sites_over(self, detail: Detail) -> List<Site> {
  if @site_rules.size() == 0 and @site_withdrawals.size() == 0 { return [] }
  detail.sites(if detail.has_long_host() { @longest_site() } else { Int.max_value() })
}

fn Board.longest_site(self) -> Int {
  ruled = @site_rules.all_by(it => it.site_bytes).reversed().limit(1).values()
  withdrawn = @site_withdrawals.all_by(it => it.site_bytes).reversed().limit(1).keys()
  max(ruled.first()?.site.key().size else 0, withdrawn.first()?.size else 0)
}

fn Board.has_rule_over(self, detail: Detail, effect: Effect) -> Bool {
  @sites_over(detail).any(site => @rule_on(site)?.1.effect == effect)
}

// Every report with an address that the site covers. Rules are few, so this doesn't have an index,
// which every report would pay for.
fn Board.reports_on(self, site: Site) -> List<Text> {
  @reports.all().keys().filter(id => @report(id).details.any(detail => site.covers(detail)))
}

pub fn Board.add_rule(edit self, id: Str, rule: SiteRule) {
  require @is_newest(id), @rule_on(rule.site) is none

  @site_rules.insert(id, rule)
  if rule.effect == :separate { return }
  covered = @reports_on(rule.site)
  @update_site_links(covered)
  if rule.effect == :link {
    @apply_new([Event { id, action: :linked(rule.site) }], proof_only(old self))
  } else {
    @rebuild_campaigns_of(covered)
  }
}

pub fn Board.withdraw_rule(edit self, id: Str, rule: Str) {
  require @is_newest(id)

  SiteRule { site, effect, .. } =
    @site_rules.get(rule) else panic("only a rule that exists is withdrawn")
  @site_rules.remove(rule)
  if effect == :separate { return }
  if effect == :harmless { @site_withdrawals.put(site.key(), id) }
  covered = @reports_on(site)
  @update_site_links(covered)
  if effect == :link {
    @rebuild_campaigns_of(covered)
  } else {
    @apply_new(@events_freeing(covered, site, id), proof_only(old self))
  }
}

// The events of the withdrawal with this id, which has just freed the site's addresses.
fn Board.events_freeing(self, covered: [Text], site: Site, id: Str) -> List<Event> {
  freed = covered.filter(report => {
    @report(report).details.any(detail => site.covers(detail) and not @is_harmless(detail))
  })

  @first_of_each_campaign(freed.map(report => Event { id, action: :freed(report) }))
}
