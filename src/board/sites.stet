// Analysts' rules for whole sites.
part of board

pub type Effect = link | harmless | separate
pub Effect is Json

pub data SiteRule { site: Site, effect: Effect, analyst: Text, at: Moment }

pub data SiteRuleIndexes { site: Index<Text>, site_bytes: Index<Int> }

pub SiteRuleIndexes is store.Indexes<Text, SiteRule> {
  fn add_keys(edit self, _id: Text, rule: SiteRule) {
    @site.add_unique(rule.site.key())
    @site_bytes.add(rule.site.key().size)
  }
}

pub data SiteWithdrawalIndexes { id: Index<Text>, site_bytes: Index<Int> }

pub SiteWithdrawalIndexes is store.Indexes<Text, Text> {
  fn add_keys(edit self, site: Text, id: Text) {
    @id.add(id)
    @site_bytes.add(site.size)
  }
}

pub fn Board.rule_on(self, site: Site) -> (Text, SiteRule)? {
  claim every id: Text { (@site_rules.row(id)?.site == site) == (result?.0 == id) }
  claim if result is some((id, rule)) { @site_rules.row(id) == rule }

  @site_rules.find(it => it.site, site.key())
}

// The sites that cover a detail. A long host can be on over 100, so this leaves out those that are
// too long to have a rule or a withdrawal.
fn Board.sites_over(self, detail: Detail) -> List<Site> {
  claim @lists_sites_over(detail, result)

  if @site_rules.size() == 0 and @site_withdrawals.size() == 0 { return [] }
  detail.sites(if detail.has_long_host() { @longest_site() } else { Int.max_value() })
}

spec fn Board.lists_sites_over(self, detail: Detail, sites: [Site]) -> Bool {
  (every site in sites { detail.is_on(site) }) and every site: Site {
    if detail.is_on(site) and @knows_of(site) { sites.has(site) }
  }
}

spec fn Board.knows_of(self, site: Site) -> Bool {
  @site_withdrawals.row(site.key()) is not none
    or any id: Text { @site_rules.row(id)?.site == site }
}

fn Board.longest_site(self) -> Int {
  claim every site: Site {
    if @knows_of(site) { site.key().size <= result }
  }

  ruled = @site_rules.all_by(it => it.site_bytes).reversed().limit(1).values()
  withdrawn = @site_withdrawals.all_by(it => it.site_bytes).reversed().limit(1).keys()
  max(ruled.first()?.site.key().size else 0, withdrawn.first()?.size else 0)
}

fn Board.has_rule_over(self, detail: Detail, effect: Effect) -> Bool {
  claim result == any site: Site {
    detail.is_on(site) and any id: Text { @records().is_rule(id, site, effect) }
  }

  @sites_over(detail).any(site => @rule_on(site)?.1.effect == effect)
}

// Every report with an address that the site covers. Rules are few, so this doesn't have an index,
// which every report would pay for.
fn Board.reports_on(self, site: Site) -> List<Text> {
  claim lists_reports_on(@records(), site, result)

  @reports.all().keys().filter(id => @report(id).details.any(detail => site.covers(detail)))
}

pub fn Board.add_rule(edit self, id: Str, rule: SiteRule) {
  require @is_newest(id), @rule_on(rule.site) is none
  spec was = old self
  claim adds_rule(was.records(), @records(), id, rule)
  claim if was.is_valid() { @is_valid() }
  claim if was.is_valid() and rule.effect != :harmless {
    @holds_back_opposites(was) and @clears_the_same_reports(was)
  }

  @site_rules.insert(id, rule)
  if rule.effect == :separate {
    proof if was.is_valid() {
      adding_rule_keeps_consistent(was.records(), @records(), id, rule)
      separate_rule_changes_nothing(was, self, id)
    }

    return
  }

  covered = @reports_on(rule.site)
  proof if was.is_valid() {
    adding_rule_only_affects(was.records(), @records(), id, rule, covered)
  }

  @update_site_links(covered, proof_only(was))
  if rule.effect == :link {
    @apply_new(id, [Event { id, action: :linked(rule.site) }], proof_only(was))
  } else {
    proof if was.is_valid() { losing_ties_leaves_the_rest(was, self, covered) }
    @rebuild_campaigns_of(covered)
  }
}

pub fn Board.withdraw_rule(edit self, id: Str, rule: Str) {
  require @is_newest(id)
  spec was = old self
  claim withdraws_rule(was.records(), @records(), id, rule)
  claim if was.is_valid() { @is_valid() }
  claim if was.is_valid() and was.site_rules.row(rule)?.effect != :link {
    @holds_back_opposites(was) and @clears_the_same_reports(was)
  }

  SiteRule { site, effect, .. } =
    @site_rules.get(rule) else panic("only a rule that exists is withdrawn")
  @site_rules.remove(rule)
  if effect == :separate {
    proof if was.is_valid() { separate_rule_changes_nothing(was, self, rule) }

    return
  }

  if effect == :harmless { @site_withdrawals.put(site.key(), id) }
  covered = @reports_on(site)
  proof if was.is_valid() {
    withdrawing_rule_only_affects(was.records(), @records(), id, rule, site, covered)
  }

  @update_site_links(covered, proof_only(was))
  if effect == :link {
    proof if was.is_valid() { losing_ties_leaves_the_rest(was, self, covered) }
    @rebuild_campaigns_of(covered)
  } else {
    candidates = @freed_among(covered, site).map(report => Event { id, action: :freed(report) })
    (events, freed) = @first_of_each_campaign(candidates)
    proof if was.is_valid() {
      withdrawal_frees_its_site(was.records(), @records(), id, rule, site)
      prove lists_freed(@records(), id, candidates)
      prove are_candidates(@records(), candidates)
      freeing_adds_events(was.records(), @records(), id, rule, site, candidates, events)
    }

    @apply_new(id, events, proof_only(was), freed)
  }
}

// The reports that have an address on the site which isn't harmless.
fn Board.freed_among(self, covered: [Text], site: Site) -> List<Text> {
  claim if are_ascending(covered) { are_ascending(result) }
  claim every report: Text {
    result.has(report)
      == (covered.has(report) and any detail: Detail {
        @records().has_detail(report, detail)
          and detail.is_on(site)
          and not @records().is_harmless(detail)
      })
  }

  covered.filter(report => {
    @report(report).details.any(detail => site.covers(detail) and not @is_harmless(detail))
  })
}
