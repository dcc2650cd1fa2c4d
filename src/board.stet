// The reports and verdicts, and the campaigns that shared details and sites make of them.
//
// Campaigns are built by applying events one at a time, and an event can only join them. To split
// one, its events are applied again from the start, without the links that are gone. Joins and
// splits run the same code, so a split gives just what there would have been without those links.
//
// The parts in board/ are code that runs, with its claims.
part board/rows            // the saved types
part board/ties            // what links reports
part board/events          // finding a campaign's history
part board/replay          // joining and splitting campaigns
part board/changes         // reports, verdicts and marks
part board/sites           // rules for whole sites
part board/suggestions     // the sites that might need a rule
part board/shared_details  // what a campaign or a warning lists
part board/lookups         // what an employee can learn about a detail

// The parts in board/proofs/ never run. The first states the rules, and the others lead up to it.
part board/proofs/rules
part board/proofs/changes
part board/proofs/groups
part board/proofs/joins
part board/proofs/replay
part board/proofs/searches
part board/proofs/splits

import json { Json }
import server/store { InMemory, Index, Table }
import ./campaign {
  Campaign, Finding, Group, has_distinct_ids, has_finding, has_legitimate, is_merger, join, Ruling,
  settle,
}
import ./defang { defang, Defanged }
import ./details { as_shown, Detail, DetailKey, Kind, Site, tidy }
import ./history {
  alike_have_same_event, alike_have_same_ties, alike_histories_end_alike, are_in_order,
  closed_stays_closed_earlier, connected_stay_in_scope, connections_are_shared,
  event_stays_in_scope, link_extends_chain, some_event_links, campaigns_stay_in_scope, Chain,
  chain_connects, connected_are_closed, History, involved_stay_together, is_by,
  later_reports_are_absent, legitimate_never_spreads, Link, Records, Scope, tie_begins,
}

// Only this module edits the tables, so that they stay in step.
pub type Board {
  pub readonly reports: Table<Text, Report, InMemory, ReportIndexes> = Table(),
  pub readonly verdicts: Table<Text, Verdict, InMemory, VerdictIndexes> = Table(),
  pub readonly marks: Table<Text, Mark, InMemory, MarkIndexes> = Table(),
  // When each detail's mark was last withdrawn, as an id. The detail links only from then on, or a
  // verdict that was posted meanwhile would overrule one that its analyst never saw.
  withdrawals: Table<DetailKey, Text, InMemory, WithdrawalIndexes> = Table(),
  pub readonly site_rules: Table<Text, SiteRule, InMemory, SiteRuleIndexes> = Table(),
  // The same as `withdrawals`, for each site's `harmless` rule.
  site_withdrawals: Table<Text, Text, InMemory, SiteWithdrawalIndexes> = Table(),
  // These three follow from the tables above.
  site_links: Table<SiteLink, Site, InMemory, SiteLinkIndexes> = Table(),
  members: Table<Text, Text, InMemory, MemberIndexes> = Table(),  // each report's group
  pub readonly campaigns: Table<Text, Campaign, InMemory, CampaignIndexes> = Table(),
}

pub Board is store.Tables

pub fn Board.new() -> Board { Board {} }

pub fn Board.report(self, id: Str) -> Report {
  @reports.get(id) else panic("reports are never removed")
}

pub fn Board.verdict(self, id: Str) -> Verdict {
  @verdicts.get(id) else panic("verdicts are never removed")
}

// A detail that's copied from a reply names itself, even if an earlier build tidied it differently.
pub fn Board.detail_named(self, kind: Kind, typed: Str) -> Detail? {
  copied = as_shown(kind, typed)
  if @reports.count_by(it => it.detail, copied.key()) > 0 { copied } else { tidy(kind, typed) }
}

pub fn Board.mark_on(self, detail: Detail) -> (Text, Mark)? {
  @marks.find(it => it.detail, detail.key())
}

pub fn Board.is_harmless(self, detail: Detail) -> Bool {
  claim result == @records().is_harmless(detail)

  @mark_on(detail) is not none or @has_rule_over(detail, :harmless)
}

fn Board.group_id(self, report: Str) -> Text {
  @members.get(report) else panic("every report is in a group")
}

pub fn Board.campaign_of(self, report: Str) -> Campaign {
  claim if @has_sound_groups() {
    every other: Text {
      @is_in_any(other, result.groups) == @are_together(report, other)
    }
  }

  // Each of its verdicts is someone's, since a group's id is that of one of its reports.
  claim if @has_sound_groups() {
    every group in result.groups {
      @are_together(report, group.id) and @ruling_of(group.id) == group.ruling
    }
  }

  // If it's a scam, everyone in it gets the same verdict.
  claim if @has_sound_groups() and result.status() == :scam {
    every other: Text {
      if @are_together(report, other) { @ruling_of(other) == @ruling_of(report) }
    }
  }

  claim if @has_sound_groups() {
    (result.status() == :legitimate) == every other: Text {
      if @are_together(report, other) { @ruling_of(other)?.finding == :legitimate }
    }
  }

  claim if @has_sound_groups() and result.status() == :unreviewed {
    every other: Text {
      if @are_together(report, other) { @ruling_of(other)?.finding != :scam }
    }
  }

  // A report with no verdict is in one of the analysts' queues.
  claim if @has_sound_groups() and @ruling_of(report) is none {
    result.status() is :unreviewed | :disputed
  }

  claim if @has_sound_groups() {
    (result.status() == :disputed) == @has_opposites(self, report)
  }

  (_, campaign) =
    @campaigns.find(it => it.group, @group_id(report)) else panic("every group is in a campaign")
  campaign
}

// The verdict that this report's reporter gets.
pub fn Board.ruling_for(self, report: Str) -> Ruling? {
  claim if @has_sound_groups() { result == @ruling_of(report) }

  id = @group_id(report)
  campaign = @campaign_of(report)
  group = campaign.groups.first_where(it => it.id == id) else panic("it was found by this group")
  group.ruling
}

pub fn Board.reports_in(self, groups: [Group]) -> List<Text> {
  claim every report: Text {
    result.has(report) == any group in groups { @members.row(report) == group.id }
  }

  groups.flat_map(group => @members.all_with_key(it => it.group, group.id).keys())
}

// Whether this report's campaign has reports whose verdicts were opposite on the board `was`.
pub spec fn Board.has_opposites(self, was: Board, report: Text) -> Bool {
  (any other: Text {
    @are_together(report, other) and was.ruling_of(other)?.finding == :scam
  })
    and any other: Text {
      @are_together(report, other) and was.ruling_of(other)?.finding == :legitimate
    }
}
