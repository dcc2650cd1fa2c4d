// The reports and verdicts, and the campaigns that shared details and sites make of them.
//
// Campaigns are built by applying events one at a time, and an event can only join them. To split
// one, its events are applied again from the start, without the links that are gone. Joins and
// splits run the same code, so a split gives just what there would have been without those links.
//
// The parts in board/ are code that runs, with its claims.
part board/rows            // the saved types
part board/ties            // what links reports
part board/sites           // rules for whole sites
part board/suggestions     // the sites that might need a rule
part board/shared_details  // what a campaign or a warning lists
part board/lookups         // what an employee can learn about a detail

// The parts in board/proofs/ never run. The first states the rules, and the others lead up to it.
part board/proofs/rules
part board/proofs/changes
part board/proofs/groups
part board/proofs/joins
part board/proofs/replay
part board/proofs/searches
part board/proofs/splits

import json { Json }
import server/store { InMemory, Index, Table }
import ./campaign {
  Campaign, Finding, Group, has_distinct_ids, has_finding, has_legitimate, is_merger, join, Ruling,
  settle,
}
import ./defang { defang, Defanged }
import ./details { as_shown, Detail, DetailKey, Kind, Site, tidy }
import ./history {
  alike_have_same_event, alike_have_same_ties, alike_histories_end_alike, are_in_order,
  closed_stays_closed_earlier, connected_stay_in_scope, connections_are_shared,
  event_stays_in_scope, link_extends_chain, some_event_links, campaigns_stay_in_scope, Chain,
  chain_connects, connected_are_closed, History, involved_stay_together, later_reports_are_absent,
  legitimate_never_spreads, Link, Records, Scope, tie_begins,
}

// Only this module edits the tables, so that they stay in step.
pub type Board {
  pub readonly reports: Table<Text, Report, InMemory, ReportIndexes> = Table(),
  pub readonly verdicts: Table<Text, Verdict, InMemory, VerdictIndexes> = Table(),
  pub readonly marks: Table<Text, Mark, InMemory, MarkIndexes> = Table(),
  // When each detail's mark was last withdrawn, as an id. The detail links only from then on, or a
  // verdict that was posted meanwhile would overrule one that its analyst never saw.
  withdrawals: Table<DetailKey, Text, InMemory, WithdrawalIndexes> = Table(),
  pub readonly site_rules: Table<Text, SiteRule, InMemory, SiteRuleIndexes> = Table(),
  // The same as `withdrawals`, for each site's `harmless` rule.
  site_withdrawals: Table<Text, Text, InMemory, SiteWithdrawalIndexes> = Table(),
  // These three follow from the tables above.
  site_links: Table<SiteLink, Site, InMemory, SiteLinkIndexes> = Table(),
  members: Table<Text, Text, InMemory, MemberIndexes> = Table(),  // each report's group
  pub readonly campaigns: Table<Text, Campaign, InMemory, CampaignIndexes> = Table(),
}

pub Board is store.Tables

pub fn Board.new() -> Board { Board {} }

pub fn Board.report(self, id: Str) -> Report {
  @reports.get(id) else panic("reports are never removed")
}

pub fn Board.verdict(self, id: Str) -> Verdict {
  @verdicts.get(id) else panic("verdicts are never removed")
}

// A detail that's copied from a reply names itself, even if an earlier build tidied it differently.
pub fn Board.detail_named(self, kind: Kind, typed: Str) -> Detail? {
  copied = as_shown(kind, typed)
  if @reports.count_by(it => it.detail, copied.key()) > 0 { copied } else { tidy(kind, typed) }
}

pub fn Board.mark_on(self, detail: Detail) -> (Text, Mark)? {
  @marks.find(it => it.detail, detail.key())
}

pub fn Board.is_harmless(self, detail: Detail) -> Bool {
  claim result == @records().is_harmless(detail)

  @mark_on(detail) is not none or @has_rule_over(detail, :harmless)
}

fn Board.group_id(self, report: Str) -> Text {
  @members.get(report) else panic("every report is in a group")
}

pub fn Board.campaign_of(self, report: Str) -> Campaign {
  claim if @has_sound_groups() {
    every other: Text {
      @is_in_any(other, result.groups) == @are_together(report, other)
    }
  }

  // Each of its verdicts is someone's, since a group's id is that of one of its reports.
  claim if @has_sound_groups() {
    every group in result.groups {
      @are_together(report, group.id) and @ruling_of(group.id) == group.ruling
    }
  }

  // If it's a scam, everyone in it gets the same verdict.
  claim if @has_sound_groups() and result.status() == :scam {
    every other: Text {
      if @are_together(report, other) { @ruling_of(other) == @ruling_of(report) }
    }
  }

  claim if @has_sound_groups() {
    (result.status() == :legitimate) == every other: Text {
      if @are_together(report, other) { @ruling_of(other)?.finding == :legitimate }
    }
  }

  claim if @has_sound_groups() and result.status() == :unreviewed {
    every other: Text {
      if @are_together(report, other) { @ruling_of(other)?.finding != :scam }
    }
  }

  // A report with no verdict is in one of the analysts' queues.
  claim if @has_sound_groups() and @ruling_of(report) is none {
    result.status() is :unreviewed | :disputed
  }

  claim if @has_sound_groups() {
    (result.status() == :disputed) == @has_opposites(self, report)
  }

  (_, campaign) =
    @campaigns.find(it => it.group, @group_id(report)) else panic("every group is in a campaign")
  campaign
}

// The verdict that this report's reporter gets.
pub fn Board.ruling_for(self, report: Str) -> Ruling? {
  claim if @has_sound_groups() { result == @ruling_of(report) }

  id = @group_id(report)
  campaign = @campaign_of(report)
  group = campaign.groups.first_where(it => it.id == id) else panic("it was found by this group")
  group.ruling
}

pub fn Board.reports_in(self, groups: [Group]) -> List<Text> {
  claim every report: Text {
    result.has(report) == any group in groups { @members.row(report) == group.id }
  }

  groups.flat_map(group => @members.all_with_key(it => it.group, group.id).keys())
}

// Whether this report's campaign has reports whose verdicts were opposite on the board `was`.
pub spec fn Board.has_opposites(self, was: Board, report: Text) -> Bool {
  (any other: Text {
    @are_together(report, other) and was.ruling_of(other)?.finding == :scam
  })
    and any other: Text {
      @are_together(report, other) and was.ruling_of(other)?.finding == :legitimate
    }
}

// Wherever opposite verdicts have met, each reporter has just the verdict that they had, or none.
pub spec fn Board.holds_back_opposites(self, was: Board) -> Bool {
  every report: Text {
    if @has_opposites(was, report) { @ruling_of(report) == was.ruling_of(report) }
  }
}

// Nobody has gained or lost a legitimate verdict, or had theirs replaced by another.
pub spec fn Board.clears_the_same_reports(self, was: Board) -> Bool {
  every report: Text {
    if @ruling_of(report)?.finding == :legitimate or was.ruling_of(report)?.finding == :legitimate {
      @ruling_of(report) == was.ruling_of(report)
    }
  }
}

// A split replays events in the order of their ids, so that has to be the order they came in.
pub fn Board.is_newest(self, id: Str) -> Bool {
  claim if result { are_all_before(@records(), id) }
  claim if result {
    every report: Text { @reports.row(report) is none or report < id }
  }

  @reports.all().from(id).count() == 0
    and @verdicts.all().from(id).count() == 0
    and @withdrawals.all_by(it => it.id).from(id).keys().is_empty()
    and @site_rules.all().from(id).count() == 0
    and @site_withdrawals.all_by(it => it.id).from(id).keys().is_empty()
}

pub fn Board.file(edit self, id: Str, take report: Report) {
  require @is_newest(id)
  claim @reports.row(id) == report
  claim (old @reports).row(id) is none and @reports.differs_only_at(old @reports, id)
  claim identical(@verdicts, old @verdicts)
  claim if (old self).is_valid() { @is_valid() and @holds_back_opposites(old self) }
  claim if (old self).is_valid() { @clears_the_same_reports(old self) }

  @reports.insert(id, report)
  prove if (old self).is_valid() { @has_sound_groups() }
  proof if (old self).is_valid() { filing_adds_event((old self).records(), @records(), id) }
  @update_site_links([Text(id)], proof_only(old self))
  @apply_new(id, [Event { id, action: :filed }], proof_only(old self))
}

pub fn Board.post_verdict(edit self, id: Str, take verdict: Verdict, overrules: [Text]) {
  require @is_newest(id)
  claim if succeeds { @verdicts.row(id) == verdict }
  claim if (old self).is_valid() { @is_valid() }

  // It's refused exactly when it would reverse someone's verdict without naming it.
  claim if (old self).is_valid() {
    fails == any report: Text {
      (old self).are_together(verdict.report, report)
        and (old self).ruling_of(report) is some(had)
        and had.finding != verdict.finding
        and not overrules.has(had.verdict)
    }
  }

  // The verdict reaches everyone in the campaign, and nobody else.
  claim if succeeds and (old self).is_valid() {
    every report: Text {
      if (old self).are_together(verdict.report, report) {
        @ruling_of(report) == Ruling { verdict: id, finding: verdict.finding }
      } else {
        @ruling_of(report) == (old self).ruling_of(report)
      }
    }
  }

  @campaign_of(verdict.report).check_overrules(verdict.finding, overrules)
  prove if @is_valid() {
    @records().has_event(Event { id: verdict.report, action: :filed })
  }

  @verdicts.insert(id, verdict)
  event = Event { id, action: :judged }
  spec recorded = self
  @apply(event)
  proof if (old self).is_valid() {
    judging_adds_event((old self).records(), recorded.records(), id)
    recording_leaves_the_past(old self, recorded, id, [event])
    applying_moves_on(recorded, self, [event], 0)
    applying_all_is_valid(self, [event])
  }
}

pub fn Board.mark_harmless(edit self, id: Str, take mark: Mark) {
  require @is_newest(id), @mark_on(mark.detail) is none
  spec detail = (old mark).detail
  claim @records().is_marked(detail) and @records().is_harmless(detail)
  claim if (old self).is_valid() {
    @is_valid() and adds_mark((old self).records(), @records(), detail)
  }

  affected = @reports_tied_by(mark.detail, id)
  @marks.insert(id, mark)
  proof if (old self).is_valid() {
    prove adds_mark((old self).records(), @records(), detail)
    marking_removes_ties((old self).records(), @records(), detail, affected)
  }

  @update_site_links(affected, proof_only(old self))
  proof if (old self).is_valid() { losing_ties_leaves_the_rest(old self, self, affected) }
  @rebuild_campaigns_of(affected)
}

// The reports that have the detail, unless it's harmless. `newest` is an id that follows theirs.
fn Board.reports_tied_by(self, detail: Detail, newest: Str) -> List<Text> {
  claim if every report: Text { @reports.row(report) is none or report < newest } {
    lists_tied_by(@records(), detail, result)
  }

  if @is_harmless(detail) { [] } else { @reports_with_detail(detail, newest) }
}

// The detail joins campaigns as a new report would, so this can start a dispute. If a rule covers
// it, it stays harmless.
pub fn Board.withdraw_mark(edit self, id: Str, mark: Str) {
  require @is_newest(id)
  claim @marks.row(mark) is none
  claim if (old self).is_valid() { @is_valid() and @holds_back_opposites(old self) }
  claim if (old self).is_valid() { @clears_the_same_reports(old self) }

  Mark { detail, .. } = @marks.get(mark) else panic("only a mark that exists is withdrawn")
  @marks.remove(mark)
  @withdrawals.put(detail.key(), id)
  affected = @reports_tied_by(detail, id)
  proof if (old self).is_valid() {
    unmarking_adds_events((old self).records(), @records(), id, mark, detail, affected)
  }

  @update_site_links(affected, proof_only(old self))
  events: List<Event> = if @is_harmless(detail) {
    []
  } else {
    [Event { id, action: :relinked(detail) }]
  }

  @apply_new(id, events, proof_only(old self))
}

pub fn Board.campaigns_with_legitimate_verdicts(self) -> List<Text> {
  @campaigns.all().filter_map(row => {
    if has_finding(row.value().groups, :legitimate) { row.key() } else { none }
  })
}

// Works out a campaign again from its history, in case it was saved under earlier rules.
pub fn Board.replay_campaign_of(edit self, report: Str) {
  claim if (old self).is_valid() { @is_valid() }

  proof if @is_valid() { valid_outside_any_campaigns(self, [report]) }
  @rebuild_campaigns_of([Text(report)])
}

pub type Action =
  | filed
  | judged
  | relinked(Detail)  // Its mark was withdrawn.
  | linked(Site)      // It got a `link` rule.
  // A `harmless` rule was withdrawn. That has an event for each campaign of several reports that it
  // leaves with a freed address, which names the oldest report there that has one.
  | freed(Text)

pub data Event { id: Text, action: Action }

// Only the events of one withdrawal share an id.
pub fn Event.order(self) -> (Text, Text) {
  (@id, if @action is :freed(report) { report } else { "" })
}

fn Board.rebuild_campaigns_of(edit self, affected: [Text]) {
  spec was = old self
  spec is_ready = was.has_sound_groups() and was.is_valid_outside_campaigns_of(affected)
  claim @has_records_of(was)
  claim if is_ready { @is_valid() }

  groups = @take_campaigns(affected)
  reports = @reports_in(groups)
  prove if is_ready {
    was.lists_campaigns_of(affected, reports) and was.is_valid_except(reports)
  }

  for at, id in reports {
    invariant every other: Text {
      @members.row(other) == if reports[..at].has(other) { none } else { was.members.row(other) }
    }

    @members.remove(id)
  }

  (events, freed) = @history_of(reports)
  proof if is_ready { clearing_starts_replay(was, self, affected, groups, reports) }
  prove if is_ready { covers(was.records(), :only(reports), events) }

  for at, event in events {
    // These reports are as the events so far leave them, and all the others are as they were.
    invariant @has_records_of(was), if is_ready { @has_replayed(was, reports, events[..at]) }

    spec before = self
    @apply(event, freed)
    proof if is_ready {
      applying_continues_replay(was, before, self, reports, events, at)
    }
  }

  proof if is_ready { replay_ends_valid(was, self, reports, events) }
}

// All that has happened to these reports, in order.
fn Board.history_of(self, reports: [Text]) -> (List<Event>, Freed) {
  spec records = @records()
  spec is_ready = @has_sound_records() and records.is_closed(:only(reports), none)
  claim if is_ready {
    covers(records, :only(reports), result.0) and are_freed(records, result.1)
  }

  var candidates = Set.of(reports.flat_map(report => @events_about(report))).keys()
  candidates.sort_by(event => event.order())
  (events, freed) = @first_of_each_campaign(candidates)
  proof if is_ready {
    prove every event in candidates { is_candidate(records, event) and is_recorded(records, event) }
    prove every j in 0..candidates.size {
      every i in 0..j { candidates[i] != candidates[j] }
    }

    prove lists_all_about(records, reports, candidates)
    all_about_are_candidates(records, reports, candidates)
    history_covers_its_reports(records, reports, candidates, events)
  }

  (events, freed)
}

// The reports that each `freed` event joins, by the event's order. Finding them is most of a
// withdrawal's work, so they're kept until the event is applied.
type Freed = Map<(Text, Text), List<Text>>

// Of the `freed` events, keeps only the first for each campaign that their withdrawal makes.
fn Board.first_of_each_campaign(self, candidates: [Event]) -> (List<Event>, Freed) {
  spec records = @records()
  spec is_ready = @has_sound_site_links() and are_candidates(records, candidates)
  claim if is_ready {
    keeps_events(records, candidates, result.0) and are_freed(records, result.1)
  }

  claim every event in result.0 { candidates.has(event) }

  var kept = List<Event>(), joined = Set<(Text, Text)>(), freed: Freed = Map()
  for at, event in candidates {
    invariant if is_ready { keeps_events(records, candidates[..at], kept) }
    invariant if is_ready { follows_candidates(records, candidates[..at], joined) }
    invariant if is_ready { are_freed(records, freed) }

    if event.action is :freed(report) {
      proof if is_ready {
        joined_are_not_first(records, candidates, at, joined, report)
      }

      if joined.has(event.order()) { continue }
      connected = @reports_connected_to(report, event.id)
      if connected.all(other => other == report) { continue }
      joined.extend(connected.map(other => (copy event.id, copy other)))
      freed[event.order()] = connected
    }

    kept.push(event)
  }

  (kept, freed)
}

fn Board.events_about(self, report: Str) -> List<Event> {
  claim if are_consistent(@records()) {
    every event: Event { result.has(event) == is_about(@records(), event, report) }
  }

  verdicts = @verdicts.all_with_key(it => it.report, report).keys()
  links = @report(report).details.flat_map(detail => @events_linking(report, detail))

  judgments = verdicts.map(id => Event { id, action: :judged })
  spec (judged, linking) = (judgments, links)
  events = [Event { id: report, action: :filed }] + judgments + links

  // Without these steps, the proof needs a long search.
  proof if are_consistent(@records()) {
    prove every event in linking { is_about(@records(), event, report) }
    prove every event: Event {
      if is_about(@records(), event, report) { events.has(event) }
    } by {
      match event.action {
        :filed => prove events[0] == event
        :judged => prove verdicts.has(event.id) and judged.has(event)
        else => prove linking.has(event)
      }
    }
  }

  events
}

// The withdrawals and rules with which a report's detail began to link.
fn Board.events_linking(self, report: Str, detail: Detail) -> List<Event> {
  claim if are_consistent(@records()) {
    every event: Event {
      result.has(event) == is_linking(@records(), event, report, detail)
    }
  }

  ties = @ties_through(detail)
  proof if are_consistent(@records()) { linking_is_listed(@records(), report, detail, ties) }
  ties.filter_map(((tie, id)) => @event_at(id, report, detail, tie))
}

// The event with this id, at which the report's detail began to give the tie.
fn Board.event_at(self, id: Str, report: Str, detail: Detail, tie: Tie) -> Event? {
  spec records = @records()
  claim if are_consistent(records) and records.begins(detail, tie, id) {
    every event: Event {
      (result == event)
        == (event.id == id
          and is_linking(records, event, report, detail)
          and is_started_by(tie, detail, event.action))
    }
  }

  prove if records.site_rules.row(id) is some(rule) {
    is_recorded(records, Event { id, action: :linked(rule.site) })
  }

  match tie {
    :detail(_) if @withdrawals.get(detail.key()) == id => Event { id, action: :relinked(detail) }
    :detail(_) if report < id => Event { id, action: :freed(report) }
    :site(site) if @site_rules.has(id) => Event { id, action: :linked(site) }
    else => none
  }
}

// Applies the events that join campaigns at this id. `was` is the board before they were written
// down.
fn Board.apply_new(
  edit self,
  id: Str,
  events: [Event],
  was: ProofOnly<Board>,
  freed: Freed = Map(),
) {
  proved require if was.is_valid() {
    @has_recorded(was, id, events) and are_freed(@records(), freed)
  }

  proved require every event in events { event.action != :judged }
  claim @has_records_of(old self)
  claim if was.is_valid() {
    @is_valid() and @holds_back_opposites(was) and @clears_the_same_reports(was)
  }

  proof if was.is_valid() { recording_leaves_the_past(was, self, id, events) }
  for at, event in events {
    // The board follows the history up to this event.
    invariant if was.is_valid() { @is_valid_before(events, at) }
    invariant if was.is_valid() { @has_spread_safely(was, events, at) }

    spec before = self
    @apply(event, freed)
    proof if was.is_valid() {
      applying_moves_on(before, self, events, at)
      applying_spreads_safely(was, before, self, events, at)
    }
  }

  proof if was.is_valid() { applying_all_is_valid(self, events) }
}

fn Board.apply(edit self, event: Event, freed: Freed = Map()) {
  claim @has_records_of(old self)
  claim if are_freed((old self).records(), freed) { @has_applied(old self, event) }

  match event.action {
    :filed => @place(event.id)
    :judged => @apply_verdict(event.id)
    :relinked(detail) => @relink(event.id, detail)
    :linked(site) => @join_reports(@reports_with(:site(site), event.id), proof_only(event))
    :freed(_) => {
      reports = freed.get(event.order()) else panic("they're found along with the event")
      @join_reports(reports, proof_only(event))
    }
  }
}

fn Board.relink(edit self, id: Str, detail: Detail) {
  claim @has_applied(old self, Event { id, action: :relinked(detail) })

  spec (records, event) = (@records(), Event { id, action: :relinked(detail) })
  holders = @reports_with_detail(detail, id)
  ties: List<Tie> = if holders.is_empty() { [] } else { @ties_by(detail, id) }
  reports = ties.flat_map(tie => @reports_with(tie, id))
  proof if @is_ready_for(event) {
    prove if holders.size > 0 { records.has_tie(holders[0], :detail(detail), id) }
    prove every tie in ties { records.ties(detail, tie, id) }
    prove every report in reports {
      any tie in ties { records.has_tie(report, tie, id) }
    }

    prove every tie in ties {
      every report: Text {
        if records.has_tie(report, tie, id) { reports.has(report) }
      }
    }
  }

  @join_reports(reports, proof_only(event))
}

// `reports` are those that the event involves.
fn Board.join_reports(edit self, reports: [Text], event: ProofOnly<Event>) {
  proved require event.action != :judged and event.action != :filed
  spec was = old self
  spec are_involved = every report: Text {
    reports.has(report) == was.records().involves(event, report)
  }

  claim @has_records_of(was)
  claim if are_involved { @has_applied(was, event) }

  spec gathering = Gathering { reports, newcomer: none, ruling: none }
  prove if @is_ready_for(event) and are_involved { @is_gathering_for(gathering, event) }
  if not reports.is_empty() { @gather(reports) }
}

fn Board.apply_verdict(edit self, id: Str) {
  claim @has_applied(old self, Event { id, action: :judged })

  verdict = @verdict(id)
  ruling = Ruling { verdict: id, finding: verdict.finding }
  @gather([verdict.report], ruling: ruling)
}

// Puts a report in a campaign with the earlier ones that share a tie with it.
fn Board.place(edit self, id: Str) {
  spec event = Event { id, action: :filed }
  claim @has_applied(old self, event)

  report = @report(id)
  ties = @ties_at(report.details, id)
  firsts = ties.filter_map(tie => @first_report_with(tie))
  matches = firsts.filter(first => first != id)
  proof if @is_ready_for(event) {
    prove every tie: Tie { ties.has(tie) == @records().has_tie(id, tie, id) }
    prove every first in firsts {
      any tie in ties { is_first_with(@records(), first, tie, id) }
    }

    prove every tie in ties {
      any first in firsts { is_first_with(@records(), first, tie, id) }
    }

    firsts_stand_for_the_rest(self, id, firsts, matches)
  }

  @gather(matches, newcomer: Group.of_report(id, report.branch))
}

// Makes one campaign of these reports' campaigns and any new report. If there's a `ruling`,
// everyone in it gets that.
fn Board.gather(edit self, reports: [Text], take newcomer: Group? = none, ruling: Ruling? = none) {
  spec was = old self
  spec is_ready =
    was.has_sound_groups() and (if (old newcomer) is some(group) { was.is_newcomer(group) })
  spec gathering = Gathering { reports, newcomer: (old newcomer)?.id, ruling }
  claim @has_records_of(was)
  claim if is_ready { @has_sound_groups() }
  claim if is_ready { @has_gathered(was, gathering) }

  var groups = @take_campaigns(reports)
  proof if is_ready { taking_leaves_the_rest(was, self, reports, groups) }
  if take newcomer is some(group) {
    @members.insert(group.id, group.id)
    groups.push(group)
  }

  spec taken = self
  prove if is_ready { @has_sound_groups_with(groups) }
  prove if is_ready { @has_set_aside(was, gathering, groups) }
  campaign = if ruling is some(given) { settle(groups, given) } else { join(groups) }
  prove if is_ready { passes_rulings_on(groups, campaign, ruling) }
  prove if is_ready { merges_unless_kept_apart(groups, campaign, ruling) }
  spec saved = campaign
  @regroup(groups, campaign)
  proof if is_ready {
    saving_keeps_groups_sound(taken, self, groups, saved.id(), saved)
    saving_ends_the_gathering(was, taken, self, gathering, groups, saved.id(), saved)
  }
}

// Removes these reports' campaigns, and returns their groups.
fn Board.take_campaigns(edit self, reports: [Text]) -> List<Group> {
  spec was = old self
  claim @has_records_of(was) and identical(@members, was.members)
  claim if was.has_sound_groups() { @has_taken(was, reports, result) }

  var groups = List<Group>()
  for at, report in reports {
    invariant if was.has_sound_groups() { @has_taken(was, reports[..at], groups) }

    // If there's none, it was taken for an earlier report in the list.
    (id, campaign) = @campaigns.find(it => it.group, @group_id(report)) else continue
    @campaigns.remove(id)
    groups.extend(campaign.groups)
  }

  groups
}

// Saves a campaign that was made of these groups, and moves the reports of each that it merged.
fn Board.regroup(edit self, groups: [Group], take campaign: Campaign) {
  spec was = old self
  claim @has_records_of(was) and @has_saved(was, groups, campaign.id(), campaign)

  remaining = Set.of(campaign.groups.map(group => group.id))
  merged = campaign.groups[campaign.groups.size - 1].id
  moving = @reports_in(groups.filter(group => not remaining.has(group.id)))
  for at, report in moving {
    invariant every id: Text {
      @members.row(id) == if moving[..at].has(id) { some(merged) } else { was.members.row(id) }
    }

    @members.put(report, merged)
  }

  @campaigns.insert(campaign.id(), campaign)
}
