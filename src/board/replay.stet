// Applying events to the campaigns: new ones as they happen, and old ones again for a split.
part of board

fn Board.rebuild_campaigns_of(edit self, affected: [Text]) {
  spec was = old self
  spec is_ready = was.has_sound_groups() and was.is_valid_outside_campaigns_of(affected)
  claim @has_records_of(was)
  claim if is_ready { @is_valid() }

  groups = @take_campaigns(affected)
  reports = @reports_in(groups)
  prove if is_ready {
    was.lists_campaigns_of(affected, reports) and was.is_valid_except(reports)
  }

  for at, id in reports {
    invariant every other: Text {
      @members.row(other) == if reports[..at].has(other) { none } else { was.members.row(other) }
    }

    @members.remove(id)
  }

  (events, freed) = @history_of(reports)
  proof if is_ready { clearing_starts_replay(was, self, affected, groups, reports) }
  prove if is_ready { is_history_of(was.records(), :only(reports), events) }

  for at, event in events {
    // These reports are as the events so far leave them, and all the others are as they were.
    invariant @has_records_of(was), if is_ready { @has_replayed(was, reports, events[..at]) }

    spec before = self
    @apply(event, freed)
    proof if is_ready {
      applying_continues_replay(was, before, self, reports, events, at)
    }
  }

  proof if is_ready { replay_ends_valid(was, self, reports, events) }
}

// Applies the events that join campaigns at this id. `was` is the board before they were written
// down.
fn Board.apply_new(
  edit self,
  id: Str,
  events: [Event],
  was: ProofOnly<Board>,
  freed: Freed = Map(),
) {
  proved require if was.is_valid() {
    @has_recorded(was, id, events) and are_freed(@records(), freed)
  }

  proved require every event in events { event.action != :judged }
  claim @has_records_of(old self)
  claim if was.is_valid() {
    @is_valid() and @holds_back_opposites(was) and @clears_the_same_reports(was)
  }

  proof if was.is_valid() { recording_leaves_the_past(was, self, id, events) }
  for at, event in events {
    // The board follows the history up to this event.
    invariant if was.is_valid() { @is_valid_before(events, at) }
    invariant if was.is_valid() { @has_spread_safely(was, events, at) }

    spec before = self
    @apply(event, freed)
    proof if was.is_valid() {
      applying_moves_on(before, self, events, at)
      applying_spreads_safely(was, before, self, events, at)
    }
  }

  proof if was.is_valid() { applying_all_is_valid(self, events) }
}

fn Board.apply(edit self, event: Event, freed: Freed = Map()) {
  claim @has_records_of(old self)
  claim if are_freed((old self).records(), freed) { @has_applied(old self, event) }

  match event.action {
    :filed => @place(event.id)
    :judged => @apply_verdict(event.id)
    :relinked(detail) => @relink(event.id, detail)
    :linked(site) => @join_reports(@reports_with(:site(site), event.id), proof_only(event))
    :freed(report) => {
      key = FreedKey { withdrawal: event.id, report }
      reports = freed.get(key) else panic("they're found along with the event")
      @join_reports(reports, proof_only(event))
    }
  }
}

fn Board.relink(edit self, id: Str, detail: Detail) {
  claim @has_applied(old self, Event { id, action: :relinked(detail) })

  spec (records, event) = (@records(), Event { id, action: :relinked(detail) })
  holders = @reports_with_detail(detail, id)
  ties: List<Tie> = if holders.is_empty() { [] } else { @ties_by(detail, id) }
  reports = ties.flat_map(tie => @reports_with(tie, id))
  proof if @is_ready_for(event) {
    prove if holders.size > 0 { records.has_tie(holders[0], :detail(detail), id) }
    prove every tie in ties { records.ties(detail, tie, id) }
    prove every report in reports {
      any tie in ties { records.has_tie(report, tie, id) }
    }

    prove every tie in ties {
      every report: Text {
        if records.has_tie(report, tie, id) { reports.has(report) }
      }
    }
  }

  @join_reports(reports, proof_only(event))
}

// `reports` are those that the event involves.
fn Board.join_reports(edit self, reports: [Text], event: ProofOnly<Event>) {
  proved require event.action != :judged and event.action != :filed
  spec was = old self
  spec are_involved = every report: Text {
    reports.has(report) == was.records().involves(event, report)
  }

  claim @has_records_of(was)
  claim if are_involved { @has_applied(was, event) }

  spec gathering = Gathering { reports, newcomer: none, ruling: none }
  prove if @is_ready_for(event) and are_involved { @is_gathering_for(gathering, event) }
  if not reports.is_empty() { @gather(reports) }
}

fn Board.apply_verdict(edit self, id: Str) {
  claim @has_applied(old self, Event { id, action: :judged })

  verdict = @verdict(id)
  ruling = Ruling { verdict: id, finding: verdict.finding }
  @gather([verdict.report], ruling: ruling)
}

// Puts a report in a campaign with the earlier ones that share a tie with it.
fn Board.place(edit self, id: Str) {
  spec event = Event { id, action: :filed }
  claim @has_applied(old self, event)

  report = @report(id)
  ties = @ties_at(report.details, id)
  firsts = ties.filter_map(tie => @first_report_with(tie))
  matches = firsts.filter(first => first != id)
  proof if @is_ready_for(event) {
    prove every tie: Tie { ties.has(tie) == @records().has_tie(id, tie, id) }
    prove every first in firsts {
      any tie in ties { is_first_with(@records(), first, tie, id) }
    }

    prove every tie in ties {
      any first in firsts { is_first_with(@records(), first, tie, id) }
    }

    firsts_stand_for_the_rest(self, id, firsts, matches)
  }

  @gather(matches, newcomer: Group.of_report(id, report.branch))
}

// Makes one campaign of these reports' campaigns and any new report. If there's a `ruling`,
// everyone in it gets that.
fn Board.gather(edit self, reports: [Text], take newcomer: Group? = none, ruling: Ruling? = none) {
  spec was = old self
  spec is_ready =
    was.has_sound_groups() and (if (old newcomer) is some(group) { was.is_newcomer(group) })
  spec gathering = Gathering { reports, newcomer: (old newcomer)?.id, ruling }
  claim @has_records_of(was)
  claim if is_ready { @has_sound_groups() }
  claim if is_ready { @has_gathered(was, gathering) }

  var groups = @take_campaigns(reports)
  proof if is_ready { taking_leaves_the_rest(was, self, reports, groups) }
  if take newcomer is some(group) {
    @members.insert(group.id, group.id)
    groups.push(group)
  }

  spec taken = self
  prove if is_ready { @has_sound_groups_with(groups) }
  prove if is_ready { @has_set_aside(was, gathering, groups) }
  campaign = if ruling is some(given) { settle(groups, given) } else { join(groups) }
  prove if is_ready { passes_rulings_on(groups, campaign, ruling) }
  prove if is_ready { merges_unless_kept_apart(groups, campaign, ruling) }
  spec saved = campaign
  @regroup(groups, campaign)
  proof if is_ready {
    saving_keeps_groups_sound(taken, self, groups, saved.id(), saved)
    saving_ends_the_gathering(was, taken, self, gathering, groups, saved.id(), saved)
  }
}

// Removes these reports' campaigns, and returns their groups.
fn Board.take_campaigns(edit self, reports: [Text]) -> List<Group> {
  spec was = old self
  claim @has_records_of(was) and identical(@members, was.members)
  claim if was.has_sound_groups() { @has_taken(was, reports, result) }

  var groups = List<Group>()
  for at, report in reports {
    invariant if was.has_sound_groups() { @has_taken(was, reports[..at], groups) }

    // If there's none, it was taken for an earlier report in the list.
    (id, campaign) = @campaigns.find(it => it.group, @group_id(report)) else continue
    @campaigns.remove(id)
    groups.extend(campaign.groups)
  }

  groups
}

// Saves a campaign that was made of these groups, and moves the reports of each that it merged.
fn Board.regroup(edit self, groups: [Group], take campaign: Campaign) {
  spec was = old self
  claim @has_records_of(was) and @has_saved(was, groups, campaign.id(), campaign)

  remaining = Set.of(campaign.groups.map(group => group.id))
  merged = campaign.groups[campaign.groups.size - 1].id
  moving = @reports_in(groups.filter(group => not remaining.has(group.id)))
  for at, report in moving {
    invariant every id: Text {
      @members.row(id) == if moving[..at].has(id) { some(merged) } else { was.members.row(id) }
    }

    @members.put(report, merged)
  }

  @campaigns.insert(campaign.id(), campaign)
}
