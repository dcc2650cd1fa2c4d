// Filing a report, posting a verdict, and making or withdrawing a mark. Each saves its row, and
// then brings the campaigns up to date.
part of board

// Wherever opposite verdicts have met, each reporter has just the verdict that they had, or none.
pub spec fn Board.holds_back_opposites(self, was: Board) -> Bool {
  every report: Text {
    if @has_opposites(was, report) { @ruling_of(report) == was.ruling_of(report) }
  }
}

// Nobody has gained or lost a legitimate verdict, or had theirs replaced by another.
pub spec fn Board.clears_the_same_reports(self, was: Board) -> Bool {
  every report: Text {
    if @ruling_of(report)?.finding == :legitimate or was.ruling_of(report)?.finding == :legitimate {
      @ruling_of(report) == was.ruling_of(report)
    }
  }
}

// A split replays events in the order of their ids, so that has to be the order they came in.
pub fn Board.is_newest(self, id: Str) -> Bool {
  claim if result { are_all_before(@records(), id) }
  claim if result {
    every report: Text { @reports.row(report) is none or report < id }
  }

  @reports.all().from(id).count() == 0
    and @verdicts.all().from(id).count() == 0
    and @withdrawals.all_by(it => it.id).from(id).keys().is_empty()
    and @site_rules.all().from(id).count() == 0
    and @site_withdrawals.all_by(it => it.id).from(id).keys().is_empty()
}

pub fn Board.file(edit self, id: Str, take report: Report) {
  require @is_newest(id)
  claim @reports.row(id) == report
  claim (old @reports).row(id) is none and @reports.differs_only_at(old @reports, id)
  claim identical(@verdicts, old @verdicts)
  claim if (old self).is_valid() { @is_valid() and @holds_back_opposites(old self) }
  claim if (old self).is_valid() { @clears_the_same_reports(old self) }

  @reports.insert(id, report)
  prove if (old self).is_valid() { @has_sound_groups() }
  proof if (old self).is_valid() { filing_adds_event((old self).records(), @records(), id) }
  @update_site_links([Text(id)], proof_only(old self))
  @apply_new(id, [Event { id, action: :filed }], proof_only(old self))
}

pub fn Board.post_verdict(edit self, id: Str, take verdict: Verdict, overrules: [Text]) {
  require @is_newest(id)
  claim if succeeds { @verdicts.row(id) == verdict }
  claim if (old self).is_valid() { @is_valid() }

  // It's refused exactly when it would reverse someone's verdict without naming it.
  claim if (old self).is_valid() {
    fails == any report: Text {
      (old self).are_together(verdict.report, report)
        and (old self).ruling_of(report) is some(had)
        and had.finding != verdict.finding
        and not overrules.has(had.verdict)
    }
  }

  // The verdict reaches everyone in the campaign, and nobody else.
  claim if succeeds and (old self).is_valid() {
    every report: Text {
      if (old self).are_together(verdict.report, report) {
        @ruling_of(report) == Ruling { verdict: id, finding: verdict.finding }
      } else {
        @ruling_of(report) == (old self).ruling_of(report)
      }
    }
  }

  @campaign_of(verdict.report).check_overrules(verdict.finding, overrules)
  prove if @is_valid() {
    @records().has_event(Event { id: verdict.report, action: :filed })
  }

  @verdicts.insert(id, verdict)
  event = Event { id, action: :judged }
  spec recorded = self
  @apply(event)
  proof if (old self).is_valid() {
    judging_adds_event((old self).records(), recorded.records(), id)
    recording_leaves_the_past(old self, recorded, id, [event])
    applying_moves_on(recorded, self, [event], 0)
    applying_all_is_valid(self, [event])
  }
}

pub fn Board.mark_harmless(edit self, id: Str, take mark: Mark) {
  require @is_newest(id), @mark_on(mark.detail) is none
  spec detail = (old mark).detail
  claim @records().is_marked(detail) and @records().is_harmless(detail)
  claim if (old self).is_valid() {
    @is_valid() and adds_mark((old self).records(), @records(), detail)
  }

  affected = @reports_tied_by(mark.detail, id)
  @marks.insert(id, mark)
  proof if (old self).is_valid() {
    prove adds_mark((old self).records(), @records(), detail)
    marking_removes_ties((old self).records(), @records(), detail, affected)
  }

  @update_site_links(affected, proof_only(old self))
  proof if (old self).is_valid() { losing_ties_leaves_the_rest(old self, self, affected) }
  @rebuild_campaigns_of(affected)
}

// The reports that have the detail, unless it's harmless. `newest` is an id that follows theirs.
fn Board.reports_tied_by(self, detail: Detail, newest: Str) -> List<Text> {
  claim if every report: Text { @reports.row(report) is none or report < newest } {
    lists_tied_by(@records(), detail, result)
  }

  if @is_harmless(detail) { [] } else { @reports_with_detail(detail, newest) }
}

// The detail joins campaigns as a new report would, so this can start a dispute. If a rule covers
// it, it stays harmless.
pub fn Board.withdraw_mark(edit self, id: Str, mark: Str) {
  require @is_newest(id)
  claim @marks.row(mark) is none
  claim if (old self).is_valid() { @is_valid() and @holds_back_opposites(old self) }
  claim if (old self).is_valid() { @clears_the_same_reports(old self) }

  Mark { detail, .. } = @marks.get(mark) else panic("only a mark that exists is withdrawn")
  @marks.remove(mark)
  @withdrawals.put(detail.key(), id)
  affected = @reports_tied_by(detail, id)
  proof if (old self).is_valid() {
    unmarking_adds_events((old self).records(), @records(), id, mark, detail, affected)
  }

  @update_site_links(affected, proof_only(old self))
  events: List<Event> = if @is_harmless(detail) {
    []
  } else {
    [Event { id, action: :relinked(detail) }]
  }

  @apply_new(id, events, proof_only(old self))
}

pub fn Board.campaigns_with_legitimate_verdicts(self) -> List<Text> {
  @campaigns.all().filter_map(row => {
    if has_finding(row.value().groups, :legitimate) { row.key() } else { none }
  })
}

// Works out a campaign again from its history, in case it was saved under earlier rules.
pub fn Board.replay_campaign_of(edit self, report: Str) {
  claim if (old self).is_valid() { @is_valid() }

  proof if @is_valid() { valid_outside_any_campaigns(self, [report]) }
  @rebuild_campaigns_of([Text(report)])
}
