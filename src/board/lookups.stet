// What an employee can learn about a detail without reporting it.
part of board

pub data Asker { id: Text, audience: Audience }

// What just one employee has pasted may be a member's own, so other reporters mustn't find it.
pub spec fn Board.may_know_of(self, asker: Asker, tie: Tie) -> Bool {
  asker.audience == :analysts or @has_two_reporters(tie) or any report: Text {
    @counts_for(report, tie) and @reports.row(report)?.reporter == asker.id
  }
}

// Whether the report has the detail, or is linked by a rule over it, as far as the asker may know.
pub spec fn Board.matches(self, report: Text, detail: Detail, asker: Asker) -> Bool {
  any tie: Tie {
    @records().ties(detail, tie, none) and @counts_for(report, tie) and @may_know_of(asker, tie)
  }
}

pub spec fn Board.lists_matches(self, reports: [Text], detail: Detail, asker: Asker) -> Bool {
  (every report: Text { reports.has(report) == @matches(report, detail, asker) })
    and every j in 0..reports.size {
      every i in 0..j { reports[i] != reports[j] }
    }
}

// In a dispute, a verdict reaches nobody new, so the asker only hears those of their own reports.
pub spec fn Board.may_hear(self, asker: Asker, report: Text) -> Bool {
  not @has_opposites(self, report) or any own: Text {
    @reports.row(own)?.reporter == asker.id and @share_group(own, report)
  }
}

pub spec fn Board.is_newest_scam(self, verdict: Text?, reports: [Text], asker: Asker) -> Bool {
  (if verdict is some(id) {
    any report in reports {
      @ruling_of(report) == Ruling { verdict: id, finding: :scam } and @may_hear(asker, report)
    }
  })
    and every report in reports {
      if @ruling_of(report) is some(had) and had.finding == :scam and @may_hear(asker, report) {
        verdict is some(id) and had.verdict <= id
      }
    }
}

pub fn Board.matching_reports(self, detail: Detail, asker: Asker) -> List<Text> {
  claim if @records().is_harmless(detail) { result.size == 0 }
  claim if @has_sound_site_links() { @lists_matches(result, detail, asker) }

  ties = @ties_by(detail, until: none)
  var matching = Set<Text>()
  for at, tie in ties {
    invariant if @has_sound_site_links() {
      every report: Text {
        matching.has(report)
          == any done in ties[..at] { @counts_for(report, done) and @may_know_of(asker, done) }
      }
    }

    matching.extend(@known_reports_with(tie, asker))
  }

  matching.keys()
}

// Like `detail_named`, but its choice doesn't give away a saved detail that's private.
pub fn Board.detail_asked_about(self, kind: Kind, typed: Str, asker: Asker) -> Detail? {
  named = try @detail_named(kind, typed)
  if @known_reports_with(:detail(named), asker).is_empty() { tidy(kind, typed) } else { named }
}

fn Board.known_reports_with(self, tie: Tie, asker: Asker) -> List<Text> {
  claim if @has_sound_site_links() {
    every report: Text {
      result.has(report) == (@counts_for(report, tie) and @may_know_of(asker, tie))
    }
  }

  reports = @reports_with(tie, until: none)
  first = @reporter_of(reports.first() else return [])
  is_known = asker.audience == :analysts
    or first == asker.id
    or reports.any(report => @reporter_of(report) != first)
  if is_known { reports } else { [] }
}

// The newest scam verdict that one of these reports has, and that the asker may be given.
pub fn Board.scam_verdict_among(self, reports: [Text], asker: Asker) -> Text? {
  claim if reports.size == 0 { result is none }
  claim if @has_sound_groups() { @is_newest_scam(result, reports, asker) }

  // A verdict that's new to the asker comes from a campaign in which nothing is legitimate.
  claim if @has_sound_groups() and result is some(id) {
    any holder: Text {
      @ruling_of(holder)?.verdict == id
        and (@reports.row(holder)?.reporter == asker.id or every other: Text {
          if @are_together(holder, other) { @ruling_of(other)?.finding != :legitimate }
        })
    }
  }

  var heard = Map<Text, Ruling?>(), newest: Text? = none
  for at, report in reports {
    invariant if @has_sound_groups() { @are_heard_by(asker, heard) }
    invariant if @has_sound_groups() { @is_newest_scam(newest, reports[..at], asker) }

    // A campaign can have thousands of groups, so each is read only once.
    group = @group_id(report)
    if not heard.has(group) { @add_heard_rulings(edit heard, report, asker) }
    ruling = heard.get(group) else panic("a report's group is in its campaign")
    if ruling is some(Ruling { verdict, finding: :scam }) {
      newest = later(verdict, newest else verdict)
    }
  }

  newest
}

// Adds each group of this report's campaign, with its verdict if the asker may hear it.
fn Board.add_heard_rulings(self, edit heard: Map<Text, Ruling?>, report: Str, asker: Asker) {
  claim if @has_sound_groups() and @are_heard_by(asker, old heard) { @are_heard_by(asker, heard) }

  campaign = @campaign_of(report)
  is_disputed = campaign.status() == :disputed
  own = if is_disputed { @groups_reported_by(asker.id) } else { Set<Text>() }
  for group in campaign.groups {
    invariant if @has_sound_groups() and @are_heard_by(asker, old heard) {
      @are_heard_by(asker, heard)
    }

    heard[group.id] = if is_disputed and not own.has(group.id) { none } else { group.ruling }
  }
}

// A group's id is that of one of its reports.
spec fn Board.are_heard_by(self, asker: Asker, heard: Map<Text, Ruling?>) -> Bool {
  every group, ruling in heard {
    ruling == if @may_hear(asker, group) { @ruling_of(group) } else { none }
  }
}

fn Board.groups_reported_by(self, reporter: Str) -> Set<Text> {
  claim every group: Text {
    result.has(group) == any report: Text {
      @reports.row(report)?.reporter == reporter and @members.row(report) == group
    }
  }

  Set.of(@reports.all_with_key(it => it.reporter, reporter).keys().map(report => @group_id(report)))
}
