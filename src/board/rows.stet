// The saved reports, verdicts and marks, and the indexes of the board's tables. The rows for sites
// are with their code, in board/sites.stet and board/ties.stet.
part of board

// A detail may be a member's own number, so routes read these through access.stet.
pub type Report { pub reporter: Text, pub branch: Text, pub at: Moment, details: List<Detail> }
pub Report is store.Row

pub fn Report.new(reporter: Str, branch: Str, at: Moment, take details: List<Detail>) -> Report {
  Report { reporter, branch, at, details }
}

pub fn Report.private_details(self) -> List<Detail> { @details }

pub fn Report.stored_bytes(self) -> Int { @details.sum(detail => detail.stored_bytes()) }

pub spec fn Report.has_detail(self, detail: Detail) -> Bool { @details.has(detail) }

pub data ReportIndexes { reporter: Index<Text>, detail: Index<DetailKey> }

pub ReportIndexes is store.Indexes<Text, Report> {
  fn add_keys(edit self, _id: Text, report: Report) {
    claim every key: DetailKey {
      @detail.has(key)
        == ((old @detail).has(key) or any detail in report.details { detail.key() == key })
    }

    claim every key: Text {
      @reporter.has(key) == ((old @reporter).has(key) or key == report.reporter)
    }

    @reporter.add(report.reporter)
    for detail in report.details { @detail.add(detail.key()) }
  }
}

// A verdict is posted on the report that the analyst examined, and covers that report's campaign.
// Its advice may quote a report, so other modules can only read that defanged.
pub type Verdict {
  pub report: Text,
  pub finding: Finding,
  advice: Text,
  pub analyst: Text,
  pub at: Moment,
}

pub Verdict is store.Row

pub fn Verdict.new(
  report: Str,
  finding: Finding,
  advice: Str,
  analyst: Str,
  at: Moment,
) -> Verdict {
  Verdict { report, finding, advice, analyst, at }
}

pub fn Verdict.shown_advice(self) -> Defanged { defang(@advice) }

pub data VerdictIndexes { report: Index<Text> }

pub VerdictIndexes is store.Indexes<Text, Verdict> {
  fn add_keys(edit self, _id: Text, verdict: Verdict) { @report.add(verdict.report) }
}

// An analyst's word that a detail is harmless.
pub data Mark { detail: Detail, analyst: Text, at: Moment }

pub data MarkIndexes { detail: Index<DetailKey> }

pub MarkIndexes is store.Indexes<Text, Mark> {
  fn add_keys(edit self, _id: Text, mark: Mark) { @detail.add_unique(mark.detail.key()) }
}

pub data WithdrawalIndexes { id: Index<Text> }

pub WithdrawalIndexes is store.Indexes<DetailKey, Text> {
  fn add_keys(edit self, _detail: DetailKey, id: Text) { @id.add(id) }
}

pub data MemberIndexes { group: Index<Text> }

pub MemberIndexes is store.Indexes<Text, Text> {
  fn add_keys(edit self, _report: Text, group: Text) { @group.add(group) }
}

// Apart from `group`, these sort by a campaign's last report.
pub data CampaignIndexes {
  group: Index<Text>,
  activity: Index<Text>,
  status: Index<(Text, Text)>,
  warning: Index<Text>,
}

pub CampaignIndexes is store.Indexes<Text, Campaign> {
  fn add_keys(edit self, _id: Text, campaign: Campaign) {
    claim every id: Text {
      @group.has(id) == ((old @group).has(id) or any group in campaign.groups { group.id == id })
    }

    claim every key: Text {
      @warning.has(key)
        == ((old @warning).has(key)
          or (key == campaign.last_report() and campaign.widespread_scams().size > 0))
    }

    for group in campaign.groups { @group.add_unique(group.id) }
    @activity.add(campaign.last_report())
    @status.add((campaign.status().name, campaign.last_report()))
    if not campaign.widespread_scams().is_empty() { @warning.add(campaign.last_report()) }
  }
}
