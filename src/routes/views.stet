// What replies show. Any text that a reporter or an analyst wrote has to be `Defanged` here.
import error
import json { Json }
import /src/access { Viewer }
import /src/board { Audience, Board, Tie }
import /src/campaign { Campaign, Finding, Group, Status }
import /src/defang { defang, Defanged }
import /src/details { Detail, Kind }
import /src/state { State }

pub data DetailView is Json { kind: Kind, value: Defanged, is_harmless: Bool }

pub fn detail_view(board: Board, detail: Detail) -> DetailView {
  DetailView {
    kind: detail.kind,
    value: detail.shown_value(),
    is_harmless: board.is_harmless(detail),
  }
}

pub data SharedDetail is Json { kind: Text, value: Defanged, reports: Int }

pub fn shared_details(board: Board, groups: [Group], audience: Audience) -> List<SharedDetail> {
  claim every shown in result {
    any tie: Tie {
      board.is_shared_in(groups, tie)
        and (audience == :analysts or board.has_two_reporters(tie))
        and shown.value == tie.shown_value()
    }
  }

  board.shared_details(groups, audience).map(((tie, reports)) => {
    SharedDetail { kind: tie.kind(), value: tie.shown_value(), reports }
  })
}

pub data CampaignSummary is Json { id: Text, status: Status, reports: Int, branches: List<Text> }

pub fn campaign_summary(campaign: Campaign) -> CampaignSummary {
  CampaignSummary {
    id: campaign.id(),
    status: campaign.status(),
    reports: campaign.reports(),
    branches: campaign.branches().keys().sorted(),
  }
}

pub data VerdictView is Json { id: Text, finding: Finding, advice: Defanged, posted_at: Moment }

pub fn verdict_view(board: Board, id: Str) -> VerdictView {
  claim board.verdicts.row(id) is some(posted)
    and result.id == id
    and result.finding == posted.finding
    and result.advice == posted.shown_advice()

  verdict = board.verdict(id)
  VerdictView {
    id,
    finding: verdict.finding,
    advice: verdict.shown_advice(),
    posted_at: verdict.at,
  }
}

pub data ReportView {
  id: Text,
  reporter: Text,
  branch: Text,
  reported_at: Moment,
  sender: Defanged?,
  message: Defanged,
  details: List<DetailView>,
  campaign: CampaignSummary,
  verdict: VerdictView?,
}

pub ReportView is Json { writes_null = true }

// A report that the viewer may not read gets 404, as if it didn't exist.
pub fn report_view(state: State, viewer: Viewer, id: Str) -> ReportView {
  // It shows the verdict that the board's rules give this report.
  claim if succeeds and state.board.is_valid() {
    result.verdict?.id == state.board.ruling_of(id)?.verdict
  }

  submission = error.found(viewer.read_submission(error.found(state.submissions.get(id))))
  report = state.board.report(id)
  ReportView {
    id,
    reporter: submission.reporter_name,
    branch: report.branch,
    reported_at: report.at,
    sender: submission.shown_sender(),
    message: submission.shown_message(),
    details: error.found(viewer.read_details(report))
      .map(detail => detail_view(state.board, detail)),
    campaign: campaign_summary(state.board.campaign_of(id)),
    verdict: state.board.ruling_for(id).map(ruling => verdict_view(state.board, ruling.verdict)),
  }
}
