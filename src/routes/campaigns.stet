// The analysts' view of campaigns.
import error
import json { Json }
import server/http { Request }
import server/verbs { Verbs }
import /src/access { Analyst }
import /src/board { Board, Verdict }
import /src/campaign { Campaign, Group, Status }
import /src/state { database }
import ./paging { Listing, listing, Wanted }
import ./views {
  campaign_summary, CampaignSummary, report_view, ReportView, shared_details, SharedDetail,
  verdict_view, VerdictView,
}

pub fn add_routes(edit router: http.Router<Text>) {
  router.read("GET /campaigns", list)
  router.read("GET /campaigns/:id", show)
  router.read("GET /campaigns/:id/reports", list_reports)
}

data Filter is http.Query { status: Status? }

// The campaign that was reported last comes first.
fn list(_: Analyst, request: Request, filter: Filter, wanted: Wanted) -> Listing<CampaignSummary> {
  database.read(request, state => {
    campaigns = state.board.campaigns
    listing(match filter.status {
      some(status) => campaigns
        .all_by(it => it.status)
        .under(status.name)
        .reversed()
        .page(wanted.from, wanted.limit, (_, campaign) => campaign_summary(campaign))
      none => campaigns
        .all_by(it => it.activity)
        .reversed()
        .page(wanted.from, wanted.limit, (_, campaign) => campaign_summary(campaign))
    })
  })
}

// Any of its reports' ids finds a campaign, so an id from before a join or a split still works.
fn find(board: Board, id: Str) -> Campaign {
  _ = error.found(board.reports.get(id))
  board.campaign_of(id)
}

// A verdict that's in force, and how many reports have it.
data Standing is Json { verdict: VerdictView, analyst: Text, posted_on: Text, reports: Int }

fn standing(board: Board, group: Group) -> Standing? {
  id = try group.ruling?.verdict
  Verdict { analyst, report, .. } = board.verdict(id)
  Standing { verdict: verdict_view(board, id), analyst, posted_on: report, reports: group.reports }
}

data CampaignView is Json {
  campaign: CampaignSummary,
  standing: List<Standing>,
  shared_details: List<SharedDetail>,
}

fn show(_: Analyst, request: Request, id: Str) -> CampaignView {
  database.read(request, state => {
    campaign = find(state.board, id)
    CampaignView {
      campaign: campaign_summary(campaign),
      standing: campaign.groups.filter_map(group => standing(state.board, group)),
      shared_details: shared_details(state.board, campaign.groups, :analysts),
    }
  })
}

// The oldest report comes first, and the cursor is the id of a page's first report.
fn list_reports(
  analyst: Analyst,
  request: Request,
  id: Str,
  wanted: Wanted,
) -> Listing<ReportView> {
  database.read(request, state => {
    viewer = access.viewer_for(analyst.caller)
    reports = state.board.reports_in(find(state.board, id).groups)
    remaining = reports.filter(report => report >= wanted.from).sorted()
    Listing {
      items: remaining.first_items(wanted.limit).map(report => report_view(state, viewer, report)),
      next: remaining.get(wanted.limit),
    }
  })
}
