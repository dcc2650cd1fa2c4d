// The warnings that every branch sees.
import json { Json }
import server/http { Request, SignedIn }
import server/verbs { Verbs }
import /src/board { Board, Tie }
import /src/campaign { Campaign }
import /src/state { database }
import ./paging { Listing, Wanted }
import ./views { shared_details, SharedDetail, verdict_view, VerdictView }

pub fn add_routes(edit router: http.Router<Text>) { router.read("GET /warnings", list) }

// A warning shows no message, and no detail from just one employee, which could be a member's.
data Warning is Json {
  campaign: Text,
  is_disputed: Bool,
  verdict: VerdictView,
  reports: Int,
  branches: List<Text>,
  last_reported_at: Moment,
  shared_details: List<SharedDetail>,
}

fn warnings_about(board: Board, campaign: Campaign) -> List<Warning> {
  spec scams = campaign.widespread_scams()
  claim result.size == scams.size and every at, warning in result {
    warning.verdict.id == scams[at].ruling?.verdict and every branch: Text {
      warning.branches.has(branch) == scams[at].branches.has(branch)
    }
  }

  // Whatever just one employee has pasted stays private, however often they paste it.
  claim every warning in result {
    every shown in warning.shared_details {
      any tie: Tie {
        board.has_two_reporters(tie) and shown.value == tie.shown_value()
      }
    }
  }

  (id, is_disputed) = (campaign.id(), campaign.status() == :disputed)
  campaign.widespread_scams().map(group => {
    ruling = group.ruling else panic("a confirmed scam has a verdict")
    Warning {
      campaign: id,
      is_disputed,
      verdict: verdict_view(board, ruling.verdict),
      reports: group.reports,
      branches: group.branches.keys().sorted(),
      last_reported_at: board.report(group.last_report).at,
      shared_details: shared_details(board, [group], :everyone),
    }
  })
}

// The campaign that was reported last comes first.
fn list(_: SignedIn<Text>, request: Request, wanted: Wanted) -> Listing<Warning> {
  database.read(request, state => {
    campaigns = state.board.campaigns.all_by(it => it.warning).reversed()
    page = campaigns.page(wanted.from, wanted.limit, (_, it) => warnings_about(state.board, it))
    Listing { items: page.items.flat_map(warnings => warnings), next: page.next }
  })
}
