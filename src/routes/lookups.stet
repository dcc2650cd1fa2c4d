// Asking about a detail without filing a report.
import json { Json }
import server/http { Request, SignedIn }
import server/verbs { Verbs }
import /src/access
import /src/board { Asker, Board }
import /src/details { Detail }
import /src/state { database }
import ./typed_details { one_detail, TypedDetail }
import ./views { detail_view, DetailView, verdict_view, VerdictView }

// It's a POST so that the detail stays out of URLs and logs, but a `read`, so it can't save.
pub fn add_routes(edit router: http.Router<Text>) { router.read("POST /lookup", look_up) }

data LookupView { detail: DetailView, reports: Int, verdict: VerdictView? }
LookupView is Json { writes_null = true }

fn view(board: Board, detail: Detail, asker: Asker) -> LookupView {
  // A harmless detail is never called a scam.
  claim result.detail.is_harmless == board.records().is_harmless(detail)
  claim if result.detail.is_harmless { result.reports == 0 and result.verdict is none }

  claim if board.is_valid() {
    any matches: List<Text> {
      board.lists_matches(matches, detail, asker)
        and result.reports == matches.size
        and board.is_newest_scam(result.verdict?.id, matches, asker)
    }
  }

  reports = board.matching_reports(detail, asker)
  LookupView {
    detail: detail_view(board, detail),
    reports: reports.size,
    verdict: board.scam_verdict_among(reports, asker).map(id => verdict_view(board, id)),
  }
}

fn look_up(caller: SignedIn<Text>, request: Request, typed: TypedDetail) -> LookupView {
  database.read(request, state => {
    asker = access.viewer_for(caller).asker()
    detail = one_detail(state.board.detail_asked_about(typed.kind, typed.value, asker))
    view(state.board, detail, asker)
  })
}
