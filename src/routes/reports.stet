// Reporting a suspicious message, and seeing what came of it.
import error
import json { Json }
import server/http { Created, Reply, Request, Response, SignedIn }
import server/verbs { Verbs }
import /src/access
import /src/board { Report }
import /src/details { extract }
import /src/state { database, Submission }
import ./paging { Listing, listing, Wanted }
import ./views { report_view, ReportView }

pub fn add_routes(edit router: http.Router<Text>) {
  router.write("POST /reports", file)
  router.read("GET /reports", list_own)
  router.read("GET /reports/:id", show)
}

const max_details = 500

type Message = Text where not it.is_blank() and it.size <= 100_000, "must have 1 to 100,000 bytes"
type Sender = Text where it.size <= 1_000
data NewReport is Json { message: Message, sender: Sender? }

fn file(caller: SignedIn<Text>, request: Request, new: NewReport) -> Response {
  details = request.compute(() => extract(new.message, new.sender))
  if details.size > max_details {
    fail error.new(
      422,
      "This has over {max_details} details. Paste less of it.",
      code: "too_many_details",
    )
  }

  database.write(request, caller, (state, tx) => {
    id = tx.new_id()
    reporter = tx.members.get(tx.user_id) else panic("accounts are never removed")
    branch = state.branch_of.get(tx.user_id) else panic("every employee has a branch")
    submission = Submission(reporter.name, new.sender, new.message)
    state.file(id, submission, Report(tx.user_id, branch, tx.now, details))
    Created(report_view(state, access.viewer_for(caller), id)).respond()
  })
}

fn list_own(caller: SignedIn<Text>, request: Request, wanted: Wanted) -> Listing<ReportView> {
  database.read(request, state => {
    viewer = access.viewer_for(caller)
    newest_first = state.board.reports.all_with_key(it => it.reporter, caller.id).reversed()
    listing(newest_first.page(wanted.from, wanted.limit, (id, _) => report_view(state, viewer, id)))
  })
}

fn show(caller: SignedIn<Text>, request: Request, id: Str) -> ReportView {
  database.read(request, state => report_view(state, access.viewer_for(caller), id))
}
