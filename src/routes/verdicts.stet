// Posting a verdict, which is also how an analyst settles a dispute.
import error
import json { Json }
import server/http { Created, Reply, Request, Response }
import server/verbs { Verbs }
import /src/access { Analyst }
import /src/board { Verdict }
import /src/campaign { Finding, OppositeVerdict }
import /src/state { database }
import ./views { verdict_view }

pub fn add_routes(edit router: http.Router<Text>) {
  router.write("POST /reports/:id/verdicts", post)
}

type Advice = Text where not it.is_blank() and it.size <= 10_000, "must have 1 to 10,000 bytes"
data NewVerdict is Json { finding: Finding, advice: Advice, overrules: List<Text> = [] }

fn post(analyst: Analyst, request: Request, id: Str, new: NewVerdict) -> Response {
  database.write(request, analyst.caller, (state, tx) => {
    _ = error.found(state.board.reports.get(id))
    verdict_id = tx.new_id()
    verdict = Verdict(id, new.finding, advice: new.advice, analyst: tx.user_id, at: tx.now)
    state.board.post_verdict(verdict_id, verdict, new.overrules) catch OppositeVerdict(_) {
      fail error.conflict(
        "This campaign has an opposite verdict. To replace that, put its id in overrules.",
        code: "opposite_verdict",
      )
    }

    Created(verdict_view(state.board, verdict_id)).respond()
  })
}
