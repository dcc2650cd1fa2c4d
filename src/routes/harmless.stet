// Marking details as harmless, so that they link nothing.
import error
import json { Json }
import server/http { Request, Response }
import server/verbs { Verbs }
import /src/access { Analyst }
import /src/board { Mark }
import /src/defang { defang, Defanged }
import /src/details { Detail, Kind }
import /src/state { database }
import ./paging { Listing, listing, Wanted }
import ./typed_details { one_detail, TypedDetail }

pub fn add_routes(edit router: http.Router<Text>) {
  router.read("GET /harmless", list)

  // A detail that's in nearly every report makes one huge campaign. It has to be possible to split
  // that, even if other writes wait a few seconds.
  router.with(http.Options { cpu: 25s }, group => {
    group.write("POST /harmless", add)
    group.write("DELETE /harmless/:id", withdraw)
  })
}

data MarkView is Json { id: Text, kind: Kind, value: Defanged, analyst: Text, marked_at: Moment }

fn view(id: Str, mark: Mark) -> MarkView {
  Mark { detail, analyst, at } = mark
  MarkView { id, kind: detail.kind, value: detail.shown_value(), analyst, marked_at: at }
}

fn list(_: Analyst, request: Request, wanted: Wanted) -> Listing<MarkView> {
  database.read(request, state => {
    listing(state.board.marks.all().page(wanted.from, wanted.limit, (id, mark) => view(id, mark)))
  })
}

fn add(analyst: Analyst, request: Request, new: TypedDetail) -> Response {
  database.write(request, analyst.caller, (state, tx) => {
    detail = one_detail(state.board.detail_named(new.kind, new.value))
    if state.board.mark_on(detail) is some((earlier_id, earlier)) {
      return http.json_of(200, view(earlier_id, earlier))
    }

    (id, mark) = (tx.new_id(), Mark { detail, analyst: tx.user_id, at: tx.now })
    state.board.mark_harmless(id, mark)
    http.json_of(201, view(id, mark))
  })
}

fn withdraw(analyst: Analyst, request: Request, id: Str) -> Response {
  database.write(request, analyst.caller, (state, tx) => {
    _ = error.found(state.board.marks.get(id))
    state.board.withdraw_mark(tx.new_id(), id)
    http.empty(204)
  })
}
