// Rules for whole sites.
import error
import json { Json }
import server/http { Request, Response }
import server/verbs { Verbs }
import /src/access { Analyst }
import /src/board { Effect, SiteRule, Suggestion }
import /src/defang { Defanged }
import /src/details { tidy_site }
import /src/state { database }
import ./paging { Listing, listing, Wanted }

pub fn add_routes(edit router: http.Router<Text>) {
  router.read("GET /sites", list)

  // These go through every report, and a write can split or join a huge campaign, as a mark can.
  router.with(http.Options { cpu: 25s }, group => {
    group.read("GET /sites/suggestions", suggest)
    group.write("POST /sites", add)
    group.write("DELETE /sites/:id", withdraw)
  })
}

data RuleView is Json { id: Text, site: Defanged, rule: Effect, analyst: Text, made_at: Moment }

fn view(id: Str, rule: SiteRule) -> RuleView {
  SiteRule { site, effect, analyst, at } = rule
  RuleView { id, site: site.shown_name(), rule: effect, analyst, made_at: at }
}

fn list(_: Analyst, request: Request, wanted: Wanted) -> Listing<RuleView> {
  database.read(request, state => {
    oldest_first = state.board.site_rules.all()
    listing(oldest_first.page(wanted.from, wanted.limit, (id, rule) => view(id, rule)))
  })
}

data NewRule is Json { site: Text, rule: Effect }

fn add(analyst: Analyst, request: Request, new: NewRule) -> Response {
  tidied = request.compute(() => tidy_site(new.site))
  site = error.check_field("site", tidied, "must be a host with a dot, and no path or port")
  database.write(request, analyst.caller, (state, tx) => {
    if state.board.rule_on(site) is some((earlier_id, earlier)) {
      if earlier.effect != new.rule {
        fail error.conflict(
          "This site has a different rule. Withdraw that first.",
          code: "different_rule",
        )
      }

      return http.json_of(200, view(earlier_id, earlier))
    }

    (id, rule) = (tx.new_id(), SiteRule { site, effect: new.rule, analyst: tx.user_id, at: tx.now })
    state.board.add_rule(id, rule)
    http.json_of(201, view(id, rule))
  })
}

fn withdraw(analyst: Analyst, request: Request, id: Str) -> Response {
  database.write(request, analyst.caller, (state, tx) => {
    _ = error.found(state.board.site_rules.get(id))
    state.board.withdraw_rule(tx.new_id(), id)
    http.empty(204)
  })
}

data SuggestionView is Json { site: Defanged, campaigns: Int, reports: Int }

fn suggest(_: Analyst, request: Request) -> Listing<SuggestionView> {
  database.read(request, state => {
    items = state.board.suggestions().map(found => {
      Suggestion { site, campaigns, reports } = found
      SuggestionView { site: site.shown_name(), campaigns, reports }
    })

    Listing { items, next: none }
  })
}
