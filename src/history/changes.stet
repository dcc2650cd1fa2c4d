// Which events a change to the records leaves as they were.
part of history

// Whether the report has the same ties at this event in both, and for the same reasons.
pub spec fn Records.treats_alike(self, twin: Records, report: Text, id: Text) -> Bool {
  if report <= id {
    (@reports.row(report) is none) == (twin.reports.row(report) is none)
      and @verdicts.row(id) == twin.verdicts.row(id)
      and every detail: Detail {
        is_linking = @has_detail(report, detail) and @links_at(detail, id)
        is_linking == (twin.has_detail(report, detail) and twin.links_at(detail, id))
          and if is_linking { @rules_alike(twin, detail, id) }
      }
  }
}

spec fn Records.rules_alike(self, twin: Records, detail: Detail, id: Text) -> Bool {
  @withdrawals.row(detail.key()) == twin.withdrawals.row(detail.key()) and every site: Site {
    if detail.is_on(site) {
      @site_withdrawals.row(site.key()) == twin.site_withdrawals.row(site.key())
        and every made: Text {
          if made <= id {
            @is_rule(made, site, :link) == twin.is_rule(made, site, :link)
          }
        }
    }
  }
}

pub proof fn alike_have_same_ties(one: Records, twin: Records, report: Text, id: Text) {
  require one.treats_alike(twin, report, id)
  claim every tie: Tie {
    one.has_tie(report, tie, id) == twin.has_tie(report, tie, id)
  }

  claim one.frees(id, report) == twin.frees(id, report)
  claim one.is_filed_by(report, id) == twin.is_filed_by(report, id)
  claim twin.treats_alike(one, report, id)
}

// Whether the scope is closed in both at this event, and its reports are treated alike.
pub spec fn Records.is_alike_at(self, twin: Records, scope: Scope, id: Text) -> Bool {
  @is_closed(scope, id) and twin.is_closed(scope, id) and every report: Text {
    if scope.has(report) { @treats_alike(twin, report, id) }
  }
}

proof fn alike_scopes_have_same_ties(one: Records, twin: Records, scope: Scope, id: Text) {
  require one.is_alike_at(twin, scope, id)
  claim every report: Text {
    if scope.has(report) {
      (every tie: Tie {
        one.has_tie(report, tie, id) == twin.has_tie(report, tie, id)
      })
        and one.frees(id, report) == twin.frees(id, report)
        and one.is_filed_by(report, id) == twin.is_filed_by(report, id)
        and twin.treats_alike(one, report, id)
    }
  }
}

proof fn chain_carries_over(
  one: Records,
  twin: Records,
  scope: Scope,
  links: [Link],
  from: Text,
  to: Text,
  id: Text,
) {
  require one.is_alike_at(twin, scope, id), one.is_chain(links, from, to, id), scope.has(to)
  claim twin.is_chain(links, from, to, id)

  alike_have_same_ties(one, twin, to, id)
  if links.last() is some(last) {
    alike_have_same_ties(one, twin, last.from, id)
    chain_carries_over(one, twin, scope, links[..links.size - 1], from, last.from, id)
  }
}

proof fn connection_carries_over(
  one: Records,
  twin: Records,
  scope: Scope,
  from: Text,
  to: Text,
  id: Text,
) {
  require one.is_alike_at(twin, scope, id), one.are_connected(from, to, id)
  require scope.has(from) or scope.has(to)
  claim twin.are_connected(from, to, id) and scope.has(from) and scope.has(to)

  connected_stay_in_scope(one, scope, from, id)
  prove every chain: Chain {
    if one.is_chain(chain.links, from, to, id) { twin.is_chain(chain.links, from, to, id) }
  } by {
    chain_carries_over(one, twin, scope, chain.links, from, to, id)
  }
}

proof fn event_carries_over(one: Records, twin: Records, scope: Scope, event: Event, report: Text) {
  spec id = event.id

  require one.is_alike_at(twin, scope, id), twin.is_alike_at(one, scope, id)
  require scope.has(report), one.involves(event, report)

  claim twin.involves(event, report) and twin.ruling_in(event) == one.ruling_in(event)

  alike_have_same_ties(one, twin, report, id)
  match event.action {
    :filed => { prove scope.has(id) }
    :judged => {}
    :relinked(detail) => prove every holder: Text {
      if one.has_tie(holder, :detail(detail), id) { twin.involves(event, report) }
    } by {
      prove one.are_linked(holder, report, id)
      alike_have_same_ties(one, twin, holder, id)
      prove one.rules_alike(twin, detail, id) and twin.links_at(detail, id)
      prove every tie: Tie { one.ties(detail, tie, id) == twin.ties(detail, tie, id) }
    }
    :linked(_) => {}
    :freed(first) => {
      connection_carries_over(one, twin, scope, first, report, id)
      alike_have_same_ties(one, twin, first, id)
      prove every other: Text {
        if one.are_connected(first, other, id) { twin.are_connected(first, other, id) }
      } by {
        connection_carries_over(one, twin, scope, first, other, id)
      }

      prove every other: Text {
        if twin.frees(id, other) and twin.are_connected(other, first, id) { first <= other }
      } by {
        connection_carries_over(twin, one, scope, other, first, id)
        alike_have_same_ties(one, twin, other, id)
      }
    }
  }
}

pub proof fn alike_have_same_event(one: Records, twin: Records, scope: Scope, event: Event) {
  require one.is_alike_at(twin, scope, event.id)
  claim every report: Text {
    if scope.has(report) {
      one.involves(event, report) == twin.involves(event, report)
        and if one.involves(event, report) { one.ruling_in(event) == twin.ruling_in(event) }
    }
  }

  alike_scopes_have_same_ties(one, twin, scope, event.id)
  prove every report: Text {
    if scope.has(report) and one.involves(event, report) {
      twin.involves(event, report) and one.ruling_in(event) == twin.ruling_in(event)
    }
  } by {
    event_carries_over(one, twin, scope, event, report)
  }

  // This mirrors the step above.
  prove every report: Text {
    if scope.has(report) and twin.involves(event, report) { one.involves(event, report) }
  } by {
    event_carries_over(twin, one, scope, event, report)
  }
}
