// What follows from the definitions in history.stet, whatever the board's code does.
part of history

pub spec type Scope = only(List<Text>) | all_but(List<Text>)

pub spec fn Scope.has(self, report: Text) -> Bool {
  match self {
    :only(reports) => reports.has(report)
    :all_but(reports) => not reports.has(report)
  }
}

// Whether no link leads out of the scope.
pub spec fn Records.is_closed(self, scope: Scope, until: Text?) -> Bool {
  every one: Text {
    every other: Text {
      if @are_linked(one, other, until) { scope.has(one) == scope.has(other) }
    }
  }
}

pub proof fn closed_stays_closed_earlier(records: Records, scope: Scope, id: Text, until: Text?) {
  require records.is_closed(scope, until), is_by(id, until)
  claim records.is_closed(scope, id)

  prove every report: Text {
    every tie: Tie {
      if records.has_tie(report, tie, id) { records.has_tie(report, tie, until) }
    }
  }
}

pub proof fn event_stays_in_scope(records: Records, scope: Scope, event: Event, until: Text?) {
  require records.is_closed(scope, until), is_by(event.id, until)
  claim every one: Text {
    every other: Text {
      if records.involves(event, one) and records.involves(event, other) {
        scope.has(one) == scope.has(other)
      }
    }
  }

  closed_stays_closed_earlier(records, scope, event.id, until)
  if event.action is :freed(first) { connected_stay_in_scope(records, scope, first, event.id) }
}

pub proof fn campaigns_stay_in_scope(
  records: Records,
  scope: Scope,
  events: [Event],
  until: Text?,
) {
  require records.is_closed(scope, until), every event in events { is_by(event.id, until) }
  claim every one: Text {
    every other: Text {
      if records.are_together(events, one, other) { scope.has(one) == scope.has(other) }
    }
  }

  if events.last() is some(event) {
    campaigns_stay_in_scope(records, scope, events[..events.size - 1], until)
    event_stays_in_scope(records, scope, event, until)
  }
}

pub proof fn involved_stay_together(
  records: Records,
  events: [Event],
  event: Event,
  one: Text,
  other: Text,
) {
  require events.has(event), records.involves(event, one), records.involves(event, other)
  claim records.are_together(events, one, other)

  if events[events.size - 1] != event {
    involved_stay_together(records, events[..events.size - 1], event, one, other)
  }
}

pub proof fn later_reports_are_absent(records: Records, events: [Event], id: Text) {
  require every event in events { event.id < id }
  claim every one: Text {
    every other: Text {
      if records.are_together(events, one, other) { one < id and other < id }
    }
  }

  if events.size > 0 {
    later_reports_are_absent(records, events[..events.size - 1], id)
  }
}

pub proof fn legitimate_never_spreads(
  records: Records,
  events: [Event],
  report: Text,
  ruling: Ruling,
) {
  require records.gets(events, report, ruling), ruling.finding == :legitimate
  claim records.was_covered(events, report, ruling)

  past = events[..events.size - 1]
  if records.gets(past, report, ruling) { legitimate_never_spreads(records, past, report, ruling) }
}

// Whether the detail has given this tie just since the event with this id. That's "" if it always
// has.
pub spec fn Records.begins(self, detail: Detail, tie: Tie, id: Text) -> Bool {
  @ties(detail, tie, id)
    and (id == ""
      or @withdrawals.row(detail.key()) == id
      or (any site: Site {
        detail.is_on(site) and @site_withdrawals.row(site.key()) == id
      })
      or (tie is :site(site) and @is_rule(id, site, :link)))
}

spec fn Records.last_freed(self, detail: Detail) -> Text {
  opaque

  claim result == "" or any site: Site {
    detail.is_on(site) and @site_withdrawals.row(site.key()) == result
  }

  claim every site: Site {
    if detail.is_on(site) and @site_withdrawals.row(site.key()) is some(id) { id <= result }
  }

  covering = @site_withdrawals.entries()
    .filter(((key, _)) => any site: Site { site.key() == key and detail.is_on(site) })
  latest(covering.map(((_, id)) => id))
}

spec fn latest(ids: [Text]) -> Text {
  claim (result == "" or ids.has(result)) and every id in ids { id <= result }

  last = ids.last() else return ""
  others = latest(ids[..ids.size - 1])
  if others < last { last } else { others }
}

pub proof fn tie_begins(records: Records, detail: Detail, tie: Tie, until: Text?) {
  require records.ties(detail, tie, until)
  claim any id: Text { records.begins(detail, tie, id) and is_by(id, until) }

  freed = records.last_freed(detail)
  since = if records.withdrawals.row(detail.key()) is some(id) and freed < id { id } else { freed }
  prove records.links_at(detail, since) and is_by(since, until)
  if tie is :site(site) {
    prove every made: Text {
      if records.is_rule(made, site, :link) {
        if since < made {
          records.begins(detail, tie, made)
        } else {
          records.begins(detail, tie, since)
        }
      }
    }
  } else {
    prove records.begins(detail, tie, since)
  }
}

// Whether the event involves both reports, and isn't the filing of a third.
pub spec fn Records.links(self, event: Event, one: Text, other: Text) -> Bool {
  @involves(event, one)
    and @involves(event, other)
    and (event.action != :filed or event.id == one or event.id == other)
}

// The first of a withdrawal's freed reports that this one is connected to.
spec fn Records.first_freed(self, id: Text, report: Text) -> Text? {
  opaque

  claim if result is some(first) { @frees(id, first) and @are_connected(first, report, id) }
  claim every other: Text {
    if @frees(id, other) and @are_connected(other, report, id) {
      result is some(first) and first <= other
    }
  }

  @reports.entries()
    .first_where(((key, _)) => @frees(id, key) and @are_connected(key, report, id))?.0
}

proof fn freeing_links(records: Records, id: Text, one: Text, other: Text) {
  require records.frees(id, one), records.are_linked(one, other, id), one != other
  claim any event: Event { event.id == id and records.links(event, one, other) }

  if records.first_freed(id, one) is some(first) {
    link_extends_chain(records, first, Link { from: one, to: other }, id)
    prove every earlier: Text {
      if records.are_connected(earlier, first, id) { records.are_connected(earlier, one, id) }
    } by {
      connections_are_shared(records, earlier, first, id)
    }

    prove records.links(Event { id, action: :freed(first) }, one, other)
  }
}

proof fn beginning_links(
  records: Records,
  detail: Detail,
  tie: Tie,
  id: Text,
  one: Text,
  other: Text,
) {
  require records.has_detail(one, detail), records.begins(detail, tie, id)
  require records.has_tie(other, tie, id), one < id, one != other
  claim any event: Event { event.id == id and records.links(event, one, other) }

  if records.withdrawals.row(detail.key()) == id {
    prove records.links(Event { id, action: :relinked(detail) }, one, other)
  } else if tie is :site(site) and records.is_rule(id, site, :link) {
    prove records.links(Event { id, action: :linked(site) }, one, other)
  } else {
    freeing_links(records, id, one, other)
  }
}

// Whether the report has had the tie just since the event with this id.
spec fn Records.gains(self, report: Text, tie: Tie, id: Text) -> Bool {
  @has_tie(report, tie, id)
    and (id == report
      or any detail: Detail { @has_detail(report, detail) and @begins(detail, tie, id) })
}

proof fn tie_is_gained(records: Records, report: Text, tie: Tie, until: Text?) {
  require records.has_tie(report, tie, until)
  claim any id: Text { records.gains(report, tie, id) and is_by(id, until) }

  prove every detail: Detail {
    if records.has_detail(report, detail) and records.ties(detail, tie, until) {
      any id: Text { records.gains(report, tie, id) and is_by(id, until) }
    }
  } by {
    tie_begins(records, detail, tie, until)
  }
}

proof fn gaining_links(
  records: Records,
  tie: Tie,
  id: Text,
  earlier: Text,
  one: Text,
  other: Text,
) {
  require records.gains(one, tie, id), records.has_tie(other, tie, earlier), earlier <= id
  require one != other
  claim any event: Event { event.id == id and records.links(event, one, other) }

  if id == one {
    prove records.links(Event { id, action: :filed }, one, other)
  } else {
    prove every detail: Detail {
      if records.has_detail(one, detail) and records.begins(detail, tie, id) {
        any event: Event { event.id == id and records.links(event, one, other) }
      }
    } by {
      beginning_links(records, detail, tie, id, one, other)
    }
  }
}

// Two reports with a tie are linked by the event at which the later of them gained it.
pub proof fn some_event_links(records: Records, tie: Tie, one: Text, other: Text, until: Text?) {
  spec is_linked = any event: Event { is_by(event.id, until) and records.links(event, one, other) }

  require records.has_tie(one, tie, until), records.has_tie(other, tie, until), one != other

  claim is_linked

  tie_is_gained(records, one, tie, until)
  tie_is_gained(records, other, tie, until)
  prove every first: Text {
    every second: Text {
      if records.gains(one, tie, first)
          and records.gains(other, tie, second)
          and is_by(first, until)
          and is_by(second, until) {
        is_linked
      }
    }
  } by {
    if second <= first {
      gaining_links(records, tie, first, second, one, other)
    } else {
      gaining_links(records, tie, second, first, other, one)
    }
  }
}

pub spec data History { records: Records, events: List<Event> }

pub spec fn History.involves(self, event: Event, report: Text) -> Bool {
  @events.has(event) and @records.involves(event, report)
}

// Whether the same things happened to the reports in the scope.
pub spec fn History.is_alike_in(self, scope: Scope, twin: History) -> Bool {
  every event: Event {
    every report: Text {
      if scope.has(report) {
        @involves(event, report) == twin.involves(event, report)
          and if @involves(event, report) {
            @records.ruling_in(event) == twin.records.ruling_in(event)
          }
      }
    }
  }
}

pub spec fn History.ends_alike_in(self, scope: Scope, twin: History) -> Bool {
  every one: Text {
    if scope.has(one) {
      (every other: Text {
        @records.are_together(@events, one, other)
          == twin.records.are_together(twin.events, one, other)
      })
        and (every other: Text {
          @records.share_group(@events, one, other)
            == twin.records.share_group(twin.events, one, other)
        })
        and every ruling: Ruling {
          @records.gets(@events, one, ruling) == twin.records.gets(twin.events, one, ruling)
        }
    }
  }
}

spec fn History.past(self) -> History {
  require @events.size > 0

  History { records: @records, events: @events[..@events.size - 1] }
}

spec fn History.ends_outside(self, scope: Scope) -> Bool {
  @events.last() is some(event)
    and every report: Text { not (scope.has(report) and @records.involves(event, report)) }
}

proof fn outside_event_changes_nothing(history: History, scope: Scope) {
  require history.records.is_closed(scope, none), history.ends_outside(scope)
  claim history.ends_alike_in(scope, history.past())

  (past, event) = (history.past().events, history.events[history.events.size - 1])
  campaigns_stay_in_scope(history.records, scope, past, none)
}

proof fn same_event_ends_alike(one: History, twin: History, scope: Scope, event: Event) {
  require one.events.last() == event, twin.events.last() == event
  require one.records.is_closed(scope, none), one.past().ends_alike_in(scope, twin.past())
  require one.records.ruling_in(event) == twin.records.ruling_in(event)
  require every report: Text {
    one.records.involves(event, report) == twin.records.involves(event, report)
      and if one.records.involves(event, report) { scope.has(report) }
  }

  claim one.ends_alike_in(scope, twin)

  (past, twin_past) = (one.past().events, twin.past().events)
  campaigns_stay_in_scope(one.records, scope, past, none)

  prove every report: Text {
    one.records.reaches(past, event, report) == twin.records.reaches(twin_past, event, report)
  }

  prove every ruling: Ruling {
    one.records.meets(past, event, ruling) == twin.records.meets(twin_past, event, ruling)
  }

  prove one.records.keeps_apart(past, event) == twin.records.keeps_apart(twin_past, event)
}

// What happens outside a closed scope makes no difference inside it. That's why a split only has to
// replay one campaign's events.
pub proof fn alike_histories_end_alike(one: History, twin: History, scope: Scope) {
  require one.records.is_closed(scope, none), twin.records.is_closed(scope, none)
  require are_in_order(one.events), are_in_order(twin.events), one.is_alike_in(scope, twin)
  decreases one.events.size + twin.events.size
  claim one.ends_alike_in(scope, twin)

  if one.ends_outside(scope) {
    alike_histories_end_alike(one.past(), twin, scope)
    outside_event_changes_nothing(one, scope)
    return
  }

  if twin.ends_outside(scope) {
    alike_histories_end_alike(one, twin.past(), scope)
    outside_event_changes_nothing(twin, scope)  // This mirrors the case above.
    return
  }

  prove if one.events.last() is some(last) { twin.events.has(last) }
  prove if twin.events.last() is some(last) { one.events.has(last) }
  prove one.events.last() == twin.events.last()
  if one.events.last() is some(event) {
    event_stays_in_scope(one.records, scope, event, none)
    event_stays_in_scope(twin.records, scope, event, none)
    prove every other: Event {
      one.past().events.has(other) == (one.events.has(other) and other != event)
    }

    prove every other: Event {
      twin.past().events.has(other) == (twin.events.has(other) and other != event)
    }

    alike_histories_end_alike(one.past(), twin.past(), scope)
    same_event_ends_alike(one, twin, scope, event)
  }
}
