// What follows from the definitions in history.stet, whatever the board's code does.
part of history

pub spec type Scope = only(List<Text>) | all_but(List<Text>)

pub spec fn Scope.has(self, report: Text) -> Bool {
  match self {
    :only(reports) => reports.has(report)
    :all_but(reports) => not reports.has(report)
  }
}

// Whether no link leads out of the scope.
pub spec fn Records.is_closed(self, scope: Scope) -> Bool {
  every one: Text {
    every other: Text {
      if @are_linked(one, other, none) { scope.has(one) == scope.has(other) }
    }
  }
}

pub proof fn event_stays_in_scope(records: Records, scope: Scope, event: Event) {
  require records.is_closed(scope)
  claim every one: Text {
    every other: Text {
      if records.involves(event, one) and records.involves(event, other) {
        scope.has(one) == scope.has(other)
      }
    }
  }
}

pub proof fn campaigns_stay_in_scope(records: Records, scope: Scope, events: [Event]) {
  require records.is_closed(scope)
  claim every one: Text {
    every other: Text {
      if records.are_together(events, one, other) { scope.has(one) == scope.has(other) }
    }
  }

  if events.last() is some(event) {
    campaigns_stay_in_scope(records, scope, events[..events.size - 1])
    event_stays_in_scope(records, scope, event)
  }
}

pub proof fn involved_stay_together(
  records: Records,
  events: [Event],
  event: Event,
  one: Text,
  other: Text,
) {
  require events.has(event), records.involves(event, one), records.involves(event, other)
  claim records.are_together(events, one, other)

  if events[events.size - 1] != event {
    involved_stay_together(records, events[..events.size - 1], event, one, other)
  }
}

pub proof fn later_reports_are_absent(records: Records, events: [Event], id: Text) {
  require every event in events { event.id < id }
  claim every one: Text {
    every other: Text {
      if records.are_together(events, one, other) { one < id and other < id }
    }
  }

  if events.size > 0 {
    later_reports_are_absent(records, events[..events.size - 1], id)
  }
}

pub proof fn legitimate_never_spreads(
  records: Records,
  events: [Event],
  report: Text,
  ruling: Ruling,
) {
  require records.gets(events, report, ruling), ruling.finding == :legitimate
  claim records.was_covered(events, report, ruling)

  past = events[..events.size - 1]
  if records.gets(past, report, ruling) { legitimate_never_spreads(records, past, report, ruling) }
}

// The event that first links two reports by a detail that they share.
pub spec fn Records.linking_event(self, one: Text, other: Text, detail: Detail) -> Event {
  claim if @has_detail(one, detail) and @has_detail(other, detail) and not @is_harmless(detail) {
    @involves(result, one) and @involves(result, other)
  }

  later = if one < other { other } else { one }
  if @withdrawals.row(detail.key()) is some(withdrawn) and later < withdrawn {
    Event { id: withdrawn, action: :relinked(detail) }
  } else {
    Event { id: later, action: :filed }
  }
}

pub spec data History { records: Records, events: List<Event> }

pub spec fn History.involves(self, event: Event, report: Text) -> Bool {
  @events.has(event) and @records.involves(event, report)
}

// Whether the same things happened to the reports in the scope.
pub spec fn History.is_alike_in(self, scope: Scope, twin: History) -> Bool {
  every event: Event {
    every report: Text {
      if scope.has(report) {
        @involves(event, report) == twin.involves(event, report)
          and if @involves(event, report) {
            @records.ruling_in(event) == twin.records.ruling_in(event)
          }
      }
    }
  }
}

pub spec fn History.ends_alike_in(self, scope: Scope, twin: History) -> Bool {
  every one: Text {
    if scope.has(one) {
      (every other: Text {
        @records.are_together(@events, one, other)
          == twin.records.are_together(twin.events, one, other)
      })
        and (every other: Text {
          @records.share_group(@events, one, other)
            == twin.records.share_group(twin.events, one, other)
        })
        and every ruling: Ruling {
          @records.gets(@events, one, ruling) == twin.records.gets(twin.events, one, ruling)
        }
    }
  }
}

spec fn History.past(self) -> History {
  require @events.size > 0

  History { records: @records, events: @events[..@events.size - 1] }
}

spec fn History.ends_outside(self, scope: Scope) -> Bool {
  @events.last() is some(event)
    and every report: Text { not (scope.has(report) and @records.involves(event, report)) }
}

proof fn outside_event_changes_nothing(history: History, scope: Scope) {
  require history.records.is_closed(scope), history.ends_outside(scope)
  claim history.ends_alike_in(scope, history.past())

  (past, event) = (history.past().events, history.events[history.events.size - 1])
  campaigns_stay_in_scope(history.records, scope, past)
}

proof fn same_event_ends_alike(one: History, twin: History, scope: Scope, event: Event) {
  require one.events.last() == event, twin.events.last() == event
  require one.records.is_closed(scope), one.past().ends_alike_in(scope, twin.past())
  require one.records.ruling_in(event) == twin.records.ruling_in(event)
  require every report: Text {
    one.records.involves(event, report) == twin.records.involves(event, report)
      and if one.records.involves(event, report) { scope.has(report) }
  }

  claim one.ends_alike_in(scope, twin)

  (past, twin_past) = (one.past().events, twin.past().events)
  campaigns_stay_in_scope(one.records, scope, past)

  prove every report: Text {
    one.records.reaches(past, event, report) == twin.records.reaches(twin_past, event, report)
  }

  prove every ruling: Ruling {
    one.records.meets(past, event, ruling) == twin.records.meets(twin_past, event, ruling)
  }

  prove one.records.keeps_apart(past, event) == twin.records.keeps_apart(twin_past, event)
}

// What happens outside a closed scope makes no difference inside it. That's why a split only has to
// replay one campaign's events.
pub proof fn alike_histories_end_alike(one: History, twin: History, scope: Scope) {
  require one.records.is_closed(scope), twin.records.is_closed(scope)
  require are_in_order(one.events), are_in_order(twin.events), one.is_alike_in(scope, twin)
  decreases one.events.size + twin.events.size
  claim one.ends_alike_in(scope, twin)

  if one.ends_outside(scope) {
    alike_histories_end_alike(one.past(), twin, scope)
    outside_event_changes_nothing(one, scope)
    return
  }

  if twin.ends_outside(scope) {
    alike_histories_end_alike(one, twin.past(), scope)
    outside_event_changes_nothing(twin, scope)  // This mirrors the case above.
    return
  }

  prove if one.events.last() is some(last) { twin.events.has(last) }
  prove if twin.events.last() is some(last) { one.events.has(last) }
  prove one.events.last() == twin.events.last()
  if one.events.last() is some(event) {
    event_stays_in_scope(one.records, scope, event)
    event_stays_in_scope(twin.records, scope, event)
    prove every other: Event {
      one.past().events.has(other) == (one.events.has(other) and other != event)
    }

    prove every other: Event {
      twin.past().events.has(other) == (twin.events.has(other) and other != event)
    }

    alike_histories_end_alike(one.past(), twin.past(), scope)
    same_event_ends_alike(one, twin, scope, event)
  }
}

pub proof fn chain_connects(records: Records, chain: Chain, one: Text, other: Text) {
  require records.is_chain(chain.links, one, other, none)
  claim records.are_connected(one, other, none)
}

proof fn link_extends_chain(records: Records, start: Text, link: Link) {
  require records.are_connected(start, link.from, none),
    records.are_linked(link.from, link.to, none)
  claim records.are_connected(start, link.to, none)

  prove every chain: Chain {
    if records.is_chain(chain.links, start, link.from, none) {
      records.are_connected(start, link.to, none)
    }
  } by {
    chain_connects(records, Chain { links: chain.links + [link] }, start, link.to)
  }
}

pub spec fn Records.all_connected_to(self, start: Text) -> Scope {
  opaque

  claim every report: Text {
    result.has(report) == (@reports.row(report) is not none and @are_connected(start, report, none))
  }

  :only(@reports.entries().map(((id, _)) => id).filter(id => @are_connected(start, id, none)))
}

pub proof fn connected_are_closed(records: Records, start: Text) {
  claim records.is_closed(records.all_connected_to(start))

  prove every from: Text {
    every to: Text {
      if records.are_connected(start, from, none) and records.are_linked(from, to, none) {
        records.are_connected(start, to, none)
      }
    }
  } by {
    link_extends_chain(records, start, Link { from, to })
  }
}
