// Why applying just the new events is enough, when a change only adds to the history.
part of board

// Whether all that's new is these events, which have this id.
spec fn adds_events(was: Records, now: Records, id: Text, events: [Event]) -> Bool {
  are_consistent(now)
    and are_all_before(was, id)
    and are_in_order(events)
    and (every event in events { event.id == id and now.has_event(event) })
    and (every event: Event {
      if now.has_event(event) and id <= event.id { events.has(event) }
    })
    and every earlier: Text {
      every report: Text {
        if earlier < id { was.treats_alike(now, report, earlier) }
      }
    }
}

// Whether new events have been written down, and nothing has been done about them yet.
spec fn Board.has_recorded(self, was: Board, id: Text, events: [Event]) -> Bool {
  identical(@members, was.members)
    and identical(@campaigns, was.campaigns)
    and @has_sound_groups()
    and @has_sound_site_links()
    and adds_events(was.records(), @records(), id, events)
}

// Whether `past` is the whole history, apart from the events from this position on.
spec fn comes_before(records: Records, past: [Event], events: [Event], at: Size) -> Bool {
  are_in_order(past)
    and (every earlier in past {
      every i in at..events.size { earlier.order() < events[i].order() }
    })
    and every event: Event {
      every report: Text {
        if records.involves(event, report) {
          past.has(event) or any i in at..events.size { events[i] == event }
        }
      }
    }
}

// Whether the board is valid, but for the events from this position on.
spec fn Board.is_valid_before(self, events: [Event], at: Size) -> Bool {
  @has_sound_groups()
    and @has_sound_records()
    and are_in_order(events)
    and (every event in events { event.id == events[0].id and @records().has_event(event) })
    and any history: History {
      comes_before(@records(), history.events, events, at)
        and @agrees_in(:all_but([]), history.events)
    }
}

proof fn past_is_valid(board: Board, history: History, events: [Event], at: Size) {
  require board.has_sound_groups(), board.has_sound_records(), are_in_order(events)
  require every event in events {
    event.id == events[0].id and board.records().has_event(event)
  }

  require comes_before(board.records(), history.events, events, at)
  require board.agrees_in(:all_but([]), history.events)
  claim board.is_valid_before(events, at)
}

proof fn recording_leaves_the_past(was: Board, now: Board, id: Text, events: [Event]) {
  require was.is_valid(), now.has_recorded(was, id, events)
  claim now.is_valid_before(events, 0)

  prove every event: Event {
    if event.id < id {
      every report: Text {
        was.records().involves(event, report) == now.records().involves(event, report)
          and if was.records().involves(event, report) {
            was.records().ruling_in(event) == now.records().ruling_in(event)
          }
      }
    }
  } by {
    alike_have_same_event(was.records(), now.records(), :all_but([]), event)
  }

  prove every event: Event {
    if was.records().has_event(event) { is_recorded(was.records(), event) and event.id < id }
  }

  prove every history: History {
    if was.follows(history.events) { now.is_valid_before(events, 0) }
  } by {
    past = history.events.filter(earlier => earlier.id < id)
    prove are_in_order(past)
    prove every earlier: Event {
      past.has(earlier) == (history.events.has(earlier) and earlier.id < id)
    }

    alike_histories_end_alike(
      History { records: was.records(), events: history.events },
      History { records: now.records(), events: past },
      :all_but([]),
    )
    past_is_valid(now, History { records: now.records(), events: past }, events, 0)
  }
}

proof fn applying_moves_on(was: Board, now: Board, events: [Event], at: Size) {
  require at < events.size, was.is_valid_before(events, at), now.has_applied(was, events[at])
  claim was.is_ready_for(events[at]) and now.is_valid_before(events, at + 1)

  prove every history: History {
    if comes_before(was.records(), history.events, events, at)
        and was.agrees_in(:all_but([]), history.events) {
      was.is_ready_for(events[at]) and now.is_valid_before(events, at + 1)
    }
  } by {
    next_event_is_ready(was, :all_but([]), history.events, events[at])
    applying_agrees(was, now, :all_but([]), history.events, events[at])
    longer = History { records: now.records(), events: history.events + [events[at]] }
    past_is_valid(now, longer, events, at + 1)
  }
}

proof fn applying_all_is_valid(board: Board, events: [Event]) {
  require board.is_valid_before(events, events.size)
  claim board.is_valid()
}

// The events of one withdrawal make different campaigns.
proof fn later_event_is_elsewhere(board: Board, events: [Event], at: Size, later: Size) {
  spec records = board.records()

  require at < later < events.size, board.is_valid_before(events, at)

  claim every one: Text {
    every other: Text {
      if records.involves(events[at], one) and records.involves(events[later], other) {
        one != other and not board.are_together(one, other)
      }
    }
  }

  id = events[at].id
  prove is_recorded(records, events[at]) and is_recorded(records, events[later])
  if events[at].action is :freed(first) and events[later].action is :freed(second) {
    prove not records.are_connected(first, second, id)
    prove every other: Text {
      if records.are_connected(second, other, id) { not records.are_connected(first, other, id) }
    } by {
      connections_are_shared(records, second, other, id)
      if records.are_connected(first, other, id) {
        connections_are_shared(records, first, other, id)
      }
    }

    connected_are_closed(records, first, id)
    prove every history: History {
      if comes_before(records, history.events, events, at) {
        every one: Text {
          every other: Text {
            if records.are_together(history.events, one, other)
                and records.are_connected(first, one, id) {
              records.are_connected(first, other, id)
            }
          }
        }
      }
    } by {
      campaigns_stay_in_scope(records, records.all_connected_to(first, id), history.events, id)
    }
  }
}

// Whether verdicts have only changed in campaigns that had no legitimate one, and that the events
// from this position on won't reach.
spec fn Board.has_spread_safely(self, was: Board, events: [Event], at: Size) -> Bool {
  every report: Text {
    if @ruling_of(report) != was.ruling_of(report) {
      @ruling_of(report)?.finding == :scam and every other: Text {
        if @are_together(report, other) {
          was.ruling_of(other)?.finding != :legitimate
            and every i in at..events.size { not @records().involves(events[i], other) }
        }
      }
    }
  }
}

proof fn applying_spreads_safely(start: Board, was: Board, now: Board, events: [Event], at: Size) {
  require at < events.size, events[at].action != :judged, was.is_valid_before(events, at)
  require was.is_ready_for(events[at]), now.has_applied(was, events[at])
  require was.has_spread_safely(start, events, at)
  claim now.has_spread_safely(start, events, at + 1)

  prove every gathering: Gathering {
    if now.has_gathered(was, gathering) and was.is_gathering_for(gathering, events[at]) {
      now.has_spread_safely(start, events, at + 1)
    }
  } by {
    prove every later in at + 1..events.size {
      every report: Text {
        if was.is_gathered(gathering, report) { not was.records().involves(events[later], report) }
      }
    } by {
      later_event_is_elsewhere(was, events, at, later)
    }

    prove every report: Text {
      if was.is_gathered(gathering, report) { was.ruling_of(report) == start.ruling_of(report) }
    }
  }
}
