// Why the board always agrees with history.stet.
part of board

pub spec fn Board.records(self) -> Records {
  Records {
    reports: @reports,
    verdicts: @verdicts,
    marks: @marks,
    withdrawals: @withdrawals,
    site_rules: @site_rules,
    site_withdrawals: @site_withdrawals,
  }
}

// What every change to the board keeps true.
pub spec fn Board.is_valid(self) -> Bool {
  @has_sound_groups() and @has_sound_records() and any history: History { @follows(history.events) }
}

spec fn Board.has_sound_records(self) -> Bool {
  are_consistent(@records()) and @has_sound_site_links()
}

pub spec fn Board.follows(self, events: [Event]) -> Bool {
  @records().is_whole_history(events) and @agrees_in(:all_but([]), events)
}

spec fn Board.agrees_in(self, scope: Scope, events: [Event]) -> Bool {
  every one: Text {
    if scope.has(one) {
      (every other: Text {
        @are_together(one, other) == @records().are_together(events, one, other)
      })
        and (every other: Text {
          @share_group(one, other) == @records().share_group(events, one, other)
        })
        and every ruling: Ruling {
          (@ruling_of(one) == ruling) == @records().gets(events, one, ruling)
        }
    }
  }
}

// Whether the records have the row that this event would come from.
spec fn is_recorded(records: Records, event: Event) -> Bool {
  match event.action {
    :filed => records.reports.row(event.id) is not none
    :judged => records.verdicts.row(event.id) is not none
    :relinked(detail) => records.withdrawals.row(detail.key()) == event.id
    :linked(site) => records.site_rules.row(event.id)?.site == site
    :freed(_) => any site: Site { records.site_withdrawals.row(site.key()) == event.id }
  }
}

// No two rows share an id, a verdict comes after its report, and nothing has two marks or rules.
spec fn are_consistent(records: Records) -> Bool {
  (every one: Event {
    every other: Event {
      if is_recorded(records, one) and is_recorded(records, other) and one.id == other.id {
        one == other or (one.action is :freed(_) and other.action is :freed(_))
      }
    }
  })
    and (every one: Text {
      every other: Text {
        if records.site_rules.row(one) is some(rule)
            and records.site_rules.row(other)?.site == rule.site {
          one == other
        }
      }
    })
    and (every id: Text {
      if records.verdicts.row(id) is some(verdict) {
        verdict.report < id and records.reports.row(verdict.report) is not none
      }
    })
    and every one: Text {
      every other: Text {
        if records.marks.row(one) is some(mark)
            and records.marks.row(other)?.detail == mark.detail {
          one == other
        }
      }
    }
}

spec fn are_all_before(records: Records, id: Text) -> Bool {
  every event: Event {
    if is_recorded(records, event) { event.id < id }
  }
}

// What `apply` relies on. For a new report, that's that the first with each tie can stand for
// the rest.
spec fn Board.is_ready_for(self, event: Event) -> Bool {
  records = @records()
  @has_sound_groups()
    and @has_sound_records()
    and records.has_event(event)
    and (every report: Text {
      if records.involves(event, report) {
        @are_together(report, report) == (event != Event { id: report, action: :filed })
      }
    })
    and if event.action == :filed {
      every tie: Tie {
        if records.has_tie(event.id, tie, event.id) { @has_joined(tie, event.id) }
      }
    }
}

spec fn Board.has_joined(self, tie: Tie, before: Text) -> Bool {
  every one: Text {
    every other: Text {
      if one < before
          and other < before
          and @records().has_tie(one, tie, before)
          and @records().has_tie(other, tie, before) {
        @are_together(one, other)
      }
    }
  }
}

spec fn Board.is_gathering_for(self, gathering: Gathering, event: Event) -> Bool {
  gathering.ruling == @records().ruling_in(event) and every report: Text {
    @is_gathered(gathering, report)
      == (@records().involves(event, report) or any other: Text {
        @records().involves(event, other) and @are_together(other, report)
      })
  }
}

spec fn Board.has_applied(self, was: Board, event: Event) -> Bool {
  @has_records_of(was)
    and if was.is_ready_for(event) {
      @has_sound_groups() and any gathering: Gathering {
        @has_gathered(was, gathering) and was.is_gathering_for(gathering, event)
      }
    }
}

// Whether `past` has all that happened in the scope before this event, and nothing after it.
spec fn is_next(records: Records, scope: Scope, past: [Event], event: Event) -> Bool {
  records.has_event(event)
    and (every report: Text {
      if records.involves(event, report) { scope.has(report) }
    })
    and (every earlier in past { earlier.order() < event.order() })
    and every earlier: Event {
      every report: Text {
        if earlier.order() < event.order()
            and scope.has(report)
            and records.involves(earlier, report) {
          past.has(earlier)
        }
      }
    }
}

proof fn next_event_is_ready(board: Board, scope: Scope, past: [Event], event: Event) {
  spec records = board.records()

  require board.has_sound_groups(), board.has_sound_records(), records.is_closed(scope, none)
  require board.agrees_in(scope, past), is_next(records, scope, past, event)

  claim board.is_ready_for(event)

  if event.action is :freed(first) {
    connected_stay_in_scope(records, :all_but([]), first, event.id)
  }

  prove every report: Text {
    if records.involves(event, report) and event != Event { id: report, action: :filed } {
      board.are_together(report, report)
    }
  } by {
    filing = Event { id: report, action: :filed }
    involved_stay_together(records, past, filing, report, report)
  }

  if event.action == :filed {
    later_reports_are_absent(records, past, event.id)
    prove every tie: Tie {
      if records.has_tie(event.id, tie, event.id) { board.has_joined(tie, event.id) }
    } by {
      earlier_ties_have_joined(board, scope, past, event, tie)
    }
  }
}

proof fn earlier_ties_have_joined(
  board: Board,
  scope: Scope,
  past: [Event],
  event: Event,
  tie: Tie,
) {
  spec (records, id) = (board.records(), event.id)

  require are_consistent(records),
    board.agrees_in(scope, past),
    is_next(records, scope, past, event)
  require event.action == :filed, records.has_tie(id, tie, id)

  claim board.has_joined(tie, id)

  prove every one: Text {
    every other: Text {
      if one < id
          and other < id
          and records.has_tie(one, tie, id)
          and records.has_tie(other, tie, id) {
        board.are_together(one, other)
      }
    }
  } by {
    prove records.involves(event, one)
    if one == other {
      involved_stay_together(records, past, Event { id: one, action: :filed }, one, one)
    } else {
      some_event_links(records, tie, one, other, id)
      prove every linking: Event {
        if linking.id <= id and records.links(linking, one, other) {
          board.are_together(one, other)
        }
      } by {
        prove is_recorded(records, linking) and is_recorded(records, event)

        // That event came before this one, so it has already been applied.
        involved_stay_together(records, past, linking, one, other)
      }
    }
  }
}

proof fn firsts_stand_for_the_rest(board: Board, id: Text, firsts: [Text], matches: [Text]) {
  spec (records, event) = (board.records(), Event { id, action: :filed })

  require board.is_ready_for(event)
  require every report: Text { matches.has(report) == (firsts.has(report) and report != id) }
  require every first in firsts {
    any tie: Tie {
      records.has_tie(id, tie, id) and is_first_with(records, first, tie, id)
    }
  }

  require every tie: Tie {
    if records.has_tie(id, tie, id) {
      any first in firsts { is_first_with(records, first, tie, id) }
    }
  }

  claim records.involves(event, id)
  claim board.is_gathering_for(Gathering { reports: matches, newcomer: id, ruling: none }, event)

  prove records.involves(event, id)
  prove every earlier in matches { records.involves(event, earlier) }
  prove every tie: Tie {
    every other: Text {
      if is_first_with(records, id, tie, id) and records.has_tie(other, tie, id) { other == id }
    }
  }

  prove every other: Text {
    if records.involves(event, other) and other != id {
      any earlier in matches { board.are_together(earlier, other) }
    }
  }
}

proof fn gathering_agrees(
  was: Board,
  now: Board,
  scope: Scope,
  past: [Event],
  event: Event,
  gathering: Gathering,
) {
  spec records = was.records()

  require now.has_records_of(was),
    now.has_gathered(was, gathering),
    was.is_gathering_for(gathering, event)
  require records.is_closed(scope, none), was.agrees_in(scope, past)
  require every report: Text {
    if records.involves(event, report) { scope.has(report) }
  }

  claim now.agrees_in(scope, past + [event])

  campaigns_stay_in_scope(records, scope, past, none)
  prove every report: Text {
    was.is_gathered(gathering, report) == records.reaches(past, event, report)
  }

  prove every report: Text {
    if records.reaches(past, event, report) { scope.has(report) }
  }

  prove every ruling: Ruling {
    records.meets(past, event, ruling) == any report: Text {
      was.is_gathered(gathering, report) and was.ruling_of(report) == ruling
    }
  }

  prove records.keeps_apart(past, event) == was.keeps_apart(gathering)
  events = past + [event]
  prove events.last() == event and events[..events.size - 1] == past
  prove every one: Text {
    every other: Text {
      if scope.has(one) {
        now.are_together(one, other) == records.are_together(events, one, other)
      }
    }
  }

  prove every one: Text {
    every other: Text {
      if scope.has(one) {
        now.share_group(one, other) == records.share_group(events, one, other)
      }
    }
  }

  // Without this step, the proof needs a long search.
  prove every one: Text {
    every ruling: Ruling {
      if scope.has(one) and records.gets(events, one, ruling) { now.ruling_of(one) == ruling }
    }
  } by {
    cases was.is_gathered(gathering, one)
      and not was.keeps_apart(gathering)
      and gathering.ruling is none
  }

  prove every one: Text {
    every ruling: Ruling {
      if scope.has(one) {
        (now.ruling_of(one) == ruling) == records.gets(events, one, ruling)
      }
    }
  }
}

proof fn applying_agrees(was: Board, now: Board, scope: Scope, past: [Event], event: Event) {
  require was.has_sound_groups(), was.has_sound_records(), was.records().is_closed(scope, none)
  require was.agrees_in(scope, past),
    is_next(was.records(), scope, past, event),
    now.has_applied(was, event)
  claim now.has_sound_groups() and now.agrees_in(scope, past + [event])

  next_event_is_ready(was, scope, past, event)
  prove every gathering: Gathering {
    if now.has_gathered(was, gathering) and was.is_gathering_for(gathering, event) {
      now.agrees_in(scope, past + [event])
    }
  } by {
    gathering_agrees(was, now, scope, past, event, gathering)
  }
}

proof fn following_is_valid(board: Board, history: History) {
  require board.has_sound_groups(), board.has_sound_records(), board.follows(history.events)
  claim board.is_valid()
}

proof fn involved_are_together(board: Board, event: Event, one: Text, other: Text) {
  require board.is_valid(),
    board.records().involves(event, one),
    board.records().involves(event, other)
  claim board.are_together(one, other)

  prove every history: History {
    if board.follows(history.events) { board.are_together(one, other) }
  } by {
    involved_stay_together(board.records(), history.events, event, one, other)
  }
}

proof fn linked_are_together(board: Board, one: Text, other: Text) {
  require board.is_valid(), board.records().are_linked(one, other, none)
  claim board.are_together(one, other)

  records = board.records()
  if one == other {
    involved_are_together(board, Event { id: one, action: :filed }, one, one)
    return
  }

  prove every tie: Tie {
    if records.has_tie(one, tie, none) and records.has_tie(other, tie, none) {
      any event: Event { records.links(event, one, other) }
    }
  } by {
    some_event_links(records, tie, one, other, none)
  }

  // A valid board has applied the event that links them.
  prove every event: Event {
    if records.links(event, one, other) { board.are_together(one, other) }
  } by {
    involved_are_together(board, event, one, other)
  }
}

proof fn chain_is_together(board: Board, links: [Link], from: Text, to: Text) {
  require board.is_valid(), board.records().is_chain(links, from, to, none)
  claim board.are_together(from, to)

  if links.last() is some(last) {
    chain_is_together(board, links[..links.size - 1], from, last.from)
    linked_are_together(board, last.from, last.to)
  } else {
    involved_are_together(board, Event { id: from, action: :filed }, from, to)
  }
}
