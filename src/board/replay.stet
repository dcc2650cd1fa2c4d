// Why the board always agrees with history.stet.
part of board

pub spec fn Board.records(self) -> Records {
  Records {
    reports: @reports,
    verdicts: @verdicts,
    marks: @marks,
    withdrawals: @withdrawals,
    site_rules: @site_rules,
    site_withdrawals: @site_withdrawals,
  }
}

// What every change to the board keeps true.
pub spec fn Board.is_valid(self) -> Bool {
  @has_sound_groups()
    and are_consistent(@records())
    and any history: History { @follows(history.events) }
}

pub spec fn Board.follows(self, events: [Event]) -> Bool {
  @records().is_whole_history(events) and @agrees_in(:all_but([]), events)
}

spec fn Board.agrees_in(self, scope: Scope, events: [Event]) -> Bool {
  every one: Text {
    if scope.has(one) {
      (every other: Text {
        @are_together(one, other) == @records().are_together(events, one, other)
      })
        and (every other: Text {
          @share_group(one, other) == @records().share_group(events, one, other)
        })
        and every ruling: Ruling {
          (@ruling_of(one) == ruling) == @records().gets(events, one, ruling)
        }
    }
  }
}

// No two events share an id, a verdict comes after its report, and no detail has two marks.
spec fn are_consistent(records: Records) -> Bool {
  (every one: Event {
    every other: Event {
      if records.has_event(one) and records.has_event(other) and one.id == other.id { one == other }
    }
  })
    and (every id: Text {
      if records.verdicts.row(id) is some(verdict) {
        verdict.report < id and records.reports.row(verdict.report) is not none
      }
    })
    and every one: Text {
      every other: Text {
        if records.marks.row(one) is some(mark)
            and records.marks.row(other)?.detail == mark.detail {
          one == other
        }
      }
    }
}

spec fn are_all_before(records: Records, id: Text) -> Bool {
  every event: Event {
    if records.has_event(event) { event.id < id }
  }
}

// What `apply` relies on. For a new report, that's that the first with each detail can stand for
// the rest.
spec fn Board.is_ready_for(self, event: Event) -> Bool {
  records = @records()
  @has_sound_groups()
    and are_consistent(records)
    and records.has_event(event)
    and (every report: Text {
      if records.involves(event, report) {
        @are_together(report, report) == (event != Event { id: report, action: :filed })
      }
    })
    and if event.action == :filed {
      every detail: Detail {
        if records.has_detail(event.id, detail) and records.links_at(detail, event.id) {
          @has_joined(detail, event.id)
        }
      }
    }
}

spec fn Board.has_joined(self, detail: Detail, before: Text) -> Bool {
  every one: Text {
    every other: Text {
      if one < before
          and other < before
          and @records().has_detail(one, detail)
          and @records().has_detail(other, detail) {
        @are_together(one, other)
      }
    }
  }
}

spec fn Board.is_gathering_for(self, gathering: Gathering, event: Event) -> Bool {
  gathering.ruling == @records().ruling_in(event) and every report: Text {
    @is_gathered(gathering, report)
      == (@records().involves(event, report) or any other: Text {
        @records().involves(event, other) and @are_together(other, report)
      })
  }
}

spec fn Board.has_applied(self, was: Board, event: Event) -> Bool {
  @has_records_of(was)
    and if was.is_ready_for(event) {
      @has_sound_groups() and any gathering: Gathering {
        @has_gathered(was, gathering) and was.is_gathering_for(gathering, event)
      }
    }
}

// Whether `past` has all that happened in the scope before this event, and nothing after it.
spec fn is_next(records: Records, scope: Scope, past: [Event], event: Event) -> Bool {
  records.has_event(event)
    and (every report: Text {
      if records.involves(event, report) { scope.has(report) }
    })
    and (every earlier in past { earlier.id < event.id })
    and every earlier: Event {
      every report: Text {
        if earlier.id < event.id and scope.has(report) and records.involves(earlier, report) {
          past.has(earlier)
        }
      }
    }
}

proof fn next_event_is_ready(board: Board, scope: Scope, past: [Event], event: Event) {
  spec records = board.records()

  require board.has_sound_groups(), are_consistent(records), records.is_closed(scope)
  require board.agrees_in(scope, past), is_next(records, scope, past, event)

  claim board.is_ready_for(event)

  later_reports_are_absent(records, past, event.id)
  prove every report: Text {
    if records.involves(event, report) and event != Event { id: report, action: :filed } {
      board.are_together(report, report)
    }
  } by {
    filing = Event { id: report, action: :filed }
    involved_stay_together(records, past, filing, report, report)
  }

  if event.action == :filed {
    prove every detail: Detail {
      if records.has_detail(event.id, detail) and records.links_at(detail, event.id) {
        board.has_joined(detail, event.id)
      }
    } by {
      prove every one: Text {
        every other: Text {
          if one < event.id
              and other < event.id
              and records.has_detail(one, detail)
              and records.has_detail(other, detail) {
            board.are_together(one, other)
          }
        }
      } by {
        involved_stay_together(records, past, records.linking_event(one, other, detail), one, other)
      }
    }
  }
}

proof fn gathering_agrees(
  was: Board,
  now: Board,
  scope: Scope,
  past: [Event],
  event: Event,
  gathering: Gathering,
) {
  spec records = was.records()

  require now.has_records_of(was),
    now.has_gathered(was, gathering),
    was.is_gathering_for(gathering, event)
  require records.is_closed(scope), was.agrees_in(scope, past)
  require every report: Text {
    if records.involves(event, report) { scope.has(report) }
  }

  claim now.agrees_in(scope, past + [event])

  campaigns_stay_in_scope(records, scope, past)
  prove every report: Text {
    was.is_gathered(gathering, report) == records.reaches(past, event, report)
  }

  prove every report: Text {
    if records.reaches(past, event, report) { scope.has(report) }
  }

  prove every ruling: Ruling {
    records.meets(past, event, ruling) == any report: Text {
      was.is_gathered(gathering, report) and was.ruling_of(report) == ruling
    }
  }

  prove records.keeps_apart(past, event) == was.keeps_apart(gathering)
  events = past + [event]
  prove events.last() == event and events[..events.size - 1] == past
  prove every one: Text {
    every other: Text {
      if scope.has(one) {
        now.are_together(one, other) == records.are_together(events, one, other)
      }
    }
  }

  prove every one: Text {
    every other: Text {
      if scope.has(one) {
        now.share_group(one, other) == records.share_group(events, one, other)
      }
    }
  }

  prove every one: Text {
    every ruling: Ruling {
      if scope.has(one) {
        (now.ruling_of(one) == ruling) == records.gets(events, one, ruling)
      }
    }
  }
}

proof fn applying_agrees(was: Board, now: Board, scope: Scope, past: [Event], event: Event) {
  require was.has_sound_groups(), are_consistent(was.records()), was.records().is_closed(scope)
  require was.agrees_in(scope, past),
    is_next(was.records(), scope, past, event),
    now.has_applied(was, event)
  claim now.has_sound_groups() and now.agrees_in(scope, past + [event])

  next_event_is_ready(was, scope, past, event)
  prove every gathering: Gathering {
    if now.has_gathered(was, gathering) and was.is_gathering_for(gathering, event) {
      now.agrees_in(scope, past + [event])
    }
  } by {
    gathering_agrees(was, now, scope, past, event, gathering)
  }
}

// Whether a new event has been written down, and nothing has been done about it yet.
spec fn Board.has_recorded(self, was: Board, event: Event) -> Bool {
  identical(@members, was.members)
    and identical(@campaigns, was.campaigns)
    and @has_sound_groups()
    and adds_event(was.records(), @records(), event)
}

spec fn adds_event(was: Records, now: Records, event: Event) -> Bool {
  are_consistent(now)
    and are_all_before(was, event.id)
    and (every other: Event {
      now.has_event(other) == (was.has_event(other) or other == event)
    })
    and every other: Event {
      if was.has_event(other) {
        now.ruling_in(other) == was.ruling_in(other)
          and every report: Text { now.involves(other, report) == was.involves(other, report) }
      }
    }
}

proof fn withdrawing_adds_event(was: Records, now: Records, id: Text, mark: Text, detail: Detail) {
  require are_consistent(was), are_all_before(was, id), was.marks.row(mark)?.detail == detail
  require identical(now.reports, was.reports), identical(now.verdicts, was.verdicts)
  require now.marks.row(mark) is none, now.marks.differs_only_at(was.marks, mark)
  require now.withdrawals.row(detail.key()) == id
  require now.withdrawals.differs_only_at(was.withdrawals, detail.key())
  claim adds_event(was, now, Event { id, action: :relinked(detail) })

  prove every other: Detail {
    now.is_harmless(other) == (was.is_harmless(other) and other != detail)
  }
}

proof fn new_event_keeps_valid(was: Board, recorded: Board, now: Board, event: Event) {
  require was.is_valid(), recorded.has_recorded(was, event), now.has_applied(recorded, event)
  claim now.is_valid() and recorded.is_ready_for(event)

  prove every history: History {
    if was.follows(history.events) { now.is_valid() and recorded.is_ready_for(event) }
  } by {
    past = history.events.filter(earlier => earlier.id < event.id)
    prove are_in_order(past)
    prove every earlier: Event {
      past.has(earlier) == (history.events.has(earlier) and earlier.id < event.id)
    }

    alike_histories_end_alike(
      History { records: was.records(), events: history.events },
      History { records: recorded.records(), events: past },
      :all_but([]),
    )
    applying_agrees(recorded, now, :all_but([]), past, event)
    following_is_valid(now, History { records: now.records(), events: past + [event] })
  }
}

proof fn following_is_valid(board: Board, history: History) {
  require board.has_sound_groups(), are_consistent(board.records()), board.follows(history.events)
  claim board.is_valid()
}

proof fn involved_are_together(board: Board, event: Event, one: Text, other: Text) {
  require board.is_valid(),
    board.records().involves(event, one),
    board.records().involves(event, other)
  claim board.are_together(one, other)

  prove every history: History {
    if board.follows(history.events) { board.are_together(one, other) }
  } by {
    involved_stay_together(board.records(), history.events, event, one, other)
  }
}

proof fn linked_are_together(board: Board, one: Text, other: Text) {
  require board.is_valid(), board.records().are_linked(one, other, none)
  claim board.are_together(one, other)

  records = board.records()
  prove every detail: Detail {
    if records.has_detail(one, detail)
        and records.has_detail(other, detail)
        and not records.is_harmless(detail) {
      board.are_together(one, other)
    }
  } by {
    involved_are_together(board, records.linking_event(one, other, detail), one, other)
  }
}

proof fn chain_is_together(board: Board, links: [Link], from: Text, to: Text) {
  require board.is_valid(), board.records().is_chain(links, from, to, none)
  claim board.are_together(from, to)

  if links.last() is some(last) {
    chain_is_together(board, links[..links.size - 1], from, last.from)
    linked_are_together(board, last.from, last.to)
  } else {
    involved_are_together(board, Event { id: from, action: :filed }, from, to)
  }
}
