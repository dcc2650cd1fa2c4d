// Why replaying one campaign's events is enough, when one of its details is marked harmless.
part of board

// Whether the only difference is that this detail is now harmless.
spec fn adds_mark(was: Records, now: Records, detail: Detail) -> Bool {
  identical(now.reports, was.reports)
    and identical(now.verdicts, was.verdicts)
    and identical(now.withdrawals, was.withdrawals)
    and are_consistent(now)
    and every other: Detail {
      now.is_harmless(other) == (was.is_harmless(other) or other == detail)
    }
}

// Whether the board is valid, apart from the reports in the scope.
spec fn Board.is_valid_except(self, reports: [Text]) -> Bool {
  @has_sound_groups()
    and are_consistent(@records())
    and @records().is_closed(:only(reports))
    and any history: History {
      @records().is_whole_history(history.events) and @agrees_in(:all_but(reports), history.events)
    }
}

spec fn Board.lists_campaigns_of(self, affected: [Text], reports: [Text]) -> Bool {
  every other: Text {
    reports.has(other) == any report in affected { @are_together(report, other) }
  }
}

spec fn Board.is_valid_outside_campaigns_of(self, affected: [Text]) -> Bool {
  every reports: List<Text> {
    if @lists_campaigns_of(affected, reports) { @is_valid_except(reports) }
  }
}

proof fn valid_outside_any_campaigns(board: Board, affected: [Text]) {
  require board.is_valid()
  claim board.is_valid_outside_campaigns_of(affected)

  prove every one: Text {
    every other: Text {
      if board.records().are_linked(one, other, none) { board.are_together(one, other) }
    }
  } by {
    linked_are_together(board, one, other)
  }
}

proof fn mark_only_affects_its_campaign(
  was: Board,
  now: Board,
  detail: Detail,
  affected: [Text],
  reports: [Text],
) {
  require was.is_valid(), not was.records().is_harmless(detail)
  require adds_mark(was.records(), now.records(), detail)
  require identical(now.members, was.members), identical(now.campaigns, was.campaigns)
  require now.lists_campaigns_of(affected, reports)
  require every id: Text { affected.has(id) == was.records().has_detail(id, detail) }
  claim now.is_valid_except(reports)

  prove every one: Text {
    every other: Text {
      if was.records().are_linked(one, other, none) { was.are_together(one, other) }
    }
  } by {
    linked_are_together(was, one, other)
  }

  prove was.records().is_closed(:all_but(reports))
  prove every one: Text {
    every other: Text {
      if now.records().are_linked(one, other, none) { was.records().are_linked(one, other, none) }
    }
  }

  prove every event: Event {
    every report: Text {
      if now.records().involves(event, report) {
        was.records().involves(event, report)
      } else {
        reports.has(report) or not was.records().involves(event, report)
      }
    }
  }

  prove every history: History {
    if was.follows(history.events) {
      now.records().is_whole_history(history.events)
        and now.agrees_in(:all_but(reports), history.events)
    }
  } by {
    alike_histories_end_alike(
      History { ..history, records: was.records() },
      History { ..history, records: now.records() },
      :all_but(reports),
    )
  }
}

// Whether everything looks the same from outside these reports.
spec fn Board.differs_only_in(self, was: Board, reports: [Text]) -> Bool {
  every one: Text {
    reports.has(one)
      or (@ruling_of(one) == was.ruling_of(one)
        and (every other: Text { @are_together(one, other) == was.are_together(one, other) })
        and every other: Text { @share_group(one, other) == was.share_group(one, other) })
  }
}

spec fn is_history_of(records: Records, reports: [Text], events: [Event]) -> Bool {
  are_in_order(events)
    and (every event in events { is_about_any(records, event, reports) })
    and every event: Event {
      if is_about_any(records, event, reports) { events.has(event) }
    }
}

spec fn is_about_any(records: Records, event: Event, reports: [Text]) -> Bool {
  any report in reports { is_about(records, event, report) }
}

spec fn is_about(records: Records, event: Event, report: Text) -> Bool {
  records.has_event(event) and match event.action {
    :filed => event.id == report
    :judged => records.verdicts.row(event.id)?.report == report
    :relinked(detail) => records.has_detail(report, detail)
    :linked(site) => records.gives_tie(report, :site(site), event.id)
    :freed(first) => first == report
  }
}

// Whether `events` is in order, and has all that involves the scope and nothing that involves
// others.
spec fn covers(records: Records, scope: Scope, events: [Event]) -> Bool {
  are_in_order(events)
    and (every event in events { records.has_event(event) })
    and every event: Event {
      every report: Text {
        if records.involves(event, report) { events.has(event) == scope.has(report) }
      }
    }
}

proof fn history_covers_its_reports(records: Records, reports: [Text], events: [Event]) {
  require records.is_closed(:only(reports)), is_history_of(records, reports, events)
  claim covers(records, :only(reports), events)
}

spec fn Board.has_replayed(self, was: Board, reports: [Text], events: [Event]) -> Bool {
  @has_sound_groups() and @differs_only_in(was, reports) and @agrees_in(:only(reports), events)
}

proof fn clearing_starts_replay(
  was: Board,
  now: Board,
  affected: [Text],
  groups: [Group],
  reports: [Text],
) {
  require was.has_sound_groups(), now.has_records_of(was), now.has_taken(was, affected, groups)
  require was.lists_campaigns_of(affected, reports)
  require every id: Text {
    now.members.row(id) == if reports.has(id) { none } else { was.members.row(id) }
  }

  claim now.has_replayed(was, reports, [])

  taking_leaves_the_rest(was, now, affected, groups)
  prove every id: Text {
    if saved_group(now.campaigns, id) is some(group) { now.is_summed_up_by(group) }
  } by {
    prove every other: Text {
      (now.members.row(other) == id) == (was.members.row(other) == id)
    }
  }
}

proof fn applying_continues_replay(
  start: Board,
  was: Board,
  now: Board,
  reports: [Text],
  events: [Event],
  at: Size,
) {
  spec records = start.records()

  require at < events.size, are_consistent(records), was.has_records_of(start)
  require records.is_closed(:only(reports)), covers(records, :only(reports), events)
  require was.has_replayed(start, reports, events[..at]), now.has_applied(was, events[at])

  claim now.has_replayed(start, reports, events[..at + 1])

  next_event_is_ready(was, :only(reports), events[..at], events[at])
  applying_agrees(was, now, :only(reports), events[..at], events[at])
  campaigns_stay_in_scope(records, :only(reports), events[..at])
  prove every gathering: Gathering {
    every report: Text {
      if was.is_gathering_for(gathering, events[at]) and was.is_gathered(gathering, report) {
        reports.has(report)
      }
    }
  }
}

proof fn replay_ends_valid(was: Board, now: Board, reports: [Text], events: [Event]) {
  spec records = was.records()

  require was.is_valid_except(reports), covers(records, :only(reports), events)
  require now.has_records_of(was), now.has_replayed(was, reports, events)

  claim now.is_valid()

  prove every whole: History {
    if records.is_whole_history(whole.events) and was.agrees_in(:all_but(reports), whole.events) {
      now.follows(whole.events)
    }
  } by {
    alike_histories_end_alike(
      History { records, events },
      History { ..whole, records },
      :only(reports),
    )
  }
}

proof fn alike_boards_end_alike(one: Board, twin: Board, report: Text) {
  spec is_alike = one.ruling_of(report) == twin.ruling_of(report)
    and (every other: Text {
      one.are_together(report, other) == twin.are_together(report, other)
    })
    and every other: Text {
      one.share_group(report, other) == twin.share_group(report, other)
    }

  require one.is_valid(), twin.is_valid()
  require every event: Event {
    one.records().ruling_in(event) == twin.records().ruling_in(event)
  }

  require every event: Event {
    every other: Text {
      one.records().involves(event, other) == twin.records().involves(event, other)
    }
  }

  claim is_alike

  prove every first: History {
    every second: History {
      if one.follows(first.events) and twin.follows(second.events) { is_alike }
    }
  } by {
    alike_histories_end_alike(
      History { ..first, records: one.records() },
      History { ..second, records: twin.records() },
      :all_but([]),
    )
  }
}

proof fn group_has_its_branches(board: Board, report: Text) {
  require board.has_sound_groups()
  claim (board.group_of(report) is not none) == board.share_group(report, report)
  claim if board.group_of(report) is some(group) {
    every branch: Text {
      group.branches.has(branch) == any other: Text {
        board.share_group(report, other) and board.reports.row(other)?.branch == branch
      }
    }
  }
}
