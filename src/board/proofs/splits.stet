// Why replaying a few campaigns' events is enough, when a change takes some of their ties away.
part of board

// Whether the only difference is that this detail is now harmless.
spec fn adds_mark(was: Records, now: Records, detail: Detail) -> Bool {
  identical(now, Records { ..was, marks: now.marks })
    and are_consistent(now)
    and every other: Detail {
      now.is_harmless(other) == (was.is_harmless(other) or other == detail)
    }
}

// Whether the only difference is that these reports have lost some ties.
spec fn removes_ties(was: Records, now: Records, affected: [Text]) -> Bool {
  are_consistent(now)
    and (every report in affected { was.reports.row(report) is not none })
    and (every report: Text {
      every tie: Tie {
        if now.has_tie(report, tie, none) { was.has_tie(report, tie, none) }
      }
    })
    and every report: Text {
      every id: Text { affected.has(report) or was.treats_alike(now, report, id) }
    }
}

// Whether the events are in order, and include all that involve the scope.
spec fn includes(records: Records, scope: Scope, events: [Event]) -> Bool {
  are_in_order(events) and every event: Event {
    every report: Text {
      if scope.has(report) and records.involves(event, report) { events.has(event) }
    }
  }
}

// Whether the board is valid, apart from the reports in the scope.
spec fn Board.is_valid_except(self, reports: [Text]) -> Bool {
  @has_sound_groups()
    and @has_sound_records()
    and @records().is_closed(:only(reports), none)
    and any history: History {
      includes(@records(), :all_but(reports), history.events)
        and @agrees_in(:all_but(reports), history.events)
    }
}

spec fn Board.lists_campaigns_of(self, affected: [Text], reports: [Text]) -> Bool {
  every other: Text {
    reports.has(other) == any report in affected { @are_together(report, other) }
  }
}

spec fn Board.is_valid_outside_campaigns_of(self, affected: [Text]) -> Bool {
  every reports: List<Text> {
    if @lists_campaigns_of(affected, reports) { @is_valid_except(reports) }
  }
}

proof fn valid_outside_any_campaigns(board: Board, affected: [Text]) {
  require board.is_valid()
  claim board.is_valid_outside_campaigns_of(affected)

  prove every one: Text {
    every other: Text {
      if board.records().are_linked(one, other, none) { board.are_together(one, other) }
    }
  } by {
    linked_are_together(board, one, other)
  }
}

// Whether ties have been taken from these reports, and nothing has been done about it yet.
spec fn Board.has_lost_ties(self, was: Board, affected: [Text]) -> Bool {
  identical(@members, was.members)
    and identical(@campaigns, was.campaigns)
    and identical(@reports, was.reports)
    and @has_sound_site_links()
    and removes_ties(was.records(), @records(), affected)
}

proof fn losing_ties_leaves_the_rest(was: Board, now: Board, affected: [Text]) {
  require was.is_valid(), now.has_lost_ties(was, affected)
  claim now.has_sound_groups() and now.is_valid_outside_campaigns_of(affected)

  prove every reports: List<Text> {
    if now.lists_campaigns_of(affected, reports) { now.is_valid_except(reports) }
  } by {
    losing_ties_only_affects_their_campaigns(was, now, affected, reports)
  }
}

proof fn losing_ties_only_affects_their_campaigns(
  was: Board,
  now: Board,
  affected: [Text],
  reports: [Text],
) {
  spec rest = Scope.all_but(reports)

  require was.is_valid(),
    now.has_lost_ties(was, affected),
    now.lists_campaigns_of(affected, reports)

  claim now.is_valid_except(reports)

  valid_outside_any_campaigns(was, affected)
  prove was.lists_campaigns_of(affected, reports)
  prove was.records().is_closed(rest, none) and now.records().is_closed(rest, none)
  prove every report in affected { reports.has(report) } by {
    involved_are_together(was, Event { id: report, action: :filed }, report, report)
  }

  prove every event: Event {
    every report: Text {
      if rest.has(report) {
        was.records().involves(event, report) == now.records().involves(event, report)
          and if was.records().involves(event, report) {
            was.records().ruling_in(event) == now.records().ruling_in(event)
          }
      }
    }
  } by {
    closed_stays_closed_earlier(was.records(), rest, event.id, none)
    closed_stays_closed_earlier(now.records(), rest, event.id, none)
    alike_have_same_event(was.records(), now.records(), rest, event)
  }

  prove every history: History {
    if was.follows(history.events) {
      includes(now.records(), rest, history.events) and now.agrees_in(rest, history.events)
    }
  } by {
    alike_histories_end_alike(
      History { ..history, records: was.records() },
      History { ..history, records: now.records() },
      rest,
    )
  }
}

// Whether everything looks the same from outside these reports.
spec fn Board.differs_only_in(self, was: Board, reports: [Text]) -> Bool {
  every one: Text {
    reports.has(one)
      or (@ruling_of(one) == was.ruling_of(one)
        and (every other: Text { @are_together(one, other) == was.are_together(one, other) })
        and every other: Text { @share_group(one, other) == was.share_group(one, other) })
  }
}

// Whether it's an event, or would be if each report that a withdrawal frees had its own.
spec fn is_candidate(records: Records, event: Event) -> Bool {
  if event.action is :freed(report) {
    records.frees(event.id, report)
  } else {
    records.has_event(event)
  }
}

// Whether the candidates are in order, and those of a withdrawal leave out no connected report.
spec fn are_candidates(records: Records, events: [Event]) -> Bool {
  are_in_order(events) and every event in events {
    is_candidate(records, event)
      and if event.action is :freed(report) {
        every other: Text {
          if records.frees(event.id, other) and records.are_connected(other, report, event.id) {
            events.has(Event { id: event.id, action: :freed(other) })
          }
        }
      }
  }
}

spec fn lists_all_about(records: Records, reports: [Text], events: [Event]) -> Bool {
  are_in_order(events) and every event: Event {
    events.has(event) == any report in reports { is_about(records, event, report) }
  }
}

spec fn is_about(records: Records, event: Event, report: Text) -> Bool {
  is_candidate(records, event) and match event.action {
    :filed => event.id == report
    :judged => records.verdicts.row(event.id)?.report == report
    else => any detail: Detail {
      records.has_detail(report, detail) and is_linking(records, event, report, detail)
    }
  }
}

// Whether the report's detail gained a tie at this event.
spec fn is_linking(records: Records, event: Event, report: Text, detail: Detail) -> Bool {
  records.links_at(detail, event.id) and match event.action {
    :filed | :judged => false
    :relinked(it) => it == detail and records.withdrawals.row(detail.key()) == event.id
    :linked(site) => detail.is_on(site) and records.is_rule(event.id, site, :link)
    :freed(it) => it == report and report < event.id and any site: Site {
      detail.is_on(site) and records.site_withdrawals.row(site.key()) == event.id
    }
  }
}

spec fn is_started_by(tie: Tie, detail: Detail, action: Action) -> Bool {
  tie == if action is :linked(site) { Tie.site(site) } else { Tie.detail(detail) }
}

proof fn linking_is_listed(records: Records, report: Text, detail: Detail, ties: [(Tie, Text)]) {
  require are_consistent(records), lists_ties(records, detail, ties)
  claim every event: Event {
    if is_linking(records, event, report, detail) {
      any (tie, id) in ties { id == event.id and is_started_by(tie, detail, event.action) }
    }
  }

  prove every event: Event {
    if is_linking(records, event, report, detail) {
      any (tie, id) in ties { id == event.id and is_started_by(tie, detail, event.action) }
    }
  } by {
    started = if event.action is :linked(site) { Tie.site(site) } else { Tie.detail(detail) }
    prove records.ties(detail, started, event.id)
    prove every id: Text {
      if records.ties(detail, started, id) { event.id <= id }
    }
  }
}

// Whether `kept` is the candidates that are events.
spec fn keeps_events(records: Records, candidates: [Event], kept: [Event]) -> Bool {
  are_in_order(kept) and every event: Event {
    kept.has(event) == (candidates.has(event) and records.has_event(event))
  }
}

// Whether each list has just the reports that were connected to its event's, at that withdrawal.
spec fn are_freed(records: Records, freed: Freed) -> Bool {
  every key, reports in freed {
    every report: Text {
      reports.has(report) == records.are_connected(key.report, report, key.withdrawal)
    }
  }
}

// Whether `joined` has the reports that come after one of these candidates in its campaign.
spec fn follows_candidates(records: Records, done: [Event], joined: Set<FreedKey>) -> Bool {
  every id: Text {
    every report: Text {
      (if joined.has(FreedKey { withdrawal: id, report }) {
        any event in done {
          event.id == id
            and event.action is :freed(first)
            and records.are_connected(first, report, id)
        }
      })
        and every event in done {
          if event.id == id
              and event.action is :freed(first)
              and first < report
              and records.are_connected(first, report, id) {
            joined.has(FreedKey { withdrawal: id, report })
          }
        }
    }
  }
}

proof fn joined_are_not_first(
  records: Records,
  events: [Event],
  at: Size,
  joined: Set<FreedKey>,
  report: Text,
) {
  spec id = events[at].id

  require at < events.size, events[at].action == :freed(report)
  require are_candidates(records, events), follows_candidates(records, events[..at], joined)

  claim joined.has(FreedKey { withdrawal: id, report }) == not records.is_first_freed(id, report)
  claim if joined.has(FreedKey { withdrawal: id, report }) {
    follows_candidates(records, events[..at + 1], joined)
  }

  prove every earlier in events[..at] {
    if earlier.id == id
        and earlier.action is :freed(first)
        and records.are_connected(first, report, id) {
      first < report and records.frees(id, first) and every other: Text {
        if records.are_connected(report, other, id) { records.are_connected(first, other, id) }
      }
    }
  } by {
    if earlier.action is :freed(first) { connections_are_shared(records, first, report, id) }
  }

  prove every other: Text {
    if other < report and records.frees(id, other) and records.are_connected(other, report, id) {
      events[..at].has(Event { id, action: :freed(other) })
    }
  }
}

// Whether `events` is in order, and has all that involves the scope and nothing that involves
// others.
spec fn is_history_of(records: Records, scope: Scope, events: [Event]) -> Bool {
  are_in_order(events)
    and (every event in events { records.has_event(event) })
    and every event: Event {
      every report: Text {
        if records.involves(event, report) { events.has(event) == scope.has(report) }
      }
    }
}

proof fn all_about_are_candidates(records: Records, reports: [Text], events: [Event]) {
  require records.is_closed(:only(reports), none), lists_all_about(records, reports, events)
  claim are_candidates(records, events)

  prove every event in events {
    every other: Text {
      if event.action is :freed(report)
          and records.frees(event.id, other)
          and records.are_connected(other, report, event.id) {
        events.has(Event { id: event.id, action: :freed(other) })
      }
    }
  } by {
    closed_stays_closed_earlier(records, :only(reports), event.id, none)
    connected_stay_in_scope(records, :only(reports), other, event.id)
    prove is_about(records, Event { id: event.id, action: :freed(other) }, other)
  }
}

// An event involves the reports that it's about, unless they came later.
proof fn event_is_about_its_reports(records: Records, event: Event, involved: Text) {
  require records.involves(event, involved)
  claim any report: Text {
    is_about(records, event, report) and records.involves(event, report)
  }

  claim every report: Text {
    if is_about(records, event, report) {
      records.involves(event, report) or any other: Text {
        records.involves(event, other) and records.are_linked(other, report, none)
      }
    }
  }

  match event.action {
    :filed => prove is_about(records, event, event.id) and records.involves(event, event.id)
    :judged => prove is_about(records, event, involved)
    :relinked(detail) => prove every holder: Text {
      if records.has_tie(holder, :detail(detail), event.id) {
        is_about(records, event, holder)
          and records.involves(event, holder)
          and every report: Text {
            if records.has_detail(report, detail) {
              records.has_tie(holder, :detail(detail), none)
                and records.has_tie(report, :detail(detail), none)
            }
          }
      }
    }
    :linked(site) => {
      prove is_about(records, event, involved) and records.has_tie(involved, :site(site), none)
      prove every report: Text {
        if is_about(records, event, report) { records.has_tie(report, :site(site), none) }
      }
    }
    :freed(first) => {
      chain_connects(records, Chain { links: [] }, first, first, event.id)
      prove is_about(records, event, first) and records.involves(event, first)
    }
  }
}

proof fn kept_events_are_the_history(
  records: Records,
  reports: [Text],
  candidates: [Event],
  events: [Event],
) {
  require records.is_closed(:only(reports), none), lists_all_about(records, reports, candidates)
  require keeps_events(records, candidates, events)
  claim is_history_of(records, :only(reports), events)

  prove every event: Event {
    every report: Text {
      if records.involves(event, report) { events.has(event) == reports.has(report) }
    }
  } by {
    event_stays_in_scope(records, :only(reports), event, none)
    event_is_about_its_reports(records, event, report)
  }
}

spec fn Board.has_replayed(self, was: Board, reports: [Text], events: [Event]) -> Bool {
  @has_sound_groups() and @differs_only_in(was, reports) and @agrees_in(:only(reports), events)
}

proof fn clearing_starts_replay(
  was: Board,
  now: Board,
  affected: [Text],
  groups: [Group],
  reports: [Text],
) {
  require was.has_sound_groups(), now.has_records_of(was), now.has_taken(was, affected, groups)
  require was.lists_campaigns_of(affected, reports)
  require every id: Text {
    now.members.row(id) == if reports.has(id) { none } else { was.members.row(id) }
  }

  claim now.has_replayed(was, reports, [])

  taking_leaves_the_rest(was, now, affected, groups)
  prove every id: Text {
    if saved_group(now.campaigns, id) is some(group) { now.is_summed_up_by(group) }
  } by {
    prove every other: Text {
      (now.members.row(other) == id) == (was.members.row(other) == id)
    }
  }
}

proof fn applying_continues_replay(
  start: Board,
  was: Board,
  now: Board,
  reports: [Text],
  events: [Event],
  at: Size,
) {
  spec records = start.records()

  require at < events.size, start.has_sound_records(), was.has_records_of(start)
  require records.is_closed(:only(reports), none), is_history_of(records, :only(reports), events)
  require was.has_replayed(start, reports, events[..at]), now.has_applied(was, events[at])

  claim now.has_replayed(start, reports, events[..at + 1])

  next_event_is_ready(was, :only(reports), events[..at], events[at])
  applying_agrees(was, now, :only(reports), events[..at], events[at])
  campaigns_stay_in_scope(records, :only(reports), events[..at], none)
  prove every gathering: Gathering {
    every report: Text {
      if was.is_gathering_for(gathering, events[at]) and was.is_gathered(gathering, report) {
        reports.has(report)
      }
    }
  }
}

// Puts `added` in their places among the events.
spec fn merged(events: [Event], added: [Event]) -> [Event] {
  opaque

  claim if are_in_order(events) { are_in_order(result) }
  claim every event: Event {
    if (events.has(event) or added.has(event))
        and every other in added { other == event or other.order() != event.order() } {
      result.has(event)
    }
  }

  last = added.last() else return events
  rest = merged(events, added[..added.size - 1])
  rest.filter(it => it.order() < last.order())
    + [last]
    + rest.filter(it => last.order() < it.order())
}

proof fn replay_ends_valid(was: Board, now: Board, reports: [Text], events: [Event]) {
  spec records = was.records()

  require was.is_valid_except(reports), is_history_of(records, :only(reports), events)
  require now.has_records_of(was), now.has_replayed(was, reports, events)

  claim now.is_valid()

  prove every event: Event {
    if records.has_event(event) { is_recorded(records, event) }
  }

  prove every rest: History {
    if includes(records, :all_but(reports), rest.events)
        and was.agrees_in(:all_but(reports), rest.events) {
      now.is_valid()
    }
  } by {
    whole = History { records, events: merged(rest.events, events) }
    prove records.is_whole_history(whole.events)
    alike_histories_end_alike(History { records, events }, whole, :only(reports))
    alike_histories_end_alike(History { ..rest, records }, whole, :all_but(reports))
    following_is_valid(now, whole)
  }
}

proof fn alike_boards_end_alike(one: Board, twin: Board, report: Text) {
  spec is_alike = one.ruling_of(report) == twin.ruling_of(report)
    and (every other: Text {
      one.are_together(report, other) == twin.are_together(report, other)
    })
    and every other: Text {
      one.share_group(report, other) == twin.share_group(report, other)
    }

  require one.is_valid(), twin.is_valid()
  require every other: Text {
    every id: Text { one.records().treats_alike(twin.records(), other, id) }
  }

  claim is_alike

  prove every event: Event {
    every other: Text {
      one.records().involves(event, other) == twin.records().involves(event, other)
        and if one.records().involves(event, other) {
          one.records().ruling_in(event) == twin.records().ruling_in(event)
        }
    }
  } by {
    alike_have_same_event(one.records(), twin.records(), :all_but([]), event)
  }

  prove every first: History {
    every second: History {
      if one.follows(first.events) and twin.follows(second.events) { is_alike }
    }
  } by {
    alike_histories_end_alike(
      History { ..first, records: one.records() },
      History { ..second, records: twin.records() },
      :all_but([]),
    )
  }
}

proof fn group_has_its_branches(board: Board, report: Text) {
  require board.has_sound_groups()
  claim (board.group_of(report) is not none) == board.share_group(report, report)
  claim if board.group_of(report) is some(group) {
    every branch: Text {
      group.branches.has(branch) == any other: Text {
        board.share_group(report, other) and board.reports.row(other)?.branch == branch
      }
    }
  }
}
