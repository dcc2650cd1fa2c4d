// What each change to the records does to the history. joins.stet and splits.stet go on from there.
part of board

proof fn alike_keep_their_ties(was: Records, now: Records, reports: [Text]) {
  require every report: Text {
    every id: Text { reports.has(report) or was.treats_alike(now, report, id) }
  }

  claim keeps_ties_except(was, now, reports)
}

proof fn events_are_recorded(records: Records) {
  claim every event: Event {
    if records.has_event(event) { is_recorded(records, event) }
  }
}

// Whether all the rows that events come from were there before, apart from this event's.
spec fn only_records(was: Records, now: Records, event: Event) -> Bool {
  every other: Event {
    if is_recorded(now, other) { is_recorded(was, other) or other == event }
  }
}

proof fn filing_adds_event(was: Records, now: Records, id: Text) {
  spec event = Event { id, action: :filed }

  require are_consistent(was), are_all_before(was, id)
  require identical(now, Records { ..was, reports: now.reports })
  require now.reports.row(id) is not none, now.reports.differs_only_at(was.reports, id)

  claim adds_events(was, now, id, [event]) and keeps_ties_except(was, now, [id])

  prove every report: Text {
    every at: Text {
      (report == id and id <= at) or was.treats_alike(now, report, at)
    }
  }

  alike_keep_their_ties(was, now, [id])
}

proof fn judging_adds_event(was: Records, now: Records, id: Text) {
  spec event = Event { id, action: :judged }

  require are_consistent(was), are_all_before(was, id)
  require identical(now, Records { ..was, verdicts: now.verdicts })
  require now.verdicts.row(id) is some(verdict) and was.reports.row(verdict.report) is not none
  require now.verdicts.differs_only_at(was.verdicts, id)

  claim adds_events(was, now, id, [event]) and keeps_ties_except(was, now, [])

  events_are_recorded(now)
  prove only_records(was, now, event)
  prove if now.verdicts.row(id) is some(verdict) {
    is_recorded(was, Event { id: verdict.report, action: :filed })
  }
}

// Whether these are the reports that had the detail as a tie.
spec fn lists_tied_by(records: Records, detail: Detail, reports: [Text]) -> Bool {
  every report: Text {
    reports.has(report) == (records.has_detail(report, detail) and not records.is_harmless(detail))
  }
}

proof fn marking_removes_ties(was: Records, now: Records, detail: Detail, affected: [Text]) {
  require adds_mark(was, now, detail), lists_tied_by(was, detail, affected)
  claim removes_ties(was, now, affected) and keeps_ties_except(was, now, affected)
}

proof fn unmarking_adds_events(
  was: Records,
  now: Records,
  id: Text,
  mark: Text,
  detail: Detail,
  affected: [Text],
) {
  spec event = Event { id, action: :relinked(detail) }

  require are_consistent(was), are_all_before(was, id), was.marks.row(mark)?.detail == detail
  require identical(now, Records { ..was, marks: now.marks, withdrawals: now.withdrawals })
  require now.marks.row(mark) is none, now.marks.differs_only_at(was.marks, mark)
  require now.withdrawals.row(detail.key()) == id
  require now.withdrawals.differs_only_at(was.withdrawals, detail.key())
  require lists_tied_by(now, detail, affected)

  claim if now.is_harmless(detail) {
    adds_events(was, now, id, [])
  } else {
    adds_events(was, now, id, [event])
  }

  claim keeps_ties_except(was, now, affected)

  events_are_recorded(now)
  prove only_records(was, now, event)
  prove was.is_harmless(detail) and every other: Detail {
    other == detail or now.is_harmless(other) == was.is_harmless(other)
  }

  prove every site: Site {
    if was.site_withdrawals.row(site.key()) is some(withdrawn) {
      is_recorded(was, Event { id: withdrawn, action: :freed("") })
    }
  }

  prove every report: Text {
    every at: Text {
      (affected.has(report) and id <= at) or was.treats_alike(now, report, at)
    }
  }

  alike_keep_their_ties(was, now, affected)
}

spec fn are_ascending(ids: [Text]) -> Bool {
  every j in 0..ids.size {
    every i in 0..j { ids[i] < ids[j] }
  }
}

spec fn lists_reports_on(records: Records, site: Site, reports: [Text]) -> Bool {
  are_ascending(reports) and every report: Text {
    reports.has(report)
      == any detail: Detail { records.has_detail(report, detail) and detail.is_on(site) }
  }
}

// Whether the only difference is this new rule.
pub spec fn adds_rule(was: Records, now: Records, id: Text, rule: SiteRule) -> Bool {
  identical(now, Records { ..was, site_rules: now.site_rules })
    and was.site_rules.row(id) is none
    and now.site_rules.row(id) == rule
    and now.site_rules.differs_only_at(was.site_rules, id)
    and every other: Text { was.site_rules.row(other)?.site != rule.site }
}

// Whether the rule is gone, and has left no trace unless it was a `harmless` one.
pub spec fn withdraws_rule(was: Records, now: Records, id: Text, rule: Text) -> Bool {
  identical(now, Records {
    ..was,
    site_rules: now.site_rules,
    site_withdrawals: now.site_withdrawals,
  })
    and now.site_rules.row(rule) is none
    and now.site_rules.differs_only_at(was.site_rules, rule)
    and was.site_rules.row(rule) is some(gone)
    and if gone.effect == :harmless {
      now.site_withdrawals.row(gone.site.key()) == id
        and now.site_withdrawals.differs_only_at(was.site_withdrawals, gone.site.key())
    } else {
      identical(now.site_withdrawals, was.site_withdrawals)
    }
}

proof fn adding_rule_keeps_consistent(was: Records, now: Records, id: Text, rule: SiteRule) {
  require are_consistent(was), are_all_before(was, id), adds_rule(was, now, id, rule)
  claim are_consistent(now) and only_records(was, now, Event { id, action: :linked(rule.site) })
}

proof fn adding_rule_only_affects(
  was: Records,
  now: Records,
  id: Text,
  rule: SiteRule,
  covered: [Text],
) {
  require are_consistent(was), are_all_before(was, id), adds_rule(was, now, id, rule)
  require lists_reports_on(now, rule.site, covered)
  claim keeps_ties_except(was, now, covered)
  claim if rule.effect == :link {
    adds_events(was, now, id, [Event { id, action: :linked(rule.site) }])
  }

  claim if rule.effect == :harmless { removes_ties(was, now, covered) }

  adding_rule_keeps_consistent(was, now, id, rule)
  events_are_recorded(now)
  prove every detail: Detail {
    now.is_harmless(detail)
      == (was.is_harmless(detail) or (rule.effect == :harmless and detail.is_on(rule.site)))
  } by {
    prove now.is_rule(id, rule.site, rule.effect)
  }

  alike_keep_their_ties(was, now, covered)
}

proof fn withdrawing_rule_only_affects(
  was: Records,
  now: Records,
  id: Text,
  rule: Text,
  site: Site,
  covered: [Text],
) {
  require are_consistent(was), are_all_before(was, id), withdraws_rule(was, now, id, rule)
  require was.site_rules.row(rule)?.site == site, lists_reports_on(now, site, covered)
  claim keeps_ties_except(was, now, covered)
  claim if was.is_rule(rule, site, :link) { removes_ties(was, now, covered) }

  prove every detail: Detail {
    if was.is_rule(rule, site, :link) or not detail.is_on(site) {
      now.is_harmless(detail) == was.is_harmless(detail)
    }
  }

  alike_keep_their_ties(was, now, covered)
}

// A withdrawal frees just the addresses on its site that nothing else keeps harmless.
proof fn withdrawal_frees_its_site(was: Records, now: Records, id: Text, rule: Text, site: Site) {
  require are_all_before(was, id),
    withdraws_rule(was, now, id, rule),
    was.is_rule(rule, site, :harmless)
  claim every report: Text {
    now.frees(id, report) == any detail: Detail {
      now.has_detail(report, detail) and detail.is_on(site) and not now.is_harmless(detail)
    }
  }

  prove every report: Text {
    if was.reports.row(report) is not none {
      is_recorded(was, Event { id: report, action: :filed })
    }
  }

  prove every other: Site {
    if was.site_withdrawals.row(other.key()) is some(withdrawn) {
      is_recorded(was, Event { id: withdrawn, action: :freed("") })
    }
  }

  prove every detail: Detail {
    if was.withdrawals.row(detail.key()) is some(withdrawn) {
      is_recorded(was, Event { id: withdrawn, action: :relinked(detail) })
    }
  }
}

spec fn lists_freed(records: Records, id: Text, candidates: [Event]) -> Bool {
  are_in_order(candidates) and every event: Event {
    candidates.has(event)
      == (event.id == id and event.action is :freed(report) and records.frees(id, report))
  }
}

proof fn freeing_adds_events(
  was: Records,
  now: Records,
  id: Text,
  rule: Text,
  site: Site,
  candidates: [Event],
  events: [Event],
) {
  require are_consistent(was), are_all_before(was, id), withdraws_rule(was, now, id, rule)
  require was.is_rule(rule, site, :harmless), lists_freed(now, id, candidates)
  require keeps_events(now, candidates, events)
  claim adds_events(was, now, id, events)

  prove every detail: Detail {
    if detail.is_on(site) {
      was.is_harmless(detail)
    } else {
      now.is_harmless(detail) == was.is_harmless(detail)
    }
  }
}

// No campaign has to change when a `separate` rule is made or withdrawn.
proof fn separate_rule_changes_nothing(was: Board, now: Board, rule: Text) {
  require was.is_valid(), identical(now, Board { ..was, site_rules: now.site_rules })
  require are_consistent(now.records()), now.site_rules.differs_only_at(was.site_rules, rule)
  require every row in [was.site_rules.row(rule), now.site_rules.row(rule)] {
    row is none or row?.effect == :separate
  }

  claim now.is_valid()

  prove every id: Text {
    every site: Site {
      every effect: Effect {
        effect == :separate
          or now.records().is_rule(id, site, effect) == was.records().is_rule(id, site, effect)
      }
    }
  }

  prove every detail: Detail {
    now.records().is_harmless(detail) == was.records().is_harmless(detail)
  }

  alike_keep_their_ties(was.records(), now.records(), [])
  losing_ties_only_affects_their_campaigns(was, now, [], [])
}
