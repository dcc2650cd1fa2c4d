// What the campaigns and verdicts have to be, given everything that has happened. It never runs:
// board/proofs/replay.stet proves that the board always agrees with it.
//
// Nothing here splits a campaign. It goes through the whole history from the start, and a detail
// that's now harmless, or a rule that has been withdrawn, links nothing at any point.
part history/chains, history/changes, history/lemmas

import server/store { InMemory, Table }
import ./board {
  Effect, Event, Mark, MarkIndexes, Report, ReportIndexes, SiteRule, SiteRuleIndexes,
  SiteWithdrawalIndexes, Tie, Verdict, VerdictIndexes, WithdrawalIndexes,
}
import ./campaign { Finding, Ruling }
import ./details { Detail, DetailKey, Site }

pub data Records {
  reports: Table<Text, Report, InMemory, ReportIndexes>,
  verdicts: Table<Text, Verdict, InMemory, VerdictIndexes>,
  marks: Table<Text, Mark, InMemory, MarkIndexes>,
  withdrawals: Table<DetailKey, Text, InMemory, WithdrawalIndexes>,
  site_rules: Table<Text, SiteRule, InMemory, SiteRuleIndexes>,
  site_withdrawals: Table<Text, Text, InMemory, SiteWithdrawalIndexes>,
}

pub spec fn Records.has_detail(self, report: Text, detail: Detail) -> Bool {
  @reports.row(report) is some(found) and found.has_detail(detail)
}

pub spec fn Records.is_marked(self, detail: Detail) -> Bool {
  any id: Text { @marks.row(id)?.detail == detail }
}

pub spec fn Records.is_rule(self, id: Text, site: Site, effect: Effect) -> Bool {
  @site_rules.row(id) is some(rule) and rule.site == site and rule.effect == effect
}

pub spec fn Records.is_harmless(self, detail: Detail) -> Bool {
  @is_marked(detail) or any site: Site {
    detail.is_on(site) and any id: Text { @is_rule(id, site, :harmless) }
  }
}

// `until` is the id of the last event that counts, or none if they all do.
pub spec fn is_by(id: Text, until: Text?) -> Bool {
  if until is some(last) { id <= last }
}

// A detail that was harmless links only from when the last mark or rule over it was withdrawn.
pub spec fn Records.links_at(self, detail: Detail, until: Text?) -> Bool {
  not @is_harmless(detail)
    and (if @withdrawals.row(detail.key()) is some(withdrawn) { is_by(withdrawn, until) })
    and every site: Site {
      if detail.is_on(site) and @site_withdrawals.row(site.key()) is some(withdrawn) {
        is_by(withdrawn, until)
      }
    }
}

// Whether a report with this detail has the tie. A `link` rule only links from when it was made.
pub spec fn Records.ties(self, detail: Detail, tie: Tie, until: Text?) -> Bool {
  @links_at(detail, until) and match tie {
    :detail(it) => it == detail
    :site(site) => detail.is_on(site)
      and any id: Text { @is_rule(id, site, :link) and is_by(id, until) }
  }
}

pub spec fn Records.gives_tie(self, report: Text, tie: Tie, until: Text?) -> Bool {
  any detail: Detail { @has_detail(report, detail) and @ties(detail, tie, until) }
}

pub spec fn Records.has_tie(self, report: Text, tie: Tie, until: Text?) -> Bool {
  is_by(report, until) and @gives_tie(report, tie, until)
}

pub spec fn Records.are_linked(self, one: Text, other: Text, until: Text?) -> Bool {
  any tie: Tie { @has_tie(one, tie, until) and @has_tie(other, tie, until) }
}

// Whether one of the report's addresses began to link when this `harmless` rule was withdrawn.
pub spec fn Records.frees(self, id: Text, report: Text) -> Bool {
  report < id and any detail: Detail {
    @has_detail(report, detail) and @links_at(detail, id) and any site: Site {
      detail.is_on(site) and @site_withdrawals.row(site.key()) == id
    }
  }
}

pub spec fn Records.is_first_freed(self, id: Text, report: Text) -> Bool {
  @frees(id, report) and every other: Text {
    if @frees(id, other) and @are_connected(other, report, id) { report <= other }
  }
}

pub spec fn Records.has_event(self, event: Event) -> Bool {
  match event.action {
    :filed => @reports.row(event.id) is not none
    :judged => @verdicts.row(event.id) is not none
    :relinked(detail) => @withdrawals.row(detail.key()) == event.id and @links_at(detail, event.id)
    :linked(site) => @is_rule(event.id, site, :link)
    :freed(first) => @is_first_freed(event.id, first)
      and any other: Text { other != first and @are_connected(first, other, event.id) }
  }
}

// Whether the event is about this report, or links it to another.
pub spec fn Records.involves(self, event: Event, report: Text) -> Bool {
  @has_event(event) and report <= event.id and match event.action {
    :filed => report == event.id or @are_linked(event.id, report, event.id)
    :judged => @verdicts.row(event.id)?.report == report
    :relinked(detail) => (any other: Text { @has_tie(other, :detail(detail), event.id) })
      and any tie: Tie {
        @ties(detail, tie, event.id) and @has_tie(report, tie, event.id)
      }
    :linked(site) => @has_tie(report, :site(site), event.id)
    // All that a withdrawal frees links at once, so a campaign is made by just one of its events.
    :freed(first) => @are_connected(first, report, event.id)
  }
}

pub spec fn Records.ruling_in(self, event: Event) -> Ruling? {
  if event.action != :judged { return none }
  Ruling { verdict: event.id, finding: try @verdicts.row(event.id)?.finding }
}

pub spec fn are_in_order(events: [Event]) -> Bool {
  every j in 0..events.size {
    every i in 0..j { events[i].order() < events[j].order() }
  }
}

pub spec fn Records.is_whole_history(self, events: [Event]) -> Bool {
  are_in_order(events) and every event: Event {
    every report: Text {
      if @involves(event, report) { events.has(event) }
    }
  }
}

// An event reaches the whole campaign of each report that it involves.
pub spec fn Records.reaches(self, past: [Event], event: Event, report: Text) -> Bool {
  decreases (past.size, 1)

  @involves(event, report) or any other: Text {
    @involves(event, other) and @are_together(past, other, report)
  }
}

// Whether two reports are in one campaign after these events.
pub spec fn Records.are_together(self, events: [Event], one: Text, other: Text) -> Bool {
  decreases (events.size, 0)

  event = events.last() else return false
  past = events[..events.size - 1]
  @are_together(past, one, other) or (@reaches(past, event, one) and @reaches(past, event, other))
}

// Whether the event reaches a report that had this verdict.
pub spec fn Records.meets(self, past: [Event], event: Event, ruling: Ruling) -> Bool {
  decreases (past.size, 2)

  any report: Text {
    @reaches(past, event, report) and @gets(past, report, ruling)
  }
}

// A legitimate verdict never spreads, and a scam verdict that meets one waits for an analyst.
pub spec fn Records.keeps_apart(self, past: [Event], event: Event) -> Bool {
  decreases (past.size, 3)

  @ruling_in(event) is none and any ruling: Ruling {
    @meets(past, event, ruling) and ruling.finding == :legitimate
  }
}

// Whether this is the verdict that a report's reporter gets after these events.
pub spec fn Records.gets(self, events: [Event], report: Text, ruling: Ruling) -> Bool {
  decreases (events.size, 0)

  event = events.last() else return false
  past = events[..events.size - 1]
  if not @reaches(past, event, report) or @keeps_apart(past, event) {
    @gets(past, report, ruling)
  } else if @ruling_in(event) is some(posted) {
    ruling == posted
  } else {
    @meets(past, event, ruling) and every other: Ruling {
      if @meets(past, event, other) { other.verdict <= ruling.verdict }
    }
  }
}

// Whether the report was in the campaign that this verdict was posted on, at that moment.
pub spec fn Records.was_covered(self, events: [Event], report: Text, ruling: Ruling) -> Bool {
  event = events.last() else return false
  past = events[..events.size - 1]
  @was_covered(past, report, ruling)
    or (@ruling_in(event) == ruling and @reaches(past, event, report))
}

// Whether two reports count toward the same warning.
pub spec fn Records.share_group(self, events: [Event], one: Text, other: Text) -> Bool {
  event = events.last() else return false
  past = events[..events.size - 1]
  are_waiting = every ruling: Ruling {
    not @gets(past, one, ruling) and not @gets(past, other, ruling)
  }

  @share_group(past, one, other)
    or (@reaches(past, event, one)
      and @reaches(past, event, other)
      and (are_waiting or not @keeps_apart(past, event)))
}

pub data Link { from: Text, to: Text }
pub spec data Chain { links: List<Link> }

pub spec fn Records.is_chain(self, links: [Link], from: Text, to: Text, until: Text?) -> Bool {
  last =
    links.last() else return from == to and @reports.row(from) is not none and is_by(from, until)
  @is_chain(links[..links.size - 1], from, last.from, until)
    and @are_linked(last.from, last.to, until)
    and last.to == to
}

// Whether a chain of shared ties leads from one report to the other.
pub spec fn Records.are_connected(self, one: Text, other: Text, until: Text?) -> Bool {
  any chain: Chain { @is_chain(chain.links, one, other, until) }
}
