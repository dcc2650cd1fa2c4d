// What the table of site links means, and why the searches in board/ties.stet find just what they
// should.
part of board

spec fn lists_rules_over(records: Records, detail: Detail, rules: [(Text, SiteRule)]) -> Bool {
  (every (id, rule) in rules {
    records.site_rules.row(id) == rule and detail.is_on(rule.site)
  })
    and every id: Text {
      if records.site_rules.row(id) is some(rule) and detail.is_on(rule.site) {
        rules.has((id, rule))
      }
    }
}

spec fn links_since(records: Records, detail: Detail, since: Text) -> Bool {
  records.begins(detail, :detail(detail), since)
    and every id: Text { records.links_at(detail, id) == (since <= id) }
}

// Whether these are all of the detail's ties, each with the id at which it begins.
spec fn lists_ties(records: Records, detail: Detail, ties: [(Tie, Text)]) -> Bool {
  (every (tie, since) in ties { records.begins(detail, tie, since) }) and every tie: Tie {
    every id: Text {
      records.ties(detail, tie, id) == any (it, since) in ties { it == tie and since <= id }
    }
  }
}

proof fn ties_are_listed(
  records: Records,
  detail: Detail,
  rules: [(Text, SiteRule)],
  since: Text,
  ties: [(Tie, Text)],
) {
  require lists_rules_over(records, detail, rules), links_since(records, detail, since)
  require ties.has((:detail(detail), since))
  require every (made, rule) in rules {
    if rule.effect == :link { ties.has((:site(rule.site), later(made, since))) }
  }

  require every (tie, id) in ties {
    (tie == :detail(detail) and id == since) or any (made, rule) in rules {
      rule.effect == :link and tie == :site(rule.site) and id == later(made, since)
    }
  }

  claim lists_ties(records, detail, ties)
}

proof fn links_give_their_reports(board: Board, site: Site, until: Text?, links: [SiteLink]) {
  spec records = board.records()

  require board.has_sound_site_links()
  require every link in links {
    board.site_links.row(link) is not none and link.0 == site.key() and is_by(link.1, until)
  }

  require every link: SiteLink {
    if board.site_links.row(link) is not none and link.0 == site.key() and is_by(link.1, until) {
      links.has(link)
    }
  }

  claim every report: Text {
    records.has_tie(report, :site(site), until) == any link in links { link.2 == report }
  }

  prove every link in links { records.has_tie(link.2, :site(site), until) } by {
    prove records.has_tie(link.2, :site(site), link.1)
  }

  prove every report: Text {
    if records.has_tie(report, :site(site), until) {
      any link in links { link.2 == report }
    }
  } by {
    tie_is_had_at_some_id(records, report, :site(site), until)
  }
}

proof fn tie_is_had_at_some_id(records: Records, report: Text, tie: Tie, until: Text?) {
  require records.has_tie(report, tie, until)
  claim any id: Text { is_by(id, until) and records.has_tie(report, tie, id) }

  prove every detail: Detail {
    if records.has_detail(report, detail) and records.ties(detail, tie, until) {
      any id: Text { is_by(id, until) and records.has_tie(report, tie, id) }
    }
  } by {
    tie_begins(records, detail, tie, until)
  }
}

// Whether the report has had the tie for longest, as of this event, and is the oldest that has.
spec fn is_first_with(records: Records, first: Text, tie: Tie, id: Text) -> Bool {
  records.has_tie(first, tie, id) and every other: Text {
    if records.has_tie(other, tie, id) {
      (every earlier: Text {
        if records.has_tie(other, tie, earlier) { records.has_tie(first, tie, earlier) }
      })
        and (first <= other or any earlier: Text {
          records.has_tie(first, tie, earlier) and not records.has_tie(other, tie, earlier)
        })
    }
  }
}

proof fn first_link_is_first(board: Board, site: Site, first: SiteLink) {
  spec (records, tie) = (board.records(), Tie.site(site))

  require board.has_sound_site_links(),
    board.site_links.row(first) is not none,
    first.0 == site.key()
  require every link: SiteLink {
    if board.site_links.row(link) is not none and link.0 == site.key() { first <= link }
  }

  claim every report: Text {
    every id: Text {
      if records.has_tie(report, tie, id) { is_first_with(records, first.2, tie, id) }
    }
  }

  prove lists_sites_of(board.site_links, records, first.2)
    and records.has_tie(first.2, tie, first.1)
  prove every id: Text {
    if first.1 <= id { records.has_tie(first.2, tie, id) }
  }

  prove every report: Text {
    every id: Text {
      if records.has_tie(report, tie, id) { first.1 < id or (first.1 == id and first.2 <= report) }
    }
  } by {
    prove lists_sites_of(board.site_links, records, report)
  }
}

// Whether all that's been found is connected, and has its neighbors found unless it's pending.
spec fn is_searching(
  records: Records,
  start: Text,
  id: Text,
  found: Set<Text>,
  pending: [Text],
) -> Bool {
  found.has(start) and (every report in pending { found.has(report) }) and every report: Text {
    if found.has(report) {
      records.are_connected(start, report, id)
        and (pending.has(report) or every other: Text {
          if is_neighbor(records, report, other, id) { found.has(other) }
        })
    }
  }
}

proof fn neighbors_close_the_scope(board: Board, reports: [Text], id: Text) {
  spec records = board.records()

  require board.has_sound_site_links()
  require every report in reports {
    every other: Text {
      if is_neighbor(records, report, other, id) { reports.has(other) }
    }
  }

  claim records.is_closed(:only(reports), id)

  prove every tie: Tie {
    every one: Text {
      every other: Text {
        if reports.has(one) and records.has_tie(one, tie, id) and records.has_tie(other, tie, id) {
          reports.has(other)
        }
      }
    }
  } by {
    some_report_is_first(board, tie, one, id)
    prove every first: Text {
      if is_first_with(records, first, tie, id) { reports.has(other) }
    } by {
      prove is_neighbor_by(records, tie, first, other, id)
        and is_neighbor(records, first, other, id)
    }
  }
}

proof fn some_report_is_first(board: Board, tie: Tie, report: Text, id: Text) {
  require board.has_sound_site_links(), board.records().has_tie(report, tie, id)
  claim any first: Text { is_first_with(board.records(), first, tie, id) }

  match tie {
    :detail(detail) => {
      found =
        board.reports.entries().first_where(((key, _)) => board.records().has_detail(key, detail))
      prove found is some((first, _)) and is_first_with(board.records(), first, tie, id)
    }
    :site(site) => {
      prove lists_sites_of(board.site_links, board.records(), report)
      found = board.site_links.entries().first_where(((link, _)) => link.0 == site.key())
      if found is some((link, _)) { first_link_is_first(board, site, link) }
    }
  }
}

spec fn is_neighbor(records: Records, one: Text, other: Text, id: Text) -> Bool {
  any tie: Tie {
    records.has_tie(one, tie, id) and is_neighbor_by(records, tie, one, other, id)
  }
}

spec fn is_neighbor_by(records: Records, tie: Tie, one: Text, other: Text, id: Text) -> Bool {
  records.has_tie(other, tie, id)
    and (is_first_with(records, one, tie, id) or is_first_with(records, other, tie, id))
}

// Whether the report's site links say just what follows from the records.
spec fn lists_sites_of(links: SiteLinks, records: Records, report: Text) -> Bool {
  (every link: SiteLink {
    if link.2 == report and links.row(link) is some(site) {
      site.key() == link.0 and records.has_tie(report, :site(site), link.1)
    }
  })
    and every site: Site {
      every id: Text {
        if records.has_tie(report, :site(site), id) {
          any since: Text {
            since <= id and links.row((site.key(), since, report)) == site
          }
        }
      }
    }
}

pub spec fn Board.has_sound_site_links(self) -> Bool {
  every report: Text { lists_sites_of(@site_links, @records(), report) }
}

spec fn keeps_ties_except(was: Records, now: Records, reports: [Text]) -> Bool {
  every report: Text {
    reports.has(report) or every tie: Tie {
      every id: Text { was.has_tie(report, tie, id) == now.has_tie(report, tie, id) }
    }
  }
}
