// The rules in NOTES.md that compare several reports or several boards. Each is about any valid
// board, and the claims in board/changes.stet and board/sites.stet say that it stays valid.
part of board

pub proof fn new_board_is_valid() {
  claim Board().is_valid()

  following_is_valid(Board(), History { records: Board().records(), events: [] })
}

// Two reports are in one campaign exactly when a chain of shared details or linked sites connects
// them, leaving out all that's harmless.
pub proof fn campaigns_are_chains(board: Board, one: Text, other: Text) {
  require board.is_valid()
  claim board.are_together(one, other) == board.records().are_connected(one, other, none)

  records = board.records()
  prove every chain: Chain {
    if records.is_chain(chain.links, one, other, none) { board.are_together(one, other) }
  } by {
    chain_is_together(board, chain.links, one, other)
  }

  if board.are_together(one, other) {
    chain_connects(records, Chain { links: [] }, one, one, none)
    connected_are_closed(records, one, none)
    prove every history: History {
      if board.follows(history.events) { records.are_connected(one, other, none) }
    } by {
      campaigns_stay_in_scope(records, records.all_connected_to(one, none), history.events, none)
    }
  }
}

// A report is only called legitimate if it was in the campaign when that verdict was posted.
pub proof fn legitimate_only_if_covered(board: Board, events: [Event], report: Text) {
  require board.follows(events)
  claim if board.ruling_of(report) is some(ruling) and ruling.finding == :legitimate {
    board.records().was_covered(events, report, ruling)
  }

  if board.ruling_of(report) is some(ruling) and ruling.finding == :legitimate {
    legitimate_never_spreads(board.records(), events, report, ruling)
  }
}

// A warning is made from a group, so this is what makes its verdict, count and branches true.
pub proof fn groups_match_their_reports(board: Board, key: Text) {
  require board.is_valid()
  claim if board.campaigns.row(key) is some(campaign) {
    every group in campaign.groups {
      board.is_summed_up_by(group) and every report: Text {
        if board.members.row(report) == group.id { board.ruling_of(report) == group.ruling }
      }
    }
  }
}

// Whether the report has the same campaign and verdict on both boards, and the same branches count
// toward its warning.
spec fn Board.shows_alike(self, twin: Board, report: Text) -> Bool {
  (every other: Text {
    @are_together(report, other) == twin.are_together(report, other)
  })
    and @ruling_of(report) == twin.ruling_of(report)
    and every branch: Text {
      @group_of(report)?.branches.has(branch) == twin.group_of(report)?.branches.has(branch)
    }
}

// Whether both have the same reports and verdicts, but no report in `clean` ever had these details.
// The reports' other details are harmless in the same way, and have the same `link` rules.
spec fn is_without(clean: Records, marked: Records, details: [Detail]) -> Bool {
  (every id: Text {
    clean.reports.row(id)?.branch == marked.reports.row(id)?.branch
      and clean.verdicts.row(id) == marked.verdicts.row(id)
      and every other: Detail {
        clean.has_detail(id, other) == (marked.has_detail(id, other) and not details.has(other))
      }
  })
    and every report: Text {
      every other: Detail {
        if clean.has_detail(report, other) { is_ruled_alike(clean, marked, other) }
      }
    }
}

spec fn is_ruled_alike(one: Records, twin: Records, detail: Detail) -> Bool {
  one.is_harmless(detail) == twin.is_harmless(detail)
    and one.withdrawals.row(detail.key()) == twin.withdrawals.row(detail.key())
    and every site: Site {
      if detail.is_on(site) {
        one.site_withdrawals.row(site.key()) == twin.site_withdrawals.row(site.key())
          and every id: Text {
            one.is_rule(id, site, :link) == twin.is_rule(id, site, :link)
          }
      }
    }
}

// Once details are harmless, by marks or by rules, each report is shown as it would be if nobody
// had ever reported them.
pub proof fn harmless_details_never_linked(
  marked: Board,
  clean: Board,
  details: [Detail],
  report: Text,
) {
  require marked.is_valid(), every detail in details { marked.records().is_harmless(detail) }
  require clean.is_valid(), is_without(clean.records(), marked.records(), details)
  claim marked.shows_alike(clean, report)

  alike_boards_end_alike(marked, clean, report)
  group_has_its_branches(marked, report)
  group_has_its_branches(clean, report)
}

// Once a `link` rule is withdrawn, each report is shown as it would be if all else had been the
// same, but the rule had never been made.
pub proof fn withdrawn_rule_never_linked(
  linked: Board,
  withdrawn: Board,
  clean: Board,
  id: Text,
  rule: Text,
  report: Text,
) {
  require linked.site_rules.row(rule)?.effect == :link
  require withdrawn.is_valid(), withdraws_rule(linked.records(), withdrawn.records(), id, rule)
  require clean.is_valid(),
    identical(clean.records(), Records { ..linked.records(), site_rules: clean.site_rules })
  require clean.site_rules.row(rule) is none,
    clean.site_rules.differs_only_at(linked.site_rules, rule)
  claim withdrawn.shows_alike(clean, report)

  prove every other: Text {
    withdrawn.site_rules.row(other) == clean.site_rules.row(other)
  }

  harmless_details_never_linked(withdrawn, clean, [], report)
}

// A reporter's lookup never counts another employee's report, unless it counts someone else's too.
pub proof fn lookup_never_singles_out(board: Board, detail: Detail, asker: Asker, report: Text) {
  spec reporter = board.reports.row(report)?.reporter

  require asker.audience == :everyone, reporter != asker.id, board.matches(report, detail, asker)

  claim any other: Text {
    board.matches(other, detail, asker) and board.reports.row(other)?.reporter != reporter
  }
}
