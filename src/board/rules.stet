// The rules in NOTES.md that compare several reports or several boards. Each is about any valid
// board, and board.stet's claims say that its methods keep it valid.
part of board

pub proof fn new_board_is_valid() {
  claim Board().is_valid()

  following_is_valid(Board(), History { records: Board().records(), events: [] })
}

// Two reports are in one campaign exactly when a chain of shared details, none of them harmless,
// connects them.
pub proof fn campaigns_are_chains(board: Board, one: Text, other: Text) {
  require board.is_valid()
  claim board.are_together(one, other) == board.records().are_connected(one, other, none)

  records = board.records()
  prove every chain: Chain {
    if records.is_chain(chain.links, one, other, none) { board.are_together(one, other) }
  } by {
    chain_is_together(board, chain.links, one, other)
  }

  if board.are_together(one, other) {
    chain_connects(records, Chain { links: [] }, one, one)
    connected_are_closed(records, one)
    prove every history: History {
      if board.follows(history.events) { records.are_connected(one, other, none) }
    } by {
      campaigns_stay_in_scope(records, records.all_connected_to(one), history.events)
    }
  }
}

// A report is only called legitimate if it was in the campaign when that verdict was posted.
pub proof fn legitimate_only_if_covered(board: Board, events: [Event], report: Text) {
  require board.follows(events)
  claim if board.ruling_of(report) is some(ruling) and ruling.finding == :legitimate {
    board.records().was_covered(events, report, ruling)
  }

  if board.ruling_of(report) is some(ruling) and ruling.finding == :legitimate {
    legitimate_never_spreads(board.records(), events, report, ruling)
  }
}

// A warning is made from a group, so this is what makes its verdict, count and branches true.
pub proof fn groups_match_their_reports(board: Board, key: Text) {
  require board.is_valid()
  claim if board.campaigns.row(key) is some(campaign) {
    every group in campaign.groups {
      board.is_summed_up_by(group) and every report: Text {
        if board.members.row(report) == group.id { board.ruling_of(report) == group.ruling }
      }
    }
  }
}

// Whether `clean` has the same reports, verdicts and other marks, but no report ever had the
// detail.
spec fn is_without(clean: Records, marked: Records, detail: Detail) -> Bool {
  (every id: Text {
    clean.reports.row(id)?.branch == marked.reports.row(id)?.branch
      and clean.verdicts.row(id) == marked.verdicts.row(id)
      and every other: Detail {
        clean.has_detail(id, other) == (marked.has_detail(id, other) and other != detail)
      }
  })
    and every other: Detail {
      other == detail
        or (clean.is_harmless(other) == marked.is_harmless(other)
          and clean.withdrawals.row(other.key()) == marked.withdrawals.row(other.key()))
    }
}

// Once a detail is harmless, each report has the campaign and the verdict that it would have had if
// nobody had ever reported that detail, and the same branches count toward a warning.
pub proof fn harmless_detail_never_linked(
  marked: Board,
  clean: Board,
  detail: Detail,
  report: Text,
) {
  require marked.is_valid(), marked.records().is_harmless(detail)
  require clean.is_valid(), is_without(clean.records(), marked.records(), detail)
  claim every other: Text {
    marked.are_together(report, other) == clean.are_together(report, other)
  }

  claim marked.ruling_of(report) == clean.ruling_of(report)
  claim every branch: Text {
    marked.group_of(report)?.branches.has(branch) == clean.group_of(report)?.branches.has(branch)
  }

  alike_boards_end_alike(marked, clean, report)
  group_has_its_branches(marked, report)
  group_has_its_branches(clean, report)
}
