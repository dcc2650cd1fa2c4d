// The rules in NOTES.md that compare several reports or several boards. Each is about any valid
// board, and board.stet's claims say that its methods keep it valid.
part of board

pub proof fn new_board_is_valid() {
  claim Board().is_valid()

  following_is_valid(Board(), History { records: Board().records(), events: [] })
}

// Two reports are in one campaign exactly when a chain of shared details, none of them harmless,
// connects them.
pub proof fn campaigns_are_chains(board: Board, one: Text, other: Text) {
  require board.is_valid()
  claim board.are_together(one, other) == board.records().are_connected(one, other)

  records = board.records()
  prove every chain: Chain {
    if records.is_chain(chain.links, one, other) { board.are_together(one, other) }
  } by {
    chain_is_together(board, chain.links, one, other)
  }

  if board.are_together(one, other) {
    chain_connects(records, Chain { links: [] }, one, one)
    connected_are_closed(records, one)
    prove every history: History {
      if board.follows(history.events) { records.are_connected(one, other) }
    } by {
      campaigns_stay_in_scope(records, records.all_connected_to(one), history.events)
    }
  }
}
