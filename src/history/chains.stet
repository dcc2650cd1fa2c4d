// What follows from the definition of a chain of ties.
part of history

pub proof fn chain_connects(records: Records, chain: Chain, one: Text, other: Text, until: Text?) {
  require records.is_chain(chain.links, one, other, until)
  claim records.are_connected(one, other, until)
}

pub proof fn link_extends_chain(records: Records, start: Text, link: Link, until: Text?) {
  require records.are_connected(start, link.from, until),
    records.are_linked(link.from, link.to, until)
  claim records.are_connected(start, link.to, until)

  prove every chain: Chain {
    if records.is_chain(chain.links, start, link.from, until) {
      records.are_connected(start, link.to, until)
    }
  } by {
    chain_connects(records, Chain { links: chain.links + [link] }, start, link.to, until)
  }
}

proof fn chain_stays_in_scope(
  records: Records,
  scope: Scope,
  links: [Link],
  from: Text,
  to: Text,
  until: Text?,
) {
  require records.is_closed(scope, until), records.is_chain(links, from, to, until)
  claim scope.has(from) == scope.has(to)
  claim records.is_filed_by(from, until) and records.is_filed_by(to, until)

  if links.last() is some(last) {
    chain_stays_in_scope(records, scope, links[..links.size - 1], from, last.from, until)
  }
}

pub spec fn Records.is_filed_by(self, report: Text, until: Text?) -> Bool {
  @reports.row(report) is not none and is_by(report, until)
}

pub proof fn connected_stay_in_scope(records: Records, scope: Scope, start: Text, until: Text?) {
  require records.is_closed(scope, until)
  claim every other: Text {
    if records.are_connected(start, other, until) {
      scope.has(start) == scope.has(other)
        and records.is_filed_by(start, until)
        and records.is_filed_by(other, until)
    }
  }

  prove every other: Text {
    every chain: Chain {
      if records.is_chain(chain.links, start, other, until) {
        scope.has(start) == scope.has(other)
          and records.is_filed_by(start, until)
          and records.is_filed_by(other, until)
      }
    }
  } by {
    chain_stays_in_scope(records, scope, chain.links, start, other, until)
  }
}

pub spec fn Records.all_connected_to(self, start: Text, until: Text?) -> Scope {
  opaque

  claim every report: Text {
    result.has(report)
      == (@reports.row(report) is not none and @are_connected(start, report, until))
  }

  :only(@reports.entries().map(((id, _)) => id).filter(id => @are_connected(start, id, until)))
}

pub proof fn connected_are_closed(records: Records, start: Text, until: Text?) {
  claim records.is_closed(records.all_connected_to(start, until), until)
  claim every report: Text {
    records.all_connected_to(start, until).has(report)
      == records.are_connected(start, report, until)
  }

  prove every from: Text {
    every to: Text {
      if records.are_connected(start, from, until) and records.are_linked(from, to, until) {
        records.are_connected(start, to, until)
      }
    }
  } by {
    link_extends_chain(records, start, Link { from, to }, until)
  }
}

// Reports that are connected to each other are connected to the same reports.
pub proof fn connections_are_shared(records: Records, one: Text, other: Text, until: Text?) {
  require records.are_connected(one, other, until)
  claim records.are_connected(other, one, until)
  claim every report: Text {
    records.are_connected(one, report, until) == records.are_connected(other, report, until)
  }

  connected_are_closed(records, one, until)
  connected_are_closed(records, other, until)
  connected_stay_in_scope(records, records.all_connected_to(one, until), other, until)
  connected_stay_in_scope(records, records.all_connected_to(other, until), one, until)
  chain_connects(records, Chain { links: [] }, other, other, until)
}
