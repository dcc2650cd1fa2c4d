// Counting the details and sites that a campaign's or a warning's reports share.
part of board

// Who a list of details is for. Analysts may read any report, and other employees may not.
pub type Audience = analysts | everyone

data Tally {
  last_report: Text = "",
  last_reporter: Text = "",
  reports: Int = 0,
  has_second_reporter: Bool = false,
}

fn Tally.add(edit self, report: Str, reporter: Str) {
  if @reports > 0 and report == @last_report { return }
  if @reports > 0 and reporter != @last_reporter { @has_second_reporter = true }
  @reports += 1
  @last_report = report
  @last_reporter = reporter
}

// Whether a report has this detail, or is linked by this site.
spec fn Board.counts_for(self, report: Text, tie: Tie) -> Bool {
  match tie {
    :detail(detail) => @records().has_detail(report, detail)
    :site(_) => if @has_sound_site_links() { @records().has_tie(report, tie, none) }
  }
}

spec fn Board.is_reported_in(self, groups: [Group], tie: Tie, report: Text) -> Bool {
  @is_in_any(report, groups) and @counts_for(report, tie)
}

pub spec fn Board.is_shared_in(self, groups: [Group], tie: Tie) -> Bool {
  any one: Text {
    any other: Text {
      one != other and @is_reported_in(groups, tie, one) and @is_reported_in(groups, tie, other)
    }
  }
}

pub spec fn Board.has_two_reporters(self, tie: Tie) -> Bool {
  any one: Text {
    any other: Text {
      @reports.row(one)?.reporter != @reports.row(other)?.reporter
        and @counts_for(one, tie)
        and @counts_for(other, tie)
    }
  }
}

spec fn Board.bears_out(self, tally: Tally, groups: [Group], tie: Tie) -> Bool {
  (if tally.reports > 0 {
    @is_reported_in(groups, tie, tally.last_report)
      and @reports.row(tally.last_report)?.reporter == tally.last_reporter
  })
    and (tally.reports <= 1 or @is_shared_in(groups, tie))
    and (not tally.has_second_reporter or @has_two_reporters(tie))
}

spec fn Board.are_reporters_in(self, groups: [Group], reporters: Map<Text, Text>) -> Bool {
  every id, reporter in reporters {
    @is_in_any(id, groups) and @reports.row(id)?.reporter == reporter
  }
}

spec fn Board.may_list(self, groups: [Group], audience: Audience, tie: Tie) -> Bool {
  @is_shared_in(groups, tie)
    and (if tie is :detail(detail) { not @records().is_harmless(detail) })
    and (audience == :analysts or @has_two_reporters(tie))
}

const max_shared_details = 100
const bytes_per_tally = 100  // roughly, without its detail

// The commonest details and sites that link these groups' reports, in order, with how many have
// each.
//
// A large campaign's details wouldn't all fit in a request's memory. So once the running tallies
// take `max_bytes`, each further detail is counted from the index in one go, which is slower.
pub fn Board.shared_details(
  self,
  groups: [Group],
  audience: Audience,
  max_bytes: Int = 64_000_000,
) -> List<(Tie, Int)> {
  claim every (tie, _) in result { @may_list(groups, audience, tie) }

  reporters = Map.of(@reports_in(groups), id => (copy id, @reporter_of(id)))
  var listed = List<(Tie, Int)>(), tallies = Map<Detail, Tally>(), bytes = 0
  for id, reporter in reporters {
    for found in @report(id).details {
      invariant every detail, tally in tallies { @bears_out(tally, groups, :detail(detail)) }
      invariant every (tie, _) in listed { @may_list(groups, audience, tie) }

      if edit tallies.get(found) is some(tally) {
        tally.add(id, reporter)
      } else if bytes < max_bytes {
        if @reports.count_by(it => it.detail, found.key()) == 1 { continue }
        tallies.get_or_insert(found, Tally {}).add(id, reporter)
        bytes += found.stored_bytes() + bytes_per_tally
      } else if @tally_if_first(id, found, reporters, proof_only(groups)) is some(tally) {
        @offer(edit listed, :detail(found), tally, audience)
      }
    }
  }

  for found, tally in tallies { @offer(edit listed, :detail(found), tally, audience) }
  for site, tally in @tally_sites(reporters, proof_only(groups)) {
    @offer(edit listed, :site(site), tally, audience)
  }

  listed
}

// Counts the reports in `reporters` that each site links.
fn Board.tally_sites(
  self,
  reporters: Map<Text, Text>,
  groups: ProofOnly<List<Group>>,
) -> Map<Site, Tally> {
  proved require @are_reporters_in(groups, reporters)
  claim every site, tally in result { @bears_out(tally, groups, :site(site)) }

  var tallies = Map<Site, Tally>()
  for id, reporter in reporters {
    for site in @sites_linking(id) { tallies.get_or_insert(site, Tally {}).add(id, reporter) }
  }

  tallies
}

fn Board.reporter_of(self, report: Str) -> Text {
  @reports.read(report, it => it.reporter) else panic("reports are never removed")
}

// Counts the reports in `reporters` that have the detail. So that each detail is counted once, it
// returns none unless `report` is the first of them.
fn Board.tally_if_first(
  self,
  report: Str,
  detail: Detail,
  reporters: Map<Text, Text>,
  groups: ProofOnly<List<Group>>,
) -> Tally? {
  proved require @are_reporters_in(groups, reporters)
  claim if result is some(counted) { @bears_out(counted, groups, :detail(detail)) }

  var tally = Tally {}
  for row in @reports.all_with_key(it => it.detail, detail.key()) {
    invariant @bears_out(tally, groups, :detail(detail))

    id = row.key()
    reporter = reporters.get(id) else continue
    if id < report { return none }
    tally.add(id, reporter)
  }

  tally
}

// Puts the tie in its place in the list, if it's common enough and the audience may see it.
fn Board.offer(self, edit listed: List<(Tie, Int)>, tie: Tie, tally: Tally, audience: Audience) {
  claim every (other, _) in listed {
    (any (had, _) in old listed { had == other })
      or (other == tie
        and tally.reports > 1
        and (if tie is :detail(detail) { not @records().is_harmless(detail) })
        and (audience == :analysts or tally.has_second_reporter))
  }

  if tally.reports < 2 or (audience == :everyone and not tally.has_second_reporter) { return }
  rank = (-tally.reports, tie.key())
  at = listed.partition_point(((other, reports)) => (-reports, other.key()) < rank)
  if at == max_shared_details or listed.get(at)?.0 == tie { return }
  if tie is :detail(detail) and @is_harmless(detail) { return }
  listed.insert(at, (tie, tally.reports))
  listed.truncate(max_shared_details)
}
