// What happens to verdicts when campaigns join. Nothing here knows why they were linked.
import json { Json }

pub type Finding = scam | legitimate
pub Finding is Json

// The verdict that a group's reporters get. Ids of verdicts and reports sort by age.
pub data Ruling { verdict: Text, finding: Finding }

// Reports that share one verdict, or have none. Its id is that of one of them.
pub data Group {
  id: Text,
  ruling: Ruling?,
  reports: Int,
  branches: Set<Text>,
  first_report: Text,
  last_report: Text,
}

pub fn Group.of_report(id: Str, branch: Str) -> Group {
  Group {
    id,
    ruling: none,
    reports: 1,
    branches: Set.of([Text(branch)]),
    first_report: id,
    last_report: id,
  }
}

// A campaign is one group, unless a legitimate verdict stands in it. Then each group that had a
// verdict stays as it was, and the reports that had none wait together in a last group.
pub data Campaign { groups: List<Group> } where groups.size > 0

pub type Status = unreviewed | scam | legitimate | disputed
pub Status is Json

pub fn has_finding(groups: [Group], finding: Finding) -> Bool {
  groups.any(group => group.ruling?.finding == finding)
}

pub fn Campaign.status(self) -> Status {
  match (has_finding(@groups, :scam), has_finding(@groups, :legitimate)) {
    (false, false) => :unreviewed
    (true, false) => :scam
    (false, true) => if @groups.any(group => group.ruling is none) {
      :unreviewed
    } else {
      :legitimate
    }
    (true, true) => :disputed
  }
}

// A campaign is named after its oldest report, so its id doesn't depend on how it came together.
pub fn Campaign.id(self) -> Text { first_report(@groups) }

pub fn Campaign.last_report(self) -> Text { last_report(@groups) }
pub fn Campaign.reports(self) -> Int { @groups.sum(group => group.reports) }
pub fn Campaign.branches(self) -> Set<Text> { branches(@groups) }

const branches_for_warning = 3

// The groups that every branch is warned about.
pub fn Campaign.widespread_scams(self) -> List<Group> {
  claim every group in result {
    @groups.has(group) and group.ruling?.finding == :scam and group.branches.size >= 3
  }

  claim every group in @groups {
    if group.ruling?.finding == :scam and group.branches.size >= 3 { result.has(group) }
  }

  @groups.filter(
    group => group.ruling?.finding == :scam and group.branches.size >= branches_for_warning
  )
}

fn first_report(groups: [Group]) -> Text {
  groups.map(group => group.first_report).min() else panic("a campaign has a group")
}

fn last_report(groups: [Group]) -> Text {
  groups.map(group => group.last_report).max() else panic("a campaign has a group")
}

fn branches(groups: [Group]) -> Set<Text> {
  claim every branch: Text {
    result.has(branch) == any group in groups { group.branches.has(branch) }
  }

  var all = Set<Text>()
  for group in groups { all.add_all(group.branches) }
  all
}

// Whether `whole` has all of its parts' reports and branches, and no others.
pub spec fn is_merger(whole: Group, parts: [Group]) -> Bool {
  whole.reports == parts.sum(group => group.reports)
    and (every branch: Text {
      whole.branches.has(branch) == any group in parts { group.branches.has(branch) }
    })
    and (any group in parts { group.id == whole.id })
    and (any group in parts { group.first_report == whole.first_report })
    and (any group in parts { group.last_report == whole.last_report })
    and every group in parts {
      whole.first_report <= group.first_report and group.last_report <= whole.last_report
    }
}

pub spec fn has_distinct_ids(groups: [Group]) -> Bool {
  every i in 0..groups.size {
    every j in 0..groups.size { i == j or groups[i].id != groups[j].id }
  }
}

// Where a group's reports went. If it's gone, it was merged into the last one.
pub spec fn Campaign.heir_of(self, id: Text) -> Group {
  opaque

  claim any group in @groups { identical(group, result) }
  claim if any group in @groups { group.id == id } {
    result.id == id
  } else {
    identical(result, @groups[@groups.size - 1])
  }

  @groups[@groups.find_where(group => group.id == id) else (@groups.size - 1)]
}

// Whether each group is the merger of the parts that it's the heir of.
pub spec fn Campaign.is_made_of(self, parts: [Group]) -> Bool {
  has_distinct_ids(@groups) and every group in @groups {
    is_merger(group, parts.filter(it => @heir_of(it.id).id == group.id))
  }
}

// A group with a verdict is its own heir, and the last group is the heir of those with none.
pub spec fn Campaign.holds_apart(self, group: Group) -> Bool {
  heir = @heir_of(group.id)
  heir.ruling == group.ruling
    and heir.id == if group.ruling is none { @groups[@groups.size - 1].id } else { group.id }
}

pub spec fn has_legitimate(groups: [Group]) -> Bool {
  any group in groups { group.ruling?.finding == :legitimate }
}

// Makes one campaign from the groups of several.
pub fn join(groups: [Group]) -> Campaign {
  require groups.size > 0
  spec stay_apart = has_legitimate(groups)

  // Opposite verdicts go to an analyst.
  claim (result.status() == :disputed)
    == (stay_apart and any group in groups { group.ruling?.finding == :scam })

  // Where there's a legitimate verdict, no verdict gains or loses a report or a branch.
  claim if stay_apart {
    every group in result.groups { group.ruling is none or groups.has(group) }
  }

  claim if stay_apart {
    every group in groups { group.ruling is none or result.groups.has(group) }
  }

  // Otherwise everyone gets the same verdict, and nobody's is reversed or withdrawn.
  claim if not stay_apart { result.groups.size == 1 }
  claim if not stay_apart {
    every group in groups {
      group.ruling is none or result.groups[0].ruling?.finding == group.ruling?.finding
    }
  }

  // Of several scam verdicts, the newest wins.
  claim if not stay_apart {
    every group in groups {
      if group.ruling is some(had) {
        result.groups[0].ruling is some(won) and won.verdict >= had.verdict
      }
    }
  }

  // No report or branch is lost, even if it has to wait in a dispute.
  claim result.groups.sum(group => group.reports) == groups.sum(group => group.reports)
  claim if not stay_apart { is_merger(result.groups[0], groups) }
  claim if stay_apart and any group in groups { group.ruling is none } {
    result.groups.last() is some(last)
      and last.ruling is none
      and is_merger(last, groups.filter(group => group.ruling is none))
  }

  claim if has_distinct_ids(groups) { result.is_made_of(groups) }
  claim if has_distinct_ids(groups) and stay_apart {
    every group in groups { result.holds_apart(group) }
  }

  // A join never makes a verdict up.
  claim every joined in result.groups {
    joined.ruling is none or any group in groups { group.ruling == joined.ruling }
  }

  if not has_finding(groups, :legitimate) {
    newest = groups.filter_map(group => group.ruling).max_by(ruling => ruling.verdict)
    return Campaign { groups: [merged(groups, newest)] }
  }

  var kept = groups.filter(group => group.ruling is not none)
  waiting = groups.filter(group => group.ruling is none)
  if not waiting.is_empty() { kept.push(merged(waiting, none)) }
  divided = Campaign { groups: kept }
  proof if has_distinct_ids(groups) {
    prove has_distinct_ids(groups.filter(group => group.ruling is not none))
    prove has_distinct_ids(divided.groups)
    divided_is_made_of(groups, divided)
  }

  divided
}

proof fn divided_is_made_of(parts: [Group], divided: Campaign) {
  spec last = divided.groups[divided.groups.size - 1]
  spec waiting = parts.filter(group => group.ruling is none)

  require has_distinct_ids(parts), has_distinct_ids(divided.groups)
  require every group in parts {
    if group.ruling is none {
      last.ruling is none
    } else {
      any kept in divided.groups { identical(kept, group) }
    }
  }

  require every kept in divided.groups {
    if kept.ruling is none {
      identical(kept, last) and is_merger(kept, waiting)
    } else {
      any group in parts { identical(kept, group) }
    }
  }

  claim every group in parts { divided.holds_apart(group) }
  claim divided.is_made_of(parts)

  prove every group in parts {
    identical(divided.heir_of(group.id), if group.ruling is none { last } else { group })
  }

  prove every kept in divided.groups {
    is_merger(kept, parts.filter(it => divided.heir_of(it.id).id == kept.id))
  } by {
    inherited = parts.filter(it => divided.heir_of(it.id).id == kept.id)
    if kept.ruling is none {
      prove every group in parts {
        (divided.heir_of(group.id).id == kept.id) == (group.ruling is none)
      }

      prove identical(inherited, waiting)
    } else {
      prove every group in inherited { identical(group, kept) }
      prove has_distinct_ids(inherited)
      prove inherited.size > 0
      prove if inherited.size > 1 { inherited[0].id == inherited[1].id }
      prove identical(inherited, [kept])
    }
  }
}

// Gives every report the one verdict, which ends any dispute.
pub fn settle(groups: [Group], ruling: Ruling) -> Campaign {
  require groups.size > 0
  claim result.groups.size == 1 and result.groups[0].ruling == ruling
  claim result.is_made_of(groups)

  Campaign { groups: [merged(groups, ruling)] }
}

pub data OppositeVerdict {}

// A campaign can change while an analyst is reading it. So they have to name each verdict that
// they're reversing, and can't reverse one that they haven't seen.
pub fn Campaign.check_overrules(self, finding: Finding, overrules: [Text]) {
  claim fails == any group in @groups {
    group.ruling is some(ruling) and ruling.finding != finding and not overrules.has(ruling.verdict)
  }

  for group in @groups {
    ruling = group.ruling else continue
    if ruling.finding != finding and not overrules.has(ruling.verdict) { fail OppositeVerdict {} }
  }
}

// The largest group lends its id, so that the fewest reports have to move.
fn merged(groups: [Group], ruling: Ruling?) -> Group {
  claim is_merger(result, groups) and result.ruling == ruling

  largest = groups.max_by(group => group.reports) else panic("a campaign has a group")
  Group {
    id: largest.id,
    ruling,
    reports: groups.sum(group => group.reports),
    branches: branches(groups),
    first_report: first_report(groups),
    last_report: last_report(groups),
  }
}
