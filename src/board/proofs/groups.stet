// What the tables of members and campaigns mean, and how `gather` changes that.
part of board

type Campaigns = Table<Text, Campaign, InMemory, CampaignIndexes>

spec fn has_group(campaigns: Campaigns, key: Text, id: Text) -> Bool {
  campaigns.row(key) is some(campaign) and any group in campaign.groups { group.id == id }
}

// The key of the campaign that has this group.
spec fn home_of(campaigns: Campaigns, id: Text) -> Text? {
  opaque

  claim if result is some(key) { has_group(campaigns, key, id) }
  claim if result is none {
    every key: Text { not has_group(campaigns, key, id) }
  }

  campaigns.entries().first_where(((key, _)) => has_group(campaigns, key, id))?.0
}

spec fn saved_group(campaigns: Campaigns, id: Text) -> Group? {
  opaque

  claim (result is none) == (home_of(campaigns, id) is none)
  claim if result is some(found) {
    found.id == id
      and home_of(campaigns, id) is some(key)
      and campaigns.row(key) is some(campaign)
      and any group in campaign.groups { identical(group, found) }
  }

  campaign = try campaigns.row(try home_of(campaigns, id))
  campaign.groups[try campaign.groups.find_where(group => group.id == id)]
}

// Each group is found by its id, and only a campaign with a legitimate verdict has more than one.
spec fn are_sound(campaigns: Campaigns) -> Bool {
  every key: Text {
    if campaigns.row(key) is some(campaign) {
      (campaign.groups.size == 1 or has_legitimate(campaign.groups))
        and has_distinct_ids(campaign.groups)
        and every group in campaign.groups {
          home_of(campaigns, group.id) == key
            and identical(saved_group(campaigns, group.id), some(group))
        }
    }
  }
}

spec fn Board.campaign_key(self, report: Text) -> Text? {
  home_of(@campaigns, try @members.row(report))
}

pub spec fn Board.group_of(self, report: Text) -> Group? {
  saved_group(@campaigns, try @members.row(report))
}

pub spec fn Board.ruling_of(self, report: Text) -> Ruling? { @group_of(report)?.ruling }

pub spec fn Board.are_together(self, one: Text, other: Text) -> Bool {
  @campaign_key(one) is not none and @campaign_key(one) == @campaign_key(other)
}

pub spec fn Board.share_group(self, one: Text, other: Text) -> Bool {
  @members.row(one) is not none and @members.row(one) == @members.row(other)
}

pub spec fn Board.size_of_group(self, id: Text) -> Int {
  @reports.entries().count(((report, _)) => @members.row(report) == id)
}

// Whether the group's count and branches are those of its reports.
spec fn Board.is_summed_up_by(self, group: Group) -> Bool {
  @members.row(group.id) == group.id
    and group.reports == @size_of_group(group.id)
    and every branch: Text {
      group.branches.has(branch) == any report: Text {
        @members.row(report) == group.id and @reports.row(report)?.branch == branch
      }
    }
}

// `loose` is the groups that have been taken out, to be made into a campaign.
spec fn Board.has_sound_groups_with(self, loose: [Group]) -> Bool {
  are_sound(@campaigns)
    and has_distinct_ids(loose)
    and (every id: Text {
      if saved_group(@campaigns, id) is some(group) { @is_summed_up_by(group) }
    })
    and (every group in loose {
      home_of(@campaigns, group.id) is none and @is_summed_up_by(group)
    })
    and every report: Text {
      if @members.row(report) is some(id) {
        @reports.row(report) is not none
          and (home_of(@campaigns, id) is not none or any group in loose { group.id == id })
      }
    }
}

pub spec fn Board.has_sound_groups(self) -> Bool { @has_sound_groups_with([]) }

spec fn Board.has_records_of(self, was: Board) -> Bool {
  identical(@reports, was.reports)
    and identical(@verdicts, was.verdicts)
    and identical(@marks, was.marks)
    and identical(@withdrawals, was.withdrawals)
    and identical(@site_rules, was.site_rules)
    and identical(@site_withdrawals, was.site_withdrawals)
    and identical(@site_links, was.site_links)
}

spec fn Board.is_newcomer(self, group: Group) -> Bool {
  @members.row(group.id) is none
    and @reports.row(group.id) is some(report)
    and group.ruling is none
    and group.reports == 1
    and every branch: Text { group.branches.has(branch) == (branch == report.branch) }
}

spec fn Board.is_key_of_any(self, key: Text?, reports: [Text]) -> Bool {
  key is not none and any report in reports { @campaign_key(report) == key }
}

// Whether these reports' campaigns are gone, and `groups` is what they had.
spec fn Board.has_taken(self, was: Board, reports: [Text], groups: [Group]) -> Bool {
  has_distinct_ids(groups)
    and (every report in reports { was.members.row(report) is not none })
    and (every key: Text {
      if was.is_key_of_any(key, reports) {
        @campaigns.row(key) is none
      } else {
        identical(@campaigns.row(key), was.campaigns.row(key))
      }
    })
    and (every group in groups {
      identical(saved_group(was.campaigns, group.id), some(group))
        and was.is_key_of_any(home_of(was.campaigns, group.id), reports)
    })
    and every id: Text {
      if was.is_key_of_any(home_of(was.campaigns, id), reports) {
        any group in groups { group.id == id }
      }
    }
}

// Whether the campaign has been added, and the reports of each of its parts are with its heir.
spec fn Board.has_saved(self, was: Board, parts: [Group], key: Text, campaign: Campaign) -> Bool {
  has_added(was.campaigns, @campaigns, key, campaign) and every report: Text {
    if was.members.row(report) is some(id) and any group in parts { group.id == id } {
      @members.row(report) == campaign.heir_of(id).id
    } else {
      @members.row(report) == was.members.row(report)
    }
  }
}

spec fn has_added(was: Campaigns, now: Campaigns, key: Text, campaign: Campaign) -> Bool {
  was.row(key) is none
    and identical(now.row(key), some(campaign))
    and every other: Text { other == key or identical(now.row(other), was.row(other)) }
}

// The arguments of a call of `gather`.
data Gathering { reports: List<Text>, newcomer: Text?, ruling: Ruling? }

spec fn Board.is_gathered(self, gathering: Gathering, report: Text) -> Bool {
  gathering.newcomer == report or any other in gathering.reports { @are_together(other, report) }
}

spec fn Board.gathers_finding(self, gathering: Gathering, finding: Finding) -> Bool {
  any report: Text {
    @is_gathered(gathering, report) and @ruling_of(report)?.finding == finding
  }
}

spec fn Board.keeps_apart(self, gathering: Gathering) -> Bool {
  gathering.ruling is none and @gathers_finding(gathering, :legitimate)
}

spec fn Board.is_merged(self, gathering: Gathering, report: Text) -> Bool {
  @is_gathered(gathering, report) and (@ruling_of(report) is none or not @keeps_apart(gathering))
}

spec fn Board.is_newest_in(self, gathering: Gathering, ruling: Ruling?) -> Bool {
  (ruling is none or any report: Text {
    @is_gathered(gathering, report) and @ruling_of(report) == ruling
  })
    and every report: Text {
      if @is_gathered(gathering, report) and @ruling_of(report) is some(had) {
        ruling is some(newest) and newest.verdict >= had.verdict
      }
    }
}

// What `gather` does, as reporters see it.
spec fn Board.has_gathered(self, was: Board, gathering: Gathering) -> Bool {
  (every one: Text {
    every other: Text {
      @are_together(one, other)
        == (was.are_together(one, other)
          or (was.is_gathered(gathering, one) and was.is_gathered(gathering, other)))
    }
  })
    and (every one: Text {
      every other: Text {
        @share_group(one, other)
          == (was.share_group(one, other)
            or (was.is_merged(gathering, one) and was.is_merged(gathering, other)))
      }
    })
    and every report: Text {
      if not was.is_gathered(gathering, report) or was.keeps_apart(gathering) {
        @ruling_of(report) == was.ruling_of(report)
      } else if gathering.ruling is not none {
        @ruling_of(report) == gathering.ruling
      } else {
        was.is_newest_in(gathering, @ruling_of(report))
      }
    }
}

proof fn taking_leaves_the_rest(was: Board, now: Board, reports: [Text], groups: [Group]) {
  require are_sound(was.campaigns), now.has_taken(was, reports, groups)
  claim every id: Text {
    if was.is_key_of_any(home_of(was.campaigns, id), reports) {
      home_of(now.campaigns, id) is none
    } else {
      is_left_alone(was.campaigns, now.campaigns, id)
    }
  }

  claim are_sound(now.campaigns)
}

spec fn is_left_alone(was: Campaigns, now: Campaigns, id: Text) -> Bool {
  home_of(now, id) == home_of(was, id) and identical(saved_group(now, id), saved_group(was, id))
}

spec fn Board.is_in_any(self, report: Text, groups: [Group]) -> Bool {
  any group in groups { @members.row(report) == group.id }
}

// Whether `parts` are the groups of the reports that are being gathered, and the rest are as they
// were.
spec fn Board.has_set_aside(self, was: Board, gathering: Gathering, parts: [Group]) -> Bool {
  (every group in parts { @members.row(group.id) == group.id }) and every report: Text {
    was.is_gathered(gathering, report) == @is_in_any(report, parts)
      and (every group in parts {
        if @members.row(report) == group.id { was.ruling_of(report) == group.ruling }
      })
      and @members.row(report)
        == (if gathering.newcomer == report { some(report) } else { was.members.row(report) })
      and if not @is_in_any(report, parts) {
        @campaign_key(report) == was.campaign_key(report)
          and @ruling_of(report) == was.ruling_of(report)
      }
  }
}

// Whether just the parts' reports are in this campaign, and the rest are as they were.
spec fn Board.has_moved(self, was: Board, parts: [Group], key: Text, campaign: Campaign) -> Bool {
  every report: Text {
    if was.members.row(report) is some(id) and was.is_in_any(report, parts) {
      @campaign_key(report) == key and @ruling_of(report) == campaign.heir_of(id).ruling
    } else {
      @campaign_key(report) != key
        and @campaign_key(report) == was.campaign_key(report)
        and @ruling_of(report) == was.ruling_of(report)
    }
  }
}

proof fn adding_leaves_the_rest(was: Campaigns, now: Campaigns, key: Text, campaign: Campaign) {
  require are_sound(was), has_added(was, now, key, campaign), has_distinct_ids(campaign.groups)
  require campaign.groups.size == 1 or has_legitimate(campaign.groups)
  require every group in campaign.groups { home_of(was, group.id) is none }
  claim every id: Text {
    (any group in campaign.groups { group.id == id }) or is_left_alone(was, now, id)
  }

  claim every group in campaign.groups {
    home_of(now, group.id) == key and identical(saved_group(now, group.id), some(group))
  }

  claim are_sound(now)
}

proof fn sizes_add_up(board: Board, parts: [Group]) {
  require has_distinct_ids(parts),
    every group in parts { group.reports == board.size_of_group(group.id) }
  claim parts.sum(group => group.reports)
    == board.reports.entries().count(((report, _)) => board.is_in_any(report, parts))

  if parts.last() is some(last) {
    others = parts[..parts.size - 1]
    sizes_add_up(board, others)
  }
}

proof fn merger_sums_up(was: Board, now: Board, whole: Group, parts: [Group]) {
  require identical(now.reports, was.reports), is_merger(whole, parts), has_distinct_ids(parts)
  require every group in parts { was.is_summed_up_by(group) }
  require every report: Text {
    (now.members.row(report) == whole.id) == was.is_in_any(report, parts)
  }

  claim now.is_summed_up_by(whole)

  sizes_add_up(was, parts)
}

proof fn saving_keeps_groups_sound(
  was: Board,
  now: Board,
  parts: [Group],
  key: Text,
  campaign: Campaign,
) {
  require was.has_sound_groups_with(parts),
    now.has_records_of(was),
    now.has_saved(was, parts, key, campaign)
  require campaign.is_made_of(parts), campaign.groups.size == 1 or has_legitimate(campaign.groups)
  claim now.has_sound_groups()
  claim now.has_moved(was, parts, key, campaign)

  prove every group in campaign.groups {
    any it in parts { it.id == group.id }
  }

  adding_leaves_the_rest(was.campaigns, now.campaigns, key, campaign)
  prove every group in campaign.groups { now.is_summed_up_by(group) } by {
    merger_sums_up(was, now, group, parts.filter(it => campaign.heir_of(it.id).id == group.id))
  }
}

spec fn merges_unless_kept_apart(parts: [Group], campaign: Campaign, given: Ruling?) -> Bool {
  every one in parts {
    every other in parts {
      (campaign.heir_of(one.id).id == campaign.heir_of(other.id).id)
        == (one.id == other.id
          or given is not none
          or not has_legitimate(parts)
          or (one.ruling is none and other.ruling is none))
    }
  }
}

// What `join` and `settle` claim of each part's verdict.
spec fn passes_rulings_on(parts: [Group], campaign: Campaign, given: Ruling?) -> Bool {
  every group in parts {
    ruling = campaign.heir_of(group.id).ruling
    if given is not none {
      ruling == given
    } else if has_legitimate(parts) {
      ruling == group.ruling
    } else {
      (ruling is none or any other in parts { other.ruling == ruling }) and every other in parts {
        if other.ruling is some(had) { ruling is some(won) and won.verdict >= had.verdict }
      }
    }
  }
}

proof fn saving_ends_the_gathering(
  was: Board,
  taken: Board,
  now: Board,
  gathering: Gathering,
  parts: [Group],
  key: Text,
  campaign: Campaign,
) {
  require taken.has_set_aside(was, gathering, parts), now.has_moved(taken, parts, key, campaign)
  require passes_rulings_on(parts, campaign, gathering.ruling)
  require campaign.is_made_of(parts), now.has_saved(taken, parts, key, campaign)
  require merges_unless_kept_apart(parts, campaign, gathering.ruling)
  require if gathering.newcomer is some(id) { was.members.row(id) is none }
  claim now.has_gathered(was, gathering)

  prove every group in parts {
    was.is_gathered(gathering, group.id) and was.ruling_of(group.id) == group.ruling
  }

  prove every finding: Finding {
    was.gathers_finding(gathering, finding)
      == any group in parts { group.ruling?.finding == finding }
  }

  prove every group in campaign.groups {
    any it in parts { it.id == group.id }
  }

  prove every one: Text {
    every other: Text {
      now.share_group(one, other)
        == (was.share_group(one, other)
          or (was.is_merged(gathering, one) and was.is_merged(gathering, other)))
    }
  } by {
    cases taken.is_in_any(one, parts), taken.is_in_any(other, parts)
  }
}
