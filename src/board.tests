// These tests run generated histories on the board, and on a slow model of the rules in NOTES.md
// and README.md.
import random
import tasks
import ./campaign { Status }
import ./details { tidy_site }

// Details, sites and branches are small numbers, so that steps often share them. A step's position
// in its history is its id, and each branch has one reporter.
type Step =
  | file(branch: Int, details: List<Int>)
  | judge(report: Int, finding: Finding)
  | mark(Int)
  | withdraw(Int)
  | rule(site: Int, effect: Effect)
  | withdraw_rule(site: Int)

const detail_count = 7

// `verdicts` and `rules` are out of ten steps. One more is about a mark, and the rest are reports.
// With rules there are more details, so that a rule often joins reports that nothing else does.
table Mix    | verdicts: Int | rules: Int | legitimate_one_in: Int | details: Int     | min_found: Int {
  plain      | 3             | 0          | 3                      | detail_count     | 0
  with_rules | 2             | 3          | 2                      | 2 * detail_count | 1
}

fn random_history(seed: Int, mix: Mix) -> List<Step> {
  var rng = random.new(seed), history = List<Step>(), reports = List<Int>()
  for at in 0..40 {
    (roll, site, marked) = (rng.below(10), rng.below(3), rng.below(3))
    if roll < mix.verdicts and rng.choice(reports) is some(report) {
      is_legitimate = rng.below(mix.legitimate_one_in) == 0
      history.push(:judge(report, if is_legitimate { :legitimate } else { :scam }))
    } else if roll == mix.verdicts {
      history.push(if rng.below(2) == 0 { :mark(marked) } else { :withdraw(marked) })
    } else if mix.rules > 0 and roll <= mix.verdicts + mix.rules {
      effect = Effect.all[rng.below(Effect.all.size)]
      history.push(if rng.below(3) > 0 { :rule(site, effect) } else { :withdraw_rule(site) })
    } else {
      count = mix.min_found + rng.below(3 - mix.min_found)
      found = List.filled_by(count, _ => rng.below(mix.details))
      history.push(:file(rng.below(4), Set.of(found).keys()))
      reports.push(at)
    }
  }

  history
}

fn each_history(seed: Int) -> List<Step> { random_history(seed, each(Mix.all)) }

// Details are on these in turn. The first is a subdomain of the second.
const hosts: List<Text> = ["x.a.com", "a.com", "b.com", "c.com"]

fn id_of(step: Int) -> Text { step.zero_pad(3) }
fn site_of(number: Int) -> Site { tidy_site(hosts[number]) else panic("it's a host") }

fn detail_of(number: Int) -> Detail {
  tidy(:web, "{number}.{hosts[number % hosts.size]}") else panic("it's an address")
}

fn Board.take_step(edit self, position: Int, step: Step) {
  (id, at) = (id_of(position), Moment.epoch())
  match step {
    :file(branch, found) => @file(id, Report {
      reporter: "{branch}",
      branch: "{branch}",
      at,
      details: found.map(detail_of),
    })
    :judge(report, finding) => {
      verdict = Verdict { report: id_of(report), finding, advice: "", analyst: "ida", at }
      @post_verdict(id, verdict, List.filled_by(position, id_of))
    }
    :mark(number) => if @mark_on(detail_of(number)) is none {
      @mark_harmless(id, Mark { detail: detail_of(number), analyst: "ida", at })
    }
    :withdraw(number) => if @mark_on(detail_of(number)) is some((mark, _)) {
      @withdraw_mark(id, mark)
    }
    :rule(site, effect) => if @rule_on(site_of(site)) is none {
      @add_rule(id, SiteRule { site: site_of(site), effect, analyst: "ida", at })
    }
    :withdraw_rule(site) => if @rule_on(site_of(site)) is some((rule, _)) {
      @withdraw_rule(id, rule)
    }
  }
}

// All that can be seen of a report's place on the board.
data Outcome {
  campaign: Text,
  reports: Int,
  branches: Int,
  status: Status,
  verdict: Text?,
  is_in_warning: Bool,
}

fn Board.outcomes(self) -> List<Outcome> {
  warned =
    @reports_in(@campaigns.all_by(it => it.warning).values().flat_map(it => it.widespread_scams()))
  expect @campaigns.all().values().sum(it => it.reports()) == @reports.size()
  @reports.all().keys().map(id => {
    found = @campaign_of(id)
    Outcome {
      campaign: found.id(),
      reports: found.reports(),
      branches: found.branches().size,
      status: found.status(),
      verdict: @ruling_for(id)?.verdict,
      is_in_warning: warned.has(id),
    }
  })
}

// The model keeps a verdict for each report, and knows nothing of groups or splits.
data Sighting { id: Int, branch: Int, details: List<Int>, campaign: Int, verdict: Int? = none }

// The marks, and each site's rule with the step that made it.
data Settings { marked: Set<Int> = Set(), rules: Map<Int, (Int, Effect)> = Map() }

fn settings_after_each(history: [Step]) -> List<Settings> {
  var settings = Settings {}, timeline = List<Settings>()
  for now, step in history {
    match step {
      :mark(detail) => settings.marked.add(detail)
      :withdraw(detail) => settings.marked.retain(it => it != detail)
      :rule(site, effect) => if not settings.rules.has(site) {
        settings.rules[site] = (now, effect)
      }
      :withdraw_rule(site) => settings.rules.retain((it, _) => it != site)
      :file(_, _) | :judge(_, _) => {}
    }

    timeline.push(settings)
  }

  timeline
}

fn model_covers(site: Int, detail: Int) -> Bool {
  host = detail % hosts.size
  host == site or (host == 0 and site == 1)
}

fn Settings.has_rule_over(self, detail: Int, effect: Effect) -> Bool {
  @rules.any((site, rule) => rule.1 == effect and model_covers(site, detail))
}

fn Settings.is_harmless(self, detail: Int) -> Bool {
  @marked.has(detail) or @has_rule_over(detail, :harmless)
}

// Joins the campaigns of all the reports that have any of these details.
fn connect(edit sightings: List<Sighting>, details: [Int]) {
  touched =
    sightings.filter(it => it.details.any(found => details.has(found))).map(it => it.campaign)
  oldest = touched.min() else return
  for edit sighting in sightings {
    if touched.has(sighting.campaign) { sighting.campaign = oldest }
  }
}

fn says(history: [Step], sighting: Sighting, finding: Finding) -> Bool {
  sighting.verdict is some(at) and history[at] is :judge(_, found) and found == finding
}

fn are_opposed(history: [Step], fellows: [Sighting]) -> Bool {
  fellows.any(it => says(history, it, :scam)) and fellows.any(it => says(history, it, :legitimate))
}

fn model_status(history: [Step], fellows: [Sighting]) -> Status {
  if are_opposed(history, fellows) { return :disputed }
  if fellows.all(it => says(history, it, :scam)) { return :scam }
  if fellows.all(it => says(history, it, :legitimate)) { :legitimate } else { :unreviewed }
}

fn branch_count(sightings: [Sighting]) -> Int { Set.of(sightings.map(it => it.branch)).size }

fn model_outcomes(history: [Step]) -> List<Outcome> {
  timeline = settings_after_each(history)
  var sightings = List<Sighting>()
  for now, step in history {
    if step is :file(branch, details) {
      sightings.push(Sighting { id: now, branch, details, campaign: now })
    }

    // A detail is treated as never having linked before it was last harmless, and a rule that was
    // withdrawn as never having been made.
    linking = Set.of(sightings.flat_map(it => it.details))
      .keys()
      .filter(detail => timeline[now..].all(it => not it.is_harmless(detail)))
    for detail in linking { connect(edit sightings, [detail]) }
    for site, (made, effect) in timeline[timeline.size - 1].rules {
      if effect == :link and made <= now {
        connect(edit sightings, linking.filter(detail => model_covers(site, detail)))
      }
    }

    earlier = copy sightings
    for edit sighting in sightings {
      fellows = earlier.filter(it => it.campaign == sighting.campaign)
      if step is :judge(report, _) and fellows.any(it => it.id == report) {
        sighting.verdict = now
      } else if fellows.any(it => says(history, it, :scam)) and not are_opposed(history, fellows) {
        sighting.verdict = fellows.filter_map(it => it.verdict).max()
      }
    }
  }

  sightings.map(sighting => {
    fellows = sightings.filter(it => it.campaign == sighting.campaign)
    Outcome {
      campaign: id_of(sighting.campaign),
      reports: fellows.size,
      branches: branch_count(fellows),
      status: model_status(history, fellows),
      verdict: sighting.verdict.map(id_of),
      is_in_warning: says(history, sighting, :scam)
        and branch_count(fellows.filter(it => it.verdict == sighting.verdict)) >= 3,
    }
  })
}

test "the board agrees with the model after every step" (seed: Int) {
  history = each_history(seed)
  var board = Board()
  for at, step in history {
    board.take_step(at, step)
    expect board.outcomes() == model_outcomes(history[..at + 1])
  }
}

// This goes by what the board showed at the time, so a later split can't excuse anything.
test "a report is only legitimate if it was in the campaign when an analyst said so" (seed: Int) {
  var board = Board(), covered = Set<(Text, Text)>()
  for at, step in each_history(seed) {
    if step is :judge(examined, _) {
      for report in board.reports_in(board.campaign_of(id_of(examined)).groups) {
        covered.add((id_of(at), report))
      }
    }

    board.take_step(at, step)
    for report in board.reports.all().keys() {
      if board.ruling_for(report) is some(Ruling { verdict, finding: :legitimate }) {
        expect covered.has((verdict, report))
      }
    }
  }
}

test "a report with no verdict is always in one of the analysts' queues" (seed: Int) {
  var board = Board()
  for at, step in each_history(seed) {
    board.take_step(at, step)
    queued = ["unreviewed", "disputed"]
      .flat_map(status => board.campaigns.all_by(it => it.status).under(status).values())
      .flat_map(it => board.reports_in(it.groups))
    expect board.reports.all().keys().all(id => board.ruling_for(id) is not none or queued.has(id))
  }
}

fn board_after(history: [Step]) -> Board {
  var board = Board()
  for at, step in history { board.take_step(at, step) }
  board
}

test "marking a detail harmless gives the board on which no report ever had it" (seed: Int) {
  (history, harmless) = (each_history(seed), seed.floor_mod(detail_count))
  without = history.map(step => match step {
    :file(branch, found) => Step.file(branch, found.filter(detail => detail != harmless))
    else => step
  })

  expect board_after(history + [:mark(harmless)]).outcomes() == board_after(without).outcomes()
}

test "withdrawing a link rule gives the board on which it was never made" (seed: Int) {
  history = random_history(seed, :with_rules)
  for site, (made, effect) in settings_after_each(history)[history.size - 1].rules {
    if effect != :link { continue }
    var without = copy history
    for at in made..history.size {
      if history[at] is :rule(ruled, _) and ruled == site { without[at] = :withdraw_rule(site) }
    }

    expect board_after(history + [:withdraw_rule(site)]).outcomes()
      == board_after(without).outcomes()
  }
}

test "a harmless rule gives the board on which no report had an address on its site" (seed: Int) {
  (history, site) = (random_history(seed, :with_rules), seed.floor_mod(3))
  without = history.map(step => match step {
    :file(branch, found) =>
      Step.file(branch, found.filter(detail => not model_covers(site, detail)))
    else => step
  })

  expect board_after(history + [:withdraw_rule(site), :rule(site, :harmless)]).outcomes()
    == board_after(without).outcomes()
}

test "the addresses that one withdrawal frees link at once, also when they're replayed" {
  // On b.com, a chain leads from a scam to a legitimate report, and another from a second scam.
  chain: List<Step> = [:file(0, [2, 3]), :file(1, [2, 6]), :file(2, [6, 10]), :file(3, [10])]
  (scam, legitimate) = each((1, 4), (4, 1), (2, 4))
  history = [Step.rule(2, :harmless)] + chain + [
    Step.file(0, [14, 7]),
    :file(1, [14]),
    :judge(scam, :scam),
    :judge(legitimate, :legitimate),
    :judge(5, :scam),
    :withdraw_rule(2),
  ]

  replays: List<Step> = each([], [:mark(3), :mark(7)])
  outcomes = board_after(history + replays).outcomes()
  expect outcomes[..4].all(it => it.status == :disputed and it.reports == 4)
  expect outcomes[..4].filter_map(it => it.verdict).sorted() == [id_of(7), id_of(8)]
  expect outcomes[4..].all(it => it.verdict == id_of(9) and it.reports == 2)
}

// Earlier builds gave everyone in an undisputed campaign its newest verdict.
fn Board.spread_verdicts(edit self) {
  for found in @campaigns.all().values().filter(it => it.status() != :disputed) {
    newest = found.groups.filter_map(group => group.ruling).max_by(ruling => ruling.verdict)
    @gather([found.id()], ruling: newest)
  }
}

test "a board on which legitimate verdicts spread is brought up to date" (seed: Int) {
  (history, saved_steps) = (random_history(seed, :plain), each(10, 20, 30, 40))
  var board = Board()
  for at in 0..saved_steps {
    board.take_step(at, history[at])
    board.spread_verdicts()
  }

  for id in board.campaigns_with_legitimate_verdicts() { board.replay_campaign_of(id) }
  expect board.outcomes() == model_outcomes(history[..saved_steps])
  for at in saved_steps..history.size { board.take_step(at, history[at]) }
  expect board.outcomes() == model_outcomes(history)
}

test "an id is only new enough if it follows every report, verdict, rule and withdrawal" {
  last = each(Step.file(0, []), :judge(0, :scam), :withdraw(0), :rule(0, :link), :withdraw_rule(2))
  board = board_after([:file(0, [0]), :mark(0), :rule(2, :harmless), last])
  expect not board.is_newest(id_of(2)) and not board.is_newest(id_of(3))
  expect board.is_newest(id_of(4))
}

test "a detail is counted once for each report that has it, and isn't shared with itself" {
  board = board_after([:file(0, [0, 1, 2, 2]), :file(1, [1, 0]), :file(2, [1, 3])])
  expect board.shared_details(board.campaign_of(id_of(0)).groups, :analysts)
    == [(:detail(detail_of(1)), 3), (:detail(detail_of(0)), 2)]
}

fn Board.file_as(edit self, reporter: Str, position: Int, take details: List<Detail>) {
  @file(id_of(position), Report(reporter, branch: "elm", at: Moment.epoch(), details: details))
}

fn Board.model_shared_details(self, groups: [Group], audience: Audience) -> List<(Tie, Int)> {
  linked = @site_rules.all().values().filter(it => it.effect == :link).map(it => it.site)
  var reporters = Map<Tie, List<Text>>()
  for report in @reports_in(groups).map(id => @report(id)) {
    details = Set.of(report.details).keys().filter(detail => not @is_harmless(detail))
    sites = linked.filter(site => details.any(detail => site.covers(detail)))
    for tie in details.map(it => Tie.detail(it)) + sites.map(it => Tie.site(it)) {
      reporters.get_or_insert(tie, []).push(report.reporter)
    }
  }

  reporters.retain((_, names) => {
    (if audience == :everyone { Set.of(names).size } else { names.size }) > 1
  })

  counts = reporters.map((tie, names) => (copy tie, Int(names.size)))
  counts.sorted_by(((tie, count)) => (-count, tie.key()))
}

test "shared details agree with a plain count, for a campaign and for each of its groups" (
  seed: Int,
) {
  var rng = random.new(seed), board = board_after([:file(0, [0])])
  for at in 1..400 {
    reporter = rng.below(3)
    match rng.below(200) {
      0 => board.take_step(at, :judge(0, :legitimate))
      1 => board.take_step(at, :mark(1 + rng.below(9)))
      2 | 3 => board.take_step(at, :rule(rng.below(hosts.size), :link))
      4 => board.take_step(at, :rule(1 + rng.below(hosts.size - 1), :harmless))
      else => {
        // Everyone has 0, each reporter has one of their own, and the rest range from common to
        // rare.
        found = [0, 1 + reporter] + [2, 20, 200, 200].map(choices => 4 + rng.below(choices))
        board.file_as("{reporter}", at, found.map(detail_of))
      }
    }
  }

  (all, max_bytes) = (board.campaign_of(id_of(0)).groups, each(0, 10_000, 1_000_000))
  for groups in [all[..], all[..1], all[1..]] {
    for audience in Audience.all {
      expect board.shared_details(groups, audience, max_bytes)
        == board.model_shared_details(groups, audience).first_items(100)
    }
  }
}

test "listing shared details takes little memory, however often each was reported" {
  // Their details come to 10 MB. As in a request, the tallies get a quarter of the memory.
  (copies, path) = (each(1, 2, 3, 10, 100, 200), "a".repeat(1_000))
  var board = Board()
  for at in 0..200 {
    links = List.filled_by(50, i => as_shown(:web, "a.co/{i}/{at % (200 / copies)}/{path}"))
    board.file_as("{at % 7}", at, [detail_of(0)] + links)
  }

  groups = board.campaign_of(id_of(0)).groups
  for audience in Audience.all {
    listed = tasks.isolated(
      limits: tasks.Limits { memory: 2 << 20 },
      () => board.shared_details(groups, audience, max_bytes: 500_000),
    )
    expect listed[0] == (:detail(detail_of(0)), 200)
  }
}

test "suggestions agree with a plain count, however little memory they get" (seed: Int) {
  history = random_history(seed, :with_rules)
  (board, settings) = (board_after(history), settings_after_each(history)[history.size - 1])
  filed = history.filter_map(step => if step is :file(_, found) { found } else { none })
  outcomes = model_outcomes(history)
  var expected = List<Suggestion>()
  for domain in 1..hosts.size {
    counted = List.filled_by(filed.size, at => at).filter(at => filed[at].any(detail => {
      model_covers(domain, detail)
        and not settings.is_harmless(detail)
        and not settings.has_rule_over(detail, :separate)
    }))

    campaigns = Set.of(counted.map(at => outcomes[at].campaign)).size
    if campaigns > 1 {
      expected.push(Suggestion { site: site_of(domain), campaigns, reports: counted.size })
    }
  }

  expect board.suggestions(each(0, 250, 1_000_000)) == expected.sorted_by(it => -it.campaigns)
}

test "only the first 100 suggestions are given, and finding them takes little memory" {
  var board = Board()
  for at in 0..200 {
    links = List.filled_by(100, i => as_shown(:web, "{at / 2 * 100 + i}{"a".repeat(200)}.com/{at}"))
    board.file_as("ann", at, links + [as_shown(:web, "z.com/{at}")])
  }

  found = tasks.isolated(limits: tasks.Limits { memory: 2 << 20 }, () => board.suggestions(500_000))
  names = List.filled_by(10_000, i => "{i}{"a".repeat(200)}.com").sorted()
  expect found.map(it => it.site.key()) == ["z.com"] + names[..99]
}

// The positions, among all the reports, of those that a lookup counts.
fn model_matches(history: [Step], detail: Int, asker: Asker) -> List<Int> {
  settings = settings_after_each(history)[history.size - 1]
  if settings.is_harmless(detail) { return [] }
  filed = history.filter_map(step => if step is :file(branch, found) {
    ("{branch}", found)
  } else {
    none
  })

  linking = List.filled_by(2 * detail_count, it => it).filter(it => not settings.is_harmless(it))
  var families: List<List<Int>> = [[detail]], matches = Set<Int>()
  for site, (_, effect) in settings.rules {
    if effect == :link and model_covers(site, detail) {
      families.push(linking.filter(it => model_covers(site, it)))
    }
  }

  for family in families {
    found = List.filled_by(filed.size, at => at).filter(at => filed[at].1.any(it => family.has(it)))
    reporters = Set.of(found.map(at => filed[at].0))
    if asker.audience == :analysts or reporters.has(asker.id) or reporters.size > 1 {
      matches.extend(found)
    }
  }

  matches.keys().sorted()
}

fn model_verdict(history: [Step], outcomes: [Outcome], matches: [Int], asker: Asker) -> Text? {
  reporters = history.filter_map(step => if step is :file(branch, _) { "{branch}" } else { none })
  own = List.filled_by(outcomes.size, at => at).filter(at => reporters[at] == asker.id)
  given = matches.filter_map(at => {
    verdict = try outcomes[at].verdict
    is_new = own.all(it => outcomes[it].verdict != verdict)
    if is_new and outcomes[at].status == :disputed { return none }
    if history[try verdict.to_int()] is :judge(_, :scam) { verdict } else { none }
  })

  given.max()
}

test "lookups agree with the model, whoever asks" (seed: Int) {
  history = each_history(seed)[..each(10, 25, 40)]
  board = board_after(history)
  (ids, outcomes) = (board.reports.all().keys(), model_outcomes(history))
  tellers = List.filled_by(5, it => Asker { id: "{it}", audience: :everyone })
  for asker in tellers + [Asker { id: "ida", audience: :analysts }] {
    // Nobody reports the last few.
    for detail in 0..2 * detail_count + hosts.size {
      expected = model_matches(history, detail, asker)
      found = board.matching_reports(detail_of(detail), asker)
      expect found.sorted() == expected.map(at => ids[at])
      expect board.scam_verdict_among(found, asker)
        == model_verdict(history, outcomes, expected, asker)
    }
  }
}

test "the reports that match a lookup can be in two campaigns" {
  // Both rules cover the address that's looked up, but only the first covers the IP address.
  var board = Board()
  for at, name in ["192.0.2.7", "2.7"] {
    site = tidy_site(name) else panic("it's a host")
    board.add_rule(id_of(3 * at), SiteRule {
      site,
      effect: :link,
      analyst: "ida",
      at: Moment.epoch(),
    })

    board.file_as("ann", 3 * at + 1, [as_shown(:web, name)])
    board.take_step(3 * at + 2, :judge(3 * at + 1, :scam))
  }

  ann = Asker { id: "ann", audience: :everyone }
  found = board.matching_reports(as_shown(:web, "x.192.0.2.7"), ann)
  expect board.campaigns.size() == 2 and found == [id_of(1), id_of(4)]
  expect board.scam_verdict_among(found, ann) == id_of(5)
}

test "rules and their withdrawals cover a host with many labels" {
  links =
    ["{"a.".repeat(100)}x.a.com/1", "{"b.".repeat(100)}x.a.com/2"].map(it => as_shown(:web, it))
  var board = Board()
  for at, link in links { board.file_as("ann", at, [link]) }
  board.take_step(2, :rule(1, :link))
  board.take_step(3, :rule(0, :harmless))
  expect board.is_harmless(links[0]) and board.campaigns.size() == 2

  // The verdict came before the withdrawal, so a replay mustn't let it overrule the other.
  for at, step in [Step.judge(0, :scam), :judge(1, :legitimate), :withdraw_rule(0)] {
    board.take_step(4 + at, step)
  }

  board.replay_campaign_of(id_of(0))
  expect board.campaign_of(id_of(0)).status() == :disputed
}

test "an analyst can name a saved detail that would now be tidied differently" {
  (shown, saved) = ("mycu[.]org/%7Ehelp", as_shown(:web, "mycu.org/%7Ehelp"))
  var board = Board()
  expect board.detail_named(:web, shown) == tidy(:web, "mycu.org/~help")
  board.file("a", Report("ann", branch: "elm", at: Moment.epoch(), details: [saved]))
  expect board.detail_named(:web, shown) == saved
}

test "a lookup names such a detail too, unless that would give it away" {
  (shown, saved) = ("mycu[.]org/%7Ehelp", as_shown(:web, "mycu.org/%7Ehelp"))
  (ann, cat) = (Asker { id: "ann", audience: :everyone }, Asker { id: "cat", audience: :everyone })
  var board = Board()
  board.file_as("ann", 0, [saved])
  expect board.detail_asked_about(:web, shown, ann) == saved
  expect board.detail_asked_about(:web, shown, cat) == tidy(:web, "mycu.org/~help")
  board.file_as("bob", 1, [saved])
  expect board.detail_asked_about(:web, shown, cat) == saved
}
