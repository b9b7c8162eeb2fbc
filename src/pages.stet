// One site's observations, grouped into pages by its firm rules and its soft rules so far. Trying
// more looks only at the addresses that have them, and at a few of each page that those would join.
import ./address { Identity, Observation }
import ./evidence { find_conflict, find_differences, one_per_document }
import ./rules { Pair, SoftRule }
import ./tally { Standing, Tally }
import ./touched { Touched }

// Four of a page's observations show any conflict or new difference with another page's. The rest
// only give a wider choice of pairs, and all of them would be thousands on a page of timestamps.
const max_witnesses = 16

pub type Pages {
  history: [Observation],
  pub readonly ignored: Set<Text>,  // the parameters with a rule of either kind
  pages: Map<Identity, WitnessedPage>,
  tallies: Map<Text, Tally>,  // one for each soft rule
  touched: Touched = Touched.new(),
}

// A page that only ever grows, so a few of its observations, its *witnesses*, can stand for it.
// They are its first two, then those of its conflict, and then those of its differences until there
// are `max_witnesses`. So they may not show every difference, as `all_witnesses` does.
type WitnessedPage {
  witnesses: List<Size>,
  conflict: Pair? = none,
  differences: Map<Text, Pair> = Map(),  // the soft rules' parameters that differ on it
}

// What would come of ignoring some more parameters. The `merged` pages have only the differences
// that their witnesses show, and the `adjustments` are for the parameters of those.
pub type Trial {
  replaced: Set<Identity> = Set(),
  merged: Map<Identity, WitnessedPage> = Map(),
  adjustments: Map<Text, Tally>,
}

// No two of `members` may have both the same address and the same fingerprint, and the firm rules
// may make no conflict.
pub fn Pages.new(history: [Observation], members: [Size], firm: Set<Text>) -> Pages {
  var pages = Map<Identity, WitnessedPage>()
  for at in members {
    identity = history[at].address.identity(name => firm.has(name))
    edit page = pages.get_or_insert(identity, WitnessedPage { witnesses: [] })
    if page.witnesses.size < 2 { page.witnesses.push(at) }
  }

  Pages { history, ignored: firm, pages, tallies: Map() }
}

// A page with no conflict is all one document or all one address, so any two of it show all that
// another observation could conflict with.
fn WitnessedPage.new(
  history: [Observation],
  members: [Size],
  is_soft: fn(Str) -> Bool,
) -> WitnessedPage {
  conflict = find_conflict(history, members)
  differences = find_differences(history, members, is_soft)
  var witnesses = Set.of(members.first_items(2))
  if conflict is some(pair) { witnesses.extend([pair.first, pair.second]) }
  for (_, pair) in differences { witnesses.extend([pair.first, pair.second]) }
  WitnessedPage {
    witnesses: witnesses.keys().first_items(max_witnesses),
    conflict,
    differences: Map.of_pairs(differences),
  }
}

// Enough of its observations to show every one of its differences.
fn WitnessedPage.all_witnesses(self) -> List<Size> {
  var all = Set.of(@witnesses)
  for _, pair in @differences { all.extend([pair.first, pair.second]) }
  all.into_list()
}

// `holders` are the members that have any of these parameters.
pub fn Pages.trial(self, names: [Text], holders: [Size]) -> Trial {
  tried = Set.of(names)
  var trial = Trial { adjustments: Map.of(names, name => (name, Tally.new())) }
  for identity, arrivals in holders.group_by(
    at => @history[at].address.identity(name => tried.has(name) or @ignored.has(name))
  ) {
    // The page that they join keeps its differences, so it's enough to look at a few of it.
    var members = List<Size>()
    if @pages.get(identity) is some(joined) {
      trial.replaced.add(identity)
      members.extend(joined.witnesses)
    }

    for at in arrivals {
      part = @history[at].address.identity(name => @ignored.has(name))
      if @pages.get(part) is some(page) and trial.replaced.add(part) {
        members.extend(page.all_witnesses())
        for name, _ in page.differences { count(edit trial.adjustments, @history, page, name, -1) }
      }
    }

    page = WitnessedPage.new(@history, members, name => tried.has(name) or @tallies.has(name))
    for name, _ in page.differences {
      count(edit trial.adjustments, @history, page, name, 1)
      if @pages.get(identity) is some(joined) and joined.differences.has(name) {
        count(edit trial.adjustments, @history, joined, name, -1)
      }
    }

    trial.merged[identity] = page
  }

  trial
}

// Counts a page in or out of the tally of a parameter that differs on it.
fn count(
  edit adjustments: Map<Text, Tally>,
  history: [Observation],
  page: WitnessedPage,
  name: Str,
  times: Int,
) {
  edit adjustment = adjustments.get_or_insert(name, Tally.new())
  adjustment.count_page(history[page.witnesses[0]].fingerprint, page.conflict is not none, times)
}

// A page that becomes an exception affects the tallies of all its differences. They may be many, so
// a trial leaves them until here.
fn Pages.all_adjustments(self, trial: Trial) -> Map<Text, Tally> {
  var adjustments = copy trial.adjustments
  for identity, page in trial.merged {
    joined = @pages.get(identity) else continue
    if page.conflict is none or joined.conflict is not none { continue }
    for name, _ in joined.differences {
      if page.differences.has(name) { continue }
      count(edit adjustments, @history, joined, name, -1)
      count(edit adjustments, @history, page, name, 1)
    }
  }

  adjustments
}

// Returns how one of the parameters that were tried would stand.
pub fn Trial.standing(self, name: Str) -> Standing { @adjustments[name].standing() }

// Returns how each rule that the trial adds or affects would stand after it.
pub fn Pages.standings(self, trial: Trial) -> Map<Text, Standing> {
  var standings = Map<Text, Standing>()
  for name, adjustment in @all_adjustments(trial) {
    standings[name] = if @tallies.get(name) is some(tally) {
      tally.standing_after(adjustment)
    } else {
      adjustment.standing()
    }
  }

  standings
}

// The trial has to be of the pages as they are now.
pub fn Pages.adopt(edit self, take trial: Trial) {
  for name, adjustment in @all_adjustments(trial) {
    @ignored.add(name)
    @tallies.get_or_insert(name, Tally.new()).adjust(adjustment)
  }

  for identity, page in trial.merged {
    if not @looks_the_same(identity, page) { @touched.add(identity) }
  }

  @replace_pages(trial)
}

// A page that no trial can move looks the same to a new parameter, until it gains a conflict.
fn Pages.looks_the_same(self, identity: Identity, merged: WitnessedPage) -> Bool {
  identity.parameters.is_empty()
    and @pages.get(identity) is some(joined)
    and joined.witnesses.size >= 2
    and (joined.conflict is none) == (merged.conflict is none)
}

// A page that others join keeps the differences that the trial didn't look at. They're moved and
// not copied, since there may be thousands.
fn Pages.replace_pages(edit self, take trial: Trial) {
  for identity in trial.replaced {
    var joined = @pages.swap_remove(identity) else panic("the trial is of these pages")
    edit page = trial.merged.get(identity) else continue
    for name, pair in page.differences { joined.differences.set(name, pair) }
    page.differences = joined.differences
  }

  for (identity, page) in trial.merged.into_list() { @pages[identity] = page }
}

// Returns where a parameter with no rule may stand differently than it did before the last call.
pub fn Pages.take_touched(edit self) -> Touched { replace(edit @touched, Touched.new()) }

// Returns the soft rules, sorted by parameter.
pub fn Pages.soft_rules(self) -> Map<Text, SoftRule> {
  var rules = Map.of(@tallies.keys().sorted(), name => (name, SoftRule {}))
  for identity, page in @pages {
    for name, pair in page.differences {
      edit rule = rules[name]
      if page.conflict is none { rule.pairs.push(pair) } else { rule.exceptions.add(identity) }
    }
  }

  for _, edit rule in rules { rule.pairs = one_per_document(@history, rule.pairs) }
  rules
}

// Returns each exception, with a conflict that's on it.
pub fn Pages.exceptions(self) -> List<(Identity, Pair)> {
  @pages.filter_map((identity, page) => (copy identity, try page.conflict))
}
