// One site's observations, grouped into pages by its firm rules and its soft rules so far. Trying
// more looks only at the addresses that have them, and at a few of each page that those would join.
import ./address { Identity, Observation }
import ./evidence { Standing, find_conflict, find_differences, one_per_document }
import ./rules { Pair, SoftRule }

pub type Pages {
  history: [Observation],
  pub readonly ignored: Set<Text>,  // the parameters with a rule of either kind
  pages: Map<Identity, Page>,
  tallies: Map<Text, Tally>,  // one for each soft rule
}

type Page {
  // Enough of its observations to show any conflict or difference with another page's.
  witnesses: List<Size>,
  conflict: Pair? = none,
  differences: List<(Text, Pair)> = [],  // the soft rules' parameters that differ on it
}

// What the pages say of a soft rule, or a change in that. A document may have pairs on several
// pages, and counts until the last of them becomes an exception.
type Tally { pages_by_document: Map<Text, Int> = Map(), exceptions: Int = 0 }

// What would come of ignoring some more parameters.
pub type Trial {
  replaced: Set<Identity> = Set(),
  merged: Map<Identity, Page> = Map(),
  changes: Map<Text, Tally>,  // for those parameters, and for the soft rules on the same pages
}

// No two of `members` may have both the same address and the same fingerprint, and the firm rules
// may make no conflict.
pub fn Pages.new(history: [Observation], members: [Size], firm: Set<Text>) -> Pages {
  var pages = Map<Identity, Page>()
  for at in members {
    identity = history[at].address.identity(name => firm.has(name))
    edit page = pages.get_or_insert(identity, Page { witnesses: [] })
    if page.witnesses.size < 2 { page.witnesses.push(at) }
  }

  Pages { history, ignored: firm, pages, tallies: Map() }
}

// A page with no conflict is all one document or all one address, so any two of it show all that
// another observation could conflict with.
fn Page.new(history: [Observation], members: [Size], is_soft: fn(Str) -> Bool) -> Page {
  conflict = find_conflict(history, members)
  differences = find_differences(history, members, is_soft)
  var witnesses = Set.of(members.first_items(2))
  if conflict is some(pair) { witnesses.extend([pair.first, pair.second]) }
  for (_, pair) in differences { witnesses.extend([pair.first, pair.second]) }
  Page { witnesses: witnesses.into_list(), conflict, differences }
}

// `holders` are the members that have any of these parameters.
pub fn Pages.trial(self, names: [Text], holders: [Size]) -> Trial {
  tried = Set.of(names)
  var trial = Trial { changes: Map.of(names, name => (name, Tally {})) }
  for identity, arrivals in holders.group_by(
    at => @history[at].address.identity(name => tried.has(name) or @ignored.has(name))
  ) {
    var members = List<Size>()
    joining = arrivals.map(at => @history[at].address.identity(name => @ignored.has(name)))
    for part in [identity] + joining {
      if @pages.get(part) is some(page) and trial.replaced.add(part) {
        members.extend(page.witnesses)
        trial.count(@history, page, -1)
      }
    }

    page = Page.new(@history, members, name => tried.has(name) or @tallies.has(name))
    trial.count(@history, page, 1)
    trial.merged[identity] = page
  }

  trial
}

fn Trial.count(edit self, history: [Observation], page: Page, times: Int) {
  for (name, pair) in page.differences {
    edit change = @changes.get_or_insert(name, Tally {})
    if page.conflict is none {
      change.pages_by_document.get_or_insert(history[pair.first].fingerprint, 0) += times
    } else {
      change.exceptions += times
    }
  }
}

// Returns how each rule that the trial adds or touches would stand after it.
pub fn Pages.standings(self, trial: Trial) -> Map<Text, Standing> {
  var standings = Map<Text, Standing>()
  for name, change in trial.changes {
    standings[name] = if @tallies.get(name) is some(tally) {
      tally.after(change)
    } else {
      Tally {}.after(change)
    }
  }

  standings
}

fn Tally.after(self, change: Tally) -> Standing {
  var pairs = @pages_by_document.size
  for document, added in change.pages_by_document {
    before = @pages_by_document.get(document) else 0
    if before == 0 and added > 0 { pairs += 1 }
    if before > 0 and before + added == 0 { pairs -= 1 }
  }

  Standing { pairs, exceptions: @exceptions + change.exceptions }
}

// The trial has to be of the pages as they are now.
pub fn Pages.adopt(edit self, take trial: Trial) {
  for identity in trial.replaced { @pages.swap_remove(identity) }
  for (identity, page) in trial.merged.into_list() { @pages[identity] = page }
  for name, change in trial.changes {
    @ignored.add(name)
    edit tally = @tallies.get_or_insert(name, Tally {})
    tally.exceptions += change.exceptions
    for document, added in change.pages_by_document {
      edit count = tally.pages_by_document.get_or_insert(document, 0)
      count += added
      if count == 0 { tally.pages_by_document.swap_remove(document) }
    }
  }
}

// Returns the soft rules, sorted by parameter.
pub fn Pages.soft_rules(self) -> Map<Text, SoftRule> {
  var rules = Map.of(@tallies.keys().sorted(), name => (name, SoftRule {}))
  for identity, page in @pages {
    for (name, pair) in page.differences {
      edit rule = rules[name]
      if page.conflict is none { rule.pairs.push(pair) } else { rule.exceptions.add(identity) }
    }
  }

  for _, edit rule in rules { rule.pairs = one_per_document(@history, rule.pairs) }
  rules
}

// Returns each exception, with a conflict that's on it.
pub fn Pages.exceptions(self) -> List<(Identity, Pair)> {
  @pages.filter_map((identity, page) => (copy identity, try page.conflict))
}
