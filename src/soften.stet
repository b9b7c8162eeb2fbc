// Searches each site's history for soft rules, once its firm rules are settled.
import ./address { Observation }
import ./evidence { holders_by_name }
import ./learn { Findings, members_by_site }
import ./pages { Pages, Standing }
import ./rules { RequiredPairs, SoftRules }

// The search of one site. No refusal is final, since ignoring more may add pairs or join
// exceptions.
type Search {
  required: RequiredPairs,
  pairs_per_exception: RequiredPairs,
  holders: Map<Text, List<Size>>,
  pages: Pages,
}

pub fn soften(take findings: Findings, pairs_per_exception: RequiredPairs) -> Findings {
  Findings { rules: firm, rejections } = take findings
  var soft = SoftRules { pairs_per_exception }
  for site, members in members_by_site(firm.history) {
    ignored = if firm.by_site.get(site) is some(rules) { Set.of(rules.keys()) } else { Set() }
    pages = search_site(firm.history, members, ignored, firm.required, pairs_per_exception)
    found = pages.soft_rules()
    if found.is_empty() { continue }
    soft.by_site[site] = found
    for (page, conflict) in pages.exceptions() { soft.exceptions[page] = conflict }
  }

  Findings {
    rejections: rejections.filter(each => not soft.has(each.site, each.parameter)),
    rules: firm.with_soft(soft) else panic("the search proposed a bad soft rule"),
  }
}

fn search_site(
  history: [Observation],
  members: [Size],
  firm: Set<Text>,
  required: RequiredPairs,
  pairs_per_exception: RequiredPairs,
) -> Pages {
  holders = holders_by_name(history, members)
  pages = Pages.new(history, members, firm)
  var search = Search { required, pairs_per_exception, holders, pages }
  while search.adopt_singly() {}
  search.pages
}

fn Search.qualifies(self, standing: Standing) -> Bool {
  standing.pairs >= @required and standing.exceptions <= standing.pairs / @pairs_per_exception
}

// Tries each open parameter on top of the rules so far. Returns whether it adopted any.
fn Search.adopt_singly(edit self) -> Bool {
  var qualified = List<(Text, Int)>()
  for name in @holders.keys().filter(name => not @pages.ignored.has(name)) {
    standings = @pages.standings(@pages.trial([name], @holders[name]))
    if standings.all((_, standing) => @qualifies(standing)) {
      qualified.push((name, standings[name].pairs))
    }
  }

  // Two that each qualify may not do so together, and then the better supported one wins.
  qualified.sort_by(((name, pairs)) => (-pairs, name[..]))
  for (name, _) in qualified {
    trial = @pages.trial([name], @holders[name])
    if @pages.standings(trial).all((_, standing) => @qualifies(standing)) { @pages.adopt(trial) }
  }

  not qualified.is_empty()
}
