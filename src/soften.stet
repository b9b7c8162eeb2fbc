// Searches each site's history for soft rules, once its firm rules are settled.
import ./bundles { Bundle, find_bundles }
import ./learn { Findings, members_by_site }
import ./pages { Pages, Standing }
import ./rules { RequiredPairs, SoftRules }

// The search of one site. No refusal is final, since ignoring more may add pairs or join
// exceptions.
type Search {
  required: RequiredPairs,
  pairs_per_exception: RequiredPairs,
  open: List<Bundle>,  // those with no rules yet
  pages: Pages,
}

pub fn soften(take findings: Findings, pairs_per_exception: RequiredPairs) -> Findings {
  Findings { rules: firm, rejections } = take findings
  var soft = SoftRules { pairs_per_exception }
  for site, members in members_by_site(firm.history) {
    ignored = if firm.by_site.get(site) is some(rules) { Set.of(rules.keys()) } else { Set() }
    open = find_bundles(firm.history, members, ignored, firm.required)
    if open.is_empty() { continue }

    pages = Pages.new(firm.history, members, ignored)
    var search = Search { required: firm.required, pairs_per_exception, open, pages }
    while search.adopt_singly() {}

    found = search.pages.soft_rules()
    if found.is_empty() { continue }
    soft.by_site[site] = found
    for (page, conflict) in search.pages.exceptions() { soft.exceptions[page] = conflict }
  }

  Findings {
    rejections: rejections.filter(each => not soft.has(each.site, each.parameter)),
    rules: firm.with_soft(soft) else panic("the search proposed a bad soft rule"),
  }
}

fn Search.qualifies(self, standing: Standing) -> Bool {
  standing.pairs >= @required and standing.exceptions <= standing.pairs / @pairs_per_exception
}

// Tries each open bundle on top of the rules so far. Returns whether it adopted any.
fn Search.adopt_singly(edit self) -> Bool {
  @open.retain(bundle => not @pages.ignored.has(bundle.names[0]))
  var qualified = List<(Bundle, Int)>()
  for bundle in @open {
    standings = @pages.standings(@pages.trial(bundle.names, bundle.holders))
    if standings.all((_, standing) => @qualifies(standing)) {
      qualified.push((bundle, standings[bundle.names[0]].pairs))
    }
  }

  // Two that each qualify may not do so together, and then the better supported one wins.
  qualified.sort_by(((bundle, pairs)) => (-pairs, bundle.names[0][..]))
  for (bundle, _) in qualified {
    trial = @pages.trial(bundle.names, bundle.holders)
    if @pages.standings(trial).all((_, standing) => @qualifies(standing)) { @pages.adopt(trial) }
  }

  not qualified.is_empty()
}
