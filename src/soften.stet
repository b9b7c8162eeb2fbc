// Searches each site's history for soft rules, once its firm rules are settled.
import ./address { Observation }
import ./bundles { Bundle, find_bundles }
import ./learn { Findings, members_by_site }
import ./narrowing { Narrowing }
import ./pages { Pages, Trial }
import ./rules { RequiredPairs, SoftRules }
import ./tally { Threshold }

// The search of one site. No refusal is final, since ignoring more may add pairs or join
// exceptions.
type Search {
  history: [Observation],
  members: [Size],
  firm: Set<Text>,
  threshold: Threshold,
  open: List<Bundle>,  // those with no rules yet, the best supported first
  pages: Pages,
  lacking: Set<Text> = Set(),  // those that fell short, on pages that no round has touched since
}

pub fn soften(take findings: Findings, pairs_per_exception: RequiredPairs) -> Findings {
  spec before = (old findings).rules
  claim result.rules.history == before.history and result.rules.required == before.required
  claim identical(result.rules.firm, before.firm)
  claim result.rules.soft.pairs_per_exception == pairs_per_exception
  claim not result.rules.ignores_anchors()

  Findings { rules, rejections } = take findings
  var soft = SoftRules { pairs_per_exception }
  threshold = Threshold { required: rules.required, pairs_per_exception }
  for site, members in members_by_site(rules.history) {
    firm = if rules.firm.get(site) is some(own) { Set.of(own.keys()) } else { Set() }
    open = find_bundles(rules.history, members, firm, rules.required)
    if open.is_empty() { continue }

    pages = Pages.new(rules.history, members, firm)
    var search = Search { history: rules.history, members, firm, threshold, open, pages }
    while search.adopt_singly() or search.adopt_together() {}

    found = search.pages.soft_rules()
    if found.is_empty() { continue }
    soft.by_site[site] = found
    for (page, conflict) in search.pages.exceptions() { soft.exceptions[page] = conflict }
  }

  Findings {
    rejections: rejections.filter(each => not soft.has(each.site, each.parameter)),
    rules: rules.with_soft(soft) else panic("the search proposed a bad soft rule"),
  }
}

fn Search.falls_short(self, bundle: Bundle, trial: Trial) -> Bool {
  bundle.names.any(name => not @threshold.is_met_by(trial.standing(name)))
}

// The bundle itself comes first, since it may touch thousands of other rules.
fn Search.qualifies(self, bundle: Bundle, trial: Trial) -> Bool {
  not @falls_short(bundle, trial)
    and @pages.standings(trial).all((_, standing) => @threshold.is_met_by(standing))
}

// Tries each open bundle on top of the rules so far. Returns whether it adopted any.
fn Search.adopt_singly(edit self) -> Bool {
  for name in @pages.take_touched().names(@history, @members) { @lacking.swap_remove(name) }

  var qualified = List<(Bundle, Int)>()
  for bundle in @open {
    if bundle.names.all(name => @lacking.has(name)) { continue }
    trial = @pages.trial(bundle.names, bundle.holders)
    if @falls_short(bundle, trial) {
      @lacking.extend(bundle.names)
    } else if @qualifies(bundle, trial) {
      qualified.push((bundle, trial.standing(bundle.names[0]).pairs))
    }
  }

  // Two that each qualify may not do so together, and then the better supported one wins.
  qualified.sort_by(((bundle, pairs)) => (-pairs, bundle.names[0][..]))
  for (bundle, _) in qualified {
    trial = @pages.trial(bundle.names, bundle.holders)
    if @qualifies(bundle, trial) { @pages.adopt(trial) }
  }

  adopted_any = not qualified.is_empty()
  @open.retain(bundle => not @pages.ignored.has(bundle.names[0]))
  adopted_any
}

// Parameters that mostly change together may lack pairs one by one. So this tries all the open
// bundles at once, and narrows them down until the rest qualify. Returns whether it adopted any.
fn Search.adopt_together(edit self) -> Bool {
  group = @narrowed_down()
  if group.size < 2 { return false }

  holders = Set.of(group.flat_map(bundle => bundle.holders)).into_list()
  @pages.adopt(@pages.trial(group.flat_map(bundle => bundle.names), holders))
  @open.retain(bundle => not @pages.ignored.has(bundle.names[0]))
  true
}

// Drops open bundles until the rest qualify along with the soft rules so far, or none is left.
fn Search.narrowed_down(self) -> List<Bundle> {
  if @open.size < 2 { return [] }
  var ranks = Map<Text, Size>()  // the position in `open` of each parameter that's left
  for rank, bundle in @open {
    for name in bundle.names { ranks[name] = rank }
  }

  soft = @pages.ignored.difference(@firm).union(Set.of(ranks.keys()))
  pages = @members
    .group_by(at => @history[at].address.identity(name => @firm.has(name) or soft.has(name)))
    .values()
  var narrowing = Narrowing.new(@history, pages, @firm, soft, @threshold)
  while not narrowing.short.is_empty() and not ranks.is_empty() {
    suspects = narrowing.short.filter_map(name => ranks.get(name))
    dropped =
      least_supported(@bundles_at(if suspects.is_empty() { ranks.values() } else { suspects }))
    for name in dropped { ranks.swap_remove(name) }
    narrowing.drop(dropped)
  }

  @bundles_at(ranks.values())
}

fn Search.bundles_at(self, ranks: [Size]) -> List<Bundle> {
  Set.of(ranks).keys().sorted().map(rank => @open[rank])
}

// The parameter that picks the article makes others fall short with it, so a group loses only a few
// bundles at a time. This names the last one's parameters, and those of any before it that fit in a
// quarter of the holders. The group then shrinks quickly, however many parameters a site has.
fn least_supported(bundles: [Bundle]) -> List<Text> {
  var room = bundles.sum(bundle => bundle.holders.size) / 4, names = List<Text>()
  for bundle in reverse bundles {
    room -= bundle.holders.size
    if room < 0 and not names.is_empty() { break }
    names.extend(bundle.names)
  }

  names
}
