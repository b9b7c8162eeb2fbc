// Searches each site's history for the parameters that it ignores.
part rivals

import ./address { Observation }
import ./evidence { holders_by_name }
import ./merging { Merging }
import ./narrowing { widest_supported }
import ./rules { Pair, Proposal, RequiredPairs, Rules }

// Why a parameter can't be ignored on top of its site's rules.
pub type Reason = conflict(Pair) | too_few_pairs(Size)

pub data Rejection { site: Text, parameter: Text, reason: Reason }

// Every parameter of every site has a rule or a rejection. Both are sorted by site and parameter.
pub data Findings { rules: Rules, rejections: List<Rejection> }

type Verdict = adopted(List<Pair>) | rejected(Reason)

// The search of one site. A conflict is final, since ignoring more only merges more. But a
// parameter with too few pairs is still *open*, and may gain some as others are ignored.
type Search {
  history: [Observation],
  members: [Size],
  required: RequiredPairs,
  holders: Map<Text, List<Size>>,
  merging: Merging,
  verdicts: Map<Text, Verdict>,
  held_back: Set<Text> = Set(),  // those that can't be adopted yet
}

pub fn learn(take history: List<Observation>, required: RequiredPairs) -> Findings {
  claim result.rules.history == old history and result.rules.required == required
  claim result.rules.soft.pairs_per_exception is none and result.rules.soft.by_site.is_empty()
  claim not result.rules.ignores_fragments()

  var proposal: Proposal = Map(), rejections = List<Rejection>()
  for site, members in members_by_site(history) {
    for parameter, verdict in search_site(history, members, required) {
      match verdict {
        :adopted(pairs) => proposal.get_or_insert(site, Map()).set(parameter, pairs)
        :rejected(reason) => rejections.push(Rejection { site, parameter, reason })
      }
    }
  }

  rules = Rules.adopt(history, required, proposal) else panic("the search proposed a bad rule")
  Findings { rules, rejections }
}

// Sorts the observations and leaves out repeats, so that neither can affect the findings.
pub fn members_by_site(history: [Observation]) -> Map<Text, List<Size>> {
  var members = List<Size>.filled_by(history.size, at => at)
  members.sort_by(at => sort_key(history[at]))
  members.dedup_by(at => sort_key(history[at]))
  members.group_by(at => history[at].address.parts.site)
}

fn sort_key(seen: Observation) -> (Str, Str, Str) {
  (seen.address.parts.site, seen.address.text, seen.fingerprint)
}

// Searches again whenever a rival takes over a rule, since other rules may come or go with it.
fn search_site(
  history: [Observation],
  members: [Size],
  required: RequiredPairs,
) -> Map<Text, Verdict> {
  var search = Search.new(history, members, required)
  search.adopt_all()
  var favored: List<Set<Text>> = [search.merging.ignored], outcomes = List<Map<Text, Verdict>>()
  loop {
    outcomes.push(search.verdicts)
    winners = search.winners()

    // Mostly it's the last outcome that comes up again. If a winner costs the site other rules, the
    // comparisons may go round in a circle, and then the most rules win.
    if favored.find(winners) is some(start) {
      return outcomes[start..].max_by(verdicts => verdicts.count((_, each) => each is :adopted(_)))
        else panic("each search has an outcome")
    }

    search = Search.new(history, members, required)
    search.held_back = Set.of(search.holders.keys()).difference(winners)
    search.adopt_all()
    search.held_back.clear()
    search.adopt_all()
    favored.push(winners)
  }
}

fn Search.new(history: [Observation], members: [Size], required: RequiredPairs) -> Search {
  holders = holders_by_name(history, members)
  verdicts = Map.of(holders.keys().sorted(), name => (name, Verdict.rejected(:too_few_pairs(0))))
  merging = Merging.new(history, members)
  Search { history, members, required, holders, merging, verdicts }
}

// There may be a round for each parameter, so it only tries again those that the last one touched.
fn Search.adopt_all(edit self) {
  var names = @open_names()
  while @adopt_singly(names) or @adopt_together() {
    touched = @merging.take_changed().names(@history, @members)
    names = touched.keys().filter(name => @is_open(name)).sorted()
  }
}

fn Search.is_open(self, name: Str) -> Bool { @verdicts[name] is :rejected(:too_few_pairs(_)) }

fn Search.open_names(self) -> List<Text> { @verdicts.keys().filter(name => @is_open(name)) }

// Tries these open parameters on top of the rules so far, which the first time means alone. Returns
// whether it adopted any.
fn Search.adopt_singly(edit self, names: [Text]) -> Bool {
  var supported = List<(Text, List<Pair>)>()
  for name in names {
    match @merging.trial(name, @holders[name]) {
      :conflict(pair) => @verdicts[name] = :rejected(:conflict(pair))
      :safe(pairs) if pairs.size < @required or @held_back.has(name) =>
        @verdicts[name] = :rejected(:too_few_pairs(pairs.size))
      :safe(pairs) => supported.push((name, pairs))
    }
  }

  // Two that are each safe may not be safe together, and then the better supported one wins.
  supported.sort_by(((_, pairs)) => -pairs.size)
  for (name, pairs) in supported {
    conflict = @merging.ignore(name, @holders[name])
    @verdicts[name] = if conflict is some(pair) {
      :rejected(:conflict(pair))
    } else {
      :adopted(pairs)
    }
  }

  not supported.is_empty()
}

// Parameters that always change at the same time, as the utm_ tags do, have no pairs one by one. So
// this tries all the open ones at once, and narrows them down until the rest are both supported and
// safe. Returns whether it adopted any.
fn Search.adopt_together(edit self) -> Bool {
  var names =
    @open_names().filter(name => @holders[name].size >= @required and not @held_back.has(name))
  loop {
    supported = widest_supported(@history, @members, @merging.ignored, names, @required)
    if supported.is_empty() { return false }

    var attempt = copy @merging
    names.clear()
    for (name, _) in supported {
      if attempt.ignore(name, @holders[name]) is none { names.push(name) }
    }

    if names.size == supported.size {
      @merging = attempt
      for (name, pairs) in supported { @verdicts[name] = :adopted(pairs) }
      return true
    }
  }
}
