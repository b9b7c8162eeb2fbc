// Searches each site's history for the parameters that it ignores.
part rivals

import ./address { Observation }
import ./evidence { holders_by_name }
import ./merging { Merging }
import ./rules { FirmRules, Pair, RequiredPairs, Rules }
import ./support { widest_supported }

// Why a parameter can't be ignored on top of its site's rules.
pub type Reason = conflict(Pair) | too_few_pairs(Size)

pub data Rejection { site: Text, parameter: Text, reason: Reason }

// Every parameter of every site has a rule or a rejection. Both are sorted by site and parameter.
pub data Findings { rules: Rules, rejections: List<Rejection> }

// Where a parameter stands in a search. A conflict is final, since ignoring more only merges more.
// An *open* parameter is safe so far, with this many pairs, and may gain some as others are
// ignored.
type Status = adopted(List<Pair>) | conflict(Pair) | open(pairs: Size)

// One search of one site. When it has ended, every open parameter has too few pairs.
type Search {
  history: [Observation],
  members: [Size],
  required: RequiredPairs,
  holders: Map<Text, List<Size>>,
  merging: Merging,
  statuses: Map<Text, Status>,  // sorted by parameter
}

pub fn learn(take history: List<Observation>, required: RequiredPairs) -> Findings {
  claim result.rules.history == old history and result.rules.required == required
  claim result.rules.soft.pairs_per_exception is none and result.rules.soft.by_site.is_empty()
  claim not result.rules.ignores_anchors()

  var proposal: FirmRules = Map(), rejections = List<Rejection>()
  for site, members in members_by_site(history) {
    for parameter, status in settle_rivals(history, members, required) {
      match status {
        :adopted(pairs) => proposal.get_or_insert(site, Map()).set(parameter, pairs)
        :conflict(pair) => rejections.push(Rejection { site, parameter, reason: :conflict(pair) })
        :open(pairs) =>
          rejections.push(Rejection { site, parameter, reason: :too_few_pairs(pairs) })
      }
    }
  }

  rules = Rules.adopt(history, required, proposal) else panic("the search proposed a bad rule")
  Findings { rules, rejections }
}

// Sorts the observations and leaves out repeats, so that neither can affect the findings.
pub fn members_by_site(history: [Observation]) -> Map<Text, List<Size>> {
  var members = List<Size>.filled_by(history.size, at => at)
  members.sort_by(at => sort_key(history[at]))
  members.dedup_by(at => sort_key(history[at]))
  members.group_by(at => history[at].address.parts.site)
}

fn sort_key(seen: Observation) -> (Str, Str, Str) {
  (seen.address.parts.site, seen.address.text, seen.fingerprint)
}

// Adopts all the rules that it can. Any `favored` parameters get their turn first, so that no other
// can keep them out.
fn Search.run(
  history: [Observation],
  members: [Size],
  required: RequiredPairs,
  favored: Set<Text> = Set(),
) -> Search {
  from history, members

  holders = holders_by_name(history, members)
  statuses = Map.of(holders.keys().sorted(), name => (name, Status.open(0)))
  merging = Merging.new(history, members)
  var search = Search { history, members, required, holders, merging, statuses }
  if not favored.is_empty() { search.adopt_all(name => favored.has(name)) }
  search.adopt_all(_ => true)
  search
}

// There may be a round for each parameter, so it only tries again those that the last one touched.
fn Search.adopt_all(edit self, may_adopt: fn(Str) -> Bool) {
  var names = @open_names()
  while @adopt_singly(names, may_adopt) or @adopt_together(may_adopt) {
    touched = @merging.take_touched().names(@history, @members)
    names = touched.keys().filter(name => @is_open(name)).sorted()
  }
}

fn Search.is_open(self, name: Str) -> Bool { @statuses[name] is :open(_) }

fn Search.open_names(self) -> List<Text> { @statuses.keys().filter(name => @is_open(name)) }

// Tries these open parameters on top of the rules so far, which the first time means alone. One
// that it may not adopt stays open, unless it has a conflict. Returns whether it adopted any.
fn Search.adopt_singly(edit self, names: [Text], may_adopt: fn(Str) -> Bool) -> Bool {
  var supported = List<(Text, List<Pair>)>()
  for name in names {
    match @merging.trial(name, @holders[name]) {
      :conflict(pair) => @statuses[name] = :conflict(pair)
      :safe(pairs) if pairs.size >= @required and may_adopt(name) => supported.push((name, pairs))
      :safe(pairs) => @statuses[name] = :open(pairs.size)
    }
  }

  // Two that are each safe may not be safe together. The better supported one gets the rule in this
  // search, but `settle_rivals` compares them again and may overturn that.
  supported.sort_by(((_, pairs)) => -pairs.size)
  for (name, pairs) in supported {
    conflict = @merging.ignore(name, @holders[name])
    @statuses[name] = if conflict is some(pair) { :conflict(pair) } else { :adopted(pairs) }
  }

  not supported.is_empty()
}

// Parameters that always change at the same time, as the utm_ tags do, have no pairs one by one. So
// this tries all the open ones at once, and narrows them down until the rest are both supported and
// safe. Returns whether it adopted any.
fn Search.adopt_together(edit self, may_adopt: fn(Str) -> Bool) -> Bool {
  var names = @open_names().filter(name => @holders[name].size >= @required and may_adopt(name))
  loop {
    supported = widest_supported(@history, @members, @merging.ignored, names, @required)
    if supported.is_empty() { return false }

    var attempt = copy @merging
    names.clear()
    for (name, _) in supported {
      if attempt.ignore(name, @holders[name]) is none { names.push(name) }
    }

    if names.size == supported.size {
      @merging = attempt
      for (name, pairs) in supported { @statuses[name] = :adopted(pairs) }
      return true
    }
  }
}
