// Two parameters are *rivals* if either is safe to ignore, but not both. A search adopts whichever
// has its pairs first, so they're compared again once the site's other rules are known.
part of learn

// How one search ended, and the parameters that it favored.
data Outcome { favored: Set<Text>, statuses: Map<Text, Status> }

fn Outcome.rule_count(self) -> Int { @statuses.count((_, status) => status is :adopted(_)) }

// Whenever a rival takes over a rule, other rules may come or go with it. So this searches again,
// favoring the winners, until it would only repeat a search. Returns the statuses that stand.
fn settle_rivals(
  history: [Observation],
  members: [Size],
  required: RequiredPairs,
) -> Map<Text, Status> {
  var search = Search.run(history, members, required), outcomes = List<Outcome>()

  // The first search favored nothing, and counts as having favored the rules that it found.
  var favored = search.merging.ignored
  loop {
    outcomes.push(Outcome { favored, statuses: search.statuses })
    winners = search.winners()
    if final_outcome(outcomes, winners) is some(outcome) { return outcome.statuses }

    search = Search.run(history, members, required, favored: winners)
    favored = winners
  }
}

// Returns none if no search has favored these winners yet. Mostly the last one did, and it stands.
// But if a winner costs the site other rules, the comparisons may go round in a circle, and then
// the outcome on it with the most rules stands.
fn final_outcome(outcomes: [Outcome], winners: Set<Text>) -> read Outcome? {
  start = try outcomes.find_where(outcome => outcome.favored == winners)
  outcomes[start..].max_by(outcome => outcome.rule_count())
}

// Returns the parameters that are ignored once each has given way to any rival that beats it. Every
// comparison is on top of the winners of those before it.
fn Search.winners(take self) -> Set<Text> {
  for incumbent, rivals in @rivals() {
    @merging.heed(incumbent, @holders[incumbent])
    contenders = ([incumbent] + rivals).filter_map(name => {
      if @merging.ignored.has(name) { return none }
      :safe(pairs) = @merging.trial(name, @holders[name]) else return none
      (name, pairs.size)
    })

    (winner, _) = contenders.min_by(((name, pairs)) => (-pairs, name[..]))
      else panic("the incumbent is still safe")
    if @merging.ignore(winner, @holders[winner]) is not none { panic("its trial was safe") }
  }

  @merging.ignored
}

// Returns the rejected parameters that may be rivals of each ignored one, since the conflict that
// rejected them depends on it.
fn Search.rivals(self) -> Map<Text, List<Text>> {
  var rivals = Map<Text, List<Text>>()
  for name, status in @statuses {
    :conflict(pair) = status else continue
    for other, _ in holders_by_name(@history, [pair.first, pair.second]) {
      if @merging.ignored.has(other) and @depends_on(pair, name, other) {
        rivals.get_or_insert(other, []).push(name)
      }
    }
  }

  rivals
}

// Whether the pair would stay apart if `name` were ignored in place of `other`.
fn Search.depends_on(self, pair: Pair, name: Str, other: Str) -> Bool {
  identities = [pair.first, pair.second].map(at => {
    @history[at].address.identity(
      each => each == name or (each != other and @merging.ignored.has(each))
    )
  })

  identities[0] != identities[1]
}
