// Finds what the history says for and against ignoring a parameter. One document may have been seen
// under a great many addresses, so nothing here goes through all of their pairs.
import ./address { Observation }
import ./rules { Pair }

// Returns two of these observations that differ in both address and fingerprint, if any do.
pub fn find_conflict(history: [Observation], members: [Size]) -> Pair? {
  first = try members.first()
  other_address =
    try members.first_where(at => history[at].address.text != history[first].address.text)
  other_document =
    try members.first_where(at => history[at].fingerprint != history[first].fingerprint)
  if history[other_address].fingerprint != history[first].fingerprint {
    Pair { first, second: other_address }
  } else if history[other_document].address.text != history[first].address.text {
    Pair { first, second: other_document }
  } else {
    Pair { first: other_document, second: other_address }
  }
}

// Makes as many pairs as it can that differ in this parameter, using no member twice.
pub fn pair_up(history: [Observation], members: [Size], name: Str) -> List<Pair> {
  if members.size < 2 { return [] }
  var by_value = members.group_by(at => history[at].address.values_of(name)).values()
  by_value.sort_by(alike => -alike.size)

  // With like values side by side, members that are this far apart always differ.
  lined_up = by_value.flat_map(alike => alike)
  distance = max(by_value[0].size, members.size.ceil_div(2))
  List.filled_by(members.size - distance, at => Pair {
    first: lined_up[at],
    second: lined_up[at + distance],
  })
}

// Returns the members that have each parameter.
pub fn holders_by_name(history: [Observation], members: [Size]) -> Map<Text, List<Size>> {
  var holders = Map<Text, List<Size>>()
  for at in members {
    for parameter in history[at].address.parts.parameters {
      edit found = holders.get_or_insert(parameter.name, [])
      if found.last() != at { found.push(at) }
    }
  }

  holders
}

// Returns the supporting pairs that each parameter would have if all those that `is_ignored`
// accepts were ignored at once. It pays no attention to conflicts.
pub fn joint_support(
  history: [Observation],
  members: [Size],
  is_ignored: fn(Str) -> Bool,
) -> Map<Text, List<Pair>> {
  var support = Map<Text, List<Pair>>()
  for _, alike in members.group_by(
    at => (history[at].address.identity(is_ignored), history[at].fingerprint)
  ) {
    if alike.size < 2 { continue }
    for name, holders in holders_by_name(history, alike) {
      if not is_ignored(name) { continue }

      // Each holder needs one partner at most, and this much of the group has enough of them.
      others = alike.first_items(2 * holders.size)
        .filter(at => history[at].address.values_of(name).is_empty())
      support.get_or_insert(name, []).append(pair_up(history, holders + others, name))
    }
  }

  support
}
