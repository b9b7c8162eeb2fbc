// Finds what the history says for and against ignoring a parameter. One document may have been seen
// under a great many addresses, so nothing here goes through all of their pairs.
import ./address { Observation }
import ./rules { Pair }

// Returns two of these observations that differ in both address and fingerprint, if any do.
pub fn find_conflict(history: [Observation], members: [Size]) -> Pair? {
  first = try members.first()
  other_address =
    try members.first_where(at => history[at].address.text != history[first].address.text)
  other_document =
    try members.first_where(at => history[at].fingerprint != history[first].fingerprint)
  if history[other_address].fingerprint != history[first].fingerprint {
    Pair { first, second: other_address }
  } else if history[other_document].address.text != history[first].address.text {
    Pair { first, second: other_document }
  } else {
    Pair { first: other_document, second: other_address }
  }
}

// Returns two of these observations that differ in this parameter, if any do.
pub fn find_pair(history: [Observation], members: [Size], name: Str) -> Pair? {
  if members.size < 2 { return none }
  first = members[0]
  values = history[first].address.values_of(name)
  second = try members[1..].first_where(at => history[at].address.values_of(name) != values)
  Pair { first, second }
}

// One document is one piece of evidence, so only the first pair with each fingerprint counts.
pub fn one_per_document(history: [Observation], pairs: [Pair]) -> List<Pair> {
  pairs.group_by(pair => history[pair.first].fingerprint).map((_, alike) => alike[0])
}

// Returns the members that have each parameter.
pub fn holders_by_name(history: [Observation], members: [Size]) -> Map<Text, List<Size>> {
  var holders = Map<Text, List<Size>>()
  for at in members {
    for parameter in history[at].address.parts.parameters {
      edit found = holders.get_or_insert(parameter.name, [])
      if found.last() != at { found.push(at) }
    }
  }

  holders
}

// Returns each wanted parameter that differs among these observations, with two that show it.
pub fn find_differences(
  history: [Observation],
  members: [Size],
  is_wanted: fn(Str) -> Bool,
) -> List<(Text, Pair)> {
  if members.size < 2 { return [] }
  holders_by_name(history, members).filter_map((name, holders) => {
    if not is_wanted(name) { return none }

    // If any of the members lacks the parameter, so does one of these.
    partners = members.first_items(holders.size + 1)
    (copy name, try find_pair(history, holders + partners, name))
  })
}
