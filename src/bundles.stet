// A *bundle* is parameters that always change together, as the utm_ tags may: two addresses of one
// document differ in all of them or in none. So they have the same supporting pairs, and a part of
// a bundle has none without the rest. Most parameters are in a bundle of their own.
import ./address { Observation }
import ./evidence { holders_by_name }
import ./rules { RequiredPairs }
import ./support { group_copies, widest_supported }

// `holders` are the members that have any of these parameters.
pub data Bundle { names: List<Text>, holders: List<Size> }

// Bundles the parameters that might get a soft rule, the best supported first.
pub fn find_bundles(
  history: [Observation],
  members: [Size],
  firm: Set<Text>,
  required: RequiredPairs,
) -> List<Bundle> {
  holders = holders_by_name(history, members)
  open = holders.keys().filter(name => not firm.has(name) and holders[name].size >= required)

  // One that lacks pairs with all of these ignored always will.
  names = widest_supported(history, members, firm, open, required).map(((name, _)) => name)
  if names.is_empty() { return [] }

  divisions = find_divisions(history, members, firm, names)
  names.group_by(name => divisions[name]).map((_, together) => Bundle {
    names: together,
    holders: Set.of(together.flat_map(name => holders[name])).into_list(),
  })
}

// Says how each parameter divides up each document's addresses. For each address whose values
// aren't those of the document's plainest one, it gives that address and the first with the same
// values.
fn find_divisions(
  history: [Observation],
  members: [Size],
  firm: Set<Text>,
  names: [Text],
) -> Map<Text, List<(Size, Size)>> {
  var divisions = Map.of(names, name => (name, List<(Size, Size)>()))
  for _, copies in group_copies(history, members, name => firm.has(name) or divisions.has(name)) {
    if copies.size < 2 { continue }

    // Only the parameters of the plainest address need a look at all the others.
    plainest =
      copies.min_by(at => history[at].address.parts.parameters.size) else panic("it has addresses")
    for name, holders in holders_by_name(history, copies) {
      edit found = divisions.get(name) else continue
      usual = history[plainest].address.values_of(name)
      compared = if usual.is_empty() { holders[..] } else { copies[..] }
      for values, same in compared.group_by(at => history[at].address.values_of(name)) {
        if values != usual { found.extend(same.map(at => (at, same[0]))) }
      }
    }
  }

  divisions
}
