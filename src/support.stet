// The supporting pairs that a group of parameters would have if they were ignored together. Nothing
// here pays attention to conflicts.
import ./address { Identity, Observation }
import ./evidence { find_differences, one_per_document }
import ./narrowing { Narrowing }
import ./rules { Pair, RequiredPairs }
import ./tally { Threshold }

// Observations are *copies* if they merge and have the same fingerprint, so every supporting pair
// is two copies. This groups them by their identity and that fingerprint.
pub fn group_copies(
  history: [Observation],
  members: [Size],
  is_ignored: fn(Str) -> Bool,
) -> Map<(Identity, Text), List<Size>> {
  members.group_by(at => (history[at].address.identity(is_ignored), history[at].fingerprint))
}

// Returns the most of `names` that all have enough pairs when they're ignored too, the best
// supported first.
pub fn widest_supported(
  history: [Observation],
  members: [Size],
  ignored: Set<Text>,
  names: [Text],
  required: RequiredPairs,
) -> List<(Text, List<Pair>)> {
  if names.is_empty() { return [] }
  supported = sift_once(history, members, ignored, names, required)
  if supported.is_empty() or supported.size == names.size { return supported }

  // Some of their pairs may have depended on the names that fell short.
  group = Set.of(supported.map(((name, _)) => name))
  copies = group_copies(history, members, name => group.has(name) or ignored.has(name)).values()
  var narrowing = Narrowing.new(history, copies, ignored, group, Threshold { required })
  while not narrowing.short.is_empty() { narrowing.drop(narrowing.short.keys()) }

  // None of those that are left falls short, so this only finds their pairs.
  left = group.keys().filter(name => narrowing.ignored.has(name))
  sift_once(history, members, ignored, left, required)
}

// Returns those of `names` that have enough pairs when all of `names` are ignored too, the best
// supported first. If it leaves any out, the rest may not have enough without them.
fn sift_once(
  history: [Observation],
  members: [Size],
  ignored: Set<Text>,
  names: [Text],
  required: Int,
) -> List<(Text, List<Pair>)> {
  tried = Set.of(names)
  support = joint_support(history, members, name => tried.has(name) or ignored.has(name))
  var supported = support.into_list()
  supported.retain(((name, pairs)) => tried.has(name) and pairs.size >= required)
  supported.sort_by(((name, pairs)) => (-pairs.size, name[..]))
  supported
}

// Returns the supporting pairs that each parameter would have if all those that `is_ignored`
// accepts were ignored at once.
fn joint_support(
  history: [Observation],
  members: [Size],
  is_ignored: fn(Str) -> Bool,
) -> Map<Text, List<Pair>> {
  var support = Map<Text, List<Pair>>()
  for _, copies in group_copies(history, members, is_ignored) {
    for (name, pair) in find_differences(history, copies, is_ignored) {
      support.get_or_insert(name, []).push(pair)
    }
  }

  for _, edit pairs in support { pairs = one_per_document(history, pairs) }
  support
}
