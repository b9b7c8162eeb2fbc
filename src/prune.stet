// Applies the rules to a collection list.
import ./address { Address, Identity, Observation, text_settles_the_parts }
import ./listing { is_read_from, listing, reads_back }
import ./rules { Rules, firm_identity, softening_parts_nothing }

pub type Source = list | history

// An address that was taken off the list, and the one that stands for it.
pub data Removal {
  address: Text,
  duplicate_of: Text,
  found_in: Source,
  soft: Bool? = none,  // whether only soft rules merge the two, if those were asked for
}

pub data Pruned { kept: List<Address> = [], removed: List<Removal> = [] }

pub spec fn is_collected(rules: Rules, collected: [Observation], address: Address) -> Bool {
  any seen in collected { rules.identity(seen.address) == rules.identity(address) }
}

pub spec fn has_no_duplicates(rules: Rules, collected: [Observation], list: [Address]) -> Bool {
  every later in 0..list.size {
    not is_collected(rules, collected, list[later])
      and every earlier in 0..later { rules.identity(list[earlier]) != rules.identity(list[later]) }
  }
}

// Neither what was collected nor any earlier line of the list has this line's document.
pub spec fn is_new(rules: Rules, collected: [Observation], list: [Address], at: Int) -> Bool {
  0 <= at < list.size
    and not is_collected(rules, collected, list[at])
    and every earlier in 0..at { rules.identity(list[earlier]) != rules.identity(list[at]) }
}

pub spec fn is_marked(rules: Rules, removal: Removal, address: Address, other: Address) -> Bool {
  (removal.soft is none) == (rules.soft.pairs_per_exception is none)
    and if removal.soft is some(soft) {
      soft
        == (firm_identity(rules.firm, address).without_fragment()
          != firm_identity(rules.firm, other).without_fragment())
    }
}

// The removal is of this address, and names one that merges with it, where it says that it is.
pub spec fn explains(
  rules: Rules,
  collected: [Observation],
  kept: [Address],
  removal: Removal,
  address: Address,
) -> Bool {
  removal.address == address.text and match removal.found_in {
    :list => any other in kept {
      other.text == removal.duplicate_of
        and rules.identity(other) == rules.identity(address)
        and is_marked(rules, removal, address, other)
    }
    :history => any seen in collected {
      seen.address.text == removal.duplicate_of
        and rules.identity(seen.address) == rules.identity(address)
        and is_marked(rules, removal, address, seen.address)
    }
  }
}

// Keeps the first address of each document, unless that document is among those `collected`.
pub fn prune(rules: Rules, collected: [Observation], list: [Address]) -> Pruned {
  claim has_no_duplicates(rules, collected, result.kept)
  claim if has_no_duplicates(rules, collected, list) { result.kept == list }

  // No document is lost, and no address is made up.
  claim every address in list {
    is_collected(rules, collected, address)
      or any kept in result.kept { rules.identity(kept) == rules.identity(address) }
  }

  claim every kept in result.kept { list.has(kept) }
  claim result.kept.size + result.removed.size == list.size

  // Exactly the first address of each document is kept, in the list's order.
  spec new = range_list(0, list.size).filter(at => is_new(rules, collected, list, at))
  claim result.kept.size == new.size and every n, at in new { result.kept[n] == list[at] }

  // Each of the others has one removal, in the list's order too.
  spec repeats = range_list(0, list.size).filter(at => not is_new(rules, collected, list, at))
  claim result.removed.size == repeats.size and every n, at in repeats {
    explains(rules, collected, result.kept, result.removed[n], list[at])
  }

  in_history = first_positions(rules, collected)
  var in_list = Map<Identity, Size>(), kept = List<Address>(), removed = List<Removal>()
  for index, address in list {
    invariant every identity, at in in_list {
      at < kept.size and rules.identity(kept[at]) == identity
    }

    invariant every each in kept { in_list.has(rules.identity(each)) and list.has(each) }
    invariant if has_no_duplicates(rules, collected, list) { kept == list[..index] }

    invariant kept.size + removed.size == index

    invariant every each in kept { list[..index].has(each) }
    invariant every done in list[..index] {
      in_history.has(rules.identity(done)) or in_list.has(rules.identity(done))
    }

    spec new_so_far = range_list(0, index).filter(at => is_new(rules, collected, list, at))
    spec repeats_so_far = range_list(0, index).filter(at => not is_new(rules, collected, list, at))

    invariant kept.size == new_so_far.size
      and every n, at in new_so_far { 0 <= at < index and kept[n] == list[at] }
    invariant removed.size == repeats_so_far.size and every n, at in repeats_so_far {
      0 <= at < index and explains(rules, collected, kept, removed[n], list[at])
    }

    identity = rules.identity(address)
    prove is_new(rules, collected, list, index)
      == not (in_history.has(identity) or in_list.has(identity))
    if in_history.get(identity) is some(at) {
      removed.push(removal_of(rules, address, collected[at].address, :history))
    } else if in_list.get(identity) is some(at) {
      removed.push(removal_of(rules, address, kept[at], :list))
    } else {
      in_list[identity] = kept.size
      kept.push(address)
    }
  }

  Pruned { kept, removed }
}

fn removal_of(rules: Rules, address: Address, other: Address, found_in: Source) -> Removal {
  soft = rules.soft.pairs_per_exception.map(
    _ => firm_identity(rules.firm, address).parameters
      != firm_identity(rules.firm, other).parameters
  )
  Removal { address: address.text, duplicate_of: other.text, found_in, soft }
}

pub proof fn pruning_twice_is_pruning_once(
  rules: Rules,
  collected: [Observation],
  list: [Address],
) {
  spec once = prune(rules, collected, list).kept
  claim prune(rules, collected, once).kept == once
}

// The same holds of files: if what was printed is read as a list, the same bytes are printed again.
pub proof fn second_run_prints_the_same(
  rules: Rules,
  collected: [Observation],
  file: Str,
  list: [Address],
  printed: Str,
  read_again: [Address],
) {
  spec once = prune(rules, collected, list).kept
  claim if is_read_from(file, list)
      and printed == listing(once)
      and is_read_from(printed, read_again) {
    listing(prune(rules, collected, read_again).kept) == printed
  } by {
    reads_back(file, list, once, printed)
    prove every at, address in once { address == read_again[at] } by {
      text_settles_the_parts(address, read_again[at])
    }
  }
}

// Whatever is kept with soft rules is kept without them too.
pub proof fn soft_rules_only_shorten_the_list(
  unsoftened: Rules,
  softened: Rules,
  collected: [Observation],
  list: [Address],
  at: Int,
) {
  require unsoftened.soft.by_site.is_empty() and identical(unsoftened.firm, softened.firm)
  require unsoftened.ignores_anchors() == softened.ignores_anchors()
  require if unsoftened.ignores_anchors() { unsoftened.history == softened.history }
  claim if is_new(softened, collected, list, at) { is_new(unsoftened, collected, list, at) } by {
    prove every seen in collected {
      unsoftened.identity(seen.address) != unsoftened.identity(list[at])
    } by {
      softening_parts_nothing(unsoftened, softened, seen.address, list[at])
    }

    prove every earlier in 0..at {
      unsoftened.identity(list[earlier]) != unsoftened.identity(list[at])
    } by {
      softening_parts_nothing(unsoftened, softened, list[earlier], list[at])
    }
  }
}

// Returns the position of the first observation that has each identity.
fn first_positions(rules: Rules, collected: [Observation]) -> Map<Identity, Size> {
  claim every seen in collected { result.has(rules.identity(seen.address)) }
  claim every identity, at in result {
    at < collected.size and rules.identity(collected[at].address) == identity
  }

  var positions = Map<Identity, Size>()
  for position, seen in collected {
    identity = rules.identity(seen.address)
    if not positions.has(identity) { positions[identity] = position }
  }

  positions
}
