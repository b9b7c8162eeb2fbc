// Finds every conflict that some way of merging addresses would make, in one pass over the history.
// The check on the rules relies on it, so it shares no code with the searches that propose them.
import ./address { Address, Identity, Observation }

// Two different observed addresses with different fingerprints both have this identity.
pub spec fn has_conflict_at(
  history: [Observation],
  identity_of: fn(Address) -> Identity,
  identity: Identity,
) -> Bool {
  any a in history {
    any b in history {
      a.address.text != b.address.text
        and a.fingerprint != b.fingerprint
        and identity_of(a.address) == identity
        and identity_of(b.address) == identity
    }
  }
}

// The observations that have one identity. `first` is the position of the first.
type Merged { first: Size, has_other_address: Bool = false, has_other_fingerprint: Bool = false }

fn Merged.add(edit self, history: [Observation], seen: Observation) {
  first = history[@first]
  if seen.address.text != first.address.text { @has_other_address = true }
  if seen.fingerprint != first.fingerprint { @has_other_fingerprint = true }
}

// What's merged has to be all one document, or else all one address. That may have been seen with
// several fingerprints, which is no rule's doing.
fn Merged.has_conflict(self) -> Bool { @has_other_address and @has_other_fingerprint }

// Returns the identities that have a conflict.
pub fn find_conflicts(
  history: [Observation],
  identity_of: fn(Address) -> Identity,
) -> Set<Identity> {
  claim every identity: Identity {
    result.has(identity) == has_conflict_at(history, identity_of, identity)
  }

  var by_identity = Map<Identity, Merged>(), conflicts = Set<Identity>()
  for position, seen in history {
    invariant every earlier in history[..position] {
      identity = identity_of(earlier.address)
      by_identity.get(identity) is some(merged)
        and merged.first < history.size
        and (merged.has_other_address or history[merged.first].address.text == earlier.address.text)
        and (merged.has_other_fingerprint
          or history[merged.first].fingerprint == earlier.fingerprint)
    }

    invariant every identity, merged in by_identity {
      merged.first < history.size
        and identity_of(history[merged.first].address) == identity
        and (not merged.has_conflict() or conflicts.has(identity))
    }

    invariant every identity, merged in by_identity {
      if merged.has_other_address {
        any other in history {
          identity_of(other.address) == identity
            and other.address.text != history[merged.first].address.text
        }
      }
    }

    invariant every identity, merged in by_identity {
      if merged.has_other_fingerprint {
        any other in history {
          identity_of(other.address) == identity
            and other.fingerprint != history[merged.first].fingerprint
        }
      }
    }

    invariant every identity in conflicts { has_conflict_at(history, identity_of, identity) }

    identity = identity_of(seen.address)
    edit merged = by_identity.get_or_insert(identity, Merged { first: position })
    merged.add(history, seen)
    if merged.has_conflict() { conflicts.add(identity) }
  }

  conflicts
}
