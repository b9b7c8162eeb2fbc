// The adopted rules. A search proposes them, and they're checked here against the whole history, so
// the search needs no proof.
import ./address { Address, Identity, Observation }

pub type RequiredPairs = Int where it >= 1

// Two positions in the history.
pub data Pair { first: Size, second: Size }

// A rule says that a site ignores a parameter. This has each rule's supporting pairs, by site and
// then by parameter.
pub type Proposal = Map<Text, Map<Text, List<Pair>>>

pub type Rules {
  pub readonly history: List<Observation>,
  pub readonly required: RequiredPairs,
  pub readonly by_site: Proposal,
}
  claim never_merges_different_documents(@by_site, @history)

// Two observed addresses with different fingerprints never have the same identity.
pub spec fn never_merges_different_documents(by_site: Proposal, history: [Observation]) -> Bool {
  every a in history {
    every b in history {
      if a.address.text != b.address.text and a.fingerprint != b.fingerprint {
        identity_under(by_site, a.address) != identity_under(by_site, b.address)
      }
    }
  }
}

// Returns none if the proposal breaks one of the claims on Rules.
pub fn Rules.adopt(
  take history: List<Observation>,
  required: RequiredPairs,
  take by_site: Proposal,
) -> Rules? {
  if not is_safe(by_site, history) { return none }
  Rules { history, required, by_site }
}

pub fn Rules.identity(self, address: Address) -> Identity { identity_under(@by_site, address) }

fn identity_under(by_site: Proposal, address: Address) -> Identity {
  // All that's left out is the parameters for which the address's own site has a rule.
  spec parts = address.parts
  claim result.site == parts.site
    and result.base == parts.base
    and result.fragment == parts.fragment
  claim result.parameters
    == parts.parameters
      .filter(each => not (by_site.has(parts.site) and by_site[parts.site].has(each.name)))
      .map(each => each.text)

  address.identity(name => by_site.get(address.parts.site) is some(rules) and rules.has(name))
}

// The observations that have one identity. `first` is the position of the first.
type Merged { first: Size, has_other_address: Bool = false, has_other_fingerprint: Bool = false }

// What's merged has to be all one document, or else all one address. That may have been seen with
// several fingerprints, which is no rule's doing.
fn is_safe(by_site: Proposal, history: [Observation]) -> Bool {
  claim if result { never_merges_different_documents(by_site, history) }

  var by_identity = Map<Identity, Merged>()
  for position, seen in history {
    invariant every earlier in history[..position] {
      by_identity.get(identity_under(by_site, earlier.address)) is some(merged)
        and merged.first < history.size
        and (merged.has_other_address or history[merged.first].address.text == earlier.address.text)
        and (merged.has_other_fingerprint
          or history[merged.first].fingerprint == earlier.fingerprint)
        and not (merged.has_other_address and merged.has_other_fingerprint)
    }

    edit merged =
      by_identity.get_or_insert(identity_under(by_site, seen.address), Merged { first: position })
    first = history[merged.first]
    if seen.address.text != first.address.text { merged.has_other_address = true }
    if seen.fingerprint != first.fingerprint { merged.has_other_fingerprint = true }
    if merged.has_other_address and merged.has_other_fingerprint { return false }
  }

  true
}
