// The adopted rules. A search proposes them, and they're checked here against the whole history, so
// the search needs no proof.
part soft_rules, covers, anchors

import ./address { Address, Identity, Observation }
import ./conflicts { find_conflicts }
import ./syntax {
  base_in, name_in, parts_settle_the_address, path_in, path_of, pieces_in, route_in, route_of,
  site_in, values_in,
}
import ./url_parser { Parameter }

pub type RequiredPairs = Int where it >= 1

// Two positions in the history.
pub data Pair { first: Size, second: Size }

// A rule says that a site ignores a parameter. This has each firm rule's supporting pairs, by site
// and then by parameter.
pub type FirmRules = Map<Text, Map<Text, List<Pair>>>

pub type Rules {
  pub readonly history: List<Observation>,
  pub readonly required: RequiredPairs,
  pub readonly firm: FirmRules,
  pub readonly soft: SoftRules,
  pub readonly covered: Set<Cover> = Set(),                // what each exception covers
  pub readonly anchor_conflicts: AnchorConflicts? = none,  // none unless anchors are ignored
}
  claim never_merges_different_documents(@firm, @soft, @history)
  claim every_rule_is_supported(@firm, @history, @required)
  claim exceptions_are_real(@firm, @soft, @history)
  claim every_soft_rule_is_supported(@firm, @soft, @history, @required)
  claim every_exception_is_counted(@firm, @soft, @history)
  claim are_covers_of(@soft, @covered)
  claim if @anchor_conflicts is some(conflicts) {
    are_anchor_conflicts(conflicts.under_all_rules, @firm, @soft, @history)
      and are_anchor_conflicts(conflicts.under_firm_rules, @firm, no_soft_rules, @history)
  }

// Two observed addresses with different fingerprints never have the same identity.
pub spec fn never_merges_different_documents(
  firm: FirmRules,
  soft: SoftRules,
  history: [Observation],
) -> Bool {
  every a in history {
    every b in history {
      if a.address.text != b.address.text and a.fingerprint != b.fingerprint {
        identity_under(firm, soft, a.address) != identity_under(firm, soft, b.address)
      }
    }
  }
}

pub spec fn every_rule_is_supported(
  firm: FirmRules,
  history: [Observation],
  required: Int,
) -> Bool {
  every site, rules in firm {
    every name, pairs in rules {
      pairs.size >= required
        and are_separate_support(firm, no_soft_rules, history, pairs, site, name)
    }
  }
}

pub spec fn are_separate_support(
  firm: FirmRules,
  soft: SoftRules,
  history: [Observation],
  pairs: [Pair],
  site: Str,
  name: Str,
) -> Bool {
  every pair in pairs { supports(firm, soft, history, pair, site, name) }
    and share_no_address(history, pairs)
    and pairs.all_distinct(pair => fingerprint_at(history, pair.first))
}

// The site gave one document for two addresses that differ in this parameter, and otherwise only in
// parameters that it also ignores.
pub spec fn supports(
  firm: FirmRules,
  soft: SoftRules,
  history: [Observation],
  pair: Pair,
  site: Str,
  name: Str,
) -> Bool {
  a = history.get(pair.first) else return false
  b = history.get(pair.second) else return false
  site_in(a.address.text) == site
    and site_in(b.address.text) == site
    and a.fingerprint == b.fingerprint
    and values_in(a.address.text, name) != values_in(b.address.text, name)
    and identity_under(firm, soft, a.address) == identity_under(firm, soft, b.address)
}

pub spec fn share_no_address(history: [Observation], pairs: [Pair]) -> Bool {
  every later in 0..pairs.size {
    every earlier in 0..later {
      not has_address(history, pairs[earlier], text_at(history, pairs[later].first))
        and not has_address(history, pairs[earlier], text_at(history, pairs[later].second))
    }
  }
}

pub spec fn has_address(history: [Observation], pair: Pair, text: Str) -> Bool {
  text_at(history, pair.first) == text or text_at(history, pair.second) == text
}

pub spec fn text_at(history: [Observation], position: Int) -> Str {
  if history.get(position) is some(seen) { seen.address.text } else { "" }
}

pub spec fn fingerprint_at(history: [Observation], position: Int) -> Str {
  if history.get(position) is some(seen) { seen.fingerprint } else { "" }
}

// Returns none if the proposed rules break one of the claims on Rules.
pub fn Rules.adopt(
  take history: List<Observation>,
  required: RequiredPairs,
  take firm: FirmRules,
) -> Rules? {
  if not is_safe(firm, no_soft_rules, history) or not is_supported(firm, history, required) {
    return none
  }

  Rules { history, required, firm, soft: no_soft_rules }
}

pub fn Rules.has_firm(self, site: Str, name: Str) -> Bool {
  @firm.get(site) is some(rules) and rules.has(name)
}

pub fn Rules.identity(self, address: Address) -> Identity {
  // A list is pruned by the identities that were checked against the history, or by finer ones.
  claim if not @ignores_anchors() {
    result == identity_under(@firm, @soft, address) or result == firm_identity(@firm, address)
  }

  if @anchor_conflicts is some(conflicts) { return @identity_ignoring_anchor(conflicts, address) }

  page = page_of(@firm, @soft, address)
  if @has_cover(page) { firm_identity(@firm, address) } else { page }
}

// What was learned elsewhere never costs a site an address: on one with no rules of its own, only
// the very same text merges, apart from its anchor if those are ignored.
pub proof fn sites_without_rules_are_left_alone(rules: Rules, a: Address, b: Address) {
  require every site, _ in rules.firm { site != site_in(a.text) }
  require every site, _ in rules.soft.by_site { site != site_in(a.text) }
  claim if rules.identity(a) == rules.identity(b) {
    base_in(a.text) == base_in(b.text) and pieces_in(a.text) == pieces_in(b.text)
  } by {
    prove rules.identity(b).parameters == firm_identity(rules.firm, b).parameters
    prove pieces_in(a.text) == firm_identity(rules.firm, a).parameters
    prove pieces_in(b.text) == firm_identity(rules.firm, b).parameters
  }

  claim if not rules.ignores_anchors() and rules.identity(a) == rules.identity(b) {
    a.text == b.text
  } by {
    prove rules.identity(b) == firm_identity(rules.firm, b)
    prove pieces_in(a.text) == firm_identity(rules.firm, a).parameters
    prove pieces_in(b.text) == firm_identity(rules.firm, b).parameters
    parts_settle_the_address(a.text, b.text)
  }
}

// A few pages never cost a site a parameter, however many addresses gave them. If `documents` has
// all that the site gave for addresses with this parameter, a rule needs the required number of
// them.
pub proof fn few_documents_make_no_rule(rules: Rules, site: Str, name: Str, documents: [Str]) {
  require every seen in rules.history {
    if site_in(seen.address.text) == site and values_in(seen.address.text, name).size > 0 {
      documents.has(seen.fingerprint)
    }
  }

  claim if rules.firm.has(site) and rules.firm[site].has(name) {
    documents.size >= rules.required
  } by {
    pigeonhole(rules.firm[site][name], pair => fingerprint_at(rules.history, pair.first), documents)
  }

  claim if rules.soft.has(site, name) { documents.size >= rules.required } by {
    pigeonhole(
      rules.soft.by_site[site][name].pairs,
      pair => fingerprint_at(rules.history, pair.first),
      documents,
    )
  }
}

// The identity by which rules are learned and checked. On an exception only the firm rules apply,
// and elsewhere both kinds do.
fn identity_under(firm: FirmRules, soft: SoftRules, address: Address) -> Identity {
  if not soft.by_site.has(address.parts.site) { return firm_identity(firm, address) }
  page = page_of(firm, soft, address)
  if soft.exceptions.has(page) { firm_identity(firm, address) } else { page }
}

pub fn firm_identity(firm: FirmRules, address: Address) -> Identity {
  // All that's left out is the parameters for which the address's own site has a firm rule.
  spec parts = address.parts
  claim result.site == parts.site
    and result.base == parts.base
    and result.fragment == parts.fragment
  claim result.parameters
    == parts.parameters
      .filter(each => not (firm.has(parts.site) and firm[parts.site].has(each.name)))
      .map(each => each.text)

  address.identity(name => firm.get(address.parts.site) is some(rules) and rules.has(name))
}

fn is_safe(firm: FirmRules, soft: SoftRules, history: [Observation]) -> Bool {
  claim if result { never_merges_different_documents(firm, soft, history) }

  find_conflicts(history, address => identity_under(firm, soft, address)).is_empty()
}

fn is_supported(firm: FirmRules, history: [Observation], required: Int) -> Bool {
  claim if result { every_rule_is_supported(firm, history, required) }

  firm.all((site, rules) => rules.all((name, pairs) => {
    pairs.size >= required and are_supporting(firm, no_soft_rules, history, pairs, site, name)
  }))
}

fn are_supporting(
  firm: FirmRules,
  soft: SoftRules,
  history: [Observation],
  pairs: [Pair],
  site: Str,
  name: Str,
) -> Bool {
  claim if result { are_separate_support(firm, soft, history, pairs, site, name) }

  var used = Set<Text>(), documents = Set<Text>()
  for index, pair in pairs {
    invariant every done in pairs[..index] { supports(firm, soft, history, done, site, name) }
    invariant every done in pairs[..index] {
      used.has(text_at(history, done.first)) and used.has(text_at(history, done.second))
    }

    invariant share_no_address(history, pairs[..index])
    invariant every done in pairs[..index] { documents.has(fingerprint_at(history, done.first)) }
    invariant pairs[..index].all_distinct(done => fingerprint_at(history, done.first))

    a = history.get(pair.first) else return false
    b = history.get(pair.second) else return false
    if a.address.parts.site != site or a.fingerprint != b.fingerprint { return false }
    if a.address.values_of(name) == b.address.values_of(name) { return false }
    if identity_under(firm, soft, a.address) != identity_under(firm, soft, b.address) {
      return false
    }

    if not used.add(a.address.text) or not used.add(b.address.text) { return false }
    if not documents.add(a.fingerprint) { return false }
  }

  true
}
