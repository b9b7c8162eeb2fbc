// Soft rules, which hold on all of a site but its exceptions. A *page* is all the addresses that
// the firm and soft rules together would merge, and an *exception* is a page with a conflict.
part of rules

pub data SoftRule {
  pairs: List<Pair> = [],
  exceptions: Set<Identity> = Set(),  // the pages that count against it
}

pub data SoftRules {
  pairs_per_exception: RequiredPairs? = none,  // none unless soft rules were asked for
  by_site: Map<Text, Map<Text, SoftRule>> = Map(),
  exceptions: Map<Identity, Pair> = Map(),  // each with a conflict that's on it
}

const no_soft_rules = SoftRules {}

// Two different observed addresses on this page have different fingerprints.
pub spec fn is_exception(
  by_site: Proposal,
  soft: SoftRules,
  history: [Observation],
  page: Identity,
) -> Bool {
  any a in history {
    any b in history {
      a.address.text != b.address.text
        and a.fingerprint != b.fingerprint
        and page_of(by_site, soft, a.address) == page
        and page_of(by_site, soft, b.address) == page
    }
  }
}

pub spec fn exceptions_are_real(
  by_site: Proposal,
  soft: SoftRules,
  history: [Observation],
) -> Bool {
  every page, _ in soft.exceptions { is_exception(by_site, soft, history, page) }
}

pub spec fn every_soft_rule_is_supported(
  by_site: Proposal,
  soft: SoftRules,
  history: [Observation],
  required: Int,
) -> Bool {
  every site, rules in soft.by_site {
    every name, rule in rules {
      rule.pairs.size >= required
        and soft.pairs_per_exception is some(each)
        and rule.pairs.size >= each * rule.exceptions.size
        and are_separate_support(by_site, soft, history, rule.pairs, site, name)
    }
  }
}

// An exception counts against each soft rule whose parameter differs among its observed addresses.
pub spec fn every_exception_is_counted(
  by_site: Proposal,
  soft: SoftRules,
  history: [Observation],
) -> Bool {
  every a in history {
    every b in history {
      page = page_of(by_site, soft, a.address)
      if soft.exceptions.has(page) and page_of(by_site, soft, b.address) == page {
        counts_differences(soft, page, a.address, b.address)
      }
    }
  }
}

pub spec fn counts_differences(soft: SoftRules, page: Identity, a: Address, b: Address) -> Bool {
  rules = soft.by_site.get(page.site) else return true
  every name, rule in rules {
    values_in(a.text, name) == values_in(b.text, name) or rule.exceptions.has(page)
  }
}

// Returns none if the soft rules break one of the claims on Rules.
pub fn Rules.with_soft(take self, take soft: SoftRules) -> Rules? {
  if not are_exceptions_real(@by_site, soft, @history) { return none }
  if not are_exceptions_counted(@by_site, soft, @history) { return none }
  if not is_safe(@by_site, soft, @history) { return none }
  if not is_softly_supported(@by_site, soft, @history, @required) { return none }
  Rules { ..self, soft }
}

pub fn SoftRules.has(self, site: Str, name: Str) -> Bool {
  @by_site.get(site) is some(rules) and rules.has(name)
}

pub fn page_of(by_site: Proposal, soft: SoftRules, address: Address) -> Identity {
  // All that's left out is the parameters for which the address's own site has a rule.
  spec parts = address.parts
  claim result.site == parts.site
    and result.base == parts.base
    and result.fragment == parts.fragment
  claim result.parameters
    == parts.parameters
      .filter(
        each => not (by_site.has(parts.site) and by_site[parts.site].has(each.name))
          and not (soft.by_site.has(parts.site) and soft.by_site[parts.site].has(each.name))
      )
      .map(each => each.text)

  site = address.parts.site
  address.identity(
    name => (by_site.get(site) is some(rules) and rules.has(name)) or soft.has(site, name)
  )
}

fn are_exceptions_real(by_site: Proposal, soft: SoftRules, history: [Observation]) -> Bool {
  claim if result { exceptions_are_real(by_site, soft, history) }

  soft.exceptions.all((page, conflict) => {
    a = history.get(conflict.first) else return false
    b = history.get(conflict.second) else return false
    a.address.text != b.address.text
      and a.fingerprint != b.fingerprint
      and page_of(by_site, soft, a.address) == page
      and page_of(by_site, soft, b.address) == page
  })
}

// If two addresses differ in a parameter, one of them differs from any third. So it's enough to
// hold each against the same one.
fn are_exceptions_counted(by_site: Proposal, soft: SoftRules, history: [Observation]) -> Bool {
  claim if result { every_exception_is_counted(by_site, soft, history) }

  history.all(seen => {
    page = page_of(by_site, soft, seen.address)
    conflict = soft.exceptions.get(page) else return true
    other = history.get(conflict.first) else return false
    are_differences_counted(soft, page, seen.address, other.address)
  })
}

fn are_differences_counted(soft: SoftRules, page: Identity, a: Address, b: Address) -> Bool {
  claim if result { counts_differences(soft, page, a, b) }

  rules = soft.by_site.get(page.site) else return true
  (a.parts.parameters + b.parts.parameters).all(each => {
    rule = rules.get(each.name) else return true
    rule.exceptions.has(page) or a.values_of(each.name) == b.values_of(each.name)
  })
}

fn is_softly_supported(
  by_site: Proposal,
  soft: SoftRules,
  history: [Observation],
  required: Int,
) -> Bool {
  claim if result {
    every_soft_rule_is_supported(by_site, soft, history, required)
  }

  soft.by_site.all((site, rules) => rules.all((name, rule) => {
    rule.pairs.size >= required
      and soft.pairs_per_exception is some(each)
      and rule.exceptions.size <= rule.pairs.size / each
      and are_supporting(by_site, soft, history, rule.pairs, site, name)
  }))
}
