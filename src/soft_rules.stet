// Soft rules, which hold on all of a site but its exceptions. A *page* is all the addresses that
// the firm and soft rules together would merge, and an *exception* is a page with a conflict.
part of rules

pub data SoftRule {
  pairs: List<Pair> = [],
  exceptions: Set<Identity> = Set(),  // the pages that count against it
}

pub data SoftRules {
  pairs_per_exception: RequiredPairs? = none,  // none unless soft rules were asked for
  by_site: Map<Text, Map<Text, SoftRule>> = Map(),
  exceptions: Map<Identity, Pair> = Map(),  // each with a conflict that's on it
}

const no_soft_rules = SoftRules {}

// Two different observed addresses on this page have different fingerprints.
pub spec fn is_exception(
  firm: FirmRules,
  soft: SoftRules,
  history: [Observation],
  page: Identity,
) -> Bool {
  any a in history {
    any b in history {
      a.address.text != b.address.text
        and a.fingerprint != b.fingerprint
        and page_of(firm, soft, a.address) == page
        and page_of(firm, soft, b.address) == page
    }
  }
}

pub spec fn exceptions_are_real(firm: FirmRules, soft: SoftRules, history: [Observation]) -> Bool {
  every page, _ in soft.exceptions { is_exception(firm, soft, history, page) }
}

pub spec fn every_soft_rule_is_supported(
  firm: FirmRules,
  soft: SoftRules,
  history: [Observation],
  required: Int,
) -> Bool {
  every site, rules in soft.by_site {
    every name, rule in rules {
      rule.pairs.size >= required
        and soft.pairs_per_exception is some(each)
        and rule.pairs.size >= each * rule.exceptions.size
        and are_separate_support(firm, soft, history, rule.pairs, site, name)
        and every pair in rule.pairs {
          history.get(pair.first) is some(seen)
            and not soft.exceptions.has(page_of(firm, soft, seen.address))
        }
    }
  }
}

// An exception counts against each soft rule whose parameter differs among its observed addresses.
pub spec fn every_exception_is_counted(
  firm: FirmRules,
  soft: SoftRules,
  history: [Observation],
) -> Bool {
  every a in history {
    every b in history {
      page = page_of(firm, soft, a.address)
      if soft.exceptions.has(page) and page_of(firm, soft, b.address) == page {
        counts_differences(soft, page, a.address, b.address)
      }
    }
  }
}

pub spec fn counts_differences(soft: SoftRules, page: Identity, a: Address, b: Address) -> Bool {
  rules = soft.by_site.get(page.site) else return true
  every name, rule in rules {
    values_in(a.text, name) == values_in(b.text, name) or rule.exceptions.has(page)
  }
}

// Returns none if the soft rules break one of the claims on Rules.
pub fn Rules.with_soft(take self, take soft: SoftRules) -> Rules? {
  require not @ignores_anchors()  // Their conflicts depend on the soft rules.
  claim if result is some(rules) {
    rules.history == (old self).history
      and rules.required == (old self).required
      and identical(rules.firm, (old self).firm)
      and rules.soft.pairs_per_exception == (old soft).pairs_per_exception
      and not rules.ignores_anchors()
  }

  if not are_exceptions_real(@firm, soft, @history) { return none }
  if not are_exceptions_counted(@firm, soft, @history) { return none }
  if not is_safe(@firm, soft, @history) { return none }
  if not is_softly_supported(@firm, soft, @history, @required) { return none }
  Rules { ..self, covered: covers_of(soft), soft }
}

// Where an exception covers them, only firm rules merge addresses, even ones that the history never
// saw. Elsewhere all of a page merges, and nothing else does.
pub proof fn soft_rules_stop_at_exceptions(rules: Rules, a: Address, b: Address) {
  require not rules.ignores_anchors()

  spec page = page_of(rules.firm, rules.soft, a)
  claim (rules.identity(a) == rules.identity(b))
    == if is_covered(rules, page) {
      firm_identity(rules.firm, a) == firm_identity(rules.firm, b)
    } else {
      page == page_of(rules.firm, rules.soft, b)
    }

  covers_are_found(rules, page)
  identity_stays_on_the_page(rules.firm, rules.soft, a)
  identity_stays_on_the_page(rules.firm, rules.soft, b)
}

// Soft rules never part two addresses that the firm ones merge.
pub proof fn soft_rules_only_merge_more(rules: Rules, a: Address, b: Address) {
  require not rules.ignores_anchors()
  claim if firm_identity(rules.firm, a) == firm_identity(rules.firm, b) {
    rules.identity(a) == rules.identity(b)
  }

  identity_stays_on_the_page(rules.firm, rules.soft, a)
  identity_stays_on_the_page(rules.firm, rules.soft, b)
}

// No exception is overlooked: a soft rule has its pairs for each of any different pages of its site
// that have a conflict, and on which its parameter differs.
pub proof fn exceptions_are_outweighed(rules: Rules, site: Str, name: Str, pages: [Identity]) {
  require rules.soft.has(site, name), pages.all_distinct(page => page)
  require every page in pages {
    page.site == site
      and is_exception(rules.firm, rules.soft, rules.history, page)
      and differs_on(rules, page, name)
  }

  spec rule = rules.soft.by_site[site][name]
  claim rules.soft.pairs_per_exception is some(each) and rule.pairs.size >= each * pages.size

  prove every page in pages { rules.soft.exceptions.has(page) }
  prove every page in pages { rule.exceptions.has(page) }
  pigeonhole(pages, page => page, rule.exceptions.keys())
}

pub spec fn differs_on(rules: Rules, page: Identity, name: Str) -> Bool {
  any a in rules.history {
    any b in rules.history {
      values_in(a.address.text, name) != values_in(b.address.text, name)
        and page_of(rules.firm, rules.soft, a.address) == page
        and page_of(rules.firm, rules.soft, b.address) == page
    }
  }
}

// No soft rule rests on a pair from an exception.
pub proof fn exceptions_give_no_pairs(rules: Rules, site: Str, name: Str, pair: Pair) {
  require rules.soft.has(site, name) and rules.soft.by_site[site][name].pairs.has(pair)
  claim rules.history.get(pair.first) is some(seen)
    and not is_exception(
      rules.firm,
      rules.soft,
      rules.history,
      page_of(rules.firm, rules.soft, seen.address),
    )
}

spec fn without_soft(soft: SoftRules, site: Str, pieces: [Text]) -> List<Text> {
  pieces.filter(piece => not is_soft_piece(soft, site, piece))
}

spec fn is_soft_piece(soft: SoftRules, site: Str, piece: Str) -> Bool {
  rules = soft.by_site.get(site) else return false
  any name, _ in rules { name == name_in(piece) }
}

// Whichever identity an address has, its page is what's left of that without the soft parameters.
proof fn identity_stays_on_the_page(firm: FirmRules, soft: SoftRules, address: Address) {
  spec site = address.parts.site
  spec page = page_of(firm, soft, address)
  claim page.parameters == without_soft(soft, site, firm_identity(firm, address).parameters)
  claim page.parameters == without_soft(soft, site, page.parameters)
  claim if not soft.by_site.has(site) { page == firm_identity(firm, address) }

  soft_pieces_are_left_out(firm, soft, site, address.parts.parameters)
}

proof fn soft_pieces_are_left_out(
  firm: FirmRules,
  soft: SoftRules,
  site: Str,
  parameters: [Parameter],
) {
  require every each in parameters { each.name == name_in(each.text) }

  spec firm_page = parameters
    .filter(each => not (firm.has(site) and firm[site].has(each.name)))
    .map(each => each.text)
  spec page = parameters
    .filter(
      each => not (firm.has(site) and firm[site].has(each.name))
        and not (soft.by_site.has(site) and soft.by_site[site].has(each.name))
    )
    .map(each => each.text)
  claim page == without_soft(soft, site, firm_page) and page == without_soft(soft, site, page)

  if parameters.size > 0 {
    soft_pieces_are_left_out(firm, soft, site, parameters[..parameters.size - 1])
  }
}

pub fn SoftRules.has(self, site: Str, name: Str) -> Bool {
  @by_site.get(site) is some(rules) and rules.has(name)
}

pub fn page_of(firm: FirmRules, soft: SoftRules, address: Address) -> Identity {
  // All that's left out is the parameters for which the address's own site has a rule.
  spec parts = address.parts
  claim result.site == parts.site
    and result.base == parts.base
    and result.fragment == parts.fragment
  claim result.parameters
    == parts.parameters
      .filter(
        each => not (firm.has(parts.site) and firm[parts.site].has(each.name))
          and not (soft.by_site.has(parts.site) and soft.by_site[parts.site].has(each.name))
      )
      .map(each => each.text)

  site = address.parts.site
  address.identity(
    name => (firm.get(site) is some(rules) and rules.has(name)) or soft.has(site, name)
  )
}

fn are_exceptions_real(firm: FirmRules, soft: SoftRules, history: [Observation]) -> Bool {
  claim if result { exceptions_are_real(firm, soft, history) }

  soft.exceptions.all((page, conflict) => {
    a = history.get(conflict.first) else return false
    b = history.get(conflict.second) else return false
    a.address.text != b.address.text
      and a.fingerprint != b.fingerprint
      and page_of(firm, soft, a.address) == page
      and page_of(firm, soft, b.address) == page
  })
}

// If two addresses differ in a parameter, one of them differs from any third. So it's enough to
// hold each against the same one.
fn are_exceptions_counted(firm: FirmRules, soft: SoftRules, history: [Observation]) -> Bool {
  claim if result { every_exception_is_counted(firm, soft, history) }

  history.all(seen => {
    page = page_of(firm, soft, seen.address)
    conflict = soft.exceptions.get(page) else return true
    other = history.get(conflict.first) else return false
    are_differences_counted(soft, page, seen.address, other.address)
  })
}

fn are_differences_counted(soft: SoftRules, page: Identity, a: Address, b: Address) -> Bool {
  claim if result { counts_differences(soft, page, a, b) }

  rules = soft.by_site.get(page.site) else return true
  (a.parts.parameters + b.parts.parameters).all(each => {
    rule = rules.get(each.name) else return true
    rule.exceptions.has(page) or a.values_of(each.name) == b.values_of(each.name)
  })
}

fn is_softly_supported(
  firm: FirmRules,
  soft: SoftRules,
  history: [Observation],
  required: Int,
) -> Bool {
  claim if result { every_soft_rule_is_supported(firm, soft, history, required) }

  soft.by_site.all((site, rules) => rules.all((name, rule) => {
    rule.pairs.size >= required
      and soft.pairs_per_exception is some(each)
      and rule.exceptions.size <= rule.pairs.size / each
      and are_supporting(firm, soft, history, rule.pairs, site, name)
      and rule.pairs.all(pair => {
        not soft.exceptions.has(page_of(firm, soft, history[pair.first].address))
      })
  }))
}
