// An exception keeps the soft rules off more than its own page when a list is pruned. Learning
// knows only the page itself.
part of rules

// A page without the spelling of its site, or an anchor. `route` is empty if it has none.
pub data Cover { site: Text, path: List<u8>, parameters: List<Text>, route: Text }

// An exception covers its page however the site is spelled, and with any fragment or none. But one
// that's on a route covers only that route.
pub spec fn covers(exception: Identity, page: Identity) -> Bool {
  exception.site == page.site
    and path_in(exception.base) == path_in(page.base)
    and exception.parameters == page.parameters
    and (route_of(exception.fragment).size == 0 or exception.fragment == page.fragment)
}

pub spec fn is_covered(rules: Rules, page: Identity) -> Bool {
  any exception: Identity {
    is_exception(rules.firm, rules.soft, rules.history, exception) and covers(exception, page)
  }
}

pub spec fn are_covers_of(soft: SoftRules, covered: Set<Cover>) -> Bool {
  every exception, _ in soft.exceptions { covered.has(Cover.of(exception)) }
    and every cover in covered {
      any exception, _ in soft.exceptions { Cover.of(exception) == cover }
    }
}

// Whatever the options, no soft rule merges an address that an exception covers with another.
pub proof fn no_soft_rule_gets_past_an_exception(
  rules: Rules,
  exception: Identity,
  a: Address,
  b: Address,
) {
  require is_exception(rules.firm, rules.soft, rules.history, exception)
  require covers(exception, page_of(rules.firm, rules.soft, a))
  claim if rules.identity(a) == rules.identity(b) {
    firm_identity(rules.firm, a).without_anchor() == firm_identity(rules.firm, b).without_anchor()
  }

  if rules.ignores_anchors() {
    anchors_count_only_in_conflicts(rules, a, b)
  } else {
    soft_rules_stop_at_exceptions(rules, a, b)
  }
}

fn Cover.of(page: Identity) -> Cover {
  Cover {
    site: page.site,
    path: path_of(page.base),
    parameters: page.parameters,
    route: page.without_anchor().fragment,
  }
}

fn covers_of(soft: SoftRules) -> Set<Cover> {
  claim are_covers_of(soft, result)

  Set.of(soft.exceptions.keys().map(exception => Cover.of(exception)))
}

fn Rules.has_cover(self, page: Identity) -> Bool {
  if @covered.is_empty() { return false }
  cover = Cover.of(page)
  @covered.has(cover) or @covered.has(Cover { ..cover, route: "" })
}

proof fn covers_are_found(rules: Rules, page: Identity) {
  claim rules.has_cover(page) == is_covered(rules, page)

  prove every exception: Identity {
    is_exception(rules.firm, rules.soft, rules.history, exception)
      == rules.soft.exceptions.has(exception)
  }

  prove every exception, _ in rules.soft.exceptions {
    covers(exception, page)
      == (Cover.of(exception) == Cover.of(page)
        or Cover.of(exception) == Cover { ..Cover.of(page), route: "" })
  }

  prove every exception, _ in rules.soft.exceptions {
    if covers(exception, page) { rules.has_cover(page) }
  }
}
