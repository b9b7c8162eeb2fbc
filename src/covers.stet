// An exception keeps the soft rules off more than its own page when a list is pruned. Learning
// knows only the page itself.
part of rules

// An exception covers its page however the site is spelled, and with any fragment or none. But one
// that's on a route covers only that route.
pub spec fn covers(exception: Identity, page: Identity) -> Bool {
  exception.site == page.site
    and path_in(exception.base) == path_in(page.base)
    and exception.parameters == page.parameters
    and (route_of(exception.fragment).size == 0 or exception.fragment == page.fragment)
}

// Whatever the options, no soft rule merges an address that an exception covers with another.
pub proof fn no_soft_rule_gets_past_an_exception(
  rules: Rules,
  exception: Identity,
  a: Address,
  b: Address,
) {
  require is_exception(rules.by_site, rules.soft, rules.history, exception)
  require covers(exception, page_of(rules.by_site, rules.soft, a))
  claim if rules.identity(a) == rules.identity(b) {
    firm_identity(rules.by_site, a).without_anchor()
      == firm_identity(rules.by_site, b).without_anchor()
  }
}
