// Sets anchors aside on request, but never routes. The rules were learned with anchors in place, so
// that could merge observed addresses with different fingerprints, such as /app#tea and /app#jam.
part of rules

// The pages that have a conflict once anchors are set aside.
pub data AnchorConflicts { under_all_rules: Set<Identity>, under_firm_rules: Set<Identity> }

// Two different observed addresses with different fingerprints are on this page, apart from their
// anchors.
pub spec fn has_anchor_conflict(
  firm: FirmRules,
  soft: SoftRules,
  history: [Observation],
  page: Identity,
) -> Bool {
  any a in history {
    any b in history {
      a.address.text != b.address.text
        and a.fingerprint != b.fingerprint
        and page_of(firm, soft, a.address).without_anchor() == page
        and page_of(firm, soft, b.address).without_anchor() == page
    }
  }
}

pub spec fn are_anchor_conflicts(
  pages: Set<Identity>,
  firm: FirmRules,
  soft: SoftRules,
  history: [Observation],
) -> Bool {
  every page: Identity {
    pages.has(page) == has_anchor_conflict(firm, soft, history, page)
  }
}

pub fn Rules.ignoring_anchors(take self) -> Rules {
  // What was learned stays as it is.
  claim identical(result, Rules { ..old self, anchor_conflicts: result.anchor_conflicts })
  claim result.ignores_anchors()

  conflicts = AnchorConflicts {
    under_all_rules: find_anchor_conflicts(@firm, @soft, @history),
    under_firm_rules: find_anchor_conflicts(@firm, no_soft_rules, @history),
  }

  Rules { ..self, anchor_conflicts: conflicts }
}

pub fn Rules.ignores_anchors(self) -> Bool { @anchor_conflicts is not none }

// With anchors ignored or not, no two observed documents are ever taken for one.
pub proof fn observed_documents_stay_apart(rules: Rules, a: Observation, b: Observation) {
  require rules.history.has(a), rules.history.has(b)
  require a.address.text != b.address.text, a.fingerprint != b.fingerprint
  claim rules.identity(a.address) != rules.identity(b.address)

  if rules.ignores_anchors() {
    spec page = page_of(rules.firm, rules.soft, a.address).without_anchor()
    prove if page == page_of(rules.firm, rules.soft, b.address).without_anchor() {
      has_anchor_conflict(rules.firm, rules.soft, rules.history, page)
    }

    identity_stays_on_the_page(rules.firm, no_soft_rules, a.address)
    identity_stays_on_the_page(rules.firm, no_soft_rules, b.address)

    prove identity_under(rules.firm, rules.soft, a.address)
      != identity_under(rules.firm, rules.soft, b.address)
    anchors_count_only_in_conflicts(rules, a.address, b.address)
  } else {
    identity_stays_on_the_page(rules.firm, rules.soft, a.address)
    identity_stays_on_the_page(rules.firm, rules.soft, b.address)
    prove identity_under(rules.firm, rules.soft, a.address)
      != identity_under(rules.firm, rules.soft, b.address)
  }
}

// Whatever the options and the history, an address with a route merges only with that same route.
pub proof fn routes_stay_apart(rules: Rules, a: Address, b: Address) {
  claim if rules.identity(a) == rules.identity(b) { route_in(a.text) == route_in(b.text) }
}

// Nothing but an anchor is set aside, and on a page with no conflict it always is.
pub proof fn anchors_count_only_in_conflicts(rules: Rules, a: Address, b: Address) {
  require rules.ignores_anchors()

  spec page = page_of(rules.firm, rules.soft, a).without_anchor()
  spec firm_page = firm_identity(rules.firm, a).without_anchor()
  spec other = page_of(rules.firm, rules.soft, b).without_anchor()
  claim if rules.identity(a) == rules.identity(b) { page == other }
  claim (rules.identity(a) == rules.identity(b))
    == if not has_anchor_conflict(rules.firm, rules.soft, rules.history, page)
        and not is_covered(rules, page) {
          page == other
        } else if not has_anchor_conflict(rules.firm, no_soft_rules, rules.history, firm_page) {
          firm_page == firm_identity(rules.firm, b).without_anchor()
        } else {
          firm_identity(rules.firm, a) == firm_identity(rules.firm, b)
        }

  covers_are_found(rules, page)
  identity_stays_on_the_page(rules.firm, rules.soft, a)
  identity_stays_on_the_page(rules.firm, rules.soft, b)
  prove if rules.identity(a) == rules.identity(b) { page == other }
  firm_rules_stay_on_the_page(rules.firm, rules.soft, a, b)
}

// With anchors ignored or not, what merges without soft rules also merges with them.
pub proof fn softening_parts_nothing(unsoftened: Rules, softened: Rules, a: Address, b: Address) {
  require unsoftened.soft.by_site.is_empty() and identical(unsoftened.firm, softened.firm)
  require unsoftened.ignores_anchors() == softened.ignores_anchors()
  require if unsoftened.ignores_anchors() { unsoftened.history == softened.history }
  claim if unsoftened.identity(a) == unsoftened.identity(b) {
    softened.identity(a) == softened.identity(b)
  }

  if unsoftened.ignores_anchors() {
    spec firm_page = firm_identity(unsoftened.firm, a).without_anchor()
    prove every seen in unsoftened.history {
      page_of(unsoftened.firm, unsoftened.soft, seen.address)
        == page_of(unsoftened.firm, no_soft_rules, seen.address)
    }

    prove page_of(unsoftened.firm, unsoftened.soft, a).without_anchor() == firm_page
    prove page_of(unsoftened.firm, unsoftened.soft, b) == firm_identity(unsoftened.firm, b)
    anchors_count_only_in_conflicts(unsoftened, a, b)
    anchors_count_only_in_conflicts(softened, a, b)
    firm_rules_stay_on_the_page(softened.firm, softened.soft, a, b)
  } else {
    soft_rules_only_merge_more(softened, a, b)
  }
}

proof fn firm_rules_stay_on_the_page(firm: FirmRules, soft: SoftRules, a: Address, b: Address) {
  claim if firm_identity(firm, a).without_anchor() == firm_identity(firm, b).without_anchor() {
    page_of(firm, soft, a).without_anchor() == page_of(firm, soft, b).without_anchor()
  }

  identity_stays_on_the_page(firm, soft, a)
  identity_stays_on_the_page(firm, soft, b)
}

// A conflict or an exception stops the soft rules first, since they may not part what would merge
// without them. If there's still a conflict, the anchor counts too.
fn Rules.identity_ignoring_anchor(self, conflicts: AnchorConflicts, address: Address) -> Identity {
  page = page_of(@firm, @soft, address).without_anchor()
  if not conflicts.under_all_rules.has(page) and not @has_cover(page) { return page }

  with_anchor = firm_identity(@firm, address)
  firm_page = with_anchor.without_anchor()
  if conflicts.under_firm_rules.has(firm_page) { with_anchor } else { firm_page }
}

fn find_anchor_conflicts(
  firm: FirmRules,
  soft: SoftRules,
  history: [Observation],
) -> Set<Identity> {
  claim are_anchor_conflicts(result, firm, soft, history)

  find_conflicts(history, address => page_of(firm, soft, address).without_anchor())
}
