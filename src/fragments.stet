// Sets fragments aside, on request. The rules were learned with fragments in place, so that could
// merge observed addresses with different fingerprints, such as /app#/tea and /app#/jam.
part of rules

// The pages that have a conflict once fragments are set aside.
pub data FragmentConflicts { under_all_rules: Set<Identity>, under_firm_rules: Set<Identity> }

pub fn Rules.ignoring_fragments(take self) -> Rules {
  conflicts = FragmentConflicts {
    under_all_rules: find_fragment_conflicts(@by_site, @soft, @history),
    under_firm_rules: find_fragment_conflicts(@by_site, no_soft_rules, @history),
  }

  Rules { ..self, fragment_conflicts: conflicts }
}

pub fn Rules.ignores_fragments(self) -> Bool { @fragment_conflicts is not none }

// A conflict stops the soft rules first, since they may not part what would merge without them. If
// it's still there, the fragment counts too.
fn identity_ignoring_fragment(
  by_site: Proposal,
  soft: SoftRules,
  conflicts: FragmentConflicts,
  address: Address,
) -> Identity {
  page = page_of(by_site, soft, address).without_fragment()
  if not conflicts.under_all_rules.has(page) { return page }

  firm = firm_identity(by_site, address)
  firm_page = firm.without_fragment()
  if conflicts.under_firm_rules.has(firm_page) { firm } else { firm_page }
}

fn find_fragment_conflicts(
  by_site: Proposal,
  soft: SoftRules,
  history: [Observation],
) -> Set<Identity> {
  var by_page = Map<Identity, Merged>(), conflicts = Set<Identity>()
  for position, seen in history {
    page = page_of(by_site, soft, seen.address).without_fragment()
    edit merged = by_page.get_or_insert(page, Merged { first: position })
    merged.add(history, seen)
    if merged.has_conflict() { conflicts.add(page) }
  }

  conflicts
}
