// Writes the rules, their evidence and the removed addresses as JSON.
import json { Json }
import ./address { Address, Identity, Observation }
import ./learn { Findings, Rejection }
import ./prune { Removal }
import ./rules { Pair, Rules }

// The optional fields are left out unless their option was given.
data Report {
  required_pairs: Int,
  pairs_per_exception: Int?,
  ignore_fragments: Bool?,
  rules: List<Rule>,
  soft_rules: List<Rule>?,
  exceptions: List<Exception>?,
  rejected: List<Rejected>,
  removed: List<Removal>,
}

data Rule {
  site: Text,
  parameter: Text,
  supporting_pairs: Int,
  exceptions: Int? = none,    // the number against a soft rule
  together_with: List<Text>,  // the other parameters in which any of those pairs differ
  evidence: List<ShownPair>,  // as many of those pairs as are required
}

data Exception { site: Text, parameters: List<Text>, evidence: ShownPair }

type Rejected = conflict(Conflict) | too_few_pairs(TooFewPairs)
data Conflict { site: Text, parameter: Text, together_with: List<Text>, evidence: ShownPair }
data TooFewPairs { site: Text, parameter: Text, supporting_pairs: Int }

data ShownPair { first: ShownObservation, second: ShownObservation }
data ShownObservation { address: Text, fingerprint: Text }

Report is Json
Rejected is Json { tag = :member("reason") }

pub fn to_json(findings: Findings, removed: [Removal]) -> Text {
  rules = findings.rules
  pairs_per_exception = rules.soft.pairs_per_exception
  report = Report {
    required_pairs: rules.required,
    pairs_per_exception,
    ignore_fragments: if rules.ignores_anchors() { true } else { none },
    rules: show_firm_rules(rules),
    soft_rules: pairs_per_exception.map(_ => show_soft_rules(rules)),
    exceptions: pairs_per_exception.map(_ => show_exceptions(rules)),
    rejected: findings.rejections.map(rejection => show_rejection(rules, rejection)),
    removed,
  }

  json.pretty(json.encode(report)) + "\n"
}

fn show_firm_rules(rules: Rules) -> List<Rule> {
  var shown = List<Rule>()
  for site, by_parameter in rules.firm {
    for parameter, pairs in by_parameter {
      shown.push(show_rule(rules, site, parameter, pairs, name => by_parameter.has(name)))
    }
  }

  shown
}

fn show_soft_rules(rules: Rules) -> List<Rule> {
  var shown = List<Rule>()
  for site, by_parameter in rules.soft.by_site {
    for parameter, soft in by_parameter {
      rule = show_rule(
        rules,
        site,
        parameter,
        soft.pairs,
        name => rules.has_firm(site, name) or by_parameter.has(name),
      )
      shown.push(Rule { ..rule, exceptions: soft.exceptions.size })
    }
  }

  shown
}

fn show_rule(
  rules: Rules,
  site: Str,
  parameter: Str,
  pairs: [Pair],
  is_ignored: fn(Str) -> Bool,
) -> Rule {
  Rule {
    site,
    parameter,
    supporting_pairs: pairs.size,
    together_with: other_differences(rules.history, pairs, parameter, is_ignored),
    evidence: pairs[..rules.required].map(pair => show_pair(rules.history, pair)),
  }
}

// They're sorted by site, and then by the first address of their evidence.
fn show_exceptions(rules: Rules) -> List<Exception> {
  var by_page = Map<Identity, Exception>()
  for page, conflict in rules.soft.exceptions {
    by_page[page] = Exception {
      site: page.site,
      parameters: [],
      evidence: show_pair(rules.history, conflict),
    }
  }

  for _, by_parameter in rules.soft.by_site {
    for parameter, rule in by_parameter {
      for page in rule.exceptions { by_page[page].parameters.push(parameter) }
    }
  }

  by_page.values().sorted_by(each => (each.site[..], each.evidence.first.address[..]))
}

fn show_rejection(rules: Rules, rejection: Rejection) -> Rejected {
  Rejection { site, parameter, reason } = rejection
  match reason {
    :too_few_pairs(count) =>
      :too_few_pairs(TooFewPairs { site, parameter, supporting_pairs: count })
    :conflict(pair) => {
      together_with =
        other_differences(rules.history, [pair], parameter, name => rules.has_firm(site, name))
      :conflict(Conflict {
        site,
        parameter,
        together_with,
        evidence: show_pair(rules.history, pair),
      })
    }
  }
}

fn show_pair(history: [Observation], pair: Pair) -> ShownPair {
  ShownPair { first: show(history[pair.first]), second: show(history[pair.second]) }
}

fn show(seen: Observation) -> ShownObservation {
  ShownObservation { address: seen.address.text, fingerprint: seen.fingerprint }
}

// Returns the other parameters in which any of the pairs differ. Ignoring them and the one named is
// enough to merge every pair.
fn other_differences(
  history: [Observation],
  pairs: [Pair],
  name: Str,
  is_ignored: fn(Str) -> Bool,
) -> List<Text> {
  var names = Set<Text>()
  for pair in pairs {
    first = history[pair.first].address
    second = history[pair.second].address
    names.add_all(differences(first, second, name, is_ignored))
  }

  names.keys().filter(other => other != name).sorted()
}

// Returns `name` and the parameters that are written differently, or have moved. Equal values
// aren't enough, since addresses also stay apart for their escapes and their order.
fn differences(
  first: Address,
  second: Address,
  name: Str,
  is_ignored: fn(Str) -> Bool,
) -> Set<Text> {
  in_first = texts_by_name(first)
  in_second = texts_by_name(second)
  var names = Set<Text>()
  names.add(name)
  for other in in_first.keys() + in_second.keys() {
    if in_first.get(other) != in_second.get(other) { names.add(other) }
  }

  // Both have the same pieces left, and only an ignored one can have moved past the others.
  loop {
    places = second.identity(each => names.has(each)).parameters
    size_before = names.size
    for at, parameter in first.parts.parameters.filter(each => not names.has(each.name)) {
      if parameter.text != places[at] and is_ignored(parameter.name) { names.add(parameter.name) }
    }

    if names.size == size_before { return names }
  }
}

fn texts_by_name(address: Address) -> Map<Str, List<Str>> {
  var texts = Map<Str, List<Str>>()
  for parameter in address.parts.parameters {
    texts.get_or_insert(parameter.name, []).push(parameter.text)
  }

  texts
}
