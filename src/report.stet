// Writes the rules, their evidence and the removed addresses as JSON.
import json { Json }
import ./address { Address, Observation }
import ./learn { Findings, Rejection }
import ./prune { Removal }
import ./rules { Pair, Rules }

data Report {
  required_pairs: Int,
  rules: List<Rule>,
  rejected: List<Rejected>,
  removed: List<Removal>,
}

data Rule {
  site: Text,
  parameter: Text,
  supporting_pairs: Int,
  together_with: List<Text>,  // the other parameters in which any of those pairs differ
  evidence: List<ShownPair>,  // as many of those pairs as are required
}

type Rejected = conflict(Conflict) | too_few_pairs(TooFewPairs)
data Conflict { site: Text, parameter: Text, together_with: List<Text>, evidence: ShownPair }
data TooFewPairs { site: Text, parameter: Text, supporting_pairs: Int }

data ShownPair { first: ShownObservation, second: ShownObservation }
data ShownObservation { address: Text, fingerprint: Text }

Report is Json
Rejected is Json { tag = :member("reason") }

pub fn to_json(findings: Findings, removed: [Removal]) -> Text {
  history = findings.rules.history
  required = findings.rules.required
  var rules = List<Rule>()
  for site, by_parameter in findings.rules.by_site {
    for parameter, pairs in by_parameter {
      rules.push(Rule {
        site,
        parameter,
        supporting_pairs: pairs.size,
        together_with: other_differences(findings.rules, pairs, parameter),
        evidence: pairs[..required].map(pair => show_pair(history, pair)),
      })
    }
  }

  rejected = findings.rejections.map(rejection => show_rejection(findings.rules, rejection))
  json.pretty(json.encode(Report { required_pairs: required, rules, rejected, removed })) + "\n"
}

fn show_rejection(rules: Rules, rejection: Rejection) -> Rejected {
  Rejection { site, parameter, reason } = rejection
  match reason {
    :too_few_pairs(count) =>
      :too_few_pairs(TooFewPairs { site, parameter, supporting_pairs: count })
    :conflict(pair) => {
      together_with = other_differences(rules, [pair], parameter)
      :conflict(Conflict {
        site,
        parameter,
        together_with,
        evidence: show_pair(rules.history, pair),
      })
    }
  }
}

fn show_pair(history: [Observation], pair: Pair) -> ShownPair {
  ShownPair { first: show(history[pair.first]), second: show(history[pair.second]) }
}

fn show(seen: Observation) -> ShownObservation {
  ShownObservation { address: seen.address.text, fingerprint: seen.fingerprint }
}

// Returns the other parameters in which any of the pairs differ. Ignoring them and the one named is
// enough to merge every pair.
fn other_differences(rules: Rules, pairs: [Pair], name: Str) -> List<Text> {
  var names = Set<Text>()
  for pair in pairs {
    first = rules.history[pair.first].address
    second = rules.history[pair.second].address
    names.add_all(differences(rules, first, second, name))
  }

  names.keys().filter(other => other != name).sorted()
}

// Returns `name` and the parameters that are written differently, or have moved. Equal values
// aren't enough, since addresses also stay apart for their escapes and their order.
fn differences(rules: Rules, first: Address, second: Address, name: Str) -> Set<Text> {
  in_first = texts_by_name(first)
  in_second = texts_by_name(second)
  var names = Set<Text>()
  names.add(name)
  for other in in_first.keys() + in_second.keys() {
    if in_first.get(other) != in_second.get(other) { names.add(other) }
  }

  // Both have the same pieces left, and only an ignored one can have moved past the others.
  ignored = rules.by_site.get(first.parts.site) else return names
  loop {
    places = second.identity(each => names.has(each)).parameters
    size_before = names.size
    for at, parameter in first.parts.parameters.filter(each => not names.has(each.name)) {
      if parameter.text != places[at] and ignored.has(parameter.name) { names.add(parameter.name) }
    }

    if names.size == size_before { return names }
  }
}

fn texts_by_name(address: Address) -> Map<Str, List<Str>> {
  var texts = Map<Str, List<Str>>()
  for parameter in address.parts.parameters {
    texts.get_or_insert(parameter.name, []).push(parameter.text)
  }

  texts
}
