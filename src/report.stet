// Writes the rules, their evidence and the removed addresses as JSON.
import json { Json }
import ./address { Address, Observation }
import ./learn { Findings, Rejection }
import ./prune { Removal }
import ./rules { Pair }

data Report {
  required_pairs: Int,
  rules: List<Rule>,
  rejected: List<Rejected>,
  removed: List<Removal>,
}

data Rule {
  site: Text,
  parameter: Text,
  supporting_pairs: Int,
  together_with: List<Text>,  // the other parameters in which any of those pairs differ
  evidence: List<ShownPair>,  // as many of those pairs as are required
}

type Rejected = conflict(Conflict) | too_few_pairs(TooFewPairs)
data Conflict { site: Text, parameter: Text, together_with: List<Text>, evidence: ShownPair }
data TooFewPairs { site: Text, parameter: Text, supporting_pairs: Int }

data ShownPair { first: ShownObservation, second: ShownObservation }
data ShownObservation { address: Text, fingerprint: Text }

Report is Json
Rejected is Json { tag = :member("reason") }

pub fn to_json(findings: Findings, removed: [Removal]) -> Text {
  history = findings.rules.history
  required = findings.rules.required
  var rules = List<Rule>()
  for site, by_parameter in findings.rules.by_site {
    for parameter, pairs in by_parameter {
      rules.push(Rule {
        site,
        parameter,
        supporting_pairs: pairs.size,
        together_with: other_differences(history, pairs, parameter),
        evidence: pairs[..required].map(pair => show_pair(history, pair)),
      })
    }
  }

  rejected = findings.rejections.map(rejection => show_rejection(history, rejection))
  json.pretty(json.encode(Report { required_pairs: required, rules, rejected, removed })) + "\n"
}

fn show_rejection(history: [Observation], rejection: Rejection) -> Rejected {
  Rejection { site, parameter, reason } = rejection
  match reason {
    :too_few_pairs(count) =>
      :too_few_pairs(TooFewPairs { site, parameter, supporting_pairs: count })
    :conflict(pair) => {
      together_with = other_differences(history, [pair], parameter)
      :conflict(Conflict { site, parameter, together_with, evidence: show_pair(history, pair) })
    }
  }
}

fn show_pair(history: [Observation], pair: Pair) -> ShownPair {
  ShownPair { first: show(history[pair.first]), second: show(history[pair.second]) }
}

fn show(seen: Observation) -> ShownObservation {
  ShownObservation { address: seen.address.text, fingerprint: seen.fingerprint }
}

// Returns the parameters in which any of the pairs differ, apart from the one named.
fn other_differences(history: [Observation], pairs: [Pair], name: Str) -> List<Text> {
  var names = Set<Text>()
  for pair in pairs {
    first = values_by_name(history[pair.first].address)
    second = values_by_name(history[pair.second].address)
    for other in first.keys() + second.keys() {
      if other != name and first.get(other) != second.get(other) { names.add(other) }
    }
  }

  names.keys().sorted()
}

fn values_by_name(address: Address) -> Map<Text, List<List<u8>>> {
  var values = Map<Text, List<List<u8>>>()
  for parameter in address.parts.parameters {
    values.get_or_insert(parameter.name, []).push(parameter.value)
  }

  values
}
