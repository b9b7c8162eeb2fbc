import ./samples { history_of }

fn report_on(rows: [Text], removed: [Removal] = []) -> Text {
  to_json(learn.learn(history_of(rows), 1), removed)
}

fn expect_json(actual: Str, expected: [Text]) {
  expect actual == json.pretty(expected.join("")) + "\n"
}

test "a rule comes with its count of pairs, and as many of them as are required" {
  rows: List<Text> = ["http://a/,f", "http://a/?s=1,f", "http://a/x?s=2,g", "http://a/x?s=3,g"]
  expect_json(report_on(rows), [
    `{"required_pairs":1,"rules":[{"site":"http://a","parameter":"s","supporting_pairs":2,`,
    `"together_with":[],"evidence":[{"first":{"address":"http://a/","fingerprint":"f"},`,
    `"second":{"address":"http://a/?s=1","fingerprint":"f"}}]}],"rejected":[],"removed":[]}`,
  ])
}

test "a rejection and a removal each come with their reason" {
  removal = Removal { address: "http://b/?s=2", duplicate_of: "http://b/", found_in: :history }
  expect_json(report_on(["http://a/?id=1,f", "http://a/?id=2,g", "http://a/?x,h"], [removal]), [
    `{"required_pairs":1,"rules":[],"rejected":[{"reason":"conflict","site":"http://a",`,
    `"parameter":"id","together_with":[],`,
    `"evidence":{"first":{"address":"http://a/?id=1","fingerprint":"f"},`,
    `"second":{"address":"http://a/?id=2","fingerprint":"g"}}},`,
    `{"reason":"too_few_pairs","site":"http://a","parameter":"x","supporting_pairs":0}],`,
    `"removed":[{"address":"http://b/?s=2","duplicate_of":"http://b/","found_in":"history"}]}`,
  ])
}

test "evidence names the other parameters that it depends on" {
  rows: List<Text> = [
    "http://a/?k=0&x=1&y=1,f", "http://a/?k=0&x=2&y=2,f", "http://a/b?x=1&z=1,g",
    "http://a/b?y=1&z=2,h",
  ]
  report = json.decode<Report>(report_on(rows))
  expect report.rules.map(rule => "{rule.parameter} with {rule.together_with.join(" ")}")
    == ["x with y", "y with x"]
  expect report.rejected[1] is :conflict(conflict) and conflict.together_with == ["x", "y"]
}
