import ./samples { address_of, history_of }

// Proposes that http://a ignores these parameters.
fn ignoring(names: [Text]) -> Proposal {
  Map.of_pairs([("http://a", Map.of(names, name => (name, List<Pair>())))])
}

test "a rule may merge addresses with one fingerprint, but not with two" {
  history =
    history_of(["http://a/?id=1&s=1,one", "http://a/?id=1&s=2,one", "http://a/?id=2&s=1,two"])
  expect is_safe(ignoring(["s"]), history)
  expect not is_safe(ignoring(["id"]), history)
}

test "rules that are each safe alone may be unsafe together" {
  history = history_of(["http://a/?x=1,one", "http://a/?y=2,two"])
  expect is_safe(ignoring(["x"]), history) and is_safe(ignoring(["y"]), history)
  expect not is_safe(ignoring(["x", "y"]), history)
}

test "an address whose document changed can't be merged with another, in any order" {
  rows: List<Text> = ["http://a/?s=1,old", "http://a/?s=1,new", "http://a/?s=2,old"]
  start = each(0..3)
  expect is_safe(ignoring(["s"]), history_of(rows[..2]))
  expect not is_safe(ignoring(["s"]), history_of(rows[start..] + rows[..start]))
}

test "a rule leaves other sites alone" {
  other = each("https://a", "http://a:81", "http://www.a", "http://a.b", "http://a@b")
  expect identity_under(ignoring(["s"]), address_of("{other}/?s=1")).parameters == ["s=1"]
  expect identity_under(ignoring(["s"]), address_of("HTTP://A/?s=1")).parameters == []
}

test "a rule takes out every use of its parameter, and keeps the others in order" {
  address = address_of("http://a/?s=1&z=&s&y=1&&S=1&%73=2&y=1#s=1")
  expect identity_under(ignoring(["s"]), address) == Identity {
    site: "http://a",
    base: "http://a/",
    parameters: ["z=", "y=1", "", "S=1", "y=1"],
    fragment: "#s=1",
  }
}

// Whether the rule that http://a ignores s is adopted on these pairs of rows.
fn is_adopted(rows: [Text], pairs: [(Size, Size)], required: RequiredPairs = 1) -> Bool {
  var by_site = ignoring(["s"])
  by_site["http://a"]["s"] = pairs.map(((first, second)) => Pair { first, second })
  Rules.adopt(history_of(rows), required, by_site) is not none
}

const sessions: List<Text> = [
  "http://a/?s=1,f", "http://a/?s=2,f", "http://a/x?s=,g", "http://a/x,g",
]

test "a rule needs the required number of pairs, and no counterexample" {
  expect is_adopted(sessions, [(0, 1), (2, 3)], required: 2)
  expect not is_adopted(sessions, [(0, 1), (2, 3)], required: 3)
  expect not is_adopted(sessions + ["http://a/?s=3,other"], [(0, 1), (2, 3)], required: 2)
}

test "no document counts twice, even on two paths" {
  rows = sessions.map(row => row.replace(",g", ",f"))
  expect is_adopted(rows, [(0, 1)])
  expect not is_adopted(rows, [(0, 1), (2, 3)], required: each(1, 2))
}

test "no address counts twice, even if it was observed twice" {
  expect not is_adopted(sessions + ["http://a/?s=,f"], [(0, 1), (1, 4)], required: 2)
  expect not is_adopted(sessions + sessions, [(0, 1), (4, 5)], required: 2)
}

test "a pair that doesn't show the parameter to be ignored is no support" {
  expect not is_adopted(["http://b/?s=1,f", "http://b/?s=2,f"], [(0, 1)])
  expect not is_adopted(["http://a/?s=1,f", "http://a/other?s=2,f"], [(0, 1)])
  expect not is_adopted(["http://a/?s=1&t=1,f", "http://a/?s=2&t=2,f"], [(0, 1)])
  expect not is_adopted(["http://a/?s=a+b,f", "http://a/?s=a%20b,f"], [(0, 1)])
  expect not is_adopted(sessions, [(0, 4)])
}
