import ./samples { address_of, history_of }

// Proposes that http://a ignores these parameters.
fn ignoring(names: [Text]) -> FirmRules {
  Map.of_pairs([("http://a", Map.of(names, name => (name, List<Pair>())))])
}

test "a rule may merge addresses with one fingerprint, but not with two" {
  history =
    history_of(["http://a/?id=1&s=1,one", "http://a/?id=1&s=2,one", "http://a/?id=2&s=1,two"])
  expect is_safe(ignoring(["s"]), no_soft_rules, history)
  expect not is_safe(ignoring(["id"]), no_soft_rules, history)
}

test "rules that are each safe alone may be unsafe together" {
  history = history_of(["http://a/?x=1,one", "http://a/?y=2,two"])
  expect is_safe(ignoring(["x"]), no_soft_rules, history)
    and is_safe(ignoring(["y"]), no_soft_rules, history)
  expect not is_safe(ignoring(["x", "y"]), no_soft_rules, history)
}

test "an address whose document changed can't be merged with another, in any order" {
  rows: List<Text> = ["http://a/?s=1,old", "http://a/?s=1,new", "http://a/?s=2,old"]
  start = each(0..3)
  expect is_safe(ignoring(["s"]), no_soft_rules, history_of(rows[..2]))
  expect not is_safe(ignoring(["s"]), no_soft_rules, history_of(rows[start..] + rows[..start]))
}

test "a rule leaves other sites alone" {
  other = each("https://a", "http://a:81", "http://www.a", "http://a.b", "http://a@b")
  expect firm_identity(ignoring(["s"]), address_of("{other}/?s=1")).parameters == ["s=1"]
  expect firm_identity(ignoring(["s"]), address_of("HTTP://A/?s=1")).parameters == []
}

test "a rule takes out every use of its parameter, and keeps the others in order" {
  address = address_of("http://a/?s=1&z=&s&y=1&&S=1&%73=2&y=1#s=1")
  expect firm_identity(ignoring(["s"]), address) == Identity {
    site: "http://a",
    base: "http://a/",
    parameters: ["z=", "y=1", "", "S=1", "y=1"],
    fragment: "#s=1",
  }
}

// Whether the rule that http://a ignores s is adopted on these pairs of rows.
fn is_adopted(rows: [Text], pairs: [(Size, Size)], required: RequiredPairs = 1) -> Bool {
  var firm = ignoring(["s"])
  firm["http://a"]["s"] = pairs.map(((first, second)) => Pair { first, second })
  Rules.adopt(history_of(rows), required, firm) is not none
}

const sessions: List<Text> = [
  "http://a/?s=1,f", "http://a/?s=2,f", "http://a/x?s=,g", "http://a/x,g",
]

test "a rule needs the required number of pairs, and no counterexample" {
  expect is_adopted(sessions, [(0, 1), (2, 3)], required: 2)
  expect not is_adopted(sessions, [(0, 1), (2, 3)], required: 3)
  expect not is_adopted(sessions + ["http://a/?s=3,other"], [(0, 1), (2, 3)], required: 2)
}

test "no document counts twice, even on two paths" {
  rows = sessions.map(row => row.replace(",g", ",f"))
  expect is_adopted(rows, [(0, 1)])
  expect not is_adopted(rows, [(0, 1), (2, 3)], required: each(1, 2))
}

test "no address counts twice, even if it was observed twice" {
  expect not is_adopted(sessions + ["http://a/?s=,f"], [(0, 1), (1, 4)], required: 2)
  expect not is_adopted(sessions + sessions, [(0, 1), (4, 5)], required: 2)
}

test "a pair that doesn't show the parameter to be ignored is no support" {
  expect not is_adopted(["http://b/?s=1,f", "http://b/?s=2,f"], [(0, 1)])
  expect not is_adopted(["http://a/?s=1,f", "http://a/other?s=2,f"], [(0, 1)])
  expect not is_adopted(["http://a/?s=1&t=1,f", "http://a/?s=2&t=2,f"], [(0, 1)])
  expect not is_adopted(["http://a/?s=a+b,f", "http://a/?s=a%20b,f"], [(0, 1)])
  expect not is_adopted(sessions, [(0, 4)])
}

// Row 0 and 1 support a firm rule for t, and rows 2 to 5 a soft one for s. The news changed.
const changed_news: List<Text> = [
  "http://a/?t=1,f", "http://a/?t=2,f", "http://a/tea?s=1,tea", "http://a/tea?s=2,tea",
  "http://a/jam?s=1,jam", "http://a/jam,jam", "http://a/news,monday", "http://a/news?s=2,tuesday",
]

fn page(path: Str) -> Identity {
  Identity { site: "http://a", base: "http://a/{path}", parameters: [], fragment: "" }
}

fn soft_session() -> SoftRules {
  pairs = [Pair { first: 2, second: 3 }, Pair { first: 4, second: 5 }]
  rule = SoftRule { pairs, exceptions: Set.of([page("news")]) }
  SoftRules {
    pairs_per_exception: 2,
    by_site: Map.of_pairs([("http://a", Map.of_pairs([("s", rule)]))]),
    exceptions: Map.of_pairs([(page("news"), Pair { first: 6, second: 7 })]),
  }
}

fn softened(soft: SoftRules, more_rows: [Text] = []) -> Rules? {
  var firm = ignoring(["t"])
  firm["http://a"]["t"].push(Pair { first: 0, second: 1 })
  rules = Rules.adopt(history_of(changed_news + more_rows), 1, firm) else panic("t is ignored")
  rules.with_soft(soft)
}

test "a soft rule applies on its own site, except on an exception" {
  rules = softened(soft_session()) else panic("the soft rule qualifies")
  expect rules.identity(address_of("http://a/figs?s=9&t=9&x")).parameters == ["x"]
  expect rules.identity(address_of("http://a/news?s=9&t=9")).parameters == ["s=9"]
  expect rules.identity(address_of("http://a/news?s=9&t=9&x")).parameters == ["x"]
  expect rules.identity(address_of("http://b/figs?s=9&t=9")).parameters == ["s=9", "t=9"]
}

test "a soft rule needs enough pairs for each exception" {
  expect softened(SoftRules { ..soft_session(), pairs_per_exception: each(3, Int.max_value()) })
    is none
}

test "a soft rule needs the required pairs, even with no exception against it" {
  var soft = soft_session()
  soft.by_site["http://a"]["unseen"] = SoftRule {}
  expect softened(soft) is none
}

test "a pair on an exception is no support" {
  var soft = soft_session()
  more_rows: List<Text> = ["http://a/news?s=3,tuesday"]
  expect softened(soft, more_rows) is not none

  soft.by_site["http://a"]["s"].pairs.push(Pair { first: 7, second: 8 })
  expect softened(soft, more_rows) is none
}

test "an exception can't be left out, or go uncounted" {
  expect softened(soft_session(), ["http://a/tea?s=3,corrected"]) is none

  var soft = soft_session()
  soft.exceptions[page("news")] = each(Pair { first: 6, second: 7 }, Pair { first: 7, second: 6 })
  soft.by_site["http://a"]["s"].exceptions.clear()
  expect softened(soft) is none
}

test "an exception can't be made up" {
  var soft = soft_session()
  (first, second) = each((6, 7), (8, 9), (10, 11), (8, 12))
  soft.exceptions[page("figs")] = Pair { first, second }
  rows: List<Text> = ["http://a/figs,old", "http://a/figs,new"]
  expect softened(soft, rows + ["http://a/?s=1,f", "http://a/?s=2,f"]) is none
}
