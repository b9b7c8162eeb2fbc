import ./address { split_all }
import ./learn
import ./rules { FirmRules, Pair }
import ./samples { history_of }
import ./soften

// Returns the rule that http://a ignores s.
fn session_rule() -> Rules {
  var firm: FirmRules = Map()
  firm["http://a"] = Map.of_pairs([("s", [Pair { first: 0, second: 1 }])])
  Rules.adopt(history_of(["http://a/old?s=1,f", "http://a/old?s=2,f"]), 1, firm)
    else panic("the rule is safe and supported")
}

fn kept_texts(pruned: Pruned) -> List<Text> { pruned.kept.map(address => address.text) }

test "the first address of each document is kept as written, in the list's order" {
  list = split_all(["http://a/z?s=1&x=", "http://a/b", "http://a/z?x=&s=2", "http://a/b"])
  pruned = prune(session_rule(), [], list)
  expect kept_texts(pruned) == ["http://a/z?s=1&x=", "http://a/b"]
  expect pruned.removed == [
    Removal { address: "http://a/z?x=&s=2", duplicate_of: "http://a/z?s=1&x=", found_in: :list },
    Removal { address: "http://a/b", duplicate_of: "http://a/b", found_in: :list },
  ]
}

test "a difference that no rule covers keeps both addresses" {
  tails: List<Text> = [
    "", "?", "#", "#top", "?x", "?x=", "?x=1", "?x=%31", "?x=1&x=1", "?x=1&y=2", "?y=2&x=1",
  ]
  texts = tails.map(tail => "http://a/{tail}") + ["http://A/", "http://b/?s=1", "http://b/?s=2"]
  expect kept_texts(prune(session_rule(), [], split_all(texts))) == texts
}

test "a document that was collected is left out only on request" {
  rule = session_rule()
  list = split_all(["http://a/old?s=9", "http://a/new?s=9"])
  expect prune(rule, [], list).kept == list

  pruned = prune(rule, rule.history, list)
  expect kept_texts(pruned) == ["http://a/new?s=9"]
  expect pruned.removed == [
    Removal { address: "http://a/old?s=9", duplicate_of: "http://a/old?s=1", found_in: :history },
  ]
}

test "a removal is soft if firm rules alone wouldn't merge it with what stands for it" {
  history = history_of([
    "http://a/1?f=1,one", "http://a/1?f=2,one", "http://a/2?s=1,two", "http://a/2?s=2,two",
    "http://a/news?s=1,monday", "http://a/news?s=2,tuesday",
  ])
  rules = soften.soften(learn.learn(history, 1), 1).rules
  tails = ["x?s=1", "x?s=1&f=1", "x?s=2", "x?s=2", "1?f=9", "1?s=9", "news?s=2&f=9", "news?s=9"]
  pruned = prune(rules, history, split_all(tails.map(tail => "http://a/{tail}")))
  expect kept_texts(pruned) == ["http://a/x?s=1", "http://a/news?s=9"]
  expect pruned.removed.map(removal => removal.soft) == [false, true, true, false, true, false]
}

// Prunes with --ignore-fragments and soft rules. The rows and the list leave out the site.
fn without_anchors(rows: [Text], tails: [Text]) -> Pruned {
  history = history_of(rows.map(row => "http://a/{row}"))
  rules = soften.soften(learn.learn(history, 1), 1).rules.ignoring_anchors()
  prune(rules, [], split_all(tails.map(tail => "http://a/{tail}")))
}

fn kept_tails(pruned: Pruned) -> List<Text> {
  kept_texts(pruned).map(text => text.trim_prefix("http://a/"))
}

const firm_f: List<Text> = ["1?f=1,one", "1?f=2,one"]
const soft_s: List<Text> = ["2?s=1,two", "2?s=2,two", "news?s=1,monday", "news?s=2,tuesday"]

test "ignoring fragments sets aside nothing else" {
  tails: List<Text> = ["#a", "?#a", "?x#a", "?x=#a", "?x=%23a", "%23a", "x#a", "X#a", "x/#a"]
  expect kept_tails(without_anchors([], tails + ["", "#", "?x#b?y#c"])) == tails
}

test "a different fragment doesn't make a removal soft" {
  pruned = without_anchors(firm_f + soft_s, ["x?s=1#a", "x?s=1", "x?s=1&f=1#b", "x?s=2#a", "x#b"])
  expect kept_tails(pruned) == ["x?s=1#a"]
  expect pruned.removed.map(removal => removal.soft) == [false, false, true, true]
}

test "a page whose fragments gave different documents keeps them apart, and no other does" {
  rows = firm_f + each<List<Text>>(
    ["app#tea,tea", "app#jam,jam"],
    ["app?f=1#tea,tea", "app?f=2#jam,jam"],
    ["app,old", "app,new", "app#tea,old"],
  )
  apart: List<Text> = ["app#tea", "app#jam", "app", "app#rye", "app?x#tea", "other#tea"]
  expect kept_tails(without_anchors(rows, apart + ["app?f=9#tea", "app?x#jam", "other#jam"]))
    == apart
}

test "fragments are set aside on a page that's all one document, or all one address" {
  rows = each<List<Text>>(["x#a,one", "x#b,one"], ["x#a,old", "x#a,new"])
  expect kept_tails(without_anchors(rows, ["x#b", "x#a", "x"])) == ["x#b"]
}

test "a conflict among a page's anchors doesn't reach its routes, nor one between routes its anchors" {
  tails: List<Text> = ["app?s=1#/x", "app?s=2#/x", "app#a", "app#b"]
  expect kept_tails(without_anchors(soft_s + ["app#tea,tea", "app#jam,jam"], tails))
    == ["app?s=1#/x", "app#a", "app#b"]
  expect kept_tails(without_anchors(soft_s + ["app#/tea,tea", "app#/jam,jam", "app,app"], tails))
    == ["app?s=1#/x", "app#a"]
}

test "a fragment doesn't get an address past an exception, and is still set aside there" {
  rows = each(soft_s, soft_s.map(row => row.replace(",", "#top,")))
  tails: List<Text> = ["news?s=1#a", "news?s=2#a", "news?s=8#a", "news?s=9#a", "news#a"]
  expect kept_tails(without_anchors(rows, tails + ["news?s=1", "news?s=9#b", "news"])) == tails
}

test "a soft rule and a fragment together don't merge two observed documents" {
  rows = soft_s + ["app?s=1#tea,tea", "app?s=2#jam,jam"]
  tails: List<Text> = ["app?s=1#tea", "app?s=2#jam"]
  expect kept_tails(without_anchors(rows, tails + ["app?s=1#top"])) == tails
}
