import ./evidence { holders_by_name }
import ./samples { history_of, positions }

// Ignores these parameters one at a time, and says how the rules that the last one touches stand.
// Each row is what follows "http://a/".
fn standings_after(rows: [Text], names: [Text], firm: [Text] = []) -> Text {
  history = history_of(rows.map(row => "http://a/{row}"))
  members = positions(history)
  holders = holders_by_name(history, members)
  var pages = Pages.new(history, members, Set.of(firm)), standings = Map<Text, Standing>()
  for name in names {
    trial = pages.trial([name], holders[name])
    standings = pages.standings(trial)
    pages.adopt(trial)
  }

  rules = pages.soft_rules()
  for name, standing in standings {
    expect standing
      == Standing { pairs: rules[name].pairs.size, exceptions: rules[name].exceptions.size }
  }

  standings.map((name, each) => "{name} {each.pairs} to {each.exceptions}").sorted().join(", ")
}

const tea: List<Text> = ["tea?s=1,tea", "tea?s=2,tea"]

test "an exception counts once, and gives no pair" {
  expect standings_after(tea + ["?s=1,a", "?s=2,a", "?s=3,b", ",c"], ["s"]) == "s 1 to 1"
}

test "one address with two fingerprints is an exception only beside another address" {
  rows = tea + ["?s=1,old", "?s=1,new"]
  expect standings_after(rows, ["s"]) == "s 1 to 0"
  expect standings_after(rows + ["?s=2,{each("old", "new")}"], ["s"]) == "s 1 to 1"
}

test "an exception counts only against the parameters that differ on it" {
  rows = tea + ["tea?t=1,tea", "?s=1&t=1,old", "?s=1&t=2,new"]
  expect standings_after(rows, ["s", "t"]) == "s 1 to 0, t 1 to 1"
  expect standings_after(tea + ["?s=a+b,old", "?s=a%20b,new"], ["s"]) == "s 1 to 0"
}

test "a later rule can join two exceptions, or turn a pair's page into one" {
  rows = tea + ["?s=1&t=1,a", "?s=2&t=1,b", "?s=1&t=2,c", "?s=2&t=2,d"]
  expect standings_after(rows, ["s"]) == "s 1 to 2"
  expect standings_after(rows, ["s", "t"]) == "s 1 to 1, t 0 to 1"
  expect standings_after(tea + ["tea?t=1,milk"], ["s", "t"]) == "s 0 to 1, t 0 to 1"
}

test "a document counts while any of its pages is no exception" {
  rows = tea + ["print?s=1,tea", "print?s=2,tea", "tea?t=1,milk"]
  expect standings_after(rows, ["s"]) == "s 1 to 0"
  expect standings_after(rows, ["s", "t"]) == "s 1 to 1, t 0 to 1"
}

test "the firm rules shape the pages" {
  rows: List<Text> = ["a?s=1&f=1,a", "a?s=2&f=2,a", "b?s=1&f=1,old", "b?s=2&f=2,new"]
  expect standings_after(rows, ["s"]) == "s 0 to 0"
  expect standings_after(rows, ["s"], firm: ["f"]) == "s 1 to 1"
}

test "a page with more differences than witnesses keeps them all, as it's spoiled or moved" {
  stamps = List.filled_by(3 * max_witnesses, n => "{n}")
  rows = ["?k=1,tea", "?k=1&late,milk", "?k=2&0,tea"] + stamps.map(stamp => "?k=1&{stamp},tea")
  expect standings_after(rows, stamps + ["k"])
    == (stamps + ["k"]).map(name => "{name} 1 to 0").sorted().join(", ")
  expect standings_after(rows, stamps + ["late"])
    == (stamps + ["late"]).map(name => "{name} 0 to 1").sorted().join(", ")
}
