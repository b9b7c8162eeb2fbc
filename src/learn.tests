import random
import ./model { Required }
import ./samples { history_of, numbered, visited_twice }

// Returns the verdicts on the parameters of http://a. Each row is what follows "http://a/".
fn verdicts(rows: [Text], required: RequiredPairs = 1) -> Text {
  findings = learn(history_of(rows.map(row => "http://a/{row}")), required)
  var lines = List<Text>()
  for _, rules in findings.rules.firm {
    for name, pairs in rules { lines.push("{name} ignored on {pairs.size}") }
  }

  for rejection in findings.rejections {
    lines.push(match rejection.reason {
      :conflict(_) => "{rejection.parameter} conflicts"
      :too_few_pairs(count) => "{rejection.parameter} has only {count}"
    })
  }

  lines.join(", ")
}

test "a tracking tag is ignored and an article's number isn't" {
  rows: List<Text> = ["?id=1,one", "?id=1&tag=x,one", "?id=2&tag=x,two", "?id=2&tag=y,two"]
  expect verdicts(rows, required: 2) == "tag ignored on 2, id conflicts"
  expect verdicts(rows, required: 3) == "id conflicts, tag has only 2"
  expect verdicts([]) == ""
}

test "one counterexample outweighs any support" {
  rows = List.filled_by(50, n => "{n / 2}?s={n},page {n / 2}")
  expect verdicts(rows) == "s ignored on 25"
  expect verdicts(rows + ["other?s=1,two", "other?s=2,three"]) == "s conflicts"
}

test "a blank or repeated parameter is evidence like any other" {
  expect verdicts([",one", "?print=,two"]) == "print conflicts"
  expect verdicts(["?tag=x,one", "?tag=x&tag=x,two"]) == "tag conflicts"
  expect verdicts([",one", "?ref,one"]) == "ref ignored on 1"
}

test "repeated rows, a respelled value and one odd address don't add up to support" {
  expect verdicts(["?s=1,f", "?s=2,f", "?s=1,f", "?s=2,f"], required: 2) == "s has only 1"
  expect verdicts(["?q=a+b,f", "?q=a%20b,f"]) == "q has only 0"

  rows = List.filled_by(9, n => "{n % 4}?s={n},page {n % 4}")
  expect verdicts(rows + ["0?s=0&print=1,page 0"], required: 2)
    == "s ignored on 4, print has only 1"
}

test "a document counts once on top of other rules, and again for each parameter" {
  rows: List<Text> = ["a?s=1,a", "a?s=2,a", "b?s=1,b", "b?s=2,b"]
  denied = List.filled_by(6, n => "read?id={n}&s={n},denied")
  expect verdicts(rows + denied, required: 2) == "s ignored on 2, id has only 1"
  expect verdicts(rows + ["a?s=3&tag=x,a", "b?s=3&tag=x,b"], required: 2)
    == "s ignored on 2, tag ignored on 2"
}

test "a document counts again on another site" {
  rows = ["a", "b"].flat_map(host => ["http://{host}/?s=1,f", "http://{host}/?s=2,f"])
  expect learn(history_of(rows), 1).rules.firm.keys() == ["http://a", "http://b"]
}

test "an error page that has been counted can still be in a conflict" {
  rows: List<Text> = ["a?id=1,denied", "a?id=2,denied", "b?id=1,denied", "b?id=2,two"]
  expect verdicts(rows) == "id conflicts"
}

test "an address whose document changed is a conflict only if it would be merged" {
  rows: List<Text> = [",old", ",new", "a?s=1,f", "a?s=2,f"]
  expect verdicts(rows) == "s ignored on 1"
  expect verdicts(rows + ["?s=1,{each("old", "new")}"]) == "s conflicts"
}

test "of two that are unsafe together, the better supported wins, and then the first by name" {
  rows: List<Text> = ["a?x=1,a", "a?x=2,a", "b?y=1,b", "b?y=2,b", "c?x=1,one", "c?y=1,two"]
  expect verdicts(rows) == "x ignored on 1, y conflicts"
  expect verdicts(rows + ["d?y=1,d", "d,d"]) == "y ignored on 2, x conflicts"
}

fn clash(one: Str, other: Str) -> List<Text> {
  ["?{one}=1&{other}=1,first", "?{one}=2&{other}=2,second"]
}

test "rivals are compared on top of a group, and of a rule that came after both" {
  rows = visited_twice(numbered("id", 3), "id=*")
    + clash("id", "s")
    + visited_twice(numbered("mn", 3), "m=*&n=*")
  expect verdicts(rows + visited_twice(numbered("mns", 4), "m=*&n=*&s=*"), required: 3)
    == "m ignored on 7, n ignored on 7, s ignored on 4, id conflicts"

  early = visited_twice(numbered("id", 4), "id=*") + visited_twice(numbered("s", 3), "s=*")
  late = visited_twice(numbered("t", 3), "t=*")
    + visited_twice(numbered("tu", 3), "t=*&u=*")
    + visited_twice(numbered("su", 2), "s=*&u=*")
  expect verdicts(early + clash("id", "s") + late, required: 3)
    == "s ignored on 3, t ignored on 3, u ignored on 5, id conflicts"
}

test "a rival with no pair alone wins a tie by its name" {
  tails = ["a?b&x=1", "c?a&x=1", "c?b&x=1", "d?a", "d", "e?x=1", "e"]
  expect verdicts(tails.map(tail => "{tail},denied") + ["a,revised"])
    == "a ignored on 1, b ignored on 1, x conflicts"
}

test "rules that rest on the loser go with it, and those that rest on the winner come" {
  rows = visited_twice(["id"], "id=*")
    + visited_twice(["idx"], "id=*&x=*")
    + clash("id", "s")
    + visited_twice(["u"], "u=*")
    + visited_twice(numbered("su", 3), "s=*&u=*")
    + visited_twice(["sy"], "s=*&y=*")
  expect verdicts(rows)
    == "s ignored on 3, u ignored on 1, y ignored on 1, id conflicts, x has only 0"
}

test "one pair of rivals is compared on top of the winner of another" {
  alone = ["a", "b", "c", "d"].flat_map(name => visited_twice([name], "{name}=*"))
  rows = alone
    + clash("a", "b")
    + clash("c", "d")
    + visited_twice(["bc"], "b=*&c=*")
    + visited_twice(["ad"], "a=*&d=*")
  expect verdicts(rows) == "b ignored on 1, c ignored on 1, a conflicts, d conflicts"
}

test "where each rival would beat the other, the one that brings more rules wins" {
  rows = visited_twice(numbered("a", 4), "a=*")
    + visited_twice(numbered("u", 3), "u=*")
    + visited_twice(numbered("bu", 5), "b=*&u=*")
    + clash("a", "b")

  // t has its pairs on top of b. With t, a has 6 to b's 5, and without it a has 4.
  shared = ["0", "1", "2"].flat_map(n => ["shared{n}?b=1&t=1,bu{n}", "shared{n}?b=2&t=2,bu{n}"])
  expect verdicts(rows + shared + visited_twice(numbered("at", 2), "a=*&t=*"), required: 3)
    == "b ignored on 5, t ignored on 3, u ignored on 3, a conflicts"
}

test "ignoring a session code uncovers the evidence on other parameters" {
  expect verdicts(["?id=1&s=1,one", "?id=1&s=2,one", "?id=1&s=3&tag=x,one", "?id=2&s=4,two"])
    == "s ignored on 1, tag ignored on 1, id conflicts"
}

test "each site is judged on its own evidence" {
  rows: List<Text> = [
    "http://b/?s=1,one", "http://b/?s=2,two", "http://a/?s=1,f", "http://a/?s=2,f",
    "http://c/?s=3,f",
  ]
  findings = learn(history_of(rows), 1)
  expect findings.rules.firm.keys() == ["http://a"]
  expect findings.rejections == [
    Rejection { site: "http://b", parameter: "s", reason: :conflict(Pair { first: 0, second: 1 }) },
    Rejection { site: "http://c", parameter: "s", reason: :too_few_pairs(0) },
  ]
}

const campaigns: List<Text> = [
  "a,a", "a?medium=1&source=1,a", "b?medium=2&source=2,b", "b?medium=3&source=3,b",
]

test "parameters that only ever change together are ignored together" {
  expect verdicts(campaigns, required: 2) == "medium ignored on 2, source ignored on 2"
  expect verdicts(campaigns, required: 3) == "medium has only 0, source has only 0"
}

test "a parameter can't ride along on a group's pairs" {
  rows = campaigns + ["c?medium=1&source=1&page=1,c", "c?medium=2&source=2&page=2,c"]
  expect verdicts(rows, required: 2) == "medium ignored on 2, source ignored on 2, page has only 1"
}

test "a group with a counterexample isn't ignored" {
  rows = campaigns + ["c?medium=1&source=1,one", "c?medium=2&source=2,two"]
  expect verdicts(rows) == "medium has only 0, source has only 0"
}

test "an error page under several numbers doesn't spoil a group, or get the number ignored" {
  rows = campaigns + [
    "c?id=1&medium=1&source=1,one",
    "c?id=2&medium=2&source=2,two",
    "c?id=8&medium=3&source=3,not found",
    "c?id=9&medium=4&source=4,not found",
  ]
  expect verdicts(rows) == "medium ignored on 2, source ignored on 2, id conflicts"
}

test "a group of any size is found" {
  size = each(3, 40)
  rows = List.filled_by(2, visit => "?{List.filled_by(size, n => "tag{n}={visit}").join("&")},f")
  expect verdicts(rows).count("ignored on 1") == size
}

// A site on which some parameters are rivals, two by two. Each document was seen under two
// addresses that differ in the parameters that it lists.
data Rivalries { documents: List<List<Text>>, rivals: List<(Text, Text)> }

fn Rivalries.new(seed: u64) -> Rivalries {
  var rng = random.new(seed), names: List<Text> = ["a", "b", "c", "d", "e"]
  rng.shuffle(edit names)
  Rivalries {
    documents: List.filled_by(rng.between(8, 24), _ => rng.sample(names, rng.between(1, 2))),
    rivals: List.filled_by(rng.between(1, 2), n => (names[2 * n], names[2 * n + 1])),
  }
}

fn Rivalries.rows(self) -> List<Text> {
  var rows = List<Text>()
  for value in [1, 2] {
    for n, names in @documents {
      rows.push("http://a/{n}?{names.map(name => "{name}={value}").join("&")},document {n}")
    }

    for (one, other) in @rivals { rows.push("http://a/?{one}={value}&{other}={value},{value}") }
  }

  rows
}

fn Rivalries.pairs(self, name: Str, ignored: [Text]) -> Int {
  @documents.count(names => names.has(name) and names.all(each => ignored.has(each)))
}

test "no rule keeps out a rival that beats it on top of the site's other rules" (
  seed: u64,
  required: Required,
) {
  site = Rivalries(seed)
  ignored = learn(history_of(site.rows()), required).rules.firm.get("http://a") else return
  for (winner, loser) in site.rivals + site.rivals.map(((one, other)) => (other, one)) {
    instead = ignored.keys().filter(name => name != winner) + [loser]
    if ignored.has(winner) and instead.all(name => site.pairs(name, instead) >= required) {
      expect (-site.pairs(winner, ignored.keys()), winner) < (-site.pairs(loser, instead), loser)
    }
  }
}
