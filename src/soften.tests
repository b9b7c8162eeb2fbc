import ./address { split_all }
import ./corpus { Crawl, Name, Site, Visit }
import ./model { Model, Required, ignored_on, learn_from, subsets, support }
import ./samples { history_of, numbered, visited_twice }

// Returns the soft rules of http://a, each with its pairs to its exceptions. Each row is what
// follows "http://a/".
fn soft_rules(rows: [Text], per_exception: RequiredPairs, required: RequiredPairs = 3) -> Text {
  firm = learn.learn(history_of(rows.map(row => "http://a/{row}")), required)
  soft = soften(firm, per_exception).rules.soft
  rules = soft.by_site.get("http://a") else return ""
  rules.map((name, rule) => "{name} {rule.pairs.size} to {rule.exceptions.size}").join(", ")
}

// Visits a page twice, as `visited_twice` does, but it changes between the visits.
fn changed(path: Str, query: Str) -> List<Text> {
  ["1", "2"].map(visit => "{path}?{query.replace("*", visit)},{path} edition {visit}")
}

test "a soft rule needs the required pairs, and enough for each exception" {
  rows = visited_twice(numbered("a", 6), "s=*") + changed("news", "s=*") + changed("blog", "s=*")
  expect soft_rules(rows, 3) == "s 6 to 2"
  expect soft_rules(rows, each(4, Int.max_value())) == ""
  expect soft_rules(rows, 1, required: 7) == ""
}

test "a parameter with no conflict has a firm rule, and no soft one" {
  expect soft_rules(visited_twice(numbered("a", 3), "s=*"), 1) == ""
}

test "a soft rule uncovers the evidence on other parameters" {
  rows = visited_twice(numbered("a", 3), "s=*")
    + changed("news", "s=*")
    + visited_twice(numbered("b", 3), "s=*&tag=*")
  expect soft_rules(rows, 3) == "s 6 to 1, tag 3 to 0"
}

test "a parameter that was refused is tried again on top of later rules" {
  rows = visited_twice(numbered("a", 3), "s=*")
    + changed("news", "s=*")
    + visited_twice(numbered("b", 3), "t=*")
    + changed("blog", "s=1&t=*")
    + changed("blog", "s=2&t=*")

  // Alone, t has two exceptions. On top of s those are one, which s has to afford too.
  expect soft_rules(rows, 3) == "s 5 to 1"
  expect soft_rules(rows + visited_twice(numbered("c", 3), "s=*"), 3) == "s 6 to 2, t 3 to 1"
}

test "of two that don't qualify together, the better supported wins, and then the first by name" {
  rows = visited_twice(numbered("a", 3), "x=*")
    + changed("c", "x=*")
    + visited_twice(numbered("b", 3), "y=*")
    + changed("d", "y=*")
  clash: List<Text> = ["both?x=1,one", "both?y=1,two"]
  expect soft_rules(rows, 3) == "x 3 to 1, y 3 to 1"
  expect soft_rules(rows + clash, 3) == "x 3 to 1"
  expect soft_rules(rows + clash + visited_twice(["e"], "y=*"), 3) == "y 4 to 1"
}

test "a parameter is refused if it would make another soft rule fall short" {
  rows = visited_twice(numbered("a", 3), "s=*")
    + changed("news", "s=*")
    + visited_twice(numbered("b", 9), "s=*&t=*")
  expect soft_rules(rows, 3) == "s 12 to 1, t 9 to 0"

  // With t, s would have 12 pairs to 5 exceptions, and t itself 9 to none.
  hidden = ["c", "d", "e", "f"]
    .flat_map(path => changed(path, "s=*&t=a+b"))
    .map(row => row.replace("2&t=a+b", "2&t=a%20b"))
  expect soft_rules(rows + hidden, 3) == "s 3 to 1"
}

const tags = "medium=*&source=*"

// Visits articles that only `id` tells apart, and the first one changes between the visits.
fn articles(count: Size, query: Str) -> List<Text> {
  List.filled_by(2 * count, n => {
    edition = if n == 1 { " corrected" } else { "" }
    "read?id={n / 2}&{query.replace("*", "{n}")},article {n / 2}{edition}"
  })
}

// Each of that many documents is also served under a second number.
fn aliases(count: Size, query: Str) -> List<Text> {
  List.filled_by(2 * count, n => "read?id=alias{n}&{query.replace("*", "alias{n}")},alias {n / 2}")
}

test "tags that always change together get soft rules despite a changed page" {
  expect soft_rules(visited_twice(numbered("a", 3), tags) + changed("news", tags), 3)
    == "medium 3 to 1, source 3 to 1"
  expect soft_rules(visited_twice(numbered("a", 3), tags) + changed("news", tags), 4) == ""
  expect soft_rules(visited_twice(numbered("a", 3), tags) + changed("news", "medium=*"), 3)
    == "medium 3 to 1, source 3 to 0"
}

test "they do where another parameter picks the article, however many pairs that has" {
  expect soft_rules(articles(4, tags) + aliases(each(0, 1, 3, 20), tags), 3)
    == "medium 3 to 1, source 3 to 1"
}

test "a bundle wins over a parameter with fewer pairs" {
  rows = visited_twice(numbered("a", 3), "id=*") + changed("b", "id=*") + articles(5, tags)
  expect soft_rules(rows, 3) == "medium 4 to 1, source 4 to 1"
}

const campaigns = visited_twice(["a"], tags)
  + visited_twice(["b"], "medium=*&name=*")
  + visited_twice(["c"], "name=*&source=*")

test "parameters that change in twos get soft rules as one group" {
  rows = campaigns + changed("news", tags)
  expect soft_rules(rows, 2, required: 2) == "medium 2 to 1, name 2 to 0, source 2 to 1"
  expect soft_rules(rows, 3, required: 2) == ""
}

test "a group sheds the parameter that picks the article, though that has pairs" {
  rows = campaigns + articles(3, "{tags}&name=*") + aliases(2, tags)
  expect soft_rules(rows, 4, required: 2) == "medium 4 to 1, name 4 to 1, source 4 to 1"
}

test "a group sheds a parameter that would make an earlier soft rule fall short" {
  rows = campaigns
    + changed("news", tags)
    + visited_twice(numbered("d", 2), "s=*")
    + changed("blog", "s=*")
  spoiler = visited_twice(numbered("e", 2), "{tags}&x=*") + ["d0?s=1&x=a,other"]
  expect soft_rules(rows + spoiler, 2, required: 2)
    == "medium 2 to 1, name 2 to 0, s 2 to 1, source 2 to 1"
}

// The tests below compare the search with the slow model.

fn soften_from(visits: [Visit], required: Required, per_exception: Required) -> Findings {
  soften(learn_from(visits, required), per_exception)
}

fn model_of(findings: Findings, visits: [Visit], site: Site) -> Model {
  Model {
    visits: visits.filter(visit => visit.link.site == site),
    firm: ignored_on(findings, site),
    soft: Name.all.filter(name => findings.rules.soft.has(site.key, name.key)),
  }
}

test "every soft rule qualifies, and none could be added" (
  crawl: Crawl,
  required: Required,
  per_exception: Required,
) {
  findings = soften_from(crawl.visits(), required, per_exception)
  for site in Site.all {
    model = model_of(findings, crawl.visits(), site)
    expect model.qualifies(required, per_exception)
    for name in Name.all {
      if model.firm.has(name) {
        expect not model.soft.has(name)
      } else if not model.soft.has(name) {
        expect not model.adding([name]).qualifies(required, per_exception)
      }
    }

    // If all that have enough support together also qualify together, all are adopted.
    firm = Model { ..model, soft: [] }
    var widest = Name.all.filter(name => not firm.firm.has(name))
    for _ in Name.all {
      widest = widest.filter(name => support(firm.visits, firm.firm + widest, name) >= required)
    }

    if firm.adding(widest).qualifies(required, per_exception) { expect model.soft == widest }
  }
}

test "no two tags that always change together are left out, if they qualify" (
  crawl: Crawl,
  required: Required,
  per_exception: Required,
) {
  companion = each(Name.y, Name.z)
  visits = Crawl { ..crawl, companion }.visits()
  model = model_of(soften_from(visits, required, per_exception), visits, :one)
  expect (model.firm + model.soft).has(:x)
    or not model.adding([:x, companion]).qualifies(required, per_exception)
}

test "the best supported parameter that qualifies alone gets a soft rule" (crawl: Crawl) {
  found = model_of(soften_from(crawl.visits(), 1, 1), crawl.visits(), :one)
  firm = Model { ..found, soft: [] }
  usable = Name.all.filter(name => not firm.firm.has(name) and firm.adding([name]).qualifies(1, 1))
  best = usable.min_by(name => (-firm.adding([name]).pairs(name), name.key)) else return

  // Only a group that's at least as well supported may come before it.
  most = firm.adding([best]).pairs(best)
  expect found.soft.has(best) or subsets(found.soft).any(group => {
    together = firm.adding(group)
    together.qualifies(1, 1)
      and group.any(name => not usable.has(name) and together.pairs(name) >= most)
  })
}

test "addresses merge as the model says, whether or not the history saw them" (
  crawl: Crawl,
  unseen: Crawl,
) {
  findings = soften_from(crawl.visits(), 1, 1)
  links = (crawl.visits() + unseen.visits()).map(visit => visit.link)
  models = Site.all.map(site => model_of(findings, crawl.visits(), site))
  expected = links.map(link => models[Int(link.site)].document(link))
  actual = split_all(links.map(link => link.text())).map(each => findings.rules.identity(each))
  expect actual.map(each => actual.find(each)) == expected.map(each => expected.find(each))
}
