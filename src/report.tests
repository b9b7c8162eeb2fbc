import ./corpus { Corpus, Crawl, Name, Site, Visit, parameter_named, site_named }
import ./model { Model, Required, is_pair, is_safe, learn_from, subsets, support }
import ./samples { history_of }
import ./soften

fn report_on(rows: [Text], removed: [Removal] = []) -> Text {
  to_json(learn.learn(history_of(rows), 1), removed)
}

fn expect_json(actual: Str, expected: [Text]) {
  expect actual == json.pretty(expected.join("")) + "\n"
}

test "a rule comes with its count of pairs, and as many of them as are required" {
  rows: List<Text> = ["http://a/,f", "http://a/?s=1,f", "http://a/x?s=2,g", "http://a/x?s=3,g"]
  expect_json(report_on(rows), [
    `{"required_pairs":1,"rules":[{"site":"http://a","parameter":"s","supporting_pairs":2,`,
    `"together_with":[],"evidence":[{"first":{"address":"http://a/","fingerprint":"f"},`,
    `"second":{"address":"http://a/?s=1","fingerprint":"f"}}]}],"rejected":[],"removed":[]}`,
  ])
}

test "a rejection and a removal each come with their reason" {
  removal = Removal { address: "http://b/?s=2", duplicate_of: "http://b/", found_in: :history }
  expect_json(report_on(["http://a/?id=1,f", "http://a/?id=2,g", "http://a/?x,h"], [removal]), [
    `{"required_pairs":1,"rules":[],"rejected":[{"reason":"conflict","site":"http://a",`,
    `"parameter":"id","together_with":[],`,
    `"evidence":{"first":{"address":"http://a/?id=1","fingerprint":"f"},`,
    `"second":{"address":"http://a/?id=2","fingerprint":"g"}}},`,
    `{"reason":"too_few_pairs","site":"http://a","parameter":"x","supporting_pairs":0}],`,
    `"removed":[{"address":"http://b/?s=2","duplicate_of":"http://b/","found_in":"history"}]}`,
  ])
}

test "evidence names the other parameters that it depends on" {
  rows: List<Text> = [
    "http://a/?k=0&x=1&y=1,f", "http://a/?k=0&x=2&y=2,f", "http://a/b?x=1&z=1,g",
    "http://a/b?y=1&z=2,h",
  ]
  report = json.decode<Report>(report_on(rows))
  expect report.rules.map(rule => "{rule.parameter} with {rule.together_with.join(" ")}")
    == ["x with y", "y with x"]
  expect report.rejected[1] is :conflict(conflict) and conflict.together_with == ["x", "y"]
}

test "evidence also depends on an ignored parameter that's only respelled or moved" {
  rows: List<Text> = [
    "http://a/1?q=1,f", "http://a/1?q=2,f", "http://a/2?q=a+b&x=1,g", "http://a/2?q=a%20b&x=2,h",
    "http://a/3?q=1&k=0&y=1,i", "http://a/3?k=0&q=1&y=2,i",
  ]
  report = json.decode<Report>(report_on(rows))
  expect report.rules.map(rule => "{rule.parameter} with {rule.together_with.join(" ")}")
    == ["q with ", "y with q"]
  expect report.rejected[1] is :conflict(conflict) and conflict.together_with == ["q"]
}

test "a parameter that stands still while others move past it is named too" {
  rows: List<Text> = [
    "http://a/1?p=1,f", "http://a/1?p=2,f", "http://a/1?q=1,f", "http://a/1,f",
    "http://a/2?p&q&k&x=1,g", "http://a/2?k&q&p&x=2,h",
  ]
  report = json.decode<Report>(report_on(rows))
  expect report.rejected[1] is :conflict(conflict) and conflict.together_with == ["p", "q"]
}

test "two that swap places are both named, and the count stays the one that was adopted" {
  rows: List<Text> = [
    "http://a/1?z=1,f", "http://a/1?z=2,f", "http://a/2?z&x&y=1,g", "http://a/2?x&z&y=2,g",
    "http://a/3?x=1&y=1,h", "http://a/3?x=2&y=2,h",
  ]
  report = json.decode<Report>(report_on(rows))
  expect report.rules.map(rule => rule.parameter) == ["x", "y", "z"]
  expect report.rules[1].together_with == ["x", "z"] and report.rules[1].supporting_pairs == 1
}

fn soft_report_on(rows: [Text], removed: [Removal] = []) -> Text {
  to_json(soften.soften(learn.learn(history_of(rows), 1), 1), removed)
}

test "a soft rule comes with its exceptions, and leaves the rejections" {
  rows: List<Text> = ["http://a/,f", "http://a/?s=1,f", "http://a/x?s=2,g", "http://a/x?s=3,h"]
  removal = Removal {
    address: "http://a/?s",
    duplicate_of: "http://a/",
    found_in: :list,
    soft: true,
  }

  expect_json(soft_report_on(rows, [removal]), [
    `{"required_pairs":1,"pairs_per_exception":1,"rules":[],"soft_rules":[{"site":"http://a",`,
    `"parameter":"s","supporting_pairs":1,"exceptions":1,"together_with":[],"evidence":[`,
    `{"first":{"address":"http://a/?s=1","fingerprint":"f"},`,
    `"second":{"address":"http://a/","fingerprint":"f"}}]}],`,
    `"exceptions":[{"site":"http://a","parameters":["s"],"evidence":`,
    `{"first":{"address":"http://a/x?s=2","fingerprint":"g"},`,
    `"second":{"address":"http://a/x?s=3","fingerprint":"h"}}}],"rejected":[],"removed":[`,
    `{"address":"http://a/?s","duplicate_of":"http://a/","found_in":"list","soft":true}]}`,
  ])
}

test "soft rules that were asked for are reported even if there are none" {
  expect_json(soft_report_on([]), [
    `{"required_pairs":1,"pairs_per_exception":1,"rules":[],"soft_rules":[],"exceptions":[],`,
    `"rejected":[],"removed":[]}`,
  ])
}

// The tests below hold the report's JSON against the generated history, as a curator would.

fn generated_report(visits: [Visit], required: Required) -> Report {
  json.decode<Report>(to_json(learn_from(visits, required), []))
}

fn ruled_on(report: Report, site: Str) -> List<Name> {
  report.rules.filter(rule => rule.site == site).map(rule => parameter_named(rule.parameter))
}

fn visits_to(visits: [Visit], site: Str) -> List<Visit> {
  visits.filter(visit => visit.link.site == site_named(site))
}

fn find_visit(visits: [Visit], shown: ShownObservation) -> Visit {
  visits.first_where(
    each => each.link.text() == shown.address and each.fingerprint == shown.fingerprint
  ) else panic("the evidence isn't in the site's history")
}

// Whether a parameter is written alike in both, and stands in the same place among the others.
fn is_alike(a: Visit, b: Visit, name: Name) -> Bool {
  a.link.query.filter(piece => piece.name == name)
      == b.link.query.filter(piece => piece.name == name)
    and Name.all.all(other => {
      rest = Name.all.filter(each => each != name and each != other)
      left = a.link.without(rest).query
      right = b.link.without(rest).query
      left.size != right.size or left.map(piece => piece.name) == right.map(piece => piece.name)
    })
}

test "each parameter in the history is reported once, and no other" (
  corpus: Corpus,
  required: Required,
) {
  report = generated_report(corpus.visits(), required)
  reported = report.rules.map(rule => (rule.site, rule.parameter))
    + report.rejected.map(rejected => match rejected {
      :conflict(each) => (each.site, each.parameter)
      :too_few_pairs(each) => (each.site, each.parameter)
    })

  seen = corpus.visits().flat_map(visit => {
    visit.link.query.map(piece => (copy visit.link.site.key, copy piece.name.key))
  })

  expect reported.sorted() == Set.of(seen).keys().sorted()
  expect report.required_pairs == required
}

test "the order of the history's rows, and repeats, make no difference to the report" (
  corpus: Corpus,
  required: Required,
) {
  visits = corpus.visits()
  expect generated_report(visits.reversed() + visits, required)
    == generated_report(visits, required)
}

test "a rule's evidence, count and together_with are true of the history" (
  corpus: Corpus,
  required: Required,
) {
  report = generated_report(corpus.visits(), required)
  for rule in report.rules {
    visits = visits_to(corpus.visits(), rule.site)
    ruled = ruled_on(report, rule.site)
    name = parameter_named(rule.parameter)
    others = rule.together_with.map(other => parameter_named(other))
    expect others.all(other => other != name and ruled.has(other))

    pairs =
      rule.evidence.map(pair => (find_visit(visits, pair.first), find_visit(visits, pair.second)))
    expect pairs.size == required and rule.supporting_pairs >= required
    expect Set.of(pairs.map(((a, _)) => a.link) + pairs.map(((_, b)) => b.link)).size
      == 2 * required
    expect Set.of(pairs.map(((a, _)) => a.fingerprint)).size == required
    expect pairs.all(((a, b)) => is_pair(a, b, others + [name], name))
    if rule.supporting_pairs == required {
      expect others.all(other => pairs.any(((a, b)) => not is_alike(a, b, other)))
    }

    // The count is all the pairs that there were under the rules of the time. If two parameters
    // swap places, both are named, though one may have got its rule later and added more pairs.
    most = support(visits, others + [name], name)
    expect rule.supporting_pairs == most or (others.size > 1 and rule.supporting_pairs < most)
    expect subsets(ruled).any(then => rule.supporting_pairs == support(visits, then + [name], name))
    expect others.is_empty() == (support(visits, [name], name) >= required)
  }
}

test "a rejection's evidence, count and together_with are true of the history" (
  corpus: Corpus,
  required: Required,
) {
  report = generated_report(corpus.visits(), required)
  for rejected in report.rejected {
    match rejected {
      :too_few_pairs(few) => {
        visits = visits_to(corpus.visits(), few.site)
        name = parameter_named(few.parameter)
        more = ruled_on(report, few.site) + [name]
        expect few.supporting_pairs == support(visits, more, name)
        expect few.supporting_pairs < required and is_safe(visits, more)
      }
      :conflict(conflict) => {
        visits = visits_to(corpus.visits(), conflict.site)
        name = parameter_named(conflict.parameter)
        others = conflict.together_with.map(other => parameter_named(other))
        a = find_visit(visits, conflict.evidence.first)
        b = find_visit(visits, conflict.evidence.second)
        expect not is_safe([a, b], others + [name])
        expect others.all(
          other => ruled_on(report, conflict.site).has(other) and not is_alike(a, b, other)
        )
        expect others.is_empty() == not is_safe(visits, [name])
      }
    }
  }
}

fn soft_report(visits: [Visit], required: Required, per_exception: Required) -> Report {
  json.decode<Report>(to_json(soften.soften(learn_from(visits, required), per_exception), []))
}

fn Report.soft_on(self, site: Str) -> List<Rule> {
  (@soft_rules else panic("they were asked for")).filter(rule => rule.site == site)
}

fn Report.model(self, visits: [Visit], site: Site) -> Model {
  Model {
    visits: visits_to(visits, site.key),
    firm: ruled_on(self, site.key),
    soft: @soft_on(site.key).map(rule => parameter_named(rule.parameter)),
  }
}

test "soft rules only take entries out of the rejections, whatever the rows' order or repeats" (
  crawl: Crawl,
  required: Required,
  per_exception: Required,
) {
  visits = crawl.visits()
  report = soft_report(visits, required, per_exception)
  expect soft_report(visits.reversed() + visits, required, per_exception) == report

  firm = generated_report(visits, required)
  expect report.rules == firm.rules and report.pairs_per_exception == per_exception
  expect report.rejected == firm.rejected.filter(rejected => {
    (site, parameter) = match rejected {
      :conflict(each) => (each.site, each.parameter)
      :too_few_pairs(each) => (each.site, each.parameter)
    }

    report.soft_on(site).all(rule => rule.parameter != parameter)
  })

  names = (report.soft_rules else []).map(rule => (rule.site, rule.parameter))
  expect names.is_sorted()
}

test "a soft rule's evidence, counts and together_with are true of the history" (
  crawl: Crawl,
  required: Required,
) {
  report = soft_report(crawl.visits(), required, 1)
  for site in Site.all {
    model = report.model(crawl.visits(), site)
    for rule in report.soft_on(site.key) {
      name = parameter_named(rule.parameter)
      expect rule.supporting_pairs == model.pairs(name)
      expect rule.exceptions == model.exceptions_against(name)

      others = rule.together_with.map(other => parameter_named(other))
      expect others.all(other => other != name and (model.firm + model.soft).has(other))
      pairs = rule.evidence.map(
        pair => (find_visit(model.visits, pair.first), find_visit(model.visits, pair.second))
      )
      expect pairs.size == required
        and Set.of(pairs.map(((a, _)) => a.fingerprint)).size == required
      expect pairs.all(((a, b)) => is_pair(a, b, others + [name], name))
      expect pairs.all(((a, _)) => not model.exceptions().has(model.page(a.link)))
      if rule.supporting_pairs == required {
        expect others.all(other => pairs.any(((a, b)) => not is_alike(a, b, other)))
      }
    }
  }
}

test "each exception is reported once, with a conflict and what it counts against" (crawl: Crawl) {
  report = soft_report(crawl.visits(), 1, 1)
  exceptions = report.exceptions else panic("they were asked for")
  for site in Site.all {
    model = report.model(crawl.visits(), site)
    pages = exceptions.filter(each => each.site == site.key).map(exception => {
      a = find_visit(model.visits, exception.evidence.first)
      b = find_visit(model.visits, exception.evidence.second)
      expect not is_safe([a, b], model.firm + model.soft)

      page = model.page(a.link)
      against = model.soft.filter(name => model.counts_against(page, name))
      expect exception.parameters == against.map(name => copy name.key).sorted()
      page
    })

    expect pages.size == model.exceptions().size and Set.of(pages) == Set.of(model.exceptions())
  }
}
