// Runs the real main on generated files, and holds all that it prints and saves against the model.
import json { Json }
import server/scenarios { read_file, run_command, write_file }
import ./corpus { Corpus, Crawl, Link, Name, Site, Visit, Wanted, csv_rows, parameter_named }
import ./main
import ./model { Model, Required, is_safe, support }

// The report as another program would read it, without our own types.
data Saved is Json {
  required_pairs: Int,
  pairs_per_exception: Int?,
  rules: List<SavedRule>,
  soft_rules: List<SavedRule> = [],
  removed: List<SavedRemoval>,
}

data SavedRule { site: Text, parameter: Text }
data SavedRemoval { address: Text, duplicate_of: Text, found_in: Text, soft: Bool? }

// The ways that a curator's editor may have left the list.
table Layout | start: Str | before: Str | after: Str {
  plain      | ""         | ""          | "\n"
  windows    | "\u{feff}" | ""          | "\r\n"
  padded     | "\n"       | " \t"       | " \n \n"
}

fn written(list: [Link], layout: Layout) -> Text {
  layout.start + list.map(link => "{layout.before}{link.text()}{layout.after}").join("")
}

fn names_on(rules: [SavedRule], site: Site) -> List<Name> {
  rules.filter(rule => rule.site == site.key).map(rule => parameter_named(rule.parameter))
}

fn Saved.model(self, visits: [Visit], site: Site) -> Model {
  Model {
    visits: visits.filter(visit => visit.link.site == site),
    firm: names_on(@rules, site),
    soft: names_on(@soft_rules, site),
  }
}

fn Saved.removal(self, link: Link, other: Link, found_in: Str) -> SavedRemoval {
  firm = names_on(@rules, link.site)
  soft = @pairs_per_exception.map(_ => link.without(firm) != other.without(firm))
  SavedRemoval { address: link.text(), duplicate_of: other.text(), found_in, soft }
}

data Expected { kept: List<Link> = [], removed: List<SavedRemoval> = [] }

// What a curator would get by applying the saved rules by hand.
fn Saved.applied_to(self, visits: [Visit], list: [Link], collected: [Link]) -> Expected {
  documents = Map.of(collected + list, link => (link, @model(visits, link.site).document(link)))
  var expected = Expected {}
  for link in list {
    if collected.first_where(each => documents[each] == documents[link]) is some(other) {
      expected.removed.push(@removal(link, other, "history"))
    } else if expected.kept.first_where(each => documents[each] == documents[link]) is some(other) {
      expected.removed.push(@removal(link, other, "list"))
    } else {
      expected.kept.push(link)
    }
  }

  expected
}

fn saved_report() -> Saved {
  json.decode<Saved>(read_file("report") else panic("the report wasn't saved"))
}

test "the printed list follows the saved rules, and a second run prints it again" (
  corpus: Corpus,
  wanted: Wanted,
  required: Required,
  skips_collected: Bool,
  layout: Layout,
) with scenarios {
  set_time_limit(120s)
  visits = corpus.visits()
  list = wanted.list(visits)
  options = "--report report --min-pairs {required}"
    + if skips_collected { " --skip-collected" } else { "" }

  scenarios.run(main.main, autostart: false, () => {
    write_file("history", "address,fingerprint\n{csv_rows(visits).join("\n")}")
    write_file("list", written(list, layout))
    once = run_command("history list {options}")
    expect once.exit_code == 0

    saved = saved_report()
    expect saved.required_pairs == required
    expect saved.pairs_per_exception is none and saved.soft_rules.is_empty()
    for site in Site.all {
      own = visits.filter(visit => visit.link.site == site)
      ignored = names_on(saved.rules, site)
      expect is_safe(own, ignored) and ignored.all(name => support(own, ignored, name) >= required)
    }

    collected = if skips_collected { visits.map(visit => visit.link) } else { [] }
    expected = saved.applied_to(visits, list, collected)
    expect once.stdout == written(expected.kept, :plain)
    expect saved.removed == expected.removed

    write_file("shorter", once.stdout)
    twice = run_command("history shorter {options}")
    expect twice.exit_code == 0 and twice.stdout == once.stdout
    expect saved_report() == Saved { ..saved, removed: [] }
  })
}

test "soft rules only shorten the list, as the saved ones say, and a second run prints it again" (
  crawl: Crawl,
  wanted: Crawl,
  required: Required,
  per_exception: Required,
  skips_collected: Bool,
) with scenarios {
  set_time_limit(120s)
  visits = crawl.visits()
  list = wanted.visits().map(visit => visit.link)
  firm_options = "--report report --min-pairs {required}"
    + if skips_collected { " --skip-collected" } else { "" }
  options = "{firm_options} --pairs-per-exception {per_exception}"

  scenarios.run(main.main, autostart: false, () => {
    write_file("history", "address,fingerprint\n{csv_rows(visits).join("\n")}")
    write_file("list", written(list, :plain))
    longer = run_command("history list {firm_options}")
    once = run_command("history list {options}")
    expect once.exit_code == 0 and once.stdout.lines().all(line => longer.stdout.lines().has(line))

    saved = saved_report()
    expect saved.pairs_per_exception == per_exception
    expect Site.all.all(site => saved.model(visits, site).qualifies(required, per_exception))

    collected = if skips_collected { visits.map(visit => visit.link) } else { [] }
    expected = saved.applied_to(visits, list, collected)
    expect once.stdout == written(expected.kept, :plain)
    expect saved.removed == expected.removed

    write_file("shorter", once.stdout)
    expect run_command("history shorter {options}").stdout == once.stdout
  })
}
