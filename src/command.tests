// Runs the real main on generated files, and holds all that it prints and saves against the model.
import json { Json }
import server/scenarios { read_file, run_command, write_file }
import ./corpus {
  Corpus, Crawl, Link, Name, Site, Visit, Wanted, csv_rows, parameter_named,
  with_fragments_mattering_on,
}
import ./main
import ./model { Model, Required, is_safe, support }

// The report as another program would read it, without our own types.
data Saved is Json {
  required_pairs: Int,
  pairs_per_exception: Int?,
  ignore_fragments: Bool = false,
  rules: List<SavedRule>,
  soft_rules: List<SavedRule> = [],
  removed: List<SavedRemoval>,
}

data SavedRule { site: Text, parameter: Text }
data SavedRemoval { address: Text, duplicate_of: Text, found_in: Text, soft: Bool? }

// The ways that a curator's editor may have left the list.
table Layout | start: Str | before: Str | after: Str {
  plain      | ""         | ""          | "\n"
  windows    | "\u{feff}" | ""          | "\r\n"
  padded     | "\n"       | " \t"       | " \n \n"
}

fn written(list: [Link], layout: Layout) -> Text {
  layout.start + list.map(link => "{layout.before}{link.text()}{layout.after}").join("")
}

fn names_on(rules: [SavedRule], site: Site) -> List<Name> {
  rules.filter(rule => rule.site == site.key).map(rule => parameter_named(rule.parameter))
}

fn Saved.model(self, visits: [Visit], site: Site) -> Model {
  Model {
    visits: visits.filter(visit => visit.link.site == site),
    firm: names_on(@rules, site),
    soft: names_on(@soft_rules, site),
  }
}

fn Saved.removal(self, link: Link, other: Link, found_in: Str) -> SavedRemoval {
  firm = names_on(@rules, link.site)
  soft = @pairs_per_exception.map(_ => link.without(firm).query != other.without(firm).query)
  SavedRemoval { address: link.text(), duplicate_of: other.text(), found_in, soft }
}

fn Saved.document(self, visits: [Visit], link: Link) -> (Link, Link?) {
  model = @model(visits, link.site)
  if @ignore_fragments { model.document_ignoring_anchor(link) } else { model.document(link) }
}

data Expected { kept: List<Link> = [], removed: List<SavedRemoval> = [] }

// What a curator would get by applying the saved rules by hand.
fn Saved.applied_to(self, visits: [Visit], list: [Link], collected: [Link]) -> Expected {
  documents = Map.of(collected + list, link => (link, @document(visits, link)))
  var expected = Expected {}
  for link in list {
    if collected.first_where(each => documents[each] == documents[link]) is some(other) {
      expected.removed.push(@removal(link, other, "history"))
    } else if expected.kept.first_where(each => documents[each] == documents[link]) is some(other) {
      expected.removed.push(@removal(link, other, "list"))
    } else {
      expected.kept.push(link)
    }
  }

  expected
}

fn with_files(visits: [Visit], list: [Link], layout: Layout, scene: fn()) {
  scenarios.run(main.main, autostart: false, () => {
    write_file("history", "address,fingerprint\n{csv_rows(visits).join("\n")}")
    write_file("list", written(list, layout))
    scene()
  })
}

// What a run that succeeded printed and saved.
data Output { list: Text, report: Text }

fn run_on(list_file: Str, options: Str) -> Output {
  outcome = run_command("history {list_file} --report report {options}")
  expect outcome.exit_code == 0
  Output { list: outcome.stdout, report: read_file("report") else panic("the report wasn't saved") }
}

fn Output.saved(self) -> Saved { json.decode<Saved>(@report) }

// The part of the report that says what was learned.
fn Output.findings(self) -> Text {
  from_rules = @report.cut_text(`"rules":`).1 else panic("the report has rules")
  from_rules.cut_text(`"removed":`).0
}

fn Output.is_within(self, longer: Output) -> Bool {
  Set.of(longer.list.lines()).has_all(Set.of(@list.lines()))
}

// Expects a run to prune as its saved rules say, and a second run on what it printed to learn the
// same and remove nothing. Returns the first run's output.
fn checked_run(visits: [Visit], list: [Link], options: Str) -> Output {
  once = run_on("list", options)
  saved = once.saved()
  collected = if options.contains("--skip-collected") {
    visits.map(visit => visit.link)
  } else {
    []
  }

  expected = saved.applied_to(visits, list, collected)
  expect once.list == written(expected.kept, :plain)
  expect saved.removed == expected.removed

  write_file("shorter", once.list)
  twice = run_on("shorter", options)
  expect twice.list == once.list and twice.saved() == Saved { ..saved, removed: [] }
  once
}

test "the printed list follows the saved rules, and a second run prints it again" (
  corpus: Corpus,
  wanted: Wanted,
  required: Required,
  skips_collected: Bool,
  layout: Layout,
) with scenarios {
  set_time_limit(120s)
  visits = corpus.visits()
  list = wanted.list(visits)
  options = "--min-pairs {required}" + if skips_collected { " --skip-collected" } else { "" }

  with_files(visits, list, layout, () => {
    saved = checked_run(visits, list, options).saved()
    expect saved.required_pairs == required
    expect saved.pairs_per_exception is none and saved.soft_rules.is_empty()
    for site in Site.all {
      own = visits.filter(visit => visit.link.site == site)
      ignored = names_on(saved.rules, site)
      expect is_safe(own, ignored) and ignored.all(name => support(own, ignored, name) >= required)
    }
  })
}

test "soft rules only shorten the list, as the saved ones say, and a second run prints it again" (
  crawl: Crawl,
  wanted: Crawl,
  required: Required,
  per_exception: Required,
  skips_collected: Bool,
) with scenarios {
  set_time_limit(120s)
  visits = crawl.visits()
  list = wanted.visits().map(visit => visit.link)
  firm_options = "--min-pairs {required}" + if skips_collected { " --skip-collected" } else { "" }
  options = "{firm_options} --pairs-per-exception {per_exception}"

  with_files(visits, list, :plain, () => {
    longer = run_on("list", firm_options)
    output = checked_run(visits, list, options)
    expect output.is_within(longer)

    saved = output.saved()
    expect saved.pairs_per_exception == per_exception
    expect Site.all.all(site => saved.model(visits, site).qualifies(required, per_exception))
  })
}

test "ignoring fragments learns the same, prunes as the model does, and prints the same again" (
  crawl: Crawl,
  matter_on: Bool?,
  wanted: Crawl,
  allows_soft: Bool,
  skips_collected: Bool,
) with scenarios {
  set_time_limit(120s)
  visits = with_fragments_mattering_on(crawl.visits(), matter_on)
  list = wanted.visits().map(visit => visit.link)
  other_options = "--min-pairs 1"
    + (if allows_soft { " --pairs-per-exception 1" } else { "" })
    + (if skips_collected { " --skip-collected" } else { "" })
  options = "{other_options} --ignore-fragments"

  with_files(visits, list, :plain, () => {
    learned = run_on("list", other_options).findings()
    output = checked_run(visits, list, options)
    expect output.findings() == learned and output.saved().ignore_fragments
  })
}

test "ignoring fragments loses no observed document, and soft rules still only shorten the list" (
  crawl: Crawl,
  matter_on: Bool?,
  wanted: Crawl,
) with scenarios {
  set_time_limit(120s)
  visits = with_fragments_mattering_on(crawl.visits(), matter_on)
  list = (wanted.visits() + visits).map(visit => visit.link)
  options = "--min-pairs 1 --ignore-fragments"

  with_files(visits, list, :plain, () => {
    firm = run_on("list", options)
    softened = run_on("list", "{options} --pairs-per-exception 1")
    expect softened.is_within(firm)

    for removed in [firm.saved().removed, softened.saved().removed] {
      stands_for = Map.of(removed, removal => (removal.address, removal.duplicate_of))
      for _, merged in visits.group_by(
        visit => stands_for.get(visit.link.text()) else visit.link.text()
      ) {
        expect merged.all(a => merged.all(b => a.link == b.link or a.fingerprint == b.fingerprint))
      }
    }
  })
}
