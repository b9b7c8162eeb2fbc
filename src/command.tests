// Runs the real main on generated files, and holds all that it prints and saves against the model.
import json { Json }
import server/scenarios { read_file, run_command, write_file }
import ./corpus { Corpus, Link, Name, Site, Wanted, csv_rows, parameter_named }
import ./main
import ./model { Required, is_safe, support }

// The report as another program would read it, without our own types.
data Saved is Json { required_pairs: Int, rules: List<SavedRule>, removed: List<SavedRemoval> }
data SavedRule { site: Text, parameter: Text }
data SavedRemoval { address: Text, duplicate_of: Text, found_in: Text }

// The ways that a curator's editor may have left the list.
table Layout | start: Str | before: Str | after: Str {
  plain      | ""         | ""          | "\n"
  windows    | "\u{feff}" | ""          | "\r\n"
  padded     | "\n"       | " \t"       | " \n \n"
}

fn written(list: [Link], layout: Layout) -> Text {
  layout.start + list.map(link => "{layout.before}{link.text()}{layout.after}").join("")
}

fn Saved.ignored_on(self, site: Site) -> List<Name> {
  @rules.filter(rule => rule.site == site.key).map(rule => parameter_named(rule.parameter))
}

fn Saved.document(self, link: Link) -> Link { link.without(@ignored_on(link.site)) }

data Expected { kept: List<Link> = [], removed: List<SavedRemoval> = [] }

// What a curator would get by applying the saved rules by hand.
fn Saved.applied_to(self, list: [Link], collected: [Link]) -> Expected {
  var expected = Expected {}
  for link in list {
    address = link.text()
    document = @document(link)
    if collected.first_where(each => @document(each) == document) is some(other) {
      expected.removed.push(SavedRemoval {
        address,
        duplicate_of: other.text(),
        found_in: "history",
      })
    } else if expected.kept.first_where(each => @document(each) == document) is some(other) {
      duplicate_of = other.text()
      expected.removed.push(SavedRemoval { address, duplicate_of, found_in: "list" })
    } else {
      expected.kept.push(link)
    }
  }

  expected
}

fn saved_report() -> Saved {
  json.decode<Saved>(read_file("report") else panic("the report wasn't saved"))
}

test "the printed list follows the saved rules, and a second run prints it again" (
  corpus: Corpus,
  wanted: Wanted,
  required: Required,
  skips_collected: Bool,
  layout: Layout,
) with scenarios {
  set_time_limit(120s)
  visits = corpus.visits()
  list = wanted.list(visits)
  options = "--report report --min-pairs {required}"
    + if skips_collected { " --skip-collected" } else { "" }

  scenarios.run(main.main, autostart: false, () => {
    write_file("history", "address,fingerprint\n{csv_rows(visits).join("\n")}")
    write_file("list", written(list, layout))
    once = run_command("history list {options}")
    expect once.exit_code == 0

    saved = saved_report()
    expect saved.required_pairs == required
    for site in Site.all {
      own = visits.filter(visit => visit.link.site == site)
      ignored = saved.ignored_on(site)
      expect is_safe(own, ignored) and ignored.all(name => support(own, ignored, name) >= required)
    }

    collected = if skips_collected { visits.map(visit => visit.link) } else { [] }
    expected = saved.applied_to(list, collected)
    expect once.stdout == written(expected.kept, :plain)
    expect saved.removed == expected.removed

    write_file("shorter", once.stdout)
    twice = run_command("history shorter {options}")
    expect twice.exit_code == 0 and twice.stdout == once.stdout
    expect saved_report() == Saved { ..saved, removed: [] }
  })
}
