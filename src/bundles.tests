import ./corpus { Crawl, Name, csv_rows }
import ./model { Required, is_pair, support }
import ./samples { history_of, positions }

fn bundled(rows: [Text], required: RequiredPairs = 1) -> List<List<Text>> {
  history = history_of(rows)
  find_bundles(history, positions(history), Set(), required).map(bundle => bundle.names)
}

test "parameters are in one bundle only if they change at the very same times" {
  rows: List<Text> = ["http://a/?x=1&y=1&z=1,f", "http://a/?x=2&y=2&z=2,f"]
  expect bundled(rows) == [["x", "y", "z"]]
  expect bundled(rows + ["http://a/?x=2&y=2&z=3,f"]) == [["x", "y"], ["z"]]
  expect bundled(["http://a/?x=1,f", "http://a/?y=1,f"]) == [["x", "y"]]
}

test "a parameter that can't have enough pairs is in no bundle, and splits none" {
  rows: List<Text> = [
    "http://a/?id=1&x=1&y=1,one", "http://a/?id=1&x=2&y=2,one", "http://a/?id=2&x=1&y=1,two",
    "http://a/?id=2&x=2&y=2,two", "http://a/?id=8&x=1&y=1,denied", "http://a/?id=9&x=2&y=1,denied",
  ]
  expect bundled(rows, required: 2) == [["x", "y"]]
}

test "the bundles are those of the slow model" (crawl: Crawl, required: Required) {
  visits = crawl.visits().filter(visit => visit.link.site == :one)
  var widest = copy Name.all[..]
  for _ in Name.all {
    widest = widest.filter(name => support(visits, widest, name) >= required)
  }

  expected = widest
    .group_by(name => visits.flat_map(a => visits.map(b => is_pair(a, b, widest, name))))
    .map((_, names) => names.map(name => copy name.key).sorted())
  expect bundled(csv_rows(visits), required).sorted() == expected.sorted()
}
