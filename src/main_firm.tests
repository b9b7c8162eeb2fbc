// What a run prunes by firm rules.
import json
import server/scenarios { read_file }
import ./runs { Line, all_stay, expect_pruned, with_tool }
import ./samples { numbered, visited_twice }

const denied: List<Text> = List.filled_by(6, n => "read?id={n + 1},denied")
const articles = all_stay(["read?id=100", "read?id=101"])

test "one error page under many numbers costs no article" with scenarios {
  with_tool(() => {
    expect_pruned(denied, articles)
    expect read_file("report")
      == json.pretty(
        [
          `{"required_pairs":3,"rules":[],"rejected":[{"reason":"too_few_pairs",`,
          `"site":"https://a.example","parameter":"id","supporting_pairs":1}],"removed":[]}`,
        ].join("")
      ) + "\n"

    list: List<Line> = [
      :stays("read?id=100"),
      :goes("read?id=3"),
      :stays("read?id=101"),
      :goes("read?id=100"),
    ]
    expect_pruned(denied, list, "--skip-collected")
  })
}

test "an error page counts once, on however many paths it was" with scenarios {
  rows: List<Text> = [
    "read?id=1,denied", "read?id=2,denied", "print?id=1,denied", "print?id=2,denied",
    "talk?id=1,denied", "talk?id=2,denied",
  ]
  with_tool(() => expect_pruned(rows, articles, "--min-pairs 2"))
}

test "an error page counts once for a group" with scenarios {
  rows = List.filled_by(6, n => "read?id={n + 1}&sid=s{n + 1},denied")
  with_tool(() => expect_pruned(rows, all_stay(["read?id=100&sid=x", "read?id=101&sid=y"])))
}

test "two documents are two pairs, however often they were visited" with scenarios {
  rows = ["tea", "jam"].flat_map(page => List.filled_by(4, n => "{page}?sid={n + 1},{page}"))
  with_tool(() => {
    expect_pruned(rows, [:stays("figs?sid=8"), :stays("figs?sid=9")])
    expect_pruned(rows, [:stays("figs?sid=8"), :goes("figs?sid=9")], "--min-pairs 2")
  })
}

test "a site with an error page still gets the rules that its documents support" with scenarios {
  rows = ["tea", "jam", "rye"].flat_map(page => [
    "{page}?utm_source=1&utm_medium=1&sid=1,{page}",
    "{page}?utm_source=2&utm_medium=2&sid=1,{page}",
    "{page}?utm_source=1&utm_medium=1&sid=2,{page}",
  ])
  list: List<Line> = [
    :stays("read?id=100"),
    :goes("read?id=100&sid=7"),
    :stays("read?id=101&sid=7"),
    :goes("read?id=101&utm_source=5&utm_medium=5"),
  ]
  with_tool(() => expect_pruned(rows + denied, list))
}

test "of two that are unsafe together, the one with more documents wins" with scenarios {
  rows = List.filled_by(6, n => "a?x={n + 1},a")
    + ["b?y=1,b", "b?y=2,b", "c?y=1,c", "c?y=2,c", "d?x=1,one", "d?y=1,two"]
  list: List<Line> = [:stays("e?x=1"), :stays("e?x=2"), :stays("f?y=1"), :goes("f?y=2")]
  with_tool(() => expect_pruned(rows, list, "--min-pairs 1"))
}

// `id` and `session` can't both be ignored. `id` has its pairs from error pages, and `session` has
// its own only on top of the tag `u`.
fn rivals(errors: Size, session: Str, documents: Size) -> List<Text> {
  visited_twice(numbered("tag", 3), "u=*")
    + visited_twice(numbered("gone", errors), "id=*")
    + visited_twice(numbered("p", documents), "{session}=*&u=*")
    + List.filled_by(documents, n => "read?id={n}&{session}={n},article{n}")
}

test "pairs on top of another rule count against a rival, so no article is lost" with scenarios {
  list: List<Line> = [
    :stays("read?id=500"),
    :stays("read?id=501"),
    :stays("read?id=502"),
    :goes("read?id=501&s=9"),
    :stays("new?s=1"),
    :goes("new?s=2&u=2"),
  ]
  with_tool(() => expect_pruned(rivals(3, "s", each(4, 100)), list))
}

test "the first by name wins a tie, though its pairs are on top of another rule" with scenarios {
  with_tool(() => {
    expect_pruned(rivals(3, "auth", 3), [
      :stays("new?id=1"),
      :stays("new?id=2"),
      :goes("new?id=2&auth=7"),
    ])
    expect_pruned(rivals(4, "auth", 3), [
      :stays("new?id=1"),
      :goes("new?id=2"),
      :stays("new?id=2&auth=7"),
    ])
  })
}

const sessions = visited_twice(["tea", "jam", "rye"], "s=*")

test "a rule covers blank, repeated and escaped uses, and the rest count as written"
    with scenarios {
  list: List<Line> = [
    :stays("figs?x=&s=1&x="),
    :goes("figs?s&x=&%73=2&x=&s="),
    :stays("figs?x="),
    :stays("figs?x"),
    :stays("figs?x=&S=1"),
    :stays("figs?x=1&y=2"),
    :stays("figs?y=2&x=1"),
    :stays("figs?x=%31&y=2"),
    :goes("figs?x=1&s=9&y=2"),
  ]
  with_tool(() => expect_pruned(sessions, list))
}

test "a site is a scheme, a host in either case, and a port" with scenarios {
  list: List<Line> = [
    :stays("https://a.example/figs?s=1"),
    :goes("https://a.example/figs?s=2"),
    :stays("https://A.EXAMPLE/figs?s=1"),
    :goes("https://A.EXAMPLE/figs?s=2"),
    :stays("http://a.example/figs?s=1"),
    :stays("http://a.example/figs?s=2"),
    :stays("https://www.a.example/figs?s=1"),
    :stays("https://www.a.example/figs?s=2"),
    :stays("https://a.example:443/figs?s=1"),
    :stays("https://a.example:443/figs?s=2"),
  ]
  with_tool(() => expect_pruned(sessions, list))
}

test "two fingerprints block only a rule that merges their address, and a respelling is no pair"
    with scenarios {
  rows = sessions
    + ["news?s=1,monday", "news?s=1,tuesday"]
    + visited_twice(["tea", "jam", "rye"], "t=*")
    + ["blog?t=1,old", "blog?t=1,new", "blog?t=2,old"]
    + ["oat", "nut", "pea"].flat_map(page => ["{page}?q=a+b,{page}", "{page}?q=a%20b,{page}"])
  list: List<Line> = [
    :stays("news?s=8"),
    :goes("news?s=9"),
    :stays("figs?t=1"),
    :stays("figs?t=2"),
    :stays("figs?q=1"),
    :stays("figs?q=2"),
  ]
  with_tool(() => expect_pruned(rows, list))
}
