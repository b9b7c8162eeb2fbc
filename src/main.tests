// These tests run the real main on a simulated machine.
import json
import server/scenarios {
  CommandResult, check_all_or_nothing, read_file, run_command, start_command, write_file,
}
import ./samples { numbered, visited_twice }

const example_history: [u8] = embed "../example/history.csv"
const example_list: [u8] = embed "../example/list.txt"
const usual = "history list --report report"

fn with_tool(scene: fn()) {
  files = [("history", example_history), ("list", example_list)]
  scenarios.run(main, autostart: false, files: files, scene)
}

fn failure(exit_code: Int, message: Str) -> CommandResult {
  CommandResult { exit_code, stderr: "query-params: {message}\n" }
}

const shorter_list = """
  https://news.example/story?id=4&session=e2
  https://news.example/story?id=1&session=f5
  https://blog.example/figs
  https://senate.example/minutes?session=119
  https://senate.example/minutes?session=120

  """

test "the example's list gets shorter, and stays the same the second time" with scenarios {
  with_tool(() => {
    expect run_command(usual) == CommandResult {
      stdout: shorter_list,
      stderr: "query-params: adopted 3 rules, and kept 5 of 7 addresses\n",
    }

    expect read_file("report") is some(saved) and saved.contains(`"parameter": "utm_source"`)

    write_file("list", shorter_list)
    expect run_command(usual).stdout == shorter_list
  })
}

test "the options ask for more evidence, or leave out what was collected" with scenarios {
  with_tool(() => {
    expect run_command("{usual} --min-pairs 4").stdout.bytes == example_list
    expect run_command("{usual} --skip-collected").stdout
      == shorter_list.replace("https://news.example/story?id=1&session=f5\n", "")
  })
}

test "a mistake in an input stops the run before anything is written" with scenarios {
  with_tool(() => {
    write_file("bad", "https://a.example/\nb.example/page\n")
    reason = "invalid address: it needs a scheme and a host, as in https://example.org/"
    expect run_command("history bad --report report") == failure(1, "bad: line 2: {reason}")
    expect run_command("bad list --report report")
      == failure(1, "bad: line 1: the header has no column named address")
    expect read_file("report") is none
  })
}

test "a wrong command line is refused" with scenarios {
  with_tool(() => {
    expect run_command("x list --report report") == failure(2, `"x": no such file or folder`)
    expect run_command("history list --report ./list")
      == failure(2, "--report would overwrite list")
    expect run_command("history list --report history")
      == failure(2, "--report would overwrite history")
    expect run_command("{usual} --min-pairs 0").exit_code == 2
    expect run_command("history list").exit_code == 2
  })
}

test "no list is printed if the report can't be saved" with scenarios {
  with_tool(() => {
    outcome = run_command("history list --report missing/report")
    expect outcome.exit_code == 3 and outcome.stdout == ""
  })
}

test "whatever fails, the report is the old one or the new one" with scenarios {
  with_tool(() => {
    write_file("report", "old")
    check_all_or_nothing(usual)
  })
}

test "a reader that goes away ends the tool with 141" with scenarios {
  with_tool(() => {
    process = start_command(usual)
    process.close_output()
    expect process.wait_for_exit(1m) == 141
  })
}

// A line of the list, and what a run should do with it.
type Line = stays(Text) | goes(Text)

fn Line.address(self) -> Str {
  match self {
    :stays(address) | :goes(address) => address
  }
}

fn all_stay(addresses: [Text]) -> List<Line> { addresses.map(address => Line.stays(address)) }

// Expects a run to print exactly the lines that stay. Any row or line that names no site is on
// https://a.example/.
fn expect_pruned(rows: [Text], list: [Line], options: Str = "") {
  write_file("history", "address,fingerprint\n" + rows.map(row => in_full(row)).join(""))
  write_file("list", list.map(line => in_full(line.address())).join(""))
  outcome = run_command("{usual} {options}".trim())
  expect outcome.exit_code == 0
  expect outcome.stdout
    == list.filter(line => line is :stays(_)).map(line => in_full(line.address())).join("")
}

fn in_full(line: Str) -> Text {
  if line.contains("://") { "{line}\n" } else { "https://a.example/{line}\n" }
}

const denied: List<Text> = List.filled_by(6, n => "read?id={n + 1},denied")
const articles = all_stay(["read?id=100", "read?id=101"])

test "one error page under many numbers costs no article" with scenarios {
  with_tool(() => {
    expect_pruned(denied, articles)
    expect read_file("report")
      == json.pretty(
        [
          `{"required_pairs":3,"rules":[],"rejected":[{"reason":"too_few_pairs",`,
          `"site":"https://a.example","parameter":"id","supporting_pairs":1}],"removed":[]}`,
        ].join("")
      ) + "\n"

    list: List<Line> = [
      :stays("read?id=100"),
      :goes("read?id=3"),
      :stays("read?id=101"),
      :goes("read?id=100"),
    ]
    expect_pruned(denied, list, "--skip-collected")
  })
}

test "an error page counts once, on however many paths it was" with scenarios {
  rows: List<Text> = [
    "read?id=1,denied", "read?id=2,denied", "print?id=1,denied", "print?id=2,denied",
    "talk?id=1,denied", "talk?id=2,denied",
  ]
  with_tool(() => expect_pruned(rows, articles, "--min-pairs 2"))
}

test "an error page counts once for a group" with scenarios {
  rows = List.filled_by(6, n => "read?id={n + 1}&sid=s{n + 1},denied")
  with_tool(() => expect_pruned(rows, all_stay(["read?id=100&sid=x", "read?id=101&sid=y"])))
}

test "two documents are two pairs, however often they were visited" with scenarios {
  rows = ["tea", "jam"].flat_map(page => List.filled_by(4, n => "{page}?sid={n + 1},{page}"))
  with_tool(() => {
    expect_pruned(rows, [:stays("figs?sid=8"), :stays("figs?sid=9")])
    expect_pruned(rows, [:stays("figs?sid=8"), :goes("figs?sid=9")], "--min-pairs 2")
  })
}

test "a site with an error page still gets the rules that its documents support" with scenarios {
  rows = ["tea", "jam", "rye"].flat_map(page => [
    "{page}?utm_source=1&utm_medium=1&sid=1,{page}",
    "{page}?utm_source=2&utm_medium=2&sid=1,{page}",
    "{page}?utm_source=1&utm_medium=1&sid=2,{page}",
  ])
  list: List<Line> = [
    :stays("read?id=100"),
    :goes("read?id=100&sid=7"),
    :stays("read?id=101&sid=7"),
    :goes("read?id=101&utm_source=5&utm_medium=5"),
  ]
  with_tool(() => expect_pruned(rows + denied, list))
}

test "of two that are unsafe together, the one with more documents wins" with scenarios {
  rows = List.filled_by(6, n => "a?x={n + 1},a")
    + ["b?y=1,b", "b?y=2,b", "c?y=1,c", "c?y=2,c", "d?x=1,one", "d?y=1,two"]
  list: List<Line> = [:stays("e?x=1"), :stays("e?x=2"), :stays("f?y=1"), :goes("f?y=2")]
  with_tool(() => expect_pruned(rows, list, "--min-pairs 1"))
}

// `id` and `session` can't both be ignored. `id` has its pairs from error pages, and `session` has
// its own only on top of the tag `u`.
fn rivals(errors: Size, session: Str, documents: Size) -> List<Text> {
  visited_twice(numbered("tag", 3), "u=*")
    + visited_twice(numbered("gone", errors), "id=*")
    + visited_twice(numbered("p", documents), "{session}=*&u=*")
    + List.filled_by(documents, n => "read?id={n}&{session}={n},article{n}")
}

test "pairs on top of another rule count against a rival, so no article is lost" with scenarios {
  list: List<Line> = [
    :stays("read?id=500"),
    :stays("read?id=501"),
    :stays("read?id=502"),
    :goes("read?id=501&s=9"),
    :stays("new?s=1"),
    :goes("new?s=2&u=2"),
  ]
  with_tool(() => expect_pruned(rivals(3, "s", each(4, 100)), list))
}

test "the first by name wins a tie, though its pairs are on top of another rule" with scenarios {
  with_tool(() => {
    expect_pruned(rivals(3, "auth", 3), [
      :stays("new?id=1"),
      :stays("new?id=2"),
      :goes("new?id=2&auth=7"),
    ])
    expect_pruned(rivals(4, "auth", 3), [
      :stays("new?id=1"),
      :goes("new?id=2"),
      :stays("new?id=2&auth=7"),
    ])
  })
}

const sessions = visited_twice(["tea", "jam", "rye"], "sid=*")
const changed_news: List<Text> = ["news?sid=1,monday", "news?sid=2,tuesday"]

test "a changed page keeps its addresses, and the rest of its site is pruned" with scenarios {
  with_tool(() => {
    list: List<Line> = [
      :stays("figs?sid=8"),
      :goes("figs?sid=9"),
      :stays("news?sid=8"),
      :stays("news?sid=9"),
      :goes("news?sid=8"),
      :stays("news"),
    ]
    expect_pruned(sessions + changed_news, list, "--pairs-per-exception 3")

    other_site = "https://b.example/figs?sid=8\nhttps://b.example/figs?sid=9\n"
    write_file("list", other_site)
    expect run_command("{usual} --pairs-per-exception 3") == CommandResult {
      stdout: other_site,
      stderr: "query-params: adopted 0 rules and 1 soft rule with 1 exception, and kept 2 of 2 addresses\n",
    }
  })
}

test "a changed page still rejects a rule with too few pairs for it, or no option" with scenarios {
  list = all_stay(["figs?sid=8", "figs?sid=9", "tea?sid=1", "tea?sid=2"])
  with_tool(() => {
    expect_pruned(sessions + changed_news, list, "--pairs-per-exception 4")
    expect_pruned(sessions + changed_news, list)
  })
}

test "an exception counts once, and only firm rules say what was collected there" with scenarios {
  rows = sessions + [",monday", ",tuesday", "?sid=1,wednesday", "?sid=2,thursday", "?sid=3,friday"]
  list: List<Line> = [
    :goes("tea?sid=9"),
    :stays("?sid=9"),
    :goes("?sid=1"),
    :goes(""),
    :stays("figs"),
    :goes("figs?sid=9"),
  ]
  with_tool(() => expect_pruned(rows, list, "--pairs-per-exception 3 --skip-collected"))
}

test "firm rules still apply on an exception" with scenarios {
  rows = sessions
    + visited_twice(["oat", "nut", "pea"], "tag=*")
    + ["news?sid=1&tag=1,monday", "news?sid=2&tag=1,tuesday"]
  list: List<Line> = [
    :stays("news?sid=8&tag=1"),
    :goes("news?sid=8&tag=2"),
    :stays("news?sid=9&tag=1"),
    :goes("news?sid=9"),
    :stays("figs?sid=8&tag=1"),
    :goes("figs?sid=9&tag=2"),
  ]
  with_tool(() => expect_pruned(rows, list, "--pairs-per-exception 3"))
}

test "tags are learned despite a corrected article, and its number is kept" with scenarios {
  feed = "utm_source=feed&utm_medium=rss"
  letter = "utm_source=letter&utm_medium=mail"
  ad = "utm_source=ad&utm_medium=web"
  rows: List<Text> = [
    "read?id=1&{feed},tea",
    "read?id=1&{letter},tea",
    "read?id=2&{feed},jam",
    "read?id=2&{letter},jam",
    "read?id=3&{feed},rye",
    "read?id=3&{letter},rye",
    "read?id=4&{feed},draft",
    "read?id=4&{letter},corrected",
  ]
  list: List<Line> = [
    :stays("read?id=100&{feed}"),
    :goes("read?id=100"),
    :stays("read?id=101&{feed}"),
    :goes("read?id=101&{ad}"),
    :stays("read?id=4&{ad}"),
    :stays("read?id=4"),
  ]
  with_tool(() => expect_pruned(rows, list, "--pairs-per-exception 3"))
}

test "a pair on an exception doesn't count" with scenarios {
  rows = visited_twice(["tea", "jam", "news"], "sid=*") + ["news?sid=3,corrected"]
  list = all_stay(["figs?sid=8", "figs?sid=9"])
  with_tool(() => expect_pruned(rows, list, "--pairs-per-exception 1"))
}

test "of two soft rules that don't qualify together, the one with more pairs wins" with scenarios {
  rows = visited_twice(["tea", "jam", "rye"], "x=*")
    + visited_twice(["oat", "nut", "pea", "yam"], "y=*")
    + ["c?x=1,c1", "c?x=2,c2", "d?y=1,d1", "d?y=2,d2", "both?x=1,one", "both?y=1,two"]
  list: List<Line> = [
    :stays("e?x=1"),
    :stays("e?x=2"),
    :stays("f?y=1"),
    :goes("f?y=2"),
    :stays("d?y=3"),
    :stays("d?y=4"),
  ]
  with_tool(() => expect_pruned(rows, list, "--pairs-per-exception 3"))
}

test "the pairs for each exception have to be an integer of at least 1" with scenarios {
  with_tool(() => {
    outcome =
      run_command("{usual} --pairs-per-exception {each("0", "-1", "1.5", "five", "")}".trim())
    expect outcome.exit_code == 2 and outcome.stdout == "" and read_file("report") is none
    expect outcome.stderr.contains("--pairs-per-exception")
  })
}

const news_sessions: List<Text> = [1, 2, 3].flat_map(n => [
  "https://news.example/read?id={n}&session=a{n},f{n}",
  "https://news.example/read?id={n}&session=b{n},f{n}",
])

test "fragments are ignored only on request, even on a site with no history" with scenarios {
  list: List<Line> = [
    :stays("https://blog.example/jam#comments"),
    :goes("https://blog.example/jam"),
    :stays("https://blog.example/rye"),
    :goes("https://blog.example/jam#top"),
    :goes("https://blog.example/rye#"),
    :stays("https://blog.example/tea#comments"),
    :goes("https://blog.example/rye#xtor=RSS-1"),
  ]
  with_tool(() => {
    expect_pruned(news_sessions, list, "--ignore-fragments")
    expect read_file("report") is some(saved) and saved.contains(`"ignore_fragments": true`)

    expect_pruned(news_sessions, list.map(line => Line.stays(line.address())))
    expect read_file("report") is some(plain) and not plain.contains("ignore_fragments")
  })
}

test "fragments are ignored together with a site's own rules" with scenarios {
  list: List<Line> = [
    :stays("https://news.example/read?id=7&session=x#top"),
    :goes("https://news.example/read?id=7&session=y"),
    :stays("https://news.example/read?id=8#top"),
    :goes("https://news.example/read?id=7#comments"),
    :goes("https://news.example/read?session=z&id=8"),
    :stays("https://blog.example/read?id=7&session=x#top"),
    :stays("https://blog.example/read?id=7&session=y#top"),
    :goes("https://blog.example/read?id=7&session=x"),
  ]
  with_tool(() => expect_pruned(news_sessions, list, "--ignore-fragments"))
}

test "the fragment starts at the first #, and never at %23" with scenarios {
  list: List<Line> = [
    :stays("https://blog.example/tags/c%23"),
    :stays("https://blog.example/tags/c#"),
    :goes("https://blog.example/tags/c"),
    :stays("https://blog.example/find?q=%231"),
    :stays("https://blog.example/find?q=%232#top"),
    :goes("https://blog.example/find?q=%232"),
    :goes("https://blog.example/tags/c#top?from=feed#2"),
    :stays("http://blog.example/tags/c#top"),
  ]
  with_tool(() => expect_pruned(news_sessions, list, "--ignore-fragments"))
}

test "a document counts as collected whatever its fragment was" with scenarios {
  rows = news_sessions + ["https://blog.example/jam#top,j1"]
  list: List<Line> = [
    :goes("https://news.example/read?id=1#comments"),
    :stays("https://news.example/read?id=4#comments"),
    :goes("https://blog.example/jam"),
    :goes("https://news.example/read?id=4&session=x"),
    :goes("https://blog.example/jam#comments"),
    :stays("https://blog.example/rye#top"),
  ]
  with_tool(() => expect_pruned(rows, list, "--skip-collected --ignore-fragments"))
}

fn story_sessions(second_fragment: Str) -> List<Text> {
  [1, 2, 3].flat_map(n => [
    "https://news.example/story/{n}?session=a{n},f{n}",
    "https://news.example/story/{n}?session=b{n}{second_fragment},f{n}",
  ])
}

test "fragments are ignored together with soft rules" with scenarios {
  rows = story_sessions("")
    + ["https://news.example/?session=a,monday", "https://news.example/?session=b,tuesday"]
  list: List<Line> = [
    :stays("https://news.example/story/9?session=x#top"),
    :goes("https://news.example/story/9?session=y"),
    :stays("https://news.example/story/8#top"),
    :goes("https://news.example/story/9#comments"),
    :goes("https://news.example/story/8"),
  ]
  with_tool(() => expect_pruned(rows, list, "--ignore-fragments --pairs-per-exception 3"))
}

test "ignoring fragments makes no supporting pairs" with scenarios {
  list: List<Line> = [
    :stays("https://news.example/story/9?session=x#top"),
    :stays("https://news.example/story/9?session=y"),
    :goes("https://news.example/story/9?session=x"),
  ]
  with_tool(() => expect_pruned(story_sessions("#top"), list, "--ignore-fragments"))
}

test "where fragments gave different documents, only the same one was collected" with scenarios {
  rows: List<Text> = ["app#/tea,tea", "app#/jam,jam", "about#top,about"]
  with_tool(() => {
    expect_pruned(
      rows,
      all_stay(["app#/jam", "app#/rye", "about", "app#/oat"]),
      "--ignore-fragments",
    )

    list: List<Line> = [:goes("app#/jam"), :stays("app#/rye"), :goes("about"), :stays("app#/oat")]
    expect_pruned(rows, list, "--ignore-fragments --skip-collected")
  })
}

test "each route is a page of its own, with a query that the history never saw" with scenarios {
  rows = visited_twice(numbered("s", 3), "s=*") + ["#!/article/1,article1", "#!/article/2,article2"]
  list: List<Line> = [
    :stays("?lang=en#!/article/1"),
    :stays("?lang=en#!/article/2"),
    :goes("?lang=en&s=4#!/article/2"),
    :stays("?lang=en#top"),
    :goes("?lang=en"),
    :stays("#top"),
    :goes("#comments"),
  ]
  with_tool(() => expect_pruned(rows, list, "--ignore-fragments"))
}

test "a route begins with #/ or #!, is taken whole, and needs no history" with scenarios {
  routes = all_stay(["app#/tea", "app#/jam", "app#/jam#top", "app#/", "app#!"])
  anchors: List<Line> = [:stays("app#tea/jam"), :goes("app#%2Fjam"), :goes("app"), :goes("app##/")]
  with_tool(() => expect_pruned([], routes + anchors, "--ignore-fragments"))
}

test "a soft rule merges addresses on one route, and never across two" with scenarios {
  rows = List.filled_by(5, n => n).flat_map(n => ["app?s={n}a#/d{n},d{n}", "app?s={n}b#/d{n},d{n}"])
    + ["app?s=x#/home,monday", "app?s=y#/home,tuesday"]
  list: List<Line> = [
    :stays("app?s=z#/d1"),
    :stays("app?s=z#/d2"),
    :stays("app?s=z#/d3"),
    :goes("app?s=w#/d2"),
    :stays("app?s=1#/new"),
    :goes("app?s=2#/new"),
    :stays("app?s=1#/home"),
    :stays("app?s=2#/home"),
  ]
  with_tool(() => expect_pruned(rows, list, "--pairs-per-exception 5 --ignore-fragments"))
}

test "a route counts as collected only if that very route was" with scenarios {
  rows: List<Text> = ["app#/tea,tea", "a,draft", "a#top,corrected", "b#top,b"]
  list: List<Line> = [
    :goes("app#/tea"),
    :stays("app#/jam"),
    :stays("app"),
    :goes("a"),
    :stays("a#comments"),
    :stays("a#xtor=1"),
    :goes("b#comments"),
    :stays("b#!print"),
  ]
  with_tool(() => expect_pruned(rows, list, "--ignore-fragments --skip-collected"))
}

// `id` gets a soft rule, and the articles are its one exception. They all have this fragment.
fn numbered_articles(fragment: Str) -> List<Text> {
  List.filled_by(4, n => "read?id={n + 1}{fragment},article{n + 1}")
    + visited_twice(numbered("id", 5), "id=*")
}

test "an exception covers its page with any fragment, and however its site is spelled"
    with scenarios {
  list: List<Line> = [
    :stays("https://a.example/read?id=1#top"),
    :stays("https://a.example/read?id=2#top"),
    :stays("https://a.example/read?id=1#!"),
    :stays("https://a.example/read?id=2#!"),
    :stays("https://A.example/read?id=1"),
    :stays("https://A.example/read?id=2"),
    :stays("https://me@a.example/read?id=8"),
    :stays("https://me@a.example/read?id=9"),
    :goes("https://a.example/read?id=2#top"),
    :stays("https://a.example/about?id=1#top"),
    :goes("https://a.example/about?id=2#top"),
    :stays("https://a.example/about?id=3"),
    :stays("https://a.example/read?id=1&ref=x"),
    :goes("https://a.example/read?id=2&ref=x"),
  ]
  rows = numbered_articles(each("", "#comments"))
  with_tool(() => expect_pruned(rows, list, "--pairs-per-exception 5"))
}

test "an exception covers the same when fragments are ignored" with scenarios {
  list: List<Line> = [
    :stays("https://A.example/read?id=1#top"),
    :stays("https://A.example/read?id=2"),
    :goes("https://A.example/read?id=1"),
    :stays("https://a.example/read?id=1#/print"),
    :stays("https://a.example/read?id=2#/print"),
    :stays("https://a.example/about?id=1#top"),
    :goes("https://a.example/about?id=2"),
  ]
  rows = numbered_articles(each("", "#comments"))
  with_tool(() => expect_pruned(rows, list, "--pairs-per-exception 5 --ignore-fragments"))
}

test "an exception on a route covers only that route" with scenarios {
  list: List<Line> = [
    :stays("HTTPS://a.example:/read?id=1#/print"),
    :stays("HTTPS://a.example:/read?id=2#/print"),
    :stays("https://a.example/read?id=1#/print#top"),
    :goes("https://a.example/read?id=2#/print#top"),
    :stays("https://a.example/read?id=1"),
    :goes("https://a.example/read?id=2"),
  ]
  options = "--pairs-per-exception 5 {each("", "--ignore-fragments")}"
  with_tool(() => expect_pruned(numbered_articles("#/print"), list, options))
}

test "a pair that an exception only covers still counts, but isn't merged" with scenarios {
  rows =
    visited_twice(["tea", "jam"], "sid=*") + changed_news + ["news?sid=1#a,a", "news?sid=2#a,a"]
  list: List<Line> = [:stays("figs?sid=8"), :goes("figs?sid=9"), :stays("news?sid=3#a")]
  with_tool(() => expect_pruned(rows, list, "--pairs-per-exception 3 --skip-collected"))
}

test "--ignore-fragments takes no value" with scenarios {
  with_tool(() => {
    expect run_command("{usual} --ignore-fragments=yes").exit_code == 2
  })
}
