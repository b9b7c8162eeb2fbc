// What a run prunes with --pairs-per-exception, and what its exceptions cover.
import server/scenarios { CommandResult, run_command, write_file }
import ./runs { Line, all_stay, expect_pruned, usual, with_tool }
import ./samples { numbered, visited_twice }

const sessions = visited_twice(["tea", "jam", "rye"], "sid=*")
const changed_news: List<Text> = ["news?sid=1,monday", "news?sid=2,tuesday"]

test "a changed page keeps its addresses, and the rest of its site is pruned" with scenarios {
  with_tool(() => {
    list: List<Line> = [
      :stays("figs?sid=8"),
      :goes("figs?sid=9"),
      :stays("news?sid=8"),
      :stays("news?sid=9"),
      :goes("news?sid=8"),
      :stays("news"),
    ]
    expect_pruned(sessions + changed_news, list, "--pairs-per-exception 3")

    other_site = "https://b.example/figs?sid=8\nhttps://b.example/figs?sid=9\n"
    write_file("list", other_site)
    expect run_command("{usual} --pairs-per-exception 3") == CommandResult {
      stdout: other_site,
      stderr: "query-params: adopted 0 rules and 1 soft rule with 1 exception, and kept 2 of 2 addresses\n",
    }
  })
}

test "a changed page still rejects a rule with too few pairs for it, or no option" with scenarios {
  list = all_stay(["figs?sid=8", "figs?sid=9", "tea?sid=1", "tea?sid=2"])
  with_tool(() => {
    expect_pruned(sessions + changed_news, list, "--pairs-per-exception 4")
    expect_pruned(sessions + changed_news, list)
  })
}

test "an exception counts once, and only firm rules say what was collected there" with scenarios {
  rows = sessions + [",monday", ",tuesday", "?sid=1,wednesday", "?sid=2,thursday", "?sid=3,friday"]
  list: List<Line> = [
    :goes("tea?sid=9"),
    :stays("?sid=9"),
    :goes("?sid=1"),
    :goes(""),
    :stays("figs"),
    :goes("figs?sid=9"),
  ]
  with_tool(() => expect_pruned(rows, list, "--pairs-per-exception 3 --skip-collected"))
}

test "firm rules still apply on an exception" with scenarios {
  rows = sessions
    + visited_twice(["oat", "nut", "pea"], "tag=*")
    + ["news?sid=1&tag=1,monday", "news?sid=2&tag=1,tuesday"]
  list: List<Line> = [
    :stays("news?sid=8&tag=1"),
    :goes("news?sid=8&tag=2"),
    :stays("news?sid=9&tag=1"),
    :goes("news?sid=9"),
    :stays("figs?sid=8&tag=1"),
    :goes("figs?sid=9&tag=2"),
  ]
  with_tool(() => expect_pruned(rows, list, "--pairs-per-exception 3"))
}

test "tags are learned despite a corrected article, and its number is kept" with scenarios {
  feed = "utm_source=feed&utm_medium=rss"
  letter = "utm_source=letter&utm_medium=mail"
  ad = "utm_source=ad&utm_medium=web"
  rows: List<Text> = [
    "read?id=1&{feed},tea",
    "read?id=1&{letter},tea",
    "read?id=2&{feed},jam",
    "read?id=2&{letter},jam",
    "read?id=3&{feed},rye",
    "read?id=3&{letter},rye",
    "read?id=4&{feed},draft",
    "read?id=4&{letter},corrected",
  ]
  list: List<Line> = [
    :stays("read?id=100&{feed}"),
    :goes("read?id=100"),
    :stays("read?id=101&{feed}"),
    :goes("read?id=101&{ad}"),
    :stays("read?id=4&{ad}"),
    :stays("read?id=4"),
  ]
  with_tool(() => expect_pruned(rows, list, "--pairs-per-exception 3"))
}

test "a pair on an exception doesn't count" with scenarios {
  rows = visited_twice(["tea", "jam", "news"], "sid=*") + ["news?sid=3,corrected"]
  list = all_stay(["figs?sid=8", "figs?sid=9"])
  with_tool(() => expect_pruned(rows, list, "--pairs-per-exception 1"))
}

test "of two soft rules that don't qualify together, the one with more pairs wins" with scenarios {
  rows = visited_twice(["tea", "jam", "rye"], "x=*")
    + visited_twice(["oat", "nut", "pea", "yam"], "y=*")
    + ["c?x=1,c1", "c?x=2,c2", "d?y=1,d1", "d?y=2,d2", "both?x=1,one", "both?y=1,two"]
  list: List<Line> = [
    :stays("e?x=1"),
    :stays("e?x=2"),
    :stays("f?y=1"),
    :goes("f?y=2"),
    :stays("d?y=3"),
    :stays("d?y=4"),
  ]
  with_tool(() => expect_pruned(rows, list, "--pairs-per-exception 3"))
}

// `id` gets a soft rule, and the articles are its one exception. They all have this fragment.
fn numbered_articles(fragment: Str) -> List<Text> {
  List.filled_by(4, n => "read?id={n + 1}{fragment},article{n + 1}")
    + visited_twice(numbered("id", 5), "id=*")
}

test "an exception covers its page with any fragment, and however its site is spelled"
    with scenarios {
  list: List<Line> = [
    :stays("https://a.example/read?id=1#top"),
    :stays("https://a.example/read?id=2#top"),
    :stays("https://a.example/read?id=1#!"),
    :stays("https://a.example/read?id=2#!"),
    :stays("https://A.example/read?id=1"),
    :stays("https://A.example/read?id=2"),
    :stays("https://me@a.example/read?id=8"),
    :stays("https://me@a.example/read?id=9"),
    :goes("https://a.example/read?id=2#top"),
    :stays("https://a.example/about?id=1#top"),
    :goes("https://a.example/about?id=2#top"),
    :stays("https://a.example/about?id=3"),
    :stays("https://a.example/read?id=1&ref=x"),
    :goes("https://a.example/read?id=2&ref=x"),
  ]
  rows = numbered_articles(each("", "#comments"))
  with_tool(() => expect_pruned(rows, list, "--pairs-per-exception 5"))
}

test "an exception covers the same when fragments are ignored" with scenarios {
  list: List<Line> = [
    :stays("https://A.example/read?id=1#top"),
    :stays("https://A.example/read?id=2"),
    :goes("https://A.example/read?id=1"),
    :stays("https://a.example/read?id=1#/print"),
    :stays("https://a.example/read?id=2#/print"),
    :stays("https://a.example/about?id=1#top"),
    :goes("https://a.example/about?id=2"),
  ]
  rows = numbered_articles(each("", "#comments"))
  with_tool(() => expect_pruned(rows, list, "--pairs-per-exception 5 --ignore-fragments"))
}

test "an exception on a route covers only that route" with scenarios {
  list: List<Line> = [
    :stays("HTTPS://a.example:/read?id=1#/print"),
    :stays("HTTPS://a.example:/read?id=2#/print"),
    :stays("https://a.example/read?id=1#/print#top"),
    :goes("https://a.example/read?id=2#/print#top"),
    :stays("https://a.example/read?id=1"),
    :goes("https://a.example/read?id=2"),
  ]
  options = "--pairs-per-exception 5 {each("", "--ignore-fragments")}"
  with_tool(() => expect_pruned(numbered_articles("#/print"), list, options))
}

test "a pair that an exception only covers still counts, but isn't merged" with scenarios {
  rows =
    visited_twice(["tea", "jam"], "sid=*") + changed_news + ["news?sid=1#a,a", "news?sid=2#a,a"]
  list: List<Line> = [:stays("figs?sid=8"), :goes("figs?sid=9"), :stays("news?sid=3#a")]
  with_tool(() => expect_pruned(rows, list, "--pairs-per-exception 3 --skip-collected"))
}
