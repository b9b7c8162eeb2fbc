// The routes that a run keeps apart, even with --ignore-fragments.
import server/scenarios
import ./runs { Line, all_stay, expect_pruned, with_tool }
import ./samples { numbered, visited_twice }

test "where fragments gave different documents, only the same one was collected" with scenarios {
  rows: List<Text> = ["app#/tea,tea", "app#/jam,jam", "about#top,about"]
  with_tool(() => {
    expect_pruned(
      rows,
      all_stay(["app#/jam", "app#/rye", "about", "app#/oat"]),
      "--ignore-fragments",
    )

    list: List<Line> = [:goes("app#/jam"), :stays("app#/rye"), :goes("about"), :stays("app#/oat")]
    expect_pruned(rows, list, "--ignore-fragments --skip-collected")
  })
}

test "each route is a page of its own, with a query that the history never saw" with scenarios {
  rows = visited_twice(numbered("s", 3), "s=*") + ["#!/article/1,article1", "#!/article/2,article2"]
  list: List<Line> = [
    :stays("?lang=en#!/article/1"),
    :stays("?lang=en#!/article/2"),
    :goes("?lang=en&s=4#!/article/2"),
    :stays("?lang=en#top"),
    :goes("?lang=en"),
    :stays("#top"),
    :goes("#comments"),
  ]
  with_tool(() => expect_pruned(rows, list, "--ignore-fragments"))
}

test "a route begins with #/ or #!, is taken whole, and needs no history" with scenarios {
  routes = all_stay(["app#/tea", "app#/jam", "app#/jam#top", "app#/", "app#!"])
  anchors: List<Line> = [:stays("app#tea/jam"), :goes("app#%2Fjam"), :goes("app"), :goes("app##/")]
  with_tool(() => expect_pruned([], routes + anchors, "--ignore-fragments"))
}

test "a soft rule merges addresses on one route, and never across two" with scenarios {
  rows = List.filled_by(5, n => n).flat_map(n => ["app?s={n}a#/d{n},d{n}", "app?s={n}b#/d{n},d{n}"])
    + ["app?s=x#/home,monday", "app?s=y#/home,tuesday"]
  list: List<Line> = [
    :stays("app?s=z#/d1"),
    :stays("app?s=z#/d2"),
    :stays("app?s=z#/d3"),
    :goes("app?s=w#/d2"),
    :stays("app?s=1#/new"),
    :goes("app?s=2#/new"),
    :stays("app?s=1#/home"),
    :stays("app?s=2#/home"),
  ]
  with_tool(() => expect_pruned(rows, list, "--pairs-per-exception 5 --ignore-fragments"))
}

test "a route counts as collected only if that very route was" with scenarios {
  rows: List<Text> = ["app#/tea,tea", "a,draft", "a#top,corrected", "b#top,b"]
  list: List<Line> = [
    :goes("app#/tea"),
    :stays("app#/jam"),
    :stays("app"),
    :goes("a"),
    :stays("a#comments"),
    :stays("a#xtor=1"),
    :goes("b#comments"),
    :stays("b#!print"),
  ]
  with_tool(() => expect_pruned(rows, list, "--ignore-fragments --skip-collected"))
}
