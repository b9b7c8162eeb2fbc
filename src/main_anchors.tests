// The anchors that a run sets aside with --ignore-fragments.
import server/scenarios { read_file }
import ./runs { Line, expect_pruned, with_tool }

const news_sessions: List<Text> = [1, 2, 3].flat_map(n => [
  "https://news.example/read?id={n}&session=a{n},f{n}",
  "https://news.example/read?id={n}&session=b{n},f{n}",
])

test "fragments are ignored only on request, even on a site with no history" with scenarios {
  list: List<Line> = [
    :stays("https://blog.example/jam#comments"),
    :goes("https://blog.example/jam"),
    :stays("https://blog.example/rye"),
    :goes("https://blog.example/jam#top"),
    :goes("https://blog.example/rye#"),
    :stays("https://blog.example/tea#comments"),
    :goes("https://blog.example/rye#xtor=RSS-1"),
  ]
  with_tool(() => {
    expect_pruned(news_sessions, list, "--ignore-fragments")
    expect read_file("report") is some(saved) and saved.contains(`"ignore_fragments": true`)

    expect_pruned(news_sessions, list.map(line => Line.stays(line.address())))
    expect read_file("report") is some(plain) and not plain.contains("ignore_fragments")
  })
}

test "fragments are ignored together with a site's own rules" with scenarios {
  list: List<Line> = [
    :stays("https://news.example/read?id=7&session=x#top"),
    :goes("https://news.example/read?id=7&session=y"),
    :stays("https://news.example/read?id=8#top"),
    :goes("https://news.example/read?id=7#comments"),
    :goes("https://news.example/read?session=z&id=8"),
    :stays("https://blog.example/read?id=7&session=x#top"),
    :stays("https://blog.example/read?id=7&session=y#top"),
    :goes("https://blog.example/read?id=7&session=x"),
  ]
  with_tool(() => expect_pruned(news_sessions, list, "--ignore-fragments"))
}

test "the fragment starts at the first #, and never at %23" with scenarios {
  list: List<Line> = [
    :stays("https://blog.example/tags/c%23"),
    :stays("https://blog.example/tags/c#"),
    :goes("https://blog.example/tags/c"),
    :stays("https://blog.example/find?q=%231"),
    :stays("https://blog.example/find?q=%232#top"),
    :goes("https://blog.example/find?q=%232"),
    :goes("https://blog.example/tags/c#top?from=feed#2"),
    :stays("http://blog.example/tags/c#top"),
  ]
  with_tool(() => expect_pruned(news_sessions, list, "--ignore-fragments"))
}

test "a document counts as collected whatever its fragment was" with scenarios {
  rows = news_sessions + ["https://blog.example/jam#top,j1"]
  list: List<Line> = [
    :goes("https://news.example/read?id=1#comments"),
    :stays("https://news.example/read?id=4#comments"),
    :goes("https://blog.example/jam"),
    :goes("https://news.example/read?id=4&session=x"),
    :goes("https://blog.example/jam#comments"),
    :stays("https://blog.example/rye#top"),
  ]
  with_tool(() => expect_pruned(rows, list, "--skip-collected --ignore-fragments"))
}

fn story_sessions(second_fragment: Str) -> List<Text> {
  [1, 2, 3].flat_map(n => [
    "https://news.example/story/{n}?session=a{n},f{n}",
    "https://news.example/story/{n}?session=b{n}{second_fragment},f{n}",
  ])
}

test "fragments are ignored together with soft rules" with scenarios {
  rows = story_sessions("")
    + ["https://news.example/?session=a,monday", "https://news.example/?session=b,tuesday"]
  list: List<Line> = [
    :stays("https://news.example/story/9?session=x#top"),
    :goes("https://news.example/story/9?session=y"),
    :stays("https://news.example/story/8#top"),
    :goes("https://news.example/story/9#comments"),
    :goes("https://news.example/story/8"),
  ]
  with_tool(() => expect_pruned(rows, list, "--ignore-fragments --pairs-per-exception 3"))
}

test "ignoring fragments makes no supporting pairs" with scenarios {
  list: List<Line> = [
    :stays("https://news.example/story/9?session=x#top"),
    :stays("https://news.example/story/9?session=y"),
    :goes("https://news.example/story/9?session=x"),
  ]
  with_tool(() => expect_pruned(story_sessions("#top"), list, "--ignore-fragments"))
}
