import ./samples { history_of, positions }

test "a group that falls short at its ends is narrowed down to the part that holds" {
  // Each visit fetches two articles, and one is new. The first three visits also fetch a third.
  feed = List.filled_by(18, n => "http://a/{(n + 1) / 2}?{n / 2},{(n + 1) / 2}")
  extra = List.filled_by(each(0, 3), n => "http://a/extra?{n},extra")
  history = history_of(feed + extra)
  left = widest_supported(history, positions(history), Set(), List.filled_by(9, n => "{n}"), 2)
  expect left.map(((name, _)) => name).sorted() == List.filled_by(extra.size, n => "{n}")
}
