import ./samples { address_of, history_of, positions }

fn names_after(touched_tail: Str) -> List<Text> {
  tails = ["", "#?f", "/b?g", "?id=1&x#top", "?id=2&y", "?z&id=1", "b?h"]
  history = history_of(tails.map(tail => "http://a/a{tail},f"))
  var touched = Touched.new()
  touched.add(address_of("http://a/a{touched_tail}").identity(_ => false))
  touched.names(history, positions(history)).keys()
}

test "a touched page concerns only the addresses that have its base and its parameter" {
  expect names_after("") == ["id", "x", "y", "z"]
  expect names_after("?id=1") == ["id", "x", "z"]
}
