import ./samples { address_of, history_of, positions }

fn names_after(changed_tail: Str) -> List<Text> {
  tails = ["", "#?f", "/b?g", "?id=1&x#top", "?id=2&y", "?z&id=1", "b?h"]
  history = history_of(tails.map(tail => "http://a/a{tail},f"))
  var changed = Changed.new()
  changed.add(address_of("http://a/a{changed_tail}").identity(_ => false))
  changed.names(history, positions(history)).keys()
}

test "a change touches only the addresses that have its base and its parameter" {
  expect names_after("") == ["id", "x", "y", "z"]
  expect names_after("?id=1") == ["id", "x", "z"]
}
