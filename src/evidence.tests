import ./samples { history_of, positions }

type Small = Int where 0 <= it <= 2

test "a conflict is found exactly when there is one" (rows: List<(Small, Small)>) {
  history = history_of(rows.map(((page, document)) => "http://a/{page},{document}"))
  if find_conflict(history, positions(history)) is some(pair) {
    expect rows[pair.first].0 != rows[pair.second].0 and rows[pair.first].1 != rows[pair.second].1
  } else {
    expect rows.all(a => rows.all(b => a.0 == b.0 or a.1 == b.1))
  }
}

test "a pair is found exactly when there is one" (values: List<Small>) {
  history = history_of(values.map(value => "http://a/?s={value},f"))
  if find_pair(history, positions(history), "s") is some(pair) {
    expect values[pair.first] != values[pair.second]
  } else {
    expect Set.of(values).size <= 1
  }
}

test "an address that repeats a parameter holds it once" {
  history = history_of(["http://a/?x=1&y&x=2,f", "http://a/?y=,f"])
  holders = holders_by_name(history, [0, 1])
  expect holders["x"] == [0] and holders["y"] == [0, 1]
}
