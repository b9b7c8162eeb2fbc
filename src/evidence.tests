import ./samples { history_of }

type Small = Int where 0 <= it <= 2

fn positions(history: [Observation]) -> List<Size> { List.filled_by(history.size, at => at) }

test "a conflict is found exactly when there is one" (rows: List<(Small, Small)>) {
  history = history_of(rows.map(((page, document)) => "http://a/{page},{document}"))
  if find_conflict(history, positions(history)) is some(pair) {
    expect rows[pair.first].0 != rows[pair.second].0 and rows[pair.first].1 != rows[pair.second].1
  } else {
    expect rows.all(a => rows.all(b => a.0 == b.0 or a.1 == b.1))
  }
}

// Pairs off the two commonest values again and again, which makes the most pairs.
fn most_pairs(values: [Small]) -> Int {
  var left = List.filled_by(3, value => values.count(each => each == value)), pairs = 0
  loop {
    left.sort()
    if left[1] == 0 { return pairs }
    left[1] -= 1
    left[2] -= 1
    pairs += 1
  }
}

test "members are paired up as far as they can be, and none twice" (values: List<Small>) {
  history = history_of(values.map(value => "http://a/?s={value},f"))
  pairs = pair_up(history, positions(history), "s")
  expect pairs.size == most_pairs(values)
  expect pairs.all(pair => values[pair.first] != values[pair.second])
  expect Set.of(pairs.map(pair => pair.first) + pairs.map(pair => pair.second)).size
    == 2 * pairs.size
}

test "an address that repeats a parameter holds it once" {
  history = history_of(["http://a/?x=1&y&x=2,f", "http://a/?y=,f"])
  holders = holders_by_name(history, [0, 1])
  expect holders["x"] == [0] and holders["y"] == [0, 1]
}
