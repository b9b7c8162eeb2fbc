fn rows(text: Str) -> List<Text> {
  read_history(text).map(seen => "{seen.address.text} {seen.fingerprint}")
}

test "a list may have a byte-order mark, CR LF, blank lines and spaces around an address" {
  list = read_list("\u{feff}http://a/1\r\n\r\n  http://a/2?x=  \nhttp://a/1")
  expect list.map(address => address.text) == ["http://a/1", "http://a/2?x=", "http://a/1"]
  expect read_list("").is_empty()
}

test "an invalid address in a list is reported with its line" {
  expect read_list("http://a/\n\n\nnonsense\n") fails InvalidLine { line: 4, .. }
}

test "the history's columns are found by name, and others are passed over" {
  expect rows("date,fingerprint, address\n2026, f1 ,\"http://a/?x=1,2\"\n")
    == ["http://a/?x=1,2 f1"]
  expect rows("address,fingerprint\n").is_empty()
}

test "a mistake in the history is reported with its line" {
  header = "address,fingerprint\n"
  expect rows("") fails InvalidLine { line: 1, reason: "the header has no column named address" }
  expect rows("address,hash\n") fails InvalidLine { line: 1, .. }
  expect rows("{header}http://a/, \n") fails InvalidLine {
    line: 2,
    reason: "the fingerprint is blank",
  }

  expect rows("{header}\nhttp://a/?x=1,2,f1\n") fails InvalidLine { line: 3, .. }
  expect rows("{header}http://a/,f1\n\nnonsense,f2\n") fails InvalidLine { line: 4, .. }
}

test "spaces, blank lines and other columns never stop a history from being read" {
  text = each(
    "address,fingerprint\n\"http://a/?x=1,2\",f\n  \n",
    "fingerprint, address\nf, \"http://a/?x=1,2\"\n",
    "address,note,fingerprint,note\n\"http://a/?x=1,2\",,f,\n",
  )
  expect rows(text) == ["http://a/?x=1,2 f"]
}

test "a header that leaves a doubt about which column is meant is refused" {
  expect rows("address,fingerprint,{each("fingerprint", " fingerprint")}\n") fails InvalidLine {
    line: 1,
    reason: "the header has more than one column named fingerprint",
  }
}

test "the line that's named is the first with a mistake" {
  (text, line) =
    each(("address,fingerprint\nnonsense,f\nhttp://a/,\n", 2), ("\n\naddress,hash\n", 3))
  expect rows(text) fails InvalidLine(e) and e.line == line
}
