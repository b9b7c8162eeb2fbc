type Document = tea | jam
data CountedPage { document: Document, is_exception: Bool }

fn Tally.count_all(edit self, pages: [CountedPage], times: Int) {
  for page in pages { @count_page(page.document.name, page.is_exception, times) }
}

test "an adjusted tally stands as the pages that are left say" (
  staying: List<CountedPage>,
  leaving: List<CountedPage>,
  arriving: List<CountedPage>,
) {
  var tally = Tally.new(), adjustment = Tally.new()
  tally.count_all(staying + leaving, 1)
  adjustment.count_all(leaving, -1)
  adjustment.count_all(arriving, 1)

  left = staying + arriving
  expected = Standing {
    pairs: Set.of(left.filter(page => not page.is_exception).map(page => page.document)).size,
    exceptions: left.count(page => page.is_exception),
  }

  expect tally.standing_after(adjustment) == expected
  tally.adjust(adjustment)
  expect tally.standing() == expected
}
