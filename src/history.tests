// Writes a history in the ways that a curator's tools might, and reads it back.
import ./corpus { Link }
import ./input { InvalidLine, read_history }

table Padding | text: Str {
  tight       | ""
  space       | " "
  mixed       | "\t "
}

data Style { before: Padding, is_quoted: Bool, after: Padding }

// A column besides the two that matter.
table Extra | heading: Str | cell: Str {
  date      | "date"       | "2026"
  unnamed   | ""           | ""
  note      | "note"       | "a \"b\",\nc"
}

// Each line has some blank ones before it.
data Layout { gap: List<Padding>, address: Style, fingerprint: Style, extra: Style }
data Row { layout: Layout, link: Link, fingerprint: u8 }

data Sheet {
  has_byte_order_mark: Bool,
  uses_crlf: Bool,
  extras: List<Extra>,
  address_place: u8,
  fingerprint_place: u8,
  header: Layout,
  rows: List<Row>,
}

fn Style.cell(self, text: Str) -> Text {
  needs_quotes = @is_quoted or text.has(',') or text.has('"')
  cell = if needs_quotes { "\"{text.replace("\"", "\"\"")}\"" } else { copy text }
  "{@before.text}{cell}{@after.text}"
}

fn Sheet.line(self, layout: Layout, address: Str, fingerprint: Str, extras: [Str]) -> Text {
  var cells = extras.map(extra => layout.extra.cell(extra))
  cells.insert(Int(@address_place) % (cells.size + 1), layout.address.cell(address))
  cells.insert(Int(@fingerprint_place) % (cells.size + 1), layout.fingerprint.cell(fingerprint))
  end = if @uses_crlf { "\r\n" } else { "\n" }
  layout.gap.map(blank => "{blank.text}{end}").join("") + cells.join(",") + end
}

fn Sheet.text(self) -> Text {
  var text = if @has_byte_order_mark { "\u{feff}" } else { "" }
  text.add(@line(@header, "address", "fingerprint", @extras.map(extra => extra.heading)))
  cells = @extras.map(extra => extra.cell)
  for row in @rows {
    text.add(@line(row.layout, row.link.text(), "{row.fingerprint}", cells))
  }

  text
}

test "each address is read with its own fingerprint, in any layout" (sheet: Sheet) {
  expect read_history(sheet.text()).map(seen => (seen.address.text, seen.fingerprint))
    == sheet.rows.map(row => (row.link.text(), "{row.fingerprint}"))
}

type Mistake = invalid_address | blank_fingerprint | extra_cell | stray_quote

fn Sheet.wrong_line(self, layout: Layout, mistake: Mistake) -> Text {
  var cells = @extras.map(extra => extra.cell)
  if mistake is :extra_cell { cells.push("more") }
  match mistake {
    :invalid_address => @line(layout, "nonsense", "f", cells)
    :blank_fingerprint => @line(layout, "http://a/", "", cells)
    :extra_cell => @line(layout, "http://a/", "f", cells)
    :stray_quote => "\n".repeat(layout.gap.size) + "http://a/\"x,f\n"
  }
}

test "the first of any mistakes is the one that's named" (
  sheet: Sheet,
  first: (Layout, Mistake),
  later: List<(Layout, Mistake)>,
) {
  wrong = ([first] + later).map(((layout, mistake)) => sheet.wrong_line(layout, mistake)).join("")
  expect read_history(sheet.text() + wrong) fails InvalidLine(e)
    and e.line == sheet.text().count("\n") + first.0.gap.size + 1

  expect read_history(sheet.text().replace("fingerprint", "hash") + wrong) fails InvalidLine(e)
    and e.line == sheet.header.gap.size + 1
}
