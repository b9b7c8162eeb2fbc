// Reads the two files that the curators supply.
import csv
import ./address { Address, Observation, split_all }
import ./listing { is_read_from }

pub data InvalidLine { line: Int, reason: Text }

// The addresses in a file that are still to be split, each with the line that it's on.
type Unsplit { texts: List<Text> = [], lines: List<Int> = [] }

fn Unsplit.add(edit self, text: Str, line: Int) {
  @texts.push(text.trim())
  @lines.push(line)
}

fn Unsplit.split(self) -> List<Address> {
  claim if succeeds {
    result.size == @texts.size and every at, address in result { address.text == @texts[at] }
  }

  split_all(@texts) catch e {
    fail InvalidLine { line: @lines[e.index], reason: "invalid address: {e.reason}" }
  }
}

// Reads a list with one address on each line.
pub fn read_list(text: Str) -> List<Address> {
  claim if succeeds { is_read_from(text, result) }

  var unsplit = Unsplit {}
  lines = text.trim_prefix("\u{feff}").lines()
  for index, line in lines {
    invariant unsplit.texts
      == lines[..index].filter(done => not done.is_blank()).map(done => done.trim())

    if not line.is_blank() { unsplit.add(line, index + 1) }
  }

  unsplit.split()
}

// Reads CSV whose header names the columns "address" and "fingerprint".
pub fn read_history(text: Str) -> List<Observation> {
  var unsplit = Unsplit {}, fingerprints = List<Text>()
  for_each_row(text, (address, fingerprint, line) => {
    // Blank fingerprints would all be equal, and pass for evidence.
    if fingerprint.is_blank() {
      fail InvalidLine { line, reason: "the fingerprint is blank" }
    }

    unsplit.add(address, line)
    fingerprints.push(fingerprint.trim())
  }) catch e {
    _ = unsplit.split()  // An invalid address on an earlier line comes first.
    fail match e {
      InvalidLine(invalid) => invalid
      csv.ParseError(invalid) => InvalidLine {
        line: invalid.line,
        reason: "{invalid.kind.message()}",
      }
    }
  }

  var history = List<Observation>()
  for index, address in take unsplit.split() {
    history.push(Observation { address, fingerprint: fingerprints[index] })
  }

  history
}

// csv.named_reader won't do, since it refuses a line of spaces, and other columns with one name.
fn for_each_row(text: Str, handle: fn(Str, Str, Int) fails InvalidLine) {
  strict = csv.repair(text, ',', csv.Leniency { trim_around_quotes: true })
  var rows = csv.reader(strict, ',')
  header = if next_row(edit rows) { copy rows.row } else { [] }
  address_column = find_column(header, rows.line, "address")
  fingerprint_column = find_column(header, rows.line, "fingerprint")
  while next_row(edit rows) {
    // This may be the only sign of an address that was split at a comma.
    if rows.row.size != header.size {
      fail csv.ParseError { line: rows.line, kind: :wrong_cell_count }
    }

    handle(rows.row[address_column], rows.row[fingerprint_column], rows.line)
  }
}

// Moves on to the next row that isn't a blank line, and returns false if there's none.
fn next_row(edit rows: csv.Reader) -> Bool {
  while rows.next() {
    if rows.row.size > 1 or not rows.row[0].is_blank() { return true }
  }

  false
}

fn find_column(header: [Text], line: Int, wanted: Str) -> Int {
  if header.count(name => name.trim() == wanted) > 1 {
    fail InvalidLine { line, reason: "the header has more than one column named {wanted}" }
  }

  header.find_where(name => name.trim() == wanted)
    else fail InvalidLine { line, reason: "the header has no column named {wanted}" }
}
