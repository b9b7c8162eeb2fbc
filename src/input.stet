// Reads the two files that the curators supply.
import csv
import ./address { Address, Observation, split_all }
import ./listing { is_read_from }

pub data InvalidLine { line: Int, reason: Text }

// The addresses in a file that are still to be split, each with the line that it's on.
type Unsplit { texts: List<Text> = [], lines: List<Int> = [] }

fn Unsplit.add(edit self, text: Str, line: Int) {
  @texts.push(text.trim())
  @lines.push(line)
}

fn Unsplit.split(self) -> List<Address> {
  claim if succeeds {
    result.size == @texts.size and every at, address in result { address.text == @texts[at] }
  }

  split_all(@texts) catch e {
    fail InvalidLine { line: @lines[e.index], reason: "invalid address: {e.reason}" }
  }
}

// Reads a list with one address on each line.
pub fn read_list(text: Str) -> List<Address> {
  claim if succeeds { is_read_from(text, result) }

  var unsplit = Unsplit {}
  lines = text.trim_prefix("\u{feff}").lines()
  for index, line in lines {
    invariant unsplit.texts
      == lines[..index].filter(done => not done.is_blank()).map(done => done.trim())

    if not line.is_blank() { unsplit.add(line, index + 1) }
  }

  unsplit.split()
}

// Reads CSV whose header names the columns "address" and "fingerprint".
pub fn read_history(text: Str) -> List<Observation> {
  var unsplit = Unsplit {}, fingerprints = List<Text>()
  for_each_row(text, (address, fingerprint, line) => {
    // Blank fingerprints would all be equal, and pass for evidence.
    if fingerprint.is_blank() {
      fail InvalidLine { line, reason: "the fingerprint is blank" }
    }

    unsplit.add(address, line)
    fingerprints.push(fingerprint.trim())
  }) catch csv.ParseError(e) {
    fail InvalidLine { line: e.line, reason: "{e.kind.message()}" }
  }

  var history = List<Observation>()
  for index, address in take unsplit.split() {
    history.push(Observation { address, fingerprint: fingerprints[index] })
  }

  history
}

fn for_each_row(text: Str, handle: fn(Str, Str, Int) fails InvalidLine) {
  var rows = csv.named_reader(text, ',')
  address_column = find_column(rows.names, "address")
  fingerprint_column = find_column(rows.names, "fingerprint")
  while rows.next() {
    handle(rows.row[address_column], rows.row[fingerprint_column], rows.line)
  }
}

fn find_column(names: [Text], wanted: Str) -> Int {
  names.find_where(name => name.trim() == wanted)
    else fail InvalidLine { line: 1, reason: "the header has no column named {wanted}" }
}
