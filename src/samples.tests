// Short ways to write the tests' inputs.
import ./address { Address, Observation, split_all }
import ./input

pub fn address_of(text: Str) -> Address { split_all([text])[0] }

// Each row is an address, a comma and a fingerprint.
pub fn history_of(rows: [Text]) -> List<Observation> {
  input.read_history("address,fingerprint\n{rows.join("\n")}")
}

pub fn positions(history: [Observation]) -> List<Size> { List.filled_by(history.size, at => at) }

pub fn numbered(path: Str, count: Size) -> List<Text> { List.filled_by(count, n => "{path}{n}") }

// Returns the rows of two visits to each path, which is a document of its own and also its
// fingerprint. In the query, * stands for the number of the visit, which is 1 or 2.
pub fn visited_twice(paths: [Text], query: Str) -> List<Text> {
  paths.flat_map(path => ["1", "2"].map(visit => "{path}?{query.replace("*", visit)},{path}"))
}
