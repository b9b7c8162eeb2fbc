// Short ways to write the tests' inputs.
import ./address { Address, Observation, split_all }
import ./input

pub fn address_of(text: Str) -> Address { split_all([text])[0] }

// Each row is an address, a comma and a fingerprint.
pub fn history_of(rows: [Text]) -> List<Observation> {
  input.read_history("address,fingerprint\n{rows.join("\n")}")
}

pub fn positions(history: [Observation]) -> List<Size> { List.filled_by(history.size, at => at) }
