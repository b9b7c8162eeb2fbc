// Runs the real main on a simulated machine.
import server/scenarios { run_command, write_file }
import ./main

const example_history: [u8] = embed "../example/history.csv"
pub const example_list: [u8] = embed "../example/list.txt"
pub const usual = "history list --report report"

// The files `history` and `list` start as the example's.
pub fn with_tool(scene: fn()) {
  files = [("history", example_history), ("list", example_list)]
  scenarios.run(main.main, autostart: false, files: files, scene)
}

// A line of the list, and what a run should do with it.
pub type Line = stays(Text) | goes(Text)

pub fn Line.address(self) -> Str {
  match self {
    :stays(address) | :goes(address) => address
  }
}

pub fn all_stay(addresses: [Text]) -> List<Line> { addresses.map(address => Line.stays(address)) }

// Expects a run to print exactly the lines that stay. Any row or line that names no site is on
// https://a.example/.
pub fn expect_pruned(rows: [Text], list: [Line], options: Str = "") {
  write_file("history", "address,fingerprint\n" + rows.map(row => in_full(row)).join(""))
  write_file("list", list.map(line => in_full(line.address())).join(""))
  outcome = run_command("{usual} {options}".trim())
  expect outcome.exit_code == 0
  expect outcome.stdout
    == list.filter(line => line is :stays(_)).map(line => in_full(line.address())).join("")
}

fn in_full(line: Str) -> Text {
  if line.contains("://") { "{line}\n" } else { "https://a.example/{line}\n" }
}
