// The command line, the files, the messages and the exit codes. The main_*.tests files beside this
// one have what a run prunes.
import server/scenarios {
  CommandResult, check_all_or_nothing, read_file, run_command, start_command, write_file,
}
import ./runs { example_list, usual, with_tool }
import ./samples { visited_twice }

fn failure(exit_code: Int, message: Str) -> CommandResult {
  CommandResult { exit_code, stderr: "query-params: {message}\n" }
}

const shorter_list = """
  https://news.example/story?id=4&session=e2
  https://news.example/story?id=1&session=f5
  https://blog.example/figs
  https://senate.example/minutes?session=119
  https://senate.example/minutes?session=120

  """

test "the example's list gets shorter, and stays the same the second time" with scenarios {
  with_tool(() => {
    expect run_command(usual) == CommandResult {
      stdout: shorter_list,
      stderr: "query-params: adopted 3 rules, and kept 5 of 7 addresses\n",
    }

    expect read_file("report") is some(saved) and saved.contains(`"parameter": "utm_source"`)

    write_file("list", shorter_list)
    expect run_command(usual).stdout == shorter_list
  })
}

test "the options ask for more evidence, or leave out what was collected" with scenarios {
  with_tool(() => {
    expect run_command("{usual} --min-pairs 4").stdout.bytes == example_list
    expect run_command("{usual} --skip-collected").stdout
      == shorter_list.replace("https://news.example/story?id=1&session=f5\n", "")
  })
}

test "files from a spreadsheet are read as they are" with scenarios {
  rows = [
    "\u{feff}fingerprint,note,address",
    "",
    ` tea ,"a ""good"" one","https://a.example/tea?s=1,2"`,
    "tea,, https://a.example/tea?s=3 ",
    "",
  ]
  lines = [
    "\u{feff}  https://a.example/figs?s=1 ",
    "",
    "https://a.example/figs?s=2",
    "https://a.example/jam?k=a,b",
  ]
  with_tool(() => {
    write_file("history", rows.join("\r\n"))
    write_file("list", lines.join("\r\n"))
    outcome = run_command("{usual} --min-pairs 1")
    expect outcome.exit_code == 0
    expect outcome.stdout == "https://a.example/figs?s=1\nhttps://a.example/jam?k=a,b\n"
  })
}

// A refused run writes no report, and leaves its inputs as they were.
fn expect_refused(command: Str, expected: CommandResult) {
  inputs = (read_file("history"), read_file("list"))
  expect run_command(command) == expected
  expect read_file("report") is none and (read_file("history"), read_file("list")) == inputs
}

const no_site = "invalid address: it needs a scheme and a host, as in https://example.org/"

test "the first bad line is named, and blank ones count toward its number" with scenarios {
  with_tool(() => {
    write_file("list", "https://a.example/figs\n\na.example/jam\nhttps://a.example/rye\n")
    expect_refused(usual, failure(1, "list: line 3: {no_site}"))

    rows = "https://a.example/tea,tea\n\nhttps://a.example/jam, \nnonsense,rye\n"
    write_file("history", "address,fingerprint\n{rows}")
    write_file("list", "https://a.example/figs\n")
    expect_refused(usual, failure(1, "history: line 4: the fingerprint is blank"))
  })
}

test "a report that would overwrite the list is refused, and the list can still be pruned"
    with scenarios {
  rows = visited_twice(["tea", "jam", "rye"], "s=*").map(row => "https://a.example/{row}\n")
  with_tool(() => {
    write_file("history", "address,fingerprint\n{rows.join("")}")
    write_file(
      "list",
      "https://a.example/figs?s=1\nhttps://a.example/figs?s=2\nhttps://a.example/tea\n",
    )
    expect_refused("history list --report ./list", failure(2, "--report would overwrite list"))

    outcome = run_command(usual)
    expect outcome.exit_code == 0
    expect outcome.stdout == "https://a.example/figs?s=1\nhttps://a.example/tea\n"
  })
}

test "a mistake in an input stops the run before anything is written" with scenarios {
  with_tool(() => {
    write_file("bad", "https://a.example/\nb.example/page\n")
    expect run_command("history bad --report report") == failure(1, "bad: line 2: {no_site}")
    expect run_command("bad list --report report")
      == failure(1, "bad: line 1: the header has no column named address")
    expect read_file("report") is none
  })
}

test "a wrong command line is refused" with scenarios {
  with_tool(() => {
    expect run_command("x list --report report") == failure(2, `"x": no such file or folder`)
    expect run_command("history list --report ./list")
      == failure(2, "--report would overwrite list")
    expect run_command("history list --report history")
      == failure(2, "--report would overwrite history")
    expect run_command("{usual} --min-pairs 0").exit_code == 2
    expect run_command("history list").exit_code == 2
  })
}

test "the pairs for each exception have to be an integer of at least 1" with scenarios {
  with_tool(() => {
    outcome =
      run_command("{usual} --pairs-per-exception {each("0", "-1", "1.5", "five", "")}".trim())
    expect outcome.exit_code == 2 and outcome.stdout == "" and read_file("report") is none
    expect outcome.stderr.contains("--pairs-per-exception")
  })
}

test "--ignore-fragments takes no value" with scenarios {
  with_tool(() => {
    expect run_command("{usual} --ignore-fragments=yes").exit_code == 2
  })
}

test "no list is printed if the report can't be saved" with scenarios {
  with_tool(() => {
    outcome = run_command("history list --report missing/report")
    expect outcome.exit_code == 3 and outcome.stdout == ""
  })
}

test "whatever fails, the report is the old one or the new one" with scenarios {
  with_tool(() => {
    write_file("report", "old")
    check_all_or_nothing(usual)
  })
}

test "a reader that goes away ends the tool with 141" with scenarios {
  with_tool(() => {
    process = start_command(usual)
    process.close_output()
    expect process.wait_for_exit(1m) == 141
  })
}
