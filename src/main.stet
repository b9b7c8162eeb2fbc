// query-params HISTORY LIST --report FILE [OPTIONS]
//
// Saves the rules and their evidence in FILE, and prints the shorter list.
import cli
import io
import system
import ./address { Address, Observation }
import ./input { InvalidLine }
import ./learn { Findings }
import ./listing
import ./prune { Pruned, Removal }
import ./report
import ./rules { RequiredPairs }
import ./soften

// Learns which query parameters each site ignores, and prints LIST without its duplicates. HISTORY
// is CSV with the columns address and fingerprint. LIST has one address on each line.
data Options {
  history: cli.File,
  list: cli.File,
  report: cli.File,                     // save the rules and their evidence here, as JSON
  min_pairs: RequiredPairs = 3,         // the supporting pairs that a rule needs
  pairs_per_exception: RequiredPairs?,  // allow soft rules, with N pairs for each exception
  skip_collected: Bool,                 // also leave out the documents that HISTORY already has
  ignore_fragments: Bool,               // set #fragments aside, unless they begin #/ or #!
}

Options is cli.Cli {
  history as "HISTORY",
  list as "LIST",
  report as "--report FILE",
  min_pairs as "--min-pairs N",
  pairs_per_exception as "--pairs-per-exception N"
}

// The ways that a run can fail. Each one holds the message for the user.
type Failure = invalid_input(Text) | cannot_start(Text) | write_failed(Text)

fn read_history_file(file: cli.File) -> List<Observation> {
  claim if succeeds {
    any io.read_text(path, _) returned text {
      path == file.path() and input.read_history(text) returned result
    }
  }

  text = read_file_text(file)
  input.read_history(text) catch e { fail invalid_line(file, e) }
}

fn read_list_file(file: cli.File) -> List<Address> {
  claim if succeeds {
    any io.read_text(path, _) returned text {
      path == file.path() and listing.is_read_from(text, result)
    }
  }

  text = read_file_text(file)
  input.read_list(text) catch e { fail invalid_line(file, e) }
}

fn read_file_text(file: cli.File) -> Text {
  io.read_text(file.path()) catch e { fail Failure.cannot_start("{e}") }
}

fn invalid_line(file: cli.File, invalid: InvalidLine) -> Failure {
  :invalid_input("{file}: line {invalid.line}: {invalid.reason}")
}

// Neither output may be an input, or the other output.
fn check_outputs(history_file: cli.File, list_file: cli.File, report_file: cli.File) {
  refuse_to_overwrite("--report", report_file.path(), history_file)
  refuse_to_overwrite("--report", report_file.path(), list_file)

  // A terminal or a pipe has nothing to lose by being shared.
  if io.stat("/dev/stdout") is some(output) and output.kind is :file {
    refuse_to_overwrite("standard output", "/dev/stdout", history_file)
    refuse_to_overwrite("standard output", "/dev/stdout", list_file)
    refuse_to_overwrite("standard output", "/dev/stdout", report_file)
  }
}

fn refuse_to_overwrite(output_name: Str, output: Path, file: cli.File) {
  if io.is_same_file(output, file.path()) {
    fail Failure.cannot_start("{output_name} would overwrite {file}")
  }
}

// The report is saved first, so that no list is printed without the evidence for it.
fn write_results(report_file: cli.File, findings: Findings, pruned: Pruned) {
  claim before listing.print_list(list) {
    list == pruned.kept and save_report(report_file, findings, pruned.removed) returned _
  }

  claim if succeeds {
    listing.print_list.calls.size == 1 and listing.print_list returned _
  }

  claim never uses Stdout except [listing.print_list, io.save_or_print]

  save_report(report_file, findings, pruned.removed)
  listing.print_list(pruned.kept)
}

fn save_report(file: cli.File, findings: Findings, removed: [Removal]) {
  claim if succeeds {
    report.to_json(findings, removed) called and io.save_or_print(some(file.path()), _) returned _
  }

  io.save_or_print(file.path(), add => add(report.to_json(findings, removed)))
}

fn summary(findings: Findings, pruned: Pruned) -> Text {
  rule_count = findings.rules.firm.map((_, rules) => rules.size).sum()
  var adopted = rule_count.with_noun("rule", "rules")
  soft = findings.rules.soft
  if soft.pairs_per_exception is not none {
    soft_count = soft.by_site.map((_, rules) => rules.size).sum()
    adopted.add(" and {soft_count.with_noun("soft rule", "soft rules")}")
    adopted.add(" with {soft.exceptions.size.with_noun("exception", "exceptions")}")
  }

  listed = (pruned.kept.size + pruned.removed.size).with_noun("address", "addresses")
  kept = pruned.kept.size.with_commas()
  "adopted {adopted}, and kept {kept} of {listed}"
}

fn run(options: Options) -> Text {
  // What's written comes from the history and the list that were named, under the options given.
  claim before write_results(report_file, findings, pruned) {
    report_file == options.report
      and findings.rules.required == options.min_pairs
      and findings.rules.soft.pairs_per_exception == options.pairs_per_exception
      and findings.rules.ignores_anchors() == options.ignore_fragments
      and any read_history_file(file) returned history {
        file == options.history
          and findings.rules.history == history
          and identical(findings.rules.firm, learn.learn(history, options.min_pairs).rules.firm)
      }
      and any read_list_file(file) returned list {
        collected = if options.skip_collected { findings.rules.history[..] } else { [] }
        file == options.list and pruned == prune.prune(findings.rules, collected, list)
      }
  }

  claim if succeeds { write_results.calls.size == 1 and write_results returned _ }
  claim never uses Stdout except [write_results]

  check_outputs(options.history, options.list, options.report) catch io.Error(e) {
    fail Failure.cannot_start("{e}")
  }

  history = read_history_file(options.history)
  list = read_list_file(options.list)

  var findings = learn.learn(history, options.min_pairs)
  if options.pairs_per_exception is some(pairs) { findings = soften.soften(findings, pairs) }
  if options.ignore_fragments { findings.rules = (take findings.rules).ignoring_anchors() }
  collected = if options.skip_collected { findings.rules.history[..] } else { [] }
  pruned = prune.prune(findings.rules, collected, list)

  write_results(options.report, findings, pruned) catch e {
    fail Failure.write_failed("the output is incomplete: {e}")
  }

  summary(findings, pruned)
}

// Prints the message on standard error, with any control characters escaped, and returns the code.
fn finish(exit_code: u8, message: Str) -> u8 {
  io.report(exit_code, "query-params: {system.unquoted_line(message)}")
}

fn main() -> u8 {
  claim never uses Stdout except [run, cli.read, cli.report]  // Those two print the help.

  options = cli.read<Options>("query-params") catch e { return cli.report(e) }
  message = run(options) catch failure {
    return match failure {
      :invalid_input(message) => finish(1, message)
      :cannot_start(message) => finish(2, message)
      :write_failed(message) => finish(3, message)
    }
  }

  finish(0, message)
}
