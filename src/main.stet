import cli
import io
import system
import ./parse { parse }
import ./report { report }
import ./selection { select }

// Divides a pool of computing credits by the rules in a file, and explains each award.
data Options {
  rules: cli.FileOrDash,  // the rules file, or - for standard input
}

Options is cli.Cli { rules as "RULES" }

const unmet_guarantees: u8 = 1
const bad_input: u8 = 2
const lost_output: u8 = 3

fn complain(exit_code: u8, message: Str) -> u8 {
  io.report(exit_code, "downhill: {system.unquoted_line(message)}")
}

fn main() -> u8 {
  options = cli.read<Options>("downhill") catch e { return cli.report(e) }
  file = io.reader_or_stdin(options.rules.path()).read_all() catch e {
    return complain(bad_input, "{e}")
  }

  rules = parse(file) catch mistake {
    return complain(bad_input, "line {mistake.line}: {mistake.message}")
  }

  selection = select(rules)
  io.write_stdout(report(rules, selection)) catch e {
    return complain(lost_output, "the report is incomplete: {e}")
  }

  unmet = selection.allocation.shortfalls.size
  if unmet == 0 { return 0 }
  complain(unmet_guarantees, "{unmet.with_noun("guarantee", "guarantees")} can't be met")
}
