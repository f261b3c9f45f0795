// These tests run the real main on a simulated machine.
import server/scenarios { CommandResult, run_command, start_command }
import ./helpers { example, example_file, example_files }

const term = "pool 1,000\nproject a request 1,200 cap 900\n"

fn with_tool(scene: fn()) {
  scenarios.run(main, autostart: false, files: [("term.rules", term)], scene)
}

test "the rules come from a file or from standard input" with scenarios {
  with_tool(() => {
    from_file = run_command("term.rules")
    expect from_file.exit_code == 0 and from_file.stderr == ""
    expect from_file.stdout.contains("900 awarded + 100 unspent = 1,000 in the pool\n")
    expect run_command("-", input: term) == from_file
  })
}

test "an unmet guarantee exits with 1, after the whole report" with scenarios {
  with_tool(() => {
    run = run_command("-", input: "pool 5\nproject a request 9 floor 6")
    expect run.exit_code == 1 and run.stderr == "downhill: 1 guarantee can't be met\n"
    expect run.stdout.contains("5 awarded + 0 unspent") and run.stdout.contains("Rounds")
  })
}

test "bad input exits with 2, and awards nothing" with scenarios {
  with_tool(() => {
    expect run_command("-", input: "pool 5\n}")
      == CommandResult { exit_code: 2, stderr: "downhill: line 2: this `}` closes nothing\n" }
    expect run_command("x")
      == CommandResult { exit_code: 2, stderr: "downhill: \"x\": no such file or folder\n" }
    expect run_command("").exit_code == 2
  })
}

test "lost output exits with 3" with scenarios {
  with_tool(() => {
    process = start_command("term.rules")
    process.close_output()
    expect process.wait_for_exit(1m) == 3
  })
}

test "a misspelled tag is refused, and doesn't cost its project a guarantee" with scenarios {
  with_tool(() => {
    text = """
      pool 100
      floor 30 for newcomer
      project a request 90 tag newcomer
      project b request 90 tag Newcomer
      """
    run = run_command("-", input: text)
    expect run.exit_code == 2 and run.stdout == ""
    expect run.stderr.starts_with("downhill: line 4: ") and run.stderr.contains("Newcomer")
  })
}

test "a `#` inside a word is refused, and doesn't cost a project its cap" with scenarios {
  with_tool(() => {
    text = """
      #Spring term, draft #2
      pool 1000 #as voted, see minute#4
      floor 10 for c#
      project a request 2000 tag c# cap 50
      project b request 2000
      """
    problem = "a comment needs a space before its `#`, and a word can't contain one"
    expect run_command("-", input: text)
      == CommandResult { exit_code: 2, stderr: "downhill: line 3: {problem}\n" }
    expect run_command("-", input: "pool 1000\nfund reserve#1 budget 150")
      == CommandResult { exit_code: 2, stderr: "downhill: line 2: {problem}\n" }
  })
}

test "each example prints the report beside it" with scenarios {
  name = each(example_files.filter_map(file => file.0.strip_suffix(".rules")))
  stdout = example_file("{name}.txt")
  complaint = match name {
    "limits/cap_cuts_floor" => "downhill: 1 guarantee can't be met\n"
    "limits/pool_cuts_floor" | "floors/caps_inside" => "downhill: 2 guarantees can't be met\n"
    else => ""
  }

  exit_code: u8 = if complaint == "" { 0 } else { 1 }
  with_tool(() => {
    expect run_command("-", input: example(name))
      == CommandResult { exit_code, stdout, stderr: complaint }
  })
}

test "a second minimum in a block is refused" with scenarios {
  with_tool(() => {
    text =
      "pool 100\ngroup lab \{\n  minimum 25% each\n  project a request 80\n  minimum 30 each\n}\n"
    run = run_command("-", input: text)
    expect run.exit_code == 2 and run.stdout == "" and run.stderr.starts_with("downhill: line 5: ")
  })
}

test "a budget on a faculty, or a second one on a fund, is refused" with scenarios {
  text = each(
    "pool 100\nfaculty science budget 20 \{\n  project a request 80\n}\n",
    "pool 100\nproject a request 80\nfund emergencies budget 10 budget 20\n",
  )
  with_tool(() => {
    run = run_command("-", input: text)
    expect run.exit_code == 2 and run.stdout == "" and run.stderr.contains("`budget`")
  })
}

test "a fund that overflows into an earlier one is refused" with scenarios {
  with_tool(() => {
    text =
      "pool 100\nproject a request 80 overflow second\nfund first\nfund second overflow first\n"
    run = run_command("-", input: text)
    expect run.exit_code == 2 and run.stdout == "" and run.stderr.starts_with("downhill: line 4: ")
  })
}
