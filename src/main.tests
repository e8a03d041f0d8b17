// These tests run the real main on a simulated machine.
import server/scenarios { CommandResult, run_command, start_command }

const harbor: Str = embed "../examples/harbor.json"
const harbor_report: Str = embed "../examples/harbor.txt"

fn with_tool(scene: fn()) {
  scenarios.run(main, autostart: false, files: [("harbor.json", harbor)], scene)
}

test "a case is read from a file or from standard input" with scenarios {
  with_tool(() => {
    expect run_command("harbor.json") == CommandResult { stdout: harbor_report }
    expect run_command("", input: harbor) == CommandResult { stdout: harbor_report }
  })
}

const readme: Str = embed "../README.md"
const acme: Str = embed "../examples/acme.json"

test "README.md's first case prints the report that it shows" with scenarios {
  expect readme.contains("```json\n{acme}```")
  with_tool(() => {
    expect readme.contains("```text\n{run_command("", input: acme).stdout}```")
  })
}

test "--chains shortens the paths, and leaves the figures alone" with scenarios {
  with_tool(() => {
    expect run_command("harbor.json --chains 0").stdout.contains(
      "ownership 43.125%, at most 53.125%: meets the threshold\n      43.125% through routes"
    )
  })
}

test "ten chains are listed unless --chains says otherwise" with scenarios {
  names = List.filled_by(11, index => "\"C{index}\"")
  holdings = names.map(name => """
    \{"holder": "Ann", "in": {name}, "shares": "100%"},
    \{"holder": {name}, "in": "T", "shares": "5%"}
    """)
  case = """
    \{
      "subject": "T", "people": ["Ann"], "companies": ["T", {names.join(", ")}],
      "thresholds": \{"ownership": "at least 1/4", "votes": "at least 1/4", "board": "at least 1/2"},
      "holdings": [{holdings.join(", ")}]
    }
    """
  with_tool(() => {
    expect run_command("", input: case).stdout.count(" x 5% of T") == 10
    expect run_command("--chains 11", input: case).stdout.count(" x 5% of T") == 11
  })
}

test "--omit-below takes a percentage or a ratio, and works with --chains" with scenarios {
  dina = "Dina Haddad\n    ownership 10%, at most 20%\n    votes 10%, at most 20%"
  gap = "South Holdings: 40% of its votes are held by its subsidiaries: North Holdings"
  with_tool(() => {
    for chains in ["", "--chains 0 "] {
      full = run_command("{chains}harbor.json").stdout
      without_gap = full.replace(gap, "(1 left out, leaving 0% untraced in all)")
      without_both = without_gap.replace(dina, "(1 left out, owning 10% in all)")
      expect full != without_gap and without_gap != without_both

      command = "{chains}harbor.json --omit-below"
      expect run_command("{command} 0%") == CommandResult { stdout: full }
      expect run_command("{command} 1/10") == CommandResult { stdout: without_gap }
      expect run_command("{command} 10.1%") == CommandResult { stdout: without_both }
      expect run_command("{command} 100%") == CommandResult { stdout: without_both }
    }
  })
}

test "an amount that's missing, badly written or over 100% is a wrong option" with scenarios {
  amount = each("", "1", "small", "1/0", "101%", "100.0001%", "3/2", "-1%", "--chains 1")
  with_tool(() => {
    refused = run_command("harbor.json --omit-below {amount}".trim())
    expect refused.exit_code == 2 and refused.stdout == ""
    expect refused.stderr.starts_with("owners: --omit-below ")
  })
}

test "--help describes --omit-below" with scenarios {
  with_tool(() => {
    expect run_command("--help").stdout.contains("--omit-below AMOUNT  leave out cleared people")
  })
}

test "a mistake in the case exits with 1, and prints no report" with scenarios {
  with_tool(() => {
    expect run_command("", input: harbor.replace("15%", "16%")) == CommandResult {
      exit_code: 1,
      stderr: "owners: holdings[4]: the shares in \"Harbor Foods\" add up to more than 100%\n",
    }

    expect run_command("", input: "").exit_code == 1
  })
}

test "so does a mistake in a group" with scenarios {
  group = `{ "name": "Pact", "members": ["Ana Silva"], "pools": "control" }`
  case = harbor.replace(`"holdings"`, "\"groups\": [{group}], \"holdings\"")
  with_tool(() => {
    expect run_command("", input: case) == CommandResult {
      exit_code: 1,
      stderr: "owners: groups[0]: \"Pact\" needs at least two members\n",
    }
  })
}

test "a missing file or a wrong option exits with 2" with scenarios {
  with_tool(() => {
    expect run_command("x")
      == CommandResult { exit_code: 2, stderr: "owners: \"x\": no such file or folder\n" }
    expect run_command("harbor.json --chains=-1").exit_code == 2
    expect run_command("--help").stdout.contains("usage")
  })
}

test "a reader that goes away ends the tool with 141" with scenarios {
  with_tool(() => {
    process = start_command("harbor.json")
    process.close_output()
    expect process.wait_for_exit(1m) == 141
  })
}
