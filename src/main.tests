// These tests run the real main on a simulated machine.
import server/scenarios { CommandResult, run_command, start_command }

const yard_text = """
  block 300 gap 30
  start 08:00
  sea at ship empty 4 loaded 3 lift 20 set 20
  land at truck empty 4 loaded 3 lift 20 set 20
  space H1 at 150
  move A from ship to truck due 08:03
  """

fn with_tool(scene: fn()) {
  scenarios.run(main, autostart: false, files: [("yard", yard_text)], scene)
}

test "the yard comes from a file or from standard input" with scenarios {
  with_tool(() => {
    expected = CommandResult { stdout: "1 move\n" }
    expect run_command("yard") == expected
    expect run_command("", input: yard_text) == expected
    expect run_command("-", input: yard_text) == expected
  })
}

test "a mistake in the yard exits with 1" with scenarios {
  with_tool(() => {
    expect run_command("", input: yard_text + "\nmove A from 1 to 2 due 9:00")
      == CommandResult { exit_code: 1, stderr: "cranes: line 7: A already has a move\n" }
    expect run_command("", input: "") == CommandResult {
      exit_code: 1,
      stderr: "cranes: a line is missing: block METERS gap METERS\n",
    }

    scenarios.write_file("binary", [u8(0xff)])
    expect run_command("binary")
      == CommandResult { exit_code: 1, stderr: "cranes: the input isn't UTF-8 text\n" }
  })
}

test "a missing file or a wrong option exits with 2" with scenarios {
  with_tool(() => {
    expect run_command("x")
      == CommandResult { exit_code: 2, stderr: "cranes: \"x\": no such file or folder\n" }
    expect run_command("--fast yard").exit_code == 2
    expect run_command("--help").stdout.contains("usage")
  })
}

test "a reader that goes away ends the tool with 141" with scenarios {
  with_tool(() => {
    process = start_command("yard")
    process.close_output()
    expect process.wait_for_exit(1m) == 141
  })
}
