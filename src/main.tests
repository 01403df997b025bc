// These tests run the real main on a simulated machine.
import server/scenarios { CommandResult, run_command, start_command }

const pair = """
  node east 1
  node west 2
  row ann east 10
  row bo west 0
  txn transfer ann bo 4
  txn transfer ann bo 7
  txn add ann 1; read bo
  """

const pair_plan = """
  Crossings: 3 before, 0 after
  Plan: 1 move
    ann: east -> west

  Node  Capacity  Rows before  Rows after
  east         1            1           0
  west         2            1           2

  """

const no_plan = """
  Crossings: 3 before, 3 after
  No plan: none was found that fits and has fewer crossings.

  """

fn with_tool(scene: fn()) {
  scenarios.run(main, autostart: false, files: [("pair", pair)], scene)
}

test "plan prints the moves, or says that there are none" with scenarios {
  with_tool(() => {
    expect run_command("plan pair") == CommandResult { stdout: pair_plan }
    expect run_command("plan -", input: pair.replace("west 2", "west 1"))
      == CommandResult { stdout: no_plan }
  })
}

test "a workload that's missing or wrong exits with 2" with scenarios {
  with_tool(() => {
    expect run_command("plan x")
      == CommandResult { exit_code: 2, stderr: "regroup: \"x\": no such file or folder\n" }
    expect run_command("plan -", input: "node east 0\nrow ann east 1")
      == CommandResult { exit_code: 2, stderr: "regroup: line 2: node east is full\n" }
    expect run_command("plan -", input: [0xff])
      == CommandResult { exit_code: 2, stderr: "regroup: the workload isn't UTF-8\n" }
  })
}

test "a reader that goes away ends the tool with 141" with scenarios {
  with_tool(() => {
    process = start_command("plan pair")
    process.close_output()
    expect process.wait_for_exit(1m) == 141
  })
}
