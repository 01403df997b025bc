// These tests run the real main on a simulated machine. This file has the README's example, reading
// options and workloads, the exit codes, and what the files beside it share. Each of those has one
// subject: main_plan.tests, main_run.tests, main_extra_room.tests and main_max_moves.tests.
import server/scenarios { CommandResult, run_command, start_command, write_file }

pub const pair = """
  node east 1
  node west 2
  row ann east 10
  row bo west 0
  txn transfer ann bo 4
  txn transfer ann bo 7
  txn add ann 1; read bo
  """

pub const pair_plan = """
  Crossings: 3 before, 0 after
  Plan: 1 move
    ann: east -> west

  Node  Capacity  Rows before  Rows after
  east         1            1           0
  west         2            1           2

  """

pub const no_plan = """
  Crossings: 3 before, 3 after
  No plan: none was found that fits and has fewer crossings.

  """

// Both nodes are full, and the usual plan has cy and bo trade places.
pub const full_trade = """
  node east 2
  node west 1
  row ann east 10
  row cy east 10
  row bo west 10
  txn transfer ann bo 1
  """

pub const full_trade_plan = """
  Crossings: 1 before, 0 after
  Plan: 2 moves
    cy: east -> west
    bo: west -> east

  Node  Capacity  Rows before  Rows after
  east         2            2           2
  west         1            1           1

  """

pub const households: [u8] = embed "../examples/households.txt"
const readme: [u8] = embed "../README.md"

pub fn with_tool(scene: fn()) {
  scenarios.run(main, autostart: false, files: [("pair", pair)], scene)
}

test "the README's example prints what the README shows" with scenarios {
  with_tool(() => {
    command = "run - --loss 10 --repeats 10 --lag 10 --restarts 3 --seed 2"
    lines = run_command(command, input: households).stdout.lines()
    shown = lines.map(line => if line.is_empty() { "\n" } else { "    {line}\n" }).join("")
    expect readme.contains("The second prints:\n\n{shown}\n- ")
  })
}

test "every option reaches the simulation's settings" {
  options = Options {
    clients: 2,
    pace: 3,
    loss: 4,
    repeats: 5,
    lag: 6,
    restarts: 7,
    seed: 8,
    extra_room: 9,
    max_moves: none,
    history: false,
  }

  faults = Faults { loss: 4, repeats: 5, lag: 6 }
  expect options.settings()
    == Settings { clients: 2, pace: 3, faults, restarts: 7, seed: 8, extra_room: 9 }
}

test "options with which a run could never end are refused" with scenarios {
  with_tool(() => {
    expect run_command("run pair {each("--loss 100", "--clients 0", "--pace 0")}").exit_code == 2
  })
}

const shop_plan = """
  Crossings: 1 before, 0 after
  Plan: 1 move
    bo: west -> east

  Node  Capacity  Rows before  Rows after
  east         2            1           2
  west         1            1           0

  """

const shop_rows = "node east 2\nnode west 1\nrow ann east 10\nrow bo west 0\n"

test "a lone carriage return ends a line, and so a comment" with scenarios {
  with_tool(() => {
    input = "# A shop\n{shop_rows}txn transfer ann bo 4\n".replace("\n", "\r")
    expect run_command("plan -", input) == CommandResult { stdout: shop_plan }
  })
}

test "a # inside a word is refused, so it can't hide the steps after it" with scenarios {
  with_tool(() => {
    refusal = run_command("run -", input: "{shop_rows}txn read ann#1; set bo 5\n")
    expect refusal.exit_code == 2 and refusal.stdout == "" and refusal.stderr.contains("line 5")
  })
}

test "a comment follows white space or starts a line, and may have a # inside a word"
    with scenarios {
  with_tool(() => {
    text = "#shop#1\n{shop_rows}txn read ann #1; read bo\ntxn read ann; read bo\t# order#2\n"
    expect run_command("plan -", input: text.replace("\n", "\r\n"))
      == CommandResult { stdout: shop_plan }
  })
}

test "a workload that's missing or wrong exits with 2" with scenarios {
  with_tool(() => {
    expect run_command("plan x")
      == CommandResult { exit_code: 2, stderr: "regroup: \"x\": no such file or folder\n" }
    expect run_command("plan -", input: "node east 0\nrow ann east 1")
      == CommandResult { exit_code: 2, stderr: "regroup: line 2: node east is full\n" }
    expect run_command("plan -", input: [0xff])
      == CommandResult { exit_code: 2, stderr: "regroup: the workload isn't UTF-8\n" }
  })
}

test "a named file that overfills a node is refused, with the line" with scenarios {
  with_tool(() => {
    write_file(
      "shop.txt",
      """
        node east 1
        node west 5
        row ann east 1
        row bo east 2
        txn read ann; read bo
        """,
    )
    expect run_command("plan shop.txt")
      == CommandResult { exit_code: 2, stderr: "regroup: line 4: node east is full\n" }
  })
}

fn report_a_failed_check() -> u8 { report_failure(:failed_check(:not_decided_once)) }

test "a failed check says what was wrong, and exits with 1" with scenarios {
  scenarios.run(report_a_failed_check, autostart: false, () => {
    expect run_command("") == CommandResult {
      exit_code: 1,
      stderr: "regroup: a run ended wrongly: a transaction wasn't decided exactly once\n",
    }
  })
}

test "a reader that goes away ends the tool with 141" with scenarios {
  with_tool(() => {
    process = start_command("plan pair")
    process.close_output()
    expect process.wait_for_exit(1m) == 141
  })
}
