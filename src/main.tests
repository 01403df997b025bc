// These tests run the real main on a simulated machine.
import server/scenarios { CommandResult, run_command, start_command }

pub const pair = """
  node east 1
  node west 2
  row ann east 10
  row bo west 0
  txn transfer ann bo 4
  txn transfer ann bo 7
  txn add ann 1; read bo
  """

pub const pair_plan = """
  Crossings: 3 before, 0 after
  Plan: 1 move
    ann: east -> west

  Node  Capacity  Rows before  Rows after
  east         1            1           0
  west         2            1           2

  """

pub const no_plan = """
  Crossings: 3 before, 3 after
  No plan: none was found that fits and has fewer crossings.

  """

pub const pair_run = """

  Run     Mean latency  Slowest
  before       4.00 ms     4 ms
  moving       3.33 ms     4 ms
  after        2.00 ms     2 ms

  Delay caused by moving: 2 ms in all, over 1 transaction, at most 2 ms
  Rows moved: 1 pulled early, 0 in the background, the last at 7 ms
  Late copies ignored: 0
  Messages: 18 sent, 0 lost, 0 repeated, 0 lagged
  Restarts: 0
  Transactions: 2 committed, 1 aborted
  Checked: the final values match running them one at a time in their recorded order.

  """

const pair_history = """

  Recorded order:
    txn 1 committed: ann=6 bo=4
    txn 2 aborted: too little to transfer
    txn 3 committed: ann=7 bo=4

  Final values:
    ann=7 on west
    bo=4 on west

  """

pub const households: [u8] = embed "../examples/households.txt"
const readme: [u8] = embed "../README.md"

pub fn with_tool(scene: fn()) {
  scenarios.run(main, autostart: false, files: [("pair", pair)], scene)
}

test "run reports the crossings, the delay and, if asked, the history" with scenarios {
  with_tool(() => {
    expect run_command("run pair --clients 1") == CommandResult { stdout: pair_plan + pair_run }
    expect run_command("run pair --clients 1 --history")
      == CommandResult { stdout: pair_plan + pair_run + pair_history }
  })
}

test "the README's example prints what the README shows" with scenarios {
  with_tool(() => {
    command = "run - --loss 10 --repeats 10 --lag 10 --restarts 3 --seed 2"
    lines = run_command(command, input: households).stdout.lines()
    shown = lines.map(line => if line.is_empty() { "\n" } else { "    {line}\n" }).join("")
    expect readme.contains("The second prints:\n\n{shown}\n- ")
  })
}

test "with no plan, run still runs the transactions" with scenarios {
  with_tool(() => {
    output =
      run_command("run - --clients 1 --history", input: pair.replace("west 2", "west 1")).stdout
    expect output.starts_with(no_plan) and output.contains("Delay caused by moving: none\n")
    expect output.ends_with(pair_history.replace("ann=7 on west", "ann=7 on east"))
    expect run_command("run -", input: "").stdout.contains("Transactions: 0 committed, 0 aborted\n")
  })
}

test "faults change the timing, but not what a single client's transactions do" with scenarios {
  with_tool(() => {
    command = "run pair --clients 1 --history --loss 60 --repeats 40 --lag 40 --restarts 2 --seed {each(0..5)}"
    output = run_command(command).stdout
    expect output.ends_with(pair_history) and output.contains("Restarts: 2\n")
    expect not output.contains(" 0 lost")
    expect run_command(command).stdout == output
  })
}

// The plan moves all six of east's rows to west. Each transaction has a pair of rows to itself.
fn six_pairs() -> Text {
  var text = "node east 6\nnode west 12\n"
  for n in 0..6 {
    text += "row a{n} east 1\nrow b{n} west 0\ntxn transfer a{n} b{n} 1\n"
  }

  text
}

pub fn report_on_six_pairs(options: Str) -> Text {
  run_command("run - {options}", input: six_pairs()).stdout
}

// Six clients finish before the first row leaves, at 10 ms, so nothing is pulled.
test "--pace sets how many rows a node sends every 10 ms" with scenarios {
  with_tool(() => {
    for (option, last_at) in [("", 61), ("--pace 2", 31), ("--pace 5", 21), ("--pace 6", 11)] {
      expect report_on_six_pairs("--clients 6 {option}")
        .contains("Rows moved: 0 pulled early, 6 in the background, the last at {last_at} ms\n")
    }
  })
}

test "each fault's option causes that fault and no other" with scenarios {
  with_tool(() => {
    options = ["--loss 50", "--repeats 50", "--lag 50", "--restarts 5"]
    for chosen, option in options {
      output = report_on_six_pairs("--clients 6 {option}")
      for fault, absent in [" 0 lost", " 0 repeated", " 0 lagged", "Restarts: 0\n"] {
        expect output.contains(absent) == (fault != chosen)
      }
    }
  })
}

test "another seed gives other faults" with scenarios {
  with_tool(() => {
    expect report_on_six_pairs("--loss 50 --seed 2") != report_on_six_pairs("--loss 50 --seed 3")
  })
}

// Both transactions are answered before the first row leaves, at 10 ms. Repeats of their requests
// come later, while the rows are on their way.
test "transactions that finish before any row leaves aren't delayed by moving" with scenarios {
  with_tool(() => {
    input = """
      node east 1
      node west 2
      row ann west 18
      row bo west 0
      row cy east 15
      txn transfer ann cy 8
      txn read cy; transfer ann bo 1
      """
    output = run_command("run - --repeats 99 --loss 10 --seed 9", input).stdout
    expect output.contains("moving       5.00 ms     6 ms\n")
    expect output.contains("Delay caused by moving: none\n")
  })
}

test "every option reaches the simulation's settings" {
  options = Options {
    clients: 2,
    pace: 3,
    loss: 4,
    repeats: 5,
    lag: 6,
    restarts: 7,
    seed: 8,
    extra_room: 9,
    max_moves: none,
    history: false,
  }

  faults = Faults { loss: 4, repeats: 5, lag: 6 }
  expect options.settings()
    == Settings { clients: 2, pace: 3, faults, restarts: 7, seed: 8, extra_room: 9 }
}

test "options with which a run could never end are refused" with scenarios {
  with_tool(() => {
    expect run_command("run pair {each("--loss 100", "--clients 0", "--pace 0")}").exit_code == 2
  })
}

test "a workload that's missing or wrong exits with 2" with scenarios {
  with_tool(() => {
    expect run_command("plan x")
      == CommandResult { exit_code: 2, stderr: "regroup: \"x\": no such file or folder\n" }
    expect run_command("plan -", input: "node east 0\nrow ann east 1")
      == CommandResult { exit_code: 2, stderr: "regroup: line 2: node east is full\n" }
    expect run_command("plan -", input: [0xff])
      == CommandResult { exit_code: 2, stderr: "regroup: the workload isn't UTF-8\n" }
  })
}

fn report_a_failed_check() -> u8 { report_failure(:failed_check(:not_decided_once)) }

test "a failed check says what was wrong, and exits with 1" with scenarios {
  scenarios.run(report_a_failed_check, autostart: false, () => {
    expect run_command("") == CommandResult {
      exit_code: 1,
      stderr: "regroup: a run ended wrongly: a transaction wasn't decided exactly once\n",
    }
  })
}

test "a reader that goes away ends the tool with 141" with scenarios {
  with_tool(() => {
    process = start_command("plan pair")
    process.close_output()
    expect process.wait_for_exit(1m) == 141
  })
}

const shop_plan = """
  Crossings: 1 before, 0 after
  Plan: 1 move
    bo: west -> east

  Node  Capacity  Rows before  Rows after
  east         2            1           2
  west         1            1           0

  """

const shop_rows = "node east 2\nnode west 1\nrow ann east 10\nrow bo west 0\n"

test "a lone carriage return ends a line, and so a comment" with scenarios {
  with_tool(() => {
    input = "# A shop\n{shop_rows}txn transfer ann bo 4\n".replace("\n", "\r")
    expect run_command("plan -", input) == CommandResult { stdout: shop_plan }
  })
}

test "a # inside a word is refused, so it can't hide the steps after it" with scenarios {
  with_tool(() => {
    refusal = run_command("run -", input: "{shop_rows}txn read ann#1; set bo 5\n")
    expect refusal.exit_code == 2 and refusal.stdout == "" and refusal.stderr.contains("line 5")
  })
}

test "a comment follows white space or starts a line, and may have a # inside a word"
    with scenarios {
  with_tool(() => {
    text = "#shop#1\n{shop_rows}txn read ann #1; read bo\ntxn read ann; read bo\t# order#2\n"
    expect run_command("plan -", input: text.replace("\n", "\r\n"))
      == CommandResult { stdout: shop_plan }
  })
}

// Both nodes are full, and the usual plan has cy and bo trade places.
pub const full_trade = """
  node east 2
  node west 1
  row ann east 10
  row cy east 10
  row bo west 10
  txn transfer ann bo 1
  """

pub const full_trade_plan = """
  Crossings: 1 before, 0 after
  Plan: 2 moves
    cy: east -> west
    bo: west -> east

  Node  Capacity  Rows before  Rows after
  east         2            2           2
  west         1            1           1

  """
