// Tests of `run`: its report and --history, then --pace, and then the faults.
import server/scenarios { CommandResult, run_command }
import ./main { no_plan, pair, pair_plan, with_tool }

pub const pair_run = """

  Run     Mean latency  Slowest
  before       4.00 ms     4 ms
  moving       3.33 ms     4 ms
  after        2.00 ms     2 ms

  Delay caused by moving: 2 ms in all, over 1 transaction, at most 2 ms
  Rows moved: 1 pulled early, 0 in the background, the last at 7 ms
  Late copies ignored: 0
  Messages: 18 sent, 0 lost, 0 repeated, 0 lagged
  Restarts: 0
  Transactions: 2 committed, 1 aborted
  Checked: the final values match running them one at a time in their recorded order.

  """

const pair_history = """

  Recorded order:
    txn 1 committed: ann=6 bo=4
    txn 2 aborted: too little to transfer
    txn 3 committed: ann=7 bo=4

  Final values:
    ann=7 on west
    bo=4 on west

  """

test "run reports the crossings, the delay and, if asked, the history" with scenarios {
  with_tool(() => {
    expect run_command("run pair --clients 1") == CommandResult { stdout: pair_plan + pair_run }
    expect run_command("run pair --clients 1 --history")
      == CommandResult { stdout: pair_plan + pair_run + pair_history }
  })
}

test "with no plan, run still runs the transactions" with scenarios {
  with_tool(() => {
    output =
      run_command("run - --clients 1 --history", input: pair.replace("west 2", "west 1")).stdout
    expect output.starts_with(no_plan) and output.contains("Delay caused by moving: none\n")
    expect output.ends_with(pair_history.replace("ann=7 on west", "ann=7 on east"))
    expect run_command("run -", input: "").stdout.contains("Transactions: 0 committed, 0 aborted\n")
  })
}

// The plan moves all six of east's rows to west. Each transaction has a pair of rows to itself.
fn six_pairs() -> Text {
  var text = "node east 6\nnode west 12\n"
  for n in 0..6 {
    text += "row a{n} east 1\nrow b{n} west 0\ntxn transfer a{n} b{n} 1\n"
  }

  text
}

pub fn report_on_six_pairs(options: Str) -> Text {
  run_command("run - {options}", input: six_pairs()).stdout
}

// Six clients finish before the first row leaves, at 10 ms, so nothing is pulled.
test "--pace sets how many rows a node sends every 10 ms" with scenarios {
  with_tool(() => {
    for (option, last_at) in [("", 61), ("--pace 2", 31), ("--pace 5", 21), ("--pace 6", 11)] {
      expect report_on_six_pairs("--clients 6 {option}")
        .contains("Rows moved: 0 pulled early, 6 in the background, the last at {last_at} ms\n")
    }
  })
}

test "faults change the timing, but not what a single client's transactions do" with scenarios {
  with_tool(() => {
    command = "run pair --clients 1 --history --loss 60 --repeats 40 --lag 40 --restarts 2 --seed {each(0..5)}"
    output = run_command(command).stdout
    expect output.ends_with(pair_history) and output.contains("Restarts: 2\n")
    expect not output.contains(" 0 lost")
    expect run_command(command).stdout == output
  })
}

test "each fault's option causes that fault and no other" with scenarios {
  with_tool(() => {
    options = ["--loss 50", "--repeats 50", "--lag 50", "--restarts 5"]
    for chosen, option in options {
      output = report_on_six_pairs("--clients 6 {option}")
      for fault, absent in [" 0 lost", " 0 repeated", " 0 lagged", "Restarts: 0\n"] {
        expect output.contains(absent) == (fault != chosen)
      }
    }
  })
}

test "another seed gives other faults" with scenarios {
  with_tool(() => {
    expect report_on_six_pairs("--loss 50 --seed 2") != report_on_six_pairs("--loss 50 --seed 3")
  })
}

// Both transactions are answered before the first row leaves, at 10 ms. Repeats of their requests
// come later, while the rows are on their way.
test "transactions that finish before any row leaves aren't delayed by moving" with scenarios {
  with_tool(() => {
    input = """
      node east 1
      node west 2
      row ann west 18
      row bo west 0
      row cy east 15
      txn transfer ann cy 8
      txn read cy; transfer ann bo 1
      """
    output = run_command("run - --repeats 99 --loss 10 --seed 9", input).stdout
    expect output.contains("moving       5.00 ms     6 ms\n")
    expect output.contains("Delay caused by moving: none\n")
  })
}
