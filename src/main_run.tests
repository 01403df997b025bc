// Tests of `run`: its report and --history, then --pace, and then the faults.
import server/scenarios { CommandResult, run_command }
import ./main { no_plan, pair, pair_plan, with_tool }

pub const pair_run = """

  Run     Mean latency  Slowest
  before       4.00 ms     4 ms
  moving       3.33 ms     4 ms
  after        2.00 ms     2 ms

  Delay caused by moving: 2 ms in all, over 1 transaction, at most 2 ms
  Rows moved: 1 pulled early, 0 in the background, the last at 7 ms
  Late copies ignored: 0
  Messages: 18 sent, 0 lost, 0 repeated, 0 lagged
  Restarts: 0
  Transactions: 2 committed, 1 aborted
  Checked: the final values match running them one at a time in their recorded order.

  """

const pair_history = """

  Recorded order:
    txn 1 committed: ann=6 bo=4
    txn 2 aborted: too little to transfer
    txn 3 committed: ann=7 bo=4

  Final values:
    ann=7 on west
    bo=4 on west

  """

test "run reports the crossings, the delay and, if asked, the history" with scenarios {
  with_tool(() => {
    expect run_command("run pair --clients 1") == CommandResult { stdout: pair_plan + pair_run }
    expect run_command("run pair --clients 1 --history")
      == CommandResult { stdout: pair_plan + pair_run + pair_history }
  })
}

test "with no plan, run still runs the transactions" with scenarios {
  with_tool(() => {
    output =
      run_command("run - --clients 1 --history", input: pair.replace("west 2", "west 1")).stdout
    expect output.starts_with(no_plan) and output.contains("Delay caused by moving: none\n")
    expect output.ends_with(pair_history.replace("ann=7 on west", "ann=7 on east"))
    expect run_command("run -", input: "").stdout.contains("Transactions: 0 committed, 0 aborted\n")
  })
}

test "a row that's pulled early brings its value with it" with scenarios {
  with_tool(() => {
    input = """
      node east 1
      node west 2
      row ann east 10
      row bo west 0
      txn add bo 5
      txn transfer ann bo 4
      """
    stdout = """
      Crossings: 1 before, 0 after
      Plan: 1 move
        ann: east -> west

      Node  Capacity  Rows before  Rows after
      east         1            1           0
      west         2            1           2

      Run     Mean latency  Slowest
      before       3.00 ms     4 ms
      moving       3.00 ms     4 ms
      after        2.00 ms     2 ms

      Delay caused by moving: 2 ms in all, over 1 transaction, at most 2 ms
      Rows moved: 1 pulled early, 0 in the background, the last at 5 ms
      Late copies ignored: 0
      Messages: 11 sent, 0 lost, 0 repeated, 0 lagged
      Restarts: 0
      Transactions: 2 committed, 0 aborted
      Checked: the final values match running them one at a time in their recorded order.

      Recorded order:
        txn 1 committed: bo=5
        txn 2 committed: ann=6 bo=9

      Final values:
        ann=6 on west
        bo=9 on west

      """
    expect run_command("run - --history --clients 1", input) == CommandResult { stdout }
  })
}

test "an aborted transaction says why, and changes nothing" with scenarios {
  with_tool(() => {
    input = """
      node east 2
      row ann east 10
      row bo east 9223372036854775806
      txn set bo 0; transfer ann bo 11
      txn transfer ann bo 2
      txn transfer ann ann 11
      txn transfer ann bo 1; add ann -12
      """
    stdout = """
      Crossings: 0 before, 0 after
      No plan: none was found that fits and has fewer crossings.

      Run      Mean latency  Slowest
      unmoved       2.00 ms     2 ms

      Delay caused by moving: none
      Messages: 8 sent, 0 lost, 0 repeated, 0 lagged
      Restarts: 0
      Transactions: 1 committed, 3 aborted
      Checked: the final values match running them one at a time in their recorded order.

      Recorded order:
        txn 1 aborted: too little to transfer
        txn 2 aborted: a value is out of range
        txn 3 aborted: too little to transfer
        txn 4 committed: ann=-3 bo=9223372036854775807

      Final values:
        ann=-3 on east
        bo=9223372036854775807 on east

      """
    expect run_command("run - --history --clients 1", input) == CommandResult { stdout }
  })
}

test "with no transactions, there's no latency and each row keeps its value" with scenarios {
  with_tool(() => {
    input = """
      node east 1
      row east east -5
      """
    stdout = """
      Crossings: 0 before, 0 after
      No plan: none was found that fits and has fewer crossings.

      Run      Mean latency  Slowest
      unmoved             -        -

      Delay caused by moving: none
      Messages: 0 sent, 0 lost, 0 repeated, 0 lagged
      Restarts: 0
      Transactions: 0 committed, 0 aborted
      Checked: the final values match running them one at a time in their recorded order.

      Recorded order:

      Final values:
        east=-5 on east

      """
    expect run_command("run - --history", input) == CommandResult { stdout }
  })
}

// The plan moves all six of east's rows to west. Each transaction has a pair of rows to itself.
fn six_pairs() -> Text {
  var text = "node east 6\nnode west 12\n"
  for n in 0..6 {
    text += "row a{n} east 1\nrow b{n} west 0\ntxn transfer a{n} b{n} 1\n"
  }

  text
}

pub fn report_on_six_pairs(options: Str) -> Text {
  run_command("run - {options}", input: six_pairs()).stdout
}

// Six clients finish before the first row leaves, at 10 ms, so nothing is pulled.
test "--pace sets how many rows a node sends every 10 ms" with scenarios {
  with_tool(() => {
    for (option, last_at) in [("", 61), ("--pace 2", 31), ("--pace 5", 21), ("--pace 6", 11)] {
      expect report_on_six_pairs("--clients 6 {option}")
        .contains("Rows moved: 0 pulled early, 6 in the background, the last at {last_at} ms\n")
    }
  })
}

test "rows that move in the background bring their latest values" with scenarios {
  with_tool(() => {
    input = """
      node east 3
      node west 4
      row ann east 1
      row bo east 2
      row cy east 3
      row shop west 0
      txn transfer ann shop 1; transfer bo shop 2; transfer cy shop 3
      """
    stdout = """
      Crossings: 1 before, 0 after
      Plan: 3 moves
        ann: east -> west
        bo: east -> west
        cy: east -> west

      Node  Capacity  Rows before  Rows after
      east         3            3           0
      west         4            1           4

      Run     Mean latency  Slowest
      before       4.00 ms     4 ms
      moving       4.00 ms     4 ms
      after        2.00 ms     2 ms

      Delay caused by moving: none
      Rows moved: 0 pulled early, 3 in the background, the last at 21 ms
      Late copies ignored: 0
      Messages: 15 sent, 0 lost, 0 repeated, 0 lagged
      Restarts: 0
      Transactions: 1 committed, 0 aborted
      Checked: the final values match running them one at a time in their recorded order.

      Recorded order:
        txn 1 committed: ann=0 bo=0 cy=0 shop=6

      Final values:
        ann=0 on west
        bo=0 on west
        cy=0 on west
        shop=6 on west

      """
    expect run_command("run - --history --pace 2", input) == CommandResult { stdout }
  })
}

test "faults change the timing, but not what a single client's transactions do" with scenarios {
  with_tool(() => {
    command = "run pair --clients 1 --history --loss 60 --repeats 40 --lag 40 --restarts 2 --seed {each(0..5)}"
    output = run_command(command).stdout
    expect output.ends_with(pair_history) and output.contains("Restarts: 2\n")
    expect not output.contains(" 0 lost")
    expect run_command(command).stdout == output
  })
}

test "each fault's option causes that fault and no other" with scenarios {
  with_tool(() => {
    options = ["--loss 50", "--repeats 50", "--lag 50", "--restarts 5"]
    for chosen, option in options {
      output = report_on_six_pairs("--clients 6 {option}")
      for fault, absent in [" 0 lost", " 0 repeated", " 0 lagged", "Restarts: 0\n"] {
        expect output.contains(absent) == (fault != chosen)
      }
    }
  })
}

test "another seed gives other faults" with scenarios {
  with_tool(() => {
    expect report_on_six_pairs("--loss 50 --seed 2") != report_on_six_pairs("--loss 50 --seed 3")
  })
}

// Both transactions are answered before the first row leaves, at 10 ms. Repeats of their requests
// come later, while the rows are on their way.
test "transactions that finish before any row leaves aren't delayed by moving" with scenarios {
  with_tool(() => {
    input = """
      node east 1
      node west 2
      row ann west 18
      row bo west 0
      row cy east 15
      txn transfer ann cy 8
      txn read cy; transfer ann bo 1
      """
    output = run_command("run - --repeats 99 --loss 10 --seed 9", input).stdout
    expect output.contains("moving       5.00 ms     6 ms\n")
    expect output.contains("Delay caused by moving: none\n")
  })
}
