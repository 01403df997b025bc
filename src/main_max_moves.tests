// Tests of both commands with --max-moves, alone and then with --extra-room.
import server/scenarios { CommandResult, run_command }
import ./main { no_plan, with_tool }
import ./main_extra_room { full_and_new }
import ./samples { whole_tenants }

// Moving to the shop saves ann one crossing, cy two and bo three.
const shoppers = """
  node east 5
  node west 5
  node north 5
  node south 5
  row shop east 10
  row till east 10
  row ann west 10
  row bo north 10
  row cy south 10
  txn transfer shop till 1
  txn transfer shop till 1
  txn transfer shop till 1
  txn transfer shop till 1
  txn transfer ann shop 1
  txn transfer bo shop 1
  txn transfer bo shop 1
  txn transfer bo shop 1
  txn transfer cy shop 1
  txn transfer cy shop 1
  """

test "--max-moves only takes a whole number from 0 up" with scenarios {
  with_tool(() => {
    command = "{each("run", "plan")} - --max-moves {each("-1", "1.5", "some", "")}"
    refusal = run_command(command, input: shoppers)
    expect refusal.exit_code == 2
      and refusal.stdout == ""
      and refusal.stderr.contains("--max-moves")
  })
}

test "a single move goes where it saves the most" with scenarios {
  with_tool(() => {
    stdout = """
      Crossings: 6 before, 3 after
      Crossings with no limit on moves: 0
      Plan: 1 move
        bo: north -> east

      Node   Capacity  Rows before  Rows after
      east          5            2           3
      west          5            1           1
      north         5            1           0
      south         5            1           1

      """
    expect run_command("plan - --max-moves 1 {each("", "--extra-room 0")}", input: shoppers)
      == CommandResult { stdout }
  })
}

test "two moves go where they save the most" with scenarios {
  with_tool(() => {
    stdout = """
      Crossings: 6 before, 1 after
      Crossings with no limit on moves: 0
      Plan: 2 moves
        bo: north -> east
        cy: south -> east

      Node   Capacity  Rows before  Rows after
      east          5            2           4
      west          5            1           1
      north         5            1           0
      south         5            1           0

      """
    expect run_command("plan - --max-moves 2", input: shoppers) == CommandResult { stdout }
  })
}

test "a limit that the whole plan is within changes nothing" with scenarios {
  with_tool(() => {
    stdout = """
      Crossings: 6 before, 0 after
      Plan: 3 moves
        ann: west -> east
        bo: north -> east
        cy: south -> east

      Node   Capacity  Rows before  Rows after
      east          5            2           5
      west          5            1           0
      north         5            1           0
      south         5            1           0

      """
    expect run_command("plan - --max-moves {each(3, Int.max_value())}", input: shoppers)
      == CommandResult { stdout }
  })
}

test "rows that only gain by moving together count too" with scenarios {
  with_tool(() => {
    input = """
      node east 7
      node west 7
      node north 7
      node south 7
      row shop east 10
      row till east 10
      row safe east 10
      row ann west 10
      row bo north 10
      row bea north 10
      row cy south 10
      txn transfer shop till 1
      txn transfer shop till 1
      txn transfer shop till 1
      txn transfer shop till 1
      txn transfer shop safe 1
      txn transfer shop safe 1
      txn transfer shop safe 1
      txn transfer shop safe 1
      txn transfer ann shop 1
      txn transfer bo bea 1
      txn transfer bo bea 1
      txn transfer bo bea 1
      txn transfer bo bea 1
      txn transfer bo shop 1
      txn transfer bo shop 1
      txn transfer bea shop 1
      txn transfer cy shop 1
      """
    stdout = """
      Crossings: 5 before, 2 after
      Crossings with no limit on moves: 0
      Plan: 2 moves
        bo: north -> east
        bea: north -> east

      Node   Capacity  Rows before  Rows after
      east          7            3           5
      west          7            1           1
      north         7            2           0
      south         7            1           1

      """
    expect run_command("plan - --max-moves 2", input) == CommandResult { stdout }
  })
}

test "a limit is spent on the two tenants that gain most by trading places" with scenarios {
  with_tool(() => {
    input = whole_tenants([5, 4, 4, 5, 5, 4, 4, 5], reads: 7, links: [2, 2, 1, 1])
    stdout = """
      Crossings: 6 before, 2 after
      Crossings with no limit on moves: 0
      Plan: 8 moves
        t1r0: west -> east
        t2r0: east -> west
        t1r1: west -> east
        t2r1: east -> west
        t1r2: west -> east
        t2r2: east -> west
        t1r3: west -> east
        t2r3: east -> west

      Node  Capacity  Rows before  Rows after
      east        18           18          18
      west        18           18          18

      """
    expect run_command("plan - --max-moves 8", input) == CommandResult { stdout }
  })
}

test "with a limit of no moves, run has no plan" with scenarios {
  with_tool(() => {
    input = """
      node east 4
      node west 4
      row ann east 10
      row al west 10
      row bo east 10
      row bea west 10
      txn transfer ann al 1
      txn transfer ann al 1
      txn transfer bo bea 1
      """
    stdout = """
      Crossings: 3 before, 3 after
      Crossings with no limit on moves: 0
      No plan: none was found that fits and has fewer crossings.

      Run      Mean latency  Slowest
      unmoved       4.00 ms     4 ms

      Delay caused by moving: none
      Messages: 19 sent, 0 lost, 0 repeated, 0 lagged
      Restarts: 0
      Transactions: 3 committed, 0 aborted
      Checked: the final values match running them one at a time in their recorded order.

      """
    expect run_command("run - --clients 1 --max-moves 0", input) == CommandResult { stdout }
  })
}

test "run moves just the rows of the limited plan" with scenarios {
  with_tool(() => {
    limits = "--max-moves 2 {each("", "--extra-room 0")}"
    faults = each("", "--loss 40 --repeats 40 --lag 40 --restarts 9")
    output = run_command("run - --history {limits} {faults}", input: shoppers).stdout
    expect output.starts_with(run_command("plan - {limits}", input: shoppers).stdout)
    expect output.ends_with("  ann=9 on west\n  bo=7 on east\n  cy=8 on east\n")
  })
}

test "the line on extra room is for the same limit on moves" with scenarios {
  with_tool(() => {
    two_trades = """
      node east 4
      node west 2
      row ann east 0
      row al east 0
      row cy east 0
      row di east 0
      row bo west 0
      row bea west 0
      txn read ann; read al
      txn read ann; read al; read bo
      txn read ann; read al; read bo
      txn read ann; read al; read bea
      """
    stdout = """
      Crossings: 3 before, 3 after
      Crossings with one row of extra room: 1
      No plan: none was found that fits and has fewer crossings.

      """
    command = "plan - --extra-room 0 --max-moves"
    expect run_command("{command} 2", input: two_trades) == CommandResult { stdout }
    expect run_command("{command} 1", input: two_trades) == CommandResult { stdout: no_plan }
  })
}

// The best two moves are a trade between east and west, which is jammed without cy's move to north.
test "a limit can jam a plan that wasn't, and then both lines appear" with scenarios {
  with_tool(() => {
    input = """
      node east 3
      node west 2
      node north 2
      row ann east 0
      row bo east 0
      row cy east 0
      row amy west 0
      row bea west 0
      row cal north 0
      txn read ann; read amy
      txn read ann; read amy
      txn read bo; read bea
      txn read bo; read bea
      txn read cy; read cal
      """
    expect run_command("plan - --extra-room 0 --max-moves 2", input).stdout.starts_with("""
      Crossings: 5 before, 2 after
      Crossings with one row of extra room: 1
      Crossings with no limit on moves: 0
      Plan: 2 moves
      """)
  })
}

test "a row that goes to the empty node counts against a limit on moves" with scenarios {
  with_tool(() => {
    stdout = """
      Crossings: 1 before, 1 after
      Crossings with no limit on moves: 0
      No plan: none was found that fits and has fewer crossings.

      """
    expect run_command("plan - --extra-room 0 --max-moves 1", input: full_and_new)
      == CommandResult { stdout }
  })
}
