// Tests of which moves `plan` chooses when it has no options.
import server/scenarios { CommandResult, run_command }
import ./main { full_trade, full_trade_plan, no_plan, pair, pair_plan, with_tool }

test "plan prints the moves, or says that there are none" with scenarios {
  with_tool(() => {
    expect run_command("plan pair") == CommandResult { stdout: pair_plan }
    expect run_command("plan -", input: pair.replace("west 2", "west 1"))
      == CommandResult { stdout: no_plan }
  })
}

test "fewer crossings win, however many moves they take" with scenarios {
  with_tool(() => {
    input = """
      node east 3
      node west 3
      node spare 6
      row ann east 0
      row bo east 0
      row cy east 0
      row di west 0
      row ed west 0
      row flo west 0
      txn read ann; read bo; read cy
      txn read ann; read bo; read cy
      txn read ann; read bo; read cy
      txn read di; read ed; read flo
      txn read di; read ed; read flo
      txn read di; read ed; read flo
      txn read cy; read di
      """
    stdout = """
      Crossings: 1 before, 0 after
      Plan: 6 moves
        ann: east -> spare
        bo: east -> spare
        cy: east -> spare
        di: west -> spare
        ed: west -> spare
        flo: west -> spare

      Node   Capacity  Rows before  Rows after
      east          3            3           0
      west          3            3           0
      spare         6            0           6

      """
    expect run_command("plan -", input) == CommandResult { stdout }
  })
}

test "a row stays where it is if moving another is enough" with scenarios {
  with_tool(() => {
    input = """
      node east 2
      node west 5
      row ann west 0
      row bo west 0
      row cy west 0
      row di west 0
      row ed east 0
      row flo east 0
      txn read ann; read bo; read ed
      txn read bo; read cy
      txn read bo; read cy; read flo
      txn read bo; read di; read flo
      txn read di; read flo
      """
    stdout = """
      Crossings: 4 before, 1 after
      Plan: 1 move
        flo: east -> west

      Node  Capacity  Rows before  Rows after
      east         2            2           1
      west         5            4           5

      """
    expect run_command("plan -", input) == CommandResult { stdout }
  })
}

test "a plan has just the two moves that it needs" with scenarios {
  with_tool(() => {
    input = """
      node east 3
      node west 5
      row ann west 0
      row bo west 0
      row cy east 0
      row di west 0
      row ed east 0
      row flo east 0
      txn read di; read ed; read flo
      txn read bo; read cy; read ed
      txn read ann; read flo
      txn read di; read ed; read flo
      txn read ann; read di; read ed
      """
    stdout = """
      Crossings: 5 before, 1 after
      Plan: 2 moves
        ed: east -> west
        flo: east -> west

      Node  Capacity  Rows before  Rows after
      east         3            3           1
      west         5            3           5

      """
    expect run_command("plan -", input) == CommandResult { stdout }
  })
}

test "a lone row moves to make room" with scenarios {
  with_tool(() => {
    input = full_trade.replace("ann bo 1", "ann bo 4")
    expect run_command("plan -", input) == CommandResult { stdout: full_trade_plan }
  })
}

test "a lone row goes straight to the node that has room" with scenarios {
  with_tool(() => {
    input = """
      node east 2
      node west 3
      node north 2
      row ann west 0
      row bo east 0
      row cy north 0
      row di west 0
      row ed north 0
      row flo east 0
      txn read cy; read ed
      txn read di; read ed
      """
    stdout = """
      Crossings: 1 before, 0 after
      Plan: 3 moves
        ann: west -> north
        cy: north -> west
        ed: north -> west

      Node   Capacity  Rows before  Rows after
      east          2            2           2
      west          3            2           3
      north         2            2           1

      """
    expect run_command("plan -", input) == CommandResult { stdout }
  })
}

test "a row that only transactions of its own use is a lone row too" with scenarios {
  with_tool(() => {
    input = """
      node east 1
      node west 3
      node north 2
      row ann west 0
      row bo west 0
      row cy west 0
      row di north 0
      row ed east 0
      row flo north 0
      txn read cy; read di
      txn read di; read flo
      txn read cy; read flo
      txn read cy; read di
      txn add ed 5
      txn transfer ed ed 0
      """
    stdout = """
      Crossings: 3 before, 0 after
      Plan: 4 moves
        ann: west -> north
        bo: west -> north
        di: north -> west
        flo: north -> west

      Node   Capacity  Rows before  Rows after
      east          1            1           1
      west          3            3           3
      north         2            2           2

      """
    expect run_command("plan -", input) == CommandResult { stdout }
  })
}
