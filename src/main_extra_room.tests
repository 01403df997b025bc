// Tests of both commands with --extra-room, and of the room that's used without it.
import server/scenarios { CommandResult, run_command }
import ./main { full_trade, full_trade_plan, households, pair_plan, with_tool }
import ./main_run { pair_run, report_on_six_pairs }

test "--extra-room only takes a whole number from 0 up" with scenarios {
  with_tool(() => {
    command = "{each("run", "plan")} - --extra-room {each("-1", "1.5", "some", "")}"
    refusal = run_command(command, input: full_trade)
    expect refusal.exit_code == 2 and refusal.stdout == "" and refusal.stderr.contains("extra-room")
  })
}

test "without --extra-room, full nodes trade rows and go over" with scenarios {
  with_tool(() => {
    stdout = full_trade_plan + """

      Run     Mean latency  Slowest
      before       4.00 ms     4 ms
      moving       4.00 ms     4 ms
      after        2.00 ms     2 ms

      Delay caused by moving: none
      Rows moved: 0 pulled early, 2 in the background, the last at 11 ms
      Late copies ignored: 0
      Extra room used while moving: 1 row on east
      Extra room used while moving: 1 row on west
      Messages: 13 sent, 0 lost, 0 repeated, 0 lagged
      Restarts: 0
      Transactions: 1 committed, 0 aborted
      Checked: the final values match running them one at a time in their recorded order.

      """
    expect run_command("run -", input: full_trade) == CommandResult { stdout }
  })
}

test "a node that needs extra room during the moves is reported" with scenarios {
  with_tool(() => {
    expect run_command("run -", input: households).stdout
      .contains("Extra room used while moving: 1 row on east\n")
  })
}

test "with a row of extra room, the plan is the usual one" with scenarios {
  with_tool(() => {
    expect run_command("plan - --extra-room 1", input: full_trade)
      == CommandResult { stdout: full_trade_plan }
  })
}

test "with no extra room, a jammed trade isn't run" with scenarios {
  with_tool(() => {
    stdout = """
      Crossings: 1 before, 1 after
      Crossings with one row of extra room: 0
      No plan: none was found that fits and has fewer crossings.

      Run      Mean latency  Slowest
      unmoved       4.00 ms     4 ms

      Delay caused by moving: none
      Messages: 5 sent, 0 lost, 0 repeated, 0 lagged
      Restarts: 0
      Transactions: 1 committed, 0 aborted
      Checked: the final values match running them one at a time in their recorded order.

      """
    expect run_command("run - --extra-room 0", input: full_trade) == CommandResult { stdout }
  })
}

test "with no extra room, a plan leaves out the moves of a jam" with scenarios {
  with_tool(() => {
    input = """
      node east 3
      node west 3
      node north 1
      node south 2
      row ann east 10
      row al east 10
      row bo east 10
      row bea west 10
      row ben west 10
      row amy west 10
      row gus north 10
      row hal south 10
      txn transfer ann al 1
      txn transfer ann al 1
      txn transfer ann al 1
      txn transfer ann al 1
      txn transfer bea ben 1
      txn transfer bea ben 1
      txn transfer bea ben 1
      txn transfer bea ben 1
      txn transfer bo ann 1
      txn transfer bo ann 1
      txn transfer bo bea 1
      txn transfer bo bea 1
      txn transfer amy al 1
      txn transfer amy al 1
      txn transfer amy al 1
      txn transfer amy ben 1
      txn transfer amy ben 1
      txn transfer gus hal 1
      """
    stdout = """
      Crossings: 6 before, 5 after
      Crossings with one row of extra room: 4
      Plan: 1 move
        gus: north -> south

      Node   Capacity  Rows before  Rows after
      east          3            3           3
      west          3            3           3
      north         1            1           0
      south         2            1           2

      """
    expect run_command("plan - --extra-room 0", input) == CommandResult { stdout }
  })
}

test "there's no plan if the other moves gain nothing without the jammed ones" with scenarios {
  with_tool(() => {
    input = """
      node east 3
      node west 3
      node north 2
      node south 2
      row ann east 10
      row al east 10
      row bo east 10
      row bea west 10
      row ben west 10
      row amy west 10
      row gus north 10
      row gil north 10
      row hal south 10
      txn transfer ann al 1
      txn transfer ann al 1
      txn transfer ann al 1
      txn transfer ann al 1
      txn transfer bea ben 1
      txn transfer bea ben 1
      txn transfer bea ben 1
      txn transfer bea ben 1
      txn transfer bo ann 1
      txn transfer bo ann 1
      txn transfer bo ann 1
      txn transfer bo bea 1
      txn transfer bo bea 1
      txn transfer bo bea 1
      txn transfer amy al 1
      txn transfer amy al 1
      txn transfer amy al 1
      txn transfer amy ben 1
      txn transfer amy ben 1
      txn read amy; read ann; read gus; read gil
      txn transfer gus hal 1
      """
    stdout = """
      Crossings: 9 before, 9 after
      Crossings with one row of extra room: 7
      No plan: none was found that fits and has fewer crossings.

      """
    expect run_command("plan - --extra-room 0", input) == CommandResult { stdout }
  })
}

// The usual plan has ann and cy trade places, which is jammed.
pub const full_and_new = """
  node east 1
  node west 2
  node new 1
  row ann east 0
  row bo west 0
  row cy west 0
  txn read ann; read bo
  """

test "with no extra room, a row makes room by going to an empty node" with scenarios {
  with_tool(() => {
    stdout = """
      Crossings: 1 before, 0 after
      Plan: 2 moves
        ann: east -> west
        cy: west -> new

      Node  Capacity  Rows before  Rows after
      east         1            1           0
      west         2            2           2
      new          1            0           1

      """
    expect run_command("plan - --extra-room 0", input: full_and_new) == CommandResult { stdout }
  })
}

test "one free place on an empty node lets full nodes make all their trades" with scenarios {
  with_tool(() => {
    input = """
      node east 4
      node west 3
      node new 1
      row ann east 0
      row bo east 0
      row cy east 0
      row di west 0
      row ed east 0
      row flo west 0
      row gus west 0
      txn read ann; read di
      txn read bo; read flo
      txn read bo; read di
      txn read cy; read gus
      """
    stdout = """
      Crossings: 4 before, 0 after
      Plan: 4 moves
        cy: east -> west
        di: west -> east
        ed: east -> new
        flo: west -> east

      Node  Capacity  Rows before  Rows after
      east         4            4           4
      west         3            3           2
      new          1            0           1

      """
    expect run_command("plan - --extra-room 0", input) == CommandResult { stdout }
  })
}

// If ada takes the room that cy leaves, bo and amy can never trade places.
const rival_for_east = """
  node east 4
  node west 3
  node north 2
  node south 1
  row ann east 10
  row al east 10
  row bo east 10
  row cy east 10
  row bea west 10
  row ben west 10
  row amy west 10
  row cal north 10
  row ada south 10
  txn transfer ann ada 1
  txn transfer ann ada 1
  txn transfer ann al 1
  txn transfer bea ben 1
  txn transfer amy al 1
  txn transfer bo bea 1
  txn transfer cy cal 1
  """

test "full nodes may trade if a move joins them to a node with room" with scenarios {
  with_tool(() => {
    stdout = """
      Crossings: 5 before, 0 after
      Plan: 4 moves
        bo: east -> west
        cy: east -> north
        amy: west -> east
        ada: south -> east

      Node   Capacity  Rows before  Rows after
      east          4            4           4
      west          3            3           3
      north         2            1           2
      south         1            1           0

      """
    expect run_command("plan - --extra-room 0", input: rival_for_east) == CommandResult { stdout }
  })
}

// If ben takes the room that cy leaves, bo and amy can never trade places.
const rival_for_west = """
  node east 4
  node west 3
  node north 3
  row ann east 10
  row al east 10
  row abe east 10
  row bo east 10
  row bea west 10
  row amy west 10
  row cy west 10
  row cal north 10
  row ben north 10
  txn read ann; read al; read abe; read amy
  txn read bea; read bo; read ben
  txn transfer cy cal 1
  """

test "full nodes may trade even if every node gets as many rows as it sends" with scenarios {
  with_tool(() => {
    stdout = """
      Crossings: 4 before, 0 after
      Plan: 4 moves
        bo: east -> west
        amy: west -> east
        cy: west -> north
        ben: north -> west

      Node   Capacity  Rows before  Rows after
      east          4            4           4
      west          3            3           3
      north         3            2           2

      """
    expect run_command("plan - --extra-room 0", input: rival_for_west) == CommandResult { stdout }
  })
}

test "neither a pull nor the background move takes the room that a trade needs" with scenarios {
  with_tool(() => {
    input = each(rival_for_east, rival_for_west)
    faults = each("", "--loss 40 --repeats 40 --lag 40 --restarts 9")
    for seed in 1..=6 {
      options = "--extra-room 0 --clients {seed} --pace {seed} --seed {seed} {faults}"
      output = run_command("run - {options}", input).stdout
      expect output.contains("Plan: 4 moves\n") and output.contains("\nChecked: ")
      expect not output.contains("Extra room used")
    }
  })
}

// Each row leaves 1 ms later than it does with no limit, since it waits to be invited.
test "with room for every row, no pull is put off and --pace sets the speed" with scenarios {
  with_tool(() => {
    limit = "--extra-room {each(0, Int.max_value())}"
    for (pace, last_at) in [(1, 62), (2, 32), (5, 22), (Int.max_value(), 12)] {
      expect report_on_six_pairs("--clients 6 --pace {pace} {limit}")
        .contains("Rows moved: 0 pulled early, 6 in the background, the last at {last_at} ms\n")
    }

    stdout = pair_plan + pair_run.replace("Messages", "Pulls put off for lack of room: 0\nMessages")
    expect run_command("run pair --clients 1 {limit}") == CommandResult { stdout }
  })
}

// West is full, so ann can only come once amy has left.
const waiting_for_room = """
  node east 3
  node west 3
  row ann east 10
  row al east 10
  row bo west 10
  row bea west 10
  row amy west 10
  txn add bo 1
  txn transfer ann bo 4; read bea
  txn transfer amy al 3
  """

test "a pull is put off if its node has no room" with scenarios {
  with_tool(() => {
    stdout = """
      Crossings: 2 before, 0 after
      Plan: 2 moves
        ann: east -> west
        amy: west -> east

      Node  Capacity  Rows before  Rows after
      east         3            2           2
      west         3            3           3

      Run     Mean latency  Slowest
      before       3.33 ms     4 ms
      moving       3.33 ms     4 ms
      after        2.00 ms     2 ms

      Delay caused by moving: 2 ms in all, over 1 transaction, at most 2 ms
      Rows moved: 1 pulled early, 1 in the background, the last at 22 ms
      Late copies ignored: 1
      Pulls put off for lack of room: 1
      Messages: 23 sent, 0 lost, 0 repeated, 0 lagged
      Restarts: 0
      Transactions: 3 committed, 0 aborted
      Checked: the final values match running them one at a time in their recorded order.

      Recorded order:
        txn 1 committed: bo=11
        txn 2 committed: ann=6 bo=15 bea=10
        txn 3 committed: al=13 amy=7

      Final values:
        ann=6 on west
        al=13 on east
        bo=15 on west
        bea=10 on west
        amy=7 on east

      """
    expect run_command("run - --history --clients 1 --extra-room 0", input: waiting_for_room)
      == CommandResult { stdout }
  })
}

test "a seed gives just these faults while a row waits for room" with scenarios {
  with_tool(() => {
    stdout = """
      Crossings: 2 before, 0 after
      Plan: 2 moves
        ann: east -> west
        amy: west -> east

      Node  Capacity  Rows before  Rows after
      east         3            2           2
      west         3            3           3

      Run     Mean latency  Slowest
      before      38.67 ms    86 ms
      moving      37.33 ms    83 ms
      after       14.00 ms    32 ms

      Delay caused by moving: 9 ms in all, over 1 transaction, at most 9 ms
      Rows moved: 0 pulled early, 2 in the background, the last at 91 ms
      Late copies ignored: 5
      Pulls put off for lack of room: 0
      Messages: 52 sent, 9 lost, 12 repeated, 18 lagged
      Restarts: 3
      Transactions: 3 committed, 0 aborted
      Checked: the final values match running them one at a time in their recorded order.

      Recorded order:
        txn 1 committed: bo=11
        txn 2 committed: ann=6 bo=15 bea=10
        txn 3 committed: al=13 amy=7

      Final values:
        ann=6 on west
        al=13 on east
        bo=15 on west
        bea=10 on west
        amy=7 on east

      """
    faults = "--loss 30 --repeats 30 --lag 30 --restarts 3 --seed 7"
    expect run_command(
      "run - --history --clients 1 --extra-room 0 {faults}",
      input: waiting_for_room,
    ) == CommandResult { stdout }
  })
}
