# Notes

## Open questions about the spec
None.

## Rules that must always hold
1. A plan that's accepted leaves the workload with strictly fewer crossings, and no node with more rows
   than its capacity once the moves are done.
2. A plan wastes no move. Leaving out any one move would add a crossing, unless its row's old node ends
   full. And no node both sends and receives lone rows, which share no transaction with another row,
   though one may still move to make room.
3. A row that was pulled early is never installed again by the background move.
4. No row is lost, or can be used on two nodes at once, and each ends up where the plan puts it.
5. Every transaction is decided exactly once, whichever messages are lost and nodes restart.
6. The final values are those of running the committed transactions one at a time, in their
   recorded order.
7. With `--extra-room N`, every accepted plan finishes, and no node ever holds more than its capacity
   plus N rows, whatever the faults. A row that has left counts until its source drops the copy. So
   with N of 0, no plan has a jam: nodes that its moves join, in either direction, and that all start
   full.
8. With that option, a row leaves only once its destination has set room aside for it, and no
   transaction waits for a node to have room.
9. With `--max-moves M`, no more than M rows change node, in the plan or in the run.
10. Every step that's written outside a comment is part of the workload, or the workload is refused.

## Other rules
These are the ones that neither SPEC.md nor README.md gives.

### Input
- A workload whose rows don't fit their nodes at the start is refused.
- A name is one word, with no `#`, `;` or control character. Rows and nodes may share a name.
- White space is a space, a tab or a form feed. So a `#` after a no-break space is refused.
- Every number, in a workload or an option, has to fit in 64 bits.

### Planning
- One plan is made from the whole workload, and handed to the nodes as that workload starts to run.
- A move has no price. Fewer crossings win, however many moves they take within any `--max-moves`,
  and the number of moves only breaks ties.
- The planner's effort on each row is limited, so planning again from a plan's placement can gain more.
- The planner counts transactions that will abort, since they lock their rows too.
- `--extra-room` only changes the plan if N is 0 and the plan without it has a jam. With `--max-moves`,
  that's the plan either with that limit or without it.
- Where transactions mostly stay within tenants of one size, and whole tenants fit the nodes, a plan
  should leave at most a quarter more crossings than whole tenants do, for any names and order of the
  rows, and even with smaller groups inside the tenants. With `--extra-room 0`, that holds for 64
  tenants of 100 rows that fill 8 nodes, once an empty node of any capacity from 1 up is added. Tenants
  of mixed sizes on nodes with no spare room can leave more, since one may be split. Transactions of
  more than 32 rows aren't used to tell tenants apart.
- `--max-moves` finds two tenants that only gain by trading places, whatever the rows' order.
- On 64 tenants of 100 rows, on 8 nodes of 960, a limit of 100 or 1,000 saves at least as many
  crossings as that many of the whole plan's moves do on average.
- On the 64 tenants that test/new_node.sh draws from seed 2, with 8 full nodes, an empty one of 50 and
  `--extra-room 0`, each limit from 50 up saves at least 1,356 crossings.
- A few dozen transactions that scan every node take about as long to plan as a file of the same
  size with only random pairs, or less, with or without `--max-moves`.

### Transactions
- Clients take transactions in the file's order, and each waits for its answer before it takes
  another. So with `--clients 1` they run in that order. With more, the recorded order can differ
  from it and between runs, and so can the aborts and the final values.
- An aborted transaction isn't tried again. `--history` numbers transactions from 1.
- A transaction's latency runs from its submission to its client's answer.

### Moving
- The delay caused by moving counts each wait for the row that a transaction has to lock next. It
  runs from the first request that misses the row until the row is installed, or the transaction goes
  on without waiting for that. Knock-on costs, such as a forwarded request or a longer queue for a
  lock, show only in the `moving` run's latency.
- A row counts as pulled early if the copy that was installed was the answer to a pull.
- `--pace` is a ceiling. Rows that have left a node and aren't acknowledged yet count against it,
  even if they were pulled, so the background move slows down while there are pulls or losses. With
  `--extra-room`, it sets room aside every 10 ms, for about as many rows as that pace lets come.
- Room that's set aside is never taken back, even for a pull or by a restart.
- A pull is put off if its node has no room, or the node can't tell by itself that the remaining
  moves could do without that room. The request is forwarded to the row's source, so it's no wait for
  the row, and adds nothing to the delay caused by moving.

### Faults
- A message takes 1 ms, and whatever is unanswered is sent again every 10 ms. A node's messages to
  itself take no time and meet no network faults.
- Restarts come 1 to 60 ms apart from the start of a run, until there have been `--restarts` of them
  or the work is done. Each takes a node down for 1 to 30 ms.
- A restart keeps a node's rows, locks, decisions and plan, and loses its queues and undecided
  transactions, which are submitted again. Each step of a node reaches its disk whole, before its
  messages leave. Disks don't fail, and the clients don't restart.
