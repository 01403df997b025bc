# Reviews

## 2027-01-08, at 8ec1557
Three bugs, all in planning with `--max-moves`. I saw no lost row, wrong value, panic, run that
didn't finish, or plan over a limit.

Tried:
- 12,000 random workloads, with and without each limit, against a separate model: crossings,
  capacity, the number of moves, the two added lines, and a run's results under heavy faults.
- Every M on 20,000 small workloads, compared with smaller limits and with parts of the whole plan.
- The 64 tenants on roomy nodes, on full ones and with a new empty node, tenants that start whole, and
  eleven large shapes.
- Odd values of M, the largest numbers, odd names, a BOM, CRLF, an empty or cut-off file, a link, a
  folder, a full output, and the program's own output as its input.

### Bug 1: with `--extra-room 0`, a larger limit can lose the whole gain
The 64 tenants fill 8 nodes, and an empty node of 50 has been added to give them room.

    awk -v x=2 -v spare=50 'function below(n) { x = x * 16807 % 2147483647; return x % n }
    BEGIN {
      for (n = 0; n < 8; n++) print "node n" n, 800
      print "node new", spare
      for (r = 0; r < 6400; r++) print "row r" r, "n" r % 8, 0
      for (i = 0; i < 50000; i++) {
        t = 100 * below(64); g = below(20) ? t : 100 * below(64)
        a = t + 1 + below(99); b = g + 1 + below(99)
        print "txn read r" t "; read r" a "; read r" b
      }
    }' | tmp/main plan - --extra-room 0 --max-moves 100

- **Right:** a plan that saves at least 1,356 crossings. The moves should go where they save the most
  that the planner can find. It finds that much with `--max-moves 50`, and that plan is within 100.
- **Got:** `Crossings: 82438 before, 82438 after` and `No plan`, and `run` moves nothing. M of 80, 99,
  101 and 120 give no plan either, and 60 saves only 1,048. `x=3` fails at 100 too.

### Bug 2: on full nodes, a limit misses tenants that only gain by trading places
Eight whole tenants of 100 rows fill two nodes, and each shares one transaction with a tenant on the
other node. The tenants' rows are declared in turn.

    awk -v size=100 'BEGIN {
      print "node east", 4 * size; print "node west", 4 * size
      for (r = 0; r < size; r++)
        for (t = 0; t < 8; t++) print "row t" t "r" r, (t % 2 ? "west" : "east"), 0
      for (t = 0; t < 8; t++) {
        line = "txn read t" t "r0"
        for (r = 1; r < size; r++) line = line "; read t" t "r" r
        for (n = 0; n < 5; n++) print line
        if (t % 2) print "txn read t" t "r0; read t" t - 1 "r0"
      }
    }' | tmp/main plan - --max-moves 399

- **Right:** 4 crossings before and 2 after, with 200 moves. Rows that only gain together count. The
  whole plan has 400 moves, and the half of it that trades t3 for t6 fits and saves 2.
- **Got:** `No plan`, for every M from 200 to 399. With the rows sorted by name, M of 200 finds the
  trade. A small case is `size=4` with M of 8. With 64 such tenants, the whole plan's 3,200 moves
  save 32, but M of 1,600 saves 4, and M of 3,199 spends 3,198 moves to save 22.

### Bug 3: a small limit takes minutes if a few transactions scan many nodes
This is 40,000 rows in pairs on 1,000 full nodes, and five scans, in 3.8 MB.

    awk 'BEGIN {
      for (n = 0; n < 1000; n++) print "node n" n, 40
      for (r = 0; r < 40000; r++) print "row r" r, "n" r % 1000, 0
      for (r = 0; r < 40000; r += 2) print "txn read r" r "; read r" r + 1
      for (s = 0; s < 5; s++) {
        printf "txn read r%d", s
        for (r = s + 1; r < 40000; r++) printf "; read r%d", r
        print ""
      }
    }' | tmp/main plan - --max-moves 10

- **Right:** an answer in seconds, as the ticket asks. test/shapes.sh allows 30 for much the same
  width and number of nodes.
- **Got:** a good plan after 126 seconds on 4 cores, and 105 seconds with M of 1,000. Without the
  option it takes 13 to 19.

### For the owner to decide
The rules allow each of these, but they could hurt a user.
1. **Should `--extra-room 0` use a spare node to undo a jam?** Take bug 1's workload with `x=1` and
   `spare=10`, and no `--max-moves`. It gets `No plan`, and keeps 82,442 crossings. The usual plan with
   one row sent to the empty node instead keeps every rule, and leaves 2,172.
2. **May a limited plan beat the whole plan, with no word of it?** It did in about 1% of the random
   cases, so raising M or leaving it out can move more rows for less. Put b, d and f on a node of 4,
   a and e on one of 2, and c on one of 1. Read d, e and f together five times, a, b and c twice, and
   d and f once. The whole plan leaves 5 crossings with 5 moves, and `--max-moves 2` leaves 2.
3. **Is a trade that saves nothing a wasted move?** Between two nodes that end full, neither half of it
   counts as needless. Of 2,469 small plans with no limit, 7 had such a trade.

Of the other gaps that README.md and NOTES.md name, tenants of mixed sizes and transactions of 40 rows
did no harm in three draws each. The owner has already accepted that nodes don't back off.
