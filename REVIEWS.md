# Reviews

## 2027-01-08, at 8ec1557
Three bugs, all in planning with `--max-moves`. I saw no lost row, wrong value, panic, run that
didn't finish, or plan over a limit.

Tried:
- 12,000 random workloads, with and without each limit, against a separate model: crossings,
  capacity, the number of moves, the two added lines, and a run's results under heavy faults.
- Every M on 20,000 small workloads, compared with smaller limits and with parts of the whole plan.
- The 64 tenants on roomy nodes, on full ones and with a new empty node, tenants that start whole, and
  eleven large shapes.
- Odd values of M, the largest numbers, odd names, a BOM, CRLF, an empty or cut-off file, a link, a
  folder, a full output, and the program's own output as its input.

### Bug 1: with `--extra-room 0`, a larger limit can lose the whole gain
The 64 tenants fill 8 nodes, and an empty node of 50 has been added to give them room.

    awk -v x=2 -v spare=50 'function below(n) { x = x * 16807 % 2147483647; return x % n }
    BEGIN {
      for (n = 0; n < 8; n++) print "node n" n, 800
      print "node new", spare
      for (r = 0; r < 6400; r++) print "row r" r, "n" r % 8, 0
      for (i = 0; i < 50000; i++) {
        t = 100 * below(64); g = below(20) ? t : 100 * below(64)
        a = t + 1 + below(99); b = g + 1 + below(99)
        print "txn read r" t "; read r" a "; read r" b
      }
    }' | tmp/main plan - --extra-room 0 --max-moves 100

- **Right:** a plan that saves at least 1,356 crossings. The moves should go where they save the most
  that the planner can find. It finds that much with `--max-moves 50`, and that plan is within 100.
- **Got:** `Crossings: 82438 before, 82438 after` and `No plan`, and `run` moves nothing. M of 80, 99,
  101 and 120 give no plan either, and 60 saves only 1,048. `x=3` fails at 100 too.

### Bug 2: on full nodes, a limit misses tenants that only gain by trading places
Eight whole tenants of 100 rows fill two nodes, and each shares one transaction with a tenant on the
other node. The tenants' rows are declared in turn.

    awk -v size=100 'BEGIN {
      print "node east", 4 * size; print "node west", 4 * size
      for (r = 0; r < size; r++)
        for (t = 0; t < 8; t++) print "row t" t "r" r, (t % 2 ? "west" : "east"), 0
      for (t = 0; t < 8; t++) {
        line = "txn read t" t "r0"
        for (r = 1; r < size; r++) line = line "; read t" t "r" r
        for (n = 0; n < 5; n++) print line
        if (t % 2) print "txn read t" t "r0; read t" t - 1 "r0"
      }
    }' | tmp/main plan - --max-moves 399

- **Right:** 4 crossings before and 2 after, with 200 moves. Rows that only gain together count. The
  whole plan has 400 moves, and the half of it that trades t3 for t6 fits and saves 2.
- **Got:** `No plan`, for every M from 200 to 399. With the rows sorted by name, M of 200 finds the
  trade. A small case is `size=4` with M of 8. With 64 such tenants, the whole plan's 3,200 moves
  save 32, but M of 1,600 saves 4, and M of 3,199 spends 3,198 moves to save 22.

### Bug 3: a small limit takes minutes if a few transactions scan many nodes
This is 40,000 rows in pairs on 1,000 full nodes, and five scans, in 3.8 MB.

    awk 'BEGIN {
      for (n = 0; n < 1000; n++) print "node n" n, 40
      for (r = 0; r < 40000; r++) print "row r" r, "n" r % 1000, 0
      for (r = 0; r < 40000; r += 2) print "txn read r" r "; read r" r + 1
      for (s = 0; s < 5; s++) {
        printf "txn read r%d", s
        for (r = s + 1; r < 40000; r++) printf "; read r%d", r
        print ""
      }
    }' | tmp/main plan - --max-moves 10

- **Right:** an answer in seconds, as the ticket asks. test/shapes.sh allows 30 for much the same
  width and number of nodes.
- **Got:** a good plan after 126 seconds on 4 cores, and 105 seconds with M of 1,000. Without the
  option it takes 13 to 19.

### For the owner to decide
The rules allow each of these, but they could hurt a user.
1. **Should `--extra-room 0` use a spare node to undo a jam?** Take bug 1's workload with `x=1` and
   `spare=10`, and no `--max-moves`. It gets `No plan`, and keeps 82,442 crossings. The usual plan with
   one row sent to the empty node instead keeps every rule, and leaves 2,172.
2. **May a limited plan beat the whole plan, with no word of it?** It did in about 1% of the random
   cases, so raising M or leaving it out can move more rows for less. Put b, d and f on a node of 4,
   a and e on one of 2, and c on one of 1. Read d, e and f together five times, a, b and c twice, and
   d and f once. The whole plan leaves 5 crossings with 5 moves, and `--max-moves 2` leaves 2.
3. **Is a trade that saves nothing a wasted move?** Between two nodes that end full, neither half of it
   counts as needless. Of 2,469 small plans with no limit, 7 had such a trade.

Of the other gaps that README.md and NOTES.md name, tenants of mixed sizes and transactions of 40 rows
did no harm in three draws each. The owner has already accepted that nodes don't back off.

## 2027-01-08, at 0d8004d
This review looked at `run`, and at planning without `--max-moves`. It found three more bugs, which
are numbered on from those above. The code hasn't changed since those were found. I saw no lost row,
wrong value, panic, run that didn't finish, or node over its limit.

Tried:
- 8,000 random runs on up to 25 nodes, with up to 90% loss, 99% repeats and lag, 3,000 restarts, and
  the largest pace, clients, seed and values. A separate model checked each line of `--history`, the
  order with one client, and its exact latencies with no faults. It held the delay, the pace, the
  extra room and the pulls put off to bounds, but didn't work them out exactly.
- Large runs: 1,000 nodes, one free place in the cluster, 200,000 rows, a hot row with 500 clients,
  scans among transfers, and restarts that never stop. Each took under 25 seconds. `--loss 99` took
  156 seconds on 50,000 transactions, and ended rightly.
- 250 workloads of tenants: seven patterns of use within a tenant, busy and quiet tenants, tenants of
  4 to 800 rows, nodes of unequal sizes, and tenants that start nearly whole.
- Invisible characters and keywords in names, odd ways to write a number, the same content twice, a
  slow pipe, and one seed on one core and on four.

### Bug 4: tenants are left split if they have smaller groups inside them
There are 64 tenants of 100 rows, on 8 nodes of 960. Of the transactions, 75% stay within a group of
ten rows, such as a customer's, 20% more stay within the tenant, and 5% go anywhere.

    tenants() {  # seed, capacity, transactions, and 1 to start with the tenants whole
      awk -v x=$1 -v capacity=$2 -v count=$3 -v whole=${4:-0} '
      function below(n) { x = x * 16807 % 2147483647; return x % n }
      BEGIN {
        for (n = 0; n < 8; n++) print "node n" n, capacity
        for (r = 0; r < 6400; r++) print "row r" r, "n" (whole ? int(r / 800) : r % 8), 0
        for (i = 0; i < count; i++) {
          a = below(6400); k = below(20)
          size = k == 0 ? 6400 : k < 5 ? 100 : 10
          print "txn read r" a "; read r" a - a % size + below(size)
        }
      }'
    }
    tenants 1 960 50000 1 | tmp/main plan - | head -1
    tenants 1 960 50000 | tmp/main plan - | head -1

- **Right:** at most 2,696 crossings after. Whole tenants leave 2,157, as the first command shows.
  NOTES.md allows a quarter more "where transactions mostly stay within tenants of one size, and whole
  tenants fit the nodes".
- **Got:** `Crossings: 43180 before, 5247 after`. Seeds 1 to 5, on nodes of 800, 840 and 960, all leave
  2.4 to 2.7 times what whole tenants do. Planning again doesn't mend it: on nodes of 840 it goes from
  5,630 to 5,447, and then to `No plan`. With 200,000 transactions the plan is good. Tenants whose rows
  are used as a chain or a tree broke the rule too, by less, in 5 of 24 cases.

### Bug 5: `plan` takes minutes on a few dozen scans, with no option
This is like bug 3, with 50 scans and a fifth of each node free, in 27 MB. It needs no `--max-moves`.

    awk 'BEGIN {
      for (n = 0; n < 1000; n++) print "node n" n, 50
      for (r = 0; r < 40000; r++) print "row r" r, "n" r % 1000, 0
      for (r = 0; r < 40000; r += 2) print "txn read r" r "; read r" r + 1
      for (s = 0; s < 50; s++) {
        printf "txn read r%d", s
        for (r = s + 1; r < 40000; r++) printf "; read r%d", r
        print ""
      }
    }' | tmp/main plan -

- **Right:** an answer in seconds. README.md says that planning takes seconds on large workloads of
  many shapes, and its warning about wide transactions is only for `run`. On the same nodes and rows,
  a million random pairs, in 29 MB, take 29 seconds.
- **Got:** a good plan after 250 seconds on 4 idle cores. It takes 140 on full nodes of 40, and 54 on
  10 full nodes of 4,000. With 20 scans it takes 55.

### Bug 6: moving doesn't always pay when each node has a little room
This is the least of them, and it may be README.md that's wrong. It uses `tenants` from bug 4.

    tenants 1 801 5000 | tmp/main run - --clients 32 --extra-room 0

- **Right:** a `moving` run that's faster than `before`. README.md says, with no condition, "Moving
  still pays while it's under way if each node has a little room". The ticket for `--extra-room` only
  asked that of 50,000 transactions, and there it holds.
- **Got:** 3.73 ms before and 4.56 ms moving, against 3.46 ms moving without `--extra-room`. With 40
  free places on each node (`tenants 1 840 5000`), it's still 3.79 ms.

### For the owner to decide
4. **Should a comment be able to hide transactions with no warning?** A lone CR doesn't end a line, so
   `tr '\n' '\r' < examples/households.txt | tmp/main run -` reads the whole file as one comment. It
   runs nothing, says "Checked", and exits with 0. A `#` inside a word starts a comment too, so
   `txn read a#1; set b 5` only reads a, if there's a row of that name.
