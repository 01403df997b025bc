# Notes

## Open questions about the spec
- **What is one crossing?** The spec doesn't say. Here a transaction runs on the node that has the
  most of its rows, and each of its rows that lives elsewhere is one crossing, since it costs one
  round trip. Counting split pairs of rows would let one wide transaction outweigh all the others.
- **Does a plan have to fit while rows are moving?** Here it has to fit once they have moved. Two
  full nodes can't trade rows without one of them holding an extra row for a while.

## Rules that must always hold
1. A plan that's accepted leaves my workload with strictly fewer crossings.
2. A plan that's accepted leaves no node with more rows than its capacity.
3. A row that was pulled early is never installed again by the background move.
4. The final values are those of running the committed transactions one at a time, in their
   recorded order.
5. No row is lost, or can be used on two nodes at once, and each ends up where the plan puts it.
6. Every transaction is decided exactly once, whichever messages are lost and nodes restart.
