// Runs the steps on rows 0 and 1, and returns their values.
fn after(steps: List<Step>, first: Int, second: Int) -> List<Int> {
  Transaction(steps).run(Map.of_pairs([(0, first), (1, second)])).values()
}

test "a transaction's rows are in order, with no repeats" {
  expect Transaction([:transfer(7, 2, 1), :look(5), :add(2, 1), :set(7, 0)]).rows == [2, 5, 7]
}

test "each step sees the ones before it" {
  expect after([:set(0, 10), :transfer(0, 1, 10), :add(1, -3), :look(0)], 0, 1) == [0, 8]
}

test "a transfer needs the whole amount, even from a row to itself" {
  expect after([:transfer(0, 1, 6)], 5, 0) fails :insufficient
  expect after([:transfer(0, 0, 6)], 5, 0) fails :insufficient
  expect after([:transfer(0, 0, 5)], 5, 0) == [5, 0]
}

test "a value that would overflow aborts the transaction" {
  expect after([:add(0, 1)], Int.max_value(), 0) fails :overflow
  expect after([:add(0, -1)], Int.min_value(), 0) fails :overflow
  expect after([:transfer(0, 1, 1)], 1, Int.max_value()) fails :overflow
}
