const sample = """
  # Comments and blank lines are skipped.

  node east 2
  node west 1  # So is the end of this line.
  row ann east 10
  row bo west -3
  txn transfer bo ann 4;add ann -1
  txn\tset bo 7; read ann
  """

test "reads nodes, rows and every kind of step" {
  expect parse(sample) == Workload {
    node_names: ["east", "west"],
    capacities: [2, 1],
    row_names: ["ann", "bo"],
    placement: [0, 1],
    values: [10, -3],
    transactions: [
      Transaction([:transfer(1, 0, 4), :add(0, -1)]),
      Transaction([:set(1, 7), :look(0)]),
    ],
  }

  expect parse("") == Workload {}
}

// Returns what's wrong with this line, when it follows the sample.
fn problem_with(line: Str) -> Text {
  _ = parse("{sample}\n{line}") catch invalid {
    expect invalid.line_number == 9
    return invalid.problem
  }

  "nothing"
}

test problem_with {
  "row cy east 0"          => "nothing"
  "row cy west 0"          => "node west is full"
  "row ann east 0"         => "there's already a row named ann"
  "node east 9"            => "there's already a node named east"
  "row cy north 0"         => "no node named north is declared above"
  "txn read cy"            => "no row named cy is declared above"
  "row c;y east 0"         => "a name can't have a semicolon or a control character"
  "node n\u{1b}th 1"       => "a name can't have a semicolon or a control character"
  "node north -1"          => "a capacity has to be from 0 to 2^56"
  "txn transfer ann bo -1" => "an amount can't be negative"
  "txn add ann 1.5"        => "1.5 isn't a whole number that fits in 64 bits"
}

test "a line or a step of the wrong shape is refused" {
  expect problem_with(each("txn", "node north", "rows")).starts_with("expected `node NAME")
  expect problem_with(each("txn read ann;", "txn add ann")).starts_with("expected `read ROW`")
}
