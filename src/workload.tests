import random

const sample = """
  # Comments and blank lines are skipped.

  node east 2
  node west 1  # So is the end of this line.
  row ann east 10
  row bo west -3
  txn transfer bo ann 4;add ann -1
  txn\tset bo 7; read ann
  """

test "reads nodes, rows and every kind of step" {
  expect parse(sample) == Workload {
    node_names: ["east", "west"],
    capacities: [2, 1],
    row_names: ["ann", "bo"],
    placement: [0, 1],
    values: [10, -3],
    transactions: [
      Transaction([:transfer(1, 0, 4), :add(0, -1)]),
      Transaction([:set(1, 7), :look(0)]),
    ],
  }

  expect parse("") == Workload {}
}

// Returns what's wrong with this line, when it follows the sample.
fn problem_with(line: Str) -> Text {
  _ = parse("{sample}\n{line}") catch invalid {
    expect invalid.line_number == 9
    return invalid.problem
  }

  "nothing"
}

test problem_with {
  "row cy east 0"          => "nothing"
  "row cy west 0"          => "node west is full"
  "row ann east 0"         => "there's already a row named ann"
  "node east 9"            => "there's already a node named east"
  "row cy north 0"         => "no node named north is declared above"
  "txn read cy"            => "no row named cy is declared above"
  "row c;y east 0"         => "a name can't have a semicolon or a control character"
  "node n\u{1b}th 1"       => "a name can't have a semicolon or a control character"
  "node north -1"          => "a capacity has to be from 0 to 2^56"
  "txn transfer ann bo -1" => "an amount can't be negative"
  "txn add ann 1.5"        => "1.5 isn't a whole number that fits in 64 bits"
}

test "a line or a step of the wrong shape is refused" {
  expect problem_with(each("txn", "node north", "rows")).starts_with("expected `node NAME")
  expect problem_with(each("txn read ann;", "txn add ann")).starts_with("expected `read ROW`")
}

fn any_of(edit rng: random.Rng, texts: [Str]) -> Text { texts[rng.below(texts.size)] }

// Writes the lines with any mix of comments and line endings.
fn written(edit rng: random.Rng, lines: [Text]) -> Text {
  var text = any_of(edit rng, ["", "\u{feff}"])
  for line in lines {
    text += line
    if rng.below(2) == 0 {
      if not line.is_empty() { text += any_of(edit rng, [" ", "\t", "\u{c}", "  "]) }
      text += any_of(edit rng, ["#", "##", "# é#1", "#; set ann 0", "# txn read ann"])
    }

    // An LF straight after a CR wouldn't end a line of its own.
    text += any_of(edit rng, ["\r", "\r\n", if text.ends_with("\r") { "\r" } else { "\n" }])
  }

  text
}

test "every step outside a comment is read, or else its line is refused" (seed: u32) {
  var rng = random.new(seed)
  var lines: List<Text> = ["", "node east 1", "row ann east 0"], expected = List<Transaction>()
  for _ in 0..rng.below(9) {
    values = List.filled_by(rng.below(4), _ => rng.below(100))
    steps = values.map(value => "set ann {value}").join(any_of(edit rng, [";", "; ", " ;\t"]))
    lines.push(if values.is_empty() { "" } else { "txn {steps}" })
    if not values.is_empty() {
      expected.push(Transaction(values.map(value => Step.set(0, value))))
    }
  }

  expect parse(written(edit rng, lines)).transactions == expected

  index = rng.below(lines.size)
  line = lines[index]
  for at, byte in line.bytes {
    if byte == ' ' or byte == '\t' { continue }

    var spoiled = copy lines
    spoiled[index].insert(at + 1, "#")
    _ = parse(written(edit rng, spoiled)) catch invalid {
      expect invalid.line_number == index + 1
      continue
    }

    panic("{spoiled[index]} wasn't refused")
  }
}
