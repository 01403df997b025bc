// Reads a workload: the nodes, the rows that start on them, and the transactions to run.
import ./transaction { Amount, RowId, Step, Transaction }

// A node's position among the workload's nodes.
pub type NodeId = Size

// The node of each row, indexed by RowId.
pub type Placement = List<NodeId>

pub data Workload {
  node_names: List<Text> = [],
  capacities: List<Size> = [],  // The most rows that each node may hold.
  row_names: List<Text> = [],
  placement: Placement = [],
  values: List<Int> = [],
  transactions: List<Transaction> = [],
}

pub data InvalidLine { line_number: Int, problem: Text }

type Problem { message: Text }

// The workload so far, and the indexes that checking the next line needs.
type Reader {
  workload: Workload = Workload {},
  node_ids: Map<Text, NodeId> = Map(),
  row_ids: Map<Text, RowId> = Map(),
  room: List<Size> = [],
}

pub fn parse(text: Str) -> Workload {
  var reader = Reader {}

  // A lone carriage return ends a line too.
  for index, line in text.lines().flat_map(line => line.split('\r').list()) {
    reader.read_line(without_comment(line).trim()) catch problem {
      fail InvalidLine { line_number: index + 1, problem: problem.message }
    }
  }

  reader.workload
}

fn without_comment(line: Str) -> Str {
  (content, comment) = line.cut('#')
  if comment is not none and content.bytes.last() is some(before) and not before.is_space() {
    fail Problem {
      message: "`#` only starts a comment at the start of a line or after white space",
    }
  }

  content
}

fn Reader.read_line(edit self, line: Str) {
  match line.words().list() {
    [] => {}
    ["node", name, capacity] => @add_node(name, parse_capacity(capacity))
    ["row", name, node, value] => @add_row(name, @node(node), parse_number(value))
    ["txn", _, ..] => {
      steps = line.trim_prefix("txn").split(';').map(step => @parse_step(step))
      @workload.transactions.push(Transaction(steps))
    }
    else => fail Problem {
      message: "expected `node NAME CAPACITY`, `row NAME NODE VALUE` or `txn STEP; STEP; ...`",
    }
  }
}

fn Reader.add_node(edit self, name: Str, capacity: Size) {
  check_name(name)
  if @node_ids.has(name) {
    fail Problem { message: "there's already a node named {name}" }
  }

  @node_ids[name] = @workload.node_names.size
  @room.push(capacity)
  @workload.node_names.push(name)
  @workload.capacities.push(capacity)
}

fn Reader.add_row(edit self, name: Str, node: NodeId, value: Int) {
  check_name(name)
  if @row_ids.has(name) {
    fail Problem { message: "there's already a row named {name}" }
  }

  if @room[node] == 0 {
    fail Problem { message: "node {@workload.node_names[node]} is full" }
  }

  @row_ids[name] = @workload.row_names.size
  @room[node] -= 1
  @workload.row_names.push(name)
  @workload.placement.push(node)
  @workload.values.push(value)
}

fn Reader.parse_step(self, text: Str) -> Step {
  match text.words().list() {
    ["read", row] => :look(@row(row))
    ["set", row, value] => :set(@row(row), parse_number(value))
    ["add", row, change] => :add(@row(row), parse_number(change))
    ["transfer", from, to, amount] => :transfer(@row(from), @row(to), parse_amount(amount))
    else => fail Problem {
      message: "expected `read ROW`, `set ROW N`, `add ROW N` or `transfer FROM TO N`",
    }
  }
}

fn Reader.node(self, name: Str) -> NodeId {
  @node_ids.get(name) else fail Problem { message: "no node named {name} is declared above" }
}

fn Reader.row(self, name: Str) -> RowId {
  @row_ids.get(name) else fail Problem { message: "no row named {name} is declared above" }
}

// A step couldn't name a row with a semicolon in it, and reports print names as they are.
fn check_name(name: Str) {
  if name.chars.any(char => char == ';' or char.is_unsafe_to_print()) {
    fail Problem { message: "a name can't have a semicolon or a control character" }
  }
}

fn parse_number(text: Str) -> Int {
  text.to_int() else fail Problem { message: "{text} isn't a whole number that fits in 64 bits" }
}

fn parse_amount(text: Str) -> Amount {
  Amount.of(parse_number(text)) else fail Problem { message: "an amount can't be negative" }
}

fn parse_capacity(text: Str) -> Size {
  Size.of(parse_number(text)) else fail Problem { message: "a capacity has to be from 0 to 2^56" }
}
