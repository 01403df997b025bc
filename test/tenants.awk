# Writes the file `workload`, with 50,000 transactions on tenants of one size, and prints the
# crossings that keeping each tenant whole would leave. Run it through test/tenant_workload.
#
# The scripts' numbers were measured on just these workloads, so keep the order of the draws.

# Each setting can be given as NAME=VALUE. Those take effect after BEGIN, so the work is done in END.
BEGIN {
  seed = 1
  dice = "awk"       # Or "lehmer", which draws the same numbers in every awk.
  tenants = 64
  size = 100         # Rows in a tenant.
  nodes = 8
  capacity = 800
  spare = ""         # The capacity of one more node, which starts empty, if there's to be one.
  order = "tenant"   # The order of declaring rows. Or "reversed", "interleaved" or "random".
  names = "random"   # Or "plain", for a row's number.
  start = "random"   # The rows' nodes. Or "dealt", for each node in turn.
  whole = "even"     # How whole tenants would lie. Or "packed", to fill each node, the spare first.

  # With "hub", a transaction uses a tenant's first row and two of its others. Otherwise it uses any
  # row and a partner: its neighbor in a "chain", its parent in a "tree", or a row of the same inner
  # group, whose size is drawn from a list such as "10 10 100".
  pattern = "hub"
  stray = 20         # One transaction in this many takes its last row from any tenant. 0 is never.
}

function below(count) {
  if (dice == "awk") return int(rand() * count)
  seed = seed * 16807 % 2147483647
  return seed % count
}

function swap_with_earlier(items, at,   other, held) {
  other = below(at + 1)
  held = items[at]; items[at] = items[other]; items[other] = held
}

# Either direction is fair, but each kind of dice has to keep its own to give the same workloads.
function shuffle(items,   at) {
  if (dice == "awk") {
    for (at = rows - 1; at > 0; at--) swap_with_earlier(items, at)
  } else {
    for (at = 0; at < rows; at++) swap_with_earlier(items, at)
  }
}

function strays() { return stray && below(stray) == 0 }

function whole_node(row) {
  if (whole == "even") return int(int(row / size) * nodes / tenants)
  return row < spare + 0 ? -1 : int(int((row - spare) / size) / int(capacity / size))
}

function declare_rows(   at, declared, node_at) {
  for (at = 0; at < rows; at++) {
    node_at[at] = at % nodes
    name[at] = declared[at] = at
    if (order == "interleaved") declared[at] = at % tenants * size + int(at / tenants)
    if (order == "reversed") declared[at] = rows - 1 - at
  }

  if (start == "random") shuffle(node_at)
  if (order == "random") shuffle(declared)
  if (names == "random") shuffle(name)
  for (at = 0; at < rows; at++) print "row r" name[declared[at]], "n" node_at[at], 0 > "workload"
}

function hub_transaction(   first, guest, second, third) {
  first = size * below(tenants)
  guest = strays() ? size * below(tenants) : first
  second = first + 1 + below(size - 1)

  # Only awk's dice are rolled again if they name a row twice.
  do { third = guest + 1 + below(size - 1) } while (third == second && dice == "awk")
  print "txn read r" name[first] "; read r" name[second] "; read r" name[third] > "workload"
  crossings += whole_node(first) != whole_node(third)
}

function partner(row,   at, span) {
  at = row % size
  if (strays()) return below(rows)
  if (pattern == "chain") return at ? row - 1 : row + 1
  if (pattern == "tree") return row - at + int(at / 3)
  span = spans[1 + below(span_count)]
  return row - row % span + below(span)
}

function pair_transaction(   row, other) {
  row = below(rows)
  other = partner(row)
  print "txn read r" name[row] "; read r" name[other] > "workload"
  crossings += whole_node(row) != whole_node(other)
}

END {
  srand(seed)
  rows = tenants * size
  span_count = split(pattern, spans, " ")
  for (node = 0; node < nodes; node++) print "node n" node, capacity > "workload"
  if (spare != "") print "node new", spare > "workload"
  declare_rows()
  for (txn = 0; txn < 50000; txn++) {
    if (pattern == "hub") hub_transaction(); else pair_transaction()
  }

  print crossings
}
