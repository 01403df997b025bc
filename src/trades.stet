// Makes room for a group of rows by sending another whole group the other way. Rows that leave one
// at a time would split their groups, which can cost more than the trade gains.
import ./draft { Draft, Change }
import ./transaction { RowId }
import ./usage { UsageGraph }
import ./workload { NodeId }

// How many groups are asked for each trade. Asking one visits all its edges, so it's only asked so
// often.
const partners_to_ask = 8
const max_asks = 32

// Groups of one size that could go from one node to another, or to any other.
data Route { from: NodeId, to: NodeId?, size: Size }

// `gain` is what the group would gain by taking its route alone, when that was last worked out.
data Partner { group: Size, gain: Int, asks: Int = 0 }

fn gains_more(a: Partner, b: Partner) -> Bool { a.gain > b.gain }

pub type Market {
  graph: read UsageGraph,
  groups: [List<RowId>],
  unranked: Map<(NodeId, Size), List<Size>>,  // Groups by their node and size.
  partners: Map<Route, Heap<Partner>> = Map(),
}

pub fn Market.new(draft: Draft, graph: UsageGraph, groups: [List<RowId>]) -> Market {
  from graph, groups

  var unranked = Map<(NodeId, Size), List<Size>>()
  for group, rows in groups {
    node = shared_node(draft, rows) else continue
    unranked.get_or_insert((node, rows.size), []).push(group)
  }

  Market { graph, groups, unranked }
}

// Most groups are never needed as partners, so they're only ranked once a trade wants their size.
fn Market.rank(edit self, draft: Draft, from: NodeId, size: Size) {
  waiting = @unranked.swap_remove((from, size)) else return
  for group in waiting {
    gains = draft.layout.joint_gains(@graph, @groups[group])
    @list(Route { from, to: none, size }, Partner { group, gain: gains.anywhere })
    for to, gain in gains.by_node {
      if to != from and gain > gains.anywhere {
        @list(Route { from, to, size }, Partner { group, gain })
      }
    }
  }
}

fn Market.list(edit self, route: Route, partner: Partner) {
  @partners.get_or_insert(route, Heap()).push(partner, gains_more)
}

// It's none unless there are several rows, all on one node.
fn shared_node(draft: Draft, rows: [RowId]) -> NodeId? {
  node = draft.layout.placement[rows[0]]
  if rows.size > 1 and rows.all(row => draft.layout.placement[row] == node) { node } else { none }
}

// Brings the rows to a node as Draft.gather does, or by a trade of at most `max_cost` moves if that
// gains more.
pub fn Market.gather(
  edit self,
  edit draft: Draft,
  rows: [RowId],
  to: NodeId,
  max_cost: Int,
) -> Change? {
  routes = @routes_back(draft, rows, to, max_cost)
  singly = try draft.gather(@graph, rows, to)
  to_beat = max(singly.gain, 0) - singly.arrival_gain
  if @likeliest(routes, to_beat) is none { return singly }

  draft.undo(@graph, singly)
  partner =
    @best_partner(edit draft, rows, routes, to_beat) else return draft.gather(@graph, rows, to)
  draft.trade(@graph, rows, @groups[partner])
}

// The routes of the groups that could trade places with these rows, if `full` lacks room for them.
fn Market.routes_back(
  edit self,
  draft: Draft,
  rows: [RowId],
  full: NodeId,
  max_cost: Int,
) -> List<Route> {
  vacated = shared_node(draft, rows) else return []
  needed = rows.size - draft.layout.room[full]
  if needed <= 0 or not draft.can_trade(vacated, full) { return [] }

  // A partner may be up to twice as large, so that the work is in proportion to the rows.
  largest = min(rows.size + min(draft.layout.room[vacated], rows.size), max_cost - rows.size)
  var routes = List<Route>()
  for size in needed..=largest {
    @rank(draft, full, size)
    routes.push(Route { from: full, to: vacated, size })
    routes.push(Route { from: full, to: none, size })
  }

  routes.filter(route => @partners.has(route))
}

// The route whose best partner would gain most, if that's more than `to_beat`.
fn Market.likeliest(self, routes: [Route], to_beat: Int) -> Route? {
  var best: Route? = none, most = to_beat
  for route in routes {
    if @partners[route].peek() is some(partner) and partner.gain > most {
      best = route
      most = partner.gain
    }
  }

  best
}

// The group that gains most by leaving once the rows have come, if that's more than `to_beat`. The
// draft ends as it began.
fn Market.best_partner(
  edit self,
  edit draft: Draft,
  rows: [RowId],
  routes: [Route],
  to_beat: Int,
) -> Size? {
  var best: Size? = none, most = to_beat, asked = List<(Route, Partner)>()
  while asked.size < partners_to_ask and @likeliest(routes, most) is some(route) {
    var partner = @partners[route].pop(gains_more) else panic("the likeliest route has a partner")
    leaving = @groups[partner.group]
    if partner.asks == max_asks or shared_node(draft, leaving) != route.from { continue }

    // Its neighbors may have moved since it was ranked.
    partner.asks += 1
    gain = draft.layout.joint_gain(@graph, leaving, route.to)
    if gain < partner.gain {
      @list(route, Partner { ..partner, gain })
      continue
    }

    asked.push((route, partner))
    change = draft.trade(@graph, rows, leaving)
    draft.undo(@graph, change)
    if change.gain - change.arrival_gain > most {
      best = partner.group
      most = change.gain - change.arrival_gain
    }
  }

  for (route, partner) in asked { @list(route, partner) }
  best
}
