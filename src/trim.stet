// Cuts a placement down to a number of moves, by sending back the rows whose moves gain least.
import ./layout { Layout }
import ./plan { MaxMoves, Move }
import ./transaction { RowId }
import ./usage { UsageGraph }
import ./workload { Placement }

// Losses are worked out again each time that one part in this many of the excess has gone back.
const parts = 4

// `loss` is the crossings that leaving out the move would add.
data Rated { move: Move, loss: F64 }

// The layout has to fit, and still does afterward. The `favored` rows are the last to go back.
pub fn to_limit(
  edit layout: Layout,
  graph: UsageGraph,
  original: Placement,
  max_moves: MaxMoves,
  favored: Set<RowId> = Set(),
) {
  var moves = plan.moves_between(original, layout.placement)
  while moves.size > max_moves {
    rated = moves.map(move => {
      if favored.has(move.row) { return Rated { move, loss: F64.infinity() } }
      Rated { move, loss: F64(-layout.gain(graph, move.row, move.from)) }
    })

    send_back(edit layout, graph, rated, (moves.size - max_moves).ceil_div(parts))
    moves.retain(move => layout.placement[move.row] != move.from)
  }
}

// Sends back at least `count` rows. One that finds its old node full sends back a row that had
// moved there, and so on until one finds room.
fn send_back(edit layout: Layout, graph: UsageGraph, rated: [Rated], count: Int) {
  var arrivals = List.filled(layout.room.size, List<Rated>())
  for each in rated.sorted_by(each => -each.loss) { arrivals[each.move.to].push(each) }

  cheapest_first = rated.sorted_by(each => {
    if layout.room[each.move.from] > 0 { return each.loss }
    displaced = arrivals[each.move.from].last() else panic("a row has taken this one's place")
    (each.loss + displaced.loss) / 2.0
  })

  var sent = 0
  for first in cheapest_first {
    if sent >= count { return }

    var move = first.move
    while layout.placement[move.row] != move.from {
      home = move.from
      layout.move(graph, move.row, home)
      sent += 1
      while layout.room[home] < 0 and layout.placement[move.row] == move.from {
        move = arrivals[home].pop()?.move else panic("a node has room for its own rows")
      }
    }
  }
}
