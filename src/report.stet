// The text that the commands print.
import unicode
import ./crossings
import ./plan { Plan }
import ./workload { Workload }

pub fn plan_text(workload: Workload, accepted: Plan?) -> Text {
  some(chosen) = accepted else {
    before = crossings.total(workload.transactions, workload.placement)
    return "Crossings: {before} before, {before} after\nNo plan: none was found that fits and has fewer crossings.\n"
  }

  var text = "Crossings: {chosen.crossings_before} before, {chosen.crossings_after} after\n"
  text += "Plan: {chosen.moves.size.with_noun("move", "moves")}\n"
  nodes = workload.node_names
  for move in chosen.moves {
    text += "  {workload.row_names[move.row]}: {nodes[move.from]} -> {nodes[move.to]}\n"
  }

  text + "\n" + node_table(workload, chosen)
}

fn node_table(workload: Workload, chosen: Plan) -> Text {
  before = plan.rows_per_node(workload.placement, workload.capacities.size)
  after = plan.rows_per_node(chosen.placement, workload.capacities.size)
  var rows: List<List<Text>> = [["Node", "Capacity", "Rows before", "Rows after"]]
  for node, name in workload.node_names {
    rows.push([name, "{workload.capacities[node]}", "{before[node]}", "{after[node]}"])
  }

  unicode.format_table(rows, [:left, :right, :right, :right])
}
