// The text that the commands print.
import unicode
import ./crossings
import ./experiment { Experiment, Trial }
import ./history { History }
import ./meter { Meter }
import ./network
import ./plan { Plan }
import ./planner { Choice }
import ./room { ExtraRoom }
import ./workload { Workload }

pub fn plan_text(workload: Workload, choice: Choice) -> Text {
  before = choice.accepted?.crossings_before
    else crossings.total(workload.transactions, workload.placement)
  var text = "Crossings: {before} before, {choice.accepted?.crossings_after else before} after\n"
  if choice.crossings_with_room is some(fewer) {
    text += "Crossings with one row of extra room: {fewer}\n"
  }

  if choice.crossings_unlimited is some(fewer) {
    text += "Crossings with no limit on moves: {fewer}\n"
  }

  chosen = choice.accepted
    else return text + "No plan: none was found that fits and has fewer crossings.\n"
  text += "Plan: {counted(chosen.moves.size, "move")}\n"
  nodes = workload.node_names
  for move in chosen.moves {
    text += "  {workload.row_names[move.row]}: {nodes[move.from]} -> {nodes[move.to]}\n"
  }

  text + "\n" + node_table(workload, chosen)
}

fn node_table(workload: Workload, chosen: Plan) -> Text {
  before = plan.rows_per_node(workload.placement, workload.capacities.size)
  after = plan.rows_per_node(chosen.placement, workload.capacities.size)
  var rows: List<List<Text>> = [["Node", "Capacity", "Rows before", "Rows after"]]
  for node, name in workload.node_names {
    rows.push([name, "{workload.capacities[node]}", "{before[node]}", "{after[node]}"])
  }

  unicode.format_table(rows, [:left, :right, :right, :right])
}

// The details are those of the run in which rows moved, if there was one.
pub fn experiment_text(
  workload: Workload,
  outcome: Experiment,
  extra_room: ExtraRoom?,
  with_history: Bool,
) -> Text {
  match outcome {
    :unmoved(only) => "\n"
      + latency_table([timing("unmoved", only)])
      + "\nDelay caused by moving: none\n"
      + trial_text(workload, only, with_history)
    :moved(before, during, after) => {
      timings = [timing("before", before), timing("moving", during), timing("after", after)]
      "\n"
        + latency_table(timings)
        + "\n"
        + moving_text(workload, during.meter, extra_room)
        + trial_text(workload, during, with_history)
    }
  }
}

fn latency_table(timings: [List<Text>]) -> Text {
  var rows: List<List<Text>> = [["Run", "Mean latency", "Slowest"]]
  rows.extend(timings)
  unicode.format_table(rows, [:left, :right, :right])
}

fn timing(name: Str, trial: Trial) -> List<Text> {
  slowest = trial.latencies.max() else return [name, "-", "-"]
  mean = F64(trial.latencies.sum()) / F64(trial.latencies.size)
  [name, "{mean.to_fixed(2)} ms", "{slowest} ms"]
}

fn moving_text(workload: Workload, meter: Meter, extra_room: ExtraRoom?) -> Text {
  delays = meter.delays.values().filter(delay => delay > 0)
  var text = "Delay caused by moving: "
  text += if delays.max() is some(longest) {
    "{delays.sum()} ms in all, over {counted(delays.size, "transaction")}, at most {longest} ms\n"
  } else {
    "none\n"
  }

  pulled = meter.arrivals.count((_, arrival) => arrival.cause == :pull)
  finished_at =
    meter.arrivals.map((_, arrival) => arrival.time).max() else panic("a plan has a move")
  text += "Rows moved: {pulled} pulled early, {meter.arrivals.size - pulled} in the background, the last at {finished_at} ms\n"
  text += "Late copies ignored: {meter.ignored_copies}\n"
  if extra_room is not none {
    text += "Pulls put off for lack of room: {meter.put_off.size}\n"
  }

  for node, capacity in workload.capacities {
    if meter.peak_rows.get(node) is some(peak) and peak > capacity {
      text += "Extra room used while moving: {counted(peak - capacity, "row")} on {workload.node_names[node]}\n"
    }
  }

  text
}

fn trial_text(workload: Workload, trial: Trial, with_history: Bool) -> Text {
  network.Traffic { sent, lost, repeated, lagged } = trial.traffic
  records = trial.history.records
  aborted = records.count(record => record.decision.abort is not none)
  var text = "Messages: {sent} sent, {lost} lost, {repeated} repeated, {lagged} lagged\n"
  text += "Restarts: {trial.restarts}\n"
  text += "Transactions: {records.size - aborted} committed, {aborted} aborted\n"
  text += "Checked: the final values match running them one at a time in their recorded order.\n"
  if with_history { text += history_text(workload, trial.history) }
  text
}

// Transactions are numbered from 1, in the workload's order.
fn history_text(workload: Workload, history: History) -> Text {
  var text = "\nRecorded order:\n"
  for record in history.records {
    text += "  txn {record.id + 1} "
    if record.decision.abort is some(abort) {
      text += "aborted: {abort.reason}\n"
    } else {
      rows = workload.transactions[record.id].rows
      values = rows.map(row => "{workload.row_names[row]}={record.decision.values[row]}")
      text += "committed: {values.join(" ")}\n"
    }
  }

  text += "\nFinal values:\n"
  for row in history.rows {
    text += "  {workload.row_names[row.id]}={row.value} on {workload.node_names[row.node]}\n"
  }

  text
}

// Unlike `with_noun`, this writes no commas, as with the report's other numbers.
fn counted(count: Int, noun: Str) -> Text {
  if count == 1 { "1 {noun}" } else { "{count} {noun}s" }
}
