// The command line. This is the only module that reads or prints anything.
import cli
import io
import system
import ./driver { ClientCount }
import ./experiment
import ./history { History, Violation, check_room }
import ./network { Faults, Percent }
import ./owner { Pace }
import ./plan { MaxMoves }
import ./planner
import ./report
import ./room { ExtraRoom }
import ./simulation { Settings }
import ./workload { Workload }

// Regroups the rows of a simulated database, so that rows which are used together share a node.
type Command =
  // print the moves that would reduce a workload's crossings
  | plan(workload: cli.FileOrDash, PlanOptions)
  // plan, and make the moves while the workload runs
  | run(workload: cli.FileOrDash, Options)

data PlanOptions {
  extra_room: ExtraRoom?,  // no node may ever hold more than its capacity plus N rows
  max_moves: MaxMoves?,    // move at most M rows
}

data Options {
  clients: ClientCount = 4,  // how many transactions run at once
  pace: Pace = 1,            // the most rows each node starts moving in the background every 10 ms
  extra_room: ExtraRoom?,    // no node may ever hold more than its capacity plus N rows
  max_moves: MaxMoves?,      // move at most M rows
  loss: Percent = 0,         // percent of messages that are lost
  repeats: Percent = 0,      // percent of messages that arrive a second time, late
  lag: Percent = 0,          // percent of messages that take up to 50 ms longer
  restarts: Size = 0,        // restart a random node up to N times
  seed: Int = 1,             // the same seed gives the same faults
  history: Bool,             // also print the recorded order and the final values
}

Command is cli.Cli
PlanOptions is cli.Cli { max_moves as "--max-moves M" }
Options is cli.Cli { max_moves as "--max-moves M" }

fn Options.settings(self) -> Settings {
  faults = Faults { loss: @loss, repeats: @repeats, lag: @lag }
  Settings {
    seed: @seed,
    clients: @clients,
    pace: @pace,
    extra_room: @extra_room,
    faults,
    restarts: @restarts,
  }
}

type Failure = failed_check(Violation) | bad_input(Text) | write_failed(Text)

fn read_workload(file: cli.FileOrDash) -> Workload {
  bytes = io.reader_or_stdin(file.path()).read_all() catch e { fail Failure.bad_input("{e}") }
  text = bytes.utf8() else fail Failure.bad_input("the workload isn't UTF-8")
  workload.parse(text) catch invalid {
    fail Failure.bad_input("line {invalid.line_number}: {invalid.problem}")
  }
}

fn print(text: Str) {
  io.with_stdout(add => add(text)) catch e {
    fail Failure.write_failed("the output is incomplete: {e}")
  }
}

spec fn Command.max_moves(self) -> MaxMoves? {
  match self {
    :plan(_, options) => options.max_moves
    :run(_, options) => options.max_moves
  }
}

fn execute(command: Command) {
  // Both the plan that's printed and the one that's run are within the command's limit on moves.
  claim before report.plan_text(observed, choice) {
    if choice.accepted is some(chosen) {
      plan.is_within_moves(observed.placement, chosen.placement, command.max_moves())
    }
  }

  claim before experiment.conduct(observed, accepted, _) {
    if accepted is some(chosen) {
      plan.is_within_moves(observed.placement, chosen.placement, command.max_moves())
    }
  }

  // The report says "Checked", so it's only written for runs that ended rightly.
  claim before report.experiment_text(observed, outcome, extra_room, _) {
    last planner.make_plan(planned, planned_room, _) returned choice
      and planned_room == extra_room
      and identical(planned, observed)
      and outcome.is_right(observed, choice.accepted)
      and outcome.is_within_room(observed.capacities, extra_room)
  }

  match command {
    :plan(file, options) => {
      observed = read_workload(file)
      choice = planner.make_plan(observed, options.extra_room, options.max_moves)
      print(report.plan_text(observed, choice))
    }
    :run(file, options) => {
      observed = read_workload(file)
      choice = planner.make_plan(observed, options.extra_room, options.max_moves)
      outcome = experiment.conduct(observed, choice.accepted, options.settings()) catch violation {
        fail Failure.failed_check(violation)
      }

      print(report.plan_text(observed, choice))
      print(report.experiment_text(observed, outcome, options.extra_room, options.history))
    }
  }
}

fn report_error(exit_code: u8, message: Str) -> u8 {
  io.report(exit_code, "regroup: {system.unquoted_line(message)}")
}

// Says what went wrong, and returns the exit code.
fn report_failure(failure: Failure) -> u8 {
  match failure {
    :failed_check(violation) => report_error(1, "a run ended wrongly: {violation.message}")
    :bad_input(message) => report_error(2, message)
    :write_failed(message) => report_error(3, message)
  }
}

fn main() -> u8 {
  // No workload is known to fail the check, so no test of main can show this.
  claim (result == 1) == (History.check failed _ or check_room failed _)

  command = cli.read<Command>("regroup") catch e { return cli.report(e) }
  execute(command) catch failure { return report_failure(failure) }

  0
}
