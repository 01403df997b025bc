// The command line. This is the only module that reads or prints anything.
import cli
import io
import system
import ./planner
import ./report
import ./workload { Workload }

// Regroups the rows of a simulated database, so that rows which are used together share a node.
type Command =
  | plan(workload: cli.FileOrDash)  // print the moves that would reduce a workload's crossings

Command is cli.Cli

type Failure = bad_input(Text) | write_failed(Text)

fn read_workload(file: cli.FileOrDash) -> Workload {
  bytes = io.reader_or_stdin(file.path()).read_all() catch e { fail Failure.bad_input("{e}") }
  text = bytes.utf8() else fail Failure.bad_input("the workload isn't UTF-8")
  workload.parse(text) catch invalid {
    fail Failure.bad_input("line {invalid.line_number}: {invalid.problem}")
  }
}

fn print(text: Str) {
  io.with_stdout(add => add(text)) catch e {
    fail Failure.write_failed("the output is incomplete: {e}")
  }
}

fn execute(command: Command) {
  match command {
    :plan(file) => {
      observed = read_workload(file)
      print(report.plan_text(observed, planner.make_plan(observed)))
    }
  }
}

fn report_error(exit_code: u8, message: Str) -> u8 {
  io.report(exit_code, "regroup: {system.unquoted_line(message)}")
}

fn main() -> u8 {
  command = cli.read<Command>("regroup") catch e { return cli.report(e) }
  execute(command) catch failure {
    return match failure {
      :bad_input(message) => report_error(2, message)
      :write_failed(message) => report_error(3, message)
    }
  }

  0
}
