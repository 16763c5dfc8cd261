// The command that drives the library. It reads a hub's day as JSON, and prints the plan.
import cli
import io
import json
import system
import ./hub
import ./outlook { PenaltyTooLarge }
import ./pins { BadPin }
import ./planner
import ./report { Report }
import ./spelling { Duplicate }

// Divides a support hub's agents among its clients' language queues.
data Options {
  file: cli.File?,                        // the hub's queues and agents (default: standard input)
  json: Bool,                             // print the plan as JSON
  effort: Size = planner.default_effort,  // how long to search for the lowest penalty
}

Options is cli.Cli { file as "FILE" }

fn read_and_plan(options: Options) -> Report {
  claim if succeeds {
    any hub.read_json(_) returned given { result == report.for_hub(given, options.effort) }
  }

  supplied = hub.read_json(io.reader_or_stdin(options.file?.path()).read_all())
  report.for_hub(supplied, options.effort)
}

fn complain(exit_code: u8, message: Str) -> u8 {
  io.report(exit_code, "share-agents: {system.unquoted_line(message)}")
}

fn main() -> u8 {
  // Once it has a report, it prints all of it and nothing else, or doesn't exit with 0.
  claim every read_and_plan(given) returned made {
    result != 0 or io.printed() == if given.json { made.json() + "\n" } else { made.text() }
  }

  options = cli.read<Options>("share-agents") catch e { return cli.report(e) }
  planned = read_and_plan(options) catch e {
    return match e {
      json.Error(_) | Duplicate(_) | BadPin(_) | PenaltyTooLarge(_) => complain(1, "{e}")
      io.Error(_) => complain(2, "{e}")
    }
  }

  output = if options.json { planned.json() + "\n" } else { planned.text() }
  io.with_stdout(add => add(output)) catch e { return complain(3, "the output is incomplete: {e}") }
  0
}
