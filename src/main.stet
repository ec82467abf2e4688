// The command line, and the exit codes.
import cli
import io
import sockets
import unix
import ./coordinator { Coordinator, Ending, Policy, Positive }
import ./ledger { Ledger }
import ./puzzle
import ./runner { Runner }
import ./summary
import ./tile_command

// Spreads an uneven search over several processes, and counts its solutions exactly.
type Command =
  | run(Run)                // search with several copies of a program
  | tile(puzzle: cli.File)  // be a search program that counts a puzzle's tilings

data Run {
  jobs: Positive?,         // how many copies to run (default: one for each CPU)
  attempts: Positive = 3,  // how many children may die on a branch before it's set aside
  wrap_up: Interval = 1m,  // how long a child may search before it has to report its counts
  verbose: Bool,           // log every line to and from the children
  program: cli.Setting,
  arguments: cli.Rest,
}

type Interval = Duration where it > 0s, "has to be more than 0s"

Command is cli.Cli

Run is cli.Cli {
  jobs as "-j --jobs"
  verbose as "-v --verbose"
  program as "PROGRAM"
  arguments as "ARGUMENT"
}

const exit_unfinished: u8 = 1
const exit_cannot_start: u8 = 2

fn run(options: Run) -> u8 {
  command = [Text(options.program.text())] + options.arguments.texts()
  policy = Policy {
    jobs: options.jobs else Process.cpu_count(),
    attempts: options.attempts,
    wrap_up_after: options.wrap_up,
  }

  var search = Runner.new(Coordinator.new(policy, Ledger.new(), none), runner.Options {
    command,
    is_verbose: options.verbose,
  })

  ending = sockets.receive_signals([:int, :term, :hup], signals => search.run(signals))
  if search.coordinator.is_confirmed {
    for line in summary.counts_lines(search.coordinator.ledger) { Console.print(line) }
  }

  report_ending(ending)
}

fn report_ending(ending: Ending) -> u8 {
  reason: LogLine = match ending {
    :final => return 0
    :stopped => "it was stopped"
    :stuck => "the branches that are left have used up their attempts"
    :no_workers => "the search program won't stay running"
  }

  io.report(exit_unfinished, "tilesplit: the search isn't finished: {reason}")
}

fn tile(file: Path) -> u8 {
  text = io.read_text(file) catch e { return io.report(exit_cannot_start, "tilesplit: {e}") }
  parsed = puzzle.parse(text) catch e {
    return io.report(
      exit_cannot_start,
      "tilesplit: {file.display()}, line {e.line_number}: {e.problem.message}",
    )
  }

  tile_command.serve(parsed) catch e { return io.report(exit_unfinished, "tilesplit: {e}") }
  0
}

fn main() -> u8 {
  command = cli.read<Command>("tilesplit") catch e { return cli.report(e) }
  match command {
    :run(options) => run(options)
    :tile(file) => tile(file.path())
  }
}
