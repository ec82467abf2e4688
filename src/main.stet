// The command line, and the exit codes.
import cli
import error
import exec
import io
import sockets
import unix
import ./coordinator { Coordinator, Ending, Policy, Positive }
import ./ledger { Ledger }
import ./processes
import ./puzzle
import ./runner { Runner }
import ./state_folder { StateFolder }
import ./summary
import ./tile_command

// Spreads an uneven search over several processes, and counts its solutions exactly.
type Command =
  | run(Run)                          // search with several copies of a program
  | status(folder: cli.File, Status)  // print a saved search's counts
  | tile(puzzle: cli.File)            // be a search program that counts a puzzle's tilings

data Run {
  state: cli.File,         // where the resume file is kept
  jobs: Jobs?,             // how many copies to run (default: one for each CPU)
  attempts: Positive = 3,  // how many children may die on a branch before it's set aside
  wrap_up: Interval = 1m,  // how long a child may search before it has to report its counts
  new_command: Bool,       // resume though PROGRAM or its arguments have changed
  verbose: Bool,           // log every line to and from the children
  program: cli.Setting,
  arguments: cli.Rest,
}

data Status {
  tree: Bool,  // also show who owns each branch
}

type Jobs = Int where 1 <= it <= 4_194_304  // Linux can't have more processes than this.
type Interval = Duration where it > 0s, "has to be more than 0s"

Command is cli.Cli

Run is cli.Cli {
  state as "-s --state FOLDER"
  jobs as "-j --jobs"
  verbose as "-v --verbose"
  program as "PROGRAM"
  arguments as "ARGUMENT"
}

const exit_unfinished: u8 = 1
const exit_cannot_start: u8 = 2
const exit_not_saved: u8 = 3

// Every save goes through `Runner.save`. What the children do with files is up to them.
claim never uses files except [files.read, StateFolder.lock, Runner.save, exec.start]

fn run(options: Run) -> u8 {
  claim before StateFolder.load(folder) { StateFolder.lock(folder) returned _ }

  // A saved search goes on from what was saved, and under its saved name.
  claim before Coordinator.new(_, start, search_name) {
    last StateFolder.load returned loaded
      and if loaded is some(saved) {
        saved.describes(start) and search_name == saved.search_name
      } else {
        start.finished.is_empty()
      }
  }

  // It only exits with 0 if every branch is finished.
  claim before conclude(search, ending) { ending != :final or search.coordinator.ledger.is_final() }

  command = [Text(options.program.text())] + options.arguments.texts()
  policy = Policy {
    jobs: processes.affordable_jobs(options.jobs else Process.cpu_count()),
    attempts: options.attempts,
    wrap_up_after: options.wrap_up,
  }

  folder = StateFolder { path: options.state.path() }
  _lock = folder.lock() catch io.Error { reason: :busy, .. } {
    fail error.other("another run is using {folder.path.display()}")
  }

  coordinator = if folder.load() is some(saved) {
    if saved.command != command and not options.new_command {
      fail error.other(
        "the saved search was run by {saved.command.join(" ")}. If this is the same search, add --new-command"
      )
    }

    Coordinator.new(policy, saved.restore(), saved.search_name)
  } else {
    Coordinator.new(policy, Ledger.new(), none)
  }

  var search =
    Runner.new(coordinator, runner.Options { command, folder, is_verbose: options.verbose })
  sockets.receive_signals([:int, :term, :hup], signals => {
    ending = search.run(signals)
    conclude(edit search, ending)
  })
}

// The save comes first, since a closed pipe ends the program. The counts are printed even if it
// fails.
fn conclude(edit search: Runner, ending: Ending) -> u8 {
  claim (result == 0) == (ending == :final and Runner.save returned _)
  claim io.printed()
    == if old search.coordinator.is_confirmed {
      printout(summary.counts_lines(old search.coordinator.ledger))
    } else {
      ""
    }

  var save_code: u8? = none
  search.save() catch e {
    save_code = io.report(exit_not_saved, "tilesplit: the resume file wasn't saved: {e}")
  }

  if search.coordinator.is_confirmed {
    print_lines(summary.counts_lines(search.coordinator.ledger))
  }

  ending_code = report_ending(ending)
  save_code else ending_code
}

spec fn printout(lines: [Text]) -> [u8] { lines.flat_map(line => "{line}\n".bytes) }

fn print_lines(lines: [Text]) {
  claim io.printed() == printout(lines)

  for line in lines { Console.print(line) }
}

fn report_ending(ending: Ending) -> u8 {
  reason: LogLine = match ending {
    :final => return 0
    :stopped => "it was stopped"
    :stuck => "the branches that are left have used up their attempts"
    :no_workers => "no worker is left"
  }

  io.report(exit_unfinished, "tilesplit: the search isn't finished: {reason}")
}

// It takes no lock, since a save replaces the whole file at once.
fn status(folder: StateFolder, options: Status) -> u8 {
  claim if succeeds {
    last StateFolder.load returned some(saved)
      and saved.restore() returns restored
      and (result == 0) == restored.is_final()
      and io.printed() is some(output)
      and printout(summary.counts_lines(restored)).is_prefix_of(output)
  }

  saved = folder.load() else fail error.other("no search is saved in {folder.path.display()}")
  restored = saved.restore()
  print_lines(summary.counts_lines(restored))
  if options.tree { print_lines(summary.tree_lines(saved)) }

  if restored.is_final() { 0 } else { exit_unfinished }
}

fn tile(file: Path) -> u8 {
  text = io.read_text(file)
  parsed = puzzle.parse(text) catch e {
    return io.report(
      exit_cannot_start,
      "tilesplit: {file.display()}, line {e.line_number}: {e.problem.message}",
    )
  }

  tile_command.serve(parsed) catch e { return io.report(exit_unfinished, "tilesplit: {e}") }
  0
}

fn main() -> u8 {
  command = cli.read<Command>("tilesplit") catch e { return cli.report(e) }
  match command {
    :run(options) => run(options)
    :status(folder, options) => status(StateFolder { path: folder.path() }, options)
    :tile(file) => tile(file.path())
  } catch e {
    io.report(exit_cannot_start, "tilesplit: {e}")
  }
}
