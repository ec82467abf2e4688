// The command line, and the exit codes.
import cli
import error
import exec
import io
import net
import settings
import sockets
import unix
import ./channel { Key }
import ./coordinator { Coordinator, Ending, Policy, Positive }
import ./door { Door }
import ./joiner
import ./ledger { Ledger }
import ./processes { Jobs, JobsOrZero }
import ./protocol
import ./puzzle
import ./redo { after_redo, is_redo_of }
import ./runner { Runner }
import ./saver { Saver }
import ./state_folder { LockedFolder, StateFolder }
import ./summary
import ./tile_command

// Spreads an uneven search over several processes, and counts its solutions exactly.
type Command =
  | run(Run)                              // search with several copies of a program
  | join(Join)                            // lend this machine to a run that's listening
  | status(folder: cli.File, Status)      // print a saved search's counts
  | redo(folder: cli.File, prefix: Text)  // have the next run search a prefix again
  | tile(puzzle: cli.File)                // be a search program that counts a puzzle's tilings

data Run {
  state: cli.File,           // where the resume file is kept
  jobs: JobsOrZero?,         // how many copies to run (default: one for each CPU)
  attempts: Positive = 3,    // how many children may die on a branch on each machine
  wrap_up: Interval = 1m,    // how long a child may search before it has to report its counts
  new_command: Bool,         // resume though PROGRAM or its arguments have changed
  verbose: Bool,             // log every line to and from the children
  listen: net.Address?,      // accept guests there (port 0 picks a free one)
  key: cli.File?,            // the key that guests have to show
  lost_after: Silence = 1m,  // how long a guest, or this run, may go unheard before it's lost
  program: cli.Setting,
  arguments: cli.Rest,
}
  where (listen is none) == (key is none), "--listen and --key need each other",
    jobs != 0 or listen is not none, "-j 0 needs --listen"

data Join {
  to: settings.Peer,          // where the run is listening
  key: cli.File,              // the run's key
  jobs: Jobs?,                // how many copies to run (default: one for each CPU)
  retry_for: Duration = 10m,  // how long to go on trying to connect
  program: cli.Setting,
  arguments: cli.Rest,
}

data Status {
  tree: Bool,  // also show who owns each branch
}

type Interval = Duration where it > 0s, "has to be more than 0s"
type Silence = Duration where it >= 1s, "has to be at least 1s"

Command is cli.Cli

Run is cli.Cli {
  state as "-s --state FOLDER"
  jobs as "-j --jobs"
  verbose as "-v --verbose"
  listen as "--listen HOST:PORT"
  key as "--key FILE"
  program as "PROGRAM"
  arguments as "ARGUMENT"
}

Join is cli.Cli {
  to as "--to HOST:PORT"
  key as "--key FILE"
  jobs as "-j --jobs"
  program as "PROGRAM"
  arguments as "ARGUMENT"
}

const stop_signals: List<unix.SignalKind> = [:int, :term, :hup]

const exit_unfinished: u8 = 1
const exit_cannot_start: u8 = 2
const exit_not_saved: u8 = 3

// Every save goes through `Saver.save` or `redo`. What the children do with files is up to them.
claim never uses files except [
  files.read,
  StateFolder.create,
  StateFolder.lock,
  LockedFolder.save_port,
  Saver.save,
  redo,
  exec.start,
]

// A path may lead to another search's folder by the time that it's used, so nothing is saved by
// one.
claim before io.save(_, _, _) { false }

fn read_key(file: cli.File) -> Key {
  contents = io.read(file.path()) catch e { fail error.other("the key can't be read: {e}") }
  Key.of(contents)
    else fail error.other("the key has to have at least {channel.min_key_bytes} bytes")
}

fn open_door(address: net.Address, terms: door.Terms, folder: LockedFolder) -> Door {
  opened = Door.open(address, terms)
  folder.save_port(opened.address.port)
  Log.line("tilesplit: listening on {opened.address.address}, port {opened.address.port}")
  opened
}

fn run(options: Run) -> u8 {
  claim before LockedFolder.load(from) {
    any StateFolder.lock returned held { identical(from, held) }
  }

  // A saved search goes on from what was saved, and under its saved name.
  claim before Coordinator.new(_, start, search_name) {
    last LockedFolder.load returned loaded
      and if loaded is some(saved) {
        saved.describes(start) and search_name == saved.search_name
      } else {
        start.finished.is_empty()
      }
  }

  // It only exits with 0 if every branch is finished.
  claim before conclude(search, ending) { ending != :final or search.coordinator.ledger.is_final() }

  key = options.key.map(file => read_key(file))
  command = [Text(options.program.text())] + options.arguments.texts()
  policy = Policy {
    jobs: processes.affordable_jobs(options.jobs else Process.cpu_count()),
    branch_attempts: options.attempts,
    worker_attempts: options.attempts,
    wrap_up_after: options.wrap_up,
    is_listening: options.listen is not none,
  }

  folder = StateFolder { path: options.state.path() }
  folder.create()
  locked = folder.lock() catch io.Error { reason: :busy, .. } {
    fail error.other("another run is using {folder.path.display()}")
  }

  coordinator = if locked.load() is some(saved) {
    if saved.command != command and not options.new_command {
      fail error.other(
        "the saved search was run by {saved.command.join(" ")}. If this is the same search, add --new-command"
      )
    }

    Coordinator.new(policy, saved.restore(), saved.search_name)
  } else {
    Coordinator.new(policy, Ledger.new(), none)
  }

  var entrance: Door? = none
  if options.listen is some(address) and key is some(shared_key) {
    max_connections = processes.affordable_connections(policy.jobs)
    terms = door.Terms { key: shared_key, lost_after: options.lost_after, max_connections }
    entrance = open_door(address, terms, locked)
  }

  var search = Runner.new(
    coordinator,
    runner.Options { command, is_verbose: options.verbose },
    locked,
    entrance,
  )
  sockets.receive_signals(stop_signals, signals => {
    ending = search.run(signals)
    conclude(edit search, ending)
  })
}

// The save comes first, since a closed pipe ends the program. The counts are printed even if it
// fails.
fn conclude(edit search: Runner, ending: Ending) -> u8 {
  claim (result == 0) == (ending == :final and Runner.save returned _)
  claim io.printed()
    == if old search.coordinator.is_confirmed {
      printout(summary.counts_lines(old search.coordinator.ledger))
    } else {
      ""
    }

  var save_code: u8? = none
  search.save() catch e { save_code = report_not_saved(e) }

  if search.coordinator.is_confirmed {
    print_lines(summary.counts_lines(search.coordinator.ledger))
  }

  ending_code = report_ending(ending)
  save_code else ending_code
}

spec fn printout(lines: [Text]) -> [u8] { lines.flat_map(line => "{line}\n".bytes) }

fn print_lines(lines: [Text]) {
  claim io.printed() == printout(lines)

  for line in lines { Console.print(line) }
}

fn report_not_saved(cause: io.Error) -> u8 {
  io.report(exit_not_saved, "tilesplit: the resume file wasn't saved: {cause}")
}

fn report_ending(ending: Ending) -> u8 {
  reason: LogLine = match ending {
    :final => return 0
    :stopped => "it was stopped"
    :stuck => "the branches that are left have used up their attempts"
    :no_workers => "no worker is left"
  }

  io.report(exit_unfinished, "tilesplit: the search isn't finished: {reason}")
}

fn join(options: Join) -> u8 {
  guest = joiner.Options {
    run: options.to,
    key: read_key(options.key),
    jobs: processes.affordable_jobs(options.jobs else Process.cpu_count()),
    retry_for: options.retry_for,
    command: [Text(options.program.text())] + options.arguments.texts(),
  }

  outcome = sockets.receive_signals(stop_signals, signals => joiner.serve(guest, signals))
  io.report(outcome.exit_code, "tilesplit: {outcome.message}")
}

fn nothing_saved(folder: StateFolder) -> error.Error {
  error.other("no search is saved in {folder.path.display()}")
}

// It takes no lock, since a save replaces the whole file at once.
fn status(folder: StateFolder, options: Status) -> u8 {
  claim if succeeds {
    last StateFolder.load returned some(saved)
      and saved.restore() returns restored
      and (result == 0) == restored.is_final()
      and io.printed() is some(output)
      and printout(summary.counts_lines(restored)).is_prefix_of(output)
  }

  saved = folder.load() else fail nothing_saved(folder)
  restored = saved.restore()
  print_lines(summary.counts_lines(restored))
  if options.tree { print_lines(summary.tree_lines(saved)) }

  if restored.is_final() { 0 } else { exit_unfinished }
}

fn redo(folder: StateFolder, prefix_text: Str) -> u8 {
  claim never uses programs
  claim never uses files except [files.read, StateFolder.lock, LockedFolder.save]
  claim io.make_folders never called
  claim before LockedFolder.load(from) {
    any StateFolder.lock(wanted) returned held { wanted == folder and identical(from, held) }
  }

  // The whole job is one save, and a refusal makes none.
  claim LockedFolder.save.calls.size == Int(succeeds)
  claim before LockedFolder.save(to, snapshot) {
    (any StateFolder.lock(wanted) returned held { wanted == folder and identical(to, held) })
      and last LockedFolder.load returned some(loaded)
      and protocol.parse_prefix(prefix_text) is some(top)
      and is_redo_of(snapshot, loaded, top)
  }

  claim if succeeds {
    result == if LockedFolder.save returned _ { 0 } else { 3 }
  }

  claim if LockedFolder.save returned _ {
    any LockedFolder.save(_, snapshot) returned _ {
      snapshot.restore() returns restored
        and io.printed() == printout(summary.counts_lines(restored))
    }
  } else {
    io.printed() == ""
  }

  prefix = protocol.parse_prefix(prefix_text)
    else fail error.other("{prefix_text} isn't a prefix, such as / or /3/0/12")
  locked = folder.lock() catch e {
    if e.reason is :missing { fail nothing_saved(folder) }
    if e.reason is :busy {
      fail error.other("a run or a redo is using {folder.path.display()}")
    }

    fail e
  }

  saved = locked.load() else fail nothing_saved(folder)
  changed = after_redo(saved, prefix)
  remaining = changed.restore()

  // It's saved even if it's the same, since an earlier redo may have failed to sync it.
  locked.save(changed) catch e { return report_not_saved(e) }
  print_lines(summary.counts_lines(remaining))
  0
}

fn tile(file: Path) -> u8 {
  text = io.read_text(file)
  parsed = puzzle.parse(text) catch e {
    return io.report(
      exit_cannot_start,
      "tilesplit: {file.display()}, line {e.line_number}: {e.problem.message}",
    )
  }

  tile_command.serve(parsed) catch e { return io.report(exit_unfinished, "tilesplit: {e}") }
  0
}

fn main() -> u8 {
  command = cli.read<Command>("tilesplit") catch e { return cli.report(e) }
  match command {
    :run(options) => run(options)
    :join(options) => join(options)
    :status(folder, options) => status(StateFolder { path: folder.path() }, options)
    :redo(folder, prefix) => redo(StateFolder { path: folder.path() }, prefix)
    :tile(file) => tile(file.path())
  } catch e {
    io.report(exit_cannot_start, "tilesplit: {e}")
  }
}
