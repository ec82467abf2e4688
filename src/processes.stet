// How children are started and ended, and how many there's room for.
import children { Children }
import exec
import system
import unix
import ./ledger { WorkerId }

// How long children have to wrap up after a signal, and to exit once their input is closed.
pub const wrap_up_grace = 10s
const exit_grace = 1s

// A closing terminal sends its signal twice, and so does timeout(1). That isn't a second request.
pub const signal_echo = 200ms

// A child takes two pipes, and three descriptors that watch it. The spare ones are for saves, the
// runtime and any that were inherited.
const files_per_child = 5
const spare_files = 64

// A listening run takes these from the spare ones if it has to.
const min_connections = 8

const max_processes = 4_194_304  // Linux can't have more.
pub type Jobs = Int where 1 <= it <= max_processes
pub type JobsOrZero = Int where 0 <= it <= max_processes

// Children that took every descriptor would keep the search from being saved.
pub fn affordable_jobs(wanted: Size) -> Size {
  :ok(max_files, _) = Process.resource_limit(:files) else return wanted
  room = max((max_files - spare_files) / files_per_child, 1)
  if wanted <= room { return wanted }
  Log.line("tilesplit: using {room} of {wanted} jobs, as only {max_files} files can be open")
  room
}

// So would connections.
pub fn affordable_connections(jobs: Size) -> Int {
  :ok(max_files, _) = Process.resource_limit(:files) else return system.no_limit
  max(max_files - spare_files - max(jobs, 1) * files_per_child, min_connections)
}

// The time that children have after a signal.
pub type Grace { began: MonotonicTime, pub readonly ends: MonotonicTime }

pub fn Grace.new(now: MonotonicTime) -> Grace { Grace { began: now, ends: now + wrap_up_grace } }

// Another signal ends it, unless that's an echo of the first.
pub fn Grace.note_signal(edit self, now: MonotonicTime) {
  if now - @began >= signal_echo { @ends = min(@ends, now) }
}

// Returns the child's process id, or none if it couldn't start. `children` then reports an exit.
pub fn start(edit children: Children<WorkerId>, id: WorkerId, command: [Text]) -> Int? {
  options = exec.Start {
    input: :pipe,
    output: :pipe,
    error: :inherit,
    // A tree doesn't get the terminal's Ctrl-C, so the child can still wrap up. All that it started
    // is killed when it dies, or when this program does.
    group: :tree(0s),
  }

  started = exec.start(exec.any_program(command[0], command[1..]), options)
  pid: Int? = if started is :started(child) { Exec.pid(child) } else { none }
  if not children.add(id, started) { panic("a worker is only started while it has no child") }
  pid
}

pub fn describe(status: exec.ExitStatus) -> LogLine {
  match status {
    :exited(code) => "exited with code {code}"
    :killed(signal) => "was killed by signal {signal}"
    :not_runnable => "couldn't start (not a program)"
    :failed(cause) => "couldn't start ({cause})"
    :needs_terminal => "needed the terminal"
    :timed_out | :too_large | :canceled => "was stopped"
  }
}

pub fn dismiss(edit children: Children<WorkerId>, id: WorkerId) {
  children.close(id)
  children.set_time_limit(id, exit_grace)
}

pub fn dismiss_all(edit children: Children<WorkerId>, ids: [WorkerId]) {
  for id in ids { dismiss(edit children, id) }
  while not children.is_empty() {
    children.wait()
    _ = children.next()
  }
}
