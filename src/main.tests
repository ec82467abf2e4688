// Runs the real main on a simulated machine, for the tests in end_to_end/, which has a file for
// each feature. The scripts in test/ use real processes.
import exec { Script, ScriptStep }
import tasks
import time
import server/scenarios { HostProcess, host, run_command, start_command }
import ./branch { Prefix }
import ./protocol { Order }

with scenarios

pub const the_key = "exactly 16 bytes"

// A program that has no script is played by `other_programs`.
pub fn with_tool(
  files: [(Str, [u8])] = [],
  other_programs: concurrent fn(Str) -> u8 = scenarios.no_other_programs,
  scene: fn(),
) {
  scenarios.run(
    main,
    autostart: false,
    files: files + [("key", the_key.bytes)],
    other_programs: other_programs,
    scene,
  )
}

// A child that waits for each line that begins with "< ", and prints the others as they are, except
// that one such as "~ 3s" sleeps. Then it exits, unless the last is "...", which first waits for
// its input to end.
pub fn script(lines: [Str], exit_code: Int = 9) -> Script {
  steps = lines.map(line => {
    if line == "..." { return ScriptStep.read_to_end }
    if line.strip_prefix("~ ") is some(pause) {
      return :sleep(time.parse_duration(pause) else panic("{pause} isn't a duration"))
    }

    if line.strip_prefix("< ") is some(order) { :read_until("{order}\n") } else { :stdout(line) }
  })

  Script { steps, code: exit_code }
}

pub fn next_child(lines: [Str], exit_code: Int = 9) {
  Exec.register_once("prog", script(lines, exit_code))
}

pub fn next_guest_child(lines: [Str]) { Exec.register_once("helper", script(lines)) }

// Plays a search program that prints what `answer` returns for each branch, and dies at a none.
pub fn answer_searches(search_name: Str, answer: fn(Prefix, [Prefix]) -> Text?) -> u8 {
  Console.print("ready {search_name}")
  io.each_stdin_line(line => {
    some(:search(prefix, skipped)) = Order.parse(line) else return
    Console.print(answer(prefix, skipped) else fail error.other("it can't search that"))
  }) catch _ {
    return 1
  }

  0
}

pub fn expect_total(process: HostProcess, total: Int) {
  expect process.wait_for_exit(2m) == 0 and process.stdout() == "final\nn={total}\n"
}

// Leaves a search in d that has counted 2, and has /1 still to do.
pub fn interrupted_run(signal: unix.SignalKind = :int) {
  next_child(["ready s\n", "< wrap-up", "give /1\ndone / a=2\n", "..."])
  process = start_command("run -s d -j 1 prog")
  _ = tasks.sleep(1s)
  process.signal(signal)
  expect process.wait_for_exit(1s) == 1 and process.stdout() == "partial\na>=2\n"
}

pub fn listening(options: Str) -> Text { "run -s d --listen 0.0.0.0:7000 --key key {options} prog" }

pub fn start_guest(
  options: Str = "-j 1",
  machine: Str = "node",
  key: Str = the_key,
) -> HostProcess {
  host(machine).write_file("key", key)
  host(machine).start_command("join --to server:7000 --key key {options} helper")
}

// The run's own child hands over /0, and keeps / for 30 s. Then it goes on with `later`.
pub fn start_host(options: Str = "", later: [Str] = []) -> HostProcess {
  first: List<Str> = ["ready s\n", "< search /", "give /0\n", "~ 30s", "done / n=1\n"]
  next_child(first + later + ["..."])
  process = start_command(listening("-j 1 {options}"))
  _ = tasks.sleep(100ms)
  process
}

test "an option that's out of range is refused before anything starts" {
  with_tool(() => {
    for option in ["-j 0", "-j 9223372036854775807", "--attempts 0", "--wrap-up 0s"] {
      expect run_command("run -s d {option} prog").exit_code == 2
    }

    expect Exec.calls.is_empty()
  })
}
