// Runs the real main on a simulated machine, for the tests in end_to_end/, which has a file for
// each feature. The scripts in test/ use real processes.
import exec { Script, ScriptStep }
import random
import streams
import tasks
import time
import server/scenarios {
  HostProcess, heal_network, host, main_host, partition, read_file, run_command, set_disk_fault,
  start_command, write_file,
}
import ./branch { Prefix }
import ./protocol { Order }
import ./tiler { Tiler }

with scenarios

pub const the_key = "exactly 16 bytes"

// A program that has no script is played by `other_programs`.
pub fn with_tool(
  files: [(Str, [u8])] = [],
  other_programs: concurrent fn(Str) -> u8 = scenarios.no_other_programs,
  scene: fn(),
) {
  scenarios.run(
    main,
    autostart: false,
    files: files + [("key", the_key.bytes)],
    other_programs: other_programs,
    scene,
  )
}

// A child that waits for each line that begins with "< ", and prints the others as they are, except
// that one such as "~ 3s" sleeps. Then it exits, unless the last is "...", which first waits for
// its input to end.
pub fn script(lines: [Str], exit_code: Int = 9) -> Script {
  steps = lines.map(line => {
    if line == "..." { return ScriptStep.read_to_end }
    if line.strip_prefix("~ ") is some(pause) {
      return :sleep(time.parse_duration(pause) else panic("{pause} isn't a duration"))
    }

    if line.strip_prefix("< ") is some(order) { :read_until("{order}\n") } else { :stdout(line) }
  })

  Script { steps, code: exit_code }
}

pub fn next_child(lines: [Str], exit_code: Int = 9) {
  Exec.register_once("prog", script(lines, exit_code))
}

pub fn next_guest_child(lines: [Str]) { Exec.register_once("helper", script(lines)) }

// Plays a search program that prints what `answer` returns for each branch, and dies at a none.
pub fn answer_searches(search_name: Str, answer: fn(Prefix, [Prefix]) -> Text?) -> u8 {
  Console.print("ready {search_name}")
  io.each_stdin_line(line => {
    some(:search(prefix, skipped)) = Order.parse(line) else return
    Console.print(answer(prefix, skipped) else fail error.other("it can't search that"))
  }) catch _ {
    return 1
  }

  0
}

pub fn expect_total(process: HostProcess, total: Int) {
  expect process.wait_for_exit(2m) == 0 and process.stdout() == "final\nn={total}\n"
}

// Leaves a search in d that has counted 2, and has /1 still to do.
pub fn interrupted_run(signal: unix.SignalKind = :int) {
  next_child(["ready s\n", "< wrap-up", "give /1\ndone / a=2\n", "..."])
  process = start_command("run -s d -j 1 prog")
  _ = tasks.sleep(1s)
  process.signal(signal)
  expect process.wait_for_exit(1s) == 1 and process.stdout() == "partial\na>=2\n"
}

pub fn listening(options: Str) -> Text { "run -s d --listen 0.0.0.0:7000 --key key {options} prog" }

pub fn start_guest(
  options: Str = "-j 1",
  machine: Str = "node",
  key: Str = the_key,
) -> HostProcess {
  host(machine).write_file("key", key)
  host(machine).start_command("join --to server:7000 --key key {options} helper")
}

// The run's own child hands over /0, and keeps / for 30 s. Then it goes on with `later`.
pub fn start_host(options: Str = "", later: [Str] = []) -> HostProcess {
  first: List<Str> = ["ready s\n", "< search /", "give /0\n", "~ 30s", "done / n=1\n"]
  next_child(first + later + ["..."])
  process = start_command(listening("-j 1 {options}"))
  _ = tasks.sleep(100ms)
  process
}

test "an option that's out of range is refused before anything starts" {
  with_tool(() => {
    for option in ["-j 0", "-j 9223372036854775807", "--attempts 0", "--wrap-up 0s"] {
      expect run_command("run -s d {option} prog").exit_code == 2
    }

    expect Exec.calls.is_empty()
  })
}

test "a listening run needs a key, an address that it can use and a second to hear from a guest" {
  with_tool(() => {
    write_file("short", "just 15 bytes!\n")
    _taken = net.listen("127.0.0.1", 7001)
    (options, complaint) = each(
      ("--listen 127.0.0.1:0", "need each other"),
      ("--key key", "need each other"),
      ("--listen 127.0.0.1:0 --key short", "the key has to have at least 16 bytes"),
      ("--listen 127.0.0.1:0 --key absent", "the key can't be read"),
      ("--listen 127.0.0.1:0 --key key --lost-after 999ms", "at least 1s"),
      ("--listen 127.0.0.1:7001 --key key", "can't listen"),
    )
    result = run_command("run -s d {options} ./missing")
    expect result.exit_code == 2 and result.stdout == "" and result.stderr.contains(complaint)
    expect Exec.calls.is_empty()
  })
}

test "a listening run gives its port, and still fails at once on a mistyped command" {
  with_tool(() => {
    Exec.only_scripts = true
    process = start_command("run -s d -j 1 --listen 127.0.0.1:0 --key key ./missing")
    expect process.wait_for_exit(200ms) == 1 and process.stdout() == ""
    port = read_file("d/port")?.strip_suffix("\n")?.to_int() else 0
    expect port > 0 and process.stderr().contains("port {port}\n")
    expect process.stderr().contains("no worker is left")
  })
}

// These bytes make a nonce, and then the start of a long record.
fn dribble(connection: net.Conn, time: Duration, pause: Duration) {
  until = Clock.monotonic() + time
  while Clock.monotonic() < until and tasks.sleep(pause) is :woke {
    _ = Net.write_some(connection, "0")
  }
}

test "a stranger is only greeted, and is dropped after 5 s even if it keeps talking" {
  with_tool(() => {
    next_child(["ready s\n", "..."])
    process = start_command(listening("-j 1"))
    _ = tasks.sleep(1s)
    stranger = net.connect("127.0.0.1", 7000)
    stranger.add("tilesplit 1\n")
    pause = each(5ms, 100ms)
    dribble(stranger, 4800ms, pause)

    var heard = List<u8>()
    expect Net.read_some(stranger, edit heard, 1000) is :ok(44)
    expect Net.read_some(stranger, edit heard, 1000) is :ok(0)
    tasks.cancel_when(
      () => dribble(stranger, 300ms, pause),
      () => { _ = Net.wait_for_close(stranger) },
    )
    expect Net.read_some(stranger, edit heard, 1000) is :closed
    expect process.stderr().lines().size == 1
    process.signal(:kill)
  })
}

test "a guest's counts are added, however slow its child, and it's told when they're final" {
  with_tool(() => {
    home = start_host("--lost-after 1s", ["< search /0/1", "done /0/1 n=100\n"])
    next_guest_child([
      "ready s\n", "< search /0", "< split", "~ 6s", "give /0/1\n", "~ 3s", "done /0 n=10\n", "...",
    ])
    guest = start_guest()
    expect_total(home, 111)
    expect guest.wait_for_exit(1s) == 0 and guest.stdout() == ""
    [_, arrival, warning] = home.stderr().lines() else panic("the log is {home.stderr()}")
    expect arrival.contains(host("node").address()) and arrival.ends_with("joined with worker 1")
    expect warning.starts_with("tilesplit: worker 1 (process ")
      and warning.contains("after `split`")
  })
}

test "a killed guest's branch waits again without its gifts, and uses no attempt" {
  with_tool(() => {
    home = start_host("--attempts 1", [
      "< search /0/1",
      "done /0/1 n=100\n",
      "< search /0 skip /0/1",
      "done /0 n=20\n",
    ])
    next_guest_child(["ready s\n", "< search /0", "give /0/1\ndone /0 n=5", "..."])
    guest = start_guest()
    _ = tasks.sleep(1s)
    guest.signal(:kill)
    _ = tasks.sleep(100ms)
    expect home.stderr().contains("lost")
    expect_total(home, 121)
  })
}

test "a guest that's frozen or cut off is lost on time, and comes back without its late report" {
  with_tool(() => {
    home = start_host("--attempts 1 --lost-after 2s")
    next_guest_child(["ready s\n", "< search /0", "~ 2s", "done /0 n=1000\n", "..."])
    next_guest_child(["ready s\n", "< search /0", "done /0 n=30\n", "..."])
    guest = start_guest()
    _ = tasks.sleep(1s)
    if each(true, false) { host("node").pause(5s) } else { partition([host("node")]) }
    _ = tasks.sleep(1700ms)
    expect not home.stderr().contains("lost")
    _ = tasks.sleep(400ms)
    expect home.stderr().contains("lost")
    heal_network()
    expect_total(home, 31)
    expect guest.wait_for_exit(1s) == 0 and guest.stderr().count("lost") == 1
  })
}

test "a guest's child that dies or breaks the protocol uses an attempt, like the run's own" {
  with_tool(() => {
    home = start_host("--attempts 2", ["< search /0", "oops\n"])
    next_child(["ready s\n", "< search /0"])
    next_guest_child(["ready s\n", "< search /0", "done /0 n=5"])
    next_guest_child(["ready s\n", "< search /0", "oops\ndone /0 n=5\n", "..."])
    next_guest_child(["ready s\n", "..."])
    guest = start_guest("-j 1 --retry-for 5s")
    expect home.wait_for_exit(1m) == 1 and home.stdout() == "partial\nn>=1\n"
    expect home.stderr().lines()[2..5] == [
      "tilesplit: worker 1 exited with code 9, so /0 is waiting again. The worker waits 1s to start again",
      "tilesplit: worker 1 printed a line that isn't a report: oops",
      "tilesplit: worker 1 was stopped, and that was the last attempt at /0 on its machine. The worker waits 2s to start again",
    ]
    expect guest.wait_for_exit(4900ms) is none and guest.wait_for_exit(300ms) == 1
  })
}

test "a guest whose child dies at each order waits each time, and leaves the branch to the run" {
  with_tool(() => {
    home = start_host("--attempts 2", ["< search /0", "done /0 n=10\n"])
    Exec.register("helper", script(["ready s\n", "< search /0"]))
    guest = start_guest()
    for children, pause in [900ms, 1900ms, 1s] {
      _ = tasks.sleep(pause)
      expect Exec.calls.count(call => call == ["helper"]) == children + 1
    }

    expect_total(home, 11)
    expect guest.wait_for_exit(1s) == 0 and Exec.calls.size == 4 and Exec.stdin_of(3) == ""
  })
}

test "a new guest doesn't inherit the deaths of one that has gone, even on the same host" {
  with_tool(() => {
    home = start_host("--attempts 1")
    next_guest_child(["ready s\n", "< search /0"])
    next_guest_child(["ready s\n", "..."])
    faulty = start_guest()
    _ = tasks.sleep(2s)
    expect home.stderr().count("last attempt at /0") == 1 and Exec.stdin_of(2) == ""
    faulty.signal(each(:term, :kill))
    _ = tasks.sleep(1s)

    next_guest_child(["ready s\n", "< search /0", "done /0 n=10\n", "..."])
    sound = start_guest(machine: each("node", "other"))
    _ = tasks.sleep(2s)
    expect run_command("status d").stdout == "partial\nn>=10\n"
    expect_total(home, 11)
    expect sound.wait_for_exit(1s) == 0
  })
}

test "a guest whose child isn't ready yet keeps the run going, though another has no attempts" {
  with_tool(() => {
    next_child(["ready s\n", "..."])
    home = start_command(listening("-j 0 --attempts 1"))
    next_guest_child(["~ 4s", "ready s\n", "< search /", "done / n=7\n", "..."])
    late = start_guest(machine: "late")
    _ = tasks.sleep(2s)

    Exec.register("helper", script(["ready s\n", "< search /"]))
    faulty = start_guest(machine: "faulty")
    expect_total(home, 7)
    expect home.stderr().count("last attempt at / on its machine") == 1
    expect late.wait_for_exit(1s) == 0 and faulty.wait_for_exit(1s) == 0
  })
}

// Only the guest can search /0, only the run can search /2, and neither can search /1.
fn search_a_part(is_guest: Bool) -> u8 {
  answer_searches("s", (prefix, _) => match prefix {
    [] => {
      _ = tasks.sleep(1s)
      "give /0 /1 /2\ndone / n=1"
    }
    [0] if is_guest => "done /0 n=10"
    [2] if not is_guest => "done /2 n=100"
    else => none
  })
}

test "a run ends for used-up attempts once each machine has done all that it can" {
  with_tool(other_programs: program => search_a_part(is_guest: program == "helper"), () => {
    home = start_command(listening("-j 1 --attempts 1"))
    _ = tasks.sleep(100ms)
    guest = start_guest()
    expect home.wait_for_exit(10s) == 1 and home.stdout() == "partial\nn>=111\n"
    expect home.stderr().count("last attempt at /1") == 2
    expect home.stderr().ends_with("have used up their attempts\n")
    guest.signal(:kill)
  })
}

test "a guest with the wrong key is told so, and starts nothing" {
  with_tool(() => {
    home = start_host("", ["< search /0", "done /0 n=2\n"])
    guest = start_guest(key: "{the_key}\n")
    expect guest.wait_for_exit(1s) == 2 and guest.stderr().contains("wrong key")
    expect_total(home, 3)
    expect Exec.calls == [["prog"]]
  })
}

test "a guest with no run waits twice as long each time, up to a minute, and for ten in all" {
  with_tool(() => {
    guest = start_guest()
    began = Clock.monotonic()
    for tries, seconds in [0, 1, 3, 7, 15, 31, 63, 123, 183, 243, 303, 363, 423, 483, 543, 600] {
      _ = tasks.sleep(began + 1s * seconds - 1ms - Clock.monotonic())
      expect guest.stderr().count("can't join") == tries and guest.exit_code() is none
      _ = tasks.sleep(500ms)
      expect guest.stderr().count("can't join") == tries + 1
    }

    expect guest.exit_code() == 1 and Exec.calls.is_empty()
  })
}

test "a guest outlasts a run that's killed, and helps when it's resumed" {
  with_tool(() => {
    killed = start_host()
    next_guest_child(["ready s\n", "< search /0", "~ 3s", "done /0 n=1000\n", "..."])
    guest = start_guest()
    _ = tasks.sleep(2s)
    killed.signal(:kill)
    _ = tasks.sleep(9m + 30s)

    next_child(["ready s\n", "< search /0", "~ 40s", "done /0 n=2\n", "..."])
    next_guest_child(["ready s\n", "< search / skip /0", "done / n=1\n", "..."])
    expect_total(start_command(listening("-j 1")), 3)
    expect guest.wait_for_exit(1s) == 0
  })
}

test "a guest leaves if its child names another search, or if none of them is ever ready" {
  with_tool(() => {
    Exec.only_scripts = true
    home = start_host("", ["< search /0", "done /0 n=2\n"])
    next_guest_child(["ready other\n", "..."])
    stray = start_guest()
    expect stray.wait_for_exit(1s) == 2 and stray.stderr().contains("a different search")
    expect Exec.stdin_of(1) == ""

    next_guest_child(["a banner\nready s\n", "..."])
    mistyped = start_guest("-j 2")
    expect mistyped.wait_for_exit(3s) is none and mistyped.wait_for_exit(1s) == 1
    expect mistyped.stderr().count("couldn't start") == 5
    expect_total(home, 3)
    expect home.stderr().count("has left") == 2 and not home.stderr().contains("lost")
  })
}

test "a guest that has had a ready child goes on trying, even after it has lost the run" {
  with_tool(() => {
    Exec.only_scripts = true
    home = start_host("--attempts 1 --lost-after 1s")
    next_guest_child(["ready s\n", "< search /0", "done /0 n=2\n"])
    guest = start_guest()
    _ = tasks.sleep(5s)
    host("node").pause(2s)
    expect_total(home, 3)
    expect guest.wait_for_exit(1s) == 0 and guest.stderr().count("joined") == 2
  })
}

test "a guest that comes before the search has its name waits for it" {
  with_tool(() => {
    next_child(["~ 3s", "ready s\n", "< search /", "~ 3s", "done / n=1\n", "..."])
    home = start_command(listening("-j 1 --lost-after 1s"))
    next_guest_child(["ready other\n", "< search /", "done / n=1000\n", "..."])
    guest = start_guest()
    expect guest.wait_for_exit(2900ms) is none and read_file("d/resume.jsonl") is none
    expect guest.wait_for_exit(1s) == 2
    expect_total(home, 1)
  })
}

test "a guest that's stopped wraps up and keeps its counts, and the run goes on" {
  with_tool(() => {
    home = start_host("", ["< search /0/1", "done /0/1 n=100\n"])
    next_guest_child([
      "ready s\n",
      "< search /0",
      "< wrap-up",
      "~ 2s",
      "give /0/1\ndone /0 n=40\n",
      "...",
    ])
    guest = start_guest()
    _ = tasks.sleep(1s)
    guest.signal(each(:int, :term, :hup))
    _ = tasks.sleep(190ms)
    guest.signal(:hup)
    expect guest.wait_for_exit(2s) == 1 and Exec.stdin_of(1) == "search /0\nwrap-up\n"
    expect_total(home, 141)
    expect home.stderr().contains("has left") and not home.stderr().contains("lost")
  })
}

test "a guest's child that won't wrap up is killed after ten seconds, or at a second signal" {
  with_tool(() => {
    home = start_host("--attempts 1", ["< search /0", "done /0 n=2\n"])
    next_guest_child(["ready s\n", "~ 1h"])
    guest = start_guest()
    _ = tasks.sleep(1s)
    if each(true, false) { main_host().pause(20s) }
    guest.signal(:term)
    expect guest.wait_for_exit(8s) is none
    if each(true, false) { guest.signal(:int) } else { expect guest.wait_for_exit(1900ms) is none }
    expect guest.wait_for_exit(1300ms) == 1
    expect_total(home, 3)
  })
}

test "a guest with no run stops at once" {
  with_tool(() => {
    _mute = net.listen("0.0.0.0", each(7000, 7001))
    guest = start_guest()
    _ = tasks.sleep(2s)
    guest.signal(:term)
    expect guest.wait_for_exit(100ms) == 1
  })
}

test "stopping a run wraps up its guests' children, and the guests wait for it to be resumed" {
  with_tool(() => {
    next_child(["ready s\n", "< search /", "give /0\n", "< wrap-up", "done / n=1\n", "..."])
    next_guest_child(["ready s\n", "< wrap-up", "~ 9s", "give /0/1\ndone /0 n=40\n", "..."])
    home = start_command(listening("-j 1"))
    guest = start_guest()
    _ = tasks.sleep(2s)
    home.signal(:int)
    expect home.wait_for_exit(10s) == 1 and home.stdout() == "partial\nn>=41\n"

    next_child(["ready s\n", "< search /0/1", "~ 5s", "done /0/1 n=100\n", "..."])
    next_guest_child(["ready s\n", "..."])
    is_listening = each(true, false)
    expect_total(
      start_command(if is_listening { listening("-j 1") } else { "run -s d -j 1 prog" }),
      141,
    )
    expect guest.wait_for_exit(11m) == if is_listening { 0 } else { 1 }
  })
}

test "a frozen guest doesn't keep a stopped run past ten seconds, or a second signal" {
  with_tool(() => {
    home = start_host()
    next_guest_child(["ready s\n", "..."])
    guest = start_guest()
    _ = tasks.sleep(1s)
    host("node").pause(30s)
    home.signal(:term)
    expect home.wait_for_exit(8s) is none
    if each(true, false) { home.signal(:int) } else { _ = tasks.sleep(2s) }
    expect home.wait_for_exit(200ms) == 1
    expect run_command("status d --tree").stdout == "partial\n/ waiting\n  /0 waiting\n"
    guest.signal(:kill)
  })
}

test "with -j 0, the run's child only gives the name, and the run waits for guests" {
  with_tool(() => {
    Exec.only_scripts = true
    mistyped = start_command(listening("-j 0"))
    expect mistyped.wait_for_exit(200ms) == 1 and mistyped.stderr().contains("no worker is left")

    next_child(["ready s\n", each("...", "~ 2h")])
    home = start_command(listening("-j 0"))
    expect home.wait_for_exit(2m) is none and home.stderr().lines().size == 1
    expect run_command("status d --tree").stdout == "partial\n/ waiting\n"

    next_guest_child(["ready s\n", "< search /", "~ 1s", "done / n=7\n", "..."])
    guest = start_guest()
    expect_total(home, 7)
    expect guest.wait_for_exit(1s) == 0 and Exec.calls.size == 5
    expect Exec.stdin_of(0) == "" and Exec.stdin_of(1) == "search /\n"
  })
}

test "a slow disk loses no guest, and keeps none out" {
  with_tool(() => {
    set_disk_fault(:slow(10s))
    next_child(["ready s\n", "..."])
    home = start_command(listening("-j 0 --lost-after 1s"))
    expect scenarios.becomes_true(5m, () => not Exec.calls.is_empty())
    _ = tasks.sleep(1s)

    next_guest_child(["ready s\n", "< search /", "~ 200s", "done / n=7\n", "..."])
    guest = start_guest("-j 1 --retry-for 2s")
    expect guest.wait_for_exit(10m) == 0 and not guest.stderr().contains("lost")
    expect_total(home, 7)
  })
}

// Like `tile` on a 4 by 6 board, but each node takes a quarter of a second.
fn slow_tiler() -> u8 {
  board = puzzle.parse("board\n{"....\n".repeat(6)}tile\n##") catch _ { panic("it's a puzzle") }
  var search = Tiler.new(board), lines = streams.LineReader.new(100_000)
  Console.print("ready s")
  loop {
    patience = if search.is_busy() { 250ms } else { forever }
    var reports = List<protocol.Report>()
    match take tasks.limit_waits(patience, () => Stdin.read(65536)) {
      :ok(read) => {
        var input = read
        while lines.next_from_buffer(edit input, false) {
          reports.append(search.obey(Order.parse(lines.line()) else panic("it's an order")))
        }
      }
      :timed_out | :canceled => if search.work(1) is some(report) { reports.push(report) }
      else => return 0
    }

    for line in reports.flat_map(report => report.lines()) { Console.print(line) }
  }
}

test "however guests come, go, freeze and return, and the run is resumed, the total is the same" {
  set_time_limit(120s)
  var rng = random.new(each(0..40))
  with_tool(other_programs: _ => slow_tiler() catch _ { 1 }, () => {
    command = listening("-j {rng.below(2)} --attempts 1 --wrap-up 2s --lost-after 2s")
    machines = ["a", "b", "c"]
    var home = start_command(command), guests = machines.map(name => start_guest("-j 2", name))
    while home.wait_for_exit(1ms * rng.below(3000)) != 0 {
      if home.exit_code() is not none {
        expect not home.stderr().contains("last attempt")
        home = start_command(command)
      }

      at = rng.below(3)
      if guests[at].exit_code() is not none { guests[at] = start_guest("-j 2", machines[at]) }
      match rng.below(12) {
        0 => home.signal(if rng.below(2) == 0 { :kill } else { :int })
        1 => main_host().pause(1ms * rng.below(4000))
        2 => guests[at].signal(:kill)
        3 => guests[at].signal(:term)
        4 | 5 => host(machines[at]).pause(1ms * rng.below(4000))
        6 => host(machines[at]).block_traffic_to(main_host())
        7 => main_host().block_traffic_to(host(machines[at]))
        else => heal_network()
      }
    }

    expect home.stdout().lines() == ["final", "nodes=1179", "tilings=281"]
    for guest in guests { guest.signal(:kill) }
  })
}
