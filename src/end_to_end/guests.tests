// Guests at work: their counts and attempts, and how they leave or are lost.
import exec
import random
import streams
import tasks
import server/scenarios { heal_network, host, main_host, partition, run_command, start_command }
import ../main {
  answer_searches, expect_total, listening, next_child, next_guest_child, script, start_guest,
  start_host, with_tool,
}
import ../protocol { Order }
import ../puzzle
import ../tiler { Tiler }

with scenarios

// Only the guest can search /0, only the run can search /2, and neither can search /1.
fn search_a_part(is_guest: Bool) -> u8 {
  answer_searches("s", (prefix, _) => match prefix {
    [] => {
      _ = tasks.sleep(1s)
      "give /0 /1 /2\ndone / n=1"
    }
    [0] if is_guest => "done /0 n=10"
    [2] if not is_guest => "done /2 n=100"
    else => none
  })
}

// Like `tile` on a 4 by 6 board, but each node takes a quarter of a second.
fn slow_tiler() -> u8 {
  board = puzzle.parse("board\n{"....\n".repeat(6)}tile\n##") catch _ { panic("it's a puzzle") }
  var search = Tiler.new(board), lines = streams.LineReader.new(100_000)
  Console.print("ready s")
  loop {
    patience = if search.is_busy() { 250ms } else { forever }
    var reports = List<protocol.Report>()
    match take tasks.limit_waits(patience, () => Stdin.read(65536)) {
      :ok(read) => {
        var input = read
        while lines.next_from_buffer(edit input, false) {
          reports.append(search.obey(Order.parse(lines.line()) else panic("it's an order")))
        }
      }
      :timed_out | :canceled => if search.work(1) is some(report) { reports.push(report) }
      else => return 0
    }

    for line in reports.flat_map(report => report.lines()) { Console.print(line) }
  }
}

test "a guest's counts are added, however slow its child, and it's told when they're final" {
  with_tool(() => {
    home = start_host("--lost-after 1s", ["< search /0/1", "done /0/1 n=100\n"])
    next_guest_child([
      "ready s\n", "< search /0", "< split", "~ 6s", "give /0/1\n", "~ 3s", "done /0 n=10\n", "...",
    ])
    guest = start_guest()
    expect_total(home, 111)
    expect guest.wait_for_exit(1s) == 0 and guest.stdout() == ""
    [_, arrival, warning] = home.stderr().lines() else panic("the log is {home.stderr()}")
    expect arrival.contains(host("node").address()) and arrival.ends_with("joined with worker 1")
    expect warning.starts_with("tilesplit: worker 1 (process ")
      and warning.contains("after `split`")
  })
}

test "a killed guest's branch waits again without its gifts, and uses no attempt" {
  with_tool(() => {
    home = start_host("--attempts 1", [
      "< search /0/1",
      "done /0/1 n=100\n",
      "< search /0 skip /0/1",
      "done /0 n=20\n",
    ])
    next_guest_child(["ready s\n", "< search /0", "give /0/1\ndone /0 n=5", "..."])
    guest = start_guest()
    _ = tasks.sleep(1s)
    guest.signal(:kill)
    _ = tasks.sleep(100ms)
    expect home.stderr().contains("lost")
    expect_total(home, 121)
  })
}

test "a guest that's frozen or cut off is lost on time, and comes back without its late report" {
  with_tool(() => {
    home = start_host("--attempts 1 --lost-after 2s")
    next_guest_child(["ready s\n", "< search /0", "~ 2s", "done /0 n=1000\n", "..."])
    next_guest_child(["ready s\n", "< search /0", "done /0 n=30\n", "..."])
    guest = start_guest()
    _ = tasks.sleep(1s)
    if each(true, false) { host("node").pause(5s) } else { partition([host("node")]) }
    _ = tasks.sleep(1700ms)
    expect not home.stderr().contains("lost")
    _ = tasks.sleep(400ms)
    expect home.stderr().contains("lost")
    heal_network()
    expect_total(home, 31)
    expect guest.wait_for_exit(1s) == 0 and guest.stderr().count("lost") == 1
  })
}

test "a guest's child that dies or breaks the protocol uses an attempt, like the run's own" {
  with_tool(() => {
    home = start_host("--attempts 2", ["< search /0", "oops\n"])
    next_child(["ready s\n", "< search /0"])
    next_guest_child(["ready s\n", "< search /0", "done /0 n=5"])
    next_guest_child(["ready s\n", "< search /0", "oops\ndone /0 n=5\n", "..."])
    next_guest_child(["ready s\n", "..."])
    guest = start_guest("-j 1 --retry-for 5s")
    expect home.wait_for_exit(1m) == 1 and home.stdout() == "partial\nn>=1\n"
    expect home.stderr().lines()[2..5] == [
      "tilesplit: worker 1 exited with code 9, so /0 is waiting again. The worker waits 1s to start again",
      "tilesplit: worker 1 printed a line that isn't a report: oops",
      "tilesplit: worker 1 was stopped, and that was the last attempt at /0 on its machine. The worker waits 2s to start again",
    ]
    expect guest.wait_for_exit(4900ms) is none and guest.wait_for_exit(300ms) == 1
  })
}

test "a guest whose child dies at each order waits each time, and leaves the branch to the run" {
  with_tool(() => {
    home = start_host("--attempts 2", ["< search /0", "done /0 n=10\n"])
    Exec.register("helper", script(["ready s\n", "< search /0"]))
    guest = start_guest()
    for children, pause in [900ms, 1900ms, 1s] {
      _ = tasks.sleep(pause)
      expect Exec.calls.count(call => call == ["helper"]) == children + 1
    }

    expect_total(home, 11)
    expect guest.wait_for_exit(1s) == 0 and Exec.calls.size == 4 and Exec.stdin_of(3) == ""
  })
}

test "a new guest doesn't inherit the deaths of one that has gone, even on the same host" {
  with_tool(() => {
    home = start_host("--attempts 1")
    next_guest_child(["ready s\n", "< search /0"])
    next_guest_child(["ready s\n", "..."])
    faulty = start_guest()
    _ = tasks.sleep(2s)
    expect home.stderr().count("last attempt at /0") == 1 and Exec.stdin_of(2) == ""
    faulty.signal(each(:term, :kill))
    _ = tasks.sleep(1s)

    next_guest_child(["ready s\n", "< search /0", "done /0 n=10\n", "..."])
    sound = start_guest(machine: each("node", "other"))
    _ = tasks.sleep(2s)
    expect run_command("status d").stdout == "partial\nn>=10\n"
    expect_total(home, 11)
    expect sound.wait_for_exit(1s) == 0
  })
}

test "a guest whose child isn't ready yet keeps the run going, though another has no attempts" {
  with_tool(() => {
    next_child(["ready s\n", "..."])
    home = start_command(listening("-j 0 --attempts 1"))
    next_guest_child(["~ 4s", "ready s\n", "< search /", "done / n=7\n", "..."])
    late = start_guest(machine: "late")
    _ = tasks.sleep(2s)

    Exec.register("helper", script(["ready s\n", "< search /"]))
    faulty = start_guest(machine: "faulty")
    expect_total(home, 7)
    expect home.stderr().count("last attempt at / on its machine") == 1
    expect late.wait_for_exit(1s) == 0 and faulty.wait_for_exit(1s) == 0
  })
}

test "a run ends for used-up attempts once each machine has done all that it can" {
  with_tool(other_programs: program => search_a_part(is_guest: program == "helper"), () => {
    home = start_command(listening("-j 1 --attempts 1"))
    _ = tasks.sleep(100ms)
    guest = start_guest()
    expect home.wait_for_exit(10s) == 1 and home.stdout() == "partial\nn>=111\n"
    expect home.stderr().count("last attempt at /1") == 2
    expect home.stderr().ends_with("have used up their attempts\n")
    guest.signal(:kill)
  })
}

test "a guest that's stopped wraps up and keeps its counts, and the run goes on" {
  with_tool(() => {
    home = start_host("", ["< search /0/1", "done /0/1 n=100\n"])
    next_guest_child([
      "ready s\n",
      "< search /0",
      "< wrap-up",
      "~ 2s",
      "give /0/1\ndone /0 n=40\n",
      "...",
    ])
    guest = start_guest()
    _ = tasks.sleep(1s)
    guest.signal(each(:int, :term, :hup))
    _ = tasks.sleep(190ms)
    guest.signal(:hup)
    expect guest.wait_for_exit(2s) == 1 and Exec.stdin_of(1) == "search /0\nwrap-up\n"
    expect_total(home, 141)
    expect home.stderr().contains("has left") and not home.stderr().contains("lost")
  })
}

test "a guest's child that won't wrap up is killed after ten seconds, or at a second signal" {
  with_tool(() => {
    home = start_host("--attempts 1", ["< search /0", "done /0 n=2\n"])
    next_guest_child(["ready s\n", "~ 1h"])
    guest = start_guest()
    _ = tasks.sleep(1s)
    if each(true, false) { main_host().pause(20s) }
    guest.signal(:term)
    expect guest.wait_for_exit(8s) is none
    if each(true, false) { guest.signal(:int) } else { expect guest.wait_for_exit(1900ms) is none }
    expect guest.wait_for_exit(1300ms) == 1
    expect_total(home, 3)
  })
}

test "stopping a run wraps up its guests' children, and the guests wait for it to be resumed" {
  with_tool(() => {
    next_child(["ready s\n", "< search /", "give /0\n", "< wrap-up", "done / n=1\n", "..."])
    next_guest_child(["ready s\n", "< wrap-up", "~ 9s", "give /0/1\ndone /0 n=40\n", "..."])
    home = start_command(listening("-j 1"))
    guest = start_guest()
    _ = tasks.sleep(2s)
    home.signal(:int)
    expect home.wait_for_exit(10s) == 1 and home.stdout() == "partial\nn>=41\n"

    next_child(["ready s\n", "< search /0/1", "~ 5s", "done /0/1 n=100\n", "..."])
    next_guest_child(["ready s\n", "..."])
    is_listening = each(true, false)
    expect_total(
      start_command(if is_listening { listening("-j 1") } else { "run -s d -j 1 prog" }),
      141,
    )
    expect guest.wait_for_exit(11m) == if is_listening { 0 } else { 1 }
  })
}

test "a frozen guest doesn't keep a stopped run past ten seconds, or a second signal" {
  with_tool(() => {
    home = start_host()
    next_guest_child(["ready s\n", "..."])
    guest = start_guest()
    _ = tasks.sleep(1s)
    host("node").pause(30s)
    home.signal(:term)
    expect home.wait_for_exit(8s) is none
    if each(true, false) { home.signal(:int) } else { _ = tasks.sleep(2s) }
    expect home.wait_for_exit(200ms) == 1
    expect run_command("status d --tree").stdout == "partial\n/ waiting\n  /0 waiting\n"
    guest.signal(:kill)
  })
}

test "however guests come, go, freeze and return, and the run is resumed, the total is the same" {
  set_time_limit(120s)
  var rng = random.new(each(0..40))
  with_tool(other_programs: _ => slow_tiler() catch _ { 1 }, () => {
    command = listening("-j {rng.below(2)} --attempts 1 --wrap-up 2s --lost-after 2s")
    machines = ["a", "b", "c"]
    var home = start_command(command), guests = machines.map(name => start_guest("-j 2", name))
    while home.wait_for_exit(1ms * rng.below(3000)) != 0 {
      if home.exit_code() is not none {
        expect not home.stderr().contains("last attempt")
        home = start_command(command)
      }

      at = rng.below(3)
      if guests[at].exit_code() is not none { guests[at] = start_guest("-j 2", machines[at]) }
      match rng.below(12) {
        0 => home.signal(if rng.below(2) == 0 { :kill } else { :int })
        1 => main_host().pause(1ms * rng.below(4000))
        2 => guests[at].signal(:kill)
        3 => guests[at].signal(:term)
        4 | 5 => host(machines[at]).pause(1ms * rng.below(4000))
        6 => host(machines[at]).block_traffic_to(main_host())
        7 => main_host().block_traffic_to(host(machines[at]))
        else => heal_network()
      }
    }

    expect home.stdout().lines() == ["final", "nodes=1179", "tilings=281"]
    for guest in guests { guest.signal(:kill) }
  })
}
