// How a run listens, and how a guest finds it and is let in.
import exec
import net
import tasks
import server/scenarios { host, read_file, run_command, set_disk_fault, start_command, write_file }
import ../main {
  expect_total, listening, next_child, next_guest_child, start_guest, start_host, the_key,
  with_tool,
}

with scenarios

// These bytes make a nonce, and then the start of a long record.
fn dribble(connection: net.Conn, time: Duration, pause: Duration) {
  until = Clock.monotonic() + time
  while Clock.monotonic() < until and tasks.sleep(pause) is :woke {
    _ = Net.write_some(connection, "0")
  }
}

test "a listening run needs a key, an address that it can use and a second to hear from a guest" {
  with_tool(() => {
    write_file("short", "just 15 bytes!\n")
    _taken = net.listen("127.0.0.1", 7001)
    (options, complaint) = each(
      ("--listen 127.0.0.1:0", "need each other"),
      ("--key key", "need each other"),
      ("--listen 127.0.0.1:0 --key short", "the key has to have at least 16 bytes"),
      ("--listen 127.0.0.1:0 --key absent", "the key can't be read"),
      ("--listen 127.0.0.1:0 --key key --lost-after 999ms", "at least 1s"),
      ("--listen 127.0.0.1:7001 --key key", "can't listen"),
    )
    result = run_command("run -s d {options} ./missing")
    expect result.exit_code == 2 and result.stdout == "" and result.stderr.contains(complaint)
    expect Exec.calls.is_empty()
  })
}

test "a listening run gives its port, and still fails at once on a mistyped command" {
  with_tool(() => {
    Exec.only_scripts = true
    process = start_command("run -s d -j 1 --listen 127.0.0.1:0 --key key ./missing")
    expect process.wait_for_exit(200ms) == 1 and process.stdout() == ""
    port = read_file("d/port")?.strip_suffix("\n")?.to_int() else 0
    expect port > 0 and process.stderr().contains("port {port}\n")
    expect process.stderr().contains("no worker is left")
  })
}

test "a stranger is only greeted, and is dropped after 5 s even if it keeps talking" {
  with_tool(() => {
    next_child(["ready s\n", "..."])
    process = start_command(listening("-j 1"))
    _ = tasks.sleep(1s)
    stranger = net.connect("127.0.0.1", 7000)
    stranger.add("tilesplit 1\n")
    pause = each(5ms, 100ms)
    dribble(stranger, 4800ms, pause)

    var heard = List<u8>()
    expect Net.read_some(stranger, edit heard, 1000) is :ok(44)
    expect Net.read_some(stranger, edit heard, 1000) is :ok(0)
    tasks.cancel_when(
      () => dribble(stranger, 300ms, pause),
      () => { _ = Net.wait_for_close(stranger) },
    )
    expect Net.read_some(stranger, edit heard, 1000) is :closed
    expect process.stderr().lines().size == 1
    process.signal(:kill)
  })
}

test "a guest with the wrong key is told so, and starts nothing" {
  with_tool(() => {
    home = start_host("", ["< search /0", "done /0 n=2\n"])
    guest = start_guest(key: "{the_key}\n")
    expect guest.wait_for_exit(1s) == 2 and guest.stderr().contains("wrong key")
    expect_total(home, 3)
    expect Exec.calls == [["prog"]]
  })
}

test "a guest with no run waits twice as long each time, up to a minute, and for ten in all" {
  with_tool(() => {
    guest = start_guest()
    began = Clock.monotonic()
    for tries, seconds in [0, 1, 3, 7, 15, 31, 63, 123, 183, 243, 303, 363, 423, 483, 543, 600] {
      _ = tasks.sleep(began + 1s * seconds - 1ms - Clock.monotonic())
      expect guest.stderr().count("can't join") == tries and guest.exit_code() is none
      _ = tasks.sleep(500ms)
      expect guest.stderr().count("can't join") == tries + 1
    }

    expect guest.exit_code() == 1 and Exec.calls.is_empty()
  })
}

test "a guest with no run stops at once" {
  with_tool(() => {
    _mute = net.listen("0.0.0.0", each(7000, 7001))
    guest = start_guest()
    _ = tasks.sleep(2s)
    guest.signal(:term)
    expect guest.wait_for_exit(100ms) == 1
  })
}

test "a guest outlasts a run that's killed, and helps when it's resumed" {
  with_tool(() => {
    killed = start_host()
    next_guest_child(["ready s\n", "< search /0", "~ 3s", "done /0 n=1000\n", "..."])
    guest = start_guest()
    _ = tasks.sleep(2s)
    killed.signal(:kill)
    _ = tasks.sleep(9m + 30s)

    next_child(["ready s\n", "< search /0", "~ 40s", "done /0 n=2\n", "..."])
    next_guest_child(["ready s\n", "< search / skip /0", "done / n=1\n", "..."])
    expect_total(start_command(listening("-j 1")), 3)
    expect guest.wait_for_exit(1s) == 0
  })
}

test "a guest leaves if its child names another search, or if none of them is ever ready" {
  with_tool(() => {
    Exec.only_scripts = true
    home = start_host("", ["< search /0", "done /0 n=2\n"])
    next_guest_child(["ready other\n", "..."])
    stray = start_guest()
    expect stray.wait_for_exit(1s) == 2 and stray.stderr().contains("a different search")
    expect Exec.stdin_of(1) == ""

    next_guest_child(["a banner\nready s\n", "..."])
    mistyped = start_guest("-j 2")
    expect mistyped.wait_for_exit(3s) is none and mistyped.wait_for_exit(1s) == 1
    expect mistyped.stderr().count("couldn't start") == 5
    expect_total(home, 3)
    expect home.stderr().count("has left") == 2 and not home.stderr().contains("lost")
  })
}

test "a guest that has had a ready child goes on trying, even after it has lost the run" {
  with_tool(() => {
    Exec.only_scripts = true
    home = start_host("--attempts 1 --lost-after 1s")
    next_guest_child(["ready s\n", "< search /0", "done /0 n=2\n"])
    guest = start_guest()
    _ = tasks.sleep(5s)
    host("node").pause(2s)
    expect_total(home, 3)
    expect guest.wait_for_exit(1s) == 0 and guest.stderr().count("joined") == 2
  })
}

test "a guest that comes before the search has its name waits for it" {
  with_tool(() => {
    next_child(["~ 3s", "ready s\n", "< search /", "~ 3s", "done / n=1\n", "..."])
    home = start_command(listening("-j 1 --lost-after 1s"))
    next_guest_child(["ready other\n", "< search /", "done / n=1000\n", "..."])
    guest = start_guest()
    expect guest.wait_for_exit(2900ms) is none and read_file("d/resume.jsonl") is none
    expect guest.wait_for_exit(1s) == 2
    expect_total(home, 1)
  })
}

test "with -j 0, the run's child only gives the name, and the run waits for guests" {
  with_tool(() => {
    Exec.only_scripts = true
    mistyped = start_command(listening("-j 0"))
    expect mistyped.wait_for_exit(200ms) == 1 and mistyped.stderr().contains("no worker is left")

    next_child(["ready s\n", each("...", "~ 2h")])
    home = start_command(listening("-j 0"))
    expect home.wait_for_exit(2m) is none and home.stderr().lines().size == 1
    expect run_command("status d --tree").stdout == "partial\n/ waiting\n"

    next_guest_child(["ready s\n", "< search /", "~ 1s", "done / n=7\n", "..."])
    guest = start_guest()
    expect_total(home, 7)
    expect guest.wait_for_exit(1s) == 0 and Exec.calls.size == 5
    expect Exec.stdin_of(0) == "" and Exec.stdin_of(1) == "search /\n"
  })
}

test "a slow disk loses no guest, and keeps none out" {
  with_tool(() => {
    set_disk_fault(:slow(10s))
    next_child(["ready s\n", "..."])
    home = start_command(listening("-j 0 --lost-after 1s"))
    expect scenarios.becomes_true(5m, () => not Exec.calls.is_empty())
    _ = tasks.sleep(1s)

    next_guest_child(["ready s\n", "< search /", "~ 200s", "done / n=7\n", "..."])
    guest = start_guest("-j 1 --retry-for 2s")
    expect guest.wait_for_exit(10m) == 0 and not guest.stderr().contains("lost")
    expect_total(home, 7)
  })
}
