// Runs the real main on a simulated machine, for the tests in end_to_end/, which has a file for
// each feature. The scripts in test/ use real processes.
import exec { Script, ScriptStep }
import file_details
import random
import streams
import tasks
import time
import server/scenarios {
  CommandResult, HostProcess, check_all_or_nothing, check_concurrent, heal_network, host, main_host,
  partition, read_file, run_command, set_disk_fault, start_command, write_file,
}
import ./branch { Prefix, leads_to }
import ./protocol { Order }
import ./resume { Entry, Snapshot }
import ./tiler { Tiler }

with scenarios

pub const the_key = "exactly 16 bytes"

// A program that has no script is played by `other_programs`.
pub fn with_tool(
  files: [(Str, [u8])] = [],
  other_programs: concurrent fn(Str) -> u8 = scenarios.no_other_programs,
  scene: fn(),
) {
  scenarios.run(
    main,
    autostart: false,
    files: files + [("key", the_key.bytes)],
    other_programs: other_programs,
    scene,
  )
}

// A child that waits for each line that begins with "< ", and prints the others as they are, except
// that one such as "~ 3s" sleeps. Then it exits, unless the last is "...", which first waits for
// its input to end.
pub fn script(lines: [Str], exit_code: Int = 9) -> Script {
  steps = lines.map(line => {
    if line == "..." { return ScriptStep.read_to_end }
    if line.strip_prefix("~ ") is some(pause) {
      return :sleep(time.parse_duration(pause) else panic("{pause} isn't a duration"))
    }

    if line.strip_prefix("< ") is some(order) { :read_until("{order}\n") } else { :stdout(line) }
  })

  Script { steps, code: exit_code }
}

pub fn next_child(lines: [Str], exit_code: Int = 9) {
  Exec.register_once("prog", script(lines, exit_code))
}

pub fn next_guest_child(lines: [Str]) { Exec.register_once("helper", script(lines)) }

// Plays a search program that prints what `answer` returns for each branch, and dies at a none.
pub fn answer_searches(search_name: Str, answer: fn(Prefix, [Prefix]) -> Text?) -> u8 {
  Console.print("ready {search_name}")
  io.each_stdin_line(line => {
    some(:search(prefix, skipped)) = Order.parse(line) else return
    Console.print(answer(prefix, skipped) else fail error.other("it can't search that"))
  }) catch _ {
    return 1
  }

  0
}

pub fn expect_total(process: HostProcess, total: Int) {
  expect process.wait_for_exit(2m) == 0 and process.stdout() == "final\nn={total}\n"
}

// Leaves a search in d that has counted 2, and has /1 still to do.
pub fn interrupted_run(signal: unix.SignalKind = :int) {
  next_child(["ready s\n", "< wrap-up", "give /1\ndone / a=2\n", "..."])
  process = start_command("run -s d -j 1 prog")
  _ = tasks.sleep(1s)
  process.signal(signal)
  expect process.wait_for_exit(1s) == 1 and process.stdout() == "partial\na>=2\n"
}

pub fn listening(options: Str) -> Text { "run -s d --listen 0.0.0.0:7000 --key key {options} prog" }

pub fn start_guest(
  options: Str = "-j 1",
  machine: Str = "node",
  key: Str = the_key,
) -> HostProcess {
  host(machine).write_file("key", key)
  host(machine).start_command("join --to server:7000 --key key {options} helper")
}

// The run's own child hands over /0, and keeps / for 30 s. Then it goes on with `later`.
pub fn start_host(options: Str = "", later: [Str] = []) -> HostProcess {
  first: List<Str> = ["ready s\n", "< search /", "give /0\n", "~ 30s", "done / n=1\n"]
  next_child(first + later + ["..."])
  process = start_command(listening("-j 1 {options}"))
  _ = tasks.sleep(100ms)
  process
}

test "an interrupted search resumes where it stopped, and a finished one isn't searched again" {
  with_tool(() => {
    interrupted_run(each(:int, :term, :hup))
    next_child(["ready s\n", "< search /1", "done /1 a=3\n", "..."])
    expect run_command("run -s d -j 1 prog") == CommandResult { stdout: "final\na=5\n" }
    next_child(["ready s\n", "..."])
    expect run_command("run -s d -j 1 --new-command prog x")
      == CommandResult { stdout: "final\na=5\n" }
    expect Exec.stdin_of(1) == "search /1\n" and Exec.stdin_of(2) == ""
  })
}

test "counts stay exact past 64 bits, through a save and a resume" {
  with_tool(() => {
    nines = "9".repeat(40)
    next_child(["ready s\n", "< search /", "give /1\ndone / a={nines} b=0\n", "< search /1"])
    expect run_command("run -s d -j 1 --attempts 1 prog").stdout == "partial\na>={nines}\nb>=0\n"

    // The branch that used up its attempts gets new ones.
    next_child(["ready s\n", "< search /1", "done /1 a=2\n", "..."])
    total = CommandResult { stdout: "final\na=1{"0".repeat(39)}1\nb=0\n" }
    expect run_command("run -s d -j 1 --attempts 1 prog") == total
    expect run_command("status d") == total
  })
}

test "a branch whose children misreport is finished by another program, without its gifts" {
  with_tool(() => {
    next_child(["ready s\n", "< search /", "give /1 /2/0\r\ndone / n=1000"])
    next_child([
      "ready s\n",
      "< search /2/0",
      "done /2/0 zero=0 n=1\n",
      "< search /1",
      "done /1 n=18446744073709551615\n",
      "< search / skip /1 /2/0",
      "give /1/5\ndone / n=2000\n",
      "...",
    ])
    partial = "partial\nn>=18446744073709551616\nzero>=0\n"
    first = run_command("run -s d -j 1 --attempts 2 prog")
    expect first.exit_code == 1 and first.stdout == partial
    expect first.stderr.contains("isn't its own")
    expect run_command("status d --tree") == CommandResult {
      exit_code: 1,
      stdout: "{partial}/ waiting\n  /1 finished n=18446744073709551615\n  /2/0 finished n=1 zero=0\n",
    }

    for (command, reason) in [
      ("redo d /1/5", "finished branch /1"),
      ("run -s d -j 2 second", "--new-command"),
    ] {
      refusal = run_command(command)
      expect refusal.exit_code == 2 and refusal.stdout == "" and refusal.stderr.contains(reason)
    }

    Exec.register("second", script(["ready s\n", "< search / skip /1 /2/0", "done / n=4\n", "..."]))
    expect run_command("run -s d -j 2 --new-command second")
      == CommandResult { stdout: "final\nn=18446744073709551620\nzero=0\n" }
  })
}

test "nothing is saved or printed until a child has named the search" {
  with_tool(() => {
    next_child(["..."])
    process = start_command("run -s d -j 1 prog")
    _ = tasks.sleep(3s)
    process.signal(:int)
    expect process.wait_for_exit(1s) == 1 and process.stdout() == ""
    expect read_file("d/resume.jsonl") is none
  })
}

test "a finished search isn't passed off as another's, even with --new-command" {
  with_tool(() => {
    next_child(["ready s\n", "< search /", "done / a=1\n", "..."])
    expect run_command("run -s d -j 1 prog").exit_code == 0
    before = read_file("d/resume.jsonl")
    next_child(["ready other\n", "..."])
    result = run_command("run -s d -j 1 --attempts 1 --new-command prog x")
    expect result.exit_code == 1 and result.stdout == ""
    expect read_file("d/resume.jsonl") == before
  })
}

test "a kill costs only the last second's reports" {
  with_tool(() => {
    report_at = 30s + 250ms * each(0..4)
    next_child(["ready s\n", "~ {report_at}", "give /1\ndone / a=2\n", "..."])
    process = start_command("run -s d -j 1 prog")
    _ = tasks.sleep(report_at + 1100ms)
    process.signal(:kill)
    expect run_command("status d").stdout == "partial\na>=2\n"
  })
}

test "a disk that stalls for ten minutes doesn't put off the next save for an hour" {
  with_tool(() => {
    next_child(["~ 1s", "ready s\n", "~ 10m1s", "give /1\ndone / a=2\n", "..."])
    process = start_command("run -s d -j 1 prog")
    _ = tasks.sleep(500ms)
    set_disk_fault(:slow(5m))  // The first save syncs twice.
    _ = tasks.sleep(10m)
    set_disk_fault(:ok)
    _ = tasks.sleep(63s)
    process.signal(:kill)
    expect run_command("status d").stdout == "partial\na>=2\n"
  })
}

test "another search can't use the saved counts" {
  with_tool(() => {
    interrupted_run()
    before = read_file("d/resume.jsonl")
    expect run_command("run -s d prog 9") == CommandResult {
      exit_code: 2,
      stderr: "tilesplit: the saved search was run by prog. If this is the same search, add --new-command\n",
    }

    next_child(["ready other\n", "..."])
    result = run_command("run -s d -j 1 --attempts 1 prog")
    expect result.exit_code == 1
      and result.stdout == ""
      and result.stderr.contains("a different search")
    expect read_file("d/resume.jsonl") == before
  })
}

test "a damaged resume file is refused and left alone" {
  with_tool(() => {
    write_file("d/resume.jsonl", "junk")
    expect run_command("run -s d prog") == CommandResult {
      exit_code: 2,
      stderr: "tilesplit: the resume file can't be used: its checksum is wrong\n",
    }

    expect read_file("d/resume.jsonl") == "junk"
  })
}

test "two runs can't share a folder" {
  with_tool(() => {
    next_child(["ready s\n", "..."])
    first = start_command("run -s d -j 1 prog")
    _ = tasks.sleep(1s)
    expect run_command("run -s d prog")
      == CommandResult { exit_code: 2, stderr: "tilesplit: another run is using d\n" }
    first.signal(:kill)
  })
}

// Starts a run in d that counts 2 after 5 s, and finishes with 5 after 10 s.
fn start_slow_run() -> HostProcess {
  next_child(["ready s\n", "~ 5s", "give /0\ndone / n=2\n", "~ 5s", "done /0 n=3\n", "..."])
  process = start_command("run -s d -j 1 prog")
  _ = tasks.sleep(2s)
  process
}

fn run_other_search(folder: Str = "d") -> CommandResult {
  Exec.register("other", script(["ready other\n", "< search /", "done / other=7\n", "..."]))
  run_command("run -s {folder} -j 1 other")
}

test "a run whose folder is moved goes on saving there, and not over another search" {
  with_tool(() => {
    process = start_slow_run()
    io.rename("d", "d.old")
    expect run_other_search().exit_code == 0
    _ = tasks.sleep(5s)
    expect run_command("status d.old").stdout == "partial\nn>=2\n"
    expect_total(process, 5)
    expect run_command("status d.old").stdout == "final\nn=5\n"
    expect run_command("status d").stdout == "final\nother=7\n"
  })
}

test "a run whose folder is removed doesn't save over another search" {
  with_tool(() => {
    process = start_slow_run()
    io.remove_tree("d")
    expect run_other_search().exit_code == 0
    expect process.wait_for_exit(1m) == 3 and process.stdout() == "final\nn=5\n"
    expect process.stderr().contains("wasn't saved")
    expect run_command("status d").stdout == "final\nother=7\n"
  })
}

type Fate = moved | removed | moved_and_removed

// What takes the name of a run's folder. A run that has no name yet has saved nothing.
type Successor = nothing | empty_folder | unnamed_run | finished_search | exact_copy | damaged_file

test "whatever takes a folder's name, its run only saves where it keeps all others out" {
  with_tool(() => {
    fate = each(Fate.all)
    successor = each(Successor.all)
    process = start_slow_run()
    original = io.read("d/resume.jsonl")
    if fate == :removed { io.remove_tree("d") } else { io.rename("d", "d.old") }
    if fate == :moved_and_removed { io.remove_tree("d.old") }

    var rival: HostProcess? = none
    match successor {
      :nothing => {}
      :empty_folder => io.make_folders("d")
      :unnamed_run => {
        next_child(["..."])
        rival = start_command("run -s d -j 1 prog")
      }
      :finished_search => expect run_other_search().exit_code == 0
      :exact_copy => write_file("d/resume.jsonl", original)
      :damaged_file => write_file("d/resume.jsonl", "junk")
    }

    theirs = read_file("d/resume.jsonl")
    home: Str? = if fate == :moved {
      "d.old"
    } else if successor == :empty_folder {
      "d"
    } else {
      none
    }

    _ = tasks.sleep(5s)
    expect process.stderr().count("can't save") == Int(home is none)
    if home is some(folder) {
      expect run_command("status {folder}").stdout == "partial\nn>=2\n"
      expect run_other_search(folder).stderr == "tilesplit: another run is using {folder}\n"
      expect run_command("redo {folder} /").stderr.contains("is using")
    }

    expect process.wait_for_exit(1m) == if home is none { 3 } else { 0 }
    expect process.stdout() == "final\nn=5\n"
    if home is some(folder) {
      expect run_command("status {folder}").stdout == "final\nn=5\n"
    }

    if home != "d" { expect read_file("d/resume.jsonl") == theirs }
    expect io.exists("d") == (successor != :nothing)
    if rival is some(running) { running.signal(:kill) }
  })
}

test "saves that have been failing work again once the new folder is free" {
  with_tool(() => {
    process = start_slow_run()
    io.remove_tree("d")
    expect run_other_search().exit_code == 0
    _ = tasks.sleep(5s)
    expect process.stderr().count("can't save") == 1
    io.remove("d/resume.jsonl")
    _ = tasks.sleep(2s)
    expect process.stderr().count("saving works again") == 1
    io.rename("d", "d.old")
    expect_total(process, 5)
    expect run_command("status d.old").stdout == "final\nn=5\n"
  })
}

test "a resume file may be a link to another file in its folder" {
  with_tool(() => {
    interrupted_run()
    io.make_folders("d/kept")
    io.rename("d/resume.jsonl", "d/kept/monday")
    file_details.make_symlink("kept/monday", "d/resume.jsonl")
    expect run_command("redo d /") == CommandResult { stdout: "partial\n" }
    if each(true, false) { io.remove("d/kept/monday") }
    expect_total(start_slow_run(), 5)
    expect io.read_text("d/kept/monday").contains("n=5")
  })
}

test "status shows who owns what while the search runs" {
  with_tool(() => {
    expect run_command("status d")
      == CommandResult { exit_code: 2, stderr: "tilesplit: no search is saved in d\n" }
    next_child([
      "ready s\n",
      "< search /",
      "give /1/0 /2\ndone / a=2\n",
      "< search /1/0",
      "give /1/0/7\n",
      "...",
    ])
    process = start_command("run -s d -j 1 prog")
    _ = tasks.sleep(2s)
    result = run_command("status d --tree")
    expect result.exit_code == 1
    expect result.stdout.lines() == [
      "partial",
      "a>=2",
      "/ finished a=2",
      "  /1/0 assigned to worker 0",
      "    /1/0/7 waiting",
      "  /2 waiting",
    ]
    process.signal(:kill)
  })
}

test "a kill, a power loss or a failing disk leaves a search that resumes to the same total" {
  with_tool(() => {
    interrupted_run()
    Exec.register("prog", script(["ready s\n", "< search /1", "done /1 a=3\n", "..."]))
    check_all_or_nothing("run -s d -j 1 prog", reads: ["status d"])
  })
}

test "a full disk doesn't stop the search, or hide its counts" {
  with_tool(() => {
    next_child([
      "ready s\n",
      "< wrap-up",
      "give /1\ndone / a=2\n",
      "< wrap-up",
      "done /1 a=3\n",
      "...",
    ])
    process = start_command("run -s d -j 1 --wrap-up 5s prog")
    _ = tasks.sleep(2s)
    set_disk_fault(:full)
    _ = tasks.sleep(6s)
    expect process.stderr().count("can't save") == 1
    is_mended = each(true, false)
    if is_mended { set_disk_fault(:ok) }
    expect process.wait_for_exit(5s) == if is_mended { 0 } else { 3 }
    expect process.stdout() == "final\na=5\n"
    expect run_command("status d").stdout == if is_mended { "final\na=5\n" } else { "partial\n" }
  })
}

test "a save that failed is made again, even if the tree is back as it was last saved" {
  with_tool(() => {
    next_child(["ready s\n", "~ 3s"], exit_code: 0)
    next_child(["~ 3s", "ready s\n", "..."])
    process = start_command("run -s d -j 1 prog")
    _ = tasks.sleep(2s)
    expect run_command("status d --tree").stdout == "partial\n/ assigned to worker 0\n"

    // The first child dies. The save that has / waiting replaces the file, and then fails to sync.
    set_disk_fault(:error_after(1))
    _ = tasks.sleep(3s)
    expect process.stderr().count("can't save") == 1
    expect run_command("status d --tree").stdout == "partial\n/ waiting\n"

    _ = tasks.sleep(3s)
    expect not process.stderr().contains("saving works again")
    set_disk_fault(:ok)
    _ = tasks.sleep(2s)
    expect process.stderr().count("saving works again") == 1
    expect run_command("status d --tree").stdout == "partial\n/ assigned to worker 0\n"
    process.signal(:kill)
  })
}

test "an option that's out of range is refused before anything starts" {
  with_tool(() => {
    for option in ["-j 0", "-j 9223372036854775807", "--attempts 0", "--wrap-up 0s"] {
      expect run_command("run -s d {option} prog").exit_code == 2
    }

    expect Exec.calls.is_empty()
  })
}

// A killed run left this. Its counts have a digit for each of `digit_nodes`, and a slip below /1.
const digits_file = [
  `{"command":["sh","tree.sh"],"search_name":"digits","branches":[`,
  `{"prefix":[],"skipped":[[-2,5],[0],[1],[10]],"state":{"assigned":0}},`,
  `{"prefix":[-2,5],"skipped":[],"state":{"finished":["n=1000000000"]}},`,
  `{"prefix":[0],"skipped":[],"state":{"finished":["big=1000000000000000000000000000001",`,
  `"n=110"]}},`,
  `{"prefix":[1],"skipped":[[1,0]],"state":{"finished":["n=1001003","slip=3"]}},`,
  `{"prefix":[1,0],"skipped":[[1,0,2]],"state":"waiting"},`,
  `{"prefix":[1,0,2],"skipped":[],"state":{"finished":["big=20000000000000000000000000",`,
  `"n=100004"]}},`,
  `{"prefix":[10],"skipped":[],"state":{"finished":["n=10000000"]}}]}`,
  "\n\"a0c5de29429b907fb6c657e1a4973f56085276ce4820b38ee6ca2385bf1df19a\"\n",
].join("")

const digit_nodes = "/ /0 /0/0 /1 /1/0 /1/0/2 /1/1 /10 /-2 /-2/5 /7"

// The mended search program, which also counts the nodes that it visits as `fresh`.
fn count_digits(prefix: Prefix, skipped: [Prefix]) -> Text? {
  var n = 0, fresh = 0
  for digit, node in digit_nodes.words().filter_map(word => protocol.parse_prefix(word)) {
    if leads_to(prefix, node) and not skipped.any(hole => leads_to(hole, node)) {
      n += 10.pow(digit)
      fresh += 1
    }
  }

  "done {protocol.prefix_text(prefix)} n={n} fresh={fresh}"
}

fn with_digits(scene: fn()) {
  with_tool(
    files: [("d/resume.jsonl", digits_file)],
    other_programs: _ => answer_searches("digits", count_digits),
    scene,
  )
}

test "redo takes a prefix's counts out, and the next run searches it afresh" {
  with_digits(() => {
    remaining = "partial\nbig>=1000000000000000000000000000001\nn>=1010000110\n"
    expect run_command("redo d /1") == CommandResult { stdout: remaining }
    expect run_command("status d").stdout == remaining and Exec.calls.is_empty()
    expect run_command("run -s d -j 2 sh tree.sh") == CommandResult {
      stdout: "final\nbig=1000000000000000000000000000001\nfresh=7\nn=11111111111\n",
    }

    expect run_command("redo d /") == CommandResult { stdout: "partial\n" }
    expect run_command("run -s d -j 2 sh tree.sh").stdout == "final\nfresh=11\nn=11111111111\n"
  })
}

test "redo takes a prefix inside an unfinished branch, even if nothing below it is finished" {
  with_digits(() => {
    remaining = "partial\nbig>=1000020000000000000000000000001\nn>=11101117\nslip>=3\n"
    for prefix in ["/-2", "/7", "/-2", "/1/0/1"] {
      expect run_command("redo d {prefix}") == CommandResult { stdout: remaining }
    }

    expect run_command("status d --tree").stdout.starts_with("{remaining}/ waiting\n  /0 finished")
  })
}

test "redo says why it refuses, and changes nothing" {
  with_digits(() => {
    write_file("damaged/resume.jsonl", "junk")
    write_file("unused/port", "7000\n")
    (arguments, reason) = each(
      ("d 1", `"1" isn't a prefix, such as / or /3/0/12`),
      ("d /1/", `"/1/" isn't a prefix, such as / or /3/0/12`),
      (
        "d /1/1",
        "the counts for /1/1 can't be told from the rest of the finished branch /1. To search all of that again, redo /1",
      ),
      ("damaged /", "the resume file can't be used: its checksum is wrong"),
      ("unused /", "no search is saved in unused"),
      ("nowhere /", "no search is saved in nowhere"),
    )
    expect run_command("redo {arguments}")
      == CommandResult { exit_code: 2, stderr: "tilesplit: {reason}\n" }
    expect read_file("d/resume.jsonl") == digits_file
      and read_file("damaged/resume.jsonl") == "junk"
    expect read_file("unused/resume.jsonl") is none
    expect io.exists("unused") and not io.exists("nowhere")
  })
}

test "redo refuses a folder that a run is using" {
  with_digits(() => {
    Exec.register_once("sh", script(["~ 2s"]))
    process = start_command("run -s d -j 1 sh tree.sh")
    _ = tasks.sleep(1s)
    expect run_command("redo d /1")
      == CommandResult { exit_code: 2, stderr: "tilesplit: a run or a redo is using d\n" }
    expect process.wait_for_exit(5s) == 0
    expect process.stdout()
      == "final\nbig=1000020000000000000000000000001\nfresh=4\nn=11111111118\nslip=3\n"
  })
}

test "redo prints no counts if its save fails" {
  with_digits(() => {
    set_disk_fault(each(:full, :error, :error_after(1)))
    result = run_command("redo d /1")
    expect result.exit_code == 3 and result.stdout == ""
    expect result.stderr.starts_with("tilesplit: the resume file wasn't saved")
  })
}

test "a redo that's cut short has done all of its job or none of it" {
  with_digits(() => check_all_or_nothing("redo d /1", reads: ["status d --tree"]))
}

test "two redos at once don't undo each other" {
  with_digits(() => {
    check_concurrent("redo d /1", "redo d /0", reads: ["status d --tree"], busy: ["is using"])
  })
}

// This mended program no longer has the nodes that were saved below /1, and counts an order that
// names one as `stale`.
fn count_mended(prefix: Prefix, skipped: [Prefix]) -> Text? {
  count = match protocol.branch_text(prefix, skipped) {
    "/1" => "n=10"
    "/ skip /10/3" => "n=20"
    "/10/3" => "n=100"
    else => "stale=1"
  }

  "done {protocol.prefix_text(prefix)} {count}"
}

fn with_mended(branches: List<Entry>, scene: fn()) {
  saved = Snapshot { command: ["mended"], search_name: "demo", branches }
  with_tool(
    files: [("d/resume.jsonl", saved.encode())],
    other_programs: _ => answer_searches("demo", count_mended),
    scene,
  )
}

test "after a redo, no order names a node that was saved below its prefix" {
  branches: List<Entry> = [
    Entry { prefix: [], skipped: [[1], [10, 3]], state: :finished(["n=1"]) },
    Entry { prefix: [1], skipped: [[1, 0, 2], [1, 5]], state: :finished(["n=4000"]) },
    Entry { prefix: [1, 0, 2], skipped: [[1, 0, 2, 6]], state: :waiting },
    Entry { prefix: [1, 0, 2, 6], skipped: [], state: :finished(["n=50000"]) },
    Entry { prefix: [1, 5], skipped: [], state: :assigned(1) },
    Entry { prefix: [10, 3], skipped: [], state: :waiting },
  ]
  with_mended(branches, () => {
    expect run_command("redo d /1") == CommandResult { stdout: "partial\nn>=1\n" }
    expect run_command("run -s d -j 2 mended") == CommandResult { stdout: "final\nn=111\n" }
  })
}

test "that holds if nothing there was finished, and a prefix that no child gave isn't ordered" {
  branches: List<Entry> = [
    Entry { prefix: [], skipped: [[1, 0, 2], [1, 5], [10, 3]], state: :waiting },
    Entry { prefix: [1, 0, 2], skipped: [], state: :waiting },
    Entry { prefix: [1, 5], skipped: [], state: :waiting },
    Entry { prefix: [10, 3], skipped: [], state: :finished(["n=300"]) },
  ]
  with_mended(branches, () => {
    for prefix in ["/1", "/7/7"] {
      expect run_command("redo d {prefix}") == CommandResult { stdout: "partial\nn>=300\n" }
    }

    expect run_command("run -s d -j 2 mended") == CommandResult { stdout: "final\nn=320\n" }
  })
}

test "a listening run needs a key, an address that it can use and a second to hear from a guest" {
  with_tool(() => {
    write_file("short", "just 15 bytes!\n")
    _taken = net.listen("127.0.0.1", 7001)
    (options, complaint) = each(
      ("--listen 127.0.0.1:0", "need each other"),
      ("--key key", "need each other"),
      ("--listen 127.0.0.1:0 --key short", "the key has to have at least 16 bytes"),
      ("--listen 127.0.0.1:0 --key absent", "the key can't be read"),
      ("--listen 127.0.0.1:0 --key key --lost-after 999ms", "at least 1s"),
      ("--listen 127.0.0.1:7001 --key key", "can't listen"),
    )
    result = run_command("run -s d {options} ./missing")
    expect result.exit_code == 2 and result.stdout == "" and result.stderr.contains(complaint)
    expect Exec.calls.is_empty()
  })
}

test "a listening run gives its port, and still fails at once on a mistyped command" {
  with_tool(() => {
    Exec.only_scripts = true
    process = start_command("run -s d -j 1 --listen 127.0.0.1:0 --key key ./missing")
    expect process.wait_for_exit(200ms) == 1 and process.stdout() == ""
    port = read_file("d/port")?.strip_suffix("\n")?.to_int() else 0
    expect port > 0 and process.stderr().contains("port {port}\n")
    expect process.stderr().contains("no worker is left")
  })
}

// These bytes make a nonce, and then the start of a long record.
fn dribble(connection: net.Conn, time: Duration, pause: Duration) {
  until = Clock.monotonic() + time
  while Clock.monotonic() < until and tasks.sleep(pause) is :woke {
    _ = Net.write_some(connection, "0")
  }
}

test "a stranger is only greeted, and is dropped after 5 s even if it keeps talking" {
  with_tool(() => {
    next_child(["ready s\n", "..."])
    process = start_command(listening("-j 1"))
    _ = tasks.sleep(1s)
    stranger = net.connect("127.0.0.1", 7000)
    stranger.add("tilesplit 1\n")
    pause = each(5ms, 100ms)
    dribble(stranger, 4800ms, pause)

    var heard = List<u8>()
    expect Net.read_some(stranger, edit heard, 1000) is :ok(44)
    expect Net.read_some(stranger, edit heard, 1000) is :ok(0)
    tasks.cancel_when(
      () => dribble(stranger, 300ms, pause),
      () => { _ = Net.wait_for_close(stranger) },
    )
    expect Net.read_some(stranger, edit heard, 1000) is :closed
    expect process.stderr().lines().size == 1
    process.signal(:kill)
  })
}

test "a guest's counts are added, however slow its child, and it's told when they're final" {
  with_tool(() => {
    home = start_host("--lost-after 1s", ["< search /0/1", "done /0/1 n=100\n"])
    next_guest_child([
      "ready s\n", "< search /0", "< split", "~ 6s", "give /0/1\n", "~ 3s", "done /0 n=10\n", "...",
    ])
    guest = start_guest()
    expect_total(home, 111)
    expect guest.wait_for_exit(1s) == 0 and guest.stdout() == ""
    [_, arrival, warning] = home.stderr().lines() else panic("the log is {home.stderr()}")
    expect arrival.contains(host("node").address()) and arrival.ends_with("joined with worker 1")
    expect warning.starts_with("tilesplit: worker 1 (process ")
      and warning.contains("after `split`")
  })
}

test "a killed guest's branch waits again without its gifts, and uses no attempt" {
  with_tool(() => {
    home = start_host("--attempts 1", [
      "< search /0/1",
      "done /0/1 n=100\n",
      "< search /0 skip /0/1",
      "done /0 n=20\n",
    ])
    next_guest_child(["ready s\n", "< search /0", "give /0/1\ndone /0 n=5", "..."])
    guest = start_guest()
    _ = tasks.sleep(1s)
    guest.signal(:kill)
    _ = tasks.sleep(100ms)
    expect home.stderr().contains("lost")
    expect_total(home, 121)
  })
}

test "a guest that's frozen or cut off is lost on time, and comes back without its late report" {
  with_tool(() => {
    home = start_host("--attempts 1 --lost-after 2s")
    next_guest_child(["ready s\n", "< search /0", "~ 2s", "done /0 n=1000\n", "..."])
    next_guest_child(["ready s\n", "< search /0", "done /0 n=30\n", "..."])
    guest = start_guest()
    _ = tasks.sleep(1s)
    if each(true, false) { host("node").pause(5s) } else { partition([host("node")]) }
    _ = tasks.sleep(1700ms)
    expect not home.stderr().contains("lost")
    _ = tasks.sleep(400ms)
    expect home.stderr().contains("lost")
    heal_network()
    expect_total(home, 31)
    expect guest.wait_for_exit(1s) == 0 and guest.stderr().count("lost") == 1
  })
}

test "a guest's child that dies or breaks the protocol uses an attempt, like the run's own" {
  with_tool(() => {
    home = start_host("--attempts 2", ["< search /0", "oops\n"])
    next_child(["ready s\n", "< search /0"])
    next_guest_child(["ready s\n", "< search /0", "done /0 n=5"])
    next_guest_child(["ready s\n", "< search /0", "oops\ndone /0 n=5\n", "..."])
    next_guest_child(["ready s\n", "..."])
    guest = start_guest("-j 1 --retry-for 5s")
    expect home.wait_for_exit(1m) == 1 and home.stdout() == "partial\nn>=1\n"
    expect home.stderr().lines()[2..5] == [
      "tilesplit: worker 1 exited with code 9, so /0 is waiting again. The worker waits 1s to start again",
      "tilesplit: worker 1 printed a line that isn't a report: oops",
      "tilesplit: worker 1 was stopped, and that was the last attempt at /0 on its machine. The worker waits 2s to start again",
    ]
    expect guest.wait_for_exit(4900ms) is none and guest.wait_for_exit(300ms) == 1
  })
}

test "a guest whose child dies at each order waits each time, and leaves the branch to the run" {
  with_tool(() => {
    home = start_host("--attempts 2", ["< search /0", "done /0 n=10\n"])
    Exec.register("helper", script(["ready s\n", "< search /0"]))
    guest = start_guest()
    for children, pause in [900ms, 1900ms, 1s] {
      _ = tasks.sleep(pause)
      expect Exec.calls.count(call => call == ["helper"]) == children + 1
    }

    expect_total(home, 11)
    expect guest.wait_for_exit(1s) == 0 and Exec.calls.size == 4 and Exec.stdin_of(3) == ""
  })
}

test "a new guest doesn't inherit the deaths of one that has gone, even on the same host" {
  with_tool(() => {
    home = start_host("--attempts 1")
    next_guest_child(["ready s\n", "< search /0"])
    next_guest_child(["ready s\n", "..."])
    faulty = start_guest()
    _ = tasks.sleep(2s)
    expect home.stderr().count("last attempt at /0") == 1 and Exec.stdin_of(2) == ""
    faulty.signal(each(:term, :kill))
    _ = tasks.sleep(1s)

    next_guest_child(["ready s\n", "< search /0", "done /0 n=10\n", "..."])
    sound = start_guest(machine: each("node", "other"))
    _ = tasks.sleep(2s)
    expect run_command("status d").stdout == "partial\nn>=10\n"
    expect_total(home, 11)
    expect sound.wait_for_exit(1s) == 0
  })
}

test "a guest whose child isn't ready yet keeps the run going, though another has no attempts" {
  with_tool(() => {
    next_child(["ready s\n", "..."])
    home = start_command(listening("-j 0 --attempts 1"))
    next_guest_child(["~ 4s", "ready s\n", "< search /", "done / n=7\n", "..."])
    late = start_guest(machine: "late")
    _ = tasks.sleep(2s)

    Exec.register("helper", script(["ready s\n", "< search /"]))
    faulty = start_guest(machine: "faulty")
    expect_total(home, 7)
    expect home.stderr().count("last attempt at / on its machine") == 1
    expect late.wait_for_exit(1s) == 0 and faulty.wait_for_exit(1s) == 0
  })
}

// Only the guest can search /0, only the run can search /2, and neither can search /1.
fn search_a_part(is_guest: Bool) -> u8 {
  answer_searches("s", (prefix, _) => match prefix {
    [] => {
      _ = tasks.sleep(1s)
      "give /0 /1 /2\ndone / n=1"
    }
    [0] if is_guest => "done /0 n=10"
    [2] if not is_guest => "done /2 n=100"
    else => none
  })
}

test "a run ends for used-up attempts once each machine has done all that it can" {
  with_tool(other_programs: program => search_a_part(is_guest: program == "helper"), () => {
    home = start_command(listening("-j 1 --attempts 1"))
    _ = tasks.sleep(100ms)
    guest = start_guest()
    expect home.wait_for_exit(10s) == 1 and home.stdout() == "partial\nn>=111\n"
    expect home.stderr().count("last attempt at /1") == 2
    expect home.stderr().ends_with("have used up their attempts\n")
    guest.signal(:kill)
  })
}

test "a guest with the wrong key is told so, and starts nothing" {
  with_tool(() => {
    home = start_host("", ["< search /0", "done /0 n=2\n"])
    guest = start_guest(key: "{the_key}\n")
    expect guest.wait_for_exit(1s) == 2 and guest.stderr().contains("wrong key")
    expect_total(home, 3)
    expect Exec.calls == [["prog"]]
  })
}

test "a guest with no run waits twice as long each time, up to a minute, and for ten in all" {
  with_tool(() => {
    guest = start_guest()
    began = Clock.monotonic()
    for tries, seconds in [0, 1, 3, 7, 15, 31, 63, 123, 183, 243, 303, 363, 423, 483, 543, 600] {
      _ = tasks.sleep(began + 1s * seconds - 1ms - Clock.monotonic())
      expect guest.stderr().count("can't join") == tries and guest.exit_code() is none
      _ = tasks.sleep(500ms)
      expect guest.stderr().count("can't join") == tries + 1
    }

    expect guest.exit_code() == 1 and Exec.calls.is_empty()
  })
}

test "a guest outlasts a run that's killed, and helps when it's resumed" {
  with_tool(() => {
    killed = start_host()
    next_guest_child(["ready s\n", "< search /0", "~ 3s", "done /0 n=1000\n", "..."])
    guest = start_guest()
    _ = tasks.sleep(2s)
    killed.signal(:kill)
    _ = tasks.sleep(9m + 30s)

    next_child(["ready s\n", "< search /0", "~ 40s", "done /0 n=2\n", "..."])
    next_guest_child(["ready s\n", "< search / skip /0", "done / n=1\n", "..."])
    expect_total(start_command(listening("-j 1")), 3)
    expect guest.wait_for_exit(1s) == 0
  })
}

test "a guest leaves if its child names another search, or if none of them is ever ready" {
  with_tool(() => {
    Exec.only_scripts = true
    home = start_host("", ["< search /0", "done /0 n=2\n"])
    next_guest_child(["ready other\n", "..."])
    stray = start_guest()
    expect stray.wait_for_exit(1s) == 2 and stray.stderr().contains("a different search")
    expect Exec.stdin_of(1) == ""

    next_guest_child(["a banner\nready s\n", "..."])
    mistyped = start_guest("-j 2")
    expect mistyped.wait_for_exit(3s) is none and mistyped.wait_for_exit(1s) == 1
    expect mistyped.stderr().count("couldn't start") == 5
    expect_total(home, 3)
    expect home.stderr().count("has left") == 2 and not home.stderr().contains("lost")
  })
}

test "a guest that has had a ready child goes on trying, even after it has lost the run" {
  with_tool(() => {
    Exec.only_scripts = true
    home = start_host("--attempts 1 --lost-after 1s")
    next_guest_child(["ready s\n", "< search /0", "done /0 n=2\n"])
    guest = start_guest()
    _ = tasks.sleep(5s)
    host("node").pause(2s)
    expect_total(home, 3)
    expect guest.wait_for_exit(1s) == 0 and guest.stderr().count("joined") == 2
  })
}

test "a guest that comes before the search has its name waits for it" {
  with_tool(() => {
    next_child(["~ 3s", "ready s\n", "< search /", "~ 3s", "done / n=1\n", "..."])
    home = start_command(listening("-j 1 --lost-after 1s"))
    next_guest_child(["ready other\n", "< search /", "done / n=1000\n", "..."])
    guest = start_guest()
    expect guest.wait_for_exit(2900ms) is none and read_file("d/resume.jsonl") is none
    expect guest.wait_for_exit(1s) == 2
    expect_total(home, 1)
  })
}

test "a guest that's stopped wraps up and keeps its counts, and the run goes on" {
  with_tool(() => {
    home = start_host("", ["< search /0/1", "done /0/1 n=100\n"])
    next_guest_child([
      "ready s\n",
      "< search /0",
      "< wrap-up",
      "~ 2s",
      "give /0/1\ndone /0 n=40\n",
      "...",
    ])
    guest = start_guest()
    _ = tasks.sleep(1s)
    guest.signal(each(:int, :term, :hup))
    _ = tasks.sleep(190ms)
    guest.signal(:hup)
    expect guest.wait_for_exit(2s) == 1 and Exec.stdin_of(1) == "search /0\nwrap-up\n"
    expect_total(home, 141)
    expect home.stderr().contains("has left") and not home.stderr().contains("lost")
  })
}

test "a guest's child that won't wrap up is killed after ten seconds, or at a second signal" {
  with_tool(() => {
    home = start_host("--attempts 1", ["< search /0", "done /0 n=2\n"])
    next_guest_child(["ready s\n", "~ 1h"])
    guest = start_guest()
    _ = tasks.sleep(1s)
    if each(true, false) { main_host().pause(20s) }
    guest.signal(:term)
    expect guest.wait_for_exit(8s) is none
    if each(true, false) { guest.signal(:int) } else { expect guest.wait_for_exit(1900ms) is none }
    expect guest.wait_for_exit(1300ms) == 1
    expect_total(home, 3)
  })
}

test "a guest with no run stops at once" {
  with_tool(() => {
    _mute = net.listen("0.0.0.0", each(7000, 7001))
    guest = start_guest()
    _ = tasks.sleep(2s)
    guest.signal(:term)
    expect guest.wait_for_exit(100ms) == 1
  })
}

test "stopping a run wraps up its guests' children, and the guests wait for it to be resumed" {
  with_tool(() => {
    next_child(["ready s\n", "< search /", "give /0\n", "< wrap-up", "done / n=1\n", "..."])
    next_guest_child(["ready s\n", "< wrap-up", "~ 9s", "give /0/1\ndone /0 n=40\n", "..."])
    home = start_command(listening("-j 1"))
    guest = start_guest()
    _ = tasks.sleep(2s)
    home.signal(:int)
    expect home.wait_for_exit(10s) == 1 and home.stdout() == "partial\nn>=41\n"

    next_child(["ready s\n", "< search /0/1", "~ 5s", "done /0/1 n=100\n", "..."])
    next_guest_child(["ready s\n", "..."])
    is_listening = each(true, false)
    expect_total(
      start_command(if is_listening { listening("-j 1") } else { "run -s d -j 1 prog" }),
      141,
    )
    expect guest.wait_for_exit(11m) == if is_listening { 0 } else { 1 }
  })
}

test "a frozen guest doesn't keep a stopped run past ten seconds, or a second signal" {
  with_tool(() => {
    home = start_host()
    next_guest_child(["ready s\n", "..."])
    guest = start_guest()
    _ = tasks.sleep(1s)
    host("node").pause(30s)
    home.signal(:term)
    expect home.wait_for_exit(8s) is none
    if each(true, false) { home.signal(:int) } else { _ = tasks.sleep(2s) }
    expect home.wait_for_exit(200ms) == 1
    expect run_command("status d --tree").stdout == "partial\n/ waiting\n  /0 waiting\n"
    guest.signal(:kill)
  })
}

test "with -j 0, the run's child only gives the name, and the run waits for guests" {
  with_tool(() => {
    Exec.only_scripts = true
    mistyped = start_command(listening("-j 0"))
    expect mistyped.wait_for_exit(200ms) == 1 and mistyped.stderr().contains("no worker is left")

    next_child(["ready s\n", each("...", "~ 2h")])
    home = start_command(listening("-j 0"))
    expect home.wait_for_exit(2m) is none and home.stderr().lines().size == 1
    expect run_command("status d --tree").stdout == "partial\n/ waiting\n"

    next_guest_child(["ready s\n", "< search /", "~ 1s", "done / n=7\n", "..."])
    guest = start_guest()
    expect_total(home, 7)
    expect guest.wait_for_exit(1s) == 0 and Exec.calls.size == 5
    expect Exec.stdin_of(0) == "" and Exec.stdin_of(1) == "search /\n"
  })
}

test "a slow disk loses no guest, and keeps none out" {
  with_tool(() => {
    set_disk_fault(:slow(10s))
    next_child(["ready s\n", "..."])
    home = start_command(listening("-j 0 --lost-after 1s"))
    expect scenarios.becomes_true(5m, () => not Exec.calls.is_empty())
    _ = tasks.sleep(1s)

    next_guest_child(["ready s\n", "< search /", "~ 200s", "done / n=7\n", "..."])
    guest = start_guest("-j 1 --retry-for 2s")
    expect guest.wait_for_exit(10m) == 0 and not guest.stderr().contains("lost")
    expect_total(home, 7)
  })
}

// Like `tile` on a 4 by 6 board, but each node takes a quarter of a second.
fn slow_tiler() -> u8 {
  board = puzzle.parse("board\n{"....\n".repeat(6)}tile\n##") catch _ { panic("it's a puzzle") }
  var search = Tiler.new(board), lines = streams.LineReader.new(100_000)
  Console.print("ready s")
  loop {
    patience = if search.is_busy() { 250ms } else { forever }
    var reports = List<protocol.Report>()
    match take tasks.limit_waits(patience, () => Stdin.read(65536)) {
      :ok(read) => {
        var input = read
        while lines.next_from_buffer(edit input, false) {
          reports.append(search.obey(Order.parse(lines.line()) else panic("it's an order")))
        }
      }
      :timed_out | :canceled => if search.work(1) is some(report) { reports.push(report) }
      else => return 0
    }

    for line in reports.flat_map(report => report.lines()) { Console.print(line) }
  }
}

test "however guests come, go, freeze and return, and the run is resumed, the total is the same" {
  set_time_limit(120s)
  var rng = random.new(each(0..40))
  with_tool(other_programs: _ => slow_tiler() catch _ { 1 }, () => {
    command = listening("-j {rng.below(2)} --attempts 1 --wrap-up 2s --lost-after 2s")
    machines = ["a", "b", "c"]
    var home = start_command(command), guests = machines.map(name => start_guest("-j 2", name))
    while home.wait_for_exit(1ms * rng.below(3000)) != 0 {
      if home.exit_code() is not none {
        expect not home.stderr().contains("last attempt")
        home = start_command(command)
      }

      at = rng.below(3)
      if guests[at].exit_code() is not none { guests[at] = start_guest("-j 2", machines[at]) }
      match rng.below(12) {
        0 => home.signal(if rng.below(2) == 0 { :kill } else { :int })
        1 => main_host().pause(1ms * rng.below(4000))
        2 => guests[at].signal(:kill)
        3 => guests[at].signal(:term)
        4 | 5 => host(machines[at]).pause(1ms * rng.below(4000))
        6 => host(machines[at]).block_traffic_to(main_host())
        7 => main_host().block_traffic_to(host(machines[at]))
        else => heal_network()
      }
    }

    expect home.stdout().lines() == ["final", "nodes=1179", "tilings=281"]
    for guest in guests { guest.signal(:kill) }
  })
}
