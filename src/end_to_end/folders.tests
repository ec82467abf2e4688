// A run's folder: its lock, its links, and what happens when it's moved, removed or replaced.
import exec
import file_details
import io
import tasks
import server/scenarios {
  CommandResult, HostProcess, read_file, run_command, start_command, write_file,
}
import ../main { expect_total, interrupted_run, next_child, script, with_tool }

with scenarios

// Starts a run in d that counts 2 after 5 s, and finishes with 5 after 10 s.
fn start_slow_run() -> HostProcess {
  next_child(["ready s\n", "~ 5s", "give /0\ndone / n=2\n", "~ 5s", "done /0 n=3\n", "..."])
  process = start_command("run -s d -j 1 prog")
  _ = tasks.sleep(2s)
  process
}

fn run_other_search(folder: Str = "d") -> CommandResult {
  Exec.register("other", script(["ready other\n", "< search /", "done / other=7\n", "..."]))
  run_command("run -s {folder} -j 1 other")
}

type Fate = moved | removed | moved_and_removed

// What takes the name of a run's folder. A run that has no name yet has saved nothing.
type Successor = nothing | empty_folder | unnamed_run | finished_search | exact_copy | damaged_file

test "two runs can't share a folder" {
  with_tool(() => {
    next_child(["ready s\n", "..."])
    first = start_command("run -s d -j 1 prog")
    _ = tasks.sleep(1s)
    expect run_command("run -s d prog")
      == CommandResult { exit_code: 2, stderr: "tilesplit: another run is using d\n" }
    first.signal(:kill)
  })
}

test "a run whose folder is moved goes on saving there, and not over another search" {
  with_tool(() => {
    process = start_slow_run()
    io.rename("d", "d.old")
    expect run_other_search().exit_code == 0
    _ = tasks.sleep(5s)
    expect run_command("status d.old").stdout == "partial\nn>=2\n"
    expect_total(process, 5)
    expect run_command("status d.old").stdout == "final\nn=5\n"
    expect run_command("status d").stdout == "final\nother=7\n"
  })
}

test "a run whose folder is removed doesn't save over another search" {
  with_tool(() => {
    process = start_slow_run()
    io.remove_tree("d")
    expect run_other_search().exit_code == 0
    expect process.wait_for_exit(1m) == 3 and process.stdout() == "final\nn=5\n"
    expect process.stderr().contains("wasn't saved")
    expect run_command("status d").stdout == "final\nother=7\n"
  })
}

test "whatever takes a folder's name, its run only saves where it keeps all others out" {
  with_tool(() => {
    fate = each(Fate.all)
    successor = each(Successor.all)
    process = start_slow_run()
    original = io.read("d/resume.jsonl")
    if fate == :removed { io.remove_tree("d") } else { io.rename("d", "d.old") }
    if fate == :moved_and_removed { io.remove_tree("d.old") }

    var rival: HostProcess? = none
    match successor {
      :nothing => {}
      :empty_folder => io.make_folders("d")
      :unnamed_run => {
        next_child(["..."])
        rival = start_command("run -s d -j 1 prog")
      }
      :finished_search => expect run_other_search().exit_code == 0
      :exact_copy => write_file("d/resume.jsonl", original)
      :damaged_file => write_file("d/resume.jsonl", "junk")
    }

    theirs = read_file("d/resume.jsonl")
    home: Str? = if fate == :moved {
      "d.old"
    } else if successor == :empty_folder {
      "d"
    } else {
      none
    }

    _ = tasks.sleep(5s)
    expect process.stderr().count("can't save") == Int(home is none)
    if home is some(folder) {
      expect run_command("status {folder}").stdout == "partial\nn>=2\n"
      expect run_other_search(folder).stderr == "tilesplit: another run is using {folder}\n"
      expect run_command("redo {folder} /").stderr.contains("is using")
    }

    expect process.wait_for_exit(1m) == if home is none { 3 } else { 0 }
    expect process.stdout() == "final\nn=5\n"
    if home is some(folder) {
      expect run_command("status {folder}").stdout == "final\nn=5\n"
    }

    if home != "d" { expect read_file("d/resume.jsonl") == theirs }
    expect io.exists("d") == (successor != :nothing)
    if rival is some(running) { running.signal(:kill) }
  })
}

test "saves that have been failing work again once the new folder is free" {
  with_tool(() => {
    process = start_slow_run()
    io.remove_tree("d")
    expect run_other_search().exit_code == 0
    _ = tasks.sleep(5s)
    expect process.stderr().count("can't save") == 1
    io.remove("d/resume.jsonl")
    _ = tasks.sleep(2s)
    expect process.stderr().count("saving works again") == 1
    io.rename("d", "d.old")
    expect_total(process, 5)
    expect run_command("status d.old").stdout == "final\nn=5\n"
  })
}

test "a resume file may be a link to another file in its folder" {
  with_tool(() => {
    interrupted_run()
    io.make_folders("d/kept")
    io.rename("d/resume.jsonl", "d/kept/monday")
    file_details.make_symlink("kept/monday", "d/resume.jsonl")
    expect run_command("redo d /") == CommandResult { stdout: "partial\n" }
    if each(true, false) { io.remove("d/kept/monday") }
    expect_total(start_slow_run(), 5)
    expect io.read_text("d/kept/monday").contains("n=5")
  })
}
