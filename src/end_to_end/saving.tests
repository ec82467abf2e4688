// Saving a search, looking at it and resuming it.
import exec
import tasks
import server/scenarios {
  CommandResult, check_all_or_nothing, read_file, run_command, set_disk_fault, start_command,
  write_file,
}
import ../main { interrupted_run, next_child, script, with_tool }

with scenarios

test "an interrupted search resumes where it stopped, and a finished one isn't searched again" {
  with_tool(() => {
    interrupted_run(each(:int, :term, :hup))
    next_child(["ready s\n", "< search /1", "done /1 a=3\n", "..."])
    expect run_command("run -s d -j 1 prog") == CommandResult { stdout: "final\na=5\n" }
    next_child(["ready s\n", "..."])
    expect run_command("run -s d -j 1 --new-command prog x")
      == CommandResult { stdout: "final\na=5\n" }
    expect Exec.stdin_of(1) == "search /1\n" and Exec.stdin_of(2) == ""
  })
}

test "counts stay exact past 64 bits, through a save and a resume" {
  with_tool(() => {
    nines = "9".repeat(40)
    next_child(["ready s\n", "< search /", "give /1\ndone / a={nines} b=0\n", "< search /1"])
    expect run_command("run -s d -j 1 --attempts 1 prog").stdout == "partial\na>={nines}\nb>=0\n"

    // The branch that used up its attempts gets new ones.
    next_child(["ready s\n", "< search /1", "done /1 a=2\n", "..."])
    total = CommandResult { stdout: "final\na=1{"0".repeat(39)}1\nb=0\n" }
    expect run_command("run -s d -j 1 --attempts 1 prog") == total
    expect run_command("status d") == total
  })
}

test "a branch whose children misreport is finished by another program, without its gifts" {
  with_tool(() => {
    next_child(["ready s\n", "< search /", "give /1 /2/0\r\ndone / n=1000"])
    next_child([
      "ready s\n",
      "< search /2/0",
      "done /2/0 zero=0 n=1\n",
      "< search /1",
      "done /1 n=18446744073709551615\n",
      "< search / skip /1 /2/0",
      "give /1/5\ndone / n=2000\n",
      "...",
    ])
    partial = "partial\nn>=18446744073709551616\nzero>=0\n"
    first = run_command("run -s d -j 1 --attempts 2 prog")
    expect first.exit_code == 1 and first.stdout == partial
    expect first.stderr.contains("isn't its own")
    expect run_command("status d --tree") == CommandResult {
      exit_code: 1,
      stdout: "{partial}/ waiting\n  /1 finished n=18446744073709551615\n  /2/0 finished n=1 zero=0\n",
    }

    for (command, reason) in [
      ("redo d /1/5", "finished branch /1"),
      ("run -s d -j 2 second", "--new-command"),
    ] {
      refusal = run_command(command)
      expect refusal.exit_code == 2 and refusal.stdout == "" and refusal.stderr.contains(reason)
    }

    Exec.register("second", script(["ready s\n", "< search / skip /1 /2/0", "done / n=4\n", "..."]))
    expect run_command("run -s d -j 2 --new-command second")
      == CommandResult { stdout: "final\nn=18446744073709551620\nzero=0\n" }
  })
}

test "nothing is saved or printed until a child has named the search" {
  with_tool(() => {
    next_child(["..."])
    process = start_command("run -s d -j 1 prog")
    _ = tasks.sleep(3s)
    process.signal(:int)
    expect process.wait_for_exit(1s) == 1 and process.stdout() == ""
    expect read_file("d/resume.jsonl") is none
  })
}

test "a finished search isn't passed off as another's, even with --new-command" {
  with_tool(() => {
    next_child(["ready s\n", "< search /", "done / a=1\n", "..."])
    expect run_command("run -s d -j 1 prog").exit_code == 0
    before = read_file("d/resume.jsonl")
    next_child(["ready other\n", "..."])
    result = run_command("run -s d -j 1 --attempts 1 --new-command prog x")
    expect result.exit_code == 1 and result.stdout == ""
    expect read_file("d/resume.jsonl") == before
  })
}

test "a kill costs only the last second's reports" {
  with_tool(() => {
    report_at = 30s + 250ms * each(0..4)
    next_child(["ready s\n", "~ {report_at}", "give /1\ndone / a=2\n", "..."])
    process = start_command("run -s d -j 1 prog")
    _ = tasks.sleep(report_at + 1100ms)
    process.signal(:kill)
    expect run_command("status d").stdout == "partial\na>=2\n"
  })
}

test "a disk that stalls for ten minutes doesn't put off the next save for an hour" {
  with_tool(() => {
    next_child(["~ 1s", "ready s\n", "~ 10m1s", "give /1\ndone / a=2\n", "..."])
    process = start_command("run -s d -j 1 prog")
    _ = tasks.sleep(500ms)
    set_disk_fault(:slow(5m))  // The first save syncs twice.
    _ = tasks.sleep(10m)
    set_disk_fault(:ok)
    _ = tasks.sleep(63s)
    process.signal(:kill)
    expect run_command("status d").stdout == "partial\na>=2\n"
  })
}

test "another search can't use the saved counts" {
  with_tool(() => {
    interrupted_run()
    before = read_file("d/resume.jsonl")
    expect run_command("run -s d prog 9") == CommandResult {
      exit_code: 2,
      stderr: "tilesplit: the saved search was run by prog. If this is the same search, add --new-command\n",
    }

    next_child(["ready other\n", "..."])
    result = run_command("run -s d -j 1 --attempts 1 prog")
    expect result.exit_code == 1
      and result.stdout == ""
      and result.stderr.contains("a different search")
    expect read_file("d/resume.jsonl") == before
  })
}

test "a damaged resume file is refused and left alone" {
  with_tool(() => {
    write_file("d/resume.jsonl", "junk")
    expect run_command("run -s d prog") == CommandResult {
      exit_code: 2,
      stderr: "tilesplit: the resume file can't be used: its checksum is wrong\n",
    }

    expect read_file("d/resume.jsonl") == "junk"
  })
}

test "status shows who owns what while the search runs" {
  with_tool(() => {
    expect run_command("status d")
      == CommandResult { exit_code: 2, stderr: "tilesplit: no search is saved in d\n" }
    next_child([
      "ready s\n",
      "< search /",
      "give /1/0 /2\ndone / a=2\n",
      "< search /1/0",
      "give /1/0/7\n",
      "...",
    ])
    process = start_command("run -s d -j 1 prog")
    _ = tasks.sleep(2s)
    result = run_command("status d --tree")
    expect result.exit_code == 1
    expect result.stdout.lines() == [
      "partial",
      "a>=2",
      "/ finished a=2",
      "  /1/0 assigned to worker 0",
      "    /1/0/7 waiting",
      "  /2 waiting",
    ]
    process.signal(:kill)
  })
}

test "a kill, a power loss or a failing disk leaves a search that resumes to the same total" {
  with_tool(() => {
    interrupted_run()
    Exec.register("prog", script(["ready s\n", "< search /1", "done /1 a=3\n", "..."]))
    check_all_or_nothing("run -s d -j 1 prog", reads: ["status d"])
  })
}

test "a full disk doesn't stop the search, or hide its counts" {
  with_tool(() => {
    next_child([
      "ready s\n",
      "< wrap-up",
      "give /1\ndone / a=2\n",
      "< wrap-up",
      "done /1 a=3\n",
      "...",
    ])
    process = start_command("run -s d -j 1 --wrap-up 5s prog")
    _ = tasks.sleep(2s)
    set_disk_fault(:full)
    _ = tasks.sleep(6s)
    expect process.stderr().count("can't save") == 1
    is_mended = each(true, false)
    if is_mended { set_disk_fault(:ok) }
    expect process.wait_for_exit(5s) == if is_mended { 0 } else { 3 }
    expect process.stdout() == "final\na=5\n"
    expect run_command("status d").stdout == if is_mended { "final\na=5\n" } else { "partial\n" }
  })
}

test "a save that failed is made again, even if the tree is back as it was last saved" {
  with_tool(() => {
    next_child(["ready s\n", "~ 3s"], exit_code: 0)
    next_child(["~ 3s", "ready s\n", "..."])
    process = start_command("run -s d -j 1 prog")
    _ = tasks.sleep(2s)
    expect run_command("status d --tree").stdout == "partial\n/ assigned to worker 0\n"

    // The first child dies. The save that has / waiting replaces the file, and then fails to sync.
    set_disk_fault(:error_after(1))
    _ = tasks.sleep(3s)
    expect process.stderr().count("can't save") == 1
    expect run_command("status d --tree").stdout == "partial\n/ waiting\n"

    _ = tasks.sleep(3s)
    expect not process.stderr().contains("saving works again")
    set_disk_fault(:ok)
    _ = tasks.sleep(2s)
    expect process.stderr().count("saving works again") == 1
    expect run_command("status d --tree").stdout == "partial\n/ assigned to worker 0\n"
    process.signal(:kill)
  })
}
