// How a run reads its children, replaces them and warns about them.
import exec
import tasks
import server/scenarios { CommandResult, run_command, set_disk_fault, start_command }
import ../main { next_child, with_tool }

with scenarios

test "work is split between two children, and their counts are added" {
  with_tool(() => {
    next_child([
      "ready s\n", "< search /", "< split", "give /1\n", "< split", "done / a=", "2 b=1\n", "...",
    ])
    next_child(["ready s\n", "< search /1", "done /1 a=40\n", "..."])
    expect run_command("run -s d -j 2 prog -x 1") == CommandResult { stdout: "final\na=42\nb=1\n" }
    expect Exec.calls == [["prog", "-x", "1"], ["prog", "-x", "1"]]
  })
}

test "a dead child's gifts stand, but not the line that it died in" {
  with_tool(() => {
    next_child(["ready s\n", "< search /", "give /1\n", each("done / a=1000", "give /2")])
    next_child([
      "ready s\n", "< search /1", "done /1 a=1\n", "< search / skip /1", "done / a=2\n", "...",
    ])
    expect run_command("run -s d -j 1 prog") == CommandResult {
      stdout: "final\na=3\n",
      stderr: "tilesplit: worker 0 exited with code 9, so / is waiting again\n",
    }
  })
}

test "lines are read the same wherever a child's output is cut, and may end in CR LF" {
  with_tool(() => {
    output = "give /1\r\ndone / a=12\noops\r\n"
    cut = each(0..=output.size)
    next_child(["ready s\n", "< search /", output[..cut], "~ 1ms", output[cut..], "..."])
    result = run_command("run -s d -j 1 --attempts 1 prog")
    expect result.stdout == "partial\na>=12\n"
    expect result.stderr.starts_with(
      "tilesplit: worker 0 printed a line that isn't a report: oops\n"
    )
  })
}

test "a branch that can't be finished leaves the total partial" {
  with_tool(() => {
    next_child([
      "ready s\n",
      "< search /",
      "give /1\ndone / a=2\n",
      "< search /1",
      "oops\ndone /1 a=1\n",
      "...",
    ])
    result = run_command("run -s d -j 1 --attempts 1 prog")
    expect result.exit_code == 1 and result.stdout == "partial\na>=2\n"
    expect result.stderr.lines() == [
      "tilesplit: worker 0 printed a line that isn't a report: oops",
      "tilesplit: worker 0 was stopped, and that was the last attempt at /1",
      "tilesplit: the search isn't finished: the branches that are left have used up their attempts",
    ]
  })
}

test "a program that can't start gives no counts" {
  with_tool(() => {
    Exec.only_scripts = true
    process = start_command("run -s d -j 1 prog")
    expect process.wait_for_exit(100ms) == 1 and process.stdout() == ""
    expect process.stderr().count("couldn't start") == 3
  })
}

test "a program that can't start for two seconds is waited for, and the log gives the wait" {
  with_tool(() => {
    Exec.only_scripts = true
    next_child(["ready s\n", "< search /"])
    process = start_command("run -s d -j 1 prog")
    _ = tasks.sleep(2s)
    next_child(["ready s\n", "< search /", "done / n=5\n", "..."])
    expect process.wait_for_exit(2s) == 0 and process.stdout() == "final\nn=5\n"
    expect process.stderr().lines() == [
      "tilesplit: worker 0 exited with code 9, so / is waiting again",
      "tilesplit: worker 0 couldn't start (no such file or folder), and waits 1s to start again",
      "tilesplit: worker 0 couldn't start (no such file or folder), and waits 2s to start again",
    ]
  })
}

// The second child dies before the search has its name, or after.
test "a worker that has used up its attempts comes back to help" {
  with_tool(() => {
    next_child(["~ 200ms", "ready s\n", "< search /", "give /0\n", "~ 3s", "done / n=1\n", "..."])
    next_child(["~ {each(100ms, 300ms)}"], exit_code: 1)
    next_child(["ready s\n", "< search /0", "done /0 n=2\n", "..."])
    process = start_command("run -s d -j 2 --attempts 1 prog")
    expect process.wait_for_exit(4s) == 0 and process.stdout() == "final\nn=3\n"
  })
}

test "a waiting worker doesn't hold up another, a save, a stop or the end of the run" {
  with_tool(() => {
    Exec.only_scripts = true
    next_child([
      "ready s\n",
      "~ 40s",
      "give /1\ndone / a=2\n",
      "< search /1\nwrap-up",
      "done /1 a=3\n",
      "...",
    ])
    process = start_command("run -s d -j 2 --wrap-up 5s prog")
    _ = tasks.sleep(42s)
    expect process.stderr().contains("waits 32s")
    expect run_command("status d").stdout == "partial\na>=2\n"
    if each(true, false) { process.signal(:int) } else { _ = tasks.sleep(3s) }
    expect process.wait_for_exit(200ms) == 0 and process.stdout() == "final\na=5\n"
  })
}

test "a child that's slow to wrap up is warned about, and its late answer counts" {
  with_tool(() => {
    next_child(["ready slow\n", "< wrap-up", "~ 6s", "done / n=4\n", "..."])
    result = run_command("run -s d -j 1 --attempts 1 --wrap-up 10ms prog")
    expect result.exit_code == 0 and result.stdout == "final\nn=4\n"
    expect result.stderr.contains("flush")
  })
}

// Worker 1 is ready after 15 s, so that worker 0 is asked to split. It answers its own requests at
// once.
test "each answer that takes 5 s gets one warning, and the run goes on as if none had" {
  with_tool(() => {
    owed = ["`ready`", "`give` or `done` after `split` of /7", "`done` after `wrap-up` of /7"]
    var delays = List<Duration>(), expected = List<Text>()
    for answer in owed {
      delay = each(4900ms, 5100ms, 11s)
      delays.push(delay)
      if delay > 5s {
        expected.push("{answer} for 5s: remember to flush each line")
      }
    }

    next_child([
      "~ {delays[0]}",
      "ready s\n",
      "< search /",
      "give /7\ndone / a=1\n",
      "< search /7\nsplit",
      "~ {delays[1]}",
      "give /7/0\n",
      "< wrap-up",
      "~ {delays[2]}",
      "done /7 a=2\n",
      "...",
    ])
    next_child(["~ 15s", "ready s\n", "< search /7/0", "< ", "done /7/0 a=4\n", "..."])

    result = run_command("run -s d -j 2 --attempts 1 prog")
    expect result.exit_code == 0 and result.stdout == "final\na=7\n" and Exec.calls.size == 2
    warnings =
      result.stderr.lines().filter(line => line.starts_with("tilesplit: worker 0 (process "))
    expect warnings.filter_map(line => line.cut_text(") has owed ").1).join("\n")
      == expected.join("\n")
    expect result.stderr.lines().size == expected.size + 1
  })
}

test "an answer that waits in its pipe during a slow save isn't warned about" {
  with_tool(() => {
    next_child([
      "ready s\n", "< wrap-up", "give /1\n", "~ 2s", "done / a=2\n", "< search /1", "done /1 a=3\n",
      "...",
    ])
    process = start_command("run -s d -j 1 --wrap-up 3s prog")
    _ = tasks.sleep(2s)
    set_disk_fault(:slow(10s))
    expect process.wait_for_exit(5m) == 0 and process.stderr() == ""
  })
}

test "a child that won't exit doesn't hold up a finished run" {
  with_tool(() => {
    next_child(["ready s\n", "< search /", "done / a=1\n", "~ 1h"])
    process = start_command("run -s d -j 1 prog")
    expect process.wait_for_exit(10s) == 0 and process.stdout() == "final\na=1\n"
  })
}
