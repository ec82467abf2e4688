// Searching a prefix again.
import exec
import io
import tasks
import server/scenarios {
  CommandResult, check_all_or_nothing, check_concurrent, read_file, run_command, set_disk_fault,
  start_command, write_file,
}
import ../branch { Prefix, leads_to }
import ../main { answer_searches, script, with_tool }
import ../protocol
import ../resume { Entry, Snapshot }

with scenarios

// A killed run left this. Its counts have a digit for each of `digit_nodes`, and a slip below /1.
const digits_file = [
  `{"command":["sh","tree.sh"],"search_name":"digits","branches":[`,
  `{"prefix":[],"skipped":[[-2,5],[0],[1],[10]],"state":{"assigned":0}},`,
  `{"prefix":[-2,5],"skipped":[],"state":{"finished":["n=1000000000"]}},`,
  `{"prefix":[0],"skipped":[],"state":{"finished":["big=1000000000000000000000000000001",`,
  `"n=110"]}},`,
  `{"prefix":[1],"skipped":[[1,0]],"state":{"finished":["n=1001003","slip=3"]}},`,
  `{"prefix":[1,0],"skipped":[[1,0,2]],"state":"waiting"},`,
  `{"prefix":[1,0,2],"skipped":[],"state":{"finished":["big=20000000000000000000000000",`,
  `"n=100004"]}},`,
  `{"prefix":[10],"skipped":[],"state":{"finished":["n=10000000"]}}]}`,
  "\n\"a0c5de29429b907fb6c657e1a4973f56085276ce4820b38ee6ca2385bf1df19a\"\n",
].join("")

const digit_nodes = "/ /0 /0/0 /1 /1/0 /1/0/2 /1/1 /10 /-2 /-2/5 /7"

// The mended search program, which also counts the nodes that it visits as `fresh`.
fn count_digits(prefix: Prefix, skipped: [Prefix]) -> Text? {
  var n = 0, fresh = 0
  for digit, node in digit_nodes.words().filter_map(word => protocol.parse_prefix(word)) {
    if leads_to(prefix, node) and not skipped.any(hole => leads_to(hole, node)) {
      n += 10.pow(digit)
      fresh += 1
    }
  }

  "done {protocol.prefix_text(prefix)} n={n} fresh={fresh}"
}

fn with_digits(scene: fn()) {
  with_tool(
    files: [("d/resume.jsonl", digits_file)],
    other_programs: _ => answer_searches("digits", count_digits),
    scene,
  )
}

// This mended program no longer has the nodes that were saved below /1, and counts an order that
// names one as `stale`.
fn count_mended(prefix: Prefix, skipped: [Prefix]) -> Text? {
  count = match protocol.branch_text(prefix, skipped) {
    "/1" => "n=10"
    "/ skip /10/3" => "n=20"
    "/10/3" => "n=100"
    else => "stale=1"
  }

  "done {protocol.prefix_text(prefix)} {count}"
}

fn with_mended(branches: List<Entry>, scene: fn()) {
  saved = Snapshot { command: ["mended"], search_name: "demo", branches }
  with_tool(
    files: [("d/resume.jsonl", saved.encode())],
    other_programs: _ => answer_searches("demo", count_mended),
    scene,
  )
}

test "redo takes a prefix's counts out, and the next run searches it afresh" {
  with_digits(() => {
    remaining = "partial\nbig>=1000000000000000000000000000001\nn>=1010000110\n"
    expect run_command("redo d /1") == CommandResult { stdout: remaining }
    expect run_command("status d").stdout == remaining and Exec.calls.is_empty()
    expect run_command("run -s d -j 2 sh tree.sh") == CommandResult {
      stdout: "final\nbig=1000000000000000000000000000001\nfresh=7\nn=11111111111\n",
    }

    expect run_command("redo d /") == CommandResult { stdout: "partial\n" }
    expect run_command("run -s d -j 2 sh tree.sh").stdout == "final\nfresh=11\nn=11111111111\n"
  })
}

test "redo takes a prefix inside an unfinished branch, even if nothing below it is finished" {
  with_digits(() => {
    remaining = "partial\nbig>=1000020000000000000000000000001\nn>=11101117\nslip>=3\n"
    for prefix in ["/-2", "/7", "/-2", "/1/0/1"] {
      expect run_command("redo d {prefix}") == CommandResult { stdout: remaining }
    }

    expect run_command("status d --tree").stdout.starts_with("{remaining}/ waiting\n  /0 finished")
  })
}

test "redo says why it refuses, and changes nothing" {
  with_digits(() => {
    write_file("damaged/resume.jsonl", "junk")
    write_file("unused/port", "7000\n")
    (arguments, reason) = each(
      ("d 1", `"1" isn't a prefix, such as / or /3/0/12`),
      ("d /1/", `"/1/" isn't a prefix, such as / or /3/0/12`),
      (
        "d /1/1",
        "the counts for /1/1 can't be told from the rest of the finished branch /1. To search all of that again, redo /1",
      ),
      ("damaged /", "the resume file can't be used: its checksum is wrong"),
      ("unused /", "no search is saved in unused"),
      ("nowhere /", "no search is saved in nowhere"),
    )
    expect run_command("redo {arguments}")
      == CommandResult { exit_code: 2, stderr: "tilesplit: {reason}\n" }
    expect read_file("d/resume.jsonl") == digits_file
      and read_file("damaged/resume.jsonl") == "junk"
    expect read_file("unused/resume.jsonl") is none
    expect io.exists("unused") and not io.exists("nowhere")
  })
}

test "redo refuses a folder that a run is using" {
  with_digits(() => {
    Exec.register_once("sh", script(["~ 2s"]))
    process = start_command("run -s d -j 1 sh tree.sh")
    _ = tasks.sleep(1s)
    expect run_command("redo d /1")
      == CommandResult { exit_code: 2, stderr: "tilesplit: a run or a redo is using d\n" }
    expect process.wait_for_exit(5s) == 0
    expect process.stdout()
      == "final\nbig=1000020000000000000000000000001\nfresh=4\nn=11111111118\nslip=3\n"
  })
}

test "redo prints no counts if its save fails" {
  with_digits(() => {
    set_disk_fault(each(:full, :error, :error_after(1)))
    result = run_command("redo d /1")
    expect result.exit_code == 3 and result.stdout == ""
    expect result.stderr.starts_with("tilesplit: the resume file wasn't saved")
  })
}

test "a redo that's cut short has done all of its job or none of it" {
  with_digits(() => check_all_or_nothing("redo d /1", reads: ["status d --tree"]))
}

test "two redos at once don't undo each other" {
  with_digits(() => {
    check_concurrent("redo d /1", "redo d /0", reads: ["status d --tree"], busy: ["is using"])
  })
}

test "after a redo, no order names a node that was saved below its prefix" {
  branches: List<Entry> = [
    Entry { prefix: [], skipped: [[1], [10, 3]], state: :finished(["n=1"]) },
    Entry { prefix: [1], skipped: [[1, 0, 2], [1, 5]], state: :finished(["n=4000"]) },
    Entry { prefix: [1, 0, 2], skipped: [[1, 0, 2, 6]], state: :waiting },
    Entry { prefix: [1, 0, 2, 6], skipped: [], state: :finished(["n=50000"]) },
    Entry { prefix: [1, 5], skipped: [], state: :assigned(1) },
    Entry { prefix: [10, 3], skipped: [], state: :waiting },
  ]
  with_mended(branches, () => {
    expect run_command("redo d /1") == CommandResult { stdout: "partial\nn>=1\n" }
    expect run_command("run -s d -j 2 mended") == CommandResult { stdout: "final\nn=111\n" }
  })
}

test "that holds if nothing there was finished, and a prefix that no child gave isn't ordered" {
  branches: List<Entry> = [
    Entry { prefix: [], skipped: [[1, 0, 2], [1, 5], [10, 3]], state: :waiting },
    Entry { prefix: [1, 0, 2], skipped: [], state: :waiting },
    Entry { prefix: [1, 5], skipped: [], state: :waiting },
    Entry { prefix: [10, 3], skipped: [], state: :finished(["n=300"]) },
  ]
  with_mended(branches, () => {
    for prefix in ["/1", "/7/7"] {
      expect run_command("redo d {prefix}") == CommandResult { stdout: "partial\nn>=300\n" }
    }

    expect run_command("run -s d -j 2 mended") == CommandResult { stdout: "final\nn=320\n" }
  })
}
